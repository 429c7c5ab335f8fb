import random
import ./embers { ember, ground, groove, point_on, slab, still_air, velocity_of }
import ./exposure { expose }
import ./flight { follow }
import ./geometry { any_heading, any_scale, point_of }
import ./lighting
import ./scene { Scene }
import ./sensor
import ./shapes { Block, Shape }
import ./shutter { Shutter }
import ./solids { Bar, Solid }
import ./sources { Spark }
import ./space { Frame, Point, vec, vec_of }

// Sparks

// Returns a source's first spark. Its life is too short for a touch to shorten.
fn first_spark(at: Vec, toward: Vec, speed: F64, seed: u32) -> Spark {
  source = sources.Source {
    at: [0.0, 0.0, 0.0],
    toward: [toward.x, toward.y, toward.z],
    spread: 0.0,
    speed,
    rate: 1000.0,
    split: 0.0,
  }

  spark = sources.born_at([source], seed, 0)[0]
  Spark { ..spark, position: at + spark.position, dies: 20 }
}

fn expect_a_whole_life(spark: Spark, parts: List<Shape>) {
  steps = follow(spark, still_air(), Obstacles(parts))
  expect steps.size == 20 and (steps[0].path.from - spark.position).length() < 1.1e-5
  for step in steps { expect not Obstacles(parts).holds(step.path.to) }
}

// The ground can be reached only from above.
fn heading_at(solid: Solid, edit rng: random.Rng) -> Vec {
  if solid is :ground(_) { -space.up } else { any_heading(edit rng) }
}

test "a spark that starts on any surface, aimed along it, isn't lost" (solid: Solid, seed: u32) {
  var rng = random.new(seed)
  for shape in solid.shapes() {
    (at, normal) = point_on(solid, [shape], heading_at(solid, edit rng), edit rng)
    along = normal.cross(any_heading(edit rng)).normalize() else continue
    speed = any_scale(edit rng, 0.01, 1000.0)
    expect_a_whole_life(first_spark(at, along, speed, seed), [shape])
  }
}

test "a spark that starts in a corner, a groove or a joint isn't lost" (seed: u32) {
  var rng = random.new(seed)
  tilt = (80.0 * rng.float()).to_radians()
  plank = Bar { from: [0.0, -0.5, 0.0], to: [0.0, -0.5, 1.0], width: 9.0, depth: 1.0 }
  parts = each(
    Solid.beam(plank).shapes() + Solid.beam(Bar { ..plank, to: [0.0, -0.5, -1.0] }).shapes(),
    Solid.beam(Bar { ..plank, depth: 4.0 }).shapes() + Solid.ground(solids.Ground {}).shapes(),
    groove(tilt),
  )
  expect_a_whole_life(first_spark(space.zero, vec(1.0, 0.0, 0.0), 10.0, seed), parts)
}

fn expect_to_strike(solid: Solid, seed: u32) {
  var rng = random.new(seed)
  for shape in solid.shapes() {
    (at, normal) = point_on(solid, [shape], heading_at(solid, edit rng), edit rng)
    aim = Frame.facing(-normal).to_world(space.random_in_cone(edit rng, 1.3))
    spark = first_spark(at, aim, any_scale(edit rng, 5.0, 1000.0), seed)
    obstacles = Obstacles([shape])
    steps = follow(spark, still_air(), obstacles)
    expect steps.size == 20 and (steps[0].path.from - at).length() < 1.11e-4
    for step in steps { expect not obstacles.holds(step.path.to) }

    // The head start takes a spark right past a solid that's thinner than that.
    if free_point_at(spark.position, obstacles) is none {
      expect (steps[0].path.from - at).length() < 1.1e-5
    }
  }
}

test "a spark that starts on any surface, aimed into it, isn't lost" (solid: Solid, seed: u32) {
  expect_to_strike(solid, seed)
}

test "nor is one under a vast cone that leans by a hair" {
  to: Point = [-0.000001, 2585.0, 1e-9]
  expect_to_strike(
    :pole(solids.Pole { from: [0.0, 0.0, 0.0], to, radius: 5000.0, tip_radius: 0.0 }),
    0,
  )
}

test "a spark bounces off the slope that it's born on or just over" (seed: u32, at: Point) {
  var rng = random.new(seed)
  frame = Frame.facing(any_heading(edit rng))
  place = vec_of(at) + frame.up * each(-5e-6, 0.0, 5e-5)
  aim = Frame.facing(-frame.up).to_world(space.random_in_cone(edit rng, 1.5))
  spark = first_spark(place, aim, 100.0, seed)
  steps = follow(spark, still_air(), Obstacles([slab(vec_of(at), frame)]))
  expect steps.size == 20
  expect 0.35 < velocity_of(steps[1]).dot(frame.up) / -spark.velocity.dot(frame.up) < 0.41
}

test "a spark with no speed isn't lost by being aimed into the ground" (seed: u32) {
  expect follow(first_spark(space.zero, -space.up, 0.0, seed), still_air(), ground()).size == 20
}

test "a spark that's aimed any way from the bottom of a groove isn't lost" (seed: u32) {
  var rng = random.new(seed)
  sides = Obstacles(groove((80.0 * rng.float()).to_radians()))
  spark = first_spark(space.zero, any_heading(edit rng), any_scale(edit rng, 0.01, 1000.0), seed)
  steps = follow(spark, still_air(), sides)
  expect steps.size == 20 and steps.all(step => not sides.holds(step.path.to))
}

test "a spark that's aimed into the thinnest plate stays on its own side" (seed: u32) {
  var rng = random.new(seed)
  side = each(-1.0, 1.0)
  frame = Frame.facing(vec(0.0, side, 0.0))
  plate = Shape.box(Block { center: space.zero, frame, half_size: vec(99.0, 99.0, 0.001 / 16.0) })
  aim = -frame.to_world(space.random_in_cone(edit rng, each(0.0, 1.5)))
  spark = first_spark(frame.forward * 0.001 / 16.0, aim, 1000.0, seed)
  steps = follow(spark, still_air(), Obstacles([plate]))
  expect steps.size == 20 and steps.all(step => step.path.to.y * side > 0.0)
}

test "a spark that's born inside a solid is smothered" {
  expect follow(Spark { ..ember, position: vec(0.0, -1.0, 0.0) }, still_air(), ground()).is_empty()
}

test "a spark that's born under the surface and aimed deeper is smothered" (seed: u32) {
  spark = first_spark(vec(0.0, -each(1.1e-5, 5e-5, 1e-4, 1e-3), 0.0), -space.up, 10.0, seed)
  expect follow(spark, still_air(), ground()).is_empty()
}

test "a spark that starts any deeper than the surface is smothered" (seed: u32) {
  var rng = random.new(seed)
  frame = Frame.facing(any_heading(edit rng))
  position = frame.up * -any_scale(edit rng, 1.01e-5, 1.0)
  spark = Spark { ..ember, position, velocity: any_heading(edit rng) * 1000.0 }
  expect follow(spark, still_air(), Obstacles([slab(space.zero, frame)])).is_empty()
}

// Cameras

test "a point steps off an edge diagonally, and stays put in the open or deep inside" {
  bar = Bar { from: [0.0, 0.0, -1.0], to: [0.0, 0.0, 1.0], width: 2.0, depth: 2.0 }
  tree = Obstacles(Solid.beam(bar).shapes())
  edge = vec(each(-1.0, 1.0), each(-1.0, 1.0), 0.0)
  expect (step_straight_out(edge, tree) - edge * 7.07e-6).length() < 1e-6
  expect step_straight_out(edge * each(0.9999, 1.0001), tree) == space.zero
}

// Returns each kind of surface in turn, as a solid that touches this point, and its normal there.
fn solid_under(at: Vec, edit rng: random.Rng) -> (Solid, Vec) {
  frame = Frame.facing(any_heading(edit rng))
  size = any_scale(edit rng, 0.01, 100.0)
  core = at - frame.forward * size
  (from, to) = (point_of(core - frame.right), point_of(core + frame.right))
  beam = solids.Bar { from: point_of(core), to: point_of(at), width: size, depth: size }
  each(
    (Solid.ground(solids.Ground { level: at.y }), space.up),
    (Solid.ball(solids.Ball { at: point_of(core), radius: size }), frame.forward),
    (Solid.pole(solids.Pole { from, to, radius: size }), frame.forward),
    (Solid.beam(beam), frame.forward),
    (Solid.girder(beam), frame.forward),
  )
}

// Returns the share of the sparks' red light, and of the sky's blue, that a camera gets when it's
// this deep in a solid. It looks out of it, at most `tilt` radians from the normal.
fn light_at_depth(depth: F64, aperture: F64, tilt: F64, seed: u32) -> List<F64> {
  var rng = random.new(seed)
  surface = any_heading(edit rng) * any_scale(edit rng, 0.1, 9000.0)
  (solid, normal) = solid_under(surface, edit rng)
  at = surface - normal * depth
  look_at = point_of(at + Frame.facing(normal).to_world(space.random_in_cone(edit rng, tilt)) * 4.0)
  bare = Scene {
    camera: scene.Camera { at: point_of(at), look_at, view: 10.0, width: 4, height: 4, aperture },
    sky: lighting.Sky { horizon: [0.0, 0.0, 1.0], zenith: [0.0, 0.0, 1.0] },
    sources: [sources.Source { at: look_at, rate: 1000.0, life: 0.005, heat: 0.1, split: 0.0 }],
  }

  whole = expose(bare.world(), Shutter(0, 0.02)).pixels
  seen = expose(Scene { ..bare, solids: [solid] }.world(), Shutter(0, 0.02)).pixels
  [sensor.Channel.red, sensor.Channel.blue].map(channel => {
    F64(seen.sum(counts => counts.of(channel))) / F64(whole.sum(counts => counts.of(channel)))
  })
}

// A wider lens that faces straight out has all of its glass on the surface too.
test "a camera on any surface gets all of the light that's in plain view" (seed: u32) {
  (aperture, tilt) = each((0.0, 1.4), (1e-12, 1.4), (0.03, 0.0))
  for share in light_at_depth(each(0.0, 5e-6), aperture, tilt, seed) {
    expect share.is_near(1.0, 0.001)
  }
}

test "a camera that's any deeper than the surface sees nothing" (seed: u32) {
  expect light_at_depth(1.1e-5, 0.0, 1.4, seed) == [0.0, 0.0]
}
