import ./air { Wind }
import ./embers {
  ember, ground, groove, open_space, point_on, skimming, slab, still_air, velocity_of,
}
import ./geometry { any_heading, any_scale, holds }
import ./shapes { Block, Cone, Shape }
import ./solids { Bar, Fir, Solid }
import ./space { Frame, Point, vec, vec_of }

test "a heavy spark falls as gravity says, in one unbroken line, and cools" {
  steps = follow(ember, still_air(), open_space())
  expect steps.map(step => step.tick) == List.filled_by(1000, i => 100 + i)
  expect steps[999].path.to.y.is_near(1.0 - 9.81 / 2.0, 0.02)
  expect steps[0].heat == 1.0 and steps[999].heat < 0.01
  for i in 1..1000 {
    expect steps[i].path.from == steps[i - 1].path.to and steps[i].heat < steps[i - 1].heat
  }
}

test "a light spark goes with the wind, and sinks at its fall speed" {
  breeze = Air(Wind { velocity: [3.0, 0.0, 0.0] }, [], 1)
  last = follow(Spark { ..ember, fall_speed: 0.5 }, breeze, open_space())[999].path
  expect ((last.to - last.from) * 1000.0 - vec(3.0, -0.5, 0.0)).length() < 1e-6
}

test "a spark that keeps half its speed bounces to about a quarter of its height" (seed: u64) {
  steps = follow(Spark { ..ember, seed }, still_air(), ground())
  expect steps[451].path.to.y < 0.01
  expect 0.2 < (steps[460..].map(step => step.path.to.y).max() else 0.0) < 0.25
}

test "pieces start where their spark ended, and share its power" (seed: u64) {
  var steps = List<Step>()
  pieces = fly(Spark { ..ember, split: 1.0, seed }, still_air(), open_space(), edit steps)
  last = steps.last() else panic("it flew")
  expect 3 <= pieces.size <= 5 and pieces.sum(piece => piece.power).is_near(flare, 1e-12)
  for piece in pieces {
    expect piece.now == last.tick + 1 and piece.position == last.path.to
    expect piece.heat < last.heat and piece.dies <= ember.dies
  }
}

test "a spark cools at every step, even as it bounces" (seed: u64, bounce: Share) {
  thrown = Spark {
    ..ember,
    dies: 300,
    position: vec(0.0, 0.01, 0.0),
    velocity: vec(1.0, -0.5, 0.0),
    heat: 0.6,
    bounce,
    seed,
  }

  steps = follow(thrown, still_air(), ground())
  expect 20 < steps.size < 200  // Touching the ground has shortened its life.
  for i in 1..steps.size { expect steps[i].heat < steps[i - 1].heat }
}

// Returns a spark just after it has struck level ground at this velocity.
fn after_impact(velocity: Vec, bounce: Share, seed: u64) -> Spark {
  var spark = Spark { ..ember, velocity, bounce }, rng = random.new(seed)
  expect rebound(edit spark, Contact { fraction: 0.5, normal: space.up }, edit rng) == -velocity.y
  spark
}

fn expect_to_bounce_away(seed: u64, bounce: Share) {
  var rng = random.new(seed)
  velocity = vec(rng.normal() * 5.0, -0.1 - rng.float() * 5.0, rng.normal())
  leaving = after_impact(velocity, bounce, seed).velocity
  expect leaving.length() <= velocity.length() + 1e-12

  // Roughness leaves 91.6% of the rebound, and holding a spark to its old speed takes up to 2.5%.
  least = if leaving.length().is_near(velocity.length(), 1e-12) { 0.89 } else { 0.91 }
  expect leaving.y >= -least * bounce * velocity.y - 1e-12
}

test "a bounce sends a spark away from the solid, and never speeds it up" (
  seed: u64,
  bounce: Share,
) {
  expect_to_bounce_away(seed, bounce)
}

test "a full bounce that's scattered forward is held to its old speed" {
  expect_to_bounce_away(8323173, 1.0)
}

test "friction slows a spark that doesn't bounce, and never turns it back" {
  expect (after_impact(vec(5.0, -10.0, 0.0), 0.0, 1).velocity - vec(2.0, 0.0, 0.0)).length() < 1e-12
  expect after_impact(vec(2.0, -10.0, 0.0), 0.0, 1).velocity == space.zero
}

// Returns how many of 400 such sparks split, over the ground.
fn splits_among_400(spark: Spark) -> Int {
  (air, obstacles) = (still_air(), ground())
  List
    .filled_by(400, seed => {
      var steps = List<Step>()
      fly(Spark { ..spark, dies: spark.now + 20, seed: u64(seed) }, air, obstacles, edit steps).size
    })
    .count(pieces => pieces > 0)
}

test "a spark has its chance to split in the air, and again on a hard impact" {
  aloft = Spark { ..ember, split: 0.25 }
  landing = Spark { ..aloft, position: vec(0.0, 0.001, 0.0), velocity: vec(0.0, -1.5, 0.0) }
  striking = Spark { ..landing, velocity: vec(0.0, -2.5, 0.0) }
  expect 75 < splits_among_400(aloft) < 125
  expect splits_among_400(landing) == splits_among_400(aloft)
  expect 150 < splits_among_400(striking) < 200
  expect splits_among_400(Spark { ..striking, split: 0.0 }) == 0
  expect splits_among_400(Spark { ..striking, split: 1.0, generation: 2 }) == 0
}

test "a spark flashes as it splits, and so does each piece, but their pieces don't" (seed: u64) {
  brittle = Spark { ..ember, dies: 400, split: 1.0, seed }
  var first = List<Step>()
  pieces = fly(brittle, still_air(), open_space(), edit first)
  expect first.find_where(step => step.glint > 2.0) == first.size - 1
  expect pieces[0].velocity != pieces[1].velocity and pieces[0].seed != pieces[1].seed
  expect follow(brittle, still_air(), open_space()).count(step => step.glint > 2.0)
    == 1 + pieces.size
}

test "a spark splits in midlife, and its pieces fly apart and fall slower" (seed: u64) {
  var steps = List<Step>()
  pieces =
    fly(Spark { ..ember, dies: 300, split: 1.0, seed }, still_air(), open_space(), edit steps)
  expect 30 < steps.size <= 131
  last = steps[steps.size - 1].path
  velocity = (last.to - last.from) * 1000.0
  for piece in pieces {
    expect (piece.velocity - velocity).length().is_near(1.0 + 0.4 * velocity.length(), 1e-9)
    expect piece.fall_speed < ember.fall_speed
    expect piece.bounce == ember.bounce and piece.flicker == ember.flicker
  }
}

test "a spark flickers 8 to 48 times a second" (seed: u64) {
  steps = follow(Spark { ..ember, flicker: 0.5, seed }, still_air(), open_space())
  expect 8 <= steps.chunks_by(step => step.glint > 1.0).size / 2 <= 48
}

test "a spark shines with its own power, and flickers by its own amount" {
  flicker = each(0.0, 0.25, 1.0)
  steps = follow(Spark { ..ember, power: 7.0, flicker }, still_air(), open_space())
  glints = steps.map(step => step.glint).sorted()
  expect steps.all(step => step.power == 7.0)
  expect glints[0].is_near(1.0 - flicker, 0.01) and glints[999].is_near(1.0 + flicker, 0.01)
}

test "a spark feels the air as it is at its own place and time" {
  gusts = Air(Wind { velocity: [1.0, 0.0, 0.0], swirl: 1.0 }, [], 1)
  last = follow(Spark { ..ember, fall_speed: 0.01 }, gusts, open_space())[999]
  drift = gusts.velocity(last.path.from, 1.099) - vec(0.0, 0.01, 0.0)
  expect ((last.path.to - last.path.from) * 1000.0 - drift).length() < 0.02
}

test "no spark or piece gets out of a room with thin walls" (seed: u64, speed: ranges.Speed) {
  walls = walls_at(-1.0) + walls_at(1.0)
  room = Obstacles(walls.flat_map(wall => wall.shapes()))
  var rng = random.new(seed)

  // A path and a spin can each add as much speed as a spark has of its own.
  velocity = space.random_direction(edit rng) * speed * each(1.0, 3.0)
  spark = Spark { ..ember, position: space.zero, velocity, bounce: rng.float(), split: 0.5, seed }
  for step in follow(spark, Air(Wind { swirl: 5.0 }, [], 1), room) {
    expect step.path.to.max_abs_component() < 0.9995
    expect ember.now <= step.tick < ember.dies and step.heat <= ember.heat
  }
}

fn expect_to_stay_outside(solid: Solid, seed: u64) {
  var rng = random.new(seed)
  parts = solid.shapes()

  // The spark starts just outside.
  heading = any_heading(edit rng)
  (at, _) = point_on(solid, parts, heading, edit rng)
  position = at - heading * 0.002
  spark = Spark {
    ..ember,
    dies: 120,  // This life is too short for a touch to shorten.
    position,
    velocity: heading * any_scale(edit rng, 0.5, 1000.0),
    bounce: F64(rng.below(3)) / 2.0,
    seed,
  }

  steps = follow(spark, still_air(), Obstacles(parts))
  expect steps.size == if parts.any(shape => holds(shape, position)) { 0 } else { 20 }
  for step in steps {
    for tenth in 0..=10 {
      expect not parts.any(shape => holds(shape, step.path.at(F64(tenth) / 10.0)))
    }
  }
}

test "a spark that's thrown at any solid stays out of it, and isn't lost" (
  solid: Solid,
  seed: u64,
) {
  expect_to_stay_outside(solid, seed)
}

test "a spark that skims down a needle isn't rounded into it" {
  expect_to_stay_outside(
    :fir(Fir { at: [0.0, 0.0, -4883.0], height: 9957.0, radius: 1.002 }),
    14828955746392472782,
  )
  expect_to_stay_outside(
    :fir(Fir { at: [0.0, 0.0, 1568.0], height: 611.0, radius: 0.001 }),
    18130481395600372077,
  )
}

// Returns three walls of a cube, each a millimeter thick.
fn walls_at(side: F64) -> List<Solid> {
  [
    :beam(Bar { from: [side, 0.0, -2.0], to: [side, 0.0, 2.0], width: 0.001, depth: 4.0 }),
    :beam(Bar { from: [0.0, side, -2.0], to: [0.0, side, 2.0], width: 4.0, depth: 0.001 }),
    :beam(Bar { from: [-2.0, 0.0, side], to: [2.0, 0.0, side], width: 0.001, depth: 4.0 }),
  ]
}

// Whether this step of an ember's is as hot as it would be if the ember had touched nothing.
fn Step.has_usual_heat(self) -> Bool { @heat.is_near(F64(ember.dies - @tick) / 1000.0, 1e-9) }

// Returns where a block on an endless slope is after each millisecond, until it has all but
// stopped. This is the textbook's equation of motion, in steps of 10 microseconds.
fn plain_slide(spark: Spark, normal: Vec, wind: Vec) -> List<Vec> {
  var places = List<Vec>(), position = spark.position, velocity = spark.velocity
  for _ in spark.now..spark.dies {
    for _ in 0..100 {
      if velocity.length() < 0.05 { return places }
      pull = ((wind - velocity) / spark.fall_speed - space.up) * 9.81
      load = -pull.dot(normal)
      velocity += (pull + normal * load - velocity.normalize_or_zero() * 0.3 * load) * 1e-5
      position += velocity * 1e-5
    }

    places.push(position)
  }

  places
}

test "a spark slides on any slope in any wind as a block does, and cools as usual" (
  seed: u64,
  bounce: Share,
  at: Point,
) {
  var rng = random.new(seed)
  frame = Frame.facing(any_heading(edit rng))
  fall_speed = any_scale(edit rng, 0.1, 1000.0)
  wind = frame.to_world(vec(rng.normal(), -rng.float(), rng.normal())) * 10.0 * F64(rng.below(2))
  heading = frame.to_world(vec(rng.normal(), 0.0, rng.normal())).normalize_or_zero()
  spark = Spark {
    ..ember,
    position: vec_of(at) + frame.up * 1e-6,
    velocity: heading * any_scale(edit rng, 0.1, 400.0),
    fall_speed,
    bounce,
    seed,
  }

  breeze = Air(Wind { velocity: [wind.x, wind.y, wind.z] }, [], 1)
  steps = follow(spark, breeze, Obstacles([slab(vec_of(at), frame)]))
  var change = 0.0
  for i, place in plain_slide(spark, frame.up, wind) {
    expect i < steps.size and steps[i].has_usual_heat()

    // A spark's velocity changes up to a tick early.
    change = max(change, (velocity_of(steps[i]) - spark.velocity).length())
    expect (steps[i].path.to - place).length() < 1e-4 + change * 0.002
    expect 0.0 < (steps[i].path.to - vec_of(at)).dot(frame.up) < 2e-4
  }
}

test "a spark that lands slides on once its bounces have died away" (seed: u64) {
  bounce = each(0.0, 0.4, 0.8)
  steps = follow(
    Spark { ..skimming(8.0), position: vec(0.0, 0.002, 0.0), dies: 2100, bounce, seed },
    still_air(),
    ground(),
  )
  expect steps.size > 1000
  expect (velocity_of(steps[500]).x - velocity_of(steps[1000]).x).is_near(1.5, 0.01)
}

test "a landing costs a twentieth of a spark's life, whether or not it bounces" {
  falling = Spark { ..skimming(8.0), velocity: vec(8.0, -9.0, 0.0), bounce: each(0.0, 0.001, 0.9) }
  expect follow(falling, still_air(), ground()).size == 1000 - 999 / 20
}

test "a spark slides along a groove of any angle, with the friction of both sides" (seed: u64) {
  var rng = random.new(seed)
  tilt = (1.0 + 79.0 * rng.float()).to_radians()
  steps =
    follow(Spark { ..skimming(20.0), fall_speed: 1e6, seed }, still_air(), Obstacles(groove(tilt)))
  expect steps.size == 1000
  expect steps[999].path.to.x.is_near(20.0 - 0.3 * 9.81 / tilt.cos() / 2.0, 0.02)
}

test "a spark that's blown into a narrow groove stops rattling, and slides along it" (seed: u64) {
  var rng = random.new(seed)
  tilt = (60.0 + 20.0 * rng.float()).to_radians()
  down = any_scale(edit rng, 1.0, 150.0)
  wind = Air(Wind { velocity: [20.0 + 5.0 * down, -down, 0.0] }, [], 1)
  ash = Spark {
    ..skimming(20.0),
    position: vec(0.0, 0.02, 0.0001),
    fall_speed: 1.0,
    bounce: 0.6 * rng.float(),
    seed,
  }

  steps = follow(ash, wind, Obstacles(groove(tilt)))
  expect velocity_of(steps[steps.size - 1]).x > 10.0
}

test "a spark slides over a round solid until it's too fast to stay on" (seed: u64, at: Point) {
  var rng = random.new(seed)
  (center, radius) = (vec_of(at), any_scale(edit rng, 0.05, 2.0))
  axis = vec(0.0, 0.0, 1.0)
  shape = each(
    Shape.ball(shapes.Ball { center, radius }),
    Shape.cone(Cone {
      base: center - axis,
      axis,
      length: 2.0,
      base_radius: radius,
      tip_radius: radius,
    }),
  )

  // At an angle a from the top, its squared speed grows by 2 g r (sin a - 0.3 cos a) + 0.6 v².
  speed = (0.5 * 9.81 * radius).sqrt()
  var angle = 0.0, squared = speed * speed
  while squared < 9.81 * radius * angle.cos() {
    squared += (2.0 * 9.81 * radius * (angle.sin() - 0.3 * angle.cos()) + 0.6 * squared) * 1e-4
    angle += 1e-4
  }

  spark = Spark { ..skimming(speed), position: center + space.up * (radius + 1e-6), seed }
  steps = follow(spark, still_air(), Obstacles([shape]))
  expect steps.size == 1000
  leaving = steps.first_where(step => step.path.to.x - center.x > radius * angle.sin())
    else panic("it got that far")
  expect (leaving.path.to - center).length().is_near(radius, 1e-4)
  expect velocity_of(leaving).length().is_near(squared.sqrt(), 0.02)
}

test "a gale drives a spark around a ball, at no cost to its life" {
  gale = Air(Wind { velocity: [0.0, -each(10.0, 30.0, 300.0), 0.0] }, [], 1)
  ball = Shape.ball(shapes.Ball { center: space.zero, radius: 0.5 })
  ash = Spark { ..ember, position: vec(0.3, 0.400001, 0.0), fall_speed: each(0.01, 0.1, 0.5) }
  expect follow(ash, gale, Obstacles([ball])).size == 1000
}

test "the wind drives a spark along the crease under a ball, and out the far side" (seed: u64) {
  var rng = random.new(seed)
  center = vec(0.6, 0.55 * rng.float() - 0.1, 0.3 + 0.1 * rng.float())
  parts =
    Solid.ground(solids.Ground {}).shapes() + [Shape.ball(shapes.Ball { center, radius: 0.5 })]
  wind = Air(Wind { velocity: [any_scale(edit rng, 3.0, 300.0), 0.0, 0.0] }, [], 1)
  ash = Spark {
    ..skimming(2.0),
    bounce: each(0.0, 0.4),
    fall_speed: any_scale(edit rng, 0.01, 1.0),
    seed,
  }

  expect follow(ash, wind, Obstacles(parts)).any(step => step.path.to.x > 1.1)
}

test "a spark slides over the joint between two beams as if they were one" {
  plank = Bar { from: [-1.0, -0.1, 0.0], to: [9.0, -0.1, 0.0], width: 0.2, depth: 0.2 }
  joint: Point = [1.0, -0.1, 0.0]
  halves = Solid.beam(Bar { ..plank, to: joint }).shapes()
    + Solid.girder(Bar { ..plank, from: joint }).shapes()
  steps = follow(skimming(5.0), still_air(), Obstacles(halves))
  expect steps.size == 1000 and steps[999].path.to.x.is_near(3.5, 0.02)
}

test "a spark slides up a steep girder and back down, and turning isn't resting" (seed: u64) {
  var rng = random.new(seed)
  girder =
    Solid.girder(Bar { from: [-8.0, -6.0, 0.0], to: [8.0, 6.0, 0.0], width: 0.2, depth: 0.4 })
  spark = Spark {
    ..ember,
    position: vec(0.0, 0.250001, 0.0),
    velocity: vec(0.8, 0.6, 0.0) * rng.float(),
  }

  steps = follow(spark, still_air(), Obstacles(girder.shapes()))
  expect steps.size == 1000 and steps[999].path.to.x < -1.0
}

test "a spark that has come to rest soon goes out" {
  frame = Frame.facing(vec(1.0, each(0.0, 0.25), 0.0))
  spark = Spark { ..skimming(0.0), velocity: frame.forward, dies: 30_100 }
  steps = follow(spark, still_air(), Obstacles([slab(space.zero, frame)]))
  stop = steps.find_where(step => velocity_of(step).length() < 1e-3) else panic("it stops")
  expect 180 < stop < 345 and 140 < steps.size - stop < 200
}

test "a sliding spark strikes a wall as a flying one does" (seed: u64, bounce: Share) {
  wall = Solid.beam(Bar { from: [0.1, 0.0, -9.0], to: [0.1, 0.0, 9.0], width: 0.001, depth: 9.0 })
  corner = Obstacles(wall.shapes() + Solid.ground(solids.Ground {}).shapes())
  var spark = Spark { ..skimming(5.0), bounce }, rng = random.new(seed)
  for _ in 0..20 {
    expect advance(edit spark, still_air(), corner, edit rng) == 0.0
  }

  expect spark.dies == ember.dies

  var flying = copy spark, same_rng = copy rng
  _ = advance(edit flying, still_air(), Obstacles(wall.shapes()), edit same_rng)
  expect (advance(edit spark, still_air(), corner, edit rng) else 0.0).is_near(4.94, 0.01)
  expect spark.dies == flying.dies and spark.dies == ember.dies - 979 / 20
  expect (spark.velocity - flying.velocity).length() < 0.02
}

test "sliding doesn't shatter a spark, however fast it goes" {
  spark = Spark { ..skimming(each(3.0, 1000.0)), split: 0.25 }
  expect splits_among_400(spark) == splits_among_400(Spark { ..spark, position: space.up })
}

fn expect_to_stay_out_of_corner(seed: u64) {
  var rng = random.new(seed), parts = Solid.ground(solids.Ground {}).shapes()
  for _ in 0..3 {
    (at, frame) =
      (vec(1.0, 0.3 * rng.float(), 0.3 * rng.normal()), Frame.facing(any_heading(edit rng)))
    parts.push(match rng.below(3) {
      0 => :ball(shapes.Ball { center: at, radius: 0.3 })
      1 => :box(Block { center: at, frame, half_size: vec(0.6, 0.6, 0.0005) })
      else => :cone(Cone {
        base: at,
        axis: frame.forward,
        length: 0.8,
        base_radius: 0.4,
        tip_radius: 0.1,
      })
    })
  }

  wind = Air(Wind { velocity: [any_scale(edit rng, 3.0, 1000.0), -1.0, 0.0] }, [], 1)
  spark = Spark {
    ..skimming(any_scale(edit rng, 1.0, 1000.0)),
    fall_speed: any_scale(edit rng, 0.01, 10.0),
    bounce: F64(rng.below(3)) / 2.0,
    seed,
  }

  steps = follow(spark, wind, Obstacles(parts))
  for i, step in steps {
    expect i == 0 or step.heat < steps[i - 1].heat
    for quarter in 1..=4 {
      expect not parts.any(shape => holds(shape, step.path.at(F64(quarter) / 4.0)))
    }
  }

  expect steps[steps.size - 1].heat < 0.06  // It went out by cooling, and wasn't smothered.
}

test "a spark that's driven into any corner stays out of the solids, and cools" (seed: u64) {
  expect_to_stay_out_of_corner(seed)
}

test "a spark that rests under an overhang isn't rounded into the ground" {
  expect_to_stay_out_of_corner(10087261044267128890)
}

test "a spark isn't lost if a step ends within rounding of the ground" {
  drop = -follow(Spark { ..ember, position: space.zero }, still_air(), open_space())[0].path.to.y
  for hairs in -20..=20 {
    position = vec(0.0, drop + F64(hairs) * 1e-11, 0.0)
    expect follow(Spark { ..skimming(5.0), position, dies: 200 }, still_air(), ground()).size == 100
  }
}

test "a spark that touches nothing lasts its whole life, however dull or far off" {
  spark = Spark {
    ..ember,
    dies: 30_100,
    position: vec(1.0, 1.0, 1.0) * 20_000.0,
    velocity: vec(1000.0, 0.0, 0.0),
    heat: each(1.0, 1e-300),
  }

  steps = follow(spark, Air(Wind { velocity: [1000.0, 1000.0, 1000.0] }, [], 1), ground())
  expect steps.size == 30_000 and steps.all(step => step.heat > 0.0 and step.power == 1.0)
}
