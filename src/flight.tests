import ./air { Wind }
import ./geometry { any_heading, any_scale, holds, point_in }
import ./solids { Bar, Fir, Solid }
import ./space { vec }

const ember = Spark {
  now: 100,
  dies: 1100,
  position: vec(0.0, 1.0, 0.0),
  velocity: space.zero,
  heat: 1.0,
  power: 1.0,
  fall_speed: 1000.0,
  bounce: 0.5,
  split: 0.0,
  flicker: 0.0,
  seed: 1,
}

fn still_air() -> Air { Air(Wind {}, [], 1) }
fn open_space() -> Obstacles { Obstacles([]) }
fn ground() -> Obstacles { Obstacles(Solid.ground(solids.Ground {}).shapes()) }

test "a heavy spark falls as gravity says, in one unbroken line, and cools" {
  steps = follow(ember, still_air(), open_space())
  expect steps.map(step => step.tick) == List.filled_by(1000, i => 100 + i)
  expect steps[999].path.to.y.is_near(1.0 - 9.81 / 2.0, 0.02)
  expect steps[0].heat == 1.0 and steps[999].heat < 0.01
  for i in 1..1000 {
    expect steps[i].path.from == steps[i - 1].path.to and steps[i].heat < steps[i - 1].heat
  }
}

test "a light spark goes with the wind, and sinks at its fall speed" {
  breeze = Air(Wind { velocity: [3.0, 0.0, 0.0] }, [], 1)
  last = follow(Spark { ..ember, fall_speed: 0.5 }, breeze, open_space())[999].path
  expect ((last.to - last.from) * 1000.0 - vec(3.0, -0.5, 0.0)).length() < 1e-6
}

test "a spark that keeps half its speed bounces to about a quarter of its height" (seed: u64) {
  steps = follow(Spark { ..ember, seed }, still_air(), ground())
  expect steps[451].path.to.y < 0.01
  expect 0.2 < (steps[460..].map(step => step.path.to.y).max() else 0.0) < 0.25
}

test "a spark that's born inside a solid is smothered" {
  expect follow(Spark { ..ember, position: vec(0.0, -1.0, 0.0) }, still_air(), ground()).is_empty()
}

test "pieces start where their spark ended, and share its power" (seed: u64) {
  var steps = List<Step>()
  pieces = fly(Spark { ..ember, split: 1.0, seed }, still_air(), open_space(), edit steps)
  last = steps.last() else panic("it flew")
  expect 3 <= pieces.size <= 5 and pieces.sum(piece => piece.power).is_near(flare, 1e-12)
  for piece in pieces {
    expect piece.now == last.tick + 1 and piece.position == last.path.to
    expect piece.heat < last.heat and piece.dies <= ember.dies
  }
}

test "a spark cools at every step, even as it bounces" (seed: u64, bounce: Share) {
  thrown = Spark {
    ..ember,
    dies: 300,
    position: vec(0.0, 0.01, 0.0),
    velocity: vec(1.0, -0.5, 0.0),
    heat: 0.6,
    bounce,
    seed,
  }

  steps = follow(thrown, still_air(), ground())
  expect 20 < steps.size < 200  // Touching the ground has shortened its life.
  for i in 1..steps.size { expect steps[i].heat < steps[i - 1].heat }
}

// Returns a spark just after it has struck level ground at this velocity.
fn after_impact(velocity: Vec, bounce: Share, seed: u64) -> Spark {
  var spark = Spark { ..ember, velocity, bounce }, rng = random.new(seed)
  expect rebound(edit spark, Contact { fraction: 0.5, normal: space.up }, edit rng) == -velocity.y
  spark
}

fn expect_to_bounce_away(seed: u64, bounce: Share) {
  var rng = random.new(seed)
  velocity = vec(rng.normal() * 5.0, -0.1 - rng.float() * 5.0, rng.normal())
  leaving = after_impact(velocity, bounce, seed).velocity
  expect leaving.length() <= velocity.length() + 1e-12

  // Roughness leaves 91.6% of the rebound, and holding a spark to its old speed takes up to 2.5%.
  least = if leaving.length().is_near(velocity.length(), 1e-12) { 0.89 } else { 0.91 }
  expect leaving.y >= -least * bounce * velocity.y - 1e-12
}

test "a bounce sends a spark away from the solid, and never speeds it up" (
  seed: u64,
  bounce: Share,
) {
  expect_to_bounce_away(seed, bounce)
}

test "a full bounce that's scattered forward is held to its old speed" {
  expect_to_bounce_away(8323173, 1.0)
}

test "friction slows a spark that doesn't bounce, and never turns it back" {
  expect (after_impact(vec(5.0, -10.0, 0.0), 0.0, 1).velocity - vec(2.0, 0.0, 0.0)).length() < 1e-12
  expect after_impact(vec(2.0, -10.0, 0.0), 0.0, 1).velocity == space.zero
}

// Returns how many of 400 such sparks split, over the ground.
fn splits_among_400(spark: Spark) -> Int {
  (air, obstacles) = (still_air(), ground())
  List
    .filled_by(400, seed => {
      var steps = List<Step>()
      fly(Spark { ..spark, dies: spark.now + 20, seed: u64(seed) }, air, obstacles, edit steps).size
    })
    .count(pieces => pieces > 0)
}

test "a spark has its chance to split in the air, and again on a hard impact" {
  aloft = Spark { ..ember, split: 0.25 }
  landing = Spark { ..aloft, position: vec(0.0, 0.001, 0.0), velocity: vec(0.0, -1.5, 0.0) }
  striking = Spark { ..landing, velocity: vec(0.0, -2.5, 0.0) }
  expect 75 < splits_among_400(aloft) < 125
  expect splits_among_400(landing) == splits_among_400(aloft)
  expect 150 < splits_among_400(striking) < 200
  expect splits_among_400(Spark { ..striking, split: 0.0 }) == 0
  expect splits_among_400(Spark { ..striking, split: 1.0, generation: 2 }) == 0
}

test "a spark flashes as it splits, and so does each piece, but their pieces don't" (seed: u64) {
  brittle = Spark { ..ember, dies: 400, split: 1.0, seed }
  var first = List<Step>()
  pieces = fly(brittle, still_air(), open_space(), edit first)
  expect first.find_where(step => step.glint > 2.0) == first.size - 1
  expect pieces[0].velocity != pieces[1].velocity and pieces[0].seed != pieces[1].seed
  expect follow(brittle, still_air(), open_space()).count(step => step.glint > 2.0)
    == 1 + pieces.size
}

test "a spark splits in midlife, and its pieces fly apart and fall slower" (seed: u64) {
  var steps = List<Step>()
  pieces =
    fly(Spark { ..ember, dies: 300, split: 1.0, seed }, still_air(), open_space(), edit steps)
  expect 30 < steps.size <= 131
  last = steps[steps.size - 1].path
  velocity = (last.to - last.from) * 1000.0
  for piece in pieces {
    expect (piece.velocity - velocity).length().is_near(1.0 + 0.4 * velocity.length(), 1e-9)
    expect piece.fall_speed < ember.fall_speed
    expect piece.bounce == ember.bounce and piece.flicker == ember.flicker
  }
}

test "a spark flickers 8 to 48 times a second" (seed: u64) {
  steps = follow(Spark { ..ember, flicker: 0.5, seed }, still_air(), open_space())
  expect 8 <= steps.chunks_by(step => step.glint > 1.0).size / 2 <= 48
}

test "a spark shines with its own power, and flickers by its own amount" {
  flicker = each(0.0, 0.25, 1.0)
  steps = follow(Spark { ..ember, power: 7.0, flicker }, still_air(), open_space())
  glints = steps.map(step => step.glint).sorted()
  expect steps.all(step => step.power == 7.0)
  expect glints[0].is_near(1.0 - flicker, 0.01) and glints[999].is_near(1.0 + flicker, 0.01)
}

test "a spark feels the air as it is at its own place and time" {
  gusts = Air(Wind { velocity: [1.0, 0.0, 0.0], swirl: 1.0 }, [], 1)
  last = follow(Spark { ..ember, fall_speed: 0.01 }, gusts, open_space())[999]
  drift = gusts.velocity(last.path.from, 1.099) - vec(0.0, 0.01, 0.0)
  expect ((last.path.to - last.path.from) * 1000.0 - drift).length() < 0.02
}

test "no spark or piece gets out of a room with thin walls" (seed: u64, speed: air.Speed) {
  walls = walls_at(-1.0) + walls_at(1.0)
  room = Obstacles(walls.flat_map(wall => wall.shapes()))
  var rng = random.new(seed)
  velocity = space.random_direction(edit rng) * speed
  spark = Spark { ..ember, position: space.zero, velocity, bounce: rng.float(), split: 0.5, seed }
  for step in follow(spark, Air(Wind { swirl: 5.0 }, [], 1), room) {
    expect step.path.to.max_abs_component() < 0.9995
    expect ember.now <= step.tick < ember.dies and step.heat <= ember.heat
  }
}

fn expect_to_stay_outside(solid: Solid, seed: u64) {
  var rng = random.new(seed)
  parts = solid.shapes()
  obstacles = Obstacles(parts)

  // The spark starts just outside, where a line from far away meets the solid.
  heading = any_heading(edit rng)
  target = if solid is :ground(floor) {
    vec(0.0, floor.level - 1.0, 0.0)
  } else {
    point_in(parts[rng.below(parts.size)], edit rng)
  }

  line = Segment { from: target - heading * 1e5, to: target }
  meeting = obstacles.first_contact(line) else panic("the line ends inside")
  position = line.at(meeting.fraction) - heading * 0.002
  spark = Spark {
    ..ember,
    dies: 120,  // This life is too short for a touch to shorten.
    position,
    velocity: heading * any_scale(edit rng, 0.5, 1000.0),
    bounce: F64(rng.below(3)) / 2.0,
    seed,
  }

  steps = follow(spark, still_air(), obstacles)
  expect steps.size == if parts.any(shape => holds(shape, position)) { 0 } else { 20 }
  for step in steps {
    for tenth in 0..=10 {
      expect not parts.any(shape => holds(shape, step.path.at(F64(tenth) / 10.0)))
    }
  }
}

test "a spark that's thrown at any solid stays out of it, and isn't lost" (
  solid: Solid,
  seed: u64,
) {
  expect_to_stay_outside(solid, seed)
}

test "a spark that skims down a needle isn't rounded into it" {
  expect_to_stay_outside(
    :fir(Fir { at: [0.0, 0.0, -4883.0], height: 9957.0, radius: 1.002 }),
    14828955746392472782,
  )
  expect_to_stay_outside(
    :fir(Fir { at: [0.0, 0.0, 1568.0], height: 611.0, radius: 0.001 }),
    18130481395600372077,
  )
}

// Returns three walls of a cube, each a millimeter thick.
fn walls_at(side: F64) -> List<Solid> {
  [
    :beam(Bar { from: [side, 0.0, -2.0], to: [side, 0.0, 2.0], width: 0.001, depth: 4.0 }),
    :beam(Bar { from: [0.0, side, -2.0], to: [0.0, side, 2.0], width: 4.0, depth: 0.001 }),
    :beam(Bar { from: [-2.0, 0.0, side], to: [2.0, 0.0, side], width: 0.001, depth: 4.0 }),
  ]
}
