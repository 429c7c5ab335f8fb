// Sparks that strike solids. Those that slide are in sliding.tests.
import ./air { Wind }
import ./embers { ember, ground, open_space, point_on, skimming, still_air }
import ./flight { follow }
import ./geometry { any_heading, any_scale, holds }
import ./shapes { Block, Cone }
import ./solids { Bar, Fir, Solid }
import ./space { Frame, vec }

// Bouncing and landing

test "a spark that keeps half its speed bounces to about a quarter of its height" (seed: u64) {
  steps = follow(Spark { ..ember, seed }, still_air(), ground())
  expect steps[451].path.to.y < 0.01
  expect 0.2 < (steps[460..].map(step => step.path.to.y).max() else 0.0) < 0.25
}

test "a spark cools at every step, even as it bounces" (seed: u64, bounce: Share) {
  thrown = Spark {
    ..ember,
    dies: 300,
    position: vec(0.0, 0.01, 0.0),
    velocity: vec(1.0, -0.5, 0.0),
    heat: 0.6,
    bounce,
    seed,
  }

  steps = follow(thrown, still_air(), ground())
  expect 20 < steps.size < 200  // Touching the ground has shortened its life.
  for i in 1..steps.size { expect steps[i].heat < steps[i - 1].heat }
}

// Returns a spark just after it has struck level ground at this velocity.
fn after_impact(velocity: Vec, bounce: Share, seed: u64) -> Spark {
  var spark = Spark { ..ember, velocity, bounce }, rng = random.new(seed)
  expect rebound(edit spark, Contact { fraction: 0.5, normal: space.up }, edit rng) == -velocity.y
  spark
}

fn expect_to_bounce_away(seed: u64, bounce: Share) {
  var rng = random.new(seed)
  velocity = vec(rng.normal() * 5.0, -0.1 - rng.float() * 5.0, rng.normal())
  leaving = after_impact(velocity, bounce, seed).velocity
  expect leaving.length() <= velocity.length() + 1e-12

  // Roughness leaves 91.6% of the rebound, and holding a spark to its old speed takes up to 2.5%.
  least = if leaving.length().is_near(velocity.length(), 1e-12) { 0.89 } else { 0.91 }
  expect leaving.y >= -least * bounce * velocity.y - 1e-12
}

test "a bounce sends a spark away from the solid, and never speeds it up" (
  seed: u64,
  bounce: Share,
) {
  expect_to_bounce_away(seed, bounce)
}

test "a full bounce that's scattered forward is held to its old speed" {
  expect_to_bounce_away(8323173, 1.0)
}

test "friction slows a spark that doesn't bounce, and never turns it back" {
  expect (after_impact(vec(5.0, -10.0, 0.0), 0.0, 1).velocity - vec(2.0, 0.0, 0.0)).length() < 1e-12
  expect after_impact(vec(2.0, -10.0, 0.0), 0.0, 1).velocity == space.zero
}

test "a landing costs a twentieth of a spark's life, whether or not it bounces" {
  falling = Spark { ..skimming(8.0), velocity: vec(8.0, -9.0, 0.0), bounce: each(0.0, 0.001, 0.9) }
  expect follow(falling, still_air(), ground()).size == 1000 - 999 / 20
}

// Staying out of solids

// Returns three walls of a cube, each a millimeter thick.
fn walls_at(side: F64) -> List<Solid> {
  [
    :beam(Bar { from: [side, 0.0, -2.0], to: [side, 0.0, 2.0], width: 0.001, depth: 4.0 }),
    :beam(Bar { from: [0.0, side, -2.0], to: [0.0, side, 2.0], width: 4.0, depth: 0.001 }),
    :beam(Bar { from: [-2.0, 0.0, side], to: [2.0, 0.0, side], width: 0.001, depth: 4.0 }),
  ]
}

test "no spark or piece gets out of a room with thin walls" (seed: u64, speed: ranges.Speed) {
  walls = walls_at(-1.0) + walls_at(1.0)
  room = Obstacles(walls.flat_map(wall => wall.shapes()))
  var rng = random.new(seed)

  // A path and a spin can each add as much speed as a spark has of its own.
  velocity = space.random_direction(edit rng) * speed * each(1.0, 3.0)
  spark = Spark { ..ember, position: space.zero, velocity, bounce: rng.float(), split: 0.5, seed }
  for step in follow(spark, Air(Wind { swirl: 5.0 }, [], 1), room) {
    expect step.path.to.max_abs_component() < 0.9995
    expect ember.now <= step.tick < ember.dies and step.heat <= ember.heat
  }
}

fn expect_to_stay_outside(solid: Solid, seed: u64) {
  var rng = random.new(seed)
  parts = solid.shapes()

  // The spark starts just outside.
  heading = any_heading(edit rng)
  (at, _) = point_on(solid, parts, heading, edit rng)
  position = at - heading * 0.002
  spark = Spark {
    ..ember,
    dies: 120,  // This life is too short for a touch to shorten.
    position,
    velocity: heading * any_scale(edit rng, 0.5, 1000.0),
    bounce: F64(rng.below(3)) / 2.0,
    seed,
  }

  steps = follow(spark, still_air(), Obstacles(parts))
  expect steps.size == if parts.any(shape => holds(shape, position)) { 0 } else { 20 }
  for step in steps {
    for tenth in 0..=10 {
      expect not parts.any(shape => holds(shape, step.path.at(F64(tenth) / 10.0)))
    }
  }
}

test "a spark that's thrown at any solid stays out of it, and isn't lost" (
  solid: Solid,
  seed: u64,
) {
  expect_to_stay_outside(solid, seed)
}

test "a spark that skims down a needle isn't rounded into it" {
  expect_to_stay_outside(
    :fir(Fir { at: [0.0, 0.0, -4883.0], height: 9957.0, radius: 1.002 }),
    14828955746392472782,
  )
  expect_to_stay_outside(
    :fir(Fir { at: [0.0, 0.0, 1568.0], height: 611.0, radius: 0.001 }),
    18130481395600372077,
  )
}

fn expect_to_stay_out_of_corner(seed: u64) {
  var rng = random.new(seed), parts = Solid.ground(solids.Ground {}).shapes()
  for _ in 0..3 {
    (at, frame) =
      (vec(1.0, 0.3 * rng.float(), 0.3 * rng.normal()), Frame.facing(any_heading(edit rng)))
    parts.push(match rng.below(3) {
      0 => :ball(shapes.Ball { center: at, radius: 0.3 })
      1 => :box(Block { center: at, frame, half_size: vec(0.6, 0.6, 0.0005) })
      else => :cone(Cone {
        base: at,
        axis: frame.forward,
        length: 0.8,
        base_radius: 0.4,
        tip_radius: 0.1,
      })
    })
  }

  wind = Air(Wind { velocity: [any_scale(edit rng, 3.0, 1000.0), -1.0, 0.0] }, [], 1)
  spark = Spark {
    ..skimming(any_scale(edit rng, 1.0, 1000.0)),
    fall_speed: any_scale(edit rng, 0.01, 10.0),
    bounce: F64(rng.below(3)) / 2.0,
    seed,
  }

  steps = follow(spark, wind, Obstacles(parts))
  for i, step in steps {
    expect i == 0 or step.heat < steps[i - 1].heat
    for quarter in 1..=4 {
      expect not parts.any(shape => holds(shape, step.path.at(F64(quarter) / 4.0)))
    }
  }

  expect steps[steps.size - 1].heat < 0.06  // It went out by cooling, and wasn't smothered.
}

test "a spark that's driven into any corner stays out of the solids, and cools" (seed: u64) {
  expect_to_stay_out_of_corner(seed)
}

test "a spark that rests under an overhang isn't rounded into the ground" {
  expect_to_stay_out_of_corner(10087261044267128890)
}

test "a spark isn't lost if a step ends within rounding of the ground" {
  drop = -follow(Spark { ..ember, position: space.zero }, still_air(), open_space())[0].path.to.y
  for hairs in -20..=20 {
    position = vec(0.0, drop + F64(hairs) * 1e-11, 0.0)
    expect follow(Spark { ..skimming(5.0), position, dies: 200 }, still_air(), ground()).size == 100
  }
}
