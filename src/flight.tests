import ./air { Wind }
import ./solids { Bar, Solid }
import ./space { vec }

const ember = Spark {
  now: 100,
  dies: 1100,
  position: vec(0.0, 1.0, 0.0),
  velocity: space.zero,
  heat: 1.0,
  power: 1.0,
  fall_speed: 1000.0,
  bounce: 0.5,
  split: 0.0,
  flicker: 0.0,
  seed: 1,
}

fn still_air() -> Air { Air(Wind {}, [], 1) }
fn open_space() -> Obstacles { Obstacles([]) }
fn ground() -> Obstacles { Obstacles(Solid.ground(solids.Ground {}).shapes()) }

test "a heavy spark falls as gravity says, in one unbroken line, and cools" {
  steps = follow(ember, still_air(), open_space())
  expect steps.map(step => step.tick) == List.filled_by(1000, i => 100 + i)
  expect steps[999].path.to.y.is_near(1.0 - 9.81 / 2.0, 0.02)
  expect steps[0].heat == 1.0 and steps[999].heat < 0.01
  for i in 1..1000 {
    expect steps[i].path.from == steps[i - 1].path.to and steps[i].heat < steps[i - 1].heat
  }
}

test "a light spark goes with the wind, and sinks at its fall speed" {
  breeze = Air(Wind { velocity: [3.0, 0.0, 0.0] }, [], 1)
  last = follow(Spark { ..ember, fall_speed: 0.5 }, breeze, open_space())[999].path
  expect ((last.to - last.from) * 1000.0 - vec(3.0, -0.5, 0.0)).length() < 1e-6
}

test "a spark that keeps half its speed bounces to about a quarter of its height" (seed: u64) {
  steps = follow(Spark { ..ember, seed }, still_air(), ground())
  expect steps[451].path.to.y < 0.01
  expect 0.2 < (steps[460..].map(step => step.path.to.y).max() else 0.0) < 0.25
}

test "a spark that's born inside a solid is smothered" {
  expect follow(Spark { ..ember, position: vec(0.0, -1.0, 0.0) }, still_air(), ground()).is_empty()
}

test "pieces start where their spark ended, and share its power" (seed: u64) {
  var steps = List<Step>()
  pieces = fly(Spark { ..ember, split: 1.0, seed }, still_air(), open_space(), edit steps)
  last = steps.last() else panic("it flew")
  expect 3 <= pieces.size <= 5 and pieces.sum(piece => piece.power).is_near(flare, 1e-12)
  for piece in pieces {
    expect piece.now == last.tick + 1 and piece.position == last.path.to
    expect piece.heat < last.heat and piece.dies <= ember.dies
  }
}

test "no spark or piece gets out of a room with thin walls" (seed: u64, speed: air.Speed) {
  walls = walls_at(-1.0) + walls_at(1.0)
  room = Obstacles(walls.flat_map(wall => wall.shapes()))
  var rng = random.new(seed)
  velocity = space.random_direction(edit rng) * speed
  spark = Spark { ..ember, position: space.zero, velocity, bounce: rng.float(), split: 0.5, seed }
  for step in follow(spark, Air(Wind { swirl: 5.0 }, [], 1), room) {
    expect step.path.to.max_abs_component() < 0.9995
    expect ember.now <= step.tick < ember.dies and step.heat <= ember.heat
  }
}

// Returns three walls of a cube, each a millimeter thick.
fn walls_at(side: F64) -> List<Solid> {
  [
    :beam(Bar { from: [side, 0.0, -2.0], to: [side, 0.0, 2.0], width: 0.001, depth: 4.0 }),
    :beam(Bar { from: [0.0, side, -2.0], to: [0.0, side, 2.0], width: 4.0, depth: 0.001 }),
    :beam(Bar { from: [-2.0, 0.0, side], to: [2.0, 0.0, side], width: 0.001, depth: 4.0 }),
  ]
}
