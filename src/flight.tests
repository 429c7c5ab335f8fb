// Sparks in the air. For what they do at a solid, see travel.tests, sliding.tests and
// surface.tests.
import ./air { Wind }
import ./embers { ember, ground, open_space, skimming, still_air }
import ./space { vec }

// Flying

test "a heavy spark falls as gravity says, in one unbroken line, and cools" {
  steps = follow(ember, still_air(), open_space())
  expect steps.map(step => step.tick) == List.filled_by(1000, i => 100 + i)
  expect steps[999].path.to.y.is_near(1.0 - 9.81 / 2.0, 0.02)
  expect steps[0].heat == 1.0 and steps[999].heat < 0.01
  for i in 1..1000 {
    expect steps[i].path.from == steps[i - 1].path.to and steps[i].heat < steps[i - 1].heat
  }
}

test "a light spark goes with the wind, and sinks at its fall speed" {
  breeze = Air(Wind { velocity: [3.0, 0.0, 0.0] }, [], 1)
  last = follow(Spark { ..ember, fall_speed: 0.5 }, breeze, open_space())[999].path
  expect ((last.to - last.from) * 1000.0 - vec(3.0, -0.5, 0.0)).length() < 1e-6
}

test "a spark feels the air as it is at its own place and time" {
  gusts = Air(Wind { velocity: [1.0, 0.0, 0.0], swirl: 1.0 }, [], 1)
  last = follow(Spark { ..ember, fall_speed: 0.01 }, gusts, open_space())[999]
  drift = gusts.velocity(last.path.from, 1.099) - vec(0.0, 0.01, 0.0)
  expect ((last.path.to - last.path.from) * 1000.0 - drift).length() < 0.02
}

test "a spark that touches nothing lasts its whole life, however dull or far off" {
  spark = Spark {
    ..ember,
    dies: 30_100,
    position: vec(1.0, 1.0, 1.0) * 20_000.0,
    velocity: vec(1000.0, 0.0, 0.0),
    heat: each(1.0, 1e-300),
  }

  steps = follow(spark, Air(Wind { velocity: [1000.0, 1000.0, 1000.0] }, [], 1), ground())
  expect steps.size == 30_000 and steps.all(step => step.heat > 0.0 and step.power == 1.0)
}

test "a spark flickers 8 to 48 times a second" (seed: u64) {
  steps = follow(Spark { ..ember, flicker: 0.5, seed }, still_air(), open_space())
  expect 8 <= steps.chunks_by(step => step.glint > 1.0).size / 2 <= 48
}

test "a spark shines with its own power, and flickers by its own amount" {
  flicker = each(0.0, 0.25, 1.0)
  steps = follow(Spark { ..ember, power: 7.0, flicker }, still_air(), open_space())
  glints = steps.map(step => step.glint).sorted()
  expect steps.all(step => step.power == 7.0)
  expect glints[0].is_near(1.0 - flicker, 0.01) and glints[999].is_near(1.0 + flicker, 0.01)
}

// Splitting

test "pieces start where their spark ended, and share its power" (seed: u64) {
  var steps = List<Step>()
  pieces = fly(Spark { ..ember, split: 1.0, seed }, still_air(), open_space(), edit steps)
  last = steps.last() else panic("it flew")
  expect 3 <= pieces.size <= 5 and pieces.sum(piece => piece.power).is_near(flare, 1e-12)
  for piece in pieces {
    expect piece.now == last.tick + 1 and piece.position == last.path.to
    expect piece.heat < last.heat and piece.dies <= ember.dies
  }
}

test "a spark splits in midlife, and its pieces fly apart and fall slower" (seed: u64) {
  var steps = List<Step>()
  pieces =
    fly(Spark { ..ember, dies: 300, split: 1.0, seed }, still_air(), open_space(), edit steps)
  expect 30 < steps.size <= 131
  last = steps[steps.size - 1].path
  velocity = (last.to - last.from) * 1000.0
  for piece in pieces {
    expect (piece.velocity - velocity).length().is_near(1.0 + 0.4 * velocity.length(), 1e-9)
    expect piece.fall_speed < ember.fall_speed
    expect piece.bounce == ember.bounce and piece.flicker == ember.flicker
  }
}

test "a spark flashes as it splits, and so does each piece, but their pieces don't" (seed: u64) {
  brittle = Spark { ..ember, dies: 400, split: 1.0, seed }
  var first = List<Step>()
  pieces = fly(brittle, still_air(), open_space(), edit first)
  expect first.find_where(step => step.glint > 2.0) == first.size - 1
  expect pieces[0].velocity != pieces[1].velocity and pieces[0].seed != pieces[1].seed
  expect follow(brittle, still_air(), open_space()).count(step => step.glint > 2.0)
    == 1 + pieces.size
}

// Returns how many of 400 such sparks split, over the ground.
fn splits_among_400(spark: Spark) -> Int {
  (air, obstacles) = (still_air(), ground())
  List
    .filled_by(400, seed => {
      var steps = List<Step>()
      fly(Spark { ..spark, dies: spark.now + 20, seed: u64(seed) }, air, obstacles, edit steps).size
    })
    .count(pieces => pieces > 0)
}

test "a spark has its chance to split in the air, and again on a hard impact" {
  aloft = Spark { ..ember, split: 0.25 }
  landing = Spark { ..aloft, position: vec(0.0, 0.001, 0.0), velocity: vec(0.0, -1.5, 0.0) }
  striking = Spark { ..landing, velocity: vec(0.0, -2.5, 0.0) }
  expect 75 < splits_among_400(aloft) < 125
  expect splits_among_400(landing) == splits_among_400(aloft)
  expect 150 < splits_among_400(striking) < 200
  expect splits_among_400(Spark { ..striking, split: 0.0 }) == 0
  expect splits_among_400(Spark { ..striking, split: 1.0, generation: 2 }) == 0
}

test "sliding doesn't shatter a spark, however fast it goes" {
  spark = Spark { ..skimming(each(3.0, 1000.0)), split: 0.25 }
  expect splits_among_400(spark) == splits_among_400(Spark { ..spark, position: space.up })
}
