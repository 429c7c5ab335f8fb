import math { tau }
import ./motion { Waypoint }
import ./movers { any_path, any_spin }
import ./space { vec }

const torch = Source { at: [1.0, 2.0, 3.0], rate: 3000.0 }

test "a source emits from its start until its stop" {
  timed = Source { ..torch, start: 1, stop: 2 }
  expect [999, 1000, 1999, 2000].map(tick => born_at([timed], 1, tick).size) == [0, 3, 3, 0]
}

test "a slow source emits at its rate on average" {
  slow = Source { ..torch, rate: 100.0 }
  expect 900 < List.filled_by(10_000, tick => born_at([slow], 1, tick).size).sum() < 1100
}

test "sparks start as their source says" (seed: u32, tick: Tick) {
  jet = Source { ..torch, radius: 0.5, toward: [2.0, 0.0, 0.0], spread: 10.0, speed: 5.0, life: 3 }
  for spark in born_at([jet], seed, tick) {
    expect spark.now == tick and tick < spark.dies <= tick + 3000
    expect (spark.position - vec(1.0, 2.0, 3.0)).length() <= 0.5 + head_start_length
    expect 2.0 <= spark.velocity.length() <= 5.0
    expect spark.velocity.x / spark.velocity.length() >= (10.0).to_radians().cos()
  }
}

test "a spark has its source's bounce, split and flicker" (
  bounce: Share,
  split: Share,
  flicker: Share,
) {
  spark = born_at([Source { ..torch, bounce, split, flicker }], 1, 0)[0]
  expect (spark.bounce, spark.split, spark.flicker) == (bounce, split, flicker)
}

// Whether the values are all in this range, and come within a tenth of it of both ends.
fn fill(values: [F64], low: F64, high: F64) -> Bool {
  near = (high - low) / 10.0
  values.all(value => low <= value <= high)
    and values.any(value => value < low + near)
    and values.any(value => value > high - near)
}

test "sparks vary over the whole range that their source's settings give" {
  jet = Source {
    ..torch,
    rate: 100_000.0,
    radius: 0.5,
    spread: 20.0,
    speed: 5.0,
    life: 4,
    heat: 0.5,
    brightness: 30.0,
    fall_speed: 10.0,
  }

  sparks = List.filled_by(50, tick => born_at([jet], 1, tick)).flat_map(born => born)
  expect sparks.size == 5000
  expect fill(sparks.map(spark => spark.heat), 0.4, 0.5)
  expect fill(sparks.map(spark => spark.power), 3.0, 30.0)
  expect fill(sparks.map(spark => spark.fall_speed), 6.0, 14.0)
  expect fill(sparks.map(spark => spark.velocity.length()), 2.0, 5.0)
  expect fill(sparks.map(spark => F64(spark.dies - spark.now)), 1000.0, 4000.0)
  expect fill(
    sparks.map(spark => (spark.position - vec(1.0, 2.0, 3.0)).length()),
    0.0,
    0.5 + head_start_length,
  )
  expect fill(
    sparks.map(spark => spark.velocity.normalize_or_zero().y.acos().to_degrees()),
    0.0,
    20.0,
  )
}

test "no two sparks share their random numbers" {
  var seeds = Set<u64>()
  for seed in 0..3 {
    for tick in [0, 1, 2, shutter.end_of_time] {
      seeds.extend(born_at([torch, torch], seed, tick).map(spark => spark.seed))
    }
  }

  expect seeds.size == 3 * 4 * 6
}

test "a source that isn't running leaves the next one's sparks alone" {
  late = Source { ..torch, start: 1 }
  expect born_at([late, torch], 1, 0) == born_at([torch, torch], 1, 0)[3..]
}

test "another source has other sparks, and leaves the first one's alone" (seed: u32, tick: Tick) {
  both = born_at([torch, torch], seed, tick)
  expect both[..3] == born_at([torch], seed, tick) and both[..3] != both[3..]
}

test "each source of a long list gives its own sparks" {
  row = List.filled_by(2000, index => Source { ..torch, at: [F64(index), 0.0, 0.0] })
  expect born_at(row, 1, 0).map(spark => spark.position.x.round())
    == List.filled_by(6000, index => F64(index / 3))
}

test "any source gives its rate of sparks, after any others" (
  others: List<Source>,
  drawn: Source,
  tick: Tick,
) {
  source = Source { ..drawn, start: 0, stop: none, pulse: none }
  added = born_at(others + [source], 1, tick).size - born_at(others, 1, tick).size
  expect (F64(added) - source.rate / 1000.0).abs() < 1.0
}

test "a source that makes no sense is refused" {
  rest = each(`"toward": [0, 0, 0]`, `"start": 2, "stop": 1`, `"life": 0`, `"start": 0.0005`)
  expect json.decode_strict<Source>(`{"at": [0, 0, 0], ` + rest + `}`) fails json.Error { .. }
}

type FewTicks = Int where 0 <= it <= 20

fn seconds(ticks: Int) -> Thousandths { Thousandths.units(ticks) }

test "a pulsed source has its steady sparks in each beat, and none in a rest" (
  drawn: Source,
  start: FewTicks,
  on: FewTicks,
  off: FewTicks,
) {
  steady = Source { ..drawn, rate: 1500.0, start: seconds(start), stop: 0.09, pulse: none }
  pulsed = Source { ..steady, pulse: Pulse { on: seconds(on + 1), off: seconds(off) } }
  var beats = List.filled(start, false)
  while beats.size < 100 { beats += List.filled(on + 1, true) + List.filled(off, false) }
  for tick, is_beat in beats {
    born = born_at([pulsed], 1, tick)
    expect born.is_empty() == (not is_beat or tick >= 90)
    expect not is_beat or born == born_at([steady], 1, tick)
  }
}

test "a pulse is still on time after two days" {
  hammer = Source { ..torch, start: 0.1, pulse: Pulse { on: 0.02, off: 0.23 } }
  expect [-151, -150, -131, -130].map(
    early => born_at([hammer], 1, shutter.end_of_time + early).size
  ) == [0, 3, 3, 0]
}

// It goes a meter along x in each tick, so a spark's x is the moment of its birth, in ticks.
const bullet = Source {
  path: [
    Waypoint { time: 0, at: [0.0, 0.0, 0.0] },
    Waypoint { time: 10, at: [10_000.0, 0.0, 0.0] },
  ],
  spread: 0.0,
}

// Each tenth of a tick has to have its share of these births, to within four standard deviations.
fn expect_even_moments(sparks: [Spark]) {
  share = F64(sparks.size) / 10.0
  expect share > 40.0
  for tenth in 0..10 {
    count =
      sparks.count(spark => ((spark.position.x - F64(spark.now)) * 10.0).floor() == F64(tenth))
    expect F64(count).is_near(share, 4.0 * share.sqrt())
  }
}

test "sparks of every kind are born evenly through their ticks, at any rate" {
  source = Source { ..bullet, rate: each(200.0, 1000.0, 2500.0) }
  sparks = List.filled_by(10_000, tick => born_at([source], 1, tick)).flat_map(born => born)
  expect sparks.all(spark => spark.position.x.floor() == F64(spark.now))
  expect Set.of(sparks.map(spark => spark.position.x.bits())).size == sparks.size
  expect_even_moments(sparks)
  expect_even_moments(sparks.filter(spark => spark.power > 0.2))
  expect_even_moments(sparks.filter(spark => spark.velocity.y > 1.4))
}

test "a source that waits on its path has the sparks of a still one" (drawn: Source, at: Point) {
  still = Source { ..drawn, at, path: none, rate: 3000.0, start: 0, stop: none, pulse: none }
  path: Waypoints = [Waypoint { time: 1, at }, Waypoint { time: 99, at: [0.0, 0.0, 0.0] }]
  expect born_at([Source { ..still, at: none, path }], 1, 999) == born_at([still], 1, 999)
}

test "a spark is a still source's, moved to its moment on the path, with its share of the velocity" (
  seed: u32,
  carry: Share,
) {
  var rng = random.new(seed)
  path = any_path(edit rng)
  still = Source { at: [0.0, 0.0, 0.0], radius: 0.5, rate: 2500.0, carry }
  for tick in 0..60 {
    (start, unmoved) = (Pose.on_path(path, space.up, tick, 0.0), born_at([still], seed, tick))
    born = born_at([Source { ..still, at: none, path }], seed, tick)
    expect born.size == unmoved.size
    for i, spark in born {
      (position, velocity) = (unmoved[i].position, unmoved[i].velocity)
      (gone, step) = (spark.position - position - start.at, start.velocity / 1000.0)
      expect gone.length() + (step - gone).length() < step.length() + 1e-12
      expect (spark.velocity - velocity - start.velocity * carry).length() < 1e-9
      expect Spark { ..spark, position, velocity } == unmoved[i]
    }
  }
}

test "a spark's place, aim and velocity are all those of one moment, by the scene's clock" (
  seed: u32,
  carry: Share,
) {
  // It corkscrews along x, and points away from its axis.
  drill = Source {
    ..bullet,
    spin: Spin { arm: [0.0, 1.5, 0.0], axis: [1.0, 0.0, 0.0], turns: 100.0 },
    carry,
    speed: 10.0,
    rate: 5000.0,
    start: 0.013,
    pulse: Pulse { on: 0.004, off: 0.003 },
  }

  sparks = List.filled_by(27, tick => born_at([drill], seed, tick)).flat_map(born => born)
  expect sparks.size == 40
  for spark in sparks {
    angle = spark.position.x * tau / 10.0
    (outward, ahead) = (vec(0.0, angle.cos(), -angle.sin()), vec(0.0, -angle.sin(), -angle.cos()))
    expect (spark.position - vec(spark.position.x, 0.0, 0.0) - outward * 1.5001).length() < 1e-9
    own = spark.velocity - (vec(1000.0, 0.0, 0.0) + ahead * 150.0 * tau) * carry
    expect own.cross(outward).length() < 1e-9 and 4.0 < own.dot(outward) < 10.0
  }
}

test "a late start and a pulse leave the sparks of any moving source as they were" (seed: u32) {
  var rng = random.new(seed)
  steady = Source { path: any_path(edit rng), spin: any_spin(edit rng), rate: 2500.0 }
  late = Source { ..steady, start: 0.003, pulse: Pulse { on: 0.002, off: 0.005 } }
  for tick in [3, 4, 10, 11, 17] {
    expect born_at([late], seed, tick) == born_at([steady], seed, tick)
  }
}
