// Where sparks come from.
import json { Json }
import random
import ./motion { Fraction, Pose, Spin, Waypoints }
import ./ranges { Brightness, Share, Speed, Thousandths }
import ./shutter { Seconds, Tick, ticks_per_second }
import ./space { Frame, Point, Vec, vec_of }
import ./surface { head_start_length }

pub const longest_life = 30 * ticks_per_second

type Life = Thousandths where 0.001 <= it <= 30, "must be 0.001 to 30"
type Rate = F64 where 0.0 <= it <= 100_000.0, "must be 0 to 100000"
type Spread = F64 where 0.0 <= it <= 180.0, "must be 0 to 180"
type Radius = F64 where 0.0 <= it <= 10_000.0, "must be 0 to 10000"
type FallSpeed = F64 where 0.01 <= it <= 1000.0, "must be 0.01 to 1000"
type Direction = Point where space.are_apart(it, [0.0, 0.0, 0.0]), "must not be zero"
type Beat = Thousandths where 0.001 <= it <= 86_400, "must be 0.001 to 86400"

pub data Pulse { on: Beat, off: Seconds }

// README.md says what each field means.
pub data Source {
  at: Point? = none,
  path: Waypoints? = none,
  spin: Spin? = none,
  carry: Share = 1.0,
  radius: Radius = 0.0,
  toward: Direction = [0.0, 1.0, 0.0],
  spread: Spread = 30.0,
  speed: Speed = 2.0,
  rate: Rate = 100.0,
  start: Seconds = 0,
  stop: Seconds? = none,
  pulse: Pulse? = none,
  life: Life = 2,
  heat: Share = 1.0,
  brightness: Brightness = 1.0,
  fall_speed: FallSpeed = 2.0,
  bounce: Share = 0.4,
  split: Share = 0.1,
  flicker: Share = 0.3,
}
  where start <= (stop else start), "it can't stop before it starts",
    (at is none) != (path is none), "it must have either `at` or `path`, and not both"

pub Source is Json

// A spark at the start of tick `now`. It has gone out by tick `dies`.
pub data Spark {
  now: Int,
  dies: Int,
  position: Vec,
  velocity: Vec,
  heat: Share,  // from 1 for yellow, through dull red, to 0 for no light
  power: F64,
  fall_speed: F64,
  bounce: F64,
  split: F64,
  flicker: F64,
  generation: Int = 0,  // how many splits it has come through
  has_just_bounced: Bool = false,
  head_start: Vec = space.zero,  // from where it was born to its first position
  seed: u64,
}

// Returns the sparks that start at this tick. Each tick of each source has random numbers of its
// own, so they don't depend on which other ticks an exposure looks at.
pub fn born_at(sources: [Source], seed: Int, tick: Tick) -> List<Spark> {
  claim every spark in result { spark.now == tick and spark.dies <= tick + longest_life }
  claim every spark in result {
    any source in sources { comes_from(spark, source) }
  }

  // No source is left out, and nor is any of its sparks.
  claim every index, source in sources {
    every spark in source.sparks_at(seed, index, tick) {
      any each in result { identical(each, spark) }
    }
  }

  var born = List<Spark>()
  for index, source in sources { born.append(source.sparks_at(seed, index, tick)) }

  born
}

fn stream_of(seed: Int, index: Int, tick: Tick) -> random.Rng {
  random.stream(seed, stream_number(index, tick))
}

// The moments of birth have a stream of their own, so that moving changes nothing else in a spark.
fn moments_of(seed: Int, index: Int, tick: Tick) -> random.Rng {
  random.stream(seed, -stream_number(index, tick))
}

fn stream_number(index: Int, tick: Tick) -> Int { (index + 1) * (shutter.end_of_time + 1) + tick }

// `index` is the source's place in the scene's list.
fn Source.sparks_at(self, seed: Int, index: Int, tick: Tick) -> List<Spark> {
  claim every spark in result { spark.now == tick and comes_from(spark, self) }

  // While it runs, a source gives a tick's worth of its rate, rounded up or down by chance.
  claim if runs_at(self, tick) {
    result.size == (@rate * 0.001 + first_draw(stream_of(seed, index, tick))).to_int()
  }

  // Each spark is thrown from the source's pose at some moment of this very tick.
  claim every spark in result {
    any moment: Fraction {
      any stream: random.Rng { is_thrown(spark, self, tick, @pose_at(tick, moment), stream) }
    }
  }

  if @is_running(tick) { @running_sparks(seed, index, tick) } else { [] }
}

// This reads nothing about when the source runs, so a pulse can't change the sparks of a beat.
fn Source.running_sparks(self, seed: Int, index: Int, tick: Tick) -> List<Spark> {
  var rng = stream_of(seed, index, tick)
  count = (@rate * shutter.tick_seconds + rng.float()).to_int() else panic("rates are finite")
  if count == 0 { return [] }
  var born = List<Spark>(), moments = moments_of(seed, index, tick)
  for _ in 0..count {
    born.push(@emit(tick, @pose_at(tick, moments.float()), edit rng))
  }

  born
}

// In a beat, a source gives exactly the sparks that it would without its pulse. A rest has none.
pub proof fn beats_keep_their_sparks(source: Source, seed: Int, index: Int, tick: Tick) {
  claim if rests_at(source, tick) {
    source.sparks_at(seed, index, tick).is_empty()
  } else {
    identical(
      source.sparks_at(seed, index, tick),
      Source { ..source, pulse: none }.sparks_at(seed, index, tick),
    )
  }
}

// Path and spin keep the scene's clock, whenever the source runs.
pub proof fn motion_ignores_timing(source: Source, tick: Tick, moment: Fraction) {
  claim identical(
    source.pose_at(tick, moment),
    Source { ..source, start: 0, stop: none, pulse: none }.pose_at(tick, moment),
  )
}

spec fn is_thrown(
  spark: Spark,
  source: Source,
  tick: Tick,
  pose: Pose,
  stream: random.Rng,
) -> Bool {
  var rng = stream
  thrown = source.emit(tick, pose, edit rng)
  identical(spark, thrown)
}

spec fn first_draw(stream: random.Rng) -> F64 {
  var rng = stream
  rng.float()
}

spec fn comes_from(spark: Spark, source: Source) -> Bool {
  runs_at(source, spark.now)
    and spark.now < spark.dies <= spark.now + source.life.units
    and spark.heat <= source.heat
    and spark.bounce == source.bounce
    and spark.split == source.split
    and spark.flicker == source.flicker
}

// This doesn't call `is_running`, so that a slip there breaks the proof.
spec fn runs_at(source: Source, tick: Int) -> Bool {
  source.start.units <= tick
    and (if source.stop is some(stop) { tick < stop.units } else { true })
    and not rests_at(source, tick)
}

spec fn rests_at(source: Source, tick: Int) -> Bool {
  pulse = source.pulse else return false
  period = pulse.on.units + pulse.off.units
  latest_beat = source.start.units + (tick - source.start.units) / period * period
  tick >= latest_beat + pulse.on.units
}

fn Source.is_running(self, tick: Tick) -> Bool {
  @start.units <= tick
    and (@stop is not some(stop) or tick < stop.units)
    and (@pulse is not some(pulse) or pulse.is_on(tick - @start.units))
}

fn Pulse.is_on(self, since_start: Int) -> Bool {
  since_start % (@on.units + @off.units) < @on.units
}

fn Source.pose_at(self, tick: Tick, moment: Fraction) -> Pose {
  toward = vec_of(@toward)
  hub = if @path is some(path) {
    Pose.on_path(path, toward, tick, moment)
  } else {
    Pose { at: vec_of(@at else panic("a source has a place or a path")), toward }
  }

  if @spin is some(spin) { spin.whirl(hub, tick, moment) } else { hub }
}

// Most sparks are small, and a few large ones burn brighter and longer, and fall faster.
fn Source.emit(self, tick: Tick, pose: Pose, edit rng: random.Rng) -> Spark {
  claim if @is_running(tick) { comes_from(result, self) }

  size = rng.float().powi(2)
  life = F64(@life.units) * (0.25 + 0.45 * size + 0.3 * rng.float())
  aim = space.random_in_cone(edit rng, @spread.to_radians())
  heading = Frame.facing(pose.toward).to_world(aim)
  head_start = heading * head_start_length
  origin = pose.at + head_start
  Spark {
    now: tick,
    dies: tick + life.ceil().to_int_clamped(1, @life.units),
    position: origin + space.random_direction(edit rng) * @radius * rng.float().cbrt(),
    velocity: heading * @speed * (0.4 + 0.6 * rng.float()) + pose.velocity * @carry,
    heat: @heat * (0.8 + 0.2 * rng.float()),
    power: @brightness * (0.1 + 0.9 * size * size),
    fall_speed: @fall_speed * (0.6 + 0.8 * size),
    bounce: @bounce,
    split: @split,
    flicker: @flicker,
    head_start,
    seed: rng.next(),
  }
}
