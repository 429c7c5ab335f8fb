// Gathers the light that arrives while the shutter is open, from the backdrop and from every spark.
part proofs/exposure

import parallel
import ./backdrop
import ./flight { Step }
import ./scene { World }
import ./sensor { Cell, Overflow, Sensor, count_in }
import ./shutter { Shutter, Tick, end_of_time }
import ./sources { Spark, longest_life }
import ./trails

// The ticks at which sparks are born are dealt out to this many workers, each with its own sensor.
const workers = 4

pub fn expose(world: World, shutter: Shutter) -> Sensor {
  // Each count is the light of the open ticks, with nothing left out and nothing else added.
  claim if succeeds {
    every cell: Cell {
      count_in(result.pixels, cell) == all_light(world, shutter.opens, shutter.closes, cell)
    }
  }

  claim if succeeds {
    result.width == world.lens.width and result.height == world.lens.height
  }

  claim if succeeds { backdrop.counts_each_second(world) returns _ }

  rates = backdrop.counts_each_second(world)
  var raw = Sensor.steady(world.lens.width, world.lens.height, rates, shutter)
  parts = parallel.filled_by(workers, worker => expose_share(world, shutter, worker))
  for done, part in parts {
    invariant every cell: Cell {
      count_in(raw.pixels, cell)
        == backdrop_light(world, shutter.opens, shutter.closes, cell)
          + first_shares(world, shutter.opens, shutter.closes, done, cell)
    }

    prove every cell: Cell {
      first_shares(world, shutter.opens, shutter.closes, done + 1, cell)
        == first_shares(world, shutter.opens, shutter.closes, done, cell)
          + share_light(world, shutter.opens, shutter.closes, done, end_of_time, cell)
    }

    raw.add(part else fail Overflow {})
  }

  raw
}

// Returns none if a count overflows. The prover can't follow a parallel loop whose passes may fail.
fn expose_share(world: World, shutter: Shutter, worker: Int) -> Sensor? {
  claim if result is some(share) {
    every cell: Cell {
      count_in(share.pixels, cell)
        == share_light(world, shutter.opens, shutter.closes, worker, end_of_time, cell)
    }
  }

  var raw = Sensor(world.lens.width, world.lens.height)
  for birth in max(shutter.opens - longest_life, 0)..shutter.closes {
    invariant every cell: Cell {
      count_in(raw.pixels, cell)
        == share_light(world, shutter.opens, shutter.closes, worker, birth, cell)
    }

    if birth % workers == worker {
      add_births(edit raw, world, shutter, birth) catch Overflow(_) { return none }
    }
  }

  prove every cell: Cell {
    share_light(world, shutter.opens, shutter.closes, worker, end_of_time, cell)
      == share_light(world, shutter.opens, shutter.closes, worker, shutter.closes, cell)
  } by {
    late_births_are_dark(world, shutter.opens, shutter.closes, worker, end_of_time, cell)
  }

  raw
}

fn add_births(edit raw: Sensor, world: World, shutter: Shutter, birth: Tick) {
  claim if succeeds {
    every cell: Cell {
      count_in(raw.pixels, cell)
        == count_in(old raw.pixels, cell)
          + birth_light(world, shutter.opens, shutter.closes, birth, cell)
    }
  }

  born = sources.born_at(world.sources, world.seed, birth)
  for done, spark in born {
    invariant every cell: Cell {
      count_in(raw.pixels, cell)
        == count_in(old raw.pixels, cell)
          + born[..done].sum(each => spark_light(world, shutter.opens, shutter.closes, each, cell))
    }

    if spark.dies > shutter.opens { add_flight(edit raw, world, shutter, spark) }
  }
}

fn add_flight(edit raw: Sensor, world: World, shutter: Shutter, spark: Spark) {
  claim if succeeds {
    every cell: Cell {
      count_in(raw.pixels, cell)
        == count_in(old raw.pixels, cell)
          + spark_light(world, shutter.opens, shutter.closes, spark, cell)
    }
  }

  steps = flight.follow(spark, world.air, world.obstacles)
  for done, step in steps {
    invariant every cell: Cell {
      count_in(raw.pixels, cell)
        == count_in(old raw.pixels, cell)
          + open_light(world, shutter.opens, shutter.closes, steps[..done], cell)
    }

    if shutter.is_open(step.tick) {
      raw.collect(trails.hits_of(step, world.lens, world.obstacles))
    }
  }
}

spec fn all_light(world: World, opens: Int, closes: Int, cell: Cell) -> Int {
  backdrop_light(world, opens, closes, cell) + trails_light(world, opens, closes, cell)
}

spec fn trails_light(world: World, opens: Int, closes: Int, cell: Cell) -> Int {
  range_list(0, end_of_time).sum(birth => birth_light(world, opens, closes, birth, cell))
}

spec fn backdrop_light(world: World, opens: Int, closes: Int, cell: Cell) -> Int {
  rate = if backdrop.counts_each_second(world) returns rates { count_in(rates, cell) } else { 0 }
  sensor.counted_by(closes, rate, cell.pixel) - sensor.counted_by(opens, rate, cell.pixel)
}

spec fn birth_light(world: World, opens: Int, closes: Int, birth: Int, cell: Cell) -> Int {
  if 0 <= birth <= end_of_time and sources.born_at(world.sources, world.seed, birth) returns _ {
    sources.born_at(world.sources, world.seed, birth)
      .sum(spark => spark_light(world, opens, closes, spark, cell))
  } else {
    0
  }
}

spec fn spark_light(world: World, opens: Int, closes: Int, spark: Spark, cell: Cell) -> Int {
  if flight.follow(spark, world.air, world.obstacles) returns _ {
    open_light(world, opens, closes, flight.follow(spark, world.air, world.obstacles), cell)
  } else {
    0
  }
}

spec fn open_light(world: World, opens: Int, closes: Int, steps: [Step], cell: Cell) -> Int {
  steps.sum(step => if opens <= step.tick < closes { step_light(world, step, cell) } else { 0 })
}

spec fn step_light(world: World, step: Step, cell: Cell) -> Int {
  opaque
  if trails.hits_of(step, world.lens, world.obstacles) returns hits {
    sensor.landing_in(hits, cell)
  } else {
    0
  }
}

// Two back-to-back exposures add up to exactly the same raw counts as one long one.
pub proof fn exposures_add_up(world: World, first: Shutter, second: Shutter, cell: Cell) {
  require first.closes == second.opens

  claim if expose(world, first) returns early
      and expose(world, second) returns late
      and expose(world, Shutter { opens: first.opens, closes: second.closes }) returns long {
    count_in(early.pixels, cell) + count_in(late.pixels, cell) == count_in(long.pixels, cell)
  }

  trails_add_up(world, first.opens, first.closes, second.closes, cell)
}
