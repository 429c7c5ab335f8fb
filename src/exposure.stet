// Gathers the light that arrives while the shutter is open, from the backdrop and from every spark.
import parallel
import ./backdrop
import ./flight
import ./scene { World }
import ./sensor { Sensor }
import ./shutter { Shutter, Tick }
import ./sources { Spark, longest_life }
import ./trails

// The ticks at which sparks are born are dealt out to this many workers, each with its own sensor.
const workers = 4

pub fn expose(world: World, shutter: Shutter) -> Sensor {
  rates = backdrop.counts_each_tick(world)
  var raw =
    Sensor.steady(world.lens.width, world.lens.height, rates, shutter.closes - shutter.opens)
  for part in parallel.filled_by(workers, worker => expose_share(world, shutter, worker)) {
    raw.add(part)
  }

  raw
}

fn expose_share(world: World, shutter: Shutter, worker: Int) -> Sensor {
  var raw = Sensor(world.lens.width, world.lens.height)
  for birth in max(shutter.opens - longest_life, 0)..shutter.closes {
    if birth % workers == worker { add_births(edit raw, world, shutter, birth) }
  }

  raw
}

fn add_births(edit raw: Sensor, world: World, shutter: Shutter, birth: Tick) {
  for spark in sources.born_at(world.sources, world.seed, birth) {
    if spark.dies > shutter.opens { add_flight(edit raw, world, shutter, spark) }
  }
}

fn add_flight(edit raw: Sensor, world: World, shutter: Shutter, spark: Spark) {
  for step in flight.follow(spark, world.air, world.obstacles) {
    if shutter.is_open(step.tick) {
      raw.collect(trails.hits_of(step, world.lens, world.obstacles))
    }
  }
}
