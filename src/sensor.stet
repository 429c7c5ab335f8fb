// The camera's sensor. It counts light in whole numbers, so sums are exact in any order.
import bytes { Bytes }
import random
import ./shutter { Shutter, ticks_per_second }
import ./space { Vec }

// The red counts that a yellow spark of power 1 gives in one tick, from a meter away. It's large so
// that a dull and distant spark still counts once it's spread over a disk.
pub const counts_per_tick = 1e10

// The most that one channel of a pixel can count.
pub const max_count = 1 << 60

// Other claims name the limit, so this keeps them to the one that README.md promises.
claim max_count == Int(2).pow(60)

pub type Side = Int where 1 <= it <= 16_384
pub type Count = Int where 0 <= it <= max_count
pub type Channel = red | green | blue

pub data Counts { red: Count = 0, green: Count = 0, blue: Count = 0 }

// Light that arrives at one pixel. Pixels are numbered row by row, from the top left.
pub data Hit { pixel: Size, counts: Counts }

// A count would pass its limit. It isn't capped there, since exposures would no longer add up.
pub data Overflow {}

pub type Sensor {
  pub readonly width: Side,
  pub readonly height: Side,
  pub readonly pixels: List<Counts>,
}
  claim @pixels.size == @width * @height

pub Sensor is Bytes

// One of a sensor's counts.
pub data Cell { pixel: Size, channel: Channel }

// A pixel that isn't there counts nothing.
pub spec fn count_in(pixels: [Counts], cell: Cell) -> Int {
  if cell.pixel < pixels.size { pixels[cell.pixel].of(cell.channel) } else { 0 }
}

pub spec fn landing_in(hits: [Hit], cell: Cell) -> Int {
  hits.sum(hit => if hit.pixel == cell.pixel { hit.counts.of(cell.channel) } else { 0 })
}

pub fn Counts.of(self, channel: Channel) -> Count {
  match channel {
    :red => @red
    :green => @green
    :blue => @blue
  }
}

// Rounds an amount of red, green and blue light to whole counts. `dither` is a random number from 0
// up to 1, so that a tenth of a count is counted one time in ten, and faint light isn't lost.
pub fn Counts.rounded(light: Vec, dither: F64) -> Counts {
  raised = light.map(amount => amount + dither)
  Counts { red: to_count(raised.x), green: to_count(raised.y), blue: to_count(raised.z) }
}

fn to_count(light: F64) -> Count { light.to_int(0, max_count) else fail Overflow {} }

fn Counts.plus(self, other: Counts) -> Counts {
  Counts {
    red: Count.of(@red + other.red) else fail Overflow {},
    green: Count.of(@green + other.green) else fail Overflow {},
    blue: Count.of(@blue + other.blue) else fail Overflow {},
  }
}

// A pixel has this many thousandths of a count at time 0, so that they don't all count at once.
fn first_remainder(pixel: Size) -> Int {
  claim 0 <= result < ticks_per_second

  var rng = random.stream(1, pixel)
  rng.below(ticks_per_second)
}

// What a pixel has counted from time 0 until this tick, at a steady rate for each second.
pub spec fn counted_by(tick: Int, rate: Int, pixel: Size) -> Int {
  (rate * tick + first_remainder(pixel)) / ticks_per_second
}

// A fraction of a count carries over from one tick to the next, and so exposures add up exactly.
fn counted_during(shutter: Shutter, rate: Count, pixel: Size) -> Count {
  start = first_remainder(pixel)
  before = (i128(rate) * shutter.opens + start) / ticks_per_second
  after = (i128(rate) * shutter.closes + start) / ticks_per_second
  Count.of(after - before) else fail Overflow {}
}

// Returns a sensor that has seen no light.
pub fn Sensor.new(width: Side, height: Side) -> Sensor {
  claim result.width == width and result.height == height
  claim every cell: Cell { count_in(result.pixels, cell) == 0 }

  Sensor { width, height, pixels: List.filled(width * height, Counts {}) }
}

// Returns a sensor whose pixels have counted at these rates a second while the shutter was open.
pub fn Sensor.steady(width: Side, height: Side, rates: [Counts], shutter: Shutter) -> Sensor {
  require rates.size == width * height

  claim if succeeds { result.width == width and result.height == height }
  claim if succeeds {
    every cell: Cell {
      count_in(result.pixels, cell)
        == counted_by(shutter.closes, count_in(rates, cell), cell.pixel)
          - counted_by(shutter.opens, count_in(rates, cell), cell.pixel)
    }
  }

  // That's less than a count away from the rate times the shutter's time.
  claim if succeeds {
    every cell: Cell {
      -1000
        < count_in(result.pixels, cell) * 1000
          - count_in(rates, cell) * (shutter.closes - shutter.opens)
        < 1000
    }
  }

  pixels = List.filled_by(rates.size, pixel => Counts {
    red: counted_during(shutter, rates[pixel].red, pixel),
    green: counted_during(shutter, rates[pixel].green, pixel),
    blue: counted_during(shutter, rates[pixel].blue, pixel),
  })

  Sensor { width, height, pixels }
}

pub fn Sensor.collect(edit self, hits: [Hit]) {
  claim if succeeds {
    every cell: Cell {
      count_in(@pixels, cell) == count_in(old @pixels, cell) + landing_in(hits, cell)
    }
  }

  for hit in hits { @pixels[hit.pixel] = @pixels[hit.pixel].plus(hit.counts) }
}

// Adds another exposure to this one.
pub fn Sensor.add(edit self, other: Sensor) {
  require other.width == @width, other.height == @height

  claim if succeeds {
    every cell: Cell {
      count_in(@pixels, cell) == count_in(old @pixels, cell) + count_in(other.pixels, cell)
    }
  }

  for pixel, counts in other.pixels { @pixels[pixel] = @pixels[pixel].plus(counts) }
}
