// Scatters a little of each pixel's light around it, as film does, so that bright places glow. It's
// part of developing, and never touches the raw counts.
import random
import ./sensor { Count, Counts, Sensor, max_count }
import ./shutter { Shutter }
import ./space { Vec, vec }

// `reach` is a share of the picture's height, and `share` is a share of the light.
data Halo { reach: F64, share: F64 }

const halos = [Halo { reach: 0.003, share: 0.1 }, Halo { reach: 0.025, share: 0.06 }]

pub fn with_halos(raw: Sensor) -> List<Counts> {
  claim result.size == raw.pixels.size

  sharp = raw.pixels.map(counts => vec(F64(counts.red), F64(counts.green), F64(counts.blue)))
  var light = copy sharp
  for halo in halos {
    soft = blurred(copy sharp, raw.width, raw.height, halo.reach * F64(raw.height))
    for pixel in 0..light.size { light[pixel] += (soft[pixel] - sharp[pixel]) * halo.share }
  }

  // Dithering keeps a faint glow from ending in a hard ring.
  var rng = random.new(0)
  for edit mix in light { mix += vec(1.0, 1.0, 1.0) * rng.float() }
  light.map(mix => Counts { red: whole(mix.x), green: whole(mix.y), blue: whole(mix.z) })
}

// A mix of counts can be outside their range only by a rounding error.
fn whole(mix: F64) -> Count { mix.to_int_clamped(0, max_count) }

// One round makes a diamond, and two make nearly a circle.
fn blurred(take light: List<Vec>, width: Int, height: Int, reach: F64) -> List<Vec> {
  carry = (-1.0 / reach).exp()
  for _ in 0..2 {
    for row in 0..height { smear(edit light[row * width..(row + 1) * width], 1, carry) }
    smear(edit light, width, carry)
  }

  light
}

// Mixes each item with the one that's `stride` before it, and then with the one as far after it.
fn smear(edit light: [Vec], stride: Int, carry: F64) {
  for at, beyond in mirrored(light, stride, carry) { light[at] = light[at].mix(beyond, carry) }
  for at in stride..light.size { light[at] = light[at].mix(light[at - stride], carry) }
  for at in reverse stride..light.size {
    light[at - stride] = light[at - stride].mix(light[at], carry)
  }
}

// Returns what a smear brings to the first items, if there's a mirror at each edge of the picture.
// The way back needs none, since a mirror there would leave the last items as they are.
fn mirrored(light: [Vec], stride: Int, carry: F64) -> List<Vec> {
  lines = light.size / stride
  var average = copy light[..stride], weight = 1.0, total = 1.0
  for distance in 1..2 * lines {
    weight *= carry
    if weight < 1e-19 { break }  // The brightest pixel would add less than a count.
    total += weight
    line = min(distance, 2 * lines - 1 - distance)
    for at in 0..stride {
      average[at] = average[at].mix(light[line * stride + at], weight / total)
    }
  }

  average
}

test "a point of light keeps its total, and glows evenly around itself" {
  var raw = Sensor(81, 81)
  middle = 40 * 81 + 40
  raw.collect([sensor.Hit { pixel: middle, counts: Counts { red: 1_000_000_000 } }])
  reds = with_halos(raw).map(counts => F64(counts.red))
  expect reds.sum().is_near(1e9, 1e4) and reds[middle] > 0.8e9
  expect reds[middle + 3] > reds[middle + 6] > 0.0
  expect reds[middle + each(-3, 3 * 81, -3 * 81)].is_near(reds[middle + 3], 1.0)
}

test "a glow of less than half a count isn't rounded away" {
  stripes = List.filled_by(4000, pixel => Counts { red: pixel % 2 * 4 })
  reds = with_halos(Sensor.steady(20, 200, stripes, Shutter(0, 1))).map(counts => counts.red)
  expect reds.count(red => red == 1) > 400 and 7800 < reds.sum() < 8200
}

test "an even picture stays as it is" {
  raw = Sensor.steady(3, 50, List.filled(150, Counts { green: 7, blue: max_count }), Shutter(0, 1))
  expect with_halos(raw) == raw.pixels
}

test "a spark in the top left corner glows as one in the bottom right does" {
  var raw = Sensor(200, 200)
  raw.collect([0, 39_999].map(pixel => sensor.Hit { pixel, counts: Counts { red: 1_000_000_000 } }))
  reds = with_halos(raw).map(counts => F64(counts.red))
  expect reds[5].is_near(reds[39_999 - 5], 1.0)
}

test "the glow of any picture keeps its total, and turns with it" (
  across: u8,
  down: u8,
  lights: List<(u16, u32)>,
) {
  (width, height) = (1 + Int(across) % 8, 1 + Int(down))
  var raw = Sensor(width, height), turned = Sensor(width, height)
  for (place, brightness) in lights {
    (pixel, counts) = (Int(place) % (width * height), Counts { red: brightness })
    raw.collect([sensor.Hit { pixel, counts }])
    turned.collect([sensor.Hit { pixel: width * height - 1 - pixel, counts }])
  }

  // Each pixel is rounded to a whole count.
  light = with_halos(raw)
  made = light.sum(counts => counts.red) - raw.pixels.sum(counts => counts.red)
  expect made.abs() <= light.size
  for pixel, counts in with_halos(turned).reversed() {
    expect (counts.red - light[pixel].red).abs() <= 1
  }
}
