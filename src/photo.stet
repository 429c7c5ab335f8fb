// Develops raw counts into a picture.
import ./halo
import ./meter { Percent, Reading, Stops, White }
import ./sensor { Count, Sensor, Side }

// How strongly the highlights are compressed, as film's are, to leave room for the dull sparks.
const shoulder = 3.0

pub data Pixel { red: u8, green: u8, blue: u8 }

// `white` and `held_at` are the meter's reading.
pub data Photo {
  width: Side,
  height: Side,
  white: White,
  held_at: Stops? = none,
  pixels: List<Pixel>,
}

spec fn is_burned(pixel: Pixel) -> Bool { max(pixel.red, max(pixel.green, pixel.blue)) == 255 }

pub spec fn Photo.keeps_to(self, burn: Percent) -> Bool {
  meter.is_within(@pixels.count(is_burned), @pixels.size, burn)
}

pub fn develop(raw: Sensor, burn: Percent, stops: Stops = 0) -> Photo {
  claim result.width == raw.width and result.height == raw.height
  claim result.pixels.size == raw.width * raw.height
  claim result.keeps_to(burn)
  claim result.white == meter.dial(halo.with_halos(raw), burn, stops).white
  claim result.held_at == meter.dial(halo.with_halos(raw), burn, stops).held_at

  light = halo.with_halos(raw)
  Reading { white, held_at } = meter.dial(light, burn, stops)
  nudge = nudge_past_rounding(stops)
  pixels = light.map(counts => Pixel {
    red: level(counts.red, white, nudge),
    green: level(counts.green, white, nudge),
    blue: level(counts.blue, white, nudge),
  })

  Photo { width: raw.width, height: raw.height, white, held_at, pixels }
}

// Returns a factor that's within 1e-11 of 1. It doesn't apply the dial, which is all in white. It
// only keeps a pixel from getting darker as the dial goes up: at a limit, white may move by just a
// float's last digit, and the curve's rounding can then dip by a level. So each hundredth of a stop
// adds a trace of light that's past any such dip.
fn nudge_past_rounding(stops: Stops) -> F64 { 1.0 + 1e-14 * F64(stops.units) }

// 255 is kept for counts that reach white, so rounding never burns a pixel that the meter saved.
fn level(count: Count, white: White, nudge: F64 = 1.0) -> u8 {
  claim (result == 255) == (count >= white)

  if count >= white { return 255 }
  share = F64(count) / F64(white) * nudge
  compressed = share * (1.0 + shoulder) / (1.0 + shoulder * share)
  u8((to_srgb(compressed) * 255.0).round().to_int_clamped(0, 254))
}

fn to_srgb(linear: F64) -> F64 {
  if linear <= 0.0031308 { 12.92 * linear } else { 1.055 * linear.pow(1.0 / 2.4) - 0.055 }
}

pub fn Photo.burned_pixels(self) -> Int {
  claim result == @pixels.count(is_burned)

  @pixels.count(pixel => pixel.red == 255 or pixel.green == 255 or pixel.blue == 255)
}

// Returns the picture as a binary PPM file.
pub fn Photo.ppm(self) -> List<u8> {
  // The file has just the photograph's own pixels, so no more of them are burned.
  claim result
    == "P6\n{@width} {@height}\n255\n".bytes
      + @pixels.flat_map(pixel => [pixel.red, pixel.green, pixel.blue])

  var file = "P6\n{@width} {@height}\n255\n".into_bytes()
  for pixel in @pixels { file.extend([pixel.red, pixel.green, pixel.blue]) }
  file
}
