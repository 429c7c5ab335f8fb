import ./sensor { Counts, Hit }
import ./shutter { Shutter }

test "only a count that reaches white has the top level" {
  white = each(1, 1000, 1 << 60)
  expect level(0, white) == 0
  expect level(white - 1, white) < 255
  expect level(white, white) == 255
}

test "more light is never darker" (a: Count, b: Count, white: White) {
  expect level(min(a, b), white) <= level(max(a, b), white)
}

test "no more than the allowed share burns out" (
  lights: List<(u8, u32, u16)>,
  burn: Percent,
  stops: Stops,
) {
  var raw = Sensor(64, 4)
  raw.collect(lights.map(((pixel, red, blue)) => Hit { pixel, counts: Counts { red, blue } }))
  expect develop(raw, burn, each(0, stops)).burned_pixels() * 100_000 <= 256 * burn.units
}

test "an even picture keeps its color, on film's curve and then sRGB's" {
  rates = List.filled(6, Counts { red: 1000, green: 300, blue: 3 })
  raw = Sensor.steady(3, 2, rates, Shutter(0, 1))
  pixels = List.filled(6, Pixel { red: 98, green: 55, blue: 1 })
  expect develop(raw, 0) == Photo { width: 3, height: 2, white: 30_000, pixels }
}

// Film's curve and then sRGB's, from 0 to 255, with no rounding. It knows nothing of the dial.
fn plain_level(count: Int, white: Int) -> F64 {
  film = 4.0 * F64(count) / (F64(white) + 3.0 * F64(count))
  255.0 * if film <= 0.0031308 { 12.92 * film } else { 1.055 * film.pow(1.0 / 2.4) - 0.055 }
}

// The reds rise through 12 stops, so that at any setting some are near the edge of a level.
test "a pixel's level follows the white that was used, at any stops" (drawn: Stops, burn: Percent) {
  rates = List.filled_by(300, at => Counts {
    red: F64(2).pow(20.0 + F64(at) / 25.0).to_int() else panic("it's small"),
    green: 1000 * at * at,
    blue: 1000 * at,
  })

  raw = Sensor.steady(300, 1, rates, Shutter(0, 1))
  picture = develop(raw, burn, each(-8, 8, drawn))
  for at, counts in halo.with_halos(raw) {
    Pixel { red, green, blue } = picture.pixels[at]
    for (count, shown) in [(counts.red, red), (counts.green, green), (counts.blue, blue)] {
      expected = if count >= picture.white {
        255.0
      } else {
        min(plain_level(count, picture.white), 254.0)
      }

      expect F64(shown).is_near(expected, 0.5 + 1e-6)
    }
  }
}

test "a bright point glows in the photograph" {
  var raw = Sensor(41, 41)
  raw.collect([Hit { pixel: 20 * 41 + 10, counts: Counts { red: 1_000_000 } }])
  reds = develop(raw, 0).pixels.map(pixel => pixel.red)
  expect reds[20 * 41 + 10] > reds[20 * 41 + 12] > reds[20 * 41 + 40]
}

test "a PPM file has a header and then three bytes for each pixel" {
  pixels: List<Pixel> = [Pixel { red: 1, green: 2, blue: 3 }, Pixel { red: 255, green: 0, blue: 9 }]
  photo = Photo { width: 2, height: 1, white: 1, pixels }
  expect photo.ppm() == concat(["P6\n2 1\n255\n", [1, 2, 3, 255, 0, 9]])
  expect photo.burned_pixels() == 1
}

fn expect_no_darker(after: Photo, before: Photo) {
  for at, was in before.pixels {
    now = after.pixels[at]
    expect now.red >= was.red and now.green >= was.green and now.blue >= was.blue
  }
}

test "turning the dial up never makes a pixel darker" (
  lights: [(Count, u32, u8); 12],
  burn: Percent,
  a: Stops,
  b: Stops,
) {
  has_glare = each(false, true)
  rates = lights.map(((red, green, blue)) => {
    Counts { red: if has_glare { red } else { 0 }, green, blue }
  })

  raw = Sensor.steady(4, 3, rates, Shutter(0, 1))
  expect_no_darker(develop(raw, burn, max(a, b)), develop(raw, burn, min(a, b)))
}

// The greens are around a place where the curve's rounding dips from level 230 to 229.
test "nor does it when white moves by only a float's last digit" {
  var raw = Sensor(1000, 1)
  raw.collect([Hit { pixel: 0, counts: Counts { red: (1 << 60) - 128 } }])
  for pixel in 1..=32 {
    green = 554_307_606_394_140_288 + 64 * (pixel - 16)
    raw.collect([Hit { pixel, counts: Counts { green } }])
  }

  (before, after) = (develop(raw, 0, -0.01), develop(raw, 0, 0))
  expect before.white == 1 << 60 and after.white == (1 << 60) - 127
  expect_no_darker(after, before)
}

test "a hundredth of a stop gets past any dip in the curve, at every level" {
  (top, white) = (each(1..=254), 1 << 60)
  var below = 0, edge = white
  while below + 1 < edge {
    middle = (below + edge) / 2
    if level(middle, white) >= top { edge = middle } else { below = middle }
  }

  counts = List.filled_by(65, at => edge + (at - 32) * (edge >> 53))
  for at, count in counts {
    for more in counts[at..] {
      expect level(count, white, nudge_past_rounding(-0.01)) <= level(more, white)
      expect level(count, white) <= level(more, white, nudge_past_rounding(0.01))
    }
  }
}
