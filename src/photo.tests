import ./sensor { Counts, Hit }
import ./shutter { Shutter }

test "only a count that reaches white has the top level" {
  white = each(1, 1000, 1 << 60)
  expect level(0, white) == 0
  expect level(white - 1, white) < 255
  expect level(white, white) == 255
}

test "more light is never darker" (a: Count, b: Count, white: White) {
  expect level(min(a, b), white) <= level(max(a, b), white)
}

test "no more than the allowed share burns out" (
  lights: List<(u8, u32, u16)>,
  burn: Percent,
  stops: Stops,
) {
  var raw = Sensor(64, 4)
  raw.collect(lights.map(((pixel, red, blue)) => Hit { pixel, counts: Counts { red, blue } }))
  expect develop(raw, burn, each(0, stops)).burned_pixels() * 100_000 <= 256 * burn.units
}

test "an even picture keeps its color, on film's curve and then sRGB's" {
  rates = List.filled(6, Counts { red: 1000, green: 300, blue: 3 })
  raw = Sensor.steady(3, 2, rates, Shutter(0, 1))
  pixels = List.filled(6, Pixel { red: 98, green: 55, blue: 1 })
  expect develop(raw, 0) == Photo { width: 3, height: 2, white: 30_000, pixels }
}

test "a bright point glows in the photograph" {
  var raw = Sensor(41, 41)
  raw.collect([Hit { pixel: 20 * 41 + 10, counts: Counts { red: 1_000_000 } }])
  reds = develop(raw, 0).pixels.map(pixel => pixel.red)
  expect reds[20 * 41 + 10] > reds[20 * 41 + 12] > reds[20 * 41 + 40]
}

test "a PPM file has a header and then three bytes for each pixel" {
  pixels: List<Pixel> = [Pixel { red: 1, green: 2, blue: 3 }, Pixel { red: 255, green: 0, blue: 9 }]
  photo = Photo { width: 2, height: 1, white: 1, pixels }
  expect photo.ppm() == concat(["P6\n2 1\n255\n", [1, 2, 3, 255, 0, 9]])
  expect photo.burned_pixels() == 1
}
