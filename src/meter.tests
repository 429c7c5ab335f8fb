// Returns a thousand pixels that are black, apart from these.
fn night_with(highlights: [Int]) -> List<Counts> {
  List.filled_by(1000, pixel => Counts { green: highlights.get(pixel) else 0 })
}

test "the white point is just above the brightest pixel that may not burn" {
  light = night_with([700, 900, 800])
  expect white_point(light, 0) == 901
  expect white_point(light, 0.099) == 901
  expect white_point(light, 0.1) == 801
  expect white_point(light, 0.2) == 701
}

test "equal highlights are all saved if they can't all burn" {
  expect white_point(night_with([900, 900, 900]), 0.2) == 901
}

test "an even picture stays dark, whatever may burn" {
  expect white_point(List.filled(10, Counts { blue: 50 }), 100) == 50 * night_contrast
}

test "a lone trail isn't brightened until all of it burns" {
  expect 200 < white_point(night_with([1001, 501, 201]), 100) < 500
}

test "the darkest and the brightest pictures have a white point" {
  expect white_point(night_with([]), 0) == 1
  expect white_point(night_with([1 << 60]), 0) == (1 << 60) + 1
}

test "the search agrees with sorting the pixels" (reds: List<u32>, allowed: u8) {
  expected = Int(reds.sorted().reversed().get(allowed) else 0) + 1
  expect protect_highlights(reds.map(red => Counts { red }), 1, allowed) == expected
}
