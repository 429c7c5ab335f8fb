// Returns a thousand pixels that are black, apart from these.
fn night_with(highlights: [Int]) -> List<Counts> {
  List.filled_by(1000, pixel => Counts { green: highlights.get(pixel) else 0 })
}

test "the white point is just above the brightest pixel that may not burn" {
  light = night_with([700, 900, 800])
  expect white_point(light, 0) == 901
  expect white_point(light, 0.099) == 901
  expect white_point(light, 0.1) == 801
  expect white_point(light, 0.2) == 701
}

test "equal highlights are all saved if they can't all burn" {
  expect white_point(night_with([900, 900, 900]), 0.2) == 901
}

test "an even picture stays dark, whatever may burn" {
  expect white_point(List.filled(10, Counts { blue: 50 }), 100) == 50 * night_contrast
}

test "a lone trail isn't brightened until all of it burns" {
  expect 200 < white_point(night_with([1001, 501, 201]), 100) < 500
}

test "the darkest and the brightest pictures have a white point" {
  expect white_point(night_with([]), 0) == 1
  expect white_point(night_with([1 << 60]), 0) == (1 << 60) + 1
}

test "the search agrees with sorting the pixels" (reds: List<u32>, allowed: u8) {
  expected = Int(reds.sorted().reversed().get(allowed) else 0) + 1
  expect protect_highlights(reds.map(red => Counts { red }), 1, allowed) == expected
}

test "each stop halves white, and a fraction of a count is rounded up" {
  expect divided(1000, 2) == 250 and divided(1001, 2) == 251
  expect divided(1000, -1.5) == 2829
  expect divided(1000, -8) == 256_000 and divided(1000, 8) == 4
  expect divided(1, 8) == 1 and divided(1, -0.01) == 2
}

test "whole stops are exact for any white" (white: White) {
  whole = each(0..=8)
  expect divided(white, Hundredths.units(100 * whole)) == min(white.ceil_div(1 << whole), 1 << 60)
  expect divided(white, Hundredths.units(-100 * whole)) == min(i128(white) << whole, 1 << 60)
}

test "any stops agree with a float, as far as its digits go" (white: White, stops: Stops) {
  exact = min(F64(white) / F64(2).pow(F64(stops.units) / 100.0), F64(1 << 60))
  expect exact * (1.0 - 1e-14) <= F64(divided(white, stops)) < exact * (1.0 + 1e-14) + 1.0
}

// These were worked out to 60 digits.
test "a fraction of a stop is exact where a float isn't" {
  expect divided(1 << 60, 0.5) == 815_238_614_083_298_889
  expect divided((1 << 52) + 1, -7.99) == 1_144_957_694_053_036_001
}

test "the dial may brighten a picture until it isn't night" {
  expect dial(List.filled(10, Counts { blue: 50 }), 0, 4).white == 94
}

test "the dial stops where too many pixels would burn, and no sooner" {
  light = night_with([700, 900, 800, 100])
  expect dial(light, 0.1, -1).white == 1602
  expect dial(light, 0.1, each(0, 0.01, 8)).white == 801

  chosen = white_point(light, 0.3)
  expect dial(light, 0.3, 1).white == chosen.ceil_div(2)
  expect dial(light, 0.3, 2).white == 101
  expect dial(light, 0.4, 8).white == 2
}

test "the dial darkens no further than the sensor counts, unless that would burn" {
  expect dial(night_with([1 << 59]), 0, -8).white == 1 << 60
  expect dial(night_with([1 << 60]), 0.1, -8).white == 1 << 60
  expect dial(night_with([1 << 60]), 0, each(-8, 0, 8)).white == (1 << 60) + 1
}

test "the reading gives the highest setting, only if the dial was turned past it" {
  even = List.filled(10, Counts { blue: 1_000_000 })
  expect dial(even, 0, each(4.91, 8)).held_at == 4.9
  expect dial(even, 0, each(-8, 0, 4.9)).held_at is none
  expect dial(even, 100, 8).held_at is none
  expect dial(night_with([]), 0, 8).held_at is none
}

test "a picture at the sensor's limit is held at 0, and only when it's brightened" {
  expect dial(night_with([1 << 60]), 0, 0.01).held_at == 0
  expect dial(night_with([1 << 60]), 0, each(-1, 0)).held_at is none
}
