// The lemmas behind the claims about the dial.
part of meter

proof fn power_grows(low: Int, high: Int, exponent: Int) {
  require 0 <= low < high, exponent >= 1
  decreases exponent

  claim 0 <= big.power(low, exponent) < big.power(high, exponent)

  if exponent > 1 { power_grows(low, high, exponent - 1) }
}

proof fn more_still_covers(count: Int, more: Int, white: Int, low: Stops, high: Stops) {
  require 0 <= count <= more, low <= high

  claim if covers(count, white, low) { covers(more, white, high) }

  if count < more { power_grows(count, more, 100) }
  big.power_of_two_is_monotonic(800 + low.units, 800 + high.units)
}

proof fn no_stops_just_compare(count: Int, white: Int) {
  require count >= 0, white >= 0

  claim covers(count, white, 0) == (count >= white)

  if count < white { power_grows(count, white, 100) }
  if white < count { power_grows(white, count, 100) }
}

proof fn more_stops_divide_more(white: White, low: Stops, high: Stops) {
  require low <= high

  claim divided(white, high) <= divided(white, low)

  (darker, brighter) = (divided(white, low), divided(white, high))
  if darker < brighter { more_still_covers(darker, brighter - 1, white, low, high) }
}
