// Chooses the exposure, as a white point: the least count that burns a pixel out.
part proofs/meter

import big
import ./ranges { Thousandths }
import ./sensor { Counts, max_count }

pub type Percent = Thousandths where 0 <= it <= 100, "must be 0 to 100"
pub type Hundredths = Decimal(2)
pub type Stops = Hundredths where -8 <= it <= 8, "must be -8 to 8"
pub type White = Int where 1 <= it <= max_count + 1

pub const usual_burn: Percent = 0.5

// The average pixel is kept this many times darker than white, so that a night looks like one.
const night_contrast = 30

pub spec fn reaches(counts: Counts, white: Int) -> Bool {
  counts.red >= white or counts.green >= white or counts.blue >= white
}

pub spec fn is_within(part: Int, whole: Int, burn: Percent) -> Bool {
  part * 100_000 <= whole * burn.units  // A percent has 1000 units.
}

// Whether count * 2^stops >= white, with both sides raised by 8 stops and then to the power 100.
spec fn covers(count: Int, white: Int, stops: Stops) -> Bool {
  big.power(count, 100) * big.power(2, 800 + stops.units)
    >= big.power(white, 100) * big.power(2, 800)
}

// Returns the brightest exposure that keeps the night dark and burns at most `burn` percent.
pub fn white_point(light: [Counts], burn: Percent) -> White {
  claim is_within(light.count(counts => reaches(counts, result)), light.size, burn)

  // The highlights never make the picture darker than they have to.
  claim result == night_white(light)
    or not is_within(light.count(counts => reaches(counts, result - 1)), light.size, burn)

  protect_highlights(light, night_white(light), allowed_pixels(light.size, burn))
}

// `held_at` is the highest setting of the dial that `burn` allows, if it was turned past that.
pub data Reading { white: White, held_at: Stops? }

// Returns the white point that the exposure dial gives. It too burns at most `burn` percent.
pub fn dial(light: [Counts], burn: Percent, stops: Stops) -> Reading {
  claim is_within(light.count(counts => reaches(counts, result.white)), light.size, burn)
  claim if stops == 0 { result.white == white_point(light, burn) }

  // Only the highlights hold the dial back, and no more than they have to.
  claim result.white >= divided(white_point(light, burn), stops)
  claim result.white == divided(white_point(light, burn), stops)
    or not is_within(light.count(counts => reaches(counts, result.white - 1)), light.size, burn)

  // The reading says so just when they do.
  claim (result.held_at is not none)
    == (stops > 0 and result.white > divided(white_point(light, burn), stops))

  chosen = white_point(light, burn)
  wanted = divided(chosen, stops)
  white = protect_highlights(light, wanted, allowed_pixels(light.size, burn))
  is_held = stops > 0 and white > wanted
  Reading { white, held_at: if is_held { last_setting(chosen, white, stops) } else { none } }
}

pub proof fn dialing_up_never_raises_white(
  light: [Counts],
  burn: Percent,
  low: Stops,
  high: Stops,
) {
  require low <= high

  claim dial(light, burn, high).white <= dial(light, burn, low).white

  more_stops_divide_more(white_point(light, burn), low, high)
}

// Every setting above the one that's reported is held back, and no other is.
pub proof fn held_at_is_the_highest(light: [Counts], burn: Percent, stops: Stops, other: Stops) {
  claim if dial(light, burn, stops).held_at is some(highest) {
    0 <= highest < stops and (dial(light, burn, other).held_at is not none) == (other > highest)
  }

  if dial(light, burn, stops).held_at is some(highest) {
    chosen = white_point(light, burn)
    if other > highest {
      more_stops_divide_more(chosen, highest + 0.01, other)
      prove dial(light, burn, other).white >= dial(light, burn, stops).white
    } else {
      more_stops_divide_more(chosen, other, highest)
    }
  }
}

// Returns the highest setting that takes the chosen white no lower than `least`, or else 0.
fn last_setting(chosen: White, least: White, stops: Stops) -> Stops {
  proved require stops > 0, divided(chosen, stops) returns _, divided(chosen, stops) < least

  claim 0 <= result < stops
  claim divided(chosen, result + 0.01) returns _ and divided(chosen, result + 0.01) < least
  claim result == 0 or (divided(chosen, result) returns _ and divided(chosen, result) >= least)

  var allowed: Stops = 0, too_high = stops
  while allowed + 0.01 < too_high {
    // The answer is always at least `allowed`, and below `too_high`.
    invariant 0 <= allowed < too_high <= stops

    middle = Hundredths.units((allowed.units + too_high.units) / 2)
    if divided(chosen, middle) >= least { allowed = middle } else { too_high = middle }
  }

  allowed
}

// Returns white / 2^stops, rounded up, or the most that the sensor can count if that's less.
fn divided(white: White, stops: Stops) -> White {
  claim result <= max_count
  claim result == max_count or covers(result, white, stops)
  claim not covers(result - 1, white, stops)
  claim if stops == 0 { result == min(white, max_count) }

  var too_low = 0, enough: White = max_count
  while too_low + 1 < enough {
    // The answer is always above `too_low`, and at most `enough`.
    invariant not covers(too_low, white, stops)
    invariant enough == max_count or covers(enough, white, stops)

    middle = too_low + (enough - too_low) / 2
    if is_enough(middle, white, stops) { enough = middle } else { too_low = middle }
  }

  proof no_stops_just_compare(too_low, white)
  proof no_stops_just_compare(enough, white)
  enough
}

// A float has too few digits for this, so it compares whole numbers.
fn is_enough(count: Int, white: White, stops: Stops) -> Bool {
  claim result == covers(count, white, stops)

  raised = big.Integer.from_int(count).pow(100).shl(800 + stops.units)
  raised.compare(big.Integer.from_int(white).pow(100).shl(800)) >= 0
}

fn allowed_pixels(pixels: Size, burn: Percent) -> Size { Int(i128(pixels) * burn.units / 100_000) }

fn night_white(light: [Counts]) -> White {
  average = light.sum(counts => F64(peak(counts))) / F64(max(light.size, 1))
  max(average * F64(night_contrast), typical_highlight(light) / 2.0).to_int_clamped(1, max_count)
}

// Returns the brightness at which most of the light is: a geometric mean, weighted by light. A few
// trails on black cover less than may burn, and without this they would lose all of their color.
fn typical_highlight(light: [Counts]) -> F64 {
  var total = 0.0, logs = 0.0
  for counts in light {
    brightness = F64(peak(counts))
    if brightness == 0.0 { continue }
    total += brightness
    logs += brightness * brightness.ln()
  }

  if total == 0.0 { 0.0 } else { (logs / total).exp() }
}

// Raises the white point from `wanted` by as little as leaves at most `allowed` pixels burned.
fn protect_highlights(light: [Counts], wanted: White, allowed: Size) -> White {
  claim result >= wanted and burned(light, result) <= allowed
  claim result == wanted or burned(light, result - 1) > allowed

  if burned(light, wanted) <= allowed { return wanted }
  var too_low: White = wanted, safe: White = max_count + 1
  while too_low + 1 < safe {
    // The answer is always above `too_low`, and at most `safe`.
    invariant too_low < safe and burned(light, safe) <= allowed < burned(light, too_low)

    middle = too_low + (safe - too_low) / 2
    if burned(light, middle) <= allowed { safe = middle } else { too_low = middle }
  }

  safe
}

fn burned(light: [Counts], white: Int) -> Int {
  claim result == light.count(counts => reaches(counts, white))

  light.count(counts => peak(counts) >= white)
}

fn peak(counts: Counts) -> Int { max(counts.red, max(counts.green, counts.blue)) }
