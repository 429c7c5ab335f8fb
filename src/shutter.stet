// Time, which passes in ticks of one millisecond, and the shutter.
import ./ranges { Thousandths }

pub const ticks_per_second = 1000
pub const tick_seconds = 1.0 / F64(ticks_per_second)

// This is how the user gives a time. Its `units` are ticks.
pub type Seconds = Thousandths where 0 <= it <= 86_400, "must be 0 to 86400"

// The shutter may open after a day, and stay open for another.
pub const end_of_time = 2 * 86_400 * ticks_per_second
pub type Tick = Int where 0 <= it <= end_of_time

// The shutter is open from the start of tick `opens` to the start of tick `closes`.
pub data Shutter { opens: Tick, closes: Tick } where opens <= closes

pub fn Shutter.new(opens: Seconds, length: Seconds) -> Shutter {
  Shutter { opens: opens.units, closes: opens.units + length.units }
}

pub fn Shutter.is_open(self, tick: Int) -> Bool { @opens <= tick < @closes }

test "a shutter is open at its first tick, and closed at the next exposure's" {
  expect [1499, 1500, 1749, 1750].map(tick => Shutter(1.5, 0.25).is_open(tick))
    == [false, true, true, false]
}
