// Random motions for tests. Those that are generated from the types seldom move in an early tick.
import random
import ./geometry { any_heading, any_scale, point_of }
import ./motion { Spin, Waypoint, Waypoints }
import ./ranges { Thousandths }
import ./space

// Returns a path that leaves the origin within 5 ticks. A stretch takes up to 9, at any speed.
pub fn any_path(edit rng: random.Rng) -> Waypoints {
  var path = List<Waypoint>(), at = space.zero, tick = rng.below(5)
  for _ in 0..rng.between(2, 12) {
    path.push(Waypoint { time: Thousandths.units(tick), at: point_of(at) })
    ticks = rng.between(1, 9)
    tick += ticks
    if rng.chance(0.8) {
      at += any_heading(edit rng) * any_scale(edit rng, 1e-4, 1.0) * F64(ticks)
    }
  }

  path
}

pub fn any_spin(edit rng: random.Rng) -> Spin {
  turns = any_scale(edit rng, 0.1, 100.0)
  reach = if rng.chance(0.9) { any_scale(edit rng, 0.001, 159.0 / turns) } else { 0.0 }
  Spin {
    arm: point_of(any_heading(edit rng) * reach),
    axis: point_of(any_heading(edit rng) * any_scale(edit rng, 1e-6, 1e4)),
    turns: if rng.chance(0.5) { turns } else { -turns },
  }
}
