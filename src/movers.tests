// Random motions for tests. Those that are generated from the types seldom move in an early tick.
import random
import ./geometry { any_heading, any_scale }
import ./motion { Waypoint, Waypoints }
import ./shutter { Thousandths }
import ./space { Point, Vec }

pub fn point_of(at: Vec) -> Point { [at.x, at.y, at.z] }

// Returns a path that leaves the origin within 5 ticks. A stretch takes up to 9, at any speed.
pub fn any_path(edit rng: random.Rng) -> Waypoints {
  var path = List<Waypoint>(), at = space.zero, tick = rng.below(5)
  for _ in 0..rng.between(2, 12) {
    path.push(Waypoint { time: Thousandths.units(tick), at: point_of(at) })
    ticks = rng.between(1, 9)
    tick += ticks
    if rng.chance(0.8) {
      at += any_heading(edit rng) * any_scale(edit rng, 1e-4, 1.0) * F64(ticks)
    }
  }

  path
}
