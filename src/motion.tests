import random
import ./movers { any_path }
import ./space { up, vec }

const corner: Waypoints = [
  Waypoint { time: 1, at: [0.0, 0.0, 0.0] },
  Waypoint { time: 2, at: [2.0, 0.0, 0.0] },
  Waypoint { time: 4, at: [2.0, 2.0, 0.0] },
]

fn is_near(one: Vec, other: Vec, distance: F64 = 1e-9) -> Bool {
  (one - other).length() <= distance
}

test "a source waits at the first point, goes from each to the next, and stays at the last" {
  (tick, moment, at, velocity) = each(
    (0, 0.0, space.zero, space.zero),
    (999, 0.99, space.zero, space.zero),
    (1000, 0.0, space.zero, vec(2.0, 0.0, 0.0)),
    (1999, 0.5, vec(1.999, 0.0, 0.0), vec(2.0, 0.0, 0.0)),
    (2000, 0.0, vec(2.0, 0.0, 0.0), up),
    (3999, 0.5, vec(2.0, 1.9995, 0.0), up),
    (4000, 0.0, vec(2.0, 2.0, 0.0), space.zero),
    (shutter.end_of_time, 0.5, vec(2.0, 2.0, 0.0), space.zero),
  )
  pose = Pose.on_path(corner, up, tick, moment)
  expect is_near(pose.at, at) and is_near(pose.velocity, velocity) and pose.toward == up
}

test "a source covers each stretch of any path in even steps" (seed: u32, moment: Fraction) {
  var rng = random.new(seed)
  path = any_path(edit rng)
  var at = vec_of(path[0].at), tick = path[0].time.units
  for point in path[1..] {
    step = (vec_of(point.at) - at) / F64(point.time.units - tick)
    while tick < point.time.units {
      pose = Pose.on_path(path, up, tick, moment)
      expect is_near(pose.at, at + step * moment) and is_near(pose.velocity / 1000.0, step)
      at += step
      tick += 1
    }
  }
}

test "a path of exactly 1000 m/s is allowed, however its numbers round" {
  for tenths in -100_000..99_990 by 7 {
    (from, x, y) = (F64(tenths) / 10.0, F64(tenths + 6) / 10.0, F64(tenths + 8) / 10.0)
    expect keeps_to_top_speed([
      Waypoint { time: 0, at: [from, from, 0.0] },
      Waypoint { time: 0.001, at: [x, y, 0.0] },
    ])
  }
}
