import random
import ./geometry { any_heading }
import ./movers { any_path, any_spin }
import ./space { Frame, up, vec }

const corner: Waypoints = [
  Waypoint { time: 1, at: [0.0, 0.0, 0.0] },
  Waypoint { time: 2, at: [2.0, 0.0, 0.0] },
  Waypoint { time: 4, at: [2.0, 2.0, 0.0] },
]

fn is_near(one: Vec, other: Vec, distance: F64 = 1e-9) -> Bool {
  (one - other).length() <= distance
}

test "a source waits at the first point, goes from each to the next, and stays at the last" {
  (tick, moment, at, velocity) = each(
    (0, 0.0, space.zero, space.zero),
    (999, 0.99, space.zero, space.zero),
    (1000, 0.0, space.zero, vec(2.0, 0.0, 0.0)),
    (1999, 0.5, vec(1.999, 0.0, 0.0), vec(2.0, 0.0, 0.0)),
    (2000, 0.0, vec(2.0, 0.0, 0.0), up),
    (3999, 0.5, vec(2.0, 1.9995, 0.0), up),
    (4000, 0.0, vec(2.0, 2.0, 0.0), space.zero),
    (shutter.end_of_time, 0.5, vec(2.0, 2.0, 0.0), space.zero),
  )
  pose = Pose.on_path(corner, up, tick, moment)
  expect is_near(pose.at, at) and is_near(pose.velocity, velocity) and pose.toward == up
}

test "a source covers each stretch of any path in even steps" (seed: u32, moment: Fraction) {
  var rng = random.new(seed)
  path = any_path(edit rng)
  var at = vec_of(path[0].at), tick = path[0].time.units
  for point in path[1..] {
    step = (vec_of(point.at) - at) / F64(point.time.units - tick)
    while tick < point.time.units {
      pose = Pose.on_path(path, up, tick, moment)
      expect is_near(pose.at, at + step * moment) and is_near(pose.velocity / 1000.0, step)
      at += step
      tick += 1
    }
  }
}

test "a path of exactly 1000 m/s is allowed, however its numbers round" {
  for tenths in -100_000..99_990 by 7 {
    (from, x, y) = (F64(tenths) / 10.0, F64(tenths + 6) / 10.0, F64(tenths + 8) / 10.0)
    expect keeps_to_top_speed([
      Waypoint { time: 0, at: [from, from, 0.0] },
      Waypoint { time: 0.001, at: [x, y, 0.0] },
    ])
  }
}

test "a spin about z goes from up toward +x, however long its axis, and is on time in two days" {
  wheel = Spin { arm: [0.0, 1.0, 0.0], axis: [0.0, 0.0, each(1.0, 1e4, 5e-324)], turns: 2.0 }
  tick = each(125, shutter.end_of_time - 375)
  pose = wheel.whirl(Pose { at: vec(1.0, 2.0, 3.0), toward: up }, tick, 0.0)
  expect is_near(pose.at, vec(2.0, 2.0, 3.0)) and is_near(pose.toward, vec(1.0, 0.0, 0.0))
  expect is_near(pose.velocity / (2.0 * tau), -up)
}

// Turns a vector as a clock's hand, on a face that's seen along the axis.
fn as_clock_hand(hand: Vec, spin: Spin, seconds: F64) -> Vec {
  face = Frame.facing(vec_of(spin.axis))
  seen = face.to_local(hand)
  (length, from_noon) = (seen.xy().length(), seen.x.atan2(seen.y) + seconds * spin.turns * tau)
  face.to_world(vec(length * from_noon.sin(), length * from_noon.cos(), seen.z))
}

test "any spin turns the arm and the aim as a clock's hands" (seed: u32, moment: Fraction) {
  var rng = random.new(seed)
  (spin, toward, tick) = (any_spin(edit rng), any_heading(edit rng), rng.below(10_000))
  pose = spin.whirl(Pose { at: up, toward }, tick, moment)
  seconds = (F64(tick) + moment) / 1000.0
  expect is_near(pose.at, up + as_clock_hand(vec_of(spin.arm), spin, seconds))
  expect is_near(pose.toward, as_clock_hand(toward, spin, seconds))
}

test "on any path with any spin, the velocity is how fast the place changes" (seed: u32) {
  var rng = random.new(seed)
  (path, spin) = (any_path(edit rng), any_spin(edit rng))
  for tick in 0..60 {
    poses = [0.499, 0.5, 0.501].map(moment => {
      spin.whirl(Pose.on_path(path, up, tick, moment), tick, moment)
    })

    expect is_near((poses[2].at - poses[0].at) / 2e-6, poses[1].velocity, 1e-4)
  }
}

test "only the part of an arm that's across the axis counts toward its speed" {
  spin = Spin { arm: [1.59, 0.0, 9999.0], axis: [0.0, 0.0, 5.0], turns: -100.0 }
  expect spin.whirl(Pose { at: up, toward: up }, 7, 0.3).velocity.length().is_near(999.0, 0.1)
}
