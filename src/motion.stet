// How a source moves. It all goes by the scene's clock, and nothing here knows when a source runs.
import math { tau }
import ./shutter { Seconds, Tick, tick_seconds }
import ./space { Point, Vec, vec_of }

// In meters a second. The extra hair keeps rounding from refusing exactly 1000.
const top_speed = 1000.0 + 1e-8

// How far through its tick a moment is.
pub type Fraction = F64 where 0.0 <= it < 1.0

// A source's place, aim and velocity at one moment.
pub data Pose { at: Vec, toward: Vec, velocity: Vec = space.zero }

pub data Waypoint { time: Seconds, at: Point }

pub type Waypoints = List<Waypoint>
  where it.size >= 2, "must have two or more points",
    times_rise(it), "must have rising times",
    keeps_to_top_speed(it), "must not move the source faster than 1000 m/s"

type Axis = Point where it != [0.0, 0.0, 0.0], "must not be zero"
type Turns = F64 where -100.0 <= it <= 100.0, "must be -100 to 100"

pub data Spin { arm: Point, axis: Axis, turns: Turns }
  where tip_velocity(vec_of(arm), unit(axis), turns).length() <= top_speed,
    "must not move the source faster than 1000 m/s"

fn times_rise(path: [Waypoint]) -> Bool {
  every next in 1..path.size { path[next - 1].time < path[next].time }
}

fn keeps_to_top_speed(path: [Waypoint]) -> Bool {
  every next in 1..path.size {
    velocity_between(path[next - 1], path[next]).length() <= top_speed
  }
}

fn velocity_between(from: Waypoint, to: Waypoint) -> Vec {
  (vec_of(to.at) - vec_of(from.at)) / (F64(to.time.units - from.time.units) * tick_seconds)
}

// Times are whole ticks, so all of a tick is on one stretch of the path.
pub fn Pose.on_path(path: Waypoints, toward: Vec, tick: Tick, moment: Fraction) -> Pose {
  claim identical(result.toward, toward)
  claim if tick < path[0].time.units { rests_at(result, path[0]) }
  claim if tick >= path[path.size - 1].time.units { rests_at(result, path[path.size - 1]) }
  claim every end in 1..path.size {
    if path[end - 1].time.units <= tick < path[end].time.units {
      is_on_stretch(result, path[end - 1], path[end], tick, moment)
    }
  }

  next = path.partition_point(point => point.time.units <= tick)
  if next == 0 { return Pose { at: vec_of(path[0].at), toward } }
  from = path[next - 1]
  to = path.get(next) else return Pose { at: vec_of(from.at), toward }
  velocity = velocity_between(from, to)
  seconds = (F64(tick - from.time.units) + moment) * tick_seconds
  Pose { at: vec_of(from.at) + velocity * seconds, toward, velocity }
}

spec fn rests_at(pose: Pose, point: Waypoint) -> Bool {
  identical(pose.at, vec_of(point.at)) and identical(pose.velocity, space.zero)
}

spec fn is_on_stretch(
  pose: Pose,
  from: Waypoint,
  to: Waypoint,
  tick: Tick,
  moment: Fraction,
) -> Bool {
  duration = F64(to.time.units - from.time.units) * 0.001
  elapsed = (F64(tick - from.time.units) + moment) * 0.001
  identical(pose.velocity, (vec_of(to.at) - vec_of(from.at)) / duration)
    and identical(pose.at, vec_of(from.at) + pose.velocity * elapsed)
}

// Returns the pose at the arm's tip, given the one at its foot.
pub fn Spin.whirl(self, hub: Pose, tick: Tick, moment: Fraction) -> Pose {
  axis = unit(@axis)
  angle = tau * @turns * (F64(tick) + moment) * tick_seconds
  arm = turned(vec_of(@arm), axis, angle)
  Pose {
    at: hub.at + arm,
    toward: turned(hub.toward, axis, angle),
    velocity: hub.velocity + tip_velocity(arm, axis, @turns),
  }
}

// The turn is clockwise as you look along the axis, which is a unit vector.
fn turned(v: Vec, axis: Vec, angle: F64) -> Vec {
  ahead = v.cross(axis)
  v + ahead * angle.sin() + ahead.cross(axis) * (1.0 - angle.cos())
}

fn tip_velocity(arm: Vec, axis: Vec, turns: F64) -> Vec { arm.cross(axis) * tau * turns }

fn unit(axis: Axis) -> Vec {
  // It's scaled first, since the square of a tiny length rounds to 0.
  longest = vec_of(axis).max_abs_component()
  scaled = vec_of(axis).map(part => part / longest)
  scaled / scaled.length()
}
