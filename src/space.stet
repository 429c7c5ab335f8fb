// Points and directions. Lengths are in meters, and y is up.
import math { tau }
import random
import vectors

pub type Vec = vectors.Vec3<F64>

// These are how a scene file gives a position and a size.
pub type Coordinate = F64 where -10_000.0 <= it <= 10_000.0, "must be -10000 to 10000"
pub type Point = [Coordinate; 3]
pub type Length = F64 where 0.001 <= it <= 10_000.0, "must be 0.001 to 10000"

// A millimeter, less a hair. Rounding moves a coordinate by up to 1e-12 as it's read.
const least_separation = 0.001 - 1e-11

pub const zero = vec(0.0, 0.0, 0.0)
pub const up = vec(0.0, 1.0, 0.0)

pub fn vec(x: F64, y: F64, z: F64) -> Vec { vectors.vec3(x, y, z) }

pub fn vec_of(point: Point) -> Vec { vec(point[0], point[1], point[2]) }

// Whether two points are far enough apart for the line between them to have a direction.
pub fn are_apart(a: Point, b: Point) -> Bool {
  (vec_of(b) - vec_of(a)).length() >= least_separation
}

// Returns a unit vector within `angle` of the z axis. Every such direction is as likely.
pub fn random_in_cone(edit rng: random.Rng, angle: F64) -> Vec {
  z = 1.0 - rng.float() * (1.0 - angle.cos())
  turn = rng.float() * tau
  reach = (1.0 - z * z).sqrt()
  vec(reach * turn.cos(), reach * turn.sin(), z)
}

pub fn random_direction(edit rng: random.Rng) -> Vec { random_in_cone(edit rng, tau / 2.0) }

// Returns unit vectors that cover the sphere evenly, in a spiral from the top down.
pub fn even_directions(count: Size) -> List<Vec> {
  golden_angle = 2.399963229728653
  List.filled_by(count, index => {
    y = 1.0 - (2.0 * F64(index) + 1.0) / F64(count)
    turn = F64(index + 1) * golden_angle
    reach = (1.0 - y * y).sqrt()
    vec(reach * turn.cos(), y, reach * turn.sin())
  })
}

// Three unit vectors at right angles.
pub data Frame { right: Vec, up: Vec, forward: Vec }

// Returns the frame that faces this way with its right axis level.
pub fn Frame.facing(direction: Vec) -> Frame {
  forward = direction.normalize() else panic("a direction has a length")
  level = up.cross(forward)
  is_vertical = level.length() < 1e-150  // A smaller length's square loses its digits.
  right = if is_vertical { vec(1.0, 0.0, 0.0) } else { level.normalize_or_zero() }
  Frame { right, up: forward.cross(right), forward }
}

pub fn Frame.to_local(self, v: Vec) -> Vec { vec(v.dot(@right), v.dot(@up), v.dot(@forward)) }

pub fn Frame.to_world(self, v: Vec) -> Vec { @right * v.x + @up * v.y + @forward * v.z }

test "a frame that faces along z is the world's own" {
  expect Frame.facing(vec(0.0, 0.0, 2.0)).to_world(vec(1.0, 2.0, 3.0)) == vec(1.0, 2.0, 3.0)
}

test "a frame can face straight up" {
  frame = Frame.facing(up)
  expect frame.to_local(up) == vec(0.0, 0.0, 1.0)
  expect frame.to_world(frame.to_local(vec(1.0, 2.0, 3.0))) == vec(1.0, 2.0, 3.0)
}

test "a frame that faces all but straight up isn't squashed" {
  expect Frame.facing(vec(0.0, 1.0, 2e-162)).right.length().is_near(1.0, 1e-12)
}

test "a frame keeps lengths, however little it leans from the vertical" {
  for power in 0..=330 {
    lean = (0.1).powi(power)
    for direction in [vec(lean, 1.0, 0.0), vec(-2.0 * lean, -1.0, 3.0 * lean)] {
      expect Frame.facing(direction).to_local(vec(2.0, 3.0, 6.0)).length().is_near(7.0, 1e-12)
    }
  }
}
