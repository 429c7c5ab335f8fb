// Shapes as sets of points, for tests. Nothing here calls the code that finds contacts.
import math { tau }
import random
import ./shapes { Shape }
import ./space { Frame, Point, Vec, vec }

pub fn point_of(at: Vec) -> Point { [at.x, at.y, at.z] }

pub fn holds(shape: Shape, point: Vec) -> Bool {
  match shape {
    :ball(ball) => (point - ball.center).length() <= ball.radius
    :box(block) => {
      local = block.frame.to_local(point - block.center).abs()
      local.x <= block.half_size.x and local.y <= block.half_size.y and local.z <= block.half_size.z
    }
    :cone(cone) => {
      along = (point - cone.base).dot(cone.axis) / cone.length
      radius = cone.base_radius * (1.0 - along) + cone.tip_radius * along
      0.0 <= along <= 1.0 and (point - cone.base).cross(cone.axis).length() <= radius
    }
  }
}

// Returns a point that's in the shape, at most 99% of the way from its middle to its surface.
pub fn point_in(shape: Shape, edit rng: random.Rng) -> Vec {
  (a, b, c) = (toward_edge(edit rng), toward_edge(edit rng), toward_edge(edit rng))
  match shape {
    :ball(ball) => ball.center + space.random_direction(edit rng) * ball.radius * a
    :box(block) => block.center + block.frame.to_world(block.half_size.times(vec(a, b, c)))
    :cone(cone) => {
      along = (a + 1.0) / 2.0
      radius = (cone.base_radius * (1.0 - along) + cone.tip_radius * along) * b
      turn = rng.float() * tau
      local = vec(radius * turn.cos(), radius * turn.sin(), along * cone.length)
      cone.base + Frame.facing(cone.axis).to_world(local)
    }
  }
}

// Half of these are at an end of their range, where a box that's too small would show.
fn toward_edge(edit rng: random.Rng) -> F64 { (rng.float() * 4.0 - 2.0).clamp(-0.99, 0.99) }

// Returns a number between these, where each power of ten is as likely.
pub fn any_scale(edit rng: random.Rng, low: F64, high: F64) -> F64 {
  low * (high / low).pow(rng.float())
}

// Returns a unit vector, which is often along an axis.
pub fn any_heading(edit rng: random.Rng) -> Vec {
  if rng.chance(0.7) { return space.random_direction(edit rng) }
  axis = [vec(1.0, 0.0, 0.0), space.up, vec(0.0, 0.0, 1.0)][rng.below(3)]
  if rng.chance(0.5) { axis } else { -axis }
}
