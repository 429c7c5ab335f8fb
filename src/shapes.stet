// The three shapes that every solid is made of, and where a straight line meets them.
import ./space { Frame, Vec }

pub type Shape = ball(Ball) | box(Block) | cone(Cone)

pub data Ball { center: Vec, radius: F64 }
pub data Block { center: Vec, frame: Frame, half_size: Vec }

// A cone may be cut short. With equal radii it's a cylinder.
pub data Cone { base: Vec, axis: Vec, length: F64, base_radius: F64, tip_radius: F64 }

pub data Segment { from: Vec, to: Vec }

// Where a segment first touches a shape, as a fraction of its length. One that starts inside
// touches at 0, and its normal is zero.
pub data Contact { fraction: F64, normal: Vec }

pub fn Segment.at(self, fraction: F64) -> Vec { @from + (@to - @from) * fraction }

pub fn Shape.contact(self, segment: Segment) -> Contact? {
  match self {
    :ball(ball) => ball.contact(segment)
    :box(block) => block.contact(segment)
    :cone(cone) => cone.contact(segment)
  }
}

fn Ball.contact(self, segment: Segment) -> Contact? {
  start = segment.from - @center
  step = segment.to - segment.from
  outside = start.length_squared() - @radius * @radius
  if outside <= 0.0 { return Contact { fraction: 0.0, normal: space.zero } }
  discriminant = (step * @radius).length_squared() - start.cross(step).length_squared()
  fraction = try first_root(discriminant, start.dot(step), outside, 1.0)
  Contact { fraction, normal: (start + step * fraction).normalize_or_zero() }
}

fn Block.contact(self, segment: Segment) -> Contact? {
  start = @frame.to_local(segment.from - @center)
  step = @frame.to_local(segment.to - segment.from)
  var span = try Span {}.within(@frame.right, start.x, step.x, @half_size.x)
  span = try span.within(@frame.up, start.y, step.y, @half_size.y)
  span = try span.within(@frame.forward, start.z, step.z, @half_size.z)
  Contact { fraction: span.enter, normal: span.normal }
}

fn Cone.contact(self, segment: Segment) -> Contact? {
  step = segment.to - segment.from
  climb = step.dot(@axis)
  half = @length / 2.0
  span = try Span {}.within(@axis, (segment.from - @base).dot(@axis) - half, climb, half)

  // The rest looks only at the part of the segment that's between the two ends.
  start = segment.at(span.enter) - @base
  height = start.dot(@axis)
  slope = (@tip_radius - @base_radius) / @length
  radius = @base_radius + slope * height
  offset = start - @axis * height
  outside = offset.length_squared() - radius * radius
  if outside <= 0.0 { return Contact { fraction: span.enter, normal: span.normal } }

  drift = step - @axis * climb
  widening = slope * climb
  further = try first_root(
    (drift * radius - offset * widening).length_squared() - offset.cross(drift).length_squared(),
    offset.dot(drift) - radius * widening,
    outside,
    span.exit - span.enter,
  )
  outward = (offset + drift * further).normalize_or_zero()
  Contact { fraction: span.enter + further, normal: (outward - @axis * slope).normalize_or_zero() }
}

// Returns the least t from 0 to `limit` at which a t² + 2 b t + c is 0, where c is positive. This
// form of the root holds for any a, even 0. The discriminant is b² - a c, but callers work it out
// by a cross product, since that subtraction rounds a thin and distant shape away.
fn first_root(discriminant: F64, b: F64, c: F64, limit: F64) -> F64? {
  if discriminant < 0.0 { return none }
  divisor = discriminant.sqrt() - b
  if c > divisor * limit { none } else { c / divisor }
}

// A part of a segment, with the normal of the face by which it enters.
data Span { enter: F64 = 0.0, exit: F64 = 1.0, normal: Vec = space.zero }

// Returns the part that's between two faces, which are at -half and half along the axis.
fn Span.within(self, axis: Vec, start: F64, step: F64, half: F64) -> Span? {
  if step == 0.0 {
    return if start.abs() <= half { self } else { none }
  }

  heading = step.sign()
  enter = (-heading * half - start) / step
  exit = min(@exit, (heading * half - start) / step)
  if max(enter, @enter) > exit { return none }
  if enter > @enter { Span { enter, exit, normal: axis * -heading } } else { Span { ..self, exit } }
}
