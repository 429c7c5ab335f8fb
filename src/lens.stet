// A thin lens. A point off the plane of focus is seen in a different place from each part of the
// aperture, and so spreads into a disk.
import math { tau }
import random
import vectors
import ./sensor { Side }
import ./space { Frame, Vec, vec }

// A place on the sensor in pixels from its top left corner, or on the aperture in its radii.
pub type Place = vectors.Vec2<F64>

pub data Lens {
  at: Vec,
  frame: Frame,
  width: Side,
  height: Side,
  focal_pixels: F64,  // the focal length, in pixels
  focus: F64,
  radius: F64,
}

// Returns the focal length at which a picture of this height spans this many degrees.
pub fn focal_pixels(height: Side, view: F64) -> F64 {
  F64(height) / 2.0 / (view.to_radians() / 2.0).tan()
}

// Returns the point's position relative to the lens, where z is its depth.
pub fn Lens.to_local(self, point: Vec) -> Vec { @frame.to_local(point - @at) }

pub fn Lens.point_on(self, aperture: Place) -> Vec {
  @at + (@frame.right * aperture.x + @frame.up * aperture.y) * @radius
}

// Returns where light from a local point lands, if it goes through this part of the aperture.
pub fn Lens.project(self, local: Vec, aperture: Place) -> Place {
  offset = local.xy() * (@focal_pixels / local.z) + aperture * @blur(local.z)
  vectors.vec2(F64(@width) / 2.0 + offset.x, F64(@height) / 2.0 - offset.y)
}

// Returns the radius in pixels of the disk that a point at this depth makes. It's negative in front
// of the focus, where the disk is upside down.
pub fn Lens.blur(self, depth: F64) -> F64 { @radius * @focal_pixels * (1.0 / @focus - 1.0 / depth) }

// Returns the direction that a place on the sensor sees through this part of the aperture.
pub fn Lens.sight(self, place: Place, aperture: Place) -> Vec {
  across = (place.x - F64(@width) / 2.0) / @focal_pixels - aperture.x * @radius / @focus
  upward = (F64(@height) / 2.0 - place.y) / @focal_pixels - aperture.y * @radius / @focus
  @frame.to_world(vec(across, upward, 1.0)).normalize_or_zero()
}

// Points that cover the aperture evenly, as a sunflower's seeds cover its head. It's cut into rings
// of equal area, and each has one point, which is as likely to be anywhere in it. So however few
// the points are, every part of the lens gets its share of them in the long run.
pub type Spiral { count: Int, done: Int, heading: Place, across_ring: F64 }

const golden_turn = vectors.vec2(-0.7373688780783197, 0.6754902942615238)

pub fn Spiral.new(count: Int, edit rng: random.Rng) -> Spiral {
  turn = rng.float() * tau
  Spiral { count, done: 0, heading: vectors.vec2(turn.cos(), turn.sin()), across_ring: rng.float() }
}

pub Spiral is Iterator {
  fn next(edit self) -> Place? {
    if @done >= @count { return none }
    @done += 1
    @heading = @heading.rotate(golden_turn)
    @heading * ((F64(@done) - @across_ring) / F64(@count)).sqrt()
  }
}
