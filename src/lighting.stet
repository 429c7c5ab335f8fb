// The steady light that solids stand out against: the sky, and lamps such as a fire's glow. It's
// measured against sparks, so a lamp of 1 is as bright as a spark of brightness 1, and a sky of 1
// is as bright as one such spark in each square meter.
import json { Json }
import math { pi }
import ./obstacles { Obstacles }
import ./ranges { Brightness, Share }
import ./shapes { Segment }
import ./space { Length, Point, Vec, vec, vec_of }

pub type Color = [Brightness; 3]

pub data Sky {
  horizon: Color = [0.0, 0.0, 0.0],
  zenith: Color = [0.0, 0.0, 0.0],
  haze: Share = 0.0,  // how much of a lamp's light each meter of air scatters
}

pub data Lamp { at: Point, color: Color, radius: Length = 0.2 }

pub Sky is Json
pub Lamp is Json

pub data Lighting { sky: Sky, lamps: List<Lamp> }

pub data Seen { light: Vec, is_sky: Bool = false }

const sight_range = 100_000.0
const reflectance = 0.12  // Every solid is as dark as soil or bark.
const clearance = 1e-4    // A shadow ray stays this far from its surface, and from its lamp.

// Returns the light that arrives at `from` out of a direction, which is a unit vector.
pub fn Lighting.seen(self, from: Vec, direction: Vec, obstacles: Obstacles) -> Seen {
  sight = Segment { from, to: from + direction * sight_range }
  contact = obstacles.first_contact(sight) else return Seen {
    light: @sky.color(direction) + @haze(from, direction, sight_range),
    is_sky: true,
  }

  if contact.normal == space.zero { return Seen { light: space.zero } }

  point = sight.at(contact.fraction) + contact.normal * clearance
  haze = @haze(from, direction, contact.fraction * sight_range)
  Seen { light: @surface(point, contact.normal, obstacles) + haze }
}

fn Sky.color(self, direction: Vec) -> Vec {
  light_of(@zenith).mix(light_of(@horizon), (-5.0 * direction.y.abs()).exp())
}

fn Lighting.surface(self, point: Vec, normal: Vec, obstacles: Obstacles) -> Vec {
  var light = light_of(@sky.zenith) * (1.0 + normal.y) / 2.0
  for lamp in @lamps {
    toward = vec_of(lamp.at) - point
    heading = toward.normalize_or_zero()
    path = Segment { from: point, to: vec_of(lamp.at) - heading * clearance }
    facing = normal.dot(heading)
    if facing <= 0.0 or obstacles.first_contact(path) is not none { continue }
    light += light_of(lamp.color) * facing / (pi * (toward.length_squared() + lamp.radius.powi(2)))
  }

  light * reflectance
}

// Integrates each lamp's inverse square along a line of sight. Solids cast no shadows in the haze.
fn Lighting.haze(self, from: Vec, direction: Vec, distance: F64) -> Vec {
  var light = space.zero
  for lamp in @lamps {
    toward = vec_of(lamp.at) - from
    abreast = toward.dot(direction)
    miss = (toward.cross(direction).length_squared() + lamp.radius.powi(2)).sqrt()
    angle = ((distance - abreast) / miss).atan() + (abreast / miss).atan()
    light += light_of(lamp.color) * angle / miss
  }

  light * @sky.haze / (4.0 * pi)
}

fn light_of(color: Color) -> Vec { vec(color[0], color[1], color[2]) }
