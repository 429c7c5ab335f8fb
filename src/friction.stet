// How solids steer and slow a spark that's pressed against them.
import ./space { Vec }

const grip = 0.3  // the friction between a spark and a solid

// Returns a velocity along a surface after friction. `load` is the speed that the surface took from
// the spark by holding it up.
pub fn braked(velocity: Vec, load: F64) -> Vec {
  velocity.normalize_or_zero() * max(velocity.length() - grip * load, 0.0)
}

// Returns what's left of a velocity that's pressed against surfaces with these normals. It runs
// along one of them, or else along the crease between two, or else it's stopped in a corner.
pub fn slid(velocity: Vec, normals: [Vec]) -> Vec {
  if clears(velocity, normals) { return velocity }
  for normal in normals {
    load = -velocity.dot(normal)
    along = velocity + normal * load
    if load > 0.0 and clears(along, normals) { return braked(along, load) }
  }

  for at, one in normals {
    for other in normals[..at] {
      crease = one.cross(other).normalize() else continue
      along = crease * velocity.dot(crease)
      (into_one, into_other, cosine) = (-velocity.dot(one), -velocity.dot(other), one.dot(other))
      presses_both = into_one > cosine * into_other and into_other > cosine * into_one
      if presses_both and clears(along, normals) {
        return braked(along, (into_one + into_other) / (1.0 + cosine))
      }
    }
  }

  space.zero
}

// Whether a velocity goes into none of the surfaces, apart from rounding.
fn clears(velocity: Vec, normals: [Vec]) -> Bool {
  normals.all(normal => velocity.dot(normal) > -1e-9)
}
