// How the air moves: a steady wind, eddies in it, and rising columns of hot air.
import json { Json }
import math { tau }
import random
import ./ranges { SignedSpeed, Speed }
import ./space { Length, Point, Vec, vec, vec_of }

pub data Wind {
  velocity: [SignedSpeed; 3] = [0.0, 0.0, 0.0],
  swirl: Speed = 0.0,  // the typical speed of the eddies
  eddy_size: Length = 1.0,
}

pub data Column { at: Point, radius: Length, height: Length, lift: Speed, twist: SignedSpeed = 0.0 }

pub Wind is Json
pub Column is Json

pub type Air { wind: Vec, waves: List<Wave>, columns: List<Column> }

// The eddies are a sum of waves. Each pushes at right angles to its own direction, so air never
// piles up anywhere, and sparks curl around each other and don't clump.
data Wave { direction: Vec, push: Vec, phase: F64, frequency: F64 }

const wave_count = 12

// A column's radius grows by this much for each meter of height.
const column_flare = 0.12

pub fn Air.new(wind: Wind, columns: [Column], seed: Int) -> Air {
  var rng = random.new(seed), waves = List<Wave>()
  for index in 0..wave_count {
    // The waves run from twice the eddy size to half of it, and the shorter are the weaker.
    scale = (1.0 - 2.0 * F64(index) / F64(wave_count - 1)).exp2()
    heading = space.random_direction(edit rng)
    sideways = heading.cross(space.random_direction(edit rng)).normalize_or_zero()
    waves.push(Wave {
      direction: heading * tau / (wind.eddy_size * scale),
      push: sideways * wind.swirl * scale.cbrt() * (2.0 / F64(wave_count)).sqrt(),
      phase: rng.float() * tau,
      frequency: rng.normal() * 2.0 * wind.swirl / (wind.eddy_size * scale),
    })
  }

  Air { wind: vec(wind.velocity[0], wind.velocity[1], wind.velocity[2]), waves, columns }
}

pub fn Air.velocity(self, at: Vec, seconds: F64) -> Vec {
  var total = @wind
  carried = at - @wind * seconds
  for wave in @waves {
    angle = wave.direction.dot(carried) + wave.phase + wave.frequency * seconds
    total += wave.push * angle.sin_full_range()
  }

  for column in @columns { total += column.velocity(at, @wind) }
  total
}

// A column leans with the wind, widens as it rises, and dies away around its height.
fn Column.velocity(self, at: Vec, wind: Vec) -> Vec {
  from_foot = at - vec_of(@at)
  rise = max(from_foot.y, 0.0)
  lean = wind * rise / (@lift + 1.0)
  width = @radius + column_flare * rise
  offset = vec(from_foot.x - lean.x, 0.0, from_foot.z - lean.z) / width
  along = if from_foot.y >= 0.0 { rise / @height } else { from_foot.y / @radius }
  strength = (-offset.length_squared() - along * along).exp()

  // `offset * strength` is at most 0.43, so this makes `twist` the greatest speed around the axis.
  (space.up * @lift + space.up.cross(offset) * @twist / 0.43) * strength
}
