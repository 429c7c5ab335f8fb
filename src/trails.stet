// Turns one step of a spark into light on the sensor, by sending rays from it to the lens.
import math { tau }
import vectors
import ./flight { Step }
import ./lens { Lens, Place, Spiral }
import ./obstacles { Obstacles }
import ./sensor { Counts, Hit, counts_per_tick }
import ./shapes { Segment }
import ./space { Vec, vec }

const nearest_depth = 0.01  // A spark that's nearer to the lens than this isn't seen.
const most_rays = 50_000    // A larger disk has the same light, and is only grainier.

// Adding this over and over spreads the rays evenly through the tick.
const silver_fraction = 0.4142135623730951

pub fn hits_of(step: Step, lens: Lens, obstacles: Obstacles) -> List<Hit> {
  local = Segment { from: lens.to_local(step.path.from), to: lens.to_local(step.path.to) }
  if min(local.from.z, local.to.z) < nearest_depth { return [] }
  rays = rays_needed(local, step.glint, lens) else return []
  light = color(step.heat) * step.power * step.glint * counts_per_tick
    / (local.at(0.5).length_squared() * F64(rays))

  // Every ray stays within this margin of the line from the step's middle to the lens's.
  margin = max(lens.radius, (step.path.to - step.path.from).length() / 2.0)
  nearby = obstacles.near(Segment { from: step.path.at(0.5), to: lens.at }, margin)

  var hits = List<Hit>(), moment = F64(step.seed >> 32) / 4_294_967_296.0
  hits.reserve(4 * rays)
  for aperture in Spiral(rays, F64(step.seed & 0xffff) / 65_536.0 * tau) {
    moment = (moment + silver_fraction).floor_mod(1.0)
    ray = Segment { from: step.path.at(moment), to: lens.point_on(aperture) }
    if nearby.any(shape => shape.contact(ray) is not none) { continue }
    spread(light, lens.project(local.at(moment), aperture), lens, edit hits)
  }

  hits
}

// Returns a spark's light as red, green and blue, from yellow at a heat of 1 to dull red near 0.
fn color(heat: F64) -> Vec {
  vec(1.0, 0.015 + 0.6 * heat * heat, 0.1 * heat.powi(4)) * (0.9 * heat * heat + 0.1 * heat.sqrt())
}

// Returns enough rays to fill the step's streak smoothly, or none if it's outside the picture.
fn rays_needed(local: Segment, glint: F64, lens: Lens) -> Int? {
  start = lens.project(local.from, Place.zero())
  end = lens.project(local.to, Place.zero())
  reach = max(lens.blur(local.from.z).abs(), lens.blur(local.to.z).abs()) + 0.5
  low = start.min(end)
  high = start.max(end)
  if high.x < -reach or high.y < -reach { return none }
  if low.x > F64(lens.width) + reach or low.y > F64(lens.height) + reach { return none }

  // The disks of successive steps overlap, so each needs to be dense only if it's a flash.
  wanted = 3.0 + 12.0 * reach * (end - start).length() + 0.3 * reach * reach * max(glint, 1.0)
  wanted.to_int_clamped(1, most_rays)
}

// Shares a ray's light among the four pixels whose centers are around it.
fn spread(light: Vec, place: Place, lens: Lens, edit hits: List<Hit>) {
  corner = (place - vectors.vec2(0.5, 0.5)).map(F64.floor)
  left = corner.x.to_int(-1, lens.width - 1) else return
  top = corner.y.to_int(-1, lens.height - 1) else return
  for y in max(top, 0)..min(top + 2, lens.height) {
    for x in max(left, 0)..min(left + 2, lens.width) {
      share = (1.0 - (place.x - 0.5 - F64(x)).abs()) * (1.0 - (place.y - 0.5 - F64(y)).abs())
      hits.push(Hit { pixel: y * lens.width + x, counts: Counts.rounded(light * share) })
    }
  }
}
