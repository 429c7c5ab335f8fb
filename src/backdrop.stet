// Photographs the steady light through the same lens as the sparks, so that silhouettes blur too.
import parallel
import random
import vectors { vec2 }
import ./lens { Place, Spiral }
import ./scene { World }
import ./sensor { Counts, counts_per_tick }
import ./shutter { ticks_per_second }
import ./space { Vec }

const counts_per_second = counts_per_tick * F64(ticks_per_second)

// Every pixel gets a few rays, and one that differs from a neighbor gets many more.
const few_rays = 4
const many_rays = 64
const visible_contrast = 0.06

// Most rays miss a sky that's seen through a small part of the lens. With 5% of it clear, this many
// keep the grain of a block of 20 by 20 pixels to 1.4%.
const most_rays = 256
const glimpse_share = 0.14  // With more of it clear, `many_rays` do about as well.

// Adding this over and over spreads the rays evenly over a pixel.
const stride = vec2(0.7548776662466927, 0.5698402909980532)

// What some rays from one pixel saw.
data Sample { average: Vec, sky_rays: Int }

// Returns what each pixel counts in every second. A dim sky gives less than a count in a tick.
pub fn counts_each_second(world: World) -> List<Counts> {
  width = world.lens.width
  draft = parallel.filled_by(width * world.lens.height, pixel => sample(world, pixel, few_rays))
  parallel.filled_by(draft.size, pixel => {
    light = if is_glimpse(draft, width, pixel) {
      sample(world, pixel, most_rays).average
    } else if is_busy(draft, width, pixel) {
      sample(world, pixel, many_rays).average
    } else {
      draft[pixel].average
    }

    // Dithering keeps a dim sky from rounding into bands.
    var rng = random.new(pixel)
    Counts.rounded(light * counts_per_second / world.lens.focal_pixels.powi(2), rng.float())
  })
}

fn sample(world: World, pixel: Int, rays: Int) -> Sample {
  lens = world.lens
  corner = vec2(F64(pixel % lens.width), F64(pixel / lens.width))
  var rng = random.stream(rays, pixel), total = space.zero, sky_rays = 0
  var within: Place = vec2(rng.float(), rng.float())
  for aperture in Spiral(rays, edit rng) {
    within = (within + stride).map(part => part - part.floor())
    direction = lens.sight(corner + within, aperture)
    seen = world.lighting.seen(lens.point_on(aperture), direction, world.obstacles)
    total += seen.light
    if seen.is_sky { sky_rays += 1 }
  }

  Sample { average: total / F64(rays), sky_rays }
}

fn is_busy(draft: [Sample], width: Int, pixel: Int) -> Bool {
  own = draft[pixel].average
  var difference = 0.0
  each_within(2, draft, width, pixel, near => {
    difference = max(difference, (near.average - own).max_abs_component())
  })

  difference > visible_contrast * own.max_abs_component()
}

// Whether a little of the sky is seen around a pixel. The first search is wide enough that a patch
// of the draft can't miss it by chance, and the second leaves out the dark side of an edge.
fn is_glimpse(draft: [Sample], width: Int, pixel: Int) -> Bool {
  draft[pixel].sky_rays < few_rays
    and sky_share(3, draft, width, pixel) > 0.0
    and sky_share(10, draft, width, pixel) < glimpse_share
}

fn sky_share(reach: Int, draft: [Sample], width: Int, pixel: Int) -> F64 {
  var sky_rays = 0, rays = 0
  each_within(reach, draft, width, pixel, near => {
    sky_rays += near.sky_rays
    rays += few_rays
  })

  F64(sky_rays) / F64(rays)
}

fn each_within(reach: Int, draft: [Sample], width: Int, pixel: Int, visit: fn(Sample)) {
  (column, row) = (pixel % width, pixel / width)
  for y in max(row - reach, 0)..min(row + reach + 1, draft.size / width) {
    for x in max(column - reach, 0)..min(column + reach + 1, width) { visit(draft[y * width + x]) }
  }
}
