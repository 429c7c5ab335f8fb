// Photographs the steady light through the same lens as the sparks, so that silhouettes blur too.
import parallel
import random
import vectors { vec2 }
import ./lens { Place, Spiral }
import ./scene { World }
import ./sensor { Counts, counts_per_tick }
import ./shutter { ticks_per_second }
import ./space { Vec }

const counts_per_second = counts_per_tick * F64(ticks_per_second)

// Every pixel gets a few rays, and one that differs from a neighbor gets many more.
const few_rays = 4
const many_rays = 64
const visible_contrast = 0.06

// Adding this over and over spreads the rays evenly over a pixel.
const stride = vec2(0.7548776662466927, 0.5698402909980532)

// Returns what each pixel counts in every second. A dim sky gives less than a count in a tick.
pub fn counts_each_second(world: World) -> List<Counts> {
  width = world.lens.width
  draft = parallel.filled_by(width * world.lens.height, pixel => average(world, pixel, few_rays))
  parallel.filled_by(draft.size, pixel => {
    light = if is_busy(draft, width, pixel) {
      average(world, pixel, many_rays)
    } else {
      draft[pixel]
    }

    // Dithering keeps a dim sky from rounding into bands.
    var rng = random.new(pixel)
    Counts.rounded(light * counts_per_second / world.lens.focal_pixels.powi(2), rng.float())
  })
}

fn average(world: World, pixel: Int, rays: Int) -> Vec {
  lens = world.lens
  corner = vec2(F64(pixel % lens.width), F64(pixel / lens.width))
  var rng = random.stream(rays, pixel), total = space.zero
  var within: Place = vec2(rng.float(), rng.float())
  for aperture in Spiral(rays, edit rng) {
    within = (within + stride).map(part => part - part.floor())
    direction = lens.sight(corner + within, aperture)
    total += world.lighting.seen(lens.point_on(aperture), direction, world.obstacles)
  }

  total / F64(rays)
}

fn is_busy(draft: [Vec], width: Int, pixel: Int) -> Bool {
  (column, row) = (pixel % width, pixel / width)
  for y in max(row - 2, 0)..min(row + 3, draft.size / width) {
    for x in max(column - 2, 0)..min(column + 3, width) {
      difference = (draft[y * width + x] - draft[pixel]).max_abs_component()
      if difference > visible_contrast * draft[pixel].max_abs_component() { return true }
    }
  }

  false
}
