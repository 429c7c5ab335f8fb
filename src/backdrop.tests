import ./space { vec }

// A wall 2 meters away hides the right half of an even sky. Returns one row's share of that sky.
fn sky_beside_wall(focus: F64) -> List<F64> {
  camera = `"at": [0, 0, 0], "look_at": [0, 0, 1], "width": 20, "height": 2, "view": 2`
  wall = `"shape": "beam", "from": [0, 0, 2], "to": [9, 0, 2], "width": 0.001, "depth": 9`
  file = """
    \{
      "camera": \{{camera}, "aperture": 0.7, "focus": {focus}},
      "sky": \{"horizon": [1, 0, 0], "zenith": [1, 0, 0]},
      "solids": [\{{wall}}]
    }
    """
  world = scene.read(file).world()
  open_sky = counts_per_second / world.lens.focal_pixels.powi(2)
  counts_each_second(world)[..20].map(counts => F64(counts.red) / open_sky)
}

const wall_shade = 0.06

test "a silhouette in focus has a sharp edge" {
  for x, share in sky_beside_wall(2.0) {
    expect share.is_near(if x < 10 { 1.0 } else { wall_shade }, 0.02)
  }
}

test "a silhouette out of focus fades across the width of its blur" {
  shares = sky_beside_wall(4.0)  // The blur's radius is 5 pixels.
  expect shares[..4].all(share => share.is_near(1.0, 1e-6))
  expect shares[16..].all(share => share.is_near(wall_shade, 1e-6))
  for x in 6..14 { expect shares[x] > shares[x + 1] }
}

test "just the pixels within two of a visible change get more rays" {
  var draft = List.filled(9 * 8, Sample { average: vec(1.0, 1.0, 1.0), sky_rays: 4 })
  draft[4 * 9 + 3].average.y = 1.1
  draft[8].average.z = 1.05
  for pixel in 0..draft.size {
    expect is_busy(draft, 9, pixel) == (1 <= pixel % 9 <= 5 and 2 <= pixel / 9 <= 6)
  }
}

test "a glimpse of the sky gets the most rays, and the edge of open sky doesn't" {
  var draft = List.filled(40, Sample { average: space.zero, sky_rays: 0 })
  for pixel in 0..10 { draft[pixel].sky_rays = 4 }
  draft[25].sky_rays = 3
  for pixel in 0..40 { expect is_glimpse(draft, 40, pixel) == (22 <= pixel <= 28) }
}
