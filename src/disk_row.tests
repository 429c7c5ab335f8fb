import random
import vectors { vec2 }
import ./space

// Compares each pixel's area, and the middle of its spots, with those of a fine grid of points.
test "a pixel's spots are spread evenly over the part of it that the disk covers" (seed: u32) {
  var rng = random.new(seed)
  radius = 3.0 + 3.0 * rng.float()
  corner = vec2(radius, 0.0).rotate(vec2(rng.normal(), rng.normal()).normalize_or_zero())
    - vec2(rng.float(), rng.float()) * each(1.0, 3.0)
  var plain = space.zero, found = space.zero
  for cell in 0..100 * 100 {
    point = vec2(F64(cell % 100) + 0.5, F64(cell / 100) + 0.5) / 100.0
    if (corner + point).length() <= radius { plain += space.vec(point.x, point.y, 1.0) }
    chance = Spot { x: point.x, y: point.y }
    if DiskRow(radius, corner.y, point.y).cover(corner.x, chance) is some(Cover { area, spot }) {
      expect (corner + vec2(spot.x, spot.y)).length() <= radius + 1e-12
      found += space.vec(spot.x, spot.y, 1.0) * area
    }
  }

  expect (found - plain).max_abs_component() / 10_000.0 < 0.01
}
