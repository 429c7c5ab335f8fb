// The color of a hot spark.
import ./space { Vec, vec }

// Returns a spark's light as red, green and blue, from yellow at a heat of 1 to dull red near 0.
pub fn color(heat: F64) -> Vec {
  vec(1.0, 0.015 + 0.6 * heat * heat, 0.1 * heat.powi(4)) * (0.9 * heat * heat + 0.1 * heat.sqrt())
}

test "a spark cools from yellow to dull red" {
  expect color(1.0).y > 0.5 * color(1.0).x and color(1.0).z < 0.2 * color(1.0).x
  expect color(0.1).y < 0.05 * color(0.1).x and 0.0 < color(0.1).x < 0.05 * color(1.0).x
}
