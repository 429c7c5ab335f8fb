import random
import vectors { vec2 }

const wide = Lens {
  at: vec(1.0, 2.0, 3.0),
  frame: Frame.facing(vec(1.0, -0.5, 2.0)),
  width: 200,
  height: 100,
  focal_pixels: focal_pixels(100, 90.0),
  focus: 4.0,
  radius: 0.5,
}

test "a point in focus lands in one place, with right and up as they are in the scene" {
  var rng = random.new(0)
  for aperture in Spiral(10, edit rng) {
    expect (wide.project(vec(2.0, 4.0, 4.0), aperture) - vec2(125.0, 0.0)).length() < 1e-9
  }
}

test "blur grows on both sides of the focus" {
  expect wide.blur(2.0).is_near(-6.25, 1e-9) and wide.blur(8.0).is_near(3.125, 1e-9)
}

test "a point lands on the place that sees it" (seed: u32) {
  var rng = random.new(seed)
  place = vec2(rng.float() * 200.0, rng.float() * 100.0)
  for aperture in Spiral(5, edit rng) {
    point = wide.point_on(aperture) + wide.sight(place, aperture) * (0.1 + rng.float() * 20.0)
    expect (wide.project(wide.to_local(point), aperture) - place).length() < 1e-9
  }
}

test "a spiral covers the aperture evenly" {
  var rng = random.new(1)
  points = Spiral(400, edit rng).list()
  expect points.size == 400 and points.all(point => point.length() < 1.0)
  expect points.count(point => point.length() < 0.5) == 100
  expect 97 <= points.count(point => point.x > 0.0 and point.y > 0.0) <= 103
}

test "spirals of a few points reach the middle and the rim as often as anywhere else" {
  count = each(1, 3, 4)
  var rng = random.new(1), in_ring = [0; 20]
  for _ in 0..60_000 / count {
    for point in Spiral(count, edit rng) {
      in_ring[(point.length_squared() * 20.0).to_int_clamped(0, 19)] += 1
    }
  }

  expect in_ring.all(points => 2800 < points < 3200)
}
