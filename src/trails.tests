import random
import ./sensor { Sensor }
import ./shapes { Shape }
import ./solids { Bar, Solid }
import ./space { Frame }

// A point on its axis lands on the center of the middle pixel. At depth 2 its disk's radius is 10.
const camera = Lens {
  at: space.zero,
  frame: Frame.facing(vec(0.0, 0.0, 1.0)),
  width: 41,
  height: 41,
  focal_pixels: 200.0,
  focus: 4.0,
  radius: 0.2,
}

fn flash_at(at: Vec) -> Step {
  Step { tick: 0, path: Segment { from: at, to: at }, heat: 1.0, power: 0.04, glint: 25.0, seed: 7 }
}

fn seen(step: Step, in_the_way: List<Shape> = []) -> Sensor {
  var raw = Sensor(41, 41)
  raw.collect(hits_of(step, camera, Obstacles(in_the_way)))
  raw
}

fn red_at(raw: Sensor, x: Int, y: Int) -> F64 { F64(raw.pixels[y * 41 + x].red) }
fn total_red(raw: Sensor) -> F64 { F64(raw.pixels.sum(counts => counts.red)) }

// Returns a wall at this depth, which covers everything to the right of `edge`.
fn wall(edge: F64, depth: F64) -> List<Shape> {
  bar = Bar { from: [edge, 0.0, depth], to: [50.0, 0.0, depth], width: 0.001, depth: 100.0 }
  Solid.beam(bar).shapes()
}

test "a spark in focus lights one pixel, by the inverse square of its distance" {
  raw = seen(flash_at(vec(0.0, 0.0, 4.0)))
  expect raw.pixels.count(counts => counts.red > 0) == 1
  expect red_at(raw, 20, 20).is_near(1e10 / 16.0, 10.0)
}

test "a spark out of focus spreads its light into an even disk" {
  raw = seen(Step { ..flash_at(vec(0.0, 0.0, 2.0)), power: 1.0, glint: 1.0 })
  expect (total_red(raw) / (1e10 / 4.0)).is_near(1.0, 0.005)
  for pixel, counts in raw.pixels {
    distance = F64(pixel % 41 - 20).hypot(F64(pixel / 41 - 20))
    if distance < 9.5 {
      expect 0.999 < F64(counts.red) / (1e10 / 4.0 / 314.16) < 1.001
    }

    if distance > 10.5 { expect counts == Counts {} }
  }
}

test "a slightly blurred spark keeps all of its light" {
  expect total_red(seen(flash_at(vec(0.0, 0.0, 5.0)))).is_near(1e10 / 25.0, 1e3)
}

test "a fast spark draws an unbroken streak" {
  path = Segment { from: vec(-0.3, 0.0, 4.0), to: vec(0.3, 0.0, 4.0) }
  raw = seen(Step { ..flash_at(space.zero), path })
  for x in 7..34 {
    expect 0.8 < red_at(raw, x, 20) / (total_red(raw) / 30.0) < 1.2
  }
}

test "a solid hides a spark that's behind it, and not one in front" {
  depth = each(3.0, 4.0, 5.0, 9.0)
  spark = flash_at(vec(0.0, 0.0, depth))
  expect seen(spark, wall(-50.0, depth - 0.01)) == Sensor(41, 41)
  expect seen(spark, wall(-50.0, depth + 0.01)) == seen(spark)
}

test "an edge that hides half of the lens cuts the disk in half" {
  raw = seen(flash_at(vec(0.005, 0.0, 2.0)), wall(0.0025, 1.0))
  expect (total_red(raw) / (1e10 / 4.0)).is_near(0.5, 0.01)
  expect red_at(raw, 15, 20) == 0.0 and red_at(raw, 25, 20) > 0.0
}

test "an edge that hides half of the lens dims a sharp spark by half" {
  raw = seen(Step { ..flash_at(vec(0.0, 0.0, 4.0)), power: 0.001, glint: 1000.0 }, wall(0.0, 1.0))
  expect (red_at(raw, 20, 20) / (1e10 / 16.0)).is_near(0.5, 0.03)
}

// A ball on the plane of focus has a sharp outline, which no light from behind it may cross.
test "no light lands inside a silhouette" (seed: u32) {
  var rng = random.new(seed)
  from = vec(0.0, 0.0, 6.0 + 2.0 * rng.float()) + space.random_direction(edit rng) * 0.8
  path = Segment { from, to: from + space.random_direction(edit rng) * rng.float() }
  ball = Shape.ball(shapes.Ball { center: vec(0.0, 0.0, 4.0), radius: 0.2 })
  for pixel, counts in seen(Step { ..flash_at(from), path }, [ball]).pixels {
    if F64(pixel % 41 - 20).hypot(F64(pixel / 41 - 20)) < 8.5 { expect counts == Counts {} }
  }
}

test "a spark behind the camera or outside the picture adds nothing" {
  at = each(vec(0.0, 0.0, -4.0), space.zero, vec(1.0, 0.0, 4.0), vec(0.0, -1.0, 4.0))
  expect seen(flash_at(at)) == Sensor(41, 41)
}

test "a disk whose center is outside the picture lights its edge, and doesn't wrap around" {
  raw = seen(flash_at(vec(0.25, 0.0, 2.0)))
  expect red_at(raw, 40, 20) > 0.0 and red_at(raw, 0, 20) == 0.0 and red_at(raw, 0, 21) == 0.0
}

test "a spark cools from yellow to dull red" {
  expect color(1.0).y > 0.5 * color(1.0).x and color(1.0).z < 0.2 * color(1.0).x
  expect color(0.1).y < 0.05 * color(0.1).x and 0.0 < color(0.1).x < 0.05 * color(1.0).x
}
