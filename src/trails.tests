import math { tau }
import random
import ./geometry { any_heading, any_scale }
import ./sensor { Sensor }
import ./shapes { Shape }
import ./solids { Bar, Solid }
import ./space { Frame, vec }

// A point on its axis lands on the center of the middle pixel. At depth 2 its disk's radius is 10.
const camera = Lens {
  at: space.zero,
  frame: Frame.facing(vec(0.0, 0.0, 1.0)),
  width: 41,
  height: 41,
  focal_pixels: 200.0,
  focus: 4.0,
  radius: 0.2,
}

fn flash_at(at: Vec) -> Step {
  Step { tick: 0, path: Segment { from: at, to: at }, heat: 1.0, power: 0.04, glint: 25.0, seed: 7 }
}

fn seen(step: Step, in_the_way: List<Shape> = [], lens: Lens = camera) -> Sensor {
  var raw = Sensor(lens.width, lens.height)
  raw.collect(hits_of(step, lens, Obstacles(in_the_way)))
  raw
}

fn red_at(raw: Sensor, x: Int, y: Int) -> F64 { F64(raw.pixels[y * 41 + x].red) }
fn total_red(raw: Sensor) -> F64 { F64(raw.pixels.sum(counts => counts.red)) }

// Returns a wall at this depth, which covers everything to the right of `edge`.
fn wall(edge: F64, depth: F64) -> List<Shape> {
  bar = Bar { from: [edge, 0.0, depth], to: [50.0, 0.0, depth], width: 0.001, depth: 100.0 }
  Solid.beam(bar).shapes()
}

test "a spark in focus lights one pixel, by the inverse square of its distance" {
  raw = seen(flash_at(vec(0.0, 0.0, 4.0)))
  expect raw.pixels.count(counts => counts.red > 0) == 1
  expect red_at(raw, 20, 20).is_near(1e10 / 16.0, 10.0)
}

test "a spark out of focus spreads its light into an even disk" {
  raw = seen(Step { ..flash_at(vec(0.0, 0.0, 2.0)), power: 1.0, glint: 1.0 })
  expect (total_red(raw) / (1e10 / 4.0)).is_near(1.0, 0.005)
  for pixel, counts in raw.pixels {
    offset = vec2(F64(pixel % 41 - 20), F64(pixel / 41 - 20)).abs()
    share = F64(counts.red) / (1e10 / 4.0 / 314.16)
    if (offset + vec2(0.5, 0.5)).length() < 10.0 { expect 0.999 < share < 1.001 }
    if (offset - vec2(0.5, 0.5)).length() > 10.0 { expect counts == Counts {} }

    // A pixel on the rim is lit as far as it's covered.
    expect share.is_near((10.5 - offset.length()).clamp(0.0, 1.0), 0.1)
  }
}

test "a slightly blurred spark keeps all of its light" {
  expect total_red(seen(flash_at(vec(0.0, 0.0, 5.0)))).is_near(1e10 / 25.0, 1e3)
}

test "a fast spark draws an unbroken streak" {
  path = Segment { from: vec(-0.3, 0.0, 4.0), to: vec(0.3, 0.0, 4.0) }
  raw = seen(Step { ..flash_at(space.zero), path })
  for x in 7..34 {
    expect 0.8 < red_at(raw, x, 20) / (total_red(raw) / 30.0) < 1.2
  }
}

test "a solid hides a spark that's behind it, and not one in front" {
  depth = each(3.0, 4.0, 5.0, 9.0)
  spark = flash_at(vec(0.0, 0.0, depth))
  expect seen(spark, wall(-50.0, depth - 0.01)) == Sensor(41, 41)
  expect seen(spark, wall(-50.0, depth + 0.01)) == seen(spark)
}

test "an edge that hides half of the lens cuts the disk in half" {
  raw = seen(flash_at(vec(0.005, 0.0, 2.0)), wall(0.0025, 1.0))
  expect (total_red(raw) / (1e10 / 4.0)).is_near(0.5, 0.01)
  expect red_at(raw, 15, 20) == 0.0 and red_at(raw, 25, 20) > 0.0
}

test "an edge that hides half of the lens dims a sharp spark by half" {
  raw = seen(Step { ..flash_at(vec(0.0, 0.0, 4.0)), power: 0.001, glint: 1000.0 }, wall(0.0, 1.0))
  expect (red_at(raw, 20, 20) / (1e10 / 16.0)).is_near(0.5, 0.03)
}

// A ball on the plane of focus has a sharp outline, which no light from behind it may cross.
test "no light lands inside a silhouette" (seed: u32) {
  var rng = random.new(seed)
  from = vec(0.0, 0.0, 6.0 + 2.0 * rng.float()) + space.random_direction(edit rng) * 0.8
  path = Segment { from, to: from + space.random_direction(edit rng) * rng.float() }
  ball = Shape.ball(shapes.Ball { center: vec(0.0, 0.0, 4.0), radius: 0.2 })
  for pixel, counts in seen(Step { ..flash_at(from), path }, [ball]).pixels {
    if F64(pixel % 41 - 20).hypot(F64(pixel / 41 - 20)) < 8.5 { expect counts == Counts {} }
  }
}

// The pole is far from the middle of the step, and much further than the lens is wide.
test "a fast spark doesn't shine through a thin pole" {
  (depth, radius) = each((4.1, 0.0), (4.1, 0.02), (40.0, 0.1))  // The last is drawn as disks.
  (side, column) = each((-0.3, 5), (0.3, 35))
  path = Segment { from: vec(-0.1, 0.0, 1.0) * depth, to: vec(0.1, 0.0, 1.0) * depth }
  step = Step { ..flash_at(space.zero), path }
  lens = Lens { ..camera, radius }
  pole = Solid.pole(solids.Pole { from: [side, -1.0, 4.0], to: [side, 1.0, 4.0], radius: 0.025 })
  raw = seen(step, pole.shapes(), lens)
  expect red_at(seen(step, [], lens), column, 20) > 0.0
  for y in 0..41 { expect red_at(raw, column, y) == 0.0 }
  expect red_at(raw, column - 3, 20) > 0.0 and red_at(raw, column + 3, 20) > 0.0
}

test "a speck on any ray of any step is among the shapes near it" (seed: u32) {
  var rng = random.new(seed)
  lens = Lens {
    ..camera,
    at: any_heading(edit rng) * any_scale(edit rng, 0.1, 1e4),
    frame: Frame.facing(any_heading(edit rng)),
    radius: any_scale(edit rng, 1e-4, 5.0),
  }

  from = lens.at + any_heading(edit rng) * any_scale(edit rng, 0.01, 1e4)
  path = Segment { from, to: from + any_heading(edit rng) * any_scale(edit rng, 1e-4, 5.0) }
  for moment in [0.0, rng.float(), 1.0] {
    turn = rng.float() * tau
    line = Segment { from: path.at(moment), to: lens.point_on(vec2(turn.cos(), turn.sin())) }
    for along in [0.0, rng.float(), 1.0] {
      speck = Shape.ball(shapes.Ball { center: line.at(along), radius: 1e-9 })
      expect shapes_near(Step { ..flash_at(from), path }, lens, Obstacles([speck])) == [speck]
    }
  }
}

test "a ray that's aimed at a pixel of a disk lands on it" {
  point = vec(0.03, -0.05, each(2.0, 20.0))
  (x, y) = (each(19, 24), each(18, 25))
  center = camera.project(point, Place.zero())
  aperture = aimed(x, y, Spot { x: 0.2, y: 0.9 }, center, camera.blur(point.z))
  expect (camera.project(point, aperture) - vec2(F64(x) + 0.2, F64(y) + 0.9)).length() < 1e-9
}

// Returns the share of a step's light that gets past a ball, and the middle of where it lands. It
// follows a grid of lines from the lens through the spark, to where they cross the plane of focus.
fn plain_light(path: Segment, ball: shapes.Ball) -> (F64, Place) {
  var tried = 0.0, clear = 0.0, total = Place.zero()
  for line in 0..30 * 30 * 30 {
    cell = vec(F64(line % 30), F64(line / 30 % 30), F64(line / 900)).map(n => (n + 0.5) / 30.0)
    eye = vec(cell.x - 0.5, cell.y - 0.5, 0.0) * 0.4
    if eye.length() > 0.2 { continue }
    tried += 1.0
    sight = path.from.mix(path.to, cell.z) - eye
    closest = ((ball.center - eye).dot(sight) / sight.length_squared()).clamp(0.0, 1.0)
    if (eye + sight * closest - ball.center).length() <= ball.radius { continue }
    in_focus = eye + sight * (4.0 / sight.z)
    total += vec2(20.5 + 50.0 * in_focus.x, 20.5 - 50.0 * in_focus.y)
    clear += 1.0
  }

  (clear / tried, total / clear)
}

test "a partly hidden streak has the light that plain rays give, in the same place" {
  depth = each(2.5, 3.5, 4.0, 4.8, 9.0)
  path = Segment { from: vec(-0.04, -0.01, 1.0) * depth, to: vec(0.04, 0.03, 1.0) * depth }
  ball = shapes.Ball { center: each(vec(0.12, 0.05, 2.0), vec(-0.03, -0.1, 1.0)), radius: 0.12 }
  step = Step { ..flash_at(space.zero), path, power: 0.0002, glint: 5000.0 }
  raw = seen(step, [:ball(ball)])
  var middle = Place.zero()
  for pixel, counts in raw.pixels {
    middle += vec2(F64(pixel % 41) + 0.5, F64(pixel / 41) + 0.5) * F64(counts.red)
  }

  (share, place) = plain_light(path, ball)
  expect 0.3 < share < 0.9
  expect (total_red(raw) / (1e10 / (depth * depth))).is_near(share, 0.02)
  expect (middle / total_red(raw) - place).length() < 0.15
}

test "the aperture doesn't change how much light a moving spark gives" (seed: u32) {
  var rng = random.new(seed)
  middle = vec(0.0, 0.0, 2.5 + 5.0 * rng.float())
  half = space.random_direction(edit rng) * 0.1 * rng.float()
  step = Step { ..flash_at(middle), path: Segment { from: middle - half, to: middle + half } }
  lens = Lens { ..camera, radius: 0.3 * rng.float() }

  // A disk is measured along chords. At worst, with a radius of 3, they miss its area by 0.32%.
  error = if lens.blur(middle.z).abs() < 3.0 { 1e-5 } else { 0.004 }
  expect (total_red(seen(step, [], lens)) * middle.length_squared() / 1e10).is_near(1.0, error)
}

test "a faint spark doesn't vanish when it's spread over a disk" {
  // It gives 100 counts to more than 300 pixels.
  raw = seen(Step { ..flash_at(vec(0.0, 0.0, 2.0)), power: 4e-8, glint: 1.0 })
  expect total_red(raw).is_near(100.0, 25.0)
}

test "however faint or blurred a spark is, it keeps its light and color over time" (seed: u32) {
  var rng = random.new(seed), counted = space.zero
  (middle, half) = (vec(0.0, 0.0, 2.0), vec(0.03, 0.0, 0.0) * rng.float())
  path = Segment { from: middle - half, to: middle + half }
  lens = Lens { ..camera, radius: any_scale(edit rng, 0.005, 0.2) }
  red = any_scale(edit rng, 1.0, 3000.0)
  for tick in 0..200 {
    step = Step { tick, path, heat: 1.0, power: red * 4e-10, glint: 1.0, seed: rng.next() }
    for hit in hits_of(step, lens, Obstacles([])) {
      counted += vec(F64(hit.counts.red), F64(hit.counts.green), F64(hit.counts.blue))
    }
  }

  // A disk's area may be off by 0.4%. Chance adds about the square root of the count, or at most
  // twice that, where a ray's four pixels round together.
  expected = color(1.0) * red * 200.0
  error = (counted - expected).abs()
  allowed = expected * 0.004 + expected.map(F64.sqrt) * 10.0
  expect error.x <= allowed.x and error.y <= allowed.y and error.z <= allowed.z
}

test "a smaller picture is a crop of a larger one, even at its edges" (seed: u32) {
  var rng = random.new(seed)
  from = vec(rng.normal() * 0.04, rng.normal() * 0.03, 1.0) * (2.5 + 3.0 * rng.float())
  path = Segment {
    from,
    to: from + space.random_direction(edit rng) * any_scale(edit rng, 0.001, 1.0),
  }

  step = Step { ..flash_at(from), path }
  whole = seen(step)
  for pixel, counts in seen(step, [], Lens { ..camera, width: 11, height: 7 }).pixels {
    expect F64(counts.red).is_near(red_at(whole, 15 + pixel % 11, 17 + pixel / 11), 2.0)
  }
}

test "a spark is seen only if all of its step is a centimeter in front of the lens" {
  pinhole = Lens { ..camera, radius: 0.0 }
  (close, far) = (vec(0.0, 0.0, 0.0099), vec(0.0, 0.0, 0.0101))
  path = each(Segment { from: close, to: far }, Segment { from: far, to: close })
  expect seen(Step { ..flash_at(far), path }, [], pinhole) == Sensor(41, 41)
  expect total_red(seen(flash_at(far), [], pinhole)) > 0.0
}

test "a step's heat sets the color of its counts" {
  heat = each(0.0, 0.3, 1.0)
  counts = seen(Step { ..flash_at(vec(0.0, 0.0, 4.0)), heat }).pixels[20 * 41 + 20]
  light = vec(F64(counts.red), F64(counts.green), F64(counts.blue))
  expect (light - color(heat) * 1e10 / 16.0).length() < 10.0
}

// The spark is given the power that should make a billion red counts. At a radius of 0.2 it's drawn
// as disks, and a ball that's behind it hides nothing.
fn expect_all_light(heat: F64, depth: F64, radius: F64) {
  lens = Lens { ..camera, focus: depth * 2.0, radius: radius * depth / 2.0 }
  path = Segment { from: vec(-0.01, 0.0, 1.0) * depth, to: vec(0.01, 0.0, 1.0) * depth }
  power = 0.1 * depth * depth / (0.9 * heat * heat + 0.1 * heat.sqrt())
  behind = Shape.ball(shapes.Ball { center: vec(0.0, 0.0, 2.0 * depth), radius: 0.999 * depth })
  raw = seen(Step { tick: 0, path, heat, power, glint: 1.0, seed: 7 }, [behind], lens)
  expect (total_red(raw) / 1e9).is_near(1.0, 0.005)
}

test "a spark in plain view gives all its light, however dull it is" {
  radius = each(0.0, 0.02, 0.2)
  for hundredths in 1..=100 { expect_all_light(F64(hundredths) / 100.0, 2.0, radius) }
  for power in 3..=300 { expect_all_light((0.1).powi(power), 2.0, radius) }
}

// These reach 900 km. A spark that leaves a far corner at top speed gets about 100 km away.
test "a spark in plain view gives all its light, however far away it is" {
  radius = each(0.0, 0.02, 0.2)
  for power in 0..=185 { expect_all_light(1.0, 0.02 * (1.1).powi(power), radius) }
}

test "a spark in plain view gives all its light at any heat and distance together" (seed: u32) {
  var rng = random.new(seed)
  (heat, depth) = (any_scale(edit rng, 1e-6, 1.0), any_scale(edit rng, 0.02, 1e6))
  expect_all_light(heat, depth, each(0.0, 0.02, 0.2))
}

test "a spark behind the camera or outside the picture adds nothing" {
  at = each(vec(0.0, 0.0, -4.0), space.zero, vec(1.0, 0.0, 4.0), vec(0.0, -1.0, 4.0))
  expect seen(flash_at(at)) == Sensor(41, 41)
}

test "a disk whose center is outside the picture lights its edge, and doesn't wrap around" {
  raw = seen(flash_at(vec(0.25, 0.0, 2.0)))
  expect red_at(raw, 40, 20) > 0.0 and red_at(raw, 0, 20) == 0.0 and red_at(raw, 0, 21) == 0.0
}

test "a disk lights each edge from outside, even if just one end of its step is blurred" {
  tall = Lens { ..camera, width: 11 }
  toward =
    each(vec(0.05, 0.0, 1.0), vec(-0.05, 0.0, 1.0), vec(0.0, 0.125, 1.0), vec(0.0, -0.125, 1.0))
  (from, to) = each((2.0, 2.0), (2.0, 4.0), (4.0, 2.0))
  path = Segment { from: toward * from, to: toward * to }
  expect total_red(seen(Step { ..flash_at(space.zero), path }, [], tall)) > 0.0
}

test "a spark that flies from near the focus to the lens doesn't fill the memory" {
  path = Segment { from: vec(0.0, 0.0, 3.0), to: vec(0.2, 0.0, 0.02) }
  hits = hits_of(Step { ..flash_at(space.zero), path }, camera, Obstacles([]))
  expect 0 < hits.size <= 41 * 41
}

// The other answers would give the same pictures, but slowly.
test "just a spark that's partly hidden gets more rays" {
  (edge, is_partly_hidden) = each((-0.21, false), (-0.12, true), (0.21, false))
  step = flash_at(vec(0.0, 0.0, 4.0))
  streak = Streak {
    step,
    lens: camera,
    local: step.path,
    light: space.zero,
    nearby: wall(edge, 0.1),
  }

  expect streak.is_partly_hidden() == is_partly_hidden
}

// Compares each pixel's area, and the middle of its spots, with those of a fine grid of points.
test "a pixel's spots are spread evenly over the part of it that the disk covers" (seed: u32) {
  var rng = random.new(seed)
  radius = 3.0 + 3.0 * rng.float()
  corner = vec2(radius, 0.0).rotate(vec2(rng.normal(), rng.normal()).normalize_or_zero())
    - vec2(rng.float(), rng.float()) * each(1.0, 3.0)
  var plain = space.zero, found = space.zero
  for cell in 0..100 * 100 {
    point = vec2(F64(cell % 100) + 0.5, F64(cell / 100) + 0.5) / 100.0
    if (corner + point).length() <= radius { plain += space.vec(point.x, point.y, 1.0) }
    chance = Spot { x: point.x, y: point.y }
    if DiskRow(radius, corner.y, point.y).cover(corner.x, chance) is some(Cover { area, spot }) {
      expect (corner + vec2(spot.x, spot.y)).length() <= radius + 1e-12
      found += space.vec(spot.x, spot.y, 1.0) * area
    }
  }

  expect (found - plain).max_abs_component() / 10_000.0 < 0.01
}
