// Turns one step of a spark into light on the sensor, by sending rays from it to the lens.
part proofs/trails

import math { pi }
import random
import vectors { vec2 }
import ./disk_row { DiskRow, Spot }
import ./flight { Step }
import ./lens { Lens, Place, Spiral }
import ./obstacles { Obstacles }
import ./sensor { Counts, Hit, counts_per_tick }
import ./shapes { Segment, Shape }
import ./space { Vec, vec }

const nearest_depth = 0.01   // A spark that's nearer to the lens than this isn't seen.
const least_disk = 3.0       // A blur of this radius in pixels is drawn as a disk.
const most_samples = 50_000  // A longer streak has the same light, and is only grainier.

// A few rays try whether a spark is partly hidden. If so, it gets many, since most may be lost.
const trial_rays = 4
const shaded_rays = 128.0

// Adding these over and over spreads the rays evenly through the tick, or within a disk's pixels.
const silver_fraction = 0.4142135623730951
const golden_fraction = 0.6180339887498949

// A step as the camera sees it. Only the `nearby` shapes could hide any of it.
data Streak { step: Step, lens: Lens, local: Segment, light: Vec, nearby: List<Shape> }

// A line from the spark, at a fraction of its tick, to a part of the lens. Rounding may put a point
// of the rim just outside it.
data Ray { moment: F64, aperture: Place }
  where 0.0 <= moment <= 1.0 and aperture.length_squared() <= 1.000000001

// A blurred spark on the sensor, at a fraction of its tick. `grain` is two random numbers, which
// choose where in each pixel its ray lands.
data Disk { moment: F64, center: Place, blur: F64, grain: Place }

pub fn hits_of(step: Step, lens: Lens, obstacles: Obstacles) -> List<Hit> {
  // A pixel gets light only if a ray reaches it, and no nearby shape blocks that ray.
  claim if succeeds {
    every hit in result {
      any ray: Ray {
        reaches(ray, local_path(step, lens), lens, hit.pixel)
          and is_clear(ray, step, lens, obstacles)
      }
    }
  }

  // Whatever its heat or its distance, a spark in the frame is drawn, with all of its light.
  claim if succeeds and is_in_frame(local_path(step, lens), lens) {
    (last Streak.as_rays(drawn, count) returned hits
        and count > 0
        and drawn.is_all_of(step, lens, obstacles)
        and identical(result, hits))
      or (last Streak.as_disks(drawn, count) returned hits
        and count > 0
        and drawn.is_all_of(step, lens, obstacles)
        and identical(result, hits))
  }

  // However fast and blurred the spark is, its hits take no more memory than a picture's worth.
  claim if succeeds { result.size <= max(lens.width * lens.height, 200_000) }

  local = local_path(step, lens)
  if min(local.from.z, local.to.z) < nearest_depth { return [] }
  start = lens.project(local.from, Place.zero())
  end = lens.project(local.to, Place.zero())
  reach = max(lens.blur(local.from.z).abs(), lens.blur(local.to.z).abs()) + 0.5
  if is_outside(start.min(end), start.max(end), reach, lens) { return [] }

  nearby = shapes_near(step, lens, obstacles)
  brightness = step.power * step.glint * counts_per_tick / local.at(0.5).length_squared()
  streak = Streak { step, lens, local, light: color(step.heat) * brightness, nearby }

  length = (end - start).length()
  blur = least_blur(local, lens)
  flash = max(step.glint, 1.0)
  least_rays = if streak.is_shaded() { shaded_rays * flash } else { 0.0 }
  if blur >= least_disk {
    return streak.as_disks(samples(1.0 + max(4.0 * length / blur, least_rays / (pi * blur * blur))))
  }

  // The rays of successive steps fill each other's gaps, but a flash has to be smooth by itself.
  streak.as_rays(
    samples(max(3.0 + 12.0 * reach * length + 0.3 * reach * reach * flash, least_rays))
  )
}

// A sharp spark's ray lands beside the pixel, and a blurred one's is aimed at a pixel of its disk.
spec fn reaches(ray: Ray, local: Segment, lens: Lens, pixel: Int) -> Bool {
  point = local.at(ray.moment)
  is_beside(pixel, lens.project(point, ray.aperture), lens) or any y in 0..lens.height {
    any x in 0..lens.width {
      center = lens.project(point, Place.zero())
      pixel == y * lens.width + x and any spot: Spot {
        identical(ray.aperture, aimed(x, y, spot, center, lens.blur(point.z)))
      }
    }
  }
}

spec fn is_beside(pixel: Int, place: Place, lens: Lens) -> Bool {
  (place.x - 0.5).floor().to_int(-1, lens.width - 1) is some(left)
    and (place.y - 0.5).floor().to_int(-1, lens.height - 1) is some(top)
    and 0 <= pixel < lens.width * lens.height
    and left <= pixel % lens.width <= left + 1
    and top <= pixel / lens.width <= top + 1
}

// This doesn't call `shapes_near` or `is_hidden`, so that a slip in either breaks the proof.
spec fn is_clear(ray: Ray, step: Step, lens: Lens, obstacles: Obstacles) -> Bool {
  line = Segment { from: step.path.at(ray.moment), to: lens.point_on(ray.aperture) }
  axis = Segment { from: step.path.at(0.5), to: lens.at }
  width = max(lens.radius, (step.path.to - step.path.from).length() / 2.0)
  every shape: Shape {
    if obstacles.is_near(shape, axis, width) { shape.contact(line) is none }
  }
}

fn local_path(step: Step, lens: Lens) -> Segment {
  Segment { from: lens.to_local(step.path.from), to: lens.to_local(step.path.to) }
}

// Returns every shape that could block one of the step's rays, and perhaps some others.
fn shapes_near(step: Step, lens: Lens, obstacles: Obstacles) -> List<Shape> {
  // Every ray stays within this margin of the line from the step's middle to the lens's.
  margin = max(lens.radius, (step.path.to - step.path.from).length() / 2.0)
  obstacles.near(Segment { from: step.path.at(0.5), to: lens.at }, margin)
}

// Returns a spark's light as red, green and blue, from yellow at a heat of 1 to dull red near 0.
fn color(heat: F64) -> Vec {
  vec(1.0, 0.015 + 0.6 * heat * heat, 0.1 * heat.powi(4)) * (0.9 * heat * heat + 0.1 * heat.sqrt())
}

fn is_outside(low: Place, high: Place, reach: F64, lens: Lens) -> Bool {
  high.x < -reach
    or high.y < -reach
    or low.x > F64(lens.width) + reach
    or low.y > F64(lens.height) + reach
}

fn least_blur(local: Segment, lens: Lens) -> F64 {
  (first, last) = (lens.blur(local.from.z), lens.blur(local.to.z))
  crosses_focus = first * last <= 0.0
  if crosses_focus { 0.0 } else { min(first.abs(), last.abs()) }
}

fn samples(wanted: F64) -> Int { wanted.to_int_clamped(1, most_samples) }

spec fn Streak.lights(self, pixel: Int) -> Bool {
  any ray: Ray { reaches(ray, @local, @lens, pixel) and not @is_hidden(ray) }
}

fn Streak.is_hidden(self, ray: Ray) -> Bool {
  @nearby.any(shape => {
    shape.contact(Segment { from: @step.path.at(ray.moment), to: @lens.point_on(ray.aperture) })
      is not none
  })
}

// Guesses whether part of the lens is hidden, and part is clear. It doesn't try the rays that are
// drawn, or else the lucky ones would be kept too often.
fn Streak.is_shaded(self) -> Bool {
  if @nearby.is_empty() { return false }
  var rng = random.stream(@step.seed, 1)
  Spiral(trial_rays, edit rng).any(aperture => @is_hidden(Ray { moment: 0.5, aperture }))
    and not @nearby.any(shape => @is_eclipsed_by(shape))
}

// Every shape is convex, so it hides all of the lens if it hides the corners of a square around it.
fn Streak.is_eclipsed_by(self, shape: Shape) -> Bool {
  [vec2(-1.0, -1.0), vec2(1.0, 1.0), vec2(-1.0, 1.0), vec2(1.0, -1.0)].all(corner => {
    shape.contact(Segment { from: @step.path.at(0.5), to: @lens.point_on(corner) }) is not none
  })
}

// Draws a nearly sharp spark, by rays that are spread over the aperture and over the tick.
fn Streak.as_rays(self, count: Size) -> List<Hit> {
  claim if succeeds {
    every hit in result { @lights(hit.pixel) }
  }

  claim if succeeds { result.size <= 4 * count }
  claim if succeeds and count > 0 and @is_in_plain_view() { not result.is_empty() }

  light = @light / F64(count)
  var hits = List<Hit>(), moment = F64(@step.seed >> 32) / 4_294_967_296.0
  var rng = random.new(@step.seed)
  hits.reserve(4 * count)
  for aperture in Spiral(count, edit rng) {
    moment = (moment + silver_fraction).floor_mod(1.0)
    if @is_hidden(Ray { moment, aperture }) { continue }
    spread(light, rng.float(), @lens.project(@local.at(moment), aperture), @lens, edit hits)
  }

  hits
}

// Draws a blurred spark as a line of disks. Thousands may overlap, so they're added up a row at a
// time, and each pixel gets one hit.
fn Streak.as_disks(self, count: Int) -> List<Hit> {
  claim if succeeds {
    every hit in result { @lights(hit.pixel) }
  }

  claim if succeeds { result.size <= @lens.width * @lens.height }

  var rng = random.new(@step.seed)
  grains = List.filled_by(count, _ => vec2(rng.float(), rng.float()))
  disks = List.filled_by(count, index => @disk_at((F64(index) + 0.5) / F64(count), grains[index]))
  var low = disks[0].low(), high = disks[0].high()
  for disk in disks {
    low = low.min(disk.low())
    high = high.max(disk.high())
  }

  (top, bottom) = covered(low.y, high.y, @lens.height)
  (left, right) = covered(low.x, high.x, @lens.width)
  light = @light / F64(count)
  var hits = List<Hit>(), shares = List.filled(right - left, 0.0)
  for y in top..bottom {
    invariant hits.size <= y * @lens.width

    shares.fill(0.0)
    for disk in disks {
      // Only a clear ray gives a pixel a share.
      invariant every at, share in shares { share == 0.0 or @lights(y * @lens.width + left + at) }

      @add_row(disk, y, left, edit shares)
    }

    for at, share in shares {
      if share == 0.0 { continue }
      counts = Counts.rounded(light * share, rng.float())
      hits.push(Hit { pixel: y * @lens.width + left + at, counts })
    }
  }

  hits
}

fn Streak.disk_at(self, moment: F64, grain: Place) -> Disk {
  point = @local.at(moment)
  Disk { moment, center: @lens.project(point, Place.zero()), blur: @lens.blur(point.z), grain }
}

fn Disk.low(self) -> Place { @center - vec2(@blur, @blur).abs() }
fn Disk.high(self) -> Place { @center + vec2(@blur, @blur).abs() }

// Adds the share of a disk's light that each pixel of a row gets, by one ray for each. The shares
// start at column `left`.
fn Streak.add_row(self, disk: Disk, y: Int, left: Int, edit shares: [F64]) {
  proved require identical(disk, @disk_at(disk.moment, disk.grain)), 0 <= y < @lens.height

  claim every at, share in shares {
    identical(share, (old shares)[at]) or @lights(y * @lens.width + left + at)
  }

  if not (disk.low().y - 1.0 < F64(y) < disk.high().y) { return }
  Disk { moment, center, blur, grain } = disk
  whole = 1.0 / (pi * blur * blur)
  top = F64(y) - center.y
  row = DiskRow(blur.abs(), top, grain.y)
  (first, end) = covered(center.x - row.outer, center.x + row.outer, @lens.width)
  for x in first..end {
    edge = F64(x) - center.x
    cover = row.cover(edge, scattered(grain, edge, top)) else continue
    if not @is_hidden(Ray { moment, aperture: aimed(x, y, cover.spot, center, blur) }) {
      shares[x - left] += whole * cover.area
    }
  }
}

// Returns a random spot that differs from pixel to pixel, so that a disk's rays don't form a grid,
// which a grating could block all at once.
fn scattered(grain: Place, left: F64, top: F64) -> Spot {
  moved = grain + vec2(left + top, left - top).times(vec2(golden_fraction, silver_fraction))
  Spot { x: moved.x - moved.x.floor(), y: moved.y - moved.y.floor() }
}

// Returns the part of the aperture whose light lands on this spot of a pixel, in a disk.
fn aimed(x: Int, y: Int, spot: Spot, center: Place, blur: F64) -> Place {
  vec2(F64(x) - center.x + spot.x, center.y - F64(y) - spot.y) / blur
}

// Returns the range of rows or columns that reach from `low` to `high`, and are in the picture.
fn covered(low: F64, high: F64, size: Int) -> (Int, Int) {
  (low.to_int_clamped(0, size), (high + 1.0).to_int_clamped(0, size))
}

// Shares a ray's light among the four pixels whose centers are around it.
fn spread(light: Vec, dither: F64, place: Place, lens: Lens, edit hits: List<Hit>) {
  claim old hits.size <= hits.size <= old hits.size + 4 and hits[..old hits.size] == old hits
  claim every hit in hits[old hits.size..] { is_beside(hit.pixel, place, lens) }
  claim if succeeds and is_in_picture(place, lens) { hits.size > old hits.size }

  corner = (place - vec2(0.5, 0.5)).map(F64.floor)
  left = corner.x.to_int(-1, lens.width - 1) else return
  top = corner.y.to_int(-1, lens.height - 1) else return
  for y in max(top, 0)..min(top + 2, lens.height) {
    invariant hits.size <= old hits.size + 2 * (y - top)

    for x in max(left, 0)..min(left + 2, lens.width) {
      share = (1.0 - (place.x - 0.5 - F64(x)).abs()) * (1.0 - (place.y - 0.5 - F64(y)).abs())
      hits.push(Hit { pixel: y * lens.width + x, counts: Counts.rounded(light * share, dither) })
    }
  }
}
