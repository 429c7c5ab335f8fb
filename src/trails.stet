// Turns one step of a spark into light on the sensor, by sending rays from it to the lens. The step
// becomes a streak, which is drawn as rays if it's nearly sharp, or else as disks.
part trails/streak, trails/rays, trails/disks, proofs/trails

import math { pi }
import random
import vectors { vec2 }
import ./color { color }
import ./flight { Step }
import ./lens { Lens, Place, Spiral }
import ./obstacles { Obstacles }
import ./ranges { Share }
import ./sensor { Counts, Hit, counts_per_tick }
import ./shapes { Segment, Shape }
import ./space { Vec }

const nearest_depth = 0.01   // A spark that's nearer to the lens than this isn't seen.
const least_disk = 3.0       // A blur of this radius in pixels is drawn as a disk.
const most_samples = 50_000  // A longer streak has the same light, and is only grainier.

// A few rays try whether a spark is partly hidden. If so, it gets many, since most may be lost.
const trial_rays = 4
const shaded_rays = 128.0

// Adding these over and over spreads the rays evenly through the tick, or within a disk's pixels.
const silver_fraction = 0.4142135623730951
const golden_fraction = 0.6180339887498949

pub fn hits_of(step: Step, lens: Lens, obstacles: Obstacles) -> List<Hit> {
  // A pixel gets light only if a ray reaches it, and no nearby shape blocks that ray.
  claim if succeeds {
    every hit in result {
      any ray: Ray {
        reaches(ray, local_path(step, lens), lens, hit.pixel)
          and is_clear(ray, step, lens, obstacles)
      }
    }
  }

  // Whatever its heat or its distance, a spark in the frame is drawn, with all of its light.
  claim if succeeds and is_in_frame(local_path(step, lens), lens) {
    (last Streak.as_rays(drawn, count) returned hits
        and count > 0
        and drawn.is_all_of(step, lens, obstacles)
        and identical(result, hits))
      or (last Streak.as_disks(drawn, count) returned hits
        and count > 0
        and drawn.is_all_of(step, lens, obstacles)
        and identical(result, hits))
  }

  // However fast and blurred the spark is, its hits take no more memory than a picture's worth.
  claim if succeeds { result.size <= max(lens.width * lens.height, 200_000) }

  local = local_path(step, lens)
  if min(local.from.z, local.to.z) < nearest_depth { return [] }
  start = lens.project(local.from, Place.zero())
  end = lens.project(local.to, Place.zero())
  reach = max(lens.blur(local.from.z).abs(), lens.blur(local.to.z).abs()) + 0.5
  if is_outside(start.min(end), start.max(end), reach, lens) { return [] }

  nearby = shapes_near(step, lens, obstacles)
  brightness = step.power * step.glint * counts_per_tick / local.at(0.5).length_squared()
  streak = Streak { step, lens, local, light: color(step.heat) * brightness, nearby }

  length = (end - start).length()
  blur = least_blur(local, lens)
  flash = max(step.glint, 1.0)
  least_rays = if streak.is_shaded() { shaded_rays * flash } else { 0.0 }
  if blur >= least_disk {
    return streak.as_disks(samples(1.0 + max(4.0 * length / blur, least_rays / (pi * blur * blur))))
  }

  // The rays of successive steps fill each other's gaps, but a flash has to be smooth by itself.
  streak.as_rays(
    samples(max(3.0 + 12.0 * reach * length + 0.3 * reach * reach * flash, least_rays))
  )
}

fn is_outside(low: Place, high: Place, reach: F64, lens: Lens) -> Bool {
  high.x < -reach
    or high.y < -reach
    or low.x > F64(lens.width) + reach
    or low.y > F64(lens.height) + reach
}

fn least_blur(local: Segment, lens: Lens) -> F64 {
  (first, last) = (lens.blur(local.from.z), lens.blur(local.to.z))
  crosses_focus = first * last <= 0.0
  if crosses_focus { 0.0 } else { min(first.abs(), last.abs()) }
}

fn samples(wanted: F64) -> Int { wanted.to_int_clamped(1, most_samples) }

// Guesses whether part of the lens is hidden, and part is clear. It doesn't try the rays that are
// drawn, or else the lucky ones would be kept too often.
fn Streak.is_shaded(self) -> Bool {
  if @nearby.is_empty() { return false }
  var rng = random.stream(@step.seed, 1)
  Spiral(trial_rays, edit rng).any(aperture => @is_hidden(Ray { moment: 0.5, aperture }))
    and not @nearby.any(shape => @is_eclipsed_by(shape))
}

// Every shape is convex, so it hides all of the lens if it hides the corners of a square around it.
fn Streak.is_eclipsed_by(self, shape: Shape) -> Bool {
  [vec2(-1.0, -1.0), vec2(1.0, 1.0), vec2(-1.0, 1.0), vec2(1.0, -1.0)].all(corner => {
    shape.contact(Segment { from: @step.path.at(0.5), to: @lens.point_on(corner) }) is not none
  })
}
