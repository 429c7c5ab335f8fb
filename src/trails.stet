// Turns one step of a spark into light on the sensor, by sending rays from it to the lens. The step
// becomes a streak, which is drawn as rays if it's nearly sharp, or else as disks.
part trails/streak, trails/sampling, trails/rays, trails/disks, proofs/trails

import math { pi }
import random
import vectors { vec2 }
import ./color { color }
import ./flight { Step }
import ./lens { Lens, Place, Spiral }
import ./obstacles { Obstacles }
import ./ranges { Share }
import ./sensor { Counts, Hit, counts_per_tick }
import ./shapes { Segment, Shape }
import ./space { Vec }

const nearest_depth = 0.01  // A spark that's nearer to the lens than this isn't seen.
const least_disk = 3.0      // A blur of this radius in pixels is drawn as a disk.

// Adding these over and over spreads the rays evenly through the tick, or within a disk's pixels.
const silver_fraction = 0.4142135623730951
const golden_fraction = 0.6180339887498949

pub fn hits_of(step: Step, lens: Lens, obstacles: Obstacles) -> List<Hit> {
  // A pixel gets light only if a ray reaches it, and no nearby shape blocks that ray.
  claim if succeeds {
    every hit in result {
      any ray: Ray {
        reaches(ray, local_path(step, lens), lens, hit.pixel)
          and is_clear(ray, step, lens, obstacles)
      }
    }
  }

  // Whatever its heat or its distance, a spark in the frame is drawn, with all of its light.
  claim if succeeds and is_in_frame(local_path(step, lens), lens) {
    (last Streak.as_rays(drawn, count) returned hits
        and count > 0
        and drawn.is_all_of(step, lens, obstacles)
        and identical(result, hits))
      or (last Streak.as_disks(drawn, count) returned hits
        and count > 0
        and drawn.is_all_of(step, lens, obstacles)
        and identical(result, hits))
  }

  // However fast and blurred the spark is, its hits take no more memory than a picture's worth.
  claim if succeeds { result.size <= max(lens.width * lens.height, 200_000) }

  local = local_path(step, lens)
  if min(local.from.z, local.to.z) < nearest_depth { return [] }
  start = lens.project(local.from, Place.zero())
  end = lens.project(local.to, Place.zero())

  // Light lands at most this far from the line between those, allowing half a pixel for its spread.
  reach = max(lens.blur(local.from.z).abs(), lens.blur(local.to.z).abs()) + 0.5
  if is_outside(start.min(end), start.max(end), reach, lens) { return [] }

  nearby = shapes_near(step, lens, obstacles)
  brightness = step.power * step.glint * counts_per_tick / local.at(0.5).length_squared()
  streak = Streak { step, lens, local, light: color(step.heat) * brightness, nearby }

  length = (end - start).length()
  blur = least_blur(local, lens)
  if blur >= least_disk { return streak.as_disks(streak.disk_count(length, blur)) }
  streak.as_rays(streak.ray_count(length, reach))
}

fn is_outside(low: Place, high: Place, reach: F64, lens: Lens) -> Bool {
  high.x < -reach
    or high.y < -reach
    or low.x > F64(lens.width) + reach
    or low.y > F64(lens.height) + reach
}

fn least_blur(local: Segment, lens: Lens) -> F64 {
  (first, last) = (lens.blur(local.from.z), lens.blur(local.to.z))
  crosses_focus = first * last <= 0.0
  if crosses_focus { 0.0 } else { min(first.abs(), last.abs()) }
}
