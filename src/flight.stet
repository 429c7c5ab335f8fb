// Follows a spark, and the pieces that it splits into, until they have all gone out. Nothing here
// knows of the camera or the shutter.
part proofs/flight

import math { tau }
import random
import ./air { Air }
import ./obstacles { Obstacles }
import ./shapes { Segment }
import ./shutter { tick_seconds }
import ./sources { Spark }
import ./space
import ./surface
import ./travel { advance, is_open_space, stays_outside }

// What a spark does during one tick.
pub data Step {
  tick: Int,
  path: Segment,
  heat: F64,
  power: F64,
  glint: F64,  // how many times brighter than usual it is, as it tumbles or bursts
  seed: u64,
}

const hard_impact = 2.0  // A spark that strikes at this speed may shatter.
const last_generation = 2  // Pieces of pieces don't split again.
const burst_flash = 80.0  // A spark is this much brighter in the tick in which it splits.
const flare = 3.0  // Its pieces give this much more light than it did, from their fresh surfaces.

pub fn follow(spark: Spark, air: Air, obstacles: Obstacles) -> List<Step> {
  claim every step in result { spark.now <= step.tick < spark.dies }

  // A trail has no gaps, and never gets hotter, even where it bounces or splits.
  claim is_one_trail(result, as_it_starts(spark, obstacles))
  claim every step in result { step.heat <= spark.heat }

  // No step goes past the first contact that's found on its way.
  claim every step in result { stays_outside(step.path, obstacles) }

  start = as_it_starts(spark, obstacles)
  var steps = List<Step>(), waiting: List<Spark> = [start]
  while waiting.pop() is some(next) {
    invariant every piece in waiting { spark.now <= piece.now and piece.dies <= spark.dies }
    invariant every piece in waiting {
      piece.heat <= spark.heat
        and (identical(piece, start) or any step in steps { ends_with(step, piece) })
    }

    waiting.append(fly(next, air, obstacles, edit steps))
  }

  steps
}

fn as_it_starts(spark: Spark, obstacles: Obstacles) -> Spark {
  claim identical(result, Spark { ..spark, position: result.position })

  Spark { ..spark, position: surface.spark_start(spark.position, spark.head_start, obstacles) }
}

// Adds one spark's steps, and returns the pieces that it splits into, if any.
fn fly(start: Spark, air: Air, obstacles: Obstacles, edit steps: List<Step>) -> List<Spark> {
  claim steps.size >= old steps.size and identical(steps[..old steps.size], old steps)
  claim every step in steps[old steps.size..] { start.now <= step.tick < start.dies }
  claim every piece in result { start.now <= piece.now and piece.dies <= start.dies }
  claim is_one_line(steps[old steps.size..], start)
  claim every step in steps[old steps.size..] { stays_outside(step.path, obstacles) }
  claim every piece in result {
    steps.size > old steps.size and ends_with(steps[steps.size - 1], piece)
  }

  // With nothing in its way, a spark has a step for every tick of its life, unless it splits.
  claim if result.is_empty() and is_open_space(obstacles) {
    steps.size - old steps.size == max(start.dies - start.now, 0)
  }

  var spark = start, rng = random.new(start.seed)
  can_split = start.generation < last_generation
  fuse = if can_split and rng.chance(start.split) { 0.15 + 0.5 * rng.float() } else { 1.0 }
  tumbling = tau * (8.0 + 40.0 * rng.float()) * tick_seconds
  while spark.now < spark.dies {
    invariant start.now <= spark.now and spark.dies <= start.dies
    invariant every step in steps[old steps.size..] { start.now <= step.tick < start.dies }
    invariant if is_open_space(obstacles) { spark.dies == start.dies }
    invariant if steps.size == old steps.size {
      identical(spark, start)
    } else {
      ends_with(steps[steps.size - 1], spark)
    }

    before = spark
    is_struck_hard = match advance(edit spark, air, obstacles, edit rng) {
      :no_impact => false
      :impact(speed) => speed >= hard_impact
      :smothered => break
    }

    age = F64(before.now - start.now)
    splits = age >= fuse * F64(start.dies - start.now)
      or (can_split and is_struck_hard and rng.chance(start.split))
    glint = if splits { burst_flash } else { 1.0 + start.flicker * (tumbling * age).sin() }
    steps.push(Step {
      tick: before.now,
      path: Segment { from: before.position, to: spark.position },
      heat: before.heat,
      power: before.power,
      glint,
      seed: rng.next(),
    })

    if splits { return pieces_of(spark, edit rng) }
  }

  []
}

// The pieces share the flared spark's power. Being smaller, they fall slower and go out sooner.
fn pieces_of(spark: Spark, edit rng: random.Rng) -> List<Spark> {
  require spark.now <= spark.dies

  claim every piece in result { piece.now == spark.now and piece.dies <= spark.dies }
  claim every piece in result {
    identical(piece.position, spark.position) and piece.heat <= spark.heat
  }

  count = 3 + rng.below(3)
  kick = 1.0 + 0.4 * spark.velocity.length()
  var pieces = List<Spark>()
  for _ in 0..count {
    pieces.push(Spark {
      ..spark,
      dies: spark.now + (spark.dies - spark.now) / (2 + rng.below(5)),
      velocity: spark.velocity + space.random_direction(edit rng) * kick,
      power: spark.power * flare / F64(count),
      fall_speed: spark.fall_speed * 0.7,
      generation: spark.generation + 1,
      seed: rng.next(),
    })
  }

  pieces
}
