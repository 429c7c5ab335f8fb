// Follows a spark, and the pieces that it splits into, until they have all gone out. Nothing here
// knows of the camera or the shutter.
part proofs/flight

import math { tau }
import random
import ./air { Air }
import ./obstacles { Obstacles }
import ./shapes { Contact, Segment }
import ./shutter { tick_seconds }
import ./sources { Share, Spark }
import ./space { Vec }

// What a spark does during one tick.
pub data Step {
  tick: Int,
  path: Segment,
  heat: F64,
  power: F64,
  glint: F64,  // how many times brighter than usual it is, as it tumbles or bursts
  seed: u64,
}

const gravity = 9.81
const skin = 1e-4  // A spark stops this far short of a solid, so that rounding can't put it inside.
const least_gap = 1e-8  // One that only grazes a solid stops sooner, this far from its surface.
const grip = 0.3  // the friction between a spark and a solid
const hard_impact = 2.0  // A spark that strikes at this speed may shatter.
const last_generation = 2  // Pieces of pieces don't split again.
const burst_flash = 80.0  // A spark is this much brighter in the tick in which it splits.
const flare = 3.0  // Its pieces give this much more light than it did, from their fresh surfaces.

pub fn follow(spark: Spark, air: Air, obstacles: Obstacles) -> List<Step> {
  claim every step in result { spark.now <= step.tick < spark.dies }

  // A trail has no gaps, and never gets hotter, even where it bounces or splits.
  claim is_one_trail(result, spark)
  claim every step in result { step.heat <= spark.heat }

  // No step goes past the first contact that's found on its way.
  claim every step in result { stays_outside(step.path, obstacles) }

  var steps = List<Step>(), waiting: List<Spark> = [spark]
  while waiting.pop() is some(next) {
    invariant every piece in waiting { spark.now <= piece.now and piece.dies <= spark.dies }
    invariant every piece in waiting {
      piece.heat <= spark.heat
        and (identical(piece, spark) or any step in steps { ends_with(step, piece) })
    }

    waiting.append(fly(next, air, obstacles, edit steps))
  }

  steps
}

spec fn is_one_trail(steps: [Step], spark: Spark) -> Bool {
  every step in steps {
    starts_with(step, spark) or any earlier in steps { continues(step, earlier) }
  }
}

spec fn continues(step: Step, earlier: Step) -> Bool {
  step.tick == earlier.tick + 1
    and identical(step.path.from, earlier.path.to)
    and step.heat <= earlier.heat
}

spec fn starts_with(step: Step, spark: Spark) -> Bool {
  step.tick == spark.now and identical(step.path.from, spark.position) and step.heat == spark.heat
}

spec fn stays_outside(path: Segment, obstacles: Obstacles) -> Bool {
  opaque
  obstacles.first_contact(path) is none or any aimed: Segment {
    obstacles.first_contact(aimed) is some(contact)
      and identical(path.from, aimed.from)
      and any fraction: F64 {
        identical(path.to, aimed.at(fraction)) and is_short_of(fraction, contact)
      }
  }
}

spec fn is_short_of(fraction: F64, contact: Contact) -> Bool {
  fraction == 0.0 or 0.0 <= fraction <= contact.fraction
}

// Adds one spark's steps, and returns the pieces that it splits into, if any.
fn fly(start: Spark, air: Air, obstacles: Obstacles, edit steps: List<Step>) -> List<Spark> {
  claim steps.size >= old steps.size and identical(steps[..old steps.size], old steps)
  claim every step in steps[old steps.size..] { start.now <= step.tick < start.dies }
  claim every piece in result { start.now <= piece.now and piece.dies <= start.dies }
  claim is_one_line(steps[old steps.size..], start)
  claim every step in steps[old steps.size..] { stays_outside(step.path, obstacles) }
  claim every piece in result {
    steps.size > old steps.size and ends_with(steps[steps.size - 1], piece)
  }

  var spark = start, rng = random.new(start.seed)
  can_split = start.generation < last_generation
  fuse = if can_split and rng.chance(start.split) { 0.15 + 0.5 * rng.float() } else { 1.0 }
  tumbling = tau * (8.0 + 40.0 * rng.float()) * tick_seconds
  while spark.now < spark.dies {
    invariant start.now <= spark.now and spark.dies <= start.dies
    invariant every step in steps[old steps.size..] { start.now <= step.tick < start.dies }
    invariant if steps.size == old steps.size {
      identical(spark, start)
    } else {
      ends_with(steps[steps.size - 1], spark)
    }

    before = spark
    impact = advance(edit spark, air, obstacles, edit rng) else break
    age = F64(before.now - start.now)
    splits = age >= fuse * F64(start.dies - start.now)
      or (can_split and impact >= hard_impact and rng.chance(start.split))
    glint = if splits { burst_flash } else { 1.0 + start.flicker * (tumbling * age).sin() }
    steps.push(Step {
      tick: before.now,
      path: Segment { from: before.position, to: spark.position },
      heat: before.heat,
      power: before.power,
      glint,
      seed: rng.next(),
    })

    if splits { return pieces_of(spark, edit rng) }
  }

  []
}

// Moves the spark on by one tick. Returns the speed at which it struck a solid, which is 0 if it
// didn't, or none if it's inside one, and so is smothered.
fn advance(edit spark: Spark, air: Air, obstacles: Obstacles, edit rng: random.Rng) -> F64? {
  require spark.now < spark.dies

  claim spark.now == old spark.now + 1 and spark.now <= spark.dies <= old spark.dies
  claim spark.heat <= old spark.heat
  claim result is none
    or stays_outside(Segment { from: old spark.position, to: spark.position }, obstacles)

  // Drag draws the spark toward the velocity that it would settle at, falling through this air.
  settled =
    air.velocity(spark.position, F64(spark.now) * tick_seconds) - space.up * spark.fall_speed
  spark.velocity =
    settled + (spark.velocity - settled) * (-gravity * tick_seconds / spark.fall_speed).exp()
  spark.heat = cooled(spark.heat, spark.dies - spark.now)
  spark.now += 1

  path = Segment { from: spark.position, to: spark.position + spark.velocity * tick_seconds }
  contact = obstacles.first_contact(path) else {
    spark.position = path.to
    return 0.0
  }

  if contact.normal == space.zero { return none }
  spark.position = path.at(stopping_fraction(path, contact))
  rebound(edit spark, contact, edit rng)
}

fn stopping_fraction(path: Segment, contact: Contact) -> F64 {
  claim is_short_of(result, contact)

  step = path.to - path.from
  short = max(skin / step.length(), least_gap / step.dot(contact.normal).abs())
  if 0.0 < short < contact.fraction { contact.fraction - short } else { 0.0 }
}

// A spark loses its heat evenly over the ticks that it has left.
fn cooled(heat: Share, ticks_left: Int) -> Share {
  require ticks_left >= 1

  claim result <= heat

  heat * (1.0 - 1.0 / F64(ticks_left))
}

// Returns the speed of the impact. Surfaces are a little rough, and each touch costs the spark a
// twentieth of its remaining life, so one that comes to rest soon goes out.
fn rebound(edit spark: Spark, contact: Contact, edit rng: random.Rng) -> F64 {
  impact = -spark.velocity.dot(contact.normal)
  sliding = spark.velocity + contact.normal * impact
  slide = sliding.normalize_or_zero() * max(sliding.length() - grip * impact, 0.0)
  leaving = slide + scattered(contact.normal, edit rng) * impact * spark.bounce
  excess = leaving.length() / spark.velocity.length()
  spark.velocity = if excess > 1.0 { leaving / excess } else { leaving }
  spark.dies -= (spark.dies - spark.now) / 20
  impact
}

fn scattered(normal: Vec, edit rng: random.Rng) -> Vec {
  (normal + space.random_direction(edit rng) * 0.4).normalize_or_zero()
}

// The pieces share the flared spark's power. Being smaller, they fall slower and go out sooner.
fn pieces_of(spark: Spark, edit rng: random.Rng) -> List<Spark> {
  require spark.now <= spark.dies

  claim every piece in result { piece.now == spark.now and piece.dies <= spark.dies }
  claim every piece in result {
    identical(piece.position, spark.position) and piece.heat <= spark.heat
  }

  count = 3 + rng.below(3)
  kick = 1.0 + 0.4 * spark.velocity.length()
  var pieces = List<Spark>()
  for _ in 0..count {
    pieces.push(Spark {
      ..spark,
      dies: spark.now + (spark.dies - spark.now) / (2 + rng.below(5)),
      velocity: spark.velocity + space.random_direction(edit rng) * kick,
      power: spark.power * flare / F64(count),
      fall_speed: spark.fall_speed * 0.7,
      generation: spark.generation + 1,
      seed: rng.next(),
    })
  }

  pieces
}
