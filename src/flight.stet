// Follows a spark, and the pieces that it splits into, until they have all gone out. Nothing here
// knows of the camera or the shutter.
part proofs/flight

import math { tau }
import random
import ./air { Air }
import ./friction
import ./obstacles { Obstacles }
import ./ranges { Share }
import ./shapes { Contact, Segment }
import ./shutter { tick_seconds }
import ./sources { Spark }
import ./space { Vec }
import ./surface

// What a spark does during one tick.
pub data Step {
  tick: Int,
  path: Segment,
  heat: F64,
  power: F64,
  glint: F64,  // how many times brighter than usual it is, as it tumbles or bursts
  seed: u64,
}

// How a spark meets a surface.
type Touch =
  | presses  // It's held against it, and slides on.
  | lands    // It strikes it with no bounce to speak of, and slides on.
  | bounces

const gravity = 9.81
const skin = 1e-4  // A spark stops this far short of a solid, so that rounding can't put it inside.
const graze_gap = 1e-8  // One that only grazes a solid stops sooner, this far from its surface.
const least_impact = 0.05  // Bounces have died away at this speed, about that of a fall of `skin`.
const most_contacts = 16  // A spark that meets more surfaces than this in one tick is wedged.
const hard_impact = 2.0  // A spark that strikes at this speed may shatter.
const last_generation = 2  // Pieces of pieces don't split again.
const burst_flash = 80.0  // A spark is this much brighter in the tick in which it splits.
const flare = 3.0  // Its pieces give this much more light than it did, from their fresh surfaces.

pub fn follow(spark: Spark, air: Air, obstacles: Obstacles) -> List<Step> {
  claim every step in result { spark.now <= step.tick < spark.dies }

  // A trail has no gaps, and never gets hotter, even where it bounces or splits.
  claim is_one_trail(result, as_it_starts(spark, obstacles))
  claim every step in result { step.heat <= spark.heat }

  // No step goes past the first contact that's found on its way.
  claim every step in result { stays_outside(step.path, obstacles) }

  start = as_it_starts(spark, obstacles)
  var steps = List<Step>(), waiting: List<Spark> = [start]
  while waiting.pop() is some(next) {
    invariant every piece in waiting { spark.now <= piece.now and piece.dies <= spark.dies }
    invariant every piece in waiting {
      piece.heat <= spark.heat
        and (identical(piece, start) or any step in steps { ends_with(step, piece) })
    }

    waiting.append(fly(next, air, obstacles, edit steps))
  }

  steps
}

fn as_it_starts(spark: Spark, obstacles: Obstacles) -> Spark {
  claim identical(result, Spark { ..spark, position: result.position })

  Spark { ..spark, position: surface.spark_start(spark.position, spark.head_start, obstacles) }
}

spec fn is_one_trail(steps: [Step], spark: Spark) -> Bool {
  every step in steps {
    starts_with(step, spark) or any earlier in steps { continues(step, earlier) }
  }
}

spec fn continues(step: Step, earlier: Step) -> Bool {
  step.tick == earlier.tick + 1
    and identical(step.path.from, earlier.path.to)
    and step.heat <= earlier.heat
}

spec fn starts_with(step: Step, spark: Spark) -> Bool {
  step.tick == spark.now and identical(step.path.from, spark.position) and step.heat == spark.heat
}

spec fn stays_outside(path: Segment, obstacles: Obstacles) -> Bool {
  opaque
  obstacles.first_contact(path) is none or any aimed: Segment {
    obstacles.first_contact(aimed) is some(contact)
      and identical(path.from, aimed.from)
      and any fraction: F64 {
        identical(path.to, aimed.at(fraction)) and is_short_of(fraction, contact)
      }
  }
}

spec fn is_short_of(fraction: F64, contact: Contact) -> Bool {
  fraction == 0.0 or 0.0 <= fraction <= contact.fraction
}

// Adds one spark's steps, and returns the pieces that it splits into, if any.
fn fly(start: Spark, air: Air, obstacles: Obstacles, edit steps: List<Step>) -> List<Spark> {
  claim steps.size >= old steps.size and identical(steps[..old steps.size], old steps)
  claim every step in steps[old steps.size..] { start.now <= step.tick < start.dies }
  claim every piece in result { start.now <= piece.now and piece.dies <= start.dies }
  claim is_one_line(steps[old steps.size..], start)
  claim every step in steps[old steps.size..] { stays_outside(step.path, obstacles) }
  claim every piece in result {
    steps.size > old steps.size and ends_with(steps[steps.size - 1], piece)
  }

  // With nothing in its way, a spark has a step for every tick of its life, unless it splits.
  claim if result.is_empty() and is_open_space(obstacles) {
    steps.size - old steps.size == max(start.dies - start.now, 0)
  }

  var spark = start, rng = random.new(start.seed)
  can_split = start.generation < last_generation
  fuse = if can_split and rng.chance(start.split) { 0.15 + 0.5 * rng.float() } else { 1.0 }
  tumbling = tau * (8.0 + 40.0 * rng.float()) * tick_seconds
  while spark.now < spark.dies {
    invariant start.now <= spark.now and spark.dies <= start.dies
    invariant every step in steps[old steps.size..] { start.now <= step.tick < start.dies }
    invariant if is_open_space(obstacles) { spark.dies == start.dies }
    invariant if steps.size == old steps.size {
      identical(spark, start)
    } else {
      ends_with(steps[steps.size - 1], spark)
    }

    before = spark
    impact = advance(edit spark, air, obstacles, edit rng) else break
    age = F64(before.now - start.now)
    splits = age >= fuse * F64(start.dies - start.now)
      or (can_split and impact >= hard_impact and rng.chance(start.split))
    glint = if splits { burst_flash } else { 1.0 + start.flicker * (tumbling * age).sin() }
    steps.push(Step {
      tick: before.now,
      path: Segment { from: before.position, to: spark.position },
      heat: before.heat,
      power: before.power,
      glint,
      seed: rng.next(),
    })

    if splits { return pieces_of(spark, edit rng) }
  }

  []
}

// Moves the spark on by one tick. Returns the speed at which it struck a solid, which is 0 if it
// didn't, or none if it's inside one, and so is smothered.
fn advance(edit spark: Spark, air: Air, obstacles: Obstacles, edit rng: random.Rng) -> F64? {
  require spark.now < spark.dies

  claim spark.now == old spark.now + 1 and spark.now <= spark.dies <= old spark.dies
  claim spark.heat <= old spark.heat
  claim result is none
    or stays_outside(Segment { from: old spark.position, to: spark.position }, obstacles)

  // Only striking a solid or resting on one shortens its life, which sets how fast it cools.
  claim if result == 0.0 and not spark.has_just_bounced and spark.velocity != space.zero {
    spark.dies == old spark.dies
  }

  claim if is_open_space(obstacles) { result is not none and spark.dies == old spark.dies }
  claim spark.heat == cooled(old spark.heat, old spark.dies - old spark.now)

  // Drag draws the spark toward the velocity that it would settle at, falling through this air.
  earlier = spark.velocity
  settled =
    air.velocity(spark.position, F64(spark.now) * tick_seconds) - space.up * spark.fall_speed
  spark.velocity =
    settled + (earlier - settled) * (-gravity * tick_seconds / spark.fall_speed).exp()
  spark.heat = cooled(spark.heat, spark.dies - spark.now)
  spark.now += 1
  travel(edit spark, earlier, obstacles, edit rng)
}

// Moves the spark at its new velocity, and returns what `advance` does. Each surface that it slides
// on turns its path, which is then tried again from the start, so a step is always one clear line.
fn travel(edit spark: Spark, earlier: Vec, obstacles: Obstacles, edit rng: random.Rng) -> F64? {
  require spark.now <= spark.dies

  unhindered = spark.velocity
  is_rattling = replace(edit spark.has_just_bounced, false)
  var path = Segment { from: spark.position, to: spark.position + unhindered * tick_seconds }
  var normals = List<Vec>(), lift = space.zero, impact = 0.0
  loop {
    search = obstacles.search(path)
    contact = search.first else {
      if not (search.came_near and obstacles.holds(path.to)) { break }

      // Rounding hid a contact at the very end, and the next tick would smother the spark.
      path.to = surface.free_point_beside(path.to, obstacles) else path.from
      continue
    }

    if contact.normal == space.zero { return none }
    fraction = stopping_fraction(path, contact)
    touch = touch_of(spark, earlier, unhindered - earlier, contact.normal)
    is_wedged = normals.size == most_contacts
    if is_wedged or touch is :bounces {
      // A bounce cuts the step short. In a crevice, where there's one in every tick, a whole tick's
      // push would keep the spark rattling on the spot.
      if is_rattling { spark.velocity = earlier.mix(spark.velocity, fraction) }
      if is_wedged { spark.velocity = space.zero }
      spark.position = path.at(fraction)
      spark.has_just_bounced = true
      return rebound(edit spark, contact, edit rng)
    }

    if touch is :lands { impact = max(impact, -spark.velocity.dot(contact.normal)) }
    normals.push(contact.normal)
    spark.velocity = friction.slid(unhindered, normals)
    lift += contact.normal * graze_gap  // Without this, rounding could turn the path back in.
    path.to = path.at(fraction) + spark.velocity * tick_seconds * (1.0 - fraction) + lift
  }

  spark.position = path.to

  // A spark that only pauses, as it turns on a slope, isn't at rest.
  is_at_rest = not normals.is_empty() and earlier == space.zero and spark.velocity == space.zero
  if impact > 0.0 or is_at_rest { shorten_life(edit spark) }
  impact
}

// `push` is what gravity and the air have added to the velocity in this tick. A speed counts only
// if it's more than that, or else a gale would make every tick of a slide an impact.
fn touch_of(spark: Spark, earlier: Vec, push: Vec, normal: Vec) -> Touch {
  gentle = least_impact + push.dot(normal).abs()
  arrival = -earlier.dot(normal)
  if arrival <= gentle or spark.velocity.dot(normal) >= 0.0 { return :presses }
  if arrival * spark.bounce <= gentle { :lands } else { :bounces }
}

fn stopping_fraction(path: Segment, contact: Contact) -> F64 {
  claim is_short_of(result, contact)

  step = path.to - path.from
  short = max(skin / step.length(), graze_gap / step.dot(contact.normal).abs())
  if 0.0 < short < contact.fraction { contact.fraction - short } else { 0.0 }
}

// A spark loses its heat evenly over the ticks that it has left.
fn cooled(heat: Share, ticks_left: Int) -> Share {
  require ticks_left >= 1

  claim result <= heat

  heat * (1.0 - 1.0 / F64(ticks_left))
}

// Returns the speed of the impact. Surfaces are a little rough.
fn rebound(edit spark: Spark, contact: Contact, edit rng: random.Rng) -> F64 {
  impact = -spark.velocity.dot(contact.normal)
  slide = friction.braked(spark.velocity + contact.normal * impact, impact)
  leaving = slide + roughened(contact.normal, edit rng) * impact * spark.bounce
  excess = leaving.length() / spark.velocity.length()
  spark.velocity = if excess > 1.0 { leaving / excess } else { leaving }
  shorten_life(edit spark)
  impact
}

// Each impact costs a spark a twentieth of its remaining life, and so does each tick at rest.
fn shorten_life(edit spark: Spark) { spark.dies -= (spark.dies - spark.now) / 20 }

fn roughened(normal: Vec, edit rng: random.Rng) -> Vec {
  (normal + space.random_direction(edit rng) * 0.4).normalize_or_zero()
}

// The pieces share the flared spark's power. Being smaller, they fall slower and go out sooner.
fn pieces_of(spark: Spark, edit rng: random.Rng) -> List<Spark> {
  require spark.now <= spark.dies

  claim every piece in result { piece.now == spark.now and piece.dies <= spark.dies }
  claim every piece in result {
    identical(piece.position, spark.position) and piece.heat <= spark.heat
  }

  count = 3 + rng.below(3)
  kick = 1.0 + 0.4 * spark.velocity.length()
  var pieces = List<Spark>()
  for _ in 0..count {
    pieces.push(Spark {
      ..spark,
      dies: spark.now + (spark.dies - spark.now) / (2 + rng.below(5)),
      velocity: spark.velocity + space.random_direction(edit rng) * kick,
      power: spark.power * flare / F64(count),
      fall_speed: spark.fall_speed * 0.7,
      generation: spark.generation + 1,
      seed: rng.next(),
    })
  }

  pieces
}
