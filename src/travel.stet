// Moves a spark on by one tick: through the air, and against the solids that it meets.
part proofs/travel

import random
import ./air { Air }
import ./friction
import ./obstacles { Obstacles }
import ./ranges { Share }
import ./shapes { Contact, Segment }
import ./shutter { tick_seconds }
import ./sources { Spark }
import ./space { Vec }
import ./surface

// How a spark meets a surface.
type Touch =
  | presses  // It's held against it, and slides on.
  | lands    // It strikes it with no bounce to speak of, and slides on.
  | bounces

const gravity = 9.81
const skin = 1e-4  // A spark stops this far short of a solid, so that rounding can't put it inside.
const graze_gap = 1e-8  // One that only grazes a solid stops sooner, this far from its surface.
const least_impact = 0.05  // Bounces have died away at this speed, about that of a fall of `skin`.
const most_contacts = 16  // A spark that meets more surfaces than this in one tick is wedged.

// Moves the spark on by one tick. Returns the speed at which it struck a solid, which is 0 if it
// didn't, or none if it's inside one, and so is smothered.
pub fn advance(edit spark: Spark, air: Air, obstacles: Obstacles, edit rng: random.Rng) -> F64? {
  require spark.now < spark.dies

  claim spark.now == old spark.now + 1 and spark.now <= spark.dies <= old spark.dies
  claim spark.heat <= old spark.heat
  claim result is none
    or stays_outside(Segment { from: old spark.position, to: spark.position }, obstacles)

  // Only striking a solid or resting on one shortens its life, which sets how fast it cools.
  claim if result == 0.0 and not spark.has_just_bounced and spark.velocity != space.zero {
    spark.dies == old spark.dies
  }

  claim if is_open_space(obstacles) { result is not none and spark.dies == old spark.dies }
  claim spark.heat == cooled(old spark.heat, old spark.dies - old spark.now)

  // Drag draws the spark toward the velocity that it would settle at, falling through this air.
  earlier = spark.velocity
  settled =
    air.velocity(spark.position, F64(spark.now) * tick_seconds) - space.up * spark.fall_speed
  spark.velocity =
    settled + (earlier - settled) * (-gravity * tick_seconds / spark.fall_speed).exp()
  spark.heat = cooled(spark.heat, spark.dies - spark.now)
  spark.now += 1
  travel(edit spark, earlier, obstacles, edit rng)
}

// Moves the spark at its new velocity, and returns what `advance` does. Each surface that it slides
// on turns its path, which is then tried again from the start, so a step is always one clear line.
fn travel(edit spark: Spark, earlier: Vec, obstacles: Obstacles, edit rng: random.Rng) -> F64? {
  require spark.now <= spark.dies

  unhindered = spark.velocity
  is_rattling = replace(edit spark.has_just_bounced, false)
  var path = Segment { from: spark.position, to: spark.position + unhindered * tick_seconds }
  var normals = List<Vec>(), lift = space.zero, impact = 0.0
  loop {
    search = obstacles.search(path)
    contact = search.first else {
      if not (search.came_near and obstacles.holds(path.to)) { break }

      // Rounding hid a contact at the very end, and the next tick would smother the spark.
      path.to = surface.free_point_beside(path.to, obstacles) else path.from
      continue
    }

    if contact.normal == space.zero { return none }
    fraction = stopping_fraction(path, contact)
    touch = touch_of(spark, earlier, unhindered - earlier, contact.normal)
    is_wedged = normals.size == most_contacts
    if is_wedged or touch is :bounces {
      // A bounce cuts the step short. In a crevice, where there's one in every tick, a whole tick's
      // push would keep the spark rattling on the spot.
      if is_rattling { spark.velocity = earlier.mix(spark.velocity, fraction) }
      if is_wedged { spark.velocity = space.zero }
      spark.position = path.at(fraction)
      spark.has_just_bounced = true
      return rebound(edit spark, contact, edit rng)
    }

    if touch is :lands { impact = max(impact, -spark.velocity.dot(contact.normal)) }
    normals.push(contact.normal)
    spark.velocity = friction.slid(unhindered, normals)
    lift += contact.normal * graze_gap  // Without this, rounding could turn the path back in.
    path.to = path.at(fraction) + spark.velocity * tick_seconds * (1.0 - fraction) + lift
  }

  spark.position = path.to

  // A spark that only pauses, as it turns on a slope, isn't at rest.
  is_at_rest = not normals.is_empty() and earlier == space.zero and spark.velocity == space.zero
  if impact > 0.0 or is_at_rest { shorten_life(edit spark) }
  impact
}

// `push` is what gravity and the air have added to the velocity in this tick. A speed counts only
// if it's more than that, or else a gale would make every tick of a slide an impact.
fn touch_of(spark: Spark, earlier: Vec, push: Vec, normal: Vec) -> Touch {
  gentle = least_impact + push.dot(normal).abs()
  arrival = -earlier.dot(normal)
  if arrival <= gentle or spark.velocity.dot(normal) >= 0.0 { return :presses }
  if arrival * spark.bounce <= gentle { :lands } else { :bounces }
}

fn stopping_fraction(path: Segment, contact: Contact) -> F64 {
  claim is_short_of(result, contact)

  step = path.to - path.from
  short = max(skin / step.length(), graze_gap / step.dot(contact.normal).abs())
  if 0.0 < short < contact.fraction { contact.fraction - short } else { 0.0 }
}

// A spark loses its heat evenly over the ticks that it has left.
fn cooled(heat: Share, ticks_left: Int) -> Share {
  require ticks_left >= 1

  claim result <= heat

  heat * (1.0 - 1.0 / F64(ticks_left))
}

// Returns the speed of the impact. Surfaces are a little rough.
fn rebound(edit spark: Spark, contact: Contact, edit rng: random.Rng) -> F64 {
  impact = -spark.velocity.dot(contact.normal)
  slide = friction.braked(spark.velocity + contact.normal * impact, impact)
  leaving = slide + roughened(contact.normal, edit rng) * impact * spark.bounce
  excess = leaving.length() / spark.velocity.length()
  spark.velocity = if excess > 1.0 { leaving / excess } else { leaving }
  shorten_life(edit spark)
  impact
}

// Each impact costs a spark a twentieth of its remaining life, and so does each tick at rest.
fn shorten_life(edit spark: Spark) { spark.dies -= (spark.dies - spark.now) / 20 }

fn roughened(normal: Vec, edit rng: random.Rng) -> Vec {
  (normal + space.random_direction(edit rng) * 0.4).normalize_or_zero()
}
