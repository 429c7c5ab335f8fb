// Moves a spark on by one tick: through the air, and against the solids that it meets.
part proofs/travel

import random
import ./air { Air }
import ./friction
import ./obstacles { Obstacles }
import ./ranges { Share }
import ./shapes { Contact, Segment }
import ./shutter { tick_seconds }
import ./sources { Spark }
import ./space { Vec }
import ./surface

// What came of a tick.
pub type Outcome =
  | no_impact           // The spark flew, slid or lay at rest.
  | impact(speed: F64)  // It struck a solid, and bounced, landed or was wedged.
  | smothered           // It's inside a solid.

// How a spark meets a surface.
type Touch =
  | presses  // It's held against it, and slides on.
  | lands    // It strikes it with no bounce to speak of, and slides on.
  | bounces
  | wedges  // It has met too many to find a way between them.
  | is_inside

// The line that a spark is trying in this tick. Each surface that it slides on turns the line,
// which is then tried again from the start, so a step is always one clear line.
data Course {
  path: Segment,
  earlier: Vec,              // its velocity before this tick
  unhindered: Vec,           // its velocity once gravity and the air have pushed it
  velocity: Vec,             // what the surfaces so far have left of that
  normals: List<Vec> = [],   // of those surfaces
  lift: Vec = space.zero,    // keeps rounding from turning the path back into them
  landing_speed: F64 = 0.0,  // of its hardest landing on them
}

const gravity = 9.81
const skin = 1e-4  // A spark stops this far short of a solid, so that rounding can't put it inside.
const graze_gap = 1e-8  // One that only grazes a solid stops sooner, this far from its surface.
const least_impact = 0.05  // Bounces have died away at this speed, about that of a fall of `skin`.
const most_contacts = 16  // A spark that meets more surfaces than this in one tick is wedged.

// Moves the spark on by one tick.
pub fn advance(edit spark: Spark, air: Air, obstacles: Obstacles, edit rng: random.Rng) -> Outcome {
  require spark.now < spark.dies

  claim spark.now == old spark.now + 1 and spark.now <= spark.dies <= old spark.dies
  claim spark.heat <= old spark.heat
  claim result is :smothered
    or stays_outside(Segment { from: old spark.position, to: spark.position }, obstacles)

  // Only striking a solid or resting on one shortens its life, which sets how fast it cools.
  claim if result is :no_impact and spark.velocity != space.zero { spark.dies == old spark.dies }

  claim if is_open_space(obstacles) { result is not :smothered and spark.dies == old spark.dies }
  claim spark.heat == cooled(old spark.heat, old spark.dies - old spark.now)

  // Drag draws the spark toward the velocity that it would settle at, falling through this air.
  earlier = spark.velocity
  settled =
    air.velocity(spark.position, F64(spark.now) * tick_seconds) - space.up * spark.fall_speed
  spark.velocity =
    settled + (earlier - settled) * (-gravity * tick_seconds / spark.fall_speed).exp()
  spark.heat = cooled(spark.heat, spark.dies - spark.now)
  spark.now += 1
  travel(edit spark, earlier, obstacles, edit rng)
}

// Moves the spark at its new velocity, as far as the solids let it.
fn travel(edit spark: Spark, earlier: Vec, obstacles: Obstacles, edit rng: random.Rng) -> Outcome {
  require spark.now <= spark.dies

  var path = Segment { from: spark.position, to: spark.position + spark.velocity * tick_seconds }
  var contact = next_contact(edit path, obstacles) else return fly_clear(edit spark, path)
  var course = Course { path, earlier, unhindered: spark.velocity, velocity: spark.velocity }
  loop {
    match course.touch(contact, spark.bounce) {
      :presses => course.slide_on(contact)
      :lands => course.land_on(contact)
      :bounces => {
        velocity = course.striking_velocity(contact, is_rattling: spark.has_just_bounced)
        return strike(edit spark, velocity, course.path, contact, edit rng)
      }
      :wedges => return strike(edit spark, space.zero, course.path, contact, edit rng)
      :is_inside => return :smothered
    }

    contact = next_contact(edit course.path, obstacles) else return end_slide(edit spark, course)
  }
}

// Returns the path's first contact. Rounding can hide one at the very end, and the next tick would
// then smother the spark, so such an end is first moved clear.
fn next_contact(edit path: Segment, obstacles: Obstacles) -> Contact? {
  claim identical(path.from, old path.from) and identical(result, obstacles.first_contact(path))

  loop {
    search = obstacles.search(path)
    if search.first is some(contact) { return contact }
    if not (search.came_near and obstacles.holds(path.to)) { return none }
    path.to = surface.free_point_beside(path.to, obstacles) else path.from
  }
}

fn Course.touch(self, contact: Contact, bounce: F64) -> Touch {
  if contact.normal == space.zero { return :is_inside }
  if @normals.size == most_contacts { return :wedges }

  // A speed counts only if it's more than this tick's push, or else a gale would make every tick of
  // a slide an impact.
  gentle = least_impact + (@unhindered - @earlier).dot(contact.normal).abs()
  arrival = -@earlier.dot(contact.normal)
  if arrival <= gentle or @velocity.dot(contact.normal) >= 0.0 { return :presses }
  if arrival * bounce <= gentle { :lands } else { :bounces }
}

// Turns the rest of the path along this surface, and along those that were met before.
fn Course.slide_on(edit self, contact: Contact) {
  fraction = stopping_fraction(@path, contact)
  @normals.push(contact.normal)
  @velocity = friction.slid(@unhindered, @normals)
  @lift += contact.normal * graze_gap
  @path.to = @path.at(fraction) + @velocity * tick_seconds * (1.0 - fraction) + @lift
}

fn Course.land_on(edit self, contact: Contact) {
  @landing_speed = max(@landing_speed, -@velocity.dot(contact.normal))
  @slide_on(contact)
}

// A bounce cuts the step short. In a crevice, where there's one in every tick, a whole tick's push
// would keep the spark rattling on the spot, so it gets only the push of the part that it flew.
fn Course.striking_velocity(self, contact: Contact, is_rattling: Bool) -> Vec {
  if is_rattling { @earlier.mix(@velocity, stopping_fraction(@path, contact)) } else { @velocity }
}

// A spark that only pauses, as it turns on a slope, isn't at rest.
fn Course.is_at_rest(self) -> Bool { @earlier == space.zero and @velocity == space.zero }

// Ends a tick in which the spark meets nothing.
fn fly_clear(edit spark: Spark, path: Segment) -> Outcome {
  spark.position = path.to
  spark.has_just_bounced = false
  :no_impact
}

// Ends the tick just short of a contact, which the spark strikes at this velocity.
fn strike(
  edit spark: Spark,
  velocity: Vec,
  path: Segment,
  contact: Contact,
  edit rng: random.Rng,
) -> Outcome {
  spark.position = path.at(stopping_fraction(path, contact))
  spark.velocity = velocity
  spark.has_just_bounced = true
  :impact(rebound(edit spark, contact, edit rng))
}

// Ends a tick in which the surfaces have turned the spark onto a clear course.
fn end_slide(edit spark: Spark, course: Course) -> Outcome {
  spark.position = course.path.to
  spark.velocity = course.velocity
  spark.has_just_bounced = false
  has_landed = course.landing_speed > 0.0
  if has_landed or course.is_at_rest() { shorten_life(edit spark) }
  if has_landed { :impact(course.landing_speed) } else { :no_impact }
}

fn stopping_fraction(path: Segment, contact: Contact) -> F64 {
  claim is_short_of(result, contact)

  step = path.to - path.from
  short = max(skin / step.length(), graze_gap / step.dot(contact.normal).abs())
  if 0.0 < short < contact.fraction { contact.fraction - short } else { 0.0 }
}

// A spark loses its heat evenly over the ticks that it has left.
fn cooled(heat: Share, ticks_left: Int) -> Share {
  require ticks_left >= 1

  claim result <= heat

  heat * (1.0 - 1.0 / F64(ticks_left))
}

// Returns the speed of the impact. Surfaces are a little rough.
fn rebound(edit spark: Spark, contact: Contact, edit rng: random.Rng) -> F64 {
  impact = -spark.velocity.dot(contact.normal)
  slide = friction.braked(spark.velocity + contact.normal * impact, impact)
  leaving = slide + roughened(contact.normal, edit rng) * impact * spark.bounce
  excess = leaving.length() / spark.velocity.length()
  spark.velocity = if excess > 1.0 { leaving / excess } else { leaving }
  shorten_life(edit spark)
  impact
}

// Each impact costs a spark a twentieth of its remaining life, and so does each tick at rest.
fn shorten_life(edit spark: Spark) { spark.dies -= (spark.dies - spark.now) / 20 }

fn roughened(normal: Vec, edit rng: random.Rng) -> Vec {
  (normal + space.random_direction(edit rng) * 0.4).normalize_or_zero()
}
