// Sparks that slide along solids, and come to rest on them.
import random
import ./air { Air, Wind }
import ./embers { ember, ground, groove, skimming, slab, still_air, velocity_of }
import ./flight { Step, follow }
import ./geometry { any_heading, any_scale }
import ./obstacles { Obstacles }
import ./ranges { Share }
import ./shapes { Cone, Shape }
import ./solids { Bar, Solid }
import ./sources { Spark }
import ./space { Frame, Point, Vec, vec, vec_of }
import ./travel { advance }

// Whether this step of an ember's is as hot as it would be if the ember had touched nothing.
fn has_usual_heat(step: Step) -> Bool {
  step.heat.is_near(F64(ember.dies - step.tick) / 1000.0, 1e-9)
}

// Returns where a block on an endless slope is after each millisecond, until it has all but
// stopped. This is the textbook's equation of motion, in steps of 10 microseconds.
fn plain_slide(spark: Spark, normal: Vec, wind: Vec) -> List<Vec> {
  var places = List<Vec>(), position = spark.position, velocity = spark.velocity
  for _ in spark.now..spark.dies {
    for _ in 0..100 {
      if velocity.length() < 0.05 { return places }
      pull = ((wind - velocity) / spark.fall_speed - space.up) * 9.81
      load = -pull.dot(normal)
      velocity += (pull + normal * load - velocity.normalize_or_zero() * 0.3 * load) * 1e-5
      position += velocity * 1e-5
    }

    places.push(position)
  }

  places
}

test "a spark slides on any slope in any wind as a block does, and cools as usual" (
  seed: u64,
  bounce: Share,
  at: Point,
) {
  var rng = random.new(seed)
  frame = Frame.facing(any_heading(edit rng))
  fall_speed = any_scale(edit rng, 0.1, 1000.0)
  wind = frame.to_world(vec(rng.normal(), -rng.float(), rng.normal())) * 10.0 * F64(rng.below(2))
  heading = frame.to_world(vec(rng.normal(), 0.0, rng.normal())).normalize_or_zero()
  spark = Spark {
    ..ember,
    position: vec_of(at) + frame.up * 1e-6,
    velocity: heading * any_scale(edit rng, 0.1, 400.0),
    fall_speed,
    bounce,
    seed,
  }

  breeze = Air(Wind { velocity: [wind.x, wind.y, wind.z] }, [], 1)
  steps = follow(spark, breeze, Obstacles([slab(vec_of(at), frame)]))
  var change = 0.0
  for i, place in plain_slide(spark, frame.up, wind) {
    expect i < steps.size and has_usual_heat(steps[i])

    // A spark's velocity changes up to a tick early.
    change = max(change, (velocity_of(steps[i]) - spark.velocity).length())
    expect (steps[i].path.to - place).length() < 1e-4 + change * 0.002
    expect 0.0 < (steps[i].path.to - vec_of(at)).dot(frame.up) < 2e-4
  }
}

test "a spark that lands slides on once its bounces have died away" (seed: u64) {
  bounce = each(0.0, 0.4, 0.8)
  steps = follow(
    Spark { ..skimming(8.0), position: vec(0.0, 0.002, 0.0), dies: 2100, bounce, seed },
    still_air(),
    ground(),
  )
  expect steps.size > 1000
  expect (velocity_of(steps[500]).x - velocity_of(steps[1000]).x).is_near(1.5, 0.01)
}

test "a spark slides along a groove of any angle, with the friction of both sides" (seed: u64) {
  var rng = random.new(seed)
  tilt = (1.0 + 79.0 * rng.float()).to_radians()
  steps =
    follow(Spark { ..skimming(20.0), fall_speed: 1e6, seed }, still_air(), Obstacles(groove(tilt)))
  expect steps.size == 1000
  expect steps[999].path.to.x.is_near(20.0 - 0.3 * 9.81 / tilt.cos() / 2.0, 0.02)
}

test "a spark that's blown into a narrow groove stops rattling, and slides along it" (seed: u64) {
  var rng = random.new(seed)
  tilt = (60.0 + 20.0 * rng.float()).to_radians()
  down = any_scale(edit rng, 1.0, 150.0)
  wind = Air(Wind { velocity: [20.0 + 5.0 * down, -down, 0.0] }, [], 1)
  ash = Spark {
    ..skimming(20.0),
    position: vec(0.0, 0.02, 0.0001),
    fall_speed: 1.0,
    bounce: 0.6 * rng.float(),
    seed,
  }

  steps = follow(ash, wind, Obstacles(groove(tilt)))
  expect velocity_of(steps[steps.size - 1]).x > 10.0
}

test "a spark slides over a round solid until it's too fast to stay on" (seed: u64, at: Point) {
  var rng = random.new(seed)
  (center, radius) = (vec_of(at), any_scale(edit rng, 0.05, 2.0))
  axis = vec(0.0, 0.0, 1.0)
  shape = each(
    Shape.ball(shapes.Ball { center, radius }),
    Shape.cone(Cone {
      base: center - axis,
      axis,
      length: 2.0,
      base_radius: radius,
      tip_radius: radius,
    }),
  )

  // At an angle a from the top, its squared speed grows by 2 g r (sin a - 0.3 cos a) + 0.6 v².
  speed = (0.5 * 9.81 * radius).sqrt()
  var angle = 0.0, squared = speed * speed
  while squared < 9.81 * radius * angle.cos() {
    squared += (2.0 * 9.81 * radius * (angle.sin() - 0.3 * angle.cos()) + 0.6 * squared) * 1e-4
    angle += 1e-4
  }

  spark = Spark { ..skimming(speed), position: center + space.up * (radius + 1e-6), seed }
  steps = follow(spark, still_air(), Obstacles([shape]))
  expect steps.size == 1000
  leaving = steps.first_where(step => step.path.to.x - center.x > radius * angle.sin())
    else panic("it got that far")
  expect (leaving.path.to - center).length().is_near(radius, 1e-4)
  expect velocity_of(leaving).length().is_near(squared.sqrt(), 0.02)
}

test "a gale drives a spark around a ball, at no cost to its life" {
  gale = Air(Wind { velocity: [0.0, -each(10.0, 30.0, 300.0), 0.0] }, [], 1)
  ball = Shape.ball(shapes.Ball { center: space.zero, radius: 0.5 })
  ash = Spark { ..ember, position: vec(0.3, 0.400001, 0.0), fall_speed: each(0.01, 0.1, 0.5) }
  expect follow(ash, gale, Obstacles([ball])).size == 1000
}

test "the wind drives a spark along the crease under a ball, and out the far side" (seed: u64) {
  var rng = random.new(seed)
  center = vec(0.6, 0.55 * rng.float() - 0.1, 0.3 + 0.1 * rng.float())
  parts =
    Solid.ground(solids.Ground {}).shapes() + [Shape.ball(shapes.Ball { center, radius: 0.5 })]
  wind = Air(Wind { velocity: [any_scale(edit rng, 3.0, 300.0), 0.0, 0.0] }, [], 1)
  ash = Spark {
    ..skimming(2.0),
    bounce: each(0.0, 0.4),
    fall_speed: any_scale(edit rng, 0.01, 1.0),
    seed,
  }

  expect follow(ash, wind, Obstacles(parts)).any(step => step.path.to.x > 1.1)
}

test "a spark slides over the joint between two beams as if they were one" {
  plank = Bar { from: [-1.0, -0.1, 0.0], to: [9.0, -0.1, 0.0], width: 0.2, depth: 0.2 }
  joint: Point = [1.0, -0.1, 0.0]
  halves = Solid.beam(Bar { ..plank, to: joint }).shapes()
    + Solid.girder(Bar { ..plank, from: joint }).shapes()
  steps = follow(skimming(5.0), still_air(), Obstacles(halves))
  expect steps.size == 1000 and steps[999].path.to.x.is_near(3.5, 0.02)
}

test "a spark slides up a steep girder and back down, and turning isn't resting" (seed: u64) {
  var rng = random.new(seed)
  girder =
    Solid.girder(Bar { from: [-8.0, -6.0, 0.0], to: [8.0, 6.0, 0.0], width: 0.2, depth: 0.4 })
  spark = Spark {
    ..ember,
    position: vec(0.0, 0.250001, 0.0),
    velocity: vec(0.8, 0.6, 0.0) * rng.float(),
  }

  steps = follow(spark, still_air(), Obstacles(girder.shapes()))
  expect steps.size == 1000 and steps[999].path.to.x < -1.0
}

test "a spark that has come to rest soon goes out" {
  frame = Frame.facing(vec(1.0, each(0.0, 0.25), 0.0))
  spark = Spark { ..skimming(0.0), velocity: frame.forward, dies: 30_100 }
  steps = follow(spark, still_air(), Obstacles([slab(space.zero, frame)]))
  stop = steps.find_where(step => velocity_of(step).length() < 1e-3) else panic("it stops")
  expect 180 < stop < 345 and 140 < steps.size - stop < 200
}

test "a sliding spark strikes a wall as a flying one does" (seed: u64, bounce: Share) {
  wall = Solid.beam(Bar { from: [0.1, 0.0, -9.0], to: [0.1, 0.0, 9.0], width: 0.001, depth: 9.0 })
  corner = Obstacles(wall.shapes() + Solid.ground(solids.Ground {}).shapes())
  var spark = Spark { ..skimming(5.0), bounce }, rng = random.new(seed)
  for _ in 0..20 {
    expect advance(edit spark, still_air(), corner, edit rng) is :no_impact
  }

  expect spark.dies == ember.dies

  var flying = copy spark, same_rng = copy rng
  _ = advance(edit flying, still_air(), Obstacles(wall.shapes()), edit same_rng)
  expect advance(edit spark, still_air(), corner, edit rng) is :impact(speed)
    and speed.is_near(4.94, 0.01)
  expect spark.dies == flying.dies and spark.dies == ember.dies - 979 / 20
  expect (spark.velocity - flying.velocity).length() < 0.02
}
