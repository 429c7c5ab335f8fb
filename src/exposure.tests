import random
import ./geometry { any_heading, any_scale, point_of }
import ./movers { any_path, any_spin }
import ./obstacles { Obstacles }
import ./scene { Scene }
import ./screens { any_screen }
import ./solids { Solid }
import ./space { Frame, Point, Vec }
import ./air
import ./lens
import ./lighting
import ./ranges

type EarlyTick = Int where 0 <= it <= 300

// Sparks swirl, strike the ground and split, partly behind a post and partly out of focus.
const forge = """
  \{
    "camera": \{"at": [0, 0.2, -1], "look_at": [0, 0.1, 0], "width": 24, "height": 16, "aperture": 0.2},
    "wind": \{"swirl": 1},
    "sources": [
      \{"at": [0, 0.1, 0], "spread": 180, "speed": 5, "rate": 60, "life": 0.15, "split": 0.5}
    ],
    "solids": [
      \{"shape": "ground"},
      \{"shape": "pole", "from": [0.1, 0, -0.2], "to": [0.1, 1, -0.2], "radius": 0.05}
    ]
  }
  """

fn forge_with(seed: Int) -> Scene { Scene { ..scene.read(forge), seed } }

fn between(world: World, opens: Tick, closes: Tick) -> Sensor {
  expose(world, Shutter { opens, closes })
}

// Follows every spark since time began, on one sensor, and skips nothing.
fn plain_exposure(world: World, opens: Tick, closes: Tick) -> Sensor {
  var raw = Sensor(world.lens.width, world.lens.height)
  for birth in 0..closes + 10 {
    for spark in sources.born_at(world.sources, world.seed, birth) {
      for step in flight.follow(spark, world.air, world.obstacles) {
        if step.tick < opens or step.tick >= closes { continue }
        raw.collect(trails.hits_of(step, world.lens, world.obstacles))
      }
    }
  }

  raw
}

test "an exposure is the same as a plain one" (seed: Int, opens: EarlyTick, length: u8) {
  world = forge_with(seed).world()
  expect between(world, opens, opens + length) == plain_exposure(world, opens, opens + length)
}

test "two back-to-back exposures add up to one long one" (seed: Int, a: EarlyTick, b: u8, c: u8) {
  world = Scene { ..forge_with(seed), sky: lighting.Sky { zenith: [0.0, 0.01, 0.03] } }.world()
  var sum = between(world, a, a + b)
  sum.add(between(world, a + b, a + b + c))
  expect sum == between(world, a, a + b + c)
}

test "exposures add up wherever the cut falls in a stroke, a turn or a beat" (seed: u32) {
  var rng = random.new(seed), setup = forge_with(seed)
  setup.camera = scene.Camera { ..setup.camera, at: [0.0, 0.0, -9000.0] }
  setup.solids = []
  setup.sources[0] = sources.Source {
    path: any_path(edit rng),
    spin: any_spin(edit rng),
    pulse: sources.Pulse { on: 0.004, off: 0.003 },
    rate: 1500.0,
    life: 0.02,
    brightness: 1000.0,
  }

  (world, cut) = (setup.world(), rng.below(41))
  var sum = between(world, 0, cut)
  sum.add(between(world, cut, 40))
  expect sum != Sensor(24, 16)
  expect sum == between(world, 0, 40) and sum == plain_exposure(world, 0, 40)
}

test "sparks fly on through a rest" {
  var pulsed = forge_with(1), stopped = forge_with(1)
  hammer = sources.Source { ..pulsed.sources[0], rate: 1000.0 }
  pulsed.sources[0] = sources.Source { ..hammer, pulse: sources.Pulse { on: 0.02, off: 0.23 } }
  stopped.sources[0] = sources.Source { ..hammer, stop: 0.02 }
  rest = between(pulsed.world(), 20, 250)
  expect rest != Sensor(24, 16) and rest == between(stopped.world(), 20, 250)
}

test "the sky adds the same counts in every second" {
  world =
    Scene { ..forge_with(1), sources: [], sky: lighting.Sky { zenith: [0.0, 0.0, 1.0] } }.world()
  rate = between(world, 5, 1005).pixels[0].blue
  expect rate > 0 and between(world, 70, 30_070).pixels[0].blue == 30 * rate
  expect between(world, 70, 70) == Sensor(24, 16)
}

// Returns a world with nothing but an even, blue sky.
fn blue_sky(blue: F64, view: F64) -> World {
  sky = lighting.Sky { horizon: [0.0, 0.0, blue], zenith: [0.0, 0.0, blue] }
  Scene { camera: scene.Camera { ..forge_with(1).camera, view }, sky }.world()
}

test "a dim sky isn't speckled in a long exposure" {
  // Each pixel should count 1190 in four seconds, which is 0.3 in each tick.
  for counts in between(blue_sky(2.5e-5, 1.0), 0, 4000).pixels { expect 1180 < counts.blue < 1200 }
}

test "each pixel counts any sky's light, in any exposure, with little rounding" (seed: u32) {
  var rng = random.new(seed)
  blue = any_scale(edit rng, 1e-9, 1.0)
  world = blue_sky(blue, any_scale(edit rng, 1.0, 160.0))
  opens = rng.below(2) * rng.below(1000)
  ticks = any_scale(edit rng, 1.0, 5000.0).to_int() else panic("it's finite")
  expected = blue * 1e10 / world.lens.focal_pixels.powi(2) * F64(ticks)
  errors = between(world, opens, opens + ticks).pixels.map(counts => F64(counts.blue) - expected)

  // A pixel may be off by a count, and another for each second, but not all in one direction.
  allowed = 1.01 + F64(ticks) / 1000.0
  expect errors.all(error => error.abs() < allowed)
  expect (errors.sum() / F64(errors.size)).abs() < allowed / 6.0
}

test "sparks add light only between their source's start and their own end" {
  var timed = forge_with(1)
  timed.sources[0] = sources.Source { ..timed.sources[0], start: 1, stop: 1.2, rate: 1000.0 }
  world = timed.world()
  dark = Sensor(24, 16)
  expect between(world, 0, 1000) == dark and between(world, 1000, 1001) != dark
  expect between(world, 1200, 1350) != dark and between(world, 1350, 9000) == dark
  expect between(world, 1100, 1100) == dark
}

test "a spark that was born long before the shutter opened still adds light" {
  var slow = forge_with(1)
  slow.wind = air.Wind {}
  slow.sources = [
    sources.Source { at: [0.0, 0.4, 0.0], rate: 1000.0, stop: 0.01, life: 30, fall_speed: 0.01 },
  ]
  world = slow.world()
  expect between(world, 15_000, 15_010) != Sensor(24, 16)
  expect between(world, 15_000, 15_010) == plain_exposure(world, 15_000, 15_010)
}

test "a source that lies on the ground isn't smothered" {
  var low = forge_with(1)
  low.sources = [sources.Source { at: [0.0, 0.0, 0.0], rate: 1000.0, life: 0.05 }]
  expect between(low.world(), 0, 10) != Sensor(24, 16)
}

test "no light comes from sparks behind a wall" (seed: Int) {
  var walled = forge_with(seed)
  wall = solids.Bar { from: [-99.0, 0.0, -0.1], to: [99.0, 0.0, -0.1], width: 0.001, depth: 99.0 }
  walled.solids.push(Solid.beam(wall))
  expect between(walled.world(), 0, 300) == Sensor(24, 16)
}

test "more light than the sensor can count is refused" {
  var blinding = forge_with(1)
  blinding.camera.aperture = 0.0
  blinding.sources = [
    sources.Source {
      at: [0.0, 0.2, -0.98],
      speed: 0.0,
      rate: 9000.0,
      life: 0.05,
      brightness: 1000.0,
    },
  ]
  expect between(blinding.world(), 0, 50) fails Overflow {}
}

// Only the amount of work is kept small here. Every other setting takes any value that a file may.
test "any scene is exposed in parts as it is whole, or else is too bright" (
  drawn: Scene,
  source: sources.Source,
) {
  var any_scene = copy drawn
  any_scene.camera.width = 3
  any_scene.camera.height = 2
  any_scene.sources = [sources.Source { ..source, rate: 500.0, start: 0, stop: none, life: 0.02 }]
  world = any_scene.world()
  whole = between(world, 0, 10) catch Overflow(_) { return }
  var sum = between(world, 0, 4)
  sum.add(between(world, 4, 10))
  expect sum == whole
}

test "the surface that sparks slide on hides none of their light" (seed: u32) {
  var rng = random.new(seed), setup = forge_with(seed)
  slope = rng.float() * F64(rng.below(2))
  top = (1.0 + slope * slope).sqrt()
  (from, to): (Point, Point) = ([-9.0, -9.0 * slope - top, 0.0], [9.0, 9.0 * slope - top, 0.0])
  setup.solids = [
    each(
      Solid.beam(solids.Bar { from, to, width: 9.0, depth: 2.0 }),
      Solid.pole(solids.Pole { from, to, radius: 1.0 }),
    ),
  ]
  setup.sources = [
    sources.Source {
      at: [0.0, 0.0, 0.0],
      toward: [1.0, slope, 0.0],
      spread: 0.0,
      rate: 1000.0,
      stop: 0.001,
      life: 0.1,
      split: 0.0,
    },
  ]
  world = setup.world()
  var unhidden = Sensor(24, 16)
  spark = sources.born_at(world.sources, seed, 0)[0]
  for step in flight.follow(spark, world.air, world.obstacles) {
    unhidden.collect(trails.hits_of(step, world.lens, Obstacles([])))
  }

  expect unhidden != Sensor(24, 16) and between(world, 0, 100) == unhidden
}

test "a dull or distant spark adds light in each millisecond until it goes out" {
  (at, heat): (Point, ranges.Share) =
    each(([-9999.0, -9999.0, -9999.0], 1e-9), ([10_000.0, 10_000.0, 10_000.0], 0.05))
  corner: Point = [-10_000.0, -10_000.0, -10_000.0]
  world = Scene {
    camera: scene.Camera { at: corner, look_at: at, width: 24, height: 16, aperture: 0.0 },
    sources: [
      sources.Source {
        at,
        heat,
        rate: 1000.0,
        stop: 0.001,
        life: 0.02,
        brightness: 1000.0,
        split: 0.0,
      },
    ],
  }.world()

  dies = sources.born_at(world.sources, world.seed, 0)[0].dies
  for tick in 0..=20 {
    expect (between(world, tick, tick + 1) != Sensor(24, 16)) == (tick < dies)
  }
}

// Its lens is the one that the screens are made for, and its picture is one block of 20 by 20.
const behind_a_screen = scene.Camera {
  at: [0.0, 0.0, 0.0],
  look_at: [0.0, 0.0, 1000.0],
  view: 1.0,
  width: 20,
  height: 20,
  aperture: 2.0,
}

fn red_light(setup: Scene) -> F64 {
  F64(between(setup.world(), 0, 1000).pixels.sum(counts => counts.red))
}

fn expect_the_clear_share(setup: Scene, edit rng: random.Rng) {
  screen = any_screen(edit rng)
  passed = red_light(Scene { ..setup, solids: screen.solids }) / red_light(setup)
  expect 0.9 < passed / screen.share < 1.1
}

// Sparks that hang still are the hardest case, since they land on the same pixels in every tick.
test "whatever part of the lens is clear, sparks pass that share, in focus or out" (seed: u32) {
  set_time_limit(120s)
  var rng = random.new(seed)
  blur = [0.0, 3.0 * rng.float(), 3.001, 3.0 + 4.0 * rng.float()][rng.below(4)]
  depth = 1.0 / (0.001 + blur / lens.focal_pixels(20, 1.0))
  still = sources.Source {
    at: [rng.float() * 0.001 * depth, rng.float() * 0.001 * depth, depth],
    speed: 0.0,
    rate: 1000.0,
    life: 0.001,
    brightness: 1000.0,
    split: 0.0,
  }

  expect_the_clear_share(Scene { seed, camera: behind_a_screen, sources: [still] }, edit rng)
}

test "whatever part of the lens is clear, a block of sky passes that share" (seed: u32) {
  set_time_limit(120s)
  var rng = random.new(seed)
  sky = lighting.Sky { horizon: [1.0, 1.0, 1.0] }
  expect_the_clear_share(Scene { camera: behind_a_screen, sky }, edit rng)
}
