import random
import ./flight { Step }
import ./space { vec }

const bare = `{"camera": {"at": [0, 0, -1], "look_at": [0, 0, 0]}}`

// Sparks swirl in a column of hot air, strike the ground and a ball, and split.
fn hearth() -> Scene {
  Scene {
    ..read(bare),
    wind: Wind { velocity: [1.0, 0.0, 0.0], swirl: 2.0 },
    columns: [Column { at: [0.0, 0.0, 0.0], radius: 0.5, height: 2.0, lift: 3.0 }],
    sources: [
      Source {
        at: [0.0, 0.02, 0.0],
        spread: 180.0,
        speed: 6.0,
        rate: 9000.0,
        life: 0.04,
        split: 0.5,
      },
    ],
    solids: [:ground(solids.Ground {}), :ball(solids.Ball { at: [0.0, 1.04, 0.0], radius: 1.0 })],
  }
}

// Returns the flights of the sparks that are born in the first tick.
fn first_flights(setup: Scene) -> List<Step> {
  world = setup.world()
  born_at(world.sources, world.seed, 0).flat_map(spark => follow(spark, world.air, world.obstacles))
}

test "the sparks are the same whatever the camera, the sky and the lamps" (
  seed: Int,
  camera: Camera,
  sky: Sky,
  lamps: List<Lamp>,
) {
  setup = Scene { ..hearth(), seed }
  steps = first_flights(setup)
  expect not steps.is_empty() and first_flights(Scene { ..setup, camera, sky, lamps }) == steps
}

test "the seed, the wind, a column and each solid all reach the sparks" {
  setup = hearth()
  (wind, column) = (setup.wind, setup.columns[0])
  changed = each(
    Scene { ..setup, seed: 2 },
    Scene { ..setup, wind: Wind { ..wind, velocity: [1.0, 1.0, 0.0] } },
    Scene { ..setup, wind: Wind { ..wind, swirl: 1.0 } },
    Scene { ..setup, wind: Wind { ..wind, eddy_size: 2.0 } },
    Scene { ..setup, columns: [] },
    Scene { ..setup, columns: [column, column] },
    Scene { ..setup, columns: [Column { ..column, at: [0.1, 0.0, 0.0] }] },
    Scene { ..setup, columns: [Column { ..column, radius: 1.0 }] },
    Scene { ..setup, columns: [Column { ..column, height: 1.0 }] },
    Scene { ..setup, columns: [Column { ..column, lift: 1.0 }] },
    Scene { ..setup, columns: [Column { ..column, twist: 1.0 }] },
    Scene { ..setup, solids: [setup.solids[0]] },
    Scene { ..setup, solids: [setup.solids[1]] },
  )
  expect first_flights(changed) != first_flights(setup)
}

test "the seed chooses both the sparks and the eddies" {
  calm = Scene { ..hearth(), wind: Wind {} }
  expect first_flights(Scene { ..calm, seed: 2 }) != first_flights(calm)
  expect Scene { ..hearth(), seed: 2 }.world().air.velocity(space.up, 0.0)
    != hearth().world().air.velocity(space.up, 0.0)
}

test "ash rises in a column of hot air, and sinks without one" {
  ash = Source {
    at: [0.0, 0.0, 0.0],
    speed: 0.0,
    rate: 3000.0,
    life: 0.1,
    fall_speed: 0.5,
    split: 0.0,
  }

  cold = Scene { ..read(bare), sources: [ash] }
  hot = Scene { ..cold, columns: hearth().columns }
  expect not first_flights(cold).is_empty()
  expect first_flights(cold).all(step => step.path.to.y < step.path.from.y)
  expect first_flights(hot).all(step => step.path.to.y > step.path.from.y)
}

test "the camera's settings reach the lens and the shutter" {
  camera = Camera {
    at: [1.0, 2.0, 3.0],
    look_at: [5.0, 2.0, 3.0],
    view: 90.0,
    width: 30,
    height: 20,
    aperture: 0.5,
    open: 1.5,
    shutter: 0.25,
  }

  setup = Scene { camera }
  made = setup.world().lens
  expect made.at == vec(1.0, 2.0, 3.0) and made.frame.forward == vec(1.0, 0.0, 0.0)
  expect made.width == 30 and made.height == 20 and made.radius == 0.25
  expect made.focal_pixels.is_near(10.0, 1e-9)
  expect setup.shutter() == Shutter { opens: 1500, closes: 1750 }
}

test "the sky and the lamps reach the lighting" (sky: Sky, lamps: List<Lamp>) {
  expect Scene { ..read(bare), sky, lamps }.world().lighting == Lighting { sky, lamps }
}

test "a field that's left out has the default that README.md gives" {
  short = """
    \{
      "camera": \{"at": [0, 0, -1], "look_at": [0, 0, 0]},
      "sources": [\{"at": [0, 0, 0]}],
      "columns": [\{"at": [0, 0, 0], "radius": 1, "height": 1, "lift": 1}],
      "lamps": [\{"at": [0, 0, 0], "color": [1, 1, 1]}],
      "solids": [\{"shape": "ground"}]
    }
    """
  full = """
    \{
      "seed": 1,
      "camera": \{
        "at": [0, 0, -1], "look_at": [0, 0, 0], "view": 40, "width": 1200, "height": 800,
        "aperture": 0.03, "open": 0, "shutter": 4, "burn": 0.5
      },
      "sources": [\{
        "at": [0, 0, 0], "radius": 0, "toward": [0, 1, 0], "spread": 30, "speed": 2, "rate": 100,
        "start": 0, "life": 2, "heat": 1, "brightness": 1, "fall_speed": 2, "bounce": 0.4,
        "split": 0.1, "flicker": 0.3, "carry": 1
      }],
      "wind": \{"velocity": [0, 0, 0], "swirl": 0, "eddy_size": 1},
      "columns": [\{"at": [0, 0, 0], "radius": 1, "height": 1, "lift": 1, "twist": 0}],
      "sky": \{"horizon": [0, 0, 0], "zenith": [0, 0, 0], "haze": 0},
      "lamps": [\{"at": [0, 0, 0], "color": [1, 1, 1], "radius": 0.2}],
      "solids": [\{"shape": "ground", "level": 0}]
    }
    """
  expect read(short) == read(full)
}

// Returns a scene for each part that has two points, which are given in nanometers.
fn scenes_with(one: [Int], other: [Int]) -> List<Text> {
  [from, to] = [one, other].map(point => "[{point[0]}e-9, {point[1]}e-9, {point[2]}e-9]")
    else panic("there are two")
  solids = [
    `"shape": "beam", "width": 1, "depth": 1`,
    `"shape": "girder", "width": 1, "depth": 1`,
    `"shape": "pole", "radius": 1`,
  ].map(solid => bare.replace("}}", "}, \"solids\": [\{{solid}, \"from\": {from}, \"to\": {to}}]}"))
  solids + ["\{\"camera\": \{\"at\": {from}, \"look_at\": {to}}}"]
}

test "points that are written 1 mm apart are accepted anywhere, and 0.999 mm never" (seed: u32) {
  var rng = random.new(seed), way = each([1000, 0, 0], [600, 800, 0], [360, 480, 800])
  rng.shuffle(edit way)
  millimeters = each(3, 3000, 10_000_000)
  one = List.filled_by(3, _ => rng.between(-millimeters, millimeters - 1) * 1_000_000)
  for file in scenes_with(one, List.filled_by(3, axis => one[axis] + way[axis] * 1000)) {
    expect read(file).world().lens.focus > 0.0
  }

  for file in scenes_with(one, List.filled_by(3, axis => one[axis] + way[axis] * 999)) {
    expect read(file) fails json.Error { .. }
  }
}
