// A scene as its file gives it, and the world that's built from that.
import json { Json }
import ./air { Air, Column, Wind }
import ./flight { follow }
import ./lens { Lens }
import ./lighting { Lamp, Lighting, Sky }
import ./meter { Percent }
import ./obstacles { Obstacles }
import ./sensor { Side }
import ./shapes { Shape }
import ./shutter { Seconds, Shutter, Tick }
import ./solids { Solid }
import ./sources { Source, Spark, born_at }
import ./space { Frame, Length, Point, vec_of }
import ./surface

pub type Aperture = F64 where 0.0 <= it <= 10.0, "must be 0 to 10"
type View = F64 where 1.0 <= it <= 160.0, "must be 1 to 160"

// README.md says what each field means.
pub data Scene {
  seed: Int = 1,
  camera: Camera,
  sky: Sky = Sky {},
  lamps: List<Lamp> = [],
  wind: Wind = Wind {},
  columns: List<Column> = [],
  sources: List<Source> = [],
  solids: List<Solid> = [],
}

pub data Camera {
  at: Point,
  look_at: Point,
  view: View = 40.0,
  width: Side = 1200,
  height: Side = 800,
  focus: Length? = none,
  aperture: Aperture = 0.03,
  open: Seconds = 0,
  shutter: Seconds = 4,
  burn: Percent = meter.usual_burn,
} where space.are_apart(at, look_at), "it must look at a point at least 1 mm away"

pub Scene is Json

// All that an exposure depends on, apart from its shutter.
pub data World {
  seed: Int,
  lens: Lens,
  lighting: Lighting,
  air: Air,
  obstacles: Obstacles,
  sources: List<Source>,
}

pub fn read(file: [u8]) -> Scene { json.decode_strict<Scene>(file) }

pub fn Scene.world(self) -> World {
  // The sparks get all of the scene's settings.
  claim result.seed == @seed and identical(result.sources, @sources)
  claim identical(result.air, Air(@wind, @columns, @seed))
  claim identical(result.obstacles, Obstacles(@shapes()))

  obstacles = Obstacles(@shapes())
  World {
    seed: @seed,
    lens: @camera.lens(obstacles),
    lighting: Lighting { sky: @sky, lamps: @lamps },
    air: Air(@wind, @columns, @seed),
    obstacles,
    sources: @sources,
  }
}

fn Scene.shapes(self) -> List<Shape> { @solids.flat_map(solid => solid.shapes()) }

// Whatever the camera, the same sparks are born, and each of them flies in the same way.
pub proof fn sparks_ignore_the_camera(setup: Scene, camera: Camera, tick: Tick, spark: Spark) {
  claim if setup.world() returns one and Scene { ..setup, camera }.world() returns other {
    identical(born_at(one.sources, one.seed, tick), born_at(other.sources, other.seed, tick))
      and identical(
        follow(spark, one.air, one.obstacles),
        follow(spark, other.air, other.obstacles),
      )
  }
}

pub fn Scene.shutter(self) -> Shutter {
  claim result.opens == @camera.open.units
  claim result.closes - result.opens == @camera.shutter.units

  Shutter(@camera.open, @camera.shutter)
}

fn Camera.lens(self, obstacles: Obstacles) -> Lens {
  toward = vec_of(@look_at) - vec_of(@at)
  radius = @aperture / 2.0
  Lens {
    at: surface.lens_center(vec_of(@at), radius, obstacles),
    frame: Frame.facing(toward),
    width: @width,
    height: @height,
    focal_pixels: lens.focal_pixels(@height, @view),
    focus: @focus else toward.length(),
    radius,
  }
}

test "a camera focuses on what it looks at, unless it's told otherwise" {
  file = `{"camera": {"at": [0, 0, 0], "look_at": [0, 3, 4]}}`
  expect read(file).world().lens.focus == 5.0
  expect read(file.replace("}}", `, "focus": 2}}`)).world().lens.focus == 2.0
}

test "a misspelled field is refused" {
  expect read(`{"camera": {"at": [0, 0, 0], "look_at": [0, 0, 1], "shuter": 2}}`) fails json.Error {
    path: "camera.shuter",
    ..,
  }
}
