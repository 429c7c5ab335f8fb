// Sparks and the places that they fly in, for the tests of flying, bouncing, sliding and starting
// on a surface.
import random
import ./air { Air, Wind }
import ./flight { Step }
import ./geometry { point_in }
import ./obstacles { Obstacles }
import ./shapes { Block, Segment, Shape }
import ./solids { Solid }
import ./sources { Spark }
import ./space { Frame, Vec, vec }

pub const ember = Spark {
  now: 100,
  dies: 1100,
  position: vec(0.0, 1.0, 0.0),
  velocity: space.zero,
  heat: 1.0,
  power: 1.0,
  fall_speed: 1000.0,
  bounce: 0.5,
  split: 0.0,
  flicker: 0.0,
  seed: 1,
}

pub fn still_air() -> Air { Air(Wind {}, [], 1) }
pub fn open_space() -> Obstacles { Obstacles([]) }
pub fn ground() -> Obstacles { Obstacles(Solid.ground(solids.Ground {}).shapes()) }

// Returns a box whose top is a kilometer wide, and has its middle at this point.
pub fn slab(at: Vec, frame: Frame) -> Shape {
  :box(Block { center: at - frame.up * 5.0, frame, half_size: vec(500.0, 5.0, 500.0) })
}

// Returns a groove along the x axis, whose sides slope at this angle.
pub fn groove(tilt: F64) -> List<Shape> {
  [-1.0, 1.0].map(side => {
    slab(space.zero, Frame.facing(vec(0.0, tilt.sin(), side * tilt.cos())))
  })
}

// Returns an ember that's just over the ground, and moves along x.
pub fn skimming(speed: F64) -> Spark {
  Spark { ..ember, position: vec(0.0, 1e-6, 0.0), velocity: vec(speed, 0.0, 0.0) }
}

pub fn velocity_of(step: Step) -> Vec { (step.path.to - step.path.from) * 1000.0 }

// Returns where a line from far away, with this heading, meets some of a solid's shapes, and the
// normal there.
pub fn point_on(solid: Solid, parts: [Shape], heading: Vec, edit rng: random.Rng) -> (Vec, Vec) {
  target = if solid is :ground(floor) {
    vec(0.0, floor.level - 1.0, 0.0)
  } else {
    point_in(parts[rng.below(parts.size)], edit rng)
  }

  line = Segment { from: target - heading * 1e5, to: target }
  meeting = Obstacles(parts).first_contact(line) else panic("the line ends inside")
  (line.at(meeting.fraction), meeting.normal)
}
