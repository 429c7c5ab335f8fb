// The solids that a scene can have, and the shapes that each is made of.
import json { Json }
import ./shapes { Block, Cone, Shape }
import ./space { Coordinate, Frame, Length, Point, Vec, are_apart, vec, vec_of }

pub type Solid = ground(Ground) | ball(Ball) | pole(Pole) | fir(Fir) | beam(Bar) | girder(Bar)

pub Solid is Json { tag = :member("shape") }

type TipRadius = F64 where 0.0 <= it <= 10_000.0, "must be 0 to 10000"

pub data Ground { level: Coordinate = 0.0 }
pub data Ball { at: Point, radius: Length }
pub data Fir { at: Point, height: Length, radius: Length }

pub data Pole { from: Point, to: Point, radius: Length, tip_radius: TipRadius? = none }
  where are_apart(from, to), "its ends must be at least 1 mm apart"

// The width is measured level, and the depth at right angles to that.
pub data Bar { from: Point, to: Point, width: Length, depth: Length }
  where are_apart(from, to), "its ends must be at least 1 mm apart"

// The ground is a box that's far larger than any scene.
const ground_reach = 1e6
const fir_tiers = 7

pub fn Solid.shapes(self) -> List<Shape> {
  match self {
    :ground(ground) => [ground.shape()]
    :ball(ball) => [:ball(shapes.Ball { center: vec_of(ball.at), radius: ball.radius })]
    :pole(pole) => [pole.shape()]
    :fir(fir) => fir.shapes()
    :beam(bar) => [bar.plate(0.0, bar.width, bar.depth)]
    :girder(bar) => bar.girder()
  }
}

fn Ground.shape(self) -> Shape {
  :box(Block {
    center: vec(0.0, @level - ground_reach, 0.0),
    frame: Frame.facing(vec(0.0, 0.0, 1.0)),
    half_size: vec(ground_reach, ground_reach, ground_reach),
  })
}

fn Pole.shape(self) -> Shape {
  cone(vec_of(@from), vec_of(@to), @radius, @tip_radius else @radius)
}

// A fir is a trunk under overlapping cones, which narrow toward the top.
fn Fir.shapes(self) -> List<Shape> {
  foot = vec_of(@at)
  rise = space.up * @height
  var parts: List<Shape> = [cone(foot, foot + rise * 0.5, @radius * 0.12, @radius * 0.07)]
  for tier in 0..fir_tiers {
    share = F64(tier) / F64(fir_tiers)
    bottom = 0.15 + 0.8 * share
    top = min(bottom + 0.3, 1.0)
    parts.push(cone(foot + rise * bottom, foot + rise * top, @radius * (1.0 - 0.9 * share), 0.0))
  }

  parts
}

// A girder is an I-beam: a thin web between two flanges.
fn Bar.girder(self) -> List<Shape> {
  thickness = min(@width, @depth) / 8.0
  flange = (@depth - thickness) / 2.0
  [
    @plate(0.0, thickness, @depth),
    @plate(flange, @width, thickness),
    @plate(-flange, @width, thickness),
  ]
}

// Returns a box as long as the bar, whose middle is `lift` above the bar's.
fn Bar.plate(self, lift: F64, width: F64, depth: F64) -> Shape {
  along = vec_of(@to) - vec_of(@from)
  frame = Frame.facing(along)
  center = vec_of(@from) + along / 2.0 + frame.up * lift
  :box(Block { center, frame, half_size: vec(width, depth, along.length()) / 2.0 })
}

fn cone(base: Vec, tip: Vec, base_radius: F64, tip_radius: F64) -> Shape {
  length = (tip - base).length()
  :cone(Cone { base, axis: (tip - base) / length, length, base_radius, tip_radius })
}
