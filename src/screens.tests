// Screens that hide part of a lens, for tests. The lens has a radius of 1, and looks along z from
// the origin. Nothing here calls the code that sends rays.
import math { pi, tau }
import random
import ./geometry { any_scale }
import ./solids { Bar, Pole, Solid }
import ./space { Point }

// `share` is how much of the lens is clear.
pub data Screen { solids: List<Solid>, share: F64 }

// Returns a screen of each kind in turn, which leaves 5% of the lens clear, or more.
pub fn any_screen(edit rng: random.Rng) -> Screen {
  share = if rng.chance(0.5) { 0.05 } else { any_scale(edit rng, 0.05, 0.95) }
  match each(0..4) {
    0 => ring(share)
    1 => square_hole(min(share, 0.6), edit rng)
    2 => slits(share, 1, edit rng)
    else => slits(share, 2 + rng.below(30), edit rng)
  }
}

// A round plate hides all but the rim.
fn ring(share: F64) -> Screen {
  plate = Pole { from: [0.0, 0.0, 0.001], to: [0.0, 0.0, 0.002], radius: (1.0 - share).sqrt() }
  Screen { solids: [:pole(plate)], share }
}

fn square_hole(share: F64, edit rng: random.Rng) -> Screen {
  half = (share * pi).sqrt() / 2.0
  leeway = (0.5).sqrt() - half
  (x, y) = (leeway * rng.float(), leeway * rng.float())
  turn = rng.float() * tau
  solids: List<Solid> = [
    strip(-2.0, x - half, turn),
    strip(x + half, 2.0, turn),
    strip(-2.0, y - half, turn + tau / 4.0),
    strip(y + half, 2.0, turn + tau / 4.0),
  ]
  Screen { solids, share }
}

// The slits each pass as much light. Half of the time, the first is a sliver at the lens's edge.
fn slits(share: F64, count: Int, edit rng: random.Rng) -> Screen {
  turn = rng.float() * tau
  lead = (1.0 - share) * rng.float() * F64(rng.below(2))
  var solids = List<Solid>(), edge = -2.0
  for slit in 0..count {
    solids.push(strip(edge, cut_at((F64(slit) + lead) / F64(count)), turn))
    edge = cut_at((F64(slit) + lead + share) / F64(count))
  }

  solids.push(strip(edge, 2.0, turn))
  Screen { solids, share }
}

// Returns the x that has this share of the lens to its left.
fn cut_at(share: F64) -> F64 {
  var low = -1.0, high = 1.0
  for _ in 0..40 {
    x = (low + high) / 2.0
    if 0.5 + (x.asin() + x * (1.0 - x * x).sqrt()) / pi < share { low = x } else { high = x }
  }

  low
}

// Returns a thin plate that reaches from one x to another, and is then turned about the z axis.
fn strip(from: F64, to: F64, turn: F64) -> Solid {
  :beam(Bar { from: turned(from, turn), to: turned(to, turn), width: 0.001, depth: 4.0 })
}

fn turned(x: F64, turn: F64) -> Point { [x * turn.cos(), x * turn.sin(), 0.001] }
