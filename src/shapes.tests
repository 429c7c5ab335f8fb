import random
import ./geometry { holds }
import ./space { vec }

const slant = Frame.facing(vec(1.0, 2.0, -1.0))

const samples: [Shape; 4] = [
  :ball(Ball { center: vec(0.2, 0.0, -0.3), radius: 1.0 }),
  :box(Block { center: space.zero, frame: slant, half_size: vec(0.3, 0.8, 1.2) }),
  :cone(Cone { base: space.zero, axis: space.up, length: 1.5, base_radius: 1.0, tip_radius: 0.0 }),
  :cone(Cone {
    base: space.zero,
    axis: slant.forward,
    length: 1.0,
    base_radius: 0.6,
    tip_radius: 0.6,
  }),
]

fn any_point(edit rng: random.Rng) -> Vec {
  vec(rng.float() - 0.5, rng.float() - 0.5, rng.float() - 0.5) * 4.0
}

test "a segment is outside a shape until its contact, where the normal points out" (seed: u32) {
  var rng = random.new(seed)
  for shape in samples {
    for _ in 0..10 {
      segment = Segment { from: any_point(edit rng), to: any_point(edit rng) }
      contact = shape.contact(segment)
      clear = contact?.fraction else 1.0
      if clear == 0.0 {
        expect holds(shape, segment.from)
        continue
      }

      for i in 0..50 { expect not holds(shape, segment.at(clear * F64(i) / 50.0)) }
      if contact is some(found) {
        expect holds(shape, segment.at(clear + 1e-9))
        expect found.normal.length().is_near(1.0, 1e-9)
        expect not holds(shape, segment.at(clear) + found.normal * 1e-6)
        expect found.normal.dot(segment.to - segment.from) < 0.0
      }
    }
  }
}

test "a line along a cone's axis meets its base or its side" {
  below = vec(0.5, -1.0, 0.0)
  above = vec(0.5, 3.0, 0.0)
  expect samples[2].contact(Segment { from: below, to: above })
    == Contact { fraction: 0.25, normal: vec(0.0, -1.0, 0.0) }

  side = samples[2].contact(Segment { from: above, to: below }) else panic("it's in the way")
  expect side.fraction.is_near(2.25 / 4.0, 1e-12)
  expect (side.normal - vec(3.0, 2.0, 0.0) / (13.0).sqrt()).length() < 1e-12
}

test "a line that's off center meets a round shape where its normal slants" {
  shape = each(
    Shape.ball(Ball { center: space.zero, radius: 5.0 }),
    Shape.cone(Cone {
      base: -space.up,
      axis: space.up,
      length: 2.0,
      base_radius: 5.0,
      tip_radius: 5.0,
    }),
  )
  contact = shape.contact(Segment { from: vec(3.0, 0.0, -9.0), to: vec(3.0, 0.0, 1.0) })
    else panic("it's in the way")
  expect contact.fraction.is_near(0.5, 1e-12)
  expect (contact.normal - vec(0.6, 0.0, -0.8)).length() < 1e-12
}

test "a segment of no length touches a shape only from inside" {
  shape = samples[each(0..4)]
  inside = vec(0.1, 0.2, -0.1)
  outside = vec(3.0, 0.2, 0.0)
  expect shape.contact(Segment { from: inside, to: inside })?.fraction == 0.0
  expect shape.contact(Segment { from: outside, to: outside }) is none
}

test "a tiny, distant ball still has a normal of length 1" {
  speck = Ball { center: vec(0.0, 10_000.0, 0.0), radius: 0.001 }
  contact = speck.contact(Segment { from: vec(0.0, -9999.3, 0.0), to: vec(0.0, 90_000.7, 0.0) })
  expect (contact?.normal.length() else 0.0).is_near(1.0, 1e-12)
}
