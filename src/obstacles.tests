import random
import ./solids { Bar, Solid }
import ./space { Point, vec_of }

fn any_point(edit rng: random.Rng) -> Point {
  [rng.float() * 8.0 - 4.0, rng.float() * 8.0 - 1.0, rng.float() * 8.0 - 4.0]
}

fn any_solid(edit rng: random.Rng) -> Solid {
  from = any_point(edit rng)
  to = any_point(edit rng)
  match rng.below(5) {
    0 => :ground(solids.Ground {})
    1 => :ball(solids.Ball { at: from, radius: 0.8 })
    2 => :pole(solids.Pole { from, to, radius: 0.2, tip_radius: 0.7 })
    3 => :fir(solids.Fir { at: from, height: 3.0, radius: 1.0 })
    else => :girder(Bar { from, to, width: 0.4, depth: 0.9 })
  }
}

test "the tree finds what trying every shape finds" (seed: u32) {
  var rng = random.new(seed), all = List<Shape>()
  for _ in 0..rng.below(10) { all.append(any_solid(edit rng).shapes()) }
  tree = Obstacles(all)
  for _ in 0..20 {
    segment = Segment { from: vec_of(any_point(edit rng)), to: vec_of(any_point(edit rng)) }
    expect tree.first_contact(segment)?.fraction
      == all.filter_map(shape => shape.contact(segment)?.fraction).min()

    // Any shape that's touched when an end moves by the margin was near before.
    moved = Segment { ..segment, to: segment.to + vec_of(any_point(edit rng)).normalize_or_zero() }
    near = tree.near(segment, 1.0)
    expect all.all(shape => shape.contact(moved) is none or near.has(shape))
  }
}

test "distant shapes are left out" {
  row = List.filled_by(9, i => Shape.ball(shapes.Ball {
    center: vec(F64(i), 0.0, 0.0),
    radius: 0.2,
  }))

  segment = Segment { from: vec(3.0, -5.0, 0.0), to: vec(3.0, 5.0, 0.0) }
  expect Obstacles(row).near(segment, 0.1) == [row[3]]
}
