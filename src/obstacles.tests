import random
import ./geometry { any_heading, any_scale, holds, point_in }
import ./solids { Bar, Solid }
import ./space { Point, vec_of }

fn any_point(edit rng: random.Rng) -> Point {
  [rng.float() * 8.0 - 4.0, rng.float() * 8.0 - 1.0, rng.float() * 8.0 - 4.0]
}

fn any_solid(edit rng: random.Rng) -> Solid {
  from = any_point(edit rng)
  to = any_point(edit rng)
  match rng.below(5) {
    0 => :ground(solids.Ground {})
    1 => :ball(solids.Ball { at: from, radius: 0.8 })
    2 => :pole(solids.Pole { from, to, radius: 0.2, tip_radius: 0.7 })
    3 => :fir(solids.Fir { at: from, height: 3.0, radius: 1.0 })
    else => :girder(Bar { from, to, width: 0.4, depth: 0.9 })
  }
}

test "the tree finds what trying every shape finds" (seed: u32) {
  var rng = random.new(seed), all = List<Shape>()
  for _ in 0..rng.below(10) { all.append(any_solid(edit rng).shapes()) }
  tree = Obstacles(all)
  for _ in 0..20 {
    segment = Segment { from: vec_of(any_point(edit rng)), to: vec_of(any_point(edit rng)) }
    expect tree.first_contact(segment)?.fraction
      == all.filter_map(shape => shape.contact(segment)?.fraction).min()

    // Any shape that's touched when an end moves by the margin was near before.
    moved = Segment { ..segment, to: segment.to + vec_of(any_point(edit rng)).normalize_or_zero() }
    near = tree.near(segment, 1.0)
    expect all.all(shape => shape.contact(moved) is none or near.has(shape))
  }
}

// The lines run from far shorter than a spark's step to longer than the largest scene.
fn expect_to_block(solid: Solid, seed: u32) {
  var rng = random.new(seed)
  tree = Obstacles(solid.shapes())
  for shape in solid.shapes() {
    for _ in 0..100 {
      inside = point_in(shape, edit rng)
      heading = any_heading(edit rng)
      (before, after) = (any_scale(edit rng, 1e-5, 4e4), any_scale(edit rng, 1e-5, 1e5))
      segment = Segment { from: inside - heading * before, to: inside + heading * after }
      expect holds(shape, inside)
      expect tree.first_contact(segment) is some(found)
        and found.fraction <= before / (before + after)
    }
  }
}

test "a solid of any size blocks every line through it" (solid: Solid, seed: u32) {
  expect_to_block(solid, seed)
}

test "the thinnest solids block a line from across the largest scene" {
  (at, to): (Point, Point) = ([9000.0, -9000.0, 9000.0], [9000.3, -9000.7, 9000.2])
  solid = each(
    Solid.ball(solids.Ball { at, radius: 0.001 }),
    Solid.pole(solids.Pole { from: at, to, radius: 0.001, tip_radius: 0.0 }),
    Solid.fir(solids.Fir { at: [0.0, 0.0, 0.0], height: 1.0, radius: 0.005005440049825045 }),
    Solid.fir(solids.Fir { at, height: 10_000.0, radius: 0.001 }),
    Solid.fir(solids.Fir { at, height: 0.001, radius: 10_000.0 }),
    Solid.girder(Bar { from: at, to, width: 0.001, depth: 0.001 }),
  )
  for seed in 0..20 { expect_to_block(solid, u32(seed)) }
}

test "the widest cone's box holds its rim, however little it leans from an axis" {
  axes = [vec(1.0, 0.0, 0.0), space.up, vec(0.0, 0.0, 1.0)]
  axis = each(0..3)
  (along, aside) = (axes[axis], axes[(axis + each(1, 2)) % 3])
  for power in 0..=120 {
    lean = (0.8).powi(power)
    cone = shapes.Cone {
      base: space.zero,
      axis: (along + aside * lean).normalize_or_zero(),
      length: 1.0,
      base_radius: 10_000.0,
      tip_radius: 0.0,
    }

    rim = (aside - along * lean).normalize_or_zero() * 10_000.0
    expect Obstacles([:cone(cone)]).near(Segment { from: rim, to: rim }, 0.0).size == 1
  }
}

test "distant shapes are left out" {
  row = List.filled_by(9, i => Shape.ball(shapes.Ball {
    center: vec(F64(i), 0.0, 0.0),
    radius: 0.2,
  }))

  segment = Segment { from: vec(3.0, -5.0, 0.0), to: vec(3.0, 5.0, 0.0) }
  expect Obstacles(row).near(segment, 0.1) == [row[3]]
}

// A search that kept these would give the same pictures, but slowly.
test "a shape is left out if a segment stops short of its box, or passes one of its edges" {
  tree = Obstacles([Shape.ball(shapes.Ball { center: space.zero, radius: 1.0 })])
  axes = [vec(1.0, 0.0, 0.0), space.up, vec(0.0, 0.0, 1.0)]
  axis = each(0..3)
  (out, across) = (axes[axis] * each(-1.0, 1.0), axes[(axis + 1) % 3])
  expect tree.near(Segment { from: out * 1.2, to: out * 3.0 }, 0.1).is_empty()
  expect tree.near(Segment { from: out * 2.3, to: across * 2.3 }, 0.1).is_empty()
}
