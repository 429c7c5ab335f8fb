// All of a scene's shapes, in a tree of bounding boxes, so that a line is tested against only a
// few.
part proofs/obstacles

import ./shapes { Contact, Segment, Shape }
import ./space { Vec, vec }

// The tree is stored in preorder.
pub type Obstacles { nodes: List<Node> }
  claim every at in 0..@nodes.size { holds_its_shapes(@nodes, at) }

// A leaf has a shape. `end` is the position of the first node that isn't below this one.
data Node { bounds: Bounds, end: Size, shape: Shape? }
data Bounds { low: Vec, high: Vec }

pub data Search { first: Contact?, came_near: Bool }

// Bounds are widened by this much, so that rounding can't hide a shape that a line just touches.
const slack = 1e-6

pub fn Obstacles.new(take shapes: List<Shape>) -> Obstacles {
  // No shape is lost, and none is made up.
  claim every shape: Shape { result.has(shape) == is_among(shape, old shapes) }

  var nodes = List<Node>()
  if not shapes.is_empty() { add_tree(edit nodes, edit shapes) }
  Obstacles { nodes }
}

pub fn Obstacles.first_contact(self, segment: Segment) -> Contact? {
  // It's the earliest contact with any shape that's near, and it's a real one.
  claim every shape: Shape {
    if @is_near(shape, segment, 0.0) { is_no_later(result, shape.contact(segment)) }
  }

  claim result is none
    or any shape: Shape { @has(shape) and identical(result, shape.contact(segment)) }

  @search(segment).first
}

// Returns the first contact, and whether any shape was near enough to be tried.
pub fn Obstacles.search(self, segment: Segment) -> Search {
  var first: Contact? = none, came_near = false
  spec var tried = List<Shape>()
  @each_near(segment, 0.0, shape => {
    invariant every each in tried { is_no_later(first, each.contact(segment)) }
    invariant if first is some(found) { found.fraction < 2.0 }

    spec tried = tried + [shape]
    came_near = true
    if shape.contact(segment) is some(found) and found.fraction < (first?.fraction else 2.0) {
      first = found
    }
  })

  prove every shape: Shape {
    if @is_near(shape, segment, 0.0) { is_among(shape, tried) }
  }

  Search { first, came_near }
}

// Whether the point is inside a shape, or exactly on one.
pub fn Obstacles.holds(self, point: Vec) -> Bool {
  @first_contact(Segment { from: point, to: point }) is not none
}

// Returns every shape that comes within `margin` of the segment, and perhaps some others.
pub fn Obstacles.near(self, segment: Segment, margin: F64) -> List<Shape> {
  claim every shape: Shape {
    if @is_near(shape, segment, margin) { is_among(shape, result) }
  }

  claim every shape in result { @has(shape) }

  var found = List<Shape>()
  @each_near(segment, margin, shape => found.push(shape))
  found
}

pub spec fn Obstacles.has(self, shape: Shape) -> Bool { is_leaf(shape, @nodes) }

// A shape is near unless a box in the tree is around it, and the segment misses that box.
pub spec fn Obstacles.is_near(self, shape: Shape, segment: Segment, margin: F64) -> Bool {
  @has(shape) and every node in @nodes {
    if encloses(node.bounds, bounds_of(shape)) {
      node.bounds.is_crossed(segment.at(0.5), (segment.to - segment.from) / 2.0, margin + slack)
    }
  }
}

pub spec fn is_among(shape: Shape, shapes: [Shape]) -> Bool {
  any each in shapes { identical(each, shape) }
}

// A fraction is at most about 1, so the test against 2 only leaves out a NaN.
pub spec fn is_no_later(first: Contact?, other: Contact?) -> Bool {
  if other is some(later) and later.fraction < 2.0 {
    first is some(found) and found.fraction <= later.fraction
  } else {
    true
  }
}

fn Obstacles.each_near(self, segment: Segment, margin: F64, visit: fn(Shape)) {
  middle = segment.at(0.5)
  half_step = (segment.to - segment.from) / 2.0
  var at = 0
  while at < @nodes.size {
    node = @nodes[at]
    if node.bounds.is_crossed(middle, half_step, margin + slack) {
      if node.shape is some(shape) { visit(shape) }
      at += 1
    } else {
      at = node.end
    }
  }
}

// Splits the shapes in half, along the axis on which their middles are most spread out.
fn add_tree(edit nodes: List<Node>, edit shapes: [Shape]) {
  require shapes.size > 0

  claim nodes.size == old nodes.size + 2 * shapes.size - 1
  claim identical(nodes[..old nodes.size], old nodes)
  claim every at in old nodes.size..nodes.size { holds_its_shapes(nodes, at) }
  claim every shape: Shape {
    is_leaf(shape, nodes[old nodes.size..]) == is_among(shape, old shapes)
  }

  at = nodes.size
  bounds = enclosing(shapes.map(bounds_of))
  if shapes.size == 1 {
    return nodes.push(Node { bounds, end: at + 1, shape: shapes[0] })
  }

  middles = enclosing(shapes.map(shape => Bounds.around(bounds_of(shape).middle(), space.zero)))
  axis = (middles.high - middles.low).dominant_axis()
  shapes.sort_by(shape => bounds_of(shape).middle().component(axis))
  half = shapes.size / 2
  nodes.push(Node { bounds, end: at + 2 * shapes.size - 1, shape: none })
  add_tree(edit nodes, edit shapes[..half])
  add_tree(edit nodes, edit shapes[half..])
}

fn bounds_of(shape: Shape) -> Bounds {
  match shape {
    :ball(ball) => Bounds.around(ball.center, vec(1.0, 1.0, 1.0) * ball.radius)
    :box(block) => {
      reach = block.frame.right.abs() * block.half_size.x
        + block.frame.up.abs() * block.half_size.y
        + block.frame.forward.abs() * block.half_size.z
      Bounds.around(block.center, reach)
    }
    :cone(cone) => {
      Vec { x, y, z } = cone.axis
      disk = vec(rim_reach(x, y, z), rim_reach(y, x, z), rim_reach(z, x, y))
      tip = cone.base + cone.axis * cone.length
      enclosing([
        Bounds.around(cone.base, disk * cone.base_radius),
        Bounds.around(tip, disk * cone.tip_radius),
      ])
    }
  }
}

// Returns how far a rim of radius 1 reaches along one of the world's axes, given its own axis's
// parts along that one and the other two. If the axes are all but the same, the subtraction rounds
// the lean away, and a wide rim would stick out of its box by more than `slack`.
fn rim_reach(along: F64, one: F64, other: F64) -> F64 {
  squared = 1.0 - along * along
  if squared > 1e-10 { squared.sqrt() } else { one.hypot(other) }
}

fn enclosing(parts: [Bounds]) -> Bounds {
  claim every part in parts { encloses(result, part) }

  var all = parts[0]
  for part in parts {
    all = Bounds { low: all.low.min(part.low), high: all.high.max(part.high) }
  }

  all
}

fn Bounds.around(center: Vec, reach: Vec) -> Bounds {
  Bounds { low: center - reach, high: center + reach }
}

fn Bounds.middle(self) -> Vec { (@low + @high) / 2.0 }

// A segment misses a box only if one of six axes separates them: the box's three, and those at
// right angles to both the segment and one of the box's.
fn Bounds.is_crossed(self, middle: Vec, half_step: Vec, margin: F64) -> Bool {
  reach = (@high - @low) / 2.0 + vec(margin, margin, margin)
  gap = middle - @middle()
  run = half_step.abs()
  if gap.x.abs() > reach.x + run.x
      or gap.y.abs() > reach.y + run.y
      or gap.z.abs() > reach.z + run.z {
    return false
  }

  across = half_step.cross(gap).abs()
  across.x <= reach.y * run.z + reach.z * run.y
    and across.y <= reach.x * run.z + reach.z * run.x
    and across.z <= reach.x * run.y + reach.y * run.x
}
