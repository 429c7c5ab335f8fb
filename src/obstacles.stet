// All of a scene's shapes, in a tree of bounding boxes, so that a line is tested against only a
// few.
import ./shapes { Contact, Segment, Shape }
import ./space { Vec, vec }

// The tree is stored in preorder.
pub type Obstacles { nodes: List<Node> }

// A leaf has a shape. `end` is the position of the first node that isn't below this one.
data Node { bounds: Bounds, end: Size, shape: Shape? }
data Bounds { low: Vec, high: Vec }

// Bounds are widened by this much, so that rounding can't hide a shape that a line just touches.
const slack = 1e-6

pub fn Obstacles.new(take shapes: List<Shape>) -> Obstacles {
  var nodes = List<Node>()
  if not shapes.is_empty() { add_tree(edit nodes, edit shapes) }
  Obstacles { nodes }
}

pub fn Obstacles.first_contact(self, segment: Segment) -> Contact? {
  var first: Contact? = none
  @each_near(segment, 0.0, shape => {
    if shape.contact(segment) is some(found) and found.fraction < (first?.fraction else 2.0) {
      first = found
    }
  })

  first
}

// Returns every shape that comes within `margin` of the segment, and perhaps some others.
pub fn Obstacles.near(self, segment: Segment, margin: F64) -> List<Shape> {
  var found = List<Shape>()
  @each_near(segment, margin, shape => found.push(shape))
  found
}

fn Obstacles.each_near(self, segment: Segment, margin: F64, visit: fn(Shape)) {
  middle = segment.at(0.5)
  half_step = (segment.to - segment.from) / 2.0
  var at = 0
  while at < @nodes.size {
    node = @nodes[at]
    if node.bounds.is_crossed(middle, half_step, margin + slack) {
      if node.shape is some(shape) { visit(shape) }
      at += 1
    } else {
      at = node.end
    }
  }
}

// Splits the shapes in half, along the axis on which their middles are most spread out.
fn add_tree(edit nodes: List<Node>, edit shapes: [Shape]) {
  at = nodes.size
  bounds = enclosing(shapes.map(bounds_of))
  if shapes.size == 1 {
    return nodes.push(Node { bounds, end: at + 1, shape: shapes[0] })
  }

  middles = enclosing(shapes.map(shape => Bounds.around(bounds_of(shape).middle(), space.zero)))
  axis = (middles.high - middles.low).dominant_axis()
  shapes.sort_by(shape => bounds_of(shape).middle().component(axis))
  half = shapes.size / 2
  nodes.push(Node { bounds, end: at + 2 * shapes.size - 1, shape: none })
  add_tree(edit nodes, edit shapes[..half])
  add_tree(edit nodes, edit shapes[half..])
}

fn bounds_of(shape: Shape) -> Bounds {
  match shape {
    :ball(ball) => Bounds.around(ball.center, vec(1.0, 1.0, 1.0) * ball.radius)
    :box(block) => {
      reach = block.frame.right.abs() * block.half_size.x
        + block.frame.up.abs() * block.half_size.y
        + block.frame.forward.abs() * block.half_size.z
      Bounds.around(block.center, reach)
    }
    :cone(cone) => {
      disk = cone.axis.map(part => max(1.0 - part * part, 0.0).sqrt())
      tip = cone.base + cone.axis * cone.length
      enclosing([
        Bounds.around(cone.base, disk * cone.base_radius),
        Bounds.around(tip, disk * cone.tip_radius),
      ])
    }
  }
}

fn enclosing(parts: [Bounds]) -> Bounds {
  var all = parts[0]
  for part in parts {
    all = Bounds { low: all.low.min(part.low), high: all.high.max(part.high) }
  }

  all
}

fn Bounds.around(center: Vec, reach: Vec) -> Bounds {
  Bounds { low: center - reach, high: center + reach }
}

fn Bounds.middle(self) -> Vec { (@low + @high) / 2.0 }

// A segment misses a box only if one of six axes separates them: the box's three, and those at
// right angles to both the segment and one of the box's.
fn Bounds.is_crossed(self, middle: Vec, half_step: Vec, margin: F64) -> Bool {
  reach = (@high - @low) / 2.0 + vec(margin, margin, margin)
  gap = middle - @middle()
  run = half_step.abs()
  if gap.x.abs() > reach.x + run.x
      or gap.y.abs() > reach.y + run.y
      or gap.z.abs() > reach.z + run.z {
    return false
  }

  across = half_step.cross(gap).abs()
  across.x <= reach.y * run.z + reach.z * run.y
    and across.y <= reach.x * run.z + reach.z * run.x
    and across.z <= reach.x * run.y + reach.y * run.x
}
