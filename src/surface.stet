// Gets a spark or a lens off the surface that it lies on. A surface counts as part of its solid, so
// without this the spark would be smothered, and the lens would see nothing.
//
// Both try short steps in many directions, but they need different answers.
// - A spark (`spark_start`) takes the first step that's free. Any will do, since it's about to fly,
//   and there are thousands of sparks to place.
// - A lens (`lens_center`) stays where it's put, and lines end all over it. So it's moved straight
//   out, by the average of the free steps, and a wide one only by a sliver.
import ./obstacles { Obstacles }
import ./shapes { Segment }
import ./space { Vec }

// A point that's less than this deep in a solid is on its surface. The thinnest plate that a scene
// can have is 12 times as thick.
const surface_depth = 1e-5
const ways_out = space.even_directions(128)

// A source puts each spark this far along its aim. One that's aimed away from a surface then needs
// no search, but it's `spark_start` that lets a source lie on a surface and point any way.
pub const head_start_length = 1e-4

const pinhole_radius = 1e-8  // Rounding can't tell one side of a smaller lens from the other.

// Returns where a spark's flight begins, given its position after its head start. One whose head
// start would bury it goes without, and so strikes the solid. One that's buried even so stays put.
pub fn spark_start(position: Vec, head_start: Vec, obstacles: Obstacles) -> Vec {
  claim obstacles.holds(position) or identical(result, position)

  // A head start never buries a spark that's born in the open or on a surface.
  claim if not is_buried(position - head_start, obstacles) {
    not obstacles.holds(result) or any point: Vec {
      free_point_beside(point, obstacles) is some(free) and identical(result, free)
    }
  }

  free_point_at(position, obstacles)
    else free_point_at(position - head_start, obstacles)
    else position
}

spec fn is_buried(point: Vec, obstacles: Obstacles) -> Bool {
  obstacles.holds(point) and free_point_beside(point, obstacles) is none
}

// Returns this point, or one just beside it if it's on a surface, or none if it's buried.
fn free_point_at(point: Vec, obstacles: Obstacles) -> Vec? {
  if obstacles.holds(point) { free_point_beside(point, obstacles) } else { point }
}

// Returns a point just beside this one that no shape holds, or none if this one is buried. It tries
// every direction, since in a corner or at a joint the way out of one shape may lead into another.
// It also frees a spark that rounding has put on a surface in mid-flight.
pub fn free_point_beside(point: Vec, obstacles: Obstacles) -> Vec? {
  nearby = obstacles.near(Segment { from: point, to: point }, surface_depth)
  for way in ways_out {
    beside = point + way * surface_depth
    if nearby.all(shape => shape.contact(Segment { from: beside, to: beside }) is none) {
      return beside
    }
  }

  none
}

// Returns where the lens of a camera at this point stands. Any but a pinhole moves by only a sliver
// of its own width, so that if it's half buried, it stays so.
pub fn lens_center(at: Vec, radius: F64, obstacles: Obstacles) -> Vec {
  step = step_straight_out(at, obstacles)
  share = if radius < pinhole_radius { 1.0 } else { min(radius / 1000.0 / step.length(), 1.0) }
  at + step * share
}

// Returns the step that takes a point on a surface straight out from it. It's zero for a point
// that's buried or in the open. One that's only just outside is on it too, since rounding may have
// put it there, and could still block the lines that end at it.
fn step_straight_out(point: Vec, obstacles: Obstacles) -> Vec {
  free_ways = ways_out.filter(way => not obstacles.holds(point + way * surface_depth))
  if free_ways.size == ways_out.size and not obstacles.holds(point) { return space.zero }
  var outward = space.zero
  for way in free_ways { outward += way }
  step = outward.normalize_or_zero() * surface_depth
  if not obstacles.holds(point + step) { return step }
  (free_point_beside(point, obstacles) else point) - point
}
