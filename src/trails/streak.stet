// A step as the camera sees it, and whether a solid blocks one of its rays.
part of trails

// `local` is the path relative to the lens. Only the `nearby` shapes could hide any of it.
data Streak { step: Step, lens: Lens, local: Segment, light: Vec, nearby: List<Shape> }

// A line from the spark, at a fraction of its tick, to a part of the lens. Rounding may put a point
// of the rim just outside it.
data Ray { moment: F64, aperture: Place }
  where 0.0 <= moment <= 1.0 and aperture.length_squared() <= 1.000000001

fn local_path(step: Step, lens: Lens) -> Segment {
  Segment { from: lens.to_local(step.path.from), to: lens.to_local(step.path.to) }
}

// Returns every shape that could block one of the step's rays, and perhaps some others.
fn shapes_near(step: Step, lens: Lens, obstacles: Obstacles) -> List<Shape> {
  // Every ray stays within this margin of the line from the step's middle to the lens's.
  margin = max(lens.radius, (step.path.to - step.path.from).length() / 2.0)
  obstacles.near(Segment { from: step.path.at(0.5), to: lens.at }, margin)
}

fn Streak.is_hidden(self, ray: Ray) -> Bool {
  @nearby.any(shape => {
    shape.contact(Segment { from: @step.path.at(ray.moment), to: @lens.point_on(ray.aperture) })
      is not none
  })
}
