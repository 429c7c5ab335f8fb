// The terms behind the claims that a spark in plain view is seen.
part of trails

// Whether a step starts in the picture, and stays a centimeter in front of the lens.
spec fn is_in_frame(local: Segment, lens: Lens) -> Bool {
  local.from.z >= 0.01
    and local.to.z >= 0.01
    and is_in_picture(lens.project(local.from, Place.zero()), lens)
}

spec fn lands_in_picture(local: Segment, lens: Lens) -> Bool {
  every ray: Ray {
    is_in_picture(lens.project(local.at(ray.moment), ray.aperture), lens)
  }
}

spec fn is_in_picture(place: Place, lens: Lens) -> Bool {
  0.0 <= place.x <= F64(lens.width) and 0.0 <= place.y <= F64(lens.height)
}

// Whether this is the whole of that step. Its light falls off with the square of the distance, and
// only the scene's own shapes can hide it.
spec fn Streak.is_all_of(self, step: Step, lens: Lens, obstacles: Obstacles) -> Bool {
  local = local_path(step, lens)
  brightness = step.power * step.glint * counts_per_tick / local.at(0.5).length_squared()
  identical(self, Streak { ..self, step, lens, local, light: color(step.heat) * brightness })
    and every shape in @nearby { obstacles.has(shape) }
}

spec fn Streak.is_in_plain_view(self) -> Bool {
  lands_in_picture(@local, @lens) and every ray: Ray { not @is_hidden(ray) }
}
