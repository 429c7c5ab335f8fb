// All of the terms that the claims about trails use. The other parts have no spec functions.
part of trails

// That a pixel is lit only along a clear line

spec fn Streak.lights(self, pixel: Int) -> Bool {
  any ray: Ray { reaches(ray, @local, @lens, pixel) and not @is_hidden(ray) }
}

// A sharp spark's ray lands beside the pixel, and a blurred one's is aimed at a pixel of its disk.
spec fn reaches(ray: Ray, local: Segment, lens: Lens, pixel: Int) -> Bool {
  point = local.at(ray.moment)
  is_beside(pixel, lens.project(point, ray.aperture), lens) or any y in 0..lens.height {
    any x in 0..lens.width {
      center = lens.project(point, Place.zero())
      pixel == y * lens.width + x and any spot: Spot {
        identical(ray.aperture, aimed(x, y, spot, center, lens.blur(point.z)))
      }
    }
  }
}

spec fn is_beside(pixel: Int, place: Place, lens: Lens) -> Bool {
  (place.x - 0.5).floor().to_int(-1, lens.width - 1) is some(left)
    and (place.y - 0.5).floor().to_int(-1, lens.height - 1) is some(top)
    and 0 <= pixel < lens.width * lens.height
    and left <= pixel % lens.width <= left + 1
    and top <= pixel / lens.width <= top + 1
}

// This doesn't call `shapes_near` or `is_hidden`, so that a slip in either breaks the proof.
spec fn is_clear(ray: Ray, step: Step, lens: Lens, obstacles: Obstacles) -> Bool {
  line = Segment { from: step.path.at(ray.moment), to: lens.point_on(ray.aperture) }
  axis = Segment { from: step.path.at(0.5), to: lens.at }
  width = max(lens.radius, (step.path.to - step.path.from).length() / 2.0)
  every shape: Shape {
    if obstacles.is_near(shape, axis, width) { shape.contact(line) is none }
  }
}

// That a spark in plain view is seen

// Whether a step starts in the picture, and stays a centimeter in front of the lens.
spec fn is_in_frame(local: Segment, lens: Lens) -> Bool {
  local.from.z >= 0.01
    and local.to.z >= 0.01
    and is_in_picture(lens.project(local.from, Place.zero()), lens)
}

spec fn lands_in_picture(local: Segment, lens: Lens) -> Bool {
  every ray: Ray {
    is_in_picture(lens.project(local.at(ray.moment), ray.aperture), lens)
  }
}

spec fn is_in_picture(place: Place, lens: Lens) -> Bool {
  0.0 <= place.x <= F64(lens.width) and 0.0 <= place.y <= F64(lens.height)
}

// Whether this is the whole of that step. Its light falls off with the square of the distance, and
// only the scene's own shapes can hide it.
spec fn Streak.is_all_of(self, step: Step, lens: Lens, obstacles: Obstacles) -> Bool {
  local = local_path(step, lens)
  brightness = step.power * step.glint * counts_per_tick / local.at(0.5).length_squared()
  identical(self, Streak { ..self, step, lens, local, light: color(step.heat) * brightness })
    and every shape in @nearby { obstacles.has(shape) }
}

spec fn Streak.is_in_plain_view(self) -> Bool {
  lands_in_picture(@local, @lens) and every ray: Ray { not @is_hidden(ray) }
}
