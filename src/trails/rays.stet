// Draws a nearly sharp spark, by sending rays from it through the lens.
part of trails

// The rays are spread over the aperture and over the tick.
fn Streak.as_rays(self, count: Size) -> List<Hit> {
  claim if succeeds {
    every hit in result { @lights(hit.pixel) }
  }

  claim if succeeds { result.size <= 4 * count }
  claim if succeeds and count > 0 and @is_in_plain_view() { not result.is_empty() }

  light = @light / F64(count)
  var hits = List<Hit>(), moment = F64(@step.seed >> 32) / 4_294_967_296.0
  var rng = random.new(@step.seed)
  hits.reserve(4 * count)
  for aperture in Spiral(count, edit rng) {
    moment = (moment + silver_fraction).floor_mod(1.0)
    if @is_hidden(Ray { moment, aperture }) { continue }
    spread(light, rng.float(), @lens.project(@local.at(moment), aperture), @lens, edit hits)
  }

  hits
}

// Shares a ray's light among the four pixels whose centers are around it.
fn spread(light: Vec, dither: F64, place: Place, lens: Lens, edit hits: List<Hit>) {
  claim old hits.size <= hits.size <= old hits.size + 4 and hits[..old hits.size] == old hits
  claim every hit in hits[old hits.size..] { is_beside(hit.pixel, place, lens) }
  claim if succeeds and is_in_picture(place, lens) { hits.size > old hits.size }

  corner = (place - vec2(0.5, 0.5)).map(F64.floor)
  left = corner.x.to_int(-1, lens.width - 1) else return
  top = corner.y.to_int(-1, lens.height - 1) else return
  for y in max(top, 0)..min(top + 2, lens.height) {
    invariant hits.size <= old hits.size + 2 * (y - top)

    for x in max(left, 0)..min(left + 2, lens.width) {
      share = (1.0 - (place.x - 0.5 - F64(x)).abs()) * (1.0 - (place.y - 0.5 - F64(y)).abs())
      hits.push(Hit { pixel: y * lens.width + x, counts: Counts.rounded(light * share, dither) })
    }
  }
}
