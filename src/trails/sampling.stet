// How many rays or disks a streak is drawn with. They share its light, so more of them give less
// grain and take longer. The numbers here are a trade between the two, and aren't exact for any
// reason, but changing one changes every photograph.
part of trails

// Even a still, sharp spark samples the lens and its tick in a few places.
const base_rays = 3.0

// A moving spark sweeps a band. This many rays for each of its pixels leave no gaps in the line.
const rays_per_swept_pixel = 6.0

// A blur also gets this many times its reach squared, about one ray for every ten of its pixels.
// That's sparse, since the rays of successive steps fill each other's gaps.
const rays_per_squared_reach = 0.3

// Disks are at most a quarter of their radius apart, so that a line of them has a smooth edge.
const disks_per_radius = 4.0

// A few rays try whether a spark is partly hidden. If so, it gets many, since most may be lost.
const trial_rays = 4
const partly_hidden_rays = 128.0

const most_samples = 50_000  // A longer streak has the same light, and is only grainier.

// The streak is `length` pixels long, and its light lands up to `reach` pixels to either side.
fn Streak.ray_count(self, length: F64, reach: F64) -> Int {
  for_band = rays_per_swept_pixel * (2.0 * reach) * length
  for_blur = rays_per_squared_reach * reach * reach * @flash()
  samples(max(base_rays + for_band + for_blur, @least_rays()))
}

// `blur` is the radius of the smallest disk, which has a ray for each of its pixels.
fn Streak.disk_count(self, length: F64, blur: F64) -> Int {
  for_line = disks_per_radius * length / blur
  for_least_rays = @least_rays() / (pi * blur * blur)
  samples(1.0 + max(for_line, for_least_rays))  // The 1 rounds it up.
}

fn samples(wanted: F64) -> Int { wanted.to_int_clamped(1, most_samples) }

// A flash outshines the steps around it, so it needs more rays, to be smooth by itself.
fn Streak.flash(self) -> F64 { max(@step.glint, 1.0) }

fn Streak.least_rays(self) -> F64 {
  if @is_partly_hidden() { partly_hidden_rays * @flash() } else { 0.0 }
}

// Guesses whether part of the lens is hidden, and part is clear. It doesn't try the rays that are
// drawn, or else the lucky ones would be kept too often.
fn Streak.is_partly_hidden(self) -> Bool {
  if @nearby.is_empty() { return false }
  var rng = random.stream(@step.seed, 1)
  Spiral(trial_rays, edit rng).any(aperture => @is_hidden(Ray { moment: 0.5, aperture }))
    and not @nearby.any(shape => @is_eclipsed_by(shape))
}

// Every shape is convex, so it hides all of the lens if it hides the corners of a square around it.
fn Streak.is_eclipsed_by(self, shape: Shape) -> Bool {
  [vec2(-1.0, -1.0), vec2(1.0, 1.0), vec2(-1.0, 1.0), vec2(1.0, -1.0)].all(corner => {
    shape.contact(Segment { from: @step.path.at(0.5), to: @lens.point_on(corner) }) is not none
  })
}
