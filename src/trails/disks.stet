// Draws a blurred spark as a line of disks, with one ray for each pixel that a disk covers.
part of trails

// A blurred spark on the sensor, at a fraction of its tick. `grain` is two random numbers, which
// choose where in each pixel its ray lands.
data Disk { moment: F64, center: Place, blur: F64, grain: Place }

// A place within a pixel, from its top left corner.
data Spot { x: Share, y: Share }

// `spot` is as likely to be anywhere in the covered area, so that a ray through it favors no part
// of the lens.
data Cover { area: F64, spot: Spot }

const chords = 8

// How much of each pixel in one row a disk covers. Lengths are in pixels, right and down from its
// center. The disk is measured along evenly spaced chords, which `shift` moves down within the row.
// It fills the row's whole height as far as `inner` from its center, and none of it beyond `outer`.
type DiskRow { half_chords: [F64; chords], shift: Share, inner: F64, outer: F64 }

// Thousands of disks may overlap, so they're added up a row at a time, and each pixel gets one hit.
fn Streak.as_disks(self, count: Int) -> List<Hit> {
  claim if succeeds {
    every hit in result { @lights(hit.pixel) }
  }

  claim if succeeds { result.size <= @lens.width * @lens.height }

  var rng = random.new(@step.seed)
  grains = List.filled_by(count, _ => vec2(rng.float(), rng.float()))
  disks = List.filled_by(count, index => @disk_at((F64(index) + 0.5) / F64(count), grains[index]))
  var low = disks[0].low(), high = disks[0].high()
  for disk in disks {
    low = low.min(disk.low())
    high = high.max(disk.high())
  }

  (top, bottom) = covered(low.y, high.y, @lens.height)
  (left, right) = covered(low.x, high.x, @lens.width)
  light = @light / F64(count)
  var hits = List<Hit>(), shares = List.filled(right - left, 0.0)
  for y in top..bottom {
    invariant hits.size <= y * @lens.width

    shares.fill(0.0)
    for disk in disks {
      // Only a clear ray gives a pixel a share.
      invariant every at, share in shares { share == 0.0 or @lights(y * @lens.width + left + at) }

      @add_row(disk, y, left, edit shares)
    }

    for at, share in shares {
      if share == 0.0 { continue }
      counts = Counts.rounded(light * share, rng.float())
      hits.push(Hit { pixel: y * @lens.width + left + at, counts })
    }
  }

  hits
}

fn Streak.disk_at(self, moment: F64, grain: Place) -> Disk {
  point = @local.at(moment)
  Disk { moment, center: @lens.project(point, Place.zero()), blur: @lens.blur(point.z), grain }
}

fn Disk.low(self) -> Place { @center - vec2(@blur, @blur).abs() }
fn Disk.high(self) -> Place { @center + vec2(@blur, @blur).abs() }

// Adds the share of a disk's light that each pixel of a row gets, by one ray for each. The shares
// start at column `left`.
fn Streak.add_row(self, disk: Disk, y: Int, left: Int, edit shares: [F64]) {
  proved require identical(disk, @disk_at(disk.moment, disk.grain)), 0 <= y < @lens.height

  claim every at, share in shares {
    identical(share, (old shares)[at]) or @lights(y * @lens.width + left + at)
  }

  if not (disk.low().y - 1.0 < F64(y) < disk.high().y) { return }
  Disk { moment, center, blur, grain } = disk
  whole = 1.0 / (pi * blur * blur)
  top = F64(y) - center.y
  row = DiskRow(blur.abs(), top, grain.y)
  (first, end) = covered(center.x - row.outer, center.x + row.outer, @lens.width)
  for x in first..end {
    edge = F64(x) - center.x
    cover = row.cover(edge, scattered(grain, edge, top)) else continue
    if not @is_hidden(Ray { moment, aperture: aimed(x, y, cover.spot, center, blur) }) {
      shares[x - left] += whole * cover.area
    }
  }
}

// Returns a random spot that differs from pixel to pixel, so that a disk's rays don't form a grid,
// which a grating could block all at once.
fn scattered(grain: Place, left: F64, top: F64) -> Spot {
  moved = grain + vec2(left + top, left - top).times(vec2(golden_fraction, silver_fraction))
  Spot { x: moved.x - moved.x.floor(), y: moved.y - moved.y.floor() }
}

// Returns the part of the aperture whose light lands on this spot of a pixel, in a disk.
fn aimed(x: Int, y: Int, spot: Spot, center: Place, blur: F64) -> Place {
  vec2(F64(x) - center.x + spot.x, center.y - F64(y) - spot.y) / blur
}

// Returns the range of rows or columns that reach from `low` to `high`, and are in the picture.
fn covered(low: F64, high: F64, size: Int) -> (Int, Int) {
  (low.to_int_clamped(0, size), (high + 1.0).to_int_clamped(0, size))
}

// `top` is the row's upper edge, and `shift` is a random number.
fn DiskRow.new(radius: F64, top: F64, shift: Share) -> DiskRow {
  var half_chords = [0.0; chords]
  for chord, edit half in half_chords { half = half_chord(radius, top + height_of(chord, shift)) }
  inner = half_chord(radius, max(-top, top + 1.0))
  DiskRow { half_chords, shift, inner, outer: half_chord(radius, (0.0).clamp(top, top + 1.0)) }
}

// `left` is the pixel's left edge, and `chance` is a random spot.
fn DiskRow.cover(self, left: F64, chance: Spot) -> Cover? {
  if -@inner <= left <= @inner - 1.0 { return Cover { area: 1.0, spot: chance } }

  // The pieces of the chords that cross the pixel are laid end to end, and chance picks a place.
  var starts = [0.0; chords], ends = [0.0; chords]
  for chord, half in @half_chords {
    starts[chord] = (-half - left).clamp(0.0, 1.0)
    ends[chord] = (half - left).clamp(0.0, 1.0)
  }

  length = ends.sum() - starts.sum()
  var rest = chance.x * length
  for chord in 0..chords {
    x = starts[chord] + rest
    if x < ends[chord] {
      return Cover { area: length / F64(chords), spot: Spot { x, y: height_of(chord, @shift) } }
    }

    rest = x - ends[chord]
  }

  none
}

fn height_of(chord: Int, shift: Share) -> F64 { (F64(chord) + shift) / F64(chords) }

fn half_chord(radius: F64, y: F64) -> F64 { max(radius * radius - y * y, 0.0).sqrt() }
