// How much of each pixel in one row a disk covers, and where. Lengths are in pixels, right and down
// from the disk's center.
import ./ranges { Share }

// A place within a pixel, from its top left corner.
pub data Spot { x: Share, y: Share }

// `spot` is as likely to be anywhere in the covered area, so that a ray through it favors no part
// of the lens.
pub data Cover { area: F64, spot: Spot }

const chords = 8

// The disk is measured along evenly spaced chords, which `shift` moves down within the row. It
// fills the row's whole height as far as `inner` from its center, and none of it beyond `outer`.
pub type DiskRow { half_chords: [F64; chords], shift: Share, inner: F64, pub readonly outer: F64 }

// `top` is the row's upper edge, and `shift` is a random number.
pub fn DiskRow.new(radius: F64, top: F64, shift: Share) -> DiskRow {
  var half_chords = [0.0; chords]
  for chord, edit half in half_chords { half = half_chord(radius, top + height_of(chord, shift)) }
  inner = half_chord(radius, max(-top, top + 1.0))
  DiskRow { half_chords, shift, inner, outer: half_chord(radius, (0.0).clamp(top, top + 1.0)) }
}

// `left` is the pixel's left edge, and `chance` is a random spot.
pub fn DiskRow.cover(self, left: F64, chance: Spot) -> Cover? {
  if -@inner <= left <= @inner - 1.0 { return Cover { area: 1.0, spot: chance } }

  // The pieces of the chords that cross the pixel are laid end to end, and chance picks a place.
  var starts = [0.0; chords], ends = [0.0; chords]
  for chord, half in @half_chords {
    starts[chord] = (-half - left).clamp(0.0, 1.0)
    ends[chord] = (half - left).clamp(0.0, 1.0)
  }

  length = ends.sum() - starts.sum()
  var rest = chance.x * length
  for chord in 0..chords {
    x = starts[chord] + rest
    if x < ends[chord] {
      return Cover { area: length / F64(chords), spot: Spot { x, y: height_of(chord, @shift) } }
    }

    rest = x - ends[chord]
  }

  none
}

fn height_of(chord: Int, shift: Share) -> F64 { (F64(chord) + shift) / F64(chords) }

fn half_chord(radius: F64, y: F64) -> F64 { max(radius * radius - y * y, 0.0).sqrt() }
