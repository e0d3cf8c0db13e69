// Softens the seams between squares in a decoded picture, where a small step in brightness catches
// the eye. Each square bends its own edges toward its neighbors', and the detail in it is kept.
//
// Nearly half of the step across a seam is made up on each side, fading to nothing over the length
// of a ramp. Each bend is rounded, so they have to go in order: left, right, top and bottom.
must not panic

import ./scales { Extent, most_pixels }
import ./strokes { Area, Painting, Stroke, is_large, is_small }
import ./tiles { Rows, margin }

const lanes = 16

// The row above and the row below each boundary between bands, from the top, and with margins.
pub data Seams { rows: List<List<u8>> }

pub spec fn Seams.suit(self, painting: Painting) -> Bool {
  @rows.size == 2 * (painting.bands.size - 1)
    and every row in @rows { row.size == painting.width + 2 * margin }
}

// Whether a list of this size has the rows, between margins.
spec fn is_canvas(size: Int, rows: Rows) -> Bool {
  rows.top < rows.bottom and size == (rows.bottom - rows.top) * rows.stride + 2 * margin
}

// Whether a seam above row y is inside the rows, or else on a boundary between bands.
spec fn is_at_hand(painting: Painting, y: Int, rows: Rows) -> Bool {
  y == 0 or y == painting.height or rows.top < y < rows.bottom or y % painting.band_rows == 0
}

// Softens one slice. `before` is a copy of `grays`.
pub simd fn soften(painting: Painting, seams: Seams, rows: Rows, before: [u8], edit grays: [u8]) {
  proved require painting.has_slice(rows.top, rows.bottom), rows.stride == painting.width
  proved require seams.suit(painting), is_canvas(grays.size, rows), before.size == grays.size

  number = rows.top / painting.band_rows
  band = painting.bands[number]
  for strokes in [band.flats[..], band.copies, painting.large_strokes(number)] {
    for stroke in strokes {
      proof seams_are_at_hand(painting, stroke.area(painting.scale), rows)

      // The smallest squares are all edge, and are only used where the detail is sharp.
      if stroke.square.level > 1 {
        soften_stroke(painting, seams, stroke, rows, before, edit grays)
      }
    }
  }
}

proof fn seams_are_at_hand(painting: Painting, area: Area, rows: Rows) {
  require painting.has_slice(rows.top, rows.bottom), area.top < area.bottom <= painting.height
  require is_small(area, rows.top / painting.band_rows, painting.band_rows)
    or is_large(area, painting.height, painting.band_rows)
  claim is_at_hand(painting, area.top, rows) and is_at_hand(painting, area.bottom, rows)
}

simd fn soften_stroke(
  painting: Painting,
  seams: Seams,
  stroke: Stroke,
  rows: Rows,
  before: [u8],
  edit grays: [u8],
) {
  proved require stroke.fits(painting.width, painting.height, painting.scale)
  proved require is_at_hand(painting, stroke.area(painting.scale).top, rows)
  proved require is_at_hand(painting, stroke.area(painting.scale).bottom, rows)
  proved require rows.stride == painting.width, seams.suit(painting)
  proved require is_canvas(grays.size, rows), before.size == grays.size

  // A file with coarse brightness had a tight budget, and so has larger errors. They're about the
  // same in total for every square, and so are smaller for each pixel of a large one.
  limit = F32(4 * (255 >> painting.precision)) / F32(stroke.square.side())
  reach = stroke.square.side() / 4 * painting.scale
  area = stroke.area(painting.scale)

  across = Ramp { limit, length: min(reach, area.right - area.left) }
  (first, end) = (max(area.top, rows.top), min(area.bottom, rows.bottom))
  if area.left > 0 {
    across.bend_side(area.left, 1, first, end, rows, before, edit grays)
  }

  if area.right < painting.width {
    across.bend_side(area.right - 1, -1, first, end, rows, before, edit grays)
  }

  down = Ramp { limit, length: min(reach, area.bottom - area.top) }
  if area.top > 0 {
    (above, below) = rows_around(painting, seams, area.top, rows, before)
    down.bend_row(area, area.top, 1, below, above, rows, edit grays)
  }

  if area.bottom < painting.height {
    (above, below) = rows_around(painting, seams, area.bottom, rows, before)
    down.bend_row(area, area.bottom - 1, -1, above, below, rows, edit grays)
  }
}

// Rows y - 1 and y, as they were before any softening.
inline fn rows_around(
  painting: Painting,
  seams: Seams,
  y: Int,
  rows: Rows,
  before: [u8],
) -> ([u8], [u8]) {
  proved require 0 < y < painting.height, is_at_hand(painting, y, rows)
  proved require rows.stride == painting.width, seams.suit(painting), is_canvas(before.size, rows)
  claim result.0.size >= painting.width + margin and result.1.size >= painting.width + margin

  if rows.top < y < rows.bottom {
    start = margin + (y - rows.top) * rows.stride
    return (before[start - rows.stride..], before[start..])
  }

  boundary = y / painting.band_rows - 1
  (seams.rows[2 * boundary][margin..], seams.rows[2 * boundary + 1][margin..])
}

// A step of more than `limit` gray levels is taken to be mostly a real edge in the photograph.
data Ramp { limit: F32, length: Extent }

inline fn Ramp.step(self, inside: u8, outside: u8) -> F32 {
  step = F32(i32(outside) - i32(inside))
  at_most = if step < @limit { step } else { @limit }
  if at_most > -@limit { at_most } else { -@limit }
}

// How much of the step is made up this far from the seam.
inline fn Ramp.share(self, distance: Int) -> F32 {
  F32(max(@length - distance, 0)) / F32(2 * @length + 2)
}

// Bends a left or a right edge, which is in column `edge`, in the rows from `first` up to `end`.
// Adding `inward` moves away from the seam.
inline fn Ramp.bend_side(
  self,
  edge: Int,
  inward: Int,
  first: Int,
  end: Int,
  rows: Rows,
  before: [u8],
  edit grays: [u8],
) {
  proved require 0 <= edge < rows.stride, rows.top <= first, end <= rows.bottom
  proved require inward == 1 or inward == -1, -1 <= edge + inward * @length <= rows.stride
  proved require is_canvas(grays.size, rows), before.size == grays.size

  for done in 0..@length by lanes {
    var shares = [F32(0); lanes]
    for k in 0..lanes {
      shares[k] = @share(done + if inward > 0 { k } else { lanes - 1 - k })
    }

    offset = if inward > 0 { done } else { 1 - lanes - done }
    for y in first..end {
      at = margin + (y - rows.top) * rows.stride + edge
      bend(
        edit grays[at + offset..][..lanes],
        [@step(before[at], before[at - inward]); lanes],
        shares,
      )
    }
  }
}

// Bends a top or a bottom edge, which is in row `edge`, as far as its ramp lies in `rows`.
inline fn Ramp.bend_row(
  self,
  area: Area,
  edge: Int,
  inward: Int,
  inside: [u8],
  outside: [u8],
  rows: Rows,
  edit grays: [u8],
) {
  proved require 0 <= area.left, area.right <= rows.stride, is_canvas(grays.size, rows)
  proved require 0 <= edge <= most_pixels, inward == 1 or inward == -1
  proved require inside.size >= area.right + lanes, outside.size >= area.right + lanes

  (first, end) = if inward > 0 { (edge, edge + @length) } else { (edge + 1 - @length, edge + 1) }
  if first >= rows.bottom or end <= rows.top { return }
  for x in area.left..area.right by lanes {
    (ours, theirs, width) =
      (inside[x..][..lanes], outside[x..][..lanes], i32(min(area.right - x, lanes)))
    var steps = [F32(0); lanes]
    for k in 0..lanes { steps[k] = @step(ours[k], theirs[k]) }
    for k in 0..lanes {
      steps[k] = if i32(k) < width { steps[k] } else { 0.0 }
    }

    for y in max(first, rows.top)..min(end, rows.bottom) {
      at = margin + (y - rows.top) * rows.stride + x
      bend(edit grays[at..][..lanes], steps, [@share((y - edge) * inward); lanes])
    }
  }
}

// A pixel with no step, or no share of it, stays as it is.
inline fn bend(edit grays: [u8], steps: [F32; lanes], shares: [F32; lanes]) {
  require grays.size == lanes

  var bent = [u8(0); lanes]
  for k in 0..lanes {
    bent[k] = u8((F32(grays[k]) + steps[k] * shares[k] + 0.5).to_int_clamped(0, 255))
  }

  for k in 0..lanes { grays[k] = bent[k] }
}
