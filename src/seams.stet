// Softens the seams between squares in a decoded picture, where a small step in brightness catches
// the eye. Each square bends its own edges toward its neighbors', and the detail in it is kept.
//
// Nearly half of the step across a seam is made up on each side, fading to nothing over the length
// of a ramp. Each bend is rounded, so they have to go in order: left, right, top and bottom.
import ./strokes { Area, Painting, Stroke }
import ./tiles { Rows, margin }

const lanes = 16

// The row above and the row below each boundary between bands, from the top, and with margins.
pub data Seams { rows: List<List<u8>> }

// Softens one slice. `before` is a copy of `grays`.
pub simd fn soften(painting: Painting, seams: Seams, rows: Rows, before: [u8], edit grays: [u8]) {
  band = painting.bands[rows.top / painting.band_rows]
  for strokes in [band.flats[..], band.copies, band.large.map(number => painting.large[number])] {
    for stroke in strokes {
      // The smallest squares are all edge, and are only used where the detail is sharp.
      if stroke.square.level > 1 {
        soften_stroke(painting, seams, stroke, rows, before, edit grays)
      }
    }
  }
}

simd fn soften_stroke(
  painting: Painting,
  seams: Seams,
  stroke: Stroke,
  rows: Rows,
  before: [u8],
  edit grays: [u8],
) {
  // A file with coarse brightness had a tight budget, and so has larger errors. They're about the
  // same in total for every square, and so are smaller for each pixel of a large one.
  limit = F32(4 * (255 >> painting.precision)) / F32(stroke.square.side())
  reach = stroke.square.side() / 4 * painting.scale
  area = stroke.area(painting.scale)

  across = Ramp { limit, length: min(reach, area.right - area.left) }
  (first, end) = (max(area.top, rows.top), min(area.bottom, rows.bottom))
  start = margin + (first - rows.top) * rows.stride
  if area.left > 0 {
    across.bend_side(start + area.left, 1, end - first, rows, before, edit grays)
  }

  if area.right < painting.width {
    across.bend_side(start + area.right - 1, -1, end - first, rows, before, edit grays)
  }

  down = Ramp { limit, length: min(reach, area.bottom - area.top) }
  if area.top > 0 {
    (above, below) = rows_around(painting, seams, area.top, rows, before)
    down.bend_row(area, area.top, 1, below, above, rows, edit grays)
  }

  if area.bottom < painting.height {
    (above, below) = rows_around(painting, seams, area.bottom, rows, before)
    down.bend_row(area, area.bottom - 1, -1, above, below, rows, edit grays)
  }
}

// Rows y - 1 and y, as they were before any softening.
inline fn rows_around(
  painting: Painting,
  seams: Seams,
  y: Int,
  rows: Rows,
  before: [u8],
) -> ([u8], [u8]) {
  if rows.top < y < rows.bottom {
    start = margin + (y - rows.top) * rows.stride
    return (before[start - rows.stride..], before[start..])
  }

  boundary = y / painting.band_rows - 1
  (seams.rows[2 * boundary][margin..], seams.rows[2 * boundary + 1][margin..])
}

// A step of more than `limit` gray levels is taken to be mostly a real edge in the photograph.
data Ramp { limit: F32, length: Int }

inline fn Ramp.step(self, inside: u8, outside: u8) -> F32 {
  step = F32(i32(outside) - i32(inside))
  at_most = if step < @limit { step } else { @limit }
  if at_most > -@limit { at_most } else { -@limit }
}

// How much of the step is made up this far from the seam.
inline fn Ramp.share(self, distance: Int) -> F32 {
  F32(max(@length - distance, 0)) / F32(2 * @length + 2)
}

// Bends a left or a right edge, whose pixel in the first of `count` rows is at `edge`. Adding
// `inward` moves away from the seam.
inline fn Ramp.bend_side(
  self,
  edge: Int,
  inward: Int,
  count: Int,
  rows: Rows,
  before: [u8],
  edit grays: [u8],
) {
  for done in 0..@length by lanes {
    var shares = [F32(0); lanes], at = edge
    for k in 0..lanes {
      shares[k] = @share(done + if inward > 0 { k } else { lanes - 1 - k })
    }

    offset = if inward > 0 { done } else { 1 - lanes - done }
    for _ in 0..count {
      bend(
        edit grays[at + offset..][..lanes],
        [@step(before[at], before[at - inward]); lanes],
        shares,
      )
      at += rows.stride
    }
  }
}

// Bends a top or a bottom edge, which is in row `edge`, as far as its ramp lies in `rows`.
inline fn Ramp.bend_row(
  self,
  area: Area,
  edge: Int,
  inward: Int,
  inside: [u8],
  outside: [u8],
  rows: Rows,
  edit grays: [u8],
) {
  (first, end) = if inward > 0 { (edge, edge + @length) } else { (edge + 1 - @length, edge + 1) }
  if first >= rows.bottom or end <= rows.top { return }
  for x in area.left..area.right by lanes {
    (ours, theirs, width) =
      (inside[x..][..lanes], outside[x..][..lanes], i32(min(area.right - x, lanes)))
    var steps = [F32(0); lanes]
    for k in 0..lanes { steps[k] = @step(ours[k], theirs[k]) }
    for k in 0..lanes {
      steps[k] = if i32(k) < width { steps[k] } else { 0.0 }
    }

    for y in max(first, rows.top)..min(end, rows.bottom) {
      at = margin + (y - rows.top) * rows.stride + x
      bend(edit grays[at..][..lanes], steps, [@share((y - edge) * inward); lanes])
    }
  }
}

// A pixel with no step, or no share of it, stays as it is.
inline fn bend(edit grays: [u8], steps: [F32; lanes], shares: [F32; lanes]) {
  require grays.size == lanes

  var bent = [u8(0); lanes]
  for k in 0..lanes {
    bent[k] = u8((F32(grays[k]) + steps[k] * shares[k] + 0.5).to_int_clamped(0, 255))
  }

  for k in 0..lanes { grays[k] = bent[k] }
}
