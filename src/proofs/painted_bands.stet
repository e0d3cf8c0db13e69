// What a round should make of a band. No two strokes overlap, so painting one leaves the others
// right.
part of decoder

// Whether each of the stroke's pixels in these rows is what its mapping makes of `half`.
spec fn is_painted(grays: [u8], rows: Rows, half: Plane, stroke: Stroke, scale: Zoom) -> Bool {
  opaque
  every i in 0..grays.size {
    if rows.shows(stroke.area(scale), i) {
      grays[i] == match stroke.source {
        some(source) => gray_of(copied_shade(half, stroke, source, scale, rows.x(i), rows.y(i)))
        none => gray_of(stroke.shade)
      }
    }
  }
}

// The same for a copy's pixels in the half-size picture.
spec fn is_shrunk(shades: [Shade], rows: Rows, half: Plane, stroke: Stroke, scale: Zoom) -> Bool {
  opaque
  source = stroke.source else return true
  every i in 0..shades.size {
    if rows.shows(shrunk_area(stroke, scale), i) {
      shades[i] == copied_shrunk(half, stroke, source, scale, rows.x(i), rows.y(i))
    }
  }
}

spec fn is_average(shade: Shade, half: Plane, stroke: Stroke, scale: Zoom) -> Bool {
  if stroke.source is some(source) { shade == source_average(half, stroke, source, scale) }
}

spec fn are_averages(averages: [Shade], half: Plane, painting: Painting) -> Bool {
  averages.size == painting.large.size
    and every i, stroke in painting.large { is_average(averages[i], half, stroke, painting.scale) }
}

spec fn can_paint(painting: Painting, half: Plane, stroke: Stroke, average: Shade?) -> Bool {
  half.is_half_of(painting)
    and painting.strokes.has(stroke)
    and stroke.fits(painting.width, painting.height, painting.scale)
    and if average is some(known) { is_average(known, half, stroke, painting.scale) }
}

spec fn is_in_band(top: Int, bottom: Int, number: Int, painting: Painting) -> Bool {
  number * painting.band_rows <= top and bottom <= (number + 1) * painting.band_rows
}

proof fn stroke_is_elsewhere(grays: [u8], rows: Rows, half: Plane, stroke: Stroke, scale: Zoom) {
  require not rows.meets(stroke.area(scale))
  claim is_painted(grays, rows, half, stroke, scale)
}

proof fn band_is_painted(painting: Painting, number: Size, grays: [u8], rows: Rows, half: Plane) {
  require number < painting.bands.size, is_in_band(rows.top, rows.bottom, number, painting)

  spec (band, scale) = (painting.bands[number], painting.scale)

  require every stroke in band.flats { is_painted(grays, rows, half, stroke, scale) }
  require every stroke in band.copies { is_painted(grays, rows, half, stroke, scale) }
  require every each in band.large { is_painted(grays, rows, half, painting.large[each], scale) }

  claim every stroke in painting.strokes { is_painted(grays, rows, half, stroke, scale) }
}

proof fn band_is_shrunk(
  painting: Painting,
  number: Size,
  shades: [Shade],
  rows: Rows,
  half: Plane,
) {
  require number < painting.bands.size, is_in_band(2 * rows.top, 2 * rows.bottom, number, painting)

  spec (band, scale) = (painting.bands[number], painting.scale)

  require every stroke in band.copies { is_shrunk(shades, rows, half, stroke, scale) }
  require every each in band.large { is_shrunk(shades, rows, half, painting.large[each], scale) }

  claim every stroke in painting.strokes { is_shrunk(shades, rows, half, stroke, scale) } by {
    if crosses(stroke.area(scale), number, painting.band_rows) {
      prove band.has(stroke, painting.large)
    }
  }
}
