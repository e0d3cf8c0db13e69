// Paints one band's strokes for one round: at half size while the layer settles, and at full size
// in the last round.
part of decoder

simd fn paint_averages(
  painting: Painting,
  number: Size,
  with_copies: Bool,
  rows: Rows,
  edit shades: [Shade],
) {
  proved require number < painting.bands.size, rows.fit(shades.size, painting.width / 2, margin / 2)

  band = painting.bands[number]
  copies = if with_copies { band.copies[..] } else { band.copies[..0] }
  for strokes in [band.flats[..], copies, painting.large_strokes(number)] {
    for stroke in strokes {
      paint_flat<Shade, 16>(shrunk_area(stroke, painting.scale), stroke.shade, rows, edit shades)
    }
  }
}

// The average of each large stroke's source. A flat one has none, and its entry is never read.
fn large_averages(painting: Painting, half: Plane) -> List<Shade> {
  proved require half.is_half_of(painting)
  claim are_averages(result, half, painting)

  parallel.map(painting.large, stroke => large_average(half, stroke, painting.scale))
}

simd fn large_average(half: Plane, stroke: Stroke, scale: Zoom) -> Shade {
  proved require if stroke.source is some(source) { half.has_source(stroke, source, scale) }
  claim is_average(result, half, stroke, scale)

  half.average<32>(stroke, stroke.source else return 0, scale)
}

fn paint_copies(
  painting: Painting,
  number: Size,
  half: Plane,
  averages: [Shade],
  rows: Rows,
  edit shades: [Shade],
) {
  proved require number < painting.bands.size, rows.fit(shades.size, painting.width / 2, margin / 2)
  proved require half.is_half_of(painting), are_averages(averages, half, painting)
  proved require is_in_band(2 * rows.top, 2 * rows.bottom, number, painting)
  claim every stroke in painting.strokes { is_shrunk(shades, rows, half, stroke, painting.scale) }

  (band, scale) = (painting.bands[number], painting.scale)
  for i, stroke in band.copies {
    invariant every k in 0..i { is_shrunk(shades, rows, half, band.copies[k], scale) }

    if band.copies.get(i + 2) is some(later) { half.prefetch(later, scale) }
    shrink_copy(painting, half, stroke, none, rows, edit shades)
  }

  for i, each in band.large {
    invariant every stroke in band.copies { is_shrunk(shades, rows, half, stroke, scale) }
    invariant every k in 0..i {
      is_shrunk(shades, rows, half, painting.large[band.large[k]], scale)
    }

    shrink_copy(painting, half, painting.large[each], averages[each], rows, edit shades)
  }

  proof band_is_shrunk(painting, number, shades, rows, half)
}

// Paints a stroke at half size, unless it's flat. `average` is its source's, if that's known.
inline fn shrink_copy(
  painting: Painting,
  half: Plane,
  stroke: Stroke,
  average: Shade?,
  rows: Rows,
  edit shades: [Shade],
) {
  spec scale = painting.scale
  proved require can_paint(painting, half, stroke, average)
  proved require rows.fit(shades.size, painting.width / 2, margin / 2)
  claim is_shrunk(shades, rows, half, stroke, scale)
  claim every other in painting.strokes {
    if is_shrunk(old shades, rows, half, other, scale) {
      is_shrunk(shades, rows, half, other, scale)
    }
  } by {
    prove other == stroke or not overlap(other.area(scale), stroke.area(scale))
  }

  source = stroke.source else return
  side = stroke.square.side() * painting.scale
  if side <= 8 {
    paint_shrunk<8>(half, stroke, source, average, painting.scale, rows, edit shades)
  } else if side <= 16 {
    paint_shrunk<16>(half, stroke, source, average, painting.scale, rows, edit shades)
  } else {
    paint_shrunk<32>(half, stroke, source, average, painting.scale, rows, edit shades)
  }
}

// Paints the last round. The rows have to be in one band.
simd fn Layer.paint_rows(self, rows: Rows, edit grays: [u8]) {
  proved require rows.fit(grays.size, @painting.width, margin)
  proved require rows.top / @painting.band_rows < @painting.bands.size
  proved require is_in_band(rows.top, rows.bottom, rows.top / @painting.band_rows, @painting)
  claim every stroke in @painting.strokes {
    is_painted(grays, rows, @half, stroke, @painting.scale)
  }

  (painting, half, scale) = (@painting, @half, @painting.scale)
  number = rows.top / painting.band_rows
  band = painting.bands[number]
  for i, stroke in band.flats {
    invariant every k in 0..i { is_painted(grays, rows, half, band.flats[k], scale) }

    paint_stroke(painting, half, stroke, none, rows, edit grays)
  }

  copies = band.copies.filter(each => rows.meets(each.area(scale)))
  for i, stroke in copies {
    invariant every flat in band.flats { is_painted(grays, rows, half, flat, scale) }
    invariant every k in 0..i { is_painted(grays, rows, half, copies[k], scale) }

    if copies.get(i + 2) is some(later) { half.prefetch(later, scale) }
    paint_stroke(painting, half, stroke, none, rows, edit grays)
  }

  prove every stroke in band.copies { is_painted(grays, rows, half, stroke, scale) } by {
    if rows.meets(stroke.area(scale)) {
      prove copies.has(stroke)
    } else {
      stroke_is_elsewhere(grays, rows, half, stroke, scale)
    }
  }

  for i, each in band.large {
    invariant every flat in band.flats { is_painted(grays, rows, half, flat, scale) }
    invariant every stroke in band.copies { is_painted(grays, rows, half, stroke, scale) }
    invariant every k in 0..i {
      is_painted(grays, rows, half, painting.large[band.large[k]], scale)
    }

    paint_stroke(painting, half, painting.large[each], @averages[each], rows, edit grays)
  }

  proof band_is_painted(painting, number, grays, rows, half)
}

inline fn paint_stroke(
  painting: Painting,
  half: Plane,
  stroke: Stroke,
  average: Shade?,
  rows: Rows,
  edit grays: [u8],
) {
  spec scale = painting.scale
  proved require can_paint(painting, half, stroke, average)
  proved require rows.fit(grays.size, painting.width, margin)
  claim is_painted(grays, rows, half, stroke, scale)
  claim every other in painting.strokes {
    if is_painted(old grays, rows, half, other, scale) {
      is_painted(grays, rows, half, other, scale)
    }
  } by {
    prove other == stroke or not overlap(other.area(scale), stroke.area(scale))
  }

  source = stroke.source else return paint_flat<u8, 32>(
    stroke.area(painting.scale),
    gray_of(stroke.shade),
    rows,
    edit grays,
  )
  if stroke.square.side() * painting.scale <= 16 {
    paint_grays<16>(half, stroke, source, average, painting.scale, rows, edit grays)
  } else {
    paint_grays<32>(half, stroke, source, average, painting.scale, rows, edit grays)
  }
}
