// Why each band lists all the strokes that cross it, and why no two strokes overlap.
part of strokes

spec fn are_sorted_into(
  bands: [Band],
  large: [Stroke],
  strokes: [Stroke],
  width: Int,
  height: Int,
  scale: Zoom,
  band_rows: Int,
) -> Bool {
  opaque
  (every stroke in large {
    stroke.fits(width, height, scale)
      and is_large(stroke.area(scale), height, band_rows)
      and strokes.has(stroke)
  })
    and every number, band in bands {
      is_band(band, number, width, height, scale, band_rows, large.size)
        and band.has_only(strokes)
        and band.has_all(strokes, number, scale, band_rows, large)
    }
}

spec fn is_added(before: Band, after: Band, stroke: Stroke) -> Bool {
  after.large == before.large
    and if stroke.source is none {
      after.flats == before.flats + [stroke] and after.copies == before.copies
    } else {
      after.copies == before.copies + [stroke] and after.flats == before.flats
    }
}

spec fn are_marked(before: [Band], after: [Band], first: Int, end: Int, number: Size) -> Bool {
  after.size == before.size and every i in 0..after.size {
    after[i].flats == before[i].flats
      and after[i].copies == before[i].copies
      and after[i].large
        == if first <= i < end { before[i].large + [number] } else { before[i].large }
  }
}

proof fn small_stroke_is_sorted(
  before: [Band],
  after: [Band],
  large: [Stroke],
  strokes: [Stroke],
  stroke: Stroke,
  at: Int,
  width: Int,
  height: Int,
  scale: Zoom,
  band_rows: Int,
) {
  require are_sorted_into(before, large, strokes, width, height, scale, band_rows), band_rows > 0
  require 0 <= at < before.size, after.size == before.size, is_added(before[at], after[at], stroke)
  require every i in 0..after.size { i == at or after[i] == before[i] }
  require stroke.fits(width, height, scale), is_small(stroke.area(scale), at, band_rows)
  claim are_sorted_into(after, large, strokes + [stroke], width, height, scale, band_rows)

  prove every number, band in after {
    is_band(band, number, width, height, scale, band_rows, large.size)
      and band.has_only(strokes + [stroke])
      and band.has_all(strokes + [stroke], number, scale, band_rows, large)
  } by {
    prove is_band(before[number], number, width, height, scale, band_rows, large.size)
    prove before[number].has_only(strokes)
    prove before[number].has_all(strokes, number, scale, band_rows, large)
    if number < at { mul_monotonic(number + 1, at, band_rows) }
    prove every each in strokes {
      if before[number].has(each, large) { band.has(each, large) }
    }
  }
}

proof fn large_stroke_is_sorted(
  before: [Band],
  after: [Band],
  large: [Stroke],
  strokes: [Stroke],
  stroke: Stroke,
  first: Int,
  end: Int,
  width: Int,
  height: Int,
  scale: Zoom,
  band_rows: Int,
) {
  require are_sorted_into(before, large, strokes, width, height, scale, band_rows)
  require large.size < 1 << 48, are_marked(before, after, first, end, large.size)
  require stroke.fits(width, height, scale), is_large(stroke.area(scale), height, band_rows)
  require every number in 0..before.size {
    if crosses(stroke.area(scale), number, band_rows) { first <= number < end }
  }

  claim are_sorted_into(
    after,
    large + [stroke],
    strokes + [stroke],
    width,
    height,
    scale,
    band_rows,
  )

  spec all_large = large + [stroke]
  prove every number, band in after {
    is_band(band, number, width, height, scale, band_rows, all_large.size)
      and band.has_only(strokes + [stroke])
      and band.has_all(strokes + [stroke], number, scale, band_rows, all_large)
  } by {
    prove before[number].has_only(strokes)
  }
}

proof fn strokes_are_apart(strokes: [Stroke], layer: Collage, scale: Zoom) {
  require are_strokes_of(strokes, layer.pieces, layer.frame, layer.precision)
  claim are_apart(strokes, scale)

  prove every i in 0..strokes.size, j in 0..strokes.size {
    i == j or not overlap(strokes[i].area(scale), strokes[j].area(scale))
  } by {
    spec (a, b) = (strokes[i], strokes[j])
    if i != j and overlap(a.area(scale), b.area(scale)) {
      overlap_has_a_pixel(a, b, layer.frame, scale)
      pixel_has_one_piece(layer, max(a.square.x, b.square.x), max(a.square.y, b.square.y), i, j)
    }
  }
}

proof fn overlap_has_a_pixel(a: Stroke, b: Stroke, frame: Frame, scale: Zoom) {
  require a.suits(frame), b.suits(frame), overlap(a.area(scale), b.area(scale))

  spec (x, y) = (max(a.square.x, b.square.x), max(a.square.y, b.square.y))
  claim covers(a.square, x, y) and covers(b.square, x, y)
}

proof fn pixel_has_one_piece(layer: Collage, x: Int, y: Int, i: Int, j: Int) {
  spec pieces = layer.pieces

  require 0 <= x < layer.frame.width, 0 <= y < layer.frame.height
  require 0 <= i < pieces.size, 0 <= j < pieces.size
  require covers(pieces[i].square, x, y), covers(pieces[j].square, x, y)

  claim i == j

  prove pieces.count(piece => covers(piece.square, x, y)) == 1
}
