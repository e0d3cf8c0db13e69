// Turns each layer's collage into pixels, by starting from flat gray and repeating the mappings.
must not panic

part decoding/rounds, proofs/painted_bands

import parallel
import ./collage { Coded, Collage, Shade, shades_per_gray }
import ./colors
import ./scales { Extent, PixelLimit, Scale, Zoom, accept_scale, most_pixels, pixels_at }
import ./seams { Seams, soften }
import ./strokes { Band, Painting, Source, Stroke, band_rows_at, crosses, overlap }
import ./tiles {
  Plane, Rows, copied_shade, copied_shrunk, gray_of, margin, paint_flat, paint_grays, paint_shrunk,
  shrunk_area, source_average,
}

// The result is handed over in batches of about this many pixels, but of at least `least_batch`
// slices, so that each core has one.
const batch_size = 1 << 20
const least_batch = 4

// A picture that has settled. Its last round is painted as it's handed over, so that it's never
// all in memory.
pub type Decoded { pub readonly width: Extent, pub readonly height: Extent, layers: List<Layer> }
  claim @layers.size == 1 or @layers.size == 3
  claim every layer in @layers {
    layer.painting.width == @width
      and layer.painting.height == @height
      and layer.painting.band_rows == @layers[0].painting.band_rows
  }

// `averages` are those of the large strokes' sources.
type Layer { painting: Painting, half: Plane, averages: List<Shade> }
  claim @half.is_half_of(@painting) and are_averages(@averages, @half, @painting)

pub fn decode(take picture: Coded, scale: Scale, max_pixels: PixelLimit) -> Decoded {
  // Each layer is decoded once, and there's no other way to paint one.
  claim decode_layer.calls.size <= (old picture).layers.size
  claim never uses each_band except [decode_layer]
  claim never uses paint_shrunk except [decode_layer]
  claim terminates
  claim fails == (pixels_at((old picture).frame, scale) > min(max_pixels, most_pixels))
  claim if succeeds {
    result.layers.size == (old picture).layers.size
      and every i, layer in result.layers { layer.painting.shows((old picture).layers[i], scale) }
  }

  // Memory is only taken for a picture that's within the limit.
  claim if fails { Painting.new never called }
  claim before Plane.half_of(whole) { whole.width * whole.height <= max_pixels }

  frame = picture.frame
  zoom = accept_scale(frame, scale, max_pixels)
  var layers = List<Layer>()
  for layer in take picture.layers { layers.push(decode_layer(layer, zoom)) }
  Decoded { width: zoom * frame.width, height: zoom * frame.height, layers }
}

fn decode_layer(take layer: Collage, scale: Zoom) -> Layer {
  proved require pixels_at(layer.frame, scale) <= most_pixels

  // There are at most 31 rounds before the last, and no other way to paint the half-size picture.
  claim first_round.calls.size + next_round.calls.size <= 31
  claim never uses each_band except [first_round, next_round]
  claim never uses paint_shrunk except [next_round]
  claim result.painting.shows(old layer, scale) and result.painting.band_rows == band_rows_at(scale)

  painting = Painting.new(layer, scale)
  _ = take layer
  half = settle(painting)
  averages = large_averages(painting, half)
  Layer { painting, half, averages }
}

pub fn Decoded.is_color(self) -> Bool { @layers.size == 3 }

// Passes the pixels to `add`, in order, some rows at a time. A color pixel is its red, green and
// blue.
pub fn Decoded.hand_over<E>(self, is_smooth: Bool, add: fn([u8]) fails E) {
  claim never uses each_band

  seams = @layers.map(layer => if is_smooth { some(layer.seams()) } else { none })
  slices = @layers[0].painting.slices()
  batch = max(batch_size / @width / (slices[0].1 - slices[0].0), least_batch)
  var easels = List.filled(min(batch, slices.size), Easel {})
  for first in 0..slices.size by batch {
    easels.truncate(slices.size - first)
    easels.parallel_each((i, edit easel) => @paint_slice(slices[first + i], seams, edit easel))
    for easel in easels {
      add(if @is_color() { easel.mixed[..] } else { easel.brightness.pixels() })
    }
  }
}

// A slice in each layer, and the colors that they mix to. A gray picture only uses `brightness`.
type Easel {
  brightness: Canvas = Canvas {},
  blueness: Canvas = Canvas {},
  redness: Canvas = Canvas {},
  mixed: List<u8> = [],
}

fn Decoded.paint_slice(self, slice: (Extent, Extent), seams: [Seams?], edit easel: Easel) {
  proved require @layers[0].painting.has_slice(slice.0, slice.1), seams.size == @layers.size
  proved require every i, layer in @layers {
    if seams[i] is some(found) { found.suit(layer.painting) }
  }

  claim terminates

  @layers[0].paint_slice(slice, seams[0], edit easel.brightness)
  if not @is_color() { return }
  @layers[1].paint_slice(slice, seams[1], edit easel.blueness)
  @layers[2].paint_slice(slice, seams[2], edit easel.redness)
  size = 3 * easel.brightness.pixels().size
  easel.mixed.grow_to(size, 0)
  easel.mixed.truncate(size)
  colors.mix(
    easel.brightness.pixels(),
    easel.blueness.pixels(),
    easel.redness.pixels(),
    edit easel.mixed,
  )
}

// A slice's pixels, with a margin at each end, and room for them as they were before softening.
type Canvas { grays: List<u8> = List.filled(2 * margin, 0), before: List<u8> = [] }
  claim @grays.size >= 2 * margin

fn Canvas.pixels(self) -> [u8] { @grays[margin..@grays.size - margin] }

fn Layer.paint_slice(self, slice: (Extent, Extent), seams: Seams?, edit canvas: Canvas) {
  proved require @painting.has_slice(slice.0, slice.1)
  proved require if seams is some(found) { found.suit(@painting) }
  claim canvas.grays.size == (slice.1 - slice.0) * @painting.width + 2 * margin
  claim terminates

  rows = Rows { top: slice.0, bottom: slice.1, stride: @painting.width }
  size = (rows.bottom - rows.top) * rows.stride + 2 * margin
  canvas.grays.grow_to(size, 0)
  canvas.grays.truncate(size)
  @paint_rows(rows, edit canvas.grays[margin..])
  if seams is some(found) {
    canvas.before.clear()
    canvas.before.extend(canvas.grays)
    soften(@painting, found, rows, canvas.before, edit canvas.grays)
  }
}

fn Layer.seams(self) -> Seams {
  claim result.suit(@painting)
  claim terminates

  Seams { rows: parallel.filled_by(2 * (@painting.bands.size - 1), i => @seam_row(i)) }
}

fn Layer.seam_row(self, number: Size) -> List<u8> {
  proved require number < 2 * (@painting.bands.size - 1)
  claim result.size == @painting.width + 2 * margin

  proof mul_monotonic(number / 2 + 1, @painting.bands.size - 1, @painting.band_rows)
  top = (number / 2 + 1) * @painting.band_rows - 1 + number % 2
  rows = Rows { top, bottom: top + 1, stride: @painting.width }
  var grays = List.filled(@painting.width + 2 * margin, u8(0))
  @paint_rows(rows, edit grays[margin..])
  grays
}

simd fn paint_averages(
  painting: Painting,
  number: Size,
  with_copies: Bool,
  rows: Rows,
  edit shades: [Shade],
) {
  proved require number < painting.bands.size, rows.fit(shades.size, painting.width / 2, margin / 2)

  band = painting.bands[number]
  copies = if with_copies { band.copies[..] } else { band.copies[..0] }
  for strokes in [band.flats[..], copies, painting.large_strokes(number)] {
    for stroke in strokes {
      paint_flat<Shade, 16>(shrunk_area(stroke, painting.scale), stroke.shade, rows, edit shades)
    }
  }
}

// The average of each large stroke's source. A flat one has none, and its entry is never read.
fn large_averages(painting: Painting, half: Plane) -> List<Shade> {
  proved require half.is_half_of(painting)
  claim are_averages(result, half, painting)

  parallel.map(painting.large, stroke => large_average(half, stroke, painting.scale))
}

simd fn large_average(half: Plane, stroke: Stroke, scale: Zoom) -> Shade {
  proved require if stroke.source is some(source) { half.has_source(stroke, source, scale) }
  claim is_average(result, half, stroke, scale)

  half.average<32>(stroke, stroke.source else return 0, scale)
}

fn paint_copies(
  painting: Painting,
  number: Size,
  half: Plane,
  averages: [Shade],
  rows: Rows,
  edit shades: [Shade],
) {
  proved require number < painting.bands.size, rows.fit(shades.size, painting.width / 2, margin / 2)
  proved require half.is_half_of(painting), are_averages(averages, half, painting)
  proved require is_in_band(2 * rows.top, 2 * rows.bottom, number, painting)
  claim every stroke in painting.strokes { is_shrunk(shades, rows, half, stroke, painting.scale) }

  (band, scale) = (painting.bands[number], painting.scale)
  for i, stroke in band.copies {
    invariant every k in 0..i { is_shrunk(shades, rows, half, band.copies[k], scale) }

    if band.copies.get(i + 2) is some(later) { half.prefetch(later, scale) }
    shrink_copy(painting, half, stroke, none, rows, edit shades)
  }

  for i, each in band.large {
    invariant every stroke in band.copies { is_shrunk(shades, rows, half, stroke, scale) }
    invariant every k in 0..i {
      is_shrunk(shades, rows, half, painting.large[band.large[k]], scale)
    }

    shrink_copy(painting, half, painting.large[each], averages[each], rows, edit shades)
  }

  proof band_is_shrunk(painting, number, shades, rows, half)
}

// Paints the last round. The rows have to be in one band.
simd fn Layer.paint_rows(self, rows: Rows, edit grays: [u8]) {
  proved require rows.fit(grays.size, @painting.width, margin)
  proved require rows.top / @painting.band_rows < @painting.bands.size
  proved require is_in_band(rows.top, rows.bottom, rows.top / @painting.band_rows, @painting)
  claim every stroke in @painting.strokes {
    is_painted(grays, rows, @half, stroke, @painting.scale)
  }

  (painting, half, scale) = (@painting, @half, @painting.scale)
  number = rows.top / painting.band_rows
  band = painting.bands[number]
  for i, stroke in band.flats {
    invariant every k in 0..i { is_painted(grays, rows, half, band.flats[k], scale) }

    paint_stroke(painting, half, stroke, none, rows, edit grays)
  }

  copies = band.copies.filter(each => rows.meets(each.area(scale)))
  for i, stroke in copies {
    invariant every flat in band.flats { is_painted(grays, rows, half, flat, scale) }
    invariant every k in 0..i { is_painted(grays, rows, half, copies[k], scale) }

    if copies.get(i + 2) is some(later) { half.prefetch(later, scale) }
    paint_stroke(painting, half, stroke, none, rows, edit grays)
  }

  prove every stroke in band.copies { is_painted(grays, rows, half, stroke, scale) } by {
    if rows.meets(stroke.area(scale)) {
      prove copies.has(stroke)
    } else {
      stroke_is_elsewhere(grays, rows, half, stroke, scale)
    }
  }

  for i, each in band.large {
    invariant every flat in band.flats { is_painted(grays, rows, half, flat, scale) }
    invariant every stroke in band.copies { is_painted(grays, rows, half, stroke, scale) }
    invariant every k in 0..i {
      is_painted(grays, rows, half, painting.large[band.large[k]], scale)
    }

    paint_stroke(painting, half, painting.large[each], @averages[each], rows, edit grays)
  }

  proof band_is_painted(painting, number, grays, rows, half)
}

// Paints a stroke at half size, unless it's flat. `average` is its source's, if that's known.
inline fn shrink_copy(
  painting: Painting,
  half: Plane,
  stroke: Stroke,
  average: Shade?,
  rows: Rows,
  edit shades: [Shade],
) {
  spec scale = painting.scale
  proved require can_paint(painting, half, stroke, average)
  proved require rows.fit(shades.size, painting.width / 2, margin / 2)
  claim is_shrunk(shades, rows, half, stroke, scale)
  claim every other in painting.strokes {
    if is_shrunk(old shades, rows, half, other, scale) {
      is_shrunk(shades, rows, half, other, scale)
    }
  } by {
    prove other == stroke or not overlap(other.area(scale), stroke.area(scale))
  }

  source = stroke.source else return
  side = stroke.square.side() * painting.scale
  if side <= 8 {
    paint_shrunk<8>(half, stroke, source, average, painting.scale, rows, edit shades)
  } else if side <= 16 {
    paint_shrunk<16>(half, stroke, source, average, painting.scale, rows, edit shades)
  } else {
    paint_shrunk<32>(half, stroke, source, average, painting.scale, rows, edit shades)
  }
}

inline fn paint_stroke(
  painting: Painting,
  half: Plane,
  stroke: Stroke,
  average: Shade?,
  rows: Rows,
  edit grays: [u8],
) {
  spec scale = painting.scale
  proved require can_paint(painting, half, stroke, average)
  proved require rows.fit(grays.size, painting.width, margin)
  claim is_painted(grays, rows, half, stroke, scale)
  claim every other in painting.strokes {
    if is_painted(old grays, rows, half, other, scale) {
      is_painted(grays, rows, half, other, scale)
    }
  } by {
    prove other == stroke or not overlap(other.area(scale), stroke.area(scale))
  }

  source = stroke.source else return paint_flat<u8, 32>(
    stroke.area(painting.scale),
    gray_of(stroke.shade),
    rows,
    edit grays,
  )
  if stroke.square.side() * painting.scale <= 16 {
    paint_grays<16>(half, stroke, source, average, painting.scale, rows, edit grays)
  } else {
    paint_grays<32>(half, stroke, source, average, painting.scale, rows, edit grays)
  }
}
