// Turns each layer's collage into pixels, by starting from flat gray and repeating the mappings.
must not panic

part decoding/rounds, decoding/bands, proofs/painted_bands

import parallel
import ./collage { Coded, Collage, Shade, shades_per_gray }
import ./colors
import ./scales { Extent, PixelLimit, Scale, Zoom, accept_scale, most_pixels, pixels_at }
import ./seams { Seams, soften }
import ./strokes { Band, Painting, Source, Stroke, band_rows_at, crosses, overlap }
import ./tiles {
  Plane, Rows, copied_shade, copied_shrunk, gray_of, margin, paint_flat, paint_grays, paint_shrunk,
  shrunk_area, source_average,
}

// The result is handed over in batches of about this many pixels, but of at least `least_batch`
// slices, so that each core has one.
const batch_size = 1 << 20
const least_batch = 4

// A picture that has settled. Its last round is painted as it's handed over, so that it's never
// all in memory.
pub type Decoded { pub readonly width: Extent, pub readonly height: Extent, layers: List<Layer> }
  claim @layers.size == 1 or @layers.size == 3
  claim every layer in @layers {
    layer.painting.width == @width
      and layer.painting.height == @height
      and layer.painting.band_rows == @layers[0].painting.band_rows
  }

// `averages` are those of the large strokes' sources.
type Layer { painting: Painting, half: Plane, averages: List<Shade> }
  claim @half.is_half_of(@painting) and are_averages(@averages, @half, @painting)

pub fn decode(take picture: Coded, scale: Scale, max_pixels: PixelLimit) -> Decoded {
  // Each layer is decoded once, and there's no other way to paint one.
  claim decode_layer.calls.size <= (old picture).layers.size
  claim never uses each_band except [decode_layer]
  claim never uses paint_shrunk except [decode_layer]
  claim terminates
  claim fails == (pixels_at((old picture).frame, scale) > min(max_pixels, most_pixels))
  claim if succeeds {
    result.layers.size == (old picture).layers.size
      and every i, layer in result.layers { layer.painting.shows((old picture).layers[i], scale) }
  }

  // Memory is only taken for a picture that's within the limit.
  claim if fails { Painting.new never called }
  claim before Plane.half_of(whole) { whole.width * whole.height <= max_pixels }

  frame = picture.frame
  zoom = accept_scale(frame, scale, max_pixels)
  var layers = List<Layer>()
  for layer in take picture.layers { layers.push(decode_layer(layer, zoom)) }
  Decoded { width: zoom * frame.width, height: zoom * frame.height, layers }
}

fn decode_layer(take layer: Collage, scale: Zoom) -> Layer {
  proved require pixels_at(layer.frame, scale) <= most_pixels

  // There are at most 31 rounds before the last, and no other way to paint the half-size picture.
  claim first_round.calls.size + next_round.calls.size <= 31
  claim never uses each_band except [first_round, next_round]
  claim never uses paint_shrunk except [next_round]
  claim result.painting.shows(old layer, scale) and result.painting.band_rows == band_rows_at(scale)

  painting = Painting.new(layer, scale)
  _ = take layer
  half = settle(painting)
  averages = large_averages(painting, half)
  Layer { painting, half, averages }
}

pub fn Decoded.is_color(self) -> Bool { @layers.size == 3 }

// Passes the pixels to `add`, in order, some rows at a time. A color pixel is its red, green and
// blue.
pub fn Decoded.hand_over<E>(self, is_smooth: Bool, add: fn([u8]) fails E) {
  claim never uses each_band

  seams = @layers.map(layer => if is_smooth { some(layer.seams()) } else { none })
  slices = @layers[0].painting.slices()
  batch = max(batch_size / @width / (slices[0].1 - slices[0].0), least_batch)
  var easels = List.filled(min(batch, slices.size), Easel {})
  for first in 0..slices.size by batch {
    easels.truncate(slices.size - first)
    easels.parallel_each((i, edit easel) => @paint_slice(slices[first + i], seams, edit easel))
    for easel in easels {
      add(if @is_color() { easel.mixed[..] } else { easel.brightness.pixels() })
    }
  }
}

// A slice in each layer, and the colors that they mix to. A gray picture only uses `brightness`.
type Easel {
  brightness: Canvas = Canvas {},
  blueness: Canvas = Canvas {},
  redness: Canvas = Canvas {},
  mixed: List<u8> = [],
}

fn Decoded.paint_slice(self, slice: (Extent, Extent), seams: [Seams?], edit easel: Easel) {
  proved require @layers[0].painting.has_slice(slice.0, slice.1), seams.size == @layers.size
  proved require every i, layer in @layers {
    if seams[i] is some(found) { found.suit(layer.painting) }
  }

  claim terminates

  @layers[0].paint_slice(slice, seams[0], edit easel.brightness)
  if not @is_color() { return }
  @layers[1].paint_slice(slice, seams[1], edit easel.blueness)
  @layers[2].paint_slice(slice, seams[2], edit easel.redness)
  size = 3 * easel.brightness.pixels().size
  easel.mixed.grow_to(size, 0)
  easel.mixed.truncate(size)
  colors.mix(
    easel.brightness.pixels(),
    easel.blueness.pixels(),
    easel.redness.pixels(),
    edit easel.mixed,
  )
}

// A slice's pixels, with a margin at each end, and room for them as they were before softening.
type Canvas { grays: List<u8> = List.filled(2 * margin, 0), before: List<u8> = [] }
  claim @grays.size >= 2 * margin

fn Canvas.pixels(self) -> [u8] { @grays[margin..@grays.size - margin] }

fn Layer.paint_slice(self, slice: (Extent, Extent), seams: Seams?, edit canvas: Canvas) {
  proved require @painting.has_slice(slice.0, slice.1)
  proved require if seams is some(found) { found.suit(@painting) }
  claim canvas.grays.size == (slice.1 - slice.0) * @painting.width + 2 * margin
  claim terminates

  rows = Rows { top: slice.0, bottom: slice.1, stride: @painting.width }
  size = (rows.bottom - rows.top) * rows.stride + 2 * margin
  canvas.grays.grow_to(size, 0)
  canvas.grays.truncate(size)
  @paint_rows(rows, edit canvas.grays[margin..])
  if seams is some(found) {
    canvas.before.clear()
    canvas.before.extend(canvas.grays)
    soften(@painting, found, rows, canvas.before, edit canvas.grays)
  }
}

fn Layer.seams(self) -> Seams {
  claim result.suit(@painting)
  claim terminates

  Seams { rows: parallel.filled_by(2 * (@painting.bands.size - 1), i => @seam_row(i)) }
}

fn Layer.seam_row(self, number: Size) -> List<u8> {
  proved require number < 2 * (@painting.bands.size - 1)
  claim result.size == @painting.width + 2 * margin

  proof mul_monotonic(number / 2 + 1, @painting.bands.size - 1, @painting.band_rows)
  top = (number / 2 + 1) * @painting.band_rows - 1 + number % 2
  rows = Rows { top, bottom: top + 1, stride: @painting.width }
  var grays = List.filled(@painting.width + 2 * margin, u8(0))
  @paint_rows(rows, edit grays[margin..])
  grays
}
