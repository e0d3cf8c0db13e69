// Turns each layer's collage into pixels, by starting from flat gray and repeating the mappings.
//
// `decode` accepts the scale (scales.stet) and settles each layer (decoding/rounds.stet), and every
// round is painted a band at a time (decoding/bands.stet). Then `hand_over` passes on the result
// (decoding/handover.stet), as each slice of it is painted and softened (decoding/slices.stet).
must not panic

part decoding/rounds, decoding/bands, decoding/slices, decoding/handover, proofs/painted_bands

import parallel
import ./collage { Coded, Collage, Shade, shades_per_gray }
import ./colors
import ./scales { Extent, PixelLimit, Scale, Zoom, accept_scale, most_pixels, pixels_at }
import ./seams { Seams, soften }
import ./strokes { Band, Painting, Source, Stroke, band_rows_at, crosses, overlap }
import ./tiles {
  Plane, Rows, copied_shade, copied_shrunk, gray_of, margin, paint_flat, paint_grays, paint_shrunk,
  shrunk_area, source_average,
}

// A picture that has settled. Its last round is painted as it's handed over, so that it's never
// all in memory.
pub type Decoded { pub readonly width: Extent, pub readonly height: Extent, layers: List<Layer> }
  claim @layers.size == 1 or @layers.size == 3
  claim every layer in @layers {
    layer.painting.width == @width
      and layer.painting.height == @height
      and layer.painting.band_rows == @layers[0].painting.band_rows
  }

// `averages` are those of the large strokes' sources.
type Layer { painting: Painting, half: Plane, averages: List<Shade> }
  claim @half.is_half_of(@painting) and are_averages(@averages, @half, @painting)

pub fn decode(take picture: Coded, scale: Scale, max_pixels: PixelLimit) -> Decoded {
  // Each layer is decoded once, and there's no other way to paint one.
  claim decode_layer.calls.size <= (old picture).layers.size
  claim never uses each_band except [decode_layer]
  claim never uses paint_shrunk except [decode_layer]
  claim terminates
  claim fails == (pixels_at((old picture).frame, scale) > min(max_pixels, most_pixels))
  claim if succeeds {
    result.layers.size == (old picture).layers.size
      and every i, layer in result.layers { layer.painting.shows((old picture).layers[i], scale) }
  }

  // Memory is only taken for a picture that's within the limit.
  claim if fails { Painting.new never called }
  claim before Plane.half_of(whole) { whole.width * whole.height <= max_pixels }

  frame = picture.frame
  zoom = accept_scale(frame, scale, max_pixels)
  var layers = List<Layer>()
  for layer in take picture.layers { layers.push(decode_layer(layer, zoom)) }
  Decoded { width: zoom * frame.width, height: zoom * frame.height, layers }
}

fn decode_layer(take layer: Collage, scale: Zoom) -> Layer {
  proved require pixels_at(layer.frame, scale) <= most_pixels

  // There are at most 31 rounds before the last, and no other way to paint the half-size picture.
  claim first_round.calls.size + next_round.calls.size <= 31
  claim never uses each_band except [first_round, next_round]
  claim never uses paint_shrunk except [next_round]
  claim result.painting.shows(old layer, scale) and result.painting.band_rows == band_rows_at(scale)

  painting = Painting.new(layer, scale)
  _ = take layer
  half = settle(painting)
  averages = large_averages(painting, half)
  Layer { painting, half, averages }
}

pub fn Decoded.is_color(self) -> Bool { @layers.size == 3 }
