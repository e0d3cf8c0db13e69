// A collage's pieces, in the form that the decoder paints them from, and sorted into bands of rows
// that the cores can share out.
must not panic

part proofs/stroke_places, proofs/stroke_lists

import ./collage { Collage, Contrast, Piece, Precision, Shade, Turn }
import ./scales { Extent, Scale, Zoom, most_pixels, pixels_at }
import ./squares { Coordinate, Frame, Square, covers, frame_holds_source, max_side }

// A band has up to this many rows of the enlarged picture, unless the smallest square has more.
const most_band_rows = 96

// `width` and `height` are of the square's visible part, and `shade` is its average.
pub data Stroke { square: Square, width: u16, height: u16, shade: Shade, source: Source? }

// (x, y) is the top left pixel of a source in the half-size picture, before it's enlarged.
pub data Source { x: u16, y: u16, turn: Turn, contrast: Contrast }

// Whether the stroke and its source lie in a picture of this size, once they're enlarged.
pub spec fn Stroke.fits(self, width: Int, height: Int, scale: Zoom) -> Bool {
  0 < @width <= @square.side()
    and 0 < @height <= @square.side()
    and @area(scale).right <= width
    and @area(scale).bottom <= height
    and if @source is some(source) {
      (source.x + @square.side()) * scale <= width / 2
        and (source.y + @square.side()) * scale <= height / 2
    }
}

// A band has `band_rows` rows of the enlarged picture, unless it's the last. A stroke that's higher
// than `most_band_rows` is *large*, and begins and ends where bands do. Any other is *small*, and
// lies in one band. `strokes` has one for each of the collage's pieces.
pub type Painting {
  pub readonly width: Extent,
  pub readonly height: Extent,
  pub readonly scale: Zoom,
  pub readonly precision: Precision,
  pub readonly band_rows: Extent,
  pub readonly bands: List<Band>,
  pub readonly large: List<Stroke>,
  pub readonly strokes: ProofOnly<List<Stroke>>,
} where width > 0 and height > 0 and band_rows > 0 and band_rows % 2 == 0
  claim @width * @height <= most_pixels and @width * @band_rows <= 64 * most_pixels
  claim (@bands.size - 1) * @band_rows < @height <= @bands.size * @band_rows
  claim every stroke in @large {
    stroke.fits(@width, @height, @scale) and is_large(stroke.area(@scale), @height, @band_rows)
  }
  claim every number, band in @bands {
    is_band(band, number, @width, @height, @scale, @band_rows, @large.size)
  }
  claim are_apart(@strokes, @scale)
  claim every stroke in @large { @strokes.has(stroke) }
  claim every number, band in @bands {
    band.has_only(@strokes) and band.has_all(@strokes, number, @scale, @band_rows, @large)
  }

// The small strokes are divided by whether they have a source. `large` has the numbers of the large
// ones that cross the band.
pub data Band { flats: List<Stroke> = [], copies: List<Stroke> = [], large: List<Size> = [] }

pub spec fn is_band(
  band: Band,
  number: Int,
  width: Int,
  height: Int,
  scale: Zoom,
  band_rows: Int,
  large_count: Int,
) -> Bool {
  (every stroke in band.flats {
    stroke.fits(width, height, scale) and is_small(stroke.area(scale), number, band_rows)
  })
    and (every stroke in band.copies {
      stroke.fits(width, height, scale) and is_small(stroke.area(scale), number, band_rows)
    })
    and every each in band.large { each < large_count }
}

pub spec fn Band.has_only(self, strokes: [Stroke]) -> Bool {
  (every stroke in @flats { strokes.has(stroke) })
    and every stroke in @copies { strokes.has(stroke) }
}

// Whether it has each of the strokes that cross it.
pub spec fn Band.has_all(
  self,
  strokes: [Stroke],
  number: Int,
  scale: Zoom,
  band_rows: Int,
  large: [Stroke],
) -> Bool {
  every stroke in strokes {
    if crosses(stroke.area(scale), number, band_rows) { @has(stroke, large) }
  }
}

pub spec fn Band.has(self, stroke: Stroke, large: [Stroke]) -> Bool {
  (@flats.has(stroke) and stroke.source is none)
    or @copies.has(stroke)
    or any each in @large { large.get(each) == stroke }
}

pub spec fn crosses(area: Area, band: Int, band_rows: Int) -> Bool {
  area.top < (band + 1) * band_rows and band * band_rows < area.bottom
}

// Whether no two different strokes share a pixel.
pub spec fn are_apart(strokes: [Stroke], scale: Zoom) -> Bool {
  every a in strokes, b in strokes { a == b or not overlap(a.area(scale), b.area(scale)) }
}

pub spec fn overlap(a: Area, b: Area) -> Bool {
  a.left < b.right and b.left < a.right and a.top < b.bottom and b.top < a.bottom
}

pub spec fn is_small(area: Area, band: Int, band_rows: Int) -> Bool {
  band_rows <= most_band_rows
    and band * band_rows <= area.top
    and area.bottom <= (band + 1) * band_rows
}

pub spec fn is_large(area: Area, height: Int, band_rows: Int) -> Bool {
  band_rows > 0
    and area.top % band_rows == 0
    and (area.bottom == height or area.bottom % band_rows == 0)
}

pub fn Painting.new(layer: Collage, scale: Zoom) -> Painting {
  proved require pixels_at(layer.frame, scale) <= most_pixels
  claim result.shows(layer, scale) and result.band_rows == band_rows_at(scale)

  frame = layer.frame
  (width, height) = (scale * frame.width, scale * frame.height)
  band_level = band_level_at(scale)
  band_rows = scale << band_level
  var bands = List.filled(frame.height.ceil_div(1 << band_level), Band {}), large = List<Stroke>()
  spec var strokes = List<Stroke>()
  proof bands_fill_the_picture(frame.height, scale, band_level)
  for piece in layer.pieces {
    invariant are_sorted_into(bands, large, strokes, width, height, scale, band_rows)

    stroke = stroke_of(piece, frame, layer.precision)
    first = Int(piece.square.y) >> band_level
    proof stroke_fits(stroke, frame, scale)
    spec (bands_before, large_before) = (bands, large)
    if piece.square.side() * scale > most_band_rows {
      end = first + Int(stroke.height).ceil_div(1 << band_level)
      proof large_stroke_fills_bands(stroke, frame, scale)
      add_to_bands(edit bands, first, end, large.size)
      large.push(stroke)
      proof large_stroke_is_sorted(
        bands_before, bands, large_before, strokes, stroke, first, end, width, height, scale,
        band_rows,
      )
    } else {
      proof small_stroke_is_in_a_band(stroke, frame, scale)
      bands[first].add(stroke)
      proof small_stroke_is_sorted(
        bands_before, bands, large, strokes, stroke, first, width, height, scale, band_rows,
      )
    }

    spec strokes = strokes + [stroke]
  }

  proof strokes_are_apart(strokes, layer, scale)
  Painting {
    width,
    height,
    scale,
    precision: layer.precision,
    band_rows,
    bands,
    large,
    strokes: proof_only(strokes),
  }
}

// Bands depend only on the scale, so a color picture's layers all have the same ones.
pub spec fn band_rows_at(scale: Zoom) -> Int { scale << band_level_at(scale) }

// Whether this is the collage at that scale.
pub spec fn Painting.shows(self, layer: Collage, scale: Scale) -> Bool {
  @scale == scale
    and @width == scale * layer.frame.width
    and @height == scale * layer.frame.height
    and are_strokes_of(@strokes, layer.pieces, layer.frame, layer.precision)
}

spec fn are_strokes_of(
  strokes: [Stroke],
  pieces: [Piece],
  frame: Frame,
  precision: Precision,
) -> Bool {
  strokes.size == pieces.size
    and every i in 0..pieces.size { is_stroke_of(strokes[i], pieces[i], frame, precision) }
}

// Whether the stroke has the piece's square, brightness, source, turn and contrast.
spec fn is_stroke_of(stroke: Stroke, piece: Piece, frame: Frame, precision: Precision) -> Bool {
  opaque
  if not (piece.suits(frame, precision) and stroke.suits(frame)) { return false }
  if stroke.square != piece.square or stroke.shade != piece.average(precision) { return false }
  likeness = piece.likeness else return stroke.source is none
  (x, y) = frame.sources(piece.square.level).corner(likeness.source)
  stroke.source is some(source)
    and source.x == x / 2
    and source.y == y / 2
    and source.turn == likeness.turn
    and source.contrast == likeness.contrast
}

inline fn Band.add(edit self, stroke: Stroke) {
  claim is_added(old self, self, stroke)

  if stroke.source is none { @flats.push(stroke) } else { @copies.push(stroke) }
}

fn add_to_bands(edit bands: [Band], first: Size, end: Size, number: Size) {
  require first <= end <= bands.size
  claim are_marked(old bands, bands, first, end, number)

  for crossed in first..end { bands[crossed].large.push(number) }
}

// A band is as high as a square of this level.
fn band_level_at(scale: Zoom) -> Int {
  claim 1 <= result <= 6
  claim scale << result <= most_band_rows or result == 1
  claim scale << (result + 1) > most_band_rows

  max((most_band_rows / scale).bit_width() - 1, 1)
}

fn stroke_of(piece: Piece, frame: Frame, precision: Precision) -> Stroke {
  proved require piece.suits(frame, precision)
  claim result.square == piece.square and result.suits(frame)
  claim is_stroke_of(result, piece, frame, precision)

  (width, height) = frame.visible(piece.square)
  source = piece.likeness.map(likeness => {
    (x, y) = frame.sources(piece.square.level).corner(likeness.source)
    proof frame_holds_source(frame, piece.square.level, likeness.source)
    Source { x: u16(x / 2), y: u16(y / 2), turn: likeness.turn, contrast: likeness.contrast }
  })

  Stroke {
    square: piece.square,
    width: u16(width),
    height: u16(height),
    shade: piece.average(precision),
    source,
  }
}

// The large strokes that cross a band.
pub fn Painting.large_strokes(self, band: Size) -> List<Stroke> {
  proved require band < @bands.size
  claim every stroke in result {
    stroke.fits(@width, @height, @scale) and is_large(stroke.area(@scale), @height, @band_rows)
  }

  @bands[band].large.map(number => @large[number])
}

// The top and bottom of each *slice*, which is a band, or a part of one that's too high.
pub fn Painting.slices(self) -> List<(Extent, Extent)> {
  claim result.size > 0 and every slice in result { @has_slice(slice.0, slice.1) }
  claim terminates

  var slices = List<(Extent, Extent)>()
  for band in 0..@bands.size {
    invariant (band == 0 or slices.size > 0)
      and every slice in slices { @has_slice(slice.0, slice.1) }

    var top = band * @band_rows
    bottom = min(top + @band_rows, @height)
    while top < bottom {
      invariant top == band * @band_rows
        or (slices.size > 0 and (top == bottom or @band_rows > most_band_rows))

      end = min(top + most_band_rows, bottom)
      slices.push((top, end))
      top = end
    }
  }

  slices
}

pub spec fn Painting.has_slice(self, top: Int, bottom: Int) -> Bool {
  band_top = top / @band_rows * @band_rows
  band_bottom = min(band_top + @band_rows, @height)
  0 <= top < bottom <= band_bottom
    and (@band_rows > most_band_rows or (top == band_top and bottom == band_bottom))
}

// The pixels from `left` up to `right`, and from `top` down to `bottom`.
pub data Area { left: Int, top: Int, right: Int, bottom: Int }

pub inline fn Stroke.area(self, scale: Zoom) -> Area {
  (left, top) = (@square.x * scale, @square.y * scale)
  Area { left, top, right: left + @width * scale, bottom: top + @height * scale }
}
