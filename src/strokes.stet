// A collage's pieces, in the form that the decoder paints them from, and sorted into bands of rows
// that the cores can share out.
import ./collage { Collage, Contrast, Piece, Precision, Shade, Turn }
import ./squares { Frame, Square }

pub type Scale = Int where it >= 1

// The enlarged picture has more pixels than a list can hold.
pub type TooLarge {}

// A band has up to this many rows of the enlarged picture, unless the smallest square has more.
const most_band_rows = 96

// `width` and `height` are of the square's visible part, and `shade` is its average.
pub data Stroke { square: Square, width: u16, height: u16, shade: Shade, source: Source? }

// (x, y) is the top left pixel of a source in the half-size picture, before it's enlarged.
pub data Source { x: u16, y: u16, turn: Turn, contrast: Contrast }

// A band is as high as a square of `band_level`. A stroke that's higher than `most_band_rows` is
// *large*, and begins and ends where bands do. Any other is *small*, and lies in one band.
pub data Painting {
  width: Size,
  height: Size,
  scale: Scale,
  precision: Precision,
  band_level: Size,
  bands: List<Band>,
  large: List<Stroke>,
}

// The small strokes are divided by whether they have a source. `large` has the numbers of the large
// ones that cross the band.
pub data Band { flats: List<Stroke> = [], copies: List<Stroke> = [], large: List<u32> = [] }

pub fn Painting.new(picture: Collage, scale: Scale) -> Painting {
  frame = picture.frame
  width = scale.checked_mul(frame.width) else fail TooLarge {}
  height = scale.checked_mul(frame.height) else fail TooLarge {}
  if width > (1 << 46) / height { fail TooLarge {} }

  band_level = max((most_band_rows / scale).bit_width() - 1, 1)
  var bands = List.filled(frame.height.ceil_div(1 << band_level), Band {}), large = List<Stroke>()
  for piece in picture.pieces {
    stroke = stroke_of(piece, frame, picture.precision)
    first = Int(piece.square.y) >> band_level
    if piece.square.side() * scale > most_band_rows {
      for edit band in bands[first..][..Int(stroke.height).ceil_div(1 << band_level)] {
        band.large.push(u32(large.size))
      }

      large.push(stroke)
    } else if stroke.source is none {
      bands[first].flats.push(stroke)
    } else {
      bands[first].copies.push(stroke)
    }
  }

  Painting { width, height, scale, precision: picture.precision, band_level, bands, large }
}

fn stroke_of(piece: Piece, frame: Frame, precision: Precision) -> Stroke {
  (width, height) = frame.visible(piece.square)
  source = piece.likeness.map(likeness => {
    (x, y) = frame.sources(piece.square.level).corner(likeness.source)
    Source { x: u16(x / 2), y: u16(y / 2), turn: likeness.turn, contrast: likeness.contrast }
  })

  Stroke {
    square: piece.square,
    width: u16(width),
    height: u16(height),
    shade: piece.average(precision),
    source,
  }
}

// How many rows of the enlarged picture a band has, unless it's the last. It's always even.
pub fn Painting.band_rows(self) -> Size { @scale << @band_level }

// The top and bottom of each *slice*, which is a band, or a part of one that's too high.
pub fn Painting.slices(self) -> List<(Int, Int)> {
  var slices = List<(Int, Int)>()
  for band_top in 0..@height by @band_rows() {
    bottom = min(band_top + @band_rows(), @height)
    for top in band_top..bottom by most_band_rows {
      slices.push((top, min(top + most_band_rows, bottom)))
    }
  }

  slices
}

// The pixels from `left` up to `right`, and from `top` down to `bottom`.
pub data Area { left: Int, top: Int, right: Int, bottom: Int }

pub inline fn Stroke.area(self, scale: Scale) -> Area {
  (left, top) = (@square.x * scale, @square.y * scale)
  Area { left, top, right: left + @width * scale, bottom: top + @height * scale }
}
