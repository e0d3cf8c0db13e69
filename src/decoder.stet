// Turns a collage into a picture, by starting from flat gray and repeating the mappings.
//
// The first round gives each square its average, and each later one doubles the detail. Squares
// that are copied from each other take longer, as what's left to change only fades with their
// contrast.
import parallel
import ./collage { Collage, Piece, Shade, map_shade, shades_per_gray }
import ./pgm { Picture }
import ./planes { Patch, Plane, source_patch }

const max_rounds = 32
const flat_gray = 128 * shades_per_gray

// The picture has settled once a round moves no source by more than this.
const tolerance = shades_per_gray / 8

// The picture is painted in bands of this many rows, which the cores share out. It has to be even.
const band_rows = 64

pub type Scale = Int where it >= 1

// The enlarged picture has more pixels than a list can hold.
pub type TooLarge {}

pub fn decode(picture: Collage, scale: Scale) -> Picture {
  painter = Painter.new(picture, scale)

  // A mapping only reads the picture at half size, so that's all that is kept between rounds.
  var half = Plane.filled(painter.width / 2, painter.height / 2, flat_gray), next = copy half
  repeat_until_settled(() => {
    repaint_half(painter, half, edit next)
    swap(edit half, edit next)
    largest_change(half.shades, next.shades)
  })

  paint_result(painter, half)
}

// Runs all but the last round, which paints the result. A round returns how much it changed.
fn repeat_until_settled(round: fn() -> u16) {
  claim run_round.calls.size < 32

  for _ in 1..max_rounds {
    if run_round(round) is :settled { return }
  }
}

type Progress = settled | changing

fn run_round(round: fn() -> u16) -> Progress {
  if round() <= tolerance { :settled } else { :changing }
}

// `bands` lists the pieces that reach into each band.
type Painter {
  picture: read Collage,
  scale: Scale,
  width: Size,
  height: Size,
  bands: List<List<u32>>,
}

fn Painter.new(picture: Collage, scale: Scale) -> Painter {
  width = scale.checked_mul(picture.frame.width) else fail TooLarge {}
  height = scale.checked_mul(picture.frame.height) else fail TooLarge {}
  if width > (1 << 46) / height { fail TooLarge {} }

  var bands = List.filled(height.ceil_div(band_rows), List<u32>())
  for index, piece in picture.pieces {
    top = piece.square.y * scale
    bottom = top + picture.frame.visible(piece.square).1 * scale
    for band in top / band_rows..bottom.ceil_div(band_rows) { bands[band].push(u32(index)) }
  }

  Painter { picture, scale, width, height, bands }
}

fn repaint_half(painter: Painter, half: Plane, edit next: Plane) {
  if next.shades.is_empty() { return }  // A picture that's one pixel thick has no sources.

  averages = painter.source_averages(half)
  band_size = band_rows / 2 * next.width
  next.shades.parallel_chunks(band_size, (start, edit shades) => {
    painter.paint_band(start / band_size, half, averages).shrink_into(edit shades)
  })
}

fn paint_result(painter: Painter, half: Plane) -> Picture {
  averages = painter.source_averages(half)
  band_size = band_rows * painter.width
  var pixels = List.filled(painter.width * painter.height, u8(0))
  pixels.parallel_chunks(band_size, (start, edit grays) => {
    band = painter.paint_band(start / band_size, half, averages)
    for i, shade in band.shades {
      grays[i] = u8((shade + shades_per_gray / 2) / shades_per_gray)
    }
  })

  Picture { width: painter.width, height: painter.height, pixels }
}

inline fn Painter.patch(self, piece: Piece) -> Patch? {
  likeness = try piece.likeness
  source_patch(@picture.frame, piece.square, likeness.source, likeness.turn, @scale)
}

// The average of each piece's source. A flat piece has none, and its entry is never read.
fn Painter.source_averages(self, half: Plane) -> List<Shade> {
  parallel.map(@picture.pieces, piece => half.average(@patch(piece) else return u16(0)))
}

simd fn Painter.paint_band(self, number: Int, half: Plane, averages: [Shade]) -> Plane {
  band_top = number * band_rows
  var band = Plane.filled(@width, min(band_rows, @height - band_top), 0)
  for index in @bands[number] {
    piece = @picture.pieces[index]
    (across, down) = @picture.frame.visible(piece.square)
    (left, top, width) = (piece.square.x * @scale, piece.square.y * @scale, across * @scale)
    (from, to, patch) = (averages[index], piece.average(@picture.precision), @patch(piece))

    for y in max(top, band_top)..min(top + down * @scale, band_top + band_rows) {
      start = (y - band_top) * @width + left
      edit row = band.shades[start..start + width]
      if patch is some(source) and piece.likeness is some(likeness) {
        half.each_turned(source, y - top, row.size, (x, shade) => {
          row[x] = map_shade(shade, from, likeness.contrast, to)
        })
      } else {
        row.fill(to)
      }
    }
  }

  band
}

simd fn largest_change(before: [Shade], after: [Shade]) -> u16 {
  require before.size == after.size

  var largest = u16(0)
  for i, shade in before {
    largest = max(largest, max(shade, after[i]) - min(shade, after[i]))
  }

  largest
}
