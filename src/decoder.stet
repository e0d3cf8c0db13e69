// Turns a collage into a picture, by starting from flat gray and repeating the mappings.
//
// The first round gives each square its average, and each later one doubles the detail. Squares
// that are copied from each other take longer, as what's left to change only fades with their
// contrast.
import parallel
import ./collage { Collage, Shade, shades_per_gray }
import ./seams { Seams, soften }
import ./strokes { Band, Painting, Scale, Source, Stroke }
import ./tiles { Plane, Rows, gray_of, margin, paint_flat, paint_grays, paint_shrunk, shrunk_area }

const max_rounds = 32
const flat_gray = 128 * shades_per_gray

// The picture has settled once a round moves no source by more than this.
const tolerance = shades_per_gray / 8

// The last two rounds are compared in runs of this many shades.
const run_size = 1 << 14

// The result is handed over in batches of about this many pixels, but of at least `least_batch`
// slices, so that each core has one.
const batch_size = 1 << 20
const least_batch = 4

// A picture that has settled. Its last round is painted as it's handed over, so that it's never
// all in memory. `averages` are those of the large strokes' sources.
pub type Decoded { pub readonly painting: Painting, half: Plane, averages: List<Shade> }

pub fn decode(take picture: Collage, scale: Scale) -> Decoded {
  // There are at most 31 rounds before the last, and no other way to paint the half-size picture.
  claim first_round.calls.size + next_round.calls.size <= 31
  claim never uses each_band except [first_round, next_round]
  claim never uses paint_shrunk except [next_round]

  painting = Painting.new(picture, scale)
  _ = take picture
  half = settle(painting)
  averages = large_averages(painting, half)
  Decoded { painting, half, averages }
}

// Passes the pixels to `add`, in order, some rows at a time.
pub fn Decoded.hand_over<E>(self, is_smooth: Bool, add: fn([u8]) fails E) {
  seams = if is_smooth { some(@seams()) } else { none }
  slices = @painting.slices()
  batch = max(batch_size / (@painting.width * (slices[0].1 - slices[0].0)), least_batch)
  var canvases = List.filled(min(batch, slices.size), Canvas {})
  for some_slices in slices.chunks(batch) {
    canvases.truncate(some_slices.size)
    canvases.parallel_each((i, edit canvas) => @paint_slice(some_slices[i], seams, edit canvas))
    for canvas in canvases { add(canvas.grays[margin..canvas.grays.size - margin]) }
  }
}

// A slice's pixels, with a margin at each end, and room for them as they were before softening.
type Canvas { grays: List<u8> = [], before: List<u8> = [] }

fn Decoded.paint_slice(self, slice: (Int, Int), seams: Seams?, edit canvas: Canvas) {
  rows = Rows { top: slice.0, bottom: slice.1, stride: @painting.width }
  size = (rows.bottom - rows.top) * rows.stride + 2 * margin
  canvas.grays.grow_to(size, 0)
  canvas.grays.truncate(size)
  @paint_rows(rows, edit canvas.grays[margin..])
  if seams is some(found) {
    canvas.before.clear()
    canvas.before.extend(canvas.grays)
    soften(@painting, found, rows, canvas.before, edit canvas.grays)
  }
}

fn Decoded.seams(self) -> Seams {
  (width, band_rows) = (@painting.width, @painting.band_rows)
  rows = parallel.filled_by(2 * (@painting.bands.size - 1), i => {
    top = (i / 2 + 1) * band_rows - 1 + i % 2
    var grays = List.filled(width + 2 * margin, u8(0))
    @paint_rows(Rows { top, bottom: top + 1, stride: width }, edit grays[margin..])
    grays
  })

  Seams { rows }
}

// Runs all but the last round, which paints the result. A mapping only reads the picture at half
// size, so that's all that is kept between rounds.
fn settle(painting: Painting) -> Plane {
  var half = Plane.new(painting.width / 2, painting.height / 2)
  var next = Plane.new(painting.width / 2, painting.height / 2)
  if first_round(painting, edit half, edit next) is :settled { return half }
  for _ in 2..max_rounds {
    if next_round(painting, edit half, edit next) is :settled { break }
  }

  half
}

type Progress = settled | changing

// Paints `next` from `half`, and then swaps them.
fn next_round(painting: Painting, edit half: Plane, edit next: Plane) -> Progress {
  claim each_band.calls.size <= 1

  averages = large_averages(painting, half)
  each_band(
    painting,
    edit next,
    (band, rows, edit shades) => paint_copies(painting, band, half, averages, rows, edit shades),
  )
  swap(edit half, edit next)
  progress_of(half, next)
}

inline fn each_band(
  painting: Painting,
  edit plane: Plane,
  paint: pure fn(Band, Rows, edit [Shade]),
) {
  (stride, band_rows) = (plane.stride, painting.band_rows / 2)
  edit inside = plane.shades[margin..][..stride * plane.height]
  inside.parallel_chunks(band_rows * stride, (start, edit shades) => {
    rows = Rows { top: start / stride, bottom: (start + shades.size) / stride, stride }
    paint(painting.bands[rows.top / band_rows], rows, edit shades)
  })
}

// Any copy of flat gray is flat too, so this round needs no source. A flat stroke never changes
// again, so it's painted now in both planes.
fn first_round(painting: Painting, edit half: Plane, edit next: Plane) -> Progress {
  claim each_band.calls.size <= 2

  each_band(
    painting,
    edit half,
    (band, rows, edit shades) => paint_averages(painting, band, true, rows, edit shades),
  )
  each_band(
    painting,
    edit next,
    (band, rows, edit shades) => paint_averages(painting, band, false, rows, edit shades),
  )
  for y in 0..half.height {
    row = half.shades[margin + y * half.stride..][..half.width]
    if row.any(shade => (Int(shade) - flat_gray).abs() > tolerance) { return :changing }
  }

  :settled
}

simd fn paint_averages(
  painting: Painting,
  band: Band,
  with_copies: Bool,
  rows: Rows,
  edit shades: [Shade],
) {
  copies = if with_copies { band.copies[..] } else { band.copies[..0] }
  for strokes in [band.flats[..], copies, band.large.map(number => painting.large[number])] {
    for stroke in strokes {
      paint_flat<Shade, 16>(shrunk_area(stroke, painting.scale), stroke.shade, rows, edit shades)
    }
  }
}

// The average of each large stroke's source. A flat one has none, and its entry is never read.
fn large_averages(painting: Painting, half: Plane) -> List<Shade> {
  parallel.map(painting.large, stroke => large_average(half, stroke, painting.scale))
}

simd fn large_average(half: Plane, stroke: Stroke, scale: Scale) -> Shade {
  half.average<32>(stroke, stroke.source else return 0, scale)
}

// Gives `paint` each of a band's copies, and its source's average if that's known. It fetches each
// source while the one before is being painted.
inline fn each_copy(
  painting: Painting,
  band: Band,
  half: Plane,
  averages: [Shade],
  paint: fn(Stroke, Source, Shade?),
) {
  for i in 0..band.copies.size + band.large.size {
    if band.copies.get(i + 2) is some(later) { half.prefetch(later, painting.scale) }
    (stroke, average): (Stroke, Shade?) = if i < band.copies.size {
      (band.copies[i], none)
    } else {
      number = band.large[i - band.copies.size]
      (painting.large[number], some(averages[number]))
    }

    if stroke.source is some(source) { paint(stroke, source, average) }
  }
}

fn paint_copies(
  painting: Painting,
  band: Band,
  half: Plane,
  averages: [Shade],
  rows: Rows,
  edit shades: [Shade],
) {
  scale = painting.scale
  each_copy(painting, band, half, averages, (stroke, source, average) => {
    side = stroke.square.side() * scale
    if side <= 8 {
      paint_shrunk<8>(half, stroke, source, average, scale, rows, edit shades)
    } else if side <= 16 {
      paint_shrunk<16>(half, stroke, source, average, scale, rows, edit shades)
    } else {
      paint_shrunk<32>(half, stroke, source, average, scale, rows, edit shades)
    }
  })
}

// The rows have to be in one band.
simd fn Decoded.paint_rows(self, rows: Rows, edit grays: [u8]) {
  (painting, half, scale) = (@painting, @half, @painting.scale)
  band = painting.bands[rows.top / painting.band_rows]
  large_flats = band.large.map(number => painting.large[number]).filter(each => each.source is none)
  for strokes in [band.flats[..], large_flats] {
    for stroke in strokes {
      paint_flat<u8, 32>(stroke.area(scale), gray_of(stroke.shade), rows, edit grays)
    }
  }

  each_copy(
    painting,
    Band { copies: band.copies.filter(each => rows.meets(each.area(scale))), large: band.large },
    half,
    @averages,
    (stroke, source, average) => {
      if stroke.square.side() * scale <= 16 {
        paint_grays<16>(half, stroke, source, average, scale, rows, edit grays)
      } else {
        paint_grays<32>(half, stroke, source, average, scale, rows, edit grays)
      }
    },
  )
}

fn progress_of(before: Plane, after: Plane) -> Progress {
  runs = List.filled_by(before.shades.size.ceil_div(run_size), i => i)
  moved = parallel.find_where(
    runs,
    i => largest_change(
      before.shades.chunk_up_to(i, run_size),
      after.shades.chunk_up_to(i, run_size),
    ) > tolerance,
  )
  if moved is none { :settled } else { :changing }
}

simd fn largest_change(before: [Shade], after: [Shade]) -> u16 {
  require before.size == after.size

  var largest = u16(0)
  for i, shade in before {
    largest = max(largest, max(shade, after[i]) - min(shade, after[i]))
  }

  largest
}
