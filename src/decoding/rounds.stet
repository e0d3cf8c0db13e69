// Settles a layer, by repeating its mappings.
//
// The first round gives each square its average, and each later one doubles the detail. Squares
// that are copied from each other take longer, as what's left to change only fades with their
// contrast.
part of decoder

const max_rounds = 32
const flat_gray = 128 * shades_per_gray

// The picture has settled once a round moves no source by more than this.
const tolerance = shades_per_gray / 8

// The last two rounds are compared in runs of this many shades.
const run_size = 1 << 14

// Runs all but the last round, which paints the result. A mapping only reads the picture at half
// size, so that's all that is kept between rounds.
fn settle(painting: Painting) -> Plane {
  claim result.is_half_of(painting)

  var half = Plane.half_of(painting), next = Plane.half_of(painting)
  if first_round(painting, edit half, edit next) is :settled { return half }
  for _ in 2..max_rounds {
    if next_round(painting, edit half, edit next) is :settled { break }
  }

  half
}

type Progress = settled | changing

// Any copy of flat gray is flat too, so this round needs no source. A flat stroke never changes
// again, so it's painted now in both planes.
fn first_round(painting: Painting, edit half: Plane, edit next: Plane) -> Progress {
  proved require half.is_half_of(painting), next.is_half_of(painting)
  claim half.is_half_of(painting) and next.is_half_of(painting)
  claim each_band.calls.size <= 2

  each_band(
    painting,
    edit half,
    (band, rows, edit shades) => paint_averages(painting, band, true, rows, edit shades),
  )
  each_band(
    painting,
    edit next,
    (band, rows, edit shades) => paint_averages(painting, band, false, rows, edit shades),
  )
  for y in 0..half.height {
    row = half.shades[margin + y * half.stride..][..half.width]
    if row.any(shade => (Int(shade) - flat_gray).abs() > tolerance) { return :changing }
  }

  :settled
}

// Paints `next` from `half`, and then swaps them.
fn next_round(painting: Painting, edit half: Plane, edit next: Plane) -> Progress {
  proved require half.is_half_of(painting), next.is_half_of(painting)
  claim half.is_half_of(painting) and next.is_half_of(painting)
  claim each_band.calls.size <= 1

  averages = large_averages(painting, half)
  each_band(
    painting,
    edit next,
    (band, rows, edit shades) => paint_copies(painting, band, half, averages, rows, edit shades),
  )
  swap(edit half, edit next)
  progress_of(half, next)
}

inline fn each_band(
  painting: Painting,
  edit plane: Plane,
  paint: pure fn(Size, Rows, edit [Shade]),
) {
  (stride, height, band_rows) = (plane.stride, plane.height, painting.band_rows / 2)
  band_size = half_band_size(painting)
  edit inside = plane.shades[margin..][..stride * height]
  parallel.each_index(height.ceil_div(band_rows), number => {
    rows = half_rows(painting, number)
    paint(number, rows, edit inside.chunk_up_to(number, band_size))
  })
}

fn half_band_size(painting: Painting) -> Size {
  claim result == painting.band_rows / 2 * (painting.width / 2 + margin / 2)

  painting.band_rows / 2 * (painting.width / 2 + margin / 2)
}

// A band's rows in the half-size picture.
fn half_rows(painting: Painting, number: Size) -> Rows {
  proved require number < (painting.height / 2).ceil_div(painting.band_rows / 2)
  spec height = painting.height / 2
  spec band_rows = painting.band_rows / 2
  spec stride = painting.width / 2 + margin / 2
  spec size = min(band_rows * stride, stride * height - number * (band_rows * stride))
  claim number < painting.bands.size and size > 0
  claim result.fit(size, painting.width / 2, margin / 2)
  claim is_in_band(2 * result.top, 2 * result.bottom, number, painting)

  top = number * (painting.band_rows / 2)
  bottom = min(top + painting.band_rows / 2, painting.height / 2)
  prove top < bottom
  Rows { top, bottom, stride: painting.width / 2 + margin / 2 }
}

fn progress_of(before: Plane, after: Plane) -> Progress {
  proved require before.shades.size == after.shades.size

  runs = List.filled_by(before.shades.size.ceil_div(run_size), i => i)
  moved = parallel.find_where(
    runs,
    i => largest_change(
      before.shades.chunk_up_to(i, run_size),
      after.shades.chunk_up_to(i, run_size),
    ) > tolerance,
  )
  if moved is none { :settled } else { :changing }
}

simd fn largest_change(before: [Shade], after: [Shade]) -> u16 {
  require before.size == after.size

  var largest = u16(0)
  for i, shade in before {
    largest = max(largest, max(shade, after[i]) - min(shade, after[i]))
  }

  largest
}
