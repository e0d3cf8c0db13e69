// Works out the patterns of one level's sources. Neighboring sources share their cells, so each
// cell is averaged once, in a grid that has a point for every source's corner.
import parallel
import ./patterns { Averages, Patterns, cell_count, lanes }
import ./photos { BlockSum, Photo, shades_per_sum }
import ./squares { Level, Sources }

// A source, by its column and row among those of its level.
pub data Spot { column: u16, row: u16 }

// `shades` has the average of the cell at each point. It ends with enough to spare that a vector
// can be read from any of them.
pub type Grid { level: Level, width: Size, shades: List<u16> }

pub fn Grid.new(photo: Photo, sources: Sources) -> Grid {
  require sources.count() > 0

  level = sources.level
  span = point_of(level, 3)
  (width, height, stride) = (sources.columns + span, sources.rows + span, photo.frame.width / 2)
  var shades = List.filled(width * height + lanes, u16(0))
  step = sources.spacing / 2
  parallel.each_index(height, y => {
    rows = photo.half[y * step * stride..]
    edit averages = shades.chunk(y, width)
    if level <= 3 {
      average_small_cells(rows, stride, level, edit averages)
    } else {
      average_cells(rows, stride, step, edit averages)
    }
  })

  Grid { level, width, shades }
}

// How many points from a source's corner one of its four rows or columns of cells is.
inline fn point_of(level: Int, cell: Int) -> Int {
  if level == 1 { cell / 2 } else if level == 2 { cell } else { 2 * cell }
}

// The points are a pixel of the half-size picture apart, and a cell is one pixel or four.
simd fn average_small_cells(rows: [BlockSum], stride: Size, level: Level, edit averages: [u16]) {
  if level < 3 {
    for x, sum in rows[..averages.size] { averages[x] = u16(sum) * shades_per_sum }
  } else {
    (upper, lower) = (rows[..averages.size + 1], rows[stride..][..averages.size + 1])
    for x in 0..averages.size {
      averages[x] = u16(upper[x] + upper[x + 1] + lower[x] + lower[x + 1]) * (shades_per_sum / 4)
    }
  }
}

// The points are `step` pixels apart, and a cell has twice that side.
simd fn average_cells(rows: [BlockSum], stride: Size, step: Size, edit averages: [u16]) {
  var columns = List.filled((averages.size + 1) * step, i32(0))
  for y in 0..2 * step {
    for x, sum in rows[y * stride..][..columns.size] { columns[x] += i32(sum) }
  }

  shift = 2 * (2 * step).trailing_zeros()
  var left = columns[..step].sum(each => Int(each))
  for x, edit average in averages {
    right = columns.chunk(x + 1, step).sum(each => Int(each))
    average = u16(((left + right) * shades_per_sum + (1 << shift) / 2) >> shift)
    left = right
  }
}

// The patterns of the sixteen sources from this one on. Those past the end of its row are nonsense.
pub inline fn Grid.patterns_from(self, column: Int, row: Int) -> Patterns {
  var averages = [[u16(0); lanes]; cell_count]
  for y in 0..4 {
    start = (row + point_of(@level, y)) * @width + column
    for x in 0..4 {
      shades = @shades[start + point_of(@level, x)..][..lanes]
      for k in 0..lanes { averages[4 * y + x][k] = shades[k] }
    }
  }

  Patterns.new(averages)
}

// The cells of each sixteen of the sources.
pub fn Grid.cells_at(self, spots: [Spot]) -> List<Averages> {
  match @level {
    1 => @gather<1>(spots)
    2 => @gather<2>(spots)
    else => @gather<3>(spots)
  }
}

simd fn Grid.gather<level>(self, spots: [Spot]) -> List<Averages> {
  // A grid has under 2^30 points.
  starts = spots.map(spot => u32(spot.row) * u32(@width) + u32(spot.column))
  var blocks = List<Averages>(), averages = [[u16(0); lanes]; cell_count]
  blocks.reserve(spots.size / lanes)
  for block in 0..spots.size / lanes {
    for y in 0..4 {
      shades = @shades[point_of(level, y) * @width..]
      for start in starts[(block + 1) * lanes..].first_items(lanes) { shades.prefetch(start) }

      var runs = [[u16(0); 8]; lanes]
      for k, start in starts.chunk(block, lanes) {
        run = shades[start..][..8]
        for x in 0..8 { runs[k][x] = run[x] }
      }

      for x in 0..4 {
        for k in 0..lanes { averages[4 * y + x][k] = runs[k][point_of(level, x)] }
      }
    }

    blocks.push(averages)
  }

  blocks
}
