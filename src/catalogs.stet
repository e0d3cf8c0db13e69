// One level's sorted sources, with their patterns laid out for a search.
//
// No mapping may raise contrast, so a faint source is little use to a bold square. Nor is a very
// bold one to a faint square. The sources are therefore dealt into *tiers* by their strength, and a
// search can pass over a whole tier. Each tier keeps them in their sorted order.
import parallel
import ./grids { Grid, Spot }
import ./patterns { Averages, Cells, Patterns, Strip, bias, cell_count, lanes }
import ./photos { Photo }
import ./sorting { Entry, Sorted, Span, grade_count }
import ./squares { Level, Sources }

pub const max_tiers = 8

// A window is worth dividing into tiers if they get about this many of its sources each.
const window_share = 512

// A tier is filled this many blocks at a time.
const fill_blocks = 64

// The strongest tier is first.
pub type Catalog { pub readonly level: Level, pub readonly tiers: List<Tier> }

// Its sources are in blocks of sixteen, one for each lane. A block has `strips_per_block` strips,
// and an item of `strengths`. `windows` has the part of each key's window that's in this tier.
pub data Tier {
  strips: List<Strip>,
  strengths: List<[F32; lanes]>,
  spots: List<Spot>,
  windows: List<Span>,
  least_strength: F32,
  most_strength: F32,
}

// The smallest squares have only four pixels, and each fills four cells of a pattern. So a block
// keeps just one cell for each pixel, and those fit in one strip.
pub inline fn strips_per_block(level: Level) -> Int {
  if level == 1 { 1 } else { 4 }
}

// Which of a smallest square's pixels fills this cell. That's the cell's place in the one strip.
inline fn pixel_in(cell: Int) -> Int { cell / 8 * 2 + cell % 4 / 2 }

// The cell that's kept for each of those pixels.
const kept_cells = cell_for_each_pixel()

fn cell_for_each_pixel() -> [Int; 4] {
  var cells = [0; 4]
  for cell in reverse 0..cell_count { cells[pixel_in(cell)] = cell }
  cells
}

// A pattern's cells in the order that this level's blocks keep them, and then zeros.
pub inline fn in_strip_order(cells: Cells, level: Level) -> Cells {
  if strips_per_block(level) > 1 { return cells }
  var kept = [i8(0); cell_count]
  for pixel, cell in kept_cells { kept[pixel] = cells[cell] }
  kept
}

// Each window has `reach` sources, or all of them if there aren't that many.
pub fn Catalog.new(photo: Photo, sources: Sources, reach: Size) -> Catalog {
  level = sources.level
  if sources.count() == 0 { return Catalog { level, tiers: [] } }
  grid = Grid.new(photo, sources)
  sorted = Sorted.new(grid, sources, reach)
  wanted = (min(reach, sorted.entries.size) / window_share).clamp(1, max_tiers)
  dealt =
    parallel.map(tier_grades(sorted.entries, wanted), ((low, high)) => deal(sorted, low, high))
  _ = take sorted

  var tiers = List<Tier>()
  for (spots, spans) in take dealt { tiers.push(Tier.new(grid, level, spots, spans)) }
  Catalog { level, tiers }
}

// The lowest and highest grade of each tier, chosen by a sample so that they're of similar sizes.
// That only affects the search's speed.
fn tier_grades(entries: [Entry], wanted: Int) -> List<(u8, u8)> {
  var counts = [0; grade_count], left = 0
  for at in 0..entries.size by entries.size / 1024 + 1 {
    counts[entries[at].grade] += 1
    left += 1
  }

  var grades = List<(u8, u8)>(), high = grade_count - 1, size = 0
  for grade in reverse 2..grade_count {
    size += counts[grade]

    // A tier ends here if it has its share of what's left, or would with half of the next grade.
    has_share = (2 * size + counts[grade - 1]) * (wanted - grades.size) > 2 * left
    if has_share and 0 < size < left and grades.size + 1 < wanted {
      grades.push((u8(grade), u8(high)))
      (high, left, size) = (grade - 1, left - size, 0)
    }
  }

  grades.push((1, u8(high)))
  grades
}

// The sources with grades from `low` to `high`, and the windows among those. The last block is
// filled up with spare lanes, which are in no window.
fn deal(sorted: Sorted, low: u8, high: u8) -> (List<Spot>, List<Span>) {
  total = sorted.entries.count(entry => low <= entry.grade <= high)
  var spots = List.filled(total.round_up(lanes) + 1, Spot { column: 0, row: 0 }), count = 0
  var before: List<u32> = [0]
  for block in sorted.entries.chunks(lanes) {
    for entry in block {
      spots[count] = entry.spot
      count += Int((low <= entry.grade) & (entry.grade <= high))
    }

    before.push(u32(count))
  }

  // A spare lane repeats a real source, so that it doesn't raise the tier's greatest strength.
  spots.pop()
  if total > 0 { spots[total..].fill(spots[0]) }
  spans = sorted.windows.map(window => {
    Span { start: before[window.start / lanes], end: before[Int(window.end).ceil_div(lanes)] }
  })

  (spots, spans)
}

fn Tier.new(grid: Grid, level: Level, take spots: List<Spot>, take windows: List<Span>) -> Tier {
  blocks = spots.size / lanes
  var strips = List.filled(blocks * strips_per_block(level), [u8(0); 4 * lanes])
  var strengths = List.filled(blocks, [F32(0); lanes])
  var ranges = List.filled(blocks.ceil_div(fill_blocks), (F32(0), F32(0)))
  strips_at_once = fill_blocks * strips_per_block(level)
  parallel.each_index(ranges.size, part => {
    ranges[part] = fill(
      grid.cells_at(spots.chunk_up_to(part, fill_blocks * lanes)),
      level,
      edit strips.chunk_up_to(part, strips_at_once),
      edit strengths.chunk_up_to(part, fill_blocks),
    )
  })

  var least_strength = F32.max_value(), most_strength = F32(0)
  for (least, most) in ranges {
    (least_strength, most_strength) = (min(least_strength, least), max(most_strength, most))
  }

  Tier { strips, strengths, spots, windows, least_strength, most_strength }
}

// Returns the least and the greatest strength.
simd fn fill(
  averages: [Averages],
  level: Level,
  edit strips: [Strip],
  edit strengths: [[F32; lanes]],
) -> (F32, F32) {
  var least = [F32.max_value(); lanes], most = [F32(0); lanes]
  for block in 0..strengths.size {
    found = Patterns.new(averages[block])
    strengths[block] = found.strengths
    for k in 0..lanes {
      least[k] = if found.strengths[k] < least[k] { found.strengths[k] } else { least[k] }
      most[k] = if found.strengths[k] > most[k] { found.strengths[k] } else { most[k] }
    }

    if strips_per_block(level) == 1 {
      var strip = [u8(0); 4 * lanes]
      for k in 0..4 * lanes {
        (lane, cell) = (k / 4, kept_cells[k % 4])
        strip[k] = found.strips[cell / 4][4 * lane + cell % 4]
      }

      strips[block] = strip
    } else {
      for row in 0..4 { strips[4 * block + row] = found.strips[row] }
    }
  }

  var range = (least[0], most[0])
  for k in 1..lanes { range = (min(range.0, least[k]), max(range.1, most[k])) }
  range
}

// The pattern of one of a tier's sources.
pub inline fn Tier.cells<rows>(self, index: Int) -> Cells {
  var cells = [i8(0); cell_count]
  (strips, lane) = (@strips[index / lanes * rows..][..rows], index % lanes)
  for cell in 0..cell_count {
    place = if rows == 1 { pixel_in(cell) } else { cell }
    cells[cell] = i8(i16(strips[place / 4][4 * lane + place % 4]) - bias)
  }

  cells
}
