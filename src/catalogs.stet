// One level's sources, sorted by their patterns' keys, and then in reading order.
//
// A pattern is only compared with the sources in a *window*: those that sort nearest to its key. No
// mapping may raise contrast, so a faint source is little use to a bold square. The sorted sources
// are therefore dealt into *tiers* by their strength, and a search can pass over a whole tier.
import masks
import parallel
import ./grids { Grid, Spot }
import ./patterns { Cells, Key, Strip, bias, cell_count, key_count, lanes }
import ./photos { Photo }
import ./squares { Level, Sources }

pub const max_tiers = 8

// A window is worth dividing into tiers if they get about this many of its sources each.
const window_share = 512

// The sort is shared among the cores, in this many ranges of keys.
const sort_parts = 4

// A tier is filled this many blocks at a time.
const fill_blocks = 64

// The strongest tier is first.
pub type Catalog { pub readonly level: Level, pub readonly tiers: List<Tier> }

// Its sources are in blocks of sixteen, one for each lane. A block has `depth(level)` strips, and
// an item of `strengths`. `windows` has the part of each key's window that's in this tier.
pub data Tier {
  strips: List<Strip>,
  strengths: List<[F32; lanes]>,
  spots: List<Spot>,
  windows: List<Span>,
  most_strength: F32,
}

pub data Span { start: u32, end: u32 }

// The smallest squares have only four different cells, which fit in one strip.
pub inline fn depth(level: Level) -> Int {
  if level == 1 { 1 } else { 4 }
}

// Which of a pattern's cells the smallest squares keep.
pub const kept_cells = [0, 2, 8, 10]

// A source's key, times `grade_count`, plus its grade. The grade goes up by two as the strength
// doubles. It's 0 for a source with no pattern, which is no use, and is left out.
type Label = u16

const grade_count = 16

data Entry { spot: Spot, grade: u8 }

// Each window has `reach` sources, or all of them if there aren't that many.
pub fn Catalog.new(photo: Photo, sources: Sources, reach: Size) -> Catalog {
  level = sources.level
  if sources.count() == 0 { return Catalog { level, tiers: [] } }
  grid = Grid.new(photo, sources)
  var labels = List<Label>.filled(sources.count(), 0)
  parallel.each_index(
    sources.rows,
    row => label_row(grid, row, edit labels.chunk(row, sources.columns)),
  )

  starts = key_starts(labels)
  windows = List.filled_by(key_count, key => window_of(starts, key, reach))
  entries = sorted_entries(take labels, sources.columns, starts)
  grades = tier_grades(entries, (min(reach, entries.size) / window_share).clamp(1, max_tiers))
  dealt = parallel.map(grades, ((low, high)) => deal(entries, windows, low, high))
  _ = take entries

  var tiers = List<Tier>()
  for (spots, spans) in take dealt { tiers.push(Tier.new(grid, level, spots, spans)) }
  Catalog { level, tiers }
}

simd fn label_row(grid: Grid, row: Int, edit labels: [Label]) {
  for column in 0..labels.size by lanes {
    found = grid.patterns_from(column, row)
    keys = found.keys()
    var made = [u16(0); lanes]
    for k in 0..lanes {
      made[k] = u16.wrap(keys[k] *% grade_count +% grade_of(found.strengths[k]))
    }

    if column + lanes <= labels.size {
      labels[column..column + lanes].copy_from(made)
    } else {
      labels[column..].copy_from(made[..labels.size - column])
    }
  }
}

// A float's top bits are about twice its logarithm. The last grade is for a strength of 2^14 or
// more, which is half of the most that there can be.
inline fn grade_of(strength: F32) -> u32 {
  below_last = i32(F32(1 << 14).bits() >> 22) - i32(strength.bits() >> 22)
  if strength > 0.0 {
    u32((grade_count - 1 - below_last).clamp(1, grade_count - 1))
  } else {
    0
  }
}

// Once they're sorted, the sources with key k are from `starts[k]` to `starts[k + 1]`.
fn key_starts(labels: [Label]) -> List<Int> {
  parts = labels.chunks(1 << 16).list()
  counts = parallel.fold(
    parts.size,
    sort_parts,
    [u32(0); key_count],
    (edit counts, part) => for label in parts[part] {
      counts[label / grade_count] +%= u32(label % grade_count > 0)
    },
    (edit counts, take others) => for key in 0..key_count { counts[key] +%= others[key] },
  )

  var starts = List.filled(key_count + 1, 0)
  for key in 0..key_count { starts[key + 1] = starts[key] + counts[key] }
  starts
}

// A window begins and ends at a multiple of sixteen, unless it's at the end.
fn window_of(starts: [Int], key: Key, reach: Size) -> Span {
  blocks = starts[key_count].ceil_div(lanes)
  count = min(reach.ceil_div(lanes), blocks)
  middle = (starts[key] + starts[key + 1]) / 2 / lanes
  first = (middle - count / 2).clamp(0, blocks - count)
  Span { start: u32(first * lanes), end: u32(min((first + count) * lanes, starts[key_count])) }
}

// This is a counting sort.
fn sorted_entries(take labels: List<Label>, columns: Size, starts: [Int]) -> List<Entry> {
  total = starts[key_count]
  var keys = List.filled_by(
    sort_parts,
    part => starts.partition_point(start => start < total * part / sort_parts),
  )
  keys.push(key_count)
  var entries = List.filled(total, Entry { spot: Spot { column: 0, row: 0 }, grade: 0 })
  parallel.parts(edit entries, keys.map(key => starts[key]), (part, edit placed) => {
    if not placed.is_empty() {
      place(labels, columns, starts, keys[part], keys[part + 1], edit placed)
    }
  })

  entries
}

// Sorts the sources whose keys are from `low` up to `high`.
simd fn place(
  labels: [Label],
  columns: Size,
  starts: [Int],
  low: Key,
  high: Int,
  edit entries: [Entry],
) {
  var next = [u32(0); key_count]
  for key in low..high { next[key] = u32(starts[key] - starts[low]) }
  (first, count) = (u16(low), u16(high - low))
  for row in 0..labels.size / columns {
    line = labels.chunk(row, columns)
    for start in 0..columns by 64 {
      var run = [u16(0); 64]
      if start + 64 <= columns {
        run.copy_from(line[start..start + 64])
      } else {
        run[..columns - start].copy_from(line[start..])
      }

      var ours =
        masks.bitmask_x64(k => (run[k] / grade_count -% first < count) & (run[k] % grade_count > 0))
      while ours != 0 {
        column = start + masks.first_set_bit(ours)
        ours = masks.clear_first_set_bit(ours)
        label = line[column]
        edit at = next[label / grade_count]
        entries[at] = Entry {
          spot: Spot { column: u16(column), row: u16(row) },
          grade: u8(label % grade_count),
        }

        at += 1
      }
    }
  }
}

// The lowest and highest grade of each tier, chosen by a sample so that they're of similar sizes.
// That only affects the search's speed.
fn tier_grades(entries: [Entry], wanted: Int) -> List<(u8, u8)> {
  var counts = [0; grade_count], left = 0
  for at in 0..entries.size by entries.size / 1024 + 1 {
    counts[entries[at].grade] += 1
    left += 1
  }

  var grades = List<(u8, u8)>(), high = grade_count - 1, size = 0
  for grade in reverse 2..grade_count {
    size += counts[grade]
    if grades.size + 1 < wanted
        and size < left
        and (2 * size + counts[grade - 1]) * (wanted - grades.size) > 2 * left
        and size > 0 {
      grades.push((u8(grade), u8(high)))
      (high, left, size) = (grade - 1, left - size, 0)
    }
  }

  grades.push((1, u8(high)))
  grades
}

// The sources with grades from `low` to `high`, and the windows among those. A common key may have
// more sources than its window holds, and any that are in no window are left out.
fn deal(entries: [Entry], windows: [Span], low: u8, high: u8) -> (List<Spot>, List<Span>) {
  var spots = List<Spot>(), done = 0
  var before = List.filled(entries.size.ceil_div(lanes) + 1, u32(0))
  var picked = [Spot { column: 0, row: 0 }; lanes]
  for window in windows {
    for start in max(done, window.start)..window.end by lanes {
      var count = 0
      for entry in entries[start..min(start + lanes, window.end)] {
        picked[count] = entry.spot
        count += Int(entry.grade -% low <= high - low)
      }

      before[start / lanes] = u32(spots.size)
      spots.extend(picked)
      spots.truncate(spots.size - lanes + count)
      before[start / lanes + 1] = u32(spots.size)
    }

    done = window.end
  }

  (
    spots,
    windows.map(window => Span {
      start: before[window.start / lanes],
      end: before[Int(window.end).ceil_div(lanes)],
    }),
  )
}

// Spare lanes repeat the last source, and are in no window.
fn Tier.new(grid: Grid, level: Level, take spots: List<Spot>, take windows: List<Span>) -> Tier {
  if spots.last() is some(last) { spots.grow_to(spots.size.round_up(lanes), last) }
  blocks = spots.size / lanes
  var strips = List.filled(blocks * depth(level), [u8(0); 4 * lanes])
  var strengths = List.filled(blocks, [F32(0); lanes])
  var most = List.filled(blocks.ceil_div(fill_blocks), F32(0))
  strips_at_once = fill_blocks * depth(level)
  parallel.each_index(most.size, part => {
    most[part] = fill(
      grid,
      level,
      spots.chunk_up_to(part, fill_blocks * lanes),
      edit strips.chunk_up_to(part, strips_at_once),
      edit strengths.chunk_up_to(part, fill_blocks),
    )
  })

  var most_strength = F32(0)
  for each in most { most_strength = max(most_strength, each) }
  Tier { strips, strengths, spots, windows, most_strength }
}

// Returns the greatest strength.
simd fn fill(
  grid: Grid,
  level: Level,
  spots: [Spot],
  edit strips: [Strip],
  edit strengths: [[F32; lanes]],
) -> F32 {
  var most = [F32(0); lanes]
  for block in 0..strengths.size {
    for spot in spots[(block + 1) * lanes..].first_items(lanes) { grid.prefetch(spot) }
    found = grid.patterns_at(spots.chunk(block, lanes))
    strengths[block] = found.strengths
    for k in 0..lanes {
      most[k] = if found.strengths[k] > most[k] { found.strengths[k] } else { most[k] }
    }

    if level == 1 {
      var strip = [u8(0); 4 * lanes]
      for k in 0..4 * lanes {
        strip[k] = found.strips[k % 4 / 2 * 2][k / 4 * 4 + k % 2 * 2]
      }

      strips[block] = strip
    } else {
      for row in 0..4 { strips[4 * block + row] = found.strips[row] }
    }
  }

  var greatest = F32(0)
  for each in most { greatest = max(greatest, each) }
  greatest
}

// The pattern of one of a tier's sources.
pub inline fn Tier.cells<rows>(self, index: Int) -> Cells {
  var cells = [i8(0); cell_count]
  (strips, lane) = (@strips[index / lanes * rows..][..rows], index % lanes)
  for cell in 0..cell_count {
    stored = if rows == 1 {
      strips[0][4 * lane + cell / 8 * 2 + cell % 4 / 2]
    } else {
      strips[cell / 4][4 * lane + cell % 4]
    }

    cells[cell] = i8.wrap(stored -% bias)
  }

  cells
}
