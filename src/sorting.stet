// Sorts one level's sources by their patterns' keys, and then in reading order.
//
// A pattern is only compared with the sources in a *window*: those that sort nearest to its key. A
// common key may have more sources than its window holds, and any that are in no window are left
// out.
import masks
import parallel
import ./grids { Grid, Spot }
import ./patterns { Key, key_count, lanes }
import ./squares { Sources }

// The sort is shared among the cores, in this many ranges of keys.
const sort_parts = 4

pub const grade_count = 16

// A source's grade goes up by two as its strength doubles.
pub data Entry { spot: Spot, grade: u8 }

pub data Span { start: u32, end: u32 }

// `windows` has a span of the entries for each key.
pub data Sorted { entries: List<Entry>, windows: List<Span> }

// A source's key, times `grade_count`, plus its grade. That's 0 for a source with no pattern, which
// is no use, and is left out.
type Label = u16

// Each window has `reach` sources, or all of them if there aren't that many.
pub fn Sorted.new(grid: Grid, sources: Sources, reach: Size) -> Sorted {
  var labels = List<Label>.filled(sources.count(), 0)
  parallel.each_index(
    sources.rows,
    row => label_row(grid, row, edit labels.chunk(row, sources.columns)),
  )

  starts = key_starts(labels)
  windows = List.filled_by(key_count, key => window_of(starts, key, reach))
  kept = Kept.new(windows, starts[key_count])
  Sorted {
    entries: sorted_entries(labels, sources.columns, starts, kept),
    windows: windows.map(window => Span {
      start: u32(kept.before(window.start)),
      end: u32(kept.before(window.end)),
    }),
  }
}

simd fn label_row(grid: Grid, row: Int, edit labels: [Label]) {
  for column in 0..labels.size by lanes {
    found = grid.patterns_from(column, row)
    keys = found.keys()
    var made = [u16(0); lanes]
    for k in 0..lanes {
      made[k] = u16(keys[k] * grade_count + grade_of(found.strengths[k]))
    }

    if column + lanes <= labels.size {
      labels[column..column + lanes].copy_from(made)
    } else {
      labels[column..].copy_from(made[..labels.size - column])
    }
  }
}

// A float's top bits are about twice its logarithm. The last grade is for a strength of 2^14 or
// more, which is half of the most that there can be.
inline fn grade_of(strength: F32) -> u32 {
  below_last = i32(F32(1 << 14).bits() >> 22) - i32(strength.bits() >> 22)
  if strength > 0.0 {
    u32((grade_count - 1 - below_last).clamp(1, grade_count - 1))
  } else {
    0
  }
}

// Once they're sorted, the sources with key k are from `starts[k]` to `starts[k + 1]`.
fn key_starts(labels: [Label]) -> List<Int> {
  parts = labels.chunks(1 << 16).list()
  counts = parallel.fold(
    parts.size,
    sort_parts,
    [u32(0); key_count],
    (edit counts, part) => for label in parts[part] {
      counts[label / grade_count] += u32(label % grade_count > 0)
    },
    (edit counts, take others) => for key in 0..key_count { counts[key] += others[key] },
  )

  var starts = List.filled(key_count + 1, 0)
  for key in 0..key_count { starts[key + 1] = starts[key] + counts[key] }
  starts
}

// A window begins and ends at a multiple of sixteen, unless it's at the end.
fn window_of(starts: [Int], key: Key, reach: Size) -> Span {
  blocks = starts[key_count].ceil_div(lanes)
  count = min(reach.ceil_div(lanes), blocks)
  middle = (starts[key] + starts[key + 1]) / 2 / lanes
  first = (middle - count / 2).clamp(0, blocks - count)
  Span { start: u32(first * lanes), end: u32(min((first + count) * lanes, starts[key_count])) }
}

// For each sixteen of the sorted sources, how many sixteens before it are in some window.
type Kept { counts: List<u32> }

// The windows' starts are in order, and so are their ends.
fn Kept.new(windows: [Span], total: Size) -> Kept {
  var counts = List<u32>(), count = u32(0)
  for window in windows {
    counts.grow_to(window.start / lanes + 1, count)
    while counts.size <= Int(window.end).ceil_div(lanes) {
      count += 1
      counts.push(count)
    }
  }

  counts.grow_to(total / lanes + 2, count)
  Kept { counts }
}

inline fn Kept.has(self, position: Int) -> Bool {
  @counts[position / lanes + 1] > @counts[position / lanes]
}

// How many of the sources before this position are kept.
inline fn Kept.before(self, position: Int) -> Int {
  Int(@counts[position / lanes]) * lanes + if @has(position) { position % lanes } else { 0 }
}

// This is a counting sort.
fn sorted_entries(labels: [Label], columns: Size, starts: [Int], kept: Kept) -> List<Entry> {
  total = starts[key_count]
  var keys = List.filled_by(
    sort_parts,
    part => starts.partition_point(start => start < total * part / sort_parts),
  )
  keys.push(key_count)
  var entries =
    List.filled(kept.before(total), Entry { spot: Spot { column: 0, row: 0 }, grade: 0 })
  parallel.parts(edit entries, keys.map(key => kept.before(starts[key])), (part, edit placed) => {
    if not placed.is_empty() {
      place(labels, columns, starts, kept, keys[part], keys[part + 1], edit placed)
    }
  })

  entries
}

// Sorts the sources whose keys are from `low` up to `high`.
simd fn place(
  labels: [Label],
  columns: Size,
  starts: [Int],
  kept: Kept,
  low: Key,
  high: Int,
  edit entries: [Entry],
) {
  var next = [u32(0); key_count]
  for key in low..high { next[key] = u32(starts[key]) }
  (first, count, offset) = (u16(low), u16(high - low), kept.before(starts[low]))
  for row in 0..labels.size / columns {
    line = labels.chunk(row, columns)
    for start in 0..columns by 64 {
      var run = [u16(0); 64]
      if start + 64 <= columns {
        run.copy_from(line[start..start + 64])
      } else {
        run[..columns - start].copy_from(line[start..])
      }

      var ours =
        masks.bitmask_x64(k => (run[k] / grade_count -% first < count) & (run[k] % grade_count > 0))
      while ours != 0 {
        column = start + masks.first_set_bit(ours)
        ours = masks.clear_first_set_bit(ours)
        label = line[column]
        edit at = next[label / grade_count]
        if kept.has(at) {
          spot = Spot { column: u16(column), row: u16(row) }
          entries[kept.before(at) - offset] = Entry { spot, grade: u8(label % grade_count) }
        }

        at += 1
      }
    }
  }
}
