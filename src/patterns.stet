// Patterns of light and dark, which are what the quick part of the search compares. They're worked
// on sixteen at a time, with each in one lane of a vector.
import ./collage { Turn, shades_per_gray }
import ./photos { Photo }
import ./squares { Square }

const cells_across = 4
pub const cell_count = cells_across * cells_across
pub const lanes = 16

// Patterns are scaled to this length, so that a cell fits in a byte.
pub const pattern_length: F32 = 127.0

// How much lighter each cell of a 4 by 4 grid is than their average.
pub type Cells = [i8; cell_count]

// `strength` is the length that the pattern had before it was scaled, and is 0 if the cells are all
// alike.
pub data Pattern { cells: Cells, strength: F32 }

// Four cells from each lane's pattern, with `bias` added. That's what one instruction multiplies.
pub type Strip = [u8; 4 * lanes]

pub const bias = 128

// A pattern for each lane, with a strip for each row of cells.
pub data Patterns { strips: [Strip; cells_across], strengths: [F32; lanes] }

// The average shade of each cell, in each lane.
pub type Averages = [[u16; lanes]; cell_count]

pub inline fn Patterns.new(shades: Averages) -> Patterns {
  var averages = [[F32(0); lanes]; cell_count]
  for cell in 0..cell_count {
    for k in 0..lanes { averages[cell][k] = F32(shades[cell][k]) }
  }

  var average = [F32(0); lanes], strengths = [F32(0); lanes], factors = [F32(0); lanes]
  for cell in 0..cell_count {
    for k in 0..lanes { average[k] += averages[cell][k] }
  }

  for k in 0..lanes { average[k] *= 1.0 / F32(cell_count) }
  for cell in 0..cell_count {
    for k in 0..lanes {
      strengths[k] += (averages[cell][k] - average[k]) * (averages[cell][k] - average[k])
    }
  }

  for k in 0..lanes { strengths[k] = strengths[k].sqrt() }
  for k in 0..lanes {
    factors[k] = if strengths[k] > 0.0 { pattern_length / strengths[k] } else { 0.0 }
  }

  var strips = [[u8(0); 4 * lanes]; cells_across]
  for row in 0..cells_across {
    var words = [u32(0); lanes]
    for column in 0..cells_across {
      for k in 0..lanes {
        scaled = (averages[row * cells_across + column][k] - average[k]) * factors[k]
        words[k] |= u32(scaled.round().to_int_clamped(-127, 127) + bias) << (8 * column)
      }
    }

    for k in 0..4 * lanes { strips[row][k] = u8.wrap(words[k / 4] >> (8 * (k % 4))) }
  }

  Patterns { strips, strengths }
}

// A cell that's beyond the picture's edge repeats the pixels at the edge.
pub simd fn pattern_of(photo: Photo, square: Square) -> Pattern {
  (side, (across, down)) = (square.side(), photo.frame.visible(square))
  cell_side = max(side / cells_across, 1)
  var averages = [[u16(0); lanes]; cell_count]
  for cell in 0..cell_count {
    x = min(cell % cells_across * side / cells_across, across - 1)
    y = min(cell / cells_across * side / cells_across, down - 1)
    (width, height) = (min(cell_side, across - x), min(cell_side, down - y))
    var total = 0
    for row in y..y + height {
      var sum = u32(0)
      for gray in photo.row(square.x + x, square.y + row, width) { sum += u32(gray) }
      total += sum
    }

    count = width * height
    averages[cell] = [u16((total * shades_per_gray + count / 2) / count); lanes]
  }

  Patterns { strips, strengths } = Patterns.new(averages)
  var cells = [i8(0); cell_count]
  for cell in 0..cell_count { cells[cell] = i8(Int(strips[cell / 4][cell % 4]) - bias) }
  Pattern { cells, strength: strengths[0] }
}

// The cells that a source would need, to give these once it's turned.
pub inline fn before_turning(cells: Cells, turn: Turn) -> Cells {
  var source = cells
  if turn.transposes {
    for cell in 0..cell_count { source[cell] = cells[cell % 4 * 4 + cell / 4] }
  }

  if turn.flips_x { source = with_bits_flipped(source, 0b0011) }
  if turn.flips_y { source = with_bits_flipped(source, 0b1100) }
  source
}

inline fn with_bits_flipped(cells: Cells, bits: Int) -> Cells {
  var moved = cells
  for cell in 0..cell_count { moved[cell] = cells[cell ^ bits] }
  moved
}

// Adds to each lane the product of its four cells in the strip with one row of `cells`.
pub inline fn add_products(edit sums: [i32; lanes], strip: Strip, cells: Cells, row: Int) {
  for k in 0..lanes {
    sums[k] += i32(strip[4 * k]) * i32(cells[4 * row])
      + i32(strip[4 * k + 1]) * i32(cells[4 * row + 1])
      + i32(strip[4 * k + 2]) * i32(cells[4 * row + 2])
      + i32(strip[4 * k + 3]) * i32(cells[4 * row + 3])
  }
}

// Each row is a way for light and dark to fall on a square, with the broadest first. A pattern's
// key has a bit for each, which says whether it leans that way or the opposite way.
const leanings: [Cells; 12] = [
  [-3, -1, 1, 3, -3, -1, 1, 3, -3, -1, 1, 3, -3, -1, 1, 3],  // lighter to the right
  [-3, -3, -3, -3, -1, -1, -1, -1, 1, 1, 1, 1, 3, 3, 3, 3],  // lighter below
  [-3, -2, -1, 0, -2, -1, 0, 1, -1, 0, 1, 2, 0, 1, 2, 3],    // along one diagonal
  [0, 1, 2, 3, -1, 0, 1, 2, -2, -1, 0, 1, -3, -2, -1, 0],    // along the other
  [4, 2, -2, -4, 2, 1, -1, -2, -2, -1, 1, 2, -4, -2, 2, 4],  // in opposite corners
  [-1, 1, 1, -1, -1, 1, 1, -1, -1, 1, 1, -1, -1, 1, 1, -1],  // down the middle
  [-1, -1, -1, -1, 1, 1, 1, 1, 1, 1, 1, 1, -1, -1, -1, -1],  // across the middle
  [3, -3, -3, 3, 1, -1, -1, 1, -1, 1, 1, -1, -3, 3, 3, -3],  // and then finer ones
  [3, 1, -1, -3, -3, -1, 1, 3, -3, -1, 1, 3, 3, 1, -1, -3],
  [-1, 3, -3, 1, -1, 3, -3, 1, -1, 3, -3, 1, -1, 3, -3, 1],
  [-1, -1, -1, -1, 3, 3, 3, 3, -3, -3, -3, -3, 1, 1, 1, 1],
  [1, -1, -1, 1, -1, 1, 1, -1, -1, 1, 1, -1, 1, -1, -1, 1],
]

pub const key_count = 1 << leanings.size

pub type Key = Int where 0 <= it < key_count

// Each leaning adds up to 0, so the bias cancels out.
pub inline fn Patterns.keys(self) -> [u32; lanes] {
  var keys = [u32(0); lanes]
  for i in 0..leanings.size {
    var products = [i32(0); lanes]
    for row in 0..cells_across { add_products(edit products, @strips[row], leanings[i], row) }
    for k in 0..lanes {
      keys[k] |= if products[k] > 0 { u32(key_count >> (i + 1)) } else { 0 }
    }
  }

  keys
}

// The leanings as strips, with the one for each bit of a key in that bit's lane.
const leaning_strips = strips_of_leanings()

fn strips_of_leanings() -> [Strip; cells_across] {
  var strips = [[u8(bias); 4 * lanes]; cells_across]
  for i, leaning in leanings {
    for cell, weight in leaning {
      strips[cell / 4][4 * (leanings.size - 1 - i) + cell % 4] = u8(Int(weight) + bias)
    }
  }

  strips
}

pub inline fn key_of(cells: Cells) -> Key {
  var products: [i32; lanes] = [without_bias(cells); lanes], key = u32(0)
  for row in 0..cells_across { add_products(edit products, leaning_strips[row], cells, row) }
  for k in 0..lanes {
    key |= if products[k] > 0 { u32(1) << k } else { 0 }
  }

  Int(key)
}

// What to start from, so that the products of some cells with strips leave out the bias.
pub type Offset = i32 where -most_offset <= it <= most_offset

const most_offset = cell_count * 128 * bias

pub inline fn without_bias(cells: Cells) -> Offset {
  var sum = i32(0)
  for cell in 0..cell_count { sum += i32(cells[cell]) }
  sum * -bias
}
