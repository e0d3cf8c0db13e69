// The search in plain terms. The real one has to find the same match for every square, even among
// equally good ones.
import ./collage { Contrast, Likeness, Shade, Turn, shades_per_gray }
import ./fitting { Match }
import ./pnm { Picture }
import ./plain_planes { Patch, Plane, source_patch }
import ./squares { Frame, Sources, Square }

// The photograph that's being encoded, at full and at half size.
pub data Photo { frame: Frame, full: Plane, half: Plane }

pub fn Photo.new(frame: Frame, picture: Picture) -> Photo {
  require picture.width == frame.width, picture.height == frame.height

  shades: List<Shade> = picture.pixels.map(gray => u16(gray) * shades_per_gray)
  full = Plane { width: frame.width, height: frame.height, shades }
  var half = Plane.filled(frame.width / 2, frame.height / 2, 0)
  full.shrink_into(edit half.shades)
  Photo { frame, full, half }
}

pub data Target { square: Square, pixel_count: Size, average: F64, variation: F64 }

pub fn Photo.area(self, square: Square) -> Patch {
  (width, height) = @frame.visible(square)
  Patch { x: square.x, y: square.y, width, height, turn: Turn.of(0) }
}

// No sum here can wrap, as a picture has under 2^32 pixels and a product of shades is under 2^28.
pub fn Photo.target(self, square: Square) -> Target {
  (width, height) = @frame.visible(square)
  var sum = u64(0), sum_of_squares = u64(0)
  for y in Int(square.y)..square.y + height {
    for shade in @full.row(square.x, y, width) {
      sum +%= u64(shade)
      sum_of_squares +%= u64(u32(shade) * u32(shade))
    }
  }

  pixel_count = width * height
  average = F64(sum) / F64(pixel_count)
  Target { square, pixel_count, average, variation: F64(sum_of_squares) - F64(sum) * average }
}

pub fn Target.flat(self) -> Match { Match { likeness: none, variation_left: @variation } }

// The match that copies one source with one turn, at the contrast that suits it best.
pub fn Photo.copied(self, target: Target, source: Size, turn: Turn) -> Match {
  area = @area(target.square)
  patch = source_patch(@frame, target.square, source, turn, 1)
  var sum = u64(0), sum_of_squares = u64(0), sum_of_products = u64(0)
  for y in 0..area.height {
    wanted = @full.row(area.x, area.y + y, area.width)
    @half.each_turned(patch, y, wanted.size, (x, shade) => {
      sum +%= u64(shade)
      sum_of_squares +%= u64(u32(shade) * u32(shade))
      sum_of_products +%= u64(u32(shade) * u32(wanted[x]))
    })
  }

  variation = F64(sum_of_squares) - F64(sum) * F64(sum) / F64(target.pixel_count)
  agreement = F64(sum_of_products) - F64(sum) * target.average
  contrast = nearest_contrast(if variation > 0.0 { agreement / variation } else { 0.0 })
  factor = F64(contrast) / 16.0
  variation_left = target.variation - factor * (2.0 * agreement - factor * variation)
  Match { likeness: Likeness { source: u32(source), turn, contrast }, variation_left }
}

// A source that's too faint gets the most contrast that a mapping may have.
fn nearest_contrast(factor: F64) -> Contrast {
  i8(2 * (8.0 * factor + 8.0).to_int_clamped(0, 15) - 15)
}

const cells_across = 4
const cell_count = cells_across * cells_across
const lanes = 16

// Patterns are scaled to this length, so that the product of two of them fits in an i16.
const length: F32 = 127.0

// How much lighter each cell of a 4 by 4 grid is than their average. `strength` is the length that
// the pattern had before it was scaled, and is 0 if the cells are all alike.
pub data Pattern { cells: [i8; cell_count], strength: F32 }

// The pattern of a square with this side, of which `area` is the visible part. A cell that's beyond
// the picture's edge repeats the pixels at the edge.
pub fn pattern_of(plane: Plane, area: Patch, side: Int) -> Pattern {
  var averages = [F32(0); cell_count], total = F32(0)
  cell_side = max(side / cells_across, 1)
  for cell in 0..cell_count {
    x = min(cell % cells_across * side / cells_across, area.width - 1)
    y = min(cell / cells_across * side / cells_across, area.height - 1)
    (width, height) = (min(cell_side, area.width - x), min(cell_side, area.height - y))
    averages[cell] = F32(
      if cell_side == 1 {
        plane.row(area.x + x, area.y + y, 1)[0]
      } else {
        plane.average(Patch { ..area, x: area.x + x, y: area.y + y, width, height })
      }
    )

    total += averages[cell]
  }

  average = total / F32(cell_count)
  strength = averages.sum(each => (each - average) * (each - average)).sqrt()
  factor = if strength > 0.0 { length / strength } else { 0.0 }
  var cells = [i8(0); cell_count]
  for cell in 0..cell_count {
    cells[cell] = i8(((averages[cell] - average) * factor).round().to_int_clamped(-127, 127))
  }

  Pattern { cells, strength }
}

// The cells that a source would need, to give these once it's turned.
fn before_turning(cells: [i8; cell_count], turn: Turn) -> [i8; cell_count] {
  var source = cells
  for cell in 0..cell_count {
    var (x, y) = (cell % cells_across, cell / cells_across)
    if turn.transposes { (x, y) = (y, x) }
    if turn.flips_x { x = cells_across - 1 - x }
    if turn.flips_y { y = cells_across - 1 - y }
    source[y * cells_across + x] = cells[cell]
  }

  source
}

// Each row is a way for light and dark to fall on a square, with the broadest first. A pattern's
// key has a bit for each, which says whether it leans that way or the opposite way.
const leanings: [[i16; cell_count]; 12] = [
  [-3, -1, 1, 3, -3, -1, 1, 3, -3, -1, 1, 3, -3, -1, 1, 3],  // lighter to the right
  [-3, -3, -3, -3, -1, -1, -1, -1, 1, 1, 1, 1, 3, 3, 3, 3],  // lighter below
  [-3, -2, -1, 0, -2, -1, 0, 1, -1, 0, 1, 2, 0, 1, 2, 3],    // along one diagonal
  [0, 1, 2, 3, -1, 0, 1, 2, -2, -1, 0, 1, -3, -2, -1, 0],    // along the other
  [4, 2, -2, -4, 2, 1, -1, -2, -2, -1, 1, 2, -4, -2, 2, 4],  // in opposite corners
  [-1, 1, 1, -1, -1, 1, 1, -1, -1, 1, 1, -1, -1, 1, 1, -1],  // down the middle
  [-1, -1, -1, -1, 1, 1, 1, 1, 1, 1, 1, 1, -1, -1, -1, -1],  // across the middle
  [3, -3, -3, 3, 1, -1, -1, 1, -1, 1, 1, -1, -3, 3, 3, -3],  // and then finer ones
  [3, 1, -1, -3, -3, -1, 1, 3, -3, -1, 1, 3, 3, 1, -1, -3],
  [-1, 3, -3, 1, -1, 3, -3, 1, -1, 3, -3, 1, -1, 3, -3, 1],
  [-1, -1, -1, -1, 3, 3, 3, 3, -3, -3, -3, -3, 1, 1, 1, 1],
  [1, -1, -1, 1, -1, 1, 1, -1, -1, 1, 1, -1, 1, -1, -1, 1],
]

const last_key = (1 << leanings.size) - 1

fn key_of(cells: [i8; cell_count]) -> Int {
  var key = 0
  for leaning in leanings {
    var product = i16(0)
    for cell in 0..cell_count { product +%= leaning[cell] *% i16(cells[cell]) }
    key = 2 * key + Int(product > 0)
  }

  key
}

// Sixteen sources, laid out so that each has one lane of a vector. A spare lane has no strength.
type Block {
  cells: [[i8; lanes]; cell_count] = [[i8(0); lanes]; cell_count],
  strengths: [F32; lanes] = [F32(0); lanes],
  sources: [u32; lanes] = [u32(0); lanes],
}

// One level's sources, sorted by key. Those with key k are from `starts[k]` to `starts[k + 1]`.
pub type Catalog { blocks: List<Block>, starts: List<Size> }

type Entry { pattern: Pattern, key: u16 }

// `half` is the photograph at half size. A source with no pattern is no use, and is left out.
pub fn Catalog.new(half: Plane, sources: Sources) -> Catalog {
  side = 1 << sources.level
  entries = List.filled_by(sources.count(), source => {
    (x, y) = sources.corner(source)
    area = Patch { x: x / 2, y: y / 2, width: side, height: side, turn: Turn.of(0) }
    pattern = pattern_of(half, area, side)
    Entry { pattern, key: u16(key_of(pattern.cells)) }
  })

  // This is a counting sort.
  var starts = List<Size>.filled(last_key + 2, 0)
  for entry in entries { starts[entry.key + 1] += Int(entry.pattern.strength > 0.0) }
  for key in 0..=last_key { starts[key + 1] += starts[key] }

  var blocks = List.filled(starts[last_key + 1].ceil_div(lanes), Block {}), next = copy starts
  for source, entry in entries {
    if entry.pattern.strength == 0.0 { continue }
    lane = next[entry.key] % lanes
    edit block = blocks[next[entry.key] / lanes]
    for cell in 0..cell_count { block.cells[cell][lane] = entry.pattern.cells[cell] }
    block.strengths[lane] = entry.pattern.strength
    block.sources[lane] = u32(source)
    next[entry.key] += 1
  }

  Catalog { blocks, starts }
}

// `score` is about how much of the square's pattern a copy would account for, up to 1.
pub data Candidate { source: u32, turn: Turn, score: F32 }

// The most promising candidates, up to `size` of them. For each turn, it looks at the `reach`
// sources that sort nearest to the pattern, and as many that sort nearest to its negative.
pub fn Catalog.shortlist(self, wanted: Pattern, reach: Size, size: Size) -> List<Candidate> {
  require size > 0

  var best = Heap<Candidate>(), floor = F32(0)
  if wanted.strength == 0.0 { return [] }
  for code in 0..8 {
    turn = Turn.of(code)
    cells = before_turning(wanted.cells, turn)
    key = key_of(cells)
    (low, low_end) = @blocks_near(min(key, last_key - key), reach)
    (high, high_end) = @blocks_near(max(key, last_key - key), reach)
    for (first, end) in [(low, low_end), (max(high, low_end), high_end)] {
      for at in first..end {
        block = @blocks[at]
        scores = score(block, cells, wanted.strength)
        var better = u32(0)
        for lane in 0..lanes {
          better |= if scores[lane] > floor { u32(1) << lane } else { 0 }
        }

        while better != 0 {
          lane = better.trailing_zeros()
          better &= better - 1
          candidate = Candidate { source: block.sources[lane], turn, score: scores[lane] }
          floor = admit(edit best, candidate, size, floor)
        }
      }
    }
  }

  best.into_list()
}

fn Catalog.blocks_near(self, key: Int, reach: Size) -> (Int, Int) {
  count = min(reach.ceil_div(lanes), @blocks.size)
  middle = (@starts[key] + @starts[key + 1]) / 2 / lanes
  first = (middle - count / 2).clamp(0, @blocks.size - count)
  (first, first + count)
}

// A perfect copy would scale each source by the cosine between the patterns. But a mapping keeps
// from 1/16 to 15/16 of the contrast, so a source that's too faint or too bold scores less.
fn score(block: Block, cells: [i8; cell_count], strength: F32) -> [F32; lanes] {
  var products = [i16(0); lanes], scores = [F32(0); lanes]
  for cell in 0..cell_count {
    for lane in 0..lanes {
      products[lane] +%= i16(block.cells[cell][lane]) *% i16(cells[cell])
    }
  }

  most_contrast = 15.0 / 16.0 / strength
  for lane in 0..lanes {
    cosine = F32(products[lane]).abs() * (1.0 / (length * length))
    most = block.strengths[lane] * most_contrast
    factor = cosine.clamp(most * (1.0 / 15.0), most)
    scores[lane] = factor * (cosine + cosine - factor)
  }

  scores
}

// Adds a candidate if it beats `floor`, and returns the score that the next one has to beat.
fn admit(edit best: Heap<Candidate>, candidate: Candidate, size: Size, floor: F32) -> F32 {
  if candidate.score <= floor { return floor }
  if best.size < size {
    best.push(candidate, (a, b) => a.score < b.score)
  } else {
    best.replace_first(candidate, (a, b) => a.score < b.score)
  }

  if best.size == size and best.peek() is some(weakest) { weakest.score } else { floor }
}

// The best match on a square's shortlist. Of several that are as good, it's the first.
pub fn Photo.find(self, catalog: Catalog, square: Square, effort: Int) -> Match {
  target = @target(square)
  pattern = pattern_of(@full, @area(square), square.side())
  shortlist_size = if square.level <= 2 { 4 } else { 8 * effort }
  var best = target.flat()
  for candidate in catalog.shortlist(pattern, 64 << effort, shortlist_size) {
    copied = @copied(target, candidate.source, candidate.turn)
    if copied.variation_left < best.variation_left { best = copied }
  }

  best
}
