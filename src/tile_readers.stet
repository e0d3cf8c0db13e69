// Reads a tile's source a row at a time, and maps it.
part of tiles

// A stroke's mapping, at the scale that's being painted. Its source has its top left pixel at
// (left, top) in the half-size picture.
data Mapping { left: Extent, top: Extent, side: Size, source: Source, from: Shade, to: Shade }

inline fn Mapping.new(stroke: Stroke, source: Source, from: Shade, scale: Zoom) -> Mapping {
  (left, top, side) = (source.x * scale, source.y * scale, stroke.square.side() * scale)
  Mapping { left, top, side, source, from, to: stroke.shade }
}

spec fn Mapping.is_in(self, half: Plane) -> Bool {
  @left + @side <= half.width and @top + @side <= half.height
}

// Reads and maps the rows of one tile's source, in the order that its turn wants them.
data Reader { at: Size, step: Step, mapping: Mapping }

type Step = Int where -most_pixels <= it <= most_pixels

type Lanes = Int where 1 <= it <= margin

// For the tile that's `across` and `down` from the corner of the flipped source.
inline fn Reader.new<n>(half: Plane, mapping: Mapping, across: Int, down: Int) -> Reader {
  proved require mapping.is_in(half), 0 <= across < mapping.side, 0 <= down < mapping.side
  claim result.mapping == mapping and result.starts_at(half, n, across, down)

  (side, turn) = (mapping.side, mapping.source.turn)
  column = mapping.left + if turn.flips_x { side - n - across } else { across }
  row = mapping.top + if turn.flips_y { side - 1 - down } else { down }
  step = if turn.flips_y { -half.stride } else { half.stride }
  proof row_is_inside(row, half.height, half.stride)  // So the row's start can't overflow.
  Reader { at: margin + row * half.stride + column, step, mapping }
}

spec fn Reader.starts_at(self, half: Plane, n: Int, across: Int, down: Int) -> Bool {
  column = min(@mapping.column(across), @mapping.column(across + n - 1))
  @at == margin + @mapping.row(down) * half.stride + column
    and @step == if @mapping.source.turn.flips_y { -half.stride } else { half.stride }
}

// Whether the first `count` rows are in the plane.
spec fn Reader.can_read(self, half: Plane, n: Lanes, count: Int) -> Bool {
  every line in 0..count { @has_line(half, n, line) }
}

fn Reader.has_line(self, half: Plane, n: Lanes, line: Int) -> Bool {
  0 <= line < n and 0 <= @at + line * @step <= half.shades.size - n
}

fn Reader.has_pair(self, half: Plane, n: Lanes, pair: Int) -> Bool {
  0 <= pair < n / 2 and @has_line(half, n, 2 * pair) and @has_line(half, n, 2 * pair + 1)
}

proof fn reader_stays_inside(
  reader: Reader,
  half: Plane,
  n: Lanes,
  across: Int,
  down: Int,
  count: Int,
) {
  require reader.mapping.is_in(half), reader.starts_at(half, n, across, down), count <= n
  require 0 <= across < reader.mapping.side, 0 <= down, 0 < count <= reader.mapping.side - down
  claim reader.can_read(half, n, count)
}

proof fn pair_is_inside(reader: Reader, half: Plane, n: Lanes, across: Int, down: Int, pair: Int) {
  require reader.mapping.is_in(half), reader.starts_at(half, n, across, down), 0 <= pair < n / 2
  require 0 <= across < reader.mapping.side, 0 <= down, 2 * pair + 2 <= reader.mapping.side - down
  claim reader.has_pair(half, n, pair)

  reader_stays_inside(reader, half, n, across, down, 2 * pair + 2)
}

// The row is not yet flipped.
inline fn Reader.mapped<n>(self, half: Plane, line: Int) -> [Shade; n] {
  require @has_line(half, n, line)
  claim never panics
  claim every k in 0..n { result[k] == @lane(half, line, k) }

  row = half.shades[@at + line * @step..][..n]
  var mapped: [Shade; n] = [0; n]
  for k in 0..n {
    mapped[k] = map_shade(row[k], @mapping.from, @mapping.source.contrast, @mapping.to)
  }

  mapped
}

// Averages each 2 by 2 block of a pair of rows.
inline fn Reader.shrunk<n>(self, half: Plane, pair: Int) -> [Shade; n / 2] {
  require @has_pair(half, n, pair)
  claim never panics
  claim every k in 0..n / 2 { result[k] == @block(half, n, pair, k) }

  upper = @mapped<n>(half, 2 * pair)
  lower = @mapped<n>(half, 2 * pair + 1)
  var sums = [u16(0); n], shrunk: [Shade; n / 2] = [0; n / 2]
  for k in 0..n { sums[k] = upper[k] + lower[k] }
  for k in 0..n / 2 {
    shrunk[k] = u16((u32(sums[2 * k]) + u32(sums[2 * k + 1]) + 2) / 4)
  }

  if @mapping.source.turn.flips_x { reversed(shrunk) } else { shrunk }
}

inline fn Reader.grays<n>(self, half: Plane, line: Int) -> [u8; n] {
  require @has_line(half, n, line)
  claim never panics
  claim every k in 0..n { result[k] == gray_of(@turned(half, n, line, k)) }

  shades = @mapped<n>(half, line)
  var grays = [u8(0); n]
  for k in 0..n { grays[k] = gray_of(shades[k]) }
  if @mapping.source.turn.flips_x { reversed(grays) } else { grays }
}

pub inline fn gray_of(shade: Shade) -> u8 { u8((shade + shades_per_gray / 2) / shades_per_gray) }

inline fn reversed<T: Plain, n>(row: [T; n]) -> [T; n] {
  var flipped = row
  for k in 0..n { flipped[k] = row[n - 1 - k] }
  flipped
}
