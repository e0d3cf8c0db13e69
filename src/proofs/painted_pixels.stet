// What a stroke should paint, a pixel at a time, in the words that the tiles' claims use.
part of tiles

pub spec fn Plane.shade(self, x: Int, y: Int) -> Shade {
  @shades.get(margin + y * @stride + x) else 0
}

// What a copy makes of pixel (x, y) of the enlarged picture.
pub spec fn copied_shade(
  half: Plane,
  stroke: Stroke,
  source: Source,
  scale: Zoom,
  x: Int,
  y: Int,
) -> Shade {
  area = stroke.area(scale)
  mapping_of(half, stroke, source, scale).shade(half, x - area.left, y - area.top)
}

// The pixel of the half-size picture that it's copied from.
pub spec fn source_shade(
  half: Plane,
  stroke: Stroke,
  source: Source,
  scale: Zoom,
  x: Int,
  y: Int,
) -> Shade {
  (area, side) = (stroke.area(scale), stroke.square.side() * scale)
  var (across, down) = (x - area.left, y - area.top)
  if source.turn.transposes { (across, down) = (down, across) }
  if source.turn.flips_x { across = side - 1 - across }
  if source.turn.flips_y { down = side - 1 - down }
  half.shade(source.x * scale + across, source.y * scale + down)
}

// Any two pixels of a copy are no farther apart in brightness than those that they're copied from.
pub proof fn copies_reduce_contrast(
  half: Plane,
  stroke: Stroke,
  source: Source,
  scale: Zoom,
  a: (Int, Int),
  b: (Int, Int),
) {
  spec from_a = source_shade(half, stroke, source, scale, a.0, a.1)
  spec from_b = source_shade(half, stroke, source, scale, b.0, b.1)
  spec to_a = copied_shade(half, stroke, source, scale, a.0, a.1)
  spec to_b = copied_shade(half, stroke, source, scale, b.0, b.1)
  spec average = source_average(half, stroke, source, scale)
  claim to_a == map_shade(from_a, average, source.contrast, stroke.shade)
  claim 16 * (Int(to_a) - to_b).abs() <= 15 * (Int(from_a) - from_b).abs() + 15
  claim (Int(to_a) - to_b).abs() <= (Int(from_a) - from_b).abs()

  // Each pixel is what the mapping makes of its own part of the source.
  prove to_a == map_shade(from_a, average, source.contrast, stroke.shade)
  prove to_b == map_shade(from_b, average, source.contrast, stroke.shade)

  // Both went through the same mapping.
  mappings_reduce_contrast(from_a, from_b, average, source.contrast, stroke.shade)
}

// What a copy makes of a pixel of the half-size picture, which is the mean of four.
pub spec fn copied_shrunk(
  half: Plane,
  stroke: Stroke,
  source: Source,
  scale: Zoom,
  x: Int,
  y: Int,
) -> Int {
  area = shrunk_area(stroke, scale)
  mapping_of(half, stroke, source, scale).shrunk(half, x - area.left, y - area.top)
}

spec fn mapping_of(half: Plane, stroke: Stroke, source: Source, scale: Zoom) -> Mapping {
  Mapping.new(stroke, source, source_average(half, stroke, source, scale), scale)
}

pub spec fn source_average(half: Plane, stroke: Stroke, source: Source, scale: Zoom) -> Shade {
  opaque
  u16(average_shade(half, source_area(stroke, source, scale)))
}

spec fn average_shade(half: Plane, area: Area) -> Int {
  claim 0 <= result <= white

  (width, height) = (area.right - area.left, area.bottom - area.top)
  count = max(width * height, 1)
  (block_total(half, area.left, area.top, width, height) + count / 2) / count
}

spec fn block_total(half: Plane, x: Int, y: Int, width: Int, height: Int) -> Int {
  decreases width
  claim 0 <= result <= white * max(width, 0) * max(height, 0)

  if width <= 0 { return 0 }
  block_total(half, x, y, width - 1, height) + column_total(half, x + width - 1, y, height)
}

spec fn column_total(half: Plane, x: Int, y: Int, height: Int) -> Int {
  decreases height
  claim 0 <= result <= white * max(height, 0)

  if height <= 0 { return 0 }
  column_total(half, x, y, height - 1) + half.shade(x, y + height - 1)
}

// Only the first `width` lanes count.
spec fn lane_total(half: Plane, x: Int, y: Int, lane: Int, width: Int, height: Int) -> Int {
  if lane < width { column_total(half, x + lane, y, height) } else { 0 }
}

proof fn blocks_join_across(half: Plane, x: Int, y: Int, first: Int, second: Int, height: Int) {
  require first >= 0, second >= 0
  claim block_total(half, x, y, first + second, height)
    == block_total(half, x, y, first, height) + block_total(half, x + first, y, second, height)

  if second > 0 { blocks_join_across(half, x, y, first, second - 1, height) }
}

proof fn blocks_join_down(half: Plane, x: Int, y: Int, width: Int, first: Int, second: Int) {
  require first >= 0, second >= 0
  claim block_total(half, x, y, width, first + second)
    == block_total(half, x, y, width, first) + block_total(half, x, y + first, width, second)

  if width > 0 {
    blocks_join_down(half, x, y, width - 1, first, second)
    columns_join(half, x + width - 1, y, first, second)
  }
}

proof fn columns_join(half: Plane, x: Int, y: Int, first: Int, second: Int) {
  require first >= 0, second >= 0
  claim column_total(half, x, y, first + second)
    == column_total(half, x, y, first) + column_total(half, x, y + first, second)

  if second > 0 { columns_join(half, x, y, first, second - 1) }
}

// The pixel that's at index i of a slice.
pub spec fn Rows.x(self, i: Int) -> Int {
  opaque

  claim if i >= 0 { 0 <= result < max(@stride, 1) }

  i % max(@stride, 1)
}

pub spec fn Rows.y(self, i: Int) -> Int {
  opaque

  claim if i >= 0 { result >= @top }

  @top + i / max(@stride, 1)
}

pub spec fn Rows.shows(self, area: Area, i: Int) -> Bool {
  area.left <= @x(i) < area.right and area.top <= @y(i) < min(area.bottom, @bottom)
}

// Whether a pixel of the area is in a tile that comes before the one at (x, y).
spec fn Rows.has_reached(self, area: Area, x: Int, y: Int, side: Int, i: Int) -> Bool {
  @shows(area, i) and (@y(i) < y or (@y(i) < y + side and @x(i) < x))
}

proof fn run_is_in_one_row(rows: Rows, x: Int, y: Int, width: Int, size: Int) {
  require 0 <= x, 0 <= width, x + width <= rows.stride, rows.top <= y

  spec start = (y - rows.top) * rows.stride + x
  claim every i in 0..size {
    (start <= i < start + width) == (rows.y(i) == y and x <= rows.x(i) < x + width)
      and if rows.y(i) == y and width > 0 { rows.x(i) - x == i - start }
  }
}

// What a mapping makes of the pixel that's (x, y) from its stroke's top left pixel.
spec fn Mapping.shade(self, half: Plane, x: Int, y: Int) -> Shade {
  if @source.turn.transposes { @flipped(half, y, x) } else { @flipped(half, x, y) }
}

spec fn Mapping.flipped(self, half: Plane, across: Int, down: Int) -> Shade {
  opaque
  map_shade(half.shade(@column(across), @row(down)), @from, @source.contrast, @to)
}

spec fn Mapping.column(self, across: Int) -> Int {
  @left + if @source.turn.flips_x { @side - 1 - across } else { across }
}

spec fn Mapping.row(self, down: Int) -> Int {
  @top + if @source.turn.flips_y { @side - 1 - down } else { down }
}

spec fn Mapping.shrunk(self, half: Plane, x: Int, y: Int) -> Int {
  mean_of_four(
    @shade(half, 2 * x, 2 * y),
    @shade(half, 2 * x + 1, 2 * y),
    @shade(half, 2 * x, 2 * y + 1),
    @shade(half, 2 * x + 1, 2 * y + 1),
  )
}

pub spec fn mean_of_four(a: Int, b: Int, c: Int, d: Int) -> Int { (a + b + c + d + 2) / 4 }

// Lane k of one of a reader's rows, once it's mapped.
spec fn Reader.lane(self, half: Plane, line: Int, k: Int) -> Shade {
  opaque
  shade = half.shades.get(@at + line * @step + k) else 0
  map_shade(shade, @mapping.from, @mapping.source.contrast, @mapping.to)
}

spec fn Reader.turned(self, half: Plane, n: Int, line: Int, k: Int) -> Shade {
  @lane(half, line, if @mapping.source.turn.flips_x { n - 1 - k } else { k })
}

spec fn Reader.block(self, half: Plane, n: Int, pair: Int, k: Int) -> Int {
  mean_of_four(
    @turned(half, n, 2 * pair, 2 * k),
    @turned(half, n, 2 * pair, 2 * k + 1),
    @turned(half, n, 2 * pair + 1, 2 * k),
    @turned(half, n, 2 * pair + 1, 2 * k + 1),
  )
}

proof fn reader_follows_the_mapping(
  reader: Reader,
  half: Plane,
  n: Int,
  across: Int,
  down: Int,
  line: Int,
  k: Int,
) {
  require reader.starts_at(half, n, across, down), n > 0
  claim reader.turned(half, n, line, k) == reader.mapping.flipped(half, across + k, down + line)
}

proof fn block_follows_the_mapping(
  reader: Reader,
  half: Plane,
  n: Int,
  x: Int,
  y: Int,
  pair: Int,
  k: Int,
) {
  spec transposes = reader.mapping.source.turn.transposes
  spec (across, down) =
    (if transposes { 2 * y } else { 2 * x }, if transposes { 2 * x } else { 2 * y })

  require reader.starts_at(half, n, across, down), n > 0

  claim reader.block(half, n, pair, k)
    == if transposes {
      reader.mapping.shrunk(half, x + pair, y + k)
    } else {
      reader.mapping.shrunk(half, x + k, y + pair)
    }

  reader_follows_the_mapping(reader, half, n, across, down, 2 * pair, 2 * k)
  reader_follows_the_mapping(reader, half, n, across, down, 2 * pair, 2 * k + 1)
  reader_follows_the_mapping(reader, half, n, across, down, 2 * pair + 1, 2 * k)
  reader_follows_the_mapping(reader, half, n, across, down, 2 * pair + 1, 2 * k + 1)
}
