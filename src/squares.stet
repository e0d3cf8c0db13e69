// How a picture is divided into squares. It starts as one square, which can be split into quarters,
// and so on. A square may hang over the right or bottom edge, but always has a pixel inside.
must not panic

// A file has 16 bits for each side of its picture.
pub const max_side = 65_535

pub type Side = Int where 1 <= it <= max_side
pub type Coordinate = Int where 0 <= it < max_side

// A square of level n has a side of 2^n pixels.
pub type Level = Int where 1 <= it <= 16

pub data Frame { width: Side, height: Side }

// x and y are the square's top left pixel. The fields are narrow because a picture has so many
// squares.
pub data Square { x: u16, y: u16, level: u8 }
  where x < max_side and y < max_side and 1 <= level <= 16

pub fn Square.new(x: Coordinate, y: Coordinate, level: Level) -> Square {
  Square { x: u16(x), y: u16(y), level: u8(level) }
}

pub fn Square.side(self) -> Int { 1 << @level }

pub fn Square.is_splittable(self) -> Bool { @level > 1 }

pub spec fn covers(square: Square, x: Int, y: Int) -> Bool {
  square.x <= x < square.x + square.side() and square.y <= y < square.y + square.side()
}

// Whether splitting the root again and again can give this square. A file can't record any other.
pub fn Frame.has(self, square: Square) -> Bool {
  square.x < @width and square.y < @height and square.level <= @root_level() and square.is_on_grid()
}

pub fn Square.is_on_grid(self) -> Bool { @x % @side() == 0 and @y % @side() == 0 }

pub fn Frame.root_level(self) -> Level { max((max(@width, @height) - 1).bit_width(), 1) }

// The smallest square that covers the whole picture.
pub fn Frame.root(self) -> Square {
  claim @has(result)
  claim every x in 0..@width, y in 0..@height { covers(result, x, y) }

  Square(0, 0, @root_level())
}

// The quarters that have a pixel in the picture, in reading order.
pub fn Frame.quarters(self, square: Square) -> List<Square> {
  require @has(square), square.is_splittable()
  claim 1 <= result.size <= 4
  claim every quarter in result { @has(quarter) and quarter.level == square.level - 1 }

  // Each of the square's pixels is in exactly one quarter, and no other pixel is in any.
  claim every x in 0..@width, y in 0..@height {
    result.count(quarter => covers(quarter, x, y)) == Int(covers(square, x, y))
  }

  first = Square { ..square, level: square.level - 1 }
  (right, below) = (square.x + first.side(), square.y + first.side())
  proof halves_are_on_grid(square.x, square.level)
  proof halves_are_on_grid(square.y, square.level)  // The same goes for the rows.
  var quarters: List<Square> = [first]
  if right < @width { quarters.push(Square { ..first, x: u16(right) }) }
  if below < @height { quarters.push(Square { ..first, y: u16(below) }) }
  if right < @width and below < @height { quarters.push(Square(right, below, first.level)) }
  quarters
}

proof fn halves_are_on_grid(at: u16, level: Level) {
  require level > 1, at % (1 << level) == 0

  spec half = 1 << (level - 1)
  claim at % half == 0 and (at + half) % half == 0
}

pub fn Frame.quarter_count(self, square: Square) -> Size {
  half = square.side() / 2
  (1 + Int(square.x + half < @width)) * (1 + Int(square.y + half < @height))
}

// The width and height of the part of the square that's in the picture.
pub fn Frame.visible(self, square: Square) -> (Int, Int) {
  (min(square.side(), @width - square.x), min(square.side(), @height - square.y))
}

// The sources for one level: the larger squares that its squares may be copied from. A source has
// twice their side and lies wholly in the picture. There's one every `spacing` pixels across and
// down, and they're numbered in reading order.
pub data Sources { level: Level, spacing: Side, columns: Coordinate, rows: Coordinate }

// A quarter of the side, but even, so that a source lines up with the pixels of the half-size
// picture.
pub inline fn source_spacing(level: Level) -> Side { 1 << max(level - 2, 1) }

pub fn Frame.sources(self, level: Level) -> Sources {
  spacing = source_spacing(level)
  (across, down) = (@width - (2 << level), @height - (2 << level))
  if across < 0 or down < 0 { return Sources { level, spacing, columns: 0, rows: 0 } }
  Sources { level, spacing, columns: across / spacing + 1, rows: down / spacing + 1 }
}

pub fn Sources.count(self) -> Size { @columns * @rows }

// The top left pixel of a source.
pub fn Sources.corner(self, source: Size) -> (Int, Int) {
  require source < @count()

  (source % @columns * @spacing, source / @columns * @spacing)
}

// Every source lies wholly in the picture.
pub proof fn frame_holds_source(frame: Frame, level: Level, source: Size) {
  require source < frame.sources(level).count()

  spec sources = frame.sources(level)
  spec (x, y) = (sources.corner(source).0, sources.corner(source).1)
  claim 0 <= x and x + (2 << level) <= frame.width and 0 <= y and y + (2 << level) <= frame.height
}
