// Paints strokes from the half-size picture, a tile at a time.
//
// A tile's source is always read along its rows, with each in a vector of n lanes. If it has to be
// transposed, that's done once it has been mapped and shrunk.
import ./collage { Shade, map_shade, shades_per_gray }
import ./strokes { Area, Source, Stroke, Zoom }

// A vector may reach this far past either end of a picture, though what's there is never used or
// changed.
pub const margin = 32

// The half-size picture, between margins. Each row is followed by enough spare shades that a vector
// can be written anywhere in it without reaching the next.
pub data Plane { width: Size, height: Size, stride: Size, shades: List<Shade> }

pub fn Plane.new(width: Size, height: Size) -> Plane {
  stride = width + margin / 2
  Plane { width, height, stride, shades: List.filled(stride * height + 2 * margin, 0) }
}

// Where some rows of a picture are in a slice: pixel (x, y) is at `(y - top) * stride + x`.
pub data Rows { top: Int, bottom: Int, stride: Size }

pub inline fn Rows.meets(self, area: Area) -> Bool { (area.top < @bottom) & (area.bottom > @top) }

// The part of the half-size picture that lands on the visible part of a stroke.
inline fn source_area(stroke: Stroke, source: Source, scale: Zoom) -> Area {
  (across, down) = if source.turn.transposes {
    (stroke.height, stroke.width)
  } else {
    (stroke.width, stroke.height)
  }

  x = Int(source.x) + if source.turn.flips_x { stroke.square.side() - across } else { 0 }
  y = Int(source.y) + if source.turn.flips_y { stroke.square.side() - down } else { 0 }
  Area { left: x * scale, top: y * scale, right: (x + across) * scale, bottom: (y + down) * scale }
}

pub inline fn Plane.prefetch(self, stroke: Stroke, scale: Zoom) {
  source = stroke.source else return
  side = stroke.square.side() * scale
  var at = source.y * scale * @stride + source.x * scale + margin
  for _ in 0..min(side, 32) {
    @shades.prefetch(at)
    @shades.prefetch(at + min(side, 32) - 1)
    at += @stride
  }
}

// The average shade of a stroke's source.
pub inline fn Plane.average<n>(self, stroke: Stroke, source: Source, scale: Zoom) -> Shade {
  Area { left, top, right, bottom } = source_area(stroke, source, scale)
  var total = 0
  for y in top..bottom by 32 {
    for x in left..right by n {
      var weights = [i16(0); n], sums = [i32(0); n / 2], at = margin + y * @stride + x
      width = i16(min(right - x, n))
      for k in 0..n { weights[k] = i16(i16(k) < width) }
      for _ in 0..min(bottom - y, 32) {
        row = @shades[at..][..n]
        for k in 0..n / 2 {
          sums[k] += i32(i16(row[2 * k])) * weights[2 * k]
            + i32(i16(row[2 * k + 1])) * weights[2 * k + 1]
        }

        at += @stride
      }

      var sum = i32(0)
      for k in 0..n / 2 { sum += sums[k] }
      total += sum
    }
  }

  count = u64((right - left) * (bottom - top))
  u16((u64(total) + count / 2) / count)
}

// Reads and maps the rows of one tile's source, in the order that its turn wants them.
data Reader { at: Int, step: Int, source: Source, from: Shade, to: Shade }

// For the tile that's (x, y) from the stroke's top left pixel.
inline fn Reader.new<n>(
  half: Plane,
  stroke: Stroke,
  source: Source,
  from: Shade,
  scale: Zoom,
  x: Int,
  y: Int,
) -> Reader {
  (across, down) = if source.turn.transposes { (y, x) } else { (x, y) }
  side = stroke.square.side() * scale
  column = source.x * scale + if source.turn.flips_x { side - n - across } else { across }
  row = source.y * scale + if source.turn.flips_y { side - 1 - down } else { down }
  step = if source.turn.flips_y { -half.stride } else { half.stride }
  Reader { at: margin + row * half.stride + column, step, source, from, to: stroke.shade }
}

// The row is not yet flipped.
inline fn Reader.next<n>(edit self, half: Plane) -> [Shade; n] {
  row = half.shades[@at..][..n]
  var mapped: [Shade; n] = [0; n]
  for k in 0..n { mapped[k] = map_shade(row[k], @from, @source.contrast, @to) }
  @at += @step
  mapped
}

// Averages each 2 by 2 block of the next two rows.
inline fn Reader.next_shrunk<n>(edit self, half: Plane) -> [Shade; n / 2] {
  upper = @next<n>(half)
  lower = @next<n>(half)
  var sums = [u16(0); n], shrunk: [Shade; n / 2] = [0; n / 2]
  for k in 0..n { sums[k] = upper[k] + lower[k] }
  for k in 0..n / 2 {
    shrunk[k] = u16((u32(sums[2 * k]) + u32(sums[2 * k + 1]) + 2) / 4)
  }

  if @source.turn.flips_x { reversed(shrunk) } else { shrunk }
}

inline fn Reader.next_grays<n>(edit self, half: Plane) -> [u8; n] {
  shades = @next<n>(half)
  var grays = [u8(0); n]
  for k in 0..n { grays[k] = gray_of(shades[k]) }
  if @source.turn.flips_x { reversed(grays) } else { grays }
}

pub inline fn gray_of(shade: Shade) -> u8 { u8((shade + shades_per_gray / 2) / shades_per_gray) }

inline fn reversed<T: Plain, n>(row: [T; n]) -> [T; n] {
  var flipped = row
  for k in 0..n { flipped[k] = row[n - 1 - k] }
  flipped
}

inline fn store<T: Plain, n>(edit out: [T], at: Int, row: [T; n], width: u8) {
  edit part = out[at..][..n]
  for k in 0..n {
    part[k] = if u8(k) < width { row[k] } else { part[k] }
  }
}

// Writes up to n by n pixels at `start`. `next` gives their rows, or their columns if `transposes`.
inline fn write_tile<T: Plain, n>(
  edit out: [T],
  start: Int,
  stride: Size,
  width: Int,
  height: Int,
  blank: T,
  transposes: Bool,
  next: fn() -> [T; n],
) {
  var at = start

  // The strokes to the right are coming soon.
  for y in 0..min(height, n) { out.prefetch(start + y * stride + 4 * n) }
  if transposes {
    var columns = [[blank; n]; n], rows = [[blank; n]; n]
    for x in 0..min(width, n) { columns[x] = next() }
    for y in 0..n {
      for x in 0..n { rows[y][x] = columns[x][y] }
    }

    for y in 0..min(height, n) {
      store(edit out, at, rows[y], u8(min(width, n)))
      at += stride
    }
  } else {
    for _ in 0..min(height, n) {
      store(edit out, at, next(), u8(min(width, n)))
      at += stride
    }
  }
}

// A stroke's area in the half-size picture. An odd last row or column is left out, since no source
// reaches it.
pub inline fn shrunk_area(stroke: Stroke, scale: Zoom) -> Area {
  Area { left, top, right, bottom } = stroke.area(scale)
  Area { left: left / 2, top: top / 2, right: right / 2, bottom: bottom / 2 }
}

// Paints a copy at half size. `average` is its source's, if that's already known.
pub simd fn paint_shrunk<n>(
  half: Plane,
  stroke: Stroke,
  source: Source,
  average: Shade?,
  scale: Zoom,
  rows: Rows,
  edit out: [Shade],
) {
  area = shrunk_area(stroke, scale)
  from = average else half.average<n>(stroke, source, scale)
  bottom = min(area.bottom, rows.bottom)
  for y in max(area.top, rows.top)..bottom by n / 2 {
    for x in area.left..area.right by n / 2 {
      var reader =
        Reader.new<n>(half, stroke, source, from, scale, 2 * (x - area.left), 2 * (y - area.top))
      start = (y - rows.top) * rows.stride + x
      write_tile<Shade, n / 2>(
        edit out,
        start,
        rows.stride,
        area.right - x,
        bottom - y,
        0,
        source.turn.transposes,
        () => reader.next_shrunk<n>(half),
      )
    }
  }
}

// Paints a copy at full size.
pub simd fn paint_grays<n>(
  half: Plane,
  stroke: Stroke,
  source: Source,
  average: Shade?,
  scale: Zoom,
  rows: Rows,
  edit out: [u8],
) {
  area = stroke.area(scale)
  from = average else half.average<n>(stroke, source, scale)
  bottom = min(area.bottom, rows.bottom)
  for y in max(area.top, rows.top)..bottom by n {
    for x in area.left..area.right by n {
      var reader = Reader.new<n>(half, stroke, source, from, scale, x - area.left, y - area.top)
      start = (y - rows.top) * rows.stride + x
      write_tile<u8, n>(
        edit out,
        start,
        rows.stride,
        area.right - x,
        bottom - y,
        0,
        source.turn.transposes,
        () => reader.next_grays<n>(half),
      )
    }
  }
}

// Fills the part of an area that's in the rows.
pub inline fn paint_flat<T: Plain, n>(area: Area, value: T, rows: Rows, edit out: [T]) {
  top = max(area.top, rows.top)
  for x in area.left..area.right by n {
    var at = (top - rows.top) * rows.stride + x
    for _ in top..min(area.bottom, rows.bottom) {
      store(edit out, at, [value; n], u8(min(area.right - x, n)))
      at += rows.stride
    }
  }
}
