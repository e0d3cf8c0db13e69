// Paints strokes from the half-size picture, a tile at a time.
//
// A tile's source is always read along its rows, with each in a vector of n lanes. If it has to be
// transposed, that's done once it has been mapped and shrunk.
must not panic

part tile_averages, tile_readers, proofs/painted_pixels

import ./collage { Shade, map_shade, mappings_reduce_contrast, shades_per_gray, white }
import ./scales { Extent, Zoom, most_pixels }
import ./strokes { Area, Painting, Source, Stroke }

// A vector may reach this far past either end of a picture, though what's there is never used or
// changed.
pub const margin = 32

// The half-size picture, between margins. Each row is followed by enough spare shades that a vector
// can be written anywhere in it without reaching the next.
pub data Plane { width: Extent, height: Extent, stride: Size, shades: List<Shade> }
  where stride == width + margin / 2 and shades.size == stride * height + 2 * margin

pub fn Plane.half_of(painting: Painting) -> Plane {
  claim result.is_half_of(painting)

  (width, height) = (painting.width / 2, painting.height / 2)
  stride = width + margin / 2
  Plane { width, height, stride, shades: List.filled(stride * height + 2 * margin, 0) }
}

pub spec fn Plane.is_half_of(self, painting: Painting) -> Bool {
  @width == painting.width / 2
    and @height == painting.height / 2
    and @width * @height <= most_pixels
}

// Where some rows of a picture are in a slice: pixel (x, y) is at `(y - top) * stride + x`.
pub data Rows { top: Extent, bottom: Extent, stride: Size }

// Whether a slice of this size has the first `width` pixels of each row, and after them room for a
// vector of n lanes.
pub spec fn Rows.fit(self, size: Int, width: Int, n: Int) -> Bool {
  @top < @bottom
    and 0 <= width <= @stride
    and (@bottom - @top - 1) * @stride + width + n <= size
    and @bottom * @stride <= 2 * most_pixels
}

// Whether the plane has all of a stroke's source, and the stroke isn't empty or out of range.
pub spec fn Plane.has_source(self, stroke: Stroke, source: Source, scale: Zoom) -> Bool {
  0 < stroke.width <= stroke.square.side()
    and 0 < stroke.height <= stroke.square.side()
    and (source.x + stroke.square.side()) * scale <= @width
    and (source.y + stroke.square.side()) * scale <= @height
    and @width * @height <= most_pixels
}

pub inline fn Rows.meets(self, area: Area) -> Bool { (area.top < @bottom) & (area.bottom > @top) }

pub inline fn Plane.prefetch(self, stroke: Stroke, scale: Zoom) {
  proved require if stroke.source is some(source) { @has_source(stroke, source, scale) }

  source = stroke.source else return
  proof row_is_inside(source.y * scale, @height, @stride)
  side = stroke.square.side() * scale
  var at = source.y * scale * @stride + source.x * scale + margin
  spec start = at
  for row in 0..min(side, 32) {
    invariant at == start + row * @stride

    @shades.prefetch(at)
    @shades.prefetch(at + min(side, 32) - 1)
    at += @stride
  }
}

proof fn row_is_inside(row: Int, count: Int, stride: Int) {
  require 0 <= row < count, 0 <= stride
  claim 0 <= row * stride <= (count - 1) * stride
}

// Writes the first `width` items of a row, from (x, y) on. That pixel is at index `at`.
inline fn store<T: Plain, n>(
  edit out: [T],
  at: Int,
  rows: Rows,
  x: Int,
  y: Int,
  row: [T; n],
  width: u8,
) {
  proved require rows.fit(out.size, x + width, n), 0 <= x, rows.top <= y < rows.bottom
  proved require width <= n, at == (y - rows.top) * rows.stride + x
  claim every i in 0..out.size {
    identical(
      out[i],
      if rows.y(i) == y and x <= rows.x(i) < x + width { row[rows.x(i) - x] } else { (old out)[i] },
    )
  }

  proof run_is_in_one_row(rows, x, y, width, out.size)
  edit part = out[at..][..n]
  for k in 0..n {
    part[k] = if u8(k) < width { row[k] } else { part[k] }
  }
}

// Writes a tile of up to n by n pixels. `line` gives its rows, or its columns if `transposes`.
inline fn write_tile<T: Plain, n>(
  edit out: [T],
  rows: Rows,
  tile: Area,
  blank: T,
  transposes: Bool,
  line: pure fn(Int) -> [T; n],
) {
  proved require rows.has_tile(out.size, tile, n)
  claim every i in 0..out.size {
    (x, y) = (rows.x(i) - tile.left, rows.y(i) - tile.top)
    identical(
      out[i],
      if not rows.shows(tile, i) {
        (old out)[i]
      } else if transposes {
        line(x)[y]
      } else {
        line(y)[x]
      },
    )
  }

  (width, height) = (tile.right - tile.left, tile.bottom - tile.top)

  start = (tile.top - rows.top) * rows.stride + tile.left

  // The strokes to the right are coming soon.
  var at = start
  for y in 0..height {
    invariant at == start + y * rows.stride

    out.prefetch(at + 4 * n)
    at += rows.stride
  }

  at = start
  if transposes {
    var columns = [[blank; n]; n], lines = [[blank; n]; n]
    for x in 0..width {
      invariant every done in 0..x { identical(columns[done], line(done)) }

      columns[x] = line(x)
    }

    for y in 0..n {
      for x in 0..n { lines[y][x] = columns[x][y] }
    }

    prove every y in 0..n, x in 0..n { identical(lines[y][x], columns[x][y]) }
    for y in 0..height {
      invariant at == start + y * rows.stride  // It's where row y starts.
      invariant every i in 0..out.size {
        identical(
          out[i],
          if rows.shows(tile, i) and rows.y(i) < tile.top + y {
            columns[rows.x(i) - tile.left][rows.y(i) - tile.top]
          } else {
            (old out)[i]
          },
        )
      }

      store(edit out, at, rows, tile.left, tile.top + y, lines[y], u8(width))
      at += rows.stride
    }
  } else {
    for y in 0..height {
      invariant at == start + y * rows.stride  // It's where row y starts.
      invariant every i in 0..out.size {
        identical(
          out[i],
          if rows.shows(tile, i) and rows.y(i) < tile.top + y {
            line(rows.y(i) - tile.top)[rows.x(i) - tile.left]
          } else {
            (old out)[i]
          },
        )
      }

      store(edit out, at, rows, tile.left, tile.top + y, line(y), u8(width))
      at += rows.stride
    }
  }
}

spec fn Rows.has_tile(self, size: Int, tile: Area, n: Int) -> Bool {
  @fit(size, tile.right, n)
    and 0 <= tile.left < tile.right <= tile.left + n
    and @top <= tile.top < tile.bottom <= min(tile.top + n, @bottom)
}

// A stroke's area in the half-size picture. An odd last row or column is left out, since no source
// reaches it.
pub inline fn shrunk_area(stroke: Stroke, scale: Zoom) -> Area {
  Area { left, top, right, bottom } = stroke.area(scale)
  Area { left: left / 2, top: top / 2, right: right / 2, bottom: bottom / 2 }
}

// Paints a copy at half size. `average` is its source's, if that's already known.
pub simd fn paint_shrunk<n>(
  half: Plane,
  stroke: Stroke,
  source: Source,
  average: Shade?,
  scale: Zoom,
  rows: Rows,
  edit out: [Shade],
) {
  proved require half.has_source(stroke, source, scale)
  proved require rows.fit(out.size, shrunk_area(stroke, scale).right, n / 2)
  proved require if average is some(known) { known == source_average(half, stroke, source, scale) }
  claim every i in 0..out.size {
    out[i]
      == if rows.shows(shrunk_area(stroke, scale), i) {
        copied_shrunk(half, stroke, source, scale, rows.x(i), rows.y(i))
      } else {
        (old out)[i]
      }
  }

  area = shrunk_area(stroke, scale)
  mapping = Mapping.new(stroke, source, average else half.average<n>(stroke, source, scale), scale)
  proof area_is_within_side(stroke, scale)
  bottom = min(area.bottom, rows.bottom)
  for y in max(area.top, rows.top)..bottom by n / 2 {
    invariant every i in 0..out.size {
      out[i]
        == if rows.shows(area, i) and rows.y(i) < y {
          mapping.shrunk(half, rows.x(i) - area.left, rows.y(i) - area.top)
        } else {
          (old out)[i]
        }
    }

    for x in area.left..area.right by n / 2 {
      invariant every i in 0..out.size {
        out[i]
          == if rows.has_reached(area, x, y, n / 2, i) {
            mapping.shrunk(half, rows.x(i) - area.left, rows.y(i) - area.top)
          } else {
            (old out)[i]
          }
      }

      tile = Area {
        left: x,
        top: y,
        right: min(x + n / 2, area.right),
        bottom: min(y + n / 2, bottom),
      }

      paint_shrunk_tile<n>(half, mapping, x - area.left, y - area.top, tile, rows, edit out)
    }
  }
}

// The tile is (x, y) from the stroke's top left pixel.
inline fn paint_shrunk_tile<n>(
  half: Plane,
  mapping: Mapping,
  x: Int,
  y: Int,
  tile: Area,
  rows: Rows,
  edit out: [Shade],
) {
  proved require mapping.is_in(half), rows.has_tile(out.size, tile, n / 2), 0 <= x, 0 <= y
  proved require 2 * (x + tile.right - tile.left) <= mapping.side
  proved require 2 * (y + tile.bottom - tile.top) <= mapping.side
  claim every i in 0..out.size {
    out[i]
      == if rows.shows(tile, i) {
        mapping.shrunk(half, x + rows.x(i) - tile.left, y + rows.y(i) - tile.top)
      } else {
        (old out)[i]
      }
  }

  transposes = mapping.source.turn.transposes
  (across, down) = if transposes { (2 * y, 2 * x) } else { (2 * x, 2 * y) }
  reader = Reader.new<n>(half, mapping, across, down)
  write_tile<Shade, n / 2>(edit out, rows, tile, 0, transposes, pair => {
    // Without this step the proof takes a longer search than a release makes on a new machine.
    proof pair_is_inside(reader, half, n, across, down, pair)
    reader.shrunk<n>(half, pair)
  })

  prove every i in 0..out.size {
    if rows.shows(tile, i) {
      out[i] == mapping.shrunk(half, x + rows.x(i) - tile.left, y + rows.y(i) - tile.top)
    }
  } by {
    spec pair = if transposes { rows.x(i) - tile.left } else { rows.y(i) - tile.top }
    spec k = if transposes { rows.y(i) - tile.top } else { rows.x(i) - tile.left }
    pair_is_inside(reader, half, n, across, down, pair)
    prove out[i] == reader.shrunk<n>(half, pair)[k]
    prove out[i] == reader.block(half, n, pair, k)
    block_follows_the_mapping(reader, half, n, x, y, pair, k)
  }
}

// Paints a copy at full size.
pub simd fn paint_grays<n>(
  half: Plane,
  stroke: Stroke,
  source: Source,
  average: Shade?,
  scale: Zoom,
  rows: Rows,
  edit out: [u8],
) {
  proved require half.has_source(stroke, source, scale)
  proved require rows.fit(out.size, stroke.area(scale).right, n)
  proved require if average is some(known) { known == source_average(half, stroke, source, scale) }
  claim every i in 0..out.size {
    out[i]
      == if rows.shows(stroke.area(scale), i) {
        gray_of(copied_shade(half, stroke, source, scale, rows.x(i), rows.y(i)))
      } else {
        (old out)[i]
      }
  }

  area = stroke.area(scale)
  mapping = Mapping.new(stroke, source, average else half.average<n>(stroke, source, scale), scale)
  proof area_is_within_side(stroke, scale)
  bottom = min(area.bottom, rows.bottom)
  for y in max(area.top, rows.top)..bottom by n {
    invariant every i in 0..out.size {
      out[i]
        == if rows.shows(area, i) and rows.y(i) < y {
          gray_of(mapping.shade(half, rows.x(i) - area.left, rows.y(i) - area.top))
        } else {
          (old out)[i]
        }
    }

    for x in area.left..area.right by n {
      invariant every i in 0..out.size {
        out[i]
          == if rows.has_reached(area, x, y, n, i) {
            gray_of(mapping.shade(half, rows.x(i) - area.left, rows.y(i) - area.top))
          } else {
            (old out)[i]
          }
      }

      tile = Area { left: x, top: y, right: min(x + n, area.right), bottom: min(y + n, bottom) }
      paint_gray_tile<n>(half, mapping, x - area.left, y - area.top, tile, rows, edit out)
    }
  }
}

inline fn paint_gray_tile<n>(
  half: Plane,
  mapping: Mapping,
  x: Int,
  y: Int,
  tile: Area,
  rows: Rows,
  edit out: [u8],
) {
  proved require mapping.is_in(half), rows.has_tile(out.size, tile, n), 0 <= x, 0 <= y
  proved require x + tile.right - tile.left <= mapping.side
  proved require y + tile.bottom - tile.top <= mapping.side
  claim every i in 0..out.size {
    out[i]
      == if rows.shows(tile, i) {
        gray_of(mapping.shade(half, x + rows.x(i) - tile.left, y + rows.y(i) - tile.top))
      } else {
        (old out)[i]
      }
  }

  transposes = mapping.source.turn.transposes
  (across, down) = if transposes { (y, x) } else { (x, y) }
  reader = Reader.new<n>(half, mapping, across, down)
  spec count = if transposes { tile.right - tile.left } else { tile.bottom - tile.top }
  proof reader_stays_inside(reader, half, n, across, down, count)
  write_tile<u8, n>(edit out, rows, tile, 0, transposes, line => reader.grays<n>(half, line))
  prove every i in 0..out.size {
    if rows.shows(tile, i) {
      out[i] == gray_of(mapping.shade(half, x + rows.x(i) - tile.left, y + rows.y(i) - tile.top))
    }
  } by {
    spec line = if transposes { rows.x(i) - tile.left } else { rows.y(i) - tile.top }
    spec k = if transposes { rows.y(i) - tile.top } else { rows.x(i) - tile.left }
    prove out[i] == reader.grays<n>(half, line)[k]
    prove out[i] == gray_of(reader.turned(half, n, line, k))
    reader_follows_the_mapping(reader, half, n, across, down, line, k)
  }
}

proof fn area_is_within_side(stroke: Stroke, scale: Zoom) {
  require stroke.width <= stroke.square.side(), stroke.height <= stroke.square.side()

  spec side = stroke.square.side() * scale
  claim stroke.width * scale <= side and stroke.height * scale <= side and side % 2 == 0
}

// Fills the part of an area that's in the rows.
pub inline fn paint_flat<T: Plain, n>(area: Area, value: T, rows: Rows, edit out: [T]) {
  proved require 0 <= area.left, rows.fit(out.size, area.right, n)
  claim every i in 0..out.size {
    identical(out[i], if rows.shows(area, i) { value } else { (old out)[i] })
  }

  for x in area.left..area.right by n {
    for y in max(area.top, rows.top)..min(area.bottom, rows.bottom) {
      invariant every i in 0..out.size {
        is_done = rows.x(i) < x or (rows.x(i) < x + n and rows.y(i) < y)
        identical(out[i], if rows.shows(area, i) and is_done { value } else { (old out)[i] })
      }

      at = (y - rows.top) * rows.stride + x
      store(edit out, at, rows, x, y, [value; n], u8(min(area.right - x, n)))
    }
  }
}
