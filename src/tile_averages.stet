// Adds up a stroke's source, a tile at a time.
part of tiles

// The part of the half-size picture that lands on the visible part of a stroke.
inline fn source_area(stroke: Stroke, source: Source, scale: Zoom) -> Area {
  claim if 0 < stroke.width <= stroke.square.side() and 0 < stroke.height <= stroke.square.side() {
    0 <= result.left < result.right <= (source.x + stroke.square.side()) * scale
      and 0 <= result.top < result.bottom <= (source.y + stroke.square.side()) * scale
  }

  (across, down) = if source.turn.transposes {
    (stroke.height, stroke.width)
  } else {
    (stroke.width, stroke.height)
  }

  x = Int(source.x) + if source.turn.flips_x { stroke.square.side() - across } else { 0 }
  y = Int(source.y) + if source.turn.flips_y { stroke.square.side() - down } else { 0 }
  Area { left: x * scale, top: y * scale, right: (x + across) * scale, bottom: (y + down) * scale }
}

// The average shade of a stroke's source.
pub inline fn Plane.average<n>(self, stroke: Stroke, source: Source, scale: Zoom) -> Shade {
  proved require @has_source(stroke, source, scale)
  claim result == source_average(self, stroke, source, scale)

  Area { left, top, right, bottom } = source_area(stroke, source, scale)
  proof product_grows(right - left, bottom - top, @width, @height)
  var total = 0, y = top
  while y < bottom {
    invariant top <= y <= bottom and total == block_total(self, left, top, right - left, y - top)

    height = min(bottom - y, 32)
    proof product_grows(right - left, y + height - top, @width, @height)
    var x = left
    while x < right {
      invariant left <= x <= right
      invariant total
        == block_total(self, left, top, right - left, y - top)
          + block_total(self, left, y, x - left, height)

      width = min(right - x, n)
      proof mul_monotonic(x + width - left, right - left, height)
      proof blocks_join_across(self, left, y, x - left, width, height)
      total += @tile_total<n>(x, y, width, height)
      x += width
    }

    proof blocks_join_down(self, left, top, right - left, y - top, height)
    y += height
  }

  count = (right - left) * (bottom - top)
  u16((u64(total) + u64(count) / 2) / u64(count))
}

inline fn Plane.tile_total<n>(self, x: Int, y: Int, width: Int, height: Int) -> i32 {
  proved require 0 < width <= n, 0 < height <= 32
  proved require 0 <= x, x + width <= @width, 0 <= y, y + height <= @height
  claim result == block_total(self, x, y, width, height)

  var weights = [i16(0); n], sums = [i32(0); n / 2], at = margin + y * @stride + x
  for k in 0..n { weights[k] = i16(i16(k) < i16(width)) }
  for done in 0..height {
    invariant at == margin + (y + done) * @stride + x
    invariant every k in 0..n / 2 {
      sums[k]
        == lane_total(self, x, y, 2 * k, width, done)
          + lane_total(self, x, y, 2 * k + 1, width, done)
    }

    row = @shades[at..][..n]
    for k in 0..n / 2 {
      sums[k] += i32(i16(row[2 * k])) * weights[2 * k]
        + i32(i16(row[2 * k + 1])) * weights[2 * k + 1]
    }

    at += @stride
  }

  var sum = i32(0)
  for k in 0..n / 2 {
    invariant sum == block_total(self, x, y, min(2 * k, width), height)

    sum += sums[k]
  }

  sum
}
