// What a stroke should paint, a pixel at a time, in the words that the tiles' claims use.
part of tiles

pub spec fn Plane.shade(self, x: Int, y: Int) -> Shade {
  @shades.get(margin + y * @stride + x) else 0
}

pub spec fn average_shade(half: Plane, area: Area) -> Int {
  (width, height) = (area.right - area.left, area.bottom - area.top)
  count = max(width * height, 1)
  (block_total(half, area.left, area.top, width, height) + count / 2) / count
}

spec fn block_total(half: Plane, x: Int, y: Int, width: Int, height: Int) -> Int {
  decreases width
  claim 0 <= result <= white * max(width, 0) * max(height, 0)

  if width <= 0 { return 0 }
  block_total(half, x, y, width - 1, height) + column_total(half, x + width - 1, y, height)
}

spec fn column_total(half: Plane, x: Int, y: Int, height: Int) -> Int {
  decreases height
  claim 0 <= result <= white * max(height, 0)

  if height <= 0 { return 0 }
  column_total(half, x, y, height - 1) + half.shade(x, y + height - 1)
}

// Only the first `width` lanes count.
spec fn lane_total(half: Plane, x: Int, y: Int, lane: Int, width: Int, height: Int) -> Int {
  if lane < width { column_total(half, x + lane, y, height) } else { 0 }
}

proof fn blocks_join_across(half: Plane, x: Int, y: Int, first: Int, second: Int, height: Int) {
  require first >= 0, second >= 0
  claim block_total(half, x, y, first + second, height)
    == block_total(half, x, y, first, height) + block_total(half, x + first, y, second, height)

  if second > 0 { blocks_join_across(half, x, y, first, second - 1, height) }
}

proof fn blocks_join_down(half: Plane, x: Int, y: Int, width: Int, first: Int, second: Int) {
  require first >= 0, second >= 0
  claim block_total(half, x, y, width, first + second)
    == block_total(half, x, y, width, first) + block_total(half, x, y + first, width, second)

  if width > 0 {
    blocks_join_down(half, x, y, width - 1, first, second)
    columns_join(half, x + width - 1, y, first, second)
  }
}

proof fn columns_join(half: Plane, x: Int, y: Int, first: Int, second: Int) {
  require first >= 0, second >= 0
  claim column_total(half, x, y, first + second)
    == column_total(half, x, y, first) + column_total(half, x, y + first, second)

  if second > 0 { columns_join(half, x, y, first, second - 1) }
}
