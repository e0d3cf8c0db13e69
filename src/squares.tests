test "the root is the smallest square that covers the picture" {
  expect Frame { width: 1, height: 1 }.root().side() == 2
  expect Frame { width: 64, height: 3 }.root().side() == 64
  expect Frame { width: 3, height: 65 }.root().side() == 128
  expect Frame { width: max_side, height: 1 }.root().side() == 65_536
}

test "quarters that are outside the picture are left out" {
  corners = Frame { width: 5, height: 5 }.quarters(Square { x: 0, y: 0, level: 3 })
  expect corners.map(square => (square.x, square.y)) == [(0, 0), (4, 0), (0, 4), (4, 4)]

  strip = Frame { width: 5, height: 4 }
  expect strip.quarters(strip.root()).map(square => strip.visible(square)) == [(4, 4), (1, 4)]
}

test "the last source of each level is the last that fits" (frame: Frame, level: Level) {
  sources = frame.sources(level)
  side = 1 << level
  if min(frame.width, frame.height) < 2 * side {
    expect sources.count() == 0
  } else {
    (x, y) = sources.corner(sources.count() - 1)
    expect 0 <= frame.width - x - 2 * side < max(side / 4, 2)
    expect 0 <= frame.height - y - 2 * side < max(side / 4, 2)
  }
}
