import random
import ./collage { Shade, TurnCode }
import ./squares { Frame }

fn square_of(side: Int) -> Patch {
  Patch { x: 0, y: 0, width: side, height: side, turn: Turn.of(0) }
}

test "a pattern ignores brightness and contrast, but for its strength" {
  faint = pattern_of(Plane { width: 2, height: 2, shades: [10, 12, 10, 12] }, square_of(2), 2)
  bold = pattern_of(Plane { width: 2, height: 2, shades: [0, 200, 0, 200] }, square_of(2), 2)
  expect faint.cells[..4] == [-32, -32, 32, 32] and bold.cells == faint.cells
  expect faint.strength == 4.0 and bold.strength == 400.0
}

test "a flat picture has no candidates" {
  catalog = Catalog.new(Plane.filled(8, 8, 500), Frame { width: 16, height: 16 }.sources(2))
  wanted = pattern_of(Plane { width: 2, height: 2, shades: [0, 9, 0, 9] }, square_of(2), 2)
  expect catalog.shortlist(wanted, 1000, 4).is_empty()
}

// There are 3,721 sources, and the search looks at only 256 for each turn.
test "a hidden source is found, however it was turned, and even as a negative" {
  (code, is_negative, source) = (each(0..8), each(false, true), each(0, 1500, 3720))
  var rng = random.new(7)
  shades: List<Shade> = List.filled_by(64 * 64, _ => u16(rng.below(5000)))
  half = Plane { width: 64, height: 64, shades }
  sources = Frame { width: 128, height: 128 }.sources(2)

  (x, y) = sources.corner(source)
  patch = Patch { x: x / 2, y: y / 2, width: 4, height: 4, turn: Turn.of(code) }
  var copied = Plane.filled(4, 4, 0)
  for row in 0..4 {
    half.each_turned(patch, row, 4, (column, shade) => {
      copied.shades[row * 4 + column] = if is_negative { 5000 - shade / 2 } else { shade / 2 }
    })
  }

  [found] = Catalog.new(half, sources).shortlist(pattern_of(copied, square_of(4), 4), 128, 1)
    else panic("one was asked for")
  expect found.source == source and found.turn == patch.turn and found.score > 0.98
}
