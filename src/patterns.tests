import ./collage { Piece }
import ./pnm { Picture }
import ./plain_search
import ./samples { SmallSide, photo_of, random_collage, scene }

fn smallest_pattern(pixels: [u8]) -> Pattern {
  pattern_of(photo_of(Picture { width: 2, height: 2, pixels }), Square { x: 0, y: 0, level: 1 })
}

test "a pattern ignores brightness and contrast, but for its strength" {
  (faint, bold) = (smallest_pattern([10, 12, 10, 12]), smallest_pattern([0, 200, 0, 200]))
  expect faint.cells[..4] == [-32, -32, 32, 32] and bold.cells == faint.cells
  expect faint.strength == 4.0 * 64.0 and bold.strength == 400.0 * 64.0
}

test "a square's pattern is the plain search's" (width: SmallSide, height: SmallSide, seed: u16) {
  picture = scene(width, height, seed)
  photo = photo_of(picture)
  plain = plain_search.Photo.new(photo.frame, picture)
  for Piece { square, .. } in random_collage(photo.frame, seed).pieces {
    found = pattern_of(photo, square)
    expected = plain_search.pattern_of(plain.full, plain.area(square), square.side())
    expect found.cells == expected.cells and found.strength == expected.strength
  }
}
