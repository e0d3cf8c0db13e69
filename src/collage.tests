test "every level has pure black and pure white" (level: Level, precision: Precision) {
  square = Square(0, 0, level)
  average = u16(each(0, white))
  piece = Piece {
    square,
    brightness: nearest_brightness(level, precision, average),
    likeness: none,
  }

  expect piece.average(precision) == average
}

test "a brightness is within half a step of the average" (
  level: Level,
  precision: Precision,
  average: Shade,
) {
  square = Square(0, 0, level)
  piece = Piece {
    square,
    brightness: nearest_brightness(level, precision, average),
    likeness: none,
  }

  expect (Int(piece.average(precision)) - average).abs()
    <= white / brightest(level, precision) / 2 + 1
}

test "a mapping scales the distance from the average, and stops at black and white" {
  expect map_shade(1160, 1000, 15, 5000) == 5150
  expect map_shade(1160, 1000, -3, 5000) == 4970
  expect map_shade(white, 0, 15, 5000) == white
  expect map_shade(white, 0, -15, 5000) == 0
}

test "a piece can't be copied from outside the picture" {
  square = Square { x: 0, y: 0, level: 1 }
  likeness = Likeness { source: 1, turn: Turn.of(0), contrast: 1 }
  expect Piece { square, brightness: 0, likeness }.suits(Frame { width: 6, height: 4 }, 8)
  expect not Piece { square, brightness: 0, likeness }.suits(Frame { width: 5, height: 4 }, 8)
}

test "a piece has to be a square that splitting can give" {
  frame = Frame { width: 12, height: 8 }
  (square, is_possible) = each(
    (Square(4, 4, 2), true),
    (Square(0, 0, 4), true),
    (Square(2, 4, 2), false),
    (Square(4, 2, 2), false),
    (Square(0, 0, 5), false),
    (Square(12, 0, 2), false),
  )

  expect Piece { square, brightness: 0, likeness: none }.suits(frame, 8) == is_possible
}
