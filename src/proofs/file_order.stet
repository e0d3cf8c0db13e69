// Why the reader meets the pieces in the order that the writer sorted them into. A file doesn't say
// where a piece is. But the next square on the reader's stack and the next piece are each the first
// of those that cover what's left, so they have the same corner.
part of fractal_file

spec fn is_recordable(frame: Frame, precision: Precision, pieces: [Piece]) -> Bool {
  cover_once(pieces, frame)
    and is_in_file_order(pieces)
    and every piece in pieces { piece.suits(frame, precision) }
}

spec fn is_written(
  input: Input,
  end: Int,
  frame: Frame,
  precision: Precision,
  pieces: [Piece],
) -> Bool {
  holds_pieces(input.stream, input.at, end, frame, precision, pieces)
    and is_recordable(frame, precision, pieces)
}

// The last square is the next to be read, and is the only one that can be a first quarter.
spec fn is_stack(frame: Frame, unread: [Square]) -> Bool {
  (every square in unread { frame.has(square) })
    and (every i in 0..unread.size - 1 { splits_before(frame, unread[i]) == 0 })
    and every j in 0..unread.size {
      every i in 0..j { place_after(unread[j]) <= place_in_file(unread[i]) }
    }
}

spec fn place_after(square: Square) -> Int { place_in_file(square) + (1 << (2 * square.level)) }

// The squares and the pieces cover the same pixels, and both are in order.
spec fn match_up(frame: Frame, unread: [Square], rest: [Piece]) -> Bool {
  is_stack(frame, unread)
    and is_in_file_order(rest)
    and (every piece in rest { frame.has(piece.square) })
    and every x in 0..frame.width, y in 0..frame.height {
      rest.count(piece => covers(piece.square, x, y)) == unread.count(each => covers(each, x, y))
    }
}

// The reader is at bit `at` with this stack, and `rest` are the pieces that it hasn't reached. It
// has already passed the bits for the splits that led to its next square.
spec fn is_in_step(
  body: [u8],
  at: Int,
  end: Int,
  frame: Frame,
  precision: Precision,
  unread: [Square],
  rest: [Piece],
) -> Bool {
  opaque
  passed = if unread.last() is some(square) { splits_before(frame, square) } else { 0 }
  match_up(frame, unread, rest)
    and (every piece in rest { piece.suits(frame, precision) })
    and (rest.size == 0 or passed <= splits_before(frame, rest[0].square))
    and holds_pieces(body, at - passed, end, frame, precision, rest)
}

// The next square is either split or the next piece, its bit says which, and the reader is then in
// step again.
spec fn goes_on(
  body: [u8],
  at: Int,
  end: Int,
  frame: Frame,
  precision: Precision,
  unread: [Square],
  rest: [Piece],
) -> Bool {
  square = unread.last() else return false
  piece = rest.first() else return false
  others = unread[..unread.size - 1]
  if piece.square != square {
    return frame.has(square)
      and square.is_splittable()
      and holds(body, at, 1, 1)
      and is_in_step(
        body,
        at + 1,
        end,
        frame,
        precision,
        others + frame.quarters(square).reversed(),
        rest,
      )
  }

  start = at + Int(square.is_splittable())
  (not square.is_splittable() or holds(body, at, 1, 0))
    and piece.suits(frame, precision)
    and holds_mapping(body, start, frame, precision, piece)
    and is_in_step(
      body,
      start + mapping_bits(frame, precision, piece),
      end,
      frame,
      precision,
      others,
      rest[1..],
    )
}

proof fn ends_in_step(
  body: [u8],
  at: Int,
  end: Int,
  frame: Frame,
  precision: Precision,
  rest: [Piece],
) {
  require is_in_step(body, at, end, frame, precision, [], rest)
  claim rest.size == 0 and at == end

  if rest.size > 0 {
    both_cover(frame, [], rest, rest[0].square.x, rest[0].square.y)
  }
}

proof fn stays_in_step(
  body: [u8],
  at: Int,
  end: Int,
  frame: Frame,
  precision: Precision,
  unread: [Square],
  rest: [Piece],
) {
  require unread.size > 0, is_in_step(body, at, end, frame, precision, unread, rest)
  claim goes_on(body, at, end, frame, precision, unread, rest)

  corners_meet(frame, unread, rest)
  spec (square, piece) = (unread[unread.size - 1], rest[0])
  spec start = at - splits_before(frame, square)
  splits_count_levels(frame, square, piece.square)
  prove holds_piece(body, start, frame, precision, piece)
  if piece.square == square {
    piece_leaves_a_match(frame, unread, rest)  // Both lose the same pixels.
  } else {
    split_leaves_a_match(frame, unread, rest)
  }
}

proof fn both_cover(frame: Frame, unread: [Square], rest: [Piece], x: Int, y: Int) {
  require match_up(frame, unread, rest), 0 <= x < frame.width, 0 <= y < frame.height
  claim (any piece in rest { covers(piece.square, x, y) })
    == (any square in unread { covers(square, x, y) })

  prove rest.count(piece => covers(piece.square, x, y)) == unread.count(each => covers(each, x, y))
}

proof fn corners_meet(frame: Frame, unread: [Square], rest: [Piece]) {
  require unread.size > 0, match_up(frame, unread, rest)

  spec next = unread[unread.size - 1]
  claim rest.size > 0 and rest[0].square.x == next.x and rest[0].square.y == next.y

  both_cover(frame, unread, rest, next.x, next.y)
  spec j = rest.find_where(piece => covers(piece.square, next.x, next.y)) else never
  corner_comes_first(rest[j].square, next)

  spec first = rest[0].square
  both_cover(frame, unread, rest, first.x, first.y)
  spec i = unread.find_where(each => covers(each, first.x, first.y)) else never
  corner_comes_first(unread[i], first)

  places_differ(first, next)
}

proof fn piece_leaves_a_match(frame: Frame, unread: [Square], rest: [Piece]) {
  require unread.size > 0, rest.size > 0, match_up(frame, unread, rest)
  require rest[0].square == unread[unread.size - 1]
  claim match_up(frame, unread[..unread.size - 1], rest[1..])
}

proof fn split_leaves_a_match(frame: Frame, unread: [Square], rest: [Piece]) {
  require unread.size > 0, match_up(frame, unread, rest), unread[unread.size - 1].is_splittable()

  spec square = unread[unread.size - 1]
  spec after = unread[..unread.size - 1] + frame.quarters(square).reversed()
  claim match_up(frame, after, rest)
  claim after.last() == Square { ..square, level: square.level - 1 }

  quarters_are_in_order(frame, square)
  prove is_stack(frame, after)
}

proof fn quarters_are_in_order(frame: Frame, square: Square) {
  require frame.has(square), square.is_splittable()

  spec quarters = frame.quarters(square)
  claim quarters[0] == Square { ..square, level: square.level - 1 }
  claim every i in 1..quarters.size { splits_before(frame, quarters[i]) == 0 }
  claim every quarter in quarters { place_after(quarter) <= place_after(square) }
  claim every j in 0..quarters.size {
    every i in 0..j { place_after(quarters[i]) <= place_in_file(quarters[j]) }
  }

  prove every quarter in quarters { is_quarter(quarter, square) }
  prove every quarter in quarters {
    place_in_file(quarter)
        == place_in_file(square) + (number_of(quarter, square) << (2 * quarter.level))
      and (number_of(quarter, square) == 0 or splits_before(frame, quarter) == 0)
  } by {
    quarter_place(quarter, square)
    later_quarter_is_largest(frame, quarter, square)
  }

  prove every j in 0..quarters.size {
    every i in 0..j {
      number_of(quarters[i], square) < number_of(quarters[j], square)
    }
  }
}

spec fn is_quarter(quarter: Square, square: Square) -> Bool {
  quarter.level == square.level - 1
    and (quarter.x == square.x or quarter.x == square.x + quarter.side())
    and (quarter.y == square.y or quarter.y == square.y + quarter.side())
}

spec fn number_of(quarter: Square, square: Square) -> Int {
  Int(quarter.x != square.x) + 2 * Int(quarter.y != square.y)
}

proof fn quarter_place(quarter: Square, square: Square) {
  require square.is_on_grid(), is_quarter(quarter, square)
  claim place_in_file(quarter)
    == place_in_file(square) + (number_of(quarter, square) << (2 * quarter.level)) by bits
}

proof fn later_quarter_is_largest(frame: Frame, quarter: Square, square: Square) {
  require square.is_on_grid(), is_quarter(quarter, square)
  claim number_of(quarter, square) == 0 or splits_before(frame, quarter) == 0 by bits
}

proof fn splits_count_levels(frame: Frame, a: Square, b: Square) {
  require frame.has(a), frame.has(b), a.x == b.x, a.y == b.y
  claim splits_before(frame, a) + a.level == splits_before(frame, b) + b.level

  // Neither level is above the largest that its corner allows.
  corner_has_zeros(a)
  corner_has_zeros(b)
}

proof fn corner_has_zeros(square: Square) {
  require square.is_on_grid()
  claim Int(square.x | square.y).trailing_zeros() >= square.level by { cases square.level }
}

proof fn corner_comes_first(a: Square, b: Square) {
  require a.x <= b.x, a.y <= b.y
  claim place_in_file(a) <= place_in_file(b) by bits
}

proof fn places_differ(a: Square, b: Square) {
  require place_in_file(a) == place_in_file(b)
  claim a.x == b.x and a.y == b.y by bits
}
