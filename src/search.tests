import ./collage { Turn }
import ./samples { scene }
import ./squares { Frame }

fn photo_of(side: Int) -> Photo {
  Photo.new(Frame { width: side, height: side }, scene(side, side, 3))
}

// Measures every source with every turn.
fn least_error(photo: Photo, square: Square) -> Int {
  target = photo.target(square)
  var least = target.flat_fit().error
  for source in 0..photo.frame.sources(square.level).count() {
    for code in 0..8 {
      least = min(least, photo.copied_fit(target, source, Turn.of(code)).error)
    }
  }

  least
}

test "the quick search comes within a tenth of trying everything" {
  (photo, level) = (photo_of(61), each(2, 3, 4))
  var search = Search.new(photo, 5), found = 0, least = 0
  for y in 0..61 by 2 << level {
    for x in 0..61 by 2 << level {
      for choice in search.quarters_of(Square { x, y, level: level + 1 }, []) {
        found += choice.best.error
        least += least_error(photo, choice.best.piece.square)
      }
    }
  }

  expect least <= found <= least * 11 / 10
}

test "searching ahead doesn't change what's found" {
  var ahead = Search.new(photo_of(32), 1), plain = Search.new(photo_of(32), 1)
  quarters = ahead.quarters_of(ahead.root().best.piece.square, []).map(choice => choice.best)
  for fit in quarters {
    expect ahead.quarters_of(fit.piece.square, quarters) == plain.quarters_of(fit.piece.square, [])
  }
}
