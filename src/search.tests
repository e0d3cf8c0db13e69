import ./grids { Spot }
import ./overlays { Candidate }
import ./samples { scene }
import ./squares { Frame }

fn photo_of(side: Int) -> Photo {
  Photo.new(Frame { width: side, height: side }, scene(side, side, 3))
}

// Measures every source with every turn.
fn least_error(photo: Photo, square: Square) -> F64 {
  sources = photo.frame.sources(square.level)
  candidates = List.filled_by(8 * sources.count(), i => {
    spot = Spot { column: u16(i / 8 % sources.columns), row: u16(i / 8 / sources.columns) }
    Candidate { spot, turn: u8(i % 8) }
  })

  Target.new(photo, square).best_match(photo, candidates).variation_left
}

test "the quick search comes within a tenth of trying everything" {
  (photo, level) = (photo_of(61), each(2, 3, 4))
  var search = Search.new(photo, 5), found = 0.0, least = 0.0
  for y in 0..61 by 2 << level {
    for x in 0..61 by 2 << level {
      for finding in search.quarters_of(Square { x, y, level: level + 1 }, []) {
        found += finding.best.variation_left
        least += least_error(photo, finding.target.square)
      }
    }
  }

  expect least <= found <= least * 1.1
}

test "searching ahead doesn't change what's found" {
  var ahead = Search.new(photo_of(32), 1), plain = Search.new(photo_of(32), 1)
  findings = ahead.quarters_of(ahead.root().target.square, [])
  quarters = findings.map(finding => finding.target.fit(finding.best, 8))
  for fit in quarters {
    expect ahead.quarters_of(fit.piece.square, quarters).map(finding => finding.best)
      == plain.quarters_of(fit.piece.square, []).map(finding => finding.best)
  }
}
