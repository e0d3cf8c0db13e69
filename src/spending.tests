import ./collage { Piece }
import ./fractal_file
import ./pnm { Picture }
import ./samples { SmallSide, photo_of, plain_error, scene, tiling }

// A splittable piece, and bounds on the error that's measured from the photograph's pixels.
data Measured { piece: Piece, least: F64, most: F64 }

// The encoder rounds an error, and holds an average to a 64th of a gray level. That can move each
// pixel's error by a 64th of a step of brightness.
fn measured(picture: Picture, frame: Frame, precision: Precision, piece: Piece) -> Measured {
  (width, height) = frame.visible(piece.square)
  step = 255.0 / F64((1 << collage.brightness_bits(piece.square.level, precision)) - 1)
  (error, doubt) = (plain_error(picture, piece, precision), 0.5 + F64(width * height) * step / 64.0)
  Measured { piece, least: error - doubt, most: error + doubt }
}

// Each byte more of budget lets the encoder go a split or two further, so the files show the order
// of its splits. It returns how many there were.
fn expect_worst_first(picture: Picture, thrift: Thrift, last_budget: Int) -> Int {
  photo = photo_of(picture)
  var finder = Search.new(photo, 2), waiting = List<Measured>(), splits = 0
  for budget in 13..=last_budget {
    file = fractal_file.write(spend_budget(edit finder, budget, thrift).coded())
    pieces = fractal_file.read(file).layers[0].pieces.filter(piece => piece.square.is_splittable())
    kept = waiting.filter(each => pieces.has(each.piece))
    for split in waiting.filter(each => not pieces.has(each.piece)) {
      expect kept.all(other => other.least <= split.most)
      splits += 1
    }

    added = pieces.filter(piece => not kept.any(each => each.piece == piece))
    waiting = kept + added.map(piece => measured(picture, photo.frame, thrift.precision, piece))
  }

  splits
}

test "a photograph's squares are split in the order of the errors in their pixels" {
  picture = each(scene(45, 38, 7), tiling(45, 38, 7))
  thrift = each(Thrift { price: 0.0, precision: 8 }, Thrift { price: 20.0, precision: 4 })
  expect expect_worst_first(picture, thrift, 300) > 25
}

test "any picture's squares are split in that order" (
  width: SmallSide,
  height: SmallSide,
  seed: u16,
  has_ties: Bool,
  price: u8,
  precision: Precision,
) {
  picture = if has_ties { tiling(width, height, seed) } else { scene(width, height, seed) }
  _ = expect_worst_first(picture, Thrift { price: F64(price), precision }, 60)
}
