// Made-up inputs that several modules' tests share.
import random
import ./collage { Collage, Likeness, Piece, Turn, brightness_bits }
import ./squares { Frame, Square }

pub type SmallSide = Int where 1 <= it <= 40

// A collage whose splits and mappings are all random, with its pieces in the order of a file.
pub fn random_collage(frame: Frame, seed: u16) -> Collage {
  var rng = random.new(seed), pieces = List<Piece>()
  add_pieces(edit pieces, frame, frame.root(), edit rng)
  Collage.new(frame, pieces)
}

fn add_pieces(edit pieces: List<Piece>, frame: Frame, square: Square, edit rng: random.Rng) {
  if square.is_splittable() and pieces.size < 200 and rng.below(square.level + 1) > 0 {
    for quarter in frame.quarters(square) { add_pieces(edit pieces, frame, quarter, edit rng) }
    return
  }

  count = frame.sources(square.level).count()
  var likeness: Likeness? = none
  if count > 0 and rng.below(5) > 0 {
    turn = Turn.of(rng.below(8))
    likeness = Likeness { source: rng.below(count), turn, contrast: 2 * rng.below(16) - 15 }
  }

  brightness = u8(rng.below(1 << brightness_bits(square.level)))
  pieces.push(Piece { square, brightness, likeness })
}
