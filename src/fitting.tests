import random
import ./grids { Spot }
import ./pnm { Picture }
import ./plain_search
import ./samples { SmallSide, error_tolerance, plain_error, scene }
import ./squares { Frame }

// The match that copies one source with one turn, even if a flat square would be better.
fn copy_of(photo: Photo, target: Target, source: Size, turn: Turn) -> Match {
  columns = photo.frame.sources(target.square.level).columns
  candidate = Candidate {
    spot: Spot { column: u16(source % columns), row: u16(source / columns) },
    turn: u8(turn.code()),
  }

  (contrast, variation_left) = target.copied(overlay(photo, target.square, [candidate])[0])
  Match { likeness: Likeness { source: u32(source), turn, contrast }, variation_left }
}

test "a fit's error is the real one, and no other contrast does better" (
  width: SmallSide,
  height: SmallSide,
  precision: Precision,
  seed: u16,
) {
  (frame, picture) = (Frame { width, height }, scene(width, height, seed))
  photo = Photo.new(frame, picture)
  for piece in samples.random_collage(frame, seed).pieces.last_items(4) {
    target = Target.new(photo, piece.square)
    var fit = target.fit(target.flat(), precision)
    if piece.likeness is some(likeness) {
      fit = target.fit(copy_of(photo, target, likeness.source, likeness.turn), precision)
      other = Piece { ..fit.piece, likeness }
      expect plain_error(picture, fit.piece, precision)
        <= plain_error(picture, other, precision) + 0.001
    }

    expect (F64(fit.error) - plain_error(picture, fit.piece, precision)).abs()
      <= error_tolerance(frame, piece.square, precision)
  }
}

test "a ramp is a copy of itself, at about half the contrast" {
  picture = Picture { width: 8, height: 8, pixels: List.filled_by(64, i => u8(i % 8 * 10)) }
  photo = Photo.new(Frame { width: 8, height: 8 }, picture)
  target = Target.new(photo, Square { x: 0, y: 0, level: 2 })
  expect copy_of(photo, target, 0, Turn.of(0)).likeness?.contrast == 9
  expect copy_of(photo, target, 0, Turn.of(1)).likeness?.contrast == -7
}

test "squares of every size, whole or cut off, are measured exactly as in the plain search" {
  level = each(1..=8)
  (side, is_glaring) = (1 << level, each(false, true))
  (width, height) = (2 * side + side / 2 + 1, 2 * side + side / 4 + 1)
  var rng = random.new(level)
  pixels =
    List.filled_by(width * height, _ => u8(255 - rng.below(if is_glaring { 2 } else { 256 })))
  (frame, picture) = (Frame { width, height }, Picture { width, height, pixels })
  (photo, plain) = (Photo.new(frame, picture), plain_search.Photo.new(frame, picture))
  for (x, y) in [(side, 0), (2 * side, side), (0, 2 * side), (2 * side, 2 * side)] {
    square = Square(x, y, level)
    (target, plain_target) = (Target.new(photo, square), plain.target(square))
    expect target.average == plain_target.average and target.flat() == plain_target.flat()
    for code in 0..8 {
      (source, turn) = (rng.below(frame.sources(level).count()), Turn.of(code))
      expect copy_of(photo, target, source, turn) == plain.copied(plain_target, source, turn)
    }
  }
}
