import ./samples { SmallSide, scene }

// The squared error of a piece, from what it makes of each pixel of the photograph.
fn plain_error(picture: Picture, piece: Piece, precision: Precision) -> F64 {
  grays = picture.pixels.map(gray => F64(gray))
  painted = samples.plain_mapping(grays, picture.width, picture.height, piece, precision, 1)
  painted.sum(((at, gray)) => (gray - grays[at]).powi(2))
}

test "a fit's error is the real one, and no other contrast does better" (
  width: SmallSide,
  height: SmallSide,
  precision: Precision,
  seed: u16,
) {
  (frame, picture) = (Frame { width, height }, scene(width, height, seed))
  photo = Photo.new(frame, picture)
  for piece in samples.random_collage(frame, seed).pieces.last_items(4) {
    target = photo.target(piece.square)
    var fit = target.fit(target.flat(), precision)
    if piece.likeness is some(likeness) {
      fit = target.fit(photo.copied(target, likeness.source, likeness.turn), precision)
      other = Piece { ..fit.piece, likeness }
      expect plain_error(picture, fit.piece, precision)
        <= plain_error(picture, other, precision) + 0.001
    }

    // An average is held to a 64th of a gray level. That can move each pixel's error by a 64th of
    // a step of brightness.
    step = 255.0 / F64((1 << collage.brightness_bits(piece.square.level, precision)) - 1)
    expect (F64(fit.error) - plain_error(picture, fit.piece, precision)).abs()
      <= 0.5 + F64(target.pixel_count) * step / 64.0
  }
}

test "a ramp is a copy of itself, at about half the contrast" {
  picture = Picture { width: 8, height: 8, pixels: List.filled_by(64, i => u8(i % 8 * 10)) }
  photo = Photo.new(Frame { width: 8, height: 8 }, picture)
  target = photo.target(Square { x: 0, y: 0, level: 2 })
  expect photo.copied(target, 0, Turn.of(0)).likeness?.contrast == 9
  expect photo.copied(target, 0, Turn.of(1)).likeness?.contrast == -7
}
