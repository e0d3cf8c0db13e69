import ./collage { Collage, Piece }
import ./plain_decoder
import ./samples { SmallSide, picture_of, random_collage }
import ./squares { Frame, Square }

// Two flat squares side by side, of which only one row is in the picture.
fn softened_pair(left: u8, right: u8) -> List<u8> {
  pieces = [
    Piece { square: Square { x: 0, y: 0, level: 3 }, brightness: left, likeness: none },
    Piece { square: Square { x: 8, y: 0, level: 3 }, brightness: right, likeness: none },
  ]

  coded = Collage.new(Frame { width: 16, height: 1 }, 2, pieces)
  picture_of(coded, 1, true).pixels
}

test "a small step becomes a ramp, and a real edge stays sharp" {
  expect softened_pair(0, 1)[5..11] == [0, 3, 6, 11, 14, 17]
  expect softened_pair(0, 15)[5..11] == [0, 5, 11, 245, 250, 255]
  expect softened_pair(4, 4).all(gray => gray == 68)
}

test "any collage can be softened, and one with exact brightness is left alone" (
  width: SmallSide,
  height: SmallSide,
  seed: u16,
  is_enlarged: Bool,
) {
  (coded, scale) = (random_collage(Frame { width, height }, seed), 1 + Int(is_enlarged))
  decoded = picture_of(coded, scale)
  softened = picture_of(coded, scale, true)
  expect softened == plain_decoder.soften(decoded, coded, scale)
  expect softened.width == decoded.width and softened.height == decoded.height
  if coded.precision == 8 { expect softened == decoded }
}

test "it's softened as the plain decoder does, with long ramps and across bands" {
  (width, height, scale) = each((261, 277, 1), (133, 141, 2), (70, 67, 3), (9, 11, 37), (5, 6, 101))
  coded = random_collage(Frame { width, height }, u16(each(0..3)))
  expect picture_of(coded, scale, true)
    == plain_decoder.soften(picture_of(coded, scale), coded, scale)
}
