import ./collage { Likeness, Piece, Turn }
import ./pnm { Picture }
import ./plain_decoder
import ./samples { SmallSide, in_gray, picture_of, random_collage, random_color }
import ./scales { OverLimit, TooLargeToHold }
import ./squares { Frame, Square }

// The decoder in the plainest terms, a pixel at a time and in floating point.
fn float_decode(layer: Collage, scale: Int) -> List<F64> {
  (width, height) = (layer.frame.width * scale, layer.frame.height * scale)
  var grays = List.filled(width * height, 128.0)
  for _ in 0..32 {
    before = copy grays
    for piece in layer.pieces {
      for (at, gray) in samples.plain_mapping(
        before, width, height, piece, layer.precision, scale,
      ) {
        grays[at] = gray.clamp(0.0, 255.0)
      }
    }
  }

  grays
}

fn expect_plain_result(layer: Collage, scale: Int) {
  decoded = picture_of(layer, scale)
  expect decoded == plain_decoder.decode(layer, scale)
  expect decoded.width == layer.frame.width * scale
  expect decoded.height == layer.frame.height * scale
  for i, gray in float_decode(layer, scale) { expect (F64(decoded.pixels[i]) - gray).abs() < 1.0 }
}

test "it matches the plain decoder" (width: SmallSide, height: SmallSide, seed: u16) {
  expect_plain_result(random_collage(Frame { width, height }, seed), 1)
}

test "it matches the plain decoder when enlarging, over several bands" {
  expect_plain_result(random_collage(Frame { width: 19, height: 45 }, u16(each(0..8))), each(2, 3))
}

test "it makes the plain decoder's pixels, with squares of several tiles and bands" {
  (width, height, scale) = each((261, 277, 1), (133, 141, 2), (70, 67, 3), (9, 11, 37))
  layer = random_collage(Frame { width, height }, u16(each(0..3)))
  expect picture_of(layer, scale) == plain_decoder.decode(layer, scale)
}

test "a picture of several batches is handed over whole, and in order" {
  layer = random_collage(Frame { width: 23, height: 41 }, 2)
  expect picture_of(layer, 50) == plain_decoder.decode(layer, 50)
}

fn expect_plain_colors(picture: Coded, scale: Int, is_smooth: Bool) {
  (width, height) = (picture.frame.width * scale, picture.frame.height * scale)
  expect decode(picture, scale + 1, width * height) fails OverLimit { .. }

  var mixed = List<u8>()
  decode(picture, scale, width * height).hand_over(is_smooth, rows => mixed.extend(rows))
  expect mixed == plain_decoder.decode_color(picture, scale, is_smooth)
}

test "a color picture matches the plain decoder, and each pixel counts as one" (
  width: SmallSide,
  height: SmallSide,
  seed: u16,
  is_smooth: Bool,
) {
  expect_plain_colors(random_color(Frame { width, height }, seed), 1 + seed % 2, is_smooth)
}

test "a color picture of several bands or batches is mixed whole, and in order" {
  (width, height, scale, is_smooth) =
    each((70, 67, 3, true), (5, 6, 101, true), (23, 41, 35, false))
  expect_plain_colors(random_color(Frame { width, height }, 2), scale, is_smooth)
}

test "a flat square is its brightness all over" {
  piece = Piece { square: Square { x: 0, y: 0, level: 2 }, brightness: 21, likeness: none }
  layer = Collage.new(Frame { width: 3, height: 1 }, 5, [piece])
  expect picture_of(layer, 1).pixels == [85, 85, 85]
  expect picture_of(layer, 5) == Picture { width: 15, height: 5, pixels: List.filled(75, u8(85)) }
}

test "an enlargement that no list could hold is refused, whatever the limit" {
  frame = Frame { width: 9, height: 9 }
  picture = each(in_gray(random_collage(frame, 0)), random_color(frame, 0))
  scale = each(1 << 20, 1 << 40, Int.max_value())
  expect decode(picture, scale, each(1, 1 << 46, Int.max_value())) fails TooLargeToHold {}
}

test "a picture is decoded at exactly its limit, and refused below it" (
  width: SmallSide,
  height: SmallSide,
  seed: u16,
) {
  layer = random_collage(Frame { width, height }, seed)
  scale = 2 + seed % 3
  plain = plain_decoder.decode(layer, scale)
  expect decode(in_gray(layer), scale, plain.pixels.size - 1) fails OverLimit {
    width: plain.width,
    height: plain.height,
  }

  var pixels = List<u8>()
  decode(in_gray(layer), scale, plain.pixels.size).hand_over(false, grays => pixels.extend(grays))
  expect pixels == plain.pixels
}

// Three columns of squares, which all copy the middle of the picture. The outer ones are flipped,
// so that each round adds to the slope in the middle, and only loses a 16th of what was there.
fn slow_to_settle(step: u8) -> Collage {
  var pieces = List<Piece>()
  for y in [0, 4] {
    for column, brightness in [u8(116), 116, 116 + step] {
      likeness = Likeness { source: 1, turn: Turn.of(Int(column != 1)), contrast: 15 }
      pieces.push(Piece { square: Square(4 * column, y, 2), brightness, likeness })
    }
  }

  Collage.new(Frame { width: 12, height: 8 }, 8, pieces)
}

// How far the two middle pixels are from their square's average, after so many rounds.
fn slope_after(rounds: Int, step: u8) -> F64 {
  var slope = 0.0
  for _ in 1..rounds { slope = 15.0 / 16.0 * (slope + F64(step) / 4.0) }
  slope
}

fn final_slope(layer: Collage) -> F64 {
  row = decode_layer(layer, 1).half.shades[margin..]
  F64(row[3] - row[2]) / 2.0 / F64(shades_per_gray)
}

test "decoding stops after 31 rounds and the last, even if the picture hasn't settled" {
  layer = slow_to_settle(24)

  // One round more or less would move it by 0.8.
  expect (final_slope(layer) - slope_after(31, 24)).abs() < 0.2
  expect picture_of(layer, 1) == plain_decoder.decode(layer, 1)
}

test "decoding stops early, at the first round that moves nothing by over an eighth of a gray" {
  // The second round moves it by 15 shades, and each later one by a 16th less. The 11th's rounds
  // to 8.
  expect (final_slope(slow_to_settle(1)) - slope_after(11, 1)).abs() < 0.05
}

test "a picture has settled if no shade moved by more than the tolerance" {
  before = Plane.half_of(Painting.new(random_collage(Frame { width: 6000, height: 18 }, 0), 1))
  var after = copy before
  at = each(0, 20_000, before.shades.size - 1)
  after.shades[at] = tolerance
  expect progress_of(before, after) == :settled and progress_of(after, before) == :settled
  after.shades[at] = tolerance + 1
  expect progress_of(before, after) == :changing and progress_of(after, before) == :changing
}
