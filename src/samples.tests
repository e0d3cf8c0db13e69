// Made-up inputs, and a plain version of a mapping, which several modules' tests share.
import crc
import random
import ./collage { Coded, Collage, Likeness, Piece, Precision, Turn, brightness_bits }
import ./decoder
import ./pnm { Picture }
import ./photos { Photo }
import ./squares { Frame, Square }

pub type SmallSide = Int where 1 <= it <= 40

// A collage whose splits and mappings are all random, with its pieces in the order of a file.
pub fn random_collage(frame: Frame, seed: u16) -> Collage {
  var rng = random.new(seed), pieces = List<Piece>()
  precision = 1 + rng.below(8)
  add_pieces(edit pieces, frame, precision, frame.root(), edit rng)
  Collage.new(frame, precision, pieces)
}

pub fn in_gray(layer: Collage) -> Coded {
  Coded { frame: layer.frame, layers: [layer], caption: "" }
}

pub fn random_color(frame: Frame, seed: u16) -> Coded {
  layers = List.filled_by(3, i => random_collage(frame, seed +% u16(1000 * i)))
  Coded { frame, layers, caption: "" }
}

fn add_pieces(
  edit pieces: List<Piece>,
  frame: Frame,
  precision: Precision,
  square: Square,
  edit rng: random.Rng,
) {
  if square.is_splittable() and pieces.size < 200 and rng.below(square.level + 1) > 0 {
    for quarter in frame.quarters(square) {
      add_pieces(edit pieces, frame, precision, quarter, edit rng)
    }

    return
  }

  count = frame.sources(square.level).count()
  var likeness: Likeness? = none
  if count > 0 and rng.below(5) > 0 {
    turn = Turn.of(rng.below(8))
    likeness = Likeness {
      source: u32(rng.below(count)),
      turn,
      contrast: i8(2 * rng.below(16) - 15),
    }
  }

  brightness = u8(rng.below(1 << brightness_bits(square.level, precision)))
  pieces.push(Piece { square, brightness, likeness })
}

// A file of these bytes, whose checksum is right whatever they are.
pub fn with_checksum(body: [u8]) -> List<u8> { concat([body, crc.crc32(0, body).be_bytes()]) }

// Something like a photograph: discs of several grays on a graded sky, with a little grain.
pub fn scene(width: Int, height: Int, seed: u16) -> Picture {
  var rng = random.new(seed)
  var pixels = List.filled_by(width * height, i => u8(60 + 120 * (i / width) / height))
  for _ in 0..9 {
    (x, y) = (rng.below(width), rng.below(height))
    (radius, gray) = (1 + rng.below(1 + max(width, height) / 4), rng.below(200))
    for i, edit pixel in pixels {
      (across, down) = (i % width - x, i / width - y)
      if across * across + down * down < radius * radius {
        pixel = u8(gray + 25 + 25 * across / radius)
      }
    }
  }

  for edit pixel in pixels { pixel += u8(rng.below(4)) }
  Picture { width, height, pixels }
}

// A picture that's full of ties: it has a few grays, in a design that nearly repeats.
pub fn tiling(width: Int, height: Int, seed: u16) -> Picture {
  var rng = random.new(seed)
  (across, down) = (2 + rng.below(9), 2 + rng.below(9))
  design = List.filled_by(across * down, _ => u8(85 * rng.below(4)))
  var pixels =
    List.filled_by(width * height, i => design[i / width % down * across + i % width % across])
  for _ in 0..pixels.size / 50 { pixels[rng.below(pixels.size)] = 128 }
  Picture { width, height, pixels }
}

pub fn scene_or_tiling(width: Int, height: Int, seed: u16, has_ties: Bool) -> Picture {
  if has_ties { tiling(width, height, seed) } else { scene(width, height, seed) }
}

// A color picture's layers. They have nothing in common, so that none can pass for another.
pub fn color_scene(width: Int, height: Int, seed: u16) -> List<Picture> {
  List.filled_by(3, i => scene(width, height, seed +% u16(1000 * i)))
}

// All of a collage's pixels, from the real decoder.
pub fn picture_of(coded: Collage, scale: Int, is_smooth: Bool = false) -> Picture {
  decoded = decoder.decode(in_gray(coded), scale, Int.max_value())
  var pixels = List<u8>()
  decoded.hand_over(is_smooth, grays => pixels.extend(grays))
  Picture { width: decoded.width, height: decoded.height, pixels }
}

pub fn photo_of(picture: Picture) -> Photo {
  Photo.new(Frame { width: picture.width, height: picture.height }, picture)
}

// What a piece makes of a picture: each pixel's position and new gray, even if it's past white.
pub fn plain_mapping(
  grays: [F64],
  width: Int,
  height: Int,
  piece: Piece,
  precision: Precision,
  scale: Int,
) -> List<(Int, F64)> {
  (left, top, side) = (piece.square.x * scale, piece.square.y * scale, piece.square.side() * scale)
  var copied = List<(Int, F64)>()
  for y in top..min(top + side, height) {
    for x in left..min(left + side, width) {
      copied.push((y * width + x, source_gray(grays, width, piece, side, x - left, y - top)))
    }
  }

  average = copied.sum(each => each.1) / F64(copied.size)
  contrast = F64(piece.likeness?.contrast else 0) / 16.0
  brightness =
    255.0 * F64(piece.brightness) / F64((1 << brightness_bits(piece.square.level, precision)) - 1)
  copied.map(((at, gray)) => (at, brightness + contrast * (gray - average)))
}

// The squared error of a piece, from what it makes of each pixel of the photograph.
pub fn plain_error(picture: Picture, piece: Piece, precision: Precision) -> F64 {
  grays = picture.pixels.map(gray => F64(gray))
  painted = plain_mapping(grays, picture.width, picture.height, piece, precision, 1)
  painted.sum(((at, gray)) => (gray - grays[at]).powi(2))
}

// How far the encoder's error for a square may be from `plain_error`. It rounds the error, and
// holds an average to a 64th of a gray level, which can move each pixel's error by a 64th of a step
// of brightness.
pub fn error_tolerance(frame: Frame, square: Square, precision: Precision) -> F64 {
  (width, height) = frame.visible(square)
  step = 255.0 / F64((1 << brightness_bits(square.level, precision)) - 1)
  0.5 + F64(width * height) * step / 64.0
}

// The shrunk and turned source's gray, at (x, y) within a square of this side.
fn source_gray(grays: [F64], width: Int, piece: Piece, side: Int, x: Int, y: Int) -> F64 {
  Likeness { source, turn, .. } = piece.likeness else return 0.0
  var (a, b) = if turn.transposes { (y, x) } else { (x, y) }
  if turn.flips_x { a = side - 1 - a }
  if turn.flips_y { b = side - 1 - b }
  scale = side / piece.square.side()
  spacing = max(piece.square.side() / 4, 2) * scale
  columns = (width - 2 * side) / spacing + 1
  at = (source / columns * spacing + 2 * b) * width + source % columns * spacing + 2 * a
  (grays[at] + grays[at + 1] + grays[at + width] + grays[at + width + 1]) / 4.0
}
