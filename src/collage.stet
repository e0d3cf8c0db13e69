// A picture described in terms of itself: squares that cover it, and a mapping for each.
must not panic

import ./captions { Caption }
import ./squares { Frame, Level, Square, covers }

// While it's being worked on, a pixel is held in 64ths of a gray level, as a shade.
pub const shades_per_gray = 64
pub const white = 255 * shades_per_gray

pub type Shade = u16 where it <= white

// The eight ways to rotate and reflect a square. The source is flipped, and then transposed.
pub data Turn { flips_x: Bool, flips_y: Bool, transposes: Bool }

pub type TurnCode = Int where 0 <= it < 8

pub fn Turn.of(code: TurnCode) -> Turn {
  claim result.code() == code

  Turn { flips_x: code % 2 == 1, flips_y: code % 4 >= 2, transposes: code >= 4 }
}

pub fn Turn.code(self) -> TurnCode { Int(@flips_x) + 2 * Int(@flips_y) + 4 * Int(@transposes) }

// How much of its source's contrast a copy keeps, in sixteenths. A negative one swaps light and
// dark.
pub type Contrast = i8 where -max_contrast <= it <= max_contrast and it % 2 != 0

// By either sign, a copy keeps from 1 to 15 sixteenths. The least is 1 because a contrast is odd.
pub const min_contrast = 1
pub const max_contrast = 15
pub const full_contrast = 16

// `source` is a number among the `Frame.sources` of the square's level.
pub data Likeness { source: u32, turn: Turn, contrast: Contrast }

// A square and its mapping. `brightness` is the square's average, as a step from black to white.
// With no likeness the square is flat, and otherwise it varies around that average as its source
// does around its own.
pub data Piece { square: Square, brightness: u8, likeness: Likeness? }

// How many bits the smallest squares have for their brightness. Each layer has its own.
pub type Precision = Int where 1 <= it <= 8

// Each larger level gets one bit more, because a wrong brightness spoils four times the pixels.
pub fn brightness_bits(level: Level, precision: Precision) -> Precision {
  min(precision + level - 1, 8)
}

fn brightest(level: Level, precision: Precision) -> Int {
  (1 << brightness_bits(level, precision)) - 1
}

pub fn nearest_brightness(level: Level, precision: Precision, average: Shade) -> u8 {
  u8((Int(average) * brightest(level, precision) + white / 2) / white)
}

pub fn Piece.average(self, precision: Precision) -> Shade {
  require @brightness <= brightest(@square.level, precision)

  u16(Int(@brightness) * white / brightest(@square.level, precision))
}

// What a mapping makes of one pixel of its shrunken source. Past black or white, it stops there.
// It rounds to the nearest shade, in a form that's one instruction for a vector of them.
pub inline fn map_shade(shade: Shade, from: Shade, contrast: Contrast, to: Shade) -> Shade {
  (distance, factor) = (i16(shade) - i16(from), i16(contrast) * 2048)
  moved = i16((i32(distance) * i32(factor) + 16_384) >> 15)
  u16((i16(to) + moved).clamp(0, white))
}

// A pixel's distance from its source's average is scaled by the contrast, and added to the
// brightness. The result is within half a shade of that, or of black or white if it's past them.
pub proof fn mappings_scale_distances(shade: Shade, from: Shade, contrast: Contrast, to: Shade) {
  spec sixteenths = (16 * Int(to) + Int(contrast) * (Int(shade) - from)).clamp(0, 16 * white)
  claim (16 * Int(map_shade(shade, from, contrast, to)) - sixteenths).abs() <= 8
}

// Whatever the mapping, two pixels end up at most 15/16 as far apart as they were, before rounding
// to a whole shade. Rounding never leaves them farther apart than they began.
pub proof fn mappings_reduce_contrast(
  a: Shade,
  b: Shade,
  from: Shade,
  contrast: Contrast,
  to: Shade,
) {
  spec before = (Int(a) - b).abs()
  spec after = (Int(map_shade(a, from, contrast, to)) - map_shade(b, from, contrast, to)).abs()
  claim 16 * after <= 15 * before + 15
  claim after <= before
}

// Whether a piece's square, brightness and source all exist at this size and precision.
pub fn Piece.suits(self, frame: Frame, precision: Precision) -> Bool {
  if not frame.has(@square) or @brightness > brightest(@square.level, precision) { return false }
  likeness = @likeness else return true
  likeness.source < frame.sources(@square.level).count()
}

pub spec fn cover_once(pieces: [Piece], frame: Frame) -> Bool {
  every x in 0..frame.width, y in 0..frame.height {
    pieces.count(piece => covers(piece.square, x, y)) == 1
  }
}

pub type Collage {
  pub readonly frame: Frame,
  pub readonly precision: Precision,
  pub readonly pieces: List<Piece>,
}
  // Every pixel is in exactly one square.
  claim cover_once(@pieces, @frame)
  claim every piece in @pieces { piece.suits(@frame, @precision) }

pub fn Collage.new(frame: Frame, precision: Precision, take pieces: List<Piece>) -> Collage {
  proved require cover_once(pieces, frame)
  proved require every piece in pieces { piece.suits(frame, precision) }
  claim result.frame == frame and result.precision == precision and result.pieces == old pieces

  Collage { frame, precision, pieces }
}

// A whole picture: a gray one's brightness, or a color one's brightness, blueness and redness.
pub data Coded { frame: Frame, layers: List<Collage>, caption: Caption }
  where (layers.size == 1 or layers.size == 3) and every layer in layers { layer.frame == frame }
