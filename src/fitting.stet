// Works out the best brightness and contrast for a square, and the error that they leave.
import ./collage {
  Contrast, Likeness, Piece, Precision, Shade, Turn, nearest_brightness, shades_per_gray, white,
}
import ./pgm { Picture }
import ./plan { Fit }
import ./planes { Patch, Plane, source_patch }
import ./squares { Frame, Square }

// The photograph that's being encoded, at full and at half size.
pub data Photo { frame: Frame, full: Plane, half: Plane }

pub fn Photo.new(frame: Frame, picture: Picture) -> Photo {
  require picture.width == frame.width, picture.height == frame.height

  shades: List<Shade> = picture.pixels.map(gray => u16(gray) * shades_per_gray)
  full = Plane { width: frame.width, height: frame.height, shades }
  var half = Plane.filled(frame.width / 2, frame.height / 2, 0)
  full.shrink_into(edit half.shades)
  Photo { frame, full, half }
}

// A square to find a mapping for. `variation` is the sum of the squared distances of its shades
// from their average.
pub type Target { pub readonly square: Square, pixel_count: Size, average: F64, variation: F64 }

// A way to paint a target, and how much of its variation that leaves unexplained. It's the same
// whatever brightness the square is given.
pub data Match { likeness: Likeness?, variation_left: F64 }

pub inline fn Photo.area(self, square: Square) -> Patch {
  (width, height) = @frame.visible(square)
  Patch { x: square.x, y: square.y, width, height, turn: Turn.of(0) }
}

// No sum here can wrap, as a picture has under 2^32 pixels and a product of shades is under 2^28.
pub simd fn Photo.target(self, square: Square) -> Target {
  (width, height) = @frame.visible(square)
  var sum = u64(0), sum_of_squares = u64(0)
  for y in square.y..square.y + height {
    for shade in @full.row(square.x, y, width) {
      sum +%= u64(shade)
      sum_of_squares +%= u64(u32(shade) * u32(shade))
    }
  }

  pixel_count = width * height
  average = F64(sum) / F64(pixel_count)
  Target { square, pixel_count, average, variation: F64(sum_of_squares) - F64(sum) * average }
}

pub fn Target.flat(self) -> Match { Match { likeness: none, variation_left: @variation } }

// The match that copies one source with one turn, at the contrast that suits it best.
pub simd fn Photo.copied(self, target: Target, source: Size, turn: Turn) -> Match {
  area = @area(target.square)
  patch = source_patch(@frame, target.square, source, turn, 1)
  var sum = u64(0), sum_of_squares = u64(0), sum_of_products = u64(0)
  for y in 0..area.height {
    wanted = @full.row(area.x, area.y + y, area.width)
    @half.each_turned(patch, y, wanted.size, (x, shade) => {
      sum +%= u64(shade)
      sum_of_squares +%= u64(u32(shade) * u32(shade))
      sum_of_products +%= u64(u32(shade) * u32(wanted[x]))
    })
  }

  variation = F64(sum_of_squares) - F64(sum) * F64(sum) / F64(target.pixel_count)
  agreement = F64(sum_of_products) - F64(sum) * target.average
  contrast = nearest_contrast(if variation > 0.0 { agreement / variation } else { 0.0 })
  factor = F64(contrast) / 16.0
  variation_left = target.variation - factor * (2.0 * agreement - factor * variation)
  Match { likeness: Likeness { source, turn, contrast }, variation_left }
}

// A source that's too faint gets the most contrast that a mapping may have.
fn nearest_contrast(factor: F64) -> Contrast { 2 * (8.0 * factor + 8.0).to_int_clamped(0, 15) - 15 }

// Completes a match with the nearest brightness, whose rounding adds to the error.
pub fn Target.fit(self, found: Match, precision: Precision) -> Fit {
  average = u16(@average.to_int(0, white) else panic("an average is past black or white"))
  brightness = nearest_brightness(@square.level, precision, average)
  piece = Piece { square: @square, brightness, likeness: found.likeness }

  miss = @average - F64(piece.average(precision))
  in_shades = found.variation_left + F64(@pixel_count) * miss * miss
  in_grays = in_shades / F64(shades_per_gray * shades_per_gray)
  Fit { piece, error: in_grays.round().to_int(0, 1 << 56) else panic("an error is negative") }
}
