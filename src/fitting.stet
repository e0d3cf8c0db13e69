// Works out the best brightness and contrast for a square, and the error that they leave.
import ./collage {
  Contrast, Likeness, Piece, Precision, Shade, Turn, full_contrast, max_contrast,
  nearest_brightness, shades_per_gray, white,
}
import ./drafts { Fit }
import ./overlays { Candidate, Overlay, overlay }
import ./photos { Photo, shades_per_sum }
import ./squares { Square }

// A square to find a mapping for. `variation` is the sum of the squared distances of its shades
// from their average.
pub type Target { pub readonly square: Square, pixel_count: u32, average: F64, variation: F64 }

// A way to paint a target, and how much of its variation that leaves unexplained. It's the same
// whatever brightness the square is given.
pub data Match { likeness: Likeness?, variation_left: F64 }

pub simd fn Target.new(photo: Photo, square: Square) -> Target {
  (width, height) = photo.frame.visible(square)
  var sum = u64(0), sum_of_squares = u64(0)
  for y in square.y..square.y + height {
    var row_sum = u32(0), row_squares = u32(0)
    for gray in photo.row(square.x, y, width) {
      row_sum += u32(gray)
      row_squares += u32(gray) * u32(gray)
    }

    sum += row_sum
    sum_of_squares += row_squares
  }

  pixel_count = u32(width * height)
  total = F64(sum) * F64(shades_per_gray)
  average = total / F64(pixel_count)
  variation = F64(sum_of_squares) * F64(shades_per_gray * shades_per_gray) - total * average
  Target { square, pixel_count, average, variation }
}

pub fn Target.flat(self) -> Match { Match { likeness: none, variation_left: @variation } }

// No copy can lower the square's error by more than this. It can only remove the variation, and
// both errors are rounded.
pub fn Target.most_gain(self) -> F64 { @variation / F64(shades_per_gray * shades_per_gray) + 2.0 }

// A match, which candidate it's from, and whether a later one is just as good.
pub data Choice { best: Match, position: Size? = none, is_tied: Bool = false }

// The best of the candidates, each at the contrast that suits it, unless none beats a flat square.
// Of several that are as good, it's the first.
pub fn Target.choose(self, photo: Photo, candidates: [Candidate]) -> Choice {
  var choice = Choice { best: @flat() }
  columns = photo.frame.sources(@square.level).columns
  for i, sums in overlay(photo, @square, candidates) {
    (contrast, variation_left) = @copied(sums)
    if variation_left < choice.best.variation_left {
      Candidate { spot, turn } = candidates[i]
      likeness = Likeness {
        source: u32(spot.row * columns + spot.column),
        turn: Turn.of(turn),
        contrast,
      }

      choice = Choice { best: Match { likeness, variation_left }, position: i }
    } else if variation_left == choice.best.variation_left {
      choice.is_tied = true
    }
  }

  choice
}

// The contrast that suits a source best, and the variation that it leaves.
inline fn Target.copied(self, sums: Overlay) -> (Contrast, F64) {
  sum = F64(sums.sum) * F64(shades_per_sum)
  sum_of_squares = F64(sums.sum_of_squares) * F64(shades_per_sum * shades_per_sum)
  sum_of_products = F64(sums.sum_of_products) * F64(shades_per_sum * shades_per_gray)

  variation = sum_of_squares - sum * sum / F64(@pixel_count)
  agreement = sum_of_products - sum * @average
  contrast = nearest_contrast(if variation > 0.0 { agreement / variation } else { 0.0 })
  factor = F64(contrast) / F64(full_contrast)
  (contrast, @variation - factor * (2.0 * agreement - factor * variation))
}

// A source that's too faint gets the most contrast that a mapping may have.
fn nearest_contrast(factor: F64) -> Contrast {
  i8(2 * (8.0 * factor + 8.0).to_int_clamped(0, max_contrast) - max_contrast)
}

// Completes a match with the nearest brightness, whose rounding adds to the error.
pub fn Target.fit(self, found: Match, precision: Precision) -> Fit {
  average = u16(@average.to_int(0, white) else panic("an average is past black or white"))
  brightness = nearest_brightness(@square.level, precision, average)
  piece = Piece { square: @square, brightness, likeness: found.likeness }

  miss = @average - F64(piece.average(precision))
  in_shades = found.variation_left + F64(@pixel_count) * miss * miss
  in_grays = in_shades / F64(shades_per_gray * shades_per_gray)
  Fit { piece, error: in_grays.round().to_int(0, 1 << 56) else panic("an error is negative") }
}
