// Separates a color picture into JPEG's layers of brightness, blueness and redness, and mixes them
// again. In between, each is coded as a gray picture is.
must not panic

import parallel
import ./pnm { ColorPicture, Image, Picture }

// A gray picture's brightness, or a color one's brightness, blueness and redness.
pub type Layers = List<Picture>
  where (it.size == 1 or it.size == 3)
    and it.all(layer => layer.width == it[0].width and layer.height == it[0].height)

// A picture that has no color is gray, even if it came from a PPM.
pub fn layers_of(take image: Image, drops_color: Bool) -> Layers {
  claim if (old image) is :gray(picture) { result == [picture] }
  claim if (old image) is :color(picture) {
    result[0].width == picture.width
      and result[0].height == picture.height
      and (result.size == 1) == (drops_color or is_gray(picture.samples))
      and is_layer(result[0].pixels, picture.samples, brightness)
      and if result.size == 3 {
        is_layer(result[1].pixels, picture.samples, blueness)
          and is_layer(result[2].pixels, picture.samples, redness)
      }
  }

  match take image {
    :gray(picture) => [picture]
    :color(picture) => if drops_color or not has_color(picture) {
      [layer_of(picture, brightness)]
    } else {
      [layer_of(picture, brightness), layer_of(picture, blueness), layer_of(picture, redness)]
    }
  }
}

spec fn is_gray(samples: [u8]) -> Bool {
  every i in 0..samples.size / 3 {
    samples[3 * i] == samples[3 * i + 1] and samples[3 * i + 1] == samples[3 * i + 2]
  }
}

fn has_color(picture: ColorPicture) -> Bool {
  claim result == not is_gray(picture.samples)

  samples = picture.samples
  for i in 0..samples.size / 3 {
    if samples[3 * i] != samples[3 * i + 1] or samples[3 * i] != samples[3 * i + 2] { return true }
  }

  false
}

spec fn is_layer(levels: [u8], samples: [u8], level_of: fn(u8, u8, u8) -> u8) -> Bool {
  samples.size == 3 * levels.size and every i, level in levels {
    level == level_of(samples[3 * i], samples[3 * i + 1], samples[3 * i + 2])
  }
}

fn layer_of(picture: ColorPicture, level_of: pure fn(u8, u8, u8) -> u8) -> Picture {
  claim result.width == picture.width and result.height == picture.height
  claim is_layer(result.pixels, picture.samples, level_of)

  samples = picture.samples
  pixels = parallel.filled_by(samples.size / 3, i => {
    level_of(samples[3 * i], samples[3 * i + 1], samples[3 * i + 2])
  })

  Picture { width: picture.width, height: picture.height, pixels }
}

// Whether a level is the fraction, rounded with halves up and then kept within 0 to 255.
spec fn is_rounded(level: u8, numerator: Int, denominator: Int) -> Bool {
  (level == 0 or (2 * Int(level) - 1) * denominator <= 2 * numerator)
    and (level == 255 or 2 * numerator < (2 * Int(level) + 1) * denominator)
}

inline fn brightness(red: u8, green: u8, blue: u8) -> u8 {
  claim is_rounded(result, 299 * Int(red) + 587 * Int(green) + 114 * Int(blue), 1000)
  claim if red == green and green == blue { result == red }

  nearest_level(brightness_in_thousandths(red, green, blue), 1000)
}

inline fn blueness(red: u8, green: u8, blue: u8) -> u8 {
  claim is_rounded(result, 128 * 1772 - 299 * Int(red) - 587 * Int(green) + 886 * Int(blue), 1772)

  nearest_level(128 * 1772 + 1000 * i32(blue) - brightness_in_thousandths(red, green, blue), 1772)
}

inline fn redness(red: u8, green: u8, blue: u8) -> u8 {
  claim is_rounded(result, 128 * 1402 + 701 * Int(red) - 587 * Int(green) - 114 * Int(blue), 1402)

  nearest_level(128 * 1402 + 1000 * i32(red) - brightness_in_thousandths(red, green, blue), 1402)
}

inline fn brightness_in_thousandths(red: u8, green: u8, blue: u8) -> i32 {
  299 * i32(red) + 587 * i32(green) + 114 * i32(blue)
}

// Makes each pixel's three samples from its levels in the three layers.
pub simd fn mix(brights: [u8], blues: [u8], reds: [u8], edit samples: [u8]) {
  require blues.size == brights.size, reds.size == brights.size, samples.size == 3 * brights.size
  claim every i in 0..brights.size {
    (samples[3 * i], samples[3 * i + 1], samples[3 * i + 2])
      == color_of(brights[i], blues[i], reds[i])
  }

  for i in 0..brights.size {
    (red, green, blue) = color_of(brights[i], blues[i], reds[i])
    samples[3 * i] = red
    samples[3 * i + 1] = green
    samples[3 * i + 2] = blue
  }
}

// Undoes the three formulas. Green makes up for what red and blue add to the brightness, before
// they're rounded or kept within range.
inline fn color_of(bright: u8, blue: u8, red: u8) -> (u8, u8, u8) {
  spec exact_red = 1000 * Int(bright) + 1402 * (Int(red) - 128)
  spec exact_blue = 1000 * Int(bright) + 1772 * (Int(blue) - 128)
  claim is_rounded(result.0, exact_red, 1000) and is_rounded(result.2, exact_blue, 1000)
  claim is_rounded(result.1, 1_000_000 * Int(bright) - 299 * exact_red - 114 * exact_blue, 587_000)

  (more_red, more_blue) = (1402 * (i32(red) - 128), 1772 * (i32(blue) - 128))
  (
    nearest_level(1000 * i32(bright) + more_red, 1000),
    nearest_level(587_000 * i32(bright) - 299 * more_red - 114 * more_blue, 587_000),
    nearest_level(1000 * i32(bright) + more_blue, 1000),
  )
}

// Going to layers and back moves no sample of any color by more than a level, and tints no gray.
pub proof fn colors_come_back(red: u8, green: u8, blue: u8) {
  spec back =
    color_of(brightness(red, green, blue), blueness(red, green, blue), redness(red, green, blue))
  spec most = if red == green and green == blue { 0 } else { 1 }
  claim (Int(back.0) - red).abs() <= most
  claim (Int(back.1) - green).abs() <= most
  claim (Int(back.2) - blue).abs() <= most
}

inline fn nearest_level(numerator: i32, denominator: i32) -> u8 {
  require -1 << 30 <= numerator <= 1 << 30, denominator > 0

  u8(((numerator + denominator / 2) / denominator).clamp(0, 255))
}
