// The decoder in plain terms, as it was before it was tuned. The real one has to make the same
// pixels.
import ./collage { Coded, Collage, shades_per_gray, white }
import ./pnm { Picture }
import ./plain_planes { Plane, source_patch }

pub fn decode(layer: Collage, scale: Int) -> Picture {
  (width, height) = (layer.frame.width * scale, layer.frame.height * scale)
  var half = Plane.filled(width / 2, height / 2, 128 * shades_per_gray)
  for _ in 1..32 {
    before = copy half
    paint(layer, scale, before).shrink_into(edit half.shades)
    var change = 0
    for i, shade in half.shades { change = max(change, (Int(shade) - before.shades[i]).abs()) }
    if change <= shades_per_gray / 8 { break }
  }

  shades = paint(layer, scale, half).shades
  Picture {
    width,
    height,
    pixels: shades.map(shade => u8((shade + shades_per_gray / 2) / shades_per_gray)),
  }
}

// Each pixel's red, green and blue.
pub fn decode_color(picture: Coded, scale: Int, is_smooth: Bool) -> List<u8> {
  levels = picture.layers.map(layer => {
    decoded = decode(layer, scale)
    if is_smooth { soften(decoded, layer, scale).pixels } else { decoded.pixels }
  })

  var samples = List<u8>()
  for i, level in levels[0] {
    blue = F64(level) + 1.772 * (F64(levels[1][i]) - 128.0)
    red = F64(level) + 1.402 * (F64(levels[2][i]) - 128.0)
    green = (F64(level) - 0.299 * red - 0.114 * blue) / 0.587

    // A float may fall just short of an exact half.
    for exact in [red, green, blue] {
      samples.push(u8((exact + 0.500000001).to_int_clamped(0, 255)))
    }
  }

  samples
}

fn paint(layer: Collage, scale: Int, half: Plane) -> Plane {
  frame = layer.frame
  var full = Plane.filled(frame.width * scale, frame.height * scale, 0)
  for piece in layer.pieces {
    (across, down) = frame.visible(piece.square)
    (left, top, to) =
      (piece.square.x * scale, piece.square.y * scale, piece.average(layer.precision))
    for y in 0..down * scale {
      full.shades[(top + y) * full.width + left..][..across * scale].fill(to)
    }

    likeness = piece.likeness else continue
    patch = source_patch(frame, piece.square, likeness.source, likeness.turn, scale)
    from = half.average(patch)
    for y in 0..down * scale {
      half.each_turned(patch, y, across * scale, (x, shade) => {
        mapped = Int(to) + (((Int(shade) - from) * likeness.contrast + 8) >> 4)
        full.shades[(top + y) * full.width + left + x] = u16(mapped.clamp(0, white))
      })
    }
  }

  full
}

pub fn soften(decoded: Picture, coded: Collage, scale: Int) -> Picture {
  require decoded.width == coded.frame.width * scale, decoded.height == coded.frame.height * scale

  var pixels = copy decoded.pixels
  width = decoded.width
  for piece in coded.pieces {
    // The smallest squares are all edge, and are only used where the detail is sharp.
    if piece.square.level == 1 { continue }
    (across, down) = coded.frame.visible(piece.square)
    (left, top) = (piece.square.x * scale, piece.square.y * scale)
    (right, bottom) = (left + across * scale, top + down * scale)

    // A file with coarse brightness had a tight budget, and so has larger errors. They're about the
    // same in total for every square, and so are smaller for each pixel of a large one.
    limit = F32(4 * (255 >> coded.precision)) / F32(piece.square.side())
    reach = piece.square.side() / 4 * scale
    for y in top..bottom {
      ramp = Ramp { limit, length: min(reach, right - left) }
      if left > 0 { ramp.bend(edit pixels, decoded.pixels, y * width + left, 1) }
      if right < width {
        ramp.bend(edit pixels, decoded.pixels, y * width + right - 1, -1)
      }
    }

    for x in left..right {
      ramp = Ramp { limit, length: min(reach, bottom - top) }
      if top > 0 {
        ramp.bend(edit pixels, decoded.pixels, top * width + x, width)
      }

      if bottom < decoded.height {
        ramp.bend(edit pixels, decoded.pixels, (bottom - 1) * width + x, -width)
      }
    }
  }

  Picture { width, height: decoded.height, pixels }
}

// A step of more than `limit` gray levels is taken to be mostly a real edge in the photograph.
data Ramp { limit: F32, length: Int }

// `edge` is a square's pixel beside a seam, and adding `inward` moves away from the seam. Nearly
// half of the step across the seam is made up on this side, fading to nothing over the ramp's
// length.
fn Ramp.bend(self, edit pixels: [u8], before: [u8], edge: Int, inward: Int) {
  step = (F32(before[edge - inward]) - F32(before[edge])).clamp(-@limit, @limit)
  for i in 0..@length {
    share = F32(@length - i) / F32(2 * @length + 2)
    edit pixel = pixels[edge + i * inward]
    pixel = u8((F32(pixel) + step * share + 0.5).to_int_clamped(0, 255))
  }
}
