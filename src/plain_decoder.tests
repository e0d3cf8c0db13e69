// The decoder in plain terms, as it was before it was tuned. The real one has to make the same
// pixels.
import ./collage { Collage, shades_per_gray, white }
import ./pgm { Picture }
import ./plain_planes { Plane, source_patch }

pub fn decode(picture: Collage, scale: Int) -> Picture {
  (width, height) = (picture.frame.width * scale, picture.frame.height * scale)
  var half = Plane.filled(width / 2, height / 2, 128 * shades_per_gray)
  for _ in 1..32 {
    before = copy half
    paint(picture, scale, before).shrink_into(edit half.shades)
    var change = 0
    for i, shade in half.shades { change = max(change, (Int(shade) - before.shades[i]).abs()) }
    if change <= shades_per_gray / 8 { break }
  }

  shades = paint(picture, scale, half).shades
  Picture {
    width,
    height,
    pixels: shades.map(shade => u8((shade + shades_per_gray / 2) / shades_per_gray)),
  }
}

fn paint(picture: Collage, scale: Int, half: Plane) -> Plane {
  frame = picture.frame
  var full = Plane.filled(frame.width * scale, frame.height * scale, 0)
  for piece in picture.pieces {
    (across, down) = frame.visible(piece.square)
    (left, top, to) =
      (piece.square.x * scale, piece.square.y * scale, piece.average(picture.precision))
    for y in 0..down * scale {
      full.shades[(top + y) * full.width + left..][..across * scale].fill(to)
    }

    likeness = piece.likeness else continue
    patch = source_patch(frame, piece.square, likeness.source, likeness.turn, scale)
    from = half.average(patch)
    for y in 0..down * scale {
      half.each_turned(patch, y, across * scale, (x, shade) => {
        mapped = Int(to) + (((Int(shade) - from) * likeness.contrast + 8) >> 4)
        full.shades[(top + y) * full.width + left + x] = u16(mapped.clamp(0, white))
      })
    }
  }

  full
}
