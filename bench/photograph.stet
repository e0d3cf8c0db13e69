// Prints a made-up photograph, for `photograph WIDTH HEIGHT SEED CHANNELS`. It's a PGM with 1
// channel, and a PPM with 3. It has a smooth sky, buildings with sharp edges, ground with fine
// texture, and grain all over.
//
// Its picture is garbled at 8,160 by 6,120, so don't judge quality by it at that size.
import io
import random

// A number from -1 to 1 that looks random, and depends only on the arguments.
fn lattice(x: Int, y: Int, seed: Int) -> F64 {
  var hash =
    u32.wrap(x) *% 0x9e37_79b1 +% u32.wrap(y) *% 0x85eb_ca77 +% u32.wrap(seed) *% 0xc2b2_ae3d
  hash = (hash ^ (hash >> 15)) *% 0x2c1b_3c6d
  hash = (hash ^ (hash >> 12)) *% 0x297a_2d39
  F64(hash >> 16) / 32_768.0 - 1.0
}

fn blend(a: F64, b: F64, part: F64) -> F64 { a + (b - a) * part * part * (3.0 - 2.0 * part) }

// Smooth noise, with bumps that are about one unit wide.
fn noise(x: F64, y: F64, seed: Int) -> F64 {
  (left, top) = (x.to_int_clamped(0, 1 << 20), y.to_int_clamped(0, 1 << 20))
  (across, down) = (x - F64(left), y - F64(top))
  upper = blend(lattice(left, top, seed), lattice(left + 1, top, seed), across)
  lower = blend(lattice(left, top + 1, seed), lattice(left + 1, top + 1, seed), across)
  blend(upper, lower, down)
}

// Layers of noise, from bumps of this size down to `finest`. Each is `fade` times as strong.
fn texture(x: F64, y: F64, size: F64, finest: F64, fade: F64, seed: Int) -> F64 {
  if size < finest { return 0.0 }
  noise(x / size, y / size, seed)
    + fade * texture(
      0.8 * x + 0.6 * y,
      0.8 * y - 0.6 * x + 9999.0,
      size / 2.1,
      finest,
      fade,
      seed + 1,
    )
}

// Its size and place are in widths of the picture.
data Building { left: F64, right: F64, top: F64, bottom: F64, lean: F64, gray: F64, window: F64 }

fn any_building(edit rng: random.Rng) -> Building {
  (left, top) = (rng.float(), 0.15 + 0.35 * rng.float())
  Building {
    left,
    right: left + 0.03 + 0.1 * rng.float(),
    top,
    bottom: top + 0.05 + 0.15 * rng.float(),
    lean: 0.3 * rng.float() - 0.15,
    gray: 50.0 + 170.0 * rng.float(),
    window: 0.006 + 0.012 * rng.float(),
  }
}

fn Building.gray_at(self, x: F64, y: F64) -> F64? {
  (across, down) = (x + @lean * (y - @top), y - @lean * (x - @left))
  if not (@left < across < @right and @top < down < @bottom) { return none }
  (column, row) = ((across - @left) / @window, (down - @top) / @window)
  is_window = column - column.floor() > 0.6 and row - row.floor() > 0.45
  if is_window { 0.45 * @gray } else { @gray + 200.0 * (across - @left) }
}

fn gray_at(x: F64, y: F64, width: F64, buildings: [Building], seed: Int) -> F64 {
  for building in buildings {
    if building.gray_at(x / width, y / width) is some(gray) {
      return gray + 4.0 * texture(x, y, 12.0, 2.0, 0.8, seed + 20)
    }
  }

  horizon = width * (0.28 + 0.07 * texture(x, 0.0, width / 4.0, 4.0, 0.5, seed + 40))
  if y < horizon {
    return 215.0 - 150.0 * y / width + 14.0 * texture(x, 3.0 * y, width / 3.0, 60.0, 0.5, seed)
  }

  roughness = 16.0 + 13.0 * noise(6.0 * x / width, 6.0 * y / width, seed + 60)
  95.0
    + 35.0 * texture(x, y, width / 5.0, 40.0, 0.6, seed + 80)
    + roughness * texture(x, y, 30.0, 1.4, 0.8, seed + 100)
}

// How much of a gray one of red, green and blue gets. It changes with the place, and with the gray,
// so that an edge has different colors on its two sides.
fn tint(x: F64, y: F64, gray: F64, seed: Int) -> F64 {
  1.0 + 0.3 * noise(5.0 * x + gray / 60.0, 5.0 * y, seed)
}

fn main() -> u8 {
  [width, height, seed, channels] = Env.args().filter_map(word => word.to_int())
    else return io.report(2, "usage: photograph WIDTH HEIGHT SEED CHANNELS")
  kind = if channels == 1 { "P5" } else { "P6" }
  var rng = random.new(seed), file = copy "{kind}\n{width} {height}\n255\n".bytes
  buildings = List.filled_by(14, _ => any_building(edit rng))
  for y in 0..height {
    for x in 0..width {
      gray = gray_at(F64(x), F64(y), F64(width), buildings, 1000 * seed)
      (across, down) = (F64(x) / F64(width), F64(y) / F64(width))
      for channel in 0..channels {
        share = if channels == 1 {
          1.0
        } else {
          tint(across, down, gray, 1000 * seed + 200 + channel)
        }

        grain = 4.0 * (rng.float() + rng.float() + rng.float() - 1.5)
        file.push(u8((share * gray + grain).to_int_clamped(0, 255)))
      }
    }
  }

  io.write_stdout(file)
  0
}
