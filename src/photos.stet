// One layer of the photograph that's being encoded, at full and at half size.
import parallel
import ./pnm { Picture }
import ./squares { Frame, Square }

// The sum of a 2 by 2 block of grays.
pub type BlockSum = i16 where 0 <= it <= 4 * 255

// An odd last row or column is left out of `half`, since no source reaches it.
pub data Photo { frame: Frame, grays: List<u8>, half: List<BlockSum> }

// A gray is 64 shades, so the average shade of four grays is 16 times their sum.
pub const shades_per_sum = 16

pub fn Photo.new(frame: Frame, take picture: Picture) -> Photo {
  require picture.width == frame.width, picture.height == frame.height

  (grays, width) = (take picture.pixels, frame.width / 2)
  var half = List<BlockSum>.filled(width * (frame.height / 2), 0)
  parallel.each_index(frame.height / 2, y => {
    add_blocks(
      grays.chunk(2 * y, frame.width),
      grays.chunk(2 * y + 1, frame.width),
      edit half.chunk(y, width),
    )
  })

  Photo { frame, grays, half }
}

simd fn add_blocks(upper: [u8], lower: [u8], edit sums: [BlockSum]) {
  require 2 * sums.size <= upper.size, 2 * sums.size <= lower.size

  for x in 0..sums.size {
    sums[x] = i16(upper[2 * x]) + upper[2 * x + 1] + lower[2 * x] + lower[2 * x + 1]
  }
}

pub inline fn Photo.row(self, x: Int, y: Int, width: Int) -> [u8] {
  start = y * @frame.width + x
  @grays[start..start + width]
}
