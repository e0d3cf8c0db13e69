// Gray pictures, and the PGM files that hold them.
must not panic

// The pixels go row by row from the top left. 0 is black and 255 is white.
pub data Picture { width: Size, height: Size, pixels: List<u8> }
  where width > 0 and height > 0 and pixels.size == width * height

pub table Problem | message: LogLine {
  not_pgm         | "it isn't a PGM picture"
  in_color        | "it's in color, so convert it to a gray PGM first"
  bad_header      | "its width, height or white level is missing or out of range"
  cut_short       | "it ends before its last pixel"
  bad_pixel       | "a pixel isn't a number from 0 to the white level"
}

type White = Int where 1 <= it <= 65_535

const digits = ascii_set("0123456789")

// Reads a binary (P5) or plain (P2) PGM of any depth. A PGM may go on to more pictures, so whatever
// follows the first is ignored.
pub fn parse(file: [u8]) -> Picture {
  claim terminates

  if file.starts_with("P3") or file.starts_with("P6") { fail Problem.in_color }
  is_plain = file.starts_with("P2")
  if not (is_plain or file.starts_with("P5")) { fail Problem.not_pgm }

  var input = Input { rest: file[2..] }
  width = input.number() else fail Problem.bad_header
  height = input.number() else fail Problem.bad_header
  white = White.of(input.number() else fail Problem.bad_header) else fail Problem.bad_header
  if width == 0 or height == 0 { fail Problem.bad_header }

  // One blank ends the header, and a comment may come before it.
  input.skip_comment()
  [separator, ..] = input.rest else fail Problem.cut_short
  if not separator.is_space() { fail Problem.bad_header }
  raster = input.rest[1..]

  // This comes before any memory is set aside, since a header can ask for any amount.
  count = width.checked_mul(height) else fail Problem.cut_short
  if count > raster.size { fail Problem.cut_short }

  var pixels = List.filled(count, u8(0))
  if is_plain {
    for edit pixel in pixels {
      sample = input.number()
        else fail if input.rest.is_empty() { Problem.cut_short } else { Problem.bad_pixel }
      pixel = to_gray(sample, white)
    }
  } else if white == 255 {
    pixels.copy_from(raster[..count])
  } else {
    for i, edit pixel in pixels {
      sample = if white < 255 {
        u16(raster[i])
      } else {
        raster.be16(2 * i) else fail Problem.cut_short
      }

      pixel = to_gray(sample, white)
    }
  }

  Picture { width, height, pixels }
}

// A binary PGM is this header and then the pixels.
pub fn header(width: Size, height: Size) -> Text { "P5\n{width} {height}\n255\n" }

fn to_gray(sample: Size, white: White) -> u8 {
  if sample > white { fail Problem.bad_pixel }
  u8((sample * 255 + white / 2) / white)
}

type Input { rest: [u8] }

// Passes over blanks and comments, and then reads a decimal number.
fn Input.number(edit self) -> Size? {
  @rest = @rest.trim_start()
  while @rest.starts_with("#") {
    @skip_comment()
    @rest = @rest.trim_start()
  }

  end = @rest.skip(0, digits)
  number = try @rest[..end].parse_digits(10)
  @rest = @rest[end..]
  Size.of(number)
}

fn Input.skip_comment(edit self) {
  if not @rest.starts_with("#") { return }
  @rest = @rest[(@rest.find_where(byte => byte is '\n' | '\r') else @rest.size)..]
}
