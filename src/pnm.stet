// Gray and color pictures, and the PGM and PPM files that hold them.
must not panic

import ./captions { Caption }

// The pixels go row by row from the top left. 0 is black and 255 is white.
pub data Picture { width: Size, height: Size, pixels: List<u8> }
  where width > 0 and height > 0 and pixels.size == width * height

// Each pixel has three samples: its red, green and blue.
pub data ColorPicture { width: Size, height: Size, samples: List<u8> }
  where width > 0 and height > 0 and samples.size == 3 * (width * height)

pub type Image = gray(Picture) | color(ColorPicture)

pub table Problem | message: LogLine {
  other_format    | "it isn't a PGM or PPM picture"
  bad_header      | "its width, height or white level is missing or out of range"
  cr_lf_header    | "its header's lines end in CR LF, and a binary PGM or PPM needs just LF"
  cut_short       | "it ends before its last pixel"
  bad_pixel       | "a pixel isn't a number from 0 to the white level"
}

type White = Int where 1 <= it <= 65_535

const digits = ascii_set("0123456789")

// Reads a binary (P5) or plain (P2) PGM, or a binary (P6) or plain (P3) PPM, of any depth. A file
// may go on to more pictures, so whatever follows the first is ignored.
pub fn parse(file: [u8]) -> Image {
  claim terminates

  is_color = file.starts_with("P3") or file.starts_with("P6")
  is_plain = file.starts_with("P2") or file.starts_with("P3")
  if not (is_color or is_plain or file.starts_with("P5")) { fail Problem.other_format }

  var input = Input { rest: file[2..] }
  width = input.number() else fail Problem.bad_header
  height = input.number() else fail Problem.bad_header
  white = White.of(input.number() else fail Problem.bad_header) else fail Problem.bad_header
  if width == 0 or height == 0 { fail Problem.bad_header }

  // One blank ends the header, and a comment may come before it.
  input.skip_comment()
  [separator, ..] = input.rest else fail Problem.cut_short
  if not separator.is_space() { fail Problem.bad_header }
  raster = input.rest[1..]

  // This comes before any memory is set aside, since a header can ask for any amount.
  pixel_count = width.checked_mul(height) else fail Problem.cut_short
  count = pixel_count.checked_mul(if is_color { 3 } else { 1 }) else fail Problem.cut_short
  if count > raster.size { fail Problem.cut_short }

  // An LF after the header's last CR is only sure to be a sample if no byte is left over.
  size = if white > 255 { 2 * count } else { count }
  if not is_plain and input.rest.starts_with("\r\n") and raster.size > size {
    fail Problem.cr_lf_header
  }

  var samples = List.filled(count, u8(0))
  if is_plain {
    for edit level in samples {
      sample = input.number()
        else fail if input.rest.is_empty() { Problem.cut_short } else { Problem.bad_pixel }
      level = to_8_bits(sample, white)
    }
  } else if white == 255 {
    samples.copy_from(raster[..count])
  } else {
    for i, edit level in samples {
      sample = if white < 255 {
        u16(raster[i])
      } else {
        raster.be16(2 * i) else fail Problem.cut_short
      }

      level = to_8_bits(sample, white)
    }
  }

  if is_color {
    :color(ColorPicture { width, height, samples })
  } else {
    :gray(Picture { width, height, pixels: samples })
  }
}

// A binary PGM or PPM is this header and then the pixels.
pub fn header(width: Size, height: Size, is_color: Bool, caption: Caption) -> Text {
  claim if not caption.is_empty() { result.bytes[2..].starts_with("\n# {caption}\n") }

  comment: Text = if caption.is_empty() { "" } else { "# {caption}\n" }
  "{if is_color { "P6" } else { "P5" }}\n{comment}{width} {height}\n255\n"
}

fn to_8_bits(sample: Size, white: White) -> u8 {
  if sample > white { fail Problem.bad_pixel }
  u8((sample * 255 + white / 2) / white)
}

type Input { rest: [u8] }

// Passes over blanks and comments, and then reads a decimal number.
fn Input.number(edit self) -> Size? {
  @rest = @rest.trim_start()
  while @rest.starts_with("#") {
    @skip_comment()
    @rest = @rest.trim_start()
  }

  end = @rest.skip(0, digits)
  number = try @rest[..end].parse_digits(10)
  @rest = @rest[end..]
  Size.of(number)
}

fn Input.skip_comment(edit self) {
  if not @rest.starts_with("#") { return }
  @rest = @rest[(@rest.find_where(byte => byte is '\n' | '\r') else @rest.size)..]
}
