fn samples_in(file: [u8]) -> List<u8> {
  match parse(file) {
    :gray(picture) => picture.pixels
    :color(picture) => picture.samples
  }
}

test "a picture that's written reads back the same" (first: u8, others: List<u8>) {
  pixels = [first] + others + others + [first]
  picture = Picture { width: others.size + 1, height: 2, pixels }
  expect parse(concat([header(picture.width, picture.height, false, ""), pixels])) == :gray(picture)
}

test "a caption is the header's second line" {
  expect header(2, 1, false, " ñ ") == "P5\n#  ñ \n2 1\n255\n"
  expect header(2, 1, true, "9 9") == "P6\n# 9 9\n2 1\n255\n"
}

test "no caption changes the picture that's read" (caption: Caption) {
  expect parse(header(2, 1, false, caption) + "#a") == parse("P5 2 1 255 #a")
}

test "comments and blanks may come anywhere in a header" {
  file = each(
    "P5 2 1 255 #a",
    "P5\n# made by hand\n2 # wide\r1\n255\n#a",
    "P5 2 1 255# white\n#a",
    "P2 2 1 255\n35\n  97",
    "P5 2 1 255 #aP5 1 1 255 b",
  )

  expect parse(file) == :gray(Picture { width: 2, height: 1, pixels: [35, 97] })
}

test "other depths are scaled to 8 bits" {
  expect samples_in("P2 3 1 2 0 1 2") == [0, 128, 255]
  expect samples_in(concat(["P5 3 1 15 ", [0, 1, 15]])) == [0, 17, 255]
  expect samples_in(concat(["P5 3 1 65535 ", [0, 0, 1, 1, 255, 255]])) == [0, 1, 255]
  expect samples_in("P3 1 1 2 0 1 2") == [0, 128, 255]
  expect samples_in(concat(["P6 1 1 15 ", [0, 1, 15]])) == [0, 17, 255]
  expect samples_in(concat(["P6 1 1 65535 ", [0, 0, 1, 1, 255, 255]])) == [0, 1, 255]
}

test "a bad file is refused with the reason" {
  expect parse(each("", "P", "GIF89a", "P4 1 1 a", "P7 1 1 255 abc")) fails :other_format
  expect parse(
    each("P5", "P5 0 1 255 ", "P5 1 -1 255 a", "P5 1 1 0 a", "P5 1 1 65536 aa")
  ) fails :bad_header
  expect parse(
    each("P5 1 1 255", "P5 2 2 255 abc", "P5 1 2 256 \0\0\0", "P2 2 1 255 7  ")
  ) fails :cut_short
  expect parse(each("P5 1 1 x", "P5 1 1 255xa", "P5 1 1 # white")) fails :bad_header
  expect parse("P5 9999999999999 9999999999999 255 a") fails :cut_short
  expect parse(each("P2 1 1 9 10", "P2 1 1 9 x", "P5 1 1 9 a")) fails :bad_pixel
}

test "a PPM may be binary or plain, and only its first picture is read" {
  file = each(
    "P6 1 2 255 abc#ef",
    "P6\n# made by hand\n1 2\n255\nabc#efP6 1 1 255 xyz",
    "P3 1 2 255 97 98 99 # one row\n35 101 102 7 7 7",
  )

  expect parse(file) == :color(ColorPicture { width: 1, height: 2, samples: copy "abc#ef".bytes })
}

test "a bad PPM is refused as a bad PGM is" {
  expect parse(each("P6", "P3 1 0 255 ", "P6 1 1 65536 aabbcc")) fails :bad_header
  expect parse(each("P6 2 1 255 abcde", "P6 1 1 256 \0\0\0\0\0", "P3 1 1 255 7 7")) fails :cut_short
  expect parse("P6 2147483648 2147483648 255 abc") fails :cut_short
  expect parse(each("P3 1 1 9 1 1 10", "P3 1 1 9 1 x 1", "P6 1 1 98 abc")) fails :bad_pixel
}

test "the LF of a header's last CR LF isn't taken for a sample" {
  expect parse("P6\r\n2 1\r\n255\r\nioIioI") fails :cr_lf_header
}

test "an LF after a header's last CR is a sample if no byte is left over" {
  expect samples_in("P5\r2 1\r255\r\n\n") == [10, 10]
  expect samples_in("P5 1 1 65535\r\n\n") == [10]
  expect parse(each("P5 3 1 255\r\na", "P5 2 1 65535\r\nab")) fails :cut_short
}

// These are the bytes that could pass for part of a header's end.
type Blank = u8 where 9 <= it <= 13

test "a binary picture is read as its plain twin is, unless its samples could start after a CR LF" (
  first: Blank,
  others: [u8; 5],
  following: List<Blank>,
) {
  (binary, plain, count) = each(("P5", "P2", 2), ("P6", "P3", 6))
  (white, ending) = (each(9, 255, 256, 65_535), each(" ", "\n", "\r", "\r\n", "#\r", "#\r\n"))
  samples = concat([[first], others])[..count].map(byte => Int(byte) * 257 % (white + 1))
  raster = samples.flat_map(sample => copy u16(sample).be_bytes()[Int(white < 256)..])
  fields = "{ending}2 1{ending}{white}{ending}"
  twin = parse(plain + fields + samples.map(sample => "{sample}").join(ending))
  for rest in [[], following] {
    file = concat([binary, fields, raster, rest])
    if ending.ends_with("\r\n")
        or (ending.ends_with("\r") and raster[0] == '\n' and rest.size > 0) {
      expect parse(file) fails :cr_lf_header
    } else {
      expect parse(file) == twin
    }
  }
}
