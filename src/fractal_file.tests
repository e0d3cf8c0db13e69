import ./samples { SmallSide, in_gray, random_collage, random_color, with_checksum }

test "the format, worked by hand" {
  likeness = Likeness { source: 0, turn: Turn.of(5), contrast: 13 }
  pieces = [
    Piece { square: Square { x: 0, y: 0, level: 1 }, brightness: 63, likeness },
    Piece { square: Square { x: 2, y: 0, level: 1 }, brightness: 1, likeness: none },
    Piece { square: Square { x: 0, y: 2, level: 1 }, brightness: 2, likeness: none },
    Piece { square: Square { x: 2, y: 2, level: 1 }, brightness: 3, likeness: none },
  ]

  body: [u8] = [0b101_1_1111, 0b11_1_101_11, 0b10_000001, 0b0_000010_0, 0b000011_0_0]
  file = with_checksum(concat(["FC", [1, 0, 4, 0, 4], body]))
  expect write(in_gray(Collage.new(Frame { width: 4, height: 4 }, 6, pieces.reversed()))) == file
  expect read(file).layers[0].pieces == pieces
}

test "a color file, worked by hand" {
  frame = Frame { width: 2, height: 1 }
  layers = [(8, u8(255)), (2, 1), (5, 17)].map(((precision, brightness)) => {
    Collage.new(frame, precision, [Piece { square: frame.root(), brightness, likeness: none }])
  })

  file = with_checksum(concat(["FC", [2, 0, 2, 0, 1, 0b111_11111, 0b111_001_01, 0b100_10001]]))
  expect write(Coded { frame, layers, caption: "" }) == file
  expect read(file) == Coded { frame, layers, caption: "" }
}

// A file of one pixel in gray or in color, with these bytes in the place of its caption.
fn captioned_dot(field: [u8]) -> List<u8> {
  (version, count) = each((u8(4), 1), (8, 3))
  with_checksum(concat(["FC", [version], field, [0, 1, 0, 1], List.filled(count, u8(0b100_10001))]))
}

test "a file with a caption, worked by hand" {
  file = captioned_dot([4, ' ', 0xC3, 0xB1, ' '])
  expect read(file).caption == " ñ " and read(file).layers[0].pieces[0].brightness == 17
  expect write(read(file)) == file
}

test "a file whose caption is empty, too long, not UTF-8 or has a control character is damaged" {
  text = each<List<u8>>([], List.filled(201, 'a'), [0xF1], ['a', '\n'], [0], [0x7F], [0xC2, 0x9F])
  expect read(captioned_dot([u8(text.size)] + text)) fails :damaged
}

test "a file that ends before its caption does, or with it, is damaged" {
  version = each(Version.captioned_gray, Version.captioned_color)
  field = each("", "\x02", "\x02a", "\x02ab")
  expect read(with_checksum(concat([version.signature, field]))) fails :damaged
}

// It's gray or in color, and has a caption or none.
fn any_kind(frame: Frame, seed: u16) -> Coded {
  picture = if each(false, true) {
    random_color(frame, seed)
  } else {
    in_gray(random_collage(frame, seed))
  }

  Coded { ..picture, caption: each("", " El Malecón ") }
}

fn expect_round_trip(picture: Coded) { expect read(write(picture)) == picture }

test "a small collage reads back the same" (width: SmallSide, height: SmallSide, seed: u16) {
  picture = any_kind(Frame { width, height }, seed)
  expect_round_trip(picture)
}

test "a collage of any size reads back the same" (frame: Frame, seed: u16) {
  picture = any_kind(frame, seed)
  expect_round_trip(picture)
}

test "a caption of any size reads back, and takes one byte more than its own" {
  bare = in_gray(random_collage(Frame { width: 5, height: 3 }, 1))
  for size in 1..=200 {
    picture = Coded { ..bare, caption: "ñ".repeat(size / 2) + " ".repeat(size % 2) }
    expect_round_trip(picture)
    expect write(picture).size == write(bare).size + size + 1
  }
}

test "a file that's changed in any bit, or cut short anywhere, is refused" {
  file = write(any_kind(Frame { width: 21, height: 13 }, 1))
  for at in 0..file.size {
    reason = if at < 3 { Problem.other_format } else { Problem.damaged }
    expect refusal(file[..at]) == reason
    for bit in 0..8 {
      var changed = copy file
      changed[at] ^= u8(1) << bit
      expect refusal(changed) == reason
    }
  }
}

fn refusal(file: [u8]) -> Problem? {
  _ = read(file) catch problem { return problem }
  none
}

// A forger can mend the checksum. What's accepted then has to be a file that `write` could make.
test "a forged file is refused, or is written back the same" (seed: u16, position: u16, byte: u8) {
  file = write(any_kind(Frame { width: 21, height: 13 }, seed))
  var body = copy file[..file.size - checksum_size]
  body[Int(position) % body.size] = byte
  picture = read(with_checksum(body)) catch _ { return }
  expect write(picture) == with_checksum(body)
}

test "an empty picture, missing bits and spare bits are refused" {
  signature = Version.gray.signature
  expect read(with_checksum(concat([signature, [0, 1, 0, 1, 0]]))).layers[0].pieces.size == 1
  tail = each<List<u8>>([0, 0, 0, 1, 0], [0, 1, 0, 1], [0, 1, 0, 1, 1], [0, 1, 0, 1, 0, 0])
  expect read(with_checksum(concat([signature, tail]))) fails :damaged
}

test "a file with the wrong number of layers for its version is refused" {
  (signature, wanted) = each((Version.gray.signature, 1), (Version.color.signature, 3))
  for count in 0..=4 {
    // Each layer of this one pixel takes a byte.
    file = with_checksum(concat([signature, [0, 1, 0, 1], List.filled(count, u8(0b100_10001))]))
    expect refusal(file) == if count == wanted { none } else { some(Problem.damaged) }
  }
}
