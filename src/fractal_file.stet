// The file that holds a collage. Every number is written with its highest bit first.
//
//   3 bytes    "FC", and the version, which is 1
//   2 bytes    the width
//   2 bytes    the height
//   3 bits     the precision, less 1
//   some bits  the root square, and then zeros up to a whole byte
//   4 bytes    the CRC-32 of all that came before
//
// A square is written as:
//
//   1 bit      whether it's split, unless it's too small to be. If it is, its quarters follow.
//              If not, these do:
//   1-8 bits   the brightness, by `brightness_bits`
//   1 bit      whether it has a likeness, unless its level has no sources. If it has:
//   3 bits     the turn
//   4 bits     the contrast: 0 for -15, 1 for -13, and so on
//   some bits  the source, in as few bits as can hold the last of its level
must not panic

part proofs/file_layout

import crc
import ./bit_fields { Input, Output, ends_at, holds }
import ./collage { Collage, Likeness, Piece, Precision, Turn, brightness_bits }
import ./squares { Frame, Level, Side, Square, Sources, covers }

const signature = "FC\x01"
const side_bits = 16
const precision_bits = 3
const header_bits = 2 * side_bits + precision_bits
const checksum_size = 4
const turn_bits = 3
const contrast_bits = 4

pub table Problem | message: LogLine {
  other_format    | "it isn't a fractal picture that this version can read"
  damaged         | "it's damaged or incomplete"
}

// The size of a file whose pieces take this many bits in all.
pub fn file_size(piece_bits: Size) -> Size {
  signature.size + (header_bits + piece_bits + 7) / 8 + checksum_size
}

// How many bits a piece adds to a file. That doesn't depend on the other pieces, because the bit
// that says a square is split is charged to the piece in its top left corner.
pub fn cost(frame: Frame, precision: Precision, piece: Piece) -> Size {
  claim 0 < result <= 64

  splits_before(frame, piece.square)
    + Int(piece.square.is_splittable())
    + mapping_bits(frame, precision, piece)
}

fn mapping_bits(frame: Frame, precision: Precision, piece: Piece) -> Size {
  brightness_bits(piece.square.level, precision)
    + Int(frame.sources(piece.square.level).count() > 0)
    + if piece.likeness is none { 0 } else { likeness_bits(frame, piece.square.level) }
}

// How many more bits a piece takes if it isn't flat.
pub fn likeness_bits(frame: Frame, level: Level) -> Size {
  turn_bits + contrast_bits + source_bits(frame.sources(level))
}

// How many larger squares have the same top left corner.
fn splits_before(frame: Frame, square: Square) -> Size {
  claim result < 16

  max(min(Int(square.x | square.y).trailing_zeros(), frame.root().level) - square.level, 0)
}

fn source_bits(sources: Sources) -> Size {
  claim result <= 32 and sources.count() <= 1 << result

  max(sources.count() - 1, 0).bit_width()
}

pub fn write(picture: Collage) -> List<u8> {
  claim result.size
    == file_size(picture.pieces.sum(piece => cost(picture.frame, picture.precision, piece)))
  claim is_file_of(result, picture.frame, picture.precision, in_file_order(picture.pieces))

  body = write_body(picture.frame, picture.precision, in_file_order(picture.pieces))
  var file = concat([signature, body])
  spec checked = file
  file.put_be32(crc.crc32(0, file))
  prove file[..file.size - checksum_size] == checked
  prove file[signature.size..file.size - checksum_size] == body
  file
}

fn write_body(frame: Frame, precision: Precision, pieces: [Piece]) -> List<u8> {
  proved require every piece in pieces { piece.suits(frame, precision) }
  claim result.size == (header_bits + pieces.sum(piece => cost(frame, precision, piece)) + 7) / 8
  claim is_body_of(result, frame, precision, pieces)

  var output = Output.new()
  output.put(frame.width, side_bits)
  output.put(frame.height, side_bits)
  output.put(precision - 1, precision_bits)
  for done, piece in pieces {
    invariant output.bit_count()
      == header_bits + pieces[..done].sum(each => cost(frame, precision, each))
    invariant every body: List<u8> {
      if output.begins(body)
          and holds_pieces(body, output.bit_count(), frame, precision, pieces[done..]) {
        is_body_of(body, frame, precision, pieces)
      }
    }

    prove pieces[done..][1..] == pieces[done + 1..]
    write_piece(edit output, frame, precision, piece)
  }

  output.finish()
}

pub fn in_file_order(pieces: [Piece]) -> List<Piece> {
  claim is_permutation(result, pieces) and is_in_file_order(result)

  var sorted = copy pieces
  sorted.sort_by_int(piece => place_in_file(piece.square))
  sorted
}

// Interleaves the bits of y and x, which puts all of each quarter before any of the next.
fn place_in_file(square: Square) -> Int {
  var place = u32(0)
  for bit in 0..16 {
    place |= u32(((square.x >> bit) & 1) + 2 * ((square.y >> bit) & 1)) <<% (2 * bit)
  }

  place
}

fn write_piece(edit output: Output, frame: Frame, precision: Precision, piece: Piece) {
  proved require piece.suits(frame, precision)
  claim output.bit_count() == (old output).bit_count() + cost(frame, precision, piece)
  claim every body: List<u8> {
    if output.begins(body) {
      (old output).begins(body)
        and holds_piece(body, (old output).bit_count(), frame, precision, piece)
    }
  }

  spec start = output.bit_count()
  splits = splits_before(frame, piece.square)
  for done in 0..splits {
    invariant output.bit_count() == start + done
    invariant every body: List<u8> {
      if output.begins(body) { (old output).begins(body) and holds_ones(body, start, done) }
    }

    output.put(1, 1)
  }

  if piece.square.is_splittable() { output.put(0, 1) }
  write_mapping(edit output, frame, precision, piece)
}

fn write_mapping(edit output: Output, frame: Frame, precision: Precision, piece: Piece) {
  proved require piece.suits(frame, precision)
  claim output.bit_count() == (old output).bit_count() + mapping_bits(frame, precision, piece)
  claim every body: List<u8> {
    if output.begins(body) {
      (old output).begins(body)
        and holds_mapping(body, (old output).bit_count(), frame, precision, piece)
    }
  }

  output.put(piece.brightness, brightness_bits(piece.square.level, precision))
  sources = frame.sources(piece.square.level)
  if sources.count() > 0 { output.put(Int(piece.likeness is not none), 1) }
  if piece.likeness is some(likeness) {
    output.put(likeness.turn.code(), turn_bits)
    output.put((Int(likeness.contrast) + 15) / 2, contrast_bits)
    output.put(likeness.source, source_bits(sources))
  }
}

pub fn read(file: [u8]) -> Collage {
  claim terminates

  if not file.starts_with(signature) { fail Problem.other_format }
  end = file.size - checksum_size
  if end < signature.size or file.be32(end) != crc.crc32(0, file[..end]) { fail Problem.damaged }

  var input = Input.new(file[signature.size..end])
  picture = read_collage(edit input) catch _ { fail Problem.damaged }
  if not input.is_finished() { fail Problem.damaged }
  picture
}

fn read_collage(edit input: Input) -> Collage {
  width = Side.of(input.next(side_bits)) else fail Problem.damaged
  height = Side.of(input.next(side_bits)) else fail Problem.damaged
  frame = Frame { width, height }
  precision = input.next(precision_bits) + 1

  var pieces = List<Piece>(), unread: List<Square> = [frame.root()]
  while unread.pop() is some(square) {
    invariant every each in unread { frame.has(each) }
    invariant every piece in pieces { piece.suits(frame, precision) }
    invariant every x in 0..width, y in 0..height {
      pieces.count(piece => covers(piece.square, x, y)) + unread.count(each => covers(each, x, y))
        == 1
    }

    if square.is_splittable() and input.next(1) == 1 {
      unread.append(frame.quarters(square).reversed())
    } else {
      pieces.push(read_piece(edit input, frame, precision, square))
    }
  }

  Collage.new(frame, precision, pieces)
}

fn read_piece(edit input: Input, frame: Frame, precision: Precision, square: Square) -> Piece {
  require frame.has(square)
  claim if succeeds { result.square == square and result.suits(frame, precision) }

  brightness = u8(input.next(brightness_bits(square.level, precision)))
  sources = frame.sources(square.level)
  if sources.count() == 0 or input.next(1) == 0 {
    return Piece { square, brightness, likeness: none }
  }

  turn = Turn.of(input.next(turn_bits))
  contrast = i8(2 * input.next(contrast_bits) - 15)
  source = input.next(source_bits(sources))
  if source >= sources.count() { fail Problem.damaged }
  Piece { square, brightness, likeness: Likeness { source: u32(source), turn, contrast } }
}
