// The file that holds a coded picture. Every number is written with its highest bit first.
//
//   3 bytes    "FC", and the version, which is 1 for gray and 2 for color, or with a caption 4 and 8
//   some bytes the caption, if there is one: a byte for its size, from 1 to 200, and then its UTF-8
//   2 bytes    the width
//   2 bytes    the height
//   some bits  the brightness layer, and for color the blueness and the redness, with no gaps
//   0-7 bits   zeros, up to a whole byte
//   4 bytes    the CRC-32 of all that came before
//
// A layer is written as:
//
//   3 bits     the precision, less 1
//   some bits  the root square
//
// A square is written as:
//
//   1 bit      whether it's split, unless it's too small to be. If it is, its quarters follow.
//              If not, these do:
//   1-8 bits   the brightness, by `brightness_bits`
//   1 bit      whether it has a likeness, unless its level has no sources. If it has:
//   3 bits     the turn
//   4 bits     the contrast: 0 for -15, 1 for -13, and so on
//   some bits  the source, in as few bits as can hold the last of its level
must not panic

part proofs/file_layout, proofs/file_order

import crc
import ./bit_fields { Input, Output, ends_at, holds }
import ./captions { Caption }
import ./collage { Coded, Collage, Likeness, Piece, Precision, Turn, brightness_bits, cover_once }
import ./squares { Frame, Level, Side, Square, Sources, covers }

// The writer and the reader both go by this table. An older program says that it can't read a
// version that it doesn't know. No two versions are one bit apart.
table Version     | signature: Str | is_color: Bool | has_caption: Bool {
  gray            | "FC\x01"       | false          | false
  color           | "FC\x02"       | true           | false
  captioned_gray  | "FC\x04"       | false          | true
  captioned_color | "FC\x08"       | true           | true
}

const signature_size = 3
const side_bits = 16
pub const precision_bits = 3
const header_bits = 2 * side_bits
const checksum_size = 4
const turn_bits = 3
const contrast_bits = 4

pub table Problem | message: LogLine {
  other_format    | "it isn't a fractal picture that this version can read"
  damaged         | "it's damaged or incomplete"
}

// The size of a file whose layers take this many bits in all.
pub fn file_size(bits: Size, caption: Caption) -> Size {
  signature_size + caption_cost(caption) + (header_bits + bits + 7) / 8 + checksum_size
}

// How many bytes a caption adds to a file.
fn caption_cost(caption: Caption) -> Size {
  if caption.is_empty() { 0 } else { 1 + caption.size }
}

pub spec fn layer_bits(layer: Collage) -> Int {
  precision_bits + layer.pieces.sum(piece => cost(layer.frame, layer.precision, piece))
}

// How many bits a piece adds to a file. That doesn't depend on the other pieces, because the bit
// that says a square is split is charged to the piece in its top left corner.
pub fn cost(frame: Frame, precision: Precision, piece: Piece) -> Size {
  claim 0 < result <= 64

  splits_before(frame, piece.square)
    + Int(piece.square.is_splittable())
    + mapping_bits(frame, precision, piece)
}

fn mapping_bits(frame: Frame, precision: Precision, piece: Piece) -> Size {
  brightness_bits(piece.square.level, precision)
    + Int(frame.sources(piece.square.level).count() > 0)
    + if piece.likeness is none { 0 } else { likeness_bits(frame, piece.square.level) }
}

// How many more bits a piece takes if it isn't flat.
pub fn likeness_bits(frame: Frame, level: Level) -> Size {
  turn_bits + contrast_bits + source_bits(frame.sources(level))
}

// How many larger squares have the same top left corner.
fn splits_before(frame: Frame, square: Square) -> Size {
  claim result < 16

  max(min(Int(square.x | square.y).trailing_zeros(), frame.root().level) - square.level, 0)
}

fn source_bits(sources: Sources) -> Size {
  claim result <= 32 and sources.count() <= 1 << result

  max(sources.count() - 1, 0).bit_width()
}

pub fn write(picture: Coded) -> List<u8> {
  claim result.size == file_size(picture.layers.sum(layer => layer_bits(layer)), picture.caption)
  claim is_file_of(result, in_file_order(picture))

  body = write_body(in_file_order(picture))
  var file = concat([version_for(picture).signature, write_caption(picture.caption), body])
  file.put_be32(crc.crc32(0, file))
  file
}

fn version_for(picture: Coded) -> Version {
  (is_color, has_caption) = (picture.layers.size == 3, not picture.caption.is_empty())
  Version.all.first_where(each => each.is_color == is_color and each.has_caption == has_caption)
    else panic("every kind of picture has a version")
}

fn write_caption(caption: Caption) -> List<u8> {
  if caption.is_empty() { [] } else { concat([[u8(caption.size)], caption]) }
}

fn write_body(picture: Coded) -> List<u8> {
  claim result.size == (header_bits + picture.layers.sum(layer => layer_bits(layer)) + 7) / 8
  claim is_body_of(result, picture)

  var output = Output.new()
  output.put(picture.frame.width, side_bits)
  output.put(picture.frame.height, side_bits)
  for done, layer in picture.layers {
    invariant output.bit_count()
      == header_bits + picture.layers[..done].sum(each => layer_bits(each))
    invariant every body: List<u8> {
      if output.begins(body) and holds_layers(body, output.bit_count(), picture.layers[done..]) {
        is_body_of(body, picture)
      }
    }

    write_layer(edit output, layer)
  }

  output.finish()
}

fn write_layer(edit output: Output, layer: Collage) {
  claim output.bit_count() == (old output).bit_count() + layer_bits(layer)
  claim every body: List<u8> {
    if output.begins(body) {
      (old output).begins(body) and holds_layer(body, (old output).bit_count(), layer)
    }
  }

  (frame, precision, pieces) = (layer.frame, layer.precision, layer.pieces[..])
  spec start = output.bit_count()
  spec end = start + layer_bits(layer)
  output.put(precision - 1, precision_bits)
  for done, piece in pieces {
    invariant every body: List<u8> {
      if output.begins(body)
          and holds_pieces(body, output.bit_count(), end, frame, precision, pieces[done..]) {
        (old output).begins(body) and holds_layer(body, start, layer)
      }
    }

    write_piece(edit output, frame, precision, piece)
  }
}

fn in_file_order(picture: Coded) -> Coded {
  claim result.frame == picture.frame
    and result.caption == picture.caption
    and result.layers.size == picture.layers.size
    and is_sorted(result)
  claim every i, layer in picture.layers {
    result.layers[i].precision == layer.precision
      and is_permutation(result.layers[i].pieces, layer.pieces)
  }

  claim result.layers.sum(layer => layer_bits(layer))
    == picture.layers.sum(layer => layer_bits(layer))

  layers = picture.layers.map(layer => sorted_layer(layer))
  Coded { frame: picture.frame, layers, caption: picture.caption }
}

fn sorted_layer(layer: Collage) -> Collage {
  claim result.frame == layer.frame and result.precision == layer.precision
  claim is_permutation(result.pieces, layer.pieces) and is_in_file_order(result.pieces)
  claim layer_bits(result) == layer_bits(layer)

  var sorted = copy layer.pieces
  sorted.sort_by_int(piece => place_in_file(piece.square))
  Collage.new(layer.frame, layer.precision, sorted)
}

// Interleaves the bits of y and x, which puts all of each quarter before any of the next.
fn place_in_file(square: Square) -> Int {
  var place = u32(0)
  for bit in 0..16 {
    place |= u32(((square.x >> bit) & 1) + 2 * ((square.y >> bit) & 1)) <<% (2 * bit)
  }

  place
}

fn write_piece(edit output: Output, frame: Frame, precision: Precision, piece: Piece) {
  proved require piece.suits(frame, precision)
  claim output.bit_count() == (old output).bit_count() + cost(frame, precision, piece)
  claim every body: List<u8> {
    if output.begins(body) {
      (old output).begins(body)
        and holds_piece(body, (old output).bit_count(), frame, precision, piece)
    }
  }

  spec start = output.bit_count()
  splits = splits_before(frame, piece.square)
  for done in 0..splits {
    invariant output.bit_count() == start + done
    invariant every body: List<u8> {
      if output.begins(body) { (old output).begins(body) and holds_ones(body, start, done) }
    }

    output.put(1, 1)
  }

  if piece.square.is_splittable() { output.put(0, 1) }
  write_mapping(edit output, frame, precision, piece)
}

fn write_mapping(edit output: Output, frame: Frame, precision: Precision, piece: Piece) {
  proved require piece.suits(frame, precision)
  claim output.bit_count() == (old output).bit_count() + mapping_bits(frame, precision, piece)
  claim every body: List<u8> {
    if output.begins(body) {
      (old output).begins(body)
        and holds_mapping(body, (old output).bit_count(), frame, precision, piece)
    }
  }

  output.put(piece.brightness, brightness_bits(piece.square.level, precision))
  sources = frame.sources(piece.square.level)
  if sources.count() > 0 { output.put(Int(piece.likeness is not none), 1) }
  if piece.likeness is some(likeness) {
    output.put(likeness.turn.code(), turn_bits)
    output.put((Int(likeness.contrast) + 15) / 2, contrast_bits)
    output.put(likeness.source, source_bits(sources))
  }
}

// Whatever is written reads back, with its caption and each layer's pieces, in the file's order.
pub proof fn reads_back(picture: Coded) {
  claim read(write(picture)) returns back
    and back.frame == picture.frame
    and back.caption == picture.caption
    and back.layers.size == picture.layers.size
    and every i, layer in picture.layers {
      back.layers[i].precision == layer.precision
        and is_permutation(back.layers[i].pieces, layer.pieces)
    }
}

pub fn read(file: [u8]) -> Coded {
  claim terminates
  claim every written: Coded {
    if is_file_of(file, written) and is_sorted(written) { succeeds and result == written }
  }

  version =
    Version.all.first_where(each => file.starts_with(each.signature)) else fail Problem.other_format
  end = file.size - checksum_size
  if end < signature_size or file.be32(end) != crc.crc32(0, file[..end]) { fail Problem.damaged }
  contents = file[signature_size..end]
  caption: Caption = if version.has_caption { read_caption(contents) } else { "" }
  read_body(contents[caption_cost(caption)..], version.is_color, caption) catch _ {
    fail Problem.damaged
  }
}

fn read_caption(contents: [u8]) -> Caption {
  claim if succeeds { caption_cost(result) <= contents.size }
  claim every written: Caption {
    if holds_caption(contents, written) { succeeds and result == written }
  }

  size = contents.first() else fail Problem.damaged
  if not (0 < size < contents.size) { fail Problem.damaged }
  captions.parse(contents[1..1 + Int(size)]) else fail Problem.damaged
}

fn read_body(body: [u8], is_color: Bool, caption: Caption) -> Coded {
  claim every written: Coded {
    if is_body_of(body, written)
        and is_sorted(written)
        and is_color == (written.layers.size == 3)
        and caption == written.caption {
      succeeds and result == written
    }
  }

  var input = Input.new(body)
  width = Side.of(input.next(side_bits)) else fail Problem.damaged
  height = Side.of(input.next(side_bits)) else fail Problem.damaged
  frame = Frame { width, height }
  var layers: List<Collage> = [read_layer(edit input, frame)]
  if is_color {
    layers.push(read_layer(edit input, frame))
    layers.push(read_layer(edit input, frame))
  }

  if not input.is_finished() { fail Problem.damaged }
  Coded { frame, layers, caption }
}

fn read_layer(edit input: Input, frame: Frame) -> Collage {
  claim input.stream == old input.stream
  claim if succeeds { result.frame == frame }
  claim every written: Collage {
    if written.frame == frame
        and is_in_file_order(written.pieces)
        and holds_layer(input.stream, old input.at, written) {
      succeeds and result == written and input.at == old input.at + layer_bits(written)
    }
  }

  precision = input.next(precision_bits) + 1
  read_pieces(edit input, frame, precision)
}

fn read_pieces(edit input: Input, frame: Frame, precision: Precision) -> Collage {
  claim input.stream == old input.stream
  claim if succeeds { result.frame == frame and result.precision == precision }
  claim every written: List<Piece>, end: Int {
    if is_written(old input, end, frame, precision, written) {
      succeeds and result.pieces == written and input.at == end
    }
  }

  spec start = input
  var pieces = List<Piece>(), unread: List<Square> = [frame.root()]

  while unread.last() is some(square) {
    invariant every each in unread { frame.has(each) }
    invariant every piece in pieces { piece.suits(frame, precision) }
    invariant every x in 0..frame.width, y in 0..frame.height {
      pieces.count(piece => covers(piece.square, x, y)) + unread.count(each => covers(each, x, y))
        == 1
    }

    invariant every written: List<Piece>, end: Int {
      if is_written(start, end, frame, precision, written) {
        pieces.is_prefix_of(written)
          and is_in_step(
            input.stream,
            input.at,
            end,
            frame,
            precision,
            unread,
            written[pieces.size..],
          )
      }
    }

    prove every written: List<Piece>, end: Int {
      if is_written(start, end, frame, precision, written) {
        goes_on(input.stream, input.at, end, frame, precision, unread, written[pieces.size..])
      }
    } by {
      stays_in_step(input.stream, input.at, end, frame, precision, unread, written[pieces.size..])
    }

    unread.pop()
    if square.is_splittable() and input.next(1) == 1 {
      unread.append(frame.quarters(square).reversed())
    } else {
      pieces.push(read_piece(edit input, frame, precision, square))
    }
  }

  prove every written: List<Piece>, end: Int {
    if is_written(start, end, frame, precision, written) { pieces == written and input.at == end }
  } by {
    ends_in_step(input.stream, input.at, end, frame, precision, written[pieces.size..])
  }

  Collage.new(frame, precision, pieces)
}

fn read_piece(edit input: Input, frame: Frame, precision: Precision, square: Square) -> Piece {
  require frame.has(square)
  claim if succeeds { result.square == square and result.suits(frame, precision) }
  claim input.stream == old input.stream
  claim if succeeds {
    input.at == old input.at + mapping_bits(frame, precision, result)
  }

  claim every piece: Piece {
    if piece.square == square
        and piece.suits(frame, precision)
        and holds_mapping(input.stream, old input.at, frame, precision, piece) {
      succeeds and result == piece
    }
  }

  brightness = u8(input.next(brightness_bits(square.level, precision)))
  sources = frame.sources(square.level)
  if sources.count() == 0 or input.next(1) == 0 {
    return Piece { square, brightness, likeness: none }
  }

  turn = Turn.of(input.next(turn_bits))
  contrast = i8(2 * input.next(contrast_bits) - 15)
  source = input.next(source_bits(sources))
  if source >= sources.count() { fail Problem.damaged }
  Piece { square, brightness, likeness: Likeness { source: u32(source), turn, contrast } }
}
