// The format, in the words that the writer's and the reader's claims share. A file's *body* is what
// lies after its signature and any caption, and before its checksum.
part of fractal_file

spec fn is_file_of(file: [u8], picture: Coded) -> Bool {
  (start, end) = (signature_size + caption_cost(picture.caption), file.size - checksum_size)
  start <= end
    and file.size <= 1 << 48
    and file.starts_with(version_for(picture).signature)
    and file.be32(end) == crc.crc32(0, file[..end])
    and (picture.caption.is_empty() or holds_caption(file[signature_size..end], picture.caption))
    and is_body_of(file[start..end], picture)
}

spec fn holds_caption(contents: [u8], caption: Caption) -> Bool {
  0 < caption.size < contents.size
    and contents[0] == caption.size
    and contents[1..1 + caption.size] == caption.bytes
}

spec fn is_body_of(body: [u8], picture: Coded) -> Bool {
  holds(body, 0, side_bits, picture.frame.width)
    and holds(body, side_bits, side_bits, picture.frame.height)
    and holds_layers(body, header_bits, picture.layers)
}

// Whether the rest of the body is these layers.
spec fn holds_layers(body: [u8], at: Int, layers: [Collage]) -> Bool {
  decreases layers.size

  if layers.size == 0 { return ends_at(body, at) }
  holds_layer(body, at, layers[0]) and holds_layers(body, at + layer_bits(layers[0]), layers[1..])
}

spec fn holds_layer(body: [u8], at: Int, layer: Collage) -> Bool {
  (start, end) = (at + precision_bits, at + layer_bits(layer))
  holds(body, at, precision_bits, layer.precision - 1)
    and holds_pieces(body, start, end, layer.frame, layer.precision, layer.pieces)
}

// Whether the bits from `at` up to `end` are these pieces.
spec fn holds_pieces(
  body: [u8],
  at: Int,
  end: Int,
  frame: Frame,
  precision: Precision,
  pieces: [Piece],
) -> Bool {
  decreases pieces.size

  if pieces.size == 0 { return at == end }
  next = at + cost(frame, precision, pieces[0])
  holds_piece(body, at, frame, precision, pieces[0])
    and holds_pieces(body, next, end, frame, precision, pieces[1..])
}

spec fn holds_piece(body: [u8], at: Int, frame: Frame, precision: Precision, piece: Piece) -> Bool {
  splits = splits_before(frame, piece.square)
  holds_ones(body, at, splits)
    and (not piece.square.is_splittable() or holds(body, at + splits, 1, 0))
    and holds_mapping(
      body,
      at + splits + Int(piece.square.is_splittable()),
      frame,
      precision,
      piece,
    )
}

spec fn holds_ones(body: [u8], at: Int, count: Int) -> Bool {
  every bit in at..at + count { holds(body, bit, 1, 1) }
}

spec fn holds_mapping(
  body: [u8],
  at: Int,
  frame: Frame,
  precision: Precision,
  piece: Piece,
) -> Bool {
  sources = frame.sources(piece.square.level)
  width = brightness_bits(piece.square.level, precision)
  if not holds(body, at, width, piece.brightness) { return false }
  if sources.count() == 0 { return piece.likeness is none }
  likeness = piece.likeness else return holds(body, at + width, 1, 0)
  start = at + width + 1
  holds(body, at + width, 1, 1)
    and holds(body, start, turn_bits, likeness.turn.code())
    and holds(body, start + turn_bits, contrast_bits, (Int(likeness.contrast) + 15) / 2)
    and holds(body, start + turn_bits + contrast_bits, source_bits(sources), likeness.source)
}

spec fn is_in_file_order(pieces: [Piece]) -> Bool {
  every j in 0..pieces.size {
    every i in 0..j {
      place_in_file(pieces[i].square) <= place_in_file(pieces[j].square)
    }
  }
}

spec fn is_sorted(picture: Coded) -> Bool {
  every layer in picture.layers { is_in_file_order(layer.pieces) }
}
