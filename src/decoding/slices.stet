// Finishes one slice of a settled layer, by painting its last round and softening any seams.
part of decoder

// A slice's pixels, with a margin at each end, and room for them as they were before softening.
type Canvas { grays: List<u8> = List.filled(2 * margin, 0), before: List<u8> = [] }
  claim @grays.size >= 2 * margin

fn Canvas.pixels(self) -> [u8] { @grays[margin..@grays.size - margin] }

fn Layer.paint_slice(self, slice: (Extent, Extent), seams: Seams?, edit canvas: Canvas) {
  proved require @painting.has_slice(slice.0, slice.1)
  proved require if seams is some(found) { found.suit(@painting) }
  claim canvas.grays.size == (slice.1 - slice.0) * @painting.width + 2 * margin
  claim terminates

  rows = Rows { top: slice.0, bottom: slice.1, stride: @painting.width }
  size = (rows.bottom - rows.top) * rows.stride + 2 * margin
  canvas.grays.grow_to(size, 0)
  canvas.grays.truncate(size)
  @paint_rows(rows, edit canvas.grays[margin..])
  if seams is some(found) {
    canvas.before.clear()
    canvas.before.extend(canvas.grays)
    soften(@painting, found, rows, canvas.before, edit canvas.grays)
  }
}

fn Layer.seams(self) -> Seams {
  claim result.suit(@painting)
  claim terminates

  Seams { rows: parallel.filled_by(2 * (@painting.bands.size - 1), i => @seam_row(i)) }
}

fn Layer.seam_row(self, number: Size) -> List<u8> {
  proved require number < 2 * (@painting.bands.size - 1)
  claim result.size == @painting.width + 2 * margin

  proof mul_monotonic(number / 2 + 1, @painting.bands.size - 1, @painting.band_rows)
  top = (number / 2 + 1) * @painting.band_rows - 1 + number % 2
  rows = Rows { top, bottom: top + 1, stride: @painting.width }
  var grays = List.filled(@painting.width + 2 * margin, u8(0))
  @paint_rows(rows, edit grays[margin..])
  grays
}
