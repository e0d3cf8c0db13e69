// Hands over the result a batch of slices at a time, with a color picture's layers mixed.
part of decoder

// The result is handed over in batches of about this many pixels, but of at least `least_batch`
// slices, so that each core has one.
const batch_size = 1 << 20
const least_batch = 4

// Passes the pixels to `add`, in order, some rows at a time. A color pixel is its red, green and
// blue.
pub fn Decoded.hand_over<E>(self, is_smooth: Bool, add: fn([u8]) fails E) {
  claim never uses each_band

  seams = @layers.map(layer => if is_smooth { some(layer.seams()) } else { none })
  slices = @layers[0].painting.slices()
  batch = max(batch_size / @width / (slices[0].1 - slices[0].0), least_batch)
  var easels = List.filled(min(batch, slices.size), Easel {})
  for first in 0..slices.size by batch {
    easels.truncate(slices.size - first)
    easels.parallel_each((i, edit easel) => @paint_slice(slices[first + i], seams, edit easel))
    for easel in easels {
      add(if @is_color() { easel.mixed[..] } else { easel.brightness.pixels() })
    }
  }
}

// A slice in each layer, and the colors that they mix to. A gray picture only uses `brightness`.
type Easel {
  brightness: Canvas = Canvas {},
  blueness: Canvas = Canvas {},
  redness: Canvas = Canvas {},
  mixed: List<u8> = [],
}

fn Decoded.paint_slice(self, slice: (Extent, Extent), seams: [Seams?], edit easel: Easel) {
  proved require @layers[0].painting.has_slice(slice.0, slice.1), seams.size == @layers.size
  proved require every i, layer in @layers {
    if seams[i] is some(found) { found.suit(layer.painting) }
  }

  claim terminates

  @layers[0].paint_slice(slice, seams[0], edit easel.brightness)
  if not @is_color() { return }
  @layers[1].paint_slice(slice, seams[1], edit easel.blueness)
  @layers[2].paint_slice(slice, seams[2], edit easel.redness)
  size = 3 * easel.brightness.pixels().size
  easel.mixed.grow_to(size, 0)
  easel.mixed.truncate(size)
  colors.mix(
    easel.brightness.pixels(),
    easel.blueness.pixels(),
    easel.redness.pixels(),
    edit easel.mixed,
  )
}
