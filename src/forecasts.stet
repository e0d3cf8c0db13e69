// Forecasts which squares a plan will split, so that their quarters can be found in large batches.
// A forecast changes when an answer is found, but never what it is.
import ./drafts { Fit }
import ./fractal_file { cost }
import ./plan { Plan, Worst }
import ./search { Search }
import ./squares { Square }

// A forecast only looks at errors down to this many times less than the worst. The quarters that
// haven't been found yet will mostly have less than that.
const error_ratio = 4

// The errors that it looks at are sorted into this many bins.
const bin_count = 512

// It has at least this many squares if it can, to keep the cores busy.
const least_size = 16

// What the last forecast saw. `cutoff` is the error at which it expected the budget to run out, or
// 0 if that was further than it looked.
pub type Forecaster { cutoff: Size = 0, bits: Size = 0, pieces: Size = 0, bits_per_piece: Int = 0 }

pub fn Forecaster.new() -> Forecaster { Forecaster {} }

// The worst square, and others that are likely to be split, whose quarters haven't been found. Each
// layer has a list of them, a finder, and in `picks` a fit for each of that finder's findings.
pub fn Forecaster.next(
  edit self,
  finders: [Search],
  picks: [List<Fit>],
  chosen: Plan,
  worst: Worst,
) -> List<List<Square>> {
  // Later pieces are smaller, and more often flat, so the latest are the best guide.
  if chosen.piece_count() >= @pieces + least_size or @pieces == 0 {
    @bits_per_piece = max((chosen.bits - @bits) / (chosen.piece_count() - @pieces), 1)
    (@bits, @pieces) = (chosen.bits, chosen.piece_count())
  }

  least = max(max(worst.fit.error / error_ratio, min(@cutoff, worst.fit.error) * 7 / 8), 1)
  var tally = Tally {
    finders,
    picks,
    chosen,
    least,
    shift: ((error_ratio - 1) * least / bin_count).bit_width(),
    unknown: List.filled(finders.size, List<(u16, Square)>()),
  }

  for layer, draft in chosen.layers {
    for fit in draft.fits.unordered()[Int(layer == worst.layer)..] {
      if fit.error >= least { tally.add(layer, fit, fit.error) }
    }
  }

  // A split adds three pieces, and some of those will be split in turn.
  var last_bin = bin_count, bits_left = chosen.bits_left(), size = 0
  while last_bin > 0 and (bits_left >= 0 or size < least_size) {
    last_bin -= 1
    bits_left -= tally.known_bits[last_bin]
      + tally.unknown_counts[last_bin] * @bits_per_piece * 7 / 2
    size += tally.unknown_counts[last_bin]
  }

  @cutoff = if bits_left < 0 { least + (last_bin << tally.shift) } else { 0 }
  var squares = List.filled(finders.size, List<Square>())
  squares[worst.layer].push(worst.fit.piece.square)
  for layer, unknown in tally.unknown {
    for (bin, square) in unknown {
      // A catalog is too costly to make on a guess.
      has_catalog = (layer == worst.layer and square.level == worst.fit.piece.square.level)
        or finders[layer].has_catalog(square.level - 1)
      if bin >= last_bin and has_catalog { squares[layer].push(square) }
    }
  }

  squares
}

// The splits that may come, in bins by their errors from `least` up. Those whose quarters have been
// found add a known number of bits, and the others are listed by layer.
type Tally {
  finders: [Search],
  picks: [List<Fit>],
  chosen: read Plan,
  least: Size,
  shift: Size,
  known_bits: [Int; bin_count] = [0; bin_count],
  unknown_counts: [Int; bin_count] = [0; bin_count],
  unknown: List<List<(u16, Square)>>,
}

// A split can't come before its parent's, so `error` is the least on the way down to it.
fn Tally.add(edit self, layer: Size, fit: Fit, error: Size) {
  square = fit.piece.square
  if not square.is_splittable() { return }
  bin = min((error - @least) >> @shift, bin_count - 1)
  (first, end) = @finders[layer].quarters_of(square) else {
    @unknown_counts[bin] += 1
    @unknown[layer].push((u16(bin), square))
    return
  }

  @known_bits[bin] -= cost(@chosen.frame, @chosen.precision, fit.piece)
  for at in first..end {
    quarter = @picks[layer][at]
    @known_bits[bin] += cost(@chosen.frame, @chosen.precision, quarter.piece)
    if quarter.error >= @least { @add(layer, quarter, min(quarter.error, error)) }
  }
}
