// Forecasts which squares a plan will split, so that their quarters can be found in large batches.
// A forecast changes when an answer is found, but never what it is.
import ./drafts { Fit }
import ./fractal_file { cost }
import ./plan { Plan }
import ./search { Search }
import ./squares { Square }

// A forecast only looks at errors down to this many times less than the worst. The quarters that
// haven't been found yet will mostly have less than that.
const depth = 4

// The errors that it looks at are sorted into this many bins.
const bin_count = 512

// It has at least this many squares if it can, to keep the cores busy.
const least_size = 16

// What the last forecast saw. `cutoff` is the error at which it expected the budget to run out, or
// 0 if that was further than it looked.
pub type Forecaster { cutoff: Size = 0, bits: Size = 0, pieces: Size = 0, bits_per_piece: Int = 0 }

pub fn Forecaster.new() -> Forecaster { Forecaster {} }

// The worst square, and others that are likely to be split, whose quarters haven't been found.
// `picks` has a fit for each of the search's findings.
pub fn Forecaster.next(
  edit self,
  finder: Search,
  picks: [Fit],
  chosen: Plan,
  worst: Fit,
) -> List<Square> {
  // Later pieces are smaller, and more often flat, so the latest are the best guide.
  if chosen.piece_count() >= @pieces + least_size or @pieces == 0 {
    @bits_per_piece = max((chosen.bits - @bits) / (chosen.piece_count() - @pieces), 1)
    (@bits, @pieces) = (chosen.bits, chosen.piece_count())
  }

  least = max(max(worst.error / depth, min(@cutoff, worst.error) * 7 / 8), 1)
  var tally = Tally {
    finder,
    picks,
    chosen,
    least,
    shift: ((depth - 1) * least / bin_count).bit_width(),
  }

  for fit in chosen.layers[0].fits.unordered()[1..] {
    if fit.error >= least { tally.add(fit, fit.error) }
  }

  // A split adds three pieces, and some of those will be split in turn.
  var last_bin = bin_count, bits_left = chosen.bits_left(), size = 0
  while last_bin > 0 and (bits_left >= 0 or size < least_size) {
    last_bin -= 1
    bits_left -= tally.known_bits[last_bin]
      + tally.unknown_counts[last_bin] * @bits_per_piece * 7 / 2
    size += tally.unknown_counts[last_bin]
  }

  @cutoff = if bits_left < 0 { least + (last_bin << tally.shift) } else { 0 }
  var squares: List<Square> = [worst.piece.square]
  for (bin, square) in tally.unknown {
    // A catalog is too costly to make on a guess.
    has_catalog = square.level == worst.piece.square.level or finder.has_catalog(square.level - 1)
    if bin >= last_bin and has_catalog { squares.push(square) }
  }

  squares
}

// The splits that may come, in bins by their errors from `least` up. Those whose quarters have been
// found add a known number of bits.
type Tally {
  finder: read Search,
  picks: [Fit],
  chosen: read Plan,
  least: Size,
  shift: Size,
  known_bits: [Int; bin_count] = [0; bin_count],
  unknown_counts: [Int; bin_count] = [0; bin_count],
  unknown: List<(u16, Square)> = [],
}

// A split can't come before its parent's, so `error` is the least on the way down to it.
fn Tally.add(edit self, fit: Fit, error: Size) {
  square = fit.piece.square
  if not square.is_splittable() { return }
  bin = min((error - @least) >> @shift, bin_count - 1)
  (first, end) = @finder.quarters_of(square) else {
    @unknown_counts[bin] += 1
    @unknown.push((u16(bin), square))
    return
  }

  @known_bits[bin] -= cost(@chosen.frame, @chosen.precision, fit.piece)
  for at in first..end {
    quarter = @picks[at]
    @known_bits[bin] += cost(@chosen.frame, @chosen.precision, quarter.piece)
    if quarter.error >= @least { @add(quarter, min(quarter.error, error)) }
  }
}
