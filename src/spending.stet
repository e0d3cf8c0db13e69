// Spends a budget by splitting the worst square again and again.
//
// That wants one square's quarters at a time, but the search is far quicker on thousands at once.
// So whenever it has to wait for some, it forecasts which other squares will be split, and has
// their quarters found too. A forecast changes when an answer is found, but never what it is.
import parallel
import ./collage { Precision }
import ./fractal_file { cost, likeness_bits }
import ./plan { Fit, Plan }
import ./search { Finding, Search }
import ./squares { Frame, Square }

// A forecast only looks at errors down to this many times less than the worst. The quarters that
// haven't been found yet will mostly have less than that.
const forecast_depth = 4

// A forecast has at least this many squares if it can, to keep the cores busy.
const least_forecast = 16

// How freely a plan spends bits. One that's spent on a copy or on a finer brightness might mend
// more elsewhere, so `price` is how much error it has to remove.
pub data Thrift { price: F64, precision: Precision }

// The best match if it's worth its extra bits, and otherwise a flat square.
pub fn Thrift.pick(self, frame: Frame, finding: Finding) -> Fit {
  best = finding.target.fit(finding.best, @precision)
  flat = finding.target.fit(finding.target.flat(), @precision)
  extra_bits = likeness_bits(frame, best.piece.square.level)
  if F64(flat.error - best.error) > @price * F64(extra_bits) { best } else { flat }
}

// Splits the worst square until that would go over the budget, or no split could mend anything.
// The price can't be lower than one that `finder` has been used with.
pub fn spend_budget(edit finder: Search, budget: Size, thrift: Thrift) -> Plan {
  claim if succeeds { result.budget == budget }

  frame = finder.photo.frame
  var picks = parallel.map(finder.findings, finding => thrift.pick(frame, finding))
  var chosen = Plan.new(frame, thrift.precision, budget, picks[0])
  while chosen.worst() is some(worst) and worst.error > 0 {
    if quarters_of(finder, picks, worst.piece.square) is some(quarters) {
      if not chosen.split_worst(quarters) { break }
    } else {
      finder.find_quarters(forecast(finder, picks, chosen, worst), thrift.price)
      picks.append(parallel.map(finder.findings[picks.size..], each => thrift.pick(frame, each)))
    }
  }

  chosen
}

// `picks` has a fit for each of the findings.
fn quarters_of(finder: Search, picks: [Fit], square: Square) -> [Fit]? {
  first = try finder.first_quarter(square)
  (across, down) = finder.photo.frame.visible(square)
  picks[first..][..(1 + Int(2 * across > square.side())) * (1 + Int(2 * down > square.side()))]
}

// A split that may come. It can't come before its parent's, so `urgency` is the least error on the
// way down to it. `square` is only given if its quarters have yet to be found.
data Split { urgency: Int, bits: Int, square: Square? }

// The worst square, and others that are likely to be split, whose quarters haven't been found.
fn forecast(finder: Search, picks: [Fit], chosen: Plan, worst: Fit) -> List<Square> {
  least = max(worst.error / forecast_depth, 1)
  var splits = List<Split>()
  for fit in chosen.fits.unordered()[1..] {
    if fit.error >= least {
      add_splits(edit splits, finder, picks, chosen, fit, fit.error, least)
    }
  }

  splits.sort_by_int(split => -split.urgency)
  var squares: List<Square> = [worst.piece.square], bits_left = chosen.bits_left()
  for split in splits {
    bits_left -= split.bits
    if bits_left < 0 and squares.size >= least_forecast { break }
    square = split.square else continue

    // A catalog is too costly to make on a guess.
    if square.level == worst.piece.square.level or finder.has_catalog(square.level - 1) {
      squares.push(square)
    }
  }

  squares
}

fn add_splits(
  edit splits: List<Split>,
  finder: Search,
  picks: [Fit],
  chosen: Plan,
  fit: Fit,
  most: Int,
  least: Int,
) {
  (square, urgency) = (fit.piece.square, min(fit.error, most))
  if urgency < least or not square.is_splittable() { return }
  if quarters_of(finder, picks, square) is some(quarters) {
    bits = quarters.sum(each => cost(chosen.frame, chosen.precision, each.piece))
      - cost(chosen.frame, chosen.precision, fit.piece)
    splits.push(Split { urgency, bits, square: none })
    for quarter in quarters {
      add_splits(edit splits, finder, picks, chosen, quarter, urgency, least)
    }
  } else {
    // It adds three pieces, and some of them will be split in turn.
    splits.push(Split { urgency, bits: 4 * chosen.bits / chosen.fits.size, square })
  }
}
