// Spends a budget by splitting the worst square again and again.
//
// That wants one square's quarters at a time, but the search is far quicker on thousands at once.
// So whenever it has to wait for some, those of the squares in a forecast are found too.
import parallel
import ./collage { Precision }
import ./drafts { Fit }
import ./forecasts { Forecaster }
import ./fractal_file { likeness_bits }
import ./plan { Plan, ample_budget }
import ./search { Finding, Search }
import ./squares { Frame }

// How freely a plan spends bits. One that's spent on a copy or on a finer brightness might mend
// more elsewhere, so `price` is how much error it has to remove.
pub data Thrift { price: F64, precision: Precision }

// The best match if it's worth its extra bits, and otherwise a flat square.
pub fn Thrift.pick(self, frame: Frame, finding: Finding) -> Fit {
  best = finding.target.fit(finding.best, @precision)
  flat = finding.target.fit(finding.target.flat(), @precision)
  extra_bits = likeness_bits(frame, best.piece.square.level)
  if F64(flat.error - best.error) > @price * F64(extra_bits) { best } else { flat }
}

// Splits the worst square until that would go over the budget, or no split could mend anything.
// The price can't be lower than one that `finder` has been used with.
pub fn spend_budget(edit finder: Search, budget: Size, thrift: Thrift) -> Plan {
  claim if budget >= ample_budget(1) { succeeds }
  claim if succeeds {
    result.budget == budget and result.frame == (old finder).photo.frame
  }

  claim finder.photo.frame == (old finder).photo.frame

  frame = finder.photo.frame
  var picks = parallel.map(finder.findings, finding => thrift.pick(frame, finding))
  var chosen = Plan.new(frame, thrift.precision, budget, picks[..1])
  var forecaster = Forecaster.new()
  while chosen.worst()?.fit is some(worst) and worst.error > 0 {
    if finder.quarters_of(worst.piece.square) is some((first, end)) {
      if not chosen.split_worst(picks[first..end]) { break }
    } else {
      finder.find_quarters(forecaster.next(finder, picks, chosen, worst), thrift.price)
      picks.append(parallel.map(finder.findings[picks.size..], each => thrift.pick(frame, each)))
    }
  }

  chosen
}
