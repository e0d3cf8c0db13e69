// Spends a budget by splitting the worst square again and again.
//
// That wants one square's quarters at a time, but the search is far quicker on thousands at once.
// So whenever it has to wait for some, those of the squares in a forecast are found too.
import parallel
import ./captions { Caption }
import ./collage { Precision }
import ./drafts { Fit }
import ./forecasts { Forecaster }
import ./fractal_file { likeness_bits }
import ./plan { Plan, ample_budget }
import ./search { Finding, Search }
import ./squares { Frame }

// How freely a plan spends bits. One that's spent on a copy or on a finer brightness might mend
// more elsewhere, so `price` is how much error it has to remove.
pub data Thrift { price: F64, precision: Precision }

// The best match if it's worth its extra bits, and otherwise a flat square.
pub fn Thrift.pick(self, frame: Frame, finding: Finding) -> Fit {
  best = finding.target.fit(finding.best, @precision)
  flat = finding.target.fit(finding.target.flat(), @precision)
  extra_bits = likeness_bits(frame, best.piece.square.level)
  if F64(flat.error - best.error) > @price * F64(extra_bits) { best } else { flat }
}

fn Thrift.pick_all(self, frame: Frame, findings: [Finding]) -> List<Fit> {
  parallel.map(findings, finding => @pick(frame, finding))
}

// Splits the worst square until that would go over the budget, or no split could mend anything.
// Each layer has a finder, and the price can't be lower than one that they've been used with.
pub fn spend_budget(
  edit finders: [Search],
  frame: Frame,
  budget: Size,
  thrift: Thrift,
  caption: Caption,
) -> Plan {
  require every finder in finders { finder.photo.frame == frame }
  claim if budget >= ample_budget(finders.size, caption) { succeeds }
  claim if succeeds {
    result.budget == budget
      and result.frame == frame
      and result.layers.size == finders.size
      and result.caption == caption
  }

  claim every finder in finders { finder.photo.frame == frame }

  var picks = finders.map(finder => thrift.pick_all(frame, finder.findings))
  var chosen = Plan.new(frame, thrift.precision, budget, picks.map(fits => fits[0]), caption)
  var forecaster = Forecaster.new()
  while chosen.worst() is some(worst) and worst.fit.error > 0 {
    if finders[worst.layer].quarters_of(worst.fit.piece.square) is some((first, end)) {
      // allow(slow-guard): it only checks the search's answers for these four quarters.
      if not chosen.split_worst(picks[worst.layer][first..end]) { break }
    } else {
      for layer, squares in take forecaster.next(finders, picks, chosen, worst) {
        finders[layer].find_quarters(squares, thrift.price)
        picks[layer].append(thrift.pick_all(frame, finders[layer].findings[picks[layer].size..]))
      }
    }
  }

  chosen
}
