// Turns a photograph into a file that fits a budget.
import ./collage { Precision }
import ./fractal_file { cost }
import ./pgm { Picture }
import ./photos { Photo }
import ./plan { Fit, Plan }
import ./search { Effort, Finding, Search }
import ./squares { Frame, Side }

// How many of the worst squares the search may work on at once.
const lookahead = 255

// By trial, a bit is worth about this many times less than the worst square's error.
const price_divisors = [240.0, 160.0]

// A side of the picture is more than a file can record.
pub type TooLarge {}

pub fn encode(take picture: Picture, budget: Size, effort: Effort) -> List<u8> {
  claim if succeeds { result.size <= budget }

  width = Side.of(picture.width) else fail TooLarge {}
  height = Side.of(picture.height) else fail TooLarge {}
  frame = Frame { width, height }
  var finder = Search.new(Photo.new(frame, picture), effort)
  fractal_file.write(best_plan(edit finder, frame, budget).collage())
}

// How freely a plan spends bits. One that's spent on a copy or on a finer brightness might mend
// more elsewhere, so `price` is how much error it has to remove.
data Thrift { price: F64, precision: Precision }

// The right price is only known once the budget has been spent. So the first plan is made with
// none, and the others with prices from the worst error that it left.
fn best_plan(edit finder: Search, frame: Frame, budget: Size) -> Plan {
  claim if succeeds { result.budget == budget }

  var best = spend_budget(edit finder, frame, budget, Thrift { price: 0.0, precision: 8 })
  left = best.worst()?.error else 0
  if left == 0 { return best }
  for divisor in price_divisors {
    price = F64(left) / divisor
    other =
      spend_budget(edit finder, frame, budget, Thrift { price, precision: precision_at(price) })
    if other.error() < best.error() { best = other }
  }

  best
}

// Steps of s gray levels cost a square of four pixels about s²/3 in error. One more bit would
// remove three quarters of that, so it's worth having until s²/4 is down to the price.
fn precision_at(price: F64) -> Precision {
  (255.0 / (4.0 * price).sqrt()).log2().ceil().to_int_clamped(1, 8)
}

// The best match if it's worth its extra bits, and otherwise a flat square.
fn Thrift.pick(self, frame: Frame, finding: Finding) -> Fit {
  best = finding.target.fit(finding.best, @precision)
  flat = finding.target.fit(finding.target.flat(), @precision)
  extra_bits = cost(frame, @precision, best.piece) - cost(frame, @precision, flat.piece)
  if F64(flat.error - best.error) > @price * F64(extra_bits) { best } else { flat }
}

// Splits the worst square until that would go over the budget, or no split could mend anything.
fn spend_budget(edit finder: Search, frame: Frame, budget: Size, thrift: Thrift) -> Plan {
  claim if succeeds { result.budget == budget }

  var chosen = Plan.new(frame, thrift.precision, budget, thrift.pick(frame, finder.root()))
  while chosen.worst() is some(worst) and worst.error > 0 {
    // The front of a heap is roughly its worst squares.
    likely_next = chosen.fits.unordered().first_items(lookahead)
    quarters = finder.quarters_of(worst.piece.square, likely_next)
    if not chosen.split_worst(quarters.map(finding => thrift.pick(frame, finding))) { break }
  }

  chosen
}
