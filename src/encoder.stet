// Turns a photograph into a file that fits a budget.
import ./fitting { Photo }
import ./fractal_file { cost }
import ./pgm { Picture }
import ./plan { Fit, Plan }
import ./search { Choice, Effort, Search }
import ./squares { Frame, Side }

// How many of the worst squares the search may work on at once.
const lookahead = 255

// By trial, a bit is worth about this many times less than the worst square's error.
const price_divisors = [240.0, 120.0]

// A side of the picture is more than a file can record.
pub type TooLarge {}

pub fn encode(picture: Picture, budget: Size, effort: Effort) -> List<u8> {
  claim if succeeds { result.size <= budget }

  width = Side.of(picture.width) else fail TooLarge {}
  height = Side.of(picture.height) else fail TooLarge {}
  frame = Frame { width, height }
  var finder = Search.new(Photo.new(frame, picture), effort)
  fractal_file.write(best_plan(edit finder, frame, budget).collage())
}

// A copy takes several times the bits of a flat square, and they might mend more elsewhere. So each
// bit has a price in error. The right price is only known once the budget has been spent, so the
// first plan is made with none, and the others with prices from the worst error that it left.
fn best_plan(edit finder: Search, frame: Frame, budget: Size) -> Plan {
  claim if succeeds { result.budget == budget }

  var best = spend_budget(edit finder, frame, budget, 0.0)
  left = best.worst()?.error else 0
  if left == 0 { return best }
  for divisor in price_divisors {
    other = spend_budget(edit finder, frame, budget, F64(left) / divisor)
    if other.error() < best.error() { best = other }
  }

  best
}

// The best fit if it's worth its extra bits, and otherwise the flat one.
fn pick(frame: Frame, choice: Choice, price: F64) -> Fit {
  extra_bits = cost(frame, choice.best.piece) - cost(frame, choice.flat.piece)
  saving = choice.flat.error - choice.best.error
  if F64(saving) > price * F64(extra_bits) { choice.best } else { choice.flat }
}

// Splits the worst square until that would go over the budget, or no split could mend anything.
fn spend_budget(edit finder: Search, frame: Frame, budget: Size, price: F64) -> Plan {
  claim if succeeds { result.budget == budget }

  var chosen = Plan.new(frame, budget, pick(frame, finder.root(), price))
  while chosen.worst() is some(worst) and worst.error > 0 {
    // The front of a heap is roughly its worst squares.
    likely_next = chosen.fits.unordered().first_items(lookahead)
    quarters = finder.quarters_of(worst.piece.square, likely_next)
    if not chosen.split_worst(quarters.map(choice => pick(frame, choice, price))) { break }
  }

  chosen
}
