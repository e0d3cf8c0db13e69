// Turns a photograph into a file that fits a budget.
import ./fitting { Photo }
import ./fractal_file
import ./pgm { Picture }
import ./plan { Plan }
import ./search { Effort, Search }
import ./squares { Frame, Side }

// How many of the worst squares the search may work on at once.
const lookahead = 255

// A side of the picture is more than a file can record.
pub type TooLarge {}

pub fn encode(picture: Picture, budget: Size, effort: Effort) -> List<u8> {
  claim if succeeds { result.size <= budget }

  width = Side.of(picture.width) else fail TooLarge {}
  height = Side.of(picture.height) else fail TooLarge {}
  frame = Frame { width, height }
  var finder = Search.new(Photo.new(frame, picture), effort)
  fractal_file.write(spend_budget(edit finder, frame, budget).collage())
}

// Splits the worst square until that would go over the budget, or no split could mend anything.
fn spend_budget(edit finder: Search, frame: Frame, budget: Size) -> Plan {
  claim if succeeds { result.budget == budget }

  var chosen = Plan.new(frame, budget, finder.root())
  while chosen.worst() is some(worst) and worst.error > 0 {
    // The front of a heap is roughly its worst squares.
    likely_next = chosen.fits.unordered().first_items(lookahead)
    quarters = finder.quarters_of(worst.piece.square, likely_next)
    if not chosen.split_worst(quarters) { break }
  }

  chosen
}
