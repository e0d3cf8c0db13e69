// Turns a photograph into a file that fits a budget.
import ./captions { Caption }
import ./collage { Precision }
import ./colors { Layers }
import ./fractal_file
import ./photos { Photo }
import ./plan { Plan, ample_budget }
import ./search { Effort, Search }
import ./spending { Thrift, spend_budget }
import ./squares { Frame, Side, max_side }

// By trial, a bit is worth about this many times less than the worst square's error. The lower
// price has to come first, as the search skips what isn't worth the price that it's given.
const price_divisors = [240.0, 160.0]

// A side of the picture is more than a file can record.
pub type SideTooLong {}

pub fn encode(take layers: Layers, budget: Size, effort: Effort, caption: Caption) -> List<u8> {
  spec first = (old layers)[0]
  spec layer_count = (old layers).size
  claim if succeeds { result.size <= budget }
  claim if max(first.width, first.height) <= max_side
      and budget >= ample_budget(layer_count, caption) {
    succeeds
  }

  claim if succeeds {
    fractal_file.read(result) returns back
      and back.frame.width == first.width
      and back.frame.height == first.height
      and back.layers.size == layer_count
      and back.caption == caption
  }

  width = Side.of(layers[0].width) else fail SideTooLong {}
  height = Side.of(layers[0].height) else fail SideTooLong {}
  frame = Frame { width, height }
  var finders = List<Search>()
  for layer in take layers { finders.push(Search.new(Photo.new(frame, layer), effort)) }
  best = best_plan(edit finders, frame, budget, caption)
  _ = take finders
  coded = best.coded()
  proof fractal_file.reads_back(coded)  // So the file has the plan's size, layers and caption.
  fractal_file.write(coded)
}

// The right price is only known once the budget has been spent. So the first plan is made with
// none, and the others with prices from the worst error that it left.
fn best_plan(edit finders: [Search], frame: Frame, budget: Size, caption: Caption) -> Plan {
  claim if budget >= ample_budget(finders.size, caption) { succeeds }
  claim if succeeds {
    result.budget == budget
      and result.frame == frame
      and result.layers.size == finders.size
      and result.caption == caption
  }

  var best = spend_budget(edit finders, frame, budget, Thrift { price: 0.0, precision: 8 }, caption)
  left = best.worst()?.fit.error else 0
  if left == 0 { return best }
  for divisor in price_divisors {
    price = F64(left) / divisor
    thrift = Thrift { price, precision: precision_at(price) }
    other = spend_budget(edit finders, frame, budget, thrift, caption)
    if other.error() < best.error() { best = other }
  }

  best
}

// Steps of s gray levels cost a square of four pixels about s²/3 in error. One more bit would
// remove three quarters of that, so it's worth having until s²/4 is down to the price.
fn precision_at(price: F64) -> Precision {
  (255.0 / (4.0 * price).sqrt()).log2().ceil().to_int_clamped(1, 8)
}
