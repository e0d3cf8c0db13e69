// The squares chosen so far, and the one step that changes them: splitting the worst.
import ./collage { Coded, Collage, Piece, Precision }
import ./fractal_file { cost, file_size, layer_bits, precision_bits }
import ./squares { Frame, Square, covers }

// A piece, and how far it is from the photograph: the sum of its pixels' squared errors, in gray
// levels.
pub data Fit { piece: Piece, error: Size }

pub type Plan {
  pub readonly frame: Frame,
  pub readonly precision: Precision,
  pub readonly budget: Size,
  pub readonly fits: Heap<Fit>,
  pub readonly bits: Size,
}
  // Every pixel is in exactly one square.
  claim every x in 0..@frame.width, y in 0..@frame.height {
    times_covered(@fits.items(), x, y) == 1
  }
  claim every fit in @fits.items() { fit.piece.suits(@frame, @precision) }
  claim @bits == precision_bits + @fits.items().sum(fit => cost(@frame, @precision, fit.piece))
  claim file_size(@bits) <= @budget
  claim is_heap(@fits.items(), goes_before)
  // No step ever takes away any square but the worst.
  claim every method {
    every fit in (old self).fits.items() { @fits.items().has(fit) or (old self).worst() == fit }
  }

// How many of the squares cover a pixel.
spec fn times_covered(fits: [Fit], x: Int, y: Int) -> Int {
  fits.count(fit => covers(fit.piece.square, x, y))
}

// Not even one square fits in the budget.
pub data BudgetTooSmall { needed: Size }

// This many bytes can hold one square of any picture.
pub const ample_budget = 13

fn goes_before(a: Fit, b: Fit) -> Bool { urgency(a) > urgency(b) }

fn urgency(fit: Fit) -> Int {
  if fit.piece.square.is_splittable() { fit.error } else { -1 }
}

// Starts with one square, which covers the whole picture.
pub fn Plan.new(frame: Frame, precision: Precision, budget: Size, root: Fit) -> Plan {
  require root.piece.square == frame.root(), root.piece.suits(frame, precision)
  claim fails == (file_size(precision_bits + cost(frame, precision, root.piece)) > budget)
  claim if budget >= ample_budget { succeeds }
  claim if succeeds { result.frame == frame and result.budget == budget }

  bits = precision_bits + cost(frame, precision, root.piece)
  if file_size(bits) > budget { fail BudgetTooSmall { needed: file_size(bits) } }
  var fits = Heap<Fit>()
  fits.push(root, goes_before)
  Plan { frame, precision, budget, fits, bits }
}

// The splittable square with the largest error.
pub fn Plan.worst(self) -> Fit? {
  claim (result is none) == every fit in @fits.items() { not fit.piece.square.is_splittable() }
  claim if result is some(worst) {
    worst == @fits.items()[0]
      and worst.piece.square.is_splittable()
      and every fit in @fits.items() {
        if fit.piece.square.is_splittable() { fit.error <= worst.error }
      }
  }

  // The heap puts splittable squares first, and among them the largest error.
  proof heap_root_is_minimum(@fits.items(), goes_before)
  first = try @fits.peek()
  if first.piece.square.is_splittable() { first } else { none }
}

// Replaces the worst square with its quarters. If the file would then be over its budget, it
// changes nothing and returns false.
pub fn Plan.split_worst(edit self, quarters: [Fit]) -> Bool {
  require @worst() is some(worst)
    and quarters.map(fit => fit.piece.square) == @frame.quarters(worst.piece.square)
  require every fit in quarters { fit.piece.suits(@frame, @precision) }
  claim @frame == old @frame and @precision == old @precision and @budget == old @budget
  claim if result and (old self).worst() is some(worst) {
    is_permutation(@fits.items() + [worst], old @fits.items() + quarters)
  }

  claim if not result { identical(self, old self) }
  claim if (old self).worst() is some(worst) {
    added = quarters.sum(fit => cost(@frame, @precision, fit.piece))
      - cost(@frame, @precision, worst.piece)
    result == (file_size(old @bits + added) <= @budget)
  }

  worst = @worst() else panic("it's required")
  bits = @bits
    - cost(@frame, @precision, worst.piece)
    + quarters.sum(fit => cost(@frame, @precision, fit.piece))
  if file_size(bits) > @budget { return false }

  spec before = @fits.items()
  @fits.pop(goes_before)
  spec others = @fits.items()
  for done, fit in quarters {
    invariant is_heap(@fits.items(), goes_before)
    invariant is_permutation(@fits.items(), others + quarters[..done])

    @fits.push(fit, goes_before)
  }

  @bits = bits
  prove every x in 0..@frame.width, y in 0..@frame.height {
    times_covered(@fits.items(), x, y) == 1
  } by {
    prove times_covered(before, x, y) == 1
    prove times_covered(others, x, y) == 1 - Int(covers(worst.piece.square, x, y))
    prove times_covered(quarters, x, y)
      == quarters.map(fit => fit.piece.square).count(square => covers(square, x, y))
    prove times_covered(quarters, x, y) == Int(covers(worst.piece.square, x, y))
    prove times_covered(@fits.items(), x, y) == times_covered(others + quarters, x, y)
  }

  true
}

// About how many more bits the pieces may take.
pub fn Plan.bits_left(self) -> Int { 8 * (@budget - file_size(@bits)) }

pub fn Plan.error(self) -> Int { @fits.unordered().sum(fit => fit.error) }

pub fn Plan.coded(self) -> Coded {
  claim result.frame == @frame and result.layers[0].precision == @precision
  claim result.layers[0].pieces == @fits.items().map(fit => fit.piece)
  claim file_size(result.layers.sum(layer => layer_bits(layer))) <= @budget

  layer = Collage.new(@frame, @precision, @fits.unordered().map(fit => fit.piece))
  Coded { frame: @frame, layers: [layer] }
}
