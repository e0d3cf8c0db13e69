// The squares chosen so far for one layer, and the one step that changes them: splitting the worst.
import ./collage { Collage, Piece, Precision }
import ./fractal_file { cost, layer_bits, precision_bits }
import ./squares { Frame, covers }

// A piece, and how far it is from its layer of the photograph: the sum of its pixels' squared
// errors, in gray levels.
pub data Fit { piece: Piece, error: Size }

pub type Draft {
  pub readonly frame: Frame,
  pub readonly precision: Precision,
  pub readonly fits: Heap<Fit>,
}
  // Every pixel is in exactly one square.
  claim every x in 0..@frame.width, y in 0..@frame.height {
    times_covered(@fits.items(), x, y) == 1
  }
  claim every fit in @fits.items() { fit.piece.suits(@frame, @precision) }
  claim is_heap(@fits.items(), goes_before)
  // No step ever takes away any square but the worst.
  claim every method {
    every fit in (old self).fits.items() { @fits.items().has(fit) or (old self).worst() == fit }
  }

// How many of the squares cover a pixel.
spec fn times_covered(fits: [Fit], x: Int, y: Int) -> Int {
  fits.count(fit => covers(fit.piece.square, x, y))
}

// How many bits the layer would take in a file.
pub spec fn Draft.bits(self) -> Int {
  precision_bits + @fits.items().sum(fit => cost(@frame, @precision, fit.piece))
}

fn goes_before(a: Fit, b: Fit) -> Bool { urgency(a) > urgency(b) }

fn urgency(fit: Fit) -> Int {
  if fit.piece.square.is_splittable() { fit.error } else { -1 }
}

// Starts with one square, which covers the whole picture.
pub fn Draft.new(frame: Frame, precision: Precision, root: Fit) -> Draft {
  proved require root.piece.square == frame.root(), root.piece.suits(frame, precision)
  claim result.frame == frame and result.precision == precision
  claim result.bits() == precision_bits + cost(frame, precision, root.piece)

  var fits = Heap<Fit>()
  fits.push(root, goes_before)
  Draft { frame, precision, fits }
}

// The splittable square with the largest error.
pub fn Draft.worst(self) -> Fit? {
  claim (result is none) == every fit in @fits.items() { not fit.piece.square.is_splittable() }
  claim if result is some(worst) {
    worst == @fits.items()[0]
      and worst.piece.square.is_splittable()
      and every fit in @fits.items() {
        if fit.piece.square.is_splittable() { fit.error <= worst.error }
      }
  }

  // The heap puts splittable squares first, and among them the largest error.
  proof heap_root_is_minimum(@fits.items(), goes_before)
  first = try @fits.peek()
  if first.piece.square.is_splittable() { first } else { none }
}

// Replaces the worst square with its quarters.
pub fn Draft.split_worst(edit self, quarters: [Fit]) {
  proved require @worst() is some(worst)
    and quarters.map(fit => fit.piece.square) == @frame.quarters(worst.piece.square)
  proved require every fit in quarters { fit.piece.suits(@frame, @precision) }
  claim @frame == old @frame and @precision == old @precision
  claim if (old self).worst() is some(worst) {
    is_permutation(@fits.items() + [worst], old @fits.items() + quarters)
      and @bits() + cost(@frame, @precision, worst.piece)
        == (old self).bits() + quarters.sum(fit => cost(@frame, @precision, fit.piece))
  }

  spec worst = @worst() else never
  spec before = @fits.items()
  @fits.pop(goes_before)
  spec others = @fits.items()
  for done, fit in quarters {
    invariant is_heap(@fits.items(), goes_before)
    invariant is_permutation(@fits.items(), others + quarters[..done])

    @fits.push(fit, goes_before)
  }

  prove every x in 0..@frame.width, y in 0..@frame.height {
    times_covered(@fits.items(), x, y) == 1
  } by {
    prove times_covered(before, x, y) == 1
    prove times_covered(others, x, y) == 1 - Int(covers(worst.piece.square, x, y))
    prove times_covered(quarters, x, y)
      == quarters.map(fit => fit.piece.square).count(square => covers(square, x, y))
    prove times_covered(quarters, x, y) == Int(covers(worst.piece.square, x, y))
    prove times_covered(@fits.items(), x, y) == times_covered(others + quarters, x, y)
  }
}

pub fn Draft.error(self) -> Int { @fits.unordered().sum(fit => fit.error) }

pub fn Draft.collage(self) -> Collage {
  claim result.frame == @frame and result.precision == @precision
  claim result.pieces == @fits.items().map(fit => fit.piece)
  claim layer_bits(result) == @bits()

  Collage.new(@frame, @precision, @fits.unordered().map(fit => fit.piece))
}
