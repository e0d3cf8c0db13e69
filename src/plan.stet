// The squares chosen so far for all of a picture's layers, which share one budget with its caption.
import ./captions { Caption }
import ./collage { Coded, Precision }
import ./drafts { Draft, Fit }
import ./fractal_file { cost, file_size, layer_bits, precision_bits }
import ./squares { Frame }

pub type Plan {
  pub readonly frame: Frame,
  pub readonly precision: Precision,
  pub readonly budget: Size,
  pub readonly caption: Caption,
  pub readonly layers: List<Draft>,
  pub readonly bits: Size,
}
  claim @layers.size == 1 or @layers.size == 3
  claim every layer in @layers { layer.frame == @frame and layer.precision == @precision }
  claim @bits == @layers.sum(layer => layer.bits())
  claim file_size(@bits, @caption) <= @budget
  // No step ever takes away any square but the worst of all the layers.
  claim every method {
    @layers.size == (old self).layers.size and every layer, before in (old self).layers {
      every fit in before.fits.items() {
        @layers[layer].fits.items().has(fit) or (old self).worst() == Worst { layer, fit }
      }
    }
  }

// The next square to be split, and the number of its layer.
pub data Worst { layer: Size, fit: Fit }

// Not even one square for each layer fits in the budget, beside the caption.
pub data BudgetTooSmall { needed: Size }

// This many bytes can hold the caption, and one square for each layer of any picture.
pub spec fn ample_budget(layer_count: Int, caption: Caption) -> Int {
  bare = if layer_count == 1 { 13 } else { 16 }
  if caption.is_empty() { bare } else { bare + caption.size + 1 }
}

// Starts each layer with one square, which covers the whole picture.
pub fn Plan.new(
  frame: Frame,
  precision: Precision,
  budget: Size,
  roots: [Fit],
  caption: Caption,
) -> Plan {
  require roots.size == 1 or roots.size == 3
  require every root in roots {
    root.piece.square == frame.root() and root.piece.suits(frame, precision)
  }

  spec least =
    file_size(roots.sum(root => precision_bits + cost(frame, precision, root.piece)), caption)
  claim if budget < least {
    fails BudgetTooSmall(small) and small.needed == least
  } else {
    succeeds
  }

  claim if budget >= ample_budget(roots.size, caption) { succeeds }
  claim if succeeds {
    result.frame == frame
      and result.budget == budget
      and result.layers.size == roots.size
      and result.caption == caption
  }

  bits = roots.sum(root => precision_bits + cost(frame, precision, root.piece))
  needed = file_size(bits, caption)
  if needed > budget { fail BudgetTooSmall { needed } }
  layers = roots.map(root => Draft.new(frame, precision, root))
  Plan { frame, precision, budget, caption, layers, bits }
}

// The splittable square with the largest error in any layer. A tie goes to the earlier layer.
pub fn Plan.worst(self) -> Worst? {
  claim (result is none) == every layer in @layers { layer.worst() is none }
  claim if result is some(worst) {
    worst.layer < @layers.size
      and @layers[worst.layer].worst() == worst.fit
      and every layer in @layers {
        every fit in layer.fits.items() {
          if fit.piece.square.is_splittable() { fit.error <= worst.fit.error }
        }
      }
  }

  var worst: Worst? = none
  for layer, draft in @layers {
    fit = draft.worst() else continue
    if fit.error > (worst?.fit.error else -1) { worst = Worst { layer, fit } }
  }

  worst
}

// Replaces the worst square with its quarters. If the file would then be over its budget, it
// changes nothing and returns false.
pub fn Plan.split_worst(edit self, quarters: [Fit]) -> Bool {
  require @worst() is some(worst)
    and quarters.map(fit => fit.piece.square) == @frame.quarters(worst.fit.piece.square)
  require every fit in quarters { fit.piece.suits(@frame, @precision) }
  claim @frame == old @frame and @precision == old @precision and @budget == old @budget
  claim @layers.size == old @layers.size and @caption == old @caption
  claim if result and (old self).worst() is some(Worst { layer, fit }) {
    is_permutation(
      @layers[layer].fits.items() + [fit],
      (old self).layers[layer].fits.items() + quarters,
    ) and every i, other in @layers { i == layer or identical(other, (old self).layers[i]) }
  }

  claim if not result { identical(self, old self) }
  claim if (old self).worst() is some(worst) {
    added = quarters.sum(fit => cost(@frame, @precision, fit.piece))
      - cost(@frame, @precision, worst.fit.piece)
    result == (file_size(old @bits + added, @caption) <= @budget)
  }

  worst = @worst() else panic("it's required")
  bits = @bits
    - cost(@frame, @precision, worst.fit.piece)
    + quarters.sum(fit => cost(@frame, @precision, fit.piece))
  if file_size(bits, @caption) > @budget { return false }

  @layers[worst.layer].split_worst(quarters)
  @bits = bits
  true
}

// About how many more bits the pieces may take.
pub fn Plan.bits_left(self) -> Int { 8 * (@budget - file_size(@bits, @caption)) }

pub fn Plan.piece_count(self) -> Int { @layers.sum(layer => layer.fits.size) }

pub fn Plan.error(self) -> Int { @layers.sum(layer => layer.error()) }

pub fn Plan.coded(self) -> Coded {
  claim result.frame == @frame and result.layers == @layers.map(layer => layer.collage())
  claim result.caption == @caption
  claim file_size(result.layers.sum(layer => layer_bits(layer)), result.caption) <= @budget

  Coded { frame: @frame, layers: @layers.map(layer => layer.collage()), caption: @caption }
}
