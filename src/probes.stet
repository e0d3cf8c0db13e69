// Scores a catalog's sources against one pattern at one turn. A score is about how much of the
// pattern a copy would account for, up to 1. It's negative if a flat square would do better.
//
// Functions here take `rows`, the catalog's `strips_per_block`, as a constant.
import ./catalogs { Tier, in_strip_order }
import ./collage { Turn, TurnCode, full_contrast, max_contrast, min_contrast }
import ./patterns {
  Cells, Key, Offset, Pattern, Strip, add_products, before_turning, key_count, key_of, lanes,
  pattern_length, without_bias,
}
import ./sorting { Span }
import ./squares { Level }

// Rounding can make a pattern longer by 2, so no product of two is more than this.
const most_product = 129 * 129

// The most that a mapping can scale its source by, and the least as a share of that.
const most_factor = F32(max_contrast) / F32(full_contrast)
const least_share = F32(min_contrast) / F32(max_contrast)

// `cells` are those that a source should have, in the order of the catalog's strips. `key` is the
// lower of their key and their negative's.
pub data Probe { cells: Cells, offset: Offset, most_contrast: F32, key: u16, turn: u8 }

pub inline fn Probe.new(wanted: Pattern, level: Level, code: TurnCode) -> Probe {
  turned = before_turning(wanted.cells, Turn.of(code))
  key = key_of(turned)
  cells = in_strip_order(turned, level)
  Probe {
    cells,
    offset: without_bias(cells),
    most_contrast: most_factor / wanted.strength,
    key: u16(min(key, key_count - 1 - key)),
    turn: u8(code),
  }
}

// A probe has two windows, for its pattern and for its negative. If they overlap, the second leaves
// out what's in the first.
pub inline fn Probe.window(self, tier: Tier, is_second: Bool) -> Span {
  first = tier.windows[@key]
  if not is_second { return first }
  second = tier.windows[key_count - 1 - @key]
  Span { start: max(second.start, first.end), end: second.end }
}

inline fn Probe.products<rows>(self, strips: [Strip], block: Int, start: i32) -> [i32; lanes] {
  var products = [start; lanes]
  for row in 0..rows {
    add_products(edit products, strips[block * rows + row], @cells, row)
  }

  products
}

// The scores of a block's sources, or 0 for those outside the window.
//
// A perfect copy would scale each source by the cosine between the patterns. But no mapping may
// raise contrast, so a faint source can't be scaled that far, and scores less. Nor can a mapping
// keep under 1/16 of the contrast, so a bold source overshoots. It scores less too.
pub inline fn Probe.scores<rows>(self, tier: Tier, block: Int, window: Span) -> [F32; lanes] {
  (products, strengths) = (@products<rows>(tier.strips, block, @offset), tier.strengths[block])
  (first, size) = (u32(block * lanes) -% window.start, window.end - window.start)
  var scores = [F32(0); lanes]
  for k in 0..lanes {
    cosine = F32(products[k] * i32(4 / rows)).abs() * (1.0 / (pattern_length * pattern_length))
    most = strengths[k] * @most_contrast
    least = most * least_share
    raised = if least > cosine { least } else { cosine }
    factor = if most < raised { most } else { raised }
    score = factor * (cosine + cosine - factor)
    scores[k] = if first +% u32(k) < size { score } else { 0.0 }
  }

  scores
}

// The least product that a source must have with a probe, by either sign, to score enough.
pub data Bar { product: i32 } where 1 <= product <= most_product

// The bar for scoring `floor` or more, or none if all of the tier is too faint or too bold to. It's
// a little low, to allow for rounding.
pub inline fn Probe.bar<rows>(self, tier: Tier, floor: F32) -> Bar? {
  // The nearer a factor is to the floor's square root, the lower the cosine that it needs.
  least = tier.least_strength * @most_contrast * least_share
  factor = min(max(floor.sqrt(), least), tier.most_strength * @most_contrast)
  cosine = (floor + factor * factor) / (factor + factor)
  product =
    (cosine * (pattern_length * pattern_length) - 2.0).to_int_clamped(4 / rows, most_product + 1)
  if product > most_product { none } else { Bar { product: i32(product / (4 / rows)) } }
}

// Whether any of a block's sources reaches the bar. The products are moved up so that those that
// fall short run from 0, and then one unsigned comparison tests both signs.
pub inline fn Probe.reaches<rows>(self, strips: [Strip], block: Int, bar: Bar) -> Bool {
  products = @products<rows>(strips, block, @offset + bar.product - 1)
  most_short = u32(2 * bar.product - 2)
  var reached = u32(0)
  for k in 0..lanes {
    reached |= if u32.wrap(products[k]) > most_short { u32(1) << k } else { 0 }
  }

  reached != 0
}
