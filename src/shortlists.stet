// The quick part of the search. A square's pattern is compared with the sources in sixteen windows,
// two for each turn, and those that score best go on a shortlist to be measured exactly.
//
// This is the search that decides ties. It takes the sources in the catalog's order, and that fixes
// which of equal scores stay on the shortlist, and where.
import ./catalogs { Catalog, Tier, max_tiers, strips_per_block }
import ./overlays { Candidate }
import ./patterns { Pattern, key_of, lanes }
import ./probes { Probe }
import ./sorting { Span }

data Scored { candidate: Candidate, score: F32 }

// The most promising candidates, up to `shortlist_size` of them.
pub fn shortlist(catalog: Catalog, wanted: Pattern, shortlist_size: Size) -> List<Candidate> {
  require shortlist_size > 0

  if wanted.strength == 0.0 { return [] }
  best = if strips_per_block(catalog.level) == 1 {
    best_in_order<1>(catalog, wanted, shortlist_size)
  } else {
    best_in_order<4>(catalog, wanted, shortlist_size)
  }

  best.unordered().map(each => each.candidate)
}

// A tier's next source that may be admitted. `order` is its place in the catalog's order.
data Cursor { index: Int = 0, score: F32 = 0.0, order: Int = at_end }

const at_end = Int.max_value()

simd fn best_in_order<rows>(
  catalog: Catalog,
  wanted: Pattern,
  shortlist_size: Size,
) -> Heap<Scored> {
  var best = Heap<Scored>(), floor = F32(0)
  for code in 0..8 {
    probe = Probe.new(wanted, catalog.level, code)
    for is_second in [false, true] {
      // The tiers are merged back into one order.
      var cursors = [Cursor {}; max_tiers]
      for i, tier in catalog.tiers {
        cursors[i] = next_above<rows>(tier, probe, probe.window(tier, is_second), floor)
      }

      while cursors[..catalog.tiers.size].find_min_by(each => each.order) is some(i)
          and cursors[i].order != at_end {
        (tier, Cursor { index, score, .. }) = (catalog.tiers[i], cursors[i])
        candidate = Candidate { spot: tier.spots[index], turn: probe.turn }
        floor = admit(edit best, Scored { candidate, score }, shortlist_size, floor)
        rest = Span { start: u32(index + 1), end: probe.window(tier, is_second).end }
        cursors[i] = next_above<rows>(tier, probe, rest, floor)
      }
    }
  }

  best
}

// The first source in the span that scores more than `floor`.
inline fn next_above<rows>(tier: Tier, probe: Probe, span: Span, floor: F32) -> Cursor {
  if span.start >= span.end { return Cursor {} }
  bar = probe.bar<rows>(tier, floor) else return Cursor {}
  end = Int(span.end).ceil_div(lanes)
  strips = tier.strips[..end * rows]
  for block in Int(span.start) / lanes..end {
    if not probe.reaches<rows>(strips, block, bar) { continue }
    scores = probe.scores<rows>(tier, block, span)
    var better = u32(0)
    for k in 0..lanes {
      better |= if scores[k] > floor { u32(1) << k } else { 0 }
    }

    if better == 0 { continue }

    index = block * lanes + better.trailing_zeros()
    spot = tier.spots[index]
    order = (key_of(tier.cells<rows>(index)) << 32) | (Int(spot.row) << 16) | Int(spot.column)
    return Cursor { index, score: scores[better.trailing_zeros()], order }
  }

  Cursor {}
}

// Adds a candidate if it beats `floor`, and returns the score that the next one has to beat.
inline fn admit(edit best: Heap<Scored>, next: Scored, shortlist_size: Size, floor: F32) -> F32 {
  if next.score <= floor { return floor }
  if best.size < shortlist_size {
    best.push(next, (a, b) => a.score < b.score)
  } else {
    best.replace_first(next, (a, b) => a.score < b.score)
  }

  if best.size == shortlist_size and best.peek() is some(weakest) { weakest.score } else { floor }
}
