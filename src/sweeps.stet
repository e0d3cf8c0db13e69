// Finds the sources that src/shortlists.stet would, far sooner, but without deciding ties.
//
// A sweep takes the strongest tiers first, so that it can soon pass over faint ones. It keeps the
// best scores in vectors and not in a heap. And squares with the same windows are swept together,
// so that each stretch of the catalog is fetched once for all of them.
import masks
import ./catalogs { Catalog, Tier }
import ./overlays { Candidate }
import ./patterns { Pattern, key_count, lanes }
import ./probes { Bar, Probe }
import ./sorting { Span }
import ./squares { Level }

// The longest shortlist that a sweep can find.
pub const max_shortlist_size = 72

pub type ShortlistSize = Int where 1 <= it <= max_shortlist_size

// This many blocks fit easily in the fastest cache.
const stretch = 64

type BlockCount = Int where 0 <= it <= stretch

// How many of each lane's best scores are remembered. It's more than `max_shortlist_size / lanes`.
const top_rows = 6

// A sweep gives up if ties leave it more than this many blocks or sources in the running.
const most_contenders = 192

// The first `sure` of the candidates are on the shortlist. The others tie for its last places.
pub data Contenders { candidates: List<Candidate>, sure: Size }

// Patterns with the same family nearly always have the same windows, though at different turns.
pub simd fn family_of(wanted: Pattern) -> Int {
  var least = key_count
  for code in 0..8 { least = min(least, Probe.new(wanted, 2, code).key) }
  least
}

// One pattern's search so far. At least `shortlist_size` sources score `floor` or more, unless
// that's its starting value, and `blocks` has each block with such a source, beside its `scores`.
// `fresh` counts the blocks that have been added since the floor was raised. `bar` is for the tier
// that's being swept, and is none if there's no point in going on with it.
type Sweep {
  probes: [Probe; 8],
  shortlist_size: ShortlistSize,
  floor: F32 = least_score,
  bar: Bar? = none,
  tops: [[F32; lanes]; top_rows] = [[0.0; lanes]; top_rows],
  scores: List<[F32; lanes]> = [],
  blocks: List<Block> = [],
  fresh: Size = 0,
  has_given_up: Bool = false,
}

// A score of 0 or less doesn't count, and no other is nearly as low as this.
const least_score: F32 = 1e-20

data Block { number: u32, tier: u8, turn: u8 }

// The contenders for each pattern's shortlist, or none if there are too many ties.
pub fn sweep(
  catalog: Catalog,
  wanted: [Pattern],
  shortlist_size: ShortlistSize,
) -> List<Contenders?> {
  require catalog.level > 1

  var sweeps = wanted.map(pattern => Sweep.new(catalog.level, pattern, shortlist_size))
  var spans = List.filled(wanted.size, finished)
  for number, tier in catalog.tiers {
    for edit each in sweeps { each.set_bar(tier) }
    if sweeps.all(each => each.bar is none) { continue }
    for window in 0..16 {
      cover_together(edit sweeps, edit spans, tier, u8(number), window)
    }
  }

  var found = List<Contenders?>()
  for edit each in sweeps { each.finish(catalog) }
  for each in sweeps { found.push(each.contenders(catalog)) }
  found
}

// The probes are put in the order of their keys, so that a family's sweeps keep in step.
simd fn Sweep.new(level: Level, wanted: Pattern, shortlist_size: ShortlistSize) -> Sweep {
  require wanted.strength > 0.0

  var by_turn = [Probe.new(wanted, level, 0); 8], ranks = [u16(0); 8]
  for code in 0..8 {
    by_turn[code] = Probe.new(wanted, level, code)
    ranks[code] = by_turn[code].key * 8 + u16(code)
  }

  var made = Sweep { probes: by_turn, shortlist_size }
  for code in 0..8 {
    made.probes[ranks.count(rank => rank < ranks[code])] = by_turn[code]
  }

  made.scores.reserve(most_contenders + 2 * stretch)
  made.blocks.reserve(most_contenders + 2 * stretch)
  made
}

// Covers one window of each sweep in one tier, with all of them taking each stretch in turn.
// `spans` is for what each has left.
simd fn cover_together(
  edit sweeps: [Sweep],
  edit spans: [Span],
  tier: Tier,
  tier_number: u8,
  window: Int,
) {
  require spans.size == sweeps.size

  which = window / 2
  var next = done
  for i, edit span in spans {
    span = if sweeps[i].bar is none {
      finished
    } else {
      sweeps[i].probes[which].window(tier, window % 2 == 1)
    }

    if span.start < span.end { next = min(next, span.start) }
  }

  while next != done {
    end = (next / lanes + stretch) * lanes
    next = done
    var i = 0
    while i < spans.size {
      span = spans[i]
      part = Span { start: span.start, end: min(span.end, end) }
      count = if i + 1 < spans.size and spans[i + 1] == span { 2 } else { 1 }
      if part.start < part.end {
        if count == 2 {
          cover<2>(edit sweeps[i..i + 2], tier, tier_number, which, part)
        } else {
          cover<1>(edit sweeps[i..i + 1], tier, tier_number, which, part)
        }

        for k in i..i + count {
          spans[k] = if sweeps[k].bar is none {
            finished
          } else {
            Span { start: part.end, end: span.end }
          }
        }
      }

      for left in spans[i..i + count] {
        if left.start < left.end { next = min(next, left.start) }
      }

      i += count
    }
  }
}

const done = u32.max_value()
const finished = Span { start: 0, end: 0 }

// Covers up to `stretch` blocks for n sweeps, which share the work of loading them. Few blocks
// reach a bar, and nothing says which, so they're noted without a branch.
inline fn cover<n>(edit sweeps: [Sweep], tier: Tier, tier_number: u8, which: Int, span: Span) {
  require sweeps.size == n

  var probes = [sweeps[0].probes[which]; n], bars = [Bar { product: 1 }; n], reached = [u64(0); n]
  for i in 0..n {
    probes[i] = sweeps[i].probes[which]
    bars[i] = sweeps[i].bar else panic("a sweep with no bar has nothing left to cover")
  }

  (first, end) = (Int(span.start) / lanes, Int(span.end).ceil_div(lanes))
  (strips, strengths) = (tier.strips[4 * first..4 * end], tier.strengths[first..end])
  count: BlockCount = strips.size / 4
  for block in 0..count {
    strengths.prefetch(block)  // They're needed if it reaches a bar.
    for i in 0..n {
      reached[i] |= u64(probes[i].reaches<4>(strips, block, bars[i])) << block
    }
  }

  for i in 0..n {
    if reached[i] != 0 {
      sweeps[i].keep(tier, tier_number, probes[i], span, reached[i])
    }
  }
}

// Scores the blocks that reached the bar. The lowest bit of `reached` is for the span's first
// block.
inline fn Sweep.keep(
  edit self,
  tier: Tier,
  tier_number: u8,
  probe: Probe,
  span: Span,
  reached: u64,
) {
  first = Int(span.start) / lanes
  var tops = @tops, left = reached
  while left != 0 {
    block = first + masks.first_set_bit(left)
    left = masks.clear_first_set_bit(left)
    scores = probe.scores<4>(tier, block, span)
    @scores.push(scores)
    @blocks.push(Block { number: u32(block), tier: tier_number, turn: probe.turn })
    insert(edit tops, scores)
  }

  @tops = tops
  @fresh += reached.count_ones()
  if @fresh >= @shortlist_size {
    @raise_floor()
    if @blocks.size > most_contenders + stretch { @drop_beaten() }
    @set_bar(tier)
  }
}

inline fn Sweep.set_bar(edit self, tier: Tier) {
  @bar = if @has_given_up { none } else { @probes[0].bar<4>(tier, @floor) }
}

inline fn at_least(scores: [F32; lanes], floor: F32) -> u16 {
  masks.bitmask_x16(k => scores[k] >= floor)
}

// Each lane keeps its own best scores, with the highest in the first row.
inline fn insert(edit tops: [[F32; lanes]; top_rows], scores: [F32; lanes]) {
  var falling = scores
  for row in 0..top_rows {
    held = tops[row]
    for k in 0..lanes {
      tops[row][k] = if held[k] > falling[k] { held[k] } else { falling[k] }
    }

    for k in 0..lanes {
      falling[k] = if held[k] < falling[k] { held[k] } else { falling[k] }
    }
  }
}

// Tries each score in the row that a shortlist would reach if all lanes did equally well.
inline fn Sweep.raise_floor(edit self) {
  row = (@shortlist_size - 1) / lanes
  tried = @tops[row]
  var even = [i32(0); lanes], odd = [i32(0); lanes]
  for held in @tops[..row + 2] {
    for lane in 0..lanes by 2 {
      for k in 0..lanes { even[k] += i32(held[lane] >= tried[k]) }
      for k in 0..lanes { odd[k] += i32(held[lane + 1] >= tried[k]) }
    }
  }

  // No score in `tops` is negative, so their bits are in the same order as they are.
  var floor = @floor.bits()
  for k in 0..lanes {
    floor = max(floor, if even[k] + odd[k] >= i32(@shortlist_size) { tried[k].bits() } else { 0 })
  }

  (@floor, @fresh) = (F32.from_bits(floor), 0)
}

inline fn Sweep.drop_beaten(edit self) {
  var count = 0
  for i in 0..@scores.size {
    (scores, block) = (@scores[i], @blocks[i])
    (@scores[count], @blocks[count]) = (scores, block)
    count += Int(at_least(scores, @floor) != 0)
  }

  @scores.truncate(count)
  @blocks.truncate(count)
  if count > most_contenders { @has_given_up = true }
}

// The sources that are left will soon be looked up.
simd fn Sweep.finish(edit self, catalog: Catalog) {
  @raise_floor()
  @drop_beaten()
  for block in @blocks {
    catalog.tiers[block.tier].spots.prefetch(Int(block.number) * lanes)
  }
}

simd fn Sweep.contenders(self, catalog: Catalog) -> Contenders? {
  if @has_given_up { return none }

  // A place is a lane of one of `blocks`.
  var scores = [F32(0); most_contenders + lanes], places = [u16(0); most_contenders + lanes]
  var count = 0
  for i, row in @scores {
    var left = u64(at_least(row, @floor))
    while left != 0 {
      lane = masks.first_set_bit(left)
      left = masks.clear_first_set_bit(left)
      (scores[count], places[count]) = (row[lane], u16(i * lanes + lane))
      count += 1
    }

    if count > most_contenders { return none }
  }

  last = last_score(scores, count, @shortlist_size)
  var ranked = [u16(0); most_contenders + 1], size = 0
  for i in 0..count {
    ranked[size] = places[i]
    size += Int(scores[i] > last)
  }

  above_last = size
  for i in 0..count {
    ranked[size] = places[i]
    size += Int(scores[i] == last)
  }

  candidates = ranked[..size].map(place => {
    Block { number, tier, turn } = @blocks[place / lanes]
    Candidate { spot: catalog.tiers[tier].spots[Int(number) * lanes + place % lanes], turn }
  })

  Contenders { candidates, sure: if size <= @shortlist_size { size } else { above_last } }
}

// The score in a shortlist's last place, or 0 if the first `count` scores wouldn't fill it.
inline fn last_score(
  scores: [F32; most_contenders + lanes],
  count: Size,
  shortlist_size: ShortlistSize,
) -> F32 {
  var last = u32(0)
  for start in 0..count by lanes {
    var tried = [F32(0); lanes], places = [i32(0); lanes]
    tried.copy_from(scores[start..start + lanes])
    for score in scores[..count] {
      for k in 0..lanes { places[k] += i32(score >= tried[k]) }
    }

    for k in 0..lanes {
      last = max(last, if places[k] >= i32(shortlist_size) { tried[k].bits() } else { 0 })
    }
  }

  F32.from_bits(last)
}
