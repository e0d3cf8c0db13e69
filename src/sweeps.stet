// Finds the sources that src/shortlists.stet would, far sooner, but without deciding ties.
//
// A sweep takes the strongest tiers first, so that it can soon pass over faint ones. It keeps the
// best scores in vectors and not in a heap. And squares with the same windows are swept together,
// so that each stretch of the catalog is fetched once for all of them.
import masks
import ./catalogs { Catalog, Tier }
import ./overlays { Candidate }
import ./patterns { Pattern, key_count, lanes }
import ./probes { Probe }
import ./sorting { Span }
import ./squares { Level }

// The longest shortlist that a sweep can find.
pub const longest = 72

pub type Length = Int where 1 <= it <= longest

// This many blocks fit easily in the fastest cache.
const stretch = 64

// How many of each lane's best scores are remembered. It's more than `longest / lanes`.
const top_rows = 6

// A sweep gives up if ties leave it more than this many blocks or sources in the running.
const most_contenders = 192

// The first `sure` of the candidates are on the shortlist. The others tie for its last places.
pub data Contenders { candidates: List<Candidate>, sure: Size }

// Patterns with the same family nearly always have the same windows, though at different turns.
pub simd fn family_of(wanted: Pattern) -> Int {
  var least = key_count
  for code in 0..8 { least = min(least, Probe.new(wanted, 2, code).key) }
  least
}

// One pattern's search so far. At least `length` sources score `floor` or more, unless that's its
// starting value, and `blocks` has each block with such a source, beside its `scores`. `fresh`
// counts the blocks that have been added since the floor was raised.
type Sweep {
  probes: [Probe; 8],
  length: Length,
  floor: F32 = least_score,
  tops: [[F32; lanes]; top_rows] = [[0.0; lanes]; top_rows],
  scores: List<[F32; lanes]> = [],
  blocks: List<Block> = [],
  fresh: Size = 0,
  has_given_up: Bool = false,
}

// A score of 0 doesn't count, and no other is nearly as low as this.
const least_score: F32 = 1e-20

data Block { number: u32, tier: u8, turn: u8 }

// The contenders for each pattern's shortlist, or none if there are too many ties.
pub fn sweep(catalog: Catalog, wanted: [Pattern], length: Length) -> List<Contenders?> {
  require catalog.level > 1

  var sweeps = wanted.map(pattern => Sweep.new(catalog.level, pattern, length))
  var spans = List.filled(wanted.size, Span { start: 0, end: 0 })
  for number, tier in catalog.tiers {
    for window in 0..16 {
      cover_together(edit sweeps, edit spans, tier, u8(number), window)
    }
  }

  var found = List<Contenders?>()
  for edit each in sweeps { each.finish(catalog) }
  for each in sweeps { found.push(each.contenders(catalog)) }
  found
}

// The probes are put in the order of their keys, so that a family's sweeps keep in step.
simd fn Sweep.new(level: Level, wanted: Pattern, length: Length) -> Sweep {
  require wanted.strength > 0.0

  var by_turn = [Probe.new(wanted, level, 0); 8], ranks = [u16(0); 8]
  for code in 0..8 {
    by_turn[code] = Probe.new(wanted, level, code)
    ranks[code] = by_turn[code].key *% 8 +% u16(code)
  }

  var made = Sweep { probes: by_turn, length }
  for code in 0..8 {
    made.probes[ranks.count(rank => rank < ranks[code])] = by_turn[code]
  }

  made.scores.reserve(most_contenders + 2 * stretch)
  made.blocks.reserve(most_contenders + 2 * stretch)
  made
}

// Covers one window of each sweep in one tier, with all of them taking each stretch in turn.
// `spans` is for what each has left.
simd fn cover_together(
  edit sweeps: [Sweep],
  edit spans: [Span],
  tier: Tier,
  tier_number: u8,
  window: Int,
) {
  require spans.size == sweeps.size

  done = u32.max_value()
  var next = done
  for i, edit span in spans {
    span = sweeps[i].probes[window / 2].window(tier, window % 2 == 1)
    if span.start < span.end { next = min(next, span.start) }
  }

  while next != done {
    end = (next / lanes + stretch) * lanes
    next = done
    for i, edit span in spans {
      part = Span { start: span.start, end: min(span.end, end) }
      if part.start < part.end {
        goes_on = sweeps[i].cover(tier, tier_number, window / 2, part)
        span.start = if goes_on { part.end } else { span.end }
      }

      if span.start < span.end { next = min(next, span.start) }
    }
  }
}

// Scores up to `stretch` blocks. Returns false if there's no point in going on with the tier.
inline fn Sweep.cover(edit self, tier: Tier, tier_number: u8, which: Int, span: Span) -> Bool {
  probe = @probes[which]
  bar = probe.bar<4>(tier, @floor) else return false
  if @has_given_up { return false }

  // Few blocks reach the bar, and nothing says which, so they're noted without a branch.
  first = Int(span.start) / lanes
  strips = tier.strips[4 * first..4 * Int(span.end).ceil_div(lanes)]
  var reached = u64(0)
  for four in 0..strips.size / 16 {
    part = strips.chunk(four, 16)
    for block in 0..4 {
      reached = reached +% reached +% u64(probe.reaches<4>(part, block, bar))
    }
  }

  for block in strips.size / 16 * 4..strips.size / 4 {
    reached = reached +% reached +% u64(probe.reaches<4>(strips, block, bar))
  }

  if reached == 0 { return true }
  var tops = @tops
  @fresh += reached.count_ones()
  while reached != 0 {
    block = first + strips.size / 4 - 1 - masks.first_set_bit(reached)
    reached = masks.clear_first_set_bit(reached)
    scores = probe.scores<4>(tier, block, span)
    @scores.push(scores)
    @blocks.push(Block { number: u32(block), tier: tier_number, turn: probe.turn })
    insert(edit tops, scores)
  }

  @tops = tops
  if @fresh >= @length { @raise_floor() }
  if @blocks.size > most_contenders + stretch { @drop_beaten() }
  true
}

inline fn at_least(scores: [F32; lanes], floor: F32) -> u16 {
  masks.bitmask_x16(k => scores[k] >= floor)
}

// Each lane keeps its own best scores, with the highest in the first row.
inline fn insert(edit tops: [[F32; lanes]; top_rows], scores: [F32; lanes]) {
  var falling = scores
  for row in 0..top_rows {
    held = tops[row]
    for k in 0..lanes {
      tops[row][k] = if held[k] > falling[k] { held[k] } else { falling[k] }
    }

    for k in 0..lanes {
      falling[k] = if held[k] < falling[k] { held[k] } else { falling[k] }
    }
  }
}

// Tries each score in the row that a shortlist would reach if all lanes did equally well.
inline fn Sweep.raise_floor(edit self) {
  row = (@length - 1) / lanes
  tried = @tops[row]
  var even = [i32(0); lanes], odd = [i32(0); lanes]
  for held in @tops[..row + 2] {
    for lane in 0..lanes by 2 {
      for k in 0..lanes { even[k] +%= i32(held[lane] >= tried[k]) }
      for k in 0..lanes { odd[k] +%= i32(held[lane + 1] >= tried[k]) }
    }
  }

  // No score is negative, so their bits are in the same order as they are.
  var floor = @floor.bits()
  for k in 0..lanes {
    floor = max(floor, if even[k] +% odd[k] >= i32(@length) { tried[k].bits() } else { 0 })
  }

  (@floor, @fresh) = (F32.from_bits(floor), 0)
}

inline fn Sweep.drop_beaten(edit self) {
  var count = 0
  for i in 0..@scores.size {
    (scores, block) = (@scores[i], @blocks[i])
    (@scores[count], @blocks[count]) = (scores, block)
    count += Int(at_least(scores, @floor) != 0)
  }

  @scores.truncate(count)
  @blocks.truncate(count)
  if count > most_contenders { @has_given_up = true }
}

// The sources that are left will soon be looked up.
simd fn Sweep.finish(edit self, catalog: Catalog) {
  @raise_floor()
  @drop_beaten()
  for block in @blocks {
    catalog.tiers[block.tier].spots.prefetch(Int(block.number) * lanes)
  }
}

simd fn Sweep.contenders(self, catalog: Catalog) -> Contenders? {
  if @has_given_up { return none }

  // A place is a lane of one of `blocks`.
  var scores = [F32(0); most_contenders + lanes], places = [u16(0); most_contenders + lanes]
  var count = 0
  for i, row in @scores {
    var left = u64(at_least(row, @floor))
    while left != 0 {
      lane = masks.first_set_bit(left)
      left = masks.clear_first_set_bit(left)
      (scores[count], places[count]) = (row[lane], u16(i * lanes + lane))
      count += 1
    }

    if count > most_contenders { return none }
  }

  last = last_score(scores, count, @length)
  var ranked = [u16(0); most_contenders + 1], size = 0
  for i in 0..count {
    ranked[size] = places[i]
    size += Int(scores[i] > last)
  }

  above_last = size
  for i in 0..count {
    ranked[size] = places[i]
    size += Int(scores[i] == last)
  }

  candidates = ranked[..size].map(place => {
    Block { number, tier, turn } = @blocks[place / lanes]
    Candidate { spot: catalog.tiers[tier].spots[Int(number) * lanes + place % lanes], turn }
  })

  Contenders { candidates, sure: if size <= @length { size } else { above_last } }
}

// The score in a shortlist's last place, or 0 if the first `count` scores wouldn't fill it.
inline fn last_score(scores: [F32; most_contenders + lanes], count: Size, length: Length) -> F32 {
  var last = u32(0)
  for start in 0..count by lanes {
    var tried = [F32(0); lanes], places = [i32(0); lanes]
    tried.copy_from(scores[start..start + lanes])
    for score in scores[..count] {
      for k in 0..lanes { places[k] +%= i32(score >= tried[k]) }
    }

    for k in 0..lanes {
      last = max(last, if places[k] >= i32(length) { tried[k].bits() } else { 0 })
    }
  }

  F32.from_bits(last)
}
