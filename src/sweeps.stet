// Finds the sources that src/shortlists.stet would, far sooner, but without deciding ties.
//
// A sweep takes the strongest tiers first, so that it can soon pass over faint ones. It keeps the
// best scores in vectors and not in a heap. And squares with the same windows are swept together,
// so that each stretch of the catalog is fetched once for all of them.
import masks
import ./catalogs { Catalog, Span, Tier }
import ./overlays { Candidate }
import ./patterns { Pattern, key_count, lanes }
import ./probes { Probe }

// The longest shortlist that a sweep can find.
pub const longest = 72

pub type Length = Int where 1 <= it <= longest

// This many blocks fit easily in the fastest cache.
const stretch = 64

// How many of each lane's best scores are remembered. It's more than `longest / lanes`.
const top_rows = 6

// A sweep gives up if ties leave it more than this many blocks or sources in the running.
const most_contenders = 192

const room = most_contenders + 2 * stretch

// The first `sure` of the candidates are on the shortlist. The others tie for its last places.
pub data Contenders { candidates: List<Candidate>, sure: Size }

// Patterns with the same family nearly always have the same windows, though at different turns.
pub simd fn family_of(wanted: Pattern) -> Int {
  var least = key_count
  for code in 0..8 { least = min(least, Probe.new(wanted, 2, code).key) }
  least
}

// One pattern's search so far. At least `length` sources score `floor` or more, unless that's its
// starting value, and each block that has such a source is among the first `count` of `scores` and
// `blocks`. `fresh` counts the blocks that have been added since the floor was raised.
type Sweep {
  probes: [Probe; 8],
  length: Length,
  floor: F32,
  tops: [[F32; lanes]; top_rows],
  scores: [[F32; lanes]; room],
  blocks: [Block; room],
  count: Size,
  fresh: Size,
  has_given_up: Bool,
}

data Block { number: u32, tier: u8, turn: u8 }

// The contenders for each pattern's shortlist, or none if there are too many ties.
pub simd fn sweep(catalog: Catalog, wanted: [Pattern], length: Length) -> List<Contenders?> {
  require catalog.level > 1

  var sweeps = List.filled(wanted.size, unstarted)
  var spans = List.filled(wanted.size, Span { start: 0, end: 0 })
  for i, pattern in wanted { sweeps[i].start(catalog, pattern, length) }
  for number, tier in catalog.tiers {
    for window in 0..16 {
      var block = Int.max_value()
      for i, edit span in spans {
        span = sweeps[i].probes[window / 2].window(tier, window % 2 == 1)
        if span.start < span.end { block = min(block, span.start / lanes) }
      }

      while block < Int.max_value() {
        end = block + stretch
        block = Int.max_value()
        for i, edit span in spans {
          if span.start >= span.end { continue }
          part = Span { start: span.start, end: u32(min(span.end, end * lanes)) }
          if part.start < part.end {
            span.start = if sweeps[i].cover(tier, u8(number), window / 2, part) {
              part.end
            } else {
              span.end
            }
          }

          if span.start < span.end { block = min(block, span.start / lanes) }
        }
      }
    }
  }

  var found = List<Contenders?>()
  for edit each in sweeps { found.push(each.contenders(catalog)) }
  found
}

const unstarted = Sweep {
  probes: [Probe { cells: [0; 16], offset: 0, most_contrast: 0.0, key: 0, turn: 0 }; 8],
  length: 1,
  floor: 0.0,
  tops: [[0.0; lanes]; top_rows],
  scores: [[0.0; lanes]; room],
  blocks: [Block { number: 0, tier: 0, turn: 0 }; room],
  count: 0,
  fresh: 0,
  has_given_up: false,
}

// The probes are put in the order of their keys, so that a family's sweeps keep in step.
inline fn Sweep.start(edit self, catalog: Catalog, wanted: Pattern, length: Length) {
  require wanted.strength > 0.0

  var probes = copy @probes, ranks = [u16(0); 8]
  for code in 0..8 {
    probes[code] = Probe.new(wanted, catalog.level, code)
    ranks[code] = probes[code].key *% 8 +% u16(code)
  }

  for code in 0..8 {
    var before = 0
    for other in 0..8 { before += Int(ranks[other] < ranks[code]) }
    @probes[before] = probes[code]
  }

  @length = length
  @floor = F32.from_bits(1 << 23)  // The least normal float, as a score of 0 doesn't count.
}

// Scores up to `stretch` blocks. Returns false if there's no point in going on with the tier.
inline fn Sweep.cover(edit self, tier: Tier, tier_number: u8, which: Int, span: Span) -> Bool {
  probe = @probes[which]
  bar = probe.bar<4>(tier, @floor) else return false
  if @has_given_up { return false }

  // Few blocks reach the bar, and nothing says which, so they're listed without a branch.
  first = Int(span.start) / lanes
  strips = tier.strips[4 * first..4 * Int(span.end).ceil_div(lanes)]
  var reached = u64(0)
  for block in reverse 0..strips.size / 4 {
    reached = reached +% reached +% u64(probe.reaches<4>(strips, block, bar))
  }

  if reached == 0 { return true }
  var tops = @tops, count = @count
  while reached != 0 {
    block = first + masks.first_set_bit(reached)
    reached = masks.clear_first_set_bit(reached)
    scores = probe.scores<4>(tier, block, span)
    @scores[count] = scores
    @blocks[count] = Block { number: u32(block), tier: tier_number, turn: probe.turn }
    count += Int(at_least(scores, @floor) != 0)
    insert(edit tops, scores)
  }

  @fresh += count - @count
  (@tops, @count) = (tops, count)
  if 2 * @fresh >= @length { @raise_floor() }
  if @count > room - stretch { @drop_beaten() }
  true
}

inline fn at_least(scores: [F32; lanes], floor: F32) -> u16 {
  masks.bitmask_x16(k => scores[k] >= floor)
}

// Each lane keeps its own best scores, with the highest in the first row.
inline fn insert(edit tops: [[F32; lanes]; top_rows], scores: [F32; lanes]) {
  var falling = scores
  for row in 0..top_rows {
    held = tops[row]
    for k in 0..lanes {
      tops[row][k] = if held[k] > falling[k] { held[k] } else { falling[k] }
    }

    for k in 0..lanes {
      falling[k] = if held[k] < falling[k] { held[k] } else { falling[k] }
    }
  }
}

// Tries each score in the row that a shortlist would reach if all lanes did equally well.
inline fn Sweep.raise_floor(edit self) {
  row = (@length - 1) / lanes
  tried = @tops[row]
  var even = [i32(0); lanes], odd = [i32(0); lanes]
  for held in @tops[..row + 2] {
    for lane in 0..lanes by 2 {
      for k in 0..lanes { even[k] +%= i32(held[lane] >= tried[k]) }
      for k in 0..lanes { odd[k] +%= i32(held[lane + 1] >= tried[k]) }
    }
  }

  // No score is negative, so their bits are in the same order as they are.
  var floor = @floor.bits()
  for k in 0..lanes {
    floor = max(floor, if even[k] +% odd[k] >= i32(@length) { tried[k].bits() } else { 0 })
  }

  (@floor, @fresh) = (F32.from_bits(floor), 0)
}

inline fn Sweep.drop_beaten(edit self) {
  var count = 0
  for i in 0..@count {
    scores = @scores[i]
    @scores[count] = scores
    @blocks[count] = @blocks[i]
    count += Int(at_least(scores, @floor) != 0)
  }

  @count = count
  if count > most_contenders { @has_given_up = true }
}

inline fn Sweep.contenders(edit self, catalog: Catalog) -> Contenders? {
  @raise_floor()
  @drop_beaten()
  if @has_given_up { return none }

  var scores = [F32(0); most_contenders + lanes], candidates = List<Candidate>()
  candidates.reserve(@count + lanes)
  for i, block in @blocks[..@count] {
    var left = u64(at_least(@scores[i], @floor))
    while left != 0 {
      lane = masks.first_set_bit(left)
      left = masks.clear_first_set_bit(left)
      scores[candidates.size] = @scores[i][lane]
      spot = catalog.tiers[block.tier].spots[Int(block.number) * lanes + lane]
      candidates.push(Candidate { spot, turn: block.turn })
    }

    if candidates.size > most_contenders { return none }
  }

  // The floor may be a little low, so the last place is found by counting.
  var last = u32(0)
  for start in 0..candidates.size by lanes {
    var tried = [F32(0); lanes], places = [i32(0); lanes]
    tried.copy_from(scores[start..start + lanes])
    for score in scores[..candidates.size] {
      for k in 0..lanes { places[k] +%= i32(score >= tried[k]) }
    }

    for k in 0..lanes {
      last = max(last, if places[k] >= i32(@length) { tried[k].bits() } else { 0 })
    }
  }

  var ranked = copy candidates, count = 0
  for i, candidate in candidates {
    ranked[count] = candidate
    count += Int(scores[i] > F32.from_bits(last))
  }

  ranked.truncate(count)
  for i, candidate in candidates {
    if scores[i] == F32.from_bits(last) { ranked.push(candidate) }
  }

  sure = if ranked.size <= @length { ranked.size } else { count }
  Contenders { candidates: ranked, sure }
}
