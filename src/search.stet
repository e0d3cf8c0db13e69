// Finds the best mapping for each square that the encoder asks about, on all cores.
import parallel
import ./catalogs { Catalog }
import ./fitting { Match, Target }
import ./fractal_file { likeness_bits }
import ./patterns { Pattern, pattern_of }
import ./photos { Photo }
import ./shortlists { shortlist }
import ./squares { Level, Square }
import ./sweeps { Contenders, ShortlistSize, family_of, sweep }

// Each step of effort doubles the number of sources that a square is compared with.
pub type Effort = Int where 1 <= it <= 9

// How many squares are swept together, unless they're large enough to be a job each.
const group_size = 24
const largest_grouped_level = 5

// A square, and the best match that was found for it.
pub data Finding { target: Target, best: Match }

// `findings` starts with the root's, and has each square's quarters together.
pub type Search {
  pub readonly photo: Photo,
  effort: Effort,
  levels: List<LevelState>,
  pub readonly findings: List<Finding>,
}

// What's kept for one level. Nothing is made until it's needed. For each square in reading
// order, `first_quarters` has where its quarters are in `findings`, or 0 if they aren't. `found`
// counts the level's squares that have findings.
type LevelState { catalog: Catalog? = none, first_quarters: List<u32> = [], found: Size = 0 }

pub fn Search.new(take photo: Photo, effort: Effort) -> Search {
  root = photo.frame.root()
  var search = Search {
    photo,
    effort,
    levels: List.filled(root.level + 1, LevelState {}),
    findings: [],
  }

  search.find([root], 0.0)
  search
}

// Where a square's quarters begin and end in `findings`, if they've been found.
pub fn Search.quarters_of(self, square: Square) -> (Int, Int)? {
  first = try @levels[square.level].first_quarters.get(@number_of(square))
  if first == 0 { none } else { (Int(first), first + @photo.frame.quarter_count(square)) }
}

fn Search.number_of(self, square: Square) -> Int {
  (Int(square.y) >> square.level) * (((@photo.frame.width - 1) >> square.level) + 1)
    + (Int(square.x) >> square.level)
}

fn Search.square_count(self, level: Level) -> Size {
  @photo.frame.width.ceil_div(1 << level) * @photo.frame.height.ceil_div(1 << level)
}

pub fn Search.has_catalog(self, level: Level) -> Bool { @levels[level].catalog is not none }

// Finds the quarters of each square. What's found for one never depends on the others.
//
// A quarter is left flat without a search if no copy could be worth its bits at this price. So a
// finding only holds for that price and higher ones.
pub fn Search.find_quarters(edit self, take parents: List<Square>, price: F64) {
  // Neighbors share rows of the photograph, so they're best read together.
  parents.sort_by_int(parent => @number_of(parent) * 32 + parent.level)
  var squares = List<Square>()
  for parent in parents {
    if @levels[parent.level].first_quarters.is_empty() {
      @levels[parent.level].first_quarters = List.filled(@square_count(parent.level), 0)
    }

    number = @number_of(parent)
    @levels[parent.level].first_quarters[number] = u32(@findings.size + squares.size)
    @levels[parent.level - 1].found += @photo.frame.quarter_count(parent)
    squares.append(@photo.frame.quarters(parent))
  }

  @find(squares, price)
  for level in 1..@levels.size {
    if @levels[level].found == @square_count(level) { @levels[level].catalog = none }
  }
}

// A square that needs a search. `at` is its place in `findings`.
data Query { at: u32, level: u8, family: u16, pattern: Pattern }

fn Search.find(edit self, squares: [Square], price: F64) {
  first = @findings.size
  var queries = List<Query>()
  prepared = parallel.filled_by(squares.size, i => {
    target = Target.new(@photo, squares[i])
    (target, @query(target, first + i, price))
  })

  for (target, query) in take prepared {
    @findings.push(Finding { target, best: target.flat() })
    if query is some(needed) { queries.push(needed) }
  }

  for query in queries { @make_catalog(query.level) }

  // The longest jobs go first.
  queries.sort_by_int(query => Int(query.family) - (Int(query.level) << 16))
  var groups = List<[Query]>()
  for same_level in queries.chunks_by(query => query.level) {
    size = if same_level[0].level <= largest_grouped_level { group_size } else { 1 }
    for group in same_level.chunks(size) { groups.push(group) }
  }

  for i, matches in parallel.map(groups, group => @best_matches(group)) {
    for k, query in groups[i] { @findings[query.at].best = matches[k] }
  }
}

fn Search.query(self, target: Target, at: Int, price: F64) -> Query? {
  level = target.square.level
  if target.most_gain() <= price * F64(likeness_bits(@photo.frame, level)) { return none }
  pattern = pattern_of(@photo, target.square)
  if pattern.strength == 0.0 { return none }
  Query { at: u32(at), level: u8(level), family: u16(family_of(pattern)), pattern }
}

fn Search.make_catalog(edit self, level: Level) {
  if @has_catalog(level) { return }
  @levels[level].catalog = Catalog.new(@photo, @photo.frame.sources(level), 64 << @effort)
}

// The queries are all of one level.
fn Search.best_matches(self, queries: [Query]) -> List<Match> {
  level = queries[0].level
  catalog = @levels[level].catalog else panic("the catalog is made before the search")

  // A small square's pattern holds all of its pixels, so the scores are nearly right already.
  shortlist_size: ShortlistSize = if level <= 2 { 4 } else { 8 * @effort }

  // The smallest squares have so few patterns that a sweep would seldom be clear of ties.
  swept = if level == 1 {
    List<Contenders?>()
  } else {
    sweep(catalog, queries.map(query => query.pattern), shortlist_size)
  }

  for query in queries { @findings.prefetch(query.at) }
  List.filled_by(queries.size, i => {
    target = @findings[queries[i].at].target
    if swept.get(i) is some(some(contenders)) and @clear_winner(target, contenders) is some(best) {
      return best
    }

    target.choose(@photo, shortlist(catalog, queries[i].pattern, shortlist_size)).best
  })
}

// The best match on the shortlist, unless that depends on how ties are decided.
fn Search.clear_winner(self, target: Target, contenders: Contenders) -> Match? {
  choice = target.choose(@photo, contenders.candidates)
  position = choice.position else return choice.best
  if position < contenders.sure and not choice.is_tied { choice.best } else { none }
}
