// Finds the best mapping for each square that the encoder asks about, on all cores.
import parallel
import ./catalogs { Catalog }
import ./fitting { Match, Target }
import ./fractal_file { likeness_bits }
import ./patterns { pattern_of }
import ./photos { Photo }
import ./shortlists { shortlist }
import ./squares { Level, Square }

// Each step of effort doubles the number of sources that a square is compared with.
pub type Effort = Int where 1 <= it <= 9

// A square, and the best match that was found for it.
pub data Finding { target: Target, best: Match }

// `findings` starts with the root's, and has each square's quarters together.
pub type Search {
  pub readonly photo: Photo,
  effort: Effort,
  layers: List<Layer>,
  pub readonly findings: List<Finding>,
}

// What's kept for one level. Neither part is made until it's needed. For each square in reading
// order, `first_quarters` has where its quarters are in `findings`, or 0 if they aren't.
type Layer { catalog: Catalog? = none, first_quarters: List<u32> = [] }

pub fn Search.new(take photo: Photo, effort: Effort) -> Search {
  root = photo.frame.root()
  var search = Search { photo, effort, layers: List.filled(root.level + 1, Layer {}), findings: [] }
  search.find([root], 0.0)
  search
}

// Where a square's quarters begin in `findings`, if they've been found.
pub fn Search.first_quarter(self, square: Square) -> Int? {
  first = try @layers[square.level].first_quarters.get(@number_of(square))
  if first == 0 { none } else { Int(first) }
}

fn Search.number_of(self, square: Square) -> Int {
  (square.y >> square.level) * (((@photo.frame.width - 1) >> square.level) + 1)
    + (square.x >> square.level)
}

pub fn Search.has_catalog(self, level: Level) -> Bool { @layers[level].catalog is not none }

// Finds the quarters of each square. What's found for one never depends on the others.
//
// A quarter is left flat without a search if no copy could be worth its bits at this price. So a
// finding only holds for that price and higher ones.
pub fn Search.find_quarters(edit self, parents: [Square], price: F64) {
  var squares = List<Square>()
  for parent in parents {
    (number, side) = (@number_of(parent), parent.side())
    count = @photo.frame.width.ceil_div(side) * @photo.frame.height.ceil_div(side)
    edit firsts = @layers[parent.level].first_quarters
    if firsts.is_empty() { firsts = List.filled(count, 0) }
    firsts[number] = u32(@findings.size + squares.size)
    squares.append(@photo.frame.quarters(parent))
  }

  @find(squares, price)
}

fn Search.find(edit self, squares: [Square], price: F64) {
  targets = parallel.map(squares, square => Target.new(@photo, square))
  var wanted = List<Int>()
  for target in targets {
    level = target.square.level
    if target.most_gain() > price * F64(likeness_bits(@photo.frame, level)) {
      wanted.push(@findings.size)
      @make_catalog(level)
    }

    @findings.push(Finding { target, best: target.flat() })
  }

  matches = parallel.map(wanted, at => @best_match(@findings[at].target))
  for i, at in wanted { @findings[at].best = matches[i] }
}

fn Search.make_catalog(edit self, level: Level) {
  if @has_catalog(level) { return }
  @layers[level].catalog = Catalog.new(@photo, @photo.frame.sources(level), 64 << @effort)
}

fn Search.best_match(self, target: Target) -> Match {
  square = target.square
  catalog = @layers[square.level].catalog else panic("the catalog is made before the search")

  // A small square's pattern holds all of its pixels, so the scores are nearly right already.
  shortlist_size = if square.level <= 2 { 4 } else { 8 * @effort }
  target.best_match(@photo, shortlist(catalog, pattern_of(@photo, square), shortlist_size))
}
