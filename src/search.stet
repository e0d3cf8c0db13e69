// Finds the best mapping for each square that the encoder asks about, on all cores.
import parallel
import ./catalogs { Catalog }
import ./fitting { Match, Target }
import ./patterns { pattern_of }
import ./photos { Photo }
import ./plan { Fit }
import ./shortlists { shortlist }
import ./squares { Level, Square }

// Each step of effort doubles the number of sources that a square is compared with.
pub type Effort = Int where 1 <= it <= 9

// A square, and the best match that was found for it.
pub data Finding { target: Target, best: Match }

// `catalogs` is indexed by level, and each is only made once it's needed. `quarters` has what
// has been found so far, by the square that they would replace.
pub type Search {
  photo: Photo,
  effort: Effort,
  catalogs: List<Catalog?>,
  quarters: Map<Square, List<Finding>>,
}

pub fn Search.new(take photo: Photo, effort: Effort) -> Search {
  catalogs = List<Catalog?>.filled(photo.frame.root().level + 1, none)
  Search { photo, effort, catalogs, quarters: Map() }
}

pub fn Search.root(edit self) -> Finding {
  root = @photo.frame.root()
  @make_catalog(root.level)
  @find(root)
}

// The findings for a square's quarters. The encoder wants one square's at a time, which is too
// little to share among cores. So if they aren't known yet, those of the squares that are
// `likely_next` are found too. That changes when an answer is found, but never what it is.
pub fn Search.quarters_of(edit self, square: Square, likely_next: [Fit]) -> List<Finding> {
  if @quarters.get(square) is some(known) { return known }

  var parents: List<Square> = [square]
  for fit in likely_next {
    other = fit.piece.square
    if other != square and other.is_splittable() and not @quarters.has(other) {
      parents.push(other)
    }
  }

  for parent in parents { @make_catalog(parent.level - 1) }
  found = parallel.map(parents, parent => {
    parallel.map(@photo.frame.quarters(parent), quarter => @find(quarter))
  })

  for i, parent in parents { @quarters[parent] = found[i] }
  found[0]
}

fn Search.make_catalog(edit self, level: Level) {
  if @catalogs[level] is not none { return }
  @catalogs[level] = Catalog.new(@photo, @photo.frame.sources(level), 64 << @effort)
}

fn Search.find(self, square: Square) -> Finding {
  catalog = @catalogs[square.level] else panic("the catalog is made before the search")
  target = Target.new(@photo, square)
  pattern = pattern_of(@photo, square)

  // A small square's pattern holds all of its pixels, so the scores are nearly right already.
  shortlist_size = if square.level <= 2 { 4 } else { 8 * @effort }
  candidates = shortlist(catalog, pattern, shortlist_size)
  Finding { target, best: target.best_match(@photo, candidates) }
}
