import ./grids { Spot }
import ./overlays { Candidate }
import ./pnm { Picture }
import ./samples { photo_of, scene }

// Measures every source with every turn.
fn least_error(photo: Photo, square: Square) -> F64 {
  sources = photo.frame.sources(square.level)
  candidates = List.filled_by(8 * sources.count(), i => {
    spot = Spot { column: u16(i / 8 % sources.columns), row: u16(i / 8 / sources.columns) }
    Candidate { spot, turn: u8(i % 8) }
  })

  Target.new(photo, square).choose(photo, candidates).best.variation_left
}

test "the quick search comes within a tenth of trying everything" {
  (photo, level) = (photo_of(scene(61, 61, 3)), each(2, 3, 4))
  var search = Search.new(photo, 5), found = 0.0, least = 0.0
  for y in 0..61 by 2 << level {
    for x in 0..61 by 2 << level { search.find_quarters([Square(x, y, level + 1)], 0.0) }
  }

  for finding in search.findings[1..] {
    found += finding.best.variation_left
    least += least_error(photo, finding.target.square)
  }

  expect least <= found <= least * 1.1
}

type Slope = Int where 1 <= it <= 8
type Period = Int where 4 <= it <= 12

// A gentle slope lies beside jumps, which go either way, and may be far bolder. A score allows for
// the least and the most contrast, but not for the steps between them, which can lose a quarter of
// the gain. Rounding the patterns can misjudge 3% of the square's variation.
test "on repeated gradients, each small square does nearly as well as with its best source" (
  slope: Slope,
  period: Period,
  drawn_jump: u8,
) {
  (jump, level) = (each(Int(drawn_jump), 128), each(1, 2))
  (across, down) = each((1, 0), (-1, 0), (0, 1), (0, -1), (1, 1))
  pixels = List.filled_by(16 * 16, i => {
    along = across * (i % 16) + down * (i / 16)
    u8.wrap(slope * along - jump * (along / period))
  })

  photo = photo_of(Picture { width: 16, height: 16, pixels })
  var search = Search.new(photo, 1)
  for y in 0..16 by 2 << level {
    for x in 0..16 by 2 << level { search.find_quarters([Square(x, y, level + 1)], 0.0) }
  }

  for Finding { target, best } in search.findings[1..] {
    flat = target.flat().variation_left
    least = least_error(photo, target.square)
    expect best.variation_left - least <= (flat - least) / 4.0 + 0.03 * flat
  }
}

test "searching ahead doesn't change what's found" {
  photo = photo_of(scene(32, 32, 3))
  var ahead = Search.new(photo, 1), plain = Search.new(photo, 1)
  parents = photo.frame.quarters(photo.frame.root())
  ahead.find_quarters(parents, 0.0)
  for parent in parents { plain.find_quarters([parent], 0.0) }
  expect ahead.findings.map(each => each.best) == plain.findings.map(each => each.best)
}
