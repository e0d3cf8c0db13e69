import ./patterns { pattern_of }
import ./pnm { Picture }
import ./samples { photo_of, scene_or_tiling }
import ./shortlists { shortlist }
import ./squares { Square }

test "the contenders include the shortlist, and the sure ones are on it" {
  has_ties = each(false, true)
  photo = photo_of(scene_or_tiling(131, 94, 5, has_ties))
  (level, (reach, shortlist_size)) =
    (each(2, 3, 5), each((32, 4), (512, 24), (2048, 40), (4096, max_shortlist_size)))
  catalog = Catalog.new(photo, photo.frame.sources(level), reach)
  patterns = [(0, 0), (64, 32), (64, 32), (0, 0), (128, 64)].map(
    ((x, y)) => pattern_of(photo, Square(x, y, level))
  )
  for i, found in sweep(catalog, patterns, shortlist_size) {
    expect found is not none or has_ties
    Contenders { candidates, sure } = found else continue
    listed = shortlist(catalog, patterns[i], shortlist_size)
    expect listed.all(each => candidates.has(each))
    expect candidates[..sure].all(each => listed.has(each))
    expect has_ties or sure >= listed.size - 2
  }
}

test "a sweep gives up when a great many sources tie" {
  stripes = List.filled_by(256 * 128, i => u8(i % 256 / 4 % 2 * 40))
  photo = photo_of(Picture { width: 256, height: 128, pixels: stripes })
  catalog = Catalog.new(photo, photo.frame.sources(2), 8192)
  edge =
    photo_of(Picture { width: 4, height: 4, pixels: List.filled_by(16, i => u8(i % 4 / 2 * 20)) })
  wanted = pattern_of(edge, Square(0, 0, 2))
  expect sweep(catalog, [wanted, wanted, wanted], 4).all(found => found is none)
  expect shortlist(catalog, wanted, 4).size == 4
}
