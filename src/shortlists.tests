import random
import ./collage { Turn }
import ./patterns { pattern_of }
import ./pnm { Picture }
import ./plain_search
import ./plain_planes { Patch }
import ./samples { photo_of, scene, scene_or_tiling }
import ./squares { Square }

test "a flat picture has no candidates" {
  photo = photo_of(Picture { width: 16, height: 16, pixels: List.filled(256, u8(8)) })
  wanted = pattern_of(photo_of(scene(4, 4, 1)), Square { x: 0, y: 0, level: 2 })
  expect wanted.strength > 0.0
  expect shortlist(Catalog.new(photo, photo.frame.sources(2), 1000), wanted, 4).is_empty()
}

// There are 3,721 sources, and the search looks at only 256 for each turn.
test "a hidden source is found, however it was turned, and even as a negative" {
  var rng = random.new(7)
  picture = Picture {
    width: 128,
    height: 128,
    pixels: List.filled_by(128 * 128, _ => u8(rng.below(256))),
  }

  photo = photo_of(picture)
  (half, sources) = (plain_search.Photo.new(photo.frame, picture).half, photo.frame.sources(2))
  catalog = Catalog.new(photo, sources, 128)

  (code, is_negative, source) = (each(0..8), each(false, true), each(0, 1500, 3720))
  (x, y) = sources.corner(source)
  patch = Patch { x: x / 2, y: y / 2, width: 4, height: 4, turn: Turn.of(code) }
  var pixels = List.filled(16, u8(0))
  for row in 0..4 {
    half.each_turned(patch, row, 4, (column, shade) => {
      pixels[row * 4 + column] = u8(if is_negative { 255 - shade / 80 } else { shade / 80 })
    })
  }

  wanted =
    pattern_of(photo_of(Picture { width: 4, height: 4, pixels }), Square { x: 0, y: 0, level: 2 })
  [Scored { candidate, score }] =
    best_in_order<4>(catalog, wanted, 1).into_list() else panic("one was asked for")
  expect candidate.spot.row * sources.columns + candidate.spot.column == source
  expect candidate.turn == code and score > 0.98
}

// The shortest reach leaves some sources in no window, and the longest has several tiers.
test "a shortlist is the plain search's, in the same order" {
  picture = scene_or_tiling(131, 94, 2, each(false, true))
  (photo, level, reach) = (photo_of(picture), each(1..=5), each(32, 2048))
  (plain, sources) = (plain_search.Photo.new(photo.frame, picture), photo.frame.sources(level))
  (catalog, plain_catalog) =
    (Catalog.new(photo, sources, reach), plain_search.Catalog.new(plain.half, sources))
  for (x, y, size) in [(0, 0, 4), (64, 32, 40), (128, 64, 4), (32, 64, 8)] {
    square = Square(x, y, level)
    found = shortlist(catalog, pattern_of(photo, square), size)
    expected = plain_catalog.shortlist(
      plain_search.pattern_of(plain.full, plain.area(square), square.side()),
      reach,
      size,
    )
    expect found.map(
      each => (each.spot.row * sources.columns + each.spot.column, Turn.of(each.turn))
    ) == expected.map(each => (Int(each.source), each.turn))
  }
}
