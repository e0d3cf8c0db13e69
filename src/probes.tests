import ./catalogs { Catalog }
import ./patterns { pattern_of }
import ./samples { photo_of, scene }
import ./squares { Square }

test "a block reaches the bar for each of its own scores, however faint or bold the square" {
  photo = photo_of(scene(131, 94, 2))
  catalog = Catalog.new(photo, photo.frame.sources(2), 4096)
  wanted = Pattern { ..pattern_of(photo, Square(64, 32, 2)), strength: F32(1 << each(4..15)) }
  probe = Probe.new(wanted, 2, 0)
  for tier in catalog.tiers {
    for block in 0..tier.strengths.size {
      for score in probe.scores<4>(tier, block, Span { start: 0, end: u32(tier.spots.size) }) {
        if score <= 0.0 { continue }
        expect probe.bar<4>(tier, score) is some(bar) and probe.reaches<4>(tier.strips, block, bar)
      }
    }
  }
}
