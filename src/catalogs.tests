import ./samples { photo_of, scene }

test "a tier gives back each source's pattern, and keeps it in the order that a probe has" {
  (photo, level) = (photo_of(scene(23, 19, 2)), each(1, 2))
  sources = photo.frame.sources(level)
  (grid, rows) = (Grid.new(photo, sources), strips_per_block(level))
  for tier in Catalog.new(photo, sources, 4096).tiers {
    for index, spot in tier.spots {
      whole = grid.patterns_from(spot.column, spot.row).strips
      cells = if rows == 1 { tier.cells<1>(index) } else { tier.cells<4>(index) }
      for i, cell in cells { expect Int(cell) + bias == whole[i / 4][i % 4] }

      (block, lane) = (tier.strips.chunk(index / lanes, rows), index % lanes)
      kept = block.flat_map(strip => strip.chunk(lane, 4).map(cell => i8(Int(cell) - bias)))
      expect in_strip_order(cells, level) == kept + List.filled(cell_count - kept.size, i8(0))
    }
  }
}
