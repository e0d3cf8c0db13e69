// Where a stroke lies, once it's enlarged. The bands rest on its square being on the grid.
part of strokes

spec fn Stroke.suits(self, frame: Frame) -> Bool {
  frame.has(@square)
    and @width == frame.visible(@square).0
    and @height == frame.visible(@square).1
    and if @source is some(source) {
      2 * (source.x + @square.side()) <= frame.width
        and 2 * (source.y + @square.side()) <= frame.height
    }
}

proof fn stroke_fits(stroke: Stroke, frame: Frame, scale: Zoom) {
  require stroke.suits(frame)
  claim stroke.fits(scale * frame.width, scale * frame.height, scale)
}

proof fn bands_fill_the_picture(height: Int, scale: Zoom, level: Int) {
  require 1 <= height <= max_side, 1 <= level <= 6

  spec count = height.ceil_div(1 << level)
  claim (count - 1) * (scale << level) < scale * height <= count * (scale << level)
  claim (scale << level) % 2 == 0
}

proof fn small_stroke_is_in_a_band(stroke: Stroke, frame: Frame, scale: Zoom) {
  require stroke.suits(frame), stroke.square.side() * scale <= most_band_rows

  spec level = band_level_at(scale)
  spec band = Int(stroke.square.y) >> level
  claim band < frame.height.ceil_div(1 << level)
  claim is_small(stroke.area(scale), band, scale << level)

  lies_in_larger(stroke.square.y, stroke.square.level, level)
  mul_monotonic(stroke.square.y + stroke.height, (band + 1) << level, scale)
}

proof fn large_stroke_fills_bands(stroke: Stroke, frame: Frame, scale: Zoom) {
  require stroke.suits(frame), stroke.square.side() * scale > most_band_rows

  spec level = band_level_at(scale)
  spec first = Int(stroke.square.y) >> level
  claim first + Int(stroke.height).ceil_div(1 << level) <= frame.height.ceil_div(1 << level) by {
    cases level
  }

  claim is_large(stroke.area(scale), scale * frame.height, scale << level)
  claim every band in 0..frame.height {
    if crosses(stroke.area(scale), band, scale << level) {
      first <= band < first + Int(stroke.height).ceil_div(1 << level)
    }
  } by {
    crossed_band_is_in_range(stroke, scale, level, band)
  }

  lines_up_with_smaller(stroke.square.y, stroke.square.level, level)
}

proof fn lies_in_larger(at: Coordinate, level: Int, larger: Int) {
  require 1 <= level <= larger <= 6, at % (1 << level) == 0

  spec number = at >> larger
  claim number << larger <= at and at + (1 << level) <= (number + 1) << larger by bits
}

proof fn lines_up_with_smaller(at: Coordinate, level: Int, smaller: Int) {
  require 1 <= smaller <= level <= 16, at % (1 << level) == 0

  spec end = at + (1 << level)
  claim (at >> smaller) << smaller == at and (end >> smaller) << smaller == end by bits
}

proof fn crossed_band_is_in_range(stroke: Stroke, scale: Zoom, level: Int, band: Int) {
  require 1 <= level <= 6, level <= stroke.square.level, stroke.square.is_on_grid()
  require crosses(stroke.area(scale), band, scale << level)

  spec first = Int(stroke.square.y) >> level
  claim first <= band < first + Int(stroke.height).ceil_div(1 << level)

  lines_up_with_smaller(stroke.square.y, stroke.square.level, level)
}
