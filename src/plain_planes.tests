// Pictures of shades, and the shrinking and turning that the plain search and decoder both do.
import ./collage { Shade, Turn }
import ./squares { Frame, Square }

pub data Plane { width: Size, height: Size, shades: List<Shade> }

pub fn Plane.filled(width: Size, height: Size, shade: Shade) -> Plane {
  Plane { width, height, shades: List.filled(width * height, shade) }
}

pub fn Plane.row(self, x: Int, y: Int, width: Int) -> [Shade] {
  start = y * @width + x
  @shades[start..start + width]
}

// Averages each 2 by 2 block into one shade. An odd last row or column is left out, since no source
// reaches it.
pub fn Plane.shrink_into(self, edit half: [Shade]) {
  width = @width / 2
  for y in 0..@height / 2 {
    (upper, lower) = (@row(0, 2 * y, 2 * width), @row(0, 2 * y + 1, 2 * width))
    edit row = half[y * width..(y + 1) * width]
    for x in 0..width {
      row[x] = (upper[2 * x] + upper[2 * x + 1] + lower[2 * x] + lower[2 * x + 1] + 2) / 4
    }
  }
}

// A rectangle of a plane, and how it's turned when it's copied.
pub data Patch { x: Int, y: Int, width: Int, height: Int, turn: Turn }

// The part of the half-size picture that lands on the visible part of a square.
pub fn source_patch(frame: Frame, square: Square, source: Size, turn: Turn, scale: Int) -> Patch {
  (left, top) = frame.sources(square.level).corner(source)
  (across, down) = frame.visible(square)
  (width, height) = if turn.transposes { (down, across) } else { (across, down) }
  x = left / 2 + if turn.flips_x { square.side() - width } else { 0 }
  y = top / 2 + if turn.flips_y { square.side() - height } else { 0 }
  Patch { x: x * scale, y: y * scale, width: width * scale, height: height * scale, turn }
}

pub fn Plane.average(self, patch: Patch) -> Shade {
  var total = u64(0)
  for y in patch.y..patch.y + patch.height {
    for shade in @row(patch.x, y, patch.width) { total +%= u64(shade) }
  }

  count = u64(patch.width * patch.height)
  u16((total + count / 2) / count)
}

// Visits one row of the turned patch, which has `length` shades.
pub fn Plane.each_turned(self, patch: Patch, row: Int, length: Int, visit: fn(Int, Shade)) {
  Turn { flips_x, flips_y, transposes } = patch.turn
  if transposes {
    x = patch.x + if flips_x { patch.width - 1 - row } else { row }
    var at = (patch.y + if flips_y { length - 1 } else { 0 }) * @width + x
    step = if flips_y { -@width } else { @width }
    for i in 0..length {
      visit(i, @shades[at])
      at += step
    }
  } else {
    shades = @row(patch.x, patch.y + if flips_y { patch.height - 1 - row } else { row }, length)
    if flips_x {
      for i in 0..length { visit(i, shades[length - 1 - i]) }
    } else {
      for i in 0..length { visit(i, shades[i]) }
    }
  }
}
