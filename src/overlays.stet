// Lays sources over a square, and adds up what's needed to fit them to it.
//
// The square is turned to meet its sources, a tile at a time, so that each source is read along its
// rows whatever its turn.
import parallel
import ./collage { Turn, TurnCode }
import ./grids { Spot }
import ./photos { BlockSum, Photo }
import ./squares { Square, source_spacing }

// A source, and the code of a turn.
pub data Candidate { spot: Spot, turn: u8 } where turn < 8

// Sums over the visible part of a square, where a source's pixel is an item of `Photo.half`.
pub data Overlay { sum: u64 = 0, sum_of_squares: u64 = 0, sum_of_products: u64 = 0 }

const lanes = 32

// A square of this level or more shares its rows of tiles among the cores.
const shared_level = 8

// Stands for a pixel of a tile that's beyond the picture's edge.
const unseen: i16 = -1

// A pixel of a tile is a gray, a `BlockSum` or `unseen`.
type Pixel = i16 where unseen <= it <= most_pixel

// The sum of two products of pixels.
type Pair = i32 where -most_pair <= it <= most_pair

const most_pixel = 4 * 255
const most_pair = 2 * most_pixel * most_pixel

pub fn overlay(photo: Photo, square: Square, candidates: [Candidate]) -> List<Overlay> {
  var overlays = List.filled(candidates.size, Overlay {})
  if candidates.is_empty() { return overlays }
  tile_rows = photo.frame.visible(square).1.ceil_div(32)
  match square.level {
    1 | 2 => add_pixels(photo, square, candidates, edit overlays)
    3 => add_tiles<8>(photo, square, 0, candidates, edit overlays)
    4 => add_tiles<16>(photo, square, 0, candidates, edit overlays)
    _ if square.level < shared_level => for row in 0..tile_rows {
      add_tiles<32>(photo, square, 32 * row, candidates, edit overlays)
    }
    else => return parallel.fold(
      tile_rows,
      8,
      overlays,
      (edit totals, row) => add_tiles<32>(photo, square, 32 * row, candidates, edit totals),
      (edit totals, take others) => for i, other in others { totals[i].add(other) },
    )
  }

  overlays
}

inline fn Overlay.add(edit self, other: Overlay) {
  @sum += other.sum
  @sum_of_squares += other.sum_of_squares
  @sum_of_products += other.sum_of_products
}

// Where in `Photo.half` a candidate has the tile with this side that lands at (x, y) in the square.
inline fn tile_start(
  photo: Photo,
  square: Square,
  candidate: Candidate,
  x: Int,
  y: Int,
  side: Int,
) -> Int {
  turn = Turn.of(candidate.turn)
  (across, down) = if turn.transposes { (y, x) } else { (x, y) }
  (last, step) = (square.side() - side, source_spacing(square.level) / 2)
  left = candidate.spot.column * step + if turn.flips_x { last - across } else { across }
  top = candidate.spot.row * step + if turn.flips_y { last - down } else { down }
  top * (photo.frame.width / 2) + left
}

// For a square that's too small to fill a vector.
fn add_pixels(photo: Photo, square: Square, candidates: [Candidate], edit overlays: [Overlay]) {
  (width, height) = photo.frame.visible(square)
  for i, candidate in candidates {
    start = tile_start(photo, square, candidate, 0, 0, 1)
    right = tile_start(photo, square, candidate, 1, 0, 1) - start
    down = tile_start(photo, square, candidate, 0, 1, 1) - start
    var total = Overlay {}
    for y in 0..height {
      for x, gray in photo.row(square.x, square.y + y, width) {
        pixel = u64(photo.half[start + x * right + y * down])
        total.add(Overlay {
          sum: pixel,
          sum_of_squares: pixel * pixel,
          sum_of_products: pixel * gray,
        })
      }
    }

    overlays[i] = total
  }
}

// Adds the row of n by n tiles that starts `y` pixels down the square.
simd fn add_tiles<n>(
  photo: Photo,
  square: Square,
  y: Int,
  candidates: [Candidate],
  edit overlays: [Overlay],
) {
  require overlays.size == candidates.size

  (width, height) = photo.frame.visible(square)
  stride = photo.frame.width / 2
  var turned: [[[Pixel; lanes]; n * n / lanes]; 8] = [[[0; lanes]; n * n / lanes]; 8]
  var starts = List.filled(candidates.size, 0)
  ahead = max(32 / n, 1)
  for x in 0..width by n {
    for i, candidate in candidates { starts[i] = tile_start(photo, square, candidate, x, y, n) }
    for start in starts.first_items(ahead) { prefetch_tile<n>(photo.half, start, stride) }

    is_whole = x + n <= width and y + n <= height
    if is_whole {
      start = (square.y + y) * photo.frame.width + square.x + x
      grays = photo.grays[start..start + (n - 1) * photo.frame.width + n]
      for v in 0..n * n / lanes {
        for r in 0..lanes / n {
          for k in 0..n {
            turned[0][v][r * n + k] = grays[(v * (lanes / n) + r) * photo.frame.width + k]
          }
        }
      }
    } else {
      turned[0] = [[unseen; lanes]; n * n / lanes]
      for r in 0..min(n, height - y) {
        for k, gray in photo.row(square.x + x, square.y + y + r, min(n, width - x)) {
          turned[0][(r * n + k) / lanes][(r * n + k) % lanes] = gray
        }
      }
    }

    turn_every_way<n>(edit turned)
    for i, candidate in candidates {
      if i + ahead < starts.size { prefetch_tile<n>(photo.half, starts[i + ahead], stride) }
      source = photo.half[starts[i]..][..(n - 1) * stride + n]
      overlays[i].add(
        if is_whole {
          overlay_tile<n>(source, stride, turned[candidate.turn], false)
        } else {
          overlay_tile<n>(source, stride, turned[candidate.turn], true)
        }
      )
    }
  }
}

inline fn prefetch_tile<n>(half: [BlockSum], start: Int, stride: Int) {
  for row in 0..n {
    half.prefetch(start + row * stride)
    if n > 8 { half.prefetch(start + row * stride + (n - 1)) }
  }
}

// From the first tile, fills in what each turn's source would have to be to give it.
inline fn turn_every_way<n>(edit turned: [[[Pixel; lanes]; n * n / lanes]; 8]) {
  for v in 0..n * n / lanes {
    for k in 0..lanes {
      turned[4][v][k] = turned[0][(k % n * n + v * (lanes / n) + k / n) / lanes][
        (k % n * n + v * (lanes / n) + k / n) % lanes
      ]
    }
  }

  for code in 0..8 by 4 {
    for v in 0..n * n / lanes {
      (row, opposite) = (turned[code][v], n * n / lanes - 1 - v)
      for k in 0..lanes { turned[code + 1][v][k] = row[k ^ (n - 1)] }
      for k in 0..lanes { turned[code + 2][opposite][k] = row[k ^ (lanes - n)] }
      for k in 0..lanes { turned[code + 3][opposite][k] = row[lanes - 1 - k] }
    }
  }
}

inline fn overlay_tile<n>(
  source: [BlockSum],
  stride: Int,
  wanted: [[Pixel; lanes]; n * n / lanes],
  has_unseen: Bool,
) -> Overlay {
  var sums = [i16(0); lanes], squares = [i32(0); 16], products = [i32(0); 16]
  for v in 0..n * n / lanes {
    invariant every k in 0..lanes { -v <= sums[k] <= v * most_pixel }
    invariant every k in 0..16 { -v * most_pair <= squares[k] <= v * most_pair }
    invariant every k in 0..16 { -v * most_pair <= products[k] <= v * most_pair }

    var pixels: [Pixel; lanes] = [0; lanes]
    for r in 0..lanes / n {
      row = source[(v * (lanes / n) + r) * stride..][..n]
      for k in 0..n { pixels[r * n + k] = row[k] }
    }

    grays = wanted[v]
    if has_unseen {
      for k in 0..lanes {
        pixels[k] = if grays[k] == unseen { 0 } else { pixels[k] }
      }
    }

    for k in 0..lanes { sums[k] += pixels[k] }
    var own: [Pair; 16] = [0; 16], mixed: [Pair; 16] = [0; 16]
    for k in 0..16 { own[k] = pair_product(pixels, pixels, k) }
    for k in 0..16 { mixed[k] = pair_product(pixels, grays, k) }
    for k in 0..16 { squares[k] += own[k] }
    for k in 0..16 { products[k] += mixed[k] }
  }

  var pairs = [i32(0); 16]
  for k in 0..16 { pairs[k] = i32(sums[2 * k]) + i32(sums[2 * k + 1]) }
  Overlay { sum: total(pairs), sum_of_squares: total(squares), sum_of_products: total(products) }
}

inline fn pair_product(a: [Pixel; lanes], b: [Pixel; lanes], k: Int) -> Pair {
  i32(a[2 * k]) * i32(b[2 * k]) + i32(a[2 * k + 1]) * i32(b[2 * k + 1])
}

inline fn total(row: [i32; 16]) -> u64 {
  var sum = 0
  for k in 0..16 { sum += row[k] }
  u64(sum)
}
