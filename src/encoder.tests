import ./collage { Coded }
import ./plain_encoder
import ./pnm { Picture }
import ./samples { SmallSide, color_scene, picture_of, scene, tiling }

fn round_trip(picture: Picture, budget: Int) -> Picture {
  picture_of(fractal_file.read(encode([picture], budget, 5, "")).layers[0], 1)
}

fn mean_squared_error(a: Picture, b: Picture) -> F64 {
  var total = 0
  for i, gray in a.pixels { total += (Int(gray) - b.pixels[i]).pow(2) }
  F64(total) / F64(a.pixels.size)
}

test "any picture is coded within its budget, and decodes to its own size" (
  width: SmallSide,
  height: SmallSide,
  grays: List<u8>,
  spare_bytes: u8,
) {
  pixels = List.filled_by(width * height, i => grays.get(i % (grays.size + 1)) else 255)
  budget = 13 + Int(spare_bytes)
  file = encode([Picture { width, height, pixels }], budget, 1, "")
  expect file.size <= budget

  decoded = picture_of(fractal_file.read(file).layers[0], 1)
  expect decoded.width == width and decoded.height == height
}

// One layer or three. A tiling's are all the same, so that errors tie across the layers too.
fn sample_layers(count: Int, width: Int, height: Int, seed: u16, has_ties: Bool) -> List<Picture> {
  if has_ties { return List.filled(count, tiling(width, height, seed)) }
  color_scene(width, height, seed)[..count]
}

test "any gray or color picture fits its budget, in the plain encoder's file" (
  width: SmallSide,
  height: SmallSide,
  seed: u16,
  has_ties: Bool,
  spare_bytes: u8,
  effort: Effort,
) {
  (count, least_budget) = each((1, 13), (3, 16))
  layers = sample_layers(count, width, height, seed, has_ties)
  budget = least_budget + 2 * Int(spare_bytes)
  file = encode(layers, budget, effort, "")
  expect file.size <= budget and file == plain_encoder.encode(layers, budget, effort)
}

test "a larger picture spends its budget as the plain encoder does, to within one split" {
  (count, has_ties) = each((1, false), (1, true), (3, false))
  (budget, effort) = if count == 1 {
    each((150, 9), (400, 4), (1500, 1))
  } else {
    (each(16, 400, 2500), 2)
  }

  layers = sample_layers(count, 101, 70, 4, has_ties)
  file = encode(layers, budget, effort, "")
  expect budget - 12 <= file.size <= budget and file == plain_encoder.encode(layers, budget, effort)
}

test "the budget is spent, to within one split" {
  budget = each(13, 50, 200, 700)
  expect budget - 12 <= encode([scene(64, 50, 1)], budget, 5, "").size <= budget
}

test "a much larger budget gives a far better picture" {
  picture = scene(64, 50, 1)
  errors =
    [13, 100, 400, 1600].map(budget => mean_squared_error(picture, round_trip(picture, budget)))
  for i in 1..errors.size { expect errors[i] < errors[i - 1] / 2.0 }
  expect errors[3] < 4.0
}

// A few more bytes can do harm, as the first scene's 155 do against its 150. The tries are compared
// by their errors on the photograph, and two that are level there can decode differently.
test "a budget that's half as large again gives a better picture" {
  picture = scene(64, 50, u16(each(1, 2)))
  budgets = [100, 103, 110, 122, 140, 150, 155, 165, 185, 210, 225]
  errors = budgets.map(budget => mean_squared_error(picture, round_trip(picture, budget)))
  for larger in 0..budgets.size {
    for smaller in 0..larger {
      if 2 * budgets[larger] >= 3 * budgets[smaller] { expect errors[larger] < errors[smaller] }
    }
  }
}

test "putting a price on bits leaves less error than always taking the best fit" {
  frame = Frame { width: 64, height: 50 }
  var finders = [Search.new(Photo.new(frame, scene(64, 50, 1)), 5)]
  free = spend_budget(edit finders, frame, 400, Thrift { price: 0.0, precision: 8 }, "")
  expect best_plan(edit finders, frame, 400, "").error() < free.error()
}

test "with bits to spare, no gray is rounded" {
  pixels = List.filled_by(32 * 32, i => u8(i / 64 * 16 + i % 32 / 2))
  picture = Picture { width: 32, height: 32, pixels }
  expect round_trip(picture, 9999) == picture
}

test "a flat picture takes one square, whatever the budget" {
  picture = Picture { width: 40, height: 30, pixels: List.filled(1200, u8(77)) }
  expect encode([picture], 9999, 5, "").size == 13
  expect round_trip(picture, 9999) == picture
}

test "the longest side that a file can record is accepted, and no longer" {
  longest = Picture { width: 65_535, height: 1, pixels: List.filled(65_535, u8(9)) }
  expect round_trip(longest, 13) == longest

  (width, height) = each((65_536, 1), (1, 65_536))
  too_long = Picture { width, height, pixels: List.filled(65_536, u8(9)) }
  expect encode([too_long], 99, 5, "") fails SideTooLong {}
}

test "the whole budget goes to whichever layer has the errors" {
  flat = Picture { width: 64, height: 50, pixels: List.filled(3200, u8(128)) }
  var layers = List.filled(3, flat)
  busy = each(0..3)
  layers[busy] = scene(64, 50, 1)
  file = encode(layers, 400, 5, "")
  expect file.size >= 388
  for i, layer in fractal_file.read(file).layers { expect (layer.pieces.size > 1) == (i == busy) }
}

test "a layer with nothing left to split doesn't stop the others" {
  noise = Picture { width: 8, height: 8, pixels: List.filled_by(64, i => u8(i * i * i % 251)) }
  faint = Picture { width: 8, height: 8, pixels: List.filled_by(64, i => u8(i / 16 + i % 8 / 2)) }
  var layers = List.filled(3, faint)
  noisy = each(0..3)
  layers[noisy] = noise
  for i, layer in fractal_file.read(encode(layers, 9999, 5, "")).layers {
    expect if i == noisy { layer.pieces.size == 16 } else { picture_of(layer, 1) == faint }
  }
}

test "a caption is kept whole, and the picture is the plain encoder's for what's left" (
  width: SmallSide,
  height: SmallSide,
  seed: u16,
  is_color: Bool,
  spare_bytes: u8,
  caption: Caption,
) {
  layers = color_scene(width, height, seed)[..if is_color { 3 } else { 1 }]
  left = Int(spare_bytes) + if is_color { 16 } else { 13 }
  budget = if caption == "" { left } else { left + caption.size + 1 }
  file = encode(layers, budget, 1, caption)
  bare = fractal_file.read(plain_encoder.encode(layers, left, 1))
  expect file.size <= budget and fractal_file.read(file) == Coded { ..bare, caption }
}

test "a budget with no room for the caption is refused, with the least that has" {
  (count, needed) = each((1, 214), (3, 217))
  (layers, caption) = (List.filled(count, scene(9, 9, 1)), "ñ".repeat(100))
  for budget in [0, 16, 200, 201, needed - 1] {
    expect encode(layers, budget, 1, caption) fails plan.BudgetTooSmall(small)
      and small.needed == needed
  }

  expect encode(layers, needed, 1, caption).size == needed
}
