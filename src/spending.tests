import ./collage { Piece }
import ./fractal_file
import ./pnm { Picture }
import ./samples {
  SmallSide, color_scene, error_tolerance, photo_of, plain_error, scene, scene_or_tiling, tiling,
}

// A splittable piece, and bounds on the error that's measured from the photograph's pixels.
data Measured { layer: Size, piece: Piece, least: F64, most: F64 }

fn measured(
  layers: [Picture],
  layer: Size,
  frame: Frame,
  precision: Precision,
  piece: Piece,
) -> Measured {
  error = plain_error(layers[layer], piece, precision)
  tolerance = error_tolerance(frame, piece.square, precision)
  Measured { layer, piece, least: error - tolerance, most: error + tolerance }
}

// Each byte more of budget lets the encoder go a split or two further, so the files show the order
// of its splits. It returns how many there were.
fn expect_worst_first(layers: [Picture], thrift: Thrift, last_budget: Int) -> Int {
  frame = Frame { width: layers[0].width, height: layers[0].height }
  var finders = layers.map(layer => Search.new(photo_of(layer), 2))
  var waiting = List<Measured>(), splits = 0
  first_budget = if layers.size == 1 { 13 } else { 16 }
  for budget in first_budget..=last_budget {
    file = fractal_file.write(spend_budget(edit finders, frame, budget, thrift, "").coded())
    coded = fractal_file.read(file).layers
    kept = waiting.filter(each => coded[each.layer].pieces.has(each.piece))
    for split in waiting.filter(each => not coded[each.layer].pieces.has(each.piece)) {
      expect kept.all(other => other.least <= split.most)
      splits += 1
    }

    waiting = copy kept
    for layer in 0..layers.size {
      for piece in coded[layer].pieces.filter(each => each.square.is_splittable()) {
        if not kept.any(each => each.layer == layer and each.piece == piece) {
          waiting.push(measured(layers, layer, frame, thrift.precision, piece))
        }
      }
    }
  }

  splits
}

test "a photograph's squares are split in the order of the errors in their pixels" {
  layers = each<List<Picture>>([scene(45, 38, 7)], [tiling(45, 38, 7)], color_scene(45, 38, 7))
  thrift = each(Thrift { price: 0.0, precision: 8 }, Thrift { price: 20.0, precision: 4 })
  expect expect_worst_first(layers, thrift, 300) > 25
}

test "any picture's squares are split in that order" (
  width: SmallSide,
  height: SmallSide,
  seed: u16,
  has_ties: Bool,
  is_color: Bool,
  price: u8,
  precision: Precision,
) {
  var layers: List<Picture> = [scene_or_tiling(width, height, seed, has_ties)]
  if is_color { layers.extend(color_scene(width, height, seed)[1..]) }
  _ = expect_worst_first(layers, Thrift { price: F64(price), precision }, 60)
}
