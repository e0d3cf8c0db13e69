import ./collage { Piece }
import ./samples { SmallSide }
import ./squares { Square }

// A flat piece with a made-up error. There are few errors, so that ties are common.
fn made_up_fit(square: Square, seed: u8) -> Fit {
  error = (Int(square.x) * 7 + Int(square.y) * 3 + square.level + 1) * Int(seed) % 11
  Fit { piece: Piece { square, brightness: 0, likeness: none }, error }
}

test "each split is of the worst square in any layer, and keeps the covers and the budget" (
  width: SmallSide,
  height: SmallSide,
  spare_bytes: u8,
  seeds: [u8; 3],
) {
  (layer_count, least_budget) = each((1, 13), (3, 16))
  (frame, budget) = (Frame { width, height }, least_budget + spare_bytes)
  roots = seeds[..layer_count].map(seed => made_up_fit(frame.root(), seed))
  var plan = Plan.new(frame, 6, budget, roots, "")
  while plan.worst() is some(Worst { layer, fit: worst }) {
    for draft in plan.layers {
      for fit in draft.fits.unordered() {
        expect fit.piece.square.side() == 2 or fit.error <= worst.error
      }
    }

    quarters = frame.quarters(worst.piece.square).map(square => made_up_fit(square, seeds[layer]))
    if not plan.split_worst(quarters) { break }
    expect not plan.layers[layer].fits.unordered().has(worst)
  }

  for layer in plan.coded().layers {
    var painted = List.filled(width * height, 0)
    for piece in layer.pieces {
      Square { x, y, .. } = piece.square
      for row in y..min(y + piece.square.side(), height) {
        for column in x..min(x + piece.square.side(), width) { painted[row * width + column] += 1 }
      }
    }

    expect painted.all(times => times == 1)
  }

  expect fractal_file.write(plan.coded()).size <= budget
}

test "a split may use the budget's last byte, and no more" {
  frame = Frame { width: 4, height: 4 }
  quarters = frame.quarters(frame.root()).map(square => made_up_fit(square, 1))

  // The precision's 3 bits, the split's 1 and each quarter's 7 fill 4 bytes. A file has 11 more.
  budget = each(14, 15)
  var plan = Plan.new(frame, 6, budget, [made_up_fit(frame.root(), 1)], "")
  expect plan.split_worst(quarters) == (budget == 15)
}

test "a budget that can't hold one square is refused" {
  frame = Frame { width: 640, height: 480 }
  root = made_up_fit(frame.root(), 1)
  expect Plan.new(frame, 6, 12, [root], "") fails BudgetTooSmall { needed: 13 }
}

test "three layers need 16 bytes, whatever their size" (frame: Frame) {
  roots = List.filled(3, made_up_fit(frame.root(), 1))
  expect Plan.new(frame, 8, 15, roots, "") fails BudgetTooSmall { needed: 16 }
  expect fractal_file.write(Plan.new(frame, 8, 16, roots, "").coded()).size == 16
}
