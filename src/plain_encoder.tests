// The encoder in plain terms: it searches for every square that it meets, one at a time. The real
// one has to write the same file.
import ./collage { Piece, Precision, nearest_brightness, shades_per_gray, white }
import ./drafts { Fit }
import ./fitting { Match }
import ./fractal_file { cost }
import ./pnm { Picture }
import ./plain_search { Catalog, Photo, Target }
import ./plan { Plan }
import ./squares { Frame, Square }

// Each layer has its own.
type Encoder { photo: Photo, effort: Int, catalogs: List<Catalog>, found: Map<Square, Match> }

pub fn encode(layers: [Picture], budget: Size, effort: Int) -> List<u8> {
  frame = Frame { width: layers[0].width, height: layers[0].height }
  var encoders = layers.map(layer => {
    photo = Photo.new(frame, layer)
    catalogs =
      List.filled_by(frame.root().level, i => Catalog.new(photo.half, frame.sources(i + 1)))
    Encoder { photo, effort, catalogs, found: Map() }
  })

  var best = spend(edit encoders, budget, 0.0, 8)
  left = best.worst()?.fit.error else 0
  if left > 0 {
    for divisor in [240.0, 160.0] {
      price = F64(left) / divisor
      precision = (255.0 / (4.0 * price).sqrt()).log2().ceil().to_int_clamped(1, 8)
      other = spend(edit encoders, budget, price, precision)
      if total_error(other) < total_error(best) { best = other }
    }
  }

  fractal_file.write(best.coded())
}

fn total_error(chosen: Plan) -> Int {
  chosen.layers.flat_map(layer => layer.fits.unordered().map(each => Int(each.error))).sum()
}

fn spend(edit encoders: [Encoder], budget: Size, price: F64, precision: Precision) -> Plan {
  frame = encoders[0].photo.frame
  var roots = List<Fit>()
  for edit encoder in encoders { roots.push(encoder.pick(frame.root(), price, precision)) }
  var chosen = Plan.new(frame, precision, budget, roots, "")
  while chosen.worst() is some(worst) and worst.fit.error > 0 {
    var quarters = List<Fit>()
    for square in frame.quarters(worst.fit.piece.square) {
      quarters.push(encoders[worst.layer].pick(square, price, precision))
    }

    if not chosen.split_worst(quarters) { break }
  }

  chosen
}

fn Encoder.pick(edit self, square: Square, price: F64, precision: Precision) -> Fit {
  if not @found.has(square) {
    @found[square] = @photo.find(@catalogs[square.level - 1], square, @effort)
  }

  target = @photo.target(square)
  (best, flat) = (fit(target, @found[square], precision), fit(target, target.flat(), precision))
  extra_bits = cost(@photo.frame, precision, best.piece) - cost(@photo.frame, precision, flat.piece)
  if F64(flat.error - best.error) > price * F64(extra_bits) { best } else { flat }
}

fn fit(target: Target, found: Match, precision: Precision) -> Fit {
  average = u16(target.average.to_int(0, white) else panic("an average is past black or white"))
  brightness = nearest_brightness(target.square.level, precision, average)
  piece = Piece { square: target.square, brightness, likeness: found.likeness }

  miss = target.average - F64(piece.average(precision))
  in_shades = found.variation_left + F64(target.pixel_count) * miss * miss
  in_grays = in_shades / F64(shades_per_gray * shades_per_gray)
  Fit { piece, error: in_grays.round().to_int(0, 1 << 56) else panic("an error is negative") }
}
