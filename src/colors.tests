// The pixels of each layer of a picture of one row.
fn levels_of(samples: List<u8>, drops_color: Bool = false) -> List<List<u8>> {
  picture = ColorPicture { width: samples.size / 3, height: 1, samples }
  layers_of(:color(picture), drops_color).map(layer => layer.pixels)
}

test "pure colors have JPEG's levels, which stop at 255" {
  expect levels_of([255, 0, 0]) == [[76], [85], [255]]
  expect levels_of([0, 255, 0]) == [[150], [44], [21]]
  expect levels_of([0, 0, 255]) == [[29], [255], [107]]
}

test "halves round up, and brightness isn't rounded before it's subtracted" {
  expect brightness(0, 0, 250) == 29
  expect blueness(255, 255, 0) == 1 and blueness(1, 1, 0) == 128
  expect redness(0, 255, 255) == 1 and redness(0, 1, 1) == 128
}

test "one sample that's one level off makes a picture color, unless color is dropped" {
  var samples: List<u8> = [7, 7, 7, 200, 200, 200]
  expect levels_of(samples) == [[7, 200]]

  samples[each(0..6)] -= 1
  expect levels_of(samples).size == 3
  expect levels_of(samples, drops_color: true) == [levels_of(samples)[0]]
}

test "each pixel of a large picture keeps its place in every layer" {
  samples = List.filled_by(3 * 70_001, i => u8(i * i % 251))
  layers = levels_of(samples)
  for i in 0..70_001 {
    (red, green, blue) = (samples[3 * i], samples[3 * i + 1], samples[3 * i + 2])
    expect layers[0][i] == brightness(red, green, blue)
    expect layers[1][i] == blueness(red, green, blue) and layers[2][i] == redness(red, green, blue)
  }
}

test "mixing rounds halves up, and a sample that's out of range doesn't disturb the others" {
  var samples = [u8(0); 12]
  mix([0, 255, 0, 105], [253, 255, 0, 110], [128, 255, 0, 128], edit samples)
  expect samples == [0, 0, 222, 255, 121, 255, 0, 135, 0, 105, 111, 73]
}

test "an exact half in green goes up, whether it's below the brightness or above" {
  expect color_of(100, 78, 178).1 == 82 and color_of(100, 178, 78).1 == 119
}
