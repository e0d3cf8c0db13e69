type Thousandths = Int where 0 <= it < 1000

test "a budget is its number times its unit, and only has a point if that's larger than a byte" (
  whole: u16,
  thousandths: Thousandths,
) {
  (unit, size) =
    each(("", 1), ("B", 1), ("b", 1), ("k", 1000), ("kB", 1000), ("KiB", 1024), ("M", 1_000_000))
  (space, (exponent, times)) = (each("", " "), each(("", 1), ("e3", 1000)))
  (number, ending) = (Int(whole) + 1, exponent + space + unit)
  expect Budget.read("{number}{ending}") == Budget { bytes: number * times * size }
  for (places, part) in [
    ("", 0),
    ("0", 0),
    ("000", 0),
    (thousandths.zero_pad(3)[..], thousandths),
  ] {
    found = Budget.read("{number}.{places}{ending}")
    if size == 1 {
      expect found is none
    } else {
      expect found == Budget { bytes: (1000 * number + part) * times * size / 1000 }
    }
  }
}
