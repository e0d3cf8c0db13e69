test "numbers are written as cursor/bits writes them, and read back" (fields: List<(u32, Width)>) {
  numbers = fields.map(((value, width)) => (Int(value) % (1 << width), width))
  var output = Output.new(), writer = bits.Writer.new()
  for (value, width) in numbers {
    output.put(value, width)
    writer.put(value, width)
  }

  stream = output.finish()
  expect stream == writer.finish()

  var input = Input.new(stream)
  for (value, width) in numbers { expect input.next(width) == value }
  expect input.is_finished()
  expect input.next(8) fails CutShort {}
}
