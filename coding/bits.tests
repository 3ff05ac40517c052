test "the format, worked by hand" {
  var writer = BitWriter.new()
  writer.put(0b110, 3)
  writer.put(0, 0)
  writer.put(0b10_0001, 6)
  expect writer.finish() == [0b00001_110, 0b1]
}

test "numbers of any widths are read back" (fields: List<(u32, Width)>) {
  fitted = fields.map(((number, width)) => (u32(Int(number) % (1 << width)), width))
  var writer = BitWriter.new()
  for (number, width) in fitted { writer.put(number, width) }

  bytes = writer.finish()
  var reader = BitReader.new(bytes)
  for (number, width) in fitted { expect reader.next(width) == number }
  expect reader.is_finished()

  _ = reader.next(8)
  expect not reader.is_finished()
}
