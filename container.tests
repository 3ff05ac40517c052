const geometry = Geometry { detectors: 300, views_per_turn: 720 }

fn framed(payloads: [Str]) -> List<u8> {
  var writer = BlockWriter.new(geometry), output = List<u8>()
  for payload in payloads { writer.add(1, payload, edit output) }
  writer.finish(edit output)
  output
}

fn payloads_of(input: [u8], piece_size: Int = 1000) -> List<Text> {
  var reader = BlockReader.new(), payloads = List<Text>()
  for piece in input.chunks(piece_size) {
    reader.push(piece)
    while reader.next() is some(block) { payloads.push(block.payload.utf8_lossy()) }
  }

  if not reader.has_ended { fail Damaged.truncated }
  expect reader.geometry == geometry
  payloads
}

test "the header, worked by hand" {
  header = framed([])[..15]
  expect header[..11] == ['R', 'A', 'Y', 'S', 1, 0x2c, 0x01, 0xd0, 0x02, 0, 0]
  expect header.le32(11) == crc.crc32(0, header[..11])
}

test "blocks are read back from pieces of any size" {
  expect payloads_of(framed(["one", "", "three"]), each(1..70)) == ["one", "", "three"]
}

test "input that's cut short anywhere is refused" {
  input = framed(["one", "two"])
  for size in 0..input.size { expect payloads_of(input[..size]) fails :truncated }
}

test "a flipped bit is refused, wherever it is" {
  input = framed(["one", "two"])
  for bit in 0..8 * input.size {
    var damaged = copy input
    damaged[bit / 8] ^= u8(1) << (bit % 8)
    expect payloads_of(damaged) fails _
  }
}

test "a block that's lost, repeated or moved is refused" {
  input = framed(["one", "two"])
  (header, one, two, last) = (input[..15], input[15..30], input[30..45], input[45..])
  expect payloads_of(concat([header, two, last])) fails :corrupt(15)
  expect payloads_of(concat([header, one, last])) fails :corrupt(30)
  expect payloads_of(concat([header, one, one, two, last])) fails :corrupt(30)
  expect payloads_of(concat([header, two, one, last])) fails :corrupt(15)
}

test "a failure says what's wrong" {
  expect payloads_of("GIF") fails :not_a_scan
  expect payloads_of("RAYS7") fails :unknown_version('7')
  expect payloads_of(framed([]) + [0], each(1, 27, 28)) fails :trailing_bytes(27)
}

test "a header with no detectors or no views in a turn is refused" {
  var header = copy framed([])[..11]
  at = each(5, 7)
  header.store_le16(at, 0)
  header.put_le32(crc.crc32(0, header))
  expect payloads_of(header) fails :corrupt(0)
}

test "an impossible size is refused before its payload arrives" {
  var input = copy framed([])[..15]
  (views, size) = each((u32(219), u32(100)), (1, 1 << 30))
  input.put_le32(views)
  input.put_le32(size)
  expect payloads_of(input) fails :corrupt(15)
}

test "a last block that has a payload is refused" {
  var writer = BlockWriter.new(geometry), input = List<u8>()
  writer.add(0, "lost", edit input)
  expect payloads_of(input) fails :corrupt(15)
}
