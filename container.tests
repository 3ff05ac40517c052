const geometry = Geometry { detectors: 300, views_per_turn: 720 }
const whole = Layout { geometry }
const sectioned = Layout { geometry, section_length: 1000 }

fn framed(payloads: [Str], layout: Layout = whole, memo: [u8] = []) -> List<u8> {
  var writer = BlockWriter.new(Header { layout, memo }), output = List<u8>()
  for payload in payloads { writer.add(1, payload, edit output) }
  writer.finish(edit output)
  output
}

fn payloads_of(input: [u8], piece_size: Int = 1000) -> List<Text> {
  var reader = BlockReader.new(), payloads = List<Text>()
  for piece in input.chunks(piece_size) {
    reader.push(piece)
    while reader.next() is some(block) { payloads.push(block.payload.utf8_lossy()) }
  }

  if not reader.has_ended { fail Damaged.truncated }
  expect reader.layout()?.geometry == geometry
  payloads
}

test "the header, worked by hand" {
  header = framed([])[..15]
  expect header[..11] == ['R', 'A', 'Y', 'S', 1, 0x2c, 0x01, 0xd0, 0x02, 0, 0]
  expect header.le32(11) == crc.crc32(0, header[..11])
}

test "blocks are read back from pieces of any size" {
  expect payloads_of(framed(["one", "", "three"]), each(1..70)) == ["one", "", "three"]
}

test "input that's cut short anywhere is refused" {
  input = framed(["one", "two"])
  for size in 0..input.size { expect payloads_of(input[..size]) fails :truncated }
}

test "a flipped bit is refused, wherever it is" {
  input = framed(["one", "two"])
  for bit in 0..8 * input.size {
    var damaged = copy input
    damaged[bit / 8] ^= u8(1) << (bit % 8)
    expect payloads_of(damaged) fails _
  }
}

test "a block that's lost, repeated or moved is refused" {
  input = framed(["one", "two"])
  (header, one, two, last) = (input[..15], input[15..30], input[30..45], input[45..])
  expect payloads_of(concat([header, two, last])) fails :corrupt(15)
  expect payloads_of(concat([header, one, last])) fails :corrupt(30)
  expect payloads_of(concat([header, one, one, two, last])) fails :corrupt(30)
  expect payloads_of(concat([header, two, one, last])) fails :corrupt(15)
}

test "a failure says what's wrong" {
  expect payloads_of("GIF") fails :not_a_scan
  expect payloads_of("RAYS7") fails :unknown_version('7')
  expect payloads_of(framed([]) + [0], each(1, 27, 28)) fails :trailing_bytes(27)
}

test "a header with no detectors or no views in a turn is refused" {
  var header = copy framed([])[..11]
  at = each(5, 7)
  header.store_le16(at, 0)
  header.put_le32(crc.crc32(0, header))
  expect payloads_of(header) fails :corrupt(0)
}

test "an impossible size is refused before its payload arrives" {
  var input = copy framed([])[..15]
  (views, size) = each((u32(219), u32(100)), (1, 1 << 30))
  input.put_le32(views)
  input.put_le32(size)
  expect payloads_of(input) fails :corrupt(15)
}

test "a last block that has a payload is refused" {
  (layout, start) = each((whole, 15), (sectioned, 19))
  var writer = BlockWriter.new(Header { layout }), input = List<u8>()
  writer.add(0, "lost", edit input)
  expect payloads_of(input) fails :corrupt(start)
}

test "the header of a scan with sections, worked by hand" {
  header = framed([], sectioned)[..19]
  expect header[..15] == ['R', 'A', 'Y', 'S', 2, 0x2c, 0x01, 0xd0, 0x02, 0, 0, 0xe8, 0x03, 0, 0]
  expect header.le32(15) == crc.crc32(0, header[..15])

  var reader = BlockReader.new()
  reader.push(header)
  expect reader.next() is none and reader.layout() == sectioned
}

test "a header with a section length of zero is refused" {
  var header = copy framed([], sectioned)[..11]
  header.put_le32(0)
  header.put_le32(crc.crc32(0, header))
  expect payloads_of(header) fails :corrupt(0)
}

fn with_label(layout: Layout) -> List<u8> {
  var writer = BlockWriter.new(Header { layout }), output = List<u8>()
  writer.add(0, "x".repeat(label_size), edit output)
  writer.add(1, "one", edit output)
  writer.finish(edit output)
  output
}

test "only a scan with sections may have a label" {
  expect payloads_of(with_label(sectioned), each(1, 1000)) == ["x".repeat(label_size), "one"]
  expect payloads_of(with_label(whole)) fails :corrupt(15)
}

test "the headers of scans with a memo, worked by hand" {
  expect framed([], whole, "kV")[..17]
    == ['R', 'A', 'Y', 'S', 3, 0x2c, 0x01, 0xd0, 0x02, 0, 0, 2, 0, 0, 0, 'k', 'V']

  header = framed([], sectioned, "kV")[..25]
  expect header[..15] == ['R', 'A', 'Y', 'S', 4, 0x2c, 0x01, 0xd0, 0x02, 0, 0, 0xe8, 0x03, 0, 0]
  expect header[15..21] == [2, 0, 0, 0, 'k', 'V']
  expect header.le32(21) == crc.crc32(0, header[..21])
}

test "a header with a memo is read back, and so are the blocks after it" {
  layout = each(whole, sectioned)
  input = framed(["one", "two"], layout, "kV")
  expect Header.read(input) == Header { layout, memo: "kV".bytes }
  expect payloads_of(input, each(1, 7, 1000)) == ["one", "two"]
}

test "a memo's size that's zero or impossible is refused before the memo arrives" {
  var input = copy framed([], whole, "kV")[..11]
  input.put_le32(each(0, u32(memos.max_stored_size + 1)))
  expect payloads_of(input) fails :corrupt(0)
}
