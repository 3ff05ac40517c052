fn in_sections_of(section_length: SectionLength) -> SectionedLayout {
  Layout { geometry: Geometry { detectors: 300, views_per_turn: 720 }, section_length }
}

test "a label, worked by hand" {
  var labeler = Labeler.new(in_sections_of(10))
  for _ in 0..10 { labeler.count_view() }
  _ = labeler.next(0x100, 0)
  for _ in 0..3 { labeler.count_view() }

  expect labeler.next(0x234, 0xaabb_ccdd).payload() == concat([
    [0x2c, 0x01, 0xd0, 0x02, 0, 0, 10, 0, 0, 0],
    u64(13).le_bytes(),
    u64(0x234).le_bytes(),
    u64(0x100).le_bytes(),
    u64(0).le_bytes(),
    [0xdd, 0xcc, 0xbb, 0xaa],
  ])
}

test "each label points at the section before it, and at the one that it skips to" {
  var labeler = Labeler.new(in_sections_of(1))
  for section in u64(1)..5000 {
    labeler.count_view()
    label = labeler.next(100 * section, 0)
    expect label.views_before == section and label.previous == 100 * (section - 1)
    expect label.skip == 100 * skip_from(section)
  }
}

test "a label reads back, unless a bit is flipped" (label: Label, bit: u16) {
  var block = concat([u32(0).le_bytes(), u32(label_size).le_bytes(), label.payload()])
  block.put_le32(crc.crc32(label.checksum_before, block))
  expect Label.read(block) == label

  block[bit / 8 % block_size] ^= u8(1) << (bit % 8)
  expect Label.read(block) is none
}

test "a label belongs only at its offset, and with its memo" {
  var labeler = Labeler.new(in_sections_of(1), "120 kV")
  labeler.count_view()
  label = labeler.next(0x100, 0)
  expect label.stamp == 0x100 + u64(crc.crc32(0, "120 kV"))
  expect label.belongs(label.layout, checksum_of("120 kV"), 0x100)
  expect not label.belongs(label.layout, checksum_of("120 kV"), 0x101)
  expect not label.belongs(label.layout, checksum_of(each("", "140 kV")), 0x100)
}
