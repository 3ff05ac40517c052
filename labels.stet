// The labels that let a reader start in the middle of a scan.
//
// The first section starts with the header, and each later one with a label. One more label comes
// just before the last block, so it's at a known distance from the end of the file. A label's
// payload has these, each with its lowest byte first:
//
//   detectors (2), views per turn (4), section length (4)
//   how many views come before it (8)
//   its own offset in the file, plus the stored memo's CRC-32, which is 0 if there's none (8)
//   the offset of the section before it (8)
//   the offset of the section that `skip_from` names (8)
//   the checksum that comes before it (4)
//
// An index of every section would grow in the encoder's memory. These offsets take its place. The
// memo's CRC-32 lets a reader of just the file's two ends tell that the memo is this scan's.

import crc
import ./container { Detectors, Geometry, Layout, SectionLength, ViewsPerTurn, label_size }

// What a label takes in the file.
pub const block_size = container.frame_size + label_size

// Only a scan with sections has labels.
pub type SectionedLayout = Layout where it.section_length is not none

fn length_in(layout: SectionedLayout) -> SectionLength { layout.section_length else never }

pub data Label {
  layout: SectionedLayout,
  views_before: u64,
  stamp: u64,
  previous: u64,
  skip: u64,
  checksum_before: u32,
}

pub fn Label.payload(self) -> List<u8> {
  claim result.size == label_size

  var bytes = List<u8>()
  bytes.put_le16(u16(@layout.geometry.detectors))
  bytes.put_le32(u32(@layout.geometry.views_per_turn))
  bytes.put_le32(u32(@section_length()))
  bytes.put_le64(@views_before)
  bytes.put_le64(@stamp)
  bytes.put_le64(@previous)
  bytes.put_le64(@skip)
  bytes.put_le32(@checksum_before)
  bytes
}

// Returns the label that these bytes start with, if they do and it's intact.
pub fn Label.read(bytes: [u8]) -> Label? {
  claim if result is not none { bytes.size >= block_size }

  block = try bytes.slice(0, block_size)
  if block.load_le32(0) != 0 or block.load_le32(4) != label_size { return none }

  payload = block[container.block_header_size..]
  geometry = Geometry {
    detectors: try Detectors.of(payload.load_le16(0)),
    views_per_turn: try ViewsPerTurn.of(payload.load_le32(2)),
  }

  label = Label {
    layout: Layout { geometry, section_length: try SectionLength.of(payload.load_le32(6)) },
    views_before: payload.load_le64(10),
    stamp: payload.load_le64(18),
    previous: payload.load_le64(26),
    skip: payload.load_le64(34),
    checksum_before: payload.load_le32(42),
  }

  if container.is_sealed(block, label.checksum_before) { label } else { none }
}

pub fn Label.section_length(self) -> SectionLength { length_in(@layout) }

// The number of the section that it starts. The last label comes after every section.
pub fn Label.section(self) -> u64 { @views_before.ceil_div(u64(@section_length())) }

// Whether it was written at this offset, in a scan with this layout and this memo.
pub fn Label.belongs(self, layout: Layout, memo_checksum: u32, offset: Size) -> Bool {
  @layout == layout and @stamp == u64(offset) + memo_checksum
}

pub fn checksum_of(stored_memo: [u8]) -> u32 { crc.crc32(0, stored_memo) }

// Clears the lowest set bit of a section's number. With such skips and single steps, any earlier
// section can be reached in about half the square of the number's width.
pub fn skip_from(section: u64) -> u64 {
  require section > 0

  section & (section - 1)
}

// Counts an encoder's views into sections, and makes their labels. Its u64s wrap, as the format's
// fields would, after 2^64 views or bytes.
pub type Labeler {
  pub readonly layout: SectionedLayout,
  memo_checksum: u32,
  pub readonly views_in_section: Size = 0,
  section: u64 = 0,
  views_before: u64 = 0,
  offset: u64 = 0,

  // For each count of set bits, the offset of the latest section whose number has that many. The
  // one with a bit fewer than a new section is the one that it skips to.
  offsets: [u64; 65] = [0; 65],
} where views_in_section <= length_in(layout)

pub fn Labeler.new(layout: SectionedLayout, stored_memo: [u8] = []) -> Labeler {
  Labeler { layout, memo_checksum: checksum_of(stored_memo) }
}

pub fn Labeler.section_length(self) -> SectionLength { length_in(@layout) }
pub fn Labeler.is_full(self) -> Bool { @views_in_section == @section_length() }

// Returns whether that was the section's last.
pub fn Labeler.count_view(edit self) -> ignorable Bool {
  require not @is_full()

  @views_in_section += 1
  @is_full()
}

// Starts a section at this offset, and returns its label.
pub fn Labeler.next(edit self, offset: u64, checksum_before: u32) -> Label {
  claim @views_in_section == 0 and @layout == old @layout and result.layout == @layout

  @section +%= 1
  @views_before +%= u64(@views_in_section)
  @views_in_section = 0

  bits = @section.count_ones()
  @offsets[bits] = offset
  Label {
    layout: @layout,
    views_before: @views_before,
    stamp: offset +% u64(@memo_checksum),
    previous: replace(edit @offset, offset),
    skip: if bits > 0 { @offsets[bits - 1] } else { 0 },
    checksum_before,
  }
}
