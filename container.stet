// The frame around a packed scan. Every number is written with its lowest byte first.
//
//   header  "RAYS", the version (1 byte), detectors (2), views per turn (4), checksum (4)
//   blocks  how many views (4), the payload's size (4), the payload, checksum (4)
//
// The last block has no views and no payload. A checksum is the CRC-32 of all the bytes before it,
// apart from other checksums, so it also shows a block that was lost, repeated or moved.
//
// A scan without sections is in version 1. One with sections is in version 2, whose header has the
// section length (4) before its checksum, and which also has labels. A label is a block that has a
// payload but no views, and labels.stet says what's in it.
//
// Versions 3 and 4 are those two with a memo. Just before its checksum, the header then has the
// stored memo's size (4), which isn't 0, and the stored memo. memos.stet says how that's made.

part proofs/container

import crc
import ./memos { StoredMemo }

pub const magic = "RAYS"
pub const block_header_size = 8
pub const checksum_size = 4
const last_offset = 1 << 56

// What a block takes beside its payload.
pub const frame_size = block_header_size + checksum_size

// The size of a label's payload.
pub const label_size = 46

// A block has at most this many counts.
pub const block_counts = 1 << 16

// These limits are the sizes of the header's fields.
pub type Detectors = Int where 1 <= it <= 65_535
pub type ViewsPerTurn = Int where 1 <= it <= 4_294_967_295
pub type SectionLength = Int where 1 <= it <= 4_294_967_295

// The shape of a scan. Its views are evenly spaced, and there may be any number of them.
pub data Geometry { detectors: Detectors, views_per_turn: ViewsPerTurn }

// What the header and every label say.
pub data Layout { geometry: Geometry, section_length: SectionLength? = none }

pub data Header { layout: Layout, memo: StoredMemo = [] }

fn Header.version(self) -> u8 {
  version: u8 = if @layout.section_length is none { 1 } else { 2 }
  if @memo.is_empty() { version } else { version + 2 }
}

fn has_sections(version: u8) -> Bool { version is 2 | 4 }
fn has_memo(version: u8) -> Bool { version is 3 | 4 }

// What a header takes before its memo and its checksum.
fn fields_size(version: u8) -> Size {
  11 + 4 * Int(has_sections(version)) + 4 * Int(has_memo(version))
}

// This many bytes are enough to tell any header's size.
pub const max_fields_size = fields_size(4)

// Returns the size of the header that these bytes start with, checksum and all, or none if they're
// too few to tell. A memo's size is limited as a payload's is.
pub fn header_size(bytes: [u8]) -> Size? fails Damaged {
  if not magic.bytes.starts_with(bytes.first_items(magic.size)) { fail :not_a_scan }
  version = try bytes.get(magic.size)
  if version is not 1..=4 { fail :unknown_version(version) }
  if not has_memo(version) { return fields_size(version) + checksum_size }

  memo_size = try bytes.le32(fields_size(version) - 4)
  if memo_size == 0 or memo_size > memos.max_stored_size { fail :corrupt(0) }
  fields_size(version) + memo_size + checksum_size
}

// A number is the offset of the header or block that's corrupt, or of the first extra byte.
pub type Damaged =
  | not_a_scan
  | unknown_version(u8)
  | truncated
  | corrupt(Size)
  | trailing_bytes(Size)

Damaged is Shown {
  fn text(self) -> Text {
    match self {
      :not_a_scan => "this isn't a packed scan"
      :unknown_version(number) => "the scan is in version {number} of the format, which is unknown"
      :truncated => "the scan is cut short"
      :corrupt(offset) => "the part of the scan that starts at byte {offset} is corrupt"
      :trailing_bytes(offset) => "there's more data after the scan, at byte {offset}"
    }
  }
}

pub fn views_per_block(geometry: Geometry) -> Int { block_counts / geometry.detectors }

// A reader refuses a larger size at once, so that a damaged one can't make it hoard input. Whoever
// writes a block has to prove that it's within this, so the limit can't refuse a good one.
pub fn max_payload_size(geometry: Geometry, views: u32) -> Int {
  4 * Int(views) * (geometry.detectors + 1) + 64
}

pub fn is_possible(geometry: Geometry, views: u32, payload_size: Size) -> Bool {
  views <= views_per_block(geometry) and payload_size <= max_payload_size(geometry, views)
}

// The header is written along with the first block.
pub type BlockWriter {
  pub readonly header: Header,
  has_started: Bool = false,
  pub readonly checksum: u32 = 0,

  // How many bytes have been written. It wraps, as a label's field would, after 16 EiB.
  pub readonly offset: u64 = 0,
  pub readonly frames: ProofOnly<List<Frame>> = proof_only([]),
}
  claim if @has_started {
    @checksum == framed(@header, @frames).checksum
  } else {
    @checksum == 0 and @frames.size == 0
  }

pub fn BlockWriter.new(take header: Header) -> BlockWriter { BlockWriter { header } }

pub fn BlockWriter.add(edit self, views: u32, payload: [u8], edit output: List<u8>) {
  proved require views <= views_per_block(@header.layout.geometry)
  proved require payload.size <= max_payload_size(@header.layout.geometry, views)
  claim @frames == old @frames + [Frame { views, payload }] and @has_started
  claim (old output).is_prefix_of(output)
    and @written() == (old self).written() + output[old output.size..]

  @start(edit output)

  from = output.size
  output.put_le32(views)
  output.put_le32(u32(payload.size))
  output.extend(payload)
  prove output[from..] == Frame { views, payload }.body()
  seal(from, edit @checksum, edit output)
  @offset +%= u64(output.size - from)
  @frames = proof_only(@frames + [Frame { views, payload }])
}

pub fn BlockWriter.finish(edit self, edit output: List<u8>) {
  claim (old output).is_prefix_of(output)
  claim (old self).written() + output[old output.size..]
    == File { header: @header, frames: old @frames }.bytes()

  @add(0, [], edit output)
}

// Writes the header, unless that has been done.
pub fn BlockWriter.start(edit self, edit output: List<u8>) {
  claim @has_started and (old output).is_prefix_of(output)
  claim @written() == (old self).written() + output[old output.size..]

  if @has_started { return }
  (from, layout) = (output.size, @header.layout)
  output.extend(magic)
  output.push(@header.version())
  output.put_le16(u16(layout.geometry.detectors))
  output.put_le32(u32(layout.geometry.views_per_turn))
  if layout.section_length is some(length) { output.put_le32(u32(length)) }
  if not @header.memo.is_empty() {
    output.put_le32(u32(@header.memo.size))
    output.extend(@header.memo)
  }

  seal(from, edit @checksum, edit output)
  @offset +%= u64(output.size - from)
  @has_started = true
}

fn seal(from: Size, edit checksum: u32, edit output: List<u8>) {
  require from <= output.size

  checksum = crc.crc32(checksum, output[from..])
  output.put_le32(checksum)
}

pub data Block { geometry: Geometry, views: u32, payload: List<u8>, offset: Size }

pub fn Block.is_label(self) -> Bool { @views == 0 }

// `input[used..]` is yet to be read, and starts at `offset` in the scan.
pub type BlockReader {
  pub readonly header: Header? = none,
  pub readonly has_ended: Bool = false,

  // Whether a block's checksum has shown that it was written after this very header.
  pub readonly is_header_confirmed: Bool = false,
  input: List<u8> = [],
  used: Size = 0,
  offset: Size = 0,
  checksum: u32 = 0,

  // All the input so far, and the blocks that have been returned.
  pub readonly received: ProofOnly<List<u8>> = proof_only([]),
  pub readonly frames: ProofOnly<List<Frame>> = proof_only([]),
} where used <= input.size
  claim @header is not none or not @has_ended
  claim @is_header_confirmed or (@frames.size == 0 and not @has_ended)

pub fn BlockReader.new() -> BlockReader { BlockReader {} }

// Starts at the block that's at `offset`, given the checksum that comes before it.
pub fn BlockReader.resume(layout: Layout, offset: Size, checksum: u32) -> BlockReader {
  BlockReader { header: Header { layout }, offset, checksum }
}

pub fn BlockReader.layout(self) -> Layout? { @header?.layout }

// Reads the header that these bytes start with.
pub fn Header.read(bytes: [u8]) -> Header fails Damaged {
  claim if succeeds { header_size(bytes) == result.size() }

  var reader = BlockReader.new()
  reader.push(bytes.first_items(header_size(bytes) else fail :truncated))
  reader.read_header()
  reader.header else fail :truncated
}

// Whether a whole block ends with the right checksum, given the one that comes before it.
pub fn is_sealed(block: [u8], checksum_before: u32) -> Bool {
  end = block.size - checksum_size
  end >= 0 and block.load_le32(end) == crc.crc32(checksum_before, block[..end])
}

pub spec fn BlockReader.unread(self) -> [u8] { @input[@used..] }
pub spec fn BlockReader.bytes_kept(self) -> Int { @input.size }

pub const max_header_size = max_fields_size + memos.max_stored_size + checksum_size

// The most that a block can take, with its frame. That's for one detector, and is about 512 KiB.
pub const max_block_size = block_header_size + 8 * block_counts + 64 + checksum_size

pub fn BlockReader.push(edit self, bytes: [u8]) {
  claim @unread() == (old self).unread() + bytes and @received == old @received + bytes
  claim if (old self).is_intact() { @is_intact() }

  // Input that has been read is dropped once there's as much of it as there is left to read.
  claim @bytes_kept() <= 2 * (old self).unread().size + bytes.size

  if @used >= @input.size / 2 {
    used = replace(edit @used, 0)
    @input.remove_range(0, used)
  }

  @input.extend(bytes)
  @received = proof_only(@received + bytes)
}

// Returns the next block of views or label, or none if more input is needed or the scan has ended.
pub fn BlockReader.next(edit self) -> Block? fails Damaged {
  claim if succeeds and result is some(block) {
    @layout()?.geometry == block.geometry
      and block.views <= views_per_block(block.geometry)
      and block.payload.size <= max_payload_size(block.geometry, block.views)
  }

  claim if old @header is not none { @header == old @header }

  claim @unread().size <= (old self).unread().size
  claim if succeeds and result is some(block) {
    @unread().size + frame_size + block.payload.size <= (old self).unread().size
  }

  // It never waits for more than one block.
  claim if succeeds and result is none { @unread().size < max_block_size }
  claim @bytes_kept() == (old self).bytes_kept() and @received == old @received

  // It only gets past blocks whose checksums are right, and nothing may follow the last.
  claim if succeeds and (old self).is_intact() { @is_intact() }
  claim if succeeds { @frames == old @frames + frames_in(result) }
  claim if succeeds and @has_ended { result is none and @unread().size == 0 }

  // It refuses nothing that the writer wrote, and only waits if some of that is still to come.
  claim every file: File {
    if (old self).is_reading(file) {
      succeeds
        and @is_reading(file)
        and (result is not none or @has_ended or @received.size < file.bytes().size)
    }
  }

  if @header is none { @read_header() }
  layout = try @layout()
  if not @has_ended and @read_block(layout) is some(block) { return block }
  if @has_ended and @used < @input.size { fail :trailing_bytes(@offset) }
  none
}

fn BlockReader.read_block(edit self, layout: Layout) -> Block? fails Damaged {
  proved require @layout() == layout and not @has_ended
  claim if succeeds and result is some(block) {
    block.geometry == layout.geometry
      and block.views <= views_per_block(layout.geometry)
      and block.payload.size <= max_payload_size(layout.geometry, block.views)
      and not @has_ended
  }

  claim @unread().size <= (old self).unread().size
  claim if succeeds and result is some(block) {
    @unread().size + frame_size + block.payload.size <= (old self).unread().size
  }

  claim if succeeds and result is none and not @has_ended { @unread().size < max_block_size }
  claim if succeeds { @frames == old @frames + frames_in(result) }
  claim if succeeds and (old self).is_intact() { @is_intact() }
  claim every file: File {
    if (old self).is_reading(file) {
      succeeds
        and @is_reading(file)
        and (result is not none or @has_ended or @received.size < file.bytes().size)
    }
  }

  prove every file: File {
    if @is_reading(file) {
      has_frame(@unread(), @checksum, @next_frame(file))
        and (@unread().size >= 12 + @next_frame(file).payload.size
          or @received.size < file.bytes().size)
    }
  } by {
    frame_is_next(self, file)
    frame_reads_back(@unread(), @checksum, @next_frame(file))
  }

  geometry = layout.geometry
  views = try @input.le32(@used)
  size = Int(try @input.le32(@used + 4))
  if not is_possible(geometry, views, size) { fail :corrupt(@offset) }

  offset = @offset
  start = block_header_size + try @take_sealed(block_header_size + size)
  spec frame = Frame { views, payload: @input[start..start + size] }
  prove (old self).unread()[..block_header_size + size] == frame.body()
  prove every file: File {
    if (old self).is_reading(file) { frame == (old self).next_frame(file) }
  }

  @is_header_confirmed = true
  if views > 0 or (size == label_size and layout.section_length is not none) {
    @frames = proof_only(@frames + [frame])
    return Block { geometry, views, payload: @input[start..start + size], offset }
  }

  if size > 0 { fail :corrupt(offset) }
  @has_ended = true
  none
}

// Sets `header`, unless the header hasn't all arrived.
fn BlockReader.read_header(edit self) fails Damaged {
  proved require @header is none
  claim @unread().size <= (old self).unread().size
  claim if succeeds and @header is none { @unread().size < max_header_size }
  claim if succeeds and @header is some(header) {
    header_size(old @input[old @used..]) == header.size()
  }

  claim if succeeds and (old self).is_intact() { @is_intact() }
  claim every file: File {
    if (old self).is_reading(file) {
      succeeds and @is_reading(file) and (@header is not none or @received.size < file.bytes().size)
    }
  }

  prove every file: File {
    if @is_reading(file) {
      has_header(@unread(), file.header)
        and file.bytes().size > header_of(file.header).size + checksum_size
    }
  } by {
    header_is_next(self, file)
  }

  size = (header_size(@input[@used..]) else return) - checksum_size
  start = @take_sealed(size) else return
  version = @input[start + magic.size]
  geometry = Geometry {
    detectors: Detectors.of(@input.load_le16(start + 5)) else fail :corrupt(0),
    views_per_turn: ViewsPerTurn.of(@input.load_le32(start + 7)) else fail :corrupt(0),
  }

  var layout = Layout { geometry }
  if has_sections(version) {
    length = SectionLength.of(@input.load_le32(start + 11)) else fail :corrupt(0)
    layout.section_length = length
  }

  @header = Header { layout, memo: @input[start + fields_size(version)..start + size] }
}

// Moves past this many bytes and their checksum, and returns where they start in `input`. Returns
// none if they haven't all arrived.
fn BlockReader.take_sealed(edit self, size: Size) -> Size? fails Damaged {
  spec unread = (old self).unread()
  claim fails
    == (unread.size >= size + 4
      and unread[size..size + 4] != four_bytes(crc.crc32_of(old @checksum, unread[..size])))
  claim if succeeds {
    if unread.size < size + checksum_size {
      result is none and identical(self, old self)
    } else {
      result == old @used
        and @used == old @used + size + checksum_size
        and @checksum == crc.crc32_of(old @checksum, unread[..size])
        and unread == with_checksum(old @checksum, unread[..size]) + @unread()
    }
  }

  start = @used
  checksum = try @input.le32(start + size)
  if checksum != crc.crc32(@checksum, @input[start..start + size]) { fail :corrupt(@offset) }

  @checksum = checksum
  @used += size + checksum_size
  @offset = offset_after(@offset, size + checksum_size)
  start
}

// An offset is only reported, so a scan that outgrows it, at 64 PiB, isn't stopped.
pub fn offset_after(offset: Size, size: Size) -> Size { min(offset + size, last_offset) }
