// The bytes of a header and its blocks, all at once. The writer and the reader each claim to follow
// this, however their bytes are divided.

part of container

pub spec data Frame { views: u32, payload: List<u8> } where payload.size <= u32.max_value()

// Some bytes that end with a checksum.
pub spec data Sealed { bytes: List<u8>, checksum: u32 }

pub spec fn Frame.last() -> Frame { Frame { views: 0, payload: [] } }

pub spec fn Frame.is_within_limits(self, layout: Layout) -> Bool {
  if @views == 0 {
    return layout.section_length is not none and @payload.size == label_size
  }

  @views <= views_per_block(layout.geometry)
    and @payload.size <= max_payload_size(layout.geometry, @views)
}

spec fn four_bytes(n: u32) -> [u8] {
  [u8.wrap(n), u8.wrap(n >> 8), u8.wrap(n >> 16), u8.wrap(n >> 24)]
}

spec fn header_of(header: Header) -> [u8] {
  Header { layout, memo } = header
  detectors = u16(layout.geometry.detectors)
  magic.bytes
    + [header.version(), u8.wrap(detectors), u8.wrap(detectors >> 8)]
    + four_bytes(u32(layout.geometry.views_per_turn))
    + (if layout.section_length is some(length) { four_bytes(u32(length)) } else { [] })
    + (if memo.size > 0 { four_bytes(u32(memo.size)) + memo } else { [] })
}

pub spec fn Header.size(self) -> Int { fields_size(@version()) + @memo.size + checksum_size }

spec fn Frame.body(self) -> [u8] {
  four_bytes(@views) + four_bytes(u32(@payload.size)) + @payload
}

spec fn Sealed.followed_by(self, body: [u8]) -> Sealed {
  checksum = crc.crc32_of(@checksum, body)
  Sealed { bytes: @bytes + body + four_bytes(checksum), checksum }
}

pub spec fn framed(header: Header, frames: [Frame]) -> Sealed {
  last = frames.last() else return Sealed { bytes: [], checksum: 0 }.followed_by(header_of(header))
  framed(header, frames[..frames.size - 1]).followed_by(last.body())
}

// A whole file. Its frames leave out the last one, which has no views.
pub spec data File { header: Header, frames: List<Frame> }

pub spec fn File.bytes(self) -> [u8] { framed(@header, @frames + [Frame.last()]).bytes }

pub spec fn File.is_within_limits(self) -> Bool {
  every frame in @frames { frame.is_within_limits(@header.layout) }
}

pub spec fn BlockWriter.written(self) -> [u8] {
  if @has_started { framed(@header, @frames).bytes } else { [] }
}

// Whether all the input that has been read is a header and whole blocks, with the right checksums.
pub spec fn BlockReader.is_intact(self) -> Bool {
  header = @header
    else return @used == 0
      and @received == @input
      and @checksum == 0
      and @frames.size == 0
      and not @has_ended
  read = framed(header, if @has_ended { @frames + [Frame.last()] } else { @frames })
  @received == read.bytes + @unread() and @checksum == read.checksum
}

// Whether the input so far is the start of this file, and has been read as that.
pub spec fn BlockReader.is_reading(self, file: File) -> Bool {
  @is_intact()
    and file.is_within_limits()
    and @received.is_prefix_of(file.bytes())
    and @agrees_with(file)
}

pub spec fn BlockReader.agrees_with(self, file: File) -> Bool {
  (@header is none or @header == file.header)
    and @frames.is_prefix_of(file.frames)
    and (not @has_ended or @frames.size == file.frames.size)
}

proof fn framing_appends(header: Header, frames: [Frame], count: Int) {
  require 0 <= count <= frames.size
  decreases frames.size
  claim framed(header, frames[..count]).bytes.is_prefix_of(framed(header, frames).bytes)

  if count < frames.size { framing_appends(header, frames[..frames.size - 1], count) }
}

// Whether `input` is the start of `whole`, or all of it and more.
spec fn starts_like(input: [u8], whole: [u8]) -> Bool {
  every at in 0..min(input.size, whole.size) { input[at] == whole[at] }
}

spec fn with_checksum(checksum: u32, body: [u8]) -> [u8] {
  body + four_bytes(crc.crc32_of(checksum, body))
}

proof fn header_is_next(reader: BlockReader, file: File) {
  require reader.is_reading(file), reader.header is none
  claim starts_like(reader.unread(), with_checksum(0, header_of(file.header)))
  claim file.bytes().size > header_of(file.header).size + checksum_size

  framing_appends(file.header, file.frames, 0)
}

// The frame that comes after those that have been read.
spec fn BlockReader.next_frame(self, file: File) -> Frame {
  file.frames.get(@frames.size) else Frame.last()
}

proof fn frame_is_next(reader: BlockReader, file: File) {
  require reader.is_reading(file), reader.header is not none, not reader.has_ended

  spec bytes = with_checksum(reader.checksum, reader.next_frame(file).body())
  claim starts_like(reader.unread(), bytes)
  claim reader.unread().size >= bytes.size or reader.received.size < file.bytes().size

  all = file.frames + [Frame.last()]
  count = reader.frames.size
  framing_appends(file.header, all, count + 1)
}

pub spec fn frames_in(block: Block?) -> [Frame] {
  found = block else return []
  if found.payload.size > u32.max_value() { return [] }
  [Frame { views: found.views, payload: found.payload }]
}

// Whether as much of the frame as has arrived is at the start of the input.
spec fn has_frame(input: [u8], checksum: u32, frame: Frame) -> Bool {
  end = block_header_size + frame.payload.size
  (input.size < block_header_size
      or (input[..4] == four_bytes(frame.views)
        and input[4..8] == four_bytes(u32(frame.payload.size))))
    and (input.size < end + checksum_size
      or (input[..end] == frame.body()
        and input[block_header_size..end] == frame.payload
        and input[end..end + 4] == four_bytes(crc.crc32_of(checksum, frame.body()))))
}

proof fn frame_reads_back(input: [u8], checksum: u32, frame: Frame) {
  require starts_like(input, with_checksum(checksum, frame.body()))
  claim has_frame(input, checksum, frame)
}

spec fn has_header(input: [u8], header: Header) -> Bool {
  end = fields_size(header.version()) + header.memo.size
  starts_like(input, header_of(header))
    and (input.size < end + checksum_size
      or (input[..end] == header_of(header)
        and input[end..end + 4] == four_bytes(crc.crc32_of(0, header_of(header)))))
}
