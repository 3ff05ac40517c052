// Reads parts of a packed scan that isn't in memory.
//
// The calls here take a function `fetch`, which is given an offset and a size, and returns those
// bytes of the file. Its failures are passed on.

import ./container { Block, BlockReader, Damaged, Geometry, Layout, SectionLength }
import ./labels { Label }

// Blocks are fetched in pieces of this size.
const piece_size = 1 << 16

// A scan with sections ends with a label and the last block.
const ending_size = labels.block_size + container.frame_size

// What a packed scan holds.
pub type ScanFile {
  pub readonly geometry: Geometry,
  pub readonly section_length: SectionLength?,
  pub readonly views: Size,
  size: Size,

  // The label at the end, if there are sections.
  last_label: Label?,
}

// Learns about a file of `size` bytes. One with sections is only read at its two ends, and one
// without is read whole.
pub fn ScanFile.open<E>(size: Size, fetch: fn(Size, Size) -> List<u8> fails E) -> ScanFile
    fails Damaged | E {
  claim terminates

  layout = container.layout_of(fetch_exactly(0, min(size, container.max_header_size), fetch))
  Layout { geometry, section_length } = layout
  if section_length is none {
    views = count_views(size, fetch)
    return ScanFile { geometry, section_length, views, size, last_label: none }
  }

  label = read_ending(layout, size, fetch)
  views = Size.of(label.views_before) else fail Damaged.corrupt(size - ending_size)
  ScanFile { geometry, section_length, views, size, last_label: label }
}

fn count_views<E>(size: Size, fetch: fn(Size, Size) -> List<u8> fails E) -> Size fails Damaged | E {
  var feed = Feed { blocks: BlockReader.new(), at: 0, size }, views: Size = 0
  while feed.next(fetch) is some(block) {
    decreases feed.bytes_left()

    views = Size.of(views + block.views) else fail Damaged.corrupt(block.offset)
  }

  views
}

// Returns the last label. It has to agree with the header, and be where it was written, or else it
// could be from another scan.
fn read_ending<E>(layout: Layout, size: Size, fetch: fn(Size, Size) -> List<u8> fails E) -> Label
    fails Damaged | E {
  claim if succeeds { size >= ending_size }

  offset = Size.of(size - ending_size) else fail Damaged.truncated
  bytes = fetch_exactly(offset, ending_size, fetch)
  label = Label.read(bytes) else fail Damaged.truncated
  if not label.belongs(layout, offset) { fail Damaged.corrupt(offset) }

  var blocks = BlockReader.resume(layout, offset, label.checksum_before)
  blocks.push(bytes)
  _ = blocks.next()  // This is the label.
  _ = blocks.next()
  if not blocks.has_ended { fail Damaged.truncated }
  label
}

// Fetches a file's bytes from `at` on, as `blocks` needs them.
type Feed { blocks: BlockReader, at: Size, size: Size } where at <= size

spec fn Feed.bytes_left(self) -> Int { @size - @at + @blocks.unread().size }

// Returns none at the end of the scan.
fn Feed.next<E>(edit self, fetch: fn(Size, Size) -> List<u8> fails E) -> Block? fails Damaged | E {
  claim if succeeds and result is not none { @bytes_left() < (old self).bytes_left() }

  loop {
    decreases @size - @at
    invariant @bytes_left() <= (old self).bytes_left()

    if @blocks.next() is some(block) { return block }
    if @at == @size { break }
    piece = fetch_exactly(@at, min(piece_size, @size - @at), fetch)
    @blocks.push(piece)
    @at += piece.size
  }

  if not @blocks.has_ended { fail Damaged.truncated }
  none
}

// If bytes are missing, the file is shorter than the caller said.
fn fetch_exactly<E>(offset: Size, size: Size, fetch: fn(Size, Size) -> List<u8> fails E) -> List<u8>
    fails Damaged | E {
  claim if succeeds { result.size == size }

  bytes = fetch(offset, size)
  if bytes.size != size { fail Damaged.truncated }
  bytes
}
