// Reads parts of a packed scan that isn't in memory.
//
// The calls here take a function `fetch`, which is given an offset and a size, and returns those
// bytes of the file. Its failures are passed on.
//
// The file may be replaced between any two fetches. So each header or label is compared with the
// header that `open` read, and each block's checksum shows that it follows one of those.

import ./block_views { views_of }
import ./container { Block, BlockReader, Damaged, Geometry, Header, Layout, SectionLength }
import ./labels { Label }
import ./memos
import ./views { ViewCoder }

// Blocks are fetched in pieces of this size.
const piece_size = 1 << 16

// A scan with sections ends with a label and the last block.
const ending_size = labels.block_size + container.frame_size

// What a packed scan holds.
pub type ScanFile {
  pub readonly geometry: Geometry,
  pub readonly section_length: SectionLength?,
  pub readonly views: Size,

  // It's empty if the scan has none.
  pub readonly memo: List<u8>,
  source: Source,

  // The label at the end, if there are sections.
  last_label: Label?,
} where last_label is none or source.size >= ending_size
  claim @source.header.layout == Layout { geometry: @geometry, section_length: @section_length }
  claim if @last_label is some(label) { label.layout == @source.header.layout }

// The file as `open` found it. `memo_checksum` is what each label should have of the header's memo.
type Source { size: Size, header: Header, memo_checksum: u32 }

// Whether a label that was fetched from this offset was written there, in this very file.
fn Source.owns(self, label: Label, offset: Size) -> Bool {
  label.belongs(@header.layout, @memo_checksum, offset)
}

// Learns about a file of `size` bytes. One with sections is only read at its two ends, and one
// without is read whole.
pub fn ScanFile.open<E>(size: Size, fetch: fn(Size, Size) -> List<u8> fails E) -> ScanFile
    fails Damaged | E {
  claim terminates

  header = fetch_header(size, fetch)
  Layout { geometry, section_length } = header.layout
  memo = memos.restore(header.memo)
  source = Source { size, memo_checksum: labels.checksum_of(header.memo), header }
  (views, last_label): (Size, Label?) = if section_length is none {
    (source.count_views(fetch), none)
  } else {
    label = source.read_ending(fetch)
    (Size.of(label.views_before) else fail Damaged.corrupt(size - ending_size), some(label))
  }

  ScanFile { geometry, section_length, views, memo, source, last_label }
}

// Only a header with a memo takes a second fetch.
fn fetch_header<E>(size: Size, fetch: fn(Size, Size) -> List<u8> fails E) -> Header
    fails Damaged | E {
  var bytes = fetch_exactly(0, min(size, container.max_fields_size), fetch)
  end = container.header_size(bytes) else fail Damaged.truncated
  if end > size { fail Damaged.truncated }
  if end > bytes.size {
    bytes.append(fetch_exactly(bytes.size, end - bytes.size, fetch))
  }

  Header.read(bytes)
}

fn Source.count_views<E>(self, fetch: fn(Size, Size) -> List<u8> fails E) -> Size
    fails Damaged | E {
  var feed = Feed.from_start(self), views: Size = 0
  while feed.next(fetch) is some(block) {
    decreases feed.bytes_left()

    views = Size.of(views + block.views) else fail Damaged.corrupt(block.offset)
  }

  views
}

// Returns the last label. It has to agree with the header, and be where it was written, or else it
// could be from another scan.
fn Source.read_ending<E>(self, fetch: fn(Size, Size) -> List<u8> fails E) -> Label
    fails Damaged | E {
  claim if succeeds { @size >= ending_size and result.layout == @header.layout }

  offset = Size.of(@size - ending_size) else fail Damaged.truncated
  bytes = fetch_exactly(offset, ending_size, fetch)
  label = Label.read(bytes) else fail Damaged.truncated
  if not @owns(label, offset) { fail Damaged.corrupt(offset) }

  var blocks = BlockReader.resume(label.layout, offset, label.checksum_before)
  blocks.push(bytes)
  _ = blocks.next()  // This is the label.
  _ = blocks.next()
  if not blocks.has_ended { fail Damaged.truncated }
  label
}

// A range ran past the end of a scan, which has this many views.
pub data PastTheEnd { views: Size }

PastTheEnd is Shown {
  fn text(self) -> Text {
    "the range runs past the end of the scan, which has {@views.with_noun("view", "views")}"
  }
}

pub type RangeReader {
  feed: Feed,
  coder: ViewCoder,

  // The views that come before the range in its first section. They're only decoded to predict it.
  to_skip: Size,
  pub readonly views_left: Size,

  // The views of the latest block that haven't been handed out.
  ready: Deque<List<u16>> = Deque(),
  damage: Damaged? = none,
}
  claim @feed.header()?.layout.geometry == @coder.geometry()

// Finds the section that has view `first`, and returns a reader for `count` views from that one on.
pub fn ScanFile.range<E>(
  self,
  first: Size,
  count: Size,
  fetch: fn(Size, Size) -> List<u8> fails E,
) -> RangeReader fails PastTheEnd | Damaged | E {
  claim terminates
  claim if first + count > @views { fails PastTheEnd { views } and views == @views }
  claim if first <= @views and count == 0 { succeeds }
  claim if succeeds {
    result.views_left == count and result.feed.header()?.layout == @source.header.layout
  }

  if first + count > @views { fail PastTheEnd { views: @views } }

  var feed = Feed.from_start(@source), to_skip = first
  if count > 0 and @last_label is some(last) and first >= last.section_length() {
    to_skip = first % last.section_length()
    feed = @source.find_section(u64(first / last.section_length()), last, fetch)
  }

  RangeReader { feed, coder: ViewCoder.new(@geometry), to_skip, views_left: count }
}

// Follows the labels back from the last, and returns a feed that starts at this section's.
fn Source.find_section<E>(
  self,
  wanted: u64,
  last: Label,
  fetch: fn(Size, Size) -> List<u8> fails E,
) -> Feed fails Damaged | E {
  require @size >= ending_size
  claim if succeeds { result.header()?.layout == @header.layout }

  var label = last, section = last.section()
  var at = @size - ending_size
  while section > wanted {
    decreases section

    (number, offset) = if labels.skip_from(section) >= wanted {
      (labels.skip_from(section), label.skip)
    } else {
      (section - 1, label.previous)
    }

    if i128(offset) + labels.block_size > at { fail Damaged.corrupt(at) }
    (section, at) = (number, Int(offset))
    label = Label.read(fetch_exactly(at, labels.block_size, fetch)) else fail Damaged.corrupt(at)
    if not @owns(label, at) or label.section() != section { fail Damaged.corrupt(at) }
  }

  Feed { blocks: BlockReader.resume(@header.layout, at, label.checksum_before), at, size: @size }
}

// Returns the next view, or none after the last. Once it has failed as damaged, every call does. If
// it's `fetch` that failed, you may try again.
pub fn RangeReader.next<E>(edit self, fetch: fn(Size, Size) -> List<u8> fails E) -> List<u16>?
    fails Damaged | E {
  claim terminates

  // It never stops early without failing, and never gives more views than were asked for.
  claim if succeeds { (result is none) == (old @views_left == 0) }
  claim @views_left == old @views_left - Int(succeeds and result is not none)
  claim if old @damage is not none { fails and identical(self, old self) }

  if @damage is some(damage) { fail damage }
  if @views_left == 0 { return none }
  while @ready.is_empty() {
    decreases @feed.bytes_left()

    @read_block(fetch) catch Damaged(damage) {
      @damage = damage
      fail damage
    }
  }

  @views_left -= 1
  @ready.pop_front()
}

fn RangeReader.read_block<E>(edit self, fetch: fn(Size, Size) -> List<u8> fails E)
    fails Damaged | E {
  block = @feed.next(fetch) else fail Damaged.truncated
  @ready = views_of(block, edit @coder) else fail Damaged.corrupt(block.offset)
  while @to_skip > 0 and @ready.pop_front() is not none { @to_skip -= 1 }
}

// Fetches a file's bytes from `at` on, as `blocks` needs them.
type Feed {
  blocks: BlockReader,
  at: Size,
  size: Size,

  // The header that the file has to start with, until it's known to. A memo can be long, so it's
  // only compared once.
  expected: Header? = none,
} where at <= size

fn Feed.from_start(source: Source) -> Feed {
  Feed { blocks: BlockReader.new(), at: 0, size: source.size, expected: source.header }
}

spec fn Feed.header(self) -> Header? { @expected else @blocks.header }

spec fn Feed.bytes_left(self) -> Int { @size - @at + @blocks.unread().size }

// Returns none at the end of the scan.
fn Feed.next<E>(edit self, fetch: fn(Size, Size) -> List<u8> fails E) -> Block? fails Damaged | E {
  claim if succeeds and result is not none { @bytes_left() < (old self).bytes_left() }

  // It gives nothing that comes after another header than its own, not even the end.
  claim if (old self).header() is some(header) {
    @header() == header and (fails or @blocks.header == header)
  }

  claim if succeeds and result is some(block) { @header()?.layout.geometry == block.geometry }

  loop {
    decreases @size - @at
    invariant @bytes_left() <= (old self).bytes_left()

    block = @blocks.next()
    if @expected is some(expected) and @blocks.header is some(found) {
      if found != expected { fail Damaged.corrupt(0) }
      @expected = none
    }

    if block is not none { return block }
    if @at == @size { break }
    piece = fetch_exactly(@at, min(piece_size, @size - @at), fetch)
    @blocks.push(piece)
    @at += piece.size
  }

  if not @blocks.has_ended { fail Damaged.truncated }
  none
}

// If bytes are missing, the file is shorter than the caller said.
fn fetch_exactly<E>(offset: Size, size: Size, fetch: fn(Size, Size) -> List<u8> fails E) -> List<u8>
    fails Damaged | E {
  claim if succeeds { result.size == size }

  bytes = fetch(offset, size)
  if bytes.size != size { fail Damaged.truncated }
  bytes
}
