// Finds the intact blocks in bytes that may have any damage.
//
// A block can only be checked given the checksum before it. So this searches for a header or a
// label, which can be checked alone, and follows the blocks after it until one fails. It then
// searches again from there, and never trusts a size that hasn't passed a checksum.
//
// Counts can spell a header, a label or a block, checksum and all, that reaches over a real
// section. So the blocks are followed on a trail that runs ahead of the search, and the search only
// catches up once the caller has vouched for a block. If the trail ends, the search goes on from
// where it was left.

import ./container { Block, Header, Layout, block_header_size, checksum_size }
import ./labels { Label }
import ./memos { StoredMemo }

pub const max_unread = labels.block_size + container.max_block_size

// A point between two blocks of a scan, with how many views and what checksum come before it.
pub data Point { layout: Layout, views: Size, checksum: u32 }

// A scan that's being followed. Its next block should come after `point`, and start `lead` bytes
// ahead of the search. If that's right after a header or a label, `section_offset` is where that
// starts in all the input.
pub data Trail { point: Point, lead: Size, section_offset: Size? = none }

// A trail leads to an intact block of views, or to the end of its scan.
pub type Find = views(FoundBlock) | end(Point)

// It has the point and the section offset of the trail that led to it, and the trail that leads on.
pub data FoundBlock { block: Block, start: Point, section_offset: Size?, onward: Trail }
  where onward.lead >= container.frame_size,
    onward.section_offset is none,
    onward.point.layout == start.layout,
    onward.point.views == start.views + block.views,
    block.geometry == start.layout.geometry,
    0 < block.views <= container.views_per_block(block.geometry)

// An intact header or label that the search has come to, and the trail that leads on from it. A
// label also knows the point before it.
data Start { kind: StartKind, onward: Trail }

type StartKind = header(StoredMemo) | label(Point)

type Reading<T> = intact(T) | incomplete | bad

// `input[at..]` is yet to be searched. The trail is never more than a label ahead of that.
pub type Salvager {
  input: List<u8> = [],
  at: Size = 0,

  // The offset of `input` in all that has been pushed.
  dropped: Size = 0,
  trail: Trail? = none,
  pub readonly has_all_input: Bool = false,

  // From the first header or label that was found.
  pub readonly first_layout: Layout? = none,

  // The latest header's memo, and the point where that scan's first view or its end should be.
  memo: StoredMemo = [],
  memo_point: Point? = none,
}
  where at <= input.size,
    at + (trail?.lead else 0) <= input.size,
    (trail?.lead else 0) <= labels.block_size
  claim @trail is none or @dropped + @at > 0

pub fn Salvager.new() -> Salvager { Salvager {} }

pub spec fn Salvager.bytes_kept(self) -> Int { @input.size }
pub fn Salvager.bytes_left(self) -> Size { @input.size - @at }
pub spec fn Salvager.work_left(self) -> Int { 2 * @bytes_left() + Int(@trail is not none) }
pub fn Salvager.is_through(self) -> Bool { @has_all_input and @bytes_left() == 0 }

// Whether any section that's still to be found starts after the first byte.
pub spec fn Salvager.is_under_way(self) -> Bool {
  @dropped + @at > 0 and @trail?.section_offset != some(0)
}

pub fn Salvager.push(edit self, bytes: [u8]) {
  claim if (old self).is_under_way() { @is_under_way() }

  // Input that has been searched is dropped once there's as much of it as there is left.
  claim @bytes_kept() <= 2 * (old self).bytes_left() + bytes.size

  if @at >= @bytes_left() {
    searched = replace(edit @at, 0)
    @input.remove_range(0, searched)
    @dropped = container.offset_after(@dropped, searched)
  }

  @input.extend(bytes)
}

fn Salvager.offset_of(self, index: Size) -> Size { container.offset_after(@dropped, index) }

// After this, a block that's incomplete is given up on.
pub fn Salvager.end_input(edit self) { @has_all_input = true }

// Returns the memo of the latest find, given the point before it, if it came before any view of its
// scan and the header was found. The point's checksum shows that it follows that very header.
pub fn Salvager.memo_at(self, point: Point) -> List<u8>? {
  if @memo_point == point { memos.restore(@memo) } else { none }
}

// Returns the next find, or none if the input has run out. The search goes on through the find's
// own bytes, unless you call `move_past`.
pub fn Salvager.next(edit self) -> Find? {
  claim if result is not none { @work_left() < (old self).work_left() }
  claim if result is some(:views(found)) { found.onward.lead <= @bytes_left() }

  claim if result is none and @has_all_input { @is_through() }
  claim if result is not none { @is_under_way() }
  claim if (old self).is_under_way() { @is_under_way() }
  claim if (old self).is_under_way() and result is some(:views(found)) {
    found.section_offset != some(0)
  }

  // It never waits for more than one block.
  claim if result is none { @bytes_left() < max_unread }
  claim @bytes_kept() == (old self).bytes_kept()

  loop {
    decreases @bytes_left()
    invariant if (old self).is_under_way() { @is_under_way() }

    if @trail is some(trail) {
      block_at = @at + trail.lead
      match read_block(@input[block_at..], @offset_of(block_at), trail) {
        :intact(find) => {
          @trail = none
          return find
        }
        :incomplete if not @has_all_input => return none
        :incomplete | :bad => @trail = none
      }
    }

    if not @find_section() { return none }
  }
}

// Looks for the next block right after the one that `next` has just returned.
pub fn Salvager.move_past(edit self, latest: FoundBlock) {
  require latest.onward.lead <= @bytes_left()
  claim @work_left() < (old self).work_left()

  // The block's checksum is still searched. If some of it was cut out, and the next section starts
  // with the same bytes, they'll have stood in for it, and the search mustn't miss them.
  @follow(latest.onward, skipped: latest.onward.lead - checksum_size)
}

// Takes up a trail, and moves the search toward it, past bytes where no other section can start.
fn Salvager.follow(edit self, trail: Trail, skipped: Size) {
  require 0 < skipped <= trail.lead <= @bytes_left()
  require trail.lead - skipped <= labels.block_size
  claim @bytes_left() < (old self).bytes_left()

  @at += skipped
  @trail = Trail { ..trail, lead: trail.lead - skipped }
}

// Starts a trail at the next header or label. Returns false if the input runs out first.
fn Salvager.find_section(edit self) -> Bool {
  require @trail is none
  claim if result { @bytes_left() < (old self).bytes_left() }
  claim result or @bytes_left() < container.max_header_size
  claim result or not @has_all_input or @is_through()

  // Waiting for enough bytes keeps the answer from depending on how the input is divided.
  least = if @has_all_input { 1 } else { labels.block_size }
  while @bytes_left() >= least {
    decreases @bytes_left()

    @at += junk_size(@input[@at..])
    match section_start(@input[@at..], @offset_of(@at)) {
      :intact(start) => {
        @follow(start.onward, skipped: start.bytes_to_skip())
        if @first_layout is none { @first_layout = start.onward.point.layout }
        @keep_memo(start)
        return true
      }
      :incomplete if not @has_all_input => return false
      :incomplete | :bad => @at += 1
    }
  }

  false
}

// A stored memo has no zeros, so no section can be within it, and only the checksum after it has to
// be searched. Any other header or label is searched from its second byte.
fn Start.bytes_to_skip(self) -> Int {
  if @kind is :header(memo) and not memo.is_empty() { @onward.lead - checksum_size } else { 1 }
}

// A header starts a new memo. A label right after it, as in a scan with no views, carries that on.
fn Salvager.keep_memo(edit self, start: Start) {
  match start.kind {
    :header(memo) => (@memo, @memo_point) = (memo, start.onward.point)
    :label(before) => if @memo_point == before { @memo_point = start.onward.point }
  }
}

// Counts bytes that plainly start no header or label, and always leaves a label's worth. Without
// this, a search through junk is three times as slow.
fn junk_size(bytes: [u8]) -> Size {
  claim result == 0 or result <= bytes.size - labels.block_size

  end = max(bytes.size - labels.block_size, 0)
  magic = container.magic.bytes.load_le32(0)
  for at in 0..end {
    if bytes.load_le32(at) == magic or bytes.load_le32(at + 4) == container.label_size { return at }
  }

  end
}

// Reads the header or label that these bytes start with. They're at `offset` in all the input.
fn section_start(bytes: [u8], offset: Size) -> Reading<Start> {
  claim if result is :intact(start) {
    0 < start.bytes_to_skip() <= start.onward.lead <= bytes.size
      and start.onward.lead - start.bytes_to_skip() <= labels.block_size
  }

  claim if result is :incomplete { bytes.size < container.max_header_size }

  if bytes.starts_with(container.magic) { return header_start(bytes, offset) }

  label = Label.read(bytes) else return :bad
  views = Size.of(label.views_before) else return :bad
  before = Point { layout: label.layout, views, checksum: label.checksum_before }
  point = Point { ..before, checksum: bytes.load_le32(labels.block_size - checksum_size) }
  onward = Trail { point, lead: labels.block_size, section_offset: offset }
  :intact(Start { kind: :label(before), onward })
}

fn header_start(bytes: [u8], offset: Size) -> Reading<Start> {
  size = (container.header_size(bytes) catch _ { return :bad }) else return :incomplete
  whole = bytes.slice(0, size) else return :incomplete
  header = Header.read(whole) catch _ { return :bad }

  // No encoder stores a zero in a memo, and one that has any could hide a section.
  if header.memo.has(0) { return :bad }

  point = Point { layout: header.layout, views: 0, checksum: whole.load_le32(size - checksum_size) }
  onward = Trail { point, lead: size, section_offset: offset }
  :intact(Start { kind: :header(header.memo), onward })
}

// Reads the block that a trail leads to. A label counts as bad, and is then found by the search.
fn read_block(bytes: [u8], offset: Size, trail: Trail) -> Reading<Find> {
  proved require trail.lead <= labels.block_size
  claim if result is :intact(:views(found)) {
    found.onward.lead <= trail.lead + bytes.size and found.section_offset == trail.section_offset
  }

  views = bytes.le32(0) else return :incomplete
  size = bytes.le32(4) else return :incomplete
  (start, geometry) = (trail.point, trail.point.layout.geometry)
  if not container.is_possible(geometry, views, size) or (views == 0 and size > 0) { return :bad }

  whole = bytes.slice(0, container.frame_size + size) else return :incomplete
  if not container.is_sealed(whole, start.checksum) { return :bad }
  if views == 0 { return :intact(:end(start)) }

  end = Point {
    layout: start.layout,
    views: Size.of(start.views + views) else return :bad,
    checksum: whole.load_le32(whole.size - checksum_size),
  }

  payload = whole[block_header_size..whole.size - checksum_size]
  block = Block { geometry, views, payload, offset }
  onward = Trail { point: end, lead: trail.lead + whole.size }
  :intact(:views(FoundBlock { block, start, section_offset: trail.section_offset, onward }))
}
