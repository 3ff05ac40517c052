// Finds the intact blocks in bytes that may have any damage.
//
// A block can only be checked given the checksum before it. So this searches for a header or a
// label, which can be checked alone, and follows the blocks after it until one fails. It then
// searches again from there, and never trusts a size that hasn't passed a checksum.

import ./container { Block, Header, Layout, block_header_size, checksum_size }
import ./labels { Label }

pub const max_unread = checksum_size + container.max_block_size

// A point between two blocks of a scan, with how many views and what checksum come before it.
pub data Point { layout: Layout, views: Size, checksum: u32 }

// An intact block. It has no views if it's the last of its scan.
pub data Find { block: Block, start: Point, end: Point, starts_section: Bool }
  where end.layout == start.layout,
    end.views == start.views + block.views,
    block.geometry == start.layout.geometry,
    block.views <= container.views_per_block(block.geometry)

// Where the next block should be.
data Trail { point: Point, starts_section: Bool }

type Reading = intact(Find) | incomplete | bad

// `input[at..]` is yet to be searched. On a trail, that starts with the checksum that was last
// passed. If some of that checksum was cut out, and the next section starts with the same bytes,
// they'll have stood in for it, and the search mustn't miss them.
pub type Salvager {
  input: List<u8> = [],
  at: Size = 0,
  trail: Trail? = none,
  pub readonly has_all_input: Bool = false,

  // From the first header or label that was found.
  pub readonly first_layout: Layout? = none,
} where at <= input.size, trail is none or at + checksum_size <= input.size

pub fn Salvager.new() -> Salvager { Salvager {} }

pub spec fn Salvager.bytes_kept(self) -> Int { @input.size }
pub fn Salvager.bytes_left(self) -> Size { @input.size - @at }
pub fn Salvager.is_through(self) -> Bool { @has_all_input and @bytes_left() == 0 }

pub fn Salvager.push(edit self, bytes: [u8]) {
  // Input that has been searched is dropped once there's as much of it as there is left.
  claim @bytes_kept() <= 2 * (old self).bytes_left() + bytes.size

  if @at >= @bytes_left() {
    searched = replace(edit @at, 0)
    @input.remove_range(0, searched)
  }

  @input.extend(bytes)
}

// After this, a block that's incomplete is given up on.
pub fn Salvager.end_input(edit self) { @has_all_input = true }

// Returns the next intact block that isn't a label, or none if the input has run out.
pub fn Salvager.next(edit self) -> Find? {
  claim if result is not none { @bytes_left() < (old self).bytes_left() }
  claim if result is none and @has_all_input { @is_through() }

  // It never waits for more than one block.
  claim if result is none { @bytes_left() < max_unread }
  claim @bytes_kept() == (old self).bytes_kept()

  loop {
    decreases @bytes_left()

    if @trail is some(trail) {
      match read_block(@input[@at + checksum_size..], trail) {
        :intact(find) => {
          @at += container.frame_size + find.block.payload.size
          @trail = if find.block.views > 0 {
            Trail { point: find.end, starts_section: false }
          } else {
            none
          }

          return find
        }
        :incomplete if not @has_all_input => return none
        :incomplete | :bad => @trail = none
      }
    }

    if not @find_section() { return none }
  }
}

// Starts a trail at the next header or label. Returns false if the input runs out first.
fn Salvager.find_section(edit self) -> Bool {
  require @trail is none
  claim if result {
    @bytes_left() < (old self).bytes_left()
  } else {
    @bytes_left() < labels.block_size
  }

  claim result or not @has_all_input or @is_through()

  // Waiting for enough bytes keeps the answer from depending on how the input is divided.
  least = if @has_all_input { 1 } else { labels.block_size }
  while @bytes_left() >= least {
    decreases @bytes_left()

    if section_start(@input[@at..]) is some((point, size)) {
      @at += size - checksum_size
      @trail = Trail { point, starts_section: true }
      if @first_layout is none { @first_layout = point.layout }
      return true
    }

    @at += 1
  }

  false
}

// If the bytes start with an intact header or label, returns the point after it, and its size.
fn section_start(bytes: [u8]) -> (Point, Size)? {
  claim if result is some((_, size)) { checksum_size < size <= bytes.size }

  (layout, views, size) = if bytes.starts_with(container.magic) {
    found = Header.read(bytes) catch _ { return none }
    (found.layout, 0, try (container.header_size(bytes) catch _ { return none }))
  } else {
    label = try Label.read(bytes)
    (label.layout(), try Size.of(label.views_before), labels.block_size)
  }

  (Point { layout, views, checksum: try bytes.le32(size - checksum_size) }, size)
}

// A label counts as bad here, and is then found by the search.
fn read_block(bytes: [u8], trail: Trail) -> Reading {
  views = bytes.le32(0) else return :incomplete
  size = bytes.le32(4) else return :incomplete
  (start, geometry) = (trail.point, trail.point.layout.geometry)
  if not container.is_possible(geometry, views, size) or (views == 0 and size > 0) { return :bad }

  whole = bytes.slice(0, container.frame_size + size) else return :incomplete
  if not container.is_sealed(whole, start.checksum) { return :bad }

  end = Point {
    layout: start.layout,
    views: Size.of(start.views + views) else return :bad,
    checksum: whole.load_le32(whole.size - checksum_size),
  }

  // An offset is only for a `Damaged`, and a rescue never fails.
  payload = whole[block_header_size..whole.size - checksum_size]
  block = Block { geometry, views, payload, offset: 0 }
  :intact(Find { block, start, end, starts_section: trail.starts_section })
}
