// Gets every view that can be vouched for out of a damaged scan.

import ./block_views { fit_one_block, views_of }
import ./container { Geometry }
import ./salvage { FoundBlock, Point, Salvager }
import ./views { ViewCoder }

// A run of views that are missing, from `first` to `last` and including both.
pub data Gap { first: Size, last: Size } where first <= last

// A view comes with its number, and the end with the scan's number of views.
pub type Rescued = view(Size, List<u16>) | missing(Gap) | end(Size) | end_not_found

pub type Rescue {
  salvager: Salvager,

  // The point after the latest block that was accepted, and the coder that can go on from there.
  reached: Point? = none,
  coder: ViewCoder? = none,

  // The views just before that point that haven't been handed out.
  ready: Deque<List<u16>> = Deque(),

  // Each view before this one has been given, or reported as missing.
  pub readonly next_number: Size = 0,

  // The first end that was found, of those that fit the views so far.
  end: Point? = none,
  has_reported_end: Bool = false,

  // What the first view was packed with. Until there's a view, it's what the end was.
  found_memo: List<u8>? = none,
  first_passed_over: Size? = none,
}
  // Only the last missing run goes beyond the views that were found.
  claim @next_number + @ready.size <= @views_reached()
    or (@salvager.is_through() and @ready.size == 0)
  claim if @end is some(end) { may_follow(end, @reached) and @next_number <= end.views }

  // No more than one block of views is held back.
  claim @ready.size == 0
    or (@reached is some(point) and fit_one_block(@ready.items(), point.layout.geometry))
  claim if @coder is some(coder) { @reached?.layout.geometry == coder.geometry() }
  claim @reached is none or @salvager.is_under_way()

  // A new rescue from there has less to read, so repeating them comes to an end.
  claim @first_passed_over != some(0)

pub fn Rescue.new() -> Rescue { Rescue { salvager: Salvager.new() } }

// Takes the next piece of the file, of any size. It's kept until `next` has used it.
pub fn Rescue.push(edit self, bytes: [u8]) {
  require not @is_finished()
  claim @salvager.bytes_kept() <= 2 * (old @salvager).bytes_left() + bytes.size

  @salvager.push(bytes)
}

// Call this when the input has run out, and then `next` until it returns none. It may have more
// views, and its last answer is `end` or `end_not_found`.
pub fn Rescue.finish(edit self) { @salvager.end_input() }

// Whether `finish` has been called.
pub fn Rescue.is_finished(self) -> Bool { @salvager.has_all_input }

// Returns the scan's shape, once `next` has returned anything. It stays none if no scan is found.
pub fn Rescue.geometry(self) -> Geometry? {
  if @reached is some(point) { return point.layout.geometry }
  if not @salvager.is_through() { return none }
  (@end?.layout else @salvager.first_layout)?.geometry
}

// Returns the scan's memo, once `next` has returned anything. It's empty if the scan has none, and
// stays none if it wasn't found, since the first section is damaged or lost.
pub fn Rescue.memo(self) -> List<u8>? {
  if @reached is none and not @salvager.is_through() { return none }
  @found_memo
}

// Ask this after the last report. If a section's first view was intact but wasn't given from there,
// even as a repeat, it returns where the first such section starts, counted from the first byte
// that was pushed. A new rescue from that byte gives that view.
pub fn Rescue.passed_over(self) -> Size? {
  claim result != some(0)

  @first_passed_over
}

// Returns what comes next in the scan, or none if more input is needed or all has been reported.
pub fn Rescue.next(edit self) -> Rescued? {
  claim terminates

  // Each number is accounted for once, in rising order, and the end comes just after the last.
  claim match result {
    some(:view(number, _)) => number == old @next_number and @next_number == number + 1
    some(:missing(gap)) => gap.first == old @next_number and @next_number == gap.last + 1
    some(:end(views)) => views == old @next_number and @next_number == views
    some(:end_not_found) | none => @next_number == old @next_number
  }

  // Every view has the geometry that's reported, and no later section can change that.
  claim if result is some(:view(_, view)) { @geometry()?.detectors == view.size }
  claim if old @reached is some(point) { @reached?.layout == point.layout }

  // Nor can one change the memo, or whether it was found.
  claim if old @reached is not none { @memo() == (old self).memo() }

  // Once it's finished, it doesn't stop before saying whether there was an end.
  claim @has_reported_end == (old @has_reported_end or result is some(:end(_) | :end_not_found))
  claim if result is none and @is_finished() { @has_reported_end }

  // If it asks for more input, it has no more than a block that's still to be read.
  claim if result is none and not @has_reported_end { @salvager.bytes_left() < salvage.max_unread }

  if @has_reported_end { return none }
  while @ready.is_empty() {
    decreases @salvager.work_left()

    find = @salvager.next() else return if @is_finished() { @report_end() } else { none }
    match find {
      :end(point) => @note_end(point)
      :views(found) => match @consider(found) {
        :taken | :skipped => @salvager.move_past(found)

        // No encoder wrote it, so a real section may be within its bytes.
        :undecodable => {}
      }
    }
  }

  number = @views_reached() - @ready.size
  if @next_number < number { return @pass_gap(number) }
  @next_number = number + 1
  :view(number, try @ready.pop_front())
}

fn Rescue.views_reached(self) -> Size { @reached?.views else 0 }

// Whether a point could come after the views so far, in the same scan.
fn may_follow(point: Point, so_far: Point?) -> Bool {
  reached = so_far else return true
  point.layout == reached.layout and point.views >= reached.views
}

fn Rescue.note_end(edit self, end: Point) {
  proved require @next_number <= @views_reached()

  if not may_follow(end, @reached) { return }
  if @end is none { @end = end }

  // A whole copy of a scan with no views has the same end, and may have a memo that was lost.
  if @reached is none and @end == end and @found_memo is none {
    @found_memo = @salvager.memo_at(end)
  }
}

// What became of a block. Most that are skipped were never decoded.
type Outcome = taken | skipped | undecodable

// Takes the block's views if they come next.
fn Rescue.consider(edit self, found: FoundBlock) -> Outcome {
  proved require @ready.size == 0 and @next_number <= @views_reached()
  proved require @salvager.is_under_way() and (@reached is none or found.section_offset != some(0))

  if not may_follow(found.start, @reached) { return @pass_over(found) }
  var coder = @take_coder_for(found) else return :skipped
  @ready = views_of(found.block, edit coder) else return :undecodable

  if @reached is none { @found_memo = @salvager.memo_at(found.start) }
  (@coder, @reached) = (coder, found.onward.point)
  if @end is some(end) and not may_follow(end, @reached) { @end = none }
  :taken
}

// A section starts with a new coder. Any other block needs the one that decoded the blocks before
// it, and the checksum shows that those were the very same. So a whole copy of a damaged section
// can carry on from where that stopped.
fn Rescue.take_coder_for(edit self, found: FoundBlock) -> ViewCoder? {
  claim if result is some(coder) { coder.geometry() == found.block.geometry }

  if found.section_offset is not none {
    // The old one goes first, so that two are never kept.
    @coder = none
    return ViewCoder.new(found.block.geometry)
  }

  if @reached == found.start { @coder.take() } else { none }
}

// Keeps the offset of the first section that's skipped. It doesn't count if its block can't be
// decoded, since a new rescue wouldn't give its views either.
fn Rescue.pass_over(edit self, found: FoundBlock) -> Outcome {
  proved require found.section_offset != some(0)

  if @first_passed_over is not none or found.section_offset is none { return :skipped }
  var coder = ViewCoder.new(found.block.geometry)
  if views_of(found.block, edit coder) is none { return :undecodable }
  @first_passed_over = found.section_offset
  :skipped
}

fn Rescue.pass_gap(edit self, up_to: Size) -> Rescued {
  require @next_number < up_to
  proved require up_to + @ready.size <= @views_reached()
    or (@salvager.is_through() and @ready.size == 0)
  proved require if @end is some(end) { up_to <= end.views }

  :missing(Gap { first: replace(edit @next_number, up_to), last: up_to - 1 })
}

fn Rescue.report_end(edit self) -> Rescued {
  proved require @salvager.is_through() and @ready.size == 0

  if @end is some(end) and @next_number < end.views { return @pass_gap(end.views) }
  @has_reported_end = true
  if @end is some(end) { :end(end.views) } else { :end_not_found }
}
