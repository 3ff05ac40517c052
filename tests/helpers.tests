// What the tests in this folder share: scans to pack, and ways to read them back.

import codec
import random
import rayscan {
  Damaged, Encoder, Gap, Geometry, Memo, PastTheEnd, Rescue, ScanFile, SectionLength,
}

pub const small = Geometry { detectors: 3, views_per_turn: 8 }

pub fn small_views(from: Size, to: Size) -> List<List<u16>> {
  List.filled_by(to - from, i => [u16(from + i), u16(100 + from + i), u16(200 + from + i)])
}

pub const settings: [u8] = "120 kV".bytes

// Scan S is 25 small views in sections of 10, with `settings` for its memo. The arguments vary it.
pub fn scan_s(memo: [u8] = settings, length: SectionLength? = 10, views: Size = 25) -> List<u8> {
  pack_s(memo, length, views).join([])
}

// The third has the scan's end too.
pub fn sections_of_s(memo: [u8] = settings) -> (List<u8>, List<u8>, List<u8>) {
  sections = pack_s(memo, 10, 25)
  (sections[0], sections[1], sections[2])
}

fn pack_s(memo: [u8], length: SectionLength?, views: Size) -> List<List<u8>> {
  pack(small, small_views(0, views), length, memo)
}

// S's views with no memo and no sections, which is version 1 of the format. Never pack these again.
pub fn s_in_version_1() -> List<u8> {
  codec.from_hex(
    "52415953010300080000006aeb22da190000004d0000000f0000001604fe5400000000000000000000000f00000000"
      + "00000000000000000000000000000f000000098bb3940000000000000000000000070000000000000000000000"
      + "0019208302000000c5944f020000000000000000cc2f2dc8"
  ) else panic("this is hex")
}

// The same in sections of 10, which is version 2.
pub fn s_in_version_2() -> List<u8> {
  codec.from_hex(
    "52415953020300080000000a000000b50c83e70a0000003f0000000b0000001604fe54000000000000000b00"
      + "000000000000000000000000000b000000098bb3940000000000000007000000000000000000000000192083"
      + "02007da46f98000000002e0000000300080000000a0000000a000000000000005e0000000000000000000000"
      + "0000000000000000000000007da46f985518c49d0a0000003f0000000b0000001604fe54000000000000000b"
      + "00000000000000000000000000000b000000098bb39400000000000000070000000000000000000028801b48"
      + "83020013f335ec000000002e0000000300080000000a0000001400000000000000e3000000000000005e0000"
      + "0000000000000000000000000013f335ec5b3c2b140500000033000000070000000d65117800000007000000"
      + "0000000000000007000000098bb394000000070000000000000000000050001e70430500b371df7400000000"
      + "2e0000000300080000000a00000019000000000000005c01000000000000e300000000000000e30000000000"
      + "0000b371df74cc95ac750000000000000000a06a37aa"
  ) else panic("this is hex")
}

// Two of these views fill a block.
pub const wide = Geometry { detectors: 22_000, views_per_turn: 4 }

pub fn noise(geometry: Geometry, views: Size, seed: Int = 1) -> List<List<u16>> {
  var rng = random.new(seed)
  List.filled_by(views, _ => List.filled_by(geometry.detectors, _ => u16(rng.below(65_536))))
}

// Returns the bytes that had come out as each section's last view was added, and then the rest.
pub fn pack(
  geometry: Geometry,
  views: [List<u16>],
  section_length: SectionLength?,
  memo: [u8] = [],
) -> List<List<u8>> {
  var encoder = Encoder.new(geometry, none, section_length, Memo.new(memo))
  var output = List<u8>(), sections = List<List<u8>>()
  for number, view in views {
    encoder.add(view, edit output)
    if section_length is some(length) and (number + 1) % length == 0 {
      sections.push(replace(edit output, []))
    }
  }

  encoder.finish(edit output)
  sections + [output]
}

pub fn zeros(like: [u8]) -> List<u8> { List.filled(like.size, u8(0)) }

// Returns the center after each view.
pub fn centers(geometry: Geometry, counts: [u16]) -> List<F64?> {
  var encoder = Encoder.new(geometry), output = List<u8>(), found = List<F64?>()
  for view in counts.chunks(geometry.detectors) {
    encoder.add(view, edit output)
    found.push(encoder.center())
  }

  found
}

pub fn open(file: [u8]) -> ScanFile {
  ScanFile.open(file.size, (offset, size) => copy file[offset..offset + size])
}

// The views that a range gave, and the damage that stopped it.
pub data Outcome { views: List<List<u16>> = [], damage: Damaged? = none }

pub fn read_views(
  scan: ScanFile,
  first: Size,
  count: Size,
  fetch: fn(Size, Size) -> List<u8>,
) -> Outcome fails PastTheEnd {
  var views = List<List<u16>>()
  {
    var range = scan.range(first, count, fetch)
    while range.next(fetch) is some(view) { views.push(view) }
  } catch Damaged(damage) {
    return Outcome { views, damage }
  }

  Outcome { views }
}

// Opens the file and reads a range of it.
pub fn read_range(file: [u8], first: Size, count: Size) -> Outcome fails PastTheEnd {
  read_range_at_cost(file, first, count).0
}

// Also returns how many bytes that asked for.
pub fn read_range_at_cost(file: [u8], first: Size, count: Size) -> (Outcome, Int) fails PastTheEnd {
  var asked = 0
  scan = ScanFile.open(
    file.size,
    (offset, size) => fetch_counted(file, offset, size, edit asked),
  ) catch Damaged(damage) {
    return (Outcome { damage }, asked)
  }

  outcome =
    read_views(scan, first, count, (offset, size) => fetch_counted(file, offset, size, edit asked))
  (outcome, asked)
}

fn fetch_counted(file: [u8], offset: Size, size: Size, edit asked: Int) -> List<u8> {
  asked += size
  copy file[offset..offset + size]
}

// `story` tells what was reported, as in "0-9 lost 10-19 20-24 end 25".
pub data Report {
  geometry: Geometry? = none,
  views: List<(Int, List<u16>)> = [],
  story: Text = "",
  memo: List<u8>? = none,
  passed_over: Size? = none,
}

pub fn Report.drain(edit self, edit rescue: Rescue) {
  while rescue.next() is some(rescued) {
    // The geometry and the memo are known from the first answer on, and never change.
    if @story == "" { (@geometry, @memo) = (rescue.geometry(), rescue.memo()) }
    expect rescue.geometry() == @geometry and rescue.memo() == @memo

    match rescued {
      :view(number, view) => {
        if @story.ends_with("-{number - 1} ") and @views.last()?.0 == number - 1 {
          @story = "{@story.trim_suffix("{number - 1} ")}{number} "
        } else {
          @story.add("{number}-{number} ")
        }

        @views.push((number, view))
      }
      :missing(Gap { first, last }) => @story.add("lost {first}-{last} ")
      :end(views) => @story.add("end {views}")
      :end_not_found => @story.add("no end")
    }
  }

  expect rescue.memo() == @memo
}

pub fn rescue_in_pieces(file: [u8], piece_size: Int) -> Report {
  var rescue = Rescue.new(), report = Report {}
  for piece in file.chunks(piece_size) {
    rescue.push(piece)
    report.drain(edit rescue)
  }

  rescue.finish()
  report.drain(edit rescue)
  report.passed_over = rescue.passed_over()
  report
}

// Checks that it doesn't matter how the file is divided into pieces.
pub fn rescued(file: [u8]) -> Report {
  report = rescue_in_pieces(file, 1 << 30)
  expect rescue_in_pieces(file, 1) == report and rescue_in_pieces(file, 61) == report
  report
}

// Also checks that each view is the one of that number in `views`.
pub fn rescued_exactly(file: [u8], views: [List<u16>] = small_views(0, 30)) -> Report {
  report = rescued(file)
  for (number, view) in report.views { expect view == views[number] }
  report
}
