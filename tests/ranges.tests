// Asking about a file, and reading ranges of its views.

import crc
import rayscan { Damaged, Geometry, PastTheEnd, ScanFile }
import ./helpers {
  noise, open, pack, read_range, read_range_at_cost, s_in_version_1, scan_s, sections_of_s, small,
  small_views, wide, zeros,
}

fn facts(file: [u8]) -> (Geometry, Int?, Int) {
  scan = open(file)
  (scan.geometry, scan.section_length, scan.views)
}

test "a file gives its geometry, its section length and its number of views" {
  (views, length) = (each(0, 1, 20, 25), each(1, 10, 4_294_967_295))
  expect facts(scan_s(memo: [], length: length, views: views)) == (small, length, views)
}

test "so does a file without sections" {
  expect facts(s_in_version_1()) == (small, none, 25)
  views = each(0, 5)
  expect facts(pack(wide, noise(wide, views), none)[0]) == (wide, none, views)
}

test "a file that's cut short, or was never finished, has no number of views" {
  file = scan_s(memo: [], length: each(none, some(10)))
  for size in 0..file.size { expect open(file[..size]) fails Damaged.truncated }
}

test "no changed byte gives a wrong answer about a file" {
  length = each(none, some(10))
  file = scan_s(memo: [], length: length)
  for at in 0..file.size {
    var damaged = copy file
    damaged[at] ^= 1
    expect (facts(damaged) catch Damaged(_) { continue }) == (small, length, 25)
  }
}

test "the end of another scan isn't taken for the file's own" {
  (first, second, third) = sections_of_s(memo: [])
  expect open(first + second + third + pack(small, [], 10)[0]) fails Damaged(:corrupt(_))
  expect open(s_in_version_1() + third) fails Damaged(:trailing_bytes(_))

  // This end is at the right offset, but has another geometry.
  other = pack(Geometry { detectors: 3, views_per_turn: 9 }, small_views(0, 2), 1)
  own = pack(small, small_views(0, 2), 1)
  expect own[0].size + own[1].size == other[0].size + other[1].size
  expect open(own[0] + own[1] + other[2]) fails Damaged(:corrupt(_))
}

test "a file that's shorter than its size is cut short" {
  file = s_in_version_1()
  expect ScanFile.open(
    file.size + 1,
    (offset, size) => copy file[offset..].first_items(size),
  ) fails Damaged.truncated
}

fn range_of(file: [u8], first: Size, count: Size) -> List<List<u16>> {
  outcome = read_range(file, first, count)
  if outcome.damage is some(damage) { fail damage }
  outcome.views
}

test "a range may cross sections or be empty but can't pass the end, in versions 1 and 2" {
  file = each(scan_s(memo: []), s_in_version_1())
  expect range_of(file, 8, 4) == [[8, 108, 208], [9, 109, 209], [10, 110, 210], [11, 111, 211]]
  expect range_of(file, 25, 0) == []
  expect range_of(file, 24, 2) fails PastTheEnd { views: 25 }
}

test "a range that's far past the end is refused, even if it's empty" {
  file = scan_s(memo: [])
  (first, count) = each((26, 0), (0, 26), (1 << 56, 1 << 56))
  expect range_of(file, first, count) fails PastTheEnd { views: 25 }
  expect "{PastTheEnd { views: 25 }}"
    == "the range runs past the end of the scan, which has 25 views"
}

test "every range of a small scan gives its views" {
  views = each(0, 18, 19)
  file = scan_s(memo: [], length: each(none, some(1), some(3), some(50)), views: views)
  for from in 0..=views {
    for to in from..=views {
      expect range_of(file, from, to - from) == small_views(from, to)
    }
  }
}

test "a range may start and end within the blocks of a section" {
  views = noise(wide, 11)
  file = pack(wide, views, each(none, some(5))).join([])
  (from, to) = each((3, 4), (4, 8), (9, 11))
  expect range_of(file, from, to - from) == views[from..to]
}

test "a view whose section is removed, zeroed or moved fails as damaged" {
  (first, second, third) = sections_of_s(memo: [])
  rest = each(third, zeros(second) + third, third + second)
  expect range_of(first + rest, 15, 1) fails Damaged(_)
}

test "a section from a scan of another geometry or section length is never read" {
  own = pack(small, small_views(0, 3), 1)
  other = each(
    pack(Geometry { detectors: 3, views_per_turn: 9 }, small_views(0, 3), 1),
    pack(small, small_views(0, 3), 2),
  )
  number = each(0, 1)
  var sections = copy own
  sections[number] = other[number]
  expect range_of(sections.join([]), number, 1) fails Damaged(_)
}

test "after any byte is changed, removed or inserted, a range is exact as far as it gets" {
  file = scan_s(memo: [], length: each(none, some(10)))
  (from, to) = each((0, 25), (8, 12), (15, 16), (22, 25))
  for at in 0..file.size {
    middles: List<List<u8>> = [[file[at] ^ 1], [], [0, file[at]]]
    for middle in middles {
      outcome = read_range(concat([file[..at], middle, file[at + 1..]]), from, to - from)
      got = if outcome.damage is none { to - from } else { outcome.views.size }
      expect outcome.views == small_views(from, from + got)
    }
  }
}

test "damage to another section's views goes unnoticed, and to the range's own is final" {
  (first, second, third) = sections_of_s(memo: [])
  var file = first + second + third
  file[first.size + second.size - 5] ^= 1
  expect range_of(file, 0, 10) == small_views(0, 10)
    and range_of(file, 20, 5) == small_views(20, 25)

  var range = open(file).range(9, 2, (offset, size) => copy file[offset..offset + size])
  expect range.next((offset, size) => copy file[offset..offset + size]) == [9, 109, 209]
  for _ in 0..2 {
    expect range.next((offset, size) => copy file[offset..offset + size]) fails Damaged(:corrupt(_))
  }
}

type Offline {}

test "the caller's own failure is passed on, and the read can be tried again" {
  views = noise(wide, 4)
  file = pack(wide, views, 3).join([])
  var range = open(file).range(1, 3, (offset, size) => copy file[offset..offset + size])
  var calls = 0, failures = 0, found = List<List<u16>>()
  while range.views_left > 0 {
    view = range.next((offset, size) => {
      calls += 1
      if calls % 2 == 0 { fail Offline {} }
      copy file[offset..offset + size]
    }) catch Offline(_) {
      failures += 1
      continue
    }

    found.push(try view)
  }

  expect found == views[1..] and failures > 1
}

test "a range of a file of several mebibytes asks for little more than its sections" {
  set_time_limit(120s)
  views = noise(wide, 60)
  sections = pack(wide, views, 4)
  number = each(0, 7, 14)
  (outcome, asked) = read_range_at_cost(sections.join([]), 4 * number + 3, 1)
  expect outcome.views == [views[4 * number + 3]]
  expect asked < sections[number].size + 70_000
}

// Makes up the label of a file that has a section in every 128 bytes.
fn made_up_label(section: u64) -> List<u8> {
  var bytes: List<u8> = [0, 0, 0, 0, 46, 0, 0, 0, 3, 0, 8, 0, 0, 0, 1, 0, 0, 0]
  bytes.put_le64(section)
  for target in [section, section - 1, section & (section - 1)] { bytes.put_le64(128 * target) }
  bytes.put_le32(0)
  checksum = crc.crc32(0, bytes)
  bytes.put_le32(checksum)
  bytes.put_le64(0)
  bytes.put_le32(crc.crc32(checksum, [0; 8]))
  bytes
}

fn fetch_made_up(offset: Size, size: Size, edit asked: Int) -> List<u8> {
  asked += size
  bytes = if offset == 0 { pack(small, [], 1)[0] } else { made_up_label(u64(offset / 128)) }
  copy bytes[..size]
}

// The way from the last label to the first is longest when the count is all ones.
test "finding a section takes under a tenth of a mebibyte, even in a file of 64 PiB" {
  views = (1 << 49) - 1
  var asked = 0
  scan = ScanFile.open(128 * views + 70, (offset, size) => fetch_made_up(offset, size, edit asked))
  first = each(1, 2, (1 << 47) + 1, (1 << 48) + 1, views - 1)
  _ = scan.range(first, 1, (offset, size) => fetch_made_up(offset, size, edit asked))
  expect scan.views == views and asked < 100_000
}
