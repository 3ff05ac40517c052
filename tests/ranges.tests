// Asking about a file, and reading ranges of its views.

import rayscan { Damaged, Encoder, Geometry, ScanFile }
import ./scans { noise, pack, small, small_sections, small_views, wide, zeros }

fn open(file: [u8]) -> ScanFile {
  ScanFile.open(file.size, (offset, size) => copy file[offset..offset + size])
}

fn facts(file: [u8]) -> (Geometry, Int?, Int) {
  scan = open(file)
  (scan.geometry, scan.section_length, scan.views)
}

test "a file gives its geometry, its section length and its number of views" {
  (views, length) = (each(0, 1, 20, 25), each(1, 10, 4_294_967_295))
  expect facts(pack(small, small_views(0, views), length).join([])) == (small, length, views)
}

test "so does a file without sections" {
  expect facts(scans.small_from_old_release()) == (small, none, 25)
  views = each(0, 5)
  expect facts(pack(wide, noise(wide, views), none)[0]) == (wide, none, views)
}

test "a file that's cut short, or was never finished, has no number of views" {
  file = pack(small, small_views(0, 25), each(none, some(10))).join([])
  for size in 0..file.size { expect open(file[..size]) fails Damaged.truncated }
}

test "no changed byte gives a wrong answer about a file" {
  length = each(none, some(10))
  file = pack(small, small_views(0, 25), length).join([])
  for at in 0..file.size {
    var damaged = copy file
    damaged[at] ^= 1
    expect (facts(damaged) catch Damaged(_) { continue }) == (small, length, 25)
  }
}

test "the end of another scan isn't taken for the file's own" {
  (first, second, third) = small_sections()
  expect open(first + second + third + pack(small, [], 10)[0]) fails Damaged(:corrupt(_))
  expect open(scans.small_from_old_release() + third) fails Damaged(:trailing_bytes(_))

  // This end is at the right offset, but has another geometry.
  other = pack(Geometry { detectors: 3, views_per_turn: 9 }, small_views(0, 2), 1)
  own = pack(small, small_views(0, 2), 1)
  expect own[0].size + own[1].size == other[0].size + other[1].size
  expect open(own[0] + own[1] + other[2]) fails Damaged(:corrupt(_))
}

test "a file that's shorter than its size is cut short" {
  file = scans.small_from_old_release()
  expect ScanFile.open(
    file.size + 1,
    (offset, size) => copy file[offset..].first_items(size),
  ) fails Damaged.truncated
}
