// Rescuing the views of a damaged file.

import crc
import rayscan { Damaged, Encoder, Geometry, Rescue, decode }
import ./helpers {
  Report, noise, open, pack, rescue_in_pieces, rescued, rescued_exactly, s_in_version_1, scan_s,
  sections_of_s, settings, small, small_views, wide, zeros,
}

fn story(file: [u8], views: [List<u16>] = small_views(0, 30)) -> Text {
  rescued_exactly(file, views).story
}

test "an intact scan is all rescued, even one with no views or no sections" {
  length = each(none, some(1), some(10), some(25))
  file = scan_s(memo: [], length: length)
  expect story(file) == "0-24 end 25" and rescue_in_pieces(file, 7).geometry == small

  empty = pack(small, [], length)[0]
  expect story(empty) == "end 0" and rescue_in_pieces(empty, 7).geometry == small
  expect story(s_in_version_1()) == "0-24 end 25"
}

test "a section that's removed or zeroed is reported as missing" {
  (first, second, third) = sections_of_s(memo: [])
  expect story(first + third) == "0-9 lost 10-19 20-24 end 25"
  expect story(first + zeros(second) + third) == "0-9 lost 10-19 20-24 end 25"
  expect story(zeros(first) + second + third) == "lost 0-9 10-24 end 25"
  expect rescue_in_pieces(zeros(first) + second + third, 7).geometry == small
  expect story(third) == "lost 0-19 20-24 end 25"
}

test "changing or removing any one byte of a section loses just that section" {
  (first, second, third) = sections_of_s(memo: [])
  for at in 0..second.size {
    (before, after) = (first + second[..at], second[at + 1..] + third)
    expect story(concat([before, [second[at] ^ 0x81], after])) == "0-9 lost 10-19 20-24 end 25"
    expect story(before + after) == "0-9 lost 10-19 20-24 end 25"
  }
}

// The zero that the next label starts with then completes the checksum, and is needed twice.
test "removing a section's last byte loses nothing if that byte was a zero" {
  for seed in 0..5000 {
    views = noise(small, 3, seed)
    sections = pack(small, views, 1)
    if sections[1].last() != 0 { continue }
    cut = sections[1][..sections[1].size - 1]
    expect story(concat([sections[0], cut, sections[2], sections[3]]), views) == "0-2 end 3"
    return
  }

  panic("one checksum in 256 ends with a zero")
}

test "a scan that was never finished gives its whole sections, and no end" {
  var encoder = Encoder.new(small, section_length: 10), output = List<u8>()
  for view in small_views(0, 23) { encoder.add(view, edit output) }
  expect story(output) == "0-19 no end"
}

test "a section that comes again, or after a later one, is skipped" {
  (first, second, third) = sections_of_s(memo: [])
  expect story(first + second + second + third) == "0-24 end 25"
  expect story(first + third + second) == "0-9 lost 10-19 20-24 end 25"
  expect story(first + second + third + first + second + third) == "0-24 end 25"
}

test "the last missing run comes at the finish" {
  (first, _, third) = sections_of_s(memo: [])
  ending = third.last_items(70)
  expect story(first + ending) == "0-9 lost 10-24 end 25"
  expect story(ending) == "lost 0-24 end 25" and rescue_in_pieces(ending, 1).geometry == small
}

test "views and missing runs come out as soon as their block has gone in" {
  (first, _, third) = sections_of_s(memo: [])
  var rescue = Rescue.new(), report = Report {}
  rescue.push(first)
  report.drain(edit rescue)
  expect report.story == "0-9 "
  rescue.push(third[..third.size - 70])
  report.drain(edit rescue)
  expect report.story == "0-9 lost 10-19 20-24 "
}

test "bytes with no scan in them give no views and no end" (bytes: List<u8>) {
  expect rescue_in_pieces(bytes, 3) == Report { story: "no end" }
}

test "a header alone gives the geometry" {
  header = s_in_version_1()[..15]
  expect rescue_in_pieces(header, 1) == Report { geometry: small, story: "no end" }
}

test "the first section gives nothing but the geometry until its last byte" {
  expect rescued(scan_s()[..103]) == Report { geometry: small, story: "no end" }
  report = rescued_exactly(scan_s()[..104])
  expect (report.story, report.memo, report.passed_over) == ("0-9 no end", settings, none)
}

test "only a rescue accepts a byte after the end" {
  file = scan_s() + [0]
  expect decode(file) fails Damaged.trailing_bytes(428)
  expect "{Damaged.trailing_bytes(428)}" == "there's more data after the scan, at byte 428"
  expect open(file) fails Damaged.truncated
  expect "{Damaged.truncated}" == "the scan is cut short"

  report = rescued_exactly(file)
  expect (report.story, report.memo, report.passed_over) == ("0-24 end 25", settings, none)
}

test "a section of another geometry or section length is skipped" {
  (first, second, third) = sections_of_s(memo: [])
  other = each(
    pack(Geometry { detectors: 3, views_per_turn: 9 }, noise(small, 40), 10),
    pack(small, noise(small, 40), 5),
    pack(small, noise(small, 40), none),
  ).join([])
  expect story(first + other + second + third + other) == "0-24 end 25"
  expect story(first + other) == "0-9 no end"
}

test "another scan's start or end doesn't hide this one, if it gave no views" {
  (first, second, third) = sections_of_s(memo: [])
  geometry = each(small, Geometry { detectors: 5, views_per_turn: 9 })
  length = each(none, some(10))
  other =
    each(pack(geometry, [], length)[0], copy pack(geometry, noise(geometry, 9), length)[0][..50])
  file = other + first + other + second + third + other
  expect story(file) == "0-24 end 25" and rescue_in_pieces(file, 1).geometry == small
}

test "a file without sections is found among other bytes" {
  file = s_in_version_1()
  expect story(concat(["junk", file[..40], file, "junk"])) == "0-24 end 25"
}

test "a damaged section gives the views before its first damaged block" {
  views = noise(wide, 12)
  var sections = pack(wide, views, 6), whole = pack(wide, views, none).join([])
  middle = sections[0].size / 2
  sections[0][middle] ^= 1
  whole[middle] ^= 1
  expect story(sections.join([]), views) == "0-1 lost 2-5 6-11 end 12"
  expect story(whole, views) == "0-1 no end"
}

test "a whole copy of a damaged section gives the rest of it, and one from another scan doesn't" {
  views = noise(wide, 6)
  length = each(none, some(6))
  (own, other) =
    (pack(wide, views, length).join([]), pack(wide, noise(wide, 6, 2), length).join([]))
  part_of_own = copy own[..own.size / 2]
  expect story(part_of_own + own, views) == "0-5 end 6"
  expect story(part_of_own + other, views) == "0-1 lost 2-5 end 6"
}

test "a block that has the right checksum but can't be decoded is missing too" {
  var (first, second, third) = sections_of_s(memo: [])
  second[58] = 9  // Its payload has ten views.
  second.store_le32(second.size - 4, crc.crc32(second.load_le32(54), second[58..second.size - 4]))
  expect story(first + second + third) == "0-9 lost 10-19 20-24 end 25"
}
