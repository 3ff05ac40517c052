// Keeping a memo with a scan, and getting it back in each way of reading.

import rayscan { Damaged, Decoder, Memo, Scan, decode, encode }
import ./ranges { open, read_range }
import ./scans { pack, small, small_views }

const settings: [u8] = "120 kV".bytes

// The ticket's scan S, in sections of 10 unless it's told otherwise.
fn sections_with(memo: [u8], length: Int? = 10, views: Size = 25) -> List<List<u8>> {
  pack(small, small_views(0, views), length, memo)
}

fn file_with(memo: [u8], length: Int? = 10, views: Size = 25) -> List<u8> {
  sections_with(memo, length, views).join([])
}

fn longest() -> List<u8> { List.filled_by(65_535, i => u8(i % 256)) }

// Returns what a decoder has for the memo when it's through with the file, or has failed.
fn memo_by_decoder(file: [u8]) -> List<u8>? {
  var decoder = Decoder.new()
  decoder.push(file)
  _ = decoder.finish() catch _ {}
  decoder.memo()
}

fn memo_by_asking(file: [u8]) -> List<u8>? {
  scan = open(file) catch Damaged(_) { return none }
  scan.memo
}

test "a memo comes back in each way of reading, packed whole or by the view" {
  (memo, length, views) = (each(copy settings, [], longest()), each(none, some(10)), each(0, 25))
  counts = small_views(0, views).flat_map(view => view)
  file = encode(small, counts, section_length: length, memo: Memo.new(memo))
  expect file == file_with(memo, length, views)
  expect decode(file) == Scan { geometry: small, counts, memo }
  expect memo_by_decoder(file) == memo

  scan = open(file)
  expect (scan.geometry, scan.section_length, scan.views, scan.memo) == (small, length, views, memo)
}

test "fed a byte at a time, a decoder has the memo when view 0 comes out" {
  var decoder = Decoder.new(), views = 0
  for byte in file_with(settings, each(none, some(10))) {
    decoder.push([byte])
    while decoder.next() is not none { views += 1 }
    expect decoder.memo() == if views > 0 { some(copy settings) } else { none }
  }

  expect views == 25
}

test "a memo is stored once, in the first section" {
  sizes = sections_with([]).map(section => section.size)
  expect sections_with(settings).map(section => section.size) == [sizes[0] + 10, sizes[1], sizes[2]]
  expect file_with(longest(), 1).size < file_with([], 1).size + 66_000
}

test "with an empty memo or none, the bytes are those of the last release" {
  counts = small_views(0, 25).flat_map(view => view)
  (length, old_file) = each<(Int?, List<u8>)>(
    (none, scans.small_from_old_release()),
    (some(10), scans.small_sections_from_old_release()),
  )
  expect file_with([], length) == old_file
  expect encode(small, counts, section_length: length) == old_file
  expect decode(old_file).memo == [] and open(old_file).memo == []
}

test "a memo of 65,536 bytes is refused, with an error that says 65,535" {
  _ = encode(small, [], memo: Memo.new(longest() + [0])) catch problem {
    expect "{problem}".contains("65,535")
    return
  }

  panic("it was packed")
}

test "if any one byte is changed, unpacking fails, and nothing gives another memo" {
  file = file_with(settings, each(none, some(10)), each(0, 25))
  for at in 0..file.size {
    // These take the version to each of the others.
    for bits in [u8(1), 2, 5, 6, 7, 0x80] {
      var damaged = copy file
      damaged[at] ^= bits
      expect decode(damaged) fails Damaged(_)
      for memo in [memo_by_decoder(damaged), memo_by_asking(damaged)] {
        expect memo is none or memo == settings
      }
    }
  }
}

test "a decoder gives no memo from a header that its blocks weren't packed with" {
  file = file_with("140 kV")[..29] + file_with(settings)[29..]
  expect decode(file) fails Damaged.corrupt(29)
  expect memo_by_decoder(file) is none
}

test "a range is read past the longest memo, which is asked for once beyond its sections" {
  file = file_with(longest(), each(none, some(10)))
  expect read_range(file, 8, 4).views
    == [[8, 108, 208], [9, 109, 209], [10, 110, 210], [11, 111, 211]]

  outcome = read_range(file_with(longest()), 12, 1)
  expect outcome.views == [[12, 112, 212]] and outcome.asked < 67_000
}

test "asking fails as damaged if the memo is changed or cut short" {
  var file = file_with(settings, each(none, some(10)))
  at = try file.find_bytes(settings) + each(0..6)
  expect open(file[..at]) fails Damaged.truncated
  file[at] ^= 1
  expect open(file) fails Damaged.corrupt(0)
}

// Every label is still at its own offset.
test "asking fails if the file's start was overwritten by a scan with another memo" {
  (own, other) = each(("120 kV", "140 kV"), ("120 kV", ""), ("", "140 kV"))
  length = each(none, some(10))
  start = file_with(other.bytes, length)[..each(30, 100)]
  expect open(start + file_with(own.bytes, length)[start.size..]) fails Damaged(_)
}
