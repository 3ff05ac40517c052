// Keeping a memo with a scan, and getting it back in each way of reading.

import rayscan { Damaged, Decoder, Memo, Scan, decode, encode }
import ./helpers {
  noise, open, pack, read_range, read_range_at_cost, rescue_in_pieces, rescued_exactly,
  s_in_version_1, s_in_version_2, scan_s, sections_of_s, settings, small, small_views, zeros,
}

fn longest() -> List<u8> { List.filled_by(65_535, i => u8(i % 256)) }

// Returns what a decoder has for the memo when it's through with the file, or has failed.
fn memo_by_decoder(file: [u8]) -> List<u8>? {
  var decoder = Decoder.new()
  decoder.push(file)
  _ = decoder.finish() catch _ {}
  decoder.memo()
}

fn memo_by_asking(file: [u8]) -> List<u8>? {
  scan = open(file) catch Damaged(_) { return none }
  scan.memo
}

fn story_and_memo(file: [u8]) -> (Text, List<u8>?) {
  report = rescued_exactly(file)
  (report.story, report.memo)
}

test "a memo comes back in each way of reading, packed whole or by the view" {
  (memo, length, views) = (each(copy settings, [], longest()), each(none, some(10)), each(0, 25))
  counts = small_views(0, views).flat_map(view => view)
  file = encode(small, counts, section_length: length, memo: Memo.new(memo))
  expect file == scan_s(memo, length, views)
  expect decode(file) == Scan { geometry: small, counts, memo }
  expect memo_by_decoder(file) == memo
  expect story_and_memo(file) == (if views == 0 { "end 0" } else { "0-24 end 25" }, some(memo))

  scan = open(file)
  expect (scan.geometry, scan.section_length, scan.views, scan.memo) == (small, length, views, memo)
}

test "fed a byte at a time, a decoder has the memo when view 0 comes out" {
  var decoder = Decoder.new(), views = 0
  for byte in scan_s(settings, each(none, some(10))) {
    decoder.push([byte])
    while decoder.next() is not none { views += 1 }
    expect decoder.memo() == if views > 0 { some(copy settings) } else { none }
  }

  expect views == 25
}

test "a memo is stored once, in the first section" {
  (first, second, third) = sections_of_s()
  bare = sections_of_s(memo: [])
  expect (first.size, second.size, third.size) == (bare.0.size + 10, bare.1.size, bare.2.size)
  expect scan_s(longest(), 1).size == scan_s([], 1).size + 4 + 65_535 + 2 * 256
}

test "with an empty memo or none, the bytes are those saved in versions 1 and 2" {
  counts = small_views(0, 25).flat_map(view => view)
  (length, saved) = each<(Int?, List<u8>)>((none, s_in_version_1()), (some(10), s_in_version_2()))
  expect scan_s([], length) == saved
  expect encode(small, counts, section_length: length) == saved
  expect decode(saved).memo == [] and open(saved).memo == [] and story_and_memo(saved).1 == some([])
}

test "a memo of 65,536 bytes is refused, with an error that says 65,535" {
  _ = encode(small, [], memo: Memo.new(longest() + [0])) catch problem {
    expect "{problem}".contains("65,535")
    return
  }

  panic("it was packed")
}

test "if any one byte is changed, unpacking fails, and nothing gives another memo" {
  file = scan_s(settings, each(none, some(10)), each(0, 25))
  for at in 0..file.size {
    // These take the version to each of the others.
    for bits in [u8(1), 2, 5, 6, 7, 0x80] {
      var damaged = copy file
      damaged[at] ^= bits
      expect decode(damaged) fails Damaged(_)
      for memo in [
        memo_by_decoder(damaged),
        memo_by_asking(damaged),
        rescue_in_pieces(damaged, 61).memo,
      ] {
        expect memo is none or memo == settings
      }
    }
  }
}

test "a decoder gives no memo from a header that its blocks weren't packed with" {
  file = scan_s("140 kV")[..29] + scan_s()[29..]
  expect decode(file) fails Damaged.corrupt(29)
  expect memo_by_decoder(file) is none
}

test "a range is read past the longest memo, which is asked for once beyond its sections" {
  file = scan_s(longest(), each(none, some(10)))
  expect read_range(file, 8, 4).views
    == [[8, 108, 208], [9, 109, 209], [10, 110, 210], [11, 111, 211]]

  (outcome, asked) = read_range_at_cost(scan_s(longest()), 12, 1)
  expect outcome.views == [[12, 112, 212]] and asked < 67_000
}

test "asking fails as damaged if the memo is changed or cut short" {
  (length, start) = each<(Int?, Int)>((none, 15), (some(10), 19))
  var file = scan_s(settings, length)
  at = start + each(0..6)
  expect open(file[..at]) fails Damaged.truncated
  file[at] ^= 1
  expect open(file) fails Damaged.corrupt(0)
}

// Every label is still at its own offset.
test "asking fails if the file's start was overwritten by a scan with another memo" {
  (own, other) = each(("120 kV", "140 kV"), ("120 kV", ""), ("", "140 kV"))
  length = each(none, some(10))
  start = scan_s(other.bytes, length)[..each(30, 100)]
  expect open(start + scan_s(own.bytes, length)[start.size..]) fails Damaged(_)
}

test "a rescue doesn't find the memo without the first section, and needs no other" {
  memo = each(copy settings, [])
  (first, second, third) = sections_of_s(memo)
  expect story_and_memo(zeros(first) + second + third) == ("lost 0-9 10-24 end 25", none)
  expect story_and_memo(first + third) == ("0-9 lost 10-19 20-24 end 25", some(memo))
  expect story_and_memo(first) == ("0-9 no end", some(memo))

  // This section comes too late, and is skipped.
  expect story_and_memo(second + first + third) == ("lost 0-9 10-24 end 25", none)
}

test "a whole copy of a damaged start gives the memo" {
  (length, views) = (each(none, some(10)), each(0, 25))
  file = scan_s(settings, length, views)
  var damaged = copy file[..min(file.size, 130)]
  damaged[20] ^= 1
  expect story_and_memo(damaged + file).1 == settings
    and story_and_memo(file + damaged).1 == settings
}

test "a rescue never takes the memo of another scan that gave no views" {
  (first, second, third) = sections_of_s()
  (memo, length) = (each("140 kV", "").bytes, each(none, some(10)))
  other = each(scan_s(memo, length, 0), copy scan_s(memo, length)[..each(22, 50)])
  expect story_and_memo(other + first + other + second + third + other) == ("0-24 end 25", settings)
  expect story_and_memo(other + second + third) == ("lost 0-9 10-24 end 25", none)
}

test "with no views, a rescue gives the memo that its end was packed with, or none" {
  (length, other) = (each(none, some(10)), scan_s("140 kV")[..50])
  expect story_and_memo(other + scan_s(settings, length, 0) + other) == ("end 0", settings)
  expect story_and_memo(other + scan_s(settings, length, 0)[1..]).1 is none
  expect story_and_memo(other + scan_s().last_items(70)) == ("lost 0-24 end 25", none)
}

// Its header and labels would be the first that a search came to, if they were stored as they are.
test "a memo that's a packed scan is never rescued in place of its own scan" {
  memo = pack(small, noise(small, 12), each(none, some(10), some(5)), each("", "140 kV")).join([])
  (first, second, third) = sections_of_s(memo)
  rest = second + third
  expect story_and_memo(first + rest) == ("0-24 end 25", memo)

  for at in 0..first.size {
    for middle in [[first[at] ^ 1][..], []] {
      report = rescue_in_pieces(concat([first[..at], middle, first[at + 1..], rest]), 1 << 30)
      expect (report.story, report.memo) == ("lost 0-9 10-24 end 25", none)
    }
  }
}

// Cutting 16 bytes from byte 2 once joined this header's "RA" to the "YS" of the one in its memo.
test "no cut joins a header to the packed scan in its memo" {
  memo = pack(small, noise(small, 7), none)[0]
  file = scan_s(memo, each(none, some(10)), each(0, 25))
  for from in 0..20 {
    for to in from + 1..60 {
      report = rescue_in_pieces(file[..from] + file[to..], 1 << 30)
      expect report.memo is none and report.views.all(((number, _)) => number >= 10)
    }
  }
}
