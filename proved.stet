// The laws that take several calls. This file has no `pub module` line, so it's only here for its
// proofs and its tests.

import ./rayscan {
  Damaged, Geometry, Memo, PastTheEnd, Position, Scan, ScanFile, SectionLength, decode, encode,
}

// Every count and the memo come back exactly, whatever they are, and whatever the length of the
// scan, the center and the section length.
pub fn comes_back(
  geometry: Geometry,
  counts: [u16],
  center: Position?,
  section_length: SectionLength?,
  memo: Memo,
) -> Bool {
  require counts.size % geometry.detectors == 0
  claim result

  packed = encode(geometry, counts, center, section_length, memo) catch _ { return false }
  scan = decode(packed) catch _ { return false }
  scan.geometry == geometry and scan.counts == counts and scan.memo == memo.bytes
}

// A file that's cut short is refused as that, wherever the cut is.
pub fn is_refused_if_cut(
  geometry: Geometry,
  counts: [u16],
  center: Position?,
  section_length: SectionLength?,
  memo: Memo,
  size: Size,
) -> Bool {
  require counts.size % geometry.detectors == 0
  claim result

  packed = encode(geometry, counts, center, section_length, memo) catch _ { return false }
  if size >= packed.size { return true }
  _ = decode(packed[..size]) catch problem { return problem is Damaged(:truncated) }
  false
}

type NoAnswer {}

// Whatever bytes it's supplied with, a range gives as many views as were asked for, or else fails.
// The claims in ranges.stet are only proved for a given `fetch`, and this one can answer anything.
pub fn gives_all_or_fails(
  size: Size,
  first: Size,
  count: Size,
  take answers: Deque<List<u8>>,
) -> Bool {
  claim result
  claim terminates

  scan = ScanFile.open(size, (_, _) => next_of(edit answers)) catch _ { return true }
  var range = scan.range(first, count, (_, _) => next_of(edit answers)) catch problem {
    return (problem is PastTheEnd(_)) == (first + count > scan.views)
  }

  for given in 0..count {
    invariant range.views_left == count - given

    view = range.next((_, _) => next_of(edit answers)) catch _ { return true }
    if view is none { return false }
  }

  (range.next((_, _) => next_of(edit answers)) catch _ { return true }) is none
}

fn next_of(edit answers: Deque<List<u8>>) -> List<u8> { answers.pop_front() else fail NoAnswer {} }
