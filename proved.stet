// The laws that take both `encode` and `decode`. This file has no `pub module` line, so it's only
// here for its proofs and its tests.

import ./rayscan { Damaged, Geometry, Position, Scan, SectionLength, decode, encode }

// Every count comes back exactly, whatever the counts, the length of the scan, the center and the
// section length.
pub fn comes_back(
  geometry: Geometry,
  counts: [u16],
  center: Position?,
  section_length: SectionLength?,
) -> Bool {
  require counts.size % geometry.detectors == 0
  claim result

  packed = encode(geometry, counts, center, section_length) catch _ { return false }
  scan = decode(packed) catch _ { return false }
  scan.geometry == geometry and scan.counts == counts
}

// A file that's cut short is refused as that, wherever the cut is.
pub fn is_refused_if_cut(
  geometry: Geometry,
  counts: [u16],
  center: Position?,
  section_length: SectionLength?,
  size: Size,
) -> Bool {
  require counts.size % geometry.detectors == 0
  claim result

  packed = encode(geometry, counts, center, section_length) catch _ { return false }
  if size >= packed.size { return true }
  _ = decode(packed[..size]) catch problem { return problem is Damaged(:truncated) }
  false
}
