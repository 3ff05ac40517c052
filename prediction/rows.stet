// A view with room around it, and the arithmetic on one region of it. A region is two vectors of
// 16-bit lanes, so each loop here becomes a few instructions in a `simd fn`.

import ../container { Detectors }

pub const region_size = 32

pub type Region = [u16; region_size]

// How far to the side of a region it may be read, in detectors.
pub const margin = 33

pub type Sideways = Int where -margin <= it <= margin

pub fn region_count(detectors: Detectors) -> Size { detectors.ceil_div(region_size) }

// The first and last counts are repeated to fill the last region, and a margin on each side.
pub type Row { pub readonly detectors: Detectors, padded: List<u16> }
  where padded.size == region_count(detectors) * region_size + 2 * margin

// The count at any place, even one that's past an end of the view.
pub spec fn count_at(view: [u16], x: Int) -> u16 {
  if view.size == 0 { 0 } else { view[x.clamp(0, view.size - 1)] }
}

pub spec fn region_of(view: [u16], number: Int) -> Region {
  claim every k in 0..region_size { result[k] == count_at(view, number * region_size + k) }

  var out = [u16(0); region_size]
  for k in 0..region_size { out[k] = count_at(view, number * region_size + k) }
  out
}

pub spec fn Row.holds(self, view: [u16]) -> Bool {
  every at, count in @padded { count == count_at(view, at - margin) }
}

pub fn Row.new(detectors: Detectors) -> Row {
  Row { detectors, padded: List.filled(region_count(detectors) * region_size + 2 * margin, 0) }
}

pub fn Row.set(edit self, view: [u16]) {
  require view.size == @detectors
  claim @holds(view)

  end = margin + @detectors
  @padded[..margin].fill(view[0])
  @padded[margin..end].copy_from(view)
  @padded[end..].fill(view[@detectors - 1])
}

// Returns the counts that are `sideways` detectors to the right of a region's.
pub inline fn Row.region(self, number: Size, sideways: Sideways = 0) -> Region {
  require number < region_count(@detectors)

  start = margin + number * region_size + sideways
  counts = @padded[start..start + region_size]
  var out = [u16(0); region_size]
  for k in 0..region_size { out[k] = counts[k] }
  out
}

// Returns a region with each count mixed with its two neighbors, as 1:2:1.
pub inline fn Row.blurred(self, number: Size) -> Region {
  require number < region_count(@detectors)

  blur(@region(number, -1), @region(number), @region(number, 1))
}

pub inline fn blur(left: Region, middle: Region, right: Region) -> Region {
  mean_down(mean_up(left, right), middle)
}

// There's a mean that rounds each way, so that one after the other has no bias.
pub inline fn mean_up(a: Region, b: Region) -> Region {
  var out = [u16(0); region_size]
  for k in 0..region_size { out[k] = u16((u32(a[k]) + u32(b[k]) + 1) >> 1) }
  out
}

pub inline fn mean_down(a: Region, b: Region) -> Region {
  var out = [u16(0); region_size]
  for k in 0..region_size { out[k] = (a[k] & b[k]) +% ((a[k] ^ b[k]) >> 1) }
  out
}

// Returns `base + to - from`, or the nearest count to that.
pub inline fn with_change(base: Region, from: Region, to: Region) -> Region {
  var out = [u16(0); region_size]
  for k in 0..region_size {
    (rise, fall) = (to[k].saturating_sub(from[k]), from[k].saturating_sub(to[k]))
    out[k] = base[k].saturating_add(rise).saturating_sub(fall)
  }

  out
}

pub const max_distance = region_size * 65_535

pub type Distance = Int where 0 <= it <= max_distance

pub spec fn absolute_errors(a: Region, b: Region) -> Int {
  range_list(0, region_size).sum(k => (Int(a[k]) - b[k]).abs())
}

pub inline fn distance(a: Region, b: Region) -> Distance {
  claim result == absolute_errors(a, b)

  var sum: u32 = 0
  for k in 0..region_size { sum += u32(max(a[k], b[k]) - min(a[k], b[k])) }
  sum
}
