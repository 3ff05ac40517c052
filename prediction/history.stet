// The views of the last half turn. Nothing else in the package grows with a scan's length.

import ../container { Geometry }

// The views share one list, since an allocation for each would be rounded up by as much as half. It
// grows until it's full, and is then a ring whose oldest view is at the place `oldest`.
pub type History { pub readonly geometry: Geometry, counts: List<u16>, views: Size, oldest: Size }
  where oldest == 0 or oldest < views
  // However long the scan is, this is never more than half a turn and a view and a half.
  claim 2 * @views <= @geometry.views_per_turn + 3
  claim @counts.size == @views * @geometry.detectors

// The view that's opposite the last one, the one that's about to be coded, or the next one.
pub table Facing | views_ahead: Int {
  last           | -1
  current        | 0
  next           | 1
}

pub fn History.new(geometry: Geometry) -> History {
  History { geometry, counts: [], views: 0, oldest: 0 }
}

pub fn History.push(edit self, view: [u16]) {
  require view.size == @geometry.detectors

  if @is_full() {
    @counts.chunk(@oldest, view.size).copy_from(view)
    @oldest = (@oldest + 1) % @views
  } else {
    @counts.extend(view)
    @views += 1
  }
}

fn History.is_full(self) -> Bool { @views > @geometry.views_per_turn.ceil_div(2) }

// With fewer than four views in a turn, the one that faces the next view isn't in the past.
pub fn History.has_opposite(self) -> Bool { @is_full() and @geometry.views_per_turn >= 4 }

// Writes the counts that were measured from the other side, which aren't mirrored yet. If a turn
// has an odd number of views, that angle is between two of them, and this is their mean.
pub simd fn History.read_opposite(self, facing: Facing, edit out: [u16]) {
  require @has_opposite(), out.size == @geometry.detectors

  place = @oldest + 1 + facing.views_ahead
  earlier = @counts.chunk(place % @views, out.size)
  later = @counts.chunk((place + @geometry.views_per_turn % 2) % @views, out.size)
  for x in 0..out.size { out[x] = u16((u32(earlier[x]) + u32(later[x]) + 1) >> 1) }
}
