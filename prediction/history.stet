// The views of the last half turn. Nothing else in the package grows with a scan's length.

import ../container { Geometry }

// The views are oldest first.
pub type History { pub readonly geometry: Geometry, views: Deque<List<u16>> }
  // However long the scan is, this is never two views more than half a turn.
  claim 2 * @views.size <= @geometry.views_per_turn + 3

// The view that's opposite the last one, the one that's about to be coded, or the next one.
pub table Facing | views_ahead: Int {
  last           | -1
  current        | 0
  next           | 1
}

pub fn History.new(geometry: Geometry) -> History { History { geometry, views: Deque() } }

// Once it's full, the oldest view's memory is reused.
pub fn History.push(edit self, view: [u16]) {
  if @is_full() and @views.pop_front() is some(oldest) {
    var reused = oldest
    reused.copy_from(view)
    @views.push_back(reused)
  } else {
    @views.push_back(view.list())
  }
}

fn History.is_full(self) -> Bool { @views.size > @geometry.views_per_turn.ceil_div(2) }

// With fewer than four views in a turn, the one that faces the next view isn't in the past.
pub fn History.has_opposite(self) -> Bool { @is_full() and @geometry.views_per_turn >= 4 }

// Writes the counts that were measured from the other side, which aren't mirrored yet. If a turn
// has an odd number of views, that angle is between two of them, and this is their mean.
pub simd fn History.read_opposite(self, facing: Facing, edit out: [u16]) {
  require @has_opposite()

  earlier = @views[1 + facing.views_ahead][..out.size]
  later = @views[1 + facing.views_ahead + @geometry.views_per_turn % 2][..out.size]
  for x in 0..out.size { out[x] = u16((u32(earlier[x]) + u32(later[x]) + 1) >> 1) }
}
