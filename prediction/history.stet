// The views of the last half turn. Nothing else in the package grows with a scan's length.

import ../container { Geometry }

// A page has room for at most this many counts.
const page_counts = 1 << 18

// The views are kept in pages, each of which is allocated once. One list would have to move as it
// grew, and the allocator can keep the sizes that it has outgrown, which come to another half turn.
// An allocation for each view would be rounded up by as much as half.
//
// Pages are added until it's full, and it's then a ring whose oldest view is at the place `oldest`.
pub type History {
  pub readonly geometry: Geometry,
  pages: List<List<u16>>,
  views: Size,
  oldest: Size,
} where oldest == 0 or oldest < views
  // However long the scan is, this is never more than half a turn and a view and a half.
  claim 2 * @views <= @geometry.views_per_turn + 3
  claim @pages.size == @views.ceil_div(@views_per_page())
  claim every number, page in @pages {
    page.size == min(@views - number * @views_per_page(), @views_per_page()) * @geometry.detectors
  }

// The view that's opposite the last one, the one that's about to be coded, or the next one.
pub table Facing | views_ahead: Int {
  last           | -1
  current        | 0
  next           | 1
}

pub fn History.new(geometry: Geometry) -> History {
  History { geometry, pages: [], views: 0, oldest: 0 }
}

pub fn History.push(edit self, view: [u16]) {
  require view.size == @geometry.detectors

  per_page = @views_per_page()
  if @is_full() {
    @pages[@oldest / per_page].chunk(@oldest % per_page, view.size).copy_from(view)
    @oldest = (@oldest + 1) % @views
    return
  }

  if @views % per_page == 0 {
    var page = List<u16>()
    page.reserve_exact(min(@most_views() - @views, per_page) * view.size)
    @pages.push(page)
  }

  @pages[@views / per_page].extend(view)
  @views += 1
}

fn History.views_per_page(self) -> Size { page_counts / @geometry.detectors }
fn History.most_views(self) -> Size { @geometry.views_per_turn.ceil_div(2) + 1 }
fn History.is_full(self) -> Bool { @views >= @most_views() }

fn History.view_at(self, place: Size) -> [u16] {
  require place < @views
  claim result.size == @geometry.detectors

  @pages[place / @views_per_page()].chunk(place % @views_per_page(), @geometry.detectors)
}

// With fewer than four views in a turn, the one that faces the next view isn't in the past.
pub fn History.has_opposite(self) -> Bool { @is_full() and @geometry.views_per_turn >= 4 }

// Writes the counts that were measured from the other side, which aren't mirrored yet. If a turn
// has an odd number of views, that angle is between two of them, and this is their mean.
pub simd fn History.read_opposite(self, facing: Facing, edit out: [u16]) {
  require @has_opposite(), out.size == @geometry.detectors

  place = @oldest + 1 + facing.views_ahead
  earlier = @view_at(place % @views)
  later = @view_at((place + @geometry.views_per_turn % 2) % @views)
  for x in 0..out.size { out[x] = u16((u32(earlier[x]) + u32(later[x]) + 1) >> 1) }
}
