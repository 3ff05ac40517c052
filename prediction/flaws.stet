// Hides bad detectors and stray rays from the search for the center, where one of them can outweigh
// the whole shadow. The counts that are packed never come through here.

// A count is judged among this many, so two bad ones side by side can be mended, and three can't.
const window_size = 5

type Window = [u16; window_size]

// A spike is further from its window's median than this many times the usual distance there.
const spike_distances = 3

// Returns the view with each flaw replaced by the median around it. `other` is the view from the
// other side.
pub fn mended(view: [u16], other: [u16]) -> List<u16> {
  require other.size == view.size
  claim result.size == view.size

  if view.size < window_size { return view }
  List.filled_by(view.size, x => if is_flaw(view, other, x) { usual_at(view, x) } else { view[x] })
}

// The object only darkens rays, so a bright spike is a flaw. A dark one may be the shadow of a
// wire, so it's only a flaw if the detector looks stuck or weak from the other side too.
fn is_flaw(view: [u16], other: [u16], x: Size) -> Bool {
  require x < view.size, view.size >= window_size, other.size == view.size

  usual = usual_at(view, x)
  var distances = window(view, x)
  for edit count in distances { count = distance(count, usual) }
  if distance(view[x], usual) <= spike_distances * Int(median(distances)) { return false }
  view[x] > usual or view[x] == other[x] or 2.0 * shortfall(other, x) >= shortfall(view, x)
}

fn usual_at(view: [u16], x: Size) -> u16 {
  require view.size >= window_size

  median(window(view, x))
}

// Returns the share of the median around it that a count is short by.
fn shortfall(view: [u16], x: Size) -> F64 {
  require x < view.size, view.size >= window_size

  usual = F64(usual_at(view, x))
  (usual - F64(view[x])) / max(usual, 1.0)
}

// Near an end it slides inward, since repeating a bad last count would make it look usual.
fn window(view: [u16], x: Size) -> Window {
  require view.size >= window_size

  from = (x - window_size / 2).clamp(0, view.size - window_size)
  [view[from], view[from + 1], view[from + 2], view[from + 3], view[from + 4]]
}

fn median(counts: Window) -> u16 {
  claim counts.count(count => count < result) <= 2 and counts.count(count => count > result) <= 2

  // Neither the least nor the greatest of the first four can be the median of all five.
  [a, b, c, d, e] = counts
  (one, other) = (max(min(a, b), min(c, d)), min(max(a, b), max(c, d)))
  e.clamp(min(one, other), max(one, other))
}

fn distance(a: u16, b: u16) -> u16 { max(a, b) - min(a, b) }
