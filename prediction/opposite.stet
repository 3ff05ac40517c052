// Guesses a view from the rays that were measured half a turn before it.

import ../container { Detectors }
import ./history { Facing, History }
import ./mirror { Center }
import ./rows { Region, Row }

// The mirrored views that face the last view, the current one and the next.
pub type Opposite {
  pub readonly detectors: Detectors,
  last: Row,
  current: Row,
  next: Row,

  // What they were mirrored about, or none before the first time.
  center: Center?,

  // Scratch space.
  unmirrored: List<u16>,
  reversed: List<u16>,
  mirrored: List<u16>,
}
  where last.detectors == detectors,
    current.detectors == detectors,
    next.detectors == detectors,
    unmirrored.size == detectors,
    reversed.size == detectors + 3,
    mirrored.size == detectors

pub fn Opposite.new(detectors: Detectors) -> Opposite {
  Opposite {
    detectors,
    last: Row.new(detectors),
    current: Row.new(detectors),
    next: Row.new(detectors),
    center: none,
    unmirrored: List.filled(detectors, 0),
    reversed: List.filled(detectors + 3, 0),
    mirrored: List.filled(detectors, 0),
  }
}

// Call this once for each view. While the center stays put, only one view has to be mirrored.
pub fn Opposite.advance(edit self, history: History, center: Center) {
  require history.has_opposite(), history.geometry.detectors == @detectors

  if @center != center {
    @shift_in(history, :last, center)
    @shift_in(history, :current, center)
    @center = center
  }

  @shift_in(history, :next, center)
}

fn Opposite.shift_in(edit self, history: History, facing: Facing, center: Center) {
  require history.has_opposite(), history.geometry.detectors == @detectors

  history.read_opposite(facing, edit @unmirrored)
  mirror.reflect(@unmirrored, center, edit @reversed, edit @mirrored)
  swap(edit @last, edit @current)
  swap(edit @current, edit @next)
  @next.set(@mirrored)
}

// Guesses that a region repeats the opposite view, that it does so apart from noise, and that it
// changes from the last view as the opposite one did. The third still works if the detectors
// differ in gain.
pub inline fn Opposite.guesses(self, last: Row, region: Size) -> [Region; 3] {
  require region < rows.region_count(@detectors), last.detectors == @detectors

  blurred = @current.blurred(region)
  [
    @current.region(region),
    rows.mean_down(blurred, rows.mean_up(@last.region(region), @next.region(region))),
    rows.with_change(last.region(region), @last.blurred(region), blurred),
  ]
}
