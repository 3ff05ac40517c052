// Follows features as they slide along the detector row, and guesses a view from the two before it.

import ./rows { Region, Row }

// In quarters of a detector for each view, to the right. The fastest motion, and the neighbor
// that's read with it, have to fit in a row's margin.
const max_speed = 4 * (rows.margin - 1)

pub type Speed = Int where -max_speed <= it <= max_speed

// Guesses that the last change to a region slides along and happens again, that the region is noisy
// and slides as a whole, and that it stays where it is, as a flaw in a detector does.
pub inline fn guesses(last: Row, before: Row, region: Size, speed: Speed) -> [Region; 3] {
  require region < rows.region_count(last.detectors), before.detectors == last.detectors

  carried = moved(last, region, speed)
  [
    rows.with_change(last.region(region), moved(before, region, speed), carried),
    rows.blur(moved(last, region, speed + 4), carried, moved(last, region, speed - 4)),
    rows.mean_up(last.region(region), before.region(region)),
  ]
}

// Returns the speed that best takes `before` to `last`. Speeds change slowly, so it only tries
// those near the region's own, the neighboring regions' and a standstill. The first wins a tie.
pub inline fn best_speed(
  last: Row,
  before: Row,
  region: Size,
  own: Speed,
  left: Speed,
  right: Speed,
) -> Speed {
  require region < rows.region_count(last.detectors), before.detectors == last.detectors

  actual = last.region(region)
  var best = own, least = rows.distance(moved(before, region, own), actual)
  for speed in [max(own - 1, -max_speed), min(own + 1, max_speed), left, right, 0] {
    miss = rows.distance(moved(before, region, speed), actual)
    best = if miss < least { speed } else { best }
    least = min(miss, least)
  }

  best
}

// Returns a region of the row after it has moved right by some quarters of a detector. Each of the
// four reads rounds to a whole detector at a different point, so their mean interpolates.
inline fn moved(row: Row, region: Size, quarters: Int) -> Region {
  require region < rows.region_count(row.detectors)
  require -4 * rows.margin <= quarters <= 4 * rows.margin

  rows.mean_down(
    rows.mean_up(row.region(region, (0 - quarters) >> 2), row.region(region, (2 - quarters) >> 2)),
    rows.mean_up(row.region(region, (1 - quarters) >> 2), row.region(region, (3 - quarters) >> 2)),
  )
}
