// Where most rays saturate, or most catch no photon, noise is a few specks in a flat row. Some
// center lines up a speck with one from the other side, and the match is then almost perfect. These
// help to tell that from a shadow. A row here is the totals of its bins.

// In simulated dark views, a chance match seldom rested on as many bins as this.
const least_bins = 16.0

// The median distance from the median is 0.67 of the spread in ordinary noise, and about that in a
// shadow that fills the row.
const flat_share = 0.4

// Whether the match of one row with the other's mirror image rests on too many bins to be chance.
pub fn is_broad_match(view: [F64], opposite: [F64]) -> Bool {
  require view.size > 0, opposite.size == view.size

  (view_mean, opposite_mean) = (mean(view), mean(opposite))
  var total = 0.0, squares = 0.0
  for x in 0..view.size {
    product = (view[x] - view_mean) * (opposite[view.size - 1 - x] - opposite_mean)
    total += product
    squares += product * product
  }

  // If n bins add the same to the match, and the rest nothing, total² / squares is n.
  total * total >= least_bins * squares
}

// Whether half of the bins are far closer to the median than the row's spread would suggest.
pub fn is_mostly_flat(row: [F64]) -> Bool {
  require row.size > 0

  middle = median(row)
  squares = row.map(bin => (bin - middle).powi(2))
  median(squares) < flat_share * flat_share * mean(squares)
}

// Cuts off whatever is brighter than the median, since an object only darkens rays.
pub fn dark_side(row: [F64]) -> List<F64> {
  require row.size > 0
  claim result.size == row.size

  middle = median(row)
  row.map(bin => min(bin, middle))
}

pub fn mean(row: [F64]) -> F64 { row.sum() / F64(row.size) }

fn median(row: [F64]) -> F64 {
  require row.size > 0

  row.sorted_by(bin => bin)[row.size / 2]
}
