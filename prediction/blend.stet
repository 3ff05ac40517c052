// Decides how much of a region's prediction comes from the opposite view.

import ./mixer { RecentError, Weight, whole }
import ./rows { Region, region_size }

pub inline fn opposite_weight(neighbor_error: RecentError, opposite_error: RecentError) -> Weight {
  // The opposite view is used exactly where it has predicted better. A tie isn't better.
  claim (result > 0) == (opposite_error < neighbor_error)

  if opposite_error >= neighbor_error { return 0 }
  whole * whole / (whole + mixer.merit(neighbor_error, opposite_error))
}

pub inline fn blend(neighbors: Region, opposite: Region, weight: Weight) -> Region {
  // With no weight, the opposite view has no effect at all.
  claim if weight == 0 {
    every k in 0..region_size { result[k] == neighbors[k] }
  }

  // Otherwise it has the share that its weight says.
  claim every k in 0..region_size {
    result[k] == ((whole - weight) * neighbors[k] + weight * opposite[k] + whole / 2) / whole
  }

  var out = [u16(0); region_size]
  for k in 0..region_size {
    sum = u32(whole - weight) * neighbors[k] + u32(weight) * opposite[k]
    out[k] = u16((sum + whole / 2) / whole)
  }

  out
}
