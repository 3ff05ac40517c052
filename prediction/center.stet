// Estimates the center of rotation by comparing views with the ones opposite them. Only the encoder
// does this, and it writes down the center that it uses, so the method isn't part of the format.
//
// A rough search tries every center on a shrunken row, by how well edges line up. Comparing counts
// there would fail, since two ends of the row that both see air match perfectly. A fine search then
// compares counts near the winner.

import ./history { History }
import ./mirror { Center, steps_per_detector }

const max_bins = 128

// The wait between searches starts at one view, and doubles up to this.
const longest_wait = 64

data Votes { agree: F64, differ: F64 }

pub type CenterFinder {
  pub readonly estimate: Center? = none,

  // How well each rough center has lately done. Slopes i and j meet under the one at i + j.
  votes: [Votes; 2 * max_bins] = [Votes { agree: 0.0, differ: 0.0 }; 2 * max_bins],
  wait: Size = 1,
  views_waited: Size = 0,
} where views_waited < wait <= longest_wait

pub fn CenterFinder.new() -> CenterFinder { CenterFinder {} }

// Takes the view that comes next after those in `history`.
pub fn CenterFinder.observe(edit self, view: [u16], history: History) {
  require view.size == history.geometry.detectors

  if not history.has_opposite() { return }
  @views_waited += 1
  if @views_waited < @wait { return }
  @views_waited = 0
  @wait = min(2 * @wait, longest_wait)

  var opposite = List.filled(view.size, u16(0))
  history.read_opposite(:current, edit opposite)
  bin_size = view.size.ceil_div(max_bins)
  view_slopes = slopes(view, bin_size)
  @vote(view_slopes, slopes(opposite, bin_size))

  if winner(@votes[..2 * view_slopes.size]) is some(place) {
    prove (place + 2) * bin_size <= (2 * view_slopes.size + 1) * bin_size < 2 * view.size
    rough = ((place + 2) * bin_size - 1) * steps_per_detector / 2
    @estimate = refine(view, opposite, rough, bin_size)
  }
}

fn CenterFinder.vote(edit self, view_slopes: [F64], opposite_slopes: [F64]) {
  require view_slopes.size <= max_bins, opposite_slopes.size <= max_bins

  for edit votes in @votes {
    votes = Votes { agree: 0.75 * votes.agree, differ: 0.75 * votes.differ }
  }

  for i, slope in view_slopes {
    for j, edit votes in @votes[i..i + opposite_slopes.size] {
      // In a mirror, a rise is a fall.
      mirrored = -opposite_slopes[j]
      votes.agree += slope * mirrored
      votes.differ += (slope - mirrored) * (slope - mirrored)
    }
  }
}

// Agreement alone would favor the middle of the row, where the views overlap most, so it's set
// against how much they differ. The floor under that keeps a lucky match of one or two bins from
// winning. A blank scan has no edges, and so no winner.
fn winner(ballot: [Votes]) -> Int? {
  claim if result is some(place) { 0 <= place < ballot.size }

  most = try ballot.max_by(votes => votes.agree)
  if most.agree <= 0.0 { return none }
  ballot.find_max_by(votes => votes.agree / (votes.differ + most.agree / 16.0))
}

// Returns the differences between the totals of neighboring bins. A last, partial bin is left out.
fn slopes(view: [u16], bin_size: Size) -> List<F64> {
  require 1 <= bin_size <= view.size <= 65_535
  claim result.size == view.size / bin_size - 1

  totals =
    List.filled_by(view.size / bin_size, bin => view.chunk(bin, bin_size).sum(count => Int(count)))
  List.filled_by(totals.size - 1, bin => F64(totals[bin + 1] - totals[bin]))
}

// Tries a step to each side of the best center so far, and halves the step until it's gone. Every
// center is judged on the detectors that have an opposite ray under the rough one.
fn refine(view: [u16], opposite: [u16], rough: Center, bin_size: Size) -> Center {
  require 1 <= bin_size <= view.size <= 65_535, opposite.size == view.size
  require rough <= (view.size - 1) * steps_per_detector

  reach = 2 * rough / steps_per_detector
  (from, to) = (max(reach - (view.size - 1), 0), min(reach + 1, view.size))

  var reversed = List.filled(view.size + 3, u16(0)), mirrored = List.filled(view.size, u16(0))
  mirror.reflect(opposite, rough, edit reversed, edit mirrored)
  var best = rough, least = mismatch(view[from..to], mirrored[from..to])
  var step = bin_size * steps_per_detector / 2
  while step > 0 {
    for place in [best - step, best + step] {
      center = Center.of(place) else continue
      mirror.reflect(opposite, center, edit reversed, edit mirrored)
      miss = mismatch(view[from..to], mirrored[from..to])
      if miss < least { (best, least) = (center, miss) }
    }

    step /= 2
  }

  best
}

// Adds up the squares of the blurred differences. Without the blur, a center between two detectors
// would look better than it is, because interpolating smooths noise.
simd fn mismatch(view: [u16], mirrored: [u16]) -> Int {
  require view.size == mirrored.size, view.size <= 65_535

  var total = 0
  for x in 3..view.size {
    ends = i32(view[x - 3]) - mirrored[x - 3] + view[x] - mirrored[x]
    inside = i32(view[x - 2]) - mirrored[x - 2] + view[x - 1] - mirrored[x - 1]
    difference = Int(ends + 2 * inside)
    total += difference * difference
  }

  total
}
