// Estimates the center of rotation by comparing views with the ones opposite them. Only the encoder
// does this, and it writes down the center that it uses, so the method isn't part of the format.
//
// A rough search tries every center on a shrunken row, by how surely the two shadows rise and fall
// together. Their difference wouldn't do there, since two ends of the row that both see air match
// perfectly. A fine search then looks for the best correlation near the winner.

import ./flaws
import ./history { History }
import ./mirror { Center, steps_per_detector }
import ./specks

const max_bins = 128

// The wait between searches starts at one view, and doubles up to this.
const longest_wait = 64

// Noise alone gives some center this much evidence in about one search out of a million, unless it
// comes in specks.
const least_evidence = 36.0

pub type CenterFinder {
  pub readonly estimate: Center? = none,

  // The recent evidence for each rough center. Bins i and j meet under the one at i + j.
  votes: [F64; 2 * max_bins] = [0.0; 2 * max_bins],
  wait: Size = 1,
  views_waited: Size = 0,
} where views_waited < wait <= longest_wait

pub fn CenterFinder.new() -> CenterFinder { CenterFinder {} }

// Takes the view that comes next after those in `history`.
pub fn CenterFinder.observe(edit self, view: [u16], history: History) {
  require view.size == history.geometry.detectors

  if not history.has_opposite() { return }
  @views_waited += 1
  if @views_waited < @wait { return }
  @views_waited = 0
  @wait = min(2 * @wait, longest_wait)

  var opposite = List.filled(view.size, u16(0))
  history.read_opposite(:current, edit opposite)
  @search(flaws.mended(view, opposite), flaws.mended(opposite, view))
}

// The estimate is left alone unless these views themselves bear out the winner. Otherwise a run of
// blank views would replace it with a guess at their noise.
fn CenterFinder.search(edit self, view: [u16], opposite: [u16]) {
  require 1 <= view.size <= 65_535, opposite.size == view.size

  bin_size = view.size.ceil_div(max_bins)
  evidence = evidence_for_each(bins(view, bin_size), bins(opposite, bin_size))
  for place, latest in evidence { @votes[place] = 0.75 * @votes[place] + latest }

  winner = @votes[..evidence.size].find_max_by(votes => votes) else never
  if evidence[winner] < least_evidence { return }
  rough = ((winner + 1) * bin_size - 1) * steps_per_detector / 2
  @estimate = refine(view, opposite, rough, bin_size)
}

// Returns the total of each bin. A last, partial one is left out.
fn bins(view: [u16], bin_size: Size) -> List<F64> {
  require 1 <= bin_size <= view.size <= 65_535
  claim result.size == view.size / bin_size

  List.filled_by(
    view.size / bin_size,
    bin => F64(view.chunk(bin, bin_size).sum(count => Int(count))),
  )
}

// Returns the evidence for each rough center, from the bins that overlap under it. If the best
// match could be of specks of noise, there's none for any.
fn evidence_for_each(view: [F64], opposite: [F64]) -> List<F64> {
  require 1 <= view.size <= max_bins, opposite.size == view.size
  claim result.size == 2 * view.size - 1

  // Each bin is taken to vary by at least one count, so that rounding isn't taken for a shadow.
  var evidence = List.filled_by(2 * view.size - 1, place => {
    evidence_of_mirror(overlap(view, place), overlap(opposite, place), least_variance: 1.0)
  })

  best = evidence.find_max_by(amount => amount) else never
  if evidence[best] >= least_evidence
      and may_be_specks(overlap(view, best), overlap(opposite, best)) {
    evidence.fill(0.0)
  }

  evidence
}

// Returns the bins that have an opposite one under this rough center.
fn overlap(row: [F64], place: Size) -> [F64] {
  require place < 2 * row.size - 1

  row[max(place - (row.size - 1), 0)..min(place + 1, row.size)]
}

// A small object in air is a speck too, but it's darker than photon noise would make it.
fn may_be_specks(view: [F64], opposite: [F64]) -> Bool {
  require view.size > 0, opposite.size == view.size

  if specks.is_broad_match(view, opposite) { return false }
  if not specks.is_mostly_flat(view) and not specks.is_mostly_flat(opposite) { return false }

  // That noise has a variance of the count itself, even where saturation hides most of it.
  variance = max(specks.mean(view), 1.0)
  evidence_of_mirror(specks.dark_side(view), specks.dark_side(opposite), variance) < least_evidence
}

// Says how unlikely it is that noise made one of these so like the other's mirror image. For a
// correlation r of n bins that's -(n - 2) ln(1 - r²), so a close match of a few bins counts for
// less than a fair match of the whole row.
fn evidence_of_mirror(view: [F64], opposite: [F64], least_variance: F64) -> F64 {
  require view.size > 0, opposite.size == view.size

  size = F64(view.size)
  (view_mean, opposite_mean) = (view.sum() / size, opposite.sum() / size)

  var together = 0.0, view_spread = size * least_variance, opposite_spread = size * least_variance
  for x in 0..view.size {
    (here, there) = (view[x] - view_mean, opposite[view.size - 1 - x] - opposite_mean)
    together += here * there
    view_spread += here * here
    opposite_spread += there * there
  }

  if together <= 0.0 { return 0.0 }

  // On a very wide row r can still round to one, and an infinite vote would never fade.
  unexplained = max(1.0 - together * together / (view_spread * opposite_spread), F64.epsilon())
  -(size - 2.0) * unexplained.ln()
}

// Tries a step to each side of the best center so far, and halves the step until it's gone. Every
// center is judged on the detectors that have an opposite ray under the rough one.
fn refine(view: [u16], opposite: [u16], rough: Center, bin_size: Size) -> Center {
  require 1 <= bin_size <= view.size <= 65_535, opposite.size == view.size
  require rough <= (view.size - 1) * steps_per_detector

  reach = 2 * rough / steps_per_detector
  (from, to) = (max(reach - (view.size - 1), 0), min(reach + 1, view.size))

  var reversed = List.filled(view.size + 3, u16(0)), mirrored = List.filled(view.size, u16(0))
  mirror.reflect(opposite, rough, edit reversed, edit mirrored)
  var best = rough, most = likeness(view[from..to], mirrored[from..to])
  var step = bin_size * steps_per_detector / 2
  while step > 0 {
    for place in [best - step, best + step] {
      center = Center.of(place) else continue
      mirror.reflect(opposite, center, edit reversed, edit mirrored)
      score = likeness(view[from..to], mirrored[from..to])
      if score > most { (best, most) = (center, score) }
    }

    step /= 2
  }

  best
}

// Returns the correlation of the blurred rows, times a factor that only depends on `view`. Unlike
// their difference, it isn't pulled to one side when the source's brightness has changed.
simd fn likeness(view: [u16], mirrored: [u16]) -> F64 {
  require view.size == mirrored.size, view.size <= 65_535

  var view_total = 0, mirrored_total = 0, products = 0, squares = 0
  for x in 3..view.size {
    (here, there) = (blurred(view, x), blurred(mirrored, x))
    view_total += here
    mirrored_total += there
    products += here * there
    squares += there * there
  }

  size = i128(max(view.size - 3, 0))
  together = size * products - i128(view_total) * mirrored_total
  spread = size * squares - i128(mirrored_total) * mirrored_total
  if spread > 0 { F64(together) / F64(spread).sqrt() } else { 0.0 }
}

// Mixes the four counts that end at x, as 1:2:2:1. Without that, a center between two detectors
// would look better than it is, because interpolating smooths noise.
inline fn blurred(row: [u16], x: Size) -> Int {
  require 3 <= x < row.size

  u32(row[x - 3]) + 2 * (u32(row[x - 2]) + row[x - 1]) + row[x]
}
