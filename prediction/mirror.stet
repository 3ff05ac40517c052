// Reflects a view about the center of rotation. The ray that detector x measures was measured half
// a turn before at 2 × center - x, which is usually between two detectors.

import ../container { Detectors }

pub const center_bits = 24
pub const steps_per_detector = 256

// A place on the detector row, in steps from the middle of the first detector. Any place will do,
// even one that's off the row.
pub type Center = Int where 0 <= it < 1 << center_bits

pub fn middle(detectors: Detectors) -> Center { (detectors - 1) * steps_per_detector / 2 }

const weight_bits = 12

// Interpolates by a cubic through four detectors. Past each end, the row repeats its last count.
// `reversed` is scratch space.
pub simd fn reflect(view: [u16], center: Center, edit reversed: [u16], edit out: [u16]) {
  require view.size > 0, out.size == view.size, reversed.size == view.size + 3

  // `reversed[j]` is `view[top - j]`.
  top = 2 * center / steps_per_detector + 2
  from = min(max(top - (view.size - 1), 0), reversed.size)
  to = min(top + 1, reversed.size)
  reversed[..from].fill(view[view.size - 1])
  for j in from..to { reversed[j] = view[top - j] }
  reversed[to..].fill(view[0])

  [a, b, c, d] = cubic_weights(2 * center % steps_per_detector)
  for x in 0..out.size {
    sum = a * reversed[x + 3] + b * reversed[x + 2] + c * reversed[x + 1] + d * reversed[x]
    out[x] = u16(((sum + (1 << (weight_bits - 1))) >> weight_bits).clamp(0, 65_535))
  }
}

type Weight = i32 where -1024 <= it <= 1 << (weight_bits + 1)

// Returns Lagrange's weights for the detectors at -1, 0, 1 and 2, at a place that's some steps past
// 0. They add up to exactly one, so a flat row stays flat.
fn cubic_weights(steps: Int) -> [Weight; 4] {
  require 0 <= steps < steps_per_detector

  one = steps_per_detector
  scale = (one * one * one) >> weight_bits
  a = -(steps * (one - steps) * (2 * one - steps) / (6 * scale))
  c = (one + steps) * steps * (2 * one - steps) / (2 * scale)
  d = -((one + steps) * steps * (one - steps) / (6 * scale))
  [i32(a), i32((1 << weight_bits) - a - c - d), i32(c), i32(d)]
}
