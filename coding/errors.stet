// Codes how a view differs from its prediction.
//
// Photon noise grows with brightness, so each brightness has odds of its own. Errors are also
// larger near an edge, so those are divided again by the spread: how large the errors have lately
// been around the detector. Each pair of a brightness and a spread is a context.

import ./odds { Odds }
import ./streams { Reader, Writer, lane_count }
import ./tokens { Shift }

// A level of brightness is an octave, and a level of spread is half of one.
const brightness_levels = 17
const spread_levels = 36
const context_count = brightness_levels * spread_levels

type Context = u16 where it < context_count

// Four times the mean size of an error, which is twice the mean code.
type Spread = u32 where it < 1 << 17

// Nothing is known about the first view, so its errors are taken to be large.
const first_spread = 1 << 15

// A spread is smoothed over this many detectors on each side.
const reach = 2

pub type ErrorCoder {
  odds: List<Odds>,
  spreads: List<Spread>,
  is_first_view: Bool = true,

  // Scratch space for one view. `unsmoothed` also has `reach` items past each end.
  contexts: List<Context>,
  unsmoothed: List<Spread>,
}

pub fn ErrorCoder.new(detectors: Size) -> ErrorCoder {
  ErrorCoder {
    odds: List.filled(context_count, Odds.new()),
    spreads: List.filled(detectors, first_spread),
    contexts: List.filled(detectors, 0),
    unsmoothed: List.filled(detectors + 2 * reach, 0),
  }
}

pub simd fn ErrorCoder.write(edit self, view: [u16], predicted: [u16], edit writer: Writer) {
  require view.size == predicted.size

  choose_contexts(predicted, @spreads, edit @contexts)
  for x, context in @contexts {
    shift = shift_of(context)
    parts = tokens.split(tokens.to_code(view[x], predicted[x]), shift)
    edit odds = @odds[context]
    writer.lanes[x % lane_count].put(odds.part(parts.token))
    writer.bits.put(parts.extra, tokens.extra_width(parts.token, shift))
    odds.learn(parts.token)
  }

  @learn(view, predicted)
}

// Returns false if no encoder wrote these streams. The coder is of no more use after that.
pub simd fn ErrorCoder.read(
  edit self,
  edit view: [u16],
  predicted: [u16],
  edit reader: Reader,
) -> Bool {
  require view.size == predicted.size

  choose_contexts(predicted, @spreads, edit @contexts)
  for x, context in @contexts {
    edit odds = @odds[context]
    edit lane = reader.lanes[x % lane_count]
    token = odds.token_at(lane.slot() else return false)
    if not lane.skip(odds.part(token)) { return false }
    odds.learn(token)

    shift = shift_of(context)
    extra = reader.bits.next(tokens.extra_width(token, shift))
    code = u16.of(tokens.join(token, extra, shift)) else return false
    view[x] = tokens.from_code(code, predicted[x])
  }

  @learn(view, predicted)
  true
}

// The first view had nothing to be predicted from, so its errors say nothing about the next view's.
// Photon noise, which is the square root of the count, is a better start.
fn ErrorCoder.learn(edit self, view: [u16], predicted: [u16]) {
  if @is_first_view {
    for x, count in view { @spreads[x] = 4 * u32(count.isqrt()) }
    @is_first_view = false
  } else {
    update_spreads(view, predicted, edit @spreads, edit @unsmoothed)
  }
}

simd fn choose_contexts(predicted: [u16], spreads: [Spread], edit contexts: [Context]) {
  require predicted.size == contexts.size, spreads.size == contexts.size

  for x in 0..contexts.size {
    brightness = half_octaves(u32(predicted[x]) + 1) / 2
    contexts[x] = u16(half_octaves(spreads[x] + 1) * brightness_levels + brightness)
  }
}

// Returns twice the position of the highest bit, plus the bit below it. That's the exponent of a
// float and its first digit, which vector instructions can find. The conversion is exact.
inline fn half_octaves(n: u32) -> u32 {
  require 1 <= n <= 1 << 17

  (F32(n).bits() >> 22) - 2 * 127
}

// Leaves enough bits out of a code that the mean token is from 4 to 8.
inline fn shift_of(context: Context) -> Shift { max(Int(context) / (2 * brightness_levels) - 3, 0) }

// Moves each spread halfway to the latest error, and then smooths it with its neighbors.
simd fn update_spreads(
  view: [u16],
  predicted: [u16],
  edit spreads: [Spread],
  edit unsmoothed: [Spread],
) {
  require view.size == spreads.size, predicted.size == spreads.size, spreads.size > 0
  require unsmoothed.size == spreads.size + 2 * reach

  for x in 0..spreads.size {
    unsmoothed[x + reach] = spreads[x] / 2 + u32(tokens.to_code(view[x], predicted[x]))
  }

  for k in 0..reach {
    unsmoothed[k] = unsmoothed[reach]
    unsmoothed[spreads.size + reach + k] = unsmoothed[spreads.size + reach - 1]
  }

  for x in 0..spreads.size {
    near = unsmoothed[x + 1] + unsmoothed[x + 2] + unsmoothed[x + 3]
    spreads[x] = (unsmoothed[x] + 2 * near + unsmoothed[x + 4]) / 8
  }
}
