// Codes how a view differs from its prediction.
//
// Photon noise grows with brightness, so each brightness has odds of its own. Errors are also
// larger near an edge, so those are divided again by the spread: how large the errors have lately
// been around the detector. Each pair of a brightness and a spread is a context.

import ../container { Detectors }
import ./bits { Width, fits }
import ./odds { Odds, Part }
import ./range_coder { RangeDecoder }
import ./streams { Reader, Writer, lane_count }
import ./tokens { Shift, Token }

// A level of brightness is an octave, and a level of spread is half of one.
const brightness_levels = 17
const spread_levels = 36
const context_count = brightness_levels * spread_levels

type Context = u16 where it < context_count

// Four times the mean size of an error, which is twice the mean code.
type Spread = u32 where it < 1 << 17

// Nothing is known about the first view, so its errors are taken to be large.
const first_spread = 1 << 15

// A spread is smoothed over this many detectors on each side.
const reach = 2

pub type ErrorCoder {
  pub readonly detectors: Detectors,
  odds: List<Odds>,
  spreads: List<Spread>,
  is_first_view: Bool = true,

  // Scratch space for one view. `unsmoothed` also has `reach` items past each end.
  contexts: List<Context>,
  tokens: List<Token>,
  parts: List<Part>,
  extras: List<u32>,
  widths: List<Width>,
  unsmoothed: List<Spread>,
}
  where odds.size == context_count,
    spreads.size == detectors,
    contexts.size == detectors,
    tokens.size == detectors,
    parts.size == detectors,
    extras.size == detectors,
    widths.size == detectors,
    unsmoothed.size == detectors + 2 * reach

pub fn ErrorCoder.new(detectors: Detectors) -> ErrorCoder {
  ErrorCoder {
    detectors,
    odds: List.filled(context_count, Odds.new()),
    spreads: List.filled(detectors, first_spread),
    contexts: List.filled(detectors, 0),
    tokens: List.filled(detectors, 0),
    parts: List.filled(detectors, Part { start: 0, end: 1 }),
    extras: List.filled(detectors, 0),
    widths: List.filled(detectors, 0),
    unsmoothed: List.filled(detectors + 2 * reach, 0),
  }
}

// Each step is a pass of its own, so that only the range coder and the bits go a count at a time.
pub fn ErrorCoder.write(edit self, view: [u16], predicted: [u16], edit writer: Writer) {
  require view.size == @detectors, predicted.size == @detectors

  // A token takes at most 16 bits, and its extra bits at most 15.
  claim writer.bits_used() <= (old writer).bits_used() + 31 * view.size

  choose_contexts(predicted, @spreads, edit @contexts)
  split_errors(view, predicted, @contexts, edit @tokens, edit @extras)
  find_widths(@contexts, @tokens, edit @widths)
  find_parts(@contexts, @tokens, edit @odds, edit @parts)
  writer.put_parts(@parts)
  proof sum_bounds(@widths, width => Int(width), 0, 15)
  writer.bits.put_all(@extras, @widths)
  @learn(view, predicted)
}

// Returns false if no encoder wrote these streams. The coder is of no more use after that.
pub fn ErrorCoder.read(edit self, edit view: [u16], predicted: [u16], edit reader: Reader) -> Bool {
  require view.size == @detectors, predicted.size == @detectors

  choose_contexts(predicted, @spreads, edit @contexts)
  if not read_tokens(@contexts, edit @odds, edit reader.lanes, edit @tokens) { return false }
  find_widths(@contexts, @tokens, edit @widths)
  reader.bits.next_all(@widths, edit @extras)
  if not join_errors(@tokens, @extras, @contexts, predicted, edit view) { return false }
  @learn(view, predicted)
  true
}

simd fn split_errors(
  view: [u16],
  predicted: [u16],
  contexts: [Context],
  edit out: [Token],
  edit extras: [u32],
) {
  require predicted.size == view.size, contexts.size == view.size
  require out.size == view.size, extras.size == view.size
  claim every x in 0..view.size {
    parts = tokens.split(tokens.to_code(view[x], predicted[x]), shift_of(contexts[x]))
    out[x] == parts.token and extras[x] == parts.extra
  }

  for x in 0..view.size {
    parts = tokens.split(tokens.to_code(view[x], predicted[x]), shift_of(contexts[x]))
    (out[x], extras[x]) = (parts.token, parts.extra)
  }
}

// Returns false if any code is too large to be an error's.
simd fn join_errors(
  found: [Token],
  extras: [u32],
  contexts: [Context],
  predicted: [u16],
  edit view: [u16],
) -> Bool {
  require predicted.size == view.size, contexts.size == view.size
  require found.size == view.size, extras.size == view.size

  var largest: u32 = 0
  for x in 0..view.size {
    code = tokens.join(found[x], extras[x], shift_of(contexts[x]))
    largest = max(largest, code)
    view[x] = tokens.from_code(u16.wrap(code), predicted[x])
  }

  largest <= u16.max_value()
}

simd fn find_widths(contexts: [Context], found: [Token], edit widths: [Width]) {
  require found.size == contexts.size, widths.size == contexts.size
  claim every x in 0..contexts.size {
    widths[x] == tokens.extra_width(found[x], shift_of(contexts[x]))
  }

  for x in 0..contexts.size {
    widths[x] = u8(tokens.extra_width(found[x], shift_of(contexts[x])))
  }
}

fn find_parts(contexts: [Context], found: [Token], edit all_odds: [Odds], edit parts: [Part]) {
  require found.size == contexts.size, parts.size == contexts.size, all_odds.size == context_count

  for x, context in contexts {
    edit odds = all_odds[context]
    parts[x] = odds.part(found[x])
    odds.learn(found[x])
  }
}

simd fn read_tokens(
  contexts: [Context],
  edit all_odds: [Odds],
  edit lanes: [RangeDecoder; lane_count],
  edit out: [Token],
) -> Bool {
  require out.size == contexts.size, all_odds.size == context_count

  for x, context in contexts {
    edit odds = all_odds[context]
    edit lane = lanes[x % lane_count]
    token = odds.token_at(lane.slot() else return false)
    lane.skip(odds.part(token))
    odds.learn(token)
    out[x] = token
  }

  true
}

// The first view had nothing to be predicted from, so its errors say nothing about the next view's.
// Photon noise, which is the square root of the count, is a better start.
fn ErrorCoder.learn(edit self, view: [u16], predicted: [u16]) {
  require view.size == @detectors, predicted.size == @detectors

  if @is_first_view {
    for x, count in view { @spreads[x] = 4 * u32(count.isqrt()) }
    @is_first_view = false
  } else {
    update_spreads(view, predicted, edit @spreads, edit @unsmoothed)
  }
}

simd fn choose_contexts(predicted: [u16], spreads: [Spread], edit contexts: [Context]) {
  require predicted.size == contexts.size, spreads.size == contexts.size

  for x in 0..contexts.size {
    brightness = half_octaves(u32(predicted[x]) + 1) / 2
    contexts[x] = u16(half_octaves(spreads[x] + 1) * brightness_levels + brightness)
  }
}

// Returns twice the position of the highest bit, plus the bit below it.
inline fn half_octaves(n: u32) -> u32 {
  require 1 <= n <= 1 << 17
  claim result <= 34 and (n > 1 << 16 or result <= 32)

  top = u32(n.bit_width() - 1)
  2 * top + (((2 * n) >> top) & 1)
}

// Leaves enough bits out of a code that the mean token is from 4 to 8.
inline fn shift_of(context: Context) -> Shift { u32(max(context / (2 * brightness_levels), 3) - 3) }

// Moves each spread halfway to the latest error, and then smooths it with its neighbors.
simd fn update_spreads(
  view: [u16],
  predicted: [u16],
  edit spreads: [Spread],
  edit unsmoothed: [Spread],
) {
  require view.size == spreads.size, predicted.size == spreads.size, spreads.size > 0
  require unsmoothed.size == spreads.size + 2 * reach

  for x in 0..spreads.size {
    unsmoothed[x + reach] = spreads[x] / 2 + u32(tokens.to_code(view[x], predicted[x]))
  }

  for k in 0..reach {
    unsmoothed[k] = unsmoothed[reach]
    unsmoothed[spreads.size + reach + k] = unsmoothed[spreads.size + reach - 1]
  }

  for x in 0..spreads.size {
    near = unsmoothed[x + 1] + unsmoothed[x + 2] + unsmoothed[x + 3]
    spreads[x] = (unsmoothed[x] + 2 * near + unsmoothed[x + 4]) / 8
  }
}
