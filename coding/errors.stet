// Codes how a view differs from its prediction.
//
// Photon noise grows with brightness, so each brightness has odds of its own. Errors are also
// larger near an edge, so those are divided again by the spread: how large the errors have lately
// been around the detector. Each pair of a brightness and a spread is a context.

part proofs/errors

import ../container { Detectors }
import ./bits { Width, fits }
import ./odds { Odds, Part }
import ./range_coder { RangeDecoder }
import ./streams { Payload, Place, Reader, Writer, lane_count }
import ./tokens { Shift, Token }

// A level of brightness is an octave, and a level of spread is half of one.
const brightness_levels = 17
const spread_levels = 36
const context_count = brightness_levels * spread_levels

type Context = u16 where it < context_count

// Four times the mean size of an error, which is twice the mean code.
type Spread = u32 where it < 1 << 17

// Nothing is known about the first view, so its errors are taken to be large.
const first_spread = 1 << 15

// A spread is smoothed over this many detectors on each side.
const reach = 2

pub type ErrorCoder {
  pub readonly detectors: Detectors,
  odds: List<Odds>,
  spreads: List<Spread>,
  is_first_view: Bool = true,

  // Scratch space for one view. `unsmoothed` also has `reach` items past each end.
  contexts: List<Context>,
  tokens: List<Token>,
  parts: List<Part>,
  extras: List<u32>,
  widths: List<Width>,
  unsmoothed: List<Spread>,
}
  where odds.size == context_count,
    spreads.size == detectors,
    contexts.size == detectors,
    tokens.size == detectors,
    parts.size == detectors,
    extras.size == detectors,
    widths.size == detectors,
    unsmoothed.size == detectors + 2 * reach

pub fn ErrorCoder.new(detectors: Detectors) -> ErrorCoder {
  claim result.learned() == Learned.start(detectors)

  ErrorCoder {
    detectors,
    odds: List.filled(context_count, Odds.new()),
    spreads: List.filled(detectors, first_spread),
    contexts: List.filled(detectors, 0),
    tokens: List.filled(detectors, 0),
    parts: List.filled(detectors, Part { start: 0, end: 1 }),
    extras: List.filled(detectors, 0),
    widths: List.filled(detectors, 0),
    unsmoothed: List.filled(detectors + 2 * reach, 0),
  }
}

// Each step is a pass of its own, so that only the range coder and the bits go a count at a time.
pub fn ErrorCoder.write(edit self, view: [u16], predicted: [u16], edit writer: Writer) {
  require view.size == @detectors, predicted.size == @detectors
  claim @learned() == (old self).learned().after(view, predicted)
  claim writer.place() == (old self).learned().place_after((old writer).place(), view, predicted)

  // A token takes at most 16 bits, and its extra bits at most 15.
  claim writer.bits_used() <= (old writer).bits_used() + 31 * view.size

  choose_contexts(predicted, @spreads, edit @contexts)
  split_errors(view, predicted, @contexts, edit @tokens, edit @extras)
  find_widths(@contexts, @tokens, edit @widths)
  find_parts(@contexts, @tokens, edit @odds, edit @parts)
  writer.put_parts(@parts)
  proof sum_bounds(@widths, width => Int(width), 0, 15)
  writer.bits.put_all(@extras, @widths)
  @learn(view, predicted)
}

// Returns false if no encoder wrote these streams. The coder is of no more use after that.
pub fn ErrorCoder.read(edit self, edit view: [u16], predicted: [u16], edit reader: Reader) -> Bool {
  require view.size == @detectors, predicted.size == @detectors

  spec learned = (old self).learned()
  claim reader.payload() == (old reader).payload()

  // It reads the view that was written, and is then in the state that the writer was.
  claim every sent: List<u16> {
    if is_next(sent, old reader, learned, predicted) {
      result
        and view == sent
        and @learned() == learned.after(sent, predicted)
        and reader.place() == learned.place_after((old reader).place(), sent, predicted)
    }
  }

  choose_contexts(predicted, @spreads, edit @contexts)
  prove every sent: List<u16> {
    if is_next(sent, old reader, learned, predicted) {
      are_next(tokens_for(sent, predicted, @contexts), reader.lanes, @odds, @contexts)
    }
  }

  if not read_tokens(@contexts, edit @odds, edit reader.lanes, edit @tokens) { return false }
  find_widths(@contexts, @tokens, edit @widths)
  prove every sent: List<u16> {
    if is_next(sent, old reader, learned, predicted) {
      @tokens == tokens_for(sent, predicted, @contexts)
        and bits.all_fit(extras_for(sent, predicted, @contexts), @widths)
    }
  }

  reader.bits.next_all(@widths, edit @extras)
  prove every sent: List<u16> {
    if is_next(sent, old reader, learned, predicted) {
      @extras == extras_for(sent, predicted, @contexts)
        and reader.place() == learned.place_after((old reader).place(), sent, predicted)
    }
  }

  if not join_errors(@tokens, @extras, @contexts, predicted, edit view) { return false }
  @learn(view, predicted)
  true
}

simd fn split_errors(
  view: [u16],
  predicted: [u16],
  contexts: [Context],
  edit out: [Token],
  edit extras: [u32],
) {
  require predicted.size == view.size, contexts.size == view.size
  require out.size == view.size, extras.size == view.size
  claim out == tokens_for(view, predicted, contexts)
    and extras == extras_for(view, predicted, contexts)

  for x in 0..view.size {
    parts = tokens.split(tokens.to_code(view[x], predicted[x]), shift_of(contexts[x]))
    (out[x], extras[x]) = (parts.token, parts.extra)
  }
}

// Returns false if any code is too large to be an error's.
simd fn join_errors(
  found: [Token],
  extras: [u32],
  contexts: [Context],
  predicted: [u16],
  edit view: [u16],
) -> Bool {
  require predicted.size == view.size, contexts.size == view.size
  require found.size == view.size, extras.size == view.size
  claim every sent: List<u16> {
    if splits_into(sent, predicted, contexts, found, extras) { result and view == sent }
  }

  var largest: u32 = 0
  for x in 0..view.size {
    invariant every sent: List<u16> {
      if splits_into(sent, predicted, contexts, found, extras) {
        largest <= u16.max_value() and every k in 0..x { view[k] == sent[k] }
      }
    }

    code = tokens.join(found[x], extras[x], shift_of(contexts[x]))
    largest = max(largest, code)
    view[x] = tokens.from_code(u16.wrap(code), predicted[x])
  }

  largest <= u16.max_value()
}

simd fn find_widths(contexts: [Context], found: [Token], edit widths: [Width]) {
  require found.size == contexts.size, widths.size == contexts.size
  claim widths == widths_for(contexts, found)

  for x in 0..contexts.size {
    widths[x] = u8(tokens.extra_width(found[x], shift_of(contexts[x])))
  }
}

fn find_parts(contexts: [Context], found: [Token], edit all_odds: [Odds], edit parts: [Part]) {
  require found.size == contexts.size, parts.size == contexts.size, all_odds.size == context_count
  claim parts == parts_for(old all_odds, contexts, found)
  claim all_odds == odds_after(old all_odds, contexts, found, found.size)

  for x, context in contexts {
    invariant all_odds == odds_after(old all_odds, contexts, found, x)

    edit odds = all_odds[context]
    parts[x] = odds.part(found[x])
    odds.learn(found[x])
  }
}

simd fn read_tokens(
  contexts: [Context],
  edit all_odds: [Odds],
  edit lanes: [RangeDecoder; lane_count],
  edit out: [Token],
) -> Bool {
  require out.size == contexts.size, all_odds.size == context_count
  claim every k in 0..lane_count { lanes[k].message == (old lanes)[k].message }
  claim every sent: List<Token> {
    if are_next(sent, old lanes, old all_odds, contexts) {
      result
        and out == sent
        and all_odds == odds_after(old all_odds, contexts, sent, sent.size)
        and every k in 0..lane_count {
          lanes[k].interval() == (old lanes)[k].interval()
            .narrowed_by(lane_count, parts_for(old all_odds, contexts, sent), k)
        }
    }
  }

  for x, context in contexts {
    invariant every sent: List<Token> {
      if are_next(sent, old lanes, old all_odds, contexts) {
        out[..x] == sent[..x]
          and all_odds == odds_after(old all_odds, contexts, sent, x)
          and have_passed(lanes, old lanes, parts_for(old all_odds, contexts, sent), x)
      }
    }

    spec before = lanes
    prove every sent: List<Token> {
      if are_next(sent, old lanes, old all_odds, contexts) {
        lanes[x % lane_count].interval()
          .narrowed(all_odds[context].part(sent[x]))
          .leads_to(lanes[x % lane_count].message)
      }
    } by {
      part_is_next(lanes, old lanes, parts_for(old all_odds, contexts, sent), x)
    }

    edit odds = all_odds[context]
    edit lane = lanes[x % lane_count]
    token = odds.token_at(lane.slot() else return false)
    lane.skip(odds.part(token))
    odds.learn(token)
    out[x] = token
    prove every sent: List<Token> {
      if are_next(sent, old lanes, old all_odds, contexts) {
        token == sent[x]
          and have_passed(lanes, old lanes, parts_for(old all_odds, contexts, sent), x + 1)
      }
    } by {
      prove token == sent[x]
      part_is_passed(lanes, before, old lanes, parts_for(old all_odds, contexts, sent), x)
    }
  }

  true
}

// The first view had nothing to be predicted from, so its errors say nothing about the next view's.
// Photon noise, which is the square root of the count, is a better start.
fn ErrorCoder.learn(edit self, view: [u16], predicted: [u16]) {
  require view.size == @detectors, predicted.size == @detectors
  claim @spreads == spreads_after(view, predicted, old @spreads, old @is_first_view)
  claim not @is_first_view

  if @is_first_view {
    for x, count in view { @spreads[x] = 4 * u32(count.isqrt()) }
    @is_first_view = false
  } else {
    update_spreads(view, predicted, edit @spreads, edit @unsmoothed)
  }
}

simd fn choose_contexts(predicted: [u16], spreads: [Spread], edit contexts: [Context]) {
  require predicted.size == contexts.size, spreads.size == contexts.size
  claim contexts == contexts_for(predicted, spreads)

  for x in 0..contexts.size { contexts[x] = context_of(predicted[x], spreads[x]) }
}

inline fn context_of(predicted: u16, spread: Spread) -> Context {
  claim never panics

  brightness = half_octaves(u32(predicted) + 1) / 2
  u16(half_octaves(spread + 1) * brightness_levels + brightness)
}

// Returns twice the position of the highest bit, plus the bit below it.
inline fn half_octaves(n: u32) -> u32 {
  require 1 <= n <= 1 << 17
  claim result <= 34 and (n > 1 << 16 or result <= 32)

  top = u32(n.bit_width() - 1)
  2 * top + (((2 * n) >> top) & 1)
}

// Leaves enough bits out of a code that the mean token is from 4 to 8.
inline fn shift_of(context: Context) -> Shift { u32(max(context / (2 * brightness_levels), 3) - 3) }

// Moves each spread halfway to the latest error, and then smooths it with its neighbors.
simd fn update_spreads(
  view: [u16],
  predicted: [u16],
  edit spreads: [Spread],
  edit unsmoothed: [Spread],
) {
  require view.size == spreads.size, predicted.size == spreads.size, spreads.size > 0
  require unsmoothed.size == spreads.size + 2 * reach
  claim spreads == spreads_after(view, predicted, old spreads, false)

  for x in 0..spreads.size {
    unsmoothed[x + reach] = spreads[x] / 2 + u32(tokens.to_code(view[x], predicted[x]))
  }

  for k in 0..reach {
    unsmoothed[k] = unsmoothed[reach]
    unsmoothed[spreads.size + reach + k] = unsmoothed[spreads.size + reach - 1]
  }

  prove every at, value in unsmoothed {
    value == unsmoothed_at(view, predicted, spreads, at - reach)
  }

  for x in 0..spreads.size {
    near = unsmoothed[x + 1] + unsmoothed[x + 2] + unsmoothed[x + 3]
    spreads[x] = (unsmoothed[x] + 2 * near + unsmoothed[x + 4]) / 8
  }
}
