// How a view's errors are coded, a count at a time and with no scratch space. Writing and reading
// each claim to follow this, which is why they stay in step.

part of errors

// All that an ErrorCoder carries from one view to the next.
pub spec data Learned { odds: List<Odds>, spreads: List<Spread>, is_first_view: Bool }
  where odds.size == context_count

pub spec fn ErrorCoder.learned(self) -> Learned {
  Learned { odds: @odds, spreads: @spreads, is_first_view: @is_first_view }
}

pub spec fn Learned.start(detectors: Detectors) -> Learned {
  Learned {
    odds: range_list(0, context_count).map(_ => Odds.new()),
    spreads: range_list(0, detectors).map(_ => Spread(first_spread)),
    is_first_view: true,
  }
}

pub spec fn Learned.after(self, view: [u16], predicted: [u16]) -> Learned {
  opaque

  require view.size == @spreads.size, predicted.size == @spreads.size
  claim result.spreads.size == @spreads.size

  contexts = contexts_for(predicted, @spreads)
  Learned {
    odds: odds_after(@odds, contexts, tokens_for(view, predicted, contexts), view.size),
    spreads: spreads_after(view, predicted, @spreads, @is_first_view),
    is_first_view: false,
  }
}

// Where the streams are once the view has been coded.
pub spec fn Learned.place_after(self, place: Place, view: [u16], predicted: [u16]) -> Place {
  opaque

  require view.size == @spreads.size, predicted.size == @spreads.size

  contexts = contexts_for(predicted, @spreads)
  found = tokens_for(view, predicted, contexts)
  extra_bits =
    bits.fields(extras_for(view, predicted, contexts), widths_for(contexts, found), view.size)
  place.with_parts(parts_for(@odds, contexts, found)).with_bits(extra_bits)
}

spec fn contexts_for(predicted: [u16], spreads: [Spread]) -> [Context] {
  require predicted.size == spreads.size

  range_list(0, spreads.size).map(x => context_of(predicted[x], spreads[x]))
}

spec fn split_of(count: u16, predicted: u16, context: Context) -> tokens.Split {
  tokens.split(tokens.to_code(count, predicted), shift_of(context))
}

spec fn tokens_for(view: [u16], predicted: [u16], contexts: [Context]) -> [Token] {
  require predicted.size == view.size, contexts.size == view.size

  range_list(0, view.size).map(x => split_of(view[x], predicted[x], contexts[x]).token)
}

spec fn extras_for(view: [u16], predicted: [u16], contexts: [Context]) -> [u32] {
  require predicted.size == view.size, contexts.size == view.size

  range_list(0, view.size).map(x => split_of(view[x], predicted[x], contexts[x]).extra)
}

spec fn widths_for(contexts: [Context], found: [Token]) -> [Width] {
  require found.size == contexts.size

  range_list(0, found.size).map(x => Width(u8(tokens.extra_width(found[x], shift_of(contexts[x])))))
}

// The odds once they've learned from the first `count` tokens.
spec fn odds_after(all_odds: [Odds], contexts: [Context], found: [Token], count: Int) -> [Odds] {
  require all_odds.size == context_count, found.size == contexts.size, 0 <= count <= found.size
  claim result.size == context_count

  if count == 0 { return all_odds }
  before = odds_after(all_odds, contexts, found, count - 1)
  context = contexts[count - 1]
  before.with_item_at(context, before[context].after(found[count - 1]))
}

spec fn parts_for(all_odds: [Odds], contexts: [Context], found: [Token]) -> [Part] {
  require all_odds.size == context_count, found.size == contexts.size

  range_list(0, found.size)
    .map(x => odds_after(all_odds, contexts, found, x)[contexts[x]].part(found[x]))
}

spec fn spreads_after(
  view: [u16],
  predicted: [u16],
  spreads: [Spread],
  is_first: Bool,
) -> [Spread] {
  require view.size == spreads.size, predicted.size == spreads.size

  if is_first { return view.map(count => Spread(4 * u32(count.isqrt()))) }
  range_list(0, spreads.size).map(x => smoothed_at(view, predicted, spreads, x))
}

spec fn smoothed_at(view: [u16], predicted: [u16], spreads: [Spread], x: Int) -> Spread {
  require view.size == spreads.size, predicted.size == spreads.size, spreads.size > 0

  near = unsmoothed_at(view, predicted, spreads, x - 1)
    + unsmoothed_at(view, predicted, spreads, x)
    + unsmoothed_at(view, predicted, spreads, x + 1)
  far = unsmoothed_at(view, predicted, spreads, x - 2)
    + unsmoothed_at(view, predicted, spreads, x + 2)
  u32((2 * near + far) / 8)
}

spec fn unsmoothed_at(view: [u16], predicted: [u16], spreads: [Spread], x: Int) -> Int {
  require view.size == spreads.size, predicted.size == spreads.size, spreads.size > 0

  at = x.clamp(0, spreads.size - 1)
  Int(spreads[at]) / 2 + tokens.to_code(view[at], predicted[at])
}

// Whether the reader has this view next.
pub spec fn is_next(view: [u16], reader: Reader, learned: Learned, predicted: [u16]) -> Bool {
  view.size == learned.spreads.size
    and predicted.size == view.size
    and learned.place_after(reader.place(), view, predicted).leads_to(reader.payload())
}

spec fn splits_into(
  view: [u16],
  predicted: [u16],
  contexts: [Context],
  found: [Token],
  extras: [u32],
) -> Bool {
  predicted.size == view.size
    and contexts.size == view.size
    and found == tokens_for(view, predicted, contexts)
    and extras == extras_for(view, predicted, contexts)
}

// Whether the lanes have these tokens next.
spec fn are_next(
  found: [Token],
  lanes: [RangeDecoder; lane_count],
  all_odds: [Odds],
  contexts: [Context],
) -> Bool {
  found.size == contexts.size
    and all_odds.size == context_count
    and have_next(lanes, parts_for(all_odds, contexts, found))
}

// Whether the lanes have these parts next.
spec fn have_next(lanes: [RangeDecoder; lane_count], parts: [Part]) -> Bool {
  every k in 0..lane_count {
    lanes[k].interval().narrowed_by(lane_count, parts, k).leads_to(lanes[k].message)
  }
}

// Whether the lanes have come from `start` past the first `count` of the parts.
spec fn have_passed(
  lanes: [RangeDecoder; lane_count],
  start: [RangeDecoder; lane_count],
  parts: [Part],
  count: Int,
) -> Bool {
  every k in 0..lane_count {
    lanes[k].interval().narrowed_by(lane_count, parts, count + (k - count).floor_mod(lane_count))
      == start[k].interval().narrowed_by(lane_count, parts, k)
  }
}

proof fn part_is_next(
  lanes: [RangeDecoder; lane_count],
  start: [RangeDecoder; lane_count],
  parts: [Part],
  x: Int,
) {
  require 0 <= x < parts.size, have_next(start, parts), have_passed(lanes, start, parts, x)
  claim lanes[x % lane_count].interval().narrowed(parts[x]).leads_to(start[x % lane_count].message)

  k = x % lane_count
  range_coder.earlier_intervals_lead_there(
    lanes[k].interval().narrowed(parts[x]),
    lane_count,
    parts,
    x + lane_count,
    start[k].message,
  )
}

proof fn part_is_passed(
  after: [RangeDecoder; lane_count],
  lanes: [RangeDecoder; lane_count],
  start: [RangeDecoder; lane_count],
  parts: [Part],
  x: Int,
) {
  require 0 <= x < parts.size, have_passed(lanes, start, parts, x)
  require after[x % lane_count].interval() == lanes[x % lane_count].interval().narrowed(parts[x])
  require every k in 0..lane_count { k == x % lane_count or identical(after[k], lanes[k]) }
  claim have_passed(after, start, parts, x + 1)

  // Only the lane that had this part moves on, and its next is a whole round later.
  prove every k in 0..lane_count {
    now = x + (k - x).floor_mod(lane_count)
    next = x + 1 + (k - (x + 1)).floor_mod(lane_count)
    if k == x % lane_count { now == x and next == x + lane_count } else { next == now }
  }
}

pub proof fn view_started_on_course(
  learned: Learned,
  place: Place,
  view: [u16],
  predicted: [u16],
  payload: Payload,
) {
  require view.size == learned.spreads.size, predicted.size == view.size
  require learned.place_after(place, view, predicted).leads_to(payload)
  claim place.leads_to(payload)

  contexts = contexts_for(predicted, learned.spreads)
  found = tokens_for(view, predicted, contexts)
  extra_bits =
    bits.fields(extras_for(view, predicted, contexts), widths_for(contexts, found), view.size)
  streams.earlier_places_lead_there(
    place,
    parts_for(learned.odds, contexts, found),
    extra_bits,
    payload,
  )
}
