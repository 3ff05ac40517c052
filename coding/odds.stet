// Learns how often each token comes up, and gives each a part of the range coder's interval.

import masks
import ./tokens { Token, token_count }

// The parts are measured in slots, of which there are 2^15.
pub const slot_bits = 15
pub const slot_count = 1 << slot_bits

pub type Slot = u16 where it < slot_count

// The slots from `start` up to `end`. Every token has at least one, however rare it has been.
pub data Part { start: u16, end: u16 } where start < end <= slot_count

// What one sighting adds to a token's tally. The first tallies are worth a few sightings each.
const sighting = 4

// The slots are shared out again after this many tokens at first, and then after twice as many each
// time, up to the longest period.
const first_period = 8
const longest_period = 512

// Tallies that add up to more than this are halved, so that old tokens are forgotten.
const memory = 1 << 15

pub type Odds {
  starts: [u16; token_count + 1],
  tallies: [u16; token_count],
  period: u16,
  until_update: u16,
}

pub fn Odds.new() -> Odds {
  var odds = Odds {
    starts: [0; token_count + 1],
    tallies: [1; token_count],
    period: first_period,
    until_update: first_period,
  }

  for token in 0..16 { odds.tallies[token] = u16(17 - token) }
  odds.share_slots()
  odds
}

pub inline fn Odds.part(self, token: Token) -> Part {
  Part { start: @starts[token], end: @starts[token + 1] }
}

// Returns the token whose part has this slot. In a `simd fn` it compares all of them at once.
pub inline fn Odds.token_at(self, slot: Slot) -> Token {
  u8(masks.bitmask_x32(k => @starts[k + 1] <= slot).count_ones())
}

pub inline fn Odds.learn(edit self, token: Token) {
  @tallies[token] += sighting
  @until_update -= 1
  if @until_update == 0 { @update() }
}

fn Odds.update(edit self) {
  @share_slots()
  @period = min(2 * @period, longest_period)
  @until_update = @period
}

// Gives each token one slot, and a share of the rest that follows its tally.
fn Odds.share_slots(edit self) {
  total = @tallies.sum(tally => Int(tally))
  slots_per_tally = ((slot_count - token_count) << 16) / total
  var before = 0
  for token, tally in @tallies {
    @starts[token] = u16(token + ((before * slots_per_tally) >> 16))
    before += tally
  }

  @starts[token_count] = slot_count
  if total > memory {
    for edit tally in @tallies { tally /= 2 }
  }
}
