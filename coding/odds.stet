// Learns how often each token comes up, and gives each a part of the range coder's interval.

import masks
import ./tokens { Token, token_count }

// The parts are measured in slots, of which there are 2^15.
pub const slot_bits = 15
pub const slot_count = 1 << slot_bits

pub type Slot = u16 where it < slot_count

// The slots from `start` up to `end`. Every token has at least one, however rare it has been.
pub data Part { start: u16, end: u16 } where start < end <= slot_count

// What one sighting adds to a token's tally. The first tallies are worth a few sightings each.
const sighting = 4

// The slots are shared out again after this many tokens at first, and then after twice as many each
// time, up to the longest period.
const first_period = 8
const longest_period = 512

// Tallies that add up to more than this are halved, so that old tokens are forgotten.
const memory = 1 << 15

pub type Odds {
  starts: [u16; token_count + 1],
  tallies: [u16; token_count],
  period: u16,
  until_update: u16,
} where first_period <= period <= longest_period, 1 <= until_update <= period
  claim tiles_the_slots(@starts)

  // The tallies have room for every sighting before the next update, and are never all zero.
  claim 1 <= total_of(@tallies) <= memory + sighting * (longest_period - @until_update)

// Every token has at least one slot, and every slot has a token.
spec fn tiles_the_slots(starts: [u16; token_count + 1]) -> Bool {
  starts[0] == 0 and starts[token_count] == slot_count and every j in 0..=token_count {
    every i in 0..j { starts[i] < starts[j] }
  }
}

spec fn total_of(tallies: [u16]) -> Int { tallies.sum(tally => Int(tally)) }

pub fn Odds.new() -> Odds {
  var tallies = [u16(1); token_count]
  for token in 0..16 { tallies[token] = u16(17 - token) }
  Odds { starts: share_slots(tallies), tallies, period: first_period, until_update: first_period }
}

pub inline fn Odds.part(self, token: Token) -> Part {
  Part { start: @starts[token], end: @starts[token + 1] }
}

// Returns the token whose part has this slot. In a `simd fn` it compares all of them at once.
pub inline fn Odds.token_at(self, slot: Slot) -> Token {
  claim every other: Token {
    (result == other) == (@part(other).start <= slot < @part(other).end)
  }

  token = u8(masks.bitmask_x32(k => @starts[k + 1] <= slot).count_ones())
  prove @starts[token] <= slot < @starts[token + 1]
  token
}

pub inline fn Odds.learn(edit self, token: Token) {
  @tallies[token] += sighting
  @until_update -= 1
  if @until_update == 0 {
    @starts = share_slots(@tallies)
    forget(edit @tallies)
    @period = min(2 * @period, longest_period)
    @until_update = @period
  }
}

// The same as a function, so that claims can name it.
pub fn Odds.after(self, token: Token) -> Odds {
  claim never panics
  claim terminates

  var next = self
  next.learn(token)
  next
}

// Gives each token one slot, and a share of the rest that follows its tally.
fn share_slots(tallies: [u16; token_count]) -> [u16; token_count + 1] {
  proved require total_of(tallies) >= 1
  claim tiles_the_slots(result)

  total = tallies.sum(tally => Int(tally))
  slots_per_tally = ((slot_count - token_count) << 16) / total
  var starts = [u16(slot_count); token_count + 1], before = 0
  for token, tally in tallies {
    invariant before == total_of(tallies[..token]) and 0 <= before <= total
    invariant starts[token_count] == slot_count and (token == 0 or starts[0] == 0)
    invariant every i in 0..token { starts[i] < token + ((before * slots_per_tally) >> 16) }
    invariant every j in 0..token {
      every i in 0..j { starts[i] < starts[j] }
    }

    // The scale was rounded down, so the shares never add up to more slots than there are.
    prove before * slots_per_tally <= total * slots_per_tally <= (slot_count - token_count) << 16
    starts[token] = u16(token + ((before * slots_per_tally) >> 16))
    before += tally
  }

  starts
}

fn forget(edit tallies: [u16; token_count]) {
  proved require 1 <= total_of(tallies) <= 2 * memory
  claim 1 <= total_of(tallies) <= memory

  if tallies.sum(tally => Int(tally)) <= memory { return }
  for at, edit tally in tallies {
    invariant 0 <= total_of((old tallies)[..at]) - 2 * total_of(tallies[..at]) <= at

    tally /= 2
  }
}
