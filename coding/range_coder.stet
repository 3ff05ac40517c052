// A range coder. The message is one long number, and each token narrows the interval that it lies
// in. The coder sees 56 bits of that number at a time, and moves on by 32 whenever the interval is
// narrower than 2^24. The number is written with its highest byte first.

part proofs/range_coder

import ./odds { Part, Slot, slot_bits, slot_count }

const window_bytes = 7
const widest = 1 << 56
const narrowest_bits = 24
const narrowest = 1 << narrowest_bits

type Range = Int where narrowest <= it <= widest

pub type Stride = Int where 1 <= it <= 256

// Each of the words is 32 bits of the number. It may have a carry above those, which `finish` adds
// to the word before.
type Word = Int where 0 <= it < 1 << 33

pub type RangeEncoder { low: Int = 0, range: Range = widest, words: List<Word> = [] }
  where 0 <= low, low + range <= 2 * widest
  claim @interval().fits()

pub fn RangeEncoder.new() -> RangeEncoder {
  claim result.bits_used() == 0 and result.interval() == Interval.whole()

  RangeEncoder {}
}

// A bound on the message's bits after its first window. A move leaves the range so wide that the
// next part can't cause another, so a word counts as half used once the range is narrower than
// that.
pub spec fn RangeEncoder.bits_used(self) -> Int { bits_for(@words.size, @range) }

spec fn bits_for(words: Int, range: Int) -> Int {
  32 * words + if range < narrowest << slot_bits { 16 } else { 0 }
}

// Codes every `stride`th part, starting at `first`. No processor could guess when the window will
// move, so there's no branch for that: a word is stored each time, and only kept if it has.
pub simd fn RangeEncoder.put_every(edit self, stride: Stride, parts: [Part], first: Size) {
  require first < stride
  claim @interval() == (old self).interval().narrowed_by(stride, parts, first)

  // However unlikely a part is, it takes at most 16 bits.
  claim @bits_used() <= (old self).bits_used() + 16 * (parts.size - first).ceil_div(stride)

  spec var done = 0
  var low = @low, range: Int = @range, kept = @words.size
  @words.grow_by(parts.size / stride + 1, 0)
  for x in first..parts.size by stride {
    invariant 0 <= low and narrowest <= range <= widest and low + range <= 2 * widest
    invariant x == first + done * stride and done >= 0 and 0 <= kept <= old @words.size + done
    invariant bits_for(kept, range) <= (old self).bits_used() + 16 * done
    invariant interval_of(@words[..kept], low, range).fits()
    invariant interval_of(@words[..kept], low, range).narrowed_by(stride, parts, x)
      == (old self).interval().narrowed_by(stride, parts, first)

    spec done += 1
    spec before = interval_of(@words[..kept], low, range)
    part = parts[x]
    step = range >> slot_bits
    low += step * part.start
    range = step * (part.end - part.start)
    @words[kept] = low >> narrowest_bits

    moves = Int(range < narrowest)
    kept += moves
    low = (low & ~(-moves << narrowest_bits)) << (32 * moves)
    range <<= 32 * moves
    prove interval_of(@words[..kept], low, range) == before.narrowed(part)
    proof narrowing_fits(before, part)
  }

  @words.truncate(kept)
  (@low, @range) = (low, range)
}

// Returns the message.
pub fn RangeEncoder.finish(take self) -> List<u8> {
  claim @interval().is_written_as(result)
  claim result.size <= window_bytes + @bits_used() / 8

  end = 4 * @words.size
  var bytes = List.filled(end + window_bytes, u8(0))
  bytes[end..].copy_from(u64(@low).be_bytes()[1..])

  var carry = @low / widest
  spec message = big_endian_bytes(@interval().start, bytes.size)
  proof split_bytes(@interval().start, bytes.size, window_bytes)
  prove bytes[end..] == big_endian_bytes(@low % widest, window_bytes)
  for at, word in reverse @words {
    invariant message == big_endian_bytes(value_of(@words[..at]) + carry, 4 * at) + bytes[4 * at..]

    proof split_bytes(value_of(@words[..at + 1]) + carry, 4 * at + 4, 4)
    bytes.store_be32(4 * at, u32.wrap(word + carry))
    carry = (word + carry) >> 32
  }

  bytes
}

// The offset is how far the message's number is above the start of the interval, and `at` is where
// its next word is.
pub type RangeDecoder { pub readonly message: [u8], at: Int, offset: Int, range: Range }
  where 0 <= offset < range, 0 <= at <= message.size + 1

// Returns none if the bytes are too few to be a message.
pub fn RangeDecoder.open(message: [u8]) -> RangeDecoder? {
  claim (result is none) == (message.size < window_bytes)
  claim if result is some(decoder) {
    decoder.message == message and decoder.interval() == Interval.whole()
  }

  var offset = 0
  for byte in try message.slice(0, window_bytes) { offset = offset * 256 + byte }

  RangeDecoder { message, at: window_bytes, offset, range: widest }
}

// Returns the slot that the next token's part has, or none if no encoder wrote this message.
pub inline fn RangeDecoder.slot(self) -> Slot? {
  claim if result is some(slot) { slot == @offset / (@range >> slot_bits) }
  claim every part: Part {
    if @interval().narrowed(part).leads_to(@message) {
      result is some(slot) and part.start <= slot < part.end
    }
  } by {
    part_is_found(@interval(), part, @message)
  }

  // A plain `/` first tests whether 32 bits would do, which is a branch that can't be guessed.
  (slot, _) = u64(0).div_wide(u64(@offset), u64(@range >> slot_bits))
  Slot.of(slot)
}

// Moves past the token whose part has `slot()`. Past the end of the message it reads zeros, and
// `is_finished` is false from then on.
pub inline fn RangeDecoder.skip(edit self, part: Part) {
  proved require @slot() is some(slot) and part.start <= slot < part.end
  spec next = (old self).interval().narrowed(part)
  claim @message == old @message and (next.size > @message.size or @interval() == next)

  proof if @at + 4 <= @message.size { next_word(@message, @at) }
  step = @range >> slot_bits
  offset = @offset - step * part.start
  range = step * (part.end - part.start)
  word = Int(@message.be32(@at) else 0)

  moves = Int(range < narrowest)
  (@offset, @range) = ((offset << (32 * moves)) + (word & -moves), range << (32 * moves))
  @at = min(@at + 4 * moves, @message.size + 1)
}

// Whether the message is exactly what an encoder writes for the tokens that have been read.
pub fn RangeDecoder.is_finished(self) -> Bool {
  claim result == @interval().is_written_as(@message)

  @at == @message.size and @offset == 0
}
