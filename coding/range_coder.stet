// A range coder. The message is one long number, and each token narrows the interval that it lies
// in. The coder sees 56 bits of that number at a time, and moves on by 32 whenever the interval is
// narrower than 2^24. The number is written with its highest byte first.

import ./odds { Part, Slot, slot_bits }

const window_bytes = 7
const widest = 1 << 56
const narrowest_bits = 24
const narrowest = 1 << narrowest_bits

type Range = Int where narrowest <= it <= widest

pub type Stride = Int where 1 <= it <= 256

// Each of the words is 32 bits of the number. It may have a carry above those, which `finish` adds
// to the word before.
pub type RangeEncoder { low: Int = 0, range: Range = widest, words: List<Int> = [] }

pub fn RangeEncoder.new() -> RangeEncoder { RangeEncoder {} }

// Codes every `stride`th part, starting at `first`. No processor could guess when the window will
// move, so there's no branch for that: a word is stored each time, and only kept if it has.
pub simd fn RangeEncoder.put_every(edit self, stride: Stride, parts: [Part], first: Size) {
  var low = @low, range = @range, kept = @words.size
  @words.grow_by(parts.size / stride + 1, 0)
  for x in first..parts.size by stride {
    part = parts[x]
    step = range >> slot_bits
    low += step * part.start
    range = step * (part.end - part.start)
    @words[kept] = low >> narrowest_bits

    moves = Int(range < narrowest)
    kept += moves
    low = (low & ~(-moves << narrowest_bits)) << (32 * moves)
    range <<= 32 * moves
  }

  @words.truncate(kept)
  (@low, @range) = (low, range)
}

// Returns the message.
pub fn RangeEncoder.finish(take self) -> List<u8> {
  end = 4 * @words.size
  var bytes = List.filled(end + window_bytes, u8(0))
  bytes[end..].copy_from(u64(@low).be_bytes()[1..])

  var carry = @low / widest
  for at, word in reverse @words {
    bytes.store_be32(4 * at, u32.wrap(word + carry))
    carry = (word + carry) >> 32
  }

  bytes
}

// The offset is how far the message's number is above the start of the interval, and `at` is where
// its next word is.
pub type RangeDecoder { message: [u8], at: Size, offset: Int, range: Range }
  where 0 <= offset < range

// Returns none if the bytes are too few to be a message.
pub fn RangeDecoder.open(message: [u8]) -> RangeDecoder? {
  var offset = 0
  for byte in try message.slice(0, window_bytes) { offset = offset * 256 + byte }
  RangeDecoder { message, at: window_bytes, offset, range: widest }
}

// Returns the slot that the next token's part has, or none if no encoder wrote this message.
pub inline fn RangeDecoder.slot(self) -> Slot? {
  // A plain `/` first tests whether 32 bits would do, which is a branch that can't be guessed.
  (slot, _) = u64(0).div_wide(u64(@offset), u64(@range >> slot_bits))
  Slot.of(slot)
}

// Moves past the token whose part has `slot()`. Past the end of the message it reads zeros, and
// `is_finished` is false from then on.
pub inline fn RangeDecoder.skip(edit self, part: Part) {
  step = @range >> slot_bits
  offset = @offset - step * part.start
  range = step * (part.end - part.start)
  word = Int(@message.be32(@at) else 0)

  moves = Int(range < narrowest)
  (@offset, @range) = ((offset << (32 * moves)) + (word & -moves), range << (32 * moves))
  @at += 4 * moves
}

// Whether the message is exactly what an encoder writes for the tokens that have been read.
pub fn RangeDecoder.is_finished(self) -> Bool { @at == @message.size and @offset == 0 }
