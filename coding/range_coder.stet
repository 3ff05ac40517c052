// A range coder. The message is one long number, and each token narrows the interval that it lies
// in. The coder sees 56 bits of that number at a time, and moves on by 32 whenever the interval is
// narrower than 2^24. The number is written with its highest byte first.

import ./odds { Part, Slot, slot_bits }

const window_bytes = 7
const widest = 1 << 56
const narrowest_bits = 24
const narrowest = 1 << narrowest_bits

type Range = Int where narrowest <= it <= widest

// Each of the words is 32 bits of the number. It may have a carry above those, which `finish` adds
// to the word before.
pub type RangeEncoder { low: Int = 0, range: Range = widest, words: List<Int> = [] }

pub fn RangeEncoder.new() -> RangeEncoder { RangeEncoder {} }

pub inline fn RangeEncoder.put(edit self, part: Part) {
  step = @range >> slot_bits
  low = @low + step * part.start
  range = step * (part.end - part.start)
  if range < narrowest {
    @words.push(low >> narrowest_bits)
    @low = (low % narrowest) << 32
    @range = range << 32
  } else {
    @low = low
    @range = range
  }
}

// Returns the message.
pub fn RangeEncoder.finish(take self) -> List<u8> {
  end = 4 * @words.size
  var bytes = List.filled(end + window_bytes, u8(0))
  bytes[end..].copy_from(u64(@low).be_bytes()[1..])

  var carry = @low / widest
  for at, word in reverse @words {
    bytes.store_be32(4 * at, u32.wrap(word + carry))
    carry = (word + carry) >> 32
  }

  bytes
}

// The offset is how far the message's number is above the start of the interval.
pub type RangeDecoder { rest: [u8], offset: Int, range: Range } where 0 <= offset < range

// Returns none if the bytes are too few to be a message.
pub fn RangeDecoder.open(message: [u8]) -> RangeDecoder? {
  var offset = 0
  for byte in try message.slice(0, window_bytes) { offset = offset * 256 + byte }
  RangeDecoder { rest: message[window_bytes..], offset, range: widest }
}

// Returns the slot that the next token's part has, or none if no encoder wrote this message.
pub inline fn RangeDecoder.slot(self) -> Slot? { Slot.of(@offset / (@range >> slot_bits)) }

// Moves past the token whose part has `slot()`. Returns false if the message ends too soon.
pub inline fn RangeDecoder.skip(edit self, part: Part) -> Bool {
  step = @range >> slot_bits
  offset = @offset - step * part.start
  range = step * (part.end - part.start)
  if range < narrowest {
    word = @rest.be32(0) else return false
    self = RangeDecoder { rest: @rest[4..], offset: (offset << 32) + word, range: range << 32 }
  } else {
    self = RangeDecoder { rest: @rest, offset, range }
  }

  true
}

// Whether the message is exactly what an encoder writes for the tokens that have been read.
pub fn RangeDecoder.is_finished(self) -> Bool { @rest.is_empty() and @offset == 0 }
