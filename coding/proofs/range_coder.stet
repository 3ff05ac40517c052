// The range coder in whole numbers of any size, with no window and no carries. The encoder and the
// decoder each claim to follow this.

part of range_coder

// The numbers that the first `size` bytes of a message can still be.
pub spec data Interval { start: Int, range: Int, size: Int }
  where narrowest <= range <= widest, size >= 0

pub spec fn Interval.whole() -> Interval {
  Interval { start: 0, range: widest, size: window_bytes }
}

pub spec fn Interval.narrowed(self, part: Part) -> Interval {
  step = @range / slot_count
  (start, range) = (@start + step * part.start, step * (part.end - part.start))
  if range < narrowest {
    Interval { start: start * (1 << 32), range: range * (1 << 32), size: @size + 4 }
  } else {
    Interval { start, range, size: @size }
  }
}

// The interval after every `stride`th part, starting at `first`.
pub spec fn Interval.narrowed_by(self, stride: Stride, parts: [Part], first: Int) -> Interval {
  decreases parts.size - first

  if not 0 <= first < parts.size { return self }
  @narrowed(parts[first]).narrowed_by(stride, parts, first + stride)
}

// Whether a coder that has come to this interval could go on to write the message.
pub spec fn Interval.leads_to(self, message: [u8]) -> Bool {
  @size <= message.size and @start <= big_endian(message[..@size]) < @start + @range
}

// Whether this is the message of a coder that stops here.
pub spec fn Interval.is_written_as(self, message: [u8]) -> Bool {
  @size == message.size and @start == big_endian(message)
}

pub spec fn RangeEncoder.interval(self) -> Interval { interval_of(@words, @low, @range) }

spec fn interval_of(words: [Word], low: Int, range: Range) -> Interval {
  Interval { start: value_of(words) * widest + low, range, size: window_bytes + 4 * words.size }
}

spec fn value_of(words: [Word]) -> Int {
  claim result >= 0

  last = words.last() else return 0
  value_of(words[..words.size - 1]) * (1 << 32) + last
}

// Whether no carry can run off the front of the message.
spec fn Interval.fits(self) -> Bool { @start + @range <= pow256(@size) }

pub spec fn RangeDecoder.interval(self) -> Interval {
  Interval {
    start: big_endian(@message[..min(@at, @message.size)]) - @offset,
    range: @range,
    size: @at,
  }
}

proof fn narrowing_fits(interval: Interval, part: Part) {
  require interval.fits()
  claim interval.narrowed(part).fits()
}

proof fn next_word(message: [u8], at: Int) {
  require 0 <= at <= message.size - 4
  claim big_endian(message[..at + 4])
    == big_endian(message[..at]) * (1 << 32) + message.load_be32(at)

  // The word is the four bytes that follow.
  loads_32(message, at)

  // They shift the number up by 32 bits.
  big_endian_join(message[..at], message[at..at + 4])
}

// A message that's in a part's interval was in the one before, and in that part's slots.
proof fn part_is_found(interval: Interval, part: Part, message: [u8]) {
  require interval.narrowed(part).leads_to(message)
  claim interval.leads_to(message)
  claim part.start
    <= (big_endian(message[..interval.size]) - interval.start) / (interval.range / slot_count)
    < part.end

  step = interval.range / slot_count

  // If the window moved, the new word adds less than one to the number as it was seen before.
  if interval.size + 4 <= message.size { next_word(message, interval.size) }
  offset = big_endian(message[..interval.size]) - interval.start

  // So the offset is in the part's slots, which are all inside the interval.
  prove step * part.start <= offset < step * part.end <= step * slot_count
}

pub proof fn earlier_intervals_lead_there(
  interval: Interval,
  stride: Stride,
  parts: [Part],
  first: Int,
  message: [u8],
) {
  require interval.narrowed_by(stride, parts, first).leads_to(message)
  decreases parts.size - first
  claim interval.leads_to(message)

  if 0 <= first < parts.size {
    earlier_intervals_lead_there(
      interval.narrowed(parts[first]),
      stride,
      parts,
      first + stride,
      message,
    )

    // Each interval is inside the one before it.
    part_is_found(interval, parts[first], message)
  }
}

// A number's last bytes are written after those of the rest of it.
proof fn split_bytes(number: Int, size: Int, last: Int) {
  require number >= 0, 0 <= last <= size
  decreases last
  claim big_endian_bytes(number, size)
    == big_endian_bytes(number / pow256(last), size - last)
      + big_endian_bytes(number % pow256(last), last)

  if last > 0 { split_bytes(number / 256, size - 1, last - 1) }
}
