// A stream as a plain list of zeros and ones. The writer and the reader each claim to follow this.

part of bits

import cursor/low_bits { bit_at, word_matches, written_bit }

pub spec fn bits_of(number: u32, width: Width) -> [Int] {
  range_list(0, width).map(k => Int(has_bit(u64(number), k)))
}

// The bits of the first `count` numbers, one after another.
pub spec fn fields(numbers: [u32], widths: [Width], count: Int) -> [Int] {
  if not 0 < count <= min(numbers.size, widths.size) { return [] }
  fields(numbers, widths, count - 1) + bits_of(numbers[count - 1], widths[count - 1])
}

pub spec fn all_fit(numbers: [u32], widths: [Width]) -> Bool {
  numbers.size == widths.size and every i, number in numbers { fits(number, widths[i]) }
}

// The first bits of some bytes, with zeros past their end.
spec fn first_bits(bytes: [u8], count: Int) -> [Int] {
  range_list(0, count).map(i => bit_at(bytes, i))
}

// Whether a writer that has written these bits could go on to write the bytes.
pub spec fn leads_to(stream: [Int], bytes: [u8]) -> Bool {
  stream.size <= 8 * bytes.size and every i, bit in stream { bit == bit_at(bytes, i) }
}

// Whether these are the bytes of a writer that stops here.
pub spec fn is_written_as(stream: [Int], bytes: [u8]) -> Bool {
  leads_to(stream, bytes) and bytes.size == stream.size.ceil_div(8)
}

pub spec fn BitWriter.stream(self) -> [Int] {
  stream_of(@bytes, @bytes.size, @pending, @pending_bits)
}

pub spec fn BitReader.stream(self) -> [Int] { first_bits(@bytes, @position) }

spec fn stream_of(bytes: [u8], end: Int, pending: u64, pending_bits: Int) -> [Int] {
  range_list(0, 8 * end + pending_bits).map(i => written_bit(bytes, end, pending, i))
}

proof fn adding_appends(
  bytes: [u8],
  end: Int,
  pending: u64,
  pending_bits: Int,
  number: u32,
  width: Width,
) {
  require end >= 0, 0 <= pending_bits < 8, pending >> pending_bits == 0
  claim stream_of(bytes, end, pending | (u64(number) <<% pending_bits), pending_bits + width)
    == stream_of(bytes, end, pending, pending_bits) + bits_of(number, width)

  prove every k in 0..64 {
    has_bit(pending | (u64(number) <<% pending_bits), k)
      == if k < pending_bits { has_bit(pending, k) } else { has_bit(u64(number), k - pending_bits) }
  }
}

proof fn storing_keeps(before: [u8], after: [u8], end: Int, pending: u64, bits: Int) {
  require 0 <= end <= before.size - 8, after.size == before.size, 0 <= bits < 40
  require after[..end] == before[..end], after.load_le64(end) == pending
  claim stream_of(after, end + bits / 8, pending >> (8 * (bits / 8)), bits % 8)
    == stream_of(before, end, pending, bits)

  low_bits.load_matches(after, end)
}

proof fn reading_appends(bytes: [u8], position: Int, word: u64, width: Width, number: u32) {
  require position >= 0, word_matches(word, bytes, 8 * (position / 8), 0, 64)
  require number == (word >> (position % 8)) & ((u64(1) << width) - 1)
  claim first_bits(bytes, position + width) == first_bits(bytes, position) + bits_of(number, width)
}

proof fn bits_tell_the_number(a: u32, b: u32, width: Width) {
  require fits(a, width), fits(b, width), bits_of(a, width) == bits_of(b, width)
  claim a == b

  prove every k in 0..64 { has_bit(u64(a), k) == has_bit(u64(b), k) }
}

proof fn fields_have_one_size(a: [u32], b: [u32], widths: [Width], count: Int) {
  require a.size == b.size
  claim fields(a, widths, count).size == fields(b, widths, count).size
}

proof fn fields_tell_the_numbers(a: [u32], b: [u32], widths: [Width], count: Int) {
  require all_fit(a, widths), all_fit(b, widths), 0 <= count <= a.size
  require fields(a, widths, count) == fields(b, widths, count)
  claim a[..count] == b[..count]

  if count > 0 {
    last = count - 1
    fields_tell_the_numbers(a, b, widths, last)
    bits_tell_the_number(a[last], b[last], widths[last])
  }
}

// What's read from `start` on is what was written there.
proof fn reads_what_was_sent(
  bytes: [u8],
  start: Int,
  end: Int,
  found: [u32],
  sent: [u32],
  widths: [Width],
) {
  require 0 <= start <= end, all_fit(found, widths), all_fit(sent, widths)
  require first_bits(bytes, end) == first_bits(bytes, start) + fields(found, widths, widths.size)
  require leads_to(first_bits(bytes, start) + fields(sent, widths, widths.size), bytes)
  claim found == sent and end <= 8 * bytes.size

  fields_have_one_size(found, sent, widths, widths.size)
  fields_tell_the_numbers(found, sent, widths, widths.size)
}
