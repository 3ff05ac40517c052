// Writes and reads numbers of any width up to 32 bits, lowest bit first.

part proofs/bits

pub type Width = u8 where it <= 32

// The bits that don't fill a byte yet are pending.
pub type BitWriter { bytes: List<u8> = [], pending: u64 = 0, pending_bits: Size = 0 }
  where pending_bits < 8
  claim @pending >> @pending_bits == 0

pub spec fn BitWriter.bits_used(self) -> Int { 8 * @bytes.size + @pending_bits }

pub spec fn fits(number: u32, width: Width) -> Bool { u64(number) >> width == 0 }

pub fn BitWriter.new() -> BitWriter {
  claim result.bits_used() == 0 and result.stream() == []

  BitWriter {}
}

pub fn BitWriter.put(edit self, number: u32, width: Width) {
  proved require fits(number, width)
  claim @bits_used() == (old self).bits_used() + width
  claim @stream() == (old self).stream() + bits_of(number, width)

  @put_all([number], [width])
}

// A whole word is stored for each one, which saves a branch.
pub simd fn BitWriter.put_all(edit self, numbers: [u32], widths: [Width]) {
  require numbers.size == widths.size
  proved require all_fit(numbers, widths)
  claim @stream() == (old self).stream() + fields(numbers, widths, widths.size)
  claim @bits_used() == (old self).bits_used() + widths.sum(width => Int(width))

  var pending = @pending, pending_bits = @pending_bits, end = @bytes.size
  @bytes.grow_by(4 * numbers.size + 8, 0)
  for i, number in numbers {
    invariant pending_bits < 8 and pending >> pending_bits == 0
    invariant 8 * end + pending_bits
      == (old self).bits_used() + widths[..i].sum(width => Int(width))
    invariant stream_of(@bytes, end, pending, pending_bits)
      == (old self).stream() + fields(numbers, widths, i)

    proof adding_appends(@bytes, end, pending, pending_bits, number, widths[i])
    spec before = @bytes
    pending |= u64(number) << pending_bits
    @bytes.store_le64(end, pending)
    bits = pending_bits + widths[i]
    proof storing_keeps(before, @bytes, end, pending, bits)
    end += bits >> 3
    pending >>= bits & ~7
    pending_bits = bits & 7
  }

  @bytes.truncate(end)
  (@pending, @pending_bits) = (pending, pending_bits)
}

// Returns the bits, padded with zeros to a whole byte.
pub fn BitWriter.finish(take self) -> List<u8> {
  claim is_written_as(@stream(), result)
  claim result.size == @bits_used().ceil_div(8)

  if @pending_bits > 0 { @bytes.push(u8(@pending)) }
  @bytes
}

pub type BitReader { pub readonly bytes: [u8], position: Int }
  where 0 <= position <= 8 * bytes.size + 1

pub fn BitReader.new(bytes: [u8]) -> BitReader {
  claim result.bytes == bytes and result.stream() == []

  BitReader { bytes, position: 0 }
}

pub fn BitReader.next(edit self, width: Width) -> u32 {
  claim fits(result, width) and @bytes == old @bytes
  claim every sent: u32 {
    next = (old self).stream() + bits_of(sent, width)
    if fits(sent, width) and leads_to(next, @bytes) { result == sent and @stream() == next }
  } by {
    prove fields([sent], [width], 1) == bits_of(sent, width)
  }

  var number = [u32(0)]
  @next_all([width], edit number)
  number[0]
}

// Past the end it reads zeros, and `is_finished` is false from then on.
pub simd fn BitReader.next_all(edit self, widths: [Width], edit numbers: [u32]) {
  require numbers.size == widths.size
  claim all_fit(numbers, widths) and @bytes == old @bytes

  // It reads what was written, and is then where the writer was.
  claim every sent: List<u32> {
    next = (old self).stream() + fields(sent, widths, widths.size)
    if all_fit(sent, widths) and leads_to(next, @bytes) { numbers == sent and @stream() == next }
  }

  var position = @position
  for i, width in widths {
    invariant first_bits(@bytes, position) == @stream() + fields(numbers, widths, i)

    at = position / 8
    word = @bytes.le64(at) else @bytes[min(at, @bytes.size)..].load_le64_padded()
    numbers[i] = u32((word >> (position % 8)) & ((u64(1) << width) - 1))
    proof {
      if at + 8 <= @bytes.size {
        low_bits.load_matches(@bytes, at)
      } else {
        low_bits.padded_load_matches(word, @bytes, at)
      }

      reading_appends(@bytes, position, word, width, numbers[i])
    }

    position += width
  }

  prove every sent: List<u32> {
    if all_fit(sent, widths) and leads_to(@stream() + fields(sent, widths, widths.size), @bytes) {
      numbers == sent and position <= 8 * @bytes.size
    }
  } by {
    reads_what_was_sent(@bytes, @position, position, numbers, sent, widths)
  }

  @position = min(position, 8 * @bytes.size + 1)
}

// Whether the last bit that was read is in the last byte.
pub fn BitReader.is_finished(self) -> Bool {
  claim result == is_written_as(@stream(), @bytes)

  @position.ceil_div(8) == @bytes.size
}
