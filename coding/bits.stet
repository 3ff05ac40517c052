// Writes and reads numbers of any width up to 32 bits, lowest bit first.

pub type Width = Int where 0 <= it <= 32

pub type BitWriter { bytes: List<u8> = [], pending: u64 = 0, pending_bits: Size = 0 }
  where pending_bits < 32

pub fn BitWriter.new() -> BitWriter { BitWriter {} }

pub inline fn BitWriter.put(edit self, number: u32, width: Width) {
  require u64(number) >> width == 0

  pending = @pending | (u64(number) << @pending_bits)
  pending_bits = @pending_bits + width
  if pending_bits >= 32 {
    @bytes.put_le32(u32.wrap(pending))
    @pending = pending >> 32
    @pending_bits = pending_bits - 32
  } else {
    @pending = pending
    @pending_bits = pending_bits
  }
}

// Returns the bits, padded with zeros to a whole byte.
pub fn BitWriter.finish(take self) -> List<u8> {
  @bytes.extend(@pending.le_bytes()[..@pending_bits.ceil_div(8)])
  @bytes
}

pub type BitReader { bytes: [u8], position: Size }

pub fn BitReader.new(bytes: [u8]) -> BitReader { BitReader { bytes, position: 0 } }

// Past the end it reads zeros, and `is_finished` is false from then on.
pub inline fn BitReader.next(edit self, width: Width) -> u32 {
  at = @position / 8
  word = @bytes.le64(at) else @bytes[min(at, @bytes.size)..].load_le64_padded()
  number = (word >> (@position % 8)) & ((u64(1) << width) - 1)
  @position += width
  u32(number)
}

// Whether the last bit that was read is in the last byte.
pub fn BitReader.is_finished(self) -> Bool { @position.ceil_div(8) == @bytes.size }
