// The caller's own bytes, which are kept with a scan.
//
// A rescue searches damaged bytes for blocks, and a memo may hold some, as when it's a packed scan
// itself. Every block and label has zeros in its first eight bytes, so a memo is stored with none.
// Each byte has 64 added to it, wrapping around. A result of 0 is stored as 1, 1, and 1 as 1, 2.

// This limit comes from the requirements.
pub const max_size = 65_535
pub const max_stored_size = 2 * max_size

// Zeros are common in a memo. With this, the bytes that take two are 0xc0 and 0xc1, which UTF-8
// never has.
const shift: u8 = 64
const escape: u8 = 1

pub type Memo { pub readonly bytes: List<u8> } where bytes.size <= max_size

// A memo as it is in a file.
pub type StoredMemo = List<u8> where it.size <= max_stored_size

// A memo had `size` bytes, which is more than `max_size`.
pub data MemoTooLong { size: Size, max_size: Size }

MemoTooLong is Shown {
  fn text(self) -> Text {
    "the memo has {@size.with_commas()} bytes, but the limit is {@max_size.with_commas()}"
  }
}

pub fn Memo.new(bytes: [u8]) -> Memo fails MemoTooLong {
  claim fails == (bytes.size > 65_535)
  claim if succeeds { result.bytes == bytes }

  if bytes.size > max_size { fail MemoTooLong { size: bytes.size, max_size } }
  Memo { bytes }
}

pub fn Memo.empty() -> Memo { Memo { bytes: [] } }

pub fn store(memo: Memo) -> StoredMemo {
  claim restored(result) == memo.bytes
  claim result.is_empty() == memo.bytes.is_empty()

  // So no block or label can start and end within it.
  claim every byte in result { byte != 0 }

  var stored = List<u8>()
  for at, byte in memo.bytes {
    invariant restored(stored) == memo.bytes[..at] and not ends_in_escape(stored)

    shifted = byte +% shift
    if shifted <= escape {
      stored.push(escape)
      stored.push(shifted + 1)
    } else {
      stored.push(shifted)
    }
  }

  stored
}

// Returns the bytes of the memo that was stored as these.
pub fn restore(stored: [u8]) -> List<u8> {
  claim result == restored(stored)

  var bytes = List<u8>(), is_escaped = false
  for at, byte in stored {
    invariant bytes == restored(stored[..at]) and is_escaped == ends_in_escape(stored[..at])

    if is_escaped {
      bytes.push(byte -% 1 -% shift)
    } else if byte != escape {
      bytes.push(byte -% shift)
    }

    is_escaped = not is_escaped and byte == escape
  }

  bytes
}

pub spec fn restored(stored: [u8]) -> [u8] {
  last = stored.last() else return []
  before = stored[..stored.size - 1]
  if ends_in_escape(before) { return restored(before) + [last -% 1 -% shift] }
  if last == escape { restored(before) } else { restored(before) + [last -% shift] }
}

spec fn ends_in_escape(stored: [u8]) -> Bool {
  stored.last() == escape and not ends_in_escape(stored[..stored.size - 1])
}
