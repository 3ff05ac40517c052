// The caller's own bytes, which are kept with a scan.
//
// A rescue searches damaged bytes for headers and labels, and a memo may hold some, as when it's a
// packed scan itself. So it's stored without the "RA" that starts a header, or the 0 and 46 in
// every label. The second byte of such a pair is escaped, as is the escape byte itself: it's
// replaced by the escape byte, and then itself with its top bit flipped.

// This limit comes from the requirements.
pub const max_size = 65_535
pub const max_stored_size = 2 * max_size

// UTF-8 never has this byte.
const escape: u8 = 0xc0

pub type Memo { pub readonly bytes: List<u8> } where bytes.size <= max_size

// A memo as it is in a file.
pub type StoredMemo = List<u8> where it.size <= max_stored_size

// A memo had `size` bytes, which is more than `max_size`.
pub data MemoTooLong { size: Size, max_size: Size }

MemoTooLong is Shown {
  fn text(self) -> Text {
    "the memo has {@size.with_commas()} bytes, but the limit is {@max_size.with_commas()}"
  }
}

pub fn Memo.new(bytes: [u8]) -> Memo fails MemoTooLong {
  if bytes.size > max_size { fail MemoTooLong { size: bytes.size, max_size } }
  Memo { bytes }
}

pub fn Memo.empty() -> Memo { Memo { bytes: [] } }

pub fn store(memo: Memo) -> StoredMemo {
  var stored = List<u8>()
  for at, byte in memo.bytes {
    invariant stored.size <= 2 * at

    if needs_escape(stored.last(), byte) {
      stored.push(escape)
      stored.push(byte ^ 0x80)
    } else {
      stored.push(byte)
    }
  }

  stored
}

fn needs_escape(previous: u8?, byte: u8) -> Bool {
  byte == escape or (previous == 'R' and byte == 'A') or (previous == 0 and byte == 46)
}

// Returns the bytes of the memo that was stored as these.
pub fn restore(stored: [u8]) -> List<u8> {
  var bytes = List<u8>(), is_escaped = false
  for byte in stored {
    if is_escaped { bytes.push(byte ^ 0x80) } else if byte != escape { bytes.push(byte) }

    is_escaped = not is_escaped and byte == escape
  }

  bytes
}
