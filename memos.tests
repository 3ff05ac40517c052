test "a stored memo, worked by hand" {
  expect store(Memo.new("120 kV")) == [0x71, 0x72, 0x70, 0x60, 0xab, 0x96]
  expect store(Memo.new([0, 0xbf, 0xc0, 0xc1, 0xc2])) == [0x40, 0xff, 1, 1, 1, 2, 2]
}

// These are the bytes that escaping looks for or writes, which any others would drown out.
const special: [u8] = [0, 1, 2, 0xbf, 0xc0, 0xc1, 0xc2]

test "a memo is restored, and is stored with no zeros" (picks: List<u8>) {
  bytes = each(picks, picks.map(pick => special[pick % special.size]))
  stored = store(Memo.new(bytes))
  expect restore(stored) == bytes and not stored.has(0)
}

test "the longest memo is restored, even if every byte is escaped" {
  bytes = List.filled(65_535, u8(0xc0))
  stored = store(Memo.new(bytes))
  expect stored.size == max_stored_size and restore(stored) == bytes
}

test "a longer memo is refused, with the limit" {
  expect Memo.new(List.filled(65_536, u8(0))) fails MemoTooLong { size: 65_536, max_size: 65_535 }
  expect "{MemoTooLong { size: 65_536, max_size: 65_535 }}"
    == "the memo has 65,536 bytes, but the limit is 65,535"
}
