test "a stored memo, worked by hand" {
  expect store(Memo.new("120.5 kV, 3 mA")) == "120.5 kV, 3 mA".bytes
  expect store(Memo.new("RAYS")) == ['R', 0xc0, 0xc1, 'Y', 'S']
  expect store(Memo.new([0, 46, 46, 0xc0])) == [0, 0xc0, 0xae, 46, 0xc0, 0x40]
}

// These are the bytes that escaping looks for or writes, which any others would drown out.
const special: [u8] = ['R', 'A', 0, 46, 0xc0, 0xc1, 0xae, 0x40]

test "a memo is restored, and is stored with nothing like a header or a label" (picks: List<u8>) {
  bytes = picks.map(pick => special[pick % special.size])
  stored = store(Memo.new(bytes))
  expect restore(stored) == bytes
  expect not stored.contains("RA") and not stored.contains([0, 46])
}

test "the longest memo is restored, even if every byte is escaped" {
  bytes = List.filled(65_535, escape)
  stored = store(Memo.new(bytes))
  expect stored.size == max_stored_size and restore(stored) == bytes
}

test "a longer memo is refused, with the limit" {
  expect Memo.new(List.filled(65_536, u8(0))) fails MemoTooLong { size: 65_536, max_size: 65_535 }
  expect "{MemoTooLong { size: 65_536, max_size: 65_535 }}"
    == "the memo has 65,536 bytes, but the limit is 65,535"
}
