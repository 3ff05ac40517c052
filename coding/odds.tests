fn expect_parts_to_tile(odds: Odds) {
  var next = 0
  for token in u8(0)..token_count {
    part = odds.part(token)
    expect part.start == next
    expect odds.token_at(part.start) == token and odds.token_at(part.end - 1) == token
    next = part.end
  }

  expect next == slot_count
}

test "every slot belongs to one token, whatever has been seen" (runs: List<(Token, u8)>) {
  var odds = Odds.new()
  expect_parts_to_tile(odds)
  for (token, length) in runs {
    for _ in 0..length { odds.learn(token) }
    expect_parts_to_tile(odds)
  }
}

test "a token that's always seen gets nearly every slot, until another takes over" {
  var odds = Odds.new()
  for token in [u8(0), 31, 7] {
    for _ in 0..70_000 { odds.learn(token) }
    expect odds.part(token).end - odds.part(token).start > slot_count * 99 / 100
    expect_parts_to_tile(odds)
  }
}
