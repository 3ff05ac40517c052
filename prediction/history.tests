fn opposite(history: History, facing: Facing) -> Int {
  var out = [u16(0)]
  history.read_opposite(facing, edit out)
  out[0]
}

// Each view's only count is twice its number, so that a mean of two is exact.
test "it gives the view from half a turn before, and keeps little more than that" {
  turn = each(1..12)
  var history = History.new(Geometry { detectors: 1, views_per_turn: turn })
  for number in 0..5 * turn {
    expect history.counts.size <= turn / 2 + 2
    expect history.has_opposite() == (turn >= 4 and 2 * (number - 1) >= turn)
    if history.has_opposite() {
      expect opposite(history, :last) == 2 * (number - 1) - turn
      expect opposite(history, :current) == 2 * number - turn
      expect opposite(history, :next) == 2 * (number + 1) - turn
    }

    history.push([u16(2 * number)])
  }
}
