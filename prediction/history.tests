import sim

fn opposite(history: History, facing: Facing) -> Int {
  var out = [u16(0)]
  history.read_opposite(facing, edit out)
  out[0]
}

// Each view's only count is twice its number, so that a mean of two is exact.
test "it gives the view from half a turn before, and keeps little more than that" {
  turn = each(1..12)
  var history = History.new(Geometry { detectors: 1, views_per_turn: turn })
  for number in 0..5 * turn {
    expect history.pages.sum(page => page.size) <= turn / 2 + 2
    expect history.has_opposite() == (turn >= 4 and 2 * (number - 1) >= turn)
    if history.has_opposite() {
      expect opposite(history, :last) == 2 * (number - 1) - turn
      expect opposite(history, :current) == 2 * number - turn
      expect opposite(history, :next) == 2 * (number + 1) - turn
    }

    history.push([u16(2 * number)])
  }
}

type Width = Int where 256 <= it <= 65_535
type Counts = Int where 0 <= it <= 2_000_000

// How much of what's asked for ends up in use depends on the allocator, and on what the process did
// before. So this counts all of it, even spare room and what has been given back.
test "it asks for no more memory than half a turn takes" (
  detectors: Width,
  counts_in_turn: Counts,
) {
  turn = counts_in_turn / detectors + 1
  view = List.filled(detectors, u16(0))
  asked = sim.bytes_allocated(() => {
    var history = History.new(Geometry { detectors, views_per_turn: turn })
    for _ in 0..turn + 2 { history.push(view) }
  })

  expect asked <= 2 * detectors * (turn / 2 + 2) + 4096
}
