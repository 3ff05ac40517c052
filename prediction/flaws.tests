const air: [u16] = [90, 90, 90, 90, 90, 90]
const dip: [u16] = [90, 90, 10, 90, 90, 90]

test "a dark detector is mended if it's dark from both sides, and is otherwise a thin shadow" {
  expect mended(dip, [80, 80, 9, 80, 80, 80]) == air
  expect mended(dip, air) == dip
}

test "a stuck detector is mended even if it doesn't stand out from the other side" {
  expect mended(dip, [11, 11, 10, 11, 11, 11]) == air
}

test "a bright count is mended whatever the other side has" {
  expect mended([90, 90, 900, 90, 90, 90], each(air, dip)) == air
}

test "two dead detectors side by side are mended, even at an end of the row" {
  var view = copy air
  at = each(0..5)
  view[at..at + 2].fill(0)
  expect mended(view, view) == air
}

test "slopes, edges and rows that are too short to judge are left alone" {
  view: List<u16> = each([10, 20, 30, 40, 50, 60], [90, 90, 90, 10, 10, 10], [90, 0, 90, 90], [])
  expect mended(view, view) == view
}
