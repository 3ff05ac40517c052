test "the arithmetic agrees with plain integers" (a: Region, b: Region, c: Region) {
  (up, down, changed) = (mean_up(a, b), mean_down(a, b), with_change(a, b, c))
  var total = 0
  for k in 0..region_size {
    expect up[k] == (Int(a[k]) + b[k] + 1) / 2 and down[k] == (Int(a[k]) + b[k]) / 2
    expect changed[k] == (Int(a[k]) - b[k] + c[k]).clamp(0, 65_535)
    total += (Int(a[k]) - b[k]).abs()
  }

  expect distance(a, b) == total
}

test "a row goes on past its ends with its first and last counts" {
  var row = Row.new(3)
  row.set([5, 6, 7])
  expect row.region(0, -2)[..7] == [5, 5, 5, 6, 7, 7, 7]
  expect row.region(0, -margin) == [5; region_size] and row.region(0, margin) == [7; region_size]
}
