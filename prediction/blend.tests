test opposite_weight {
  0, 0     => 0
  500, 500 => 0
  500, 501 => 0
  500, 499 => 130
  500, 100 => 256
}

test "a blend lies between the two predictions" (a: Region, b: Region, weight: Weight) {
  for k, count in blend(a, b, weight) { expect min(a[k], b[k]) <= count <= max(a[k], b[k]) }
  expect blend(a, b, 0) == a and blend(a, b, whole) == b
}
