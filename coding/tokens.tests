test to_code {
  100, 100  => 0
  99, 100   => 1
  101, 100  => 2
  0, 65_535 => 2
  32_768, 0 => 65_535
}

test split {
  0, 0      => Split { token: 0, extra: 0 }
  16, 0     => Split { token: 16, extra: 0 }
  18, 0     => Split { token: 17, extra: 1 }
  19, 0     => Split { token: 18, extra: 0 }
  43, 3     => Split { token: 5, extra: 3 }
  65_535, 0 => Split { token: 31, extra: 32_752 }
}

test "a count comes back from its token and extra bits" (count: u16, predicted: u16, shift: Shift) {
  parts = split(to_code(count, predicted), shift)
  expect parts.extra < 1 << extra_width(parts.token, shift)
  expect from_code(u16(join(parts.token, parts.extra, shift)), predicted) == count
}
