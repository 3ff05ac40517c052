fn reflected(view: [u16], center: Center) -> List<u16> {
  var reversed = List.filled(view.size + 3, u16(0)), out = List.filled(view.size, u16(0))
  reflect(view, center, edit reversed, edit out)
  out
}

test reflected {
  [1, 2, 3, 4], middle(4)     => [4, 3, 2, 1]
  [1, 2, 3, 4], 256           => [3, 2, 1, 1]
  [1, 2, 3, 4], 512           => [4, 4, 3, 2]
  [1, 2, 3, 4], 0             => [1, 1, 1, 1]
  [1, 2, 3, 4], 16_777_215    => [4, 4, 4, 4]
  [0, 0, 65_535, 65_535], 448 => [65_535, 65_535, 32_768, 0]
}

test "a curve is interpolated at every step between two detectors" {
  view = List.filled_by(16, x => u16(100 * x * x))
  for center in middle(16)..middle(16) + 128 {
    out = reflected(view, center)
    for x in 2..14 {
      place = F64(center) / 128.0 - F64(x)
      expect (F64(out[x]) - 100.0 * place * place).abs() < 2.5
    }
  }
}

test "a flat row stays flat about any center" (count: u16, center: Center) {
  expect reflected([count; 5], center) == [count; 5]
}
