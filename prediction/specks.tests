// The first `width` of 128 bins are at `level`, and the rest at 900.
fn row_with(width: Size, level: F64) -> List<F64> {
  List.filled_by(128, bin => if bin < width { level } else { 900.0 })
}

test "a match is broad if it rests on many bins, however faint or strong it is" {
  (width, level) = (each(1, 3, 10, 20, 60), each(0.0, 899.0, 5000.0))
  row = row_with(width, level)
  expect is_broad_match(row, row.reversed()) == (width >= 20)
}

test "a row with a few specks is mostly flat, and a slope isn't" {
  expect is_mostly_flat(row_with(3, each(0.0, 5000.0)))
  expect not is_mostly_flat(List.filled_by(128, bin => F64(bin)))
}

test "a row's dark side keeps dark specks, and loses bright ones" {
  expect dark_side(row_with(3, 0.0)) == row_with(3, 0.0)
  expect dark_side(row_with(3, 5000.0)) == row_with(0, 0.0)
}
