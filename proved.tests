// The laws are proved of the source. These run them, on the code that's built from it.

type FewDetectors = Int where 1 <= it <= 70
type FewViews = Int where 1 <= it <= 12

test "the laws hold when they're run" (
  detectors: FewDetectors,
  views_per_turn: FewViews,
  values: List<u16>,
  center: Position?,
  section_length: FewViews?,
  size: u8,
) {
  (geometry, counts) = (Geometry { detectors, views_per_turn }, values.repeat(detectors))
  expect comes_back(geometry, counts, center, section_length)
  expect is_refused_if_cut(geometry, counts, center, section_length, size)
}
