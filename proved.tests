// The laws are proved of the source. These run them, on the code that's built from it.

type FewDetectors = Int where 1 <= it <= 70
type FewViews = Int where 1 <= it <= 12

test "the laws hold when they're run" (
  detectors: FewDetectors,
  views_per_turn: FewViews,
  values: List<u16>,
  center: Position?,
  section_length: FewViews?,
  memo: List<u8>,
  size: u8,
) {
  (geometry, counts) = (Geometry { detectors, views_per_turn }, values.repeat(detectors))
  expect comes_back(geometry, counts, center, section_length, Memo.new(memo))
  expect is_refused_if_cut(geometry, counts, center, section_length, Memo.new(memo), size)
}

test "the law of ranges holds when it's run" (first: FewViews, count: FewViews) {
  file = encode(Geometry { detectors: 1, views_per_turn: 4 }, List.filled(12, u16(7)))
  var answers = Deque<List<u8>>()
  for answer in [copy file[..19], file, file] { answers.push_back(answer) }
  expect gives_all_or_fails(file.size, first, count, answers)
}
