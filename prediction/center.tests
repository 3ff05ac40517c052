import ../container { Geometry }

// Searches come 64 views apart, so this is enough for votes that fade to reach zero.
test "an estimate outlasts 200,000 blank views" {
  set_time_limit(120s)
  var history = History.new(Geometry { detectors: 24, views_per_turn: 4 })
  var finder = CenterFinder.new()
  ridge = List.filled_by(24, x => u16(9000 - 8000 / (1 + (x - 13).pow(2))))
  blank = [u16(9000); 24]
  for number in 0..200_000 {
    view = if number < 8 { ridge[..] } else { blank[..] }
    finder.observe(view, history)
    history.push(view)
  }

  expect finder.estimate == 13 * steps_per_detector
}
