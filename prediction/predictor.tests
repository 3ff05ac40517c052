// Ripples that slide right by some quarters of a detector for each view.
fn ripples(number: Int, speed: Int) -> List<u16> {
  List.filled_by(160, x => {
    place = F64(x) - F64(number * speed) / 4.0
    u16((30_000.0 + 9000.0 * (place / 11.0).sin()).round().to_int_clamped(0, 65_535))
  })
}

test "it finds the speed of a sliding pattern, and predicts it" {
  speed = each(-21, -4, 0, 1, 6, 32)
  var predictor = Predictor.new(Geometry { detectors: 160, views_per_turn: 1000 })
  for number in 0..60 {
    predictor.predict(0)
    predictor.learn(ripples(number, speed))
  }

  // Standing still would miss by up to 200 for each quarter of speed. The outer regions are left
  // out, since nothing shows what's about to slide into them.
  predictor.predict(0)
  expect predictor.regions[1..4].all(region => region.speed == speed)
  for x in 32..128 {
    expect (Int(predictor.prediction()[x]) - ripples(60, speed)[x]).abs() <= 10
  }
}

test "the fastest motion stays inside the margins" {
  var predictor = Predictor.new(Geometry { detectors: 160, views_per_turn: 1000 })
  speed = each(-128, 128)
  for edit region in predictor.regions { region.speed = speed }
  for number in 0..4 {
    predictor.predict(0)
    predictor.learn(ripples(number, speed + speed.sign()))
  }

  expect predictor.regions[2].speed == speed
}
