const geometry = Geometry { detectors: 64, views_per_turn: 40 }

test "half a turn later, a view is mirrored about the center" {
  scanner = Scanner { geometry, center: 33.0, has_noise: false }
  (view, opposite) = (scanner.view(3), scanner.view(23))
  for x in 3..64 { expect view[x] == opposite[66 - x] }
  expect view[0] == 50_000 and view[33] < 20_000
}

test "an object at an eighth of the scale is a tenth as wide as the row" {
  wide = Geometry { detectors: 500, views_per_turn: 40 }
  view = Scanner { geometry: wide, center: 250.0, has_noise: false, scale: 0.125 }.view(0)
  expect view.count(count => count < 50_000) == 50
}

test "the noise is the square root of the count" {
  scanner = Scanner { geometry, center: 31.5, brightness: 10_000.0 }
  in_air = List.filled_by(1000, number => Int(scanner.view(number)[0]))
  expect 90 <= (in_air.sum(count => (count - 10_000).pow(2)) / 1000).isqrt() <= 110
}
