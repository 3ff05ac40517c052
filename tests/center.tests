// Finding the center of rotation, as a user of the package sees it.

import rayscan { Encoder, Geometry, decode, encode }
import ../demo/phantom { Scanner }

fn center_found(geometry: Geometry, counts: [u16]) -> F64? {
  var encoder = Encoder.new(geometry), output = List<u8>()
  for view in counts.chunks(geometry.detectors) { encoder.add(view, edit output) }
  encoder.center()
}

fn miss(scanner: Scanner, views: Size) -> F64 {
  found = center_found(scanner.geometry, scanner.scan(views)) else panic("no center was found")
  (found - scanner.center).abs()
}

test "the center is found to a fifth of a detector" {
  geometry = Geometry { detectors: each(100, 301), views_per_turn: each(80, 81) }
  center = F64(geometry.detectors) / 2.0 + each(-6.0, 0.25, 3.6)
  expect miss(Scanner { geometry, center, has_noise: each(false, true) }, 60) < 0.2
}

test "the center is found when much of the object is off the row" {
  geometry = Geometry { detectors: 400, views_per_turn: 40 }
  expect miss(Scanner { geometry, center: each(40.3, 120.0, 301.7, 370.0) }, 40) < 0.2
}

test "the center is found to a detector in a dim scan" {
  geometry = Geometry { detectors: 400, views_per_turn: 40 }
  expect miss(Scanner { geometry, center: 207.4, brightness: 300.0 }, 40) < 1.0
}

test "estimating the center packs within a hundredth of knowing it" {
  geometry = Geometry { detectors: 256, views_per_turn: 90 }
  counts = Scanner { geometry, center: 139.3 }.scan(90)
  expect 100 * encode(geometry, counts).size < 101 * encode(geometry, counts, 139.3).size
}

test "the estimate follows a center that moves, and the scan comes back" {
  geometry = Geometry { detectors: 100, views_per_turn: 40 }
  counts =
    Scanner { geometry, center: 44.0 }.scan(80) + Scanner { geometry, center: 57.5 }.scan(400)
  expect (try center_found(geometry, counts) - 57.5).abs() < 0.2
  expect decode(encode(geometry, counts)).counts == counts
}

// Its second half mirrors the first about 30 on the left, and about 70 on the right.
test "a scan with no one center comes back" {
  geometry = Geometry { detectors: 100, views_per_turn: 40 }
  (left, right) = (Scanner { geometry, center: 30.0 }, Scanner { geometry, center: 70.0 })
  var counts = List<u16>()
  for number in 0..60 {
    counts += left.view(number)[..50].list() + right.view(number)[50..].list()
  }

  expect center_found(geometry, counts) is not none
  expect decode(encode(geometry, counts)).counts == counts
}

test "there's no estimate before half a turn, or for a blank scan" {
  geometry = Geometry { detectors: 100, views_per_turn: 40 }
  counts = Scanner { geometry, center: 50.0 }.scan(22)
  expect center_found(geometry, counts[..2100]) is none
  expect center_found(geometry, counts) is not none
  expect center_found(geometry, List.filled(5000, u16(900))) is none
}

test "a center that's given is kept" {
  geometry = Geometry { detectors: 100, views_per_turn: 40 }
  var encoder = Encoder.new(geometry, 12.5), output = List<u8>()
  for number in 0..30 {
    encoder.add(Scanner { geometry, center: 50.0 }.view(number), edit output)
  }

  expect encoder.center() == 12.5
}
