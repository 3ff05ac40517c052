// Finding the center of rotation, as a user of the package sees it.

import rayscan { Encoder, Geometry, Memo, decode, encode }
import ../demo/phantom { Scanner }
import ./helpers { centers, settings, small, small_views }

fn center_found(geometry: Geometry, counts: [u16]) -> F64? { try centers(geometry, counts).last() }

fn miss(scanner: Scanner, views: Size) -> F64 {
  found = center_found(scanner.geometry, scanner.scan(views)) else panic("no center was found")
  (found - scanner.center).abs()
}

test "the center is found to a fifth of a detector" {
  geometry = Geometry { detectors: each(100, 301), views_per_turn: each(80, 81) }
  center = F64(geometry.detectors) / 2.0 + each(-6.0, 0.25, 3.6)
  expect miss(Scanner { geometry, center, has_noise: each(false, true) }, 60) < 0.2
}

test "the center is found when much of the object is off the row" {
  geometry = Geometry { detectors: 400, views_per_turn: 40 }
  expect miss(Scanner { geometry, center: each(40.3, 120.0, 301.7, 370.0) }, 40) < 0.2
}

test "the center is found to a detector in a dim scan" {
  geometry = Geometry { detectors: 400, views_per_turn: 40 }
  expect miss(Scanner { geometry, center: 207.4, brightness: 300.0 }, 40) < 1.0
}

test "the center of a small object is found in a bright scan" {
  geometry = Geometry { detectors: 512, views_per_turn: 40 }
  scanner = Scanner { geometry, center: each(230.3, 259.3), scale: each(0.5, 0.25, 0.125) }
  expect miss(scanner, 40) < 0.2
}

test "the center of a small object is found in a dim scan" {
  geometry = Geometry { detectors: 512, views_per_turn: 40 }
  (scale, brightness) = each((0.125, 1000.0), (0.5, 300.0))
  expect miss(Scanner { geometry, center: each(230.3, 259.3), brightness, scale }, 40) < 2.0
}

test "the center is found when the source is dimmer in the second half turn" {
  scanner = Scanner { geometry: Geometry { detectors: 400, views_per_turn: 40 }, center: 120.0 }
  dimmer = Scanner { ..scanner, brightness: 40_000.0 }
  counts = scanner.scan(20) + dimmer.scan(40)[400 * 20..]
  expect (try center_found(scanner.geometry, counts) - 120.0).abs() < 0.2
}

test "the center is found with a detector that's dead, or stuck at its highest count" {
  geometry = Geometry { detectors: 512, views_per_turn: 40 }
  (stuck, at) = (each(u16(0), 65_535), each(0, 9, 27, 200, 497, 511))
  var counts = Scanner { geometry, center: 259.3, scale: each(1.0, 0.125) }.scan(40)
  for number in 0..40 { counts[512 * number + at] = stuck }
  expect (try center_found(geometry, counts) - 259.3).abs() < 0.2
}

test "the center is found when stray rays light up a detector in each view" {
  geometry = Geometry { detectors: 512, views_per_turn: 40 }
  var counts = Scanner { geometry, center: 259.3, brightness: 1000.0 }.scan(40)
  for number in 0..40 { counts[512 * number + 97 * number % 512] = 65_535 }
  expect (try center_found(geometry, counts) - 259.3).abs() < 0.5
}

test "a scan of nothing but air has no center" {
  geometry = Geometry { detectors: 512, views_per_turn: 40 }
  expect center_found(geometry, Scanner { geometry, center: 259.3, scale: 0.0 }.scan(40)) is none
}

test "the center is kept when the object is taken away" {
  scanner = Scanner { geometry: Geometry { detectors: 200, views_per_turn: 40 }, center: 103.3 }
  air = Scanner { ..scanner, scale: 0.0, has_noise: each(false, true) }
  before = try center_found(scanner.geometry, scanner.scan(40))
  expect center_found(scanner.geometry, scanner.scan(40) + air.scan(200)) == before
}

fn expect_only_space_lost(scanner: Scanner, counts: [u16]) {
  packed = encode(scanner.geometry, counts)
  expect decode(packed).counts == counts
  expect 100 * packed.size <= 101 * encode(scanner.geometry, counts, scanner.center).size
}

test "a small object in a dim scan comes back, and costs little more than with its center" {
  geometry = Geometry { detectors: 512, views_per_turn: 40 }
  scanner = Scanner { geometry, center: each(230.3, 259.3), brightness: 1000.0, scale: 0.125 }
  expect_only_space_lost(scanner, scanner.scan(40))
}

test "a scan with a dead detector comes back, and costs little more than with its center" {
  scanner = Scanner { geometry: Geometry { detectors: 512, views_per_turn: 40 }, center: 259.3 }
  var counts = scanner.scan(40)
  dead = each(9, 27, 200, 497)
  for number in 0..40 { counts[512 * number + dead] = 0 }
  expect_only_space_lost(scanner, counts)
}

test "estimating the center packs within a hundredth of knowing it" {
  geometry = Geometry { detectors: 256, views_per_turn: 90 }
  counts = Scanner { geometry, center: 139.3 }.scan(90)
  expect 100 * encode(geometry, counts).size < 101 * encode(geometry, counts, 139.3).size
}

test "the estimate follows a center that moves, and the scan comes back" {
  geometry = Geometry { detectors: 100, views_per_turn: 40 }
  counts =
    Scanner { geometry, center: 44.0 }.scan(80) + Scanner { geometry, center: 57.5 }.scan(400)
  expect (try center_found(geometry, counts) - 57.5).abs() < 0.2
  expect decode(encode(geometry, counts)).counts == counts
}

// Its second half mirrors the first about 30 on the left, and about 70 on the right.
test "a scan with no one center comes back" {
  geometry = Geometry { detectors: 100, views_per_turn: 40 }
  (left, right) = (Scanner { geometry, center: 30.0 }, Scanner { geometry, center: 70.0 })
  var counts = List<u16>()
  for number in 0..60 {
    counts += left.view(number)[..50].list() + right.view(number)[50..].list()
  }

  expect center_found(geometry, counts) is not none
  expect decode(encode(geometry, counts)).counts == counts
}

test "there's no estimate before half a turn, or for a blank scan" {
  geometry = Geometry { detectors: 100, views_per_turn: 40 }
  counts = Scanner { geometry, center: 50.0 }.scan(22)
  expect center_found(geometry, counts[..2100]) is none
  expect center_found(geometry, counts) is not none
  expect center_found(geometry, List.filled(5000, u16(900))) is none
}

test "a center that's given is kept" {
  geometry = Geometry { detectors: 100, views_per_turn: 40 }
  var encoder = Encoder.new(geometry, 12.5), output = List<u8>()
  for number in 0..30 {
    encoder.add(Scanner { geometry, center: 50.0 }.view(number), edit output)
  }

  expect encoder.center() == 12.5
}

test "a center that's given is rounded to a 256th of a detector, and outlasts each section" {
  (given, kept) = each((259.3, 259.30078125), (0.001, 0.0))
  var encoder = Encoder.new(small, given, 10, Memo.new(settings)), output = List<u8>()
  expect encoder.center() == kept
  for view in small_views(0, 25) {
    encoder.add(view, edit output)
    expect encoder.center() == kept
  }
}
