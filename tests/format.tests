// The encoder and the decoder share their predictor, so a round trip would pass if that changed,
// and old files would be unreadable. These tests hold the format still.

import rayscan { Geometry, Position, decode, encode }
import ../demo/phantom { Scanner }
import ./plain_decoder

type FewDetectors = Int where 1 <= it <= 70
type FewViews = Int where 1 <= it <= 9
type FewCounts = List<u16> where it.size <= 16

test "the plain decoder reads any counts" (
  detectors: FewDetectors,
  views_per_turn: FewViews,
  values: FewCounts,
  center: Position?,
) {
  counts = values.repeat(detectors)
  expect plain_decoder.decode(encode(Geometry { detectors, views_per_turn }, counts, center))
    == counts
}

test "the plain decoder reads a simulated scan" {
  geometry = Geometry { detectors: 100, views_per_turn: each(40, 41) }
  (brightness, has_noise) = each((80_000.0, true), (80_000.0, false), (9.0, true))
  counts = Scanner { geometry, center: 53.3, brightness, has_noise }.scan(50)
  expect plain_decoder.decode(encode(geometry, counts)) == counts
}

// It's also long enough for the odds to forget.
test "the plain decoder reads a scan of two blocks" {
  set_time_limit(120s)
  geometry = Geometry { detectors: 512, views_per_turn: 240 }
  counts = Scanner { geometry, center: 250.0 }.scan(135)
  expect plain_decoder.decode(encode(geometry, counts)) == counts
}

// Never write this file again. A change that can't read it needs a new version of the format.
const version_1: [u8] = embed "version_1.rays"

// A ridge that swings about detector 20.5, with a little noise. It only uses integers, so it's the
// same in every release.
fn ridge_scan() -> List<u16> {
  List.filled_by(40 * 48, i => {
    (number, x) = (i / 40, i % 40)
    swing = 3 * (number % 32 - 16).abs() - 24
    u16(9000 + 40_000 / (40 + (2 * x - 41 - swing).pow(2)) * 20 + i * i % 13)
  })
}

test "a file from the first release still unpacks" {
  scan = decode(version_1)
  expect scan.geometry == Geometry { detectors: 40, views_per_turn: 32 }
  expect scan.counts == ridge_scan() and plain_decoder.decode(version_1) == ridge_scan()
}
