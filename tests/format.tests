// The encoder and the decoder share their predictor, so a round trip would pass if that changed,
// and old files would be unreadable. These tests hold the format still.

import rayscan { Geometry, Memo, Position, Scan, decode, encode }
import ../demo/phantom { Scanner }
import ./plain_decoder
import ./helpers { open }

type FewDetectors = Int where 1 <= it <= 70
type FewViews = Int where 1 <= it <= 9
type FewCounts = List<u16> where it.size <= 16

test "the plain decoder reads any counts and any memo" (
  detectors: FewDetectors,
  views_per_turn: FewViews,
  values: FewCounts,
  center: Position?,
  section_length: FewViews?,
  memo: List<u8>,
) {
  (geometry, counts) = (Geometry { detectors, views_per_turn }, values.repeat(detectors))
  file = encode(geometry, counts, center, section_length, Memo.new(memo))
  expect plain_decoder.decode(file) == counts and plain_decoder.memo(file) == memo
}

test "the plain decoder reads a simulated scan" {
  geometry = Geometry { detectors: 100, views_per_turn: each(40, 41) }
  (brightness, has_noise) = each((80_000.0, true), (80_000.0, false), (9.0, true))
  counts = Scanner { geometry, center: 53.3, brightness, has_noise }.scan(50)
  expect plain_decoder.decode(encode(geometry, counts)) == counts
}

// It's also long enough for the odds to forget.
test "the plain decoder reads a scan of two blocks" {
  set_time_limit(120s)
  geometry = Geometry { detectors: 512, views_per_turn: 240 }
  counts = Scanner { geometry, center: 250.0 }.scan(135)
  expect plain_decoder.decode(encode(geometry, counts)) == counts
}

test "the plain decoder reads a simulated scan in sections" {
  geometry = Geometry { detectors: 100, views_per_turn: 20 }
  counts = Scanner { geometry, center: 53.3 }.scan(50)
  expect plain_decoder.decode(encode(geometry, counts, section_length: each(1, 18, 25))) == counts
}

// Never write these files again. A change that can't read them needs a new version of the format.
const version_1: [u8] = embed "version_1.rays"
const version_2: [u8] = embed "version_2.rays"
const version_3: [u8] = embed "version_3.rays"
const version_4: [u8] = embed "version_4.rays"

// A ridge that swings about detector 20.5, with a little noise. It only uses integers, so it's the
// same in every release.
fn ridge_scan() -> List<u16> {
  List.filled_by(40 * 48, i => {
    (number, x) = (i / 40, i % 40)
    swing = 3 * (number % 32 - 16).abs() - 24
    u16(9000 + 40_000 / (40 + (2 * x - 41 - swing).pow(2)) * 20 + i * i % 13)
  })
}

test "a saved file of version 1 still unpacks" {
  scan = decode(version_1)
  expect scan.geometry == Geometry { detectors: 40, views_per_turn: 32 }
  expect scan.counts == ridge_scan() and plain_decoder.decode(version_1) == ridge_scan()
}

test "a saved file of version 2, with sections, still unpacks" {
  scan = decode(version_2)
  expect scan.geometry == Geometry { detectors: 40, views_per_turn: 32 }
  expect scan.counts == ridge_scan() and plain_decoder.decode(version_2) == ridge_scan()
}

test "saved files of versions 3 and 4 still unpack, and tell their memo" {
  file = each(version_3, version_4)
  memo = concat(["RAYS at 120 kV", [0, 0xc0, 0xc1, 0xff]])
  geometry = Geometry { detectors: 40, views_per_turn: 32 }
  expect decode(file) == Scan { geometry, counts: ridge_scan(), memo } and open(file).memo == memo
  expect plain_decoder.decode(file) == ridge_scan() and plain_decoder.memo(file) == memo
}
