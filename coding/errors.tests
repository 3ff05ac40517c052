import random

data Row { view: List<u16>, predicted: List<u16> }

fn payload_of(rows: [Row], detectors: Size) -> List<u8> {
  var coder = ErrorCoder.new(detectors), writer = Writer.new()
  for row in rows { coder.write(row.view, row.predicted, edit writer) }
  writer.finish()
}

fn reads_back(payload: [u8], rows: [Row], detectors: Size) -> Bool {
  var coder = ErrorCoder.new(detectors), view = List.filled(detectors, u16(0))
  var reader = Reader.open(payload) else return false
  for row in rows {
    if not coder.read(edit view, row.predicted, edit reader) or view != row.view { return false }
  }

  reader.is_finished()
}

test "any views come back, whatever was predicted" (pairs: List<([u16; 5], [u16; 5])>) {
  rows = pairs.map(((view, predicted)) => Row { view: view.list(), predicted: predicted.list() })
  expect reads_back(payload_of(rows, 5), rows, 5)
}

test "the worst errors come back, before and after a quiet spell" {
  worst = Row { view: [32_768, 0, 65_535], predicted: [0, 32_768, 32_767] }
  exact = Row { view: [9, 9, 9], predicted: [9, 9, 9] }
  rows = List.filled(40, worst) + List.filled(40, exact) + [worst]
  expect reads_back(payload_of(rows, 3), rows, 3)
}

// Each detector is dark or bright at random, so its recent errors say nothing about the next.
test "a dark ray's error costs less than a bright one's" {
  var rng = random.new(1)
  rows = List.filled_by(400, _ => {
    predicted = List.filled_by(100, _ => if rng.chance(0.5) { u16(100) } else { 3600 })
    view = predicted.map(mean => {
      u16((F64(mean) + F64(mean).sqrt() * rng.normal()).round().to_int_clamped(0, 65_535))
    })

    Row { view, predicted }
  })

  // The noise has 5.37 bits in the dark and 7.95 in the light, which is 6.66 on average. One set
  // of odds for both would need over 7.1. The first 200 views are left for learning the odds.
  later_bytes = payload_of(rows, 100).size - payload_of(rows[..200], 100).size
  expect F64(8 * later_bytes) / 20_000.0 < 6.75
}

// Saved files depend on these values, which were once read from a float.
test "half octaves are the exponent of a float and its first digit" {
  for n in 1..=1 << 17 {
    expect half_octaves(u32(n)) == (F32(n).bits() >> 22) - 2 * 127
  }
}

test "a code that's too large for any error is refused, and not wrapped" {
  var view = [u16(0)]
  expect join_errors([31], [32_752], [0], [0], edit view) and view == [32_768]
  expect not join_errors([31], [32_753], [0], [0], edit view)
}
