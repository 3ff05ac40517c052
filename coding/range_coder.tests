import random
import ./odds { slot_count }

fn part_between(a: Slot, b: Slot) -> Part { Part { start: min(a, b), end: max(a, b) + 1 } }

fn message_of(parts: [Part]) -> List<u8> {
  var encoder = RangeEncoder.new()
  for piece in parts.chunks(7) { encoder.put_every(1, piece, 0) }
  encoder.finish()
}

fn reads_back(message: [u8], parts: [Part]) -> Bool {
  var decoder = RangeDecoder.open(message) else return false
  for part in parts {
    slot = decoder.slot() else return false
    if slot < part.start or slot >= part.end { return false }
    decoder.skip(part)
  }

  decoder.is_finished()
}

test "the format, worked by hand" {
  expect message_of([]) == [0, 0, 0, 0, 0, 0, 0]

  // The upper half, and then the second quarter of that, is 0.101 in binary.
  halves = [Part { start: 16_384, end: 32_768 }, Part { start: 8192, end: 16_384 }]
  expect message_of(halves) == [0b1010_0000, 0, 0, 0, 0, 0, 0]
}

test "any parts are read back" (ends: List<(Slot, Slot)>) {
  parts = ends.map(((a, b)) => part_between(a, b))
  expect reads_back(message_of(parts), parts)
}

test "a long message is read back" (seed: Int) {
  var rng = random.new(seed)
  parts =
    List.filled_by(2000, _ => part_between(u16(rng.below(slot_count)), u16(rng.below(slot_count))))
  expect reads_back(message_of(parts), parts)
}

// Random parts almost never carry through a whole word. These are chosen by reading the number one
// half, so the interval starts just below that for a long time, and the last part tips it over.
test "a carry runs back through many words" {
  half = concat([[u8(0x80)], [u8(0); 200]])
  var decoder = try RangeDecoder.open(half)
  var parts = List<Part>()
  for _ in 0..40 {
    slot = try decoder.slot()
    part = part_between(max(slot - 1, 0), min(slot + 1, slot_count - 2))
    decoder.skip(part)
    parts.push(part)
  }

  expect message_of(parts)[..20] == concat([[u8(0x7f)], [u8(0xff); 19]])
  parts.push(Part { start: slot_count - 1, end: slot_count })
  expect message_of(parts)[..20] == half[..20]
  expect reads_back(message_of(parts), parts)
}

test "a message that's cut short or has more after it isn't accepted" {
  parts = List.filled_by(20, i => part_between(u16(1000 * i), u16(1000 * i + 9)))
  message = message_of(parts)
  for size in 0..message.size { expect not reads_back(message[..size], parts) }
  expect not reads_back(message + [0], parts)
}
