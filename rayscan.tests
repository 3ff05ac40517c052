import random
import ./container { BlockWriter, Header, Layout }

type FewDetectors = Int where 1 <= it <= 70
type FewViews = Int where 1 <= it <= 12

fn noise(size: Size, seed: Int = 1) -> List<u16> {
  var rng = random.new(seed)
  List.filled_by(size, _ => u16(rng.below(65_536)))
}

test "any counts come back" (
  detectors: FewDetectors,
  views_per_turn: FewViews,
  values: List<u16>,
  center: Position?,
) {
  geometry = Geometry { detectors, views_per_turn }
  counts = values.repeat(detectors)
  expect decode(encode(geometry, counts, center)) == Scan { geometry, counts }
}

test "a scan of any length comes back, from no views to over two turns" {
  geometry = Geometry { detectors: 33, views_per_turn: each(8, 9) }
  for views in 0..20 {
    counts = noise(33 * views)
    expect decode(encode(geometry, counts)) == Scan { geometry, counts }
  }
}

test "a scan comes back when it ends at the edge of a block, or beside it" {
  geometry = Geometry { detectors: 20_000, views_per_turn: 4 }
  counts = noise(20_000 * each(2, 3, 4))
  expect decode(encode(geometry, counts)).counts == counts
}

test "the widest view and the longest turn come back" {
  geometry = Geometry { detectors: 65_535, views_per_turn: 4_294_967_295 }
  counts = noise(2 * 65_535)
  expect decode(encode(geometry, counts)) == Scan { geometry, counts }
}

test "a view of the wrong width is refused, and changes nothing" {
  geometry = Geometry { detectors: 2, views_per_turn: 8 }
  var encoder = Encoder.new(geometry), output = List<u8>()
  encoder.add([1, 2], edit output)
  expect encoder.add([7, 7, 7], edit output) fails WrongWidth { counts: 3, detectors: 2 }
  encoder.add([3, 4], edit output)
  encoder.finish(edit output)
  expect output == encode(geometry, [1, 2, 3, 4])
  expect encode(geometry, [1, 2, 3]) fails WrongWidth { counts: 1, detectors: 2 }
}

test "views come out as soon as their block has gone in" {
  geometry = Geometry { detectors: 30_000, views_per_turn: 8 }
  view = List.filled(30_000, u16(500))
  var encoder = Encoder.new(geometry), decoder = Decoder.new(), output = List<u8>()
  for _ in 0..3 { encoder.add(view, edit output) }

  expect decoder.next() is none and decoder.geometry() is none
  decoder.push(output)
  expect decoder.next() == view and decoder.next() == view and decoder.next() is none
  expect decoder.geometry() == geometry
  expect decoder.finish() fails :truncated

  output.clear()
  encoder.finish(edit output)
  decoder.push(output)
  expect decoder.next() == view
  expect decoder.finish() == geometry
}

test "a scan that's cut short or has a damaged byte is refused" {
  packed = encode(Geometry { detectors: 5, views_per_turn: 6 }, noise(50))
  for at in 0..packed.size {
    expect decode(packed[..at]) fails Damaged.truncated

    var damaged = copy packed
    damaged[at] ^= 0x10
    expect decode(damaged) fails Damaged(_)
  }
}

test "damage loses its own block and those after it, and none before" {
  // Each block has two views.
  geometry = Geometry { detectors: 22_000, views_per_turn: 4 }
  views = List.filled_by(6, number => noise(22_000, number))
  var encoder = Encoder.new(geometry), packed = List<u8>(), ends = List<Size>()
  for number, view in views {
    encoder.add(view, edit packed)
    if number % 2 == 1 { ends.push(packed.size) }
  }

  encoder.finish(edit packed)
  block = each(0..4)
  start = if block == 0 { 15 } else { ends[block - 1] }
  packed[start + 9] ^= 1

  var decoder = Decoder.new()
  decoder.push(packed)
  for view in views[..2 * block] { expect decoder.next() == view }
  expect decoder.next() fails :corrupt(start)
  expect decoder.finish() fails :corrupt(start)
}

fn sealed(geometry: Geometry, views: u32, payload: [u8]) -> List<u8> {
  var blocks = BlockWriter.new(Header { layout: Layout { geometry } }), output = List<u8>()
  blocks.add(views, payload, edit output)
  blocks.finish(edit output)
  output
}

// Ordinary damage stops at the checksum, so this forges one to reach the code behind it.
test "a forged block can't crash the decoder" (seed: Int, changes: List<(u16, u8)>) {
  geometry = Geometry { detectors: 7, views_per_turn: 6 }
  packed = encode(geometry, noise(70, seed))
  var payload = copy packed[23..packed.size - 16]
  expect sealed(geometry, 10, payload) == packed

  for (at, byte) in changes { payload[at % payload.size] = byte }
  scan = decode(sealed(geometry, 10, payload)) catch Damaged(damage) {
    expect damage == :corrupt(15)
    return
  }

  expect scan.counts.size == 70
}

// These are wide and long enough to have several regions, and to mirror about a forged center.
test "a forged block of a wider scan gives all of its views or none" (
  detectors: FewDetectors,
  views_per_turn: FewViews,
  changes: List<(u16, u8)>,
) {
  geometry = Geometry { detectors, views_per_turn }
  packed = encode(geometry, noise(20 * detectors))
  var payload = copy packed[23..packed.size - 16]
  for (at, byte) in changes { payload[at % payload.size] = byte }

  var decoder = Decoder.new(), views = 0
  decoder.push(sealed(geometry, 20, payload))
  {
    while decoder.next() is not none { views += 1 }
  } catch damage {
    expect damage == :corrupt(15) and views == 0
    return
  }

  expect views == 20
}

test "a block with too few or too many views for its payload gives none of them, ever" {
  geometry = Geometry { detectors: 7, views_per_turn: 6 }
  packed = encode(geometry, noise(70))
  var decoder = Decoder.new()
  decoder.push(sealed(geometry, each(9, 11), packed[23..packed.size - 16]))
  expect decoder.next() fails :corrupt(15)
  expect decoder.next() fails :corrupt(15)
  expect decoder.finish() fails :corrupt(15)
}

test "decode keeps to the caller's limit" {
  packed = encode(Geometry { detectors: 5, views_per_turn: 6 }, noise(50))
  expect decode(packed, max_bytes: 100).counts.size == 50
  expect decode(packed, max_bytes: 99) fails TooLarge { max_bytes: 99 }
}

test "failures say what's wrong in words" {
  expect "{WrongWidth { counts: 3, detectors: 2 }}"
    == "a view has 3 counts, but there are 2 detectors"
  expect "{TooLarge { max_bytes: 99 }}" == "the scan's counts take more than max_bytes, which is 99"
  expect "{Damaged.corrupt(15)}" == "the part of the scan that starts at byte 15 is corrupt"
}

// The largest errors come just when the coder has learned to expect none.
test "counts that defeat the prediction come back" {
  geometry = Geometry { detectors: each(1, 1000), views_per_turn: 8 }
  counts = List.filled_by(70 * geometry.detectors, i => {
    if i / geometry.detectors % 23 == 22 { u16(32_768) } else { 0 }
  })

  expect decode(encode(geometry, counts)).counts == counts
}
