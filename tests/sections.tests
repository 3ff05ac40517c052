// Packing in sections, and unpacking that in the ordinary way.

import rayscan { Damaged, Decoder, Encoder, Geometry, Scan, decode, encode }
import ../demo/phantom { Scanner }
import ./helpers {
  noise, pack, s_in_version_1, scan_s, sections_of_s, small, small_views, wide, zeros,
}

// Returns the views that come out, and then any failure.
fn unpack(file: [u8], piece_size: Int = 1 << 16) -> (List<List<u16>>, Damaged?) {
  var decoder = Decoder.new(), views = List<List<u16>>()
  {
    for piece in file.chunks(piece_size) {
      decoder.push(piece)
      while decoder.next() is some(view) { views.push(view) }
    }

    decoder.finish()
  } catch damage {
    return (views, damage)
  }

  (views, none)
}

test "a scan in sections unpacks to its views, from pieces of any size" {
  (first, second, third) = sections_of_s(memo: [])
  expect unpack(first + second + third, each(1, 7, 1000)) == (small_views(0, 25), none)
}

test "a scan of any length comes back in sections of any length, packed whole or by the view" {
  (views, length) = (small_views(0, each(0..14)), each(1, 2, 6, 13, 4_294_967_295))
  counts = views.flat_map(view => view)
  packed = encode(small, counts, section_length: length)
  expect packed == pack(small, views, length).join([])
  expect decode(packed) == Scan { geometry: small, counts }
}

test "without a section length, the bytes are those saved in version 1" {
  expect encode(small, small_views(0, 25).flat_map(view => view)) == s_in_version_1()
}

test "a section is all in the output once its last view is added, even if it has several blocks" {
  (views, length) = (noise(wide, 8), each(1, 3, 4))
  sections = pack(wide, views, length)
  expect unpack(sections[..2].join([])) == (copy views[..2 * length], :truncated)
}

test "a view that's refused between two sections changes nothing" {
  var encoder = Encoder.new(small, section_length: 1), output = List<u8>()
  encoder.add([0, 100, 200], edit output)
  size = output.size
  expect encoder.add([7], edit output) fails _
  expect output.size == size
  encoder.finish(edit output)
  expect output == encode(small, [0, 100, 200], section_length: 1)
}

test "a section that's lost, zeroed, moved or from another scan stops the views before it" {
  (first, second, third) = sections_of_s(memo: [])
  other = pack(small, noise(small, 10) + small_views(10, 25), 10)
  rest = each(third, zeros(second) + third, third + second, other[1] + third, other[1] + other[2])
  expect unpack(first + rest) == (small_views(0, 10), :corrupt(first.size))
}

test "a section that's repeated is refused" {
  (first, second, third) = sections_of_s(memo: [])
  expect unpack(first + second + second + third)
    == (small_views(0, 20), :corrupt(first.size + second.size))
}

// The scans are as alike as can be: one count differs, and the sections have the same sizes.
test "any one section from another scan is refused, as is that scan's end" {
  views = small_views(0, 30)
  var changed = copy views
  changed[0][0] = 1
  var sections = pack(small, views, 10)
  other = pack(small, changed, 10)
  expect sections.map(section => section.size) == other.map(section => section.size)

  number = each(0..4)
  sections[number] = other[number]
  expect decode(sections.join([])) fails Damaged(:corrupt(_))
}

test "a scan in sections that's cut short, or has a byte changed or removed, is refused" {
  packed = scan_s(memo: [])
  for at in 0..packed.size {
    expect decode(packed[..at]) fails Damaged.truncated
    expect decode(concat([packed[..at], [packed[at] ^ 0x10], packed[at + 1..]])) fails Damaged(_)
    expect decode(concat([packed[..at], packed[at + 1..]])) fails Damaged(_)
  }
}

test "a scan that was never finished is cut short" {
  var encoder = Encoder.new(small, section_length: 10), output = List<u8>()
  for view in small_views(0, 23) { encoder.add(view, edit output) }
  expect unpack(output) == (small_views(0, 20), :truncated)
}

test "sections of a turn cost under 2%, start without the opposite view and keep the center" {
  set_time_limit(120s)
  geometry = Geometry { detectors: 512, views_per_turn: 720 }
  counts = Scanner { geometry, center: 259.3 }.scan(4 * 720)
  var encoder = Encoder.new(geometry, section_length: 720), packed = List<u8>(), used = List<Bool>()
  for view in counts.chunks(512) {
    encoder.add(view, edit packed)
    used.push(encoder.opposite_use().has(true))
    if used.size > 720 { expect (try encoder.center() - 259.3).abs() < 1.0 }
  }

  encoder.finish(edit packed)
  expect 100 * packed.size <= 102 * encode(geometry, counts).size
  expect not used[720..=1080].has(true) and used[1081..=1439].has(true)

  // What's reported after a section's last view is still about that view.
  expect used[719]
}

test "a section needs two views past half a turn for a center, and three for the opposite view" {
  (length, first_centered, first_opposite) =
    each<(Int, Int?, Int?)>((361, none, none), (362, 361, none), (363, 361, 362))
  scanner = Scanner { geometry: Geometry { detectors: 512, views_per_turn: 720 }, center: 259.3 }
  var encoder = Encoder.new(scanner.geometry, section_length: length), packed = List<u8>()
  var used = List<Bool>()
  for number in 0..2 * 720 {
    encoder.add(scanner.view(number), edit packed)
    used.push(encoder.opposite_use().has(true))
    if first_centered is some(first) and number >= first {
      expect encoder.center() is some(center) and (center - 259.3).abs() < 0.2
    } else {
      expect encoder.center() is none
    }
  }

  expect used.find(true) == first_opposite
}
