// A rescue says where it first passed over an intact section, and another can start from there.

import crc
import rayscan { Encoder, Geometry }
import ./helpers {
  Report, noise, pack, rescued, rescued_exactly, scan_s, sections_of_s, settings, small,
  small_views, wide, zeros,
}

fn outcome(file: [u8]) -> (Text, Size?) {
  report = rescued(file)
  (report.story, report.passed_over)
}

fn numbered(views: [List<u16>], from: Size, to: Size) -> List<(Int, List<u16>)> {
  List.filled_by(to - from, i => (from + i, views[from + i]))
}

test "nothing is passed over in an intact scan, or one that has lost a section" {
  (first, second, third) = sections_of_s()
  expect outcome(first + second + third) == ("0-24 end 25", none)
  expect outcome(first + zeros(second) + third) == ("0-9 lost 10-19 20-24 end 25", none)
}

test "a section that's repeated is passed over" {
  (first, second, third) = sections_of_s()
  expect outcome(first + second + second + third) == ("0-24 end 25", first.size + second.size)
}

test "sections that come after a later one are passed over, and a second rescue gives them" {
  (first, second, third) = sections_of_s()
  file = third + first + second
  expect outcome(file) == ("lost 0-19 20-24 end 25", third.size)
  expect rescued(file[third.size..]) == Report {
    geometry: small,
    views: numbered(small_views(0, 25), 0, 20),
    story: "0-19 no end",
    memo: settings,
  }
}

test "sections in reverse order take a rescue each" {
  (first, second, third) = sections_of_s()
  expect (first.size, second.size, third.size) == (104, 133, 191)
  (file, views) = (third + second + first, small_views(0, 25))
  expect rescued(file) == Report {
    geometry: small,
    views: numbered(views, 20, 25),
    story: "lost 0-19 20-24 end 25",
    passed_over: 191,
  }

  expect rescued(file[191..]) == Report {
    geometry: small,
    views: numbered(views, 10, 20),
    story: "lost 0-9 10-19 no end",
    passed_over: 133,
  }

  expect rescued(file[324..]) == Report {
    geometry: small,
    views: numbered(views, 0, 10),
    story: "0-9 no end",
    memo: settings,
  }
}

test "a longer scan that follows is passed over, up to its first section that's all new" {
  (views, story) = each((28, "0-24 end 25"), (40, "0-24 lost 25-29 30-39 end 40"))
  report = rescued_exactly(scan_s() + scan_s(views: views), small_views(0, views))
  expect (report.story, report.passed_over) == (story, 428)
}

test "a whole file after its own first block is passed over, unless that block is cut short" {
  views = List.filled_by(6, number => List.filled(wide.detectors, u16(1000 + number)))
  var encoder = Encoder.new(wide, section_length: 6), start = List<u8>()
  for view in views[..2] { encoder.add(view, edit start) }

  (size, passed_over) = each<(Size, Size?)>((start.size, start.size), (start.size - 1, none))
  report = rescued_exactly(start[..size] + pack(wide, views, 6).join([]), views)
  expect (report.story, report.passed_over) == ("0-5 end 6", passed_over)
}

// A section's first view is stored with 12 bits of each count as they are, after one other bit. So
// these counts put the bytes in the file.
fn view_that_spells(bytes: [u8]) -> List<u16> {
  List.filled_by(128, place => {
    var number = 0
    for bit in 0..12 {
      at = Size.of(12 * place + bit - 7) else continue
      number += Int(((bytes.get(at / 8) else 0) >> (at % 8)) & 1) << bit
    }

    u16(if number % 2 == 0 { number / 2 } else { 65_536 - (number + 1) / 2 })
  })
}

test "if damage bares a scan that the counts spell, the real sections are said to be passed over" {
  spelling = view_that_spells(pack(small, [[1, 2, 3]], none, "inner")[0])
  expect spelling[..6] == [1152, 1285, 1238, 1037, 65_535, 32]
  geometry = Geometry { detectors: 128, views_per_turn: 8 }
  views = [spelling] + List.filled(24, List.filled(128, u16(900)))
  sections = pack(geometry, views, 10, settings)
  var file = sections.join([])
  expect rescued(file)
    == Report { geometry, views: numbered(views, 0, 25), story: "0-24 end 25", memo: settings }

  file[6] ^= 1
  expect rescued(file).passed_over == sections[0].size
  expect rescued(file[sections[0].size..])
    == Report { geometry, views: numbered(views, 10, 25), story: "lost 0-9 10-24 end 25" }
}

data Section { bytes: List<u8>, views: List<(Int, List<u16>)> }

// The sections and ends of four scans. The first two differ only in their counts.
fn stock() -> List<Section> {
  other = Geometry { detectors: 2, views_per_turn: 8 }
  var sections = List<Section>()
  for seed, (geometry, length) in [(small, 2), (small, 2), (small, 3), (other, 2)] {
    views = noise(geometry, 6, seed)
    for number, bytes in pack(geometry, views, length, if seed == 0 { settings } else { [] }) {
      from = min(number * length, 6)
      sections.push(Section { bytes, views: numbered(views, from, min(from + length, 6)) })
    }
  }

  sections
}

type Choice = Int where 0 <= it < 15

// The last three have the right checksums, as counts could spell them, but no encoder wrote them.
// Each takes in some or all of a real section.
type Part =
  | intact(Choice)
  | flipped(Choice, u8)
  | cut_short(Choice, u8)
  | in_false_block(Choice)
  | in_false_memo(Choice)
  | after_false_label(Choice)

type Parts = List<Part> where it.size <= 8

fn Part.bytes(self, sections: [Section]) -> List<u8> {
  match self {
    :intact(choice) => sections[choice].bytes
    :flipped(choice, at) => {
      var bytes = copy sections[choice].bytes
      bytes[at % bytes.size] ^= 1
      bytes
    }
    :cut_short(choice, size) => copy sections[choice].bytes.first_items(size)
    :in_false_block(choice) => false_block_around(sections[choice].bytes)
    :in_false_memo(choice) => false_header_around(sections[choice].bytes)
    :after_false_label(choice) => false_label_start() + sections[choice].bytes
  }
}

fn sealed(bytes: [u8], checksum_before: u32 = 0) -> List<u8> {
  concat([bytes, crc.crc32(checksum_before, bytes).le_bytes()])
}

// Its first lane is longer than its payload, so it can't be decoded.
fn false_block_around(bytes: [u8]) -> List<u8> {
  header = concat(["RAYS", [1, 200, 0, 8, 0, 0, 0]])
  block = concat([u32(1).le_bytes(), u32(4 + bytes.size).le_bytes(), [0xff; 4], bytes])
  sealed(header) + sealed(block, crc.crc32(0, header))
}

fn false_header_around(bytes: [u8]) -> List<u8> {
  sealed(concat(["RAYS", [3, 200, 0, 8, 0, 0, 0], u32(bytes.size).le_bytes(), bytes]))
}

// The first eight bytes of any real label would finish this one, and give it the right checksum.
fn false_label_start() -> List<u8> {
  fields: List<u8> = [0, 0, 0, 0, 46, 0, 0, 0, 3, 0, 8, 0, 0, 0, 10, 0, 0, 0]
  concat([fields, [0; 24], u64(0x4de7_3f39).le_bytes()])
}

expect crc.crc32(0, false_label_start() + [0, 0, 0, 0]) == 46

test "a section isn't hidden by a false block, header or label that reaches over it" {
  (_, second, third) = sections_of_s()
  hidden =
    each(false_block_around(second), false_header_around(second), false_label_start() + second)
  expect outcome(hidden + third) == ("lost 0-9 10-24 end 25", none)
}

test "a skipped block that can't be decoded isn't said to be passed over" {
  (first, second, third) = sections_of_s()
  expect outcome(first + false_block_around([]) + second + third) == ("0-24 end 25", none)
}

// Finds the intact sections by their bytes alone.
fn sections_in(file: [u8], sections: [Section]) -> List<(Int, Section)> {
  var found = List<(Int, Section)>()
  for at in 0..file.size {
    for section in sections {
      if section.views.size > 0 and file[at..].starts_with(section.bytes) {
        found.push((at, section))
      }
    }
  }

  found
}

test "each intact section is given, up to the one that's said to be passed over" (parts: Parts) {
  sections = stock()
  var file = parts.flat_map(part => part.bytes(sections))
  loop {
    (report, intact) = (rescued(file), sections_in(file, sections))
    stop = report.passed_over else file.size
    due = intact.filter(((at, _)) => at < stop).flat_map(((_, section)) => section.views)
    if report.passed_over is none {
      expect report.views == due
      return
    }

    // The one that's named really wasn't given, and a rescue from there starts with it.
    (_, skipped) = intact.first_where(((at, _)) => at == stop) else panic("no section starts there")
    expect report.views.starts_with(due)
    expect rescued(file[..stop + skipped.bytes.size]).views == due
    file.remove_range(0, stop)
    expect rescued(file).views.starts_with(skipped.views)
  }
}
