// A rescue says where it first passed over an intact section, and another can start from there.

import rayscan { Geometry }
import ./rescue { Report, rescue_in_pieces }
import ./scans { pack, small, small_views, zeros }

const settings: [u8] = "120 kV".bytes

// Checks that the pieces don't matter.
fn rescued(file: [u8]) -> Report {
  report = rescue_in_pieces(file, 1 << 30)
  expect rescue_in_pieces(file, 1) == report
  report
}

fn outcome(file: [u8]) -> (Text, Size?) {
  report = rescued(file)
  (report.story, report.passed_over)
}

fn numbered(views: [List<u16>], from: Size, to: Size) -> List<(Int, List<u16>)> {
  List.filled_by(to - from, i => (from + i, views[from + i]))
}

fn sections_of_s() -> (List<u8>, List<u8>, List<u8>) {
  sections = pack(small, small_views(0, 25), 10, settings)
  (sections[0], sections[1], sections[2])
}

test "nothing is passed over in an intact scan, or one that has lost a section" {
  (first, second, third) = sections_of_s()
  expect outcome(first + second + third) == ("0-24 end 25", none)
  expect outcome(first + zeros(second) + third) == ("0-9 lost 10-19 20-24 end 25", none)
}

test "a section that's repeated is passed over" {
  (first, second, third) = sections_of_s()
  expect outcome(first + second + second + third) == ("0-24 end 25", first.size + second.size)
}

test "sections that come after a later one are passed over, and a second rescue gives them" {
  (first, second, third) = sections_of_s()
  file = third + first + second
  expect outcome(file) == ("lost 0-19 20-24 end 25", third.size)
  expect rescued(file[third.size..]) == Report {
    geometry: small,
    views: numbered(small_views(0, 25), 0, 20),
    story: "0-19 no end",
    memo: settings,
  }
}

// A section's first view is stored with 12 bits of each count as they are, after one other bit. So
// these counts put the bytes in the file.
fn view_that_spells(bytes: [u8]) -> List<u16> {
  List.filled_by(128, place => {
    var number = 0
    for bit in 0..12 {
      at = Size.of(12 * place + bit - 7) else continue
      number += Int(((bytes.get(at / 8) else 0) >> (at % 8)) & 1) << bit
    }

    u16(if number % 2 == 0 { number / 2 } else { 65_536 - (number + 1) / 2 })
  })
}

test "if damage bares a scan that the counts spell, the real sections are said to be passed over" {
  spelling = view_that_spells(pack(small, [[1, 2, 3]], none, "inner")[0])
  expect spelling[..6] == [1152, 1285, 1238, 1037, 65_535, 32]
  geometry = Geometry { detectors: 128, views_per_turn: 8 }
  views = [spelling] + List.filled(24, List.filled(128, u16(900)))
  sections = pack(geometry, views, 10, settings)
  var file = sections.join([])
  expect rescued(file)
    == Report { geometry, views: numbered(views, 0, 25), story: "0-24 end 25", memo: settings }

  file[6] ^= 1
  expect rescued(file).passed_over == sections[0].size
  expect rescued(file[sections[0].size..])
    == Report { geometry, views: numbered(views, 10, 25), story: "lost 0-9 10-24 end 25" }
}
