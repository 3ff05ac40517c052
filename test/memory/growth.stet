// Checks that memory stays level in a long scan. The claims limit each list that the package has
// today, and this would show a new one.

import rayscan { Encoder, Geometry, Rescue, ScanFile }
import ../../demo/phantom { Scanner }
import ../fetching { part_of }
import ./gauge { Gauge }

// Each scan takes over 4 MB even when it's packed, so keeping any form of it is far beyond this.
const allowed_growth = 1_000_000

fn stayed_level(job: Str, gauge: Gauge) -> Bool {
  growth = gauge.peak - gauge.settled
  Console.print("{job} grew by {growth.with_commas()} bytes")
  growth < allowed_growth
}

pub fn holds_for_a_stream() -> Bool {
  [
    // The narrow scan would show even a few bytes that were kept for each view.
    stream_stays_level(Geometry { detectors: 8, views_per_turn: 360 }, 500_000),
    stream_stays_level(Geometry { detectors: 1024, views_per_turn: 360 }, 7200),
  ].all(passed => passed)
}

fn stream_stays_level(geometry: Geometry, views: Size) -> Bool {
  scanner = Scanner { geometry, center: 0.51 * F64(geometry.detectors) }
  turn = List.filled_by(geometry.views_per_turn, number => scanner.view(number))

  var gauge = Gauge { interval: views / 100, settles_at: views / 10 }
  gauge.watch_stream(geometry, turn, views)
  stayed_level("a stream of {views.with_commas()} views of {geometry.detectors} detectors", gauge)
}

// With a section for each view, even four bytes kept for each would show.
const narrow = Scanner { geometry: Geometry { detectors: 8, views_per_turn: 360 }, center: 3.6 }
const sections = 300_000
const section_gauge = Gauge { interval: 3000, settles_at: 3000 }

pub fn holds_with_sections() -> Bool {
  [rescue_stays_level(), range_stays_level()].all(passed => passed)
}

fn rescue_stays_level() -> Bool {
  var encoder = Encoder.new(narrow.geometry, section_length: 1), rescue = Rescue.new()
  var packed = List<u8>(), gauge = section_gauge
  for number in 0..sections {
    view = narrow.view(number)
    encoder.add(view, edit packed)
    rescue.push(packed)
    packed.clear()
    if rescue.next() != :view(number, view) { panic("the rescue didn't give view {number}") }
    gauge.note_view(number)
  }

  stayed_level("packing and rescuing {sections.with_commas()} sections", gauge)
}

// It frees nothing large, since a range could then grow into that memory unseen.
fn file_of_sections() -> List<u8> {
  var encoder = Encoder.new(narrow.geometry, section_length: 1), file = List<u8>()
  file.reserve(150 * sections)
  for number in 0..sections { encoder.add(narrow.view(number), edit file) }
  encoder.finish(edit file)
  file
}

fn range_stays_level() -> Bool {
  file = file_of_sections()
  scan = ScanFile.open(file.size, (at, size) => part_of(file, at, size))
  var range = scan.range(0, sections, (at, size) => part_of(file, at, size)), gauge = section_gauge
  for number in 0..sections {
    view = range.next((at, size) => part_of(file, at, size))
    if view != narrow.view(number) { panic("the range didn't give view {number}") }
    gauge.note_view(number)
  }

  stayed_level("a range of {sections.with_commas()} sections", gauge)
}
