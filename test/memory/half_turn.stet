// Checks that each job fills up with no more than about half a turn.

import rayscan { Encoder, Geometry, Rescue, ScanFile }
import ../../demo/phantom { Scanner }
import ../fetching { part_of }
import ./gauge { Gauge, memory_in_use }

// The turn is large enough to dwarf everything else, and just past a size where a list doubles.
const large = Geometry { detectors: 2048, views_per_turn: 16_400 }

// Each section is long enough to fill the store of past views.
const section_length = 9000
const views = 3 * section_length

fn is_half_a_turn(job: Str, bytes: Int) -> Bool {
  turns = F64(bytes) / F64(2 * large.detectors * large.views_per_turn)
  Console.print("{job} kept {turns.to_fixed(2)} of a turn")
  turns < 0.6
}

pub fn holds_for_a_stream() -> Bool {
  view = Scanner { geometry: large, center: 1030.0 }.view(0)
  start = memory_in_use()

  var gauge = Gauge { interval: 100 }
  gauge.watch_stream(large, [view], large.views_per_turn)
  is_half_a_turn("each of an encoder and a decoder", (gauge.peak - start) / 2)
}

// The view never changes, so the packed file is small.
pub fn holds_with_sections() -> Bool {
  view = List.filled(large.detectors, u16(50_000))
  start = memory_in_use()

  var file = List<u8>()
  [
    is_half_a_turn("packing", peak_of_packing(view, edit file) - start),
    is_half_a_turn("a range", peak_of_range(file) - start),
    is_half_a_turn("a rescue", peak_of_rescue(file) - start),
  ].all(passed => passed)
}

fn peak_of_packing(view: [u16], edit file: List<u8>) -> Int {
  var encoder = Encoder.new(large, section_length: section_length), gauge = Gauge { interval: 100 }
  for number in 0..views {
    encoder.add(view, edit file)
    gauge.note_view(number)
  }

  encoder.finish(edit file)
  gauge.peak
}

fn peak_of_range(file: [u8]) -> Int {
  scan = ScanFile.open(file.size, (at, size) => part_of(file, at, size))
  var range = scan.range(100, views - 100, (at, size) => part_of(file, at, size))
  var gauge = Gauge { interval: 100 }
  while range.next((at, size) => part_of(file, at, size)) is not none {
    gauge.note_view(range.views_left)
  }

  gauge.peak
}

fn peak_of_rescue(file: [u8]) -> Int {
  var rescue = Rescue.new(), gauge = Gauge { interval: 100 }
  for piece in file.chunks(4096) {
    rescue.push(piece)
    while rescue.next() is :view(number, _) { gauge.note_view(number) }
  }

  if rescue.next_number != views { panic("the rescue stopped early") }
  gauge.peak
}
