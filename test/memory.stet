// Streams long scans through an encoder and a decoder, and fails if they fill up with more than
// about half a turn each, or if the process grows after that. The claims limit each list that the
// package has today, and this would show a new one.

import rayscan { Decoder, Encoder, Geometry }
import unix { Machine, Process }
import ../demo/phantom { Scanner }

// Each scan takes over 4 MB even when it's packed, so keeping any form of it is far beyond this.
pub const allowed_growth = 1_000_000

pub fn memory_in_use() -> Int {
  :ok(process) = Machine.process(Process.pid()) else panic("this process is running")
  process.memory else panic("the system reports memory")
}

// Returns how far memory rose after the first tenth of the scan.
fn growth(geometry: Geometry, views: Size) -> Int {
  scanner = Scanner { geometry, center: 0.51 * F64(geometry.detectors) }
  turn = List.filled_by(geometry.views_per_turn, number => scanner.view(number))

  var encoder = Encoder.new(geometry), decoder = Decoder.new(), packed = List<u8>()
  var settled = 0, peak = 0
  for number in 0..views {
    encoder.add(turn[number % turn.size], edit packed)
    decoder.push(packed)
    packed.clear()
    while decoder.next() is not none {}

    if number % (views / 100) == 0 { peak = max(peak, memory_in_use()) }
    if number == views / 10 { settled = peak }
  }

  peak - settled
}

fn stays_level(geometry: Geometry, views: Size) -> Bool {
  bytes = growth(geometry, views)
  Console.print("{geometry}: grew by {bytes.with_commas()} bytes in {views.with_commas()} views")
  bytes < allowed_growth
}

// The turn is large enough to dwarf everything else, and just past a size where a list doubles.
fn keeps_half_a_turn() -> Bool {
  geometry = Geometry { detectors: 2048, views_per_turn: 16_400 }
  view = Scanner { geometry, center: 1030.0 }.view(0)
  start = memory_in_use()

  var encoder = Encoder.new(geometry), decoder = Decoder.new(), packed = List<u8>(), peak = 0
  for number in 0..geometry.views_per_turn {
    encoder.add(view, edit packed)
    decoder.push(packed)
    packed.clear()
    while decoder.next() is not none {}

    if number % 100 == 0 { peak = max(peak, memory_in_use()) }
  }

  bytes_in_turn = 2 * geometry.detectors * geometry.views_per_turn
  turns_each = F64(peak - start) / 2.0 / F64(bytes_in_turn)
  Console.print("{geometry}: each coder kept {turns_each.to_fixed(2)} of a turn")
  turns_each < 0.6
}

fn main() -> u8 {
  // This comes first, so that it can't reuse memory that the others have freed.
  half = keeps_half_a_turn()

  // The narrow scan would show even a few bytes that were kept for each view.
  narrow = stays_level(Geometry { detectors: 8, views_per_turn: 360 }, 500_000)
  wide = stays_level(Geometry { detectors: 1024, views_per_turn: 360 }, 7200)
  if half and narrow and wide { 0 } else { 1 }
}
