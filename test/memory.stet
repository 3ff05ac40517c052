// Streams long scans through an encoder and a decoder, and fails if the process grows once they
// have filled up. The claims limit each list that the package has today, and this would show a new
// one.

import rayscan { Decoder, Encoder, Geometry }
import unix { Machine, Process }
import ../demo/phantom { Scanner }

// Each scan takes over 4 MB even when it's packed, so keeping any form of it is far beyond this.
const allowed_growth = 1_000_000

fn memory_in_use() -> Int {
  :ok(process) = Machine.process(Process.pid()) else panic("this process is running")
  process.memory else panic("the system reports memory")
}

// Returns how far memory rose after the first tenth of the scan.
fn growth(geometry: Geometry, views: Size) -> Int {
  scanner = Scanner { geometry, center: 0.51 * F64(geometry.detectors) }
  turn = List.filled_by(geometry.views_per_turn, number => scanner.view(number))

  var encoder = Encoder.new(geometry), decoder = Decoder.new(), packed = List<u8>()
  var settled = 0, peak = 0
  for number in 0..views {
    encoder.add(turn[number % turn.size], edit packed)
    decoder.push(packed)
    packed.clear()
    while decoder.next() is not none {}

    if number % (views / 100) == 0 { peak = max(peak, memory_in_use()) }
    if number == views / 10 { settled = peak }
  }

  peak - settled
}

fn stays_level(geometry: Geometry, views: Size) -> Bool {
  bytes = growth(geometry, views)
  Console.print("{geometry}: grew by {bytes.with_commas()} bytes in {views.with_commas()} views")
  bytes < allowed_growth
}

fn main() -> u8 {
  // The narrow scan would show even a few bytes that were kept for each view.
  narrow = stays_level(Geometry { detectors: 8, views_per_turn: 360 }, 500_000)
  wide = stays_level(Geometry { detectors: 1024, views_per_turn: 360 }, 7200)
  if narrow and wide { 0 } else { 1 }
}
