// Runs full-size scans through the built package: a usual one, and the widest that the format has.

import rayscan { Geometry }
import ../bench/main as bench
import ../demo/phantom { Scanner }

fn passes(geometry: Geometry, views: Size) -> Bool {
  outcome = bench.run(Scanner { geometry, center: 0.51 * F64(geometry.detectors) }, views)
  bits = 8.0 * F64(outcome.packed_bytes) / F64(views * geometry.detectors)
  Console.print("{geometry}: {outcome.exact_views} of {views} views exact, {bits.to_fixed(2)} bits")
  outcome.exact_views == views
}

fn main() -> u8 {
  usual = passes(Geometry { detectors: 2048, views_per_turn: 1800 }, 2000)
  widest = passes(Geometry { detectors: 65_535, views_per_turn: 61 }, 70)
  if usual and widest { 0 } else { 1 }
}
