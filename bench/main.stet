// Times packing and unpacking. Each view goes from the simulator through the encoder and straight
// into the decoder, so the process's memory is that of the two coders.

import cli
import rayscan { Decoder, Detectors, Encoder, Geometry, ViewsPerTurn }
import ../demo/phantom { Scanner }

// Packs and unpacks a simulated scan, and prints its size and the speeds.
pub data Options {
  detectors: Detectors = 2048,
  views_per_turn: ViewsPerTurn = 1800,
  views: Views = 7200,  // how long the scan is
  clean: Bool,          // leave out the photon noise
}

type Views = Int where it >= 1

Options is cli.Cli

pub data Outcome {
  packed_bytes: Size = 0,
  exact_views: Size = 0,
  packing: Duration = 0s,
  unpacking: Duration = 0s,
}

pub fn run(scanner: Scanner, views: Size) -> Outcome {
  var encoder = Encoder.new(scanner.geometry), decoder = Decoder.new(), outcome = Outcome {}
  var packed = List<u8>(), expected = Deque<List<u16>>()
  for number in 0..views {
    view = scanner.view(number)
    start = Clock.monotonic()
    encoder.add(view, edit packed)
    outcome.packing += Clock.monotonic() - start
    expected.push_back(view)
    unpack(edit packed, edit decoder, edit expected, edit outcome)
  }

  encoder.finish(edit packed)
  unpack(edit packed, edit decoder, edit expected, edit outcome)
  decoder.finish()
  outcome
}

fn unpack(
  edit packed: List<u8>,
  edit decoder: Decoder,
  edit expected: Deque<List<u16>>,
  edit outcome: Outcome,
) {
  start = Clock.monotonic()
  decoder.push(packed)
  while decoder.next() is some(view) {
    if expected.pop_front() == view { outcome.exact_views += 1 }
  }

  outcome.unpacking += Clock.monotonic() - start
  outcome.packed_bytes += packed.size
  packed.clear()
}

fn main() -> u8 {
  options = cli.read<Options>("bench") catch e { return cli.report(e) }
  geometry = Geometry { detectors: options.detectors, views_per_turn: options.views_per_turn }
  scanner = Scanner {
    geometry,
    center: 0.5063 * F64(geometry.detectors),
    has_noise: not options.clean,
  }

  outcome = run(scanner, options.views)

  counts = F64(options.views) * F64(geometry.detectors)
  Console.print("{(8.0 * F64(outcome.packed_bytes) / counts).to_fixed(3)} bits for each count")
  Console.print("packed at {megabytes_a_second(counts, outcome.packing)} MB/s")
  Console.print("unpacked at {megabytes_a_second(counts, outcome.unpacking)} MB/s")
  Console.print("{outcome.exact_views} of {options.views} views came back exactly")
  if outcome.exact_views == options.views { 0 } else { 1 }
}

fn megabytes_a_second(counts: F64, time: Duration) -> Text {
  (2.0 * counts / 1e6 / time.float_seconds()).to_fixed(0)
}
