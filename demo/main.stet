// Packs a simulated scan a view at a time, as a scanner would, and then unpacks it.

import rayscan { Decoder, Encoder, Geometry }
import ./phantom { Scanner }

const geometry = Geometry { detectors: 512, views_per_turn: 360 }
const scanner = Scanner { geometry, center: 259.3 }

fn pack() -> List<u8> {
  var encoder = Encoder.new(geometry), packed = List<u8>()
  for number in 0..geometry.views_per_turn { encoder.add(scanner.view(number), edit packed) }
  if encoder.center() is some(center) {
    Console.print("the center is at about {center.to_fixed(1)}, and was set to {scanner.center}")
  }

  encoder.finish(edit packed)
  packed
}

// Returns how many views came back exactly.
fn unpack(packed: [u8]) -> Int {
  var decoder = Decoder.new(), number = 0, exact = 0

  // The pieces could as well come from a file or a socket.
  for piece in packed.chunks(4096) {
    decoder.push(piece)
    while decoder.next() is some(view) {
      if view == scanner.view(number) { exact += 1 }
      number += 1
    }
  }

  decoder.finish()
  exact
}

fn main() {
  packed = pack()
  counts = geometry.detectors * geometry.views_per_turn
  Console.print("packed {(2 * counts).with_commas()} bytes into {packed.size.with_commas()}")
  Console.print("{unpack(packed)} of {geometry.views_per_turn} views came back exactly")
}
