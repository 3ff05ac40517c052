// Views that are nothing but noise neither give a center nor change one, even where most rays
// saturate or catch no photon.

import random
import rayscan { Encoder, Geometry }
import ../demo/phantom { Scanner }

const usual = Geometry { detectors: 512, views_per_turn: 720 }

// Returns the center after each view.
fn centers(geometry: Geometry, counts: [u16]) -> List<F64?> {
  var encoder = Encoder.new(geometry), output = List<u8>(), found = List<F64?>()
  for view in counts.chunks(geometry.detectors) {
    encoder.add(view, edit output)
    found.push(encoder.center())
  }

  found
}

// An empty beam, whose detectors count `gain` for each photon, up to `ceiling`.
data Beam { photons: F64, gain: F64, ceiling: Int = 65_535 }

fn Beam.counts(self, size: Size, edit rng: random.Rng) -> List<u16> {
  List.filled_by(size, _ => u16((@gain * poisson(@photons, edit rng)).to_int_clamped(0, @ceiling)))
}

fn poisson(mean: F64, edit rng: random.Rng) -> F64 {
  if mean > 30.0 { return (mean + mean.sqrt() * rng.normal()).round() }
  var events = 0.0, product = rng.float()
  while product > (-mean).exp() {
    events += 1.0
    product *= rng.float()
  }

  events
}

test "overexposed air has no center" {
  brightness = each(66_000.0, 66_200.0, 66_400.0)
  air = Scanner { geometry: usual, center: 259.3, brightness, scale: 0.0 }
  expect centers(usual, air.scan(720)).find_where(center => center is not none) is none
}

test "overexposed air leaves an object's center as it was" {
  object = Scanner {
    geometry: usual,
    center: 259.3,
    brightness: each(66_000.0, 66_200.0, 66_400.0),
  }

  found = centers(usual, object.scan(720) + Scanner { ..object, scale: 0.0 }.scan(1440))
  for center in found[361..] { expect (try center - 259.3).abs() < 0.2 }
}

test "views that are nearly dark have no center" {
  var rng = random.new(each(0..5))
  counts = Beam { photons: 0.1, gain: 20.0 }.counts(512 * 720, edit rng)
  expect centers(usual, counts).find_where(center => center is not none) is none
}
