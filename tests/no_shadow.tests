// Views that are nothing but noise neither give a center nor change one, even where most rays
// saturate or catch no photon.

import math { tau }
import random
import rayscan { Geometry }
import ../demo/phantom { Scanner }
import ./helpers { centers }

const usual = Geometry { detectors: 512, views_per_turn: 720 }

// An empty beam, whose detectors count `gain` for each photon, up to `ceiling`.
data Beam { photons: F64, gain: F64, ceiling: Int = 65_535 }

fn Beam.counts(self, size: Size, edit rng: random.Rng) -> List<u16> {
  List.filled_by(size, _ => u16((@gain * poisson(@photons, edit rng)).to_int_clamped(0, @ceiling)))
}

fn poisson(mean: F64, edit rng: random.Rng) -> F64 {
  if mean > 30.0 { return (mean + mean.sqrt() * rng.normal()).round() }
  var events = 0.0, product = rng.float()
  while product > (-mean).exp() {
    events += 1.0
    product *= rng.float()
  }

  events
}

test "overexposed air has no center" {
  brightness = each(66_000.0, 66_200.0, 66_400.0)
  air = Scanner { geometry: usual, center: 259.3, brightness, scale: 0.0 }
  expect centers(usual, air.scan(720)).find_where(center => center is not none) is none
}

test "overexposed air leaves an object's center as it was" {
  object = Scanner {
    geometry: usual,
    center: 259.3,
    brightness: each(66_000.0, 66_200.0, 66_400.0),
  }

  found = centers(usual, object.scan(720) + Scanner { ..object, scale: 0.0 }.scan(1440))
  for center in found[361..] { expect (try center - 259.3).abs() < 0.2 }
}

test "views that are nearly dark have no center" {
  var rng = random.new(each(0..5))
  counts = Beam { photons: 0.1, gain: 20.0 }.counts(512 * 720, edit rng)
  expect centers(usual, counts).find_where(center => center is not none) is none
}

// It's anything from dark to saturated, and is most often near one of those.
fn any_beam(edit rng: random.Rng) -> Beam {
  gain = 20.0.pow(rng.float())
  ceiling = if rng.chance(0.5) { 65_535 } else { rng.between(4095, 65_535) }
  full = F64(ceiling) / gain
  photons = match rng.below(3) {
    0 => 0.01 * 300.0.pow(rng.float())
    1 => full + (5.0 * rng.float() - 1.0) * full.sqrt()
    else => full.pow(rng.float())
  }

  Beam { photons, gain, ceiling }
}

// The draws are the same in every run, since any noise passes for a shadow once in a long while.
test "no empty beam gives a center, changes one, or misleads the search for an object's" {
  seed = each(0..200)
  var rng = random.new(seed)
  beam = any_beam(edit rng)
  geometry = Geometry { detectors: rng.between(256, 1024), views_per_turn: 2 * rng.between(4, 20) }
  object = Scanner { geometry, center: F64(geometry.detectors) * (0.3 + 0.4 * rng.float()) }

  // Searches come at most 64 views apart.
  views = geometry.views_per_turn + 64
  size = views * geometry.detectors
  counts = beam.counts(size, edit rng) + object.scan(views) + beam.counts(2 * size, edit rng)
  found = centers(geometry, counts)

  for center in found[..views] { expect center is none }
  settled = found[2 * views - 1] else panic("the object gave no center")
  for center in found[views..] {
    if center is some(place) { expect (place - object.center).abs() < 0.2 }
  }

  for center in found[2 * views..] { expect center == settled }
}

// Returns a turn of one rod that's 60 detectors from the axis. A ray through its middle is dimmed
// by e to the power of `depth`.
fn rod_scan(air: Scanner, width: F64, depth: F64) -> List<u16> {
  var counts = List<u16>()
  for number in 0..air.geometry.views_per_turn {
    middle = air.center + 60.0 * (tau * F64(number) / F64(air.geometry.views_per_turn)).cos()
    for x, count in air.view(number) {
      chord = max(1.0 - (2.0 * (F64(x) - middle) / width).powi(2), 0.0).sqrt()
      counts.push(u16((F64(count) * (-depth * chord).exp()).to_int_clamped(0, 65_535)))
    }
  }

  counts
}

// Each of these rows is mostly flat, as one with specks of noise is. An opaque edge only shows
// where it is to the nearest detector.
test "a wire, a faint rod and an opaque object still give their center" {
  geometry = Geometry { detectors: 512, views_per_turn: 40 }
  (brightness, has_noise) = (each(50_000.0, 66_200.0), each(false, true))
  (width, depth, tolerance) = each((1.5, 0.5, 4.0), (20.0, 0.05, 0.5), (380.0, 50.0, 0.5))
  air = Scanner { geometry, center: 259.3, brightness, has_noise, scale: 0.0 }
  found = try centers(geometry, rod_scan(air, width, depth)).last()
  expect (try found - 259.3).abs() < tolerance
}
