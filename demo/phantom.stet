// Simulates a parallel-beam scan of a plastic cylinder that has holes and denser rods in it. The
// tests and the benchmark use it too.

import math { tau }
import random
import rayscan { Geometry }

pub data Scanner {
  geometry: Geometry,

  // The detector that the axis of rotation is in front of.
  center: F64,

  // The mean count of a ray that misses the object.
  brightness: F64 = 50_000.0,
  has_noise: Bool = true,

  // The object spans four fifths of the row, times this. A smaller one also casts a fainter shadow.
  scale: F64 = 1.0,
}

// Lengths are in halves of the detector row. Where discs overlap, their densities add up.
data Disc { distance: F64, angle: F64, radius: F64, density: F64 }

const discs: List<Disc> = make_discs()

fn make_discs() -> List<Disc> {
  var rng = random.new(1)
  cylinder = Disc { distance: 0.05, angle: 0.4, radius: 0.8, density: 1.0 }
  inserts = List.filled_by(24, i => Disc {
    distance: 0.62 * rng.float().sqrt(),
    angle: tau * rng.float(),
    radius: 0.01 + 0.1 * rng.float() * rng.float(),
    density: if i % 2 == 0 { -1.0 } else { 0.8 },
  })

  inserts + [cylinder]
}

// Returns the counts of the view with this number.
pub fn Scanner.view(self, number: Size) -> List<u16> {
  var rng = random.stream(2, number)
  @depths(tau * F64(number) / F64(@geometry.views_per_turn)).map(depth => {
    mean = @brightness * (-depth).exp()
    count = if @has_noise { mean + mean.sqrt() * rng.normal() } else { mean }

    // A detector saturates.
    u16(count.round().to_int_clamped(0, 65_535))
  })
}

// Returns the first views, one after another.
pub fn Scanner.scan(self, views: Size) -> List<u16> {
  var counts = List<u16>()
  for number in 0..views { counts.extend(@view(number)) }
  counts
}

// Returns how much plastic each detector's ray passes through.
fn Scanner.depths(self, turned: F64) -> List<F64> {
  detectors = @geometry.detectors
  half_row = F64(detectors) / 2.0
  var depths = List.filled(detectors, 0.0)
  for disc in discs {
    middle = @center + half_row * @scale * disc.distance * (disc.angle + turned).cos()
    radius = half_row * @scale * disc.radius
    from = (middle - radius).to_int_clamped(0, detectors)
    to = (middle + radius + 1.0).to_int_clamped(0, detectors)
    for x in from..to {
      half_chord = max(radius * radius - (F64(x) - middle).powi(2), 0.0).sqrt()
      depths[x] += 2.0 * disc.density * half_chord / half_row
    }
  }

  depths
}
