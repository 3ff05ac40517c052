// The center that a user is told, after each view of a scan that's drawn at random.

import rayscan { Encoder, Geometry }
import ../demo/phantom { Scanner }

type Width = Int where 100 <= it <= 600
type Turn = Int where 30 <= it <= 61
type Percent = Int where 0 <= it <= 100
type Photons = Int where 1000 <= it <= 60_000
type Stretch = Int where 0 <= it <= 150

// The beam is empty for some views, then has the object in it, and is then empty again.
data Session {
  detectors: Width,
  views_per_turn: Turn,
  place: Percent,
  size: Percent,
  brightness: Photons,
  has_noise: Bool,
  air_before: Stretch,
  air_after: Stretch,
}

// The axis is in the middle two fifths of the row, and the object spans a tenth of it or more.
fn Session.scanner(self) -> Scanner {
  Scanner {
    geometry: Geometry { detectors: @detectors, views_per_turn: @views_per_turn },
    center: F64(@detectors) * (0.3 + 0.004 * F64(@place)),
    scale: 0.125 + 0.00875 * F64(@size),
    brightness: F64(@brightness),
    has_noise: @has_noise,
  }
}

// The object stays for long enough that a search is sure to see it from both sides.
fn Session.object_views(self) -> Int { @views_per_turn + 64 }

fn expect_right_center(session: Session) {
  scanner = session.scanner()
  air = Scanner { ..scanner, scale: 0.0 }
  (arrives, leaves) = (session.air_before, session.air_before + session.object_views())

  var encoder = Encoder.new(scanner.geometry), output = List<u8>()
  for number in 0..leaves + session.air_after {
    before = encoder.center()
    has_object = arrives <= number < leaves
    encoder.add(if has_object { scanner.view(number) } else { air.view(number) }, edit output)

    if not has_object { expect encoder.center() == before }
    if encoder.center() is some(center) { expect (center - scanner.center).abs() < 3.0 }
  }

  expect encoder.center() is not none
}

test "an object's center is found, no other is ever given, and air changes nothing" (
  session: Session,
) {
  expect_right_center(session)
}

// The first view that's opposite is the mean of air and the object, so its shadow is half as deep.
test "the center is right when the object arrives between two opposite views" {
  expect_right_center(Session {
    detectors: 433,
    views_per_turn: 33,
    place: 0,
    size: 85,
    brightness: 1000,
    has_noise: true,
    air_before: 2,
    air_after: 0,
  })
}
