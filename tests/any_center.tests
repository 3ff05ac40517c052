// The center that a user is told, after each view of a scan that's drawn at random.

import math { tau }
import random
import rayscan { Encoder, Geometry }
import ../demo/phantom { Scanner }

type Width = Int where 100 <= it <= 600
type Turn = Int where 30 <= it <= 61
type Percent = Int where 0 <= it <= 100
type Photons = Int where 1000 <= it <= 50_000
type Stretch = Int where 0 <= it <= 150

// One detector always gives the same count, or gives only part of what it should. A stray ray hits
// a different one in each view.
type Flaw = stuck(Percent, u16) | weak(Percent, Percent) | stray_rays

// The beam is empty for some views, then has the object in it, and is then empty again.
data Session {
  detectors: Width,
  views_per_turn: Turn,
  place: Percent,
  size: Percent,
  brightness: Photons,
  unsteadiness: Percent = 0,
  flaw: Flaw? = none,
  has_noise: Bool,
  air_before: Stretch,
  air_after: Stretch,
}

fn Session.geometry(self) -> Geometry {
  Geometry { detectors: @detectors, views_per_turn: @views_per_turn }
}

// The axis is in the middle two fifths of the row.
fn Session.center(self) -> F64 { F64(@detectors) * (0.3 + 0.004 * F64(@place)) }

// The object spans a tenth of the row or more. The source swings by up to a fifth in each turn, so
// that opposite views differ the most.
fn Session.view(self, number: Size) -> List<u16> {
  swing = 0.002 * F64(@unsteadiness) * (tau * F64(number) / F64(@views_per_turn)).cos()
  scanner = Scanner {
    geometry: @geometry(),
    center: @center(),
    scale: if @has_object(number) { 0.125 + 0.00875 * F64(@size) } else { 0.0 },
    brightness: F64(@brightness) * (1.0 + swing),
    has_noise: @has_noise,
  }

  var view = scanner.view(number)
  if @flaw is some(flaw) { flaw.spoil(edit view, number) }
  view
}

fn Flaw.spoil(self, edit view: [u16], number: Size) {
  last = view.size - 1
  match self {
    :stuck(place, count) => view[last * place / 100] = count
    :weak(place, gain) => view[last * place / 100] = u16(view[last * place / 100] * gain / 100)
    :stray_rays => view[random.stream(3, number).below(view.size)] = 65_535
  }
}

// The object stays for long enough that a search is sure to see it from both sides.
fn Session.object_views(self) -> Int { @views_per_turn + 64 }

fn Session.has_object(self, number: Size) -> Bool { 0 <= number - @air_before < @object_views() }

// Three things keep the two sides from being true mirror images, and each adds to the error. In an
// odd turn the opposite view is the mean of two that are up to 12° apart, and one may be of air.
fn Session.tolerance(self) -> F64 {
  for_noise = if @has_noise { 2.8 } else { 0.0 }
  for_odd_turn = if @views_per_turn % 2 == 1 { 2.0 } else { 0.0 }
  for_mending = if @flaw is none { 0.0 } else { 1.2 }
  0.2 + for_noise + for_odd_turn + for_mending
}

fn expect_right_center(session: Session, tolerance: F64) {
  var encoder = Encoder.new(session.geometry()), output = List<u8>()
  for number in 0..session.air_before + session.object_views() + session.air_after {
    before = encoder.center()
    encoder.add(session.view(number), edit output)

    if not session.has_object(number) { expect encoder.center() == before }
    if encoder.center() is some(center) { expect (center - session.center()).abs() < tolerance }
  }

  expect encoder.center() is not none
}

test "an object's center is found, no other is ever given, and air changes nothing" (
  session: Session,
) {
  expect_right_center(session, session.tolerance())
}

// The first view that's opposite is the mean of air and the object, so its shadow is half as deep.
test "the center is right when the object arrives between two opposite views" {
  session = Session {
    detectors: 433,
    views_per_turn: 33,
    place: 0,
    size: 85,
    brightness: 1000,
    has_noise: true,
    air_before: 2,
    air_after: 0,
  }

  expect_right_center(session, tolerance: 2.0)
}
