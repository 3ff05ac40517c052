// Codes one view after another. Writing and reading take the same steps, so both ends stay in the
// same state.
//
// Each view starts with a bit that says whether the center has moved, and then the new center if it
// has. The decoder follows whatever center it's told, so a wrong one only costs space.

import ./coding/errors { ErrorCoder }
import ./coding/streams { Reader, Writer }
import ./container { Geometry }
import ./prediction/mirror { Center, center_bits }
import ./prediction/predictor { Predictor }

pub type ViewCoder { pub readonly predictor: Predictor, errors: ErrorCoder, center: Center }
  where errors.detectors == predictor.detectors
  claim every method { @geometry() == (old self).geometry() }

pub spec fn ViewCoder.geometry(self) -> Geometry { @predictor.history.geometry }

pub fn ViewCoder.new(geometry: Geometry) -> ViewCoder {
  claim result.geometry() == geometry

  ViewCoder {
    predictor: Predictor.new(geometry),
    errors: ErrorCoder.new(geometry.detectors),
    center: mirror.middle(geometry.detectors),
  }
}

pub spec fn max_view_bits(detectors: Int) -> Int { 1 + center_bits + 31 * detectors }

pub fn ViewCoder.write(edit self, view: [u16], center: Center, edit writer: Writer) {
  require view.size == @predictor.detectors
  claim writer.bits_used() <= (old writer).bits_used() + max_view_bits(view.size)
  claim @predictor.is_scored(old @predictor, view)
  claim every number, was_used in @predictor.weighed_opposite() {
    was_used == (old @predictor).opposite_leads(number)
  }

  has_moved = center != @center
  writer.bits.put(u32(Int(has_moved)), 1)
  if has_moved { writer.bits.put(u32(center), center_bits) }
  @center = center

  @predictor.predict(@center)
  @errors.write(view, @predictor.prediction(), edit writer)
  @predictor.learn(view)
}

// Returns none if no encoder wrote these streams. The coder is of no more use after that.
pub fn ViewCoder.read(edit self, edit reader: Reader) -> List<u16>? {
  claim if result is some(view) { view.size == @predictor.detectors }

  has_moved = reader.bits.next(1) == 1
  if has_moved { @center = reader.bits.next(center_bits) }

  @predictor.predict(@center)
  var view = List.filled(@predictor.prediction().size, u16(0))
  if not @errors.read(edit view, @predictor.prediction(), edit reader) { return none }
  @predictor.learn(view)
  view
}
