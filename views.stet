// Codes one view after another. Writing and reading take the same steps, so both ends stay in the
// same state.
//
// Each view starts with a bit that says whether the center has moved, and then the new center if it
// has. The decoder follows whatever center it's told, so a wrong one only costs space.

part proofs/views

import ./coding/bits { bits_of }
import ./coding/errors { ErrorCoder, Learned }
import ./coding/streams { Payload, Place, Reader, Writer }
import ./container { Geometry }
import ./prediction/mirror { Center, center_bits }
import ./prediction/predictor { Predictor }

pub type ViewCoder { pub readonly predictor: Predictor, errors: ErrorCoder, center: Center }
  where errors.detectors == predictor.detectors
  claim every method { @geometry() == (old self).geometry() }

pub fn ViewCoder.geometry(self) -> Geometry { @predictor.history.geometry }

pub fn ViewCoder.new(geometry: Geometry) -> ViewCoder {
  claim result.geometry() == geometry and result.model() == Model.start(geometry)

  ViewCoder {
    predictor: Predictor.new(geometry),
    errors: ErrorCoder.new(geometry.detectors),
    center: mirror.middle(geometry.detectors),
  }
}

pub spec fn max_view_bits(detectors: Int) -> Int { 1 + center_bits + 31 * detectors }

pub fn ViewCoder.write(edit self, view: [u16], center: Center, edit writer: Writer) {
  require view.size == @predictor.detectors
  claim (old self).model().at((old writer).place()).after(Shot { view, center })
    == some(@model().at(writer.place()))
  claim writer.bits_used() <= (old writer).bits_used() + max_view_bits(view.size)
  claim @predictor.is_scored(old @predictor, view)
  claim every number, was_used in @predictor.weighed_opposite() {
    was_used == (old @predictor).opposite_leads(number)
  }

  has_moved = center != @center
  writer.bits.put(u32(Int(has_moved)), 1)
  if has_moved { writer.bits.put(u32(center), center_bits) }
  @center = center

  @predictor.predict(@center)
  @errors.write(view, @predictor.prediction(), edit writer)
  @predictor.learn(view)
}

// Returns none if no encoder wrote these streams. The coder is of no more use after that.
pub fn ViewCoder.read(edit self, edit reader: Reader) -> List<u16>? {
  spec start = (old self).model().at((old reader).place())
  claim if result is some(view) { view.size == @predictor.detectors }
  claim reader.payload() == (old reader).payload()

  // It reads the view that was written, and is then in the state that the writer was.
  claim every shot: Shot {
    if start.has_next(shot, reader.payload()) {
      result is some(view)
        and view == shot.view
        and start.after(shot) == some(@model().at(reader.place()))
    }
  }

  prove every shot: Shot {
    if start.has_next(shot, reader.payload()) {
      bits.leads_to(
        reader.bits.stream() + bits_of(u32(Int(shot.center != @center)), 1),
        reader.bits.bytes,
      ) and start.place_after_center(shot.center).leads_to(reader.payload())
    }
  } by {
    shot_started_on_course(start, shot, reader.payload())
  }

  has_moved = reader.bits.next(1) == 1
  if has_moved { @center = reader.bits.next(center_bits) }

  prove every shot: Shot {
    if start.has_next(shot, (old reader).payload()) {
      @center == shot.center and reader.place() == start.place_after_center(shot.center)
    }
  }

  @predictor.predict(@center)
  prove every shot: Shot {
    if start.has_next(shot, (old reader).payload()) {
      errors.is_next(shot.view, reader, @errors.learned(), @predictor.prediction())
    }
  }

  var view = List.filled(@predictor.prediction().size, u16(0))
  if not @errors.read(edit view, @predictor.prediction(), edit reader) { return none }
  @predictor.learn(view)
  view
}
