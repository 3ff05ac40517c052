// Codes one view after another. Writing and reading take the same steps, so both ends stay in the
// same state.

import ./coding/errors { ErrorCoder }
import ./coding/streams { Reader, Writer }
import ./container { Geometry }
import ./prediction/predictor { Predictor }

pub type ViewCoder { predictor: Predictor, errors: ErrorCoder }

pub fn ViewCoder.new(geometry: Geometry) -> ViewCoder {
  ViewCoder { predictor: Predictor.new(geometry), errors: ErrorCoder.new(geometry.detectors) }
}

pub fn ViewCoder.write(edit self, view: [u16], edit writer: Writer) {
  @predictor.predict()
  @errors.write(view, @predictor.prediction(), edit writer)
  @predictor.learn(view)
}

// Returns none if no encoder wrote these streams. The coder is of no more use after that.
pub fn ViewCoder.read(edit self, edit reader: Reader) -> List<u16>? {
  @predictor.predict()
  var view = List.filled(@predictor.prediction().size, u16(0))
  if not @errors.read(edit view, @predictor.prediction(), edit reader) { return none }
  @predictor.learn(view)
  view
}
