// Predicts each view from the ones before it. The encoder and the decoder each run one of these on
// the same views, so they make the same predictions.

import ../container { Geometry }

pub type Predictor { pub readonly prediction: List<u16> }

pub fn Predictor.new(geometry: Geometry) -> Predictor {
  Predictor { prediction: List.filled(geometry.detectors, 0) }
}

pub fn Predictor.learn(edit self, view: [u16]) { @prediction.copy_from(view) }
