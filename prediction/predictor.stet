// Predicts each view from the ones before it. The encoder and the decoder each run one of these on
// the same views, and it only uses integers, so they make the same predictions on any machine.
//
// No prediction depends on the view that's being coded, so a whole region is worked out at once.

import ../container { Detectors, Geometry }
import ./mixer { Mixer }
import ./motion { Speed }
import ./rows { Row, region_size }

type RegionState { speed: Speed, neighbors: Mixer }

pub type Predictor {
  detectors: Detectors,
  regions: List<RegionState>,
  has_started: Bool,

  // The latest view, and the one before it.
  last: Row,
  before: Row,

  // This runs on to the end of the last region.
  predicted: List<u16>,
}

pub fn Predictor.new(geometry: Geometry) -> Predictor {
  detectors = geometry.detectors
  count = rows.region_count(detectors)
  Predictor {
    detectors,
    regions: List.filled(count, RegionState { speed: 0, neighbors: Mixer.new() }),
    has_started: false,
    last: Row.new(detectors),
    before: Row.new(detectors),
    predicted: List.filled(count * region_size, 0),
  }
}

// Works out `prediction()` for the next view. For the first one that's all zeros.
pub simd fn Predictor.predict(edit self) {
  for number, edit region in @regions {
    region.neighbors.mix(motion.guesses(@last, @before, number, region.speed))
    @predicted.chunk(number, region_size).copy_from(region.neighbors.mixed)
  }
}

pub fn Predictor.prediction(self) -> [u16] { @predicted[..@detectors] }

// Takes the view that was predicted.
pub fn Predictor.learn(edit self, view: [u16]) {
  swap(edit @before, edit @last)
  @last.set(view)
  if @has_started {
    @score_regions()
  } else {
    @before.set(view)
    @has_started = true
  }
}

simd fn Predictor.score_regions(edit self) {
  for number in 0..@regions.size {
    left = @regions[max(number - 1, 0)].speed
    right = @regions[min(number + 1, @regions.size - 1)].speed
    edit region = @regions[number]
    region.speed = motion.best_speed(@last, @before, number, region.speed, left, right)
    region.neighbors.learn(@last.region(number))
  }
}
