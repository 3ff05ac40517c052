// Predicts each view from its neighbors, which are the two views before it, and from the opposite
// view. The encoder and the decoder each run one of these on the same views and centers, and it
// only uses integers, so they make the same predictions on any machine.
//
// No prediction depends on the view that's being coded, so a whole region is worked out at once.

import ../container { Detectors, Geometry }
import ./blend
import ./history { History }
import ./mirror { Center }
import ./mixer { Mixer, Weight }
import ./motion { Speed }
import ./opposite { Opposite }
import ./rows { Region, Row, region_size }

// The weight is the one that the opposite view had in the latest prediction.
type RegionState { speed: Speed, neighbors: Mixer, opposite: Mixer, weight: Weight }

pub type Predictor {
  pub readonly detectors: Detectors,
  regions: List<RegionState>,
  has_started: Bool,

  // The latest view, and the one before it.
  last: Row,
  before: Row,
  pub readonly history: History,
  opposite: Opposite,

  // This runs on to the end of the last region.
  predicted: List<u16>,
}
  where regions.size == rows.region_count(detectors),
    predicted.size == regions.size * region_size,
    last.detectors == detectors,
    before.detectors == detectors,
    history.geometry.detectors == detectors,
    opposite.detectors == detectors
  // An opposite view that hasn't been measured yet can't have done better.
  claim @history.has_opposite() or every region in @regions { not region.opposite_leads() }

spec fn RegionState.opposite_leads(self) -> Bool { @opposite.error < @neighbors.error }

// Whether the opposite view has recently predicted this region better than the neighbors have.
pub spec fn Predictor.opposite_leads(self, number: Int) -> Bool {
  @regions.get(number) is some(region) and region.opposite_leads()
}

// For each region, whether the opposite view had any weight in the latest prediction.
pub spec fn Predictor.weighed_opposite(self) -> [Bool] { @regions.map(region => region.weight > 0) }

// Whether the recent errors are those of `earlier`, scored on this view as NOTES.md describes.
pub spec fn Predictor.is_scored(self, earlier: Predictor, view: [u16]) -> Bool {
  @regions.size == earlier.regions.size and every number, region in @regions {
    was = earlier.regions[number]
    if earlier.has_started {
      region.is_scored(was, rows.region_of(view, number), earlier.history.has_opposite())
    } else {
      region.neighbors.error == was.neighbors.error and region.opposite.error == was.opposite.error
    }
  }
}

spec fn RegionState.is_scored(self, was: RegionState, actual: Region, had_opposite: Bool) -> Bool {
  neighbors = 3 * was.neighbors.error / 4 + rows.absolute_errors(@neighbors.mixed, actual)
  opposite = 3 * was.opposite.error / 4 + rows.absolute_errors(@opposite.mixed, actual)
  @neighbors.error == neighbors
    and @opposite.error == if had_opposite { opposite } else { neighbors }
}

// Whether scoring has left alone what was predicted, and how.
spec fn keeps_predictions(regions: [RegionState], earlier: [RegionState]) -> Bool {
  regions.size == earlier.size and every number, region in regions {
    region.weight == earlier[number].weight
      and region.neighbors.mixed == earlier[number].neighbors.mixed
      and region.opposite.mixed == earlier[number].opposite.mixed
  }
}

pub fn Predictor.new(geometry: Geometry) -> Predictor {
  claim not result.has_started

  detectors = geometry.detectors
  count = rows.region_count(detectors)
  region = RegionState { speed: 0, neighbors: Mixer.new(), opposite: Mixer.new(), weight: 0 }
  Predictor {
    detectors,
    regions: List.filled(count, region),
    has_started: false,
    last: Row.new(detectors),
    before: Row.new(detectors),
    history: History.new(geometry),
    opposite: Opposite.new(detectors),
    predicted: List.filled(count * region_size, 0),
  }
}

// Works out `prediction()` for the next view. For the first one that's all zeros.
pub simd fn Predictor.predict(edit self, center: Center) {
  // Where the opposite view hasn't been doing better, the prediction is the neighbors' alone.
  claim every number, region in @regions {
    if (old @regions)[number].opposite.error >= (old @regions)[number].neighbors.error {
      every k in 0..region_size {
        @predicted[number * region_size + k] == region.neighbors.mixed[k]
      }
    }
  }

  // The neighbors' prediction comes from the last two views alone, and the other from the mirror.
  claim every number, region in @regions {
    region.neighbors.is_mix_of(motion.guesses(@last, @before, number, region.speed))
      and (not @history.has_opposite()
        or region.opposite.is_mix_of(@opposite.guesses(@last, number)))
  }

  // The opposite view has a weight exactly where it leads, and that's the weight that's applied.
  claim every number, region in @regions {
    (region.weight > 0) == (old self).opposite_leads(number)
      and @predicted[number * region_size..(number + 1) * region_size]
        == blend.blend(region.neighbors.mixed, region.opposite.mixed, region.weight)
  }

  // Predicting scores nothing.
  claim every number, region in @regions {
    region.neighbors.error == (old @regions)[number].neighbors.error
      and region.opposite.error == (old @regions)[number].opposite.error
  }

  has_opposite = @history.has_opposite()
  if has_opposite { @opposite.advance(@history, center) }

  for number, edit region in @regions {
    region.neighbors.mix(motion.guesses(@last, @before, number, region.speed))
    if has_opposite { region.opposite.mix(@opposite.guesses(@last, number)) }
    region.weight = blend.opposite_weight(region.neighbors.error, region.opposite.error)
    blended = blend.blend(region.neighbors.mixed, region.opposite.mixed, region.weight)
    @predicted.chunk(number, region_size).copy_from(blended)
  }
}

pub fn Predictor.prediction(self) -> [u16] {
  claim result.size == @detectors and result.is_prefix_of(@predicted)

  @predicted[..@detectors]
}

// Says for each region whether the latest prediction used the opposite view.
pub fn Predictor.opposite_use(self) -> List<Bool> {
  claim result == @weighed_opposite()

  @regions.map(region => region.weight > 0)
}

// Takes the view that was predicted.
pub fn Predictor.learn(edit self, view: [u16]) {
  require view.size == @detectors
  claim @is_scored(old self, view) and keeps_predictions(@regions, old @regions)

  // Only the first view goes unscored.
  claim @has_started
  claim @last.holds(view)
    and if old @has_started { @before == old @last } else { @before.holds(view) }

  swap(edit @before, edit @last)
  @last.set(view)
  if @has_started {
    @score_regions()
    prove every number in 0..@regions.size { @last.region(number) == rows.region_of(view, number) }
  } else {
    @before.set(view)
    @has_started = true
  }

  @history.push(view)
}

// These two are `predict` and `learn` as functions, so that claims can name them. To a proof
// they're none if the call doesn't return.
pub fn Predictor.after_predicting(self, center: Center) -> Predictor? {
  claim if result is some(next) { next.detectors == @detectors }

  var next = copy self
  next.predict(center)
  next
}

pub fn Predictor.after_learning(self, view: [u16]) -> Predictor? {
  require view.size == @detectors
  claim if result is some(next) { next.detectors == @detectors }

  var next = copy self
  next.learn(view)
  next
}

simd fn Predictor.score_regions(edit self) {
  claim keeps_predictions(@regions, old @regions)
  claim every number, region in @regions {
    region.is_scored((old @regions)[number], @last.region(number), @history.has_opposite())
  }

  had_opposite = @history.has_opposite()
  for number in 0..@regions.size {
    left = @regions[max(number - 1, 0)].speed
    right = @regions[min(number + 1, @regions.size - 1)].speed
    edit region = @regions[number]
    region.speed = motion.best_speed(@last, @before, number, region.speed, left, right)

    actual = @last.region(number)
    region.neighbors.learn(actual)
    if had_opposite {
      region.opposite.learn(actual)
    } else {
      // Until there's an opposite view the two are tied, so it has to earn its place.
      region.opposite.error = region.neighbors.error
    }
  }
}
