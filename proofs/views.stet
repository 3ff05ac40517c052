// How one view after another is coded. Writing and reading each claim to follow this.

part of views

// A view, and the center that it's coded with.
pub spec data Shot { view: List<u16>, center: Center }

// All that a ViewCoder carries from one view to the next.
pub spec data Model { predictor: Predictor, learned: Learned, center: Center }
  where learned.spreads.size == predictor.detectors

pub spec data Progress { model: Model, place: Place }

pub spec fn ViewCoder.model(self) -> Model {
  Model { predictor: @predictor, learned: @errors.learned(), center: @center }
}

pub spec fn Model.start(geometry: Geometry) -> Model {
  Model {
    predictor: Predictor.new(geometry),
    learned: Learned.start(geometry.detectors),
    center: mirror.middle(geometry.detectors),
  }
}

pub spec fn Model.at(self, place: Place) -> Progress { Progress { model: self, place } }

spec fn Progress.place_after_center(self, center: Center) -> Place {
  if center == @model.center { return @place.with_bits(bits_of(0, 1)) }
  @place.with_bits(bits_of(1, 1)).with_bits(bits_of(u32(center), center_bits))
}

// It's none for a view of the wrong width.
pub spec fn Progress.after(self, shot: Shot) -> Progress? {
  opaque

  claim if result is not none { shot.view.size == @model.predictor.detectors }

  if shot.view.size != @model.predictor.detectors { return none }
  ready = try @model.predictor.after_predicting(shot.center)
  Progress {
    model: Model {
      predictor: try ready.after_learning(shot.view),
      learned: @model.learned.after(shot.view, ready.prediction()),
      center: shot.center,
    },
    place: @model.learned.place_after(
      @place_after_center(shot.center),
      shot.view,
      ready.prediction(),
    ),
  }
}

pub spec fn Progress.after_all(self, shots: [Shot]) -> Progress? {
  last = shots.last() else return self
  before = try @after_all(shots[..shots.size - 1])
  before.after(last)
}

// Whether the payload has this shot next.
pub spec fn Progress.has_next(self, shot: Shot, payload: Payload) -> Bool {
  @after(shot) is some(next) and next.place.leads_to(payload)
}

proof fn shot_started_on_course(progress: Progress, shot: Shot, payload: Payload) {
  require progress.has_next(shot, payload)
  claim progress.place_after_center(shot.center).leads_to(payload)
  claim progress.place.with_bits(bits_of(u32(Int(shot.center != progress.model.center)), 1))
    .leads_to(payload)
  claim progress.place.leads_to(payload)

  if progress.model.predictor.after_predicting(shot.center) is some(ready) {
    errors.view_started_on_course(
      progress.model.learned,
      progress.place_after_center(shot.center),
      shot.view,
      ready.prediction(),
      payload,
    )
  }
}

// A payload that has all of the shots has each of them in turn.
pub proof fn each_shot_is_next(start: Progress, shots: [Shot], at: Int, payload: Payload) {
  require 0 <= at < shots.size, start.after_all(shots) is some(end) and end.place.leads_to(payload)
  decreases shots.size
  claim start.after_all(shots[..at]) is some(progress) and progress.has_next(shots[at], payload)

  earlier = shots[..shots.size - 1]
  if at < earlier.size and start.after_all(earlier) is some(progress) {
    shot_started_on_course(progress, shots[earlier.size], payload)
    each_shot_is_next(start, earlier, at, payload)
  }
}
