// What it is for some bytes to be a packed scan. The encoder claims to write such bytes, and the
// decoder to get the views back from any of them.

part of rayscan

// A block, and what was coded into it.
spec data Packed { shots: List<Shot>, frame: Frame }

// One way to pack a scan. The centers and the lengths of the blocks are the encoder's to choose.
spec data Packing { geometry: Geometry, blocks: List<Packed> }

spec fn Packing.file(self) -> File { File { geometry: @geometry, frames: frames_of(@blocks) } }
spec fn Packing.bytes(self) -> [u8] { @file().bytes() }
spec fn Packing.views(self) -> [List<u16>] { views_in(@blocks) }

spec fn Packing.is_valid(self) -> Bool {
  model_after(@geometry, @blocks) is not none and @file().is_within_limits()
}

spec fn is_packed(bytes: [u8], geometry: Geometry, views: [List<u16>]) -> Bool {
  any packing: Packing {
    packing.is_valid()
      and packing.bytes() == bytes
      and packing.geometry == geometry
      and packing.views() == views
  }
}

spec fn frames_of(blocks: [Packed]) -> [Frame] { blocks.map(block => block.frame) }
spec fn views_shot(shots: [Shot]) -> [List<u16>] { shots.map(shot => shot.view) }

spec fn views_in(blocks: [Packed]) -> [List<u16>] {
  last = blocks.last() else return []
  views_in(blocks[..blocks.size - 1]) + views_shot(last.shots)
}

spec fn counts_in(views: [List<u16>]) -> [u16] { views.flat_map(view => view) }

// It's none unless the frame is what these shots come to, when they're coded after `model`.
spec fn Packed.model_after(self, model: Model) -> Model? {
  opaque

  end = try model.at(Place.start()).after_all(@shots)
  payload = try Payload.of(@frame.payload)
  if @frame.views == @shots.size and end.place.is_written_as(payload) { end.model } else { none }
}

spec fn model_after(geometry: Geometry, blocks: [Packed]) -> Model? {
  last = blocks.last() else return Model.start(geometry)
  last.model_after(try model_after(geometry, blocks[..blocks.size - 1]))
}

// The views that an encoder has been given, and all that it has put out.
spec fn Encoder.added(self) -> [List<u16>] { views_in(@packed) + views_shot(@shots) }
spec fn Encoder.written(self) -> [u8] { @blocks.written() }

spec fn Encoder.is_on_course(self) -> Bool {
  @blocks.frames == frames_of(@packed)
    and File { geometry: @geometry, frames: @blocks.frames }.is_within_limits()
    and @shots.size == @views_in_block
    and progress_after(@geometry, @packed, @shots) == some(@coder.model().at(@writer.place()))
}

// How far coding has got after some blocks, and some shots of the next one.
spec fn progress_after(geometry: Geometry, blocks: [Packed], shots: [Shot]) -> Progress? {
  model = try model_after(geometry, blocks)
  model.at(Place.start()).after_all(shots)
}

proof fn one_more_shot(
  geometry: Geometry,
  blocks: [Packed],
  shots: [Shot],
  shot: Shot,
  before: Progress,
  after: Progress,
) {
  require progress_after(geometry, blocks, shots) == some(before), before.after(shot) == some(after)
  claim progress_after(geometry, blocks, shots + [shot]) == some(after)
  claim views_shot(shots + [shot]) == views_shot(shots) + [shot.view]

  prove (shots + [shot])[..shots.size] == shots
}

proof fn one_more_block(geometry: Geometry, blocks: [Packed], block: Packed, end: Progress) {
  require progress_after(geometry, blocks, block.shots) == some(end),
    block.frame.views == block.shots.size
  require Payload.of(block.frame.payload) is some(payload) and end.place.is_written_as(payload)
  claim progress_after(geometry, blocks + [block], []) == some(end.model.at(Place.start()))
  claim views_in(blocks + [block]) == views_in(blocks) + views_shot(block.shots)
  claim frames_of(blocks + [block]) == frames_of(blocks) + [block.frame]

  prove (blocks + [block])[..blocks.size] == blocks
}

proof fn is_a_packing(packing: Packing, bytes: [u8], views: [List<u16>]) {
  require packing.is_valid(), packing.bytes() == bytes, packing.views() == views
  claim is_packed(bytes, packing.geometry, views)
}

pub spec fn stands_for(bytes: [u8], geometry: Geometry, counts: [u16]) -> Bool {
  any packing: Packing {
    packing.is_valid()
      and packing.bytes() == bytes
      and packing.geometry == geometry
      and counts_in(packing.views()) == counts
  }
}
