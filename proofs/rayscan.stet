// What it is for some bytes to be a packed scan. The encoder claims to write such bytes, and the
// decoder to get the views back from any of them.

part of rayscan

// A block, and what was coded into it.
spec data Packed { shots: List<Shot>, frame: Frame }

// One way to pack a scan. The centers and the lengths of the blocks are the encoder's to choose.
spec data Packing { layout: Layout, stored_memo: StoredMemo, blocks: List<Packed> }

spec fn Packing.header(self) -> Header { Header { layout: @layout, memo: @stored_memo } }
spec fn Packing.memo(self) -> [u8] { memos.restored(@stored_memo) }

spec fn Packing.file(self) -> File { File { header: @header(), frames: frames_of(@blocks) } }

spec fn Packing.bytes(self) -> [u8] { @file().bytes() }
spec fn Packing.views(self) -> [List<u16>] { views_in(@blocks) }

spec fn Packing.is_valid(self) -> Bool {
  model_after(@layout.geometry, @blocks) is not none and @file().is_within_limits()
}

spec fn Packing.starts_with(self, bytes: [u8]) -> Bool {
  @is_valid() and bytes.is_prefix_of(@bytes())
}

spec fn Packing.fits_in(self, max_bytes: Int) -> Bool { 2 * counts_in(@views()).size <= max_bytes }

spec fn is_packed(bytes: [u8], header: Header, views: [List<u16>]) -> Bool {
  any packing: Packing {
    packing.is_valid()
      and packing.bytes() == bytes
      and packing.header() == header
      and packing.views() == views
  }
}

spec fn frames_of(blocks: [Packed]) -> [Frame] { blocks.map(block => block.frame) }
spec fn views_shot(shots: [Shot]) -> [List<u16>] { shots.map(shot => shot.view) }

spec fn views_in(blocks: [Packed]) -> [List<u16>] {
  last = blocks.last() else return []
  views_in(blocks[..blocks.size - 1]) + views_shot(last.shots)
}

spec fn counts_in(views: [List<u16>]) -> [u16] { views.flat_map(view => view) }

// It's none unless the frame is what these shots come to, when they're coded after `model`. A
// label has no shots, and leads back to the first model.
spec fn Packed.model_after(self, model: Model) -> Model? {
  opaque

  if @frame.views == 0 {
    return if @shots.size == 0 { Model.start(model.predictor.history.geometry) } else { none }
  }

  end = try model.at(Place.start()).after_all(@shots)
  payload = try Payload.of(@frame.payload)
  if @frame.views == @shots.size and end.place.is_written_as(payload) { end.model } else { none }
}

spec fn model_after(geometry: Geometry, blocks: [Packed]) -> Model? {
  last = blocks.last() else return Model.start(geometry)
  last.model_after(try model_after(geometry, blocks[..blocks.size - 1]))
}

// The views that an encoder has been given, and all that it has put out.
spec fn Encoder.added(self) -> [List<u16>] { views_in(@packed) + views_shot(@shots) }
spec fn Encoder.written(self) -> [u8] { @blocks.written() }

// Whether the views so far make a whole number of sections.
spec fn Encoder.is_between_sections(self) -> Bool {
  @layout.section_length is some(length) and @added().size % length == 0
}

spec fn Encoder.is_section_full(self) -> Bool { @labeler is some(labeler) and labeler.is_full() }

// Whether the labeler knows how far into a section the views have come.
spec fn Encoder.is_counted_by(self, labeler: Labeler) -> Bool {
  @added().size % labeler.section_length
      == if labeler.is_full() { 0 } else { labeler.views_in_section }
    and (labeler.views_in_section > 0 or @coder.predictor == Predictor.new(@layout.geometry))
}

// What the next view will be predicted by. Each section starts with a new one.
spec fn Encoder.next_predictor(self) -> Predictor {
  if @is_between_sections() { Predictor.new(@layout.geometry) } else { @coder.predictor }
}

spec fn Encoder.is_on_course(self) -> Bool {
  @blocks.frames == frames_of(@packed)
    and File { header: @blocks.header, frames: @blocks.frames }.is_within_limits()
    and @shots.size == @views_in_block
    and progress_after(@layout.geometry, @packed, @shots)
      == some(@coder.model().at(@writer.place()))
}

// How far coding has got after some blocks, and some shots of the next one.
spec fn progress_after(geometry: Geometry, blocks: [Packed], shots: [Shot]) -> Progress? {
  model = try model_after(geometry, blocks)
  model.at(Place.start()).after_all(shots)
}

proof fn one_more_shot(
  geometry: Geometry,
  blocks: [Packed],
  shots: [Shot],
  shot: Shot,
  before: Progress,
  after: Progress,
) {
  require progress_after(geometry, blocks, shots) == some(before), before.after(shot) == some(after)
  claim progress_after(geometry, blocks, shots + [shot]) == some(after)
  claim views_shot(shots + [shot]) == views_shot(shots) + [shot.view]
}

proof fn one_more_block(geometry: Geometry, blocks: [Packed], block: Packed, end: Progress) {
  require progress_after(geometry, blocks, block.shots) == some(end),
    block.frame.views == block.shots.size > 0
  require Payload.of(block.frame.payload) is some(payload) and end.place.is_written_as(payload)
  claim progress_after(geometry, blocks + [block], []) == some(end.model.at(Place.start()))
  claim views_in(blocks + [block]) == views_in(blocks) + views_shot(block.shots)
  claim frames_of(blocks + [block]) == frames_of(blocks) + [block.frame]

  prove (blocks + [block])[..blocks.size] == blocks
}

proof fn one_more_label(geometry: Geometry, blocks: [Packed], label: Packed, model: Model) {
  require model_after(geometry, blocks) == some(model), model.predictor.history.geometry == geometry
  require label.frame.views == 0, label.shots.size == 0
  claim progress_after(geometry, blocks + [label], [])
    == some(Model.start(geometry).at(Place.start()))
  claim views_in(blocks + [label]) == views_in(blocks)
  claim frames_of(blocks + [label]) == frames_of(blocks) + [label.frame]

  prove (blocks + [label])[..blocks.size] == blocks
}

proof fn is_a_packing(packing: Packing, bytes: [u8], views: [List<u16>]) {
  require packing.is_valid(), packing.bytes() == bytes, packing.views() == views
  claim is_packed(bytes, packing.header(), views)
}

pub spec fn stands_for(bytes: [u8], geometry: Geometry, counts: [u16], memo: [u8]) -> Bool {
  any packing: Packing {
    packing.is_valid()
      and packing.bytes() == bytes
      and packing.layout.geometry == geometry
      and counts_in(packing.views()) == counts
      and packing.memo() == memo
  }
}

// Whether it has either failed, or only read past a header and blocks with the right checksums.
spec fn Decoder.is_intact(self) -> Bool { @damage is not none or @blocks.is_intact() }

// Whether the input is exactly a header, blocks and an end, each with the right checksum.
spec fn is_whole_file(input: [u8]) -> Bool {
  any file: File { input == file.bytes() }
}

// This falls with each view that's returned, since no block has more views than the factor.
spec fn Decoder.work_left(self) -> Int { 65_537 * @blocks.unread().size + @ready.size }

// The most bytes of counts that could still come out of the input so far.
spec fn Decoder.most_left(self) -> Int {
  detectors = @blocks.layout()?.geometry.detectors else 0
  max_expansion * @blocks.unread().size + 2 * @ready.size * detectors
}

// Whether the input so far is this packing, or the start of it.
spec fn Decoder.is_given(self, packing: Packing) -> Bool { packing.starts_with(@blocks.received) }

// Whether it has come as far as the blocks that it has read, just as their encoder did.
spec fn Decoder.is_in_step(self, packing: Packing) -> Bool {
  count = @blocks.frames.size
  @damage is none
    and @blocks.is_reading(packing.file())
    and @returned + @ready.items() == views_in(packing.blocks[..count])
    and if @coder is some(coder) {
      model_after(packing.layout.geometry, packing.blocks[..count]) == some(coder.model())
    } else {
      count == 0
    }
}

// Whether it has returned every view of the packing, and has reached its end.
spec fn Decoder.is_through(self, packing: Packing) -> Bool {
  @blocks.has_ended and @blocks.header == packing.header() and @returned == packing.views()
}

spec fn Packed.is_next(self, block: Block, model: Model) -> Bool {
  @frame.views == block.views
    and @frame.payload == block.payload
    and @model_after(model) is not none
}

proof fn label_comes_apart(packed: Packed, model: Model) {
  require packed.model_after(model) is not none, packed.frame.views == 0
  claim packed.shots.size == 0
  claim packed.model_after(model) == some(Model.start(model.predictor.history.geometry))
}

proof fn block_comes_apart(packed: Packed, model: Model) {
  require packed.model_after(model) is not none, packed.frame.views > 0
  claim packed.frame.views == packed.shots.size
  claim model.at(Place.start()).after_all(packed.shots) is some(end)
    and Payload.of(packed.frame.payload) is some(payload)
    and end.place.is_written_as(payload)
    and packed.model_after(model) == some(end.model)
}

// Whether the reader is past the first `count` of a block's shots, and has found their views.
spec fn Packed.is_read_up_to(
  self,
  count: Int,
  start: Model,
  now: Progress,
  found: [List<u16>],
) -> Bool {
  0 <= count <= @shots.size
    and start.at(Place.start()).after_all(@shots[..count]) == some(now)
    and found == views_shot(@shots[..count])
}

proof fn shot_is_next(packed: Packed, count: Int, start: Model, now: Progress, found: [List<u16>]) {
  require packed.model_after(start) is not none, count < packed.frame.views
  require packed.is_read_up_to(count, start, now, found)
  claim count < packed.shots.size
    and Payload.of(packed.frame.payload) is some(payload)
    and now.has_next(packed.shots[count], payload)
    and now.after(packed.shots[count]) is some(next)
    and packed.is_read_up_to(count + 1, start, next, found + [packed.shots[count].view])

  if Payload.of(packed.frame.payload) is some(payload) {
    views.each_shot_is_next(start.at(Place.start()), packed.shots, count, payload)
  }

  prove packed.shots[..count + 1][..count] == packed.shots[..count]
}

// The first blocks of a packing are a packing of its first views.
proof fn first_blocks(geometry: Geometry, blocks: [Packed], count: Int) {
  require 0 <= count <= blocks.size, model_after(geometry, blocks) is not none
  decreases blocks.size
  claim model_after(geometry, blocks[..count]) is not none
  claim views_in(blocks[..count]).is_prefix_of(views_in(blocks))

  if count < blocks.size { first_blocks(geometry, blocks[..blocks.size - 1], count) }
}

// Whether this block comes after the first `count`, which led to `model` and had the views
// `earlier`.
spec fn Packing.has_next(
  self,
  count: Int,
  block: Block,
  model: Model,
  earlier: [List<u16>],
) -> Bool {
  0 <= count < @blocks.size
    and @blocks[count].is_next(block, model)
    and model_after(@layout.geometry, @blocks[..count + 1]) == @blocks[count].model_after(model)
    and views_in(@blocks[..count + 1]) == earlier + views_shot(@blocks[count].shots)
}

proof fn block_is_next(packing: Packing, count: Int, block: Block, model: Model) {
  require packing.is_valid(), 0 <= count < packing.blocks.size
  require model_after(packing.layout.geometry, packing.blocks[..count]) == some(model)
  require packing.blocks[count].frame.views == block.views
  require packing.blocks[count].frame.payload == block.payload
  claim packing.has_next(count, block, model, views_in(packing.blocks[..count]))

  first_blocks(packing.layout.geometry, packing.blocks, count + 1)
}

proof fn next_block(
  decoder: Decoder,
  packing: Packing,
  after: BlockReader,
  block: Block,
  model: Model,
) {
  require packing.is_valid(), decoder.is_in_step(packing), decoder.ready.size == 0
  require after.agrees_with(packing.file()), after.layout()?.geometry == block.geometry
  require after.frames == decoder.blocks.frames + container.frames_in(block),
    block.payload.size <= u32.max_value()
  require model
    == if decoder.coder is some(coder) { coder.model() } else { Model.start(block.geometry) }
  claim packing.has_next(decoder.blocks.frames.size, block, model, decoder.returned)

  count = decoder.blocks.frames.size
  prove count < packing.blocks.size and after.frames[count] == packing.blocks[count].frame
  block_is_next(packing, count, block, model)
}

proof fn first_counts(first: [List<u16>], all: [List<u16>]) {
  require first.is_prefix_of(all)
  claim counts_in(first).size <= counts_in(all).size
}
