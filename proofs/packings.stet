// What it is for some bytes to be a packed scan. The encoder claims to write such bytes, and the
// decoder to get the views back from any of them.

import ../coding/streams { Payload, Place }
import ../container { Block, File, Frame, Geometry, Header, Layout }
import ../memos { StoredMemo }
import ../views { Model, Progress, Shot }

// A block, and what was coded into it.
pub spec data Packed { shots: List<Shot>, frame: Frame }

// One way to pack a scan. The centers and the lengths of the blocks are the encoder's to choose.
pub spec data Packing { layout: Layout, stored_memo: StoredMemo, blocks: List<Packed> }

pub spec fn Packing.header(self) -> Header { Header { layout: @layout, memo: @stored_memo } }
pub spec fn Packing.memo(self) -> [u8] { memos.restored(@stored_memo) }

pub spec fn Packing.file(self) -> File { File { header: @header(), frames: frames_of(@blocks) } }

pub spec fn Packing.bytes(self) -> [u8] { @file().bytes() }
pub spec fn Packing.views(self) -> [List<u16>] { views_in(@blocks) }

pub spec fn Packing.is_valid(self) -> Bool {
  model_after(@layout.geometry, @blocks) is not none and @file().is_within_limits()
}

pub spec fn Packing.starts_with(self, bytes: [u8]) -> Bool {
  @is_valid() and bytes.is_prefix_of(@bytes())
}

pub spec fn Packing.fits_in(self, max_bytes: Int) -> Bool {
  2 * counts_in(@views()).size <= max_bytes
}

pub spec fn is_packed(bytes: [u8], header: Header, views: [List<u16>]) -> Bool {
  any packing: Packing {
    packing.is_valid()
      and packing.bytes() == bytes
      and packing.header() == header
      and packing.views() == views
  }
}

pub spec fn frames_of(blocks: [Packed]) -> [Frame] { blocks.map(block => block.frame) }
pub spec fn views_shot(shots: [Shot]) -> [List<u16>] { shots.map(shot => shot.view) }

pub spec fn views_in(blocks: [Packed]) -> [List<u16>] {
  last = blocks.last() else return []
  views_in(blocks[..blocks.size - 1]) + views_shot(last.shots)
}

pub spec fn counts_in(views: [List<u16>]) -> [u16] { views.flat_map(view => view) }

// It's none unless the frame is what these shots come to, when they're coded after `model`. A
// label has no shots, and leads back to the first model.
pub spec fn Packed.model_after(self, model: Model) -> Model? {
  opaque

  if @frame.views == 0 {
    return if @shots.size == 0 { Model.start(model.predictor.history.geometry) } else { none }
  }

  end = try model.at(Place.start()).after_all(@shots)
  payload = try Payload.of(@frame.payload)
  if @frame.views == @shots.size and end.place.is_written_as(payload) { end.model } else { none }
}

pub spec fn model_after(geometry: Geometry, blocks: [Packed]) -> Model? {
  last = blocks.last() else return Model.start(geometry)
  last.model_after(try model_after(geometry, blocks[..blocks.size - 1]))
}

// How far coding has got after some blocks, and some shots of the next one.
pub spec fn progress_after(geometry: Geometry, blocks: [Packed], shots: [Shot]) -> Progress? {
  model = try model_after(geometry, blocks)
  model.at(Place.start()).after_all(shots)
}

pub proof fn one_more_shot(
  geometry: Geometry,
  blocks: [Packed],
  shots: [Shot],
  shot: Shot,
  before: Progress,
  after: Progress,
) {
  require progress_after(geometry, blocks, shots) == some(before), before.after(shot) == some(after)
  claim progress_after(geometry, blocks, shots + [shot]) == some(after)
  claim views_shot(shots + [shot]) == views_shot(shots) + [shot.view]
}

pub proof fn one_more_block(geometry: Geometry, blocks: [Packed], block: Packed, end: Progress) {
  require progress_after(geometry, blocks, block.shots) == some(end),
    block.frame.views == block.shots.size > 0
  require Payload.of(block.frame.payload) is some(payload) and end.place.is_written_as(payload)
  claim progress_after(geometry, blocks + [block], []) == some(end.model.at(Place.start()))
  claim views_in(blocks + [block]) == views_in(blocks) + views_shot(block.shots)
  claim frames_of(blocks + [block]) == frames_of(blocks) + [block.frame]

  prove (blocks + [block])[..blocks.size] == blocks
}

pub proof fn one_more_label(geometry: Geometry, blocks: [Packed], label: Packed, model: Model) {
  require model_after(geometry, blocks) == some(model), model.predictor.history.geometry == geometry
  require label.frame.views == 0, label.shots.size == 0
  claim progress_after(geometry, blocks + [label], [])
    == some(Model.start(geometry).at(Place.start()))
  claim views_in(blocks + [label]) == views_in(blocks)
  claim frames_of(blocks + [label]) == frames_of(blocks) + [label.frame]

  prove (blocks + [label])[..blocks.size] == blocks
}

pub proof fn is_a_packing(packing: Packing, bytes: [u8], views: [List<u16>]) {
  require packing.is_valid(), packing.bytes() == bytes, packing.views() == views
  claim is_packed(bytes, packing.header(), views)
}

pub spec fn Packed.is_next(self, block: Block, model: Model) -> Bool {
  @frame.views == block.views
    and @frame.payload == block.payload
    and @model_after(model) is not none
}

pub proof fn label_comes_apart(packed: Packed, model: Model) {
  require packed.model_after(model) is not none, packed.frame.views == 0
  claim packed.shots.size == 0
  claim packed.model_after(model) == some(Model.start(model.predictor.history.geometry))
}

pub proof fn block_comes_apart(packed: Packed, model: Model) {
  require packed.model_after(model) is not none, packed.frame.views > 0
  claim packed.frame.views == packed.shots.size
  claim model.at(Place.start()).after_all(packed.shots) is some(end)
    and Payload.of(packed.frame.payload) is some(payload)
    and end.place.is_written_as(payload)
    and packed.model_after(model) == some(end.model)
}

// Whether the reader is past the first `count` of a block's shots, and has found their views.
pub spec fn Packed.is_read_up_to(
  self,
  count: Int,
  start: Model,
  now: Progress,
  found: [List<u16>],
) -> Bool {
  0 <= count <= @shots.size
    and start.at(Place.start()).after_all(@shots[..count]) == some(now)
    and found == views_shot(@shots[..count])
}

pub proof fn shot_is_next(
  packed: Packed,
  count: Int,
  start: Model,
  now: Progress,
  found: [List<u16>],
) {
  require packed.model_after(start) is not none, count < packed.frame.views
  require packed.is_read_up_to(count, start, now, found)
  claim count < packed.shots.size
    and Payload.of(packed.frame.payload) is some(payload)
    and now.has_next(packed.shots[count], payload)
    and now.after(packed.shots[count]) is some(next)
    and packed.is_read_up_to(count + 1, start, next, found + [packed.shots[count].view])

  if Payload.of(packed.frame.payload) is some(payload) {
    views.each_shot_is_next(start.at(Place.start()), packed.shots, count, payload)
  }

  prove packed.shots[..count + 1][..count] == packed.shots[..count]
}

// The first blocks of a packing are a packing of its first views.
pub proof fn first_blocks(geometry: Geometry, blocks: [Packed], count: Int) {
  require 0 <= count <= blocks.size, model_after(geometry, blocks) is not none
  decreases blocks.size
  claim model_after(geometry, blocks[..count]) is not none
  claim views_in(blocks[..count]).is_prefix_of(views_in(blocks))

  if count < blocks.size { first_blocks(geometry, blocks[..blocks.size - 1], count) }
}

// Whether this block comes after the first `count`, which led to `model` and had the views
// `earlier`.
pub spec fn Packing.has_next(
  self,
  count: Int,
  block: Block,
  model: Model,
  earlier: [List<u16>],
) -> Bool {
  0 <= count < @blocks.size
    and @blocks[count].is_next(block, model)
    and model_after(@layout.geometry, @blocks[..count + 1]) == @blocks[count].model_after(model)
    and views_in(@blocks[..count + 1]) == earlier + views_shot(@blocks[count].shots)
}

pub proof fn block_is_next(packing: Packing, count: Int, block: Block, model: Model) {
  require packing.is_valid(), 0 <= count < packing.blocks.size
  require model_after(packing.layout.geometry, packing.blocks[..count]) == some(model)
  require packing.blocks[count].frame.views == block.views
  require packing.blocks[count].frame.payload == block.payload
  claim packing.has_next(count, block, model, views_in(packing.blocks[..count]))

  first_blocks(packing.layout.geometry, packing.blocks, count + 1)
}

pub proof fn first_counts(first: [List<u16>], all: [List<u16>]) {
  require first.is_prefix_of(all)
  claim counts_in(first).size <= counts_in(all).size
}
