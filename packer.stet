// Codes views into blocks, and writes those and any labels. Whatever the order of its calls, what
// comes out is a packing of the views that went in.

part proofs/packer

import ./coding/streams { Place, Writer }
import ./container { BlockWriter, File, Geometry, Header }
import ./labels { Labeler }
import ./prediction/mirror { Center }
import ./proofs/packings {
  Packed, Packing, frames_of, is_a_packing, is_packed, one_more_block, one_more_label,
  one_more_shot, progress_after, views_in, views_shot,
}
import ./views { Model, Shot, ViewCoder, max_view_bits }

pub type Packer {
  pub readonly blocks: BlockWriter,

  // The block that's being filled.
  writer: Writer,
  pub readonly views_in_block: u32,

  // What went into the blocks that have been written, and into that one.
  packed: ProofOnly<List<Packed>> = proof_only([]),
  shots: ProofOnly<List<Shot>> = proof_only([]),

  // The state that a decoder will be in after those, which the next view's coder has to be in.
  pub readonly model: ProofOnly<Model>,
}
  claim @is_on_course()
  claim @model.predictor.history.geometry == @geometry()
  claim @views_in_block <= container.views_per_block(@geometry())
  claim @writer.bits_used() <= @views_in_block * max_view_bits(@geometry().detectors)
  claim every method { @blocks.header == old @blocks.header }

pub fn Packer.new(take header: Header) -> Packer {
  claim result.blocks.header == header and result.model == Model.start(header.layout.geometry)
  claim result.added() == [] and result.written() == [] and result.views_in_block == 0

  Packer {
    model: proof_only(Model.start(header.layout.geometry)),
    blocks: BlockWriter.new(header),
    writer: Writer.new(),
    views_in_block: 0,
  }
}

fn Packer.geometry(self) -> Geometry { @blocks.header.layout.geometry }

pub fn Packer.is_block_full(self) -> Bool {
  @views_in_block >= container.views_per_block(@geometry())
}

pub fn Packer.add_view(edit self, view: [u16], center: Center, edit coder: ViewCoder) {
  proved require coder.model() == @model and view.size == coder.predictor.detectors
  proved require not @is_block_full()
  claim coder.model() == @model and @views_in_block == old @views_in_block + 1
  claim @added() == (old self).added() + [view] and @written() == (old self).written()
  claim coder.predictor.is_scored(old coder.predictor, view)
  claim every number, was_used in coder.predictor.weighed_opposite() {
    was_used == (old coder.predictor).opposite_leads(number)
  }

  coder.write(view, center, edit @writer)
  proof one_more_shot(
    (old self).geometry(),
    @packed,
    @shots,
    Shot { view, center },
    @model.at((old @writer).place()),
    coder.model().at(@writer.place()),
  )
  @shots = proof_only(@shots + [Shot { view, center }])
  @model = proof_only(coder.model())
  @views_in_block += 1
}

// Writes the block that's being filled, unless it's empty.
pub fn Packer.end_block(edit self, edit output: List<u8>) {
  claim @views_in_block == 0 and @added() == (old self).added() and @model == old @model
  claim (old output).is_prefix_of(output)
    and @written() == (old self).written() + output[old output.size..]

  if @views_in_block == 0 { return }
  spec end = @model.at(@writer.place())
  payload = replace(edit @writer, Writer.new()).finish()
  @blocks.add(replace(edit @views_in_block, 0), payload, edit output)

  spec block = Packed { shots: @shots, frame: @blocks.frames[@packed.size] }
  proof one_more_block((old self).geometry(), @packed, block, end)
  @packed = proof_only(@packed + [block])
  @shots = proof_only([])
}

// Ends a section. Any view after this takes a new coder.
pub fn Packer.add_label(edit self, edit labeler: Labeler, edit output: List<u8>) {
  proved require @views_in_block == 0 and labeler.layout == @blocks.header.layout
  claim labeler.views_in_section == 0 and labeler.layout == old labeler.layout
  claim @views_in_block == 0 and @added() == (old self).added()
  claim @model == Model.start(@geometry())
  claim (old output).is_prefix_of(output)
    and @written() == (old self).written() + output[old output.size..]

  @blocks.start(edit output)
  @blocks.add(0, labeler.next(@blocks.offset, @blocks.checksum).payload(), edit output)

  spec label = Packed { shots: [], frame: @blocks.frames[@packed.size] }
  proof one_more_label((old self).geometry(), @packed, label, @model)
  @packed = proof_only(@packed + [label])
  @model = proof_only(Model.start((old self).geometry()))
}

// Writes the scan's last block.
pub fn Packer.finish(take self, edit output: List<u8>) {
  proved require @views_in_block == 0
  claim (old output).is_prefix_of(output)
  claim is_packed(@written() + output[old output.size..], @blocks.header, @added())

  spec (written, added) = (@written(), @added())
  @blocks.finish(edit output)
  proof is_a_packing(
    Packing { layout: @blocks.header.layout, stored_memo: @blocks.header.memo, blocks: @packed },
    written + output[old output.size..],
    added,
  )
}
