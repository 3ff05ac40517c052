// How far a decoder has got with a packing.

part of decoding

// Whether it has either failed, or only read past a header and blocks with the right checksums.
internal spec fn Decoder.is_intact(self) -> Bool { @damage is not none or @blocks.is_intact() }

// Whether the input is exactly a header, blocks and an end, each with the right checksum.
pub spec fn is_whole_file(input: [u8]) -> Bool {
  any file: File { input == file.bytes() }
}

// This falls with each view that's returned, since no block has more views than the factor.
internal spec fn Decoder.work_left(self) -> Int {
  (container.block_counts + 1) * @blocks.unread().size + @ready.size
}

// The most bytes of counts that could still come out of the input so far.
internal spec fn Decoder.most_left(self) -> Int {
  detectors = @blocks.layout()?.geometry.detectors else 0
  max_expansion * @blocks.unread().size + 2 * @ready.size * detectors
}

// Whether the input so far is this packing, or the start of it.
spec fn Decoder.is_given(self, packing: Packing) -> Bool { packing.starts_with(@blocks.received) }

// Whether it has come as far as the blocks that it has read, just as their encoder did.
spec fn Decoder.is_in_step(self, packing: Packing) -> Bool {
  count = @blocks.frames.size
  @damage is none
    and @blocks.is_reading(packing.file())
    and @returned + @ready.items() == views_in(packing.blocks[..count])
    and if @coder is some(coder) {
      model_after(packing.layout.geometry, packing.blocks[..count]) == some(coder.model())
    } else {
      count == 0
    }
}

// Whether it has returned every view of the packing, and has reached its end.
internal spec fn Decoder.is_through(self, packing: Packing) -> Bool {
  @blocks.has_ended and @blocks.header == packing.header() and @returned == packing.views()
}

proof fn next_block(
  decoder: Decoder,
  packing: Packing,
  after: BlockReader,
  block: Block,
  model: Model,
) {
  require packing.is_valid(), decoder.is_in_step(packing), decoder.ready.size == 0
  require after.agrees_with(packing.file()), after.layout()?.geometry == block.geometry
  require after.frames == decoder.blocks.frames + container.frames_in(block),
    block.payload.size <= u32.max_value()
  require model
    == if decoder.coder is some(coder) { coder.model() } else { Model.start(block.geometry) }
  claim packing.has_next(decoder.blocks.frames.size, block, model, decoder.returned)

  count = decoder.blocks.frames.size
  prove count < packing.blocks.size and after.frames[count] == packing.blocks[count].frame
  block_is_next(packing, count, block, model)
}
