// How far an encoder has got with a packing.

part of rayscan

// The views that an encoder has been given, and all that it has put out.
spec fn Encoder.added(self) -> [List<u16>] { views_in(@packed) + views_shot(@shots) }
spec fn Encoder.written(self) -> [u8] { @blocks.written() }

// Whether the views so far make a whole number of sections.
spec fn Encoder.is_between_sections(self) -> Bool {
  @layout.section_length is some(length) and @added().size % length == 0
}

spec fn Encoder.is_section_full(self) -> Bool { @labeler is some(labeler) and labeler.is_full() }

// Whether the labeler knows how far into a section the views have come.
spec fn Encoder.is_counted_by(self, labeler: Labeler) -> Bool {
  @added().size % labeler.section_length
      == if labeler.is_full() { 0 } else { labeler.views_in_section }
    and (labeler.views_in_section > 0 or @coder.predictor == Predictor.new(@layout.geometry))
}

// What the next view will be predicted by. Each section starts with a new one.
spec fn Encoder.next_predictor(self) -> Predictor {
  if @is_between_sections() { Predictor.new(@layout.geometry) } else { @coder.predictor }
}

spec fn Encoder.is_on_course(self) -> Bool {
  @blocks.frames == frames_of(@packed)
    and File { header: @blocks.header, frames: @blocks.frames }.is_within_limits()
    and @shots.size == @views_in_block
    and progress_after(@layout.geometry, @packed, @shots)
      == some(@coder.model().at(@writer.place()))
}

pub spec fn stands_for(bytes: [u8], geometry: Geometry, counts: [u16], memo: [u8]) -> Bool {
  any packing: Packing {
    packing.is_valid()
      and packing.bytes() == bytes
      and packing.layout.geometry == geometry
      and counts_in(packing.views()) == counts
      and packing.memo() == memo
  }
}
