// How far an encoder has got with a packing.

part of encoding

// The views that an encoder has been given, and all that it has put out.
internal spec fn Encoder.added(self) -> [List<u16>] { views_in(@packed) + views_shot(@shots) }
internal spec fn Encoder.written(self) -> [u8] { @blocks.written() }

// Whether the views so far make a whole number of sections.
spec fn Encoder.is_between_sections(self) -> Bool {
  @layout.section_length is some(length) and @added().size % length == 0
}

spec fn Encoder.is_section_full(self) -> Bool { @labeler is some(labeler) and labeler.is_full() }

// Whether the labeler knows how far into a section the views have come.
spec fn Encoder.is_counted_by(self, labeler: Labeler) -> Bool {
  @added().size % labeler.section_length
      == if labeler.is_full() { 0 } else { labeler.views_in_section }
    and (labeler.views_in_section > 0 or @coder.predictor == Predictor.new(@layout.geometry))
}

// What the next view will be predicted by. Each section starts with a new one.
spec fn Encoder.next_predictor(self) -> Predictor {
  if @is_between_sections() { Predictor.new(@layout.geometry) } else { @coder.predictor }
}

spec fn Encoder.is_on_course(self) -> Bool {
  @blocks.frames == frames_of(@packed)
    and File { header: @blocks.header, frames: @blocks.frames }.is_within_limits()
    and @shots.size == @views_in_block
    and progress_after(@layout.geometry, @packed, @shots)
      == some(@coder.model().at(@writer.place()))
}
