// What an encoder has done so far, and where that leaves it in a section.

part of encoding

// The views that an encoder has been given, and all that it has put out.
internal spec fn Encoder.added(self) -> [List<u16>] { @packer.added() }
internal spec fn Encoder.written(self) -> [u8] { @packer.written() }
internal spec fn Encoder.header(self) -> Header { @packer.blocks.header }

// Whether the views so far make a whole number of sections.
spec fn Encoder.is_between_sections(self) -> Bool {
  @layout.section_length is some(length) and @added().size % length == 0
}

spec fn Encoder.is_section_full(self) -> Bool { @labeler is some(labeler) and labeler.is_full() }

// Whether the labeler knows how far into a section the views have come.
spec fn Encoder.is_counted_by(self, labeler: Labeler) -> Bool {
  @added().size % labeler.section_length()
      == if labeler.is_full() { 0 } else { labeler.views_in_section }
    and (labeler.views_in_section > 0 or @coder.predictor == Predictor.new(@layout.geometry))
}

// What the next view will be predicted by. Each section starts with a new one.
spec fn Encoder.next_predictor(self) -> Predictor {
  if @is_between_sections() { Predictor.new(@layout.geometry) } else { @coder.predictor }
}

proof fn one_more_in_section(views: Int, length: Int) {
  require views >= 0, length > 0
  claim (views + 1) % length == if views % length + 1 == length { 0 } else { views % length + 1 }
}
