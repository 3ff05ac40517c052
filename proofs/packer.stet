// How far a packer has got with a packing.

part of packer

// The views that it has been given, and all that it has put out.
pub spec fn Packer.added(self) -> [List<u16>] { views_in(@packed) + views_shot(@shots) }
pub spec fn Packer.written(self) -> [u8] { @blocks.written() }

spec fn Packer.is_on_course(self) -> Bool {
  @blocks.frames == frames_of(@packed)
    and File { header: @blocks.header, frames: @blocks.frames }.is_within_limits()
    and @shots.size == @views_in_block
    and progress_after(@geometry(), @packed, @shots) == some(@model.at(@writer.place()))
}
