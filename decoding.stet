// Unpacks a scan a view at a time, from its start to its end, and refuses any damage.

part proofs/decoding

import ./block_views { fit_one_block, views_of }
import ./coding/streams
import ./container { Block, BlockReader, Damaged, File, Geometry }
import ./memos
import ./proofs/packings { Packing, block_is_next, first_blocks, model_after, views_in }
import ./views { Model, ViewCoder }

// No file unpacks to more than this many times its size. The most would come from the smallest
// block, if that had all the counts that one can, at two bytes each.
pub const max_expansion =
  (2 * container.block_counts).ceil_div(container.frame_size + streams.least_payload_size)

// Other claims take their limits from these, which mustn't loosen them. README.md gives the last.
claim container.block_counts == 65_536 and streams.least_payload_size == 44
claim max_expansion == 2341

pub type Decoder {
  internal readonly blocks: BlockReader,
  coder: ViewCoder? = none,

  // The views of the latest block that haven't been handed out.
  ready: Deque<List<u16>> = Deque(),
  damage: Damaged? = none,

  // The views that `next` has returned.
  internal readonly returned: ProofOnly<List<List<u16>>> = proof_only([]),
}
  claim every packing: Packing {
    if @is_given(packing) { @is_in_step(packing) }
  }

  claim if @coder is some(coder) { @blocks.layout()?.geometry == coder.geometry() }

  claim every pub method {
    if (old self).is_intact() { @is_intact() }
  }

  // More input doesn't make it forget a failure.
  claim every pub method { old @damage is none or @damage == old @damage }

  // No more than one block of views is held back.
  claim @ready.size == 0
    or (@blocks.layout() is some(layout) and fit_one_block(@ready.items(), layout.geometry))

pub fn Decoder.new() -> Decoder {
  claim result.blocks.received == [] and result.returned == [] and result.is_intact()

  Decoder { blocks: BlockReader.new() }
}

// Takes the next piece of a packed scan, of any size. It's kept until `next` has used it.
pub fn Decoder.push(edit self, bytes: [u8]) {
  claim @blocks.bytes_kept() <= 2 * (old @blocks).unread().size + bytes.size
  claim @blocks.received == old @blocks.received + bytes and @returned == old @returned
  claim @most_left() == (old self).most_left() + max_expansion * bytes.size

  @blocks.push(bytes)
}

// Returns the next view, or none if more input is needed or the scan has ended. A view is only
// returned once its whole block has passed its checks. After one failure, every call fails.
pub fn Decoder.next(edit self) -> List<u16>? fails Damaged {
  claim terminates
  claim if succeeds and result is not none { @work_left() < (old self).work_left() }
  claim if succeeds {
    @most_left() + 2 * (result?.size else 0) <= (old self).most_left()
  }

  claim @blocks.received == old @blocks.received
  claim if succeeds {
    @returned == old @returned + if result is some(view) { [view] } else { [] }
  }

  // However a packed scan is divided into pieces, its views come out exactly and in order, and all
  // of them do once it has all gone in.
  claim every packing: Packing {
    if (old self).is_given(packing) {
      succeeds
        and @returned.is_prefix_of(packing.views())
        and (result is not none
          or @blocks.received.size < packing.bytes().size
          or @is_through(packing))
    }
  }

  // If it asks for more input, it has less than a block that's still to be read.
  claim if succeeds and result is none { @blocks.unread().size < container.max_block_size }
  claim @blocks.bytes_kept() == (old @blocks).bytes_kept()

  claim if succeeds and result is none and @blocks.has_ended { @blocks.unread().size == 0 }

  // A failure is final.
  claim if fails { @damage is not none }
  claim if old @damage is not none { fails and identical(self, old self) }

  if @damage is some(damage) { fail damage }
  while @ready.is_empty() {
    decreases @blocks.unread().size
    invariant @most_left() <= (old self).most_left()

    has_read = @read_block() catch damage {
      @damage = damage
      fail damage
    }

    if not has_read { break }
  }

  prove every packing: Packing {
    if @is_given(packing) {
      (@returned + @ready.items()).is_prefix_of(packing.views())
        and (@ready.size > 0
          or @blocks.received.size < packing.bytes().size
          or @is_through(packing))
    }
  } by {
    first_blocks(packing.layout.geometry, packing.blocks, @blocks.frames.size)
  }

  view = try @ready.pop_front()
  @returned = proof_only(@returned + [view])
  view
}

// Returns the scan's shape, once `next` has read its header.
pub fn Decoder.geometry(self) -> Geometry? { @blocks.layout()?.geometry }

// Returns the scan's memo, which is empty if it has none. It's known once `next` has returned a
// view, or `finish` has succeeded.
pub fn Decoder.memo(self) -> List<u8>? {
  // Given any part of a packed scan, it has that scan's memo by its first view, and never another.
  claim every packing: Packing {
    if @is_given(packing) {
      if result is some(memo) { memo == packing.memo() } else { @returned.size == 0 }
    }
  }

  if not @blocks.is_header_confirmed { return none }
  memos.restore(try @blocks.header?.memo)
}

// Call this when the input has run out. It fails unless that was one whole scan. Any views that you
// haven't taken are checked and dropped.
pub fn Decoder.finish(edit self) -> ignorable Geometry fails Damaged {
  claim terminates
  claim if succeeds and (old self).is_intact() { is_whole_file(@blocks.received) }

  // It never passes a scan that `next` has refused, even one whose checksums are right.
  claim if succeeds { @damage is none and @memo() is not none }
  claim @blocks.received == old @blocks.received
  claim every packing: Packing {
    if (old self).is_given(packing) {
      if @blocks.received == packing.bytes() {
        succeeds and result == packing.layout.geometry and @blocks.header == packing.header()
      } else {
        fails :truncated
      }
    }
  }

  while @next() is not none {
    decreases @work_left()
    invariant @blocks.received == old @blocks.received
      and (not (old self).is_intact() or @is_intact())
  }

  if @blocks.has_ended and @blocks.header is some(header) {
    prove if @blocks.is_intact() {
      @blocks.received == File { header, frames: @blocks.frames }.bytes()
    }

    return header.layout.geometry
  }

  fail :truncated
}

// Returns false if there was no block to read.
fn Decoder.read_block(edit self) -> Bool fails Damaged {
  require @ready.is_empty()
  claim if succeeds { @work_left() <= (old self).work_left() }
  claim if succeeds { @most_left() <= (old self).most_left() }
  claim if succeeds and (old @blocks).is_intact() { @blocks.is_intact() }
  claim if succeeds and @blocks.has_ended { @blocks.unread().size == 0 }
  claim if succeeds and result { @blocks.unread().size < (old @blocks).unread().size }
  claim if succeeds and not result { @blocks.unread().size < container.max_block_size }
  claim @blocks.received == old @blocks.received and @returned == old @returned
  claim every packing: Packing {
    if (old self).is_given(packing) {
      succeeds and (result or @blocks.has_ended or @blocks.received.size < packing.bytes().size)
    }
  }

  spec count = @blocks.frames.size
  prove every packing: Packing {
    if @is_given(packing) { @blocks.is_reading(packing.file()) }
  }

  block = @blocks.next() else return false
  var coder = @coder.take() else ViewCoder.new(block.geometry)
  prove every packing: Packing {
    if (old self).is_given(packing) { packing.has_next(count, block, coder.model(), @returned) }
  } by {
    next_block(old self, packing, @blocks, block, coder.model())
  }

  @ready = views_of(block, edit coder) else fail :corrupt(block.offset)
  @coder = coder
  true
}
