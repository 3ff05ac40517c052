// Turns a block back into its views. The decoder, ranges and rescues all do that in this one way.

import ./coding/streams { Payload, Reader }
import ./container { Block, Geometry }
import ./proofs/packings { Packed, block_comes_apart, label_comes_apart, shot_is_next, views_shot }
import ./views { ViewCoder }

pub spec fn fit_one_block(views: [List<u16>], geometry: Geometry) -> Bool {
  views.size * geometry.detectors <= container.block_counts
    and every view in views { view.size == geometry.detectors }
}

// Returns none if no encoder wrote the block. A label has no views, and starts the coder afresh.
pub fn views_of(block: Block, edit coder: ViewCoder) -> Deque<List<u16>>? {
  // With another geometry, a block can decode to counts that nobody packed.
  proved require block.geometry == coder.geometry()
  spec start = (old coder).model()
  claim coder.geometry() == (old coder).geometry()
  claim result is none or block.is_label() or block.payload.size >= streams.least_payload_size
  claim if result is some(views) {
    views.size == block.views and every view in views { view.size == coder.geometry().detectors }
  }

  claim every packed: Packed {
    if packed.is_next(block, start) {
      result is some(found)
        and found.items() == views_shot(packed.shots)
        and packed.model_after(start) == some(coder.model())
    }
  } by {
    if block.is_label() {
      label_comes_apart(packed, start)
    } else {
      block_comes_apart(packed, start)
    }

    prove packed.shots[..packed.shots.size] == packed.shots
  }

  if block.is_label() {
    coder = ViewCoder.new(coder.geometry())
    return Deque()
  }

  var reader = try Reader.open(block.payload)
  var decoded = Deque<List<u16>>()
  for count in 0..block.views {
    invariant coder.geometry() == (old coder).geometry() and decoded.size == count
    invariant every view in decoded { view.size == coder.geometry().detectors }
    invariant every packed: Packed {
      if packed.is_next(block, start) {
        Payload.of(block.payload) == some(reader.payload())
          and packed.is_read_up_to(count, start, coder.model().at(reader.place()), decoded.items())
      }
    }

    spec now = coder.model().at(reader.place())
    prove every packed: Packed {
      if packed.is_next(block, start) {
        count < packed.shots.size
          and now.has_next(packed.shots[count], reader.payload())
          and now.after(packed.shots[count]) is some(next)
          and packed.is_read_up_to(
            count + 1,
            start,
            next,
            decoded.items() + [packed.shots[count].view],
          )
      }
    } by {
      shot_is_next(packed, count, start, now, decoded.items())
    }

    decoded.push_back(try coder.read(edit reader))
  }

  if reader.is_finished() { decoded } else { none }
}
