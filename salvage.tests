import ./container { BlockWriter, Geometry }
import ./labels { Labeler }

const layout = Layout {
  geometry: Geometry { detectors: 300, views_per_turn: 720 },
  section_length: 2,
}

// Each block has one view. The header takes 19 bytes, a label 58 and each of these blocks 15.
fn sample() -> List<u8> {
  var writer = BlockWriter.new(Header { layout })
  var labeler = Labeler.new(layout)
  var output = List<u8>()
  for payloads in [["one", "two"], ["six", "ten"]] {
    for payload in payloads {
      writer.add(1, payload, edit output)
      labeler.count_view()
    }

    writer.add(0, labeler.next(writer.offset, writer.checksum).payload(), edit output)
  }

  writer.finish(edit output)
  output
}

// Gives each block's first view and payload, with a star if it comes right after a header or label.
fn finds(input: [u8], piece_size: Int) -> Text {
  var salvager = Salvager.new(), found = List<Text>()
  for piece in input.chunks(piece_size) {
    salvager.push(piece)
    drain(edit salvager, edit found)
  }

  salvager.end_input()
  drain(edit salvager, edit found)
  found.join(" ")
}

fn drain(edit salvager: Salvager, edit found: List<Text>) {
  while salvager.next() is some(find) {
    match find {
      :views(next) => {
        star = if next.section_offset is not none { "*" } else { "" }
        found.push("{star}{next.start.views}{next.block.payload.utf8_lossy()}")
        salvager.move_past(next)
      }
      :end(point) => found.push("end{point.views}")
    }
  }
}

test "every block of an intact scan is found, from pieces of any size" {
  expect finds(sample(), each(1..70)) == "*0one 1two *2six 3ten end4"
}

test "a flipped bit loses its own block and the rest of that section" {
  (from, to, left) = each(
    (0, 34, "*2six 3ten end4"),
    (34, 49, "*0one *2six 3ten end4"),
    (49, 122, "*0one 1two end4"),
    (122, 137, "*0one 1two *2six end4"),
    (137, 207, "*0one 1two *2six 3ten"),
  )
  for bit in 8 * from..8 * to {
    var damaged = sample()
    damaged[bit / 8] ^= u8(1) << (bit % 8)
    expect finds(damaged, 1) == left and finds(damaged, 1000) == left
  }
}

test "a size that reaches past the end of the input hides nothing" {
  var damaged = sample()
  damaged.store_le32(23, 1200)
  expect finds(damaged, each(1, 1000)) == "*2six 3ten end4"
}

test "bytes that look like the start of a header are passed over" {
  expect finds(concat(["RAYRAYS", [1], "RAYS", sample()]), each(1, 1000)) == finds(sample(), 1000)
}
