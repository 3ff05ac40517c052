// The streams that a run of views is coded into.
//
// Detectors take turns among four range coders, called lanes. Decoding a token has to wait for the
// one before it in its lane, so this lets the processor work on four at once. A payload has each
// lane's size (4 bytes, lowest first) and message, and then the bits that aren't range-coded.

part proofs/streams

import ./bits { BitReader, BitWriter }
import ./odds { Part }
import ./range_coder { Interval, RangeDecoder, RangeEncoder }

pub const lane_count = 4

// Each lane has its size, and a message of at least seven bytes.
const least_lane_size = 4 + 7
pub const least_payload_size = lane_count * least_lane_size

pub data Writer { lanes: [RangeEncoder; lane_count], bits: BitWriter }

pub spec fn Writer.bits_used(self) -> Int {
  @lanes[0].bits_used()
    + @lanes[1].bits_used()
    + @lanes[2].bits_used()
    + @lanes[3].bits_used()
    + @bits.bits_used()
}

pub fn Writer.new() -> Writer {
  claim result.bits_used() == 0 and result.place() == Place.start()

  Writer {
    lanes: [RangeEncoder.new(), RangeEncoder.new(), RangeEncoder.new(), RangeEncoder.new()],
    bits: BitWriter.new(),
  }
}

// Deals a view's parts out to the lanes.
pub fn Writer.put_parts(edit self, parts: [Part]) {
  claim @bits_used() <= (old self).bits_used() + 16 * parts.size
  claim @place() == (old self).place().with_parts(parts)

  for first, edit lane in @lanes { lane.put_every(lane_count, parts, first) }
}

// Returns the payload.
pub fn Writer.finish(take self) -> List<u8> {
  proved require @bits_used() <= u32.max_value()
  claim Payload.of(result) is some(payload) and @place().is_written_as(payload)
  claim result.size <= least_payload_size + @bits_used().ceil_div(8)

  spec var messages: List<List<u8>> = []
  var payload = List<u8>()
  for number, edit lane in @lanes {
    invariant identical(@lanes[number..], (old @lanes)[number..])
    invariant 8 * payload.size
      <= (old @lanes)[..number].sum(done => 8 * least_lane_size + done.bits_used())
    invariant messages.size == number
      and payload == messages.flat_map(message => with_size(message))
    invariant every k, message in messages {
      (old @lanes)[k].interval().is_written_as(message) and 7 <= message.size <= u32.max_value()
    }

    message = replace(edit lane, RangeEncoder.new()).finish()
    payload.put_le32(u32(message.size))
    payload.extend(message)
    spec messages = messages + [message]
  }

  rest = @bits.finish()
  proof payload_comes_apart(messages, rest)
  payload.extend(rest)
  payload
}

pub data Reader { lanes: [RangeDecoder; lane_count], bits: BitReader }

// Returns none if the payload doesn't have four messages.
pub fn Reader.open(payload: [u8]) -> Reader? {
  claim result is none or payload.size >= least_payload_size
  claim if Payload.of(payload) is some(parts) {
    result is some(reader) and reader.payload() == parts and reader.place() == Place.start()
  }

  (first, after_first) = try open_lane(payload)
  (second, after_second) = try open_lane(after_first)
  (third, after_third) = try open_lane(after_second)
  (fourth, rest) = try open_lane(after_third)
  Reader { lanes: [first, second, third, fourth], bits: BitReader.new(rest) }
}

// Also returns the bytes after the lane.
fn open_lane(bytes: [u8]) -> (RangeDecoder, [u8])? {
  claim if lane_end(bytes) is some(end) {
    result is some((lane, rest))
      and lane.message == bytes[4..end]
      and lane.interval() == Interval.whole()
      and rest == bytes[end..]
  }

  end = 4 + Int(try bytes.le32(0))
  (try RangeDecoder.open(try bytes.slice(4, end)), bytes[end..])
}

// Whether all of the payload has been read, and no more.
pub fn Reader.is_finished(self) -> Bool {
  claim result == @place().is_written_as(@payload())

  @lanes.all(lane => lane.is_finished()) and @bits.is_finished()
}
