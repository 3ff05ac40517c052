// What the five streams come to together. A writer and a reader are in step if they're at the same
// place.

part of streams

pub spec data Place { lanes: List<Interval>, stream: List<Int> } where lanes.size == lane_count

// A payload, taken apart.
pub spec data Payload { messages: List<List<u8>>, bits: List<u8> }

pub spec fn Place.start() -> Place {
  Place { lanes: range_list(0, lane_count).map(_ => Interval.whole()), stream: [] }
}

pub spec fn Place.with_parts(self, parts: [Part]) -> Place {
  Place {
    lanes: range_list(0, lane_count).map(k => @lanes[k].narrowed_by(lane_count, parts, k)),
    stream: @stream,
  }
}

pub spec fn Place.with_bits(self, more: [Int]) -> Place {
  Place { lanes: @lanes, stream: @stream + more }
}

// Whether a writer that has come to this place could go on to write the payload.
pub spec fn Place.leads_to(self, payload: Payload) -> Bool {
  payload.messages.size == lane_count
    and (every k in 0..lane_count { @lanes[k].leads_to(payload.messages[k]) })
    and bits.leads_to(@stream, payload.bits)
}

// Whether this is the payload of a writer that stops here.
pub spec fn Place.is_written_as(self, payload: Payload) -> Bool {
  claim if result { @leads_to(payload) }

  payload.messages.size == lane_count
    and (every k in 0..lane_count { @lanes[k].is_written_as(payload.messages[k]) })
    and bits.is_written_as(@stream, payload.bits)
}

pub spec fn Writer.place(self) -> Place {
  Place { lanes: range_list(0, lane_count).map(k => @lanes[k].interval()), stream: @bits.stream() }
}

pub spec fn Reader.place(self) -> Place {
  Place { lanes: range_list(0, lane_count).map(k => @lanes[k].interval()), stream: @bits.stream() }
}

pub spec fn Reader.payload(self) -> Payload {
  Payload { messages: range_list(0, lane_count).map(k => @lanes[k].message), bits: @bits.bytes }
}

pub spec fn Payload.of(bytes: [u8]) -> Payload? { take_apart(bytes, lane_count) }

spec fn take_apart(bytes: [u8], lanes: Int) -> Payload? {
  decreases lanes

  if lanes <= 0 { return Payload { messages: [], bits: bytes } }
  end = try lane_end(bytes)
  rest = try take_apart(bytes[end..], lanes - 1)
  Payload { messages: [bytes[4..end]] + rest.messages, bits: rest.bits }
}

spec fn lane_end(bytes: [u8]) -> Int? {
  if bytes.size < 4 { return none }
  end = 4 + little_endian(bytes[..4])
  if 11 <= end <= bytes.size { end } else { none }
}

spec fn with_size(message: [u8]) -> [u8] { big_endian_bytes(message.size, 4).reversed() + message }

proof fn payload_comes_apart(messages: [List<u8>], rest: [u8]) {
  require every message in messages { 7 <= message.size <= u32.max_value() }
  claim take_apart(messages.flat_map(message => with_size(message)) + rest, messages.size)
    == some(Payload { messages, bits: rest })

  if messages.first() is some(first) {
    payload_comes_apart(messages[1..], rest)
    later = messages[1..].flat_map(message => with_size(message)) + rest
    all = with_size(first) + later
    prove messages.flat_map(message => with_size(message)) + rest == all
    prove little_endian(all[..4]) == first.size
  }
}

pub proof fn earlier_places_lead_there(place: Place, parts: [Part], more: [Int], payload: Payload) {
  require place.with_parts(parts).with_bits(more).leads_to(payload)
  claim place.with_parts(parts).leads_to(payload) and place.leads_to(payload)

  prove every k in 0..lane_count { place.lanes[k].leads_to(payload.messages[k]) } by {
    range_coder.earlier_intervals_lead_there(
      place.lanes[k],
      lane_count,
      parts,
      k,
      payload.messages[k],
    )
  }
}
