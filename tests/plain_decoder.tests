// A decoder for every version of the format, written the slow and obvious way. It shares no code
// with the package, and trusts its input.

import crc
import ./plain_model { Model }

// Reads a number whose lowest bit is first.
fn read_bits(bytes: [u8], edit at: Int, width: Int) -> Int {
  var number = 0
  for i in 0..width {
    number += Int((bytes[(at + i) / 8] >> ((at + i) % 8)) & 1) << i
  }

  at += width
  number
}

type Odds { tallies: List<Int>, starts: List<Int> = [], seen: Int = 0, period: Int = 8 }

fn Odds.new() -> Odds {
  var odds = Odds { tallies: List.filled_by(32, token => max(17 - token, 1)) }
  odds.share()
  odds
}

fn Odds.share(edit self) {
  total = @tallies.sum()
  scale = (32_768 - 32) * 65_536 / total
  @starts = List.filled_by(32, token => token + @tallies[..token].sum() * scale / 65_536) + [32_768]
  if total > 32_768 { @tallies = @tallies.map(tally => tally / 2) }
}

fn Odds.learn(edit self, token: Int) {
  @tallies[token] += 4
  @seen += 1
  if @seen == @period {
    @share()
    (@seen, @period) = (0, min(2 * @period, 512))
  }
}

// `at` is the position in the file of the lane's next byte.
type Lane { at: Int, offset: Int = 0, range: Int = 1 << 56 }

fn Lane.take_bytes(edit self, file: [u8], count: Int) {
  for byte in file[@at..@at + count] { @offset = 256 * @offset + byte }
  @at += count
}

fn Lane.token(edit self, file: [u8], starts: [Int]) -> Int {
  step = @range / 32_768
  var token = 0
  while step * starts[token + 1] <= @offset { token += 1 }
  @offset -= step * starts[token]
  @range = step * (starts[token + 1] - starts[token])
  if @range < 1 << 24 {
    @take_bytes(file, 4)
    @range <<= 32
  }

  token
}

// `bit` is the position in the file of the next bit that isn't range-coded.
type Streams { lanes: List<Lane>, bit: Int }

fn Streams.open(file: [u8], payload_at: Int) -> Streams {
  var lanes = List<Lane>(), at = payload_at
  for _ in 0..4 {
    var lane = Lane { at: at + 4 }
    lane.take_bytes(file, 7)
    lanes.push(lane)
    at += 4 + Int(file.load_le32(at))
  }

  Streams { lanes, bit: 8 * at }
}

fn half_octaves(n: Int) -> Int {
  octave = n.bit_width() - 1
  2 * octave + Int(2 * n >= 3 * (1 << octave))
}

type State { model: Model, center: Int, spreads: List<Int>, odds: Map<(Int, Int), Odds> = Map() }

fn State.read_code(edit self, file: [u8], edit streams: Streams, x: Int, predicted: Int) -> Int {
  spread = half_octaves(@spreads[x] + 1)
  edit odds = @odds.get_or_insert_by((half_octaves(predicted + 1) / 2, spread), () => Odds.new())
  token = streams.lanes[x % 4].token(file, odds.starts)
  odds.learn(token)

  shift = max(spread / 2 - 3, 0)
  (first, width) = if token < 16 { (token, 0) } else { (15 + (1 << (token - 16)), token - 16) }
  (first << shift) + read_bits(file, edit streams.bit, shift + width)
}

fn State.read_view(edit self, file: [u8], edit streams: Streams, is_first: Bool) -> List<Int> {
  if read_bits(file, edit streams.bit, 1) == 1 { @center = read_bits(file, edit streams.bit, 24) }

  var view = List<Int>(), rough = List<Int>()
  for x in 0..@spreads.size {
    predicted = @model.predict(x, @center)
    code = @read_code(file, edit streams, x, predicted)
    view.push(
      (predicted + if code % 2 == 0 { code / 2 } else { -(code + 1) / 2 }).floor_mod(65_536)
    )
    rough.push(@spreads[x] / 2 + code)
  }

  for x in 0..view.size {
    near = [-2, -1, 0, 1, 2].map(side => rough[(x + side).clamp(0, view.size - 1)])
    smoothed = (near[0] + 2 * near[1..4].sum() + near[4]) / 8
    @spreads[x] = if is_first { 4 * view[x].isqrt() } else { smoothed }
  }

  @model.learn(view, @center)
  view
}

fn State.new(width: Int, turn: Int) -> State {
  State {
    model: Model.new(width, turn),
    center: 128 * (width - 1),
    spreads: List.filled(width, 32_768),
  }
}

// Where the memo's size is, in a version that has one.
fn memo_at(file: [u8]) -> Int {
  if file[4] % 2 == 0 { 15 } else { 11 }
}

fn stored_memo(file: [u8]) -> [u8] {
  if file[4] < 3 { return [] }
  file[memo_at(file) + 4..][..file.load_le32(memo_at(file))]
}

pub fn memo(file: [u8]) -> List<u8> {
  var rest = stored_memo(file), bytes = List<u8>()
  while rest.size > 0 {
    (byte, size) = if rest[0] == 1 { (191 + rest[1], 2) } else { (rest[0] +% 192, 1) }
    bytes.push(byte)
    rest = rest[size..]
  }

  bytes
}

// `starts` has the offset of each section before this label.
fn check_label(file: [u8], at: Int, starts: [Int], views: Int) {
  var lowest_bit = 1
  while starts.size % (2 * lowest_bit) == 0 { lowest_bit *= 2 }

  expect file[at + 8..at + 18] == file[5..15]
  expect [18, 26, 34, 42].map(field => Int(file.load_le64(at + field))) == [
    views,
    at + crc.crc32(0, stored_memo(file)),
    starts[starts.size - 1],
    starts[starts.size - lowest_bit],
  ]
  expect file[at + 50..at + 54] == file[at - 4..at]
}

pub fn decode(file: [u8]) -> List<u16> {
  (has_sections, width, turn) = (file[4] % 2 == 0, Int(file.load_le16(5)), Int(file.load_le32(7)))
  var state = State.new(width, turn), counts = List<u16>(), starts: List<Int> = [0]
  var at = if has_sections { 19 } else { 15 }
  if file[4] >= 3 { at += 4 + stored_memo(file).size }
  while file.load_le32(at + 4) > 0 {
    if file.load_le32(at) == 0 {
      check_label(file, at, starts, counts.size / width)
      starts.push(at)
      state = State.new(width, turn)
    } else {
      var streams = Streams.open(file, at + 8)
      for _ in 0..file.load_le32(at) {
        number = counts.size / width
        place = if has_sections { number % Int(file.load_le32(11)) } else { number }
        counts.extend(state.read_view(file, edit streams, place == 0).map(count => u16(count)))
      }
    }

    at += 12 + Int(file.load_le32(at + 4))
  }

  counts
}
