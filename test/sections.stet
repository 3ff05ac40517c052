// Runs long scans in sections through the built package. It fails if packing, a range or a rescue
// keeps more than about half a turn, if memory grows with the number of sections, or if a range
// asks for too much of the file.

import rayscan { Encoder, Geometry, Memo, Rescue, ScanFile }
import ../demo/phantom { Scanner }
import ./memory { allowed_growth, memory_in_use }

// The turn dwarfs everything else. Each section is long enough to fill the store of past views.
const large = Geometry { detectors: 2048, views_per_turn: 16_400 }
const large_section = 9000
const large_views = 3 * large_section

fn is_half_a_turn(job: Str, bytes: Int) -> Bool {
  turns = F64(bytes) / F64(2 * large.detectors * large.views_per_turn)
  Console.print("{job} kept {turns.to_fixed(2)} of a turn")
  turns < 0.6
}

// The view never changes, so the packed file is small.
fn each_job_keeps_half_a_turn() -> Bool {
  view = List.filled(large.detectors, u16(50_000))
  start = memory_in_use()

  var encoder = Encoder.new(large, section_length: large_section), file = List<u8>(), packing = 0
  for number in 0..large_views {
    encoder.add(view, edit file)
    if number % 100 == 0 { packing = max(packing, memory_in_use()) }
  }

  encoder.finish(edit file)
  [
    is_half_a_turn("packing", packing - start),
    is_half_a_turn("a range", peak_of_range(file) - start),
    is_half_a_turn("a rescue", peak_of_rescue(file) - start),
  ].all(passed => passed)
}

// The range fails as cut short if it asks for bytes that aren't there.
fn part_of(file: [u8], at: Size, size: Size) -> List<u8> {
  copy (file.slice(at, at + size) else [])
}

fn peak_of_range(file: [u8]) -> Int {
  scan = ScanFile.open(file.size, (at, size) => part_of(file, at, size))
  var range = scan.range(100, large_views - 100, (at, size) => part_of(file, at, size)), peak = 0
  while range.next((at, size) => part_of(file, at, size)) is not none {
    if range.views_left % 100 == 0 { peak = max(peak, memory_in_use()) }
  }

  peak
}

fn peak_of_rescue(file: [u8]) -> Int {
  var rescue = Rescue.new(), peak = 0
  for piece in file.chunks(4096) {
    rescue.push(piece)
    while rescue.next() is :view(number, _) {
      if number % 100 == 0 { peak = max(peak, memory_in_use()) }
    }
  }

  if rescue.next_number != large_views { panic("the rescue stopped early") }
  peak
}

// With a section for each view, even four bytes kept for each would show.
const narrow = Scanner { geometry: Geometry { detectors: 8, views_per_turn: 360 }, center: 3.6 }
const narrow_views = 300_000

fn stays_level() -> Bool {
  var encoder = Encoder.new(narrow.geometry, section_length: 1), rescue = Rescue.new()
  var packed = List<u8>(), settled = 0, peak = 0, exact = 0
  for number in 0..narrow_views {
    view = narrow.view(number)
    encoder.add(view, edit packed)
    rescue.push(packed)
    packed.clear()
    if rescue.next() == :view(number, view) { exact += 1 }

    if number % 3000 == 0 { peak = max(peak, memory_in_use()) }
    if number == 3000 { settled = peak }
  }

  Console.print("{exact} sections were packed and rescued, and memory grew by {peak - settled}")
  exact == narrow_views and peak - settled < allowed_growth
}

fn fetch(file: [u8], at: Size, size: Size, edit sizes: List<Size>) -> List<u8> {
  sizes.push(size)
  part_of(file, at, size)
}

fn long_range_stays_level(file: [u8]) -> Bool {
  scan = ScanFile.open(file.size, (at, size) => part_of(file, at, size))
  var range = scan.range(0, narrow_views, (at, size) => part_of(file, at, size))
  var settled = 0, peak = 0
  for number in 0..narrow_views {
    if range.next((at, size) => part_of(file, at, size)) != narrow.view(number) { return false }
    if number % 3000 == 0 { peak = max(peak, memory_in_use()) }
    if number == 3000 { settled = peak }
  }

  Console.print("they were all read as one range, and memory grew by {peak - settled}")
  peak - settled < allowed_growth
}

fn one_view_is_cheap(file: [u8]) -> Bool {
  var sizes = List<Size>()
  scan = ScanFile.open(file.size, (at, size) => fetch(file, at, size, edit sizes))
  var range = scan.range(234_567, 1, (at, size) => fetch(file, at, size, edit sizes))
  view = range.next((at, size) => fetch(file, at, size, edit sizes))

  asked = sizes.sum()
  Console.print("one view took {asked.with_commas()} of the file's {file.size.with_commas()} bytes")
  view == narrow.view(234_567) and asked <= 1 << 20
}

// The last view of the first section is damaged, and the second section's is read as a range.
fn widest_comes_back() -> Bool {
  geometry = Geometry { detectors: 65_535, views_per_turn: 61 }
  scanner = Scanner { geometry, center: 33_000.0 }
  var file = rayscan.encode(geometry, scanner.scan(80), section_length: 40)
  file[rayscan.encode(geometry, scanner.scan(40), section_length: 40).size - 100] ^= 1

  scan = ScanFile.open(file.size, (at, size) => part_of(file, at, size))
  var range = scan.range(79, 1, (at, size) => part_of(file, at, size))
  last = range.next((at, size) => part_of(file, at, size))

  var rescue = Rescue.new(), exact = 0
  rescue.push(file)
  rescue.finish()
  while rescue.next() is some(rescued) {
    if rescued is :view(number, view) and view == scanner.view(number) { exact += 1 }
  }

  Console.print("{exact} of 80 of the widest views were rescued")
  exact == 79 and last == scanner.view(79)
}

// Every byte of this memo is escaped, so its header is the largest that there can be.
fn longest_memo_comes_back() -> Bool {
  scanner = Scanner {
    geometry: Geometry { detectors: 65_535, views_per_turn: 61 },
    center: 33_000.0,
  }

  memo = List.filled(65_535, u8(0xc0))
  file = rayscan.encode(scanner.geometry, scanner.scan(3), none, 2, Memo.new(memo))
  scan = ScanFile.open(file.size, (at, size) => part_of(file, at, size))

  var rescue = Rescue.new()
  for byte in file {
    rescue.push([byte])
    while rescue.next() is not none {}
  }

  exact =
    [some(rayscan.decode(file).memo), some(scan.memo), rescue.memo()].count(got => got == memo)
  Console.print("the longest memo came back in {exact} of 3 ways")
  exact == 3
}

fn main() -> u8 {
  // This comes first, so that it can't reuse memory that the others have freed.
  half = each_job_keeps_half_a_turn()
  level = stays_level()
  file = rayscan.encode(narrow.geometry, narrow.scan(narrow_views), section_length: 1)
  long = long_range_stays_level(file)
  cheap = one_view_is_cheap(file)
  widest = widest_comes_back()
  memo = longest_memo_comes_back()
  if half and level and long and cheap and widest and memo { 0 } else { 1 }
}
