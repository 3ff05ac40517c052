// Runs the largest inputs through the built package: a usual scan, the widest that the format has,
// the longest memo, and a file of very many sections.

import rayscan { Geometry, Memo, Rescue, ScanFile }
import ../bench/main as bench
import ../demo/phantom { Scanner }
import ./fetching { part_of }

const widest = Geometry { detectors: 65_535, views_per_turn: 61 }

fn comes_back(geometry: Geometry, views: Size) -> Bool {
  outcome = bench.run(Scanner { geometry, center: 0.51 * F64(geometry.detectors) }, views)
  bits = 8.0 * F64(outcome.packed_bytes) / F64(views * geometry.detectors)
  Console.print("{geometry}: {outcome.exact_views} of {views} views exact, {bits.to_fixed(2)} bits")
  outcome.exact_views == views
}

// The last view of the first section is damaged, and the second section's is read as a range.
fn widest_outlasts_damage() -> Bool {
  scanner = Scanner { geometry: widest, center: 33_000.0 }
  var file = rayscan.encode(widest, scanner.scan(80), section_length: 40)
  file[rayscan.encode(widest, scanner.scan(40), section_length: 40).size - 100] ^= 1

  scan = ScanFile.open(file.size, (at, size) => part_of(file, at, size))
  var range = scan.range(79, 1, (at, size) => part_of(file, at, size))
  last = range.next((at, size) => part_of(file, at, size))

  var rescue = Rescue.new(), exact = 0
  rescue.push(file)
  rescue.finish()
  while rescue.next() is some(rescued) {
    if rescued is :view(number, view) and view == scanner.view(number) { exact += 1 }
  }

  Console.print("{exact} of 80 of the widest views were rescued")
  exact == 79 and last == scanner.view(79)
}

// Every byte of this memo is escaped, so its header is the largest that there can be.
fn longest_memo_comes_back() -> Bool {
  scanner = Scanner { geometry: widest, center: 33_000.0 }
  memo = List.filled(65_535, u8(0xc0))
  file = rayscan.encode(widest, scanner.scan(3), none, 2, Memo.new(memo))
  scan = ScanFile.open(file.size, (at, size) => part_of(file, at, size))

  var rescue = Rescue.new()
  for byte in file {
    rescue.push([byte])
    while rescue.next() is not none {}
  }

  exact =
    [some(rayscan.decode(file).memo), some(scan.memo), rescue.memo()].count(got => got == memo)
  Console.print("the longest memo came back in {exact} of 3 ways")
  exact == 3
}

fn fetch(file: [u8], at: Size, size: Size, edit sizes: List<Size>) -> List<u8> {
  sizes.push(size)
  part_of(file, at, size)
}

fn one_view_is_cheap() -> Bool {
  narrow = Scanner { geometry: Geometry { detectors: 8, views_per_turn: 360 }, center: 3.6 }
  file = rayscan.encode(narrow.geometry, narrow.scan(300_000), section_length: 1)

  var sizes = List<Size>()
  scan = ScanFile.open(file.size, (at, size) => fetch(file, at, size, edit sizes))
  var range = scan.range(234_567, 1, (at, size) => fetch(file, at, size, edit sizes))
  view = range.next((at, size) => fetch(file, at, size, edit sizes))

  asked = sizes.sum()
  Console.print("one view took {asked.with_commas()} of the file's {file.size.with_commas()} bytes")
  view == narrow.view(234_567) and asked <= 1 << 20
}

fn main() -> u8 {
  results = [
    comes_back(Geometry { detectors: 2048, views_per_turn: 1800 }, 2000),
    comes_back(widest, 70),
    widest_outlasts_damage(),
    longest_memo_comes_back(),
    one_view_is_cheap(),
  ]
  if results.has(false) { 1 } else { 0 }
}
