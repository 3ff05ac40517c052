// Packs blank scans, which unpack to more times their size than any others, and fails if one
// exceeds the figure that README.md gives.

import io
import rayscan { Detectors, Encoder, Geometry }

// The figure is the word before "times its size".
fn figure_in_readme() -> Int {
  readme = io.read("README.md").utf8_lossy().replace("\n", " ")
  before = readme[..readme.find_bytes(" times its size") else panic("README.md has a figure")]
  word = before.words().last() else panic("README.md has a figure")
  word.replace(",", "").to_int() else panic("the figure is a number")
}

fn stays_within(figure: Int, detectors: Detectors, views: Size) -> Bool {
  var encoder = Encoder.new(Geometry { detectors, views_per_turn: 1800 }), packed = List<u8>()
  view = List.filled(detectors, u16(0))
  for _ in 0..views { encoder.add(view, edit packed) }
  encoder.finish(edit packed)

  unpacked = 2 * detectors * views
  Console.print("{detectors} detectors: {packed.size} bytes unpack to {unpacked}")
  unpacked <= figure * packed.size
}

fn main() -> u8 {
  figure = figure_in_readme()
  usual = stays_within(figure, 2048, 40_000)
  wider = stays_within(figure, 8192, 40_000)
  widest = stays_within(figure, 65_535, 2000)
  if usual and wider and widest { 0 } else { 1 }
}
