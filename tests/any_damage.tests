// Draws scans and damage to them, and checks the three ways to read against what was packed.

import rayscan { Damaged, Geometry, decode }
import ./helpers { noise, open, pack, read_range, rescue_in_pieces }

type Few = Int where 1 <= it <= 6
type FewViews = Int where 0 <= it <= 20
type Junk = List<u8> where it.size <= 80

// Places wrap around to fit. `echo` puts a run of the bytes so far before the section, so it makes
// broken and whole copies of earlier sections, and of this one.
type Harm =
  | flip(u16, u8)
  | cut(u16, u16)
  | zero(u16, u16)
  | insert(u16, Junk)
  | precede(Junk)
  | echo(u16, u16)
  | lose

type Harms = List<(u8, Harm)> where it.size <= 6

data Section { before: List<u8> = [], bytes: List<u8> }

fn run_in(bytes: [u8], at: u16, size: u16) -> (Int, Int) {
  from = at % (bytes.size + 1)
  (from, min(from + size, bytes.size))
}

fn Section.suffer(edit self, harm: Harm, so_far: [u8]) {
  match harm {
    :flip(at, bits) => if @bytes.size > 0 { @bytes[at % @bytes.size] ^= bits }
    :cut(at, size) => {
      (from, to) = run_in(@bytes, at, size)
      @bytes.remove_range(from, to)
    }
    :zero(at, size) => {
      (from, to) = run_in(@bytes, at, size)
      @bytes[from..to].fill(0)
    }
    :insert(at, junk) => {
      (from, _) = run_in(@bytes, at, 0)
      @bytes = concat([@bytes[..from], junk, @bytes[from..]])
    }
    :precede(junk) => @before.extend(junk)
    :echo(at, size) => {
      (from, to) = run_in(so_far, at, size)
      @before.extend(so_far[from..to])
    }
    :lose => @bytes.clear()
  }
}

test "damage costs only the sections that it touches, and never gives a wrong view or memo" (
  detectors: Few,
  count: FewViews,
  length: Few?,
  note: Junk,
  is_memo_a_scan: Bool,
  harms: Harms,
  after: Junk,
  piece_size: Few,
) {
  geometry = Geometry { detectors, views_per_turn: 4 }
  views = noise(geometry, count)
  memo = if is_memo_a_scan {
    pack(geometry, noise(geometry, 7, 2), length, note).join([])
  } else {
    note
  }

  packed = pack(geometry, views, length, memo)
  var sections = packed.map(bytes => Section { bytes })
  for (place, harm) in harms {
    number = place % sections.size
    sections[number].suffer(harm, packed[..number + 1].join([]))
  }

  file = sections.flat_map(section => section.before + section.bytes) + after
  if file != packed.join([]) { expect decode(file) fails Damaged(_) }

  report = rescue_in_pieces(file, file.size + 1)
  expect rescue_in_pieces(file, piece_size) == report
  for (number, view) in report.views { expect view == views[number] }
  expect report.story.ends_with("end {count}")
    or (report.story.ends_with("no end") and sections.last()?.bytes != packed.last())

  expect report.memo == memo or (report.memo is none and sections[0].bytes != packed[0])
  expect (open(file).memo == memo) catch Damaged(_) { file != packed.join([]) }

  for number, view in views {
    section = if length is some(each_has) { number / each_has } else { 0 }
    if sections[section].bytes == packed[section] { expect report.views.has((number, view)) }

    outcome = read_range(file, number, 1)
    if outcome.damage is none {
      expect outcome.views == [view]
    } else {
      expect outcome.views == [] and file != packed.join([])
    }
  }
}
