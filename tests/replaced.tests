// A file that's replaced by another scan while it's being read.

import rayscan { Damaged, Geometry, ScanFile }
import ./helpers { Outcome, noise, pack, read_views, scan_s, small_views }

// The first `fetches_left` fetches get the bytes of `before`, and the rest those of `after`.
data ReplacedFile { before: List<u8>, after: List<u8>, fetches_left: Int = Int.max_value() }

fn ReplacedFile.fetch(edit self, offset: Size, size: Size) -> List<u8> {
  bytes = if @fetches_left > 0 { @before } else { @after }
  @fetches_left -= 1
  copy (bytes.slice(offset, offset + size) else [])
}

fn ReplacedFile.open(edit self) -> ScanFile {
  ScanFile.open(@before.size, (offset, size) => @fetch(offset, size))
}

fn ReplacedFile.read(edit self, scan: ScanFile, first: Size, count: Size) -> Outcome {
  read_views(scan, first, count, (offset, size) => @fetch(offset, size))
}

// It differs from S in its geometry, its section length or its memo.
fn each_scan_t() -> List<u8> {
  (views_per_turn, length, memo) = each((12, 10, ""), (8, 20, "120 kV"), (8, 10, "140 kV"))
  views = List.filled_by(100, number => List.filled(3, u16(5000 + 10 * (number % 4))))
  pack(Geometry { detectors: 3, views_per_turn }, views, length, memo).join([])
}

test "a range fails as damaged if the file has been replaced by another kind of scan" {
  var file = ReplacedFile { before: scan_s(length: each(some(10), none)), after: each_scan_t() }
  scan = file.open()
  file.fetches_left = 0
  outcome = file.read(scan, 0, 10)
  expect outcome.views == [] and outcome.damage is not none
}

test "so it does if the file is replaced just before its first view is taken" {
  var file = ReplacedFile { before: scan_s(length: each(some(10), none)), after: each_scan_t() }
  var range = file.open().range(0, 10, (offset, size) => file.fetch(offset, size))
  file.fetches_left = 0
  expect range.next((offset, size) => file.fetch(offset, size)) fails Damaged(_)
}

test "a range is read from an exact copy that has replaced the file" {
  length = each(some(10), none)
  var file = ReplacedFile { before: scan_s(length: length), after: scan_s(length: length) }
  scan = file.open()
  file.fetches_left = 0
  expect file.read(scan, 0, 10) == Outcome { views: small_views(0, 10) }
}

type Few = Int where 1 <= it <= 3
type FewViews = Int where 0 <= it <= 9

data Kind { detectors: Few, views_per_turn: Few, length: Few?, memo: Few? }

fn Kind.geometry(self) -> Geometry {
  Geometry { detectors: @detectors, views_per_turn: 4 * @views_per_turn }
}

fn Kind.memo_bytes(self) -> List<u8> {
  if @memo is some(n) { concat(["1{n}0 kV"]) } else { [] }
}

// Changing one thing at a time tends to leave each part of the file where it was.
type Change = detectors(Few) | views_per_turn(Few) | length(Few?) | memo(Few?) | all(Kind)

fn Kind.after(self, change: Change) -> Kind {
  match change {
    :detectors(detectors) => Kind { ..self, detectors }
    :views_per_turn(views_per_turn) => Kind { ..self, views_per_turn }
    :length(length) => Kind { ..self, length }
    :memo(memo) => Kind { ..self, memo }
    :all(kind) => kind
  }
}

fn Kind.pack(self, views: [List<u16>]) -> List<u8> {
  pack(@geometry(), views, @length, @memo_bytes()).join([])
}

fn Kind.is_told_by(self, scan: ScanFile) -> Bool {
  (scan.geometry, scan.section_length, scan.memo) == (@geometry(), @length, @memo_bytes())
}

// With this few views, a count that's larger by one seldom changes the size of a block.
test "whenever a file is replaced, all that's told and read is of one scan" (
  kind: Kind,
  change: Change,
  count: FewViews,
  other_count: FewViews?,
  first: FewViews,
) {
  other = kind.after(change)
  if other == kind { return }
  views = noise(kind.geometry(), count)
  other_views = noise(other.geometry(), other_count else count).map(view => view.map(n => n +% 1))
  (before, after) = (kind.pack(views), other.pack(other_views))

  for fetches in 0..100 {
    var file = ReplacedFile { before, after, fetches_left: fetches }
    scan = file.open() catch Damaged(_) {
      expect file.fetches_left < 0
      continue
    }

    expect kind.is_told_by(scan) or other.is_told_by(scan)
    own = if kind.is_told_by(scan) { views } else { other_views }
    expect scan.views == own.size

    wanted = own[min(first, own.size)..]
    outcome = file.read(scan, own.size - wanted.size, wanted.size)
    if outcome.damage is none {
      expect outcome.views == wanted
    } else {
      expect wanted.starts_with(outcome.views) and file.fetches_left < 0
    }

    // It has now been replaced before each fetch that there is.
    if file.fetches_left >= 0 { return }
  }

  panic("a scan this small takes fewer fetches")
}
