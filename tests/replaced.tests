// A file that's replaced by another scan while it's being read.

import rayscan { Damaged, Geometry, ScanFile }
import ./ranges { Outcome }
import ./scans { pack, small, small_views }

// The first `fetches_left` fetches get the bytes of `before`, and the rest those of `after`.
data ReplacedFile { before: List<u8>, after: List<u8>, fetches_left: Int = Int.max_value() }

fn ReplacedFile.fetch(edit self, offset: Size, size: Size) -> List<u8> {
  bytes = if @fetches_left > 0 { @before } else { @after }
  @fetches_left -= 1
  copy (bytes.slice(offset, offset + size) else [])
}

fn ReplacedFile.open(edit self) -> ScanFile {
  ScanFile.open(@before.size, (offset, size) => @fetch(offset, size))
}

fn ReplacedFile.read(edit self, scan: ScanFile, first: Size, count: Size) -> Outcome {
  var outcome = Outcome {}
  {
    var range = scan.range(first, count, (offset, size) => @fetch(offset, size))
    while range.next((offset, size) => @fetch(offset, size)) is some(view) {
      outcome.views.push(view)
    }
  } catch Damaged(damage) {
    outcome.damage = damage
  }

  outcome
}

fn scan_s(length: Int?) -> List<u8> { pack(small, small_views(0, 25), length, "120 kV").join([]) }

// It differs from S in its geometry, its section length or its memo.
fn each_scan_t() -> List<u8> {
  (views_per_turn, length, memo) = each((12, 10, ""), (8, 20, "120 kV"), (8, 10, "140 kV"))
  views = List.filled_by(100, number => List.filled(3, u16(5000 + 10 * (number % 4))))
  pack(Geometry { detectors: 3, views_per_turn }, views, length, memo).join([])
}

test "a range fails as damaged if the file has been replaced by another kind of scan" {
  var file = ReplacedFile { before: scan_s(each(some(10), none)), after: each_scan_t() }
  scan = file.open()
  file.fetches_left = 0
  outcome = file.read(scan, 0, 10)
  expect outcome.views == [] and outcome.damage is not none
}

test "so it does if the file is replaced just before its first view is taken" {
  var file = ReplacedFile { before: scan_s(each(some(10), none)), after: each_scan_t() }
  var range = file.open().range(0, 10, (offset, size) => file.fetch(offset, size))
  file.fetches_left = 0
  expect range.next((offset, size) => file.fetch(offset, size)) fails Damaged(_)
}

test "a range is read from an exact copy that has replaced the file" {
  length = each(some(10), none)
  var file = ReplacedFile { before: scan_s(length), after: scan_s(length) }
  scan = file.open()
  file.fetches_left = 0
  expect file.read(scan, 0, 10) == Outcome { views: small_views(0, 10) }
}
