// Does one job on ten turns of a scan, and prints its peak memory in bytes. The system keeps track
// of that, so a peak that comes and goes within one call is seen too.
//
// This is a program of its own because one that reads the gauge, or starts tasks or programs, gets
// another allocator than most callers have. That one can hide a peak.

import io
import rayscan { Decoder, Encoder, Geometry, Rescue, ScanFile, SectionLength, ViewsPerTurn }
import unix { Process }
import ../fetching { part_of }

// Each job returns how many views went in or came out.
fn pack(geometry: Geometry, section_length: SectionLength?, path: Path) -> Int {
  (view, views) = (List.filled(geometry.detectors, u16(50_000)), 10 * geometry.views_per_turn)
  var encoder = Encoder.new(geometry, none, section_length), file = List<u8>()
  for _ in 0..views { encoder.add(view, edit file) }
  encoder.finish(edit file)
  io.save(path, file)
  views
}

fn unpack(file: [u8]) -> Int {
  var decoder = Decoder.new(), views = 0
  for piece in file.chunks(4096) {
    decoder.push(piece)
    while decoder.next() is not none { views += 1 }
  }

  decoder.finish()
  views
}

fn read_range(file: [u8]) -> Int {
  scan = ScanFile.open(file.size, (at, size) => part_of(file, at, size))
  var range = scan.range(0, scan.views, (at, size) => part_of(file, at, size)), views = 0
  while range.next((at, size) => part_of(file, at, size)) is not none { views += 1 }
  views
}

fn rescue(file: [u8]) -> Int {
  var rescuer = Rescue.new(), views = 0
  for piece in file.chunks(4096) {
    rescuer.push(piece)
    while rescuer.next() is :view(_, _) { views += 1 }
  }

  views
}

fn main() -> u8 {
  [job, turn, length] = Env.args() else panic("give a job, a turn, and a section length or none")
  views_per_turn = ViewsPerTurn.of(turn.to_int() else 0) else panic("that isn't a turn")
  section_length = SectionLength.of(length.to_int() else 0)

  // The other jobs read the file that packing writes.
  path: Path = "tmp/peak-{section_length else 0}.rays"
  views = match job {
    "pack" => pack(Geometry { detectors: 2048, views_per_turn }, section_length, path)
    "unpack" => unpack(io.read(path))
    "range" => read_range(io.read(path))
    "rescue" => rescue(io.read(path))
    else => panic("that isn't a job")
  }

  :ok(_, _, peak) = Process.resource_usage() else panic("the system reports memory")
  Console.print("{peak}")
  if views == 10 * views_per_turn { 0 } else { 1 }
}
