// A lossless coder for the raw counts of a rotating X-ray scanner.
//
// A scan is a series of views, and a view has one count for each detector. `Encoder` and `Decoder`
// work a view at a time, and `encode` and `decode` on a whole scan that's in memory. `ScanFile`
// reads a range of views, and `Rescue` gets what it can from a damaged scan.

pub module

// This covers every module of the package, so no scan or file can crash its caller.
must not panic

import system
import ./container
import ./decoding { is_whole_file, max_expansion }
import ./encoding
import ./memos
import ./prediction/rows
import ./proofs/packings { Packing, counts_in, first_counts, is_packed }
import ./ranges
import ./rescue

pub type Geometry = container.Geometry
pub type Detectors = container.Detectors
pub type ViewsPerTurn = container.ViewsPerTurn
pub type SectionLength = container.SectionLength
pub type Memo = memos.Memo
pub type MemoTooLong = memos.MemoTooLong
pub type Position = encoding.Position
pub type Encoder = encoding.Encoder
pub type WrongWidth = encoding.WrongWidth
pub type Decoder = decoding.Decoder
pub type Damaged = container.Damaged
pub type ScanFile = ranges.ScanFile
pub type RangeReader = ranges.RangeReader
pub type PastTheEnd = ranges.PastTheEnd
pub type Rescue = rescue.Rescue
pub type Rescued = rescue.Rescued
pub type Gap = rescue.Gap

// Detectors are predicted in regions of this many.
pub const region_size = rows.region_size

// The counts of a scan would take more memory than the caller allowed.
pub data TooLarge { max_bytes: Size }

TooLarge is Shown {
  fn text(self) -> Text {
    "the scan's counts take more than max_bytes, which is {@max_bytes}"
  }
}

// `counts` has one view after another.
pub data Scan { geometry: Geometry, counts: List<u16>, memo: List<u8> = [] }

// Whether the bytes are a packing of this scan.
pub spec fn stands_for(bytes: [u8], geometry: Geometry, counts: [u16], memo: [u8]) -> Bool {
  any packing: Packing {
    packing.is_valid()
      and packing.bytes() == bytes
      and packing.layout.geometry == geometry
      and counts_in(packing.views()) == counts
      and packing.memo() == memo
  }
}

// Packs a scan whose views are one after another in `counts`.
pub fn encode(
  geometry: Geometry,
  counts: [u16],
  center: Position? = none,
  section_length: SectionLength? = none,
  memo: Memo = Memo.empty(),
) -> List<u8> fails WrongWidth {
  claim terminates
  claim fails == (counts.size % geometry.detectors != 0)
  claim if succeeds { stands_for(result, geometry, counts, memo.bytes) }

  var encoder = Encoder.new(geometry, center, section_length, memo), output = List<u8>()
  spec header = encoder.header()
  for start in 0..counts.size by geometry.detectors {
    invariant encoder.header() == header and encoder.written() == output
    invariant start == encoder.added().size * geometry.detectors and start <= counts.size
    invariant counts_in(encoder.added()) == counts[..start]

    encoder.add(counts[start..min(start + geometry.detectors, counts.size)], edit output)
  }

  spec added = encoder.added()
  encoder.finish(edit output)
  prove is_packed(output, header, added) and counts_in(added) == counts
  output
}

// Unpacks a whole scan. A small input can stand for a huge scan, so if you don't trust it, say how
// much memory the counts may take, at two bytes each.
pub fn decode(packed: [u8], max_bytes: Size = system.default_decode_limit) -> Scan
    fails Damaged | TooLarge {
  claim terminates

  // It accepts nothing with a wrong checksum, a missing end or extra bytes, and keeps to the limit.
  claim if succeeds {
    is_whole_file(packed) and 2 * result.counts.size <= max_bytes
  }

  // However a file was made, its size limits that of its counts.
  claim if succeeds { 2 * result.counts.size <= max_expansion * packed.size }

  // Any packing of a scan that's within the limit gives that scan, or is refused if it's cut short.
  claim every packing: Packing {
    if packing.starts_with(packed) and packing.fits_in(max_bytes) {
      if packed == packing.bytes() {
        succeeds
          and result.geometry == packing.layout.geometry
          and result.counts == counts_in(packing.views())
          and result.memo == packing.memo()
      } else {
        fails Damaged.truncated
      }
    }
  }

  var decoder = Decoder.new(), counts = List<u16>()

  // The decoder copies what it's given, so it gets a piece at a time.
  var at: Size = 0
  while at < packed.size {
    invariant decoder.is_intact() and 2 * counts.size <= max_bytes
    invariant 2 * counts.size + decoder.most_left() <= max_expansion * at
    invariant at <= packed.size
      and decoder.blocks.received == packed[..at]
      and counts == counts_in(decoder.returned)
    invariant every packing: Packing {
      if packing.is_valid() and packed == packing.bytes() and at == packed.size {
        decoder.is_through(packing)
      }
    }

    piece = packed[at..].first_items(1 << 16)
    at += piece.size
    decoder.push(piece)

    while decoder.next() is some(view) {
      decreases decoder.work_left()
      invariant decoder.blocks.received == packed[..at] and counts == counts_in(decoder.returned)

      prove every packing: Packing {
        if packing.starts_with(packed) {
          counts.size + view.size <= counts_in(packing.views()).size
        }
      } by {
        first_counts(decoder.returned, packing.views())
      }

      if 2 * (counts.size + view.size) > max_bytes { fail TooLarge { max_bytes } }
      counts.extend(view)
    }
  }

  geometry = decoder.finish()
  Scan { geometry, counts, memo: decoder.memo() else never }
}
