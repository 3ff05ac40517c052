// A lossless coder for the raw counts of a rotating X-ray scanner.
//
// A scan is a series of views, and a view has one count for each detector. `Encoder` and `Decoder`
// work a view at a time, and `encode` and `decode` on a whole scan that's in memory.

pub module

// This covers every module of the package, so no scan or file can crash its caller.
must not panic

import system
import ./coding/streams { Reader, Writer }
import ./container { Block, BlockReader, BlockWriter }
import ./prediction/center { CenterFinder }
import ./prediction/mirror { Center }
import ./prediction/rows
import ./views { ViewCoder, max_view_bits }

pub type Geometry = container.Geometry
pub type Detectors = container.Detectors
pub type ViewsPerTurn = container.ViewsPerTurn
pub type Damaged = container.Damaged

// A place on the detector row. The middle of the first detector is 0.0, and of the second 1.0.
pub type Position = F64 where 0.0 <= it <= 65_535.0

// Detectors are predicted in regions of this many.
pub const region_size = rows.region_size

// A view didn't have one count for each detector.
pub data WrongWidth { counts: Size, detectors: Detectors }

WrongWidth is Shown {
  fn text(self) -> Text {
    "a view has {@counts} counts, but there are {@detectors} detectors"
  }
}

// The counts of a scan would take more memory than the caller allowed.
pub data TooLarge { max_bytes: Size }

TooLarge is Shown {
  fn text(self) -> Text {
    "the scan's counts take more than max_bytes, which is {@max_bytes}"
  }
}

pub unique type Encoder {
  geometry: Geometry,
  given_center: Center?,
  finder: CenterFinder,
  coder: ViewCoder,
  blocks: BlockWriter,

  // The block that's being filled.
  writer: Writer,
  views_in_block: u32,
} where coder.predictor.detectors == geometry.detectors
  claim @blocks.geometry == @geometry and @coder.geometry() == @geometry

  // No more than one block of output is held back.
  claim @views_in_block < container.views_per_block(@geometry)
  claim @writer.bits_used() <= @views_in_block * max_view_bits(@geometry.detectors)

// The center of rotation is estimated unless you give one. A wrong one only costs space.
pub fn Encoder.new(geometry: Geometry, center: Position? = none) -> Encoder {
  Encoder {
    geometry,
    given_center: center.map(position => in_steps(position)),
    finder: CenterFinder.new(),
    coder: ViewCoder.new(geometry),
    blocks: BlockWriter.new(geometry),
    writer: Writer.new(),
    views_in_block: 0,
  }
}

fn in_steps(position: Position) -> Center {
  steps = (position * F64(mirror.steps_per_detector)).round()
  prove 0.0 <= steps <= 16_777_000.0
  steps.to_int() else never
}

// Packs the next view, and appends any bytes that are ready to `output`. You may save and clear
// those between calls. A view that's refused changes nothing.
pub fn Encoder.add(edit self, view: [u16], edit output: List<u8>) fails WrongWidth {
  claim fails == (view.size != old @geometry.detectors)
  claim if fails { identical(self, old self) and output == old output }

  // The caller is told that the opposite view was used exactly where it had been doing better, and
  // then both predictions are scored on this view.
  claim if succeeds {
    every number, was_used in @opposite_use() {
      was_used == (old @coder).predictor.opposite_leads(number)
    }
  }

  claim if succeeds { @coder.predictor.is_scored((old @coder).predictor, view) }

  if view.size != @geometry.detectors {
    fail WrongWidth { counts: view.size, detectors: @geometry.detectors }
  }

  if @given_center is none { @finder.observe(view, @coder.predictor.history) }
  @coder.write(view, @known_center() else mirror.middle(view.size), edit @writer)
  @views_in_block += 1
  if @views_in_block == container.views_per_block(@geometry) {
    end_block(edit @views_in_block, edit @writer, edit @blocks, edit output)
  }
}

// Returns the center of rotation that you gave, or the latest estimate. There's no estimate until
// just after half a turn, or while the views are blank.
pub fn Encoder.center(self) -> F64? {
  @known_center().map(steps => F64(steps) / F64(mirror.steps_per_detector))
}

fn Encoder.known_center(self) -> Center? { @given_center else @finder.estimate }

// Says for each region of detectors whether the opposite view helped to predict the latest view.
pub fn Encoder.opposite_use(self) -> List<Bool> { @coder.predictor.opposite_use() }

// Appends the rest of the packed scan to `output`. Without that, the scan counts as cut short.
pub fn Encoder.finish(take self, edit output: List<u8>) {
  if @views_in_block > 0 {
    end_block(edit @views_in_block, edit @writer, edit @blocks, edit output)
  }

  @blocks.finish(edit output)
}

fn end_block(
  edit views_in_block: u32,
  edit writer: Writer,
  edit blocks: BlockWriter,
  edit output: List<u8>,
) {
  proved require views_in_block <= container.views_per_block(blocks.geometry)
  proved require writer.bits_used() <= views_in_block * max_view_bits(blocks.geometry.detectors)
  claim views_in_block == 0 and writer.bits_used() == 0

  payload = replace(edit writer, Writer.new()).finish()
  blocks.add(views_in_block, payload, edit output)
  views_in_block = 0
}

pub type Decoder {
  blocks: BlockReader,
  coder: ViewCoder? = none,

  // The views of the latest block that haven't been handed out.
  ready: Deque<List<u16>> = Deque(),
  damage: Damaged? = none,
}
  claim if @coder is some(coder) { @blocks.geometry == coder.geometry() }

  // No more than one block of views is held back.
  claim @ready.size == 0
    or (@blocks.geometry is some(geometry) and fit_one_block(@ready.items(), geometry))

spec fn fit_one_block(views: [List<u16>], geometry: Geometry) -> Bool {
  views.size * geometry.detectors <= 65_536
    and every view in views { view.size == geometry.detectors }
}

pub fn Decoder.new() -> Decoder { Decoder { blocks: BlockReader.new() } }

// Takes the next piece of a packed scan, of any size. It's kept until `next` has used it.
pub fn Decoder.push(edit self, bytes: [u8]) {
  claim @blocks.bytes_kept() <= 2 * (old @blocks).unread().size + bytes.size

  @blocks.push(bytes)
}

// Returns the next view, or none if more input is needed or the scan has ended. A view is only
// returned once its whole block has passed its checks. After one failure, every call fails.
pub fn Decoder.next(edit self) -> List<u16>? fails Damaged {
  // If it asks for more input, it has less than a block that's still to be read.
  claim if succeeds and result is none { @blocks.unread().size < container.max_block_size }
  claim @blocks.bytes_kept() == (old @blocks).bytes_kept()

  // A failure is final.
  claim if fails { @damage is not none }
  claim if old @damage is not none { fails and identical(self, old self) }

  if @damage is some(damage) { fail damage }
  if @ready.is_empty() {
    @read_block() catch damage {
      @damage = damage
      fail damage
    }
  }

  @ready.pop_front()
}

// Returns the scan's shape, once `next` has read its header.
pub fn Decoder.geometry(self) -> Geometry? { @blocks.geometry }

// Call this when the input has run out. It fails unless that was one whole scan. Any views that you
// haven't taken are checked and dropped.
pub fn Decoder.finish(edit self) -> ignorable Geometry fails Damaged {
  while @next() is not none {}
  if @blocks.has_ended and @blocks.geometry is some(geometry) { return geometry }
  fail :truncated
}

fn Decoder.read_block(edit self) fails Damaged {
  require @ready.is_empty()
  claim if succeeds and @ready.is_empty() { @blocks.unread().size < container.max_block_size }

  block = @blocks.next() else return
  var coder = @coder.take() else ViewCoder.new(block.geometry)
  @ready = views_of(block, edit coder) else fail :corrupt(block.offset)
  @coder = coder
}

fn views_of(block: Block, edit coder: ViewCoder) -> Deque<List<u16>>? {
  claim coder.geometry() == (old coder).geometry()
  claim if result is some(views) {
    views.size == block.views and every view in views { view.size == coder.geometry().detectors }
  }

  var reader = try Reader.open(block.payload)
  var decoded = Deque<List<u16>>()
  for _ in 0..block.views { decoded.push_back(try coder.read(edit reader)) }
  if reader.is_finished() { decoded } else { none }
}

// `counts` has one view after another.
pub data Scan { geometry: Geometry, counts: List<u16> }

// Packs a scan whose views are one after another in `counts`.
pub fn encode(geometry: Geometry, counts: [u16], center: Position? = none) -> List<u8>
    fails WrongWidth {
  var encoder = Encoder.new(geometry, center), output = List<u8>()
  for view in counts.chunks(geometry.detectors) { encoder.add(view, edit output) }
  encoder.finish(edit output)
  output
}

// Unpacks a whole scan. A small input can stand for a huge scan, so if you don't trust it, say how
// much memory the counts may take, at two bytes each.
pub fn decode(packed: [u8], max_bytes: Size = system.default_decode_limit) -> Scan
    fails Damaged | TooLarge {
  var decoder = Decoder.new(), counts = List<u16>()

  // The decoder copies what it's given, so it gets a piece at a time.
  for piece in packed.chunks(1 << 16) {
    decoder.push(piece)
    while decoder.next() is some(view) {
      if 2 * (counts.size + view.size) > max_bytes { fail TooLarge { max_bytes } }
      counts.extend(view)
    }
  }

  Scan { geometry: decoder.finish(), counts }
}
