// Packs a scan a view at a time, and chooses each view's center and where blocks and sections end.

part proofs/encoding

import ./container { Detectors, Geometry, Header, Layout, SectionLength }
import ./labels { Labeler, SectionedLayout }
import ./memos { Memo }
import ./packer { Packer }
import ./prediction/center { CenterFinder }
import ./prediction/mirror { Center }
import ./prediction/predictor { Predictor }
import ./prediction/rows { region_size }
import ./proofs/packings { is_packed }
import ./views { ViewCoder }

// A place on the detector row. The middle of the first detector is 0.0, and of the second 1.0.
pub type Position = F64 where 0.0 <= it <= 65_535.0

// A view didn't have one count for each detector.
pub data WrongWidth { counts: Size, detectors: Detectors }

WrongWidth is Shown {
  fn text(self) -> Text {
    "a view has {@counts} counts, but there are {@detectors} detectors"
  }
}

pub unique type Encoder {
  layout: Layout,
  given_center: Center?,
  finder: CenterFinder,
  coder: ViewCoder,
  packer: Packer,
  labeler: Labeler?,
} where coder.predictor.detectors == layout.geometry.detectors
  claim @coder.model() == @packer.model
  claim @header().layout == @layout and @coder.geometry() == @layout.geometry
  claim @labeler?.layout == SectionedLayout.of(@layout)
  claim if @labeler is some(labeler) { @is_counted_by(labeler) }

  // Once a section's last view is added, none of it is held back.
  claim not @is_between_sections() or @packer.views_in_block == 0

  // No more than one block of output is held back.
  claim @packer.views_in_block < container.views_per_block(@layout.geometry)

// The center of rotation is estimated unless you give one. A wrong one only costs space. With a
// section length, each run of that many views is packed so that it can be read without the others.
// A memo is stored once, as part of the first section.
pub fn Encoder.new(
  geometry: Geometry,
  center: Position? = none,
  section_length: SectionLength? = none,
  memo: Memo = Memo.empty(),
) -> Encoder {
  claim result.layout == Layout { geometry, section_length }
  claim memos.restored(result.header().memo) == memo.bytes
  claim every byte in result.header().memo { byte != 0 }
  claim result.added() == [] and result.written() == []

  (layout, stored_memo) = (Layout { geometry, section_length }, memos.store(memo))
  Encoder {
    layout,
    given_center: center.map(position => in_steps(position)),
    finder: CenterFinder.new(),
    coder: ViewCoder.new(geometry),
    packer: Packer.new(Header { layout, memo: stored_memo }),
    labeler: SectionedLayout.of(layout).map(sectioned => Labeler.new(sectioned, stored_memo)),
  }
}

fn in_steps(position: Position) -> Center {
  steps = (position * F64(mirror.steps_per_detector)).round()
  prove 0.0 <= steps <= 16_777_000.0
  steps.to_int() else never
}

// Packs the next view, and appends any bytes that are ready to `output`. You may save and clear
// those between calls. A view that's refused changes nothing.
pub fn Encoder.add(edit self, view: [u16], edit output: List<u8>) fails WrongWidth {
  claim fails == (view.size != old @layout.geometry.detectors)
  claim if fails { identical(self, old self) and output == old output }
  claim if succeeds {
    @added() == (old self).added() + [view] and @header() == (old self).header()
  }

  claim (old output).is_prefix_of(output)
    and @written() == (old self).written() + output[old output.size..]

  // The caller is told that the opposite view was used exactly where it had been doing better, and
  // then both predictions are scored on this view.
  claim if succeeds {
    every number, was_used in @opposite_use() {
      was_used == (old self).next_predictor().opposite_leads(number)
    }
  }

  claim if succeeds {
    @coder.predictor.is_scored((old self).next_predictor(), view)
  }

  if view.size != @layout.geometry.detectors {
    fail WrongWidth { counts: view.size, detectors: @layout.geometry.detectors }
  }

  @start_section_if_due(edit output)
  @add_to_section(view, edit output)
}

fn Encoder.add_to_section(edit self, view: [u16], edit output: List<u8>) {
  require view.size == @layout.geometry.detectors
  proved require not @is_section_full()
  claim @added() == (old self).added() + [view] and @header() == (old self).header()
  claim (old output).is_prefix_of(output)
    and @written() == (old self).written() + output[old output.size..]
  claim every number, was_used in @opposite_use() {
    was_used == (old @coder).predictor.opposite_leads(number)
  }

  claim @coder.predictor.is_scored((old @coder).predictor, view)

  if @given_center is none { @finder.observe(view, @coder.predictor.history) }
  center = @known_center() else mirror.middle(view.size)
  @packer.add_view(view, center, edit @coder)
  ends_section = if edit @labeler is some(labeler) {
    proof one_more_in_section((old self).added().size, labeler.section_length())
    labeler.count_view()
  } else {
    false
  }

  if ends_section or @packer.is_block_full() { @packer.end_block(edit output) }
}

// If a section has just been filled, this writes the next one's label, and starts to predict
// afresh.
fn Encoder.start_section_if_due(edit self, edit output: List<u8>) {
  claim @added() == (old self).added()
    and @header() == (old self).header()
    and not @is_section_full()
  claim @coder.predictor == (old self).next_predictor()
  claim (old output).is_prefix_of(output)
    and @written() == (old self).written() + output[old output.size..]

  edit labeler = @labeler else return
  if not labeler.is_full() { return }
  @packer.add_label(edit labeler, edit output)
  @coder = ViewCoder.new(@layout.geometry)
}

// Returns the center of rotation that you gave, or the latest estimate. There's no estimate until a
// shadow has been seen from both sides, which takes just over half a turn within one section. Blank
// views and new sections leave it as it was.
pub fn Encoder.center(self) -> F64? {
  @known_center().map(steps => F64(steps) / F64(mirror.steps_per_detector))
}

fn Encoder.known_center(self) -> Center? { @given_center else @finder.estimate }

// Says for each region of detectors whether the opposite view helped to predict the latest view.
pub fn Encoder.opposite_use(self) -> List<Bool> {
  claim result.size == @layout.geometry.detectors.ceil_div(region_size)

  @coder.predictor.opposite_use()
}

// Appends the rest of the packed scan to `output`. Without that, the scan counts as cut short.
pub fn Encoder.finish(take self, edit output: List<u8>) {
  claim (old output).is_prefix_of(output)
  claim is_packed(@written() + output[old output.size..], @header(), @added())

  @packer.end_block(edit output)
  if edit @labeler is some(labeler) { @packer.add_label(edit labeler, edit output) }
  @packer.finish(edit output)
}
