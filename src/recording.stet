// A capture that has been checked and outlined, and whose counts can be fetched a stretch at a
// time.
part proofs/recording

import io
import ./capture { Layout, Loader }
import ./columns { have_counts }
import ./egress { Egress }
import ./fetched { Fetched }
import ./grammar { Pattern, Row, has_whole_counts, rows_in, totals_of }
import ./growth { Version }
import ./outline { Drain, Outline, Outliner, Sketch }
import ./packed_runs { Contents, Mark, Runs }
import ./packing { Packer }
import ./rereading
import ./rows { Lines, Rows, block_slots, pattern_from }
import ./traffic { Input, Span, Traffic }

// This many slots of a file are read again at a time.
const reread_slots = 16 * block_slots

// `offset` is where the run is in the file, or else in its piece's packed counts.
data Run { sketch: Sketch, offset: Size }

// All that a piece takes from the capture's layout and the port.
data Basis { inputs: Size, start_ns: Int, slot_ns: Int, drain: Drain }

fn Basis.new(layout: Layout, drain: Drain) -> Basis {
  Basis { inputs: layout.names.size, start_ns: layout.start_ns, slot_ns: layout.slot_ns, drain }
}

// What some whole lines hold. Pieces can be made on any core, since that needs no earlier lines.
pub type Piece {
  pub readonly rows: ProofOnly<List<Row>> = proof_only([]),
  basis: Basis,
  first_slot: Size,
  lines: Size = 0,
  runs: List<Run> = [],
  has_counts: Bool = false,
  packed: Packer = Packer(),
  marks: ProofOnly<List<Mark>> = proof_only([]),
}
  claim not @has_counts
    or are_packed(@runs, Contents { inputs: @basis.inputs, rows: @rows, marks: @marks }, @packed)
  claim @basis.pattern(@first_slot).fits(@rows, @rows.size)
  claim totals_in(@runs) == totals_of(@rows)
  claim every run in @runs { run.sketch.drain == @basis.drain }

// For lines that can be read again from this offset in a file. Returns none if a row is damaged.
pub fn Piece.in_file(lines: Lines, offset: Size, layout: Layout, drain: Drain) -> Piece? {
  claim if result is some(piece) { piece.rows == rows_in(lines.text()) }
  claim if result is not none { has_whole_counts(lines.text()) }

  var reader = Rows(lines, layout) catch _ { return none }
  var runs = List<Run>(), totals = [0; block_slots]
  first_slot = reader.slot
  spec first = reader
  while not reader.is_done() {
    // The runs stand for just the rows that have been read.
    invariant are_sketched(runs, first, reader, drain)

    spec earlier = reader
    at = reader.at
    slots = reader.read_totals(edit totals) catch _ { return none }
    run = Run { sketch: Sketch.of(totals[..slots], drain), offset: offset + at }
    proof run_is_sketched(runs, run, first, earlier, reader, drain)
    runs.push(run)
  }

  Piece {
    rows: proof_only(first.rest()),
    basis: Basis(layout, drain),
    first_slot,
    lines: reader.lines,
    runs,
  }
}

// For lines that can't be read again. Any later burst could draw them into its episode, if it were
// large enough, so every count has to be kept. Returns none if a row is damaged.
pub fn Piece.with_counts(lines: Lines, layout: Layout, drain: Drain) -> Piece? {
  claim if result is some(piece) { piece.rows == rows_in(lines.text()) }
  claim if result is not none { has_whole_counts(lines.text()) }

  var reader = Rows(lines, layout) catch _ { return none }
  var runs = List<Run>(), packed = Packer()
  packed.reserve(lines.text().size / 2)
  spec var contents = Contents.empty(layout.names.size)
  first_slot = reader.slot
  spec first = reader
  while not reader.is_done() {
    invariant are_sketched(runs, first, reader, drain) and are_packed(runs, contents, packed)
    invariant contents.inputs == layout.names.size
      and contents.rows == first.rest()[..reader.slot - first_slot]

    spec (earlier, earlier_bytes) = (reader, packed.bytes())
    offset = packed.size
    var totals = [0; block_slots]
    slots = pack_run(edit reader, edit packed, edit totals) catch _ { return none }
    run = Run { sketch: Sketch.of(totals[..slots], drain), offset }
    proof run_is_sketched(runs, run, first, earlier, reader, drain)
    proof packed_runs.run_is_added(contents, earlier_bytes, packed.bytes(), earlier.rest()[..slots])
    spec contents = contents.with_run(earlier.rest()[..slots], packed.size)
    runs.push(run)
  }

  Piece {
    rows: proof_only(first.rest()),
    basis: Basis(layout, drain),
    first_slot,
    lines: reader.lines,
    runs,
    has_counts: true,
    packed,
    marks: proof_only(contents.marks),
  }
}

// Reads a run, packs its counts and puts each row's bytes in `totals`. Returns the number of rows.
inline fn pack_run(
  edit reader: Rows,
  edit packed: Packer,
  edit totals: [Int; block_slots],
) -> Size {
  proved require reader.is_ready(), every total in totals { total == 0 }
  claim if succeeds {
    reader.is_after(old reader, result)
      and rows.are_added_up(old reader, totals, result)
      and (old packed).bytes().is_prefix_of(packed.bytes())
      and packed_runs.is_run(
        packed.bytes(),
        old packed.size,
        packed.size,
        (old reader).rest()[..result],
        reader.layout.names.size,
      )
  }

  run = reader.read_columns()
  slots = run.slots
  packed_runs.pack(run, edit packed, edit totals[..slots])
  slots
}

// Rule 6: none of the rows is damaged, and they have one slot after another from the first. The
// outline is that of their totals.
pub spec fn is_recorded(recorded: [Row], layout: Layout, outlined: Outline) -> Bool {
  pattern_from(layout, 0).fits(recorded, recorded.size) and outlined.totals == totals_of(recorded)
}

// Puts the pieces together in order. `offsets` has where each block's counts are kept.
pub type Recorder {
  pub readonly rows: ProofOnly<List<Row>> = proof_only([]),
  layout: Layout,
  outliner: Outliner,
  lines: Size,
  offsets: List<Size> = [],
  has_counts: Bool = true,
  packed: List<u8> = [],
  contents: ProofOnly<Contents>,
}
  claim 1 <= @layout.names.size <= columns.most_inputs
    and @offsets.size == @outliner.outline.slots.ceil_div(block_slots)
  claim not @has_counts or are_kept(@contents, @packed, @packed.size, @offsets, @rows, @layout)
  claim is_recorded(@rows, @layout, @outliner.outline)

// `lines` is the number that come before the first piece.
pub fn Recorder.new(take layout: Layout, egress: Egress, lines: Size) -> Recorder {
  require 1 <= layout.names.size <= columns.most_inputs
  claim result.rows == []

  spec contents = Contents.empty(layout.names.size)
  Recorder { layout, outliner: Outliner(egress), lines, contents: proof_only(contents) }
}

// Returns false, and changes nothing, unless the piece carries on from those before.
pub fn Recorder.add(edit self, piece: Piece) -> Bool {
  require piece.basis == Basis(@layout, @outliner.drain)
  claim @rows == if result { old @rows + piece.rows } else { old @rows }

  if not piece.runs.is_empty() and piece.first_slot != @outliner.outline.slots { return false }
  bytes = piece.runs.sum(run => i128(run.sketch.bytes))
  if bytes + @outliner.outline.bytes() > Int.max_value() { return false }

  @has_counts = @has_counts and piece.has_counts
  spec added = Contents { inputs: piece.basis.inputs, rows: piece.rows, marks: piece.marks }
  spec contents = @contents.joined(@packed.size, added)
  proof if @has_counts {
    packed_runs.contents_join(@contents, @packed, added, piece.packed.bytes())
  }

  for k, run in piece.runs {
    invariant @offsets.size == @outliner.outline.slots.ceil_div(block_slots)
    invariant if @has_counts {
      @outliner.outline.slots == @rows.size + piece.marks[k].slot and are_marked(contents, @offsets)
    }

    invariant @outliner.outline.totals == old @outliner.outline.totals + totals_in(piece.runs[..k])

    if @outliner.outline.slots % block_slots == 0 { @offsets.push(@packed.size + run.offset) }
    @outliner.add(run.sketch)
  }

  @rows = proof_only(@rows + piece.rows)
  @contents = proof_only(contents)
  @packed.extend(piece.packed.bytes())
  @lines += piece.lines
  true
}

pub fn Recorder.slots(self) -> Size { @outliner.outline.slots }

// Fails with what's wrong with these lines, if they were to come next.
pub fn Recorder.check(self, text: [u8]) {
  so_far = @outliner.outline
  var loader = Loader.resume(@layout, so_far.slots, @lines, so_far.bytes())
  loader.add_lines(text)
}

// For pieces that were made `with_counts`.
pub fn Recorder.finish_in_memory(take self) -> Recording {
  require @has_counts
  claim result.rows == old @rows

  spec (recorded, contents) = (@rows, @contents)
  Recorder { layout, outliner, offsets, packed, .. } = take self
  size = packed.size
  spec exact = packed
  var padded = packed
  padded.grow_by(packing.packed_slack_bytes, 0)
  proof packed_runs.slack_is_ignored(contents, exact, padded)
  Recording(
    proof_only(recorded),
    layout,
    outliner,
    offsets,
    size,
    :in_memory(padded, proof_only(contents)),
  )
}

// For pieces that were made `in_file`, of the first `size` bytes of a file.
pub fn Recorder.finish_in_file(
  take self,
  take file: io.File,
  take version: Version,
  size: Size,
) -> Recording {
  claim result.rows == old @rows

  spec recorded = @rows
  Recorder { layout, outliner, offsets, .. } = take self
  Recording(proof_only(recorded), layout, outliner, offsets, size, :in_file(file, version))
}

type Counts = in_file(io.File, Version) | in_memory(List<u8>, ProofOnly<Contents>)

// The last block's counts end at `size`.
pub type Recording {
  pub readonly rows: ProofOnly<List<Row>>,
  pub readonly layout: Layout,
  pub readonly egress: Egress,
  pub readonly outline: Outline,
  pub readonly stretches: List<Span>,
  offsets: List<Size>,
  size: Size,
  counts: Counts,
}
  claim 1 <= @layout.names.size <= columns.most_inputs
    and @offsets.size == @outline.slots.ceil_div(block_slots)
  claim if @counts is :in_memory(packed, contents) {
    are_kept(contents, packed, @size, @offsets, @rows, @layout)
  }
  claim is_recorded(@rows, @layout, @outline)
  claim outline.are_stretches(@stretches, @outline.totals, @egress)

inline fn Recording.new(
  recorded: ProofOnly<List<Row>>,
  take layout: Layout,
  take outliner: Outliner,
  take offsets: List<Size>,
  size: Size,
  take counts: Counts,
) -> Recording {
  proved require is_recorded(recorded, layout, outliner.outline),
    1 <= layout.names.size <= columns.most_inputs
  proved require offsets.size == outliner.outline.slots.ceil_div(block_slots)
  proved require if counts is :in_memory(packed, contents) {
    are_kept(contents, packed, size, offsets, recorded, layout)
  }

  egress = outliner.egress
  (outlined, stretches) = outliner.finish()
  Recording { rows: recorded, layout, egress, outline: outlined, stretches, offsets, size, counts }
}

// This is the capture that was recorded, count by count.
pub spec fn Recording.is_of(self, whole: Traffic) -> Bool {
  whole.inputs.size == @layout.names.size and have_counts(whole.inputs, @rows)
}

pub spec fn Recording.is_in_memory(self) -> Bool { @counts is :in_memory(_, _) }

// The counts in a span of whole blocks.
pub fn Recording.traffic(self, span: Span) -> Fetched<Traffic> {
  require @has_blocks(span)
  claim if succeeds and @is_in_memory() { result.is_unchanged }
  claim every whole: Traffic {
    if succeeds and result.is_unchanged and @is_of(whole) { result.value.is_part_of(whole, span) }
  }

  var inputs = List.filled(@layout.names.size, Input { counts: [] })

  // Lists of just a few sizes leave less memory unused between one stretch and the next.
  capacity = min(1 << (span.slots() - 1).bit_width(), span.slots().round_up(4096))
  for edit input in inputs { input.counts.reserve_exact(capacity) }

  spec recorded = @rows[span.start..span.end]
  spec var found = recorded
  match @counts {
    :in_memory(packed, contents) => @runs_in(packed, contents, span).unpack(edit inputs)
    :in_file(file, _) => {
      spec found = []
      for start in span.start..span.end by reread_slots {
        invariant inputs.size == @layout.names.size and have_counts(inputs, found)

        part = Span { start, end: min(start + reread_slots, span.end) }
        lines = @reread(file, part)
        if not rereading.add_counts(lines, @layout, part, edit inputs, proof_only(found)) {
          fail file.error(:changed)
        }

        spec found += rows_in(lines.text())
      }
    }
  }

  // allow(slow-guard): it looks at each input's size, after all of its counts have been read.
  counts = Traffic(inputs, span.slots())
  @check_total_is_as_outlined(span, counts.arrived[span.slots()])
  prove every whole: Traffic {
    if found == recorded and @is_of(whole) { counts.is_part_of(whole, span) }
  } by {
    rows_give_part(counts, whole, @rows, span)
  }

  Fetched { value: counts, is_unchanged: proof_only(found == recorded) }
}

// The bytes in each slot of a span of whole blocks.
pub fn Recording.totals(self, span: Span) -> Fetched<List<Int>> {
  require @has_blocks(span)
  claim if succeeds and @is_in_memory() { result.is_unchanged }
  claim if succeeds and result.is_unchanged {
    result.value == @outline.totals[span.start..span.end]
  }

  var totals = List<Int>()
  totals.reserve_exact(span.slots())

  spec recorded = @rows[span.start..span.end]
  spec var found = recorded
  match @counts {
    :in_memory(packed, contents) =>
      @runs_in(packed, contents, span).add_up(@layout.names.size, edit totals)
    :in_file(file, _) => {
      spec found = []
      for start in span.start..span.end by reread_slots {
        invariant totals == totals_of(found)

        part = Span { start, end: min(start + reread_slots, span.end) }
        lines = @reread(file, part)
        if not rereading.add_totals(lines, @layout, part, edit totals) { fail file.error(:changed) }
        spec found += rows_in(lines.text())
      }
    }
  }

  @check_total_is_as_outlined(span, totals.sum())
  Fetched { value: totals, is_unchanged: proof_only(found == recorded) }
}

// Rule 11 in NOTES.md. This has to come after the last counts have been fetched.
pub fn Recording.check_not_rewritten(self) {
  if @counts is :in_file(file, version) { growth.check_not_rewritten(file, version) }
}

// Fails with a fault that was found in the capture, unless its file has been rewritten.
pub fn Recording.refuse<E>(self, take fault: E) -> never fails E | io.Error {
  if @counts is :in_file(file, version) { growth.refuse(file, version, fault) }
  fail fault
}

fn Recording.has_blocks(self, span: Span) -> Bool {
  claim result == outline.is_of_whole_blocks(span, @outline.slots)

  span.start % block_slots == 0
    and span.end <= @outline.slots
    and (span.end % block_slots == 0 or span.end == @outline.slots)
}

// Where the counts of the block that starts at this slot are kept, or else where they all end.
fn Recording.offset(self, slot: Size) -> Size {
  if slot == @outline.slots { @size } else { @offsets[slot / block_slots] }
}

fn Recording.runs_in(self, packed: [u8], contents: ProofOnly<Contents>, span: Span) -> Runs {
  proved require are_kept(contents, packed, @size, @offsets, @rows, @layout),
    outline.is_of_whole_blocks(span, @outline.slots)
  claim result.are_marked()
    and result.contents == contents
    and result.rows() == @rows[span.start..span.end]

  Runs {
    bytes: packed,
    start: @offset(span.start),
    end: @offset(span.end),
    contents,
    span: proof_only(span),
  }
}

// The lines that are now where the span's rows were.
fn Recording.reread(self, file: io.File, span: Span) -> Lines {
  (from, to) = (@offset(span.start), @offset(span.end))
  size = min(to + rows.line_slack_bytes, @size) - from
  bytes = file.read_exact(from, size) else fail file.error(:changed)
  Lines { bytes, start: 0, end: to - from }
}

// The main defense against a rewrite is `check_not_rewritten`, but that comes only at the end of a
// run, and trusts a file that has its old size and time. This also catches a rewrite that keeps
// both, or is undone later, if it changes a span's total. It can't see counts that have only moved.
fn Recording.check_total_is_as_outlined(self, span: Span, bytes: Int) {
  if bytes == @outline.bytes_in(span) { return }
  :in_file(file, _) = @counts else panic("packed counts don't change")
  fail file.error(:changed)
}
