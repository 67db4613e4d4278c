// A capture that has been checked and outlined, and whose counts can be fetched a stretch at a
// time.
import ./capture { Layout, Loader }
import ./egress { Egress }
import ./outline { Drain, Outline, Outliner, Sketch }
import ./packing { Packer }
import ./rows { Lines, Rows, block_slots }
import ./traffic { Input, Span, Traffic }

// `offset` is where the run's counts are kept.
data Run { sketch: Sketch, offset: Size }

// What some whole lines hold. Pieces can be made on any core, since that needs no earlier lines.
// In `packed`, each run is a byte for its number of slots, and then each input's counts.
pub type Piece { first_slot: Size, lines: Size, runs: List<Run>, packed: Packer }

// Returns none if a row is damaged.
pub fn Piece.with_counts(lines: Lines, layout: Layout, drain: Drain) -> Piece? {
  var reader = Rows(lines, layout) catch _ { return none }
  var piece = Piece { first_slot: reader.slot, lines: 0, runs: [], packed: Packer() }
  while not reader.is_done() {
    offset = piece.packed.size
    var totals = [0; block_slots]
    slots = reader.read_counts((input, counts) => {
      if input == 0 { piece.packed.add_byte(u8(counts.size)) }
      piece.packed.add(counts)
      traffic.add_to_totals(edit totals[..counts.size], counts)
    }) catch _ {
      return none
    }

    piece.runs.push(Run { sketch: Sketch.of(totals[..slots], drain), offset })
  }

  piece.lines = reader.lines
  piece
}

// Puts the pieces together in order. `offsets` has where each block's counts are kept.
pub type Recorder {
  layout: Layout,
  egress: Egress,
  outliner: Outliner,
  lines: Size,
  offsets: List<Size> = [],
  packed: List<u8> = [],
}

// `lines` is the number that come before the first piece.
pub fn Recorder.new(take layout: Layout, egress: Egress, lines: Size) -> Recorder {
  Recorder { layout, egress, outliner: Outliner(egress), lines }
}

// Returns false, and changes nothing, unless the piece carries on from those before.
pub fn Recorder.add(edit self, piece: Piece) -> Bool {
  if not piece.runs.is_empty() and piece.first_slot != @outliner.outline.slots { return false }
  bytes = piece.runs.sum(run => i128(run.sketch.bytes))
  if bytes + @outliner.outline.bytes() > Int.max_value() { return false }

  for run in piece.runs {
    if @outliner.outline.slots % block_slots == 0 { @offsets.push(@packed.size + run.offset) }
    @outliner.add(run.sketch)
  }

  @packed.extend(piece.packed.bytes())
  @lines += piece.lines
  true
}

// Fails with what's wrong with these lines, if they were to come next.
pub fn Recorder.check(self, text: [u8]) {
  so_far = @outliner.outline
  var loader = Loader.resume(@layout, so_far.slots, @lines, so_far.bytes())
  loader.add_lines(text)
}

pub fn Recorder.finish(take self) -> Recording {
  @offsets.push(@packed.size)
  @packed.grow_by(packing.slack_bytes, 0)
  Recorder { layout, egress, outliner, offsets, packed, .. } = take self
  (outlined, stretches) = outliner.finish()
  Recording { layout, egress, outline: outlined, stretches, offsets, packed }
}

// Every window that exceeds its allowance lies inside one of the `stretches`.
pub type Recording {
  pub readonly layout: Layout,
  pub readonly egress: Egress,
  pub readonly outline: Outline,
  pub readonly stretches: List<Span>,
  offsets: List<Size>,
  packed: List<u8>,
}

// The counts in a span of whole blocks.
pub fn Recording.traffic(self, span: Span) -> Traffic {
  var inputs = List.filled(@layout.names.size, Input { counts: [] })
  for edit input in inputs { input.counts.reserve_exact(span.slots()) }
  @unpack(span, (input, counts) => inputs[input].counts.extend(counts))

  // allow(slow-guard): it looks at each input's size, after all of its counts have been read.
  Traffic(inputs, span.slots())
}

// The bytes in each slot of a span of whole blocks.
pub fn Recording.totals(self, span: Span) -> List<Int> {
  var totals = List<Int>()
  @unpack(span, (input, counts) => {
    if input == 0 { totals.grow_by(counts.size, 0) }
    traffic.add_to_totals(edit totals.last_items(counts.size), counts)
  })

  totals
}

// Passes each input's position and counts to `add`, for one run after another.
inline fn Recording.unpack(self, span: Span, add: fn(Size, [u32])) {
  var at = @offsets[span.start / block_slots], counts = [u32(0); block_slots]
  while at < @offsets[span.end.ceil_div(block_slots)] {
    slots = Int(@packed[at])
    at += 1
    for input in 0..@layout.names.size {
      at = packing.unpack(@packed, at, edit counts[..slots])
      add(input, counts[..slots])
    }
  }
}
