// How a piece's runs, and then a recording's pieces, come to stand for all of their rows.
part of recording

spec fn Basis.pattern(self, slot: Int) -> Pattern {
  Pattern { inputs: @inputs, first_ns: @start_ns + @slot_ns * slot, slot_ns: @slot_ns }
}

// The bytes in each slot of these runs.
spec fn totals_in(runs: [Run]) -> [Int] { runs.flat_map(run => run.sketch.totals) }

// The runs are those of the rows that a reader has passed since it was `first`.
spec fn are_sketched(runs: [Run], first: Rows, reader: Rows, drain: Int) -> Bool {
  count = reader.slot - first.slot
  reader.is_after(first, count)
    and first.pattern().fits(first.rest(), count)
    and totals_in(runs) == totals_of(first.rest()[..count])
    and every run in runs { run.sketch.drain == drain }
}

proof fn run_is_sketched(
  runs: [Run],
  run: Run,
  first: Rows,
  earlier: Rows,
  reader: Rows,
  drain: Int,
) {
  require are_sketched(runs, first, earlier, drain), run.sketch.drain == drain
  require reader.is_after(earlier, run.sketch.slots),
    rows.are_added_up(earlier, run.sketch.totals, run.sketch.slots)
  claim are_sketched(runs + [run], first, reader, drain)
}

// Each of a piece's runs starts at its own mark.
spec fn are_packed(runs: [Run], contents: Contents, packed: Packer) -> Bool {
  contents.fill(packed.bytes(), packed.size)
    and contents.marks.size == runs.size + 1
    and every k, run in runs {
      contents.marks[k].offset == run.offset
        and contents.marks[k + 1].slot == contents.marks[k].slot + run.sketch.slots
    }
}

// Each block starts at a mark.
spec fn are_marked(contents: Contents, offsets: [Size]) -> Bool {
  every block, offset in offsets {
    contents.marks.has(Mark { slot: block * block_slots, offset })
  }
}

spec fn are_kept(
  contents: Contents,
  packed: [u8],
  size: Int,
  offsets: [Size],
  recorded: [Row],
  layout: Layout,
) -> Bool {
  contents.fill(packed, size)
    and are_marked(contents, offsets)
    and contents.rows == recorded
    and contents.inputs == layout.names.size
}

proof fn rows_give_part(counts: Traffic, whole: Traffic, recorded: [Row], span: Span) {
  require span.end <= recorded.size, counts.inputs.size == whole.inputs.size >= 1
  require have_counts(whole.inputs, recorded),
    have_counts(counts.inputs, recorded[span.start..span.end])
  claim counts.is_part_of(whole, span)
}

// Adding up a row's cells is the same as adding up the inputs' counts in its slot.
pub proof fn outline_is_of(recorded: Recording, whole: Traffic) {
  require recorded.is_of(whole)
  claim recorded.outline.totals == whole.totals()

  prove whole.inputs[0].counts.size == recorded.rows.size
  prove every t, row in recorded.rows { grammar.total_in(row) == whole.totals()[t] } by {
    prove grammar.is_row(row, pattern_from(recorded.layout, 0).time_ns(t), whole.inputs.size)
    prove every i, input in whole.inputs {
      traffic.sent_by(input, t, t + 1) == grammar.number_in(row[1..][i])
    }
  }
}
