// Keeps runs of rows in memory. Each is a byte for its number of slots, and then each input's
// packed counts.
part proofs/packed_runs

import ./columns { Columns, are_totals, are_whole, column, have_counts }
import ./grammar { Row, totals_of }
import ./packing { Packer, is_packed, most_counts }
import ./traffic { Input, Span }

// Where a run starts or ends, among the rows and among the bytes.
pub spec data Mark { slot: Int, offset: Int }

// What some bytes stand for. There's a mark at the start of each run, and one after the last.
pub spec data Contents { inputs: Int, rows: List<Row>, marks: List<Mark> }

pub spec fn Contents.empty(inputs: Int) -> Contents {
  Contents { inputs, rows: [], marks: [Mark { slot: 0, offset: 0 }] }
}

// The bytes up to `end` are these contents.
pub spec fn Contents.fill(self, bytes: [u8], end: Int) -> Bool {
  @marks.size >= 1
    and @marks[0] == Mark { slot: 0, offset: 0 }
    and @marks[@marks.size - 1] == Mark { slot: @rows.size, offset: end }
    and end <= bytes.size
    and every k in 1..@marks.size { @has_run(bytes, @marks[k - 1], @marks[k], end) }
}

// Reads the run's counts and packs them, and puts each row's bytes in `totals`.
pub inline fn pack(take run: Columns, edit packed: Packer, edit totals: [Int]) {
  proved require run.read == 0, run.inputs <= columns.most_inputs
  proved require totals.size == run.slots, every total in totals { total == 0 }
  spec rows = old run.rows
  claim if succeeds {
    are_whole(rows, old run.inputs)
      and totals == totals_of(rows)
      and (old packed).bytes().is_prefix_of(packed.bytes())
      and is_run(packed.bytes(), old packed.size, packed.size, rows, old run.inputs)
  }

  packed.add_byte(u8(run.slots))
  while run.read < run.inputs {
    spec earlier = packed.bytes()
    run.add_next(edit totals)
    packed.add(run.counts())
    proof column_is_added(earlier, packed.bytes(), old packed.size, rows, run.read - 1)
  }

  proof columns.totals_are_whole(totals, rows, run.inputs)
}

// The runs of some `contents` that lie between two of its marks.
pub data Runs {
  bytes: [u8],
  start: Size,
  end: Size,
  contents: ProofOnly<Contents>,
  span: ProofOnly<Span>,
}

pub spec fn Runs.are_marked(self) -> Bool {
  (any end in 0..=@bytes.size { @contents.fill(@bytes, end) })
    and @contents.marks.has(Mark { slot: @span.start, offset: @start })
    and @contents.marks.has(Mark { slot: @span.end, offset: @end })
    and @span.end <= @contents.rows.size
}

pub spec fn Runs.rows(self) -> [Row] { @rows_before(@span.end) }

// Gives each input its counts.
pub fn Runs.unpack(self, edit inputs: [Input]) {
  proved require @are_marked(), inputs.size == @contents.inputs, have_counts(inputs, [])
  claim have_counts(inputs, @rows())

  var at = @start, counts = [u32(0); most_counts]
  spec var slot = @span.start
  while at < @end {
    proof next_run_is_there(self, slot, at)
    slots = Int(@bytes[at])
    spec (start, run, earlier) = (at, @contents.rows[slot..slot + slots], inputs)
    at += 1
    for i, edit input in inputs {
      invariant at == columns_end(@bytes, start, slots, i)

      at = packing.unpack(@bytes, at, edit counts[..slots])
      input.counts.extend(counts[..slots])
    }

    proof columns.counts_join(earlier, inputs, @rows_before(slot), run)
    spec slot += slots
  }

  proof last_run_is_done(self, slot, at)
}

// Adds each row's bytes to the list.
pub fn Runs.add_up(self, inputs: Size, edit totals: List<Int>) {
  proved require @are_marked(), inputs == @contents.inputs, totals.size == 0
  proved require inputs <= columns.most_inputs, are_whole(@contents.rows, inputs)
  claim totals == totals_of(@rows())

  var at = @start, counts = [u32(0); most_counts]
  spec var slot = @span.start
  while at < @end {
    invariant @is_at(slot, at) and totals == totals_of(@rows_before(slot))

    proof next_run_is_there(self, slot, at)
    slots = Int(@bytes[at])
    spec (start, run) = (at, @contents.rows[slot..slot + slots])
    at += 1
    var room = [0; most_counts]
    edit sums = room[..slots]
    for i in 0..inputs {
      invariant at == columns_end(@bytes, start, slots, i) and are_totals(sums, run, i)

      at = packing.unpack(@bytes, at, edit counts[..slots])
      columns.add_column(edit sums, counts[..slots], proof_only(run), i)
    }

    proof columns.totals_are_whole(sums, run, inputs)
    totals.extend(sums)
    spec slot += slots
  }

  proof last_run_is_done(self, slot, at)
}
