// Reads lines for a second time. Each function returns false unless they're still undamaged rows,
// and are still those of the span's slots.
import ./capture { Layout }
import ./columns { Columns, column, have_counts }
import ./grammar { Row, rows_in, totals_of }
import ./rows { Lines, Rows, block_slots }
import ./traffic { Input, Span }

// Adds to each input's counts, which are those of some `earlier` rows.
pub fn add_counts(
  lines: Lines,
  layout: Layout,
  span: Span,
  edit inputs: [Input],
  earlier: ProofOnly<List<Row>>,
) -> Bool {
  proved require inputs.size == layout.names.size, have_counts(inputs, earlier)
  spec all = rows_in(lines.text())
  claim if result { have_counts(inputs, earlier + all) }

  var reader = Rows(lines, layout) catch _ { return false }
  if reader.slot != span.start { return false }
  spec first = reader
  while not reader.is_done() {
    spec done = reader.slot - span.start

    invariant reader.is_after(first, done) and have_counts(inputs, earlier + all[..done])

    spec (from, before) = (done, inputs)
    run = reader.read_columns() catch _ { return false }
    spec added = run.rows
    add_run(run, edit inputs) catch _ { return false }
    proof columns.counts_join(before, inputs, earlier + all[..from], added)
  }

  reader.slot == span.end
}

inline fn add_run(take run: Columns, edit inputs: [Input]) {
  proved require run.read == 0, run.inputs == inputs.size
  claim if succeeds {
    every i, input in old inputs { inputs[i].counts == input.counts + column(old run.rows, i) }
  }

  for i, edit input in inputs {
    invariant run.read == i and run.rows == old run.rows

    run.read_next()
    input.counts.extend(run.counts())
  }
}

// Adds each row's bytes to the list.
pub fn add_totals(lines: Lines, layout: Layout, span: Span, edit totals: List<Int>) -> Bool {
  spec all = rows_in(lines.text())
  claim if result { totals == old totals + totals_of(all) }

  var reader = Rows(lines, layout) catch _ { return false }
  if reader.slot != span.start { return false }
  var run = [0; block_slots]
  spec first = reader
  while not reader.is_done() {
    spec done = reader.slot - span.start

    invariant reader.is_after(first, done) and totals == old totals + totals_of(all[..done])

    slots = reader.read_totals(edit run) catch _ { return false }
    totals.extend(run[..slots])
  }

  reader.slot == span.end
}
