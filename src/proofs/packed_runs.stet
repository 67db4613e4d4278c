// Runs stay what they are when more are added, and can be found again from any mark.
part of packed_runs

// Where the first few inputs' counts end, in the run at `start`.
spec fn columns_end(bytes: [u8], start: Int, slots: Int, inputs: Int) -> Int {
  if inputs <= 0 { return start + 1 }
  packing.end_at(bytes, columns_end(bytes, start, slots, inputs - 1), slots)
}

pub spec fn is_run(bytes: [u8], start: Int, end: Int, rows: [Row], inputs: Int) -> Bool {
  0 <= start < end <= bytes.size
    and 1 <= bytes[start] == rows.size
    and inputs >= 0
    and end == columns_end(bytes, start, rows.size, inputs)
    and every i in 0..inputs {
      is_packed(
        bytes,
        columns_end(bytes, start, rows.size, i),
        columns_end(bytes, start, rows.size, i + 1),
        column(rows, i),
      )
    }
}

spec fn Contents.has_run(self, bytes: [u8], from: Mark, to: Mark, end: Int) -> Bool {
  opaque

  claim if result {
    0 <= from.slot < to.slot <= @rows.size and 0 <= from.offset < to.offset <= end
  }

  0 <= from.slot < to.slot <= @rows.size
    and to.offset <= end
    and is_run(bytes, from.offset, to.offset, @rows[from.slot..to.slot], @inputs)
}

// `to` has the bytes that `from` has between `start` and `end`, `shift` further on.
spec fn are_copied(from: [u8], start: Int, end: Int, to: [u8], shift: Int) -> Bool {
  shift >= 0
    and 0 <= start
    and end <= from.size
    and end + shift <= to.size
    and every i in start..end { from[i] == to[i + shift] }
}

proof fn run_moves(
  from: [u8],
  start: Int,
  end: Int,
  to: [u8],
  shift: Int,
  rows: [Row],
  inputs: Int,
) {
  require is_run(from, start, end, rows, inputs), are_copied(from, start, end, to, shift)
  decreases inputs
  claim is_run(to, start + shift, end + shift, rows, inputs)

  if inputs > 0 {
    middle = columns_end(from, start, rows.size, inputs - 1)
    counts = column(rows, inputs - 1)
    prove every i in 0..=inputs { start < columns_end(from, start, rows.size, i) }
    run_moves(from, start, middle, to, shift, rows, inputs - 1)
    packing.packing_moves(from, middle, end, to, middle + shift, counts)
  }
}

proof fn column_is_added(earlier: [u8], bytes: [u8], start: Int, rows: [Row], input: Int) {
  require is_run(earlier, start, earlier.size, rows, input), earlier.is_prefix_of(bytes)
  require is_packed(bytes, earlier.size, bytes.size, column(rows, input))
  claim is_run(bytes, start, bytes.size, rows, input + 1)

  run_moves(earlier, start, earlier.size, bytes, 0, rows, input)
}

pub spec fn Contents.with_run(self, rows: [Row], end: Int) -> Contents {
  Contents {
    ..self,
    rows: @rows + rows,
    marks: @marks + [Mark { slot: @rows.size + rows.size, offset: end }],
  }
}

pub proof fn run_is_added(contents: Contents, earlier: [u8], bytes: [u8], rows: [Row]) {
  require contents.fill(earlier, earlier.size), earlier.is_prefix_of(bytes)
  require is_run(bytes, earlier.size, bytes.size, rows, contents.inputs)
  claim contents.with_run(rows, bytes.size).fill(bytes, bytes.size)

  (all, last) = (contents.with_run(rows, bytes.size), contents.marks.size)
  prove every k in 1..last {
    all.has_run(bytes, all.marks[k - 1], all.marks[k], bytes.size)
  } by {
    marked_run_moves(
      contents,
      earlier,
      earlier.size,
      contents.marks[k - 1],
      contents.marks[k],
      all,
      bytes,
      bytes.size,
      Mark { slot: 0, offset: 0 },
    )
  }
}

pub spec fn Mark.after(self, first: Mark) -> Mark {
  Mark { slot: first.slot + @slot, offset: first.offset + @offset }
}

// `all` has the part's rows and bytes from `first` on.
proof fn marked_run_moves(
  some_of: Contents,
  bytes: [u8],
  end: Int,
  from: Mark,
  to: Mark,
  all: Contents,
  all_bytes: [u8],
  all_end: Int,
  first: Mark,
) {
  require some_of.has_run(bytes, from, to, end),
    are_copied(bytes, 0, end, all_bytes, first.offset),
    first.offset + end <= all_end
  require all.inputs == some_of.inputs, 0 <= first.slot <= all.rows.size - some_of.rows.size
  require all.rows[first.slot..first.slot + some_of.rows.size] == some_of.rows
  claim all.has_run(all_bytes, from.after(first), to.after(first), all_end)

  run_moves(
    bytes,
    from.offset,
    to.offset,
    all_bytes,
    first.offset,
    some_of.rows[from.slot..to.slot],
    all.inputs,
  )
}

// These contents, which take `size` bytes, and then the others.
pub spec fn Contents.joined(self, size: Int, others: Contents) -> Contents {
  claim result.inputs == @inputs and result.rows == @rows + others.rows

  first = Mark { slot: @rows.size, offset: size }
  Contents {
    ..self,
    rows: @rows + others.rows,
    marks: @marks + others.marks[min(1, others.marks.size)..].map(mark => mark.after(first)),
  }
}

pub proof fn contents_join(first: Contents, bytes: [u8], second: Contents, more: [u8]) {
  require first.fill(bytes, bytes.size), second.fill(more, more.size), first.inputs == second.inputs

  spec all = first.joined(bytes.size, second)
  spec middle = Mark { slot: first.rows.size, offset: bytes.size }
  claim all.fill(bytes + more, bytes.size + more.size)
  claim every mark in first.marks { all.marks.has(mark) }
  claim every mark in second.marks { all.marks.has(mark.after(middle)) }

  (end, last) = (bytes.size + more.size, first.marks.size - 1)
  prove every k in 1..all.marks.size {
    all.has_run(bytes + more, all.marks[k - 1], all.marks[k], end)
  } by {
    if k <= last {
      marked_run_moves(
        first,
        bytes,
        bytes.size,
        first.marks[k - 1],
        first.marks[k],
        all,
        bytes + more,
        end,
        Mark { slot: 0, offset: 0 },
      )
    } else {
      marked_run_moves(
        second,
        more,
        more.size,
        second.marks[k - last - 1],
        second.marks[k - last],
        all,
        bytes + more,
        end,
        middle,
      )
    }
  }
}

pub proof fn slack_is_ignored(contents: Contents, bytes: [u8], longer: [u8]) {
  require contents.fill(bytes, bytes.size), bytes.is_prefix_of(longer)
  claim contents.fill(longer, bytes.size)

  prove every k in 1..contents.marks.size {
    contents.has_run(longer, contents.marks[k - 1], contents.marks[k], bytes.size)
  } by {
    marked_run_moves(
      contents,
      bytes,
      bytes.size,
      contents.marks[k - 1],
      contents.marks[k],
      contents,
      longer,
      bytes.size,
      Mark { slot: 0, offset: 0 },
    )
  }
}

spec fn Runs.rows_before(self, slot: Int) -> [Row] {
  if @span.start <= slot <= @contents.rows.size { @contents.rows[@span.start..slot] } else { [] }
}

spec fn Runs.is_at(self, slot: Int, at: Int) -> Bool {
  @span.start <= slot <= @span.end and @contents.marks.has(Mark { slot, offset: at })
}

proof fn next_run_is_there(runs: Runs, slot: Int, at: Int) {
  require runs.are_marked(), runs.is_at(slot, at), at < runs.end

  spec slots = Int(runs.bytes.get(at) else 0)
  spec next = columns_end(runs.bytes, at, slots, runs.contents.inputs)
  claim runs.is_at(slot + slots, next) and slots >= 1
  claim is_run(runs.bytes, at, next, runs.contents.rows[slot..slot + slots], runs.contents.inputs)

  marks = runs.contents.marks
  end = marks[marks.size - 1].offset
  k = marks.find(Mark { slot, offset: at }) else never
  last = marks.find(Mark { slot: runs.span.end, offset: runs.end }) else never
  prove k < last and runs.contents.has_run(runs.bytes, marks[k], marks[k + 1], end)
}

proof fn last_run_is_done(runs: Runs, slot: Int, at: Int) {
  require runs.are_marked(), runs.is_at(slot, at), at >= runs.end
  claim slot == runs.span.end
}
