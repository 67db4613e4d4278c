// Reads the counts in a run of rows, one input after another.
import ./cells { lanes, most_rows }
import ./grammar { Pattern, Row, cells_in, count_in, is_line_end, number_in }
import ./traffic { Input }

pub data Refused {}

// The cells of `parsed` inputs come before `starts`. That's one more than have been `read` if two
// columns were taken at once, and the second is then in `right`. `starts` and `next` are lists so
// that swapping them copies nothing.
pub type Columns {
  pub readonly rows: ProofOnly<List<Row>>,
  pub readonly slots: Size,
  pub readonly inputs: Size,
  pub readonly read: Size = 0,
  parsed: Size = 0,
  text: [u8],
  starts: List<Int>,
  next: List<Int>,
  ends: [Int; most_rows],
  left: [u32; most_rows] = [0; most_rows],
  right: [u32; most_rows] = [0; most_rows],
  is_pair: Bool = false,
}
  claim 1 <= @slots <= most_rows
    and @rows.size == @slots
    and @starts.size == most_rows
    and @next.size == most_rows
  claim @read <= @parsed <= min(@read + Int(@is_pair), @inputs)
  claim every r, row in @rows {
    is_parsed(row, @parsed, @inputs, @text, @starts[r], @ends[r])
  }
  claim @parsed == @read or every r, row in @rows { @right[r] == count_in(row, @read) }

// The row has counts for this many inputs, and the rest of it, if there's more, is at `start`.
spec fn is_parsed(row: Row, parsed: Int, inputs: Int, text: [u8], start: Int, end: Int) -> Bool {
  0 <= parsed < row.size
    and (every i in 1..=parsed { 0 <= number_in(row[i]) <= u32.max_value() })
    and if parsed == inputs {
      row.size == inputs + 1
    } else {
      is_rest(row, parsed + 1, text, start, end)
    }
}

pub spec fn is_rest(row: Row, cell: Int, text: [u8], start: Int, end: Int) -> Bool {
  0 <= cell < row.size
    and is_line_end(text, start, end)
    and cells_in(text, start, end) == row[cell..]
}

// `starts` has where each row's first count is, and `ends` has where its line ends.
pub inline fn Columns.new(
  text: [u8],
  take starts: List<Int>,
  take ends: [Int; most_rows],
  slots: Size,
  inputs: Size,
  rows: ProofOnly<List<Row>>,
) -> Columns {
  require 1 <= slots <= most_rows, starts.size == most_rows, inputs >= 1
  proved require rows.size == slots,
    every r, row in rows { is_rest(row, 1, text, starts[r], ends[r]) }
  claim result.rows == rows
    and result.slots == slots
    and result.inputs == inputs
    and result.read == 0

  // Spare lanes read the last row again.
  filled = slots.round_up(lanes)
  starts[slots..filled].fill(starts[slots - 1])
  ends[slots..filled].fill(ends[slots - 1])
  Columns { rows, slots, inputs, text, starts, next: List.filled(most_rows, 0), ends }
}

// Moves on to the next input. The rows aren't known to be whole until the last has been read.
pub inline fn Columns.read_next(edit self) {
  require @read < @inputs
  claim @rows == old @rows and @slots == old @slots and @inputs == old @inputs
  claim if succeeds {
    @read == old @read + 1 and @counts() == column(@rows, old @read)
  }

  if @parsed > @read { @read += 1 } else { @parse() }
}

// The counts of the input that was just read.
pub inline fn Columns.counts(self) -> [u32] {
  if @is_pair and @parsed == @read { @right[..@slots] } else { @left[..@slots] }
}

pub spec fn column(rows: [Row], input: Int) -> List<u32> {
  opaque

  claim result.size == rows.size
  claim every r, row in rows { result[r] == count_in(row, input).clamp(0, u32.max_value()) }

  rows.map(row => u32(count_in(row, input).clamp(0, u32.max_value())))
}

inline fn Columns.parse(edit self) {
  proved require @parsed == @read < @inputs
  claim @rows == old @rows and @slots == old @slots and @inputs == old @inputs
  claim if succeeds {
    @read == old @read + 1
      and @parsed == @read + Int(@is_pair)
      and every r, row in @rows { @left[r] == count_in(row, old @read) }
  }

  filled = @slots.round_up(lanes)
  (from, to) = (@starts[..filled], @ends[..filled])
  edit after = @next[..filled]
  is_pair = @read + 2 < @inputs
    and cells.read_two_columns(
      @text,
      from,
      to,
      edit after,
      edit @left[..filled],
      edit @right[..filled],
    )
  is_read = is_pair
    or cells.read_column(@text, from, to, @read == @inputs - 1, edit after, edit @left[..filled])
  if not is_read { fail Refused {} }

  swap(edit @starts, edit @next)
  @is_pair = is_pair
  @parsed += 1 + Int(is_pair)
  @read += 1
}

// Every row has a count for each input, and nothing more.
pub spec fn are_whole(rows: [Row], inputs: Int) -> Bool {
  every row in rows {
    row.size == inputs + 1 and inputs >= 0 and grammar.are_counts(row[1..])
  }
}

// With more inputs than this, a row's total might not fit in an Int.
pub const most_inputs = 1 << 31

// These are the rows' totals of their first few inputs.
pub spec fn are_totals(totals: [Int], rows: [Row], inputs: Int) -> Bool {
  totals.size == rows.size and every r, row in rows { totals[r] == total_of_first(row, inputs) }
}

spec fn total_of_first(row: Row, inputs: Int) -> Int {
  claim 0 <= result <= max(inputs, 0) * u32.max_value()

  if inputs <= 0 { return 0 }
  total_of_first(row, inputs - 1) + count_in(row, inputs - 1).clamp(0, u32.max_value())
}

// Reads the next input, and adds its counts to the totals of those before it.
pub inline fn Columns.add_next(edit self, edit totals: [Int]) {
  require @read < @inputs
  proved require @inputs <= most_inputs, are_totals(totals, @rows, @read)
  claim @rows == old @rows and @slots == old @slots and @inputs == old @inputs
  claim if succeeds {
    @read == old @read + 1
      and @counts() == column(@rows, old @read)
      and are_totals(totals, @rows, @read)
  }

  @read_next()
  add_column(edit totals, @counts(), @rows, @read - 1)
}

pub inline fn add_column(
  edit totals: [Int],
  counts: [u32],
  rows: ProofOnly<List<Row>>,
  input: Size,
) {
  proved require input < most_inputs, counts == column(rows, input), are_totals(totals, rows, input)
  claim are_totals(totals, rows, input + 1)

  cells.add_to_totals(edit totals, counts)
}

// Each input has its counts in these rows.
pub spec fn have_counts(inputs: [Input], rows: [Row]) -> Bool {
  every i, input in inputs { input.counts == column(rows, i) }
}

pub proof fn counts_join(earlier: [Input], inputs: [Input], first: [Row], second: [Row]) {
  require have_counts(earlier, first), inputs.size == earlier.size
  require every i, input in inputs { input.counts == earlier[i].counts + column(second, i) }
  claim have_counts(inputs, first + second)
}

pub proof fn totals_are_whole(totals: [Int], rows: [Row], inputs: Int) {
  require are_whole(rows, inputs), are_totals(totals, rows, inputs)
  claim every r, row in rows { totals[r] == grammar.total_in(row) }

  prove every r, row in rows { totals[r] == grammar.total_in(row) } by {
    prove every n in 0..=inputs { total_of_first(row, n) == grammar.sum_of(row[1..][..n]) }
  }
}
