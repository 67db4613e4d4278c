// Reads rows quickly, from any point in a capture whose header is known. It takes just the rows
// that the plain parser in capture.stet takes, but leaves that to say what's wrong with the others.
import ./capture { Layout }
import ./cells
import ./columns { Columns, Refused, is_rest }
import ./grammar {
  Pattern, Row, are_whole_lines, cells_in, is_line_end, number_in, rows_between, rows_in, total_in,
}
import ./row_totals
import ./timestamps { Expected, prefix_bytes }

// Rows are read in runs, which end at the multiples of this many slots.
pub const block_slots = cells.most_rows

// The vector code needs this many bytes after the last line, whatever they are. It's slower
// without.
pub const line_slack_bytes = row_totals.step_bytes

// Whole lines, which are `bytes[start..end]`. Only the capture's last can have no line ending.
pub data Lines { bytes: List<u8>, start: Size, end: Size } where start <= end <= bytes.size

pub fn Lines.empty() -> Lines { Lines { bytes: [], start: 0, end: 0 } }

pub fn Lines.text(self) -> [u8] { @bytes[@start..@end] }

// The next row is that of `slot`, and its line starts at `at`, after `lines` others.
pub type Rows {
  text: [u8],
  end: Size,
  pub readonly layout: read Layout,
  expected: Expected,
  pub readonly at: Size = 0,
  pub readonly lines: Size = 0,
  pub readonly slot: Size = 0,
}

// The rows that haven't been read.
pub spec fn Rows.rest(self) -> List<Row> { rows_between(@text, @at, @end) }

// What they have to be.
pub spec fn Rows.pattern(self) -> Pattern { pattern_from(@layout, @slot) }

pub spec fn pattern_from(layout: Layout, slot: Int) -> Pattern {
  Pattern {
    inputs: layout.names.size,
    first_ns: layout.start_ns + layout.slot_ns * slot,
    slot_ns: layout.slot_ns,
  }
}

pub spec fn Rows.is_ready(self) -> Bool { @expects(0) }

// The next row is this many slots on from `slot`.
spec fn Rows.expects(self, row: Int) -> Bool {
  1 <= @layout.names.size <= columns.most_inputs
    and @at <= @end
    and are_whole_lines(@text, @end)
    and @expected.is_for(@pattern().time_ns(row), @layout.slot_ns)
}

// This is the reader once it has passed this many more rows.
pub spec fn Rows.is_after(self, earlier: Rows, count: Int) -> Bool {
  @is_ready()
    and @layout == earlier.layout
    and @slot == earlier.slot + count
    and 0 <= count <= earlier.rest().size
    and @rest() == earlier.rest()[count..]
}

// Takes the slot from the first row's time. If there are no rows, it's done at once.
pub fn Rows.new(lines: Lines, layout: Layout) -> Rows {
  require 1 <= layout.names.size <= columns.most_inputs
  claim if succeeds {
    result.is_ready() and result.layout == layout and result.rest() == rows_in(lines.text())
  }

  // Every reading of counts starts here, so none of them can take part of a count.
  claim if succeeds { grammar.has_whole_counts(lines.text()) }

  // Only a blank line may have no ending.
  last_feed = lines.text().find_last('\n') else -1
  if not lines.text()[last_feed + 1..].trim().is_empty() { fail Refused {} }

  // Whatever comes after a line with no ending mustn't be taken for more of it.
  var rows = Rows {
    text: if lines.text().ends_with("\n") { lines.bytes[lines.start..] } else { lines.text() },
    end: lines.end - lines.start,
    layout,
    expected: Expected(layout.slot_ns),
  }

  rows.skip_blank_lines()
  if rows.is_done() { return rows }

  (cell, _) = rows.text[rows.at..rows.end].cut(',')
  time = cell.trim().parse_digits(10) else fail Refused {}
  proof grammar.parsed_number(cell)

  // A damaged time can put the row so far on that counting from it would overflow.
  slot = (time - layout.start_ns) / layout.slot_ns
  if not (0 <= slot <= Size.largest() / 2) { fail Refused {} }
  rows.slot = slot
  if time != layout.exact_time_ns(rows.slot) { fail Refused {} }
  rows.expected.set(cell)
  rows
}

pub fn Rows.is_done(self) -> Bool { @at == @end }

// Reads a run's times, and returns its counts, which have yet to be read and checked.
pub inline fn Rows.read_columns(edit self) -> Columns {
  require not @is_done()
  proved require @is_ready()
  claim if succeeds {
    @is_after(old self, result.slots)
      and result.slots <= block_slots - old @slot % block_slots
      and result.rows == (old self).rest()[..result.slots]
      and result.inputs == @layout.names.size
      and result.read == 0
      and every r, row in result.rows { has_time(row, (old self).pattern().time_ns(r)) }
  }

  spec rows = @rest()
  var starts = List.filled(block_slots, 0), ends = [0; block_slots]
  count = @find_rows(edit starts, edit ends)
  @finish_run(count)
  Columns(@text, starts, ends, count, @layout.names.size, proof_only(rows[..count]))
}

pub spec fn has_time(row: Row, time: Int) -> Bool { row.size > 0 and number_in(row[0]) == time }

// Reads a run, and puts each row's bytes in `totals`. Returns the number of rows.
pub fn Rows.read_totals(edit self, edit totals: [Int; block_slots]) -> Size {
  require not @is_done()
  proved require @is_ready()
  claim if succeeds {
    @is_after(old self, result) and are_added_up(old self, totals, result)
  }

  edit wanted = totals[..block_slots - @slot % block_slots]
  regular = @add_up_regular_rows(edit wanted)
  if regular == wanted.size or @is_done() { return regular }

  others = @add_up_columns(edit wanted[regular..])

  regular + others
}

// The reader's next rows are undamaged and leave out no slot, and these are their totals.
pub spec fn are_added_up(reader: Rows, totals: [Int], count: Int) -> Bool {
  count <= totals.size
    and reader.pattern().fits(reader.rest(), count)
    and every r in 0..count { totals[r] == total_in(reader.rest()[r]) }
}

fn Rows.add_up_regular_rows(edit self, edit totals: [Int]) -> Size {
  proved require @is_ready()
  claim if succeeds {
    @is_after(old self, result) and are_added_up(old self, totals, result)
  }

  inputs = @layout.names.size
  if inputs > row_totals.most_regular_inputs { return 0 }

  spec pattern = @pattern()
  count =
    row_totals.read(@text, edit @at, @end, inputs, edit @expected, edit totals, proof_only(pattern))
  @lines += count
  @finish_run(count)
  count
}

fn Rows.add_up_columns(edit self, edit totals: [Int]) -> Size {
  proved require @is_ready()
  claim if succeeds {
    @is_after(old self, result) and are_added_up(old self, totals, result)
  }

  var run = @read_columns()
  spec rows = run.rows
  edit sums = totals[..run.slots]
  sums.fill(0)
  while run.read < run.inputs { run.add_next(edit sums) }

  proof columns.totals_are_whole(sums, rows, run.inputs)
  run.slots
}

// Checks a run's times, and notes where each row's counts start and end.
fn Rows.find_rows(edit self, edit starts: [Int], edit ends: [Int]) -> Size {
  proved require @is_ready(), starts.size == block_slots, ends.size == block_slots
  spec rows = (old self).rest()
  claim @text == old @text and @layout == old @layout and @slot == old @slot
  claim if succeeds {
    result <= block_slots - @slot % block_slots and @has_found(rows, result, starts, ends)
  }

  wanted = block_slots - @slot % block_slots
  var count: Size = 0
  while count < wanted and not @is_done() {
    invariant count <= wanted and @has_found(rows, count, starts, ends)

    first = count
    found = cells.find_line_ends(@text[..@end], @at, edit ends[first..wanted])
    spec (from, line_ends, text_end) = (@at, ends[first..wanted], @end)
    for line in first..first + found {
      invariant count <= line and @has_found(rows, count, starts, ends)
      invariant @at == min(cells.next_start(from, line_ends, line - first), @end)
      invariant every later in line..first + found { ends[later] == line_ends[later - first] }

      end = ends[line]
      proof grammar.rows_split(@text, @at, end, @end)
      if @after_time(@at, end, count) is some(comma) {
        (starts[count], ends[count]) = (comma + 1, end)
        count += 1
      }

      @at = min(end + 1, @end)
    }

    @lines += found
  }

  count
}

// It has passed `count` of these rows, whose times are right and whose counts are at `starts`.
spec fn Rows.has_found(self, rows: [Row], count: Int, starts: [Int], ends: [Int]) -> Bool {
  0 <= count <= min(rows.size, min(starts.size, ends.size))
    and @expects(count)
    and @rest() == rows[count..]
    and every r in 0..count {
      has_time(rows[r], @pattern().time_ns(r)) and is_rest(rows[r], 1, @text, starts[r], ends[r])
    }
}

// The position of the comma after a line's time, or none if the line is blank. `row` counts from
// the start of the run.
inline fn Rows.after_time(edit self, start: Size, end: Size, row: Size) -> Size? {
  proved require @expects(row), is_line_end(@text, start, end)
  claim self == Rows { ..old self, expected: @expected }
  claim if succeeds { @has_passed_time(start, end, row, result) }

  prefix = @text.slice(start, start + prefix_bytes) else return @parse_time(start, end, row)
  comma = @expected.comma_in(prefix) else return @parse_time(start, end, row)
  spec time = @pattern().time_ns(row)
  proof timestamps.match_has_time(@expected, time, @layout.slot_ns, @text, start, comma)
  proof timestamps.time_moves_on(@expected, time, @layout.slot_ns)
  proof time_is_cut(@text, start, start + comma, end)
  @expected.advance()
  start + comma
}

spec fn Rows.has_passed_time(self, start: Int, end: Int, row: Int, found: Size?) -> Bool {
  (line, cells) = (grammar.part_of(@text, start, end), cells_in(@text, start, end))
  comma = found else return line.trim().size == 0 and @expects(row)
  line.trim().size > 0
    and has_time(cells, @pattern().time_ns(row))
    and is_rest(cells, 1, @text, comma + 1, end)
    and @expects(row + 1)
}

proof fn time_is_cut(text: [u8], start: Int, comma: Int, end: Int) {
  require is_line_end(text, start, end), start <= comma < end, text[comma] == ','
  require every at in start..comma { text[at] != ',' }

  spec row = cells_in(text, start, end)
  claim text[start..end].trim().size > 0
  claim has_time(row, number_in(text[start..comma])) and is_rest(row, 1, text, comma + 1, end)

  grammar.cells_split(text, start, comma, end)
}

fn Rows.parse_time(edit self, start: Size, end: Size, row: Size) -> Size? {
  proved require @expects(row), is_line_end(@text, start, end)
  claim self == Rows { ..old self, expected: @expected }
  claim if succeeds { @has_passed_time(start, end, row, result) }

  line = @text[start..end]
  if line.trim().is_empty() { return none }

  (cell, some(_)) = line.cut(',') else fail Refused {}
  time = cell.trim().parse_digits(10) else fail Refused {}
  if time != @layout.exact_time_ns(@slot + row) { fail Refused {} }
  prove cell == @text[start..start + cell.size] and time == @pattern().time_ns(row)
  proof grammar.parsed_number(cell)
  proof time_is_cut(@text, start, start + cell.size, end)
  proof timestamps.time_moves_on(@expected, time, @layout.slot_ns)
  @expected.set(cell)
  @expected.advance()
  start + cell.size
}

fn Rows.finish_run(edit self, count: Size) {
  proved require @expects(count)
  claim @text == old @text and @layout == old @layout
  claim if succeeds {
    @is_ready() and @slot == old @slot + count and @rest() == (old self).rest()
  }

  @slot += count
  if @layout.exact_time_ns(@slot) > Int.max_value() { fail Refused {} }
  @skip_blank_lines()
}

fn Rows.skip_blank_lines(edit self) {
  proved require @at <= @end, are_whole_lines(@text, @end)
  claim self == Rows { ..old self, at: @at, lines: @lines }
  claim @at <= @end and @rest() == (old self).rest()

  while not @is_done() and not @text[@at].is_digit() {
    (line, _) = @text[@at..@end].cut('\n')
    if not line.trim().is_empty() { return }
    proof grammar.rows_split(@text, @at, @at + line.size, @end)
    @at = min(@at + line.size + 1, @end)
    @lines += 1
  }
}
