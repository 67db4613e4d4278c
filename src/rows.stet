// Reads rows quickly, from any point in a capture whose header is known. It takes just the rows
// that the plain parser in capture.stet takes, but leaves that to say what's wrong with the others.
import ./capture { Layout }
import ./cells
import ./row_totals
import ./timestamps { Expected, prefix_bytes }

// Rows are read in runs, which end at the multiples of this many slots.
pub const block_slots = cells.most_rows

// The vector code needs this many bytes after the last line, whatever they are. It's slower
// without.
pub const slack_bytes = row_totals.step_bytes

pub data Refused {}

// Whole lines, which are `bytes[start..end]`. Only the capture's last can have no line ending.
pub data Lines { bytes: List<u8>, start: Size, end: Size } where start <= end <= bytes.size

pub fn Lines.empty() -> Lines { Lines { bytes: [], start: 0, end: 0 } }

pub fn Lines.text(self) -> [u8] { @bytes[@start..@end] }

// The next row is that of `slot`, and its line starts at `at`, after `lines` others.
pub type Rows {
  text: [u8],
  end: Size,
  layout: read Layout,
  expected: Expected,
  pub readonly at: Size = 0,
  pub readonly lines: Size = 0,
  pub readonly slot: Size = 0,
}

// Takes the slot from the first row's time. If there are no rows, it's done at once.
pub fn Rows.new(lines: Lines, layout: Layout) -> Rows {
  // Whatever comes after a line with no ending mustn't be taken for more of it.
  var rows = Rows {
    text: if lines.text().ends_with("\n") { lines.bytes[lines.start..] } else { lines.text() },
    end: lines.end - lines.start,
    layout,
    expected: Expected(layout.slot_ns),
  }

  rows.skip_blank_lines()
  if rows.is_done() { return rows }

  (cell, _) = rows.text[rows.at..rows.end].cut(',')
  time = cell.trim().parse_digits(10) else fail Refused {}

  // A damaged time can put the row so far on that counting from it would overflow.
  slot = (time - layout.start_ns) / layout.slot_ns
  if not (0 <= slot <= Size.largest() / 2) { fail Refused {} }
  rows.slot = slot
  if time != layout.exact_time_ns(rows.slot) { fail Refused {} }
  rows.expected.set(cell)
  rows
}

pub fn Rows.is_done(self) -> Bool { @at == @end }

// Reads a run, and passes each input's position and counts to `add`. Returns the number of rows.
pub inline fn Rows.read_counts(edit self, add: fn(Size, [u32])) -> Size {
  require not @is_done()

  // These two are lists so that swapping them copies nothing.
  var starts = List.filled(block_slots, 0), next = List.filled(block_slots, 0)
  var ends = [0; block_slots], left = [u32(0); block_slots], right = [u32(0); block_slots]
  count = @find_rows(edit starts, edit ends)

  // Spare lanes read the last row again.
  filled = count.round_up(cells.lanes)
  starts[count..filled].fill(starts[count - 1])
  ends[count..filled].fill(ends[count - 1])

  inputs = @layout.names.size
  var input: Size = 0
  while input < inputs {
    (from, to) = (starts[..filled], ends[..filled])
    edit after = next[..filled]
    is_pair = input + 2 < inputs
      and cells.read_two_columns(
        @text,
        from,
        to,
        edit after,
        edit left[..filled],
        edit right[..filled],
      )
    is_read = is_pair
      or cells.read_column(@text, from, to, input == inputs - 1, edit after, edit left[..filled])
    if not is_read { fail Refused {} }

    add(input, left[..count])
    if is_pair { add(input + 1, right[..count]) }
    input += 1 + Int(is_pair)
    swap(edit starts, edit next)
  }

  @finish_run(count)
  count
}

// Reads a run, and puts each row's bytes in `totals`. Returns the number of rows.
pub fn Rows.read_totals(edit self, edit totals: [Int; block_slots]) -> Size {
  require not @is_done()

  edit wanted = totals[..block_slots - @slot % block_slots]
  var count = @add_up_regular_rows(edit wanted)

  // Splitting rows into columns is slower, but takes all that are valid.
  if count < wanted.size and not @is_done() {
    edit rest = wanted[count..]
    rest.fill(0)
    count += @read_counts((_, counts) => cells.add_to_totals(edit rest[..counts.size], counts))
  }

  count
}

fn Rows.add_up_regular_rows(edit self, edit totals: [Int]) -> Size {
  inputs = @layout.names.size
  if inputs > row_totals.most_inputs { return 0 }

  count = row_totals.read(@text, edit @at, @end, inputs, edit @expected, edit totals)
  @lines += count
  @finish_run(count)
  count
}

// Checks a run's times, and notes where each row's counts start and end.
fn Rows.find_rows(edit self, edit starts: [Int], edit ends: [Int]) -> Size {
  wanted = block_slots - @slot % block_slots
  var count: Size = 0
  while count < wanted and not @is_done() {
    first = count
    found = cells.find_line_ends(@text[..@end], @at, edit ends[first..wanted])
    for line in first..first + found {
      end = ends[line]
      if @after_time(@at, end, @slot + count) is some(comma) {
        (starts[count], ends[count]) = (comma + 1, end)
        count += 1
      }

      @at = min(end + 1, @end)
    }

    @lines += found
  }

  count
}

// The position of the comma after a line's time, or none if the line is blank.
inline fn Rows.after_time(edit self, start: Size, end: Size, slot: Size) -> Size? {
  prefix = @text.slice(start, start + prefix_bytes) else return @parse_time(start, end, slot)
  comma = @expected.comma_in(prefix) else return @parse_time(start, end, slot)
  @expected.advance()
  start + comma
}

fn Rows.parse_time(edit self, start: Size, end: Size, slot: Size) -> Size? {
  line = @text[start..end]
  if line.trim().is_empty() { return none }

  (cell, some(_)) = line.cut(',') else fail Refused {}
  time = cell.trim().parse_digits(10) else fail Refused {}
  if time != @layout.exact_time_ns(slot) { fail Refused {} }
  @expected.set(cell)
  @expected.advance()
  start + cell.size
}

fn Rows.finish_run(edit self, count: Size) {
  @slot += count
  if @layout.exact_time_ns(@slot) > Int.max_value() { fail Refused {} }
  @skip_blank_lines()
}

fn Rows.skip_blank_lines(edit self) {
  while not @is_done() and not @text[@at].is_digit() {
    (line, _) = @text[@at..@end].cut('\n')
    if not line.trim().is_empty() { return }
    @at = min(@at + line.size + 1, @end)
    @lines += 1
  }
}
