// Reads a capture: a CSV header that names the inputs, and then a row for each slot.
import csv
import ./egress { ByteCount, Positive }
import ./fast_rows { Rows }
import ./traffic { Input, Traffic }

pub type Time = Int where it >= 0

pub data Capture { traffic: Traffic, start_ns: Time, slot_ns: Positive }

// When this slot starts, on the capture's own clock.
pub fn Capture.time_ns(self, slot: Size) -> Int { @start_ns + @slot_ns * slot }

// What the header and the first two rows say about all the rest.
pub data Layout { names: List<Text>, start_ns: Time, slot_ns: Positive }

// When this slot would start, even if that's too late for a capture to have it.
pub fn Layout.exact_time_ns(self, slot: Size) -> i128 { i128(@slot_ns) * slot + @start_ns }

pub type Problem =
  | bad_header
  | bad_name
  | repeated_name(Text)
  | wrong_width(expected: Size, found: Size)
  | bad_time
  | time_not_later
  | wrong_time(expected: Time, found: Time)
  | time_too_late
  | bad_count(input: Text)
  | too_many_bytes

pub type Error = at_line(number: Size, Problem) | too_short

pub Error is Shown {
  fn text(self) -> Text {
    match self {
      :at_line(number, problem) => "line {number}: {problem.message()}"
      :too_short => "expected a header and at least two rows, whose times give the slot's length"
    }
  }
}

fn Problem.message(self) -> Text {
  match self {
    :bad_header => "expected a header such as time_ns,input1,input2"
    :bad_name => "an input's name is empty or has a control character"
    :repeated_name(name) => "two inputs are named {name}"
    :wrong_width(expected, found) => "expected {expected} cells, but found {found}"
    :bad_time => "the time has to be a whole number of nanoseconds, from 0 to 2^63 - 1"
    :time_not_later => "the time has to be later than the first row's"
    :wrong_time(expected, found) => "expected the slot at {expected}, but found {found}"
    :time_too_late => "the slot ends after 2^63 - 1 ns"
    :bad_count(input) => "the count for {input} has to be a whole number from 0 to 4294967295"
    :too_many_bytes => "the counts add up to more than 2^63 - 1 bytes"
  }
}

// What the rows so far say about the time. The first two set the slot's length.
type Timing =
  | no_rows
  | one_row(start_ns: Time)
  | steady(start_ns: Time, slot_ns: Positive, next_ns: Time)

// Builds a capture from its lines. It's of no more use once it has failed.
pub type Loader {
  inputs: List<Input> = [],  // This is empty until the header has been read.
  timing: Timing = :no_rows,
  lines: Size = 0,
  total_bytes: ByteCount = 0,
}

pub fn Loader.new() -> Loader { Loader {} }

// The text has to end at the end of a line, or of the capture.
pub fn Loader.add_lines(edit self, text: [u8]) {
  for line in text.lines() {
    @lines += 1
    @add_line(line) catch problem { fail Error.at_line(@lines, problem) }
  }
}

// Whole lines of a capture. Pieces can be made on any core, since that needs no earlier lines.
pub type Piece { text: List<u8>, rows: Rows? }

pub fn Piece.new(take text: List<u8>) -> Piece {
  rows = fast_rows.parse(text)
  Piece { text, rows }
}

// Does the same as `add_lines` on the piece's text.
pub fn Loader.add_piece(edit self, piece: Piece) {
  if piece.rows is some(rows) and @add_rows(rows) { return }
  @add_lines(piece.text)
}

// Returns false, and changes nothing, unless the rows carry on from those before.
fn Loader.add_rows(edit self, rows: Rows) -> Bool {
  :steady(start_ns, slot_ns, next_ns) = @timing else return false
  if rows.inputs != @inputs.size or rows.start_ns != next_ns or rows.slot_ns != slot_ns {
    return false
  }

  @total_bytes = @total_bytes.checked_add(rows.total_bytes) else return false
  @timing = :steady(start_ns, slot_ns, rows.end_ns)
  @lines += rows.slots
  for i, edit input in @inputs { input.counts.extend(rows.column(i)) }
  true
}

pub fn Loader.finish(take self) -> Capture {
  :steady(start_ns, slot_ns, next_ns) = @timing else fail Error.too_short

  // allow(slow-guard): it looks at each input's size once in a run.
  Capture { traffic: Traffic(take @inputs, (next_ns - start_ns) / slot_ns), start_ns, slot_ns }
}

fn Loader.add_line(edit self, line: [u8]) {
  if line.trim().is_empty() { return }
  if @inputs.is_empty() {
    @inputs = parse_header(line)
    return
  }

  cells = line.split(',').list()
  if cells.size != @inputs.size + 1 { fail Problem.wrong_width(@inputs.size + 1, cells.size) }
  time = cells[0].trim().parse_digits(10) else fail Problem.bad_time
  @timing = @timing.after_row(time)

  for i, edit input in @inputs {
    count = parse_count(cells[i + 1].trim()) else fail Problem.bad_count(input.name)
    @total_bytes = @total_bytes.checked_add(count) else fail Problem.too_many_bytes
    input.counts.push(count)
  }
}

fn parse_count(cell: [u8]) -> u32? { u32.of(try cell.parse_digits(10)) }

fn parse_header(line: [u8]) -> List<Input> {
  text = line.utf8() else fail Problem.bad_header
  rows = csv.rows(text, ',') catch _ { fail Problem.bad_header }
  [cells] = rows else fail Problem.bad_header
  if cells.size < 2 or cells[0].trim() != "time_ns" { fail Problem.bad_header }

  var inputs = List<Input>(), names = Set<Text>()
  for cell in cells[1..] {
    name = cell.trim()
    if name.is_empty() or name.char_list().any(c => c.is_unsafe_to_print()) {
      fail Problem.bad_name
    }

    if names.has(name) { fail Problem.repeated_name(name) }
    names.add(name)
    inputs.push(Input { name, counts: [] })
  }

  inputs
}

// A missing slot is refused, since counting it as idle could hide a burst.
fn Timing.after_row(self, time: Time) -> Timing {
  match self {
    :no_rows => :one_row(time)
    :one_row(start_ns) => {
      slot_ns = Positive.of(time - start_ns) else fail Problem.time_not_later
      :steady(start_ns, slot_ns, time.checked_add(slot_ns) else fail Problem.time_too_late)
    }
    :steady(start_ns, slot_ns, next_ns) => {
      if time != next_ns { fail Problem.wrong_time(next_ns, time) }
      :steady(start_ns, slot_ns, time.checked_add(slot_ns) else fail Problem.time_too_late)
    }
  }
}
