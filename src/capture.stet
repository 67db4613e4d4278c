// The plain parser for a capture: a CSV header that names the inputs, and then a row for each slot.
// It reads the start of every capture, and says what's wrong wherever rows.stet refuses a row.
import csv
import ./egress { ByteCount, Positive }
import ./traffic { Input }

const byte_order_mark = "\u{feff}"

// A table of shares has rows of its own with these names, so no input can have them.
pub const others_name = "(others)"
pub const total_name = "(total)"

pub type Time = Int where it >= 0

// What the header and the first two rows say about all the rest.
pub data Layout { names: List<Text>, start_ns: Time, slot_ns: Positive }

// When this slot starts, on the capture's own clock.
pub fn Layout.time_ns(self, slot: Size) -> Int { @start_ns + @slot_ns * slot }

// When this slot would start, even if that's too late for a capture to have it.
pub fn Layout.exact_time_ns(self, slot: Size) -> i128 { i128(@slot_ns) * slot + @start_ns }

pub type Problem =
  | bad_header
  | bad_name
  | reserved_name(Text)
  | repeated_name(Text)
  | no_line_ending
  | wrong_width(expected: Size, found: Size)
  | bad_time
  | time_not_later
  | wrong_time(expected: Time, found: Time)
  | time_too_late
  | bad_count(input: Text)
  | too_many_bytes

pub type Error = at_line(number: Size, Problem) | too_short

pub Error is Shown {
  fn text(self) -> Text {
    match self {
      :at_line(number, problem) => "line {number}: {problem.message()}"
      :too_short => "expected a header and at least two rows, whose times give the slot's length"
    }
  }
}

fn Problem.message(self) -> Text {
  match self {
    :bad_header => "expected a header such as time_ns,input1,input2"
    :bad_name => "an input's name is empty or has a control character"
    :reserved_name(name) => "an input can't be named {name}"
    :repeated_name(name) => "two inputs are named {name}"
    :no_line_ending => "the last row has no line ending, so the capture may have been cut off"
    :wrong_width(expected, found) => "expected {expected} cells, but found {found}"
    :bad_time => "the time has to be a whole number of nanoseconds, from 0 to 2^63 - 1"
    :time_not_later => "the time has to be later than the first row's"
    :wrong_time(expected, found) => "expected the slot at {expected}, but found {found}"
    :time_too_late => "the slot ends after 2^63 - 1 ns"
    :bad_count(input) => "the count for {input} has to be a whole number from 0 to 4294967295"
    :too_many_bytes => "the counts add up to more than 2^63 - 1 bytes"
  }
}

// What the rows so far say about the time. The first two set the slot's length.
type Timing =
  | no_rows
  | one_row(start_ns: Time)
  | steady(start_ns: Time, slot_ns: Positive, next_ns: Time)

// Reads a capture's lines in order. It's of no more use once it has failed.
pub type Loader {
  names: List<Text> = [],  // This is empty until the header has been read.
  pub readonly inputs: List<Input> = [],
  timing: Timing = :no_rows,
  pub readonly lines: Size = 0,
  total_bytes: ByteCount = 0,
}

pub fn Loader.new() -> Loader { Loader {} }

// A loader that carries on after this many slots, lines and bytes, without their counts.
pub fn Loader.resume(layout: Layout, slots: Size, lines: Size, total_bytes: ByteCount) -> Loader {
  Loader {
    names: layout.names,
    inputs: List.filled(layout.names.size, Input { counts: [] }),
    timing: :steady(layout.start_ns, layout.slot_ns, layout.time_ns(slots)),
    lines,
    total_bytes,
  }
}

// The text has to end at the end of a line, or of the capture.
pub fn Loader.add_lines(edit self, text: [u8]) {
  lines = text.lines()
  for k, line in lines {
    @lines += 1
    has_ending = k < lines.size - 1 or text.ends_with("\n")
    unmarked = if @lines == 1 { line.strip_prefix(byte_order_mark) else line } else { line }
    @add_line(unmarked, has_ending) catch problem { fail Error.at_line(@lines, problem) }
  }
}

pub fn Loader.has_header(self) -> Bool { not @names.is_empty() }

pub fn Loader.has_layout(self) -> Bool { @timing is :steady(_, _, _) }

pub fn Loader.layout(self) -> Layout {
  :steady(start_ns, slot_ns, _) = @timing else fail Error.too_short
  Layout { names: @names, start_ns, slot_ns }
}

fn Loader.add_line(edit self, line: [u8], has_ending: Bool) {
  if line.trim().is_empty() { return }
  if not @has_header() {
    @names = parse_header(line)
    @inputs = List.filled(@names.size, Input { counts: [] })
    return
  }

  // A count that was cut short can't be told from a small one.
  if not has_ending { fail Problem.no_line_ending }

  cells = line.split(',').list()
  if cells.size != @inputs.size + 1 { fail Problem.wrong_width(@inputs.size + 1, cells.size) }
  time = cells[0].trim().parse_digits(10) else fail Problem.bad_time
  @timing = @timing.after_row(time)

  for i, edit input in @inputs {
    count = parse_count(cells[i + 1].trim()) else fail Problem.bad_count(@names[i])
    @total_bytes = @total_bytes.checked_add(count) else fail Problem.too_many_bytes
    input.counts.push(count)
  }
}

fn parse_count(cell: [u8]) -> u32? { u32.of(try cell.parse_digits(10)) }

fn parse_header(line: [u8]) -> List<Text> {
  text = line.utf8() else fail Problem.bad_header
  tidy = csv.repair(text, ',', csv.Leniency { trim_around_quotes: true })
  rows = csv.rows(tidy, ',') catch _ { fail Problem.bad_header }
  [cells] = rows else fail Problem.bad_header
  if cells.size < 2 or cells[0].trim() != "time_ns" { fail Problem.bad_header }

  var names = Set<Text>()
  for cell in cells[1..] {
    name = cell.trim()
    if name.is_empty() or name.char_list().any(c => c.is_unsafe_to_print()) {
      fail Problem.bad_name
    }

    if name == others_name or name == total_name { fail Problem.reserved_name(name) }
    if names.has(name) { fail Problem.repeated_name(name) }
    names.add(name)
  }

  names.keys()
}

// A missing slot is refused, since counting it as idle could hide a burst.
fn Timing.after_row(self, time: Time) -> Timing {
  match self {
    :no_rows => :one_row(time)
    :one_row(start_ns) => {
      slot_ns = Positive.of(time - start_ns) else fail Problem.time_not_later
      :steady(start_ns, slot_ns, time.checked_add(slot_ns) else fail Problem.time_too_late)
    }
    :steady(start_ns, slot_ns, next_ns) => {
      if time != next_ns { fail Problem.wrong_time(next_ns, time) }
      :steady(start_ns, slot_ns, time.checked_add(slot_ns) else fail Problem.time_too_late)
    }
  }
}
