// What a capture's rows are, and what they say. It's all for claims, and none of it is compiled.
part proofs/grammar

// A row is its cells: a time, and then a count for each input.
pub type Row = List<List<u8>>

// Every line is a row unless it's blank, even a last one that was cut off.
pub spec fn rows_in(text: [u8]) -> List<Row> {
  opaque

  decreases text.size

  if text.size == 0 { return [] }
  line = text[..text.find_or_end('\n')]
  rest = rows_in(text[min(line.size + 1, text.size)..])
  if line.trim().size == 0 { rest } else { [line.parts(',')] + rest }
}

// No count can have been cut short, since every digit has a line feed somewhere after it.
pub spec fn has_whole_counts(text: [u8]) -> Bool {
  every at, byte in text {
    if '0' <= byte <= '9' {
      any later in at..text.size { text[later] == '\n' }
    }
  }
}

// The row isn't damaged, and it's that of the slot at this time.
pub spec fn is_row(row: Row, time: Int, inputs: Int) -> Bool {
  row.size == inputs + 1 and row.size >= 1 and number_in(row[0]) == time and are_counts(row[1..])
}

pub spec fn are_counts(cells: [List<u8>]) -> Bool {
  every cell in cells { 0 <= number_in(cell) <= u32.max_value() }
}

pub spec fn count_in(row: Row, input: Int) -> Int { number_in(row.get(input + 1) else []) }

pub spec fn total_in(row: Row) -> Int {
  if row.size == 0 { 0 } else { sum_of(row[1..]) }
}

pub spec fn totals_of(rows: [Row]) -> [Int] { rows.map(row => total_in(row)) }

pub spec fn sum_of(cells: [List<u8>]) -> Int { cells.sum(cell => number_in(cell)) }

// What some rows have to be: the first has this time, and each of the others is a slot later.
pub spec data Pattern { inputs: Int, first_ns: Int, slot_ns: Int }

pub spec fn Pattern.time_ns(self, row: Int) -> Int { @first_ns + @slot_ns * row }

// The first `count` rows are undamaged, and leave out no slot.
pub spec fn Pattern.fits(self, rows: [Row], count: Int) -> Bool {
  count <= rows.size and every r in 0..count { is_row(rows[r], @time_ns(r), @inputs) }
}

// The number in a cell, which may have spaces around it, or -1 if there's anything else.
pub spec fn number_in(cell: [u8]) -> Int {
  opaque
  digits = cell.trim()
  if digits.size > 0 and are_digits(digits, 0, digits.size) {
    value_of_digits(digits, 10)
  } else {
    -1
  }
}

pub spec fn are_digits(text: [u8], start: Int, end: Int) -> Bool {
  0 <= start <= end <= text.size and every at in start..end { '0' <= text[at] <= '9' }
}

// The cells of a line, from `start` up to its `end`.
pub spec fn cells_in(text: [u8], start: Int, end: Int) -> List<List<u8>> {
  opaque

  claim result.size >= 1

  part_of(text, start, end).parts(',')
}

pub spec fn part_of(text: [u8], start: Int, end: Int) -> [u8] {
  if 0 <= start <= end <= text.size { text[start..end] } else { [] }
}

// The line that has the byte at `start` ends here, at a line feed or the end of the text.
pub spec fn is_line_end(text: [u8], start: Int, end: Int) -> Bool {
  0 <= start <= end <= text.size
    and (end == text.size or text[end] == '\n')
    and every at in start..end { text[at] != '\n' }
}

// No line runs on past `end`.
pub spec fn are_whole_lines(text: [u8], end: Int) -> Bool {
  end == text.size or (0 < end <= text.size and text[end - 1] == '\n')
}

pub spec fn rows_between(text: [u8], start: Int, end: Int) -> List<Row> {
  opaque

  claim start < end or result.size == 0

  rows_in(part_of(text, start, end))
}
