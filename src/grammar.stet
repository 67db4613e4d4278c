// What a capture's rows are, and what they say. It's all for claims, and none of it is compiled.

// The number in a cell, which may have spaces around it, or -1 if there's anything else.
pub spec fn number_in(cell: [u8]) -> Int {
  opaque
  digits = cell.trim()
  if digits.size > 0 and are_digits(digits, 0, digits.size) {
    value_of_digits(digits, 10)
  } else {
    -1
  }
}

pub spec fn are_digits(text: [u8], start: Int, end: Int) -> Bool {
  0 <= start <= end <= text.size and every at in start..end { '0' <= text[at] <= '9' }
}

// The cells of a line, from `start` up to its `end`.
pub spec fn cells_in(text: [u8], start: Int, end: Int) -> List<List<u8>> {
  opaque

  claim result.size >= 1

  part_of(text, start, end).parts(',')
}

pub spec fn part_of(text: [u8], start: Int, end: Int) -> [u8] {
  if 0 <= start <= end <= text.size { text[start..end] } else { [] }
}

// The line that has the byte at `start` ends here, at a line feed or the end of the text.
pub spec fn is_line_end(text: [u8], start: Int, end: Int) -> Bool {
  0 <= start <= end <= text.size
    and (end == text.size or text[end] == '\n')
    and every at in start..end { text[at] != '\n' }
}

pub proof fn parsed_number(cell: [u8]) {
  claim if cell.trim().parse_digits(10) is some(number) { number_in(cell) == number }
}

// Digits are a cell's number, even with a carriage return after them.
pub proof fn digits_are_number(text: [u8], start: Int, stop: Int, end: Int) {
  require start < stop, are_digits(text, start, stop), end <= text.size
  require end == stop or (end == stop + 1 and text[stop] == '\r')
  claim number_in(text[start..end]) == value_of_digits(text[start..stop], 10)

  prove text[start..end].trim() == text[start..stop]

  unfold number_in(text[start..end])
}

// The first cell stops at the first comma, or else at the end.
pub proof fn cells_split(text: [u8], start: Int, stop: Int, end: Int) {
  require 0 <= start <= stop <= end <= text.size, stop == end or text[stop] == ','
  require every at in start..stop { text[at] != ',' }
  claim cells_in(text, start, end)
    == [text[start..stop]] + if stop < end { cells_in(text, stop + 1, end) } else { [] }

  unfold cells_in(text, start, end)
  unfold cells_in(text, stop + 1, end)
  prove text[start..end].find_or_end(',') == stop - start
  unfold text[start..end].parts(',')
  prove text[start..end][..stop - start] == text[start..stop]
  prove stop == end or text[start..end][stop - start + 1..] == text[stop + 1..end]
}

pub proof fn number_has_no_comma(text: [u8], start: Int, end: Int) {
  require 0 <= start <= end <= text.size, number_in(text[start..end]) >= 0
  claim every at in start..end { text[at] != ',' }

  unfold number_in(text[start..end])
  prove not text[start..end].has(',')
}
