part of grammar

pub proof fn parsed_number(cell: [u8]) {
  claim if cell.trim().parse_digits(10) is some(number) { number_in(cell) == number }
}

// Digits are a cell's number, even with a carriage return after them.
pub proof fn digits_are_number(text: [u8], start: Int, stop: Int, end: Int) {
  require start < stop, are_digits(text, start, stop), end <= text.size
  require end == stop or (end == stop + 1 and text[stop] == '\r')
  claim number_in(text[start..end]) == value_of_digits(text[start..stop], 10)
}

// The first cell stops at the first comma, or else at the end.
pub proof fn cells_split(text: [u8], start: Int, stop: Int, end: Int) {
  require 0 <= start <= stop <= end <= text.size, stop == end or text[stop] == ','
  require every at in start..stop { text[at] != ',' }
  claim cells_in(text, start, end)
    == [text[start..stop]] + if stop < end { cells_in(text, stop + 1, end) } else { [] }
}

pub proof fn number_has_no_comma(text: [u8], start: Int, end: Int) {
  require 0 <= start <= end <= text.size, number_in(text[start..end]) >= 0
  claim every at in start..end { text[at] != ',' }
}

// The first line is a row unless it's blank.
pub proof fn rows_split(text: [u8], start: Int, stop: Int, end: Int) {
  require start < end, are_whole_lines(text, end), is_line_end(text, start, stop)

  spec rest = rows_between(text, min(stop + 1, end), end)
  claim stop <= end and (stop < end or end == text.size)
  claim rows_between(text, start, end)
    == if text[start..stop].trim().size == 0 { rest } else { [cells_in(text, start, stop)] + rest }
}

// Cutting a text after a line feed, or at its end, doesn't change its rows.
pub proof fn rows_join(first: [u8], second: [u8]) {
  require first.size == 0 or second.size == 0 or first[first.size - 1] == '\n'
  decreases first.size
  claim rows_in(first + second) == rows_in(first) + rows_in(second)

  if first.size > 0 and second.size > 0 { rows_join(first[first.find_or_end('\n') + 1..], second) }
}
