part of grammar

pub proof fn parsed_number(cell: [u8]) {
  claim if cell.trim().parse_digits(10) is some(number) { number_in(cell) == number }
}

// Digits are a cell's number, even with a carriage return after them.
pub proof fn digits_are_number(text: [u8], start: Int, stop: Int, end: Int) {
  require start < stop, are_digits(text, start, stop), end <= text.size
  require end == stop or (end == stop + 1 and text[stop] == '\r')
  claim number_in(text[start..end]) == value_of_digits(text[start..stop], 10)

  prove text[start..end].trim() == text[start..stop]

  unfold number_in(text[start..end])
}

// The first cell stops at the first comma, or else at the end.
pub proof fn cells_split(text: [u8], start: Int, stop: Int, end: Int) {
  require 0 <= start <= stop <= end <= text.size, stop == end or text[stop] == ','
  require every at in start..stop { text[at] != ',' }
  claim cells_in(text, start, end)
    == [text[start..stop]] + if stop < end { cells_in(text, stop + 1, end) } else { [] }

  unfold cells_in(text, start, end)
  unfold cells_in(text, stop + 1, end)
  prove text[start..end].find_or_end(',') == stop - start
  unfold text[start..end].parts(',')
  prove text[start..end][..stop - start] == text[start..stop]
  prove stop == end or text[start..end][stop - start + 1..] == text[stop + 1..end]
}

pub proof fn number_has_no_comma(text: [u8], start: Int, end: Int) {
  require 0 <= start <= end <= text.size, number_in(text[start..end]) >= 0
  claim every at in start..end { text[at] != ',' }

  unfold number_in(text[start..end])
  prove not text[start..end].has(',')
}

// The first line is a row unless it's blank.
pub proof fn rows_split(text: [u8], start: Int, stop: Int, end: Int) {
  require start < end, are_whole_lines(text, end), is_line_end(text, start, stop)

  spec rest = rows_between(text, min(stop + 1, end), end)
  claim stop <= end and (stop < end or end == text.size)
  claim rows_between(text, start, end)
    == if text[start..stop].trim().size == 0 { rest } else { [cells_in(text, start, stop)] + rest }

  lines = text[start..end]
  unfold rows_between(text, start, end)
  unfold rows_between(text, min(stop + 1, end), end)
  unfold cells_in(text, start, stop)
  prove stop <= end and lines.find_or_end('\n') == stop - start
  prove lines[..stop - start] == text[start..stop]
  prove lines[min(stop - start + 1, lines.size)..] == text[min(stop + 1, end)..end]
  unfold rows_in(lines)
}

pub proof fn digit_is_not_blank(text: [u8], start: Int, stop: Int) {
  require 0 <= start < stop <= text.size, '0' <= text[start] <= '9'
  claim text[start..stop].trim().size > 0
}

// Cutting a text after a line feed, or at its end, doesn't change its rows.
pub proof fn rows_join(first: [u8], second: [u8]) {
  require first.size == 0 or second.size == 0 or first[first.size - 1] == '\n'
  decreases first.size
  claim rows_in(first + second) == rows_in(first) + rows_in(second)

  unfold rows_in(first)
  if second.size == 0 {
    unfold rows_in(second)
  } else {
    if first.size > 0 {
      end = first.find_or_end('\n')
      prove end < first.size and (first + second).find_or_end('\n') == end
      prove (first + second)[..end] == first[..end]
      prove (first + second)[end + 1..] == first[end + 1..] + second
      unfold rows_in(first + second)
      rows_join(first[end + 1..], second)
    }
  }
}
