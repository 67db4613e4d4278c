// Why a row's digits, each times its weight, add up to the numbers in its cells.
part of row_totals

// A step at `at` in a row whose first comma is at `start`.
spec data Place { text: List<u8>, start: Int, at: Int }

spec fn byte_at(text: [u8], at: Int) -> u8 { text.get(at) else 0 }

spec fn is_digit_at(text: [u8], at: Int) -> Bool { '0' <= byte_at(text, at) <= '9' }

spec fn starts_cell(text: [u8], at: Int) -> Bool {
  byte_at(text, at) == ',' and byte_at(text, at + 1) >= '0'
}

spec fn is_regular(text: [u8], start: Int, end: Int) -> Bool {
  every at in start..end { is_digit_at(text, at) or starts_cell(text, at) }
}

spec fn commas_in(text: [u8], start: Int, end: Int) -> Int {
  decreases end - start
  claim result >= 0

  if end <= start {
    0
  } else {
    commas_in(text, start, end - 1) + Int(starts_cell(text, end - 1))
  }
}

// How many digits follow this byte, up to six.
spec fn following(text: [u8], at: Int) -> Int {
  claim 0 <= result <= 6

  if byte_at(text, at + 1) < '0' { return 0 }
  if byte_at(text, at + 2) < '0' { return 1 }
  if byte_at(text, at + 3) < '0' { return 2 }
  if byte_at(text, at + 4) < '0' { return 3 }
  if byte_at(text, at + 5) < '0' { return 4 }
  if byte_at(text, at + 6) < '0' { return 5 }
  6
}

spec fn ones_weight(text: [u8], at: Int) -> Int {
  match following(text, at) {
    0 => 1
    1 => 10
    2 => 100
    else => 0
  }
}

spec fn thousands_weight(text: [u8], at: Int) -> Int {
  match following(text, at) {
    0..=2 => 0
    3 => 1
    4 => 10
    else => 100
  }
}

spec fn digit_at(text: [u8], at: Int) -> Int { max(byte_at(text, at) - '0', 0) }

spec fn worth_at(text: [u8], at: Int) -> Int {
  opaque

  claim result >= 0

  digit_at(text, at) * ones_weight(text, at)
    + 1000 * (digit_at(text, at) * thousands_weight(text, at))
}

spec fn worth_in(text: [u8], start: Int, end: Int) -> Int {
  decreases end - start
  claim result >= 0

  if end <= start { 0 } else { worth_in(text, start, end - 1) + worth_at(text, end - 1) }
}

proof fn bytes_join(text: [u8], start: Int, middle: Int, end: Int) {
  require start <= middle <= end
  claim worth_in(text, start, end) == worth_in(text, start, middle) + worth_in(text, middle, end)
  claim commas_in(text, start, end) == commas_in(text, start, middle) + commas_in(text, middle, end)
}

// No digit here is worth a million or more.
spec fn are_small(text: [u8], start: Int, end: Int) -> Bool {
  every at in start..end { following(text, at) < 6 or digit_at(text, at) == 0 }
}

// The total of the first few lanes.
spec fn Sums.worth(self, lanes: Int) -> Int {
  if not 1 <= lanes <= 16 { return 0 }
  @worth(lanes - 1) + @ones[lanes - 1] + 1000 * @thousands[lanes - 1]
}

spec fn Sums.are_positive(self) -> Bool {
  every k in 0..16 { @ones[k] >= 0 and @thousands[k] >= 0 }
}

spec fn Sums.are_of(self, text: [u8], start: Int, end: Int) -> Bool {
  (worth_in(text, start, end) > i32.max_value()
      or (@are_positive() and @worth(16) == worth_in(text, start, end)))
    and if every k in 0..64 { @too_high[k] == 0 } { are_small(text, start, end) }
}

spec fn product(digits: [u8; 64], weights: [i8; 64], k: Int) -> Int {
  if 0 <= k < 64 { digits[k] * weights[k] } else { 0 }
}

spec fn lane_sum(digits: [u8; 64], weights: [i8; 64], lane: Int) -> Int {
  product(digits, weights, 4 * lane)
    + product(digits, weights, 4 * lane + 1)
    + product(digits, weights, 4 * lane + 2)
    + product(digits, weights, 4 * lane + 3)
}

spec fn are_added(
  after: [i32; 16],
  before: [i32; 16],
  digits: [u8; 64],
  weights: [i8; 64],
) -> Bool {
  every lane in 0..16 {
    sum = before[lane] + lane_sum(digits, weights, lane)
    if 0 <= sum <= i32.max_value() { after[lane] == sum }
  }
}

proof fn block_is_added(
  before: Sums,
  after: Sums,
  text: [u8],
  start: Int,
  at: Int,
  size: Int,
  digits: [u8; 64],
  in_ones: [i8; 64],
  in_thousands: [i8; 64],
) {
  require start <= at, 0 <= size <= 64, before.are_of(text, start, at)
  require every k in 0..64 {
    digits[k] == (if k < size { digit_at(text, at + k) } else { 0 })
      and in_ones[k] == ones_weight(text, at + k)
      and in_thousands[k] == thousands_weight(text, at + k)
      and after.too_high[k] >= before.too_high[k]
      and (following(text, at + k) < 6 or after.too_high[k] >= digits[k])
  }

  require are_added(after.ones, before.ones, digits, in_ones)
  require are_added(after.thousands, before.thousands, digits, in_thousands)
  claim after.are_of(text, start, at + size)

  if worth_in(text, start, at + size) <= i32.max_value() {
    bytes_join(text, start, at, at + size)

    lanes_are_added(before, after, text, at, size, digits, in_ones, in_thousands, 16)
  }
}

proof fn lanes_are_added(
  before: Sums,
  after: Sums,
  text: [u8],
  at: Int,
  size: Int,
  digits: [u8; 64],
  in_ones: [i8; 64],
  in_thousands: [i8; 64],
  lanes: Int,
) {
  require 0 <= size <= 64, 0 <= lanes <= 16, before.are_positive()
  require before.worth(16) + worth_in(text, at, at + size) <= i32.max_value()
  require every k in 0..64 {
    product(digits, in_ones, k) >= 0
      and product(digits, in_thousands, k) >= 0
      and product(digits, in_ones, k) + 1000 * product(digits, in_thousands, k)
        == worth_in(text, at, at + min(k + 1, size)) - worth_in(text, at, at + min(k, size))
  }

  require are_added(after.ones, before.ones, digits, in_ones)
  require are_added(after.thousands, before.thousands, digits, in_thousands)
  claim every k in 0..lanes { after.ones[k] >= 0 and after.thousands[k] >= 0 }
  claim after.worth(lanes) == before.worth(lanes) + worth_in(text, at, at + min(4 * lanes, size))

  if lanes > 0 {
    lane = lanes - 1
    lanes_are_added(before, after, text, at, size, digits, in_ones, in_thousands, lane)
    bytes_join(text, at, at + min(4 * lanes, size), at + size)
    (ones, thousands) = (lane_sum(digits, in_ones, lane), lane_sum(digits, in_thousands, lane))
    prove ones >= 0 and thousands >= 0
    prove after.ones[lane] == before.ones[lane] + ones
      and after.thousands[lane] == before.thousands[lane] + thousands
  }
}

spec fn bits_below(mask: u64, k: Int) -> Int {
  if k <= 0 { 0 } else { bits_below(mask, k - 1) + Int(has_bit(mask, k - 1)) }
}

proof fn ones_are_counted(mask: u64) { claim mask.count_ones() == bits_below(mask, 64) }

proof fn block_is_regular(text: [u8], start: Int, at: Int, commas: u64, others: u64) {
  require start <= at, is_regular(text, start, at)
  require every k in 0..64 { has_bit(commas, k) == starts_cell(text, at + k) }
  require every k in 0..64 {
    has_bit(others, k) == not (is_digit_at(text, at + k) or starts_cell(text, at + k))
  }

  spec size = masks.first_set_bit(others)
  spec counted = commas & (others ^ (others -% 1))
  claim is_regular(text, start, at + size) and (others != 0 or counted == commas)
  claim commas_in(text, start, at + size) == commas_in(text, start, at) + counted.count_ones()

  prove every k in 0..64 { has_bit(counted, k) == (k <= size and has_bit(commas, k)) } by bits
  prove size == 64 or not has_bit(commas, size)
  prove every k in 0..=64 {
    commas_in(text, start, at + min(k, size)) == commas_in(text, start, at) + bits_below(counted, k)
  }

  ones_are_counted(counted)
}

// The line from the comma at `start` to the line feed at `end` has these counts.
spec fn is_added_up(text: [u8], start: Int, end: Int, inputs: Int, total: Int) -> Bool {
  cells = cells_in(text, start + 1, end)
  end < text.size
    and is_line_end(text, start + 1, end)
    and cells.size == inputs
    and are_counts(cells)
    and sum_of(cells) == total
}

// The cells stop at `stop`, and there may be a carriage return between that and the `end`.
proof fn line_is_added_up(text: [u8], start: Int, stop: Int, end: Int) {
  require 0 <= start <= stop <= end < text.size, text[start] == ',', text[end] == '\n'
  require end == stop or (end == stop + 1 and text[stop] == '\r')
  require is_regular(text, start, stop), are_small(text, start, stop)
  decreases stop - start
  claim is_added_up(text, start, end, commas_in(text, start, stop), worth_in(text, start, stop))
  claim worth_in(text, start, stop) <= 999_999 * commas_in(text, start, stop)

  next = start + 1 + text[start + 1..stop].find_or_end(',')

  cell_is_added_up(text, start + 1, next, next)
  bytes_join(text, start, start + 1, next)
  bytes_join(text, start, next, stop)
  cell_end = if next == stop { end } else { next }
  grammar.digits_are_number(text, start + 1, next, cell_end)
  grammar.cells_split(text, start + 1, cell_end, end)
  if next < stop { line_is_added_up(text, next, stop, end) }
}

// The number that has the digits before `at`, and zeros for the rest of its cell.
spec fn scaled(value: Int, zeros: Int) -> Int {
  match zeros {
    0 => value
    1 => 10 * value
    2 => 100 * value
    3 => 1000 * value
    4 => 10_000 * value
    5 => 100_000 * value
    else => 0
  }
}

proof fn cell_is_added_up(text: [u8], start: Int, at: Int, stop: Int) {
  require start <= at <= stop < text.size,
    are_digits(text, start, stop),
    text[stop] < '0',
    are_small(text, start, stop)
  decreases at - start

  spec value = value_of_digits(text[start..at], 10)
  claim worth_in(text, start, at) == scaled(value, stop - at) and commas_in(text, start, at) == 0
  claim if stop - at >= 6 { value == 0 } else { scaled(value + 1, stop - at) <= 1_000_000 }

  if at > start { cell_is_added_up(text, start, at - 1, stop) }
}

proof fn row_is_added_up(
  text: [u8],
  start: Int,
  comma: Int,
  next: Int,
  end: Int,
  time: Int,
  inputs: Int,
  total: Int,
) {
  require start < comma < text.size,
    are_digits(text, start, comma),
    text[comma] == ',',
    number_in(text[start..comma]) == time
  require is_added_up(text, comma, next - 1, inputs, total), start < end, are_whole_lines(text, end)

  spec row = cells_in(text, start, next - 1)
  claim next <= end and rows_between(text, start, end) == [row] + rows_between(text, next, end)
  claim grammar.is_row(row, time, inputs) and total_in(row) == total

  grammar.cells_split(text, start, comma, next - 1)
  grammar.rows_split(text, start, next - 1, end)
}
