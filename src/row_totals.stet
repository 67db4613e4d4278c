// Checks and adds up whole rows, 64 bytes at a time, without splitting them into cells. A row's
// total is the sum of its digits, each times a power of ten that the next few bytes decide.
part proofs/row_totals

import masks
import ./grammar {
  Pattern, are_counts, are_digits, are_whole_lines, cells_in, is_line_end, number_in, rows_between,
  sum_of, total_in,
}
import ./timestamps { Expected, prefix_bytes }

// With counts of up to six digits, a total of this many fits in an i32.
pub const most_regular_inputs = 2000

// A step looks at this many bytes: its own, and the six after its last.
pub const step_bytes = 70

// Reads rows from `at` until `end` or until `totals` is full, and returns how many it read. It also
// stops before a row unless that has the expected time and then, between commas, a count of up to
// six digits for each input.
pub simd fn read(
  text: [u8],
  edit at: Size,
  end: Size,
  inputs: Size,
  edit expected: Expected,
  edit totals: [Int],
  pattern: ProofOnly<Pattern>,
) -> Size {
  require inputs <= most_regular_inputs
  proved require at <= end, are_whole_lines(text, end), inputs == pattern.inputs
  proved require expected.is_for(pattern.first_ns, pattern.slot_ns)
  spec rows = rows_between(text, old at, end)
  claim result <= totals.size and pattern.fits(rows, result)
  claim every r in 0..result { totals[r] == total_in(rows[r]) }
  claim at <= end and rows_between(text, at, end) == rows[result..]
  claim expected.is_for(pattern.time_ns(result), pattern.slot_ns)

  var row: Size = 0
  while row < totals.size and at < end and at + prefix_bytes <= text.size {
    invariant at <= end and rows_between(text, at, end) == rows[row..]

    comma = expected.comma_in(text[at..at + prefix_bytes]) else break
    proof timestamps.match_has_time(
      expected,
      pattern.time_ns(row),
      pattern.slot_ns,
      text,
      at,
      comma,
    )
    (total, next) = add_up_cells(text, at + comma, inputs) else break
    proof row_is_added_up(text, at, at + comma, next, end, pattern.time_ns(row), inputs, total)
    totals[row] = total
    proof timestamps.time_moves_on(expected, pattern.time_ns(row), pattern.slot_ns)
    expected.advance()
    (row, at) = (row + 1, next)
  }

  row
}

// Returns the total of the cells after the comma at `start`, and where the next line starts.
inline fn add_up_cells(text: [u8], start: Size, inputs: Size) -> (Int, Size)? {
  proved require inputs <= most_regular_inputs, start < text.size, text[start] == ','
  claim if result is some((total, next)) { is_added_up(text, start, next - 1, inputs, total) }

  var sums = Sums {}, at = start, cells = 0
  while at <= text.size - step_bytes {
    invariant start <= at and is_regular(text, start, at) and cells == commas_in(text, start, at)

    block = text[at..at + step_bytes]
    text.prefetch(at + 1024)

    // The comma of an empty cell counts among the others, so the row is refused there.
    commas = masks.bitmask_x64(k => (block[k + 1] >= '0') & (block[k] == ','))
    others = masks.bitmask_x64(k => block[k] -% '0' > 9) ^ commas

    proof block_is_regular(text, start, at, commas, others)
    if others == 0 {
      sums.add(block, 64, proof_only(Place { text, start, at }))
      (at, cells) = (at + 64, cells + commas.count_ones())
      continue
    }

    size = masks.first_set_bit(others)
    sums.add(block, u8(size), proof_only(Place { text, start, at }))
    cells += (commas & (others ^ (others -% 1))).count_ones()
    if cells != inputs or masks.bitmask_x64(k => sums.too_high[k] != 0) != 0 { return none }

    // These are branches so that the next row needn't wait for the byte.
    if block[size] == '\n' {
      proof line_is_added_up(text, start, at + size, at + size)
      return (sums.total(), at + size + 1)
    }

    if block[size] == '\r' and block[size + 1] == '\n' {
      proof line_is_added_up(text, start, at + size, at + size + 1)
      return (sums.total(), at + size + 2)
    }

    return none
  }

  none
}

// `too_high` has the digits that are worth a million or more, which the others leave out.
type Sums {
  ones: [i32; 16] = [0; 16],
  thousands: [i32; 16] = [0; 16],
  too_high: [u8; 64] = [0; 64],
}

// Adds the digits among the block's first `size` bytes. Every other byte there has to be a comma.
inline fn Sums.add(edit self, block: [u8], size: u8, place: ProofOnly<Place>) {
  require block.size == step_bytes
  spec text = place.text
  spec start = place.start
  spec at = place.at
  proved require size <= 64,
    0 <= start <= at <= text.size - step_bytes,
    block == text[at..at + step_bytes]
  proved require @are_of(text, start, at)
  claim @are_of(text, start, at + size)

  var digits = [u8(0); 64], in_ones = [i8(0); 64], in_thousands = [i8(0); 64]
  for k in 0..64 {
    digits[k] = if u8(k) < size { block[k].saturating_sub('0') } else { 0 }
  }

  for k in 0..64 {
    invariant every done in 0..k {
      in_ones[done] == ones_weight(text, at + done)
        and in_thousands[done] == thousands_weight(text, at + done)
    }

    // Whether at least this many digits follow. Commas and line endings are all below '0'.
    one = block[k + 1] >= '0'
    two = one & (block[k + 2] >= '0')
    three = two & (block[k + 3] >= '0')
    four = three & (block[k + 4] >= '0')
    five = four & (block[k + 5] >= '0')
    six = five & (block[k + 6] >= '0')
    in_ones[k] = if three { 0 } else if two { 100 } else if one { 10 } else { 1 }
    in_thousands[k] = if five { 100 } else if four { 10 } else if three { 1 } else { 0 }
    @too_high[k] = if six { max(@too_high[k], digits[k]) } else { @too_high[k] }
  }

  add_products(edit @ones, digits, in_ones)
  add_products(edit @thousands, digits, in_thousands)
  proof block_is_added(old self, self, text, start, at, size, digits, in_ones, in_thousands)
}

// These sums can only wrap in a row that has more than `most_regular_inputs` cells, and that's
// refused.
inline fn add_products(edit sums: [i32; 16], digits: [u8; 64], weights: [i8; 64]) {
  claim are_added(sums, old sums, digits, weights)

  for k in 0..16 {
    sums[k] +%= i32(digits[4 * k]) * i32(weights[4 * k])
      + i32(digits[4 * k + 1]) * i32(weights[4 * k + 1])
      + i32(digits[4 * k + 2]) * i32(weights[4 * k + 2])
      + i32(digits[4 * k + 3]) * i32(weights[4 * k + 3])
  }
}

inline fn Sums.total(self) -> Int {
  claim if @are_positive() and @worth(16) <= i32.max_value() { result == @worth(16) }

  var total: i32 = 0
  for k in 0..16 { total +%= @ones[k] +% 1000 *% @thousands[k] }

  total
}
