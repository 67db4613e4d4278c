// Splits rows into cells, a column at a time, with each row in a lane of its own. No branch depends
// on how long a number is, which is what makes it fast.
part proofs/cells

import masks
import ./grammar { are_digits, cells_in, is_line_end, number_in }

// The number of rows that fit in a vector.
pub const lanes = 8

pub const most_rows = 64

// The first `count` of `ends` are those of one line after another, starting at `from`.
pub spec fn are_line_ends(text: [u8], from: Int, ends: [Int], count: Int) -> Bool {
  count <= ends.size and every line in 0..count {
    next_start(from, ends, line) < text.size
      and is_line_end(text, next_start(from, ends, line), ends[line])
  }
}

pub spec fn next_start(from: Int, ends: [Int], lines: Int) -> Int {
  if 1 <= lines <= ends.size { ends[lines - 1] + 1 } else { from }
}

// Fills `ends` with where the lines from `from` end, and returns how many it found.
pub simd fn find_line_ends(text: [u8], from: Size, edit ends: [Int]) -> Size {
  require from < text.size
  claim result <= ends.size and are_line_ends(text, from, ends, result)

  var at = from, count: Size = 0
  while at + 64 <= text.size and count < ends.size {
    invariant count <= ends.size and are_line_ends(text, from, ends, count)
    invariant count == ends.size or is_searched(text, next_start(from, ends, count), at)

    block = text[at..at + 64]
    text.prefetch(at + 1024)
    var found = masks.bitmask_x64(k => block[k] == '\n')

    // Whether a block has a line's end can't be predicted, so the first is stored either way.
    ends[count] = at + masks.first_set_bit(found)
    count += Int(found != 0)
    found = masks.clear_first_set_bit(found)
    while found != 0 and count < ends.size {
      invariant count <= ends.size and are_line_ends(text, from, ends, count)
      invariant is_rest(found, text, at, next_start(from, ends, count))

      ends[count] = at + masks.first_set_bit(found)
      count += 1
      found = masks.clear_first_set_bit(found)
    }

    at += 64
  }

  while count < ends.size and (count == 0 or ends[count - 1] + 1 < text.size) {
    invariant count == ends.size or is_searched(text, next_start(from, ends, count), at)

    end = at + text[at..].find_or_end('\n')
    ends[count] = end
    (at, count) = (end + 1, count + 1)
  }

  count
}

// If this is the rest of a line, its first cell has this count. That's the last cell, or else the
// others start at `next`.
pub spec fn is_read(
  text: [u8],
  start: Int,
  end: Int,
  count: Int,
  is_last: Bool,
  next: Int,
) -> Bool {
  opaque
  if not is_line_end(text, start, end) { return true }
  cells = cells_in(text, start, end)
  number_in(cells[0]) == count
    and if is_last {
      cells.size == 1
    } else {
      start < next <= end and cells_in(text, next, end) == cells[1..]
    }
}

// Reads the cell at each of `starts`, and puts where the one after it starts in `next`. `ends` has
// where each line ends. Returns false unless every row has a count there, which is the row's last
// just if `is_last`.
pub fn read_column(
  text: [u8],
  starts: [Int],
  ends: [Int],
  is_last: Bool,
  edit next: [Int],
  edit counts: [u32],
) -> Bool {
  require starts.size > 0, starts.size % lanes == 0
  require next.size == starts.size, counts.size == starts.size, ends.size == starts.size
  claim if result {
    every row, start in starts {
      is_read(text, start, ends[row], counts[row], is_last, next[row])
    }
  }

  if ends[ends.size - 1] + 16 <= text.size {
    is_crlf = is_last and text[ends[0] - 1] == '\r'
    ending = if is_crlf { u8('\r') } else if is_last { '\n' } else { ',' }
    are_read = read_short_numbers(text, starts, ending, edit next, edit counts)
      or read_long_numbers(text, starts, ending, edit next, edit counts)
    if are_read and (not is_crlf or next == ends) {
      prove every row, start in starts {
        is_read(text, start, ends[row], counts[row], is_last, next[row])
      } by {
        if is_line_end(text, start, ends[row]) {
          number_is_read(text, start, ends[row], ending, counts[row], next[row])
        }
      }

      return true
    }
  }

  for row, start in starts {
    invariant every done in 0..row {
      is_read(text, starts[done], ends[done], counts[done], is_last, next[done])
    }

    rest = text[start..ends[row]]
    size = if is_last { rest.size } else { rest.find(',') else return false }
    counts[row] = parse_count(rest[..size].trim()) else return false
    next[row] = start + size + 1
    proof grammar.parsed_number(rest[..size])
    proof grammar.cells_split(text, start, start + size, ends[row])
  }

  true
}

// Reads two columns at once, neither of which is the last. It may return false even if both are
// valid, and they then have to be read one by one.
pub fn read_two_columns(
  text: [u8],
  starts: [Int],
  ends: [Int],
  edit next: [Int],
  edit left: [u32],
  edit right: [u32],
) -> Bool {
  require starts.size > 0, starts.size % lanes == 0
  require ends.size == starts.size
  require next.size == starts.size, left.size == starts.size, right.size == starts.size
  claim if result {
    every row, start in starts {
      is_pair_read(text, start, ends[row], left[row], right[row], next[row])
    }
  }

  if ends[ends.size - 1] + 16 > text.size { return false }
  if not read_short_pairs(text, starts, edit next, edit left, edit right) { return false }
  prove every row, start in starts {
    is_pair_read(text, start, ends[row], left[row], right[row], next[row])
  } by {
    if is_line_end(text, start, ends[row]) {
      pair_is_read(text, start, ends[row], left[row], right[row], next[row])
    }
  }

  true
}

pub spec fn is_pair_read(
  text: [u8],
  start: Int,
  end: Int,
  left: Int,
  right: Int,
  next: Int,
) -> Bool {
  opaque
  if not is_line_end(text, start, end) { return true }
  cells = cells_in(text, start, end)
  cells.size > 2
    and number_in(cells[0]) == left
    and number_in(cells[1]) == right
    and start < next <= end
    and cells_in(text, next, end) == cells[2..]
}

fn parse_count(cell: [u8]) -> u32? { u32.of(try cell.parse_digits(10)) }

// A total can't wrap, since that would take over two billion inputs.
pub simd fn add_to_totals(edit totals: [Int], counts: [u32]) {
  require totals.size == counts.size
  claim every row, total in old totals {
    if total + counts[row] <= Int.max_value() { totals[row] == total + counts[row] }
  }

  if totals.size != most_rows {
    for row in 0..totals.size { totals[row] +%= counts[row] }
    return
  }

  // Most runs are full, and their loop can be unrolled into the widest vectors.
  for group in 0..most_rows / lanes {
    var sums = [0; lanes]
    for k in 0..lanes {
      sums[k] = totals[group * lanes + k] +% counts[group * lanes + k]
    }

    for k in 0..lanes { totals[group * lanes + k] = sums[k] }
  }
}

// Eight bytes of each row's text, with `zeros` taken off so that a digit is its own value.
type Words = [u64; lanes]

const zeros: u64 = 0x3030_3030_3030_3030
const tens_and_ones: [i8; 64] = alternate_tens_and_ones()

fn alternate_tens_and_ones() -> [i8; 64] {
  var weights = [i8(1); 64]
  for k in 0..32 { weights[2 * k] = 10 }
  weights
}

// Returns false unless each cell is one to seven digits, and then `ending`.
simd fn read_short_numbers(
  text: [u8],
  starts: [Int],
  ending: u8,
  edit next: [Int],
  edit counts: [u32],
) -> Bool {
  require next.size == starts.size, counts.size == starts.size
  proved require starts.size % lanes == 0, ending is ',' | '\r' | '\n'
  claim if result {
    every row, start in starts { is_number(text, start, ending, counts[row], next[row]) }
  }

  var faults = Faults {}
  for group in 0..starts.size / lanes {
    invariant if faults.is_clean() {
      every row in 0..group * lanes { is_number(text, starts[row], ending, counts[row], next[row]) }
    }

    first = group * lanes
    var words = [u64(0); lanes]
    for k in 0..lanes { words[k] = text.load_le64(starts[first + k]) ^ zeros }

    spec fetched = words
    prove every k in 0..lanes { is_word_at(fetched[k], text, starts[first + k]) }
    bits = isolate_digits(edit words, ending, edit faults)
    numbers = join_digits(words, words)
    for k in 0..lanes { counts[first + k] = numbers[k] }
    for k in 0..lanes { next[first + k] = starts[first + k] +% Int(bits[k] >> 3) }
    prove if faults.is_clean() {
      every row in first..first + lanes {
        is_number(text, starts[row], ending, counts[row], next[row])
      }
    } by {
      prove every row in first..first + lanes {
        is_number(text, starts[row], ending, counts[row], next[row])
      } by {
        short_number(
          text,
          starts[row],
          ending,
          fetched[row - first],
          words[row - first],
          bits[row - first],
        )
      }
    }
  }

  faults.are_none()
}

// Does the same for cells of up to 15 digits, if their numbers fit.
simd fn read_long_numbers(
  text: [u8],
  starts: [Int],
  ending: u8,
  edit next: [Int],
  edit counts: [u32],
) -> Bool {
  require next.size == starts.size, counts.size == starts.size
  proved require starts.size % lanes == 0, ending is ',' | '\r' | '\n'
  claim if result {
    every row, start in starts { is_number(text, start, ending, counts[row], next[row]) }
  }

  var faults = Faults {}, all_numbers: u64 = 0
  for group in 0..starts.size / lanes {
    invariant if faults.is_clean() and all_numbers <= u32.max_value() {
      every row in 0..group * lanes { is_number(text, starts[row], ending, counts[row], next[row]) }
    }

    first = group * lanes
    (head, tail, sizes) =
      isolate_long_digits(text, starts[first..first + lanes], ending, edit faults)
    parts = join_digits(head, tail)
    spec earlier = all_numbers
    for k in 0..lanes {
      invariant all_numbers >= earlier and every done in 0..k {
        all_numbers > u32.max_value()
          or counts[first + done] == parts[done] * 100_000_000 + parts[lanes + done]
      }

      number = u64(parts[k]) * 100_000_000 + parts[lanes + k]
      all_numbers |= number
      counts[first + k] = u32.wrap(number)
    }

    for k in 0..lanes { next[first + k] = starts[first + k] +% sizes[k] }
  }

  faults.are_none() and all_numbers <= u32.max_value()
}

// Returns each cell as 16 digits in two words, and its size with its ending.
inline fn isolate_long_digits(
  text: [u8],
  starts: [Int],
  ending: u8,
  edit faults: Faults,
) -> (Words, Words, [Int; lanes]) {
  require starts.size == lanes
  proved require ending is ',' | '\r' | '\n'
  claim if faults.is_clean() {
    (old faults).is_clean() and every k, start in starts {
      is_long_cell(text, start, ending, result.0[k], result.1[k], result.2[k])
    }
  }

  (low, high) = fetch_two_words(text, starts)
  var head = [u64(0); lanes], tail = [u64(0); lanes], sizes = [0; lanes]
  split_after_eight(low, high, edit head, edit tail, edit sizes, edit faults)

  // A tail can be empty if there's a head, so only its ending can be at fault.
  var tail_faults = Faults {}
  bits = isolate_digits(edit tail, ending, edit tail_faults)
  spec isolated = tail
  fill_tails(edit head, edit tail, edit sizes, bits, tail_faults, edit faults)

  proof if faults.is_clean() {
    long_numbers(text, starts, ending, low, high, isolated, bits, head, tail, sizes)
  }

  (head, tail, sizes)
}

// The head is the first eight digits of a cell that has that many, and the tail is the rest.
// `sizes` gets the bytes that the head took.
inline fn split_after_eight(
  low: Words,
  high: Words,
  edit head: Words,
  edit tail: Words,
  edit sizes: [Int; lanes],
  edit faults: Faults,
) {
  claim every k in 0..lanes {
    has_head = stops_in(low[k]) == 0
    head[k] == (if has_head { low[k] } else { 0 })
      and tail[k] == (if has_head { high[k] } else { low[k] })
      and sizes[k] == 8 * Int(has_head)
  }

  claim if faults.is_clean() {
    (old faults).is_clean() and every word in low { stops_in(word) & 0x80 == 0 }
  }

  for k in 0..lanes {
    has_head = stops_in(low[k]) == 0
    head[k] = if has_head { low[k] } else { 0 }
    tail[k] = if has_head { high[k] } else { low[k] }
    sizes[k] = if has_head { 8 } else { 0 }
    faults.stops[k] |= stops_in(low[k])
  }
}

// Shifts each head's digits along until they meet its tail's, which took `bits` with their ending.
inline fn fill_tails(
  edit head: Words,
  edit tail: Words,
  edit sizes: [Int; lanes],
  bits: Words,
  tail_faults: Faults,
  edit faults: Faults,
) {
  claim every k in 0..lanes {
    shift = Int((bits[k] -% 8) & 63)
    tail[k] == (old tail)[k] | ((old head)[k] >> shift)
      and head[k] == ((old head)[k] <<% 1) <<% (63 - shift)
      and sizes[k] == (old sizes)[k] +% Int(bits[k] >> 3)
  }

  claim if faults.is_clean() {
    (old faults).is_clean() and every word in tail_faults.endings { word >> 56 == 0 }
  }

  for k in 0..lanes {
    faults.endings[k] |= tail_faults.endings[k]
    shift = Int((bits[k] -% 8) & 63)
    tail[k] |= head[k] >> shift
    head[k] = (head[k] <<% 1) <<% (63 - shift)
    sizes[k] +%= Int(bits[k] >> 3)
  }
}

// Reads short numbers from two columns that end in commas. Fetching each row's text takes as long
// as parsing it, and here that's done half as often.
simd fn read_short_pairs(
  text: [u8],
  starts: [Int],
  edit next: [Int],
  edit left: [u32],
  edit right: [u32],
) -> Bool {
  require starts.size <= most_rows
  require next.size == starts.size, left.size == starts.size, right.size == starts.size
  proved require starts.size % lanes == 0
  claim if result {
    every row, start in starts { is_pair(text, start, left[row], right[row], next[row]) }
  }

  var lefts = [[u64(0); lanes]; most_rows / lanes], rights = [[u64(0); lanes]; most_rows / lanes]
  var faults = Faults {}
  for group in 0..starts.size / lanes {
    invariant if faults.is_clean() {
      every row in 0..group * lanes {
        are_paired(
          text,
          starts[row],
          lefts[row / lanes][row % lanes],
          rights[row / lanes][row % lanes],
          next[row],
        )
      }
    }

    first = group * lanes
    (left_words, right_words, bits) = isolate_pairs(text, starts[first..first + lanes], edit faults)
    lefts[group] = left_words
    rights[group] = right_words
    for k in 0..lanes { next[first + k] = starts[first + k] +% Int(bits[k] >> 3) }
  }

  // In one loop, the chain of steps would be too long for the processor to overlap the groups.
  for group in 0..starts.size / lanes {
    invariant if faults.is_clean() {
      every row in 0..group * lanes { is_pair(text, starts[row], left[row], right[row], next[row]) }
    }

    numbers = join_digits(lefts[group], rights[group])
    for k in 0..lanes { left[group * lanes + k] = numbers[k] }
    for k in 0..lanes { right[group * lanes + k] = numbers[lanes + k] }
  }

  faults.are_none()
}

// Returns the digits of two cells in each row, and how many bits they took with their commas.
inline fn isolate_pairs(text: [u8], starts: [Int], edit faults: Faults) -> (Words, Words, Words) {
  require starts.size == lanes
  claim if faults.is_clean() {
    (old faults).is_clean() and every k, start in starts {
      result.2[k] <= 128
        and are_paired(text, start, result.0[k], result.1[k], start + (result.2[k] >> 3))
    }
  }

  (low, high) = fetch_two_words(text, starts)
  var left = copy low, right = [u64(0); lanes], bits = [u64(0); lanes]
  left_bits = isolate_digits(edit left, ',', edit faults)

  // The right cell starts 8 to 64 bits into `low`.
  for k in 0..lanes {
    right[k] =
      ((low[k] >> 1) >> Int((left_bits[k] -% 1) & 63)) | (high[k] <<% Int((0 -% left_bits[k]) & 63))
  }

  spec fetched = right
  right_bits = isolate_digits(edit right, ',', edit faults)
  for k in 0..lanes { bits[k] = left_bits[k] +% right_bits[k] }
  prove if faults.is_clean() {
    every k, start in starts {
      bits[k] <= 128 and are_paired(text, start, left[k], right[k], start + (bits[k] >> 3))
    }
  } by {
    prove every k, start in starts {
      bits[k] <= 128 and are_paired(text, start, left[k], right[k], start + (bits[k] >> 3))
    } by {
      short_number(text, start, ',', low[k], left[k], left_bits[k])
      word_between(text, start, low[k], high[k], left_bits[k], fetched[k])
      short_number(text, start + (left_bits[k] >> 3), ',', fetched[k], right[k], right_bits[k])
    }
  }

  (left, right, bits)
}

// The first and second words of text at each start. Each row's 16 bytes take one load.
inline fn fetch_two_words(text: [u8], starts: [Int]) -> (Words, Words) {
  require starts.size == lanes
  claim every k, start in starts {
    is_word_at(result.0[k], text, start) and is_word_at(result.1[k], text, start + 8)
  }

  var fetched = [[u64(0); lanes]; 2], low = [u64(0); lanes], high = [u64(0); lanes]
  for k in 0..lanes {
    both = text[starts[k]..starts[k] + 16]
    for j in 0..2 { fetched[k / 4][2 * (k % 4) + j] = both.load_le64(8 * j) }
  }

  for k in 0..lanes { low[k] = fetched[k / 4][2 * (k % 4)] ^ zeros }
  for k in 0..lanes { high[k] = fetched[k / 4][2 * (k % 4) + 1] ^ zeros }
  (low, high)
}

type Faults { endings: Words = [0; lanes], stops: Words = [0; lanes] }

// A stop in a cell's first byte means that it's empty.
inline fn Faults.are_none(self) -> Bool {
  claim result == @is_clean()

  var found: u64 = 0
  for k in 0..lanes { found |= (@endings[k] >> 56) | (@stops[k] & 0x80) }
  found == 0
}

// The lowest bit that's set is the top bit of the first byte that isn't a digit.
inline fn stops_in(word: u64) -> u64 {
  ((word +% 0x7676_7676_7676_7676) | word) & 0x8080_8080_8080_8080
}

// Leaves just the digits that each word starts with, at its top, so that they have leading zeros.
// Returns how many bits they took, with their ending.
inline fn isolate_digits(edit words: Words, ending: u8, edit faults: Faults) -> Words {
  proved require ending is ',' | '\r' | '\n'
  claim if faults.is_clean() { (old faults).is_clean() }
  claim every k in 0..lanes {
    if faults.endings[k] >> 56 == 0 { is_isolated((old words)[k], ending, words[k], result[k]) }
  }

  claim if faults.is_clean() {
    every bits in result { bits > 8 }
  }

  var bits = [u64(0); lanes]
  for k in 0..lanes {
    invariant if faults.is_clean() {
      (old faults).is_clean() and every done in 0..k { bits[done] > 8 }
    }

    stops = stops_in(words[k])
    bits[k] = u64((stops ^ (stops -% 1)).count_ones())
    cell = words[k] <<% Int((0 -% bits[k]) & 63)  // That byte is now the top one.
    proof stop_ends_digits(words[k], ending, bits[k], cell)
    spec earlier = faults
    faults.endings[k] |= cell ^ (u64(ending ^ '0') << 56)
    faults.stops[k] |= stops

    prove if faults.stops[k] & 0x80 == 0 { earlier.stops[k] & 0x80 == 0 and stops & 0x80 == 0 }
    words[k] = cell <<% 8
  }

  bits
}

// Turns words of eight digits into their numbers, by joining neighbors: into 2 digits, 4 and 8.
// No sum is large enough to be clamped. That's only written because the instructions do it.
inline fn join_digits(left: Words, right: Words) -> [u32; 2 * lanes] {
  claim every k, word in left {
    if has_digits(word) { result[k] == value_of(word) }
  }

  claim every k, word in right {
    if has_digits(word) { result[lanes + k] == value_of(word) }
  }

  (a, b) = (join_into_fours(left), join_into_fours(right))
  var fours = [i16(0); 32], eights = [u32(0); 16]
  for k in 0..32 {
    fours[k] = clamp_to_i16(if k < 16 { a[k % 16] } else { b[k % 16] })
  }

  for k in 0..16 {
    eights[k] = u32.wrap(i32(fours[2 * k]) * 10_000 + i32(fours[2 * k + 1]))
  }

  eights
}

inline fn join_into_fours(words: Words) -> [i32; 16] {
  claim every k, word in words {
    if has_digits(word) {
      0 <= result[2 * k] <= 9999
        and 0 <= result[2 * k + 1] <= 9999
        and 10_000 * result[2 * k] + result[2 * k + 1] == value_of(word)
    }
  }

  var ones = [u8(0); 64], twos = [i16(0); 32], fours = [i32(0); 16]
  for k in 0..64 { ones[k] = u8.wrap(words[k / 8] >> (8 * (k % 8))) }

  for k in 0..32 {
    tens = i32(ones[2 * k]) * i32(tens_and_ones[2 * k])
    units = i32(ones[2 * k + 1]) * i32(tens_and_ones[2 * k + 1])
    twos[k] = clamp_to_i16(tens + units)
  }

  for k in 0..16 { fours[k] = i32(twos[2 * k]) * 100 + i32(twos[2 * k + 1]) }
  fours
}

inline fn clamp_to_i16(number: i32) -> i16 { i16(number.clamp(-32_768, 32_767)) }
