// Splits rows into cells, a column at a time, with each row in a lane of its own. No branch depends
// on how long a number is, which is what makes it fast.
import masks

// The number of rows that fit in a vector.
pub const lanes = 8

pub const most_rows = 64

// Fills `ends` with where the lines from `from` end, and returns how many it found.
pub simd fn find_line_ends(text: [u8], from: Size, edit ends: [Int]) -> Size {
  require from < text.size

  var at = from, count: Size = 0
  while at + 64 <= text.size and count < ends.size {
    block = text[at..at + 64]
    text.prefetch(at + 1024)
    var found = masks.bitmask_x64(k => block[k] == '\n')

    // Whether a block has a line's end can't be predicted, so the first is stored either way.
    ends[count] = at + masks.first_set_bit(found)
    count += Int(found != 0)
    found = masks.clear_first_set_bit(found)
    while found != 0 and count < ends.size {
      ends[count] = at + masks.first_set_bit(found)
      count += 1
      found = masks.clear_first_set_bit(found)
    }

    at += 64
  }

  while count < ends.size and (count == 0 or ends[count - 1] + 1 < text.size) {
    end = at + text[at..].find_or_end('\n')
    ends[count] = end
    (at, count) = (end + 1, count + 1)
  }

  count
}

// Reads the cell at each of `starts`, and puts where the one after it starts in `next`. `ends` has
// where each line ends. Returns false unless every row has a count there, which is the row's last
// just if `is_last`.
pub fn read_column(
  text: [u8],
  starts: [Int],
  ends: [Int],
  is_last: Bool,
  edit next: [Int],
  edit counts: [u32],
) -> Bool {
  require starts.size > 0, starts.size % lanes == 0

  if ends[ends.size - 1] + 16 <= text.size {
    is_crlf = is_last and text[ends[0] - 1] == '\r'
    ending = if is_crlf { u8('\r') } else if is_last { '\n' } else { ',' }
    is_read = read_short_numbers(text, starts, ending, edit next, edit counts)
      or read_long_numbers(text, starts, ending, edit next, edit counts)
    if is_read and (not is_crlf or next == ends) { return true }
  }

  for row, start in starts {
    rest = text[start..ends[row]]
    size = if is_last { rest.size } else { rest.find(',') else return false }
    counts[row] = parse_count(rest[..size].trim()) else return false
    next[row] = start + size + 1
  }

  true
}

// Reads two columns at once, neither of which is the last. It may return false even if both are
// valid, and they then have to be read one by one.
pub fn read_two_columns(
  text: [u8],
  starts: [Int],
  ends: [Int],
  edit next: [Int],
  edit left: [u32],
  edit right: [u32],
) -> Bool {
  require starts.size > 0, starts.size % lanes == 0

  ends[ends.size - 1] + 16 <= text.size
    and read_short_pairs(text, starts, edit next, edit left, edit right)
}

fn parse_count(cell: [u8]) -> u32? { u32.of(try cell.parse_digits(10)) }

// A total can't wrap, since that would take over two billion inputs.
pub simd fn add_to_totals(edit totals: [Int], counts: [u32]) {
  require totals.size == counts.size

  if totals.size != most_rows {
    for row in 0..totals.size { totals[row] +%= counts[row] }
    return
  }

  // Most runs are full, and their loop can be unrolled into the widest vectors.
  for group in 0..most_rows / lanes {
    var sums = [0; lanes]
    for k in 0..lanes {
      sums[k] = totals[group * lanes + k] +% counts[group * lanes + k]
    }

    for k in 0..lanes { totals[group * lanes + k] = sums[k] }
  }
}

// Eight bytes of each row's text, with `zeros` taken off so that a digit is its own value.
type Words = [u64; lanes]

const zeros: u64 = 0x3030_3030_3030_3030
const tens_and_ones: [i8; 64] = alternate_tens_and_ones()

fn alternate_tens_and_ones() -> [i8; 64] {
  var weights = [i8(1); 64]
  for k in 0..32 { weights[2 * k] = 10 }
  weights
}

// Returns false unless each cell is one to seven digits, and then `ending`.
simd fn read_short_numbers(
  text: [u8],
  starts: [Int],
  ending: u8,
  edit next: [Int],
  edit counts: [u32],
) -> Bool {
  require next.size == starts.size, counts.size == starts.size

  var faults = Faults {}
  for group in 0..starts.size / lanes {
    first = group * lanes
    var words = [u64(0); lanes]
    for k in 0..lanes { words[k] = text.load_le64(starts[first + k]) ^ zeros }

    bits = isolate_digits(edit words, ending, edit faults)
    numbers = join_digits(words, words)
    for k in 0..lanes { counts[first + k] = numbers[k] }
    for k in 0..lanes { next[first + k] = starts[first + k] +% Int(bits[k] >> 3) }
  }

  faults.are_none()
}

// Does the same for cells of up to 15 digits, if their numbers fit.
simd fn read_long_numbers(
  text: [u8],
  starts: [Int],
  ending: u8,
  edit next: [Int],
  edit counts: [u32],
) -> Bool {
  require next.size == starts.size, counts.size == starts.size

  var faults = Faults {}, all_numbers: u64 = 0
  for group in 0..starts.size / lanes {
    first = group * lanes
    (low, high) = fetch_two_words(text, starts[first..first + lanes])

    // `head` is the first eight digits of a cell that has that many, and `tail` is the rest. A tail
    // can be empty if there's a head.
    var head = [u64(0); lanes], tail = [u64(0); lanes], sizes = [0; lanes]
    for k in 0..lanes {
      has_head = stops_in(low[k]) == 0
      head[k] = if has_head { low[k] } else { 0 }
      tail[k] = if has_head { high[k] } else { low[k] }
      sizes[k] = if has_head { 8 } else { 0 }
      faults.stops[k] |= stops_in(low[k])
    }

    var tail_faults = Faults {}
    bits = isolate_digits(edit tail, ending, edit tail_faults)
    for k in 0..lanes {
      faults.endings[k] |= tail_faults.endings[k]
      shift = Int((bits[k] -% 8) & 63)
      tail[k] |= head[k] >> shift
      head[k] = (head[k] <<% 1) <<% (63 - shift)
    }

    parts = join_digits(head, tail)
    for k in 0..lanes {
      number = u64(parts[k]) * 100_000_000 + parts[lanes + k]
      all_numbers |= number
      counts[first + k] = u32.wrap(number)
    }

    for k in 0..lanes {
      next[first + k] = starts[first + k] +% sizes[k] +% Int(bits[k] >> 3)
    }
  }

  faults.are_none() and all_numbers <= u32.max_value()
}

// Reads short numbers from two columns that end in commas. Fetching each row's text takes as long
// as parsing it, and here that's done half as often.
simd fn read_short_pairs(
  text: [u8],
  starts: [Int],
  edit next: [Int],
  edit left: [u32],
  edit right: [u32],
) -> Bool {
  require starts.size <= most_rows
  require next.size == starts.size, left.size == starts.size, right.size == starts.size

  var lefts = [[u64(0); lanes]; most_rows / lanes], rights = [[u64(0); lanes]; most_rows / lanes]
  var faults = Faults {}
  for group in 0..starts.size / lanes {
    first = group * lanes
    (low, high) = fetch_two_words(text, starts[first..first + lanes])
    var words = copy low
    left_bits = isolate_digits(edit words, ',', edit faults)
    lefts[group] = words

    // The right cell starts 8 to 64 bits into `low`.
    for k in 0..lanes {
      words[k] = ((low[k] >> 1) >> Int((left_bits[k] -% 1) & 63))
        | (high[k] <<% Int((0 -% left_bits[k]) & 63))
    }

    right_bits = isolate_digits(edit words, ',', edit faults)
    rights[group] = words
    for k in 0..lanes {
      next[first + k] = starts[first + k] +% Int((left_bits[k] +% right_bits[k]) >> 3)
    }
  }

  // In one loop, the chain of steps would be too long for the processor to overlap the groups.
  for group in 0..starts.size / lanes {
    numbers = join_digits(lefts[group], rights[group])
    for k in 0..lanes { left[group * lanes + k] = numbers[k] }
    for k in 0..lanes { right[group * lanes + k] = numbers[lanes + k] }
  }

  faults.are_none()
}

// The first and second words of text at each start. Each row's 16 bytes take one load.
inline fn fetch_two_words(text: [u8], starts: [Int]) -> (Words, Words) {
  require starts.size == lanes

  var fetched = [[u64(0); lanes]; 2], low = [u64(0); lanes], high = [u64(0); lanes]
  for k in 0..lanes {
    both = text[starts[k]..starts[k] + 16]
    for j in 0..2 { fetched[k / 4][2 * (k % 4) + j] = both.load_le64(8 * j) }
  }

  for k in 0..lanes { low[k] = fetched[k / 4][2 * (k % 4)] ^ zeros }
  for k in 0..lanes { high[k] = fetched[k / 4][2 * (k % 4) + 1] ^ zeros }
  (low, high)
}

type Faults { endings: Words = [0; lanes], stops: Words = [0; lanes] }

// A stop in a cell's first byte means that it's empty.
inline fn Faults.are_none(self) -> Bool {
  var found: u64 = 0
  for k in 0..lanes { found |= (@endings[k] >> 56) | (@stops[k] & 0x80) }
  found == 0
}

// The lowest bit that's set is the top bit of the first byte that isn't a digit.
inline fn stops_in(word: u64) -> u64 {
  ((word +% 0x7676_7676_7676_7676) | word) & 0x8080_8080_8080_8080
}

// Leaves just the digits that each word starts with, at its top, so that they have leading zeros.
// Returns how many bits they took, with their ending.
inline fn isolate_digits(edit words: Words, ending: u8, edit faults: Faults) -> Words {
  var bits = [u64(0); lanes]
  for k in 0..lanes {
    stops = stops_in(words[k])
    bits[k] = u64((stops ^ (stops -% 1)).count_ones())
    cell = words[k] <<% Int((0 -% bits[k]) & 63)  // That byte is now the top one.
    faults.endings[k] |= cell ^ (u64(ending ^ '0') << 56)
    faults.stops[k] |= stops
    words[k] = cell <<% 8
  }

  bits
}

// Turns words of eight digits into their numbers, by joining neighbors: into 2 digits, 4 and 8.
// No sum is large enough to be clamped. That's only written because the instructions do it.
inline fn join_digits(left: Words, right: Words) -> [u32; 2 * lanes] {
  (a, b) = (join_into_fours(left), join_into_fours(right))
  var fours = [i16(0); 32], eights = [u32(0); 16]
  for k in 0..32 {
    fours[k] = clamp_to_i16(if k < 16 { a[k % 16] } else { b[k % 16] })
  }

  for k in 0..16 {
    eights[k] = u32.wrap(i32(fours[2 * k]) * 10_000 + i32(fours[2 * k + 1]))
  }

  eights
}

inline fn join_into_fours(words: Words) -> [i32; 16] {
  var ones = [u8(0); 64], twos = [i16(0); 32], fours = [i32(0); 16]
  for k in 0..64 { ones[k] = u8.wrap(words[k / 8] >> (8 * (k % 8))) }

  for k in 0..32 {
    tens = i32(ones[2 * k]) * i32(tens_and_ones[2 * k])
    units = i32(ones[2 * k + 1]) * i32(tens_and_ones[2 * k + 1])
    twos[k] = clamp_to_i16(tens + units)
  }

  for k in 0..16 { fours[k] = i32(twos[2 * k]) * 100 + i32(twos[2 * k + 1]) }
  fours
}

inline fn clamp_to_i16(number: i32) -> i16 { i16(number.clamp(-32_768, 32_767)) }
