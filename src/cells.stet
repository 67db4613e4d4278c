// Splits rows into cells, a column at a time, with each row in a lane of its own. No branch depends
// on how long a number is, which is what makes it fast.
import masks

// The number of rows that fit in a vector.
pub const lanes = 8

// Fills `ends` with where the lines from `from` end, and returns how many it found.
pub simd fn find_line_ends(text: [u8], from: Size, edit ends: [Int]) -> Size {
  require from < text.size

  var at = from, count: Size = 0
  while at + 64 <= text.size and count < ends.size {
    block = text[at..at + 64]
    var found = masks.bitmask_x64(k => block[k] == '\n')

    // Whether a block has a line's end can't be predicted, so the first is stored either way.
    ends[count] = at + masks.first_set_bit(found)
    count += Int(found != 0)
    found = masks.clear_first_set_bit(found)
    while found != 0 and count < ends.size {
      ends[count] = at + masks.first_set_bit(found)
      count += 1
      found = masks.clear_first_set_bit(found)
    }

    at += 64
  }

  while count < ends.size and (count == 0 or ends[count - 1] + 1 < text.size) {
    end = at + text[at..].find_or_end('\n')
    ends[count] = end
    (at, count) = (end + 1, count + 1)
  }

  count
}

// Reads the cell at each of `starts`, and puts where the one after it starts in `next`. `ends` has
// where each line ends. Returns false unless every row has a count there, which is the row's last
// just if `is_last`.
pub fn read_column(
  text: [u8],
  starts: [Int],
  ends: [Int],
  is_last: Bool,
  edit next: [Int],
  edit counts: [u32],
) -> Bool {
  require starts.size > 0, starts.size % lanes == 0

  if ends[ends.size - 1] + 8 <= text.size {
    is_crlf = is_last and text[ends[0] - 1] == '\r'
    ending = if is_crlf { u8('\r') } else if is_last { '\n' } else { ',' }
    is_read = read_short_numbers(text, starts, ending, edit next, edit counts)
    if is_read and (not is_crlf or next == ends) { return true }
  }

  for row, start in starts {
    rest = text[start..ends[row]]
    size = if is_last { rest.size } else { rest.find(',') else return false }
    counts[row] = parse_count(rest[..size].trim()) else return false
    next[row] = start + size + 1
  }

  true
}

fn parse_count(cell: [u8]) -> u32? { u32.of(try cell.parse_digits(10)) }

// A total can't wrap, since that would take over two billion inputs.
pub simd fn add_to_totals(edit totals: [Int], counts: [u32]) {
  require totals.size == counts.size

  for row in 0..totals.size { totals[row] +%= counts[row] }
}

const tens_and_ones: [i8; 64] = alternate_tens_and_ones()

fn alternate_tens_and_ones() -> [i8; 64] {
  var weights = [i8(1); 64]
  for k in 0..32 { weights[2 * k] = 10 }
  weights
}

// Returns false unless each cell is one to seven digits, and then `ending`.
simd fn read_short_numbers(
  text: [u8],
  starts: [Int],
  ending: u8,
  edit next: [Int],
  edit counts: [u32],
) -> Bool {
  require next.size == starts.size, counts.size == starts.size

  var wrong_endings = [u64(0); lanes], all_stops = [u64(0); lanes]
  for group in 0..starts.size / lanes {
    first = group * lanes
    var words = [u64(0); lanes], bits = [u64(0); lanes]
    for k in 0..lanes {
      words[k] = text.load_le64(starts[first + k]) ^ 0x3030_3030_3030_3030
    }

    for k in 0..lanes {
      // The lowest bit of `stops` is the top bit of the first byte that isn't a digit.
      stops = ((words[k] +% 0x7676_7676_7676_7676) | words[k]) & 0x8080_8080_8080_8080
      bits[k] = u64((stops ^ (stops -% 1)).count_ones())
      cell = words[k] <<% Int((0 -% bits[k]) & 63)  // That byte is now the top one.
      wrong_endings[k] |= cell ^ (u64(ending ^ '0') << 56)
      all_stops[k] |= stops
      words[k] = cell <<% 8
    }

    join_digits(edit words)
    for k in 0..lanes { counts[first + k] = u32.wrap(words[k]) }
    for k in 0..lanes { next[first + k] = starts[first + k] +% Int(bits[k] >> 3) }
  }

  // A stop in a cell's first byte means that it's empty.
  var faults: u64 = 0
  for k in 0..lanes { faults |= (wrong_endings[k] >> 56) | (all_stops[k] & 0x80) }
  faults == 0
}

// Turns words of eight digits into their numbers, by joining neighbors: into 2 digits, 4 and 8.
// The first step saturates only so that it compiles to the one instruction that does so.
inline fn join_digits(edit words: [u64; lanes]) {
  var ones = [u8(0); 64], twos = [i16(0); 32], fours = [i32(0); 16]
  for k in 0..64 { ones[k] = u8.wrap(words[k / 8] >> (8 * (k % 8))) }

  for k in 0..32 {
    tens = i32(ones[2 * k]) * i32(tens_and_ones[2 * k])
    units = i32(ones[2 * k + 1]) * i32(tens_and_ones[2 * k + 1])
    twos[k] = i16((tens + units).clamp(-32_768, 32_767))
  }

  for k in 0..16 { fours[k] = i32(twos[2 * k]) * 100 + i32(twos[2 * k + 1]) }
  for k in 0..lanes {
    words[k] = u64(u32.wrap(fours[2 * k])) * 10_000 + u64(u32.wrap(fours[2 * k + 1]))
  }
}
