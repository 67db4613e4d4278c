// Parses the rows that a collector writes, which have only digits, commas and one kind of line
// ending. It gives up on anything else, and leaves that to the plain parser in capture.stet, which
// alone decides what's an error.
import masks

// At least two rows whose times rise by `slot_ns`. The last one ends at `end_ns`.
pub data Rows {
  start_ns: Int,
  slot_ns: Int,
  end_ns: Int,
  slots: Size,
  inputs: Size,
  counts: List<u32>,  // All of the first input's counts, then the second's, and so on.
  total_bytes: Int,
}

pub fn Rows.column(self, input: Size) -> [u32] { @counts[input * @slots..(input + 1) * @slots] }

pub fn parse(text: [u8]) -> Rows? {
  // Below this size, positions fit in a u32 and the counts' total fits in an Int.
  if text.size >= 1 << 31 or not text.ends_with("\n") { return none }

  first_line = text[..text.find_or_end('\n')]
  inputs = first_line.count(byte => byte == ',')
  is_crlf = first_line.ends_with("\r")
  stops_per_row = inputs + 1 + Int(is_crlf)
  stops = find_stops(text)
  slots = stops.size / stops_per_row
  if inputs == 0 or slots < 2 or stops.size % stops_per_row != 0 { return none }

  var rows = Rows {
    start_ns: 0,
    slot_ns: 0,
    end_ns: 0,
    slots,
    inputs,
    counts: List.filled(slots * inputs, u32(0)),
    total_bytes: 0,
  }

  var line_start: Size = 0
  for slot in 0..slots {
    row = stops[slot * stops_per_row..(slot + 1) * stops_per_row]
    time = try text[line_start..row[0]].parse_digits(10)
    if slot == 0 { rows.start_ns = time }
    if slot == 1 { rows.slot_ns = time - rows.start_ns }
    if slot > 1 and time != rows.end_ns { return none }
    rows.end_ns = try time.checked_add(rows.slot_ns)
    rows.total_bytes += try parse_counts(text, row[..inputs + 1], edit rows.counts[slot..], slots)

    line_end = Int(row[inputs])
    line_start = line_end + 1 + Int(is_crlf)
    if is_crlf and text[line_end] != '\r' { return none }
    if text[line_start - 1] != '\n' { return none }
  }

  if rows.slot_ns > 0 { rows } else { none }
}

// The position of every byte that isn't a digit.
simd fn find_stops(text: [u8]) -> List<u32> {
  require text.size < 1 << 31

  var stops = List<u32>(), at: Size = 0
  stops.reserve(text.size / 2)
  while at + 64 <= text.size {
    block = text[at..at + 64]
    var found = masks.bitmask_x64(k => block[k] -% '0' > 9)
    while found != 0 {
      stops.push(u32(at + masks.first_set_bit(found)))
      found = masks.clear_first_set_bit(found)
    }

    at += 64
  }

  for i in at..text.size {
    if not text[i].is_digit() { stops.push(u32(i)) }
  }

  stops
}

// Parses the cells between a row's stops into every `stride`th count, and returns their total.
inline fn parse_counts(text: [u8], stops: [u32], edit counts: [u32], stride: Size) -> Int? {
  var total = 0
  for i in 1..stops.size {
    start = Int(stops[i - 1]) + 1
    digits = Int(stops[i]) - start
    if text[start - 1] != ',' { return none }
    count = if 1 <= digits <= 8 and start + 8 <= text.size {
      short_number(text.load_le64(start), digits)
    } else {
      try u32.of(try text[start..start + digits].parse_digits(10))
    }

    counts[(i - 1) * stride] = count
    total += count
  }

  total
}

// The number that a word's first digits spell. The shift drops the bytes after them and leaves
// leading zeros, and each multiplication then joins neighbors: into 2 digits, then 4, then 8.
inline fn short_number(word: u64, digits: Int) -> u32 {
  require 1 <= digits <= 8

  ones = (word <<% (64 - 8 * digits)) & 0x0f0f_0f0f_0f0f_0f0f
  twos = ((ones *% (10 * 0x100 + 1)) >> 8) & 0x00ff_00ff_00ff_00ff
  fours = ((twos *% (100 * 0x1_0000 + 1)) >> 16) & 0x0000_ffff_0000_ffff
  u32((fours *% (10_000 * 0x1_0000_0000 + 1)) >> 32)
}
