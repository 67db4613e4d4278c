// What the words in a vector's lanes mean, and the lemmas that lead from there to a line's cells.
part of cells

// There's no line feed from `start` up to `at`.
spec fn is_searched(text: [u8], start: Int, at: Int) -> Bool {
  0 <= start <= at and every k in start..min(at, text.size) { text[k] != '\n' }
}

// `found` has the line feeds from `start` on, in the block at `at`, and there are none between.
spec fn is_rest(found: u64, text: [u8], at: Int, start: Int) -> Bool {
  0 <= at <= text.size - 64
    and 0 <= start <= at + 64
    and (every k in start..at { text[k] != '\n' })
    and every k in at..at + 64 { has_bit(found, k - at) == (k >= start and text[k] == '\n') }
}

// Digits run from `start` to the `ending` just before `next`, and they spell `value`.
spec fn is_number(text: [u8], start: Int, ending: u8, value: Int, next: Int) -> Bool {
  start < next - 1 < text.size
    and are_digits(text, start, next - 1)
    and text[next - 1] == ending
    and value == value_between(text, start, next - 1)
}

spec fn value_between(text: [u8], start: Int, end: Int) -> Int {
  opaque
  value_of_digits(grammar.part_of(text, start, end), 10)
}

spec fn is_pair(text: [u8], start: Int, left: Int, right: Int, next: Int) -> Bool {
  opaque
  any middle in start..next {
    is_number(text, start, ',', left, middle) and is_number(text, middle, ',', right, next)
  }
}

spec fn are_paired(text: [u8], start: Int, left: u64, right: u64, next: Int) -> Bool {
  has_digits(left)
    and has_digits(right)
    and 0 <= next <= text.size
    and is_pair(text, start, value_of(left), value_of(right), next)
}

proof fn number_is_read(text: [u8], start: Int, end: Int, ending: u8, value: Int, next: Int) {
  require is_line_end(text, start, end), is_number(text, start, ending, value, next)
  require ending is ',' | '\n' or (ending == '\r' and next == end)
  claim is_read(text, start, end, value, ending != ',', next)
}

proof fn pair_is_read(text: [u8], start: Int, end: Int, left: Int, right: Int, next: Int) {
  require is_line_end(text, start, end), is_pair(text, start, left, right, next)
  claim is_pair_read(text, start, end, left, right, next)
}

spec fn Faults.is_clean(self) -> Bool {
  every k in 0..lanes { @endings[k] >> 56 == 0 and @stops[k] & 0x80 == 0 }
}

spec fn byte_of(word: u64, k: Int) -> u8 {
  if 0 <= k < 8 { u8.wrap(word >> (8 * k)) } else { 0 }
}

spec fn has_digits(word: u64) -> Bool {
  every k in 0..8 { byte_of(word, k) <= 9 }
}

// The lowest byte is the first digit.
spec fn value_of(word: u64) -> Int {
  10_000_000 * byte_of(word, 0)
    + 1_000_000 * byte_of(word, 1)
    + 100_000 * byte_of(word, 2)
    + 10_000 * byte_of(word, 3)
    + 1000 * byte_of(word, 4)
    + 100 * byte_of(word, 5)
    + 10 * byte_of(word, 6)
    + byte_of(word, 7)
}

spec fn is_word_at(word: u64, text: [u8], at: Int) -> Bool {
  0 <= at <= text.size - 8 and word == text.load_le64(at) ^ zeros
}

proof fn word_has_bytes(word: u64, text: [u8], at: Int) {
  require is_word_at(word, text, at)
  claim every k in at..at + 8 { byte_of(word, k - at) == text[k] ^ '0' }
}

// `word` has digits and then the ending, in this many bits. `digits` has just those, at its top.
spec fn is_isolated(word: u64, ending: u8, digits: u64, bits: u64) -> Bool {
  opaque
  size = Int(bits >> 3) - 1
  bits % 8 == 0
    and 0 <= size < 8
    and byte_of(word, size) == ending ^ '0'
    and (every k in 0..8 { k >= size or byte_of(word, k) <= 9 })
    and every k in 0..8 { byte_of(digits, k) == byte_of(word, k + size - 8) }
}

proof fn stop_ends_digits(word: u64, ending: u8, bits: u64, cell: u64) {
  require ending is ',' | '\r' | '\n'
  require bits == (stops_in(word) ^ (stops_in(word) -% 1)).count_ones()
  require cell == word <<% Int((0 -% bits) & 63)
  claim if (cell ^ (u64(ending ^ '0') << 56)) >> 56 == 0 {
    is_isolated(word, ending, cell <<% 8, bits)
  }

  claim if stops_in(word) & 0x80 == 0 { bits > 8 }
}

// The digit at `at` of a number that has any number of zeros before its `start`.
spec fn digit_at(text: [u8], start: Int, at: Int) -> Int {
  if 0 <= start <= at < text.size { text[at] - '0' } else { 0 }
}

// The word has the eight digits that come before `end`.
proof fn word_adds_digits(text: [u8], start: Int, end: Int, word: u64) {
  require end <= start or are_digits(text, start, end)
  require every k in 0..8 { byte_of(word, k) == digit_at(text, start, end - 8 + k) }
  claim has_digits(word)
  claim value_between(text, start, end)
    == 100_000_000 * value_between(text, start, end - 8) + value_of(word)
}

proof fn no_digits(text: [u8], start: Int, end: Int) {
  require end <= start
  claim value_between(text, start, end) == 0
}

proof fn short_number(text: [u8], start: Int, ending: u8, word: u64, digits: u64, bits: u64) {
  require is_word_at(word, text, start), is_isolated(word, ending, digits, bits), bits > 8
  claim has_digits(digits) and bits <= 64 and bits % 8 == 0
  claim is_number(text, start, ending, value_of(digits), start + (bits >> 3))

  stop = start + (bits >> 3) - 1
  isolated_text(text, start, ending, word, digits, bits)
  word_adds_digits(text, start, stop, digits)
}

proof fn isolated_text(text: [u8], start: Int, ending: u8, word: u64, digits: u64, bits: u64) {
  require is_word_at(word, text, start), is_isolated(word, ending, digits, bits)

  spec stop = start + (bits >> 3) - 1
  claim 8 <= bits <= 64 and bits % 8 == 0 and are_digits(text, start, stop) and text[stop] == ending
  claim every k in 0..8 { byte_of(digits, k) == digit_at(text, start, stop - 8 + k) }

  word_has_bytes(word, text, start)
  prove every at in start..stop {
    '0' <= text[at] <= '9' and byte_of(word, at - start) == text[at] - '0'
  } by {
    digit_is_its_value(text[at])
  }
}

proof fn digit_is_its_value(byte: u8) {
  claim if byte ^ '0' <= 9 { '0' <= byte <= '9' and byte ^ '0' == byte - '0' } by bits
}

proof fn word_between(text: [u8], start: Int, low: u64, high: u64, bits: u64, word: u64) {
  require is_word_at(low, text, start),
    is_word_at(high, text, start + 8),
    8 <= bits <= 64,
    bits % 8 == 0
  require word == ((low >> 1) >> Int((bits -% 1) & 63)) | (high <<% Int((0 -% bits) & 63))
  claim is_word_at(word, text, start + (bits >> 3))

  size = Int(bits >> 3)
  word_has_bytes(low, text, start)
  word_has_bytes(high, text, start + 8)
  wanted = text.load_le64(start + size) ^ zeros
  word_has_bytes(wanted, text, start + size)
  prove every k in 0..8 {
    byte_of(word, k)
      == if k + size < 8 { byte_of(low, k + size) } else { byte_of(high, k + size - 8) }
  } by bits

  same_bytes(word, wanted)
}

proof fn same_bytes(a: u64, b: u64) {
  require every k in 0..8 { byte_of(a, k) == byte_of(b, k) }
  claim a == b by bits
}

spec fn is_long_cell(text: [u8], start: Int, ending: u8, head: u64, tail: u64, size: Int) -> Bool {
  has_digits(head)
    and has_digits(tail)
    and is_number(text, start, ending, 100_000_000 * value_of(head) + value_of(tail), start + size)
}

// Each lane's words were split, its tail was `isolated`, and then that was filled.
proof fn long_numbers(
  text: [u8],
  starts: [Int],
  ending: u8,
  low: Words,
  high: Words,
  isolated: Words,
  bits: Words,
  heads: Words,
  tails: Words,
  sizes: [Int; lanes],
) {
  require ending is ',' | '\r' | '\n', starts.size == lanes
  require every k, start in starts {
    has_head = stops_in(low[k]) == 0
    first = if has_head { low[k] } else { u64(0) }
    shift = Int((bits[k] -% 8) & 63)
    is_word_at(low[k], text, start)
      and is_word_at(high[k], text, start + 8)
      and stops_in(low[k]) & 0x80 == 0
      and is_isolated(if has_head { high[k] } else { low[k] }, ending, isolated[k], bits[k])
      and tails[k] == isolated[k] | (first >> shift)
      and heads[k] == (first <<% 1) <<% (63 - shift)
      and sizes[k] == 8 * Int(has_head) + (bits[k] >> 3)
  }

  claim every k, start in starts {
    is_long_cell(text, start, ending, heads[k], tails[k], sizes[k])
  } by {
    (head, tail, size) = (heads[k], tails[k], sizes[k])
    long_number(text, start, ending, low[k], high[k], isolated[k], bits[k], head, tail, size)
  }
}

proof fn long_number(
  text: [u8],
  start: Int,
  ending: u8,
  low: u64,
  high: u64,
  isolated: u64,
  bits: u64,
  head: u64,
  tail: u64,
  size: Int,
) {
  spec has_head = stops_in(low) == 0
  spec first = if has_head { low } else { u64(0) }
  spec shift = Int((bits -% 8) & 63)

  require ending is ',' | '\r' | '\n',
    is_word_at(low, text, start),
    is_word_at(high, text, start + 8)
  require stops_in(low) & 0x80 == 0,
    is_isolated(if has_head { high } else { low }, ending, isolated, bits)
  require tail == isolated | (first >> shift), head == (first <<% 1) <<% (63 - shift)
  require size == 8 * Int(has_head) + (bits >> 3)

  claim is_long_cell(text, start, ending, head, tail, size)

  stop = start + size - 1
  word_has_bytes(low, text, start)
  if has_head {
    isolated_text(text, start + 8, ending, high, isolated, bits)
    prove every at in start..start + 8 {
      '0' <= text[at] <= '9' and byte_of(low, at - start) == text[at] - '0'
    } by {
      prove byte_of(low, at - start) <= 9
    }

    head_is_split(low, isolated, Int(bits >> 3) - 1)
    prove shift == 8 * (Int(bits >> 3) - 1)
    word_adds_digits(text, start, stop, tail)
    word_adds_digits(text, start, stop - 8, head)
    no_digits(text, start, stop - 16)
  } else {
    prove byte_of(low, 0) <= 9 by bits
    short_number(text, start, ending, low, isolated, bits)
    prove head == 0 and tail == isolated
  }
}

// The last `size` digits go in the tail, and push as many of the first eight out to the head.
proof fn head_is_split(first: u64, rest: u64, size: Int) {
  require 0 <= size < 8, every k in 0..8 { k + size >= 8 or byte_of(rest, k) == 0 }
  claim every k in 0..8 {
    byte_of(rest | (first >> (8 * size)), k)
      == if k + size < 8 { byte_of(first, k + size) } else { byte_of(rest, k) }
  } by bits

  claim every k in 0..8 {
    byte_of((first <<% 1) <<% (63 - 8 * size), k) == byte_of(first, k + size - 8)
  } by bits
}
