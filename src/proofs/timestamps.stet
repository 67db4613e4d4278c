// Why a row that matches has the expected time.
part of timestamps

// Digit k is worth 10^k.
spec fn digit(word: u64, k: Int) -> u8 {
  if 0 <= k < 8 { u8.wrap(word >> (8 * k)) } else { 0 }
}

spec fn has_digits(word: u64) -> Bool {
  every k in 0..8 { digit(word, k) <= 9 }
}

spec fn value_of(word: u64) -> Int {
  10_000_000 * digit(word, 7)
    + 1_000_000 * digit(word, 6)
    + 100_000 * digit(word, 5)
    + 10_000 * digit(word, 4)
    + 1000 * digit(word, 3)
    + 100 * digit(word, 2)
    + 10 * digit(word, 1)
    + digit(word, 0)
}

spec fn is_step(step: u64, slot_ns: Int) -> Bool {
  step == carried or (has_digits(step) and value_of(step) == slot_ns)
}

spec fn value_to(text: [u8], end: Int) -> Int {
  opaque
  value_of_digits(grammar.part_of(text, 0, end), 10)
}

// `first` and `middle` were taken from this time.
spec fn Expected.starts_like(self, time: [u8]) -> Bool {
  time.size == @digits
    and are_digits(time, 0, time.size)
    and @mask == mask_for(@digits)
    and @first == time.load_le64(0) & @mask
    and @middle == time.load_le64(max(@digits - 16, 0)) & @mask
}

pub spec fn Expected.advanced(self) -> Expected {
  Expected { ..self, low: if @low < carried { wrapped_sum(@low, @step) } else { @low } }
}

spec fn wrapped_sum(a: u64, b: u64) -> u64 {
  sum = a +% b +% 0x00f6_f6f6_f6f6_f6f6
  (sum & 0xff0f_0f0f_0f0f_0f0f) -% ((sum & 0x0060_6060_6060_6060) >> 4)
}

pub spec fn Expected.matches_up_to(self, prefix: [u8], comma: Int) -> Bool {
  prefix.size == prefix_bytes
    and comma == @digits
    and prefix[comma] == ','
    and @low < carried
    and @first == prefix.load_le64(0) & @mask
    and @middle == prefix.load_le64(max(@digits - 16, 0)) & @mask
    and @low == digit_bytes(prefix, @digits - 8)
}

pub proof fn time_moves_on(expected: Expected, time: Int, slot_ns: Int) {
  require expected.is_for(time, slot_ns)
  claim expected.advanced().is_for(time + slot_ns, slot_ns) and expected.moves_by(slot_ns)

  if expected.low < carried { digits_add(expected.low, expected.step) }
}

// Whether adding two numbers carries into digit k.
spec fn carries(a: u64, b: u64, k: Int) -> Bool {
  if not 1 <= k <= 7 { return false }
  lower = (u64(1) <<% (8 * k)) -% 1
  ((a & lower) +% (b & lower) +% (0x00f6_f6f6_f6f6_f6f6 & lower)) >> (8 * k) != 0
}

proof fn digits_add(a: u64, b: u64) {
  require has_digits(a), b == carried or has_digits(b)

  spec sum = wrapped_sum(a, b)
  claim if sum < carried {
    b != carried and has_digits(sum) and value_of(sum) == value_of(a) + value_of(b)
  }

  if sum < carried {
    prove b != carried and has_digits(sum) by bits
    prove every k in 0..8 {
      digit(sum, k) + 10 * Int(carries(a, b, k + 1))
        == digit(a, k) + digit(b, k) + Int(carries(a, b, k))
    } by bits
  }
}

proof fn word_has_bytes(text: [u8], at: Int) {
  require 0 <= at <= text.size - 8
  claim every i in at..at + 8 { digit(digit_bytes(text, at), at + 7 - i) == text[i] ^ '0' }
}

proof fn digit_is_its_value(byte: u8) {
  claim (byte ^ '0' <= 9) == ('0' <= byte <= '9') by bits
  claim if '0' <= byte <= '9' { byte ^ '0' == byte - '0' } by bits
}

proof fn digit_is_added(text: [u8], at: Int) {
  require 0 <= at < text.size, '0' <= text[at] <= '9'
  claim value_to(text, at + 1) == 10 * value_to(text, at) + (text[at] ^ '0') and text[at] ^ '0' <= 9
}

proof fn last_eight_digits(text: [u8], end: Int) {
  require 8 <= end <= text.size, are_digits(text, end - 8, end)

  spec low = digit_bytes(text, end - 8)
  claim has_digits(low)
  claim value_of_digits(text[..end], 10) == 100_000_000 * value_to(text, end - 8) + value_of(low)

  word_has_bytes(text, end - 8)
  digit_is_added(text, end - 7)
  digit_is_added(text, end - 6)
  digit_is_added(text, end - 5)
  digit_is_added(text, end - 4)
  digit_is_added(text, end - 3)
  digit_is_added(text, end - 2)
  digit_is_added(text, end - 1)
}

proof fn step_has_eight_digits(slot_ns: Int, padded: [u8]) {
  require 0 <= slot_ns < 100_000_000, padded == zero_padded(slot_ns, 8)
  claim padded.size == 8 and is_step(digit_bytes(padded, 0), slot_ns)

  last_eight_digits(padded, 8)
}

proof fn masked_words_agree(a: [u8], b: [u8], at: Int, digits: Digits) {
  require 0 <= at, at + 8 <= a.size, at + 8 <= b.size
  require a.load_le64(at) & mask_for(digits) == b.load_le64(at) & mask_for(digits)
  claim every i in at..at + min(digits - 8, 8) { a[i] == b[i] }

  (x, y) = (a.load_le64(at), b.load_le64(at))
  prove every k in 0..8 { k >= digits - 8 or digit(x, k) == digit(y, k) } by bits
}

// The row at `start` has the time, in digits, and then a comma.
pub proof fn match_has_time(
  expected: Expected,
  time: Int,
  slot_ns: Int,
  text: [u8],
  start: Int,
  comma: Int,
) {
  require 0 <= start <= text.size - prefix_bytes, expected.is_for(time, slot_ns)
  require expected.matches_up_to(text[start..start + prefix_bytes], comma)
  claim 8 <= comma < prefix_bytes
    and text[start + comma] == ','
    and are_digits(text, start, start + comma)
  claim number_in(text[start..start + comma]) == time

  (prefix, known) = (text[start..start + prefix_bytes], expected.last_set)
  masked_words_agree(prefix, known, 0, expected.digits)
  masked_words_agree(prefix, known, max(comma - 16, 0), expected.digits)
  prove prefix[..comma - 8] == known[..comma - 8]
  word_has_bytes(prefix, comma - 8)
  prove every i in comma - 8..comma { '0' <= prefix[i] <= '9' } by {
    prove digit(expected.low, comma - 1 - i) <= 9
    digit_is_its_value(prefix[i])
  }

  prove every i in start..start + comma { text[i] == prefix[i - start] and '0' <= text[i] <= '9' }
  last_eight_digits(prefix, comma)
  unfold value_to(prefix, comma - 8)
  unfold value_to(known, comma - 8)
  prove prefix[..comma] == text[start..start + comma]
}
