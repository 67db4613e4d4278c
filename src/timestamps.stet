// Checks the times of successive rows without parsing them. It keeps the text that the next time
// has to have, and counts its last eight digits up in decimal.

const zeros: u64 = 0x3030_3030_3030_3030

// `low` has a digit in each byte, and from here on its top one has carried into those before it.
const carried: u64 = 10 << 56

type Digits = Int where 8 <= it <= 24

// A row is matched against this many bytes from its start.
pub const prefix_bytes = 25

// The next time has `digits` digits. `first` and `middle` are those before the last eight, as two
// words that may overlap, and `mask` picks them out if there are fewer than eight.
pub type Expected {
  digits: Digits = 8,
  mask: u64 = 0,
  first: u64 = 0,
  middle: u64 = 0,
  low: u64 = carried,
  step: u64,
}

// It matches nothing until it has been `set`.
pub fn Expected.new(slot_ns: Int) -> Expected {
  if slot_ns >= 100_000_000 { return Expected { step: carried } }
  Expected { step: digit_bytes(slot_ns.zero_pad(8).bytes, 0) }
}

// Expects this time, which has to be digits with nothing but spaces around them.
pub fn Expected.set(edit self, time: [u8]) {
  @low = carried
  if time.trim().size != time.size { return }

  @digits = Digits.of(time.size) else return
  @mask = if @digits >= 16 { u64.max_value() } else { (u64(1) << (8 * (@digits - 8))) - 1 }
  @first = time.load_le64(0) & @mask
  @middle = time.load_le64(max(@digits - 16, 0)) & @mask
  @low = digit_bytes(time, @digits - 8)
}

// Moves on a slot.
pub inline fn Expected.advance(edit self) {
  if @low < carried { @low = decimal_sum(@low, @step) }
}

// The position of the comma after the row's time, if that's the expected one. None doesn't mean
// that the time is wrong, only that it has to be parsed.
pub inline fn Expected.comma_in(self, prefix: [u8]) -> Size? {
  require prefix.size == prefix_bytes

  differences = ((prefix.load_le64(0) & @mask) ^ @first)
    | ((prefix.load_le64(max(@digits - 16, 0)) & @mask) ^ @middle)
    | (digit_bytes(prefix, @digits - 8) ^ @low)
  if differences == 0 and prefix[@digits] == ',' and @low < carried { @digits } else { none }
}

// The values of eight digits, with the first in the top byte.
inline fn digit_bytes(text: [u8], at: Size) -> u64 { text.load_be64(at) ^ zeros }

// Adding 246 to a byte makes it carry at 10. The bytes that didn't carry still have their high
// bits set, and give the 246 back. The top byte is left to pass 9.
inline fn decimal_sum(a: u64, b: u64) -> u64 {
  sum = a + b + 0x00f6_f6f6_f6f6_f6f6
  (sum & 0xff0f_0f0f_0f0f_0f0f) - ((sum & 0x0060_6060_6060_6060) >> 4)
}
