// Checks the times of successive rows without parsing them. It keeps the text that the next time
// has to have, and counts its last eight digits up in decimal.
part proofs/timestamps

import ./grammar { are_digits, number_in }

const zeros: u64 = 0x3030_3030_3030_3030

// `low` has a digit in each byte, and from here on its top one has carried into those before it.
const carried: u64 = 10 << 56

type Digits = Int where 8 <= it <= 24

// A row is matched against this many bytes from its start.
pub const prefix_bytes = 25

// The next time has `digits` digits. `first` and `middle` are those before the last eight, as two
// words that may overlap, and `mask` picks them out if there are fewer than eight.
pub type Expected {
  last_set: ProofOnly<List<u8>> = proof_only([]),
  digits: Digits = 8,
  mask: u64 = 0,
  first: u64 = 0,
  middle: u64 = 0,
  low: u64 = carried,
  step: u64,
}

// This matches no time but the given one, and moves on by `slot_ns`.
pub spec fn Expected.is_for(self, time: Int, slot_ns: Int) -> Bool {
  opaque
  is_step(@step, slot_ns)
    and if @low < carried {
      has_digits(@low)
        and @starts_like(@last_set)
        and time == 100_000_000 * value_to(@last_set, @digits - 8) + value_of(@low)
    }
}

// It matches nothing until it has been `set`.
pub fn Expected.new(slot_ns: Int) -> Expected {
  require slot_ns >= 0
  claim every time: Int { result.is_for(time, slot_ns) }

  if slot_ns >= 100_000_000 { return Expected { step: carried } }
  padded = slot_ns.zero_pad(8)
  proof step_has_eight_digits(slot_ns, padded)
  Expected { step: digit_bytes(padded.bytes, 0) }
}

// Expects this time, which has to be digits with nothing but spaces around them.
pub fn Expected.set(edit self, time: [u8]) {
  claim every slot_ns: Int {
    if (old self).moves_by(slot_ns) and number_in(time) >= 0 { @is_for(number_in(time), slot_ns) }
  }

  @low = carried
  if time.trim().size != time.size { return }

  @digits = Digits.of(time.size) else return
  @mask = mask_for(@digits)
  @first = time.load_le64(0) & @mask
  @middle = time.load_le64(max(@digits - 16, 0)) & @mask
  @low = digit_bytes(time, @digits - 8)
  @last_set = proof_only(time)
  prove if number_in(time) >= 0 {
    are_digits(time, 0, time.size)
      and has_digits(@low)
      and number_in(time) == 100_000_000 * value_to(time, @digits - 8) + value_of(@low)
  } by {
    last_eight_digits(time, @digits)
  }
}

pub spec fn Expected.moves_by(self, slot_ns: Int) -> Bool { is_step(@step, slot_ns) }

inline fn mask_for(digits: Digits) -> u64 {
  if digits >= 16 { u64.max_value() } else { (u64(1) << (8 * (digits - 8))) - 1 }
}

// Moves on a slot.
pub inline fn Expected.advance(edit self) {
  claim self == (old self).advanced()

  if @low < carried { @low = decimal_sum(@low, @step) }
}

// The position of the comma after the row's time, if that's the expected one. None doesn't mean
// that the time is wrong, only that it has to be parsed.
pub inline fn Expected.comma_in(self, prefix: [u8]) -> Size? {
  require prefix.size == prefix_bytes
  claim if result is some(comma) { @matches_up_to(prefix, comma) }

  differences = ((prefix.load_le64(0) & @mask) ^ @first)
    | ((prefix.load_le64(max(@digits - 16, 0)) & @mask) ^ @middle)
    | (digit_bytes(prefix, @digits - 8) ^ @low)
  if differences == 0 and prefix[@digits] == ',' and @low < carried { @digits } else { none }
}

// The values of eight digits, with the first in the top byte.
inline fn digit_bytes(text: [u8], at: Size) -> u64 { text.load_be64(at) ^ zeros }

// Adding 246 to a byte makes it carry at 10. The bytes that didn't carry still have their high
// bits set, and give the 246 back. The top byte is left to pass 9.
inline fn decimal_sum(a: u64, b: u64) -> u64 {
  sum = a + b + 0x00f6_f6f6_f6f6_f6f6
  (sum & 0xff0f_0f0f_0f0f_0f0f) - ((sum & 0x0060_6060_6060_6060) >> 4)
}
