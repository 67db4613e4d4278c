// What the port can send or buffer. All of it is exact, even where a slot doesn't send a whole
// number of bytes.

pub type Positive = Int where it >= 1
pub type ByteCount = Int where it >= 0

// A rate in bits a second, times a time in nanoseconds, is an amount in nanobits.
pub const nanobits_per_byte = 8_000_000_000

// The port that the inputs feed, and the length of the slots in which they're counted.
pub data Egress { bits_per_second: Positive, buffer_bytes: ByteCount, slot_ns: Positive }

// The rule, in the spec's words: these bytes are more than the port could send or buffer in a
// window of this many slots. Such a window is *over* its allowance, or a *violation*.
//
// These are all the same rule for one window, and differ only in where they get its bytes:
// - `findings.counts_exceed` adds up each input's counts. The spec's promises are stated with it.
// - `windows.totals_exceed` adds up each slot's total.
// - `episodes.arrivals_exceed` subtracts one running total from another.
// - `queue.gain_exceeds` goes by the window's gain, which `gains.gain_is_of_bytes` ties to this.
pub spec fn Egress.is_exceeded(self, bytes: Int, slots: Int) -> Bool {
  (bytes - @buffer_bytes) * 8 * 1_000_000_000 > @bits_per_second * (@slot_ns * slots)
}

// How far these bytes are over the allowance of a window of this many slots, in nanobits.
pub spec fn Egress.excess(self, bytes: Int, slots: Int) -> Int {
  claim (result > 0) == @is_exceeded(bytes, slots)

  (bytes - @buffer_bytes) * 8_000_000_000 - @bits_per_second * (@slot_ns * slots)
}

// The most bytes that a window of this many slots can hold without a drop.
pub fn Egress.allowance(self, slots: Size) -> i128 {
  claim every bytes: Int { (bytes > result) == @is_exceeded(bytes, slots) }
  claim result >= @buffer_bytes

  @sendable(slots) / nanobits_per_byte + @buffer_bytes
}

// How far these bytes are ahead of what the port can send in this many slots, in nanobits. It's
// negative if the port has time to spare.
pub fn Egress.backlog(self, bytes: Int, slots: Size) -> i128 {
  i128(bytes) * nanobits_per_byte - @sendable(slots)
}

// The largest backlog that the buffer can hold.
pub fn Egress.max_backlog(self) -> i128 { i128(@buffer_bytes) * nanobits_per_byte }

// Whether the port can send more in one slot than its buffer holds.
pub fn Egress.has_long_slots(self) -> Bool { @sendable(1) > @max_backlog() }

// The bytes as a share of what the port can send in this many slots, where 1 is the line rate.
pub fn Egress.load(self, bytes: Int, slots: Size) -> F64 {
  F64(bytes) * F64(nanobits_per_byte) / (F64(@bits_per_second) * F64(@slot_ns) * F64(slots))
}

fn Egress.sendable(self, slots: Size) -> i128 {
  window_ns: Int = @slot_ns * slots
  i128(@bits_per_second) * window_ns
}
