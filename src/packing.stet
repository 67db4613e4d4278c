// Packs an input's counts in a run of slots into few bytes, for captures that can't be read twice.
//
// A byte gives the counts' width in bits, and two flags. If `is_sparse`, a bit for each slot comes
// next, and only the counts that aren't 0 are kept. If `has_base`, four bytes give an amount that
// has been taken off each. The counts are stored in planes, which vectors can fill: every
// count's lowest byte, then every count's next byte, and so on, and then the odd bits in the same
// way.
import masks

pub const most_counts = 64

// Unpacking reads whole vectors, so it needs this many bytes after the last counts.
pub const slack_bytes = most_counts

const is_sparse: u8 = 0x40
const has_base: u8 = 0x80
const most_bytes = 1 + 8 + 4 + 4 * most_counts + slack_bytes

// `buffer` runs on past `size`, so that whole vectors can be stored in it.
pub type Packer { buffer: List<u8> = [], pub readonly size: Size = 0 }

pub fn Packer.new() -> Packer { Packer {} }

// Making room at the start saves moving the bytes later.
pub fn Packer.reserve(edit self, bytes: Size) { @buffer.reserve(bytes) }

pub fn Packer.bytes(self) -> [u8] { @buffer[..@size] }

pub fn Packer.add_byte(edit self, byte: u8) {
  @make_room()
  @buffer[@size] = byte
  @size += 1
}

pub fn Packer.add(edit self, counts: [u32]) {
  require 1 <= counts.size <= most_counts

  @make_room()
  edit room = @buffer[@size..@size + most_bytes]
  @size += if counts.size == most_counts {
    pack(counts, most_counts, edit room)
  } else {
    var padded = [u32(0); most_counts]
    padded[..counts.size].copy_from(counts)
    pack(padded, counts.size, edit room)
  }
}

fn Packer.make_room(edit self) {
  if @buffer.size < @size + most_bytes { @buffer.grow_by(4096, 0) }
}

// Packs the first `size` counts, and returns the bytes that they took. The rest have to be 0.
simd fn pack(counts: [u32], size: Size, edit out: [u8]) -> Size {
  require counts.size == most_counts, 1 <= size <= most_counts, out.size == most_bytes

  // Taking 1 off makes a 0 the largest, so that it isn't the least.
  var most: u32 = 0, below_least = u32.max_value()
  for k in 0..most_counts {
    most = max(most, counts[k])
    below_least = min(below_least, counts[k] -% 1)
  }

  var nonzero: u64 = 0
  for part in 0..4 {
    nonzero |= u64(masks.bitmask_x16(k => counts[16 * part + k] != 0)) << (16 * part)
  }

  var values = [u32(0); most_counts], kept = size, base = below_least +% 1
  var flags: u8 = 0, at: Size = 1
  zeros = size - nonzero.count_ones()
  if zeros * most.bit_width() > size {
    flags |= is_sparse
    out.store_le64(at, nonzero)
    at += size.ceil_div(8)
    kept = nonzero.count_ones()

    // Going eight at a time makes the loop's end easier to predict. Lanes past `kept` aren't used.
    for group in 0..(kept + 7) / 8 {
      for k in 0..8 {
        values[8 * group + k] = counts[masks.first_set_bit(nonzero) % most_counts]
        nonzero = masks.clear_first_set_bit(nonzero)
      }
    }
  } else {
    for k in 0..most_counts { values[k] = counts[k] }
    if zeros > 0 { base = 0 }
  }

  var width = (most - base).bit_width()
  if (most.bit_width() - width) * kept > 32 {
    flags |= has_base
    out.store_le32(at, base)
    at += 4
  } else {
    (base, width) = (0, most.bit_width())
  }

  out[0] = flags | u8(width)
  var plane = [u8(0); most_counts]
  for k in 0..most_counts { values[k] -%= base }
  for _ in 0..width / 8 {
    for k in 0..most_counts { plane[k] = u8.wrap(values[k]) }
    for k in 0..most_counts { values[k] >>= 8 }
    edit bytes = out[at..at + most_counts]
    for k in 0..most_counts { bytes[k] = plane[k] }
    at += kept
  }

  for k in 0..most_counts { plane[k] = u8.wrap(values[k]) }
  var word: u64 = 0, bits = 0
  for _ in 0..width % 8 {
    word |= (masks.bitmask_x64(k => plane[k] & 1 != 0) & first_bits(kept)) <<% (bits & 7)
    for k in 0..most_counts { plane[k] >>= 1 }
    out.store_le64(at + (bits >> 3), word)
    word = if kept > 56 { 0 } else { word >> (((bits & 7) + kept) & 56) }
    bits += plane_bits(kept)
  }

  at + bits.ceil_div(8)
}

// Fills `counts` from the bytes at `start`, and returns where those end.
pub simd fn unpack(bytes: [u8], start: Size, edit counts: [u32]) -> Size {
  require 1 <= counts.size <= most_counts

  var nonzero = first_bits(counts.size), base: u32 = 0, at = start + 1
  flags = bytes[start]
  if flags & is_sparse != 0 {
    nonzero &= bytes.load_le64(at)
    at += counts.size.ceil_div(8)
  }

  if flags & has_base != 0 {
    base = bytes.load_le32(at)
    at += 4
  }

  (kept, width) = (nonzero.count_ones(), Int(flags & 0x3f))
  bits_at = at + kept * (width / 8)
  var plane = [u8(0); most_counts], values = [u32(0); most_counts]
  for bit in reverse 0..width % 8 {
    offset = bit * plane_bits(kept)
    word = bytes.load_le64(bits_at + (offset >> 3)) >> (offset & 7)
    for k in 0..most_counts { plane[k] +%= plane[k] }
    for k in 0..most_counts {
      plane[k] = if word & (u64(1) << k) != 0 { plane[k] +% 1 } else { plane[k] }
    }
  }

  for k in 0..most_counts { values[k] = plane[k] }
  for byte in reverse 0..width / 8 {
    from = at + byte * kept
    lower = bytes[from..from + most_counts]
    for k in 0..most_counts { values[k] = (values[k] <<% 8) | lower[k] }
  }

  // Only the lanes that weren't kept can wrap.
  for k in 0..most_counts { values[k] +%= base }
  if kept == counts.size {
    counts.copy_from(values[..kept])
  } else {
    counts.fill(0)
    for value in values[..kept] {
      counts[masks.first_set_bit(nonzero)] = value
      nonzero = masks.clear_first_set_bit(nonzero)
    }
  }

  bits_at + (width % 8 * plane_bits(kept)).ceil_div(8)
}

// A plane of bits has to fit in a word, even if it starts at the last bit of a byte.
inline fn plane_bits(kept: Int) -> Int {
  if kept > 56 { 64 } else { kept }
}

inline fn first_bits(count: Size) -> u64 {
  require 1 <= count <= 64

  u64.max_value() >> (64 - count)
}
