// Packs an input's counts in a run of slots into few bytes, for captures that can't be read twice.
//
// A byte gives the counts' width in bits, and two flags. If `is_sparse`, a bit for each slot comes
// next, and only the counts that aren't 0 are kept. If `has_base`, four bytes give an amount that
// has been taken off each. Then come the counts, with their lowest bits first.
import masks

pub const most_counts = 64

// Unpacking reads whole words, so it needs this many bytes after the last counts.
pub const slack_bytes = 8

const is_sparse: u8 = 0x40
const has_base: u8 = 0x80
const most_bytes = 1 + 8 + 4 + 4 * most_counts + slack_bytes

// `buffer` runs on past `size`, so that whole words can be stored in it.
pub type Packer { buffer: List<u8> = [], pub readonly size: Size = 0 }

pub fn Packer.new() -> Packer { Packer {} }

pub fn Packer.bytes(self) -> [u8] { @buffer[..@size] }

pub fn Packer.add_byte(edit self, byte: u8) {
  @make_room()
  @buffer[@size] = byte
  @size += 1
}

pub fn Packer.add(edit self, counts: [u32]) {
  require 1 <= counts.size <= most_counts

  @make_room()
  edit room = @buffer[@size..@size + most_bytes]
  @size += if counts.size == most_counts {
    pack(counts, most_counts, edit room)
  } else {
    var padded = [u32(0); most_counts]
    padded[..counts.size].copy_from(counts)
    pack(padded, counts.size, edit room)
  }
}

fn Packer.make_room(edit self) {
  if @buffer.size < @size + most_bytes { @buffer.grow_by(16 * 1024, 0) }
}

// Packs the first `size` counts, and returns the bytes that they took. The rest have to be 0.
simd fn pack(counts: [u32], size: Size, edit out: [u8]) -> Size {
  require counts.size == most_counts, 1 <= size <= most_counts, out.size == most_bytes

  // Taking 1 off makes a 0 the largest, so that it isn't the least.
  var most: u32 = 0, below_least = u32.max_value()
  for k in 0..most_counts {
    most = max(most, counts[k])
    below_least = min(below_least, counts[k] -% 1)
  }

  var kept = masks.bitmask_x64(k => counts[k] != 0), base = below_least +% 1
  var flags: u8 = 0, at: Size = 1
  zeros = size - kept.count_ones()
  if zeros * most.bit_width() > size {
    flags |= is_sparse
    out.store_le64(at, kept)
    at += size.ceil_div(8)
  } else if zeros > 0 {
    (kept, base) = (first_bits(size), 0)
  }

  var width = (most - base).bit_width()
  if (most.bit_width() - width) * kept.count_ones() > 32 {
    flags |= has_base
    out.store_le32(at, base)
    at += 4
  } else {
    (base, width) = (0, most.bit_width())
  }

  out[0] = flags | u8(width)
  var word: u64 = 0, bits = 0
  while kept != 0 {
    word |= u64(counts[masks.first_set_bit(kept)] - base) <<% bits
    out.store_le64(at, word)
    whole_bytes = (bits + width) >> 3
    (at, word, bits) = (at + whole_bytes, word >> (8 * whole_bytes), (bits + width) & 7)
    kept = masks.clear_first_set_bit(kept)
  }

  at + Int(bits > 0)
}

// Fills `counts` from the bytes at `start`, and returns where those end.
pub simd fn unpack(bytes: [u8], start: Size, edit counts: [u32]) -> Size {
  require 1 <= counts.size <= most_counts

  var kept = first_bits(counts.size), base: u32 = 0, at = start + 1
  flags = bytes[start]
  if flags & is_sparse != 0 {
    kept &= bytes.load_le64(at)
    at += counts.size.ceil_div(8)
    counts.fill(0)
  }

  if flags & has_base != 0 {
    base = bytes.load_le32(at)
    at += 4
  }

  width = Int(flags & 0x3f)
  mask = (u64(1) << width) - 1
  var bit = 8 * at
  while kept != 0 {
    word = bytes.load_le64(bit >> 3) >> (bit & 7)
    counts[masks.first_set_bit(kept)] = base + u32(word & mask)
    bit += width
    kept = masks.clear_first_set_bit(kept)
  }

  (bit + 7) >> 3
}

inline fn first_bits(count: Size) -> u64 {
  require 1 <= count <= 64

  u64.max_value() >> (64 - count)
}
