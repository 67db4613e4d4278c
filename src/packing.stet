// Packs an input's counts in a run of slots into few bytes, for captures that can't be read twice.
//
// A byte gives the counts' width in bits, and two flags. If `is_sparse`, a bit for each slot comes
// next, and only the counts that aren't 0 are kept. If `has_base`, four bytes give an amount that
// has been taken off each. The counts are stored in planes, which vectors can fill: every
// count's lowest byte, then every count's next byte, and so on, and then the odd bits in the same
// way.
part proofs/packing

import masks

pub const most_counts = 64

// Unpacking reads whole vectors, so it needs this many bytes after the last counts.
pub const packed_slack_bytes = most_counts

const is_sparse: u8 = 0x40
const has_base: u8 = 0x80
const most_bytes = 1 + 8 + 4 + 4 * most_counts + packed_slack_bytes

// The bytes from `start` up to `end` are these counts, packed.
pub spec fn is_packed(bytes: [u8], start: Int, end: Int, counts: [u32]) -> Bool {
  opaque

  claim if result {
    0 <= start < end <= bytes.size and end == end_at(bytes, start, counts.size)
  }

  0 <= start < end <= bytes.size
    and 1 <= counts.size <= most_counts
    and width_at(bytes, start) <= 32
    and end == end_at(bytes, start, counts.size)
    and every k, count in counts { count == count_at(bytes, start, counts.size, k) }
}

// `buffer` runs on past `size`, so that whole vectors can be stored in it.
pub type Packer { buffer: List<u8> = [], pub readonly size: Size = 0 }
  claim @size <= @buffer.size

pub fn Packer.new() -> Packer { Packer {} }

// Making room at the start saves moving the bytes later.
pub fn Packer.reserve(edit self, bytes: Size) { @buffer.reserve(bytes) }

pub fn Packer.bytes(self) -> [u8] { @buffer[..@size] }

pub fn Packer.add_byte(edit self, byte: u8) {
  claim @bytes() == (old self).bytes() + [byte]

  @make_room()
  @buffer[@size] = byte
  @size += 1
}

pub fn Packer.add(edit self, counts: [u32]) {
  require 1 <= counts.size <= most_counts
  claim (old self).bytes().is_prefix_of(@bytes())
  claim is_packed(@bytes(), old @size, @size, counts)

  @make_room()
  edit room = @buffer[@size..@size + most_bytes]
  size = if counts.size == most_counts {
    pack(counts, most_counts, edit room)
  } else {
    var padded = [u32(0); most_counts]
    padded[..counts.size].copy_from(counts)
    pack(padded, counts.size, edit room)
  }

  proof packing_moves(room, 0, size, @buffer[..@size + size], @size, counts)
  @size += size
}

fn Packer.make_room(edit self) {
  if @buffer.size < @size + most_bytes { @buffer.grow_by(4096, 0) }
}

// Packs the first `size` counts, and returns the bytes that they took.
simd fn pack(counts: [u32], size: Size, edit out: [u8]) -> Size {
  require counts.size == most_counts, 1 <= size <= most_counts, out.size == most_bytes
  proved require every k in size..most_counts { counts[k] == 0 }
  claim result <= out.size and is_packed(out, 0, result, counts[..size])

  (least, most) = range_of(counts)
  var values = [u32(0); most_counts]
  var header = start_header(counts, size, least, most, edit values, edit out)
  header.finish(most, edit out)

  spec (before, started) = (values, out)
  for k in 0..most_counts { values[k] -%= header.base }
  end = store_planes(values, header.kept, header.width, header.end, edit out)
  proof planes_follow_header(started, out, end, counts[..size], header, before)
  end
}

// What comes before the planes, which has been stored up to `end`. Of `size` counts, those that the
// mask picks are `kept`, and none of them is below `base`.
data Header {
  size: Size,
  mask: ProofOnly<u64>,
  kept: Size,
  base: u32,
  width: Size = 0,
  flags: u8 = 0,
  end: Size = 1,
}

// Puts the counts to keep in `values`. It leaves out the zeros if that saves more than a mask
// takes, and then stores the mask.
inline fn start_header(
  counts: [u32],
  size: Size,
  least: u32,
  most: u32,
  edit values: [u32; most_counts],
  edit out: [u8],
) -> Header {
  proved require counts.size == most_counts, 1 <= size <= most_counts, out.size == most_bytes
  proved require every k in size..most_counts { counts[k] == 0 }
  proved require least <= most, every count in counts { count == 0 or least <= count <= most }
  proved require counts.has(most)
  claim result.size == size and result.is_started(out) and result.base <= most
  claim are_kept(counts[..size], result.mask, values, result.kept)
  claim result.kept >= 1 and every j in 0..result.kept { result.base <= values[j] <= most }

  nonzero = nonzero_among(counts)
  proof ones_are_counted(nonzero, size)
  proof first_bits_are_counted(size)

  var header = Header { size, mask: proof_only(first_bits(size)), kept: size, base: least }
  zeros = size - nonzero.count_ones()
  if zeros * most.bit_width() > size {
    header.flags |= is_sparse
    header.mask = proof_only(nonzero)
    out.store_le64(header.end, nonzero)
    proof word_has_bits(out, 1)
    header.end += size.ceil_div(8)
    header.kept = nonzero.count_ones()
    gather(counts, nonzero, edit values)
  } else {
    for k in 0..most_counts { values[k] = counts[k] }
    if zeros > 0 { header.base = 0 }
  }

  header
}

// Stores the base if taking it off saves more than it takes, and then the width and the flags.
inline fn Header.finish(edit self, most: u32, edit out: [u8]) {
  proved require @is_started(out), @base <= most, out.size == most_bytes
  claim @size == old @size and @mask == old @mask and @kept == old @kept
  claim @base <= old @base and @width <= 32 and most - @base < 1 << @width and @end <= 13
  claim is_header(out, 0, @size, @mask, @base, @width, @end)

  @width = (most - @base).bit_width()
  if (most.bit_width() - @width) * @kept > 32 {
    @flags |= has_base
    out.store_le32(@end, @base)
    @end += 4
  } else {
    (@base, @width) = (0, most.bit_width())
  }

  out[0] = @flags | u8(@width)
  proof bits_move(old out, 1, old @end, out, 1)
}

// The least count that isn't 0, if there is one, and the most.
inline fn range_of(counts: [u32]) -> (u32, u32) {
  require counts.size == most_counts
  claim result.0 <= result.1 and counts.has(result.1)
  claim every count in counts { count == 0 or result.0 <= count <= result.1 }

  // Taking 1 off makes a 0 the largest, so that it isn't the least.
  var most: u32 = 0, below_least = u32.max_value()
  for k in 0..most_counts {
    invariant below_least +% 1 <= most and (below_least == u32.max_value()) == (most == 0)
    invariant (k == 0 and most == 0) or counts.has(most)

    most = max(most, counts[k])
    below_least = min(below_least, counts[k] -% 1)
  }

  (below_least +% 1, most)
}

inline fn nonzero_among(counts: [u32]) -> u64 {
  require counts.size == most_counts
  claim every k, count in counts { has_bit(result, k) == (count != 0) }

  var nonzero: u64 = 0
  for part in 0..4 {
    invariant every k, count in counts { has_bit(nonzero, k) == (k < 16 * part and count != 0) }

    found = masks.bitmask_x16(k => counts[16 * part + k] != 0)
    nonzero |= u64(found) << (16 * part)
  }

  nonzero
}

// Moves the counts that the mask picks to the front of `values`.
inline fn gather(counts: [u32], mask: u64, edit values: [u32; most_counts]) {
  require counts.size == most_counts
  claim every k, count in counts {
    if has_bit(mask, k) {
      rank(mask, k) < most_counts and values[rank(mask, k)] == count
    }
  }

  // Going eight at a time makes the loop's end easier to predict. The spare lanes aren't used.
  proof ones_are_counted(mask, 64)
  var left = mask
  spec var from = 0
  for group in 0..(mask.count_ones() + 7) / 8 {
    invariant is_gathered(counts, mask, values, 8 * group, from, left)

    for k in 0..8 {
      invariant is_gathered(counts, mask, values, 8 * group + k, from, left)

      proof next_bit_is_next(mask, from, left)
      spec from = min(masks.first_set_bit(left) + 1, 64)
      values[8 * group + k] = counts[masks.first_set_bit(left) % most_counts]
      left = masks.clear_first_set_bit(left)
    }
  }

  proof ranks_grow(mask)
}

// Stores the first `kept` values at `at`, and returns where they end.
inline fn store_planes(
  take values: [u32; most_counts],
  kept: Size,
  width: Size,
  at: Size,
  edit out: [u8],
) -> Size {
  proved require 1 <= kept <= most_counts, width <= 32, at <= 13, out.size == most_bytes
  proved require every j in 0..kept { values[j] < 1 << width }
  claim result == planes_end(at, kept, width) and result <= out.size
  claim every i in 0..at { out[i] == (old out)[i] }
  claim every j in 0..kept { value_at(out, at, kept, width, j) == (old values)[j] }

  var plane = [u8(0); most_counts], to = at
  for byte in 0..width / 8 {
    invariant to == at + byte * kept and every i in 0..at { out[i] == (old out)[i] }
    invariant every j in 0..kept {
      values[j] < 1 << (width - 8 * byte)
        and low_bytes(out, at + j, kept, byte, values[j]) == (old values)[j]
    }

    spec (before, higher) = (out, values)
    for k in 0..most_counts { plane[k] = u8.wrap(values[k]) }
    for k in 0..most_counts { values[k] >>= 8 }
    edit bytes = out[to..to + most_counts]
    for k in 0..most_counts { bytes[k] = plane[k] }
    prove every j in 0..kept {
      low_bytes(out, at + j, kept, byte + 1, values[j]) == (old values)[j]
    } by {
      low_bytes_move(before, at + j, out, at + j, kept, byte, higher[j])
    }

    to += kept
  }

  for k in 0..most_counts { plane[k] = u8.wrap(values[k]) }
  spec before = out
  end = store_bits(plane, kept, width % 8, to, edit out)
  prove every j in 0..kept { value_at(out, at, kept, width, j) == (old values)[j] } by {
    low_bytes_move(before, at + j, out, at + j, kept, width / 8, values[j])
  }

  end
}

// Does the same for values of fewer than eight bits.
inline fn store_bits(
  take plane: [u8; most_counts],
  kept: Size,
  width: Size,
  at: Size,
  edit out: [u8],
) -> Size {
  proved require 1 <= kept <= most_counts, width < 8, every j in 0..kept { plane[j] < 1 << width }
  claim result == at + (width * plane_bits(kept)).ceil_div(8)
  claim every i in 0..min(at, out.size) { out[i] == (old out)[i] }
  claim every j in 0..kept {
    low_bits(out, 8 * at + j, plane_bits(kept), width, 0) == (old plane)[j]
  }

  var word: u64 = 0, bits = 0
  for bit in 0..width {
    invariant bits == bit * plane_bits(kept) and is_pending(word, out, 8 * at + bits)
    invariant every j in 0..kept {
      plane[j] < 1 << (width - bit)
        and low_bits(out, 8 * at + j, plane_bits(kept), bit, plane[j]) == (old plane)[j]
    }

    spec (before, higher) = (out, plane)
    lowest = masks.bitmask_x64(k => plane[k] & 1 != 0)
    for k in 0..most_counts { plane[k] >>= 1 }
    append_bits(lowest, kept, at, bits, edit word, edit out)
    prove every j in 0..kept {
      low_bits(out, 8 * at + j, plane_bits(kept), bit + 1, plane[j]) == (old plane)[j]
    } by {
      low_bits_move(before, 8 * at + j, out, 8 * at + j, plane_bits(kept), bit, higher[j])
    }

    bits += plane_bits(kept)
  }

  at + bits.ceil_div(8)
}

// Stores the first `kept` of these bits, `offset` bits on from the byte `at`. `word` has the
// earlier bits that share a byte with them.
inline fn append_bits(
  bits: u64,
  kept: Size,
  at: Size,
  offset: Int,
  edit word: u64,
  edit out: [u8],
) {
  proved require 1 <= kept <= most_counts, offset >= 0, kept <= 56 or offset % 8 == 0
  proved require is_pending(word, out, 8 * at + offset)
  claim is_pending(word, out, 8 * at + offset + plane_bits(kept))
  claim every i in 0..min(at, out.size) { out[i] == (old out)[i] }
  claim every i in 0..8 * at + offset { bit_at(out, i) == bit_at(old out, i) }
  claim every i in 8 * at + offset..8 * at + offset + kept {
    bit_at(out, i) == Int(has_bit(bits, i - 8 * at - offset))
  }

  (byte, shift) = (at + (offset >> 3), offset & 7)
  word |= (bits & first_bits(kept)) <<% shift
  out.store_le64(byte, word)
  proof word_has_bits(out, byte)
  prove out.load_le64(byte) == word
  word = if kept > 56 { 0 } else { word >> ((shift + kept) & 56) }
}

// Fills `counts` from the bytes at `start`, and returns where those end.
pub simd fn unpack(bytes: [u8], start: Size, edit counts: [u32]) -> Size {
  require 1 <= counts.size <= most_counts
  claim every end: Int {
    every original: List<u32> {
      if original.size == counts.size and is_packed(bytes, start, end, original) {
        counts == original and result == end
      }
    }
  }

  var mask = first_bits(counts.size), base: u32 = 0, at = start + 1
  flags = bytes[start]
  if flags & is_sparse != 0 {
    mask &= bytes.load_le64(at)
    at += counts.size.ceil_div(8)
  }

  if flags & has_base != 0 {
    base = bytes.load_le32(at)
    at += 4
  }

  (kept, width) = (mask.count_ones(), Int(flags & 0x3f))
  proof header_is_read(bytes, start, counts.size, mask, base, width, at)
  proof ones_are_counted(mask, counts.size)
  var values = load_planes(bytes, at, kept, width)

  // Only the lanes that weren't kept can wrap.
  for k in 0..most_counts { values[k] +%= base }
  if kept == counts.size {
    counts.copy_from(values[..kept])
  } else {
    scatter(values[..kept], mask, edit counts)
  }

  end = at + kept * (width / 8) + (width % 8 * plane_bits(kept)).ceil_div(8)
  prove every last: Int {
    every original: List<u32> {
      if original.size == counts.size and is_packed(bytes, start, last, original) {
        counts == original and end == last
      }
    }
  } by {
    parts_are_unpacked(bytes, start, last, original, counts, mask, base, width, at, values, kept)
  }

  end
}

inline fn load_planes(bytes: [u8], at: Size, kept: Size, width: Size) -> [u32; most_counts] {
  proved require kept <= most_counts
  claim width > 32 or every j in 0..kept { result[j] == value_at(bytes, at, kept, width, j) }

  plane = load_bits(bytes, at + kept * (width / 8), kept, width % 8)
  var values = [u32(0); most_counts]
  for k in 0..most_counts { values[k] = plane[k] }
  for byte in reverse 0..width / 8 {
    invariant width > 32 or every j in 0..kept {
      values[j] < 1 << (width - 8 * byte)
        and low_bytes(bytes, at + j, kept, byte, values[j]) == value_at(bytes, at, kept, width, j)
    }

    from = at + byte * kept
    lower = bytes[from..from + most_counts]
    for k in 0..most_counts { values[k] = (values[k] <<% 8) | lower[k] }
  }

  values
}

inline fn load_bits(bytes: [u8], at: Size, kept: Size, width: Size) -> [u8; most_counts] {
  proved require kept <= most_counts, width < 8
  claim every j in 0..kept {
    result[j] < 1 << width and result[j] == low_bits(bytes, 8 * at + j, plane_bits(kept), width, 0)
  }

  var plane = [u8(0); most_counts]
  for bit in reverse 0..width {
    invariant every j in 0..kept {
      plane[j] < 1 << (width - bit)
        and low_bits(bytes, 8 * at + j, plane_bits(kept), bit, plane[j])
          == low_bits(bytes, 8 * at + j, plane_bits(kept), width, 0)
    }

    offset = bit * plane_bits(kept)
    word = bytes.load_le64(at + (offset >> 3)) >> (offset & 7)
    proof word_has_bits(bytes, at + (offset >> 3))

    for k in 0..most_counts { plane[k] +%= plane[k] }
    for k in 0..most_counts {
      plane[k] = if word & (u64(1) << k) != 0 { plane[k] +% 1 } else { plane[k] }
    }
  }

  plane
}

// Spreads the values over the counts that the mask picks, and makes the others 0.
inline fn scatter(values: [u32], mask: u64, edit counts: [u32]) {
  proved require values.size == rank(mask, 64), counts.size <= 64
  claim every k, count in counts {
    count == if has_bit(mask, k) { values.get(rank(mask, k)) else 0 } else { 0 }
  }

  counts.fill(0)
  var left = mask
  spec var from = 0
  for j, value in values {
    invariant 0 <= from <= 64 and is_rest(left, mask, from) and rank(mask, from) == j
    invariant every k, count in counts {
      count == if k < from and has_bit(mask, k) { values.get(rank(mask, k)) else 0 } else { 0 }
    }

    proof next_bit_is_next(mask, from, left)
    spec from = masks.first_set_bit(left) + 1
    counts[masks.first_set_bit(left)] = value
    left = masks.clear_first_set_bit(left)
  }
}

// A plane of bits has to fit in a word, even if it starts at the last bit of a byte.
inline fn plane_bits(kept: Int) -> Int {
  if kept > 56 { 64 } else { kept }
}

inline fn first_bits(count: Size) -> u64 {
  require 1 <= count <= 64
  claim every k in 0..64 { has_bit(result, k) == (k < count) }

  u64.max_value() >> (64 - count)
}
