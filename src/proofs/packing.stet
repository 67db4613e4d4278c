// The format of packed counts, as a plain reader would take it, and the lemmas that tie both the
// packer and the unpacker to that.
part of packing

spec fn byte_at(bytes: [u8], at: Int) -> u8 { bytes.get(at) else 0 }

// Bits are numbered from the lowest of the first byte.
spec fn bit_at(bytes: [u8], at: Int) -> Int {
  opaque

  claim 0 <= result <= 1

  Int(at >= 0 and has_bit(byte_at(bytes, at / 8), at % 8))
}

spec fn width_at(bytes: [u8], start: Int) -> Int { byte_at(bytes, start) & 0x3f }

spec fn is_kept_at(bytes: [u8], start: Int, k: Int) -> Bool {
  byte_at(bytes, start) & is_sparse == 0 or bit_at(bytes, 8 * (start + 1) + k) == 1
}

// How many counts are kept before count k.
spec fn kept_before(bytes: [u8], start: Int, k: Int) -> Int {
  claim 0 <= result <= max(k, 0)

  if k <= 0 {
    0
  } else {
    kept_before(bytes, start, k - 1) + Int(is_kept_at(bytes, start, k - 1))
  }
}

spec fn mask_end(bytes: [u8], start: Int, size: Int) -> Int {
  start + 1 + if byte_at(bytes, start) & is_sparse != 0 { size.ceil_div(8) } else { 0 }
}

spec fn header_end(bytes: [u8], start: Int, size: Int) -> Int {
  mask_end(bytes, start, size) + if byte_at(bytes, start) & has_base != 0 { 4 } else { 0 }
}

spec fn base_at(bytes: [u8], start: Int, size: Int) -> Int {
  if byte_at(bytes, start) & has_base == 0 { return 0 }
  at = mask_end(bytes, start, size)
  byte_at(bytes, at)
    + 0x100 * byte_at(bytes, at + 1)
    + 0x1_0000 * byte_at(bytes, at + 2)
    + 0x100_0000 * byte_at(bytes, at + 3)
}

// The number whose low bytes are `count` that are `stride` apart, and whose higher part is given.
spec fn low_bytes(bytes: [u8], at: Int, stride: Int, count: Int, higher: Int) -> Int {
  if count <= 0 { return higher }
  low_bytes(bytes, at, stride, count - 1, 256 * higher + byte_at(bytes, at + (count - 1) * stride))
}

spec fn low_bits(bytes: [u8], at: Int, stride: Int, count: Int, higher: Int) -> Int {
  if count <= 0 { return higher }
  low_bits(bytes, at, stride, count - 1, 2 * higher + bit_at(bytes, at + (count - 1) * stride))
}

spec fn bit_stride(kept: Int) -> Int {
  if kept > 56 { 64 } else { kept }
}

// Value j of the planes that start at `at`.
spec fn value_at(bytes: [u8], at: Int, kept: Int, width: Int, j: Int) -> Int {
  top = low_bits(bytes, 8 * (at + kept * (width / 8)) + j, bit_stride(kept), width % 8, 0)
  low_bytes(bytes, at + j, kept, width / 8, top)
}

spec fn planes_end(at: Int, kept: Int, width: Int) -> Int {
  at + kept * (width / 8) + (width % 8 * bit_stride(kept)).ceil_div(8)
}

spec fn count_at(bytes: [u8], start: Int, size: Int, k: Int) -> Int {
  if not is_kept_at(bytes, start, k) { return 0 }
  (at, kept) = (header_end(bytes, start, size), kept_before(bytes, start, size))
  base_at(bytes, start, size)
    + value_at(bytes, at, kept, width_at(bytes, start), kept_before(bytes, start, k))
}

pub spec fn end_at(bytes: [u8], start: Int, size: Int) -> Int {
  opaque
  planes_end(
    header_end(bytes, start, size),
    kept_before(bytes, start, size),
    width_at(bytes, start),
  )
}

// Packed counts don't depend on where they are, or on the bytes around them.
pub proof fn packing_moves(from: [u8], start: Int, end: Int, to: [u8], at: Int, counts: [u32]) {
  require is_packed(from, start, end, counts), 0 <= at <= to.size - (end - start)
  require every i in start..end { byte_at(from, i) == byte_at(to, at + i - start) }
  claim is_packed(to, at, at + end - start, counts)

  (size, shift) = (counts.size, at - start)
  (planes, kept, width) =
    (header_end(from, start, size), kept_before(from, start, size), width_at(from, start))
  prove start < planes <= planes + kept * (width / 8) <= end
  prove every k in 0..=size { kept_before(from, start, k) == kept_before(to, at, k) }
  prove every k in 0..size { count_at(from, start, size, k) == count_at(to, at, size, k) } by {
    if is_kept_at(from, start, k) {
      prove every n in k + 1..=size { kept_before(from, start, k) < kept_before(from, start, n) }
      value_moves(from, planes, to, planes + shift, kept, width, kept_before(from, start, k))
    }
  }
}

proof fn bits_move(from: [u8], start: Int, end: Int, to: [u8], at: Int) {
  require start >= 0,
    at >= 0,
    every i in start..end { byte_at(from, i) == byte_at(to, at + i - start) }
  claim every i in 8 * start..8 * end { bit_at(from, i) == bit_at(to, i + 8 * (at - start)) }
}

proof fn value_moves(from: [u8], start: Int, to: [u8], at: Int, kept: Int, width: Int, j: Int) {
  require start >= 0, at >= 0, 0 <= j < kept <= most_counts, 0 <= width <= 32
  require every i in start..planes_end(start, kept, width) {
    byte_at(from, i) == byte_at(to, at + i - start)
  }

  claim value_at(from, start, kept, width, j) == value_at(to, at, kept, width, j)

  (bits, later_bits) = (8 * (start + kept * (width / 8)) + j, 8 * (at + kept * (width / 8)) + j)
  low_bits_move(from, bits, to, later_bits, bit_stride(kept), width % 8, 0)
}

proof fn low_bytes_move(
  from: [u8],
  start: Int,
  to: [u8],
  at: Int,
  stride: Int,
  count: Int,
  higher: Int,
) {
  require stride >= 0,
    every i in start..=start + (count - 1) * stride {
      byte_at(from, i) == byte_at(to, at + i - start)
    }

  claim low_bytes(from, start, stride, count, higher) == low_bytes(to, at, stride, count, higher)

  if count > 0 {
    low_bytes_move(
      from,
      start,
      to,
      at,
      stride,
      count - 1,
      256 * higher + byte_at(from, start + (count - 1) * stride),
    )
  }
}

proof fn low_bits_move(
  from: [u8],
  start: Int,
  to: [u8],
  at: Int,
  stride: Int,
  count: Int,
  higher: Int,
) {
  require stride >= 0,
    every i in start..=start + (count - 1) * stride {
      bit_at(from, i) == bit_at(to, at + i - start)
    }

  claim low_bits(from, start, stride, count, higher) == low_bits(to, at, stride, count, higher)

  if count > 0 {
    low_bits_move(
      from,
      start,
      to,
      at,
      stride,
      count - 1,
      2 * higher + bit_at(from, start + (count - 1) * stride),
    )
  }
}

// The header at `start` says these things, and the planes start at `at`.
spec fn is_header(
  bytes: [u8],
  start: Int,
  size: Int,
  mask: u64,
  base: Int,
  width: Int,
  at: Int,
) -> Bool {
  (every k in 0..64 {
    has_bit(mask, k) == (k < size and is_kept_at(bytes, start, k))
  })
    and base == base_at(bytes, start, size)
    and width == width_at(bytes, start)
    and at == header_end(bytes, start, size)
}

// Any mask has been stored, and nothing else has.
spec fn Header.is_started(self, out: [u8]) -> Bool {
  1 <= @size <= most_counts
    and @kept <= @size
    and if @flags == 0 {
      @end == 1 and every k in 0..64 { has_bit(@mask, k) == (k < @size) }
    } else {
      @flags == is_sparse
        and @end == 1 + @size.ceil_div(8)
        and every k in 0..64 { has_bit(@mask, k) == (k < @size and bit_at(out, 8 + k) == 1) }
    }
}

// `started` had the header, and `bytes` has that and then the planes of the values.
proof fn planes_follow_header(
  started: [u8],
  bytes: [u8],
  end: Int,
  counts: [u32],
  header: Header,
  values: [u32],
) {
  spec (size, mask, kept) = (header.size, header.mask, header.kept)
  spec (base, width, at) = (header.base, header.width, header.end)

  require counts.size == size, 1 <= size <= most_counts, width <= 32, end <= bytes.size
  require is_header(started, 0, size, mask, base, width, at), are_kept(counts, mask, values, kept)
  require every i in 0..at { byte_at(started, i) == byte_at(bytes, i) }
  require end == planes_end(at, kept, width),
    every j in 0..kept { values[j] == base + value_at(bytes, at, kept, width, j) }

  claim is_packed(bytes, 0, end, counts)

  parts_are_packed(bytes, 0, end, counts, mask, base, width, at, values, kept)
}

proof fn header_is_read(
  bytes: [u8],
  start: Int,
  size: Int,
  mask: u64,
  base: u32,
  width: Int,
  at: Int,
) {
  require 0 <= start < bytes.size, 1 <= size <= most_counts
  require width == width_at(bytes, start), at == header_end(bytes, start, size)
  require if bytes[start] & is_sparse != 0 {
    start + 9 <= bytes.size and mask == first_bits(size) & bytes.load_le64(start + 1)
  } else {
    mask == first_bits(size)
  }

  require if bytes[start] & has_base != 0 {
    at <= bytes.size and base == bytes.load_le32(at - 4)
  } else {
    base == 0
  }

  claim is_header(bytes, start, size, mask, base, width, at)

  if bytes[start] & is_sparse != 0 { word_has_bits(bytes, start + 1) }
}

// `values` starts with the counts that the mask picks, and the other counts are 0.
spec fn are_kept(counts: [u32], mask: u64, values: [u32], kept: Int) -> Bool {
  kept == rank(mask, counts.size) and kept <= values.size and every k, count in counts {
    if has_bit(mask, k) {
      rank(mask, k) < kept and count == values[rank(mask, k)]
    } else {
      count == 0
    }
  }
}

proof fn parts_are_packed(
  bytes: [u8],
  start: Int,
  end: Int,
  counts: [u32],
  mask: u64,
  base: Int,
  width: Int,
  at: Int,
  values: [u32],
  kept: Int,
) {
  require 1 <= counts.size <= most_counts, start >= 0, width <= 32, end <= bytes.size
  require is_header(bytes, start, counts.size, mask, base, width, at),
    are_kept(counts, mask, values, kept)
  require end == planes_end(at, kept, width),
    every j in 0..kept { values[j] == base + value_at(bytes, at, kept, width, j) }
  claim is_packed(bytes, start, end, counts)

  prove every k in 0..=counts.size { kept_before(bytes, start, k) == rank(mask, k) }
}

proof fn parts_are_unpacked(
  bytes: [u8],
  start: Int,
  end: Int,
  original: [u32],
  counts: [u32],
  mask: u64,
  base: Int,
  width: Int,
  at: Int,
  values: [u32],
  kept: Int,
) {
  require is_packed(bytes, start, end, original), original.size == counts.size
  require is_header(bytes, start, counts.size, mask, base, width, at),
    are_kept(counts, mask, values, kept)
  require width > 32 or every j in 0..kept {
    values[j] == (base + value_at(bytes, at, kept, width, j)) % (1 << 32)
  }

  claim counts == original and end == planes_end(at, kept, width)

  prove every k in 0..=counts.size { kept_before(bytes, start, k) == rank(mask, k) }
}

// The number of bits that are set below bit k.
spec fn rank(mask: u64, k: Int) -> Int {
  claim 0 <= result <= max(k, 0)

  if k <= 0 { 0 } else { rank(mask, k - 1) + Int(has_bit(mask, k - 1)) }
}

proof fn ranks_grow(mask: u64) {
  claim every end in 0..=64 {
    every k in 0..end {
      rank(mask, k) + Int(has_bit(mask, k))
        <= rank(mask, end)
        <= rank(mask, k) + Int(has_bit(mask, k)) + end - k - 1
    }
  }
}

proof fn ones_are_counted(mask: u64, size: Int) {
  require 0 <= size <= 64, every k in size..64 { not has_bit(mask, k) }
  claim mask.count_ones() == rank(mask, 64) and rank(mask, 64) == rank(mask, size)
  claim if rank(mask, size) == size {
    every k in 0..size { has_bit(mask, k) and rank(mask, k) == k }
  }

  claim every k in 0..size {
    if has_bit(mask, k) { rank(mask, k) < rank(mask, size) }
  }
}

proof fn first_bits_are_counted(size: Size) {
  require 1 <= size <= 64
  claim every k in 0..=size { rank(first_bits(size), k) == k }
}

// `left` has the mask's bits from `from` on.
spec fn is_rest(left: u64, mask: u64, from: Int) -> Bool {
  every k in 0..64 { has_bit(left, k) == (k >= from and has_bit(mask, k)) }
}

proof fn next_bit_is_next(mask: u64, from: Int, left: u64) {
  require 0 <= from <= 64, is_rest(left, mask, from)

  spec next = masks.first_set_bit(left)
  claim from <= next and rank(mask, next) == rank(mask, from)
  claim every k in from..next { not has_bit(mask, k) }
  claim next == 64 or (has_bit(mask, next) and rank(mask, next + 1) == rank(mask, from) + 1)
  claim is_rest(masks.clear_first_set_bit(left), mask, min(next + 1, 64))

  prove every k in from..=next { rank(mask, k) == rank(mask, from) }
}

// The counts that the mask picks below `from` are among the first `done` values.
spec fn is_gathered(
  counts: [u32],
  mask: u64,
  values: [u32],
  done: Int,
  from: Int,
  left: u64,
) -> Bool {
  0 <= from <= counts.size == 64
    and done <= values.size
    and is_rest(left, mask, from)
    and (from == 64 or rank(mask, from) == done)
    and every k in 0..from {
      if has_bit(mask, k) { rank(mask, k) < done and values[rank(mask, k)] == counts[k] }
    }
}

// `word` has the bits that come before bit `at` in its byte, and no others.
spec fn is_pending(word: u64, bytes: [u8], at: Int) -> Bool {
  every q in 0..64 {
    has_bit(word, q) == (q < at % 8 and bit_at(bytes, at - at % 8 + q) == 1)
  }
}

proof fn word_has_bits(bytes: [u8], at: Int) {
  require 0 <= at <= bytes.size - 8
  claim every i in 8 * at..8 * at + 64 {
    bit_at(bytes, i) == Int(has_bit(bytes.load_le64(at), i - 8 * at))
  }

  word = bytes.load_le64(at)
  prove every byte in 0..8 { bytes[at + byte] == u8.wrap(word >> (8 * byte)) }
  prove every i in 8 * at..8 * at + 64 { bit_at(bytes, i) == Int(has_bit(word, i - 8 * at)) } by {
    unfold bit_at(bytes, i)
  }
}
