fn expected_after(time: Str, slot_ns: Int) -> Expected {
  var expected = Expected(slot_ns)
  expected.set(time)
  expected.advance()
  expected
}

fn comma_of(expected: Expected, row: [u8]) -> Size? {
  expected.comma_in(concat([row, [0; prefix_bytes]])[..prefix_bytes])
}

fn matches(expected: Expected, row: [u8]) -> Bool { comma_of(expected, row) is not none }

test "it follows the times until their last eight digits carry" (start: u64, shift: u8, step: u32) {
  slot_ns = 1 + Int(step >> (shift % 32))
  first = 10_000_000 + Int(start >> (2 + shift % 60))
  var expected = expected_after("{first}", slot_ns)
  for slot in 1..20 {
    time = first + slot * slot_ns
    has_carried = time / 100_000_000 != first / 100_000_000
    expect (comma_of(expected, "{time},") == "{time}".size) == not has_carried
    expected.advance()
  }
}

test "no other text matches, at any length" {
  time = "123456789012345678901234"[..each(8..=24)]
  expected = expected_after(time, 100)
  next = copy "{time[..time.size - 8]}{((time[time.size - 8..].to_int() else 0) + 100).zero_pad(8)},".bytes
  expect matches(expected, next)
  for at in 0..next.size {
    expect not matches(expected, next[..at])
    for bit in 0..8 {
      var changed = copy next
      changed[at] ^= u8(1) << bit
      expect not matches(expected, changed)
    }
  }
}

test "a carry isn't mistaken for a digit or a wrap" {
  expect not matches(expected_after("199999999", 1), each("1:0000000,", "100000000,"))
}

test "times that are short, very long or padded are left to be parsed" {
  (time, next) = each(
    ("1000000", "1000001,"),
    ("0000000000000000000000001", "0000000000000000000000002,"),
    ("10000000 ", "10000000!,"),
    (" 1000000", " 1000001,"),
  )
  expect not matches(expected_after(time, 1), next)
}
