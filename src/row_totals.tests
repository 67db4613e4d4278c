// rows.tests compares this with the plain parser. These check that it doesn't just give up.

// The totals of the rows that it reads, which start at 10,000,000 and are 10 apart.
fn totals_of(rows: Str, inputs: Size) -> List<Int> {
  var expected = Expected(10), at: Size = 0, totals = List.filled(8, 0)
  expected.set("10000000")
  count = read(
    concat([rows, [0; step_bytes]]),
    edit at,
    rows.size,
    inputs,
    edit expected,
    edit totals,
    proof_only(Pattern { inputs, first_ns: 10_000_000, slot_ns: 10 }),
  )
  totals[..count]
}

test "it takes regular rows, with either line ending" {
  ending = each("\n", "\r\n")
  expect totals_of("10000000,1,20{ending}10000010,999999,0{ending}10000020,12345,007{ending}", 2)
    == [21, 999_999, 12_352]
}

test "it takes counts of up to six digits, across blocks of text" (cells: List<(u32, u8)>) {
  counts = [0] + cells.map(((number, shift)) => Int(number % 1_000_000) >> (shift % 20))
  expect totals_of("10000000,{counts.map(count => "{count}").join(",")}\n", counts.size)
    == [counts.sum()]
}

test "it stops before a row that it can't take" {
  row = each("10000010,1000000", "10000011,1", "10000010, 1", "10000010,", "10000010,1,2", "")
  expect totals_of("10000000,5\n{row}\n", 1) == [5]
}
