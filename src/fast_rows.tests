// capture.tests compares this parser with the plain one. These check that it doesn't just give up.

test "it takes regular rows, with either line ending" {
  ending = each("\n", "\r\n")
  expect parse("100,1,20{ending}110,4294967295,0{ending}120,12345678,007{ending}") == Rows {
    start_ns: 100,
    slot_ns: 10,
    end_ns: 130,
    slots: 3,
    inputs: 2,
    counts: [1, 4294967295, 12345678, 20, 0, 7],
    total_bytes: 4307313001,
  }
}

test "it takes counts of every length, across blocks of text" (counts: List<u32>, shift: u8) {
  all = [0, 9] + counts.map(count => count >> (shift % 32))
  var text = ""
  for t, count in all { text.add("{t},{count}\n") }
  expect parse(text)?.counts == all
}

test "any text is taken or left" (text: List<u8>) { _ = parse(text + ['\n']) }
