// rows.tests compares whole rows with the plain parser's. These check that the vector code doesn't
// just give up.

test "it finds the ends of lines of any length" (lengths: List<u8>, is_finished: Bool, room: u8) {
  var text = "x", expected = List<Int>()
  for length in lengths {
    text.add("y".repeat(length % 4 * (length / 4)))
    expected.push(text.size)
    text.add("\n")
  }

  if lengths.is_empty() or not is_finished {
    text.add("z")
    expected.push(text.size)
  }

  var ends = List.filled(room, 0)
  found = find_line_ends(text, 0, edit ends)
  expect ends[..found] == expected.first_items(room)
}

fn short_numbers(cells: [Text], ending: u8) -> List<u32>? {
  var text = List<u8>(), starts = List<Int>()
  for cell in cells {
    starts.push(text.size)
    text.extend(cell)
    text.push(ending)
  }

  var next = List.filled(cells.size, 0), counts = List.filled(cells.size, u32(0))
  if not read_short_numbers(concat([text, "1234567"]), starts, ending, edit next, edit counts) {
    return none
  }

  expect next == starts[1..].list() + [text.size]
  counts
}

test "vectors read numbers of up to seven digits" (numbers: [(u32, u8); 16], ending: u8) {
  counts = numbers.map(((number, shift)) => (number % 10_000_000) >> (shift % 24))
  expect short_numbers(counts.map(count => "{count}"), ",\r\n"[ending % 3]) == counts
}

test "vectors read two columns at once" (numbers: [(u32, u8); 16]) {
  counts = numbers.map(((number, shift)) => (number % 10_000_000) >> (shift % 24))
  var text = "", starts = List<Int>()
  for row in 0..lanes {
    starts.push(text.size)
    text.add("{counts[row]},{counts[lanes + row]},")
  }

  var next = [0; lanes], left = [u32(0); lanes], right = [u32(0); lanes]
  expect read_short_pairs(concat([text, "1".repeat(12)]), starts, edit next, edit left, edit right)
  expect left[..] == counts[..lanes] and right[..] == counts[lanes..]
  expect next[..] == starts[1..].list() + [text.size]
}

test "vectors leave anything else" {
  var cells = List<Text>.filled(16, "007")
  expect short_numbers(cells, ',') == List.filled(16, u32(7))

  cells[each(0, 7, 8, 15)] = each("", "12345678", "123456789", " 1", "1 ", "1\n", "1:", "/", "é")
  expect short_numbers(cells, ',') is none
}
