// rows.tests compares whole rows with the plain parser's. These check that the vector code doesn't
// just give up.

test "it finds the ends of lines of any length" (lengths: List<u8>, is_finished: Bool, room: u8) {
  var text = "x", expected = List<Int>()
  for length in lengths {
    text.add("y".repeat(length % 4 * (length / 4)))
    expected.push(text.size)
    text.add("\n")
  }

  if lengths.is_empty() or not is_finished {
    text.add("z")
    expected.push(text.size)
  }

  var ends = List.filled(room, 0)
  found = find_line_ends(text, 0, edit ends)
  expect ends[..found] == expected.first_items(room)
}

// Reads the cells by the kernel for long numbers, or else by the one for short ones.
fn numbers_in(cells: [Text], ending: u8, is_long: Bool) -> List<u32>? {
  var text = List<u8>(), starts = List<Int>()
  for cell in cells {
    starts.push(text.size)
    text.extend(cell)
    text.push(ending)
  }

  var next = List.filled(cells.size, 0), counts = List.filled(cells.size, u32(0))
  text_size = text.size
  text.extend("1".repeat(16))
  is_read = if is_long {
    read_long_numbers(text, starts, ending, edit next, edit counts)
  } else {
    read_short_numbers(text, starts, ending, edit next, edit counts)
  }

  if not is_read { return none }
  expect next == starts[1..].list() + [text_size]
  counts
}

test "vectors read numbers of up to seven digits" (numbers: [(u32, u8); 16], ending: u8) {
  counts = numbers.map(((number, shift)) => (number % 10_000_000) >> (shift % 24))
  expect numbers_in(counts.map(count => "{count}"), ",\r\n"[ending % 3], false) == counts
}

test "vectors read any count, in up to 15 digits" (numbers: [(u32, u8); 16], ending: u8) {
  counts = numbers.map(((number, shift)) => number >> (shift % 32))
  cells = List.filled_by(16, k => counts[k].zero_pad(numbers[k].1 / 16))
  expect numbers_in(cells, ",\r\n"[ending % 3], true) == counts
}

test "vectors read two columns at once" (numbers: [(u32, u8); 16]) {
  counts = numbers.map(((number, shift)) => (number % 10_000_000) >> (shift % 24))
  var text = "", starts = List<Int>()
  for row in 0..lanes {
    starts.push(text.size)
    text.add("{counts[row]},{counts[lanes + row]},")
  }

  var next = [0; lanes], left = [u32(0); lanes], right = [u32(0); lanes]
  expect read_short_pairs(concat([text, "1".repeat(12)]), starts, edit next, edit left, edit right)
  expect left[..] == counts[..lanes] and right[..] == counts[lanes..]
  expect next[..] == starts[1..].list() + [text.size]
}

test "vectors leave anything else" {
  is_long = each(false, true)
  var cells = List<Text>.filled(16, "007")
  expect numbers_in(cells, ',', is_long) == List.filled(16, u32(7))

  too_long = if is_long { "4294967296" } else { "12345678" }
  cells[each(0, 7, 8, 15)] =
    each("", too_long, "0000000000000001", "12345678 ", " 1", "1 ", "1\n", "1:", "/", "é")
  expect numbers_in(cells, ',', is_long) is none
}
