fn load(text: [u8]) -> Capture {
  var loader = Loader()
  loader.add_lines(text)
  loader.finish()
}

const two_rows = "time_ns,a,b\n100,1,2\n110,3,4\n"

test "the header names the inputs, and the times give the slot" {
  capture = load(two_rows)
  expect capture.traffic.inputs
    == [Input { name: "a", counts: [1, 3] }, Input { name: "b", counts: [2, 4] }]
  expect capture.slot_ns == 10 and capture.time_ns(2) == 120
}

test "what a spreadsheet or an editor adds is accepted" {
  capture = load("\u{feff}time_ns, Köln ,\"b, Inc\"\r\n\r\n100, 1,002\r\n110,3,4294967295")
  expect capture.traffic.inputs
    == [Input { name: "Köln", counts: [1, 3] }, Input { name: "b, Inc", counts: [2, 4294967295] }]
}

test "a bad header is refused" {
  expect load(each("a,b", "time_ns", "100,1,2", "time_ns,\"a")) fails :at_line(1, :bad_header)
  expect load(each("time_ns,a,", "time_ns,a\u{1b}b")) fails :at_line(1, :bad_name)
  expect load("time_ns,a, a") fails :at_line(1, :repeated_name("a"))
}

test "a capture needs two rows" {
  expect load(each("", "time_ns,a\n", "time_ns,a\n0,1\n")) fails :too_short
}

test "a missing, repeated or misplaced slot is refused" {
  time = each(130, 110, 0, 121)
  expect load("{two_rows}\n{time},0,0\n") fails Error.at_line(5, :wrong_time(120, time))
  expect load("time_ns,a\n5,0\n{each(4, 5)},0\n") fails :at_line(3, :time_not_later)
}

test "a damaged row is refused" {
  expect load("{two_rows}120,1") fails :at_line(4, :wrong_width(3, 2))
  expect load("{two_rows}120,1,2,") fails :at_line(4, :wrong_width(3, 4))
  expect load("{two_rows}1.2e2,1,2") fails :at_line(4, :bad_time)
  count = each("", "-1", "1.5", "1 2", "4294967296")
  expect load("{two_rows}120,1,{count}") fails :at_line(4, :bad_count("b"))
}

test "numbers too large to add up are refused" {
  expect load("time_ns,a\n0,0\n{1 << 62},0\n") fails :at_line(3, :time_too_late)
  expect load("time_ns,a\n9223372036854775808,0\n") fails :at_line(2, :bad_time)

  var loader = Loader { total_bytes: Int.max_value() - 10 }
  loader.add_lines(two_rows)
  expect loader.add_lines("120,0,1\n") fails :at_line(4, :too_many_bytes)
}

type Outcome = loaded(List<Input>, start_ns: Int, slot_ns: Int) | refused(Error)

// Loads `two_rows`, then the middle by either parser, and then a row that has to follow on from it.
fn outcome(middle: [u8], last_time: Int, is_fast: Bool) -> Outcome {
  var loader = Loader()
  capture = {
    loader.add_lines(two_rows)
    if is_fast { loader.add_piece(Piece(middle)) } else { loader.add_lines(middle) }
    loader.add_lines("{last_time},5,6\n")
    loader.finish()
  } catch e {
    return :refused(e)
  }

  :loaded(capture.traffic.inputs, capture.start_ns, capture.slot_ns)
}

fn expect_parsers_agree(middle: [u8], last_time: Int) {
  expect outcome(middle, last_time, true) == outcome(middle, last_time, false)
}

test "regular rows are added by the fast parser" {
  var loader = Loader()
  loader.add_lines(two_rows)
  expect loader.add_rows(fast_rows.parse("120,1,2\n130,3,4\n") else panic("they're regular"))
}

test "the parsers agree on rows that are regular but don't follow on" {
  expect_parsers_agree(
    each(
      "120,1,2\n130,3,4\n",
      "130,1,2\n140,3,4\n",
      "120,1,2\n125,3,4\n",
      "120,1,2\n120,3,4\n",
      "120,1\n130,3\n",
      "120,1,2,3\n130,3,4,5\n",
      "120,1,2\n130,3,4294967296\n",
      "120,1,2\n9223372036854775807,3,4\n",
    ),
    each(130, 140, 150),
  )
}

test "the fast parser's total is checked too" {
  var loader = Loader { total_bytes: Int.max_value() - 15 }
  loader.add_lines(two_rows)
  loader.add_piece(Piece("120,1,1\n130,1,1\n"))
  expect loader.add_piece(Piece("140,1,0\n150,0,1\n")) fails :at_line(7, :too_many_bytes)
}

test "the parsers agree when any byte is changed, added or lost" {
  ending = each("\n", "\r\n")
  rows = ["120,0,12345678", "130,123456789,4294967295", "140,77,1", "150,1234,999999", "160,3,45"]
  regular = copy "{rows.join(ending)}{ending}".bytes
  for at in 0..regular.size {
    expect_parsers_agree(concat([regular[..at], regular[at + 1..]]), 170)
    for byte in "09,\n\r /:+-".bytes + [0, 0xb0] {
      expect_parsers_agree(concat([regular[..at], [byte], regular[at + 1..]]), 170)
      expect_parsers_agree(concat([regular[..at], [byte], regular[at..]]), 170)
    }
  }
}

test "the parsers agree on generated rows with generated damage" (
  rows: List<(u32, u16)>,
  is_crlf: Bool,
  damage: List<(u16, u8)>,
  damaged_bytes: u8,
) {
  var text = List<u8>()
  for t, (a, b) in rows {
    text.extend("{120 + 10 * t},{a},{b}{if is_crlf { "\r" } else { "" }}\n")
  }

  for (at, byte) in damage.first_items(min(damaged_bytes % 4, text.size)) {
    text[Int(at) % text.size] = byte
  }

  expect_parsers_agree(text, 120 + 10 * rows.size)
}
