import sim

data Loaded { layout: Layout, columns: List<List<u32>> }

fn load(text: [u8]) -> Loaded {
  var loader = Loader()
  loader.add_lines(text)
  Loaded { layout: loader.layout(), columns: loader.inputs.map(input => input.counts) }
}

const two_rows = "time_ns,a,b\n100,1,2\n110,3,4\n"

test "the header names the inputs, and the times give the slot" {
  capture = load(two_rows)
  expect capture.layout.names == ["a", "b"] and capture.columns == [[1, 3], [2, 4]]
  expect capture.layout.slot_ns == 10 and capture.layout.time_ns(2) == 120
}

test "what a spreadsheet or an editor adds is accepted" {
  capture = load("\u{feff}time_ns, Köln ,\"b, Inc\"\r\n\r\n100, 1,002\r\n110,3,4294967295\r\n")
  expect capture.layout.names == ["Köln", "b, Inc"]
  expect capture.columns == [[1, 3], [2, 4294967295]]
}

test "a bad header is refused" {
  expect load(each("a,b", "time_ns", "100,1,2", "time_ns,\"a")) fails :at_line(1, :bad_header)
  expect load(each("time_ns,a,", "time_ns,a\u{1b}b")) fails :at_line(1, :bad_name)
  expect load("time_ns,a, a") fails :at_line(1, :repeated_name("a"))
}

test "a capture needs two rows" {
  expect load(each("", "time_ns,a\n", "time_ns,a\n0,1\n")) fails :too_short
}

test "a missing, repeated or misplaced slot is refused" {
  time = each(130, 110, 0, 121)
  expect load("{two_rows}\n{time},0,0\n") fails Error.at_line(5, :wrong_time(120, time))
  expect load("time_ns,a\n5,0\n{each(4, 5)},0\n") fails :at_line(3, :time_not_later)
}

test "a damaged row is refused" {
  expect load("{two_rows}120,1\n") fails :at_line(4, :wrong_width(3, 2))
  expect load("{two_rows}120,1,2,\n") fails :at_line(4, :wrong_width(3, 4))
  expect load("{two_rows}1.2e2,1,2\n") fails :at_line(4, :bad_time)
  count = each("", "-1", "1.5", "1 2", "4294967296")
  expect load("{two_rows}120,1,{count}\n") fails :at_line(4, :bad_count("b"))
}

test "a last row with no line ending is refused, whatever else is wrong with it" {
  row = each("120,1,2", "120,1,2\r", "120,1,2 ", "120,1", "120,1,2,", "1.2e2,1,2", "120,1,")
  expect load("{two_rows}{row}") fails :at_line(4, :no_line_ending)
}

test "numbers too large to add up are refused" {
  expect load("time_ns,a\n0,0\n{1 << 62},0\n") fails :at_line(3, :time_too_late)
  expect load("time_ns,a\n9223372036854775808,0\n") fails :at_line(2, :bad_time)

  var loader = Loader { total_bytes: Int.max_value() - 10 }
  loader.add_lines(two_rows)
  expect loader.add_lines("120,0,1\n") fails :at_line(4, :too_many_bytes)
}

test "a quoted name can have spaces around it" {
  expect load("time_ns, \"b, Inc\" , \"c\"\n100,1,2\n110,3,4\n").layout.names == ["b, Inc", "c"]
}

test "a byte-order mark can come before a blank line" {
  expect load("\u{feff}\r\n{two_rows}") == load(two_rows)
}

fn any_padding() -> Text { sim.one_of(["", "", " ", "  ", "\t"]) }

// The cells as a line, with any spaces around them and any blank lines before it.
fn any_line(cells: [Text], ending: Str) -> Text {
  blank_lines = List.filled_by(Sim.below(3), _ => "{any_padding()}{ending}").join("")
  blank_lines + cells.map(cell => "{any_padding()}{cell}{any_padding()}").join(",")
}

fn any_spelling(name: Str) -> Text {
  is_quoted = name.has(',') or name.has('"') or Sim.below(2) == 0
  if is_quoted { "\"{name.replace("\"", "\"\"")}\"" } else { name }
}

test "a capture reads the same with any mix of what a spreadsheet or an editor adds" (
  counts: [u32; 4],
) {
  names: List<Text> = [sim.one_of(["a", "Köln", "a b"]), sim.one_of(["b", "b, Inc", "\"b\" , c"])]
  ending = sim.one_of(["\n", "\r\n"])
  lines = [
    any_line([any_spelling("time_ns"), any_spelling(names[0]), any_spelling(names[1])], ending),
    any_line(["100", "{counts[0]}", "{counts[1]}"], ending),
    any_line(["110", "{counts[2]}", "{counts[3]}"], ending),
  ]

  text = "{sim.one_of(["", "\u{feff}"])}{lines.join(ending)}{ending}{any_padding()}"
  expect load(text) == Loaded {
    layout: Layout { names, start_ns: 100, slot_ns: 10 },
    columns: [[counts[0], counts[2]], [counts[1], counts[3]]],
  }
}
