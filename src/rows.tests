import sim
import ./capture { Loader }

// The counts of each input and the number of lines, or none if the rows are refused.
type Outcome = (List<List<u32>>, Int)?

// Rows are given to both parsers as the ones that follow a header and this many rows of zeros.
data Setting { inputs: Size, start_ns: Int, slot_ns: Int, slots: Size = 2 }

fn Setting.layout(self) -> Layout {
  Layout { names: List.filled_by(@inputs, i => "in{i}"), start_ns: @start_ns, slot_ns: @slot_ns }
}

fn Setting.time(self, row: Int) -> i128 { @layout().exact_time_ns(@slots + row) }

fn plain_outcome(setting: Setting, text: [u8]) -> Outcome {
  var loader = Loader()
  loader.add_lines("time_ns,{setting.layout().names.join(",")}\n")
  for row in -setting.slots..0 {
    loader.add_lines("{setting.time(row)}{",0".repeat(setting.inputs)}\n")
  }

  loader.add_lines(text) catch _ { return none }
  (loader.inputs.map(input => copy input.counts[setting.slots..]), text.lines().size)
}

fn fast_outcome(setting: Setting, lines: Lines) -> Outcome {
  layout = setting.layout()
  var rows = Rows(lines, layout) catch _ { return none }
  var found = List.filled(setting.inputs, List<u32>())
  if not rows.is_done() and rows.slot != setting.slots { return none }
  while not rows.is_done() {
    var run = rows.read_columns() catch _ { return none }
    for edit counts in found {
      run.read_next() catch _ { return none }
      counts.extend(run.counts())
    }

    expect rows.is_done() or rows.slot % block_slots == 0
  }

  (found, rows.lines)
}

fn fast_totals(setting: Setting, lines: Lines) -> (List<Int>, Int)? {
  layout = setting.layout()
  var rows = Rows(lines, layout) catch _ { return none }
  var totals = List<Int>(), run = [0; block_slots]
  if not rows.is_done() and rows.slot != setting.slots { return none }
  while not rows.is_done() {
    slots = rows.read_totals(edit run) catch _ { return none }
    totals.extend(run[..slots])
    expect rows.is_done() or rows.slot % block_slots == 0
  }

  (totals, rows.lines)
}

fn expect_outcome(setting: Setting, lines: Lines, expected: Outcome) {
  expect fast_outcome(setting, lines) == expected
  expect fast_totals(setting, lines) == expected.map(((found, line_count)) => {
    (List.filled_by(found[0].size, t => found.sum(counts => Int(counts[t]))), line_count)
  })
}

// What's around the lines looks like more of them, and mustn't be read.
fn expect_parsers_agree(setting: Setting, text: [u8]) {
  expected = plain_outcome(setting, text)
  expect_outcome(setting, Lines { bytes: text, start: 0, end: text.size }, expected)
  bytes = concat(["1,2\n", text, "1\n12,3\n".repeat(line_slack_bytes)])
  expect_outcome(setting, Lines { bytes, start: 4, end: 4 + text.size }, expected)
}

const two_inputs = Setting { inputs: 2, start_ns: 100, slot_ns: 10 }

test "it takes rows with either line ending" {
  ending = each("\n", "\r\n")
  text = "120,1,20{ending}130,4294967295,0{ending}140,12345678,007{ending}"
  expect fast_outcome(two_inputs, Lines { bytes: text.bytes, start: 0, end: text.size })
    == ([[1, 4294967295, 12345678], [20, 0, 7]], 3)
}

test "the parsers agree on rows that are regular but don't follow on" {
  expect_parsers_agree(
    two_inputs,
    each(
      "120,1,2\n130,3,4\n",
      "130,1,2\n140,3,4\n",
      "125,1,2\n135,3,4\n",
      "95,1,2\n",
      "0,1,2\n",
      "120,1,2\n125,3,4\n",
      "120,1,2\n120,3,4\n",
      "120,1\n130,3\n",
      "120,1,2,3\n130,3,4,5\n",
      "120,1\n130,3,4,5\n",
      "120,1,2\n130,3,4294967296\n",
      "120,1,2\n9223372036854775807,3,4\n",
      "",
      "\n \r\n\t",
    ),
  )
}

test "the parsers agree on a time that's further on than any capture could reach" {
  time = each(Size.largest() + each(-1, 0, 1), Int.max_value() - 1)
  expect_parsers_agree(Setting { inputs: 1, start_ns: 0, slot_ns: 1 }, "{time},1\n{time + 1},1\n")
  layout = Layout { names: ["a"], start_ns: 0, slot_ns: 1 }
  text = "{time},1\n"
  expect Rows(Lines { bytes: text.bytes, start: 0, end: text.size }, layout) fails Refused {}
}

test "the parsers agree on the last slot that ends in time" {
  setting = Setting { inputs: 1, start_ns: Int.max_value() - 50 + each(0, 1), slot_ns: 10 }
  expect_parsers_agree(
    setting,
    List.filled_by(each(2..6), row => "{setting.time(row)},1\n").join(""),
  )
}

test "the parsers agree when any byte is changed, added or lost" {
  set_time_limit(120s)
  ending = each("\n", "\r\n")
  (inputs, cells) = each(
    (2, List<Text>() + ["0,12345678", "123456789,4294967295", "77,1", "1234,999999", "3,45"]),
    (3, List<Text>() + ["0,123456,7", "999999,12345,0", "1234567,1234567,1"]),
  )
  setting = Setting { inputs, start_ns: each(100, 1_799_312_400_000_000_000), slot_ns: 10 }
  rows = List.filled_by(cells.size, row => "{setting.time(row)},{cells[row]}{ending}")
  regular = copy rows.join("").bytes
  for at in 0..regular.size {
    expect_parsers_agree(setting, concat([regular[..at], regular[at + 1..]]))
    for byte in "09,\n\r /:+-".bytes + [0, 0xb0] {
      expect_parsers_agree(setting, concat([regular[..at], [byte], regular[at + 1..]]))
      expect_parsers_agree(setting, concat([regular[..at], [byte], regular[at..]]))
    }
  }
}

test "the parsers agree on whatever falls across the edge of a vector" {
  setting = Setting { ..two_inputs, start_ns: 1_799_312_400_000_000_000 }
  ending = each("\n", "\r\n", "\r\r\n", "\r")
  for zeros in 50..=66 {
    for rest in [",", ",,1", ",123456", ",1234567", "1234567,1", "1,0000001", ",1 ", ",1:", ",1,"] {
      row = "{setting.time(0)},{"0".repeat(zeros)}{rest}{ending}"
      expect_parsers_agree(setting, "{row}{setting.time(1)},1,2\n")
    }
  }
}

test "the parsers agree on the widest rows that vectors add up" {
  inputs = row_totals.most_regular_inputs + each(0, 1, 200)
  setting = Setting { inputs, start_ns: 10_000_000, slot_ns: 1 }
  expect_parsers_agree(setting, "{setting.time(0)}{",999999".repeat(inputs)}\n")
}

fn any_cell(number: Text, is_tidy: Bool) -> Text {
  if is_tidy or Sim.below(40) > 0 { return number }
  sim.one_of([" {number}", "{number}\t", "{"0".repeat(Sim.below(80))}{number}"])
}

fn any_rows(setting: Setting, count: Size) -> List<u8> {
  ending = sim.one_of(["\n", "\r\n"])
  is_tidy = Sim.below(3) > 0
  most_digits = sim.one_of([1, 6, 6, 7, 10])
  var text = ""
  for row in 0..count {
    text.add(any_cell("{setting.time(row)}", is_tidy))
    for _ in 0..setting.inputs {
      limit = min(10.pow(1 + Sim.below(most_digits)), 1 << 32)
      text.add(",{any_cell("{Sim.below(limit)}", is_tidy)}")
    }

    text.add(if is_tidy { ending } else { sim.one_of([ending, ending, "\n", "\n \n"]) })
  }

  text.into_bytes()
}

test "the parsers agree on generated rows with generated damage" (
  rows: u8,
  damage: List<(u16, u8)>,
  damaged_bytes: u8,
) {
  setting = Setting {
    inputs: sim.one_of([1, 2, 3, 17, 48]),
    start_ns: sim.one_of([0, 9_999_000, 99_999_000, 1_799_312_400_099_000_000]),
    slot_ns: sim.one_of([1, 7, 10_000, 99_999_999, 1_000_000_000]),
    slots: sim.one_of([2, block_slots - 1, block_slots]),
  }

  var text = any_rows(setting, rows % 150)
  expect plain_outcome(setting, text) is not none
  expect_parsers_agree(setting, text)

  for (at, byte) in damage.first_items(min(damaged_bytes % 4, text.size)) {
    text[Int(at) % text.size] = sim.one_of([byte, ',', '\n', '1'])
  }

  expect_parsers_agree(setting, text)
}
