import ./findings { Breakdown }
import ./traffic { Span }

// Makes a text for each cell, and leaves the rounding and the layout to the libraries.
fn plain_table(names: [Text], found: Episode, top: Size) -> Text {
  var rows: List<List<Text>> = [["  Input", "Bytes", "Share", "In worst window", "Share"]]
  var bytes_left = found.overall.bytes, worst_bytes_left = found.worst.bytes
  for i in largest_first(found.overall.shares).first_items(top) {
    rows.push(plain_row(names[i], found.overall.shares[i], found.worst.shares[i], found))
    bytes_left -= found.overall.shares[i]
    worst_bytes_left -= found.worst.shares[i]
  }

  if bytes_left > 0 {
    rows.push(plain_row("(others)", bytes_left, worst_bytes_left, found))
  }

  rows.push(plain_row("(total)", found.overall.bytes, found.worst.bytes, found))
  unicode.format_table(rows, [:left, :right, :right, :right, :right])
}

fn plain_row(name: Str, bytes: Int, worst_bytes: Int, found: Episode) -> List<Text> {
  [
    "  {name}",
    bytes.with_commas(),
    "{(100.0 * (F64(bytes) / F64(found.overall.bytes))).to_fixed(1)}%",
    worst_bytes.with_commas(),
    "{(100.0 * (F64(worst_bytes) / F64(found.worst.bytes))).to_fixed(1)}%",
  ]
}

fn breakdown_of(shares: List<Int>) -> Breakdown {
  Breakdown { span: Span { start: 0, end: 1 }, bytes: shares.sum(), shares }
}

// Tries each length of the list, and no limit.
fn expect_plain_table(names: [Text], overall: List<Int>, worst: List<Int>) {
  found = Episode {
    overall: breakdown_of(overall),
    worst: breakdown_of(worst),
    cause: :coincidence,
  }

  labels = names.map(name => Label(name))
  limits = List.filled_by(names.size, k => (Limit.at_most(k + 1), k + 1))
  for (top, listed) in limits
      + [(Limit.at_most(Int.max_value()), names.size), (Limit.all, names.size)] {
    var text = List<u8>()
    write(edit text, labels, found, top)
    expect text.utf8_lossy() == plain_table(names, found, listed)
  }
}

test "names that are wide, invisible, long or silent" {
  name = each("Köln", "東京インターネット", "a \u{200e}", "\u{200f}", "e\u{301}", "🇩🇪 👩‍🚀", "b  .")
  expect_plain_table([name, "a name that's longer", "c"], [5, each(0, 7), 1], [5, 0, 0])
}

test "numbers of every length" {
  bytes = each(10.pow(each(0..19)) + each(-1, 0), Int.max_value() - 1)
  expect_plain_table(["a", "b"], [bytes, 1], [bytes, 1])
}

test "every percentage that's near a tie" {
  for bytes in 0..=2000 {
    expect_plain_table(["a", "b"], [bytes, 2000 - bytes], [bytes, 2000 - bytes])
  }
}

test "generated names and shares" (rows: List<(Text, u32, u32)>, shift: u8) {
  worst = [1] + rows.map(row => Int(row.1) << (shift % 16))
  overall = [1] + rows.map(row => (Int(row.1) + row.2) << (shift % 16))
  expect_plain_table(["first"] + rows.map(row => row.0), overall, worst)
}
