// Rule 11 in NOTES.md, on files that are written during a run.
import sim
import tasks
import server/scenarios { CommandResult, run_command, write_file }
import ../captures { capture_of, header_of, rows_of }
import ../helpers { any_counts }
import ../main { example, refusal, with_tool }

const has_changed = "\"in\": it has changed since it was read"

// Runs the tool on a file once for each of its file operations, and writes the new text just before
// that one. Returns those results, and last that of a run that ended before any write.
fn rewrite_at_each_operation(
  options: Str,
  old_text: Str,
  new_text: Str,
) -> (List<CommandResult>, CommandResult) {
  var results = List<CommandResult>()
  loop {
    write_file("in", old_text)
    _ = tasks.sleep(10ms)
    (result, write) = sim.pause_at_file_operation(
      results.size + 1,
      1m,
      () => run_command("{options} in"),
      _ => write_file("in", new_text),
    )

    if write is none {
      expect not results.is_empty()
      return (results, result)
    }

    results.push(result)
  }
}

type Edit = swap_columns | reverse_rows | new_counts | blank_out | replace_a_row | leave_rows

// Two versions of a file. After the edit, the second is usually added to or cut short.
fn any_versions(slots: Size, change: Edit) -> (Text, Text) {
  var columns = List.filled_by(3, _ => any_counts(slots))
  columns[0][Sim.below(slots)] += 100
  var header = header_of(["a", "b", "c"]), rows = rows_of(columns, 1)
  if Sim.below(8) == 0 { rows[Sim.below(slots)] = "x\n" }

  // A long blank line can put the end of the first piece among the rows.
  (blank_at, blank) = (Sim.below(slots), " ".repeat(sim.one_of([0, 128 * 1024 - 40])))
  old_text = header + rows[..blank_at].join("") + "{blank}\n" + rows[blank_at..].join("")

  match change {
    :swap_columns => (header, rows) = (header_of(["c", "b", "a"]), rows_of(columns.reversed(), 1))
    :reverse_rows => rows = rows_of(columns.map(counts => counts.reversed()), 1)
    :new_counts => rows = rows_of(List.filled_by(3, _ => any_counts(slots)), 1)
    :blank_out => rows = rows.map(row => " ".repeat(row.size - 1) + "\n")
    :replace_a_row => rows[Sim.below(slots)] = sim.one_of(["x\n", "", "\n"])
    :leave_rows => {}
  }

  rows.insert(blank_at, "{blank}\n")
  new_text = header + rows.join("") + sim.one_of(["", "\n", "{slots},1,2,3\n", "{slots},1"])
  if Sim.below(5) == 0 { return (old_text, "{new_text[..Sim.below(new_text.size)]}") }
  (if Sim.below(20) == 0 { "" } else { old_text }, new_text)
}

// The text as far as the end of the line that a file of this size would have reached.
fn to_line_end(text: Str, size: Size) -> Text {
  last = (size - 1).clamp(0, text.size)
  text.first_bytes(last + text.bytes[last..].find_or_end('\n') + 1)
}

test "a file that shrinks while it's first read is said to have changed" with scenarios {
  with_tool(() => {
    _ = tasks.sleep(10ms)
    (result, _) = sim.pause_at_file_operation(
      each(3..=7),
      1m,
      () => run_command("-r 10G -b 1000 in"),
      _ => write_file("in", example[..100]),
    )

    expect result == refusal(has_changed)
  })
}

// The two versions have the same size, times and total bytes, so no check of those can tell them
// apart. The second has the inputs and the rows' counts in another order.
test "a file that's rewritten at any point in a run gets one version's report, or none" (
  rows: [(u8, u8); 3],
  buffer: u8,
) with scenarios {
  (a, b) = (rows.map(row => u32(row.0)), rows.map(row => u32(row.1)))
  old_text = capture_of([a, b], 1)
  new_text = header_of(["b", "a"]) + rows_of([b.reversed(), a.reversed()], 1).join("")
  options = "-r 400G -b {buffer}"
  with_tool(() => {
    reports = [old_text, new_text].map(text => run_command(options, input: text))
    (rewritten, undisturbed) = rewrite_at_each_operation(options, old_text, new_text)
    expect undisturbed == reports[0]
    for result in rewritten { expect reports.has(result) or result == refusal(has_changed) }
  })
}

// A pipe can't change, so it says what each version should get, even if that's a refusal.
test "whatever is written during a run, it goes by one version or says that the file has changed" (
  size: u8,
) with scenarios {
  slots = 2 + size % 150
  (old_text, new_text) = any_versions(slots, each(Edit.all))
  options = "-r 240G -b {sim.one_of([15, 100_000])}{sim.one_of(["", " -s", " -w {slots}ns"])}"
  with_tool(() => {
    var allowed = [old_text, new_text, to_line_end(new_text, old_text.size)].map(
      text => run_command(options, input: text)
    )
    is_appended_to = new_text.size > old_text.size and new_text.starts_with(old_text)
    if not is_appended_to { allowed.push(refusal(has_changed)) }

    (rewritten, undisturbed) = rewrite_at_each_operation(options, old_text, new_text)
    expect undisturbed == allowed[0]
    for result in rewritten { expect allowed.has(result) }
  })
}
