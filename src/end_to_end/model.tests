// What a report or a summary should say, worked out slowly by trying every window and running a
// plain queue. A capture's slots have to be a second long.
import ../captures { columns_of, totals_of }
import ../helpers { SmallCount, silenced, slow_depth, slow_drops, slow_merge, slow_violations }
import ../windows
import ./printed { Printed, Worst, names, warning_line }

fn bytes_of(counts: [u32]) -> Int { counts.sum(count => Int(count)) }

pub fn slow_peaks(totals: [u32], rate: Int, buffer: Int) -> List<List<Int>> {
  violations = slow_violations(totals, rate, buffer)
  windows.default_lengths(totals.size).map(
    length => List<Int>() + [
      length,
      List.filled_by(totals.size - length + 1, t => bytes_of(totals[t..t + length])).max() else 0,
      buffer + rate * length / 8,
      violations.count(((start, end)) => end - start == length),
    ]
  )
}

// Of the windows that are furthest over, it's the first to end, and then the shortest.
fn slow_worst(totals: [u32], rate: Int, buffer: Int) -> (Int, Int) {
  slow_violations(totals, rate, buffer).min_by(((start, end)) => {
    (rate * (end - start) - 8 * bytes_of(totals[start..end]), end, -start)
  }) else panic("an episode has a window that's over")
}

// The episode that's made of these rows, the first of which is that of the slot `start`.
pub fn slow_episode(rows: [[SmallCount; 3]], start: Int, rate: Int, buffer: Int) -> Printed {
  totals = totals_of(columns_of(rows))
  (first, end) = slow_worst(totals, rate, buffer)
  allowance = buffer + rate * (end - first) / 8
  var printed = Printed {
    start,
    end: start + rows.size,
    bytes: Map.of_pairs([("(total)", bytes_of(totals))]),
    is_sole: [],
    several: [],
    worst: Worst {
      start: start + first,
      end: start + end,
      bytes_over: bytes_of(totals[first..end]) - allowance,
      bytes: Map.of_pairs([("(total)", bytes_of(totals[first..end]))]),
    },
    together: [],
  }

  var is_coincidence = true
  for i, name in names {
    own = rows.map(row => u32(row[i]))
    others = List.filled_by(own.size, k => totals[k] - own[k])
    if own.sum() > 0 {
      printed.bytes[name] = bytes_of(own)
      printed.worst.bytes[name] = bytes_of(own[first..end])
    }

    is_too_much = slow_violations(own, rate, buffer).size > 0
    printed.is_sole.push(is_too_much and slow_violations(others, rate, buffer).is_empty())
    if is_too_much { is_coincidence = false }
    if is_too_much and not printed.is_sole[i] { printed.several.push(name) }
  }

  var named_bytes = 0
  for name in names.sorted_by(name => -(printed.worst.bytes.get(name) else 0)) {
    if not is_coincidence or named_bytes > allowance { break }
    printed.together.push(name)
    named_bytes += printed.worst.bytes[name]
  }

  printed
}

fn slow_bytes(bytes: Int) -> Text { bytes.with_noun("byte", "bytes") }

// The line of the episode at position k, given what's dropped in each slot with and without each
// input.
fn slow_episode_line(
  k: Size,
  span: (Int, Int),
  columns: [List<u32>],
  all: [Int],
  without: [List<Int>],
) -> Text {
  (start, end) = span
  left = without.map(drops => drops[start..end].sum())
  shares = columns.map(counts => bytes_of(counts[start..end]))
  senders = [0, 1, 2].filter(i => shares[i] > 0).sorted_by(i => (left[i], -shares[i], i))
  ties = senders[1..].count(i => left[i] == left[senders[0]])
  tie = ["", " (tied with 1 other)", " (tied with 2 others)"][ties]
  "Episode {k + 1}: {end - start}s from time_ns {start * 1_000_000_000}, drops "
    + "{slow_bytes(all[start..end].sum())}, or {left[senders[0]].with_commas()} "
    + "without {names[senders[0]]}{tie}"
}

// The lines that follow the number of episodes, with one space between the table's cells.
pub fn slow_summary(
  rows: [[SmallCount; 3]],
  rate: Int,
  buffer: Int,
  worst: Size,
  top: Size,
) -> List<Text> {
  columns = columns_of(rows)
  totals = totals_of(columns)
  spans = slow_merge(slow_violations(totals, rate, buffer))
  all = slow_drops(columns, rate, buffer)
  without = List.filled_by(3, i => slow_drops(silenced(columns, i), rate, buffer))
  var lines: List<Text> = [
    "Dropped: {slow_bytes(all.sum())} of {bytes_of(totals).with_commas()}",
    "Buffer for no drops: {slow_bytes(slow_depth(totals, rate))}",
  ]
  if spans.is_empty() { return lines }

  lines += ["", "Input Saved without it Share Episodes ended Sole cause"]
  for i in [0, 1, 2].sorted_by(i => (without[i].sum(), i)).first_items(top) {
    saved = all.sum() - without[i].sum()
    if saved == 0 { continue }
    share = (100.0 * (F64(saved) / F64(all.sum()))).to_fixed(1)
    ended = spans.count(((start, end)) => without[i][start..end].sum() == 0)
    sole =
      spans.count(((start, end)) => slow_episode(rows[start..end], start, rate, buffer).is_sole[i])
    lines.push("{names[i]} {saved.with_commas()} {share}% {ended} {sole}")
  }

  lines += ["", "Worst episodes:"]
  ranked =
    List.filled_by(spans.size, k => k).sorted_by(k => (-all[spans[k].0..spans[k].1].sum(), k))
  lines + ranked.first_items(worst).map(k => slow_episode_line(k, spans[k], columns, all, without))
}

// The output without its warning, which it has to end with just when there's no episode and the
// port can send more in a slot than it can buffer.
pub fn without_warning(output: Str, totals: [u32], rate: Int, buffer: Int) -> Text {
  is_due = slow_violations(totals, rate, buffer).is_empty() and rate > 8 * buffer
  expect output.ends_with("\n{warning_line}") == is_due
  rest = output.trim_suffix(warning_line)
  expect not rest.contains("Warning")
  rest
}
