// The report's text.
import unicode
import ./analysis { Analysis }
import ./capture { Layout }
import ./causes
import ./drops { Drops }
import ./egress { Egress }
import ./findings { Episode }
import ./share_table { Label }
import ./summary { Blame, Summary }
import ./traffic { Span }
import ./units { Limit, Rate, TimeSpan }
import ./windows { Length }

// The port, the peak at each window length, and the number of episodes.
pub fn overview(layout: Layout, egress: Egress, lengths: [Length], found: Analysis) -> Text {
  var rows: List<List<Text>> = [["Window", "Peak load", "Peak bytes", "Allowance", "Windows over"]]
  for i, tally in found.tallies {
    rows.push([
      duration(egress, lengths[i]),
      percent(egress.load(tally.peak_bytes, lengths[i])),
      tally.peak_bytes.with_commas(),
      "{egress.allowance(lengths[i])}".with_commas(),
      tally.violations.with_commas(),
    ])
  }

  rate = Rate { bits_per_second: egress.bits_per_second }
  """
    Port: {rate} bits a second, with a buffer of {counted(egress.buffer_bytes, "byte")}
    Capture: {counted(found.slots, "slot")} of {duration(egress, 1)} from {counted(layout.names.size, "input")}
    Average load: {percent(egress.load(found.bytes, found.slots))}

    {unicode.format_table(rows, [unicode.Align.right; 5])}
    Episodes: {found.episodes.size.with_commas()}

    """
}

// What follows the overview in a summary, which lists up to `top` inputs and `worst` episodes.
pub fn summary_text(
  layout: Layout,
  egress: Egress,
  found: Analysis,
  summed: Summary,
  worst: Limit,
  top: Limit,
) -> Text {
  totals = """
    Dropped: {counted(summed.dropped, "byte")} of {found.bytes.with_commas()}
    Buffer for no drops: {counted(summed.needed_buffer, "byte")}

    """
  if found.episodes.is_empty() { return totals }

  var text = "{totals}\n{savings_table(layout, summed, top)}\nWorst episodes:\n"
  for k in summed.most_dropping(worst) {
    text.add(episode_line(layout, egress, k + 1, found.episodes[k], summed.drops[k]))
  }

  text
}

// The last line of a report or a summary, if its all-clear could be due to the slot's length.
pub fn warning(egress: Egress, found: Analysis) -> Text? {
  // Rule 12 in NOTES.md.
  claim (result is not none)
    == (found.episodes.size == 0
      and egress.bits_per_second * egress.slot_ns > egress.buffer_bytes * 8 * 1_000_000_000)

  if not found.episodes.is_empty() or not egress.has_long_slots() { return none }
  "Warning: a slot is longer than the buffer takes to drain, so a burst inside one could go unseen\n"
}

fn savings_table(layout: Layout, summed: Summary, top: Limit) -> Text {
  var rows: List<List<Text>> = [
    ["Input", "Saved without it", "Share", "Episodes ended", "Sole cause"],
  ]
  savers = summed.savers()
  for i in savers[..top.out_of(savers.size)] {
    effect = summed.effects[i]
    rows.push([
      layout.names[i],
      effect.saved.with_commas(),
      percent(F64(effect.saved) / F64(summed.dropped)),
      effect.ended.with_commas(),
      effect.sole.with_commas(),
    ])
  }

  unicode.format_table(rows, [:left, :right, :right, :right, :right])
}

fn episode_line(layout: Layout, egress: Egress, number: Size, found: Episode, lost: Drops) -> Text {
  blame = Blame.of(found.whole.shares, lost.without)
  span = when(layout, egress, found.whole.span)
  without = "{lost.without[blame.input].with_commas()} without {layout.names[blame.input]}"
  tie = if blame.ties == 0 { "" } else { " (tied with {counted(blame.ties, "other")})" }
  "Episode {number}: {span}, drops {counted(lost.bytes, "byte")}, or {without}{tie}\n"
}

// Episodes are numbered from 1. There's a label for each input, and up to `top` are listed.
pub fn write_episode(
  edit out: List<u8>,
  layout: Layout,
  labels: [Label],
  egress: Egress,
  number: Size,
  found: Episode,
  top: Limit,
) {
  worst = found.worst
  excess = found.bytes_over(egress)
  load = percent(egress.load(worst.bytes, worst.span.slots()))
  heading = """

    Episode {number}: {when(layout, egress, found.whole.span)}
    Worst window: {when(layout, egress, worst.span)}, at {load} load and {counted(excess, "byte")} over
    {verdict(layout, egress, found)}

    """
  out.extend(heading)
  share_table.write(edit out, labels, found, top)
}

fn verdict(layout: Layout, egress: Egress, found: Episode) -> Text {
  match found.cause {
    :sole(input) => "Sole cause: {names(layout, [input])}"
    :several(heavy, others_too) => {
      each_of = if heavy.size > 1 { "each of " } else { "" }
      others = if others_too { ", and so are the others together" } else { "" }
      "Several causes: {each_of}{names(layout, heavy)} is too much alone{others}"
    }
    :coincidence => {
      fewest = causes.fewest_over(found.worst.shares, egress.allowance(found.worst.span.slots()))
      "Coincidence: no input is too much alone, but {names(layout, fewest)} are together"
    }
  }
}

// As in "a, b and c".
fn names(layout: Layout, inputs: [Size]) -> Text {
  var text = ""
  for k, i in inputs {
    if k > 0 {
      text.add(if k == inputs.size - 1 { " and " } else { ", " })
    }

    text.add(layout.names[i])
  }

  text
}

fn when(layout: Layout, egress: Egress, span: Span) -> Text {
  "{duration(egress, span.slots())} from time_ns {layout.time_ns(span.start)}"
}

fn duration(egress: Egress, slots: Size) -> Text { "{TimeSpan { ns: egress.slot_ns * slots }}" }

fn counted(n: Int, noun: Str) -> Text { "{n.with_commas()} {noun}{if n == 1 { "" } else { "s" }}" }

fn percent(fraction: F64) -> Text { "{(100.0 * fraction).to_fixed(1)}%" }
