// The report's text.
import unicode
import ./analysis { Analysis }
import ./capture { Layout }
import ./causes
import ./drops { Drops }
import ./egress { Egress }
import ./findings { Episode }
import ./share_table { Label }
import ./summary { Blame, Summary }
import ./traffic { Span }
import ./units { Limit, Rate, TimeSpan }
import ./windows { Length }

// All that goes into a report or a summary. `found` has a tally for each of the `lengths`.
pub data Report {
  layout: read Layout,
  egress: Egress,
  lengths: [Length],
  found: read Analysis,
  top: Limit,            // of the inputs in each table
  most_episodes: Limit,  // of the worst episodes in a summary
}

// The port, the peak at each window length, and the number of episodes.
pub fn Report.overview(self) -> Text {
  var rows: List<List<Text>> = [["Window", "Peak load", "Peak bytes", "Allowance", "Windows over"]]
  for i, tally in @found.tallies {
    rows.push([
      @duration(@lengths[i]),
      percent(@egress.load(tally.peak_bytes, @lengths[i])),
      tally.peak_bytes.with_commas(),
      "{@egress.allowance(@lengths[i])}".with_commas(),
      tally.violations.with_commas(),
    ])
  }

  rate = Rate { bits_per_second: @egress.bits_per_second }
  """
    Port: {rate} bits a second, with a buffer of {counted(@egress.buffer_bytes, "byte")}
    Capture: {counted(@found.slots, "slot")} of {@duration(1)} from {counted(@layout.names.size, "input")}
    Average load: {percent(@egress.load(@found.bytes, @found.slots))}

    {unicode.format_table(rows, [unicode.Align.right; 5])}
    Episodes: {@found.episodes.size.with_commas()}

    """
}

// What follows the overview in a summary.
pub fn Report.summary_text(self, summed: Summary) -> Text {
  totals = """
    Dropped: {counted(summed.dropped, "byte")} of {@found.bytes.with_commas()}
    Buffer for no drops: {counted(summed.needed_buffer, "byte")}

    """
  if @found.episodes.is_empty() { return totals }

  var text = "{totals}\n{@savings_table(summed)}\nWorst episodes:\n"
  for k in summed.most_dropping(@most_episodes) { text.add(@episode_line(k, summed.drops[k])) }

  text
}

// The last line of a report or a summary, if its all-clear could be due to the slot's length.
pub fn Report.warning(self) -> Text? {
  // Rule 12 in NOTES.md.
  claim (result is not none)
    == (@found.episodes.size == 0
      and @egress.bits_per_second * @egress.slot_ns > @egress.buffer_bytes * 8 * 1_000_000_000)

  if not @found.episodes.is_empty() or not @egress.has_long_slots() { return none }
  "Warning: a slot is longer than the buffer takes to drain, so a burst inside one could go unseen\n"
}

fn Report.savings_table(self, summed: Summary) -> Text {
  var rows: List<List<Text>> = [
    ["Input", "Saved without it", "Share", "Episodes ended", "Sole cause"],
  ]
  savers = summed.savers()
  for i in savers[..@top.out_of(savers.size)] {
    effect = summed.effects[i]
    rows.push([
      @layout.names[i],
      effect.saved.with_commas(),
      percent(F64(effect.saved) / F64(summed.dropped)),
      effect.ended.with_commas(),
      effect.sole.with_commas(),
    ])
  }

  unicode.format_table(rows, [:left, :right, :right, :right, :right])
}

// Here and below, `k` is an episode's position. They're numbered from 1.
fn Report.episode_line(self, k: Size, lost: Drops) -> Text {
  episode = @found.episodes[k]
  blame = Blame.of(episode.overall.shares, lost.without)
  span = @when(episode.overall.span)
  without = "{lost.without[blame.input].with_commas()} without {@layout.names[blame.input]}"
  tie = if blame.ties == 0 { "" } else { " (tied with {counted(blame.ties, "other")})" }
  "Episode {k + 1}: {span}, drops {counted(lost.bytes, "byte")}, or {without}{tie}\n"
}

// There's a label for each input.
pub fn Report.write_episode(self, k: Size, labels: [Label], edit out: List<u8>) {
  episode = @found.episodes[k]
  worst = episode.worst
  excess = episode.bytes_over(@egress)
  load = percent(@egress.load(worst.bytes, worst.span.slots()))
  heading = """

    Episode {k + 1}: {@when(episode.overall.span)}
    Worst window: {@when(worst.span)}, at {load} load and {counted(excess, "byte")} over
    {@verdict(episode)}

    """
  out.extend(heading)
  share_table.write(edit out, labels, episode, @top)
}

fn Report.verdict(self, episode: Episode) -> Text {
  match episode.cause {
    :sole(input) => "Sole cause: {@names([input])}"
    :several(heavy, others_too) => {
      each_of = if heavy.size > 1 { "each of " } else { "" }
      others = if others_too { ", and so are the others together" } else { "" }
      "Several causes: {each_of}{@names(heavy)} is too much alone{others}"
    }
    :coincidence => {
      fewest =
        causes.fewest_over(episode.worst.shares, @egress.allowance(episode.worst.span.slots()))
      "Coincidence: no input is too much alone, but {@names(fewest)} are together"
    }
  }
}

// As in "a, b and c".
fn Report.names(self, inputs: [Size]) -> Text {
  var text = ""
  for k, i in inputs {
    if k > 0 {
      text.add(if k == inputs.size - 1 { " and " } else { ", " })
    }

    text.add(@layout.names[i])
  }

  text
}

fn Report.when(self, span: Span) -> Text {
  "{@duration(span.slots())} from time_ns {@layout.time_ns(span.start)}"
}

fn Report.duration(self, slots: Size) -> Text { "{TimeSpan { ns: @egress.slot_ns * slots }}" }

fn counted(n: Int, noun: Str) -> Text { "{n.with_commas()} {noun}{if n == 1 { "" } else { "s" }}" }

fn percent(fraction: F64) -> Text { "{(100.0 * fraction).to_fixed(1)}%" }
