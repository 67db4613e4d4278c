// Works out all that a report says, from the few parts of a capture that can matter to it.
part proofs/analysis

import cores
import parallel
import ./depth { Swing }
import ./drops { Drops }
import ./egress { Egress }
import ./fetched { Fetched }
import ./findings { Episode, are_apart, is_true_of, misses_nothing }
import ./gains
import ./outline { are_stretches }
import ./peaks { Page, Search }
import ./recording { Recording }
import ./summary { Summary }
import ./traffic { Span, Traffic, held, sent, totals_agree, window_moves }
import ./windows { Length, Tally, count_over, is_over, peak_of }

// There's a tally for each window length.
pub data Analysis {
  slots: Size,
  bytes: Int,
  tallies: List<Tally>,
  episodes: List<Episode>,
  summary: Summary? = none,
}

// Rules 1 to 5 in NOTES.md, and any summary's figures, of the whole capture.
pub spec fn Analysis.is_right(self, whole: Traffic, egress: Egress, lengths: [Length]) -> Bool {
  @slots == whole.slots()
    and @bytes == sent(whole.inputs, 0, @slots)
    and misses_nothing(@episodes, whole.inputs, egress, 0, @slots)
    and are_apart(@episodes)
    and (every episode in @episodes { is_true_of(episode, whole, egress) })
    and (if @summary is some(summed) { summed.is_right(@episodes, whole, egress) })
    and @tallies.size == lengths.size
    and every i, length in lengths { @tallies[i].is_of(whole.totals(), egress, length) }
}

// If a file changes between its two readings, there's no one capture to be right about.
pub fn analyze(
  recorded: Recording,
  lengths: [Length],
  wants_summary: Bool = false,
) -> Fetched<Analysis> {
  require lengths.is_sorted(), every length in lengths { length <= recorded.outline.slots }
  claim every whole: Traffic {
    if succeeds and result.is_unchanged and recorded.is_of(whole) {
      result.value.is_right(whole, recorded.egress, lengths)
    }
  }

  claim if succeeds and recorded.is_in_memory() { result.is_unchanged }
  claim if succeeds { (result.value.summary is not none) == wants_summary }

  // A file is checked for a rewrite, and none of it is read after that.
  claim if succeeds { Recording.check_not_rewritten returned _ }
  claim before examine_all(_, _, _) { Recording.check_not_rewritten never called }
  claim before find_quiet_peaks(_, _, _) { Recording.check_not_rewritten never called }
  claim before sum_up(_, _, _) { Recording.check_not_rewritten never called }
  claim never uses files except [
    examine_all,
    find_quiet_peaks,
    sum_up,
    Recording.check_not_rewritten,
  ]

  examined = fetched.gather(examine_all(recorded, lengths, wants_summary))
  spec parts = examined.value
  spec var is_unchanged = examined.is_unchanged
  var tallies = List.filled(lengths.size, Tally {}), episodes = List<Episode>()
  var all_drops = List<Drops>()
  for k, part in take examined.value {
    invariant episodes == episodes_in(parts[..k]) and tallies.size == lengths.size
    invariant all_drops == drops_in(parts[..k])
    invariant every i, tally in tallies { is_sum_of(tally, parts, i, k) }

    windows.add_tallies(edit tallies, part.tallies)
    episodes.append(take part.episodes)
    all_drops.append(take part.drops)
  }

  spec in_stretches = tallies
  completed = find_quiet_peaks(recorded, lengths, tallies)
  spec is_unchanged = is_unchanged and completed.is_unchanged
  var found = Analysis {
    slots: recorded.outline.slots,
    bytes: recorded.outline.bytes(),
    tallies: take completed.value,
    episodes,
  }

  if wants_summary {
    summed = sum_up(recorded, found.episodes, all_drops)
    spec is_unchanged = is_unchanged and summed.is_unchanged
    found.summary = take summed.value
  }

  recorded.check_not_rewritten()
  prove every whole: Traffic {
    if is_unchanged and recorded.is_of(whole) { found.is_right(whole, recorded.egress, lengths) }
  } by {
    recording.outline_is_of(recorded, whole)
    totals_agree(whole)
    episodes_join(parts, recorded.stretches, whole, recorded.egress, lengths)
    if wants_summary { drops_join(parts, whole, recorded.egress) }
    prove every i, length in lengths {
      found.tallies[i].is_of(whole.totals(), recorded.egress, length)
    } by {
      tallies_join(in_stretches[i], i, parts, recorded.stretches, whole, recorded.egress, lengths)
    }
  }

  Fetched { value: found, is_unchanged: proof_only(is_unchanged) }
}

// A stretch has tallies only for the lengths that fit in it, and drops only for a summary.
data Examined { tallies: List<Tally>, episodes: List<Episode>, drops: List<Drops> }

spec fn Examined.is_right(
  self,
  whole: Traffic,
  egress: Egress,
  lengths: [Length],
  stretch: Span,
) -> Bool {
  findings.are_those_of(@episodes, whole, egress, stretch) and every i, length in lengths {
    (i < @tallies.size) == (length <= stretch.end - stretch.start)
      and if i < @tallies.size {
        @tallies[i].covers(whole.totals(), egress, length, stretch.start, stretch.end - length + 1)
      }
  }
}

spec fn follows(
  part: Fetched<Examined>,
  recorded: Recording,
  lengths: [Length],
  stretch: Span,
  wants_summary: Bool,
) -> Bool {
  opaque

  claim if result and recorded.is_in_memory() { part.is_unchanged }

  (part.is_unchanged or not recorded.is_in_memory()) and every whole: Traffic {
    if part.is_unchanged and recorded.is_of(whole) {
      part.value.is_right(whole, recorded.egress, lengths, stretch)
        and if wants_summary {
          drops.are_those_of(part.value.drops, part.value.episodes, whole, recorded.egress)
        }
    }
  }
}

fn examine_all(
  recorded: Recording,
  lengths: [Length],
  wants_summary: Bool,
) -> List<Fetched<Examined>> {
  proved require lengths.is_sorted()
  claim if succeeds {
    result.size == recorded.stretches.size and every k, part in result {
      follows(part, recorded, lengths, recorded.stretches[k], wants_summary)
    }
  }

  cores.map(recorded.stretches, stretch => examine(recorded, lengths, stretch, wants_summary))
}

fn examine(
  recorded: Recording,
  lengths: [Length],
  stretch: Span,
  wants_summary: Bool,
) -> Fetched<Examined> {
  proved require lengths.is_sorted()
  claim if succeeds { follows(result, recorded, lengths, stretch, wants_summary) }

  counts = recorded.traffic(stretch)
  episodes = findings.examine_stretch(counts.value, recorded.egress, stretch)
  fitting = lengths[..lengths.partition_point(length => length <= stretch.slots())]

  // allow(slow-guard): it looks at each length once for all of the stretch's windows.
  tallies = windows.survey(counts.value, recorded.egress, fitting)
  prove every whole: Traffic {
    if counts.value.is_part_of(whole, stretch) {
      every i, length in fitting {
        tallies[i].covers(
          whole.totals(),
          recorded.egress,
          length,
          stretch.start,
          stretch.end - length + 1,
        )
      }
    }
  } by {
    tallies_move(tallies, fitting, counts.value, whole, recorded.egress, stretch)
  }

  lost = if wants_summary {
    drops.in_stretch(episodes, counts.value, recorded.egress, stretch)
  } else {
    []
  }

  Fetched { value: Examined { tallies, episodes, drops: lost }, is_unchanged: counts.is_unchanged }
}

// The stretches have every window that's over its allowance, and so the peak of any length that
// has such a window. The other lengths can peak anywhere, and this fills in their peaks.
fn find_quiet_peaks(
  recorded: Recording,
  lengths: [Length],
  take tallies: List<Tally>,
) -> Fetched<List<Tally>> {
  require tallies.size == lengths.size
  spec totals = recorded.outline.totals
  claim if succeeds and recorded.is_in_memory() { result.is_unchanged }
  claim if succeeds and result.is_unchanged {
    result.value.size == lengths.size and every i, tally in old tallies {
      result.value[i].violations == tally.violations
        and if tally.violations > 0 {
          result.value[i].peak_bytes == tally.peak_bytes
        } else {
          tally.peak_bytes > peak_of(totals, lengths[i])
            or result.value[i].peak_bytes == peak_of(totals, lengths[i])
        }
    }
  }

  outlined = recorded.outline
  quiet = List.filled_by(lengths.size, i => i).filter(i => tallies[i].violations == 0)
  searches = parallel.map(quiet, i => Search(outlined, lengths[i], tallies[i].peak_bytes))
  spans = peaks.pages_to_read(outlined, searches)
  pages = fetched.gather(read_pages(recorded, spans))
  prove pages.value.map(page => page.span) == spans
  prove if pages.is_unchanged {
    every page in pages.value { page.is_of(totals) }
  }

  prove if recorded.is_in_memory() { pages.is_unchanged }
  found = peaks.finish(outlined, searches, pages.value)
  for k, peak in found {
    invariant every i, tally in old tallies {
      tallies[i].violations == tally.violations
        and (quiet.has(i) or tallies[i].peak_bytes == tally.peak_bytes)
    }

    invariant every done in 0..k { tallies[quiet[done]].peak_bytes == found[done] }

    tallies[quiet[k]].peak_bytes = peak
  }

  Fetched { value: tallies, is_unchanged: pages.is_unchanged }
}

fn sum_up(
  recorded: Recording,
  episodes: [Episode],
  take all_drops: List<Drops>,
) -> Fetched<Summary> {
  spec egress = recorded.egress
  claim if succeeds and recorded.is_in_memory() { result.is_unchanged }
  claim every whole: Traffic {
    if succeeds
        and result.is_unchanged
        and recorded.is_of(whole)
        and summary.are_right(episodes, whole, egress)
        and drops.are_those_of(old all_drops, episodes, whole, egress) {
      result.value.is_right(episodes, whole, egress)
    }
  }

  // The window that needs the largest buffer is an episode's worst, if there are any.
  needed_buffer = if episodes.is_empty() {
    find_depth(recorded)
  } else {
    Fetched {
      value: summary.buffer_to_end(episodes, recorded.egress),
      is_unchanged: proof_only(true),
    }
  }

  prove every whole: Traffic {
    if recorded.is_of(whole) { recorded.outline.totals == whole.totals() }
  } by {
    recording.outline_is_of(recorded, whole)
  }

  summed = Summary(episodes, all_drops, recorded.layout.names.size, needed_buffer.value)
  Fetched { value: summed, is_unchanged: needed_buffer.is_unchanged }
}

fn find_depth(recorded: Recording) -> Fetched<Int> {
  claim if succeeds and recorded.is_in_memory() { result.is_unchanged }
  claim if succeeds and result.is_unchanged {
    result.value == gains.least_buffer(recorded.outline.totals, recorded.egress)
  }

  search = depth.Search(recorded.outline, recorded.egress)
  swings = fetched.gather(read_swings(recorded, search.pages))
  Fetched { value: search.finish(swings.value), is_unchanged: swings.is_unchanged }
}

spec fn is_swing(read: Fetched<Swing>, recorded: Recording, span: Span) -> Bool {
  if read.is_unchanged {
    span.end > recorded.outline.slots
      or read.value.is_of(recorded.outline.totals, recorded.egress, span.start, span.end)
  } else {
    not recorded.is_in_memory()
  }
}

fn read_swings(recorded: Recording, spans: [Span]) -> List<Fetched<Swing>> {
  claim if succeeds {
    result.size == spans.size and every k, read in result { is_swing(read, recorded, spans[k]) }
  }

  cores.map(spans, span => read_swing(recorded, span))
}

// The page isn't kept, so memory hardly grows with the number that are read.
fn read_swing(recorded: Recording, span: Span) -> Fetched<Swing> {
  claim if succeeds { is_swing(result, recorded, span) }

  page = read_page(recorded, span)
  Fetched {
    value: Swing.of(page.value, recorded.egress, recorded.outline.totals),
    is_unchanged: page.is_unchanged,
  }
}

spec fn is_page(read: Fetched<Page>, recorded: Recording, span: Span) -> Bool {
  read.value.span == span
    and if read.is_unchanged {
      read.value.is_of(recorded.outline.totals)
    } else {
      not recorded.is_in_memory()
    }
}

fn read_pages(recorded: Recording, spans: [Span]) -> List<Fetched<Page>> {
  claim if succeeds {
    result.size == spans.size and every k, read in result { is_page(read, recorded, spans[k]) }
  }

  cores.map(spans, span => read_page(recorded, span))
}

fn read_page(recorded: Recording, span: Span) -> Fetched<Page> {
  claim if succeeds { is_page(result, recorded, span) }

  totals = recorded.totals(span)
  Fetched { value: Page(recorded.outline, span, totals.value), is_unchanged: totals.is_unchanged }
}
