// Works out all that a report says, from the few parts of a capture that can matter to it.
part proofs/analysis

import cores
import ./drops { Drops }
import ./egress { Egress }
import ./fetched { Fetched }
import ./findings { Episode, are_apart, is_true_of, misses_nothing }
import ./outline { are_stretches }
import ./quiet_peaks
import ./recording { Recording }
import ./summary { Summary }
import ./summing
import ./traffic { Span, Traffic, held, sent, totals_agree, window_moves }
import ./windows { Length, Tally, count_over, is_over, peak_of }

// There's a tally for each window length.
pub data Analysis {
  slots: Size,
  bytes: Int,
  tallies: List<Tally>,
  episodes: List<Episode>,
  summary: Summary? = none,
}

// Rules 1 to 5 in NOTES.md, and any summary's figures, of the whole capture.
pub spec fn Analysis.is_right(self, whole: Traffic, egress: Egress, lengths: [Length]) -> Bool {
  @slots == whole.slots()
    and @bytes == sent(whole.inputs, 0, @slots)
    and misses_nothing(@episodes, whole.inputs, egress, 0, @slots)
    and are_apart(@episodes)
    and (every episode in @episodes { is_true_of(episode, whole, egress) })
    and (if @summary is some(summed) { summed.is_right(@episodes, whole, egress) })
    and @tallies.size == lengths.size
    and every i, length in lengths { @tallies[i].is_of(whole.totals(), egress, length) }
}

// If a file changes between its two readings, there's no one capture to be right about.
pub fn analyze(
  recorded: Recording,
  lengths: [Length],
  wants_summary: Bool = false,
) -> Fetched<Analysis> {
  require lengths.is_sorted(), every length in lengths { length <= recorded.outline.slots }
  claim every whole: Traffic {
    if succeeds and result.is_unchanged and recorded.is_of(whole) {
      result.value.is_right(whole, recorded.egress, lengths)
    }
  }

  claim if succeeds and recorded.is_in_memory() { result.is_unchanged }
  claim if succeeds { (result.value.summary is not none) == wants_summary }

  // A file is checked for a rewrite, and none of it is read after that.
  claim if succeeds { Recording.check_not_rewritten returned _ }
  claim before examine_all(_, _, _) { Recording.check_not_rewritten never called }
  claim before quiet_peaks.fill_in(_, _, _) { Recording.check_not_rewritten never called }
  claim before summing.sum_up(_, _, _) { Recording.check_not_rewritten never called }
  claim never uses files except [
    examine_all,
    quiet_peaks.fill_in,
    summing.sum_up,
    Recording.check_not_rewritten,
  ]

  examined = fetched.gather(examine_all(recorded, lengths, wants_summary))
  spec parts = examined.value
  spec var is_unchanged = examined.is_unchanged
  var tallies = List.filled(lengths.size, Tally {}), episodes = List<Episode>()
  var all_drops = List<Drops>()
  for k, part in take examined.value {
    invariant episodes == episodes_in(parts[..k]) and tallies.size == lengths.size
    invariant all_drops == drops_in(parts[..k])
    invariant every i, tally in tallies { is_sum_of(tally, parts, i, k) }

    windows.add_tallies(edit tallies, part.tallies)
    episodes.append(take part.episodes)
    all_drops.append(take part.drops)
  }

  spec in_stretches = tallies
  completed = quiet_peaks.fill_in(recorded, lengths, tallies)
  spec is_unchanged = is_unchanged and completed.is_unchanged
  var found = Analysis {
    slots: recorded.outline.slots,
    bytes: recorded.outline.bytes(),
    tallies: take completed.value,
    episodes,
  }

  if wants_summary {
    summed = summing.sum_up(recorded, found.episodes, all_drops)
    spec is_unchanged = is_unchanged and summed.is_unchanged
    found.summary = take summed.value
  }

  recorded.check_not_rewritten()
  prove every whole: Traffic {
    if is_unchanged and recorded.is_of(whole) { found.is_right(whole, recorded.egress, lengths) }
  } by {
    recording.outline_is_of(recorded, whole)
    totals_agree(whole)
    episodes_join(parts, recorded.stretches, whole, recorded.egress, lengths)
    if wants_summary { drops_join(parts, whole, recorded.egress) }
    prove every i, length in lengths {
      found.tallies[i].is_of(whole.totals(), recorded.egress, length)
    } by {
      tallies_join(in_stretches[i], i, parts, recorded.stretches, whole, recorded.egress, lengths)
    }
  }

  Fetched { value: found, is_unchanged: proof_only(is_unchanged) }
}

// A stretch has tallies only for the lengths that fit in it, and drops only for a summary.
data Examined { tallies: List<Tally>, episodes: List<Episode>, drops: List<Drops> }

spec fn Examined.is_right(
  self,
  whole: Traffic,
  egress: Egress,
  lengths: [Length],
  stretch: Span,
) -> Bool {
  findings.are_those_of(@episodes, whole, egress, stretch) and every i, length in lengths {
    (i < @tallies.size) == (length <= stretch.end - stretch.start)
      and if i < @tallies.size {
        @tallies[i].covers(whole.totals(), egress, length, stretch.start, stretch.end - length + 1)
      }
  }
}

spec fn follows(
  part: Fetched<Examined>,
  recorded: Recording,
  lengths: [Length],
  stretch: Span,
  wants_summary: Bool,
) -> Bool {
  opaque

  claim if result and recorded.is_in_memory() { part.is_unchanged }

  (part.is_unchanged or not recorded.is_in_memory()) and every whole: Traffic {
    if part.is_unchanged and recorded.is_of(whole) {
      part.value.is_right(whole, recorded.egress, lengths, stretch)
        and if wants_summary {
          drops.are_those_of(part.value.drops, part.value.episodes, whole, recorded.egress)
        }
    }
  }
}

fn examine_all(
  recorded: Recording,
  lengths: [Length],
  wants_summary: Bool,
) -> List<Fetched<Examined>> {
  proved require lengths.is_sorted()
  claim if succeeds {
    result.size == recorded.stretches.size and every k, part in result {
      follows(part, recorded, lengths, recorded.stretches[k], wants_summary)
    }
  }

  cores.map(recorded.stretches, stretch => examine(recorded, lengths, stretch, wants_summary))
}

fn examine(
  recorded: Recording,
  lengths: [Length],
  stretch: Span,
  wants_summary: Bool,
) -> Fetched<Examined> {
  proved require lengths.is_sorted()
  claim if succeeds { follows(result, recorded, lengths, stretch, wants_summary) }

  counts = recorded.traffic(stretch)
  episodes = findings.examine_stretch(counts.value, recorded.egress, stretch)
  fitting = lengths[..lengths.partition_point(length => length <= stretch.slots())]

  // allow(slow-guard): it looks at each length once for all of the stretch's windows.
  tallies = windows.survey(counts.value, recorded.egress, fitting)
  prove every whole: Traffic {
    if counts.value.is_part_of(whole, stretch) {
      every i, length in fitting {
        tallies[i].covers(
          whole.totals(),
          recorded.egress,
          length,
          stretch.start,
          stretch.end - length + 1,
        )
      }
    }
  } by {
    tallies_move(tallies, fitting, counts.value, whole, recorded.egress, stretch)
  }

  lost = if wants_summary {
    drops.in_stretch(episodes, counts.value, recorded.egress, stretch)
  } else {
    []
  }

  Fetched { value: Examined { tallies, episodes, drops: lost }, is_unchanged: counts.is_unchanged }
}
