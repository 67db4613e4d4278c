// Works out all that a report says, from the few parts of a capture that can matter to it.
import ./egress { Egress }
import ./fetched { Fetched }
import ./findings { Episode, are_apart, is_true_of, misses_nothing }
import ./quiet_peaks
import ./recording { Recording }
import ./stretches
import ./summary { Summary }
import ./summing
import ./traffic { Traffic, sent, totals_agree }
import ./windows { Length, Tally }

// There's a tally for each window length.
pub data Analysis {
  slots: Size,
  bytes: Int,
  tallies: List<Tally>,
  episodes: List<Episode>,
  summary: Summary? = none,
}

// Rules 1 to 5 in NOTES.md, and any summary's figures, of the whole capture.
pub spec fn Analysis.is_right(self, whole: Traffic, egress: Egress, lengths: [Length]) -> Bool {
  @slots == whole.slots()
    and @bytes == sent(whole.inputs, 0, @slots)
    and misses_nothing(@episodes, whole.inputs, egress, 0, @slots)
    and are_apart(@episodes)
    and (every episode in @episodes { is_true_of(episode, whole, egress) })
    and (if @summary is some(summed) { summed.is_right(@episodes, whole, egress) })
    and @tallies.size == lengths.size
    and every i, length in lengths { @tallies[i].is_of(whole.totals(), egress, length) }
}

// If a file changes between its two readings, there's no one capture to be right about.
pub fn analyze(
  recorded: Recording,
  lengths: [Length],
  wants_summary: Bool = false,
) -> Fetched<Analysis> {
  require lengths.is_sorted(), every length in lengths { length <= recorded.outline.slots }
  claim every whole: Traffic {
    if succeeds and result.is_unchanged and recorded.is_of(whole) {
      result.value.is_right(whole, recorded.egress, lengths)
    }
  }

  claim if succeeds and recorded.is_in_memory() { result.is_unchanged }
  claim if succeeds { (result.value.summary is not none) == wants_summary }

  // A file is checked for a rewrite, and none of it is read after that.
  claim if succeeds { Recording.check_not_rewritten returned _ }
  claim before stretches.examine_all(_, _, _) { Recording.check_not_rewritten never called }
  claim before quiet_peaks.fill_in(_, _, _) { Recording.check_not_rewritten never called }
  claim before summing.sum_up(_, _, _) { Recording.check_not_rewritten never called }
  claim never uses files except [
    stretches.examine_all,
    quiet_peaks.fill_in,
    summing.sum_up,
    Recording.check_not_rewritten,
  ]

  examined = stretches.examine_all(recorded, lengths, wants_summary)
  spec var is_unchanged = examined.is_unchanged
  tallies = quiet_peaks.fill_in(recorded, lengths, take examined.value.tallies)
  spec is_unchanged = is_unchanged and tallies.is_unchanged
  var found = Analysis {
    slots: recorded.outline.slots,
    bytes: recorded.outline.bytes(),
    tallies: take tallies.value,
    episodes: take examined.value.episodes,
  }

  if wants_summary {
    summed = summing.sum_up(recorded, found.episodes, take examined.value.drops)
    spec is_unchanged = is_unchanged and summed.is_unchanged
    found.summary = take summed.value
  }

  recorded.check_not_rewritten()
  prove every whole: Traffic {
    if is_unchanged and recorded.is_of(whole) { found.is_right(whole, recorded.egress, lengths) }
  } by {
    recording.outline_is_of(recorded, whole)
    totals_agree(whole)
  }

  Fetched { value: found, is_unchanged: proof_only(is_unchanged) }
}
