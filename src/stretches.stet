// Examines each of a recording's stretches slot by slot, and joins what's found in them.
part proofs/stretches

import cores
import ./drops { Drops }
import ./egress { Egress }
import ./fetched { Fetched }
import ./findings { Episode, are_apart, is_true_of, misses_nothing }
import ./outline { are_stretches }
import ./recording { Recording }
import ./traffic { Span, Traffic, held, totals_agree, window_moves }
import ./windows { Length, Tally, count_over, totals_exceed, peak_of }

// What's found in one stretch, or in all of them. One has tallies only for the lengths that fit in
// it, and there are drops only for a summary.
pub data Examined { tallies: List<Tally>, episodes: List<Episode>, drops: List<Drops> }

// These are all of the capture's episodes, and all of its windows that are over. Only the peak of a
// length that has none may be too low.
pub spec fn Examined.is_all_of(self, whole: Traffic, egress: Egress, lengths: [Length]) -> Bool {
  misses_nothing(@episodes, whole.inputs, egress, 0, whole.slots())
    and are_apart(@episodes)
    and (every episode in @episodes { is_true_of(episode, whole, egress) })
    and @tallies.size == lengths.size
    and every i, length in lengths {
      has_every_violation(@tallies[i], whole.totals(), egress, length)
    }
}

spec fn has_every_violation(tally: Tally, totals: [Int], egress: Egress, length: Int) -> Bool {
  tally.violations == count_over(totals, egress, length, 0, totals.size - length + 1)
    and tally.peak_bytes <= peak_of(totals, length)
    and if tally.violations > 0 { tally.peak_bytes == peak_of(totals, length) }
}

pub fn examine_all(
  recorded: Recording,
  lengths: [Length],
  wants_summary: Bool,
) -> Fetched<Examined> {
  proved require lengths.is_sorted(), every length in lengths { length <= recorded.outline.slots }
  claim if succeeds and recorded.is_in_memory() { result.is_unchanged }
  claim every whole: Traffic {
    if succeeds and result.is_unchanged and recorded.is_of(whole) {
      result.value.is_all_of(whole, recorded.egress, lengths)
        and if wants_summary {
          drops.are_those_of(result.value.drops, result.value.episodes, whole, recorded.egress)
        }
    }
  }

  examined = fetched.gather(examine_each(recorded, lengths, wants_summary))
  spec (parts, is_unchanged) = (examined.value, examined.is_unchanged)
  all = join(take examined.value, lengths.size)
  prove every whole: Traffic {
    if is_unchanged and recorded.is_of(whole) {
      all.is_all_of(whole, recorded.egress, lengths)
        and if wants_summary {
          drops.are_those_of(all.drops, all.episodes, whole, recorded.egress)
        }
    }
  } by {
    recording.outline_is_of(recorded, whole)
    parts_join(all, parts, recorded.stretches, whole, recorded.egress, lengths)
    if wants_summary { drops_join(parts, whole, recorded.egress) }
  }

  Fetched { value: all, is_unchanged: proof_only(is_unchanged) }
}

fn join(take examined: List<Examined>, tally_count: Size) -> Examined {
  spec parts = old examined
  claim result.tallies.size == tally_count and is_join_of(result, parts, parts.size)

  var all = Examined { tallies: List.filled(tally_count, Tally {}), episodes: [], drops: [] }
  for part in take examined {
    windows.add_tallies(edit all.tallies, part.tallies)
    all.episodes.append(take part.episodes)
    all.drops.append(take part.drops)
  }

  all
}

// These are the findings that the whole capture has in one stretch.
spec fn Examined.is_right(
  self,
  whole: Traffic,
  egress: Egress,
  lengths: [Length],
  stretch: Span,
) -> Bool {
  findings.are_those_of(@episodes, whole, egress, stretch) and every i, length in lengths {
    (i < @tallies.size) == (length <= stretch.end - stretch.start)
      and if i < @tallies.size {
        @tallies[i].covers(whole.totals(), egress, length, stretch.start, stretch.end - length + 1)
      }
  }
}

spec fn follows(
  part: Fetched<Examined>,
  recorded: Recording,
  lengths: [Length],
  stretch: Span,
  wants_summary: Bool,
) -> Bool {
  opaque

  claim if result and recorded.is_in_memory() { part.is_unchanged }

  (part.is_unchanged or not recorded.is_in_memory()) and every whole: Traffic {
    if part.is_unchanged and recorded.is_of(whole) {
      part.value.is_right(whole, recorded.egress, lengths, stretch)
        and if wants_summary {
          drops.are_those_of(part.value.drops, part.value.episodes, whole, recorded.egress)
        }
    }
  }
}

fn examine_each(
  recorded: Recording,
  lengths: [Length],
  wants_summary: Bool,
) -> List<Fetched<Examined>> {
  proved require lengths.is_sorted()
  claim if succeeds {
    result.size == recorded.stretches.size and every k, part in result {
      follows(part, recorded, lengths, recorded.stretches[k], wants_summary)
    }
  }

  cores.map(recorded.stretches, stretch => examine(recorded, lengths, stretch, wants_summary))
}

fn examine(
  recorded: Recording,
  lengths: [Length],
  stretch: Span,
  wants_summary: Bool,
) -> Fetched<Examined> {
  proved require lengths.is_sorted()
  claim if succeeds { follows(result, recorded, lengths, stretch, wants_summary) }

  counts = recorded.traffic(stretch)
  episodes = findings.in_stretch(counts.value, recorded.egress, stretch)
  fitting = lengths[..lengths.partition_point(length => length <= stretch.slots())]

  // allow(slow-guard): it looks at each length once for all of the stretch's windows.
  tallies = windows.survey(counts.value, recorded.egress, fitting)
  prove every whole: Traffic {
    if counts.value.is_part_of(whole, stretch) {
      every i, length in fitting {
        tallies[i].covers(
          whole.totals(),
          recorded.egress,
          length,
          stretch.start,
          stretch.end - length + 1,
        )
      }
    }
  } by {
    tallies_move(tallies, fitting, counts.value, whole, recorded.egress, stretch)
  }

  lost = if wants_summary {
    drops.in_stretch(episodes, counts.value, recorded.egress, stretch)
  } else {
    []
  }

  Fetched { value: Examined { tallies, episodes, drops: lost }, is_unchanged: counts.is_unchanged }
}
