// Works out all that a report says, from the few parts of a capture that can matter to it.
part proofs/analysis

import cores
import parallel
import ./egress { Egress }
import ./findings { Episode, are_apart, is_true_of, misses_nothing }
import ./outline { are_stretches }
import ./peaks { Page, Search }
import ./recording { Excerpt, Recording }
import ./traffic { Span, Traffic, held, sent, totals_agree, window_moves }
import ./windows { Length, Tally, count_over, is_over, peak_of }

// There's a tally for each window length.
pub data Analysis { slots: Size, bytes: Int, tallies: List<Tally>, episodes: List<Episode> }

// All that was fetched from the recording, after it had been outlined.
pub spec data Fetched { counts: List<Excerpt<Traffic>> = [], totals: List<Excerpt<List<Int>>> = [] }

// A file can change between its two readings, and then there's no one capture to be right about.
// This says that both the outline and all that was fetched later came from `whole`.
pub spec fn Fetched.is_from(self, recorded: Recording, whole: Traffic) -> Bool {
  recorded.outline.totals == whole.totals()
    and (every excerpt in @counts { excerpt.counts.is_part_of(whole, excerpt.span) })
    and are_totals_of(@totals, whole.totals())
}

spec fn are_totals_of(excerpts: [Excerpt<List<Int>>], totals: [Int]) -> Bool {
  every excerpt in excerpts { are_totals(excerpt, totals) }
}

spec fn are_totals(excerpt: Excerpt<List<Int>>, totals: [Int]) -> Bool {
  excerpt.span.end <= totals.size and excerpt.counts == totals[excerpt.span.start..excerpt.span.end]
}

// Rules 1 to 5 in NOTES.md, of the whole capture.
pub spec fn Analysis.is_right(self, whole: Traffic, egress: Egress, lengths: [Length]) -> Bool {
  @slots == whole.slots()
    and @bytes == sent(whole.inputs, 0, @slots)
    and misses_nothing(@episodes, whole.inputs, egress, 0, @slots)
    and are_apart(@episodes)
    and (every episode in @episodes { is_true_of(episode, whole, egress) })
    and @tallies.size == lengths.size
    and every i, length in lengths { @tallies[i].is_of(whole.totals(), egress, length) }
}

pub fn analyze(recorded: Recording, lengths: [Length]) -> (Analysis, ProofOnly<Fetched>) {
  require lengths.is_sorted(), every length in lengths { length <= recorded.outline.slots }
  claim every whole: Traffic {
    if succeeds and result.1.is_from(recorded, whole) {
      result.0.is_right(whole, recorded.egress, lengths)
    }
  }

  examined = examine_all(recorded, lengths)
  spec parts = examined
  var tallies = List.filled(lengths.size, Tally {}), episodes = List<Episode>()
  for k, part in take examined {
    invariant episodes == episodes_in(parts[..k]) and tallies.size == lengths.size
    invariant every i, tally in tallies { is_sum_of(tally, parts, i, k) }

    windows.add_tallies(edit tallies, part.tallies)
    episodes.append(take part.episodes)
  }

  spec in_stretches = tallies
  totals = find_quiet_peaks(recorded, lengths, edit tallies)
  found = Analysis {
    slots: recorded.outline.slots,
    bytes: recorded.outline.bytes(),
    tallies,
    episodes,
  }

  spec fetched = Fetched { counts: parts.map(part => part.fetched), totals }
  prove every whole: Traffic {
    if fetched.is_from(recorded, whole) { found.is_right(whole, recorded.egress, lengths) }
  } by {
    totals_agree(whole)
    prove every k, part in parts {
      part.fetched == fetched.counts[k] and part.fetched.counts.is_part_of(whole, part.fetched.span)
    }

    prove are_examined(parts, recorded.stretches, whole, recorded.egress, lengths)
    episodes_join(parts, recorded.stretches, whole, recorded.egress, lengths)
    prove every i, length in lengths {
      found.tallies[i].is_of(whole.totals(), recorded.egress, length)
    } by {
      tallies_join(in_stretches[i], i, parts, recorded.stretches, whole, recorded.egress, lengths)
    }
  }

  (found, proof_only(fetched))
}

// A stretch has tallies only for the lengths that fit in it.
data Examined {
  tallies: List<Tally>,
  episodes: List<Episode>,
  fetched: ProofOnly<Excerpt<Traffic>>,
}

spec fn Examined.is_right(
  self,
  whole: Traffic,
  egress: Egress,
  lengths: [Length],
  stretch: Span,
) -> Bool {
  findings.are_those_of(@episodes, whole, egress, stretch) and every i, length in lengths {
    (i < @tallies.size) == (length <= stretch.end - stretch.start)
      and if i < @tallies.size {
        @tallies[i].covers(whole.totals(), egress, length, stretch.start, stretch.end - length + 1)
      }
  }
}

// It's right about any capture that has the counts that it was given.
spec fn Examined.follows(self, egress: Egress, lengths: [Length], stretch: Span) -> Bool {
  opaque
  every whole: Traffic {
    if @fetched.counts.is_part_of(whole, @fetched.span) {
      @is_right(whole, egress, lengths, stretch)
    }
  }
}

fn examine_all(recorded: Recording, lengths: [Length]) -> List<Examined> {
  proved require lengths.is_sorted()
  claim if succeeds {
    result.size == recorded.stretches.size and every k, part in result {
      part.follows(recorded.egress, lengths, recorded.stretches[k])
    }
  }

  cores.map(recorded.stretches, stretch => examine(recorded, lengths, stretch))
}

fn examine(recorded: Recording, lengths: [Length], stretch: Span) -> Examined {
  proved require lengths.is_sorted()
  claim if succeeds { result.follows(recorded.egress, lengths, stretch) }

  fetched = recorded.traffic(stretch)
  episodes = findings.examine_stretch(fetched.counts, recorded.egress, stretch)
  fitting = lengths[..lengths.partition_point(length => length <= stretch.slots())]

  // allow(slow-guard): it looks at each length once for all of the stretch's windows.
  tallies = windows.survey(fetched.counts, recorded.egress, fitting)
  prove every whole: Traffic {
    if fetched.counts.is_part_of(whole, stretch) {
      every i, length in fitting {
        tallies[i].covers(
          whole.totals(),
          recorded.egress,
          length,
          stretch.start,
          stretch.end - length + 1,
        )
      }
    }
  } by {
    tallies_move(tallies, fitting, fetched.counts, whole, recorded.egress, stretch)
  }

  Examined { tallies, episodes, fetched: proof_only(fetched) }
}

// The stretches have every window that's over its allowance, and so the peak of any length that
// has such a window. The other lengths can peak anywhere. Returns what it fetched.
fn find_quiet_peaks(
  recorded: Recording,
  lengths: [Length],
  edit tallies: [Tally],
) -> ProofOnly<List<Excerpt<List<Int>>>> {
  require tallies.size == lengths.size
  spec totals = recorded.outline.totals
  claim if succeeds and are_totals_of(result, totals) {
    every i, tally in old tallies {
      tallies[i].violations == tally.violations
        and if tally.violations > 0 {
          tallies[i].peak_bytes == tally.peak_bytes
        } else {
          tally.peak_bytes > peak_of(totals, lengths[i])
            or tallies[i].peak_bytes == peak_of(totals, lengths[i])
        }
    }
  }

  whole = recorded.outline
  quiet = List.filled_by(lengths.size, i => i).filter(i => tallies[i].violations == 0)
  searches = parallel.map(quiet, i => Search(whole, lengths[i], tallies[i].peak_bytes))
  (pages, fetched) = read_pages(recorded, peaks.pages_to_read(whole, searches))
  found = peaks.finish(whole, searches, pages)
  for k, peak in found {
    invariant every i, tally in old tallies {
      tallies[i].violations == tally.violations
        and (quiet.has(i) or tallies[i].peak_bytes == tally.peak_bytes)
    }

    invariant every done in 0..k { tallies[quiet[done]].peak_bytes == found[done] }

    tallies[quiet[k]].peak_bytes = peak
  }

  fetched
}

fn read_pages(
  recorded: Recording,
  spans: [Span],
) -> (List<Page>, ProofOnly<List<Excerpt<List<Int>>>>) {
  spec totals = recorded.outline.totals
  claim if succeeds {
    result.0.map(page => page.span) == spans
      and if are_totals_of(result.1, totals) {
        every page in result.0 { page.is_of(totals) }
      }
  }

  read = cores.map(spans, span => read_page(recorded, span))
  spec all = read
  var pages = List<Page>()
  for k, (page, _) in take read {
    invariant pages.size == k and every done in 0..k { pages[done] == all[done].0 }

    pages.push(page)
  }

  spec fetched = all.map(each => each.1)
  prove every k, page in pages { page.span == spans[k] and fetched[k] == all[k].1 }
  (pages, proof_only(fetched))
}

fn read_page(recorded: Recording, span: Span) -> (Page, ProofOnly<Excerpt<List<Int>>>) {
  spec totals = recorded.outline.totals
  claim if succeeds {
    result.0.span == span and if are_totals(result.1, totals) { result.0.is_of(totals) }
  }

  fetched = recorded.totals(span)
  (Page(recorded.outline, span, fetched.counts), proof_only(fetched))
}
