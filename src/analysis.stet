// Works out all that a report says, from the few parts of a capture that can matter to it.
import cores
import parallel
import ./findings { Episode }
import ./peaks { Page, Search }
import ./recording { Recording }
import ./traffic { Span }
import ./windows { Length, Tally }

// There's a tally for each window length.
pub data Analysis { slots: Size, bytes: Int, tallies: List<Tally>, episodes: List<Episode> }

// The lengths have to be in order, and none can be longer than the capture.
pub fn analyze(recorded: Recording, lengths: [Length]) -> Analysis {
  // In order, a long stretch would hold up the other cores.
  var found = cores.fold(
    recorded.stretches,
    :any_order,
    Analysis {
      slots: recorded.outline.slots,
      bytes: recorded.outline.bytes(),
      tallies: List.filled(lengths.size, Tally {}),
      episodes: [],
    },
    stretch => examine(recorded, lengths, stretch),
    (edit so_far, take examined) => {
      windows.add_tallies(edit so_far.tallies, examined.tallies)
      so_far.episodes.append(take examined.episodes)
    },
  )
  found.episodes.sort_by_int(episode => episode.whole.span.start)
  find_quiet_peaks(recorded, lengths, edit found.tallies)
  found
}

// A stretch has tallies only for the lengths that fit in it.
data Examined { tallies: List<Tally>, episodes: List<Episode> }

fn examine(recorded: Recording, lengths: [Length], stretch: Span) -> Examined {
  counts = recorded.traffic(stretch).counts
  episodes = findings.examine_stretch(counts, recorded.egress, stretch)

  fitting = lengths[..lengths.partition_point(length => length <= stretch.slots())]

  // allow(slow-guard): it looks at each length once for all of the stretch's windows.
  Examined { tallies: windows.survey(counts, recorded.egress, fitting), episodes }
}

// The stretches have every window that's over its allowance, and so the peak of any length that
// has such a window. The other lengths can peak anywhere.
fn find_quiet_peaks(recorded: Recording, lengths: [Length], edit tallies: [Tally]) {
  whole = recorded.outline
  quiet = List.filled_by(lengths.size, i => i).filter(i => tallies[i].violations == 0)
  searches = parallel.map(quiet, i => Search(whole, lengths[i], tallies[i].peak_bytes))
  pages = cores.map(
    peaks.pages_to_read(whole, searches),
    span => Page(whole, span, recorded.totals(span).counts),
  )
  for k, peak in peaks.finish(whole, searches, pages) { tallies[quiet[k]].peak_bytes = peak }
}
