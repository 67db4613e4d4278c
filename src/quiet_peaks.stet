// Finds the peak of each length that has no window over its allowance. The stretches have every
// window that's over, and so the peaks of the other lengths, but these can be anywhere.
import parallel
import ./fetched { Fetched }
import ./pages { read_pages }
import ./peaks { PeakSearch }
import ./recording { Recording }
import ./windows { Length, Tally, peak_of }

// `tallies` has those of the stretches, for each length.
pub fn fill_in(
  recorded: Recording,
  lengths: [Length],
  take tallies: List<Tally>,
) -> Fetched<List<Tally>> {
  require tallies.size == lengths.size
  spec totals = recorded.outline.totals
  claim if succeeds and recorded.is_in_memory() { result.is_unchanged }
  claim if succeeds and result.is_unchanged {
    result.value.size == lengths.size and every i, tally in old tallies {
      result.value[i].violations == tally.violations
        and if tally.violations > 0 {
          result.value[i].peak_bytes == tally.peak_bytes
        } else {
          tally.peak_bytes > peak_of(totals, lengths[i])
            or result.value[i].peak_bytes == peak_of(totals, lengths[i])
        }
    }
  }

  outlined = recorded.outline
  quiet = List.filled_by(lengths.size, i => i).filter(i => tallies[i].violations == 0)
  searches = parallel.map(quiet, i => PeakSearch(outlined, lengths[i], tallies[i].peak_bytes))
  spans = peaks.pages_to_read(outlined, searches)
  pages = fetched.gather(read_pages(recorded, spans))
  prove pages.value.map(page => page.span) == spans
  prove if pages.is_unchanged {
    every page in pages.value { page.is_of(totals) }
  }

  prove if recorded.is_in_memory() { pages.is_unchanged }
  found = peaks.finish(outlined, searches, pages.value)
  for k, peak in found {
    invariant every i, tally in old tallies {
      tallies[i].violations == tally.violations
        and (quiet.has(i) or tallies[i].peak_bytes == tally.peak_bytes)
    }

    invariant every done in 0..k { tallies[quiet[done]].peak_bytes == found[done] }

    tallies[quiet[k]].peak_bytes = peak
  }

  Fetched { value: tallies, is_unchanged: pages.is_unchanged }
}
