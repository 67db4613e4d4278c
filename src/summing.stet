// Makes a recording's summary. With no episodes, that means reading some rows again, to find the
// buffer for no drops.
import cores
import ./depth { Swing }
import ./drops { Drops }
import ./fetched { Fetched }
import ./findings { Episode }
import ./gains
import ./pages { read_page }
import ./recording { Recording }
import ./summary { Summary }
import ./traffic { Span, Traffic }

pub fn sum_up(
  recorded: Recording,
  episodes: [Episode],
  take all_drops: List<Drops>,
) -> Fetched<Summary> {
  spec egress = recorded.egress
  claim if succeeds and recorded.is_in_memory() { result.is_unchanged }
  claim every whole: Traffic {
    if succeeds
        and result.is_unchanged
        and recorded.is_of(whole)
        and summary.are_right(episodes, whole, egress)
        and drops.are_those_of(old all_drops, episodes, whole, egress) {
      result.value.is_right(episodes, whole, egress)
    }
  }

  // The window that needs the largest buffer is an episode's worst, if there are any.
  needed_buffer = if episodes.is_empty() {
    find_depth(recorded)
  } else {
    Fetched {
      value: summary.buffer_to_end(episodes, recorded.egress),
      is_unchanged: proof_only(true),
    }
  }

  prove every whole: Traffic {
    if recorded.is_of(whole) { recorded.outline.totals == whole.totals() }
  } by {
    recording.outline_is_of(recorded, whole)
  }

  summed = Summary(episodes, all_drops, recorded.layout.names.size, needed_buffer.value)
  Fetched { value: summed, is_unchanged: needed_buffer.is_unchanged }
}

fn find_depth(recorded: Recording) -> Fetched<Int> {
  claim if succeeds and recorded.is_in_memory() { result.is_unchanged }
  claim if succeeds and result.is_unchanged {
    result.value == gains.least_buffer(recorded.outline.totals, recorded.egress)
  }

  search = depth.DepthSearch(recorded.outline, recorded.egress)
  swings = fetched.gather(read_swings(recorded, search.pages))
  Fetched { value: search.finish(swings.value), is_unchanged: swings.is_unchanged }
}

spec fn is_swing(read: Fetched<Swing>, recorded: Recording, span: Span) -> Bool {
  if read.is_unchanged {
    span.end > recorded.outline.slots
      or read.value.is_of(recorded.outline.totals, recorded.egress, span.start, span.end)
  } else {
    not recorded.is_in_memory()
  }
}

fn read_swings(recorded: Recording, spans: [Span]) -> List<Fetched<Swing>> {
  claim if succeeds {
    result.size == spans.size and every k, read in result { is_swing(read, recorded, spans[k]) }
  }

  cores.map(spans, span => read_swing(recorded, span))
}

// The page isn't kept, so memory hardly grows with the number that are read.
fn read_swing(recorded: Recording, span: Span) -> Fetched<Swing> {
  claim if succeeds { is_swing(result, recorded, span) }

  page = read_page(recorded, span)
  Fetched {
    value: Swing.of(page.value, recorded.egress, recorded.outline.totals),
    is_unchanged: page.is_unchanged,
  }
}
