// Fetches pages of running totals, for the searches that look outside the stretches.
import cores
import ./fetched { Fetched }
import ./peaks { Page }
import ./recording { Recording }
import ./traffic { Span }

pub spec fn is_page(read: Fetched<Page>, recorded: Recording, span: Span) -> Bool {
  read.value.span == span
    and if read.is_unchanged {
      read.value.is_of(recorded.outline.totals)
    } else {
      not recorded.is_in_memory()
    }
}

pub fn read_pages(recorded: Recording, spans: [Span]) -> List<Fetched<Page>> {
  claim if succeeds {
    result.size == spans.size and every k, read in result { is_page(read, recorded, spans[k]) }
  }

  cores.map(spans, span => read_page(recorded, span))
}

pub fn read_page(recorded: Recording, span: Span) -> Fetched<Page> {
  claim if succeeds { is_page(result, recorded, span) }

  totals = recorded.totals(span)
  Fetched { value: Page(recorded.outline, span, totals.value), is_unchanged: totals.is_unchanged }
}
