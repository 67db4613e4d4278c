// Finds the peak at a window length while looking at few of the slots. The outline gives a floor
// for the peak and a ceiling for the windows that start in each page, and windows are only slid
// over the pages whose ceiling is higher.
import parallel
import ./outline { Outline, page_blocks, page_slots }
import ./rows { block_slots }
import ./traffic { Span }
import ./windows { Length }

// The peak is `floor`, unless a window that starts in a page marked `is_open` holds more.
pub type Search { length: Length, floor: Int, is_open: List<Bool> }

// Some window of this length has to hold at least `known_bytes`.
pub fn Search.new(outline: Outline, length: Length, known_bytes: Int) -> Search {
  require length <= outline.slots

  // Any slot, or any blocks that are no longer than the window, lie inside some window.
  blocks = length / block_slots
  whole_blocks =
    windows.peak(outline.arrived[..outline.arrived.size - blocks], outline.arrived[blocks..])
  floor = max(known_bytes, max(whole_blocks, outline.busiest.max() else 0))

  pages = (outline.slots - length + 1).ceil_div(page_slots)
  Search {
    length,
    floor,
    is_open: List.filled_by(pages, page => may_beat(outline, length, page, floor)),
  }
}

// Whether a window that starts in this page might hold more than these bytes.
fn may_beat(outline: Outline, length: Length, page: Size, bytes: Int) -> Bool {
  if length <= page_slots {
    busiest = outline.busiest[page..].first_items(2).max() else panic("the page is there")
    if i128(busiest) * length <= bytes { return false }
  }

  // A window that starts in one block lies inside this many.
  reach = (block_slots - 1 + length).ceil_div(block_slots)
  last = outline.blocks()
  for block in page * page_blocks..min((page + 1) * page_blocks, last) {
    if outline.arrived[min(block + reach, last)] - outline.arrived[block] > bytes { return true }
  }

  false
}

// The starts of the windows that have to be tried in this page, if there are any.
fn Search.starts_in(self, outline: Outline, page: Size) -> Span? {
  if page >= @is_open.size or not @is_open[page] { return none }
  Span { start: page * page_slots, end: min((page + 1) * page_slots, outline.slots - @length + 1) }
}

// The pages in which those windows start or end, in order.
pub fn pages_to_read(outline: Outline, searches: [Search]) -> List<Span> {
  var is_needed = List.filled(outline.busiest.size, false)
  for search in searches {
    for page in 0..search.is_open.size {
      starts = search.starts_in(outline, page) else continue
      is_needed[page] = true
      is_needed[(starts.start + search.length - 1) / page_slots] = true
      is_needed[(starts.end + search.length - 2) / page_slots] = true
    }
  }

  var pages = List<Span>()
  for page, is_set in is_needed {
    if is_set {
      pages.push(Span {
        start: page * page_slots,
        end: min((page + 1) * page_slots, outline.slots),
      })
    }
  }

  pages
}

// `arrived[k]` is the capture's bytes before the slot `span.start + k`, up to the span's end.
pub data Page { span: Span, arrived: List<Int> }

// `totals` has the bytes in each of the span's slots.
pub fn Page.new(outline: Outline, span: Span, totals: [Int]) -> Page {
  var arrived = List.filled(totals.size + 1, outline.arrived[span.start / block_slots])
  for k, total in totals { arrived[k + 1] = arrived[k] + total }
  Page { span, arrived }
}

// The peak of each search, given the pages that `pages_to_read` asked for.
pub fn finish(outline: Outline, searches: [Search], pages: [Page]) -> List<Int> {
  var positions = List.filled(outline.busiest.size, pages.size)
  for position, page in pages { positions[page.span.start / page_slots] = position }

  // Each page is taken at every length before the next, while it's in the cache.
  parallel.fold(
    pages.size,
    32,
    searches.map(search => search.floor),
    (edit peaks, position) => {
      page = pages[position]
      for i, search in searches {
        starts = search.starts_in(outline, page.span.start / page_slots) else continue
        var start = starts.start
        while start < starts.end {
          last_page = pages[positions[(start + search.length - 1) / page_slots]]
          after = last_page.arrived[start + search.length - last_page.span.start..].first_items(
            starts.end - start
          )
          before = page.arrived[start - starts.start..][..after.size]
          peaks[i] = max(peaks[i], windows.peak(before, after))
          start += after.size
        }
      }
    },
    (edit peaks, take others) => {
      for i, edit peak in peaks { peak = max(peak, others[i]) }
    },
  )
}
