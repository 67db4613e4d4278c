// Finds the peak at a window length while looking at few of the slots. The outline gives a floor
// for the peak and a ceiling for the windows that start in each page, and windows are only slid
// over the pages whose ceiling is higher.
import parallel
import ./egress { ByteCount }
import ./outline { Outline, edge, page_blocks, page_slots }
import ./rows { block_slots }
import ./traffic { Span, bytes_before, bytes_only_grow, held, slots_add_up }
import ./windows { Length, peak_of }

// The pages are shared among the cores in this many parts.
const parts = 32

// The peak is `floor`, unless a window that starts in a page marked `is_open` holds more.
pub type PeakSearch { pub readonly length: Length, floor: Int, is_open: List<Bool> }

pub spec fn PeakSearch.is_right_for(self, totals: [Int]) -> Bool {
  @length <= totals.size
    and 0 <= @floor <= peak_of(totals, @length)
    and @is_open.size == (totals.size - @length + 1).ceil_div(page_slots)
    and every start in 0..=totals.size - @length {
      @is_open[start / page_slots] or held(totals, start, start + @length) <= @floor
    }
}

// Some window of this length has to hold at least `known_bytes`.
pub fn PeakSearch.new(outline: Outline, length: Length, known_bytes: Int) -> PeakSearch {
  require length <= outline.slots
  claim result.length == length
  claim if known_bytes <= peak_of(outline.totals, length) { result.is_right_for(outline.totals) }

  floor = max(known_bytes, floor_of(outline, length))
  pages = (outline.slots - length + 1).ceil_div(page_slots)
  PeakSearch {
    length,
    floor,
    is_open: List.filled_by(pages, page => may_beat(outline, length, page, floor)),
  }
}

// Any slot, or any blocks that are no longer than the window, lie inside some window.
fn floor_of(outline: Outline, length: Length) -> Int {
  require length <= outline.slots
  claim 0 <= result <= peak_of(outline.totals, length)

  spec totals = outline.totals
  proof bytes_only_grow(totals)
  blocks = length / block_slots
  (before, after) = (outline.arrived[..outline.arrived.size - blocks], outline.arrived[blocks..])

  prove every t, total in totals { total <= peak_of(totals, length) } by {
    shorter_holds_less(totals, length, t, t + 1)
  }

  max(windows.peak(before, after), outline.busiest.max() else 0)
}

proof fn shorter_holds_less(totals: [Int], length: Int, start: Int, end: Int) {
  require 0 <= start <= end <= totals.size, end - start <= length <= totals.size
  require every total in totals { total >= 0 }
  claim held(totals, start, end) <= peak_of(totals, length)

  bytes_only_grow(totals)
}

// Whether a window that starts in this page might hold more than these bytes.
fn may_beat(outline: Outline, length: Length, page: Size, bytes: Int) -> Bool {
  claim result or every start in 0..=outline.slots - length {
    if start / page_slots == page { held(outline.totals, start, start + length) <= bytes }
  }

  spec totals = outline.totals
  if length <= page_slots {
    busiest = outline.busiest[page..].first_items(2).max() else panic("the page is there")
    prove every start in 0..=outline.slots - length {
      if start / page_slots == page { held(totals, start, start + length) <= busiest * length }
    } by {
      prove every t in start..start + length { totals[t] <= busiest }
    }

    if i128(busiest) * length <= bytes { return false }
  }

  // A window that starts in one block lies inside this many.
  reach = (block_slots - 1 + length).ceil_div(block_slots)
  last = outline.blocks()
  proof bytes_only_grow(totals)
  for block in page * page_blocks..min((page + 1) * page_blocks, last) {
    invariant every start in page * page_slots..block * block_slots {
      if start + length <= outline.slots { held(totals, start, start + length) <= bytes }
    }

    if outline.arrived[min(block + reach, last)] - outline.arrived[block] > bytes { return true }
  }

  false
}

// The starts of the windows that have to be tried in this page, if there are any.
fn PeakSearch.starts_in(self, outline: Outline, page: Size) -> Span? {
  if page >= @is_open.size or not @is_open[page] { return none }
  Span { start: page * page_slots, end: min((page + 1) * page_slots, outline.slots - @length + 1) }
}

// Each of the spans is a page, and every page that a search has left open is among them.
pub spec fn are_enough(spans: [Span], searches: [PeakSearch], slots: Int) -> Bool {
  (every span in spans {
    span.start % page_slots == 0 and span.end == min(span.start + page_slots, slots)
  })
    and every search in searches {
      every page, is_open in search.is_open {
        if is_open {
          any span in spans { span.start == page * page_slots }
        }
      }
    }
}

// The pages in which those windows start or end, in order.
pub fn pages_to_read(outline: Outline, searches: [PeakSearch]) -> List<Span> {
  claim are_enough(result, searches, outline.slots)

  var is_needed = List.filled(outline.busiest.size, false)
  for i, search in searches {
    invariant every done in searches[..i] { has_marked(is_needed, done, done.is_open.size) }

    for page in 0..search.is_open.size {
      invariant has_marked(is_needed, search, page)

      starts = search.starts_in(outline, page) else continue
      is_needed[page] = true
      is_needed[(starts.start + search.length - 1) / page_slots] = true
      is_needed[(starts.end + search.length - 2) / page_slots] = true
    }
  }

  outline.pages(is_needed)
}

spec fn has_marked(is_needed: [Bool], search: PeakSearch, pages: Int) -> Bool {
  every page in 0..pages {
    if search.is_open.get(page) == true { is_needed.get(page) == true }
  }
}

// `arrived[k]` is the capture's bytes before the slot `span.start + k`, up to the span's end.
pub type Page { pub readonly span: Span, pub readonly arrived: List<Int> }
  claim every bytes in @arrived { bytes >= 0 }

pub spec fn Page.is_of(self, totals: [Int]) -> Bool {
  @arrived.size == @span.end - @span.start + 1
    and every k, bytes in @arrived { bytes == bytes_before(totals, @span.start + k) }
}

// `totals` has the bytes in each of the span's slots.
pub fn Page.new(outline: Outline, span: Span, totals: [Int]) -> Page {
  require span.start % block_slots == 0, span.end <= outline.slots
  claim result.span == span
  claim if totals == outline.totals[span.start..span.end] { result.is_of(outline.totals) }

  var arrived = List.filled(totals.size + 1, outline.arrived[span.start / block_slots])
  for k, total in totals {
    invariant if totals == outline.totals[span.start..span.end] {
      every done in 0..=k {
        arrived[done] == bytes_before(outline.totals, span.start + done)
      }
    }

    arrived[k + 1] = ByteCount(arrived[k] + total)
  }

  Page { span, arrived }
}

// The peak of each search, given the pages that `pages_to_read` asked for.
pub fn finish(outline: Outline, searches: [PeakSearch], pages: [Page]) -> List<Int> {
  spec totals = outline.totals
  claim result.size == searches.size
  claim if are_enough(pages.map(page => page.span), searches, outline.slots)
      and (every page in pages { page.is_of(totals) }) {
    every i, search in searches {
      if search.is_right_for(totals) { result[i] == peak_of(totals, search.length) }
    }
  }

  var positions = List.filled(outline.busiest.size, pages.size)
  for position, page in pages { positions[page.span.start / page_slots] = position }

  part_pages = pages.size.ceil_div(parts)
  found = parallel.filled_by(parts, part => {
    first = min(part * part_pages, pages.size)
    slide_over_pages(
      outline,
      searches,
      pages,
      positions,
      first,
      min(first + part_pages, pages.size),
    )
  })

  spec is_read = are_read(pages, totals)
  var peaks = searches.map(search => search.floor)
  for part, others in found {
    invariant if is_read {
      every i, search in searches {
        peaks[i] >= search.floor
          and is_best_of(peaks[i], search, totals, pages, 0, min(part * part_pages, pages.size))
      }
    }

    peaks = List.filled_by(peaks.size, i => max(peaks[i], others[i]))
  }

  prove if are_enough(pages.map(page => page.span), searches, outline.slots) and is_read {
    every i, search in searches {
      if search.is_right_for(totals) {
        every start in 0..=totals.size - search.length {
          held(totals, start, start + search.length) <= peaks[i]
        }
      }
    }
  }

  peaks
}

spec fn are_read(pages: [Page], totals: [Int]) -> Bool {
  every page in pages { page.is_of(totals) and page.span.start % page_slots == 0 }
}

// `most` isn't above the peak, and no window that has to be tried in these pages holds more.
spec fn is_best_of(
  most: Int,
  search: PeakSearch,
  totals: [Int],
  pages: [Page],
  first: Int,
  end: Int,
) -> Bool {
  if search.is_right_for(totals) {
    most <= peak_of(totals, search.length) and every position, page in pages {
      if first <= position < end {
        limits_page(most, search, totals, page.span.start / page_slots)
      }
    }
  }
}

spec fn limits_page(most: Int, search: PeakSearch, totals: [Int], page: Int) -> Bool {
  if search.is_open.get(page) == true {
    every start in page * page_slots
        ..min((page + 1) * page_slots, totals.size - search.length + 1) {
      held(totals, start, start + search.length) <= most
    }
  }
}

// Each page is taken at every length before the next, while it's in the cache.
fn slide_over_pages(
  outline: Outline,
  searches: [PeakSearch],
  pages: [Page],
  positions: [Int],
  first: Size,
  end: Size,
) -> List<Int> {
  spec totals = outline.totals
  claim result.size == searches.size
  claim if are_read(pages, totals) {
    every i, search in searches { is_best_of(result[i], search, totals, pages, first, end) }
  }

  var peaks = List.filled(searches.size, 0)
  for position in first..end {
    for i, search in searches {
      invariant if are_read(pages, totals) {
        every k, other in searches {
          is_best_of(peaks[k], other, totals, pages, first, position + Int(k < i))
        }
      }

      peaks[i] = max(peaks[i], search.slide(outline, pages[position], pages, positions))
    }
  }

  peaks
}

// The most in any window that has to be tried in this page. It may end in either of two others.
fn PeakSearch.slide(self, outline: Outline, page: Page, pages: [Page], positions: [Int]) -> Int {
  spec totals = outline.totals
  spec is_read =
    are_read(pages, totals) and page.is_of(totals) and page.span.start % page_slots == 0
  claim if is_read and @is_right_for(totals) {
    result <= peak_of(totals, @length)
      and limits_page(result, self, totals, page.span.start / page_slots)
  }

  starts = @starts_in(outline, page.span.start / page_slots) else return 0
  var start = starts.start, most = 0
  while start < starts.end {
    invariant if is_read {
      most <= peak_of(totals, @length)
        and every done in starts.start..start { held(totals, done, done + @length) <= most }
    }

    last_page = pages[positions[(start + @length - 1) / page_slots]]
    after =
      last_page.arrived[start + @length - last_page.span.start..].first_items(starts.end - start)
    before = page.arrived[start - starts.start..][..after.size]
    here = windows.peak(before, after)

    most = max(most, here)
    start += after.size
  }

  most
}
