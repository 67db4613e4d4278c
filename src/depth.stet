// Finds how deep the port's queue would get if its buffer had no end, while looking at few of the
// slots. That's the most that any window gains, as gains.stet defines it.
//
// As for a peak, the outline gives a floor, and a ceiling for the windows that start or end in each
// page. Only the pages whose ceiling is higher are read.
import ./egress { Egress, nanobits_per_byte }
import ./gains { gain, least_buffer, level, most_gain }
import ./outline { Outline, edge, page_blocks, page_slots }
import ./peaks { Page }
import ./rows { block_slots }
import ./traffic { Span, bytes_only_grow }

// The most that a window gains is `floor`, unless one that starts and ends in `pages` gains more.
pub type DepthSearch {
  pub readonly totals: ProofOnly<List<Int>>,
  pub readonly egress: Egress,
  floor: i128,
  pub readonly pages: List<Span>,
}
  claim 0 <= @floor <= most_gain(@totals, @egress)
  claim every page in @pages { page.end <= @totals.size }
  claim every k in 0..@pages.size {
    every j in 0..k { @pages[j].end <= @pages[k].start }
  }
  claim every end in 0..=@totals.size {
    every start in 0..end {
      if gain(@totals, @egress, start, end) > @floor {
        has_slot(@pages, start) and has_slot(@pages, end - 1)
      }
    }
  }

spec fn has_slot(pages: [Span], slot: Int) -> Bool {
  any page in pages { page.start <= slot < page.end }
}

pub fn DepthSearch.new(outline: Outline, egress: Egress) -> DepthSearch {
  claim result.totals == outline.totals and result.egress == egress

  floor = floor_of(outline, egress)
  var is_open = List.filled(outline.busiest.size, false)
  open_ends(outline, egress, floor, edit is_open)
  open_starts(outline, egress, floor, edit is_open)
  pages = outline.pages(is_open)
  DepthSearch { totals: outline.totals, egress, floor, pages }
}

// The most that one slot gains, or any whole blocks do.
fn floor_of(outline: Outline, egress: Egress) -> i128 {
  spec totals = outline.totals
  claim 0 <= result <= most_gain(totals, egress)

  proof gains.slots_gain(totals, egress)
  busiest = outline.busiest.max() else 0
  var most = max(egress.backlog(busiest, 1), 0), lowest = i128(0)
  for block in 0..outline.blocks() {
    invariant 0 <= most <= most_gain(totals, egress)
    invariant any start in 0..=edge(block, totals.size) { lowest == level(totals, egress, start) }

    here = level_at(outline, egress, block + 1)
    lowest = min(lowest, here)
    most = max(most, here - lowest)
  }

  most
}

// Opens each page in which a window that gains more than the floor might end.
fn open_ends(outline: Outline, egress: Egress, floor: i128, edit is_open: [Bool]) {
  require is_open.size == outline.busiest.size
  spec totals = outline.totals
  claim every end in 1..=totals.size {
    is_open[(end - 1) / page_slots] or limits_to(totals, egress, end, floor)
  }

  var before = i128(0)
  for block in 0..outline.blocks() {
    invariant limits_to(totals, egress, edge(block, totals.size), before)
    invariant every end in 1..=edge(block, totals.size) {
      is_open[(end - 1) / page_slots] or limits_to(totals, egress, end, floor)
    }

    inside = ceiling_in(outline, egress, block)
    if before + inside > floor { is_open[block / page_blocks] = true }
    before = max(before + gain_across(outline, egress, block), inside)
  }
}

// No window that ends here gains more than `most`.
spec fn limits_to(totals: [Int], egress: Egress, end: Int, most: Int) -> Bool {
  every start in 0..=end { gain(totals, egress, start, end) <= most }
}

// Also opens each page in which one might start.
fn open_starts(outline: Outline, egress: Egress, floor: i128, edit is_open: [Bool]) {
  require is_open.size == outline.busiest.size
  spec totals = outline.totals
  claim every page, was_open in old is_open {
    if was_open { is_open[page] }
  }

  claim every start in 0..totals.size {
    is_open[start / page_slots] or limits_from(totals, egress, start, floor)
  }

  var after = i128(0)
  for block in reverse 0..outline.blocks() {
    invariant limits_from(totals, egress, edge(block, totals.size), after)
    invariant every start in edge(block, totals.size)..totals.size {
      is_open[start / page_slots] or limits_from(totals, egress, start, floor)
    }

    inside = ceiling_in(outline, egress, block)
    if inside + after > floor { is_open[block / page_blocks] = true }
    after = max(gain_across(outline, egress, block) + after, inside)
  }
}

// No window that starts here gains more than `most`.
spec fn limits_from(totals: [Int], egress: Egress, start: Int, most: Int) -> Bool {
  every end in start..=totals.size { gain(totals, egress, start, end) <= most }
}

// No window inside a block gains more than the block's bytes, or than if all of its slots were as
// busy as the page's busiest.
fn ceiling_in(outline: Outline, egress: Egress, block: Size) -> i128 {
  require block < outline.blocks()
  spec totals = outline.totals
  spec first = block * block_slots
  spec last = edge(block + 1, totals.size)
  claim every end in first..=last {
    every start in first..=end { gain(totals, egress, start, end) <= result }
  }

  bytes = outline.arrived[block + 1] - outline.arrived[block]
  in_one_slot = max(egress.backlog(outline.busiest[block / page_blocks], 1), 0)
  prove every end in first..=last {
    every start in first..=end {
      gain(totals, egress, start, end) <= bytes * nanobits_per_byte
    }
  } by {
    bytes_only_grow(totals)
    gains.gain_is_of_bytes(totals, egress, start, end)
  }

  prove every end in first..=last {
    every start in first..=end {
      gain(totals, egress, start, end) <= in_one_slot * block_slots
    }
  } by {
    slots_limit_gain(totals, egress, start, end, in_one_slot)
  }

  min(egress.backlog(bytes, 0), in_one_slot * block_slots)
}

proof fn slots_limit_gain(totals: [Int], egress: Egress, start: Int, end: Int, most: Int) {
  require 0 <= start <= end <= totals.size
  require every t in start..end {
    totals[t] * 8_000_000_000 - egress.bits_per_second * egress.slot_ns <= most
  }

  decreases end - start
  claim gain(totals, egress, start, end) <= most * (end - start)

  if start < end { slots_limit_gain(totals, egress, start, end - 1, most) }
}

fn gain_across(outline: Outline, egress: Egress, block: Size) -> i128 {
  level_at(outline, egress, block + 1) - level_at(outline, egress, block)
}

fn level_at(outline: Outline, egress: Egress, block: Size) -> i128 {
  claim result == level(outline.totals, egress, edge(block, outline.slots))

  egress.backlog(outline.arrived[block], min(block * block_slots, outline.slots))
}

// All that's kept of a page: its lowest and highest levels, and the most that a window gains in it.
pub data Swing { lowest: i128, highest: i128, gain: i128 }

pub spec fn Swing.is_of(self, totals: [Int], egress: Egress, first: Int, last: Int) -> Bool {
  (every t in first..=last { @lowest <= level(totals, egress, t) <= @highest })
    and (any t in first..=last { @lowest == level(totals, egress, t) })
    and (any t in first..=last { @highest == level(totals, egress, t) })
    and @gain <= most_gain(totals, egress)
    and every end in first..=last {
      every start in first..=end { gain(totals, egress, start, end) <= @gain }
    }
}

pub fn Swing.of(page: Page, egress: Egress, totals: ProofOnly<List<Int>>) -> Swing {
  spec is_read = page.is_of(totals) and page.span.end <= totals.size
  claim if is_read { result.is_of(totals, egress, page.span.start, page.span.end) }

  first = page_level(page, egress, 0, totals)
  var swing = Swing { lowest: first, highest: first, gain: 0 }
  for k in 1..page.arrived.size {
    invariant if is_read {
      swing.is_of(totals, egress, page.span.start, page.span.start + k - 1)
    }

    here = page_level(page, egress, k, totals)
    swing.lowest = min(swing.lowest, here)
    swing.highest = max(swing.highest, here)
    swing.gain = max(swing.gain, here - swing.lowest)
  }

  swing
}

inline fn page_level(page: Page, egress: Egress, k: Size, totals: ProofOnly<List<Int>>) -> i128 {
  claim if page.is_of(totals) { result == level(totals, egress, page.span.start + k) }

  egress.backlog(page.arrived[k], page.span.start + k)
}

pub spec fn DepthSearch.has_swings(self, swings: [Swing]) -> Bool {
  swings.size == @pages.size
    and every k, page in @pages { swings[k].is_of(@totals, @egress, page.start, page.end) }
}

// The depth in whole bytes, given the swing of each of the search's pages.
pub fn DepthSearch.finish(self, swings: [Swing]) -> Int {
  claim if @has_swings(swings) { result == least_buffer(@totals, @egress) }

  proof gains.slots_gain(@totals, @egress)
  var most = @floor, lowest = i128(0)
  for k, swing in swings {
    invariant most >= @floor
    invariant if @has_swings(swings) { most <= most_gain(@totals, @egress) }
    invariant if @has_swings(swings) and k < swings.size {
      any start in 0..=@pages[k].start { lowest == level(@totals, @egress, start) }
    }

    invariant every done in 0..k {
      lowest <= swings[done].lowest
        and swings[done].gain <= most
        and every j in 0..done { swings[done].highest - swings[j].lowest <= most }
    }

    most = max(most, max(swing.gain, swing.highest - lowest))
    lowest = min(lowest, swing.lowest)
  }

  prove if @has_swings(swings) {
    every end in 0..=@totals.size {
      every start in 0..end { gain(@totals, @egress, start, end) <= most }
    }
  }

  Int((most + nanobits_per_byte - 1) / nanobits_per_byte)
}
