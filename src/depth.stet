// Finds how deep the port's queue would get if its buffer had no end, while looking at few of the
// slots. That's the most that any window gains, where a window's *gain* is its bytes less what the
// port can send in that time. Unlike the outline's, the gains here are exact, and in nanobits.
//
// As for a peak, the outline gives a floor, and a ceiling for the windows that start or end in each
// page. Only the pages whose ceiling is higher are read.
import ./egress { Egress, nanobits_per_byte }
import ./outline { Outline, page_blocks, page_slots }
import ./peaks { Page }
import ./rows { block_slots }
import ./traffic { Span }

// The most that a window gains is `floor`, unless one that starts and ends in `pages` gains more.
pub data Search { floor: i128, pages: List<Span> }

pub fn Search.new(outline: Outline, egress: Egress) -> Search {
  floor = floor_of(outline, egress)
  var is_open = List.filled(outline.busiest.size, false)
  open_ends(outline, egress, floor, edit is_open)
  open_starts(outline, egress, floor, edit is_open)
  Search { floor, pages: outline.pages(is_open) }
}

// The most that one slot gains, or any whole blocks do.
fn floor_of(outline: Outline, egress: Egress) -> i128 {
  var most = max(egress.backlog(outline.busiest.max() else 0, 1), 0), lowest = i128(0)
  for block in 0..outline.blocks() {
    here = level_at(outline, egress, block + 1)
    lowest = min(lowest, here)
    most = max(most, here - lowest)
  }

  most
}

// Opens each page in which a window that gains more than the floor might end.
fn open_ends(outline: Outline, egress: Egress, floor: i128, edit is_open: [Bool]) {
  var before = i128(0)  // No window that ends where the block starts gains more.
  for block in 0..outline.blocks() {
    inside = ceiling_in(outline, egress, block)
    if before + inside > floor { is_open[block / page_blocks] = true }
    before = max(before + gain_across(outline, egress, block), inside)
  }
}

// The same, for where one might start.
fn open_starts(outline: Outline, egress: Egress, floor: i128, edit is_open: [Bool]) {
  var after = i128(0)  // No window that starts where the block ends gains more.
  for block in reverse 0..outline.blocks() {
    inside = ceiling_in(outline, egress, block)
    if inside + after > floor { is_open[block / page_blocks] = true }
    after = max(gain_across(outline, egress, block) + after, inside)
  }
}

// No window inside a block gains more than the block's bytes, or than if all of its slots were as
// busy as the page's busiest.
fn ceiling_in(outline: Outline, egress: Egress, block: Size) -> i128 {
  bytes = outline.arrived[block + 1] - outline.arrived[block]
  in_one_slot = max(egress.backlog(outline.busiest[block / page_blocks], 1), 0)
  min(egress.backlog(bytes, 0), in_one_slot * block_slots)
}

fn gain_across(outline: Outline, egress: Egress, block: Size) -> i128 {
  level_at(outline, egress, block + 1) - level_at(outline, egress, block)
}

// The gain from the capture's start to this block's, or to the capture's end if that's sooner.
fn level_at(outline: Outline, egress: Egress, block: Size) -> i128 {
  egress.backlog(outline.arrived[block], min(block * block_slots, outline.slots))
}

// All that's kept of a page: its lowest and highest levels, and the most that a window gains in it.
pub data Swing { lowest: i128, highest: i128, gain: i128 }

pub fn Swing.of(page: Page, egress: Egress) -> Swing {
  first = egress.backlog(page.arrived[0], page.span.start)
  var swing = Swing { lowest: first, highest: first, gain: 0 }
  for k, bytes in page.arrived {
    here = egress.backlog(bytes, page.span.start + k)
    swing.lowest = min(swing.lowest, here)
    swing.highest = max(swing.highest, here)
    swing.gain = max(swing.gain, here - swing.lowest)
  }

  swing
}

// The depth in whole bytes, given the swing of each of the search's pages.
pub fn Search.finish(self, swings: [Swing]) -> Int {
  var most = @floor, lowest = i128(0)
  for swing in swings {
    most = max(most, max(swing.gain, swing.highest - lowest))
    lowest = min(lowest, swing.lowest)
  }

  Int((most + nanobits_per_byte - 1) / nanobits_per_byte)
}
