// A few numbers for each block of slots. They're enough to rule out most of a capture, so that only
// the rest has to be looked at slot by slot.
//
// A window's *gain* is its bytes less what the port sends in that time, and it exceeds its
// allowance if that's more than the buffer. Gains here may be too high, which only costs time.
import ./egress { ByteCount, Egress }
import ./rows { block_slots }
import ./traffic { Span }

pub const page_blocks = 8
pub const page_slots = page_blocks * block_slots

const most_drain = Int.max_value() / (2 * block_slots)

// Bytes that the port can send in every slot. They're rounded down, and a block's worth fits.
pub type Drain = Int where 0 <= it <= most_drain

pub fn drain_of(egress: Egress) -> Drain {
  Int(min(egress.allowance(1) - egress.buffer_bytes, most_drain))
}

// Of a run of slots in one block: their bytes, the most in any one, and the most that a window
// gains if it starts with them, ends with them or is anywhere among them.
pub data Sketch {
  slots: Size,
  bytes: ByteCount,
  busiest: ByteCount,
  first_gain: ByteCount,
  last_gain: ByteCount,
  any_gain: ByteCount,
}

// `totals` has each slot's bytes.
pub simd fn Sketch.of(totals: [Int], drain: Drain) -> Sketch {
  require totals.size <= block_slots

  // These sums aren't used if a total is so large that they could wrap.
  var bytes = 0, busiest = 0, surplus = 0
  for total in totals {
    bytes +%= total
    busiest = max(busiest, total)
    surplus +%= max(total -% drain, 0)
  }

  // No window gains more than the surplus, which is close enough unless there's a burst.
  if busiest > most_drain or surplus > drain { return exact_sketch(totals, drain, busiest) }
  (first_gain, last_gain, any_gain) = (surplus, surplus, surplus)
  Sketch { slots: totals.size, bytes, busiest, first_gain, last_gain, any_gain }
}

fn exact_sketch(totals: [Int], drain: Drain, busiest: ByteCount) -> Sketch {
  var bytes = 0, first_gain = 0, last_gain = 0, any_gain = 0
  for k, total in totals {
    bytes += total
    first_gain = max(first_gain, bytes - drain * (k + 1))
    last_gain = max(last_gain + total - drain, 0)
    any_gain = max(any_gain, last_gain)
  }

  Sketch { slots: totals.size, bytes, busiest, first_gain, last_gain, any_gain }
}

pub type Outline {
  pub readonly slots: Size = 0,
  pub readonly arrived: List<Int> = [0],  // The bytes before each block, and then all of them.
  pub readonly busiest: List<Int> = [],   // The most bytes in any slot of each page.
}

pub fn Outline.blocks(self) -> Size { @arrived.size - 1 }

pub fn Outline.bytes(self) -> ByteCount { @arrived[@blocks()] }

// The span has to be of whole blocks, though the capture's last can be short.
pub fn Outline.bytes_in(self, span: Span) -> Int {
  @arrived[span.end.ceil_div(block_slots)] - @arrived[span.start / block_slots]
}

// `first_gain` is the most that a window gains from the block's start to a point inside it. `room`
// is the most that one can gain from the block's end on, and leave none of the block in an episode.
data Edges { first_gain: ByteCount, room: Int }

// `gain` is the most that a window gains up to the last slot so far, as an endless queue would.
pub type Outliner {
  pub readonly drain: Drain,
  buffer_bytes: ByteCount,
  pub readonly outline: Outline = Outline {},
  edges: List<Edges> = [],
  gain: ByteCount = 0,
  is_block_over: Bool = false,
}

pub fn Outliner.new(egress: Egress) -> Outliner {
  Outliner { drain: drain_of(egress), buffer_bytes: egress.buffer_bytes }
}

pub fn Outliner.add(edit self, sketch: Sketch) {
  require 1 <= sketch.slots <= block_slots - @outline.slots % block_slots

  block = @outline.slots / block_slots
  earlier_slots = @outline.slots % block_slots
  if @outline.slots % page_slots == 0 { @outline.busiest.push(0) }
  if earlier_slots == 0 {
    @outline.arrived.push(@outline.bytes())
    @edges.push(Edges { first_gain: 0, room: 0 })
    @is_block_over = false
  }

  if max(sketch.any_gain, @gain + sketch.first_gain) > @buffer_bytes { @is_block_over = true }
  @gain = max(sketch.last_gain, @gain + sketch.bytes - @drain * sketch.slots)
  @edges[block] = Edges {
    first_gain: max(@edges[block].first_gain, @gain_in(block, earlier_slots) + sketch.first_gain),
    room: if @is_block_over { -1 } else { @buffer_bytes - @gain },
  }

  edit busiest = @outline.busiest[block / page_blocks]
  busiest = max(busiest, sketch.busiest)
  @outline.arrived[block + 1] += sketch.bytes
  @outline.slots += sketch.slots
}

// Also returns the *stretches*: runs of whole blocks, in order, such that every window that exceeds
// its allowance lies inside one. They don't touch, so each can be examined as if it were all of
// the capture.
pub fn Outliner.finish(take self) -> (Outline, List<Span>) {
  var stretches = List<Span>(), gain_after = 0
  for block in reverse 0..@outline.blocks() {
    (start, end) = (block * block_slots, min((block + 1) * block_slots, @outline.slots))
    if gain_after > @edges[block].room {
      if edit stretches.last() is some(later) and later.start == end {
        later.start = start
      } else {
        stretches.push(Span { start, end })
      }
    }

    gain_after = max(@edges[block].first_gain, @gain_in(block, end - start) + gain_after)
  }

  stretches.reverse()
  (take @outline, stretches)
}

// The gain across a block that has this many slots so far.
fn Outliner.gain_in(self, block: Size, slots: Size) -> Int {
  @outline.arrived[block + 1] - @outline.arrived[block] - @drain * slots
}
