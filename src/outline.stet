// A few numbers for each block of slots. They're enough to rule out most of a capture, so that only
// the rest has to be looked at slot by slot.
//
// A window's *gain* is its bytes less what the port sends in that time, and it exceeds its
// allowance if that's more than the buffer. Gains here may be too high, which only costs time.
import ./egress { ByteCount, Egress }
import ./rows { block_slots }
import ./traffic { Span, bytes_before, bytes_only_grow, held, slots_add_up }

pub const page_blocks = 8
pub const page_slots = page_blocks * block_slots

const most_drain = Int.max_value() / (2 * block_slots)

// Bytes that the port can send in every slot. They're rounded down, and a block's worth fits.
pub type Drain = Int where 0 <= it <= most_drain

pub fn drain_of(egress: Egress) -> Drain {
  claim result * 8_000_000_000 <= egress.bits_per_second * egress.slot_ns

  Int(min(egress.allowance(1) - egress.buffer_bytes, most_drain))
}

// A window's gain is how far this rises across it. It's in bytes and goes by the rounded drain,
// where `gains.level` is exact and in nanobits.
spec fn rough_level(totals: [Int], drain: Int, slot: Int) -> Int {
  bytes_before(totals, slot) - drain * slot
}

// No window that starts here, and ends by `last`, gains more than `most`.
spec fn limits_from(totals: [Int], drain: Int, start: Int, last: Int, most: Int) -> Bool {
  every end in start..=last {
    rough_level(totals, drain, end) - rough_level(totals, drain, start) <= most
  }
}

// No window that ends here gains more than `most`.
spec fn limits_to(totals: [Int], drain: Int, end: Int, most: Int) -> Bool {
  every start in 0..=end {
    rough_level(totals, drain, end) - rough_level(totals, drain, start) <= most
  }
}

// No window that ends with one of the slots from `first` up to `last` gains more than `most`.
spec fn limits_among(totals: [Int], drain: Int, first: Int, last: Int, most: Int) -> Bool {
  every end in first + 1..=last { limits_to(totals, drain, end, most) }
}

// Of a run of slots in one block: their bytes, the most in any one, and the most that a window
// gains if it starts with them, ends with them or is anywhere among them.
pub type Sketch {
  pub readonly totals: ProofOnly<List<Int>>,
  pub readonly drain: ProofOnly<Int>,
  pub readonly slots: Size,
  pub readonly bytes: ByteCount,
  busiest: ByteCount,
  first_gain: ByteCount,
  last_gain: ByteCount,
  any_gain: ByteCount,
}
  claim @slots == @totals.size and @bytes == @totals.sum() and is_busiest(@totals, @busiest)
  claim limits_from(@totals, @drain, 0, @slots, @first_gain)
  claim limits_to(@totals, @drain, @slots, @last_gain)
  claim limits_among(@totals, @drain, 0, @slots, @any_gain)

spec fn is_busiest(totals: [Int], most: Int) -> Bool {
  (every total in totals { 0 <= total <= most }) and (most == 0 or totals.has(most))
}

// `totals` has each slot's bytes.
pub simd fn Sketch.of(totals: [Int], drain: Drain) -> Sketch {
  require totals.size <= block_slots
  claim result.totals == totals and result.drain == drain

  // These sums aren't used if a total is so large that they could wrap.
  var bytes = 0, least = 0, busiest = 0, surplus = 0
  for k, total in totals {
    invariant least <= 0 and if least == 0 { is_busiest(totals[..k], busiest) }
    invariant if least == 0 and busiest <= most_drain {
      bytes == totals[..k].sum()
        and 0 <= surplus <= bytes <= k * most_drain
        and surplus == surplus_of(totals[..k], drain)
    }

    bytes +%= total
    least = min(least, total)
    busiest = max(busiest, total)
    surplus +%= max(total -% drain, 0)
  }

  if least < 0 { panic("a slot's total is a sum of counts") }

  // No window gains more than the surplus, which is close enough unless there's a burst.
  if busiest > most_drain or surplus > drain { return exact_sketch(totals, drain, busiest) }
  proof surplus_limits_gains(totals, drain)
  Sketch {
    totals: proof_only(totals),
    drain: proof_only(drain),
    slots: totals.size,
    bytes,
    busiest,
    first_gain: surplus,
    last_gain: surplus,
    any_gain: surplus,
  }
}

spec fn surplus_of(totals: [Int], drain: Int) -> Int { totals.sum(total => max(total - drain, 0)) }

proof fn surplus_limits_gains(totals: [Int], drain: Int) {
  claim limits_among(totals, drain, -1, totals.size, surplus_of(totals, drain))

  prove every end in 0..=totals.size {
    limits_to(totals, drain, end, surplus_of(totals[..end], drain))
  }
}

fn exact_sketch(totals: [Int], drain: Drain, busiest: ByteCount) -> Sketch {
  proved require is_busiest(totals, busiest)
  claim result.totals == totals and result.drain == drain

  var bytes = 0, first_gain = 0, last_gain = 0, any_gain = 0
  for k, total in totals {
    invariant bytes == bytes_before(totals, k)

    // The gains are those of a sketch of the slots so far.
    invariant limits_from(totals, drain, 0, k, first_gain)
    invariant limits_to(totals, drain, k, last_gain)
    invariant limits_among(totals, drain, 0, k, any_gain)

    bytes += total
    first_gain = max(first_gain, bytes - drain * (k + 1))
    last_gain = max(last_gain + total - drain, 0)
    any_gain = max(any_gain, last_gain)
  }

  Sketch {
    totals: proof_only(totals),
    drain: proof_only(drain),
    slots: totals.size,
    bytes,
    busiest,
    first_gain,
    last_gain,
    any_gain,
  }
}

// `totals` has the bytes in every slot that has been outlined, which only the proofs keep.
pub type Outline {
  pub readonly totals: ProofOnly<List<Int>> = proof_only([]),
  pub readonly slots: Size = 0,
  pub readonly arrived: List<Int> = [0],  // The bytes before each block, and then all of them.
  pub readonly busiest: List<Int> = [],   // The most bytes in any slot of each page.
}
  claim @totals.size == @slots and @busiest.size == @slots.ceil_div(page_slots)
  claim @arrived.size == @slots.ceil_div(block_slots) + 1
  claim every block, bytes in @arrived { bytes == bytes_before(@totals, edge(block, @slots)) }
  claim every t, total in @totals { 0 <= total <= @busiest[t / page_slots] }
  claim every most in @busiest { most == 0 or @totals.has(most) }

// Where this block starts, or the capture's end if that's sooner.
pub spec fn edge(block: Int, slots: Int) -> Int { min(block * block_slots, slots) }

pub fn Outline.blocks(self) -> Size { @arrived.size - 1 }

pub fn Outline.bytes(self) -> ByteCount {
  claim result == bytes_before(@totals, @slots)

  @arrived[@blocks()]
}

// The span has to be of whole blocks, though the capture's last can be short.
pub fn Outline.bytes_in(self, span: Span) -> Int {
  @arrived[span.end.ceil_div(block_slots)] - @arrived[span.start / block_slots]
}

// The spans of the pages that are marked, in order.
pub fn Outline.pages(self, is_marked: [Bool]) -> List<Span> {
  require is_marked.size == @busiest.size
  claim every span in result {
    span.start % page_slots == 0 and span.end == min(span.start + page_slots, @slots)
  }

  claim every k in 0..result.size {
    every j in 0..k { result[j].end <= result[k].start }
  }

  claim every page, is_set in is_marked {
    if is_set {
      any span in result { span.start == page * page_slots }
    }
  }

  var pages = List<Span>()
  for page, is_set in is_marked {
    invariant every span in pages { span.end <= page * page_slots }

    if is_set {
      pages.push(Span { start: page * page_slots, end: min((page + 1) * page_slots, @slots) })
    }
  }

  pages
}

fn Outline.add(edit self, sketch: Sketch) {
  require 1 <= sketch.slots <= block_slots - @slots % block_slots
  claim @totals == old @totals + sketch.totals

  (block, page) = (@slots / block_slots, @slots / page_slots)
  bytes = @bytes() + sketch.bytes
  if @slots % block_slots == 0 { @arrived.push(bytes) } else { @arrived[block + 1] = bytes }
  if @slots % page_slots == 0 { @busiest.push(0) }
  @busiest[page] = max(@busiest[page], sketch.busiest)
  @slots += sketch.slots
  @totals = proof_only(@totals + sketch.totals)
}

// The gain from a block's start to its end, or to the last slot so far.
fn Outline.gain_in(self, block: Size, drain: Drain) -> Int {
  require block < @blocks()
  claim result
    == rough_level(@totals, drain, edge(block + 1, @slots))
      - rough_level(@totals, drain, block * block_slots)

  @arrived[block + 1] - @arrived[block] - drain * min(block_slots, @slots - block * block_slots)
}

// `first_gain` is the most that a window gains from the block's start to a point inside it. `room`
// is the most that one can gain from the block's end on, and leave none of the block in an episode.
data Edges { first_gain: ByteCount, room: Int }

spec fn are_edges(edges: Edges, totals: [Int], drain: Int, buffer: Int, block: Int) -> Bool {
  (start, end) = (block * block_slots, edge(block + 1, totals.size))
  limits_from(totals, drain, start, end, edges.first_gain)
    and if edges.room >= 0 {
      limits_to(totals, drain, end, buffer - edges.room)
        and limits_among(totals, drain, start, end, buffer)
    }
}

// `gain` is the most that a window gains up to the last slot so far, as an endless queue would.
pub type Outliner {
  pub readonly egress: Egress,
  pub readonly drain: Drain,
  pub readonly outline: Outline = Outline {},
  edges: List<Edges> = [],
  gain: ByteCount = 0,
}
  claim @drain * 8_000_000_000 <= @egress.bits_per_second * @egress.slot_ns
  claim limits_to(@outline.totals, @drain, @outline.slots, @gain)
  claim @edges.size == @outline.arrived.size - 1
  claim every block, edges in @edges {
    are_edges(edges, @outline.totals, @drain, @egress.buffer_bytes, block)
  }

pub fn Outliner.new(egress: Egress) -> Outliner {
  claim result.egress == egress
  claim result.outline.totals == []

  Outliner { egress, drain: drain_of(egress) }
}

pub fn Outliner.add(edit self, sketch: Sketch) {
  require 1 <= sketch.slots <= block_slots - @outline.slots % block_slots
  proved require sketch.drain == @drain
  claim @outline.totals == old @outline.totals + sketch.totals
  claim @egress == old @egress and @drain == old @drain

  spec before = @outline.totals
  spec after = before + sketch.totals
  proof levels_join(before, sketch.totals, @drain)
  proof slots_add_up(sketch.totals)

  block = @outline.slots / block_slots
  is_new_block = @outline.slots % block_slots == 0
  so_far = if is_new_block { Edges { first_gain: 0, room: 0 } } else { @edges[block] }
  gain_so_far = if is_new_block { 0 } else { @outline.gain_in(block, @drain) }
  may_exceed =
    so_far.room < 0 or max(sketch.any_gain, @gain + sketch.first_gain) > @egress.buffer_bytes
  gain = max(sketch.last_gain, @gain + sketch.bytes - @drain * sketch.slots)
  edges = Edges {
    first_gain: max(so_far.first_gain, gain_so_far + sketch.first_gain),
    room: if may_exceed { -1 } else { @egress.buffer_bytes - gain },
  }

  prove limits_among(
    after,
    @drain,
    before.size,
    after.size,
    max(sketch.any_gain, @gain + sketch.first_gain),
  )
  prove are_edges(edges, after, @drain, @egress.buffer_bytes, block)

  if is_new_block { @edges.push(edges) } else { @edges[block] = edges }
  @gain = gain
  @outline.add(sketch)
}

proof fn levels_join(first: [Int], second: [Int], drain: Int) {
  claim every t in 0..=first.size {
    rough_level(first + second, drain, t) == rough_level(first, drain, t)
  }

  claim every t in first.size..=first.size + second.size {
    rough_level(first + second, drain, t)
      == rough_level(first, drain, first.size) + rough_level(second, drain, t - first.size)
  }
}

// Every window that exceeds its allowance lies inside one of the stretches. They're in order and
// don't touch, so each can be examined as if it were all of the capture.
pub spec fn are_stretches(stretches: [Span], totals: [Int], egress: Egress) -> Bool {
  (every stretch in stretches { is_of_whole_blocks(stretch, totals.size) })
    and (every i in 1..stretches.size { stretches[i - 1].end < stretches[i].start })
    and every end in 0..=totals.size {
      every start in 0..end {
        if egress.is_exceeded(held(totals, start, end), end - start) {
          any stretch in stretches { stretch.start <= start and end <= stretch.end }
        }
      }
    }
}

// The capture's last block can be short.
pub spec fn is_of_whole_blocks(span: Span, slots: Int) -> Bool {
  span.start % block_slots == 0
    and span.end <= slots
    and (span.end % block_slots == 0 or span.end == slots)
}

// Also returns the *stretches*, which are the runs of blocks that can't be ruled out.
pub fn Outliner.finish(take self) -> (Outline, List<Span>) {
  claim result.0.totals == old @outline.totals
  claim are_stretches(result.1, result.0.totals, old @egress)

  spec totals = @outline.totals
  var is_kept = List.filled(@outline.blocks(), true), gain_after = 0
  for block in reverse 0..@outline.blocks() {
    invariant gain_after >= 0
      and limits_from(totals, @drain, edge(block, totals.size), totals.size, gain_after)
    invariant every done in 0..is_kept.size {
      is_kept[done] or is_ruled_out(totals, @drain, @egress.buffer_bytes, done)
    }

    is_kept[block] = gain_after > @edges[block].room
    prove is_kept[block] or is_ruled_out(totals, @drain, @egress.buffer_bytes, block)
    gain_after = max(@edges[block].first_gain, @outline.gain_in(block, @drain) + gain_after)
  }

  runs = traffic.runs(is_kept)
  stretches = runs.map(run => Span {
    start: run.start * block_slots,
    end: min(run.end * block_slots, @outline.slots),
  })

  prove every end in 0..=totals.size {
    every start in 0..end {
      if @egress.is_exceeded(held(totals, start, end), end - start) {
        any stretch in stretches { stretch.start <= start and end <= stretch.end }
      }
    }
  } by {
    excess_is_a_gain(@egress, @drain, held(totals, start, end), end - start)
    prove rough_level(totals, @drain, end) - rough_level(totals, @drain, start)
      > @egress.buffer_bytes
    prove every block in start / block_slots..=(end - 1) / block_slots { is_kept[block] }
    prove any run in runs {
      run.start <= start / block_slots and (end - 1) / block_slots < run.end
    }
  }

  (take @outline, stretches)
}

// No window that has any of this block's slots gains more than the buffer.
spec fn is_ruled_out(totals: [Int], drain: Int, buffer: Int, block: Int) -> Bool {
  every end in block * block_slots + 1..=totals.size {
    every start in 0..min(end, (block + 1) * block_slots) {
      rough_level(totals, drain, end) - rough_level(totals, drain, start) <= buffer
    }
  }
}

// The drain is rounded down, so gains are never too low.
proof fn excess_is_a_gain(egress: Egress, drain: Int, bytes: Int, slots: Int) {
  require slots >= 0, drain * 8_000_000_000 <= egress.bits_per_second * egress.slot_ns
  claim if egress.is_exceeded(bytes, slots) { bytes - drain * slots > egress.buffer_bytes }
}
