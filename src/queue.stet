// What the port's queue drops, stated plainly and only for claims. `totals` has the bytes
// that arrive in each slot, and what the queue holds is in nanobits.
part proofs/queue

import ./egress { Egress }
import ./gains { backlog_at, gain }
import ./traffic { Span }

// In a slot, the queue gains the bytes and loses what the port can send, and never goes below
// empty.
spec fn after_slot(egress: Egress, queued: Int, bytes: Int) -> Int {
  max(queued + bytes * 8_000_000_000 - egress.bits_per_second * egress.slot_ns, 0)
}

// The fewest whole bytes that have to be dropped for it to end the slot within the buffer.
spec fn fewest_to_drop(egress: Egress, queued: Int, bytes: Int) -> Int {
  spec room = egress.buffer_bytes * 8_000_000_000
  claim result >= 0 and after_slot(egress, queued, bytes - result) <= room
  claim every fewer in 0..result { after_slot(egress, queued, bytes - fewer) > room }

  max(after_slot(egress, queued, bytes).ceil_div(8_000_000_000) - egress.buffer_bytes, 0)
}

// What a queue that starts empty holds after these slots.
pub spec fn queued_after(totals: [Int], egress: Egress) -> Int {
  claim 0 <= result <= egress.buffer_bytes * 8_000_000_000

  bytes = totals.last() else return 0
  queued = queued_after(totals[..totals.size - 1], egress)
  after_slot(egress, queued, bytes - fewest_to_drop(egress, queued, bytes))
}

// The bytes that it drops in them.
pub spec fn dropped(totals: [Int], egress: Egress) -> Int {
  claim result >= 0

  bytes = totals.last() else return 0
  before = totals[..totals.size - 1]
  dropped(before, egress) + fewest_to_drop(egress, queued_after(before, egress), bytes)
}

// Those of them that it drops in a span's slots.
pub spec fn dropped_in(totals: [Int], egress: Egress, span: Span) -> Int {
  if span.end > totals.size { return 0 }
  dropped(totals[..span.end], egress) - dropped(totals[..span.start], egress)
}

// The same, if the queue were empty when the span starts.
pub spec fn dropped_afresh(totals: [Int], egress: Egress, span: Span) -> Int {
  if span.end <= totals.size { dropped(totals[span.start..span.end], egress) } else { 0 }
}
