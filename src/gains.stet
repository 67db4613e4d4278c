// The terms in which the summary's claims speak of a queue with no limit. A window's *gain* is its
// bytes less what the port can send in that time. Unlike the outline's, these gains are exact, and
// in nanobits. `totals` has the bytes in each slot.
import ./egress { Egress }
import ./traffic { bytes_before, held, slots_add_up }

// The gain from the capture's start to this slot's, in nanobits.
pub spec fn level(totals: [Int], egress: Egress, slot: Int) -> Int {
  opaque
  bytes_before(totals, slot) * 8_000_000_000 - egress.bits_per_second * (egress.slot_ns * slot)
}

pub spec fn gain(totals: [Int], egress: Egress, start: Int, end: Int) -> Int {
  level(totals, egress, end) - level(totals, egress, start)
}

// What a queue with no limit holds when this slot starts.
pub spec fn backlog_at(totals: [Int], egress: Egress, slot: Int) -> Int {
  decreases slot
  claim result >= 0 and every start in 0..=slot { gain(totals, egress, start, slot) <= result }
  claim result == 0 or any start in 0..slot { gain(totals, egress, start, slot) == result }

  if slot <= 0 { return 0 }
  max(backlog_at(totals, egress, slot - 1) + gain(totals, egress, slot - 1, slot), 0)
}

// The most that any window gains.
pub spec fn most_gain(totals: [Int], egress: Egress) -> Int {
  most_gain_by(totals, egress, totals.size)
}

spec fn most_gain_by(totals: [Int], egress: Egress, last: Int) -> Int {
  decreases last
  claim result >= 0 and every end in 0..=last {
    every start in 0..=end { gain(totals, egress, start, end) <= result }
  }

  claim result == 0 or any end in 0..=last {
    any start in 0..end { gain(totals, egress, start, end) == result }
  }

  if last <= 0 { return 0 }
  max(most_gain_by(totals, egress, last - 1), backlog_at(totals, egress, last))
}

// The fewest whole bytes that hold what any window gains.
pub spec fn least_buffer(totals: [Int], egress: Egress) -> Int {
  most_gain(totals, egress).ceil_div(8_000_000_000)
}

pub proof fn gain_is_of_bytes(totals: [Int], egress: Egress, start: Int, end: Int) {
  claim gain(totals, egress, start, end)
    == held(totals, start, end) * 8_000_000_000
      - egress.bits_per_second * (egress.slot_ns * (end - start))
  claim egress.is_exceeded(held(totals, start, end), end - start)
    == (gain(totals, egress, start, end) > egress.buffer_bytes * 8_000_000_000)
}

pub proof fn slots_gain(totals: [Int], egress: Egress) {
  claim level(totals, egress, 0) == 0
  claim every t, total in totals {
    level(totals, egress, t + 1)
      == level(totals, egress, t) + total * 8_000_000_000 - egress.bits_per_second * egress.slot_ns
  }
}

pub proof fn buffer_is_ignored(totals: [Int], egress: Egress, other: Egress) {
  require other.bits_per_second == egress.bits_per_second, other.slot_ns == egress.slot_ns
  claim most_gain(totals, egress) == most_gain(totals, other)
}
