// Finds every window that exceeds its allowance, of any length, and merges them into episodes.
//
// These functions take running totals, in which `arrived[t]` is the bytes before slot t. Call the
// *level* at t those bytes less all that the port could have sent by then. A window exceeds its
// allowance just when the level rises across it by more than the buffer, so two passes do the work
// of trying every window.
import ./egress { Egress }
import ./traffic { Span, runs }

pub spec fn arrivals_exceed(arrived: [Int], egress: Egress, start: Int, end: Int) -> Bool {
  0 <= start < end < arrived.size and egress.is_exceeded(arrived[end] - arrived[start], end - start)
}

pub spec fn is_overloaded(arrived: [Int], egress: Egress, slot: Int) -> Bool {
  any start in 0..=slot {
    any end in slot + 1..arrived.size { arrivals_exceed(arrived, egress, start, end) }
  }
}

pub spec fn is_overloaded_within(arrived: [Int], egress: Egress, span: Span, slot: Int) -> Bool {
  any start in span.start..=slot {
    any end in slot + 1..=span.end { arrivals_exceed(arrived, egress, start, end) }
  }
}

// This is `gains.level`, in nanobits, but from running totals.
spec fn exact_arrivals_level(arrived: [Int], egress: Egress, t: Int) -> Int {
  (arrived.get(t) else 0) * 8_000_000_000 - egress.bits_per_second * (egress.slot_ns * t)
}

proof fn exceeding_is_a_rise(arrived: [Int], egress: Egress, start: Int, end: Int) {
  about arrivals_exceed(arrived, egress, start, end)
  claim if 0 <= start < end < arrived.size {
    arrivals_exceed(arrived, egress, start, end)
      == (exact_arrivals_level(arrived, egress, end) - exact_arrivals_level(arrived, egress, start)
        > egress.buffer_bytes * 8_000_000_000)
  }
}

// The episodes, in order. Windows that overlap or touch are in the same one.
pub fn find(arrived: [Int], egress: Egress) -> List<Span> {
  require arrived.size >= 1
  claim every start in 0..arrived.size {
    every end in 0..arrived.size {
      if arrivals_exceed(arrived, egress, start, end) {
        any span in result { span.start <= start and end <= span.end }
      }
    }
  }

  claim every span in result {
    span.end < arrived.size
      and every t in span.start..span.end { is_overloaded_within(arrived, egress, span, t) }
  }

  claim every i in 1..result.size { result[i - 1].end < result[i].start }

  runs(overloaded_slots(arrived, egress))
}

// A slot is overloaded if the highest level after it is more than a buffer above the lowest level
// before it.
fn overloaded_slots(arrived: [Int], egress: Egress) -> List<Bool> {
  require arrived.size >= 1
  claim result.size == arrived.size - 1
  claim every t in 0..result.size { result[t] == is_overloaded(arrived, egress, t) }

  slots = arrived.size - 1
  var highest_after = List.filled(slots, i128(0)), highest = arrivals_level(arrived, egress, slots)
  for t in reverse 0..slots {
    invariant is_highest_from(arrived, egress, t, highest)
    invariant every done in t..slots {
      is_highest_from(arrived, egress, done + 1, highest_after[done])
    }

    highest_after[t] = highest
    highest = max(highest, arrivals_level(arrived, egress, t))
  }

  var overloaded = List.filled(slots, false), lowest = arrivals_level(arrived, egress, 0)
  for t in 0..slots {
    invariant every start in 0..t { lowest <= exact_arrivals_level(arrived, egress, start) }
    invariant any start in 0..=t { lowest == exact_arrivals_level(arrived, egress, start) }

    lowest = min(lowest, arrivals_level(arrived, egress, t))
    overloaded[t] = highest_after[t] - lowest > egress.max_backlog()
  }

  overloaded
}

spec fn is_highest_from(arrived: [Int], egress: Egress, from: Int, highest: Int) -> Bool {
  (every end in from..arrived.size { exact_arrivals_level(arrived, egress, end) <= highest })
    and (any end in from..arrived.size { exact_arrivals_level(arrived, egress, end) == highest })
}

fn arrivals_level(arrived: [Int], egress: Egress, t: Size) -> i128 {
  claim result == exact_arrivals_level(arrived, egress, t)

  egress.backlog(arrived[t], t)
}

spec fn rise(arrived: [Int], egress: Egress, start: Int, end: Int) -> Int {
  exact_arrivals_level(arrived, egress, end) - exact_arrivals_level(arrived, egress, start)
}

pub spec fn excess(arrived: [Int], egress: Egress, start: Int, end: Int) -> Int {
  claim result == rise(arrived, egress, start, end) - egress.buffer_bytes * 8_000_000_000

  egress.excess((arrived.get(end) else 0) - (arrived.get(start) else 0), end - start)
}

// Of windows that are equally far over, the worst is the first to end, and then the shortest.
pub spec fn loses_tie(start: Int, end: Int, worst: Span) -> Bool {
  worst.end < end or (worst.end == end and start <= worst.start)
}

// This is `findings.is_no_worse`, but from running totals.
pub spec fn is_no_worse_in_arrivals(
  arrived: [Int],
  egress: Egress,
  start: Int,
  end: Int,
  worst: Span,
) -> Bool {
  (this, most) =
    (excess(arrived, egress, start, end), excess(arrived, egress, worst.start, worst.end))
  this < most or (this == most and loses_tie(start, end, worst))
}

// The window that's furthest over its allowance, or nearest to it.
pub fn worst_window(arrived: [Int], egress: Egress) -> Span {
  require arrived.size >= 2
  claim result.end < arrived.size
  claim every end in 0..arrived.size {
    every start in 0..end { is_no_worse_in_arrivals(arrived, egress, start, end, result) }
  }

  var worst = Span { start: 0, end: 1 }
  var lowest_at: Size = 0
  var lowest = arrivals_level(arrived, egress, 0)
  var worst_rise = arrivals_level(arrived, egress, 1) - lowest
  for end in 1..arrived.size {
    invariant lowest_at < end and lowest == exact_arrivals_level(arrived, egress, lowest_at)

    invariant every start in 0..end { lowest <= exact_arrivals_level(arrived, egress, start) }

    // It's the last of the lowest levels so far, which gives the shortest window in a tie.
    invariant every start in lowest_at + 1..end {
      lowest < exact_arrivals_level(arrived, egress, start)
    }

    invariant worst.end <= end
      and worst.end < arrived.size
      and worst_rise == rise(arrived, egress, worst.start, worst.end)
    invariant every done in 0..end {
      every start in 0..done { is_no_worse_in_arrivals(arrived, egress, start, done, worst) }
    }

    here = arrivals_level(arrived, egress, end)
    if here - lowest > worst_rise {
      (worst, worst_rise) = (Span { start: lowest_at, end }, here - lowest)
    }

    prove every start in 0..end { is_no_worse_in_arrivals(arrived, egress, start, end, worst) }
    if here <= lowest { (lowest_at, lowest) = (end, here) }
  }

  worst
}

// Whether any window exceeds its allowance.
pub fn any_window_exceeds(arrived: [Int], egress: Egress) -> Bool {
  require arrived.size >= 2
  claim result == any end in 0..arrived.size {
    any start in 0..end { arrivals_exceed(arrived, egress, start, end) }
  }

  var lowest = arrivals_level(arrived, egress, 0)
  for end in 1..arrived.size {
    invariant every start in 0..end { lowest <= exact_arrivals_level(arrived, egress, start) }
    invariant any start in 0..end { lowest == exact_arrivals_level(arrived, egress, start) }

    // No window that has ended so far exceeds its allowance.
    invariant every done in 0..end {
      every start in 0..done { not arrivals_exceed(arrived, egress, start, done) }
    }

    here = arrivals_level(arrived, egress, end)
    if here - lowest > egress.max_backlog() { return true }
    lowest = min(lowest, here)
  }

  false
}
