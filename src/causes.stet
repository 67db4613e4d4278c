// Tells one large sender from several that coincided.
part proofs/causes

import ./egress { Egress }
import ./episodes
import ./ranking { largest_first, total_of }
import ./traffic { Input, Span, Traffic, sent, sent_by, window_moves, windows_join }

// Inputs are given by their positions.
pub type Cause =
  // This input exceeds the allowance alone, and the rest don't without it.
  | sole(Size)
  // These exceed it alone, but removing any one input wouldn't be enough. `others_too` says whether
  // the rest exceed it together, without all of these.
  | several(List<Size>, others_too: Bool)
  // No input exceeds it alone.
  | coincidence

pub spec fn exceeds_alone(input: Input, egress: Egress, span: Span) -> Bool {
  any end in span.start..=span.end {
    any start in span.start..end { egress.is_exceeded(sent_by(input, start, end), end - start) }
  }
}

pub spec fn exceeds_without(inputs: [Input], group: [Size], egress: Egress, span: Span) -> Bool {
  any end in span.start..=span.end {
    any start in span.start..end { others_exceed(inputs, group, egress, start, end) }
  }
}

spec fn others_exceed(
  inputs: [Input],
  group: [Size],
  egress: Egress,
  start: Int,
  end: Int,
) -> Bool {
  egress.is_exceeded(
    sent(inputs, start, end) - sent_by_group(inputs, group, start, end),
    end - start,
  )
}

spec fn sent_by_group(inputs: [Input], group: [Size], start: Int, end: Int) -> Int {
  group.sum(i => if i < inputs.size { sent_by(inputs[i], start, end) } else { 0 })
}

pub spec fn explains(cause: Cause, inputs: [Input], egress: Egress, span: Span) -> Bool {
  match cause {
    :sole(i) => i < inputs.size
      and exceeds_alone(inputs[i], egress, span)
      and not exceeds_without(inputs, [i], egress, span)
    :several(heavy, others_too) => heavy.size > 0
      and (every i in heavy { i < inputs.size })
      and (every k in 1..heavy.size { heavy[k - 1] < heavy[k] })
      and (every i, input in inputs { heavy.has(i) == exceeds_alone(input, egress, span) })
      and others_too == exceeds_without(inputs, heavy, egress, span)
      and (heavy.size > 1 or others_too)
    :coincidence => every input in inputs { not exceeds_alone(input, egress, span) }
  }
}

pub fn cause_of(traffic: Traffic, egress: Egress, span: Span) -> Cause {
  require span.end <= traffic.slots()
  claim explains(result, traffic.inputs, egress, span)

  var heavy = List<Size>()
  for i, input in traffic.inputs {
    if is_too_much_alone(input, egress, span) { heavy.push(i) }
  }

  if heavy.is_empty() { return :coincidence }
  others_too = are_too_much_without(traffic, heavy, egress, span)
  if heavy.size == 1 and not others_too { :sole(heavy[0]) } else { :several(heavy, others_too) }
}

fn is_too_much_alone(input: Input, egress: Egress, span: Span) -> Bool {
  require span.end <= input.counts.size
  claim result == exceeds_alone(input, egress, span)

  // Most inputs never send faster than the port, and those can't fill its buffer.
  counts = input.counts[span.start..span.end]
  if egress.backlog(largest(counts), 1) <= 0 { return false }

  // `queued` is the most that any window that ends here is ahead of the port.
  var queued = i128(0)
  for k, count in counts {
    spec t = span.start + k

    invariant every start in span.start..=t { ahead(input, egress, start, t) <= queued }
    invariant any start in span.start..=t { ahead(input, egress, start, t) == queued }
    invariant every end in span.start..=t {
      every start in span.start..end {
        not egress.is_exceeded(sent_by(input, start, end), end - start)
      }
    }

    prove every start in span.start..=t {
      ahead(input, egress, start, t + 1)
        == ahead(input, egress, start, t) + ahead(input, egress, t, t + 1)
    }

    queued = max(queued + egress.backlog(count, 1), 0)
    if queued > egress.max_backlog() { return true }
  }

  false
}

// How far the input's bytes in a window are ahead of what the port can send, in nanobits.
spec fn ahead(input: Input, egress: Egress, start: Int, end: Int) -> Int {
  egress.excess(sent_by(input, start, end), end - start) + egress.buffer_bytes * 8_000_000_000
}

simd fn largest(counts: [u32]) -> u32 {
  claim every count in counts { count <= result }

  var most: u32 = 0
  for count in counts { most = max(most, count) }
  most
}

fn are_too_much_without(traffic: Traffic, group: [Size], egress: Egress, span: Span) -> Bool {
  require span.end <= traffic.slots(), every i in group { i < traffic.inputs.size }
  claim result == exceeds_without(traffic.inputs, group, egress, span)

  var others = copy traffic.arrived[span.start..span.end + 1]
  for done, i in group {
    invariant every k in 0..others.size {
      others[k]
        == traffic.arrived[span.start + k]
          - sent_by_group(traffic.inputs, group[..done], span.start, span.start + k)
    }

    take_out(traffic.inputs[i], span, edit others)
  }

  // The windows of `others` are those of the span, counted from its start.
  prove every end in 0..others.size {
    every start in 0..end {
      episodes.arrivals_exceed(others, egress, start, end)
        == others_exceed(traffic.inputs, group, egress, span.start + start, span.start + end)
    }
  } by {
    windows_join(traffic.inputs, 0, span.start + start, span.start + end)
    group_windows_join(traffic.inputs, group, span.start, span.start + start, span.start + end)
  }

  episodes.any_window_exceeds(others, egress)
}

// Takes the input's bytes out of running totals that begin at the start of the span.
fn take_out(input: Input, span: Span, edit totals: [Int]) {
  require span.end <= input.counts.size, totals.size == span.slots() + 1
  claim every k in 0..totals.size {
    totals[k] == (old totals)[k] - sent_by(input, span.start, span.start + k)
  }

  var own = 0
  for k, count in input.counts[span.start..span.end] {
    own += count
    totals[k + 1] -= own
  }
}

// These are positions of inputs, and none is there twice.
spec fn is_group(group: [Size], shares: [Int]) -> Bool {
  every k in 0..group.size {
    group[k] < shares.size and every j in 0..k { group[j] != group[k] }
  }
}

// The fewest inputs whose shares are together over the allowance. All of the shares have to be.
pub fn fewest_over(shares: [Int], allowance: i128) -> List<Size> {
  require allowance >= 0
  claim is_group(result, shares) and total_of(result, shares) > allowance
  claim every others: List<Size> {
    if is_group(others, shares) and others.size < result.size {
      total_of(others, shares) <= allowance
    }
  }

  // Of the groups that would do, it's the one with the largest senders.
  claim result.is_prefix_of(largest_first(shares))

  ranked = largest_first(shares)
  var bytes = 0
  for k, i in ranked {
    invariant bytes == total_of(ranked[..k], shares) and bytes <= allowance

    prove every others: List<Size> {
      if is_group(others, shares) and others.size <= k { total_of(others, shares) <= bytes }
    } by {
      leaders_send_most(ranked[..k], others, shares)
    }

    bytes += shares[i]
    if bytes > allowance { return copy ranked[..k + 1] }
  }

  panic("the shares are over the allowance")
}
