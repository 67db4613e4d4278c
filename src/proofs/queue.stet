// Why each episode can be run by itself, with or without any of the traffic.
part of queue

spec fn gain_exceeds(totals: [Int], egress: Egress, start: Int, end: Int) -> Bool {
  gain(totals, egress, start, end) > egress.buffer_bytes * 8_000_000_000
}

// All that's needed of the episodes' spans: each starts with a window that's over, they're apart,
// and every window that's over lies inside one.
pub spec fn are_episodes(spans: [Span], totals: [Int], egress: Egress) -> Bool {
  (every span in spans {
    span.end <= totals.size
      and any end in span.start + 1..=span.end { gain_exceeds(totals, egress, span.start, end) }
  })
    and (every k in 0..spans.size {
      every j in 0..k { spans[j].end < spans[k].start }
    })
    and every end in 0..=totals.size {
      every start in 0..end {
        if gain_exceeds(totals, egress, start, end) {
          any span in spans { span.start <= start and end <= span.end }
        }
      }
    }
}

pub spec fn is_lighter(lighter: [Int], totals: [Int]) -> Bool {
  lighter.size == totals.size and every t, total in totals { lighter[t] <= total }
}

// The queue never holds more than one with no limit would, with all of the traffic.
proof fn holds_less(lighter: [Int], totals: [Int], egress: Egress, slot: Int) {
  require is_lighter(lighter, totals), 0 <= slot <= totals.size
  decreases slot
  claim queued_after(lighter[..slot], egress) <= backlog_at(totals, egress, slot)
  claim if slot > 0 and backlog_at(totals, egress, slot) <= egress.buffer_bytes * 8_000_000_000 {
    dropped(lighter[..slot], egress) == dropped(lighter[..slot - 1], egress)
  }

  if slot > 0 {
    holds_less(lighter, totals, egress, slot - 1)
    gains.slots_gain(totals, egress)
  }
}

// Nothing is dropped between episodes.
proof fn gap_drops_nothing(
  spans: [Span],
  lighter: [Int],
  totals: [Int],
  egress: Egress,
  start: Int,
  end: Int,
) {
  require are_episodes(spans, totals, egress),
    is_lighter(lighter, totals),
    0 <= start <= end <= totals.size
  require every span in spans { span.end <= start or end <= span.start }
  decreases end
  claim dropped(lighter[..end], egress) == dropped(lighter[..start], egress)

  if start < end {
    gap_drops_nothing(spans, lighter, totals, egress, start, end - 1)
    holds_less(lighter, totals, egress, end)
  }
}

proof fn empty_queue_forgets(totals: [Int], egress: Egress, start: Int, end: Int) {
  require 0 <= start <= end <= totals.size, queued_after(totals[..start], egress) == 0
  decreases end
  claim queued_after(totals[..end], egress) == queued_after(totals[start..end], egress)
  claim dropped(totals[..end], egress)
    == dropped(totals[..start], egress) + dropped(totals[start..end], egress)

  if start < end { empty_queue_forgets(totals, egress, start, end - 1) }
}

pub proof fn episode_stands_alone(
  spans: [Span],
  lighter: [Int],
  totals: [Int],
  egress: Egress,
  k: Int,
) {
  require are_episodes(spans, totals, egress), is_lighter(lighter, totals), 0 <= k < spans.size
  claim dropped_in(lighter, egress, spans[k]) == dropped_afresh(lighter, egress, spans[k])

  // With a backlog, the episode's first window would also be over if it started sooner.
  prove backlog_at(totals, egress, spans[k].start) == 0

  holds_less(lighter, totals, egress, spans[k].start)
  empty_queue_forgets(lighter, egress, spans[k].start, spans[k].end)
}

// `amounts` has what's dropped in each episode's slots.
pub proof fn drops_add_up(
  amounts: [Int],
  spans: [Span],
  lighter: [Int],
  totals: [Int],
  egress: Egress,
) {
  require are_episodes(spans, totals, egress),
    is_lighter(lighter, totals),
    amounts.size == spans.size
  require every k, span in spans { amounts[k] == dropped_in(lighter, egress, span) }
  claim amounts.sum() == dropped(lighter, egress)

  first_drops_add_up(amounts, spans, lighter, totals, egress, spans.size)
}

proof fn first_drops_add_up(
  amounts: [Int],
  spans: [Span],
  lighter: [Int],
  totals: [Int],
  egress: Egress,
  count: Int,
) {
  require are_episodes(spans, totals, egress),
    is_lighter(lighter, totals),
    amounts.size == spans.size
  require 0 <= count <= spans.size,
    every k, span in spans { amounts[k] == dropped_in(lighter, egress, span) }
  decreases count

  spec next = if count < spans.size { spans[count].start } else { totals.size }
  claim amounts[..count].sum() == dropped(lighter[..next], egress)

  if count > 0 {
    first_drops_add_up(amounts, spans, lighter, totals, egress, count - 1)
  }

  gap_drops_nothing(
    spans,
    lighter,
    totals,
    egress,
    if count > 0 { spans[count - 1].end } else { 0 },
    next,
  )
}

// What a window gains is either dropped in it or still queued.
proof fn gain_is_dropped_or_queued(totals: [Int], egress: Egress, start: Int, end: Int) {
  require 0 <= start <= end <= totals.size
  decreases end

  spec lost = dropped(totals[..end], egress) - dropped(totals[..start], egress)
  claim lost >= 0
    and gain(totals, egress, start, end)
      <= lost * 8_000_000_000 + queued_after(totals[..end], egress)

  if start < end { gain_is_dropped_or_queued(totals, egress, start, end - 1) }
}

pub proof fn episode_drops_something(spans: [Span], totals: [Int], egress: Egress, k: Int) {
  require are_episodes(spans, totals, egress), 0 <= k < spans.size
  claim dropped_in(totals, egress, spans[k]) > 0

  span = spans[k]
  prove every end in span.start + 1..=span.end {
    if gain_exceeds(totals, egress, span.start, end) { dropped_in(totals, egress, span) > 0 }
  } by {
    gain_is_dropped_or_queued(totals, egress, end, span.end)
  }
}
