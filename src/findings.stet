// Everything that's reported about the episodes. The claims here are the spec's three promises,
// in terms of the counts of one stretch. outline.stet chooses the stretches.
import parallel
import ./causes { Cause }
import ./egress { Egress }
import ./episodes
import ./traffic { Input, Span, Traffic, sent, sent_by, windows_join }

// A span of time, its bytes, and how many of them came from each input.
pub data Breakdown { span: Span, bytes: Int, shares: List<Int> }

// `worst` is the window that's furthest over its allowance. An episode takes in quiet slots around
// a burst, so the shares there can differ a lot from those of the whole.
pub data Episode { whole: Breakdown, worst: Breakdown, cause: Cause }

// Moves an episode that was found in part of a capture to its place in the whole.
pub fn Episode.delay(edit self, slots: Size) {
  @whole.span = Span { start: @whole.span.start + slots, end: @whole.span.end + slots }
  @worst.span = Span { start: @worst.span.start + slots, end: @worst.span.end + slots }
}

spec fn is_violation(traffic: Traffic, egress: Egress, start: Int, end: Int) -> Bool {
  0 <= start < end <= traffic.slots()
    and egress.is_exceeded(sent(traffic.inputs, start, end), end - start)
}

spec fn adds_up(part: Breakdown, inputs: [Input]) -> Bool {
  part.shares.sum() == part.bytes
    and part.bytes == sent(inputs, part.span.start, part.span.end)
    and part.shares.size == inputs.size
    and every i, input in inputs {
      part.shares[i] == sent_by(input, part.span.start, part.span.end)
    }
}

pub fn examine(traffic: Traffic, egress: Egress) -> List<Episode> {
  // Every window that exceeds its allowance lies inside an episode.
  claim every start in 0..=traffic.slots() {
    every end in 0..=traffic.slots() {
      if is_violation(traffic, egress, start, end) {
        any episode in result {
          episode.whole.span.start <= start and end <= episode.whole.span.end
        }
      }
    }
  }

  // Every slot of an episode is in such a window, and no slot is reported twice.
  claim every episode in result {
    every t in episode.whole.span.start..episode.whole.span.end {
      any start in 0..=t {
        any end in t + 1..=traffic.slots() { is_violation(traffic, egress, start, end) }
      }
    }
  }

  claim every i in 1..result.size { result[i - 1].whole.span.end < result[i].whole.span.start }

  // The shares are what each input sent, and add up to the episode's bytes.
  claim every episode in result {
    adds_up(episode.whole, traffic.inputs) and adds_up(episode.worst, traffic.inputs)
  }

  // An input is the sole cause only if it would exceed the allowance alone.
  claim every episode in result {
    causes.explains(episode.cause, traffic.inputs, egress, episode.whole.span)
  }

  prove every start in 0..=traffic.slots() {
    every end in start..=traffic.slots() {
      is_violation(traffic, egress, start, end)
        == episodes.overflows(traffic.arrived, egress, start, end)
    }
  } by {
    windows_join(traffic.inputs, 0, start, end)
  }

  parallel.map(episodes.find(traffic.arrived, egress), span => describe(traffic, egress, span))
}

fn describe(traffic: Traffic, egress: Egress, span: Span) -> Episode {
  require span.end <= traffic.slots()
  claim result.whole.span == span
  claim adds_up(result.whole, traffic.inputs) and adds_up(result.worst, traffic.inputs)
  claim causes.explains(result.cause, traffic.inputs, egress, span)

  worst = episodes.worst_window(traffic.arrived[span.start..span.end + 1], egress)
  Episode {
    whole: break_down(traffic, span),
    worst: break_down(traffic, Span {
      start: span.start + worst.start,
      end: span.start + worst.end,
    }),
    cause: causes.cause_of(traffic, egress, span),
  }
}

fn break_down(traffic: Traffic, span: Span) -> Breakdown {
  require span.end <= traffic.slots()
  claim result.span == span and adds_up(result, traffic.inputs)

  Breakdown { span, bytes: traffic.bytes(span), shares: traffic.shares(span) }
}
