// Everything that's reported about the episodes. The spec functions here state the spec's three
// promises in terms of the inputs' counts.
part proofs/findings

import parallel
import ./causes { Cause }
import ./egress { Egress }
import ./episodes
import ./traffic { Input, Span, Traffic, sent, sent_by, window_moves, windows_join }

// A span of time, its bytes, and how many of them came from each input.
pub data Breakdown { span: Span, bytes: Int, shares: List<Int> }

// `overall` is all of the episode's slots, and `worst` is the window that's furthest over its
// allowance. An episode takes in quiet slots around a burst, so their shares can differ a lot.
pub data Episode { overall: Breakdown, worst: Breakdown, cause: Cause }

// How far the worst window is over its allowance.
pub fn Episode.bytes_over(self, egress: Egress) -> Int {
  Int(@worst.bytes - egress.allowance(@worst.span.slots()))
}

// Moves an episode that was found in part of a capture to its place in the whole.
fn Episode.delay(edit self, slots: Size) {
  claim is_delayed(self, old self, slots)

  @overall.span = Span { start: @overall.span.start + slots, end: @overall.span.end + slots }
  @worst.span = Span { start: @worst.span.start + slots, end: @worst.span.end + slots }
}

spec fn is_delayed(later: Episode, episode: Episode, slots: Int) -> Bool {
  is_moved(later.overall, episode.overall, slots)
    and is_moved(later.worst, episode.worst, slots)
    and later.cause == episode.cause
}

spec fn is_moved(later: Breakdown, part: Breakdown, slots: Int) -> Bool {
  later.span.start == part.span.start + slots
    and later.span.end == part.span.end + slots
    and later.bytes == part.bytes
    and later.shares == part.shares
}

pub spec fn counts_exceed(inputs: [Input], egress: Egress, start: Int, end: Int) -> Bool {
  start < end and egress.is_exceeded(sent(inputs, start, end), end - start)
}

// Every window from `first` to `last` that exceeds its allowance lies inside an episode.
pub spec fn misses_nothing(
  found: [Episode],
  inputs: [Input],
  egress: Egress,
  first: Int,
  last: Int,
) -> Bool {
  every start in first..=last {
    every end in first..=last {
      if counts_exceed(inputs, egress, start, end) {
        any episode in found {
          episode.overall.span.start <= start and end <= episode.overall.span.end
        }
      }
    }
  }
}

// The episodes are in order of time, and no two overlap or touch.
pub spec fn are_apart(found: [Episode]) -> Bool {
  every i in 1..found.size { found[i - 1].overall.span.end < found[i].overall.span.start }
}

// All that's said of this episode is true of the traffic.
pub spec fn is_true_of(episode: Episode, traffic: Traffic, egress: Egress) -> Bool {
  span = episode.overall.span
  span.end <= traffic.slots()
    and is_no_false_alarm(span, traffic.inputs, egress)
    and adds_up(episode.overall, traffic.inputs)
    and adds_up(episode.worst, traffic.inputs)
    and is_worst(episode.worst.span, span, traffic.inputs, egress)
    and causes.explains(episode.cause, traffic.inputs, egress, span)
}

// Every slot of the span is in a window there that exceeds its allowance.
spec fn is_no_false_alarm(span: Span, inputs: [Input], egress: Egress) -> Bool {
  every t in span.start..span.end { is_in_exceeding_window(t, span, inputs, egress) }
}

pub spec fn is_in_exceeding_window(slot: Int, span: Span, inputs: [Input], egress: Egress) -> Bool {
  any start in span.start..=slot {
    any end in slot + 1..=span.end { counts_exceed(inputs, egress, start, end) }
  }
}

// The shares are what each input sent, and add up to the bytes.
spec fn adds_up(part: Breakdown, inputs: [Input]) -> Bool {
  part.shares.sum() == part.bytes
    and part.bytes == sent(inputs, part.span.start, part.span.end)
    and part.shares.size == inputs.size
    and every i, input in inputs {
      part.shares[i] == sent_by(input, part.span.start, part.span.end)
    }
}

// `worst` lies inside the span and exceeds its allowance, and no window there is worse.
spec fn is_worst(worst: Span, span: Span, inputs: [Input], egress: Egress) -> Bool {
  span.start <= worst.start
    and worst.end <= span.end
    and counts_exceed(inputs, egress, worst.start, worst.end)
    and every end in span.start..=span.end {
      every start in span.start..end { is_no_worse(inputs, egress, start, end, worst) }
    }
}

pub spec fn is_no_worse(
  inputs: [Input],
  egress: Egress,
  start: Int,
  end: Int,
  worst: Span,
) -> Bool {
  this = egress.excess(sent(inputs, start, end), end - start)
  most = egress.excess(sent(inputs, worst.start, worst.end), worst.end - worst.start)
  this < most or (this == most and episodes.loses_tie(start, end, worst))
}

pub fn find_episodes(traffic: Traffic, egress: Egress) -> List<Episode> {
  claim misses_nothing(result, traffic.inputs, egress, 0, traffic.slots()) and are_apart(result)
  claim every episode in result { is_true_of(episode, traffic, egress) }

  prove every start in 0..=traffic.slots() {
    every end in start..=traffic.slots() {
      counts_exceed(traffic.inputs, egress, start, end)
        == episodes.arrivals_exceed(traffic.arrived, egress, start, end)
    }
  } by {
    windows_join(traffic.inputs, 0, start, end)
  }

  parallel.map(episodes.find(traffic.arrived, egress), span => describe(traffic, egress, span))
}

// These are the episodes that the whole capture has in a stretch.
pub spec fn are_those_of(found: [Episode], whole: Traffic, egress: Egress, stretch: Span) -> Bool {
  misses_nothing(found, whole.inputs, egress, stretch.start, stretch.end)
    and are_apart(found)
    and every episode in found {
      stretch.start <= episode.overall.span.start
        and episode.overall.span.end <= stretch.end
        and is_true_of(episode, whole, egress)
    }
}

// Examines the counts of one stretch, and gives its episodes their times in the whole capture.
pub fn in_stretch(counts: Traffic, egress: Egress, stretch: Span) -> List<Episode> {
  claim every whole: Traffic {
    if counts.is_part_of(whole, stretch) { are_those_of(result, whole, egress, stretch) }
  }

  var found = find_episodes(counts, egress)
  spec before = found
  for edit episode in found { episode.delay(stretch.start) }

  prove every whole: Traffic {
    if counts.is_part_of(whole, stretch) { are_those_of(found, whole, egress, stretch) }
  } by {
    episodes_move(found, before, counts, whole, egress, stretch)
  }

  found
}

fn describe(traffic: Traffic, egress: Egress, span: Span) -> Episode {
  require span.end <= traffic.slots()
  claim result.overall.span == span
  claim if is_no_false_alarm(span, traffic.inputs, egress) { is_true_of(result, traffic, egress) }

  Episode {
    overall: break_down(traffic, span),
    worst: break_down(traffic, worst_in(traffic, egress, span)),
    cause: causes.cause_of(traffic, egress, span),
  }
}

fn worst_in(traffic: Traffic, egress: Egress, span: Span) -> Span {
  require span.end <= traffic.slots()
  claim if is_no_false_alarm(span, traffic.inputs, egress) {
    is_worst(result, span, traffic.inputs, egress)
  }

  arrived = traffic.arrived[span.start..span.end + 1]
  found = episodes.worst_window(arrived, egress)
  worst = Span { start: span.start + found.start, end: span.start + found.end }

  // The windows of `arrived` are those of the span, counted from its start.
  prove every end in span.start..=span.end {
    every start in span.start..end { is_no_worse(traffic.inputs, egress, start, end, worst) }
  } by {
    windows_join(traffic.inputs, 0, start, end)
    windows_join(traffic.inputs, 0, worst.start, worst.end)
    prove episodes.is_no_worse_in_arrivals(
      arrived,
      egress,
      start - span.start,
      end - span.start,
      found,
    )
  }

  worst
}

fn break_down(traffic: Traffic, span: Span) -> Breakdown {
  require span.end <= traffic.slots()
  claim result.span == span and adds_up(result, traffic.inputs)

  Breakdown { span, bytes: traffic.bytes(span), shares: traffic.shares(span) }
}
