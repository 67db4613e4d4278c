// What's true of an episode in part of a capture is true of it in the whole, once it's delayed.
part of findings

proof fn episodes_move(
  later: [Episode],
  found: [Episode],
  part: Traffic,
  whole: Traffic,
  egress: Egress,
  stretch: Span,
) {
  require part.is_part_of(whole, stretch), later.size == found.size
  require every k, episode in found {
    is_delayed(later[k], episode, stretch.start) and is_true_of(episode, part, egress)
  }

  require misses_nothing(found, part.inputs, egress, 0, part.slots()), are_apart(found)
  claim are_those_of(later, whole, egress, stretch)

  prove every k, episode in later { is_true_of(episode, whole, egress) } by {
    episode_moves(episode, found[k], part, whole, egress, stretch)
  }

  prove every start in stretch.start..=stretch.end {
    every end in stretch.start..=stretch.end {
      if counts_exceed(whole.inputs, egress, start, end) {
        any episode in later {
          episode.overall.span.start <= start and end <= episode.overall.span.end
        }
      }
    }
  } by {
    window_moves(part, whole, stretch, start - stretch.start, end - stretch.start)
  }
}

proof fn episode_moves(
  later: Episode,
  episode: Episode,
  part: Traffic,
  whole: Traffic,
  egress: Egress,
  stretch: Span,
) {
  require part.is_part_of(whole, stretch), is_delayed(later, episode, stretch.start)
  require is_true_of(episode, part, egress)
  claim is_true_of(later, whole, egress)

  (shift, span, worst) = (stretch.start, later.overall.span, later.worst.span)
  window_moves(part, whole, stretch, episode.overall.span.start, episode.overall.span.end)
  window_moves(part, whole, stretch, episode.worst.span.start, episode.worst.span.end)

  prove every start in 0..=part.slots() {
    every end in start..=part.slots() {
      counts_exceed(part.inputs, egress, start, end)
        == counts_exceed(whole.inputs, egress, shift + start, shift + end)
    }
  } by {
    window_moves(part, whole, stretch, start, end)
  }

  prove every t in span.start..span.end {
    is_in_exceeding_window(t, span, whole.inputs, egress)
  } by {
    prove is_in_exceeding_window(t - shift, episode.overall.span, part.inputs, egress)
  }

  prove every end in span.start..=span.end {
    every start in span.start..end { is_no_worse(whole.inputs, egress, start, end, worst) }
  } by {
    window_moves(part, whole, stretch, start - shift, end - shift)
  }

  causes.cause_moves(later.cause, part, whole, egress, stretch, episode.overall.span, span)
}
