// Why the episodes, each run by itself, give the figures of the whole capture.
part of summary

spec fn spans_of(episodes: [Episode]) -> [Span] { episodes.map(episode => episode.overall.span) }

proof fn exceeding_is_a_gain(whole: Traffic, egress: Egress) {
  claim every end in 0..=whole.slots() {
    every start in 0..end {
      counts_exceed(whole.inputs, egress, start, end)
          == (gain(whole.totals(), egress, start, end) > egress.buffer_bytes * 8_000_000_000)
        and egress.excess(traffic.sent(whole.inputs, start, end), end - start)
          == gain(whole.totals(), egress, start, end) - egress.buffer_bytes * 8_000_000_000
    }
  } by {
    totals_agree(whole)
  }
}

spec fn starts_over(span: Span, whole: Traffic, egress: Egress) -> Bool {
  any end in span.start + 1..=span.end { counts_exceed(whole.inputs, egress, span.start, end) }
}

proof fn spans_are_episodes(episodes: [Episode], whole: Traffic, egress: Egress) {
  require are_right(episodes, whole, egress)
  claim are_episodes(spans_of(episodes), whole.totals(), egress)

  exceeding_is_a_gain(whole, egress)
  prove every episode in episodes { starts_over(episode.overall.span, whole, egress) } by {
    span = episode.overall.span
    prove findings.is_in_exceeding_window(span.start, span, whole.inputs, egress)
  }

  prove every k in 0..episodes.size {
    every j in 0..k {
      episodes[j].overall.span.end < episodes[k].overall.span.start
    }
  }
}

proof fn drops_join(all_drops: [Drops], episodes: [Episode], whole: Traffic, egress: Egress) {
  require are_right(episodes, whole, egress), drops.are_those_of(all_drops, episodes, whole, egress)
  claim every k, episode in episodes { are_in(all_drops[k], episode.overall.span, whole, egress) }
  claim all_drops.sum(each => each.bytes) == dropped(whole.totals(), egress)
  claim every i in 0..whole.inputs.size {
    all_drops.sum(each => each.without.get(i) else 0) == dropped(whole.totals_without(i), egress)
  }

  (spans, totals) = (spans_of(episodes), whole.totals())
  spans_are_episodes(episodes, whole, egress)
  prove every k, episode in episodes {
    are_in(all_drops[k], episode.overall.span, whole, egress)
  } by {
    queue.episode_stands_alone(spans, totals, totals, egress, k)
    queue.episode_drops_something(spans, totals, egress, k)
    prove every i, bytes in all_drops[k].without {
      bytes == dropped_in(whole.totals_without(i), egress, spans[k])
    } by {
      queue.episode_stands_alone(spans, whole.totals_without(i), totals, egress, k)
    }
  }

  queue.drops_add_up(all_drops.map(each => each.bytes), spans, totals, totals, egress)
  prove every i in 0..whole.inputs.size {
    all_drops.sum(each => each.without.get(i) else 0) == dropped(whole.totals_without(i), egress)
  } by {
    queue.drops_add_up(
      all_drops.map(each => each.without.get(i) else 0),
      spans,
      whole.totals_without(i),
      totals,
      egress,
    )
  }
}

// The smallest buffer that an episode's worst window isn't over.
spec fn buffer_for(episode: Episode, egress: Egress) -> Int {
  slots = episode.worst.span.end - episode.worst.span.start
  episode.worst.bytes - egress.bits_per_second * (egress.slot_ns * slots) / 8_000_000_000
}

// The window that gains most is over its allowance, so it's in an episode, whose worst is no
// better.
proof fn worst_needs_most(episodes: [Episode], whole: Traffic, egress: Egress, most: Int) {
  require are_right(episodes, whole, egress)
  require every episode in episodes { buffer_for(episode, egress) <= most }
  require any episode in episodes { buffer_for(episode, egress) == most }
  claim most == least_buffer(whole.totals(), egress)

  totals = whole.totals()
  exceeding_is_a_gain(whole, egress)
  prove every episode in episodes {
    buffer_for(episode, egress)
        == gain(totals, egress, episode.worst.span.start, episode.worst.span.end)
          .ceil_div(8_000_000_000)
      and buffer_for(episode, egress) > egress.buffer_bytes
  }

  prove every end in 0..=totals.size {
    every start in 0..end { gain(totals, egress, start, end) <= most * 8_000_000_000 }
  } by {
    if counts_exceed(whole.inputs, egress, start, end) {
      k = episodes.find_where(
        episode => episode.overall.span.start <= start and end <= episode.overall.span.end
      ) else never
      worst = episodes[k].worst.span
      prove findings.is_no_worse(whole.inputs, egress, start, end, worst)
    }
  }
}
