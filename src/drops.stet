// Runs the port's queue through an episode, to find what it drops with and without each input.
//
// The queue is empty when an episode starts, or a window that's over could start sooner. So each
// episode can be run by itself.
import parallel
import ./egress { Egress, nanobits_per_byte }
import ./findings { Episode }
import ./queue { dropped, dropped_afresh, queued_after }
import ./traffic { Span, Traffic, window_moves, windows_join }

// The bytes that an episode drops, and what it would drop without each input.
pub data Drops { bytes: Int, without: List<Int> }

// These are the drops of a queue that's run through just this span.
pub spec fn Drops.are_of(self, traffic: Traffic, egress: Egress, span: Span) -> Bool {
  @bytes == dropped_afresh(traffic.totals(), egress, span)
    and @without.size == traffic.inputs.size
    and every i, bytes in @without {
      bytes == dropped_afresh(traffic.totals_without(i), egress, span)
    }
}

pub spec fn are_those_of(
  all: [Drops],
  episodes: [Episode],
  whole: Traffic,
  egress: Egress,
) -> Bool {
  all.size == episodes.size
    and every k, episode in episodes { all[k].are_of(whole, egress, episode.overall.span) }
}

// The drops of a stretch's episodes, which have their times in the whole capture.
pub fn in_stretch(
  episodes: [Episode],
  counts: Traffic,
  egress: Egress,
  stretch: Span,
) -> List<Drops> {
  claim every whole: Traffic {
    if counts.is_part_of(whole, stretch) { are_those_of(result, episodes, whole, egress) }
  }

  parallel.map(episodes, episode => in_episode(episode.overall.span, counts, egress, stretch))
}

fn in_episode(span: Span, counts: Traffic, egress: Egress, stretch: Span) -> Drops {
  claim every whole: Traffic {
    if counts.is_part_of(whole, stretch) { result.are_of(whole, egress, span) }
  }

  part = Span { start: span.start - stretch.start, end: span.end - stretch.start }
  found = Drops.of(counts, egress, part)
  prove every whole: Traffic {
    if counts.is_part_of(whole, stretch) { found.are_of(whole, egress, span) }
  } by {
    prove every t in part.start..part.end {
      counts.totals()[t] == whole.totals()[stretch.start + t]
    } by {
      window_moves(counts, whole, stretch, t, t + 1)
    }

    prove every i in 0..counts.inputs.size {
      counts.totals_without(i)[part.start..part.end]
        == whole.totals_without(i)[span.start..span.end]
    }
  }

  found
}

fn Drops.of(traffic: Traffic, egress: Egress, span: Span) -> Drops {
  require span.end <= traffic.slots()
  claim result.are_of(traffic, egress, span)

  Drops {
    bytes: drops_with_all(traffic, egress, span),
    without: List.filled_by(traffic.inputs.size, i => drops_without(traffic, i, egress, span)),
  }
}

fn drops_with_all(traffic: Traffic, egress: Egress, span: Span) -> Int {
  require span.end <= traffic.slots()
  claim result == dropped_afresh(traffic.totals(), egress, span)

  arrived = traffic.arrived[span.start..span.end + 1]
  spec totals = traffic.totals()[span.start..span.end]
  proof arrivals_are_totals(traffic)
  run_queue(egress, span.slots(), t => arrived[t + 1] - arrived[t], proof_only(totals))
}

inline fn drops_without(traffic: Traffic, input: Size, egress: Egress, span: Span) -> Int {
  require span.end <= traffic.slots(), input < traffic.inputs.size
  claim result == dropped_afresh(traffic.totals_without(input), egress, span)

  arrived = traffic.arrived[span.start..span.end + 1]
  own = traffic.inputs[input].counts[span.start..span.end]
  spec totals = traffic.totals_without(input)[span.start..span.end]
  proof arrivals_are_totals(traffic)
  run_queue(egress, span.slots(), t => arrived[t + 1] - arrived[t] - own[t], proof_only(totals))
}

proof fn arrivals_are_totals(traffic: Traffic) {
  claim every t, total in traffic.totals() { traffic.arrived[t + 1] - traffic.arrived[t] == total }
}

// Returns the bytes that are dropped. Some slot of an episode has more than the port sends in one,
// so that fits in an Int.
inline fn run_queue(
  egress: Egress,
  slots: Size,
  bytes_in: pure fn(Size) -> Int,
  totals: ProofOnly<List<Int>>,
) -> Int {
  proved require totals.size == slots, every t in 0..slots { bytes_in(t) == totals[t] }
  claim result == dropped(totals, egress)

  per_slot = -egress.backlog(0, 1)
  (whole_bytes, nanobits) = (Int(per_slot / nanobits_per_byte), Int(per_slot % nanobits_per_byte))

  // `waiting` includes the byte that's being sent, of which `begun` nanobits have gone. That keeps
  // the fractions exact, with no division in the loop.
  var waiting = 0, begun = 0, lost = 0
  for t in 0..slots {
    invariant 0 <= begun < nanobits_per_byte
    invariant waiting * nanobits_per_byte - begun == queued_after(totals[..t], egress)

    is_finished = begun + nanobits >= nanobits_per_byte
    left = waiting + bytes_in(t) - whole_bytes - Int(is_finished)
    lost += max(left, egress.buffer_bytes) - egress.buffer_bytes
    waiting = left.clamp(0, egress.buffer_bytes)
    begun = if waiting == 0 { 0 } else { begun + nanobits - Int(is_finished) * nanobits_per_byte }
  }

  lost
}
