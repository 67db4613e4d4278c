// Runs the port's queue through an episode, to find what it drops with and without each input.
//
// The queue is empty when an episode starts, or a window that's over could start sooner. So each
// episode can be run by itself.
import parallel
import ./egress { ByteCount, Egress, nanobits_per_byte }
import ./findings { Episode }
import ./traffic { Span, Traffic }

// The bytes that an episode drops, and what it would drop without each input.
pub data Drops { bytes: Int, without: List<Int> }

// The drops of a stretch's episodes, which have their times in the whole capture.
pub fn in_stretch(
  episodes: [Episode],
  counts: Traffic,
  egress: Egress,
  stretch: Span,
) -> List<Drops> {
  parallel.map(episodes, episode => {
    span = episode.whole.span
    Drops.of(counts, egress, Span {
      start: span.start - stretch.start,
      end: span.end - stretch.start,
    })
  })
}

fn Drops.of(traffic: Traffic, egress: Egress, span: Span) -> Drops {
  require span.end <= traffic.slots()

  arrived = traffic.arrived[span.start..span.end + 1]
  Drops {
    bytes: run_queue(egress, span.slots(), t => arrived[t + 1] - arrived[t]),
    without: traffic.inputs.map(input => {
      own = input.counts[span.start..span.end]
      run_queue(egress, span.slots(), t => arrived[t + 1] - arrived[t] - own[t])
    }),
  }
}

// Returns the bytes that are dropped. Some slot of an episode has more than the port sends in one,
// so that fits in an Int.
inline fn run_queue(egress: Egress, slots: Size, bytes_in: fn(Size) -> Int) -> Int {
  per_slot = -egress.backlog(0, 1)
  (whole_bytes, nanobits) = (Int(per_slot / nanobits_per_byte), Int(per_slot % nanobits_per_byte))

  // `waiting` includes the byte that's being sent, of which `begun` nanobits have gone. That keeps
  // the fractions exact, with no division in the loop.
  var waiting = 0, begun = 0, dropped = 0
  for t in 0..slots {
    is_finished = begun + nanobits >= nanobits_per_byte
    left = waiting + bytes_in(t) - whole_bytes - Int(is_finished)
    dropped += max(left, egress.buffer_bytes) - egress.buffer_bytes
    waiting = left.clamp(0, egress.buffer_bytes)
    begun = if waiting == 0 { 0 } else { begun + nanobits - Int(is_finished) * nanobits_per_byte }
  }

  dropped
}
