// Why the findings in the stretches, put together, are those of the whole capture.
part of stretches

spec fn episodes_in(parts: [Examined]) -> [Episode] { parts.flat_map(part => part.episodes) }

spec fn drops_in(parts: [Examined]) -> [Drops] { parts.flat_map(part => part.drops) }

spec fn are_examined(
  parts: [Examined],
  stretches: [Span],
  whole: Traffic,
  egress: Egress,
  lengths: [Length],
) -> Bool {
  parts.size == stretches.size
    and are_stretches(stretches, whole.totals(), egress)
    and every k, part in parts { part.is_right(whole, egress, lengths, stretches[k]) }
}

// `all` has taken in the first `count` parts.
spec fn is_join_of(all: Examined, parts: [Examined], count: Int) -> Bool {
  0 <= count <= parts.size
    and all.episodes == episodes_in(parts[..count])
    and all.drops == drops_in(parts[..count])
    and every i, tally in all.tallies { is_sum_of(tally, parts, i, count) }
}

proof fn parts_join(
  all: Examined,
  parts: [Examined],
  stretches: [Span],
  whole: Traffic,
  egress: Egress,
  lengths: [Length],
) {
  require are_examined(parts, stretches, whole, egress, lengths), is_join_of(all, parts, parts.size)
  require all.tallies.size == lengths.size, every length in lengths { length <= whole.slots() }
  claim all.is_all_of(whole, egress, lengths)

  episodes_join(parts, stretches, whole, egress, lengths)
  prove every i, length in lengths {
    has_every_violation(all.tallies[i], whole.totals(), egress, length)
  } by {
    tallies_join(all.tallies[i], i, parts, stretches, whole, egress, lengths)
  }
}

proof fn episodes_join(
  parts: [Examined],
  stretches: [Span],
  whole: Traffic,
  egress: Egress,
  lengths: [Length],
) {
  require are_examined(parts, stretches, whole, egress, lengths)
  claim misses_nothing(episodes_in(parts), whole.inputs, egress, 0, whole.slots())
  claim are_apart(episodes_in(parts))
  claim every episode in episodes_in(parts) { is_true_of(episode, whole, egress) }

  totals_agree(whole)
  prove every n in 0..=parts.size {
    are_apart(episodes_in(parts[..n])) and every episode in episodes_in(parts[..n]) {
      n > 0 and episode.overall.span.end <= stretches[n - 1].end
    }
  }

  prove every start in 0..=whole.slots() {
    every end in 0..=whole.slots() {
      if findings.counts_exceed(whole.inputs, egress, start, end) {
        any episode in episodes_in(parts) {
          episode.overall.span.start <= start and end <= episode.overall.span.end
        }
      }
    }
  } by {
    k = stretches.find_where(stretch => stretch.start <= start and end <= stretch.end) else never
    prove misses_nothing(
      parts[k].episodes,
      whole.inputs,
      egress,
      stretches[k].start,
      stretches[k].end,
    )
  }
}

proof fn drops_join(parts: [Examined], whole: Traffic, egress: Egress) {
  require every part in parts { drops.are_those_of(part.drops, part.episodes, whole, egress) }
  claim drops.are_those_of(drops_in(parts), episodes_in(parts), whole, egress)

  if parts.size > 0 { drops_join(parts[..parts.size - 1], whole, egress) }
}

proof fn tallies_move(
  tallies: [Tally],
  lengths: [Length],
  part: Traffic,
  whole: Traffic,
  egress: Egress,
  stretch: Span,
) {
  require part.is_part_of(whole, stretch), tallies.size == lengths.size
  require every i, length in lengths {
    length <= part.slots() and tallies[i].is_of(part.totals(), egress, length)
  }

  claim every i, length in lengths {
    tallies[i].covers(whole.totals(), egress, length, stretch.start, stretch.end - length + 1)
  }

  prove every i, length in lengths {
    tallies[i].covers(whole.totals(), egress, length, stretch.start, stretch.end - length + 1)
  } by {
    starts_move(part, whole, egress, stretch, length, part.slots() - length + 1)
  }
}

proof fn starts_move(
  part: Traffic,
  whole: Traffic,
  egress: Egress,
  stretch: Span,
  length: Int,
  starts: Int,
) {
  require part.is_part_of(whole, stretch), length >= 1, 0 <= starts <= part.slots() - length + 1
  claim windows.most_held(part.totals(), length, 0, starts)
    == windows.most_held(whole.totals(), length, stretch.start, stretch.start + starts)
  claim count_over(part.totals(), egress, length, 0, starts)
    == count_over(whole.totals(), egress, length, stretch.start, stretch.start + starts)

  if starts > 0 {
    starts_move(part, whole, egress, stretch, length, starts - 1)
    window_moves(part, whole, stretch, starts - 1, starts - 1 + length)
    totals_agree(part)
    totals_agree(whole)
  }
}

// This has taken in the tallies that the first `count` parts have for length i.
spec fn is_sum_of(tally: Tally, parts: [Examined], i: Int, count: Int) -> Bool {
  tally.peak_bytes == peak_in(parts, i, count)
    and tally.violations == violations_in(parts, i, count)
}

spec fn peak_in(parts: [Examined], i: Int, count: Int) -> Int {
  claim result >= 0

  if count <= 0 { return 0 }
  max(peak_in(parts, i, count - 1), tally_at(parts, count - 1, i).peak_bytes)
}

spec fn violations_in(parts: [Examined], i: Int, count: Int) -> Int {
  if count <= 0 { return 0 }
  violations_in(parts, i, count - 1) + tally_at(parts, count - 1, i).violations
}

spec fn tally_at(parts: [Examined], k: Int, i: Int) -> Tally {
  if 0 <= k < parts.size and 0 <= i < parts[k].tallies.size {
    parts[k].tallies[i]
  } else {
    Tally {}
  }
}

// If any window is over its allowance then so is the peak, which is therefore in a stretch.
proof fn tallies_join(
  tally: Tally,
  i: Int,
  parts: [Examined],
  stretches: [Span],
  whole: Traffic,
  egress: Egress,
  lengths: [Length],
) {
  require are_examined(parts, stretches, whole, egress, lengths),
    is_sum_of(tally, parts, i, parts.size)
  require 0 <= i < lengths.size, lengths[i] <= whole.slots()
  claim tally.violations
    == count_over(whole.totals(), egress, lengths[i], 0, whole.slots() - lengths[i] + 1)
  claim tally.peak_bytes <= peak_of(whole.totals(), lengths[i])
  claim if tally.violations > 0 { tally.peak_bytes == peak_of(whole.totals(), lengths[i]) }

  (totals, length) = (whole.totals(), lengths[i])
  first_tallies_join(parts.size, i, parts, stretches, whole, egress, lengths)
  gap_is_quiet(stretches, parts.size, totals, egress, length, totals.size - length + 1)
}

// The number of windows that end by the end of the first `count` stretches.
spec fn starts_done(stretches: [Span], count: Int, length: Int) -> Int {
  if 1 <= count <= stretches.size { max(stretches[count - 1].end - length + 1, 0) } else { 0 }
}

proof fn first_tallies_join(
  count: Int,
  i: Int,
  parts: [Examined],
  stretches: [Span],
  whole: Traffic,
  egress: Egress,
  lengths: [Length],
) {
  require are_examined(parts, stretches, whole, egress, lengths)
  require 0 <= i < lengths.size, lengths[i] <= whole.slots(), 0 <= count <= parts.size

  spec done = starts_done(stretches, count, lengths[i])
  claim violations_in(parts, i, count) == count_over(whole.totals(), egress, lengths[i], 0, done)
  claim peak_in(parts, i, count) <= peak_of(whole.totals(), lengths[i])
  claim every start in 0..done {
    if totals_exceed(whole.totals(), egress, start, lengths[i]) {
      held(whole.totals(), start, start + lengths[i]) <= peak_in(parts, i, count)
    }
  }

  if count > 0 {
    (totals, length) = (whole.totals(), lengths[i])
    first_tallies_join(count - 1, i, parts, stretches, whole, egress, lengths)
    (earlier, first) =
      (starts_done(stretches, count - 1, length), min(stretches[count - 1].start, done))
    prove parts[count - 1].is_right(whole, egress, lengths, stretches[count - 1])
    gap_is_quiet(stretches, count - 1, totals, egress, length, first)
    windows.starts_join(totals, egress, length, 0, earlier, first)
    windows.starts_join(totals, egress, length, 0, first, done)
  }
}

// No window is over if it ends after the first `count` stretches and starts before the next.
proof fn gap_is_quiet(
  stretches: [Span],
  count: Int,
  totals: [Int],
  egress: Egress,
  length: Int,
  end: Int,
) {
  require are_stretches(stretches, totals, egress), 0 <= count <= stretches.size, length >= 1
  require end <= totals.size - length + 1, count == stretches.size or end <= stretches[count].start
  claim every start in starts_done(stretches, count, length)..end {
    not totals_exceed(totals, egress, start, length)
  }

  prove every k in 0..stretches.size {
    every j in 0..k { stretches[j].end < stretches[k].start }
  }
}
