// Sums up the episodes: how much was dropped, what buffer would do, and whom to call.
part proofs/summary

import ./drops { Drops }
import ./egress { Egress }
import ./findings { Episode, are_apart, counts_exceed, is_true_of, misses_nothing }
import ./gains { gain, least_buffer }
import ./queue { are_episodes, dropped, dropped_in }
import ./ranking { largest_first, ranks_before }
import ./traffic { Span, Traffic, totals_agree }
import ./units { Limit }

// `drops` has those of each episode, and `effects` that of each input.
pub data Summary { dropped: Int, needed_buffer: Int, drops: List<Drops>, effects: List<Effect> }

// Of one input: the bytes that are saved without it, the episodes that then drop nothing, and those
// of which it's the sole cause.
pub data Effect { saved: Int, ended: Size, sole: Size }

// These are the capture's episodes.
pub spec fn are_right(episodes: [Episode], whole: Traffic, egress: Egress) -> Bool {
  misses_nothing(episodes, whole.inputs, egress, 0, whole.slots())
    and are_apart(episodes)
    and every episode in episodes { is_true_of(episode, whole, egress) }
}

// Every figure is that of one queue that's run through the whole capture. This includes rule 8 in
// NOTES.md, and rules 7 and 9 follow from it at the end of this file.
pub spec fn Summary.is_right(self, episodes: [Episode], whole: Traffic, egress: Egress) -> Bool {
  @dropped == dropped(whole.totals(), egress)
    and @needed_buffer == least_buffer(whole.totals(), egress)
    and @drops.size == episodes.size
    and (every k, episode in episodes { are_in(@drops[k], episode.overall.span, whole, egress) })
    and @drops.sum(each => each.bytes) == @dropped
    and @effects.size == whole.inputs.size
    and every i, effect in @effects {
      effect.saved == @dropped - dropped(whole.totals_without(i), egress)
        and effect.ended == @drops.count(each => each.without.get(i) == 0)
        and effect.sole == episodes.count(episode => episode.cause == :sole(i))
    }
}

// That queue drops these bytes in the span's slots, and they're more than none.
spec fn are_in(lost: Drops, span: Span, whole: Traffic, egress: Egress) -> Bool {
  lost.bytes == dropped_in(whole.totals(), egress, span)
    and lost.bytes > 0
    and lost.without.size == whole.inputs.size
    and every i, bytes in lost.without {
      bytes == dropped_in(whole.totals_without(i), egress, span)
    }
}

pub fn Summary.new(
  episodes: [Episode],
  take all_drops: List<Drops>,
  inputs: Size,
  needed_buffer: Int,
) -> Summary {
  spec given = old all_drops
  claim every whole: Traffic {
    every egress: Egress {
      if are_right(episodes, whole, egress)
          and drops.are_those_of(given, episodes, whole, egress)
          and inputs == whole.inputs.size
          and needed_buffer == least_buffer(whole.totals(), egress) {
        result.is_right(episodes, whole, egress)
      }
    }
  }

  total = all_drops.sum(each => each.bytes)
  effects = List.filled_by(inputs, i => Effect.of(i, episodes, all_drops, total))
  summed = Summary { dropped: total, needed_buffer, drops: all_drops, effects }
  prove every whole: Traffic {
    every egress: Egress {
      if are_right(episodes, whole, egress)
          and drops.are_those_of(given, episodes, whole, egress)
          and inputs == whole.inputs.size
          and needed_buffer == least_buffer(whole.totals(), egress) {
        summed.is_right(episodes, whole, egress)
      }
    }
  } by {
    drops_join(given, episodes, whole, egress)
  }

  summed
}

fn Effect.of(input: Size, episodes: [Episode], all_drops: [Drops], total: Int) -> Effect {
  claim result.saved == total - all_drops.sum(each => each.without.get(input) else 0)
  claim result.ended == all_drops.count(each => each.without.get(input) == 0)
  claim result.sole == episodes.count(episode => episode.cause == :sole(input))

  Effect {
    saved: total - all_drops.sum(each => each.without[input]),
    ended: all_drops.count(each => each.without[input] == 0),
    sole: episodes.count(episode => episode.cause == :sole(input)),
  }
}

// The inputs that save anything, with the largest saving first and ties in the header's order.
pub fn Summary.savers(self) -> List<Size> {
  claim every i in result { i < @effects.size }
  claim every i, effect in @effects { result.has(i) == (effect.saved > 0) }
  claim every k in 0..result.size {
    every j in 0..k {
      ranks_before(@effects.map(effect => effect.saved), result[j], result[k])
    }
  }

  largest_first(@effects.map(effect => effect.saved))
}

// The positions of the episodes that drop most, with the largest first and the earlier in a tie.
pub fn Summary.most_dropping(self, limit: Limit) -> List<Size> {
  spec amounts = @drops.map(each => each.bytes)
  claim if limit is :at_most(count) { result.size <= count }
  claim every k in result { k < @drops.size }
  claim every k in 0..result.size {
    every j in 0..k { ranks_before(amounts, result[j], result[k]) }
  }

  // One that drops anything is left out only if the list is full of worse ones.
  claim every k, each in @drops {
    if each.bytes > 0 and not result.has(k) {
      (limit is :at_most(count) and result.size == count)
        and every listed in result { ranks_before(amounts, listed, k) }
    }
  }

  ranked = largest_first(@drops.map(each => each.bytes))
  copy ranked[..limit.out_of(ranked.size)]
}

// The input without which an episode drops least, and how many others that sent would do as well.
pub data Blame { input: Size, ties: Size }

// `shares` has what each input sent in the episode. A tie goes to the one that sent most, and then
// to the first in the header.
pub fn Blame.of(shares: [Int], without: [Int]) -> Blame {
  require shares.size == without.size
  claim result.input < shares.size and shares[result.input] > 0
  claim every i, share in shares {
    if share > 0 and i != result.input {
      without[result.input] < without[i]
        or (without[result.input] == without[i] and ranks_before(shares, result.input, i))
    }
  }

  senders = largest_first(shares)
  input = senders.min_by(i => without[i]) else panic("some input sends in an episode")
  Blame { input, ties: senders.count(i => i != input and without[i] == without[input]) }
}

// The smallest buffer that would leave none of these episodes, given that there are some.
pub fn buffer_to_end(episodes: [Episode], egress: Egress) -> Int {
  require not episodes.is_empty()
  claim every whole: Traffic {
    if are_right(episodes, whole, egress) { result == least_buffer(whole.totals(), egress) }
  }

  most_over = episodes.map(episode => episode.bytes_over(egress)).max() else panic("there are some")
  prove every whole: Traffic {
    if are_right(episodes, whole, egress) {
      egress.buffer_bytes + most_over == least_buffer(whole.totals(), egress)
    }
  } by {
    worst_needs_most(episodes, whole, egress, egress.buffer_bytes + most_over)
  }

  egress.buffer_bytes + most_over
}

// Rule 7 in NOTES.md. `rest` is the same capture with one input's counts set to 0.
pub proof fn saving_is_how_far_dropped_falls(
  summed: Summary,
  episodes: [Episode],
  whole: Traffic,
  again: Summary,
  fewer: [Episode],
  rest: Traffic,
  egress: Egress,
  input: Size,
) {
  require summed.is_right(episodes, whole, egress), again.is_right(fewer, rest, egress)
  require input < whole.inputs.size,
    rest.inputs.size == whole.inputs.size,
    rest.slots() == whole.slots()
  require every i, each in rest.inputs {
    if i == input {
      every count in each.counts { count == 0 }
    } else {
      each == whole.inputs[i]
    }
  }

  claim summed.effects[input].saved == summed.dropped - again.dropped

  prove every t in 0..whole.slots() { rest.totals()[t] == whole.totals_without(input)[t] } by {
    prove every n in 0..=whole.inputs.size {
      traffic.sent(rest.inputs[..n], t, t + 1)
        == traffic.sent(whole.inputs[..n], t, t + 1)
          - if input < n { whole.inputs[input].counts[t] } else { 0 }
    }
  }
}

// Rule 9. `others` are the episodes of a run that differs only in its buffer.
pub proof fn needed_buffer_is_the_least_with_no_episode(
  summed: Summary,
  episodes: [Episode],
  whole: Traffic,
  egress: Egress,
  others: [Episode],
  changed: Egress,
) {
  require summed.is_right(episodes, whole, egress), are_right(others, whole, changed)
  require changed.bits_per_second == egress.bits_per_second, changed.slot_ns == egress.slot_ns
  claim (others.size == 0) == (changed.buffer_bytes >= summed.needed_buffer)

  totals = whole.totals()
  exceeding_is_a_gain(whole, changed)
  gains.buffer_is_ignored(totals, egress, changed)
  if others.size > 0 {
    worst = others[0].worst.span
    prove counts_exceed(whole.inputs, changed, worst.start, worst.end)
  }
}
