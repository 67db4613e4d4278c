// Sums up the episodes: how much was dropped, what buffer would do, and whom to call.
import ./causes
import ./drops { Drops }
import ./egress { Egress, Positive }
import ./findings { Episode }

// `drops` has those of each episode, and `effects` that of each input.
pub data Summary { dropped: Int, needed_buffer: Int, drops: List<Drops>, effects: List<Effect> }

// Of one input: the bytes that are saved without it, the episodes that then drop nothing, and those
// of which it's the sole cause.
pub data Effect { saved: Int, ended: Size, sole: Size }

pub fn Summary.new(
  episodes: [Episode],
  take drops: List<Drops>,
  inputs: Size,
  needed_buffer: Int,
) -> Summary {
  effects = List.filled_by(inputs, i => Effect {
    saved: drops.sum(each => each.bytes - each.without[i]),
    ended: drops.count(each => each.without[i] == 0),
    sole: episodes.count(episode => episode.cause == :sole(i)),
  })

  Summary { dropped: drops.sum(each => each.bytes), needed_buffer, drops, effects }
}

// The inputs that save anything, with the largest saving first and ties in the header's order.
pub fn Summary.savers(self) -> List<Size> {
  causes.largest_first(@effects.map(effect => effect.saved))
}

// The positions of the episodes that drop most, with the largest first and the earlier in a tie.
pub fn Summary.worst(self, count: Positive) -> List<Size> {
  copy causes.largest_first(@drops.map(each => each.bytes)).first_items(count)
}

// The input without which an episode drops least, and how many others that sent would do as well.
pub data Blame { input: Size, ties: Size }

// `shares` has what each input sent in the episode. A tie goes to the one that sent most, and then
// to the first in the header.
pub fn Blame.of(shares: [Int], without: [Int]) -> Blame {
  senders = causes.largest_first(shares)
  input = senders.min_by(i => without[i]) else panic("some input sends in an episode")
  Blame { input, ties: senders.count(i => i != input and without[i] == without[input]) }
}

// The smallest buffer that would leave none of these episodes, given that there are some.
pub fn buffer_to_end(episodes: [Episode], egress: Egress) -> Int {
  var most_over = 0
  for episode in episodes { most_over = max(most_over, episode.bytes_over(egress)) }
  egress.buffer_bytes + most_over
}
