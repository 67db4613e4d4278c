// Sums up the episodes: how much was dropped, what buffer would do, and whom to call.
import ./drops { Drops }
import ./egress { Egress }
import ./findings { Episode }

// `drops` has those of each episode.
pub data Summary { dropped: Int, needed_buffer: Int, drops: List<Drops> }

pub fn Summary.new(take drops: List<Drops>, needed_buffer: Int) -> Summary {
  Summary { dropped: drops.sum(each => each.bytes), needed_buffer, drops }
}

// The smallest buffer that would leave none of these episodes, given that there are some.
pub fn buffer_to_end(episodes: [Episode], egress: Egress) -> Int {
  var most_over = 0
  for episode in episodes { most_over = max(most_over, episode.bytes_over(egress)) }
  egress.buffer_bytes + most_over
}
