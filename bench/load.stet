// Prints a capture to time the program on: 10us slots from 48 inputs that half fill a 100G port,
// with a burst every 25ms or so. The argument is the number of slots, and 30000000 is 5 minutes.
import io
import random

const inputs = 48
const start_ns = 1_799_312_400_000_000_000
const slot_ns = 10_000
const bytes_per_gigabit = 1250  // What 1G comes to in a slot.

// Each sender adds `bytes` to its count, on average, until the slot `end`.
data Burst { senders: List<Size> = [], bytes: Int = 0, end: Int = 0 }

// Small values are as likely as large ones on a logarithmic scale.
fn between(edit rng: random.Rng, low: F64, high: F64) -> Int {
  (low * (high / low).pow(rng.float())).to_int() else panic("it's at most `high`")
}

fn new_burst(edit rng: random.Rng, slot: Int) -> Burst {
  senders = List.filled_by(if rng.below(2) == 0 { 1 } else { 2 + rng.below(5) }, _ => {
    Size(rng.below(inputs))
  })

  bytes = between(edit rng, 40.0, 400.0) * bytes_per_gigabit / senders.size
  Burst { senders, bytes, end: slot + between(edit rng, 5.0, 200.0) }
}

// An input's mean is one over its rank, and the smaller it is, the more of its slots are idle.
fn usual_count(edit rng: random.Rng, rank: Int) -> Int {
  busy_percent = min(100, 900 / rank)
  if rng.below(100) >= busy_percent { return 0 }
  64 + rng.below(2 * 13_000 * 100 / (rank * busy_percent))
}

fn main() {
  [argument] = Env.args() else panic("expected the number of slots")
  slots = argument.to_int() else panic("expected the number of slots")
  var rng = random.new(1), burst = Burst {}, text = "time_ns"
  for rank in 1..=inputs { text.add(",as{64_500 + rank}") }

  for slot in 0..slots {
    if slot >= burst.end and rng.below(1600) == 0 { burst = new_burst(edit rng, slot) }
    var counts = List.filled_by(inputs, i => usual_count(edit rng, i + 1))
    if slot < burst.end {
      for i in burst.senders { counts[i] += burst.bytes * (90 + rng.below(21)) / 100 }
    }

    text.add("\n{start_ns + slot * slot_ns}")
    for count in counts { text.add(",{count}") }
    if text.size > 1 << 20 { io.write_stdout(replace(edit text, "")) }
  }

  io.write_stdout("{text}\n")
}
