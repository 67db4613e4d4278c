import random
import sim
import ./egress { Egress }
import ./outline { Outline, Outliner, Sketch }
import ./rows { block_slots }
import ./traffic { Input, Span, Traffic }

// Traffic from a list of counts for each input.
pub fn traffic_of(columns: [List<u32>]) -> Traffic {
  Traffic(columns.map(counts => Input { counts }), columns[0].size)
}

// A port that sends this many bits in each slot.
pub fn egress_of(bits_per_slot: Int, buffer_bytes: Int) -> Egress {
  Egress { bits_per_second: bits_per_slot, buffer_bytes, slot_ns: 1_000_000_000 }
}

// Counts near the allowances of the ports that tests generate, so that ties are common.
pub type SmallCount = u32 where it <= 12
pub type SmallRate = Int where 1 <= it <= 100
pub type SmallBuffer = Int where 0 <= it <= 15

// Every window that exceeds its allowance, found by adding up each one.
pub fn slow_violations(counts: [u32], bits_per_slot: Int, buffer_bytes: Int) -> List<(Int, Int)> {
  var windows = List<(Int, Int)>()
  for start in 0..counts.size {
    var bits = 0
    for last in start..counts.size {
      bits += 8 * Int(counts[last])
      if bits > bits_per_slot * (last + 1 - start) + 8 * buffer_bytes {
        windows.push((start, last + 1))
      }
    }
  }

  windows
}

// Merges windows that overlap or touch. They have to be in order of their starts.
pub fn slow_merge(windows: [(Int, Int)]) -> List<(Int, Int)> {
  var merged = List<(Int, Int)>()
  for (start, end) in windows {
    if merged.last() is some((first, last)) and start <= last {
      merged[merged.size - 1] = (first, max(last, end))
    } else {
      merged.push((start, end))
    }
  }

  merged
}

// The bytes that are dropped in each slot, found by dropping one at a time until the rest fit.
pub fn slow_drops(columns: [List<u32>], bits_per_slot: Int, buffer_bytes: Int) -> List<Int> {
  var queued_bits = 0, drops = List<Int>()
  for t in 0..columns[0].size {
    bytes = columns.sum(counts => Int(counts[t]))
    var kept = bytes
    while queued_bits + 8 * kept - bits_per_slot > 8 * buffer_bytes { kept -= 1 }
    queued_bits = max(queued_bits + 8 * kept - bits_per_slot, 0)
    drops.push(bytes - kept)
  }

  drops
}

// The deepest that a queue with no limit gets, in whole bytes.
pub fn slow_depth(counts: [u32], bits_per_slot: Int) -> Int {
  var queued_bits = 0, most_bits = 0
  for count in counts {
    queued_bits = max(queued_bits + 8 * Int(count) - bits_per_slot, 0)
    most_bits = max(most_bits, queued_bits)
  }

  most_bits.ceil_div(8)
}

// The same counts, with this input's set to 0.
pub fn silenced(columns: [List<u32>], input: Size) -> List<List<u32>> {
  List.filled_by(columns.size, i => columns[i].map(count => if i == input { 0 } else { count }))
}

// The outline of these totals and its stretches, made from runs of up to `run_slots`.
pub fn outline_of(
  totals: [u32],
  egress: Egress,
  run_slots: Size = block_slots,
) -> (Outline, List<Span>) {
  var outliner = Outliner(egress)
  for block in totals.chunks(block_slots) {
    for run in block.chunks(run_slots) {
      outliner.add(Sketch.of(run.map(total => Int(total)), outliner.drain))
    }
  }

  outliner.finish()
}

// Counts for a port that sends about 10 bytes a slot. They're idle, steady, noisy or bursting by
// turns, for times that are short or span several blocks.
pub fn any_counts(slots: Size) -> List<u32> {
  var rng = random.new(Sim.below(1 << 30)), counts = List<u32>()
  while counts.size < slots {
    (least, spread) = sim.one_of([(0, 1), (5, 1), (0, 11), (0, 11), (8, 4), (10, 1), (0, 16)])
    for _ in 0..1 + Sim.below(5 * block_slots) { counts.push(u32(least + rng.below(spread))) }
    for _ in 0..sim.one_of([0, 0, 1, 5]) { counts.push(u32(rng.below(sim.one_of([30, 300])))) }
  }

  counts.truncate(slots)
  counts
}
