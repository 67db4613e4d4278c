import random
import ./helpers { SmallBuffer, SmallCount, SmallRate, egress_of, traffic_of }

// Slides one window along the counts, with no running totals, blocks or vectors.
fn plain_tally(counts: [u32], length: Int, bits_per_slot: Int, buffer_bytes: Int) -> Tally {
  var tally = Tally {}, bytes = 0
  for t, count in counts {
    bytes += count
    if t >= length { bytes -= counts[t - length] }
    if t < length - 1 { continue }
    tally.peak_bytes = max(tally.peak_bytes, bytes)
    if 8 * bytes > bits_per_slot * length + 8 * buffer_bytes { tally.violations += 1 }
  }

  tally
}

fn expect_plain_answers(counts: List<u32>, lengths: [Length], rate: Int, buffer: Int) {
  expect survey(traffic_of([counts]), egress_of(rate, buffer), lengths)
    == lengths.map(length => plain_tally(counts, length, rate, buffer))
}

expect default_lengths(1) == [1]
expect default_lengths(50) == [1, 2, 5, 10, 20, 50]
expect default_lengths(51) == [1, 2, 5, 10, 20, 50, 51]

test "a burst shows in short windows and not in long ones" {
  expect survey(traffic_of([[0, 0, 15, 16, 0, 0]]), egress_of(80, 5), [1, 2, 3]) == [
    Tally { peak_bytes: 16, violations: 1 },
    Tally { peak_bytes: 31, violations: 1 },
    Tally { peak_bytes: 31, violations: 0 },
  ]
}

test "an allowance too large for an Int is never exceeded" {
  egress = egress_of(Int.max_value(), Int.max_value())
  expect survey(traffic_of([[7]]), egress, [1]) == [Tally { peak_bytes: 7 }]
}

test "matches a plain sliding total at every length" (
  counts: List<SmallCount>,
  rate: SmallRate,
  buffer: SmallBuffer,
) {
  lengths = List.filled_by(counts.size, i => Length(i + 1))
  expect_plain_answers(counts.map(count => u32(count)), lengths, rate, buffer)
}

test "matches it across the edges of blocks" {
  slots = 2 * block_windows + each(-1, 0, 1, 37)
  var rng = random.new(7)
  counts = List.filled_by(slots, _ => u32(rng.below(21)))
  expect_plain_answers(counts, [1, 2, 9, 4095, 4096, 4097, Length(slots - 1), Length(slots)], 80, 5)
}
