// Sliding totals at many window lengths, which show how an average hides a burst.
import parallel
import ./egress { Egress }
import ./traffic { Traffic }

// Each block of windows is taken at every length before the next, while it's in the cache.
const block_windows = 4096

pub type Length = Size where it >= 1

// Of the windows of one length: the most bytes in any, and how many exceed the allowance.
pub data Tally { peak_bytes: Int = 0, violations: Size = 0 }

// Takes in the tally of other windows of the same length.
pub fn Tally.add(edit self, other: Tally) {
  @peak_bytes = max(@peak_bytes, other.peak_bytes)
  @violations += other.violations
}

// 1, 2, 5, 10, 20, 50 and so on, and last the whole capture.
pub fn default_lengths(slots: Length) -> List<Length> {
  var lengths = List<Length>(), decade = 1
  loop {
    for step in [1, 2, 5] {
      if step * decade >= slots { return lengths + [slots] }
      lengths.push(step * decade)
    }

    decade *= 10
  }
}

// A tally for each length, of the windows that start at every slot.
pub fn survey(traffic: Traffic, egress: Egress, lengths: [Length]) -> List<Tally> {
  require every length in lengths { length <= traffic.slots() }

  // No total is too large for an Int, so none exceeds an allowance that is.
  allowances = lengths.map(length => Int(min(egress.allowance(length), Int.max_value())))
  arrived = traffic.arrived[..]
  blocks = parallel.filled_by(traffic.slots().ceil_div(block_windows), block => {
    List.filled_by(
      lengths.size,
      i => tally_block(arrived, block * block_windows, lengths[i], allowances[i]),
    )
  })

  var tallies = List.filled(lengths.size, Tally {})
  for block in blocks {
    for i, edit tally in tallies { tally.add(block[i]) }
  }

  tallies
}

fn tally_block(arrived: [Int], first: Size, length: Length, allowance: Int) -> Tally {
  end = min(first + block_windows, arrived.size - length)
  if end <= first { return Tally {} }
  tally_windows(arrived[first..end], arrived[first + length..end + length], allowance)
}

// The most that any window holds, where window i has `after[i] - before[i]` bytes.
pub fn peak(before: [Int], after: [Int]) -> Int {
  require before.size == after.size

  tally_windows(before, after, Int.max_value()).peak_bytes
}

// Window i holds `after[i] - before[i]` bytes. Running totals aren't negative, so that can't wrap.
simd fn tally_windows(before: [Int], after: [Int], allowance: Int) -> Tally {
  require before.size == after.size

  var peak_bytes = 0, violations = 0
  for i in 0..before.size {
    bytes = after[i] -% before[i]
    peak_bytes = max(peak_bytes, bytes)
    violations += Int(bytes > allowance)
  }

  Tally { peak_bytes, violations }
}
