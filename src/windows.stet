// Sliding totals at many window lengths, which show how an average hides a burst.
import parallel
import ./egress { Egress }
import ./traffic { Traffic, bytes_before, held, totals_agree }

// Each block of windows is taken at every length before the next, while it's in the cache.
const block_windows = 4096

pub type Length = Size where it >= 1

// Of the windows of one length: the most bytes in any, and how many exceed the allowance.
pub data Tally { peak_bytes: Int = 0, violations: Size = 0 }

// This is the tally of every window of this length, given the bytes in each slot.
pub spec fn Tally.is_of(self, totals: [Int], egress: Egress, length: Int) -> Bool {
  @peak_bytes == peak_of(totals, length)
    and @violations == count_over(totals, egress, length, 0, totals.size - length + 1)
}

// The most that any window of this length holds.
pub spec fn peak_of(totals: [Int], length: Int) -> Int {
  most_held(totals, length, 0, totals.size - length + 1)
}

// The same, of the windows that start from `first` up to `end`.
pub spec fn most_held(totals: [Int], length: Int, first: Int, end: Int) -> Int {
  decreases end - first
  claim result >= 0 and every start in first..end { held(totals, start, start + length) <= result }
  claim result == 0 or any start in first..end { held(totals, start, start + length) == result }

  if end <= first { return 0 }
  max(most_held(totals, length, first, end - 1), held(totals, end - 1, end - 1 + length))
}

pub spec fn totals_exceed(totals: [Int], egress: Egress, start: Int, length: Int) -> Bool {
  egress.is_exceeded(held(totals, start, start + length), length)
}

// How many of the windows that start from `first` up to `end` exceed their allowance.
pub spec fn count_over(totals: [Int], egress: Egress, length: Int, first: Int, end: Int) -> Int {
  decreases end - first
  claim result >= 0
  claim (result > 0) == any start in first..end { totals_exceed(totals, egress, start, length) }

  if end <= first { return 0 }
  count_over(totals, egress, length, first, end - 1)
    + Int(totals_exceed(totals, egress, end - 1, length))
}

pub proof fn starts_join(
  totals: [Int],
  egress: Egress,
  length: Int,
  first: Int,
  middle: Int,
  end: Int,
) {
  require first <= middle <= end
  claim most_held(totals, length, first, end)
    == max(most_held(totals, length, first, middle), most_held(totals, length, middle, end))
  claim count_over(totals, egress, length, first, end)
    == count_over(totals, egress, length, first, middle)
      + count_over(totals, egress, length, middle, end)
}

pub spec fn Tally.covers(
  self,
  totals: [Int],
  egress: Egress,
  length: Int,
  first: Int,
  end: Int,
) -> Bool {
  @peak_bytes == most_held(totals, length, first, end)
    and @violations == count_over(totals, egress, length, first, end)
}

// Takes in the tallies of other windows, at the first few of the same lengths.
pub fn add_tallies(edit tallies: [Tally], others: [Tally]) {
  require others.size <= tallies.size
  claim every i, other in others {
    tallies[i].peak_bytes == max((old tallies)[i].peak_bytes, other.peak_bytes)
      and tallies[i].violations == (old tallies)[i].violations + other.violations
  }

  claim every i in others.size..tallies.size { tallies[i] == (old tallies)[i] }

  for i, other in others {
    tallies[i].peak_bytes = max(tallies[i].peak_bytes, other.peak_bytes)
    tallies[i].violations += other.violations
  }
}

// 1, 2, 5, 10, 20, 50 and so on, and last the whole capture.
pub fn default_lengths(slots: Length) -> List<Length> {
  var lengths = List<Length>(), decade = 1
  loop {
    for step in [1, 2, 5] {
      if step * decade >= slots { return lengths + [slots] }
      lengths.push(step * decade)
    }

    decade *= 10
  }
}

// A tally for each length, of the windows that start at every slot.
pub fn survey(traffic: Traffic, egress: Egress, lengths: [Length]) -> List<Tally> {
  require every length in lengths { length <= traffic.slots() }
  claim result.size == lengths.size
  claim every i, length in lengths { result[i].is_of(traffic.totals(), egress, length) }

  blocks = parallel.filled_by(traffic.slots().ceil_div(block_windows), block => {
    lengths.map(length => tally_block(traffic, egress, length, block))
  })

  spec totals = traffic.totals()
  var tallies = List.filled(lengths.size, Tally {})
  for b, block in blocks {
    invariant every i, length in lengths {
      tallies[i].covers(totals, egress, length, 0, block_start(traffic, length, b))
    }

    add_tallies(edit tallies, block)
  }

  tallies
}

// Where this block's windows start, or the number of windows if that's less.
spec fn block_start(traffic: Traffic, length: Int, block: Int) -> Int {
  min(block * block_windows, traffic.arrived.size - length)
}

spec fn is_block(tally: Tally, traffic: Traffic, egress: Egress, length: Int, block: Int) -> Bool {
  tally.covers(
    traffic.totals(),
    egress,
    length,
    block_start(traffic, length, block),
    block_start(traffic, length, block + 1),
  )
}

fn tally_block(traffic: Traffic, egress: Egress, length: Length, block: Size) -> Tally {
  claim is_block(result, traffic, egress, length, block)

  arrived = traffic.arrived[..]
  first = block * block_windows
  end = min(first + block_windows, arrived.size - length)
  if end <= first { return Tally {} }

  // No total is too large for an Int, so none exceeds an allowance that is.
  allowance = Int(min(egress.allowance(length), Int.max_value()))
  (before, after) = (arrived[first..end], arrived[first + length..end + length])
  proof totals_agree(traffic)
  prove are_ends(before, after, traffic.totals(), first, length)

  tally_windows(before, after, allowance)
}

// These are the running totals at both ends of the windows that start from `first` on.
pub spec fn are_ends(before: [Int], after: [Int], totals: [Int], first: Int, length: Int) -> Bool {
  before.size == after.size and every i in 0..before.size {
    before[i] == bytes_before(totals, first + i)
      and after[i] == bytes_before(totals, first + i + length)
  }
}

// The most that any window holds, where window i has `after[i] - before[i]` bytes.
pub fn peak(before: [Int], after: [Int]) -> Int {
  require before.size == after.size
  proved require every i in 0..before.size { before[i] >= 0 and after[i] >= 0 }
  claim is_most(before, after, before.size, result)

  tally_windows(before, after, Int.max_value()).peak_bytes
}

pub spec fn is_most(before: [Int], after: [Int], count: Int, most: Int) -> Bool {
  count <= before.size == after.size
    and most >= 0
    and (every i in 0..count { after[i] - before[i] <= most })
    and (most == 0 or any i in 0..count { after[i] - before[i] == most })
}

spec fn count_above(before: [Int], after: [Int], allowance: Int, count: Int) -> Int {
  if count <= 0 or count > before.size or count > after.size { return 0 }
  count_above(before, after, allowance, count - 1)
    + Int(after[count - 1] - before[count - 1] > allowance)
}

// Window i holds `after[i] - before[i]` bytes. Running totals aren't negative, so that can't wrap.
simd fn tally_windows(before: [Int], after: [Int], allowance: Int) -> Tally {
  require before.size == after.size
  proved require every i in 0..before.size { before[i] >= 0 and after[i] >= 0 }
  claim is_most(before, after, before.size, result.peak_bytes)
  claim result.violations == count_above(before, after, allowance, before.size)

  var peak_bytes = 0, violations = 0
  for i in 0..before.size {
    bytes = after[i] -% before[i]
    peak_bytes = max(peak_bytes, bytes)
    violations += Int(bytes > allowance)
  }

  Tally { peak_bytes, violations }
}
