import ./egress { Egress }
import ./traffic { Input, Traffic }

// Traffic from a list of counts for each input. The inputs are named a, b, c and so on.
pub fn traffic_of(columns: [List<u32>]) -> Traffic {
  inputs =
    List.filled_by(columns.size, i => Input { name: "{Char(u8(97 + i))}", counts: columns[i] })
  Traffic(inputs, columns[0].size)
}

// A port that sends this many bits in each slot.
pub fn egress_of(bits_per_slot: Int, buffer_bytes: Int) -> Egress {
  Egress { bits_per_second: bits_per_slot, buffer_bytes, slot_ns: 1_000_000_000 }
}

// Counts near the allowances of the ports that tests generate, so that ties are common.
pub type SmallCount = u32 where it <= 12
pub type SmallRate = Int where 1 <= it <= 100
pub type SmallBuffer = Int where 0 <= it <= 15

// Every window that exceeds its allowance, found by adding up each one.
pub fn slow_violations(counts: [u32], bits_per_slot: Int, buffer_bytes: Int) -> List<(Int, Int)> {
  var windows = List<(Int, Int)>()
  for start in 0..counts.size {
    var bits = 0
    for last in start..counts.size {
      bits += 8 * Int(counts[last])
      if bits > bits_per_slot * (last + 1 - start) + 8 * buffer_bytes {
        windows.push((start, last + 1))
      }
    }
  }

  windows
}

// Merges windows that overlap or touch. They have to be in order of their starts.
pub fn slow_merge(windows: [(Int, Int)]) -> List<(Int, Int)> {
  var merged = List<(Int, Int)>()
  for (start, end) in windows {
    if merged.last() is some((first, last)) and start <= last {
      merged[merged.size - 1] = (first, max(last, end))
    } else {
      merged.push((start, end))
    }
  }

  merged
}
