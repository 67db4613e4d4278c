import ./egress { Egress }
import ./traffic { Input, Traffic }

// Traffic from a list of counts for each input. The inputs are named a, b, c and so on.
pub fn traffic_of(columns: [List<u32>]) -> Traffic {
  inputs =
    List.filled_by(columns.size, i => Input { name: "{Char(u8(97 + i))}", counts: columns[i] })
  Traffic(inputs, columns[0].size)
}

// A port that sends this many bits in each slot.
pub fn egress_of(bits_per_slot: Int, buffer_bytes: Int) -> Egress {
  Egress { bits_per_second: bits_per_slot, buffer_bytes, slot_ns: 1_000_000_000 }
}
