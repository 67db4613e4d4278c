import sim
import ./episodes
import ./helpers { any_counts, egress_of, outline_of, traffic_of }

// On a port that sends 10 bytes a slot, and buffers 5. The counts are 5, apart from the bursts.
fn stretches_with(bursts: [(Int, u32)]) -> List<(Int, Int)> {
  var counts = List.filled(10 * block_slots + 3, u32(5))
  for (slot, count) in bursts { counts[slot] = count }
  outline_of(counts, egress_of(80, 5)).1.map(span => (Int(span.start), Int(span.end)))
}

test "blocks that can't have an overload are left out" {
  expect stretches_with([]) == []
  expect stretches_with([(100, 15)]) == []
  expect stretches_with([(127, 30), (642, 30)]) == [(64, 192), (576, 643)]
}

test "a stretch reaches as far before and after a burst as its episode does" {
  expect stretches_with([(300, 700)]) == [(128, 448)]
  expect stretches_with([(642, 4_000_000_000)]) == [(0, 643)]
}

test "the largest rates and slots don't overflow" {
  most = Int.max_value()
  egress = Egress { bits_per_second: most, buffer_bytes: 0, slot_ns: most / 2 }
  expect outline_of([u32.max_value(); 2], egress).1 == []
}

test "the outline has each block's running total, and each page's busiest slot" (
  slots: u16,
  run_slots: u8,
) {
  counts = any_counts(slots % 1500)
  (outline, _) = outline_of(counts, egress_of(80, 5), 1 + run_slots % 64)
  arrived = traffic_of([counts]).arrived
  expect outline.slots == counts.size
  expect outline.busiest == counts.chunks(page_slots).map(page => Int(page.max() else 0))
  expect outline.arrived == List.filled_by(
    counts.size.ceil_div(block_slots) + 1,
    block => arrived[min(block * block_slots, counts.size)],
  )
}

fn expect_same_episodes(counts: List<u32>, egress: Egress, run_slots: Size) {
  arrived = traffic_of([counts]).arrived
  var found = List<Span>()
  for stretch in outline_of(counts, egress, run_slots).1 {
    for span in episodes.find(arrived[stretch.start..stretch.end + 1], egress) {
      found.push(Span { start: stretch.start + span.start, end: stretch.start + span.end })
    }
  }

  expect found == episodes.find(arrived, egress)
}

test "the stretches have just the episodes that the whole capture has" (slots: u16, run_slots: u8) {
  counts = any_counts(1 + slots % 1500)
  egress = egress_of(sim.one_of([80, 81, 87, 100]), sim.one_of([0, 5, 40, 300]))
  expect_same_episodes(counts, egress, 1 + run_slots % 80)
}

// Generated counts are seldom just a byte over, and then hardly ever at the edge of a block.
test "a window that's one byte over is kept, however it's split across an edge" {
  (first, last) = each((63, 64), (62, 65), (31, 32), (63, 128), (0, 199))
  run_slots = each(32, block_slots)
  for first_surplus in u32(0)..=7 {
    for last_surplus in u32(0)..=7 {
      var counts = List.filled(200, u32(0))
      counts[first..last + 1].fill(10)
      counts[first] += first_surplus
      counts[last] += last_surplus
      expect_same_episodes(counts, egress_of(80, 5), run_slots)
    }
  }
}
