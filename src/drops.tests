import ./helpers { SmallBuffer, SmallCount, SmallRate, egress_of, silenced, slow_drops, traffic_of }

fn drops_of(columns: [List<u32>], egress: Egress) -> Drops {
  Drops.of(traffic_of(columns), egress, Span { start: 0, end: columns[0].size })
}

test "a sender that bursts over steady traffic" {
  expect drops_of([[1, 1, 1], [4, 4, 4], [10, 10, 10], [0, 0, 0]], egress_of(80, 5))
    == Drops { bytes: 10, without: [7, 0, 0, 10] }
}

// The port sends 12.5 bytes in a slot.
test "only whole bytes are dropped, and the room that's left over is kept" {
  expect drops_of([[23, 13, 13, 13]], egress_of(100, 10)).bytes == 2
}

test "with no buffer, the room that's left over is lost" {
  expect drops_of([[13, 13, 13, 13]], egress_of(100, 0)).bytes == 4
}

test "the episodes, each run by itself, have all that one long queue drops" (
  rows: List<[SmallCount; 3]>,
  third_of_rate: SmallRate,
  buffer: SmallBuffer,
) {
  columns = List.filled_by(3, i => rows.map(row => u32(row[i])))
  (traffic, rate) = (traffic_of(columns), 3 * third_of_rate)
  all = slow_drops(columns, rate, buffer)
  without = List.filled_by(3, i => slow_drops(silenced(columns, i), rate, buffer))
  egress = egress_of(rate, buffer)
  var found = List<Drops>()
  for episode in findings.find_episodes(traffic, egress) {
    span = episode.overall.span
    drops = Drops.of(traffic, egress, span)
    expect drops.bytes == all[span.start..span.end].sum() and drops.bytes > 0
    expect drops.without == without.map(each => each[span.start..span.end].sum())
    found.push(drops)
  }

  expect found.sum(drops => drops.bytes) == all.sum()
  for i in 0..3 {
    expect found.sum(drops => drops.without[i]) == without[i].sum()
  }
}
