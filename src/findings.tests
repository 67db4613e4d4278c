import ./helpers { SmallBuffer, SmallCount, SmallRate, egress_of, traffic_of }

test "one large sender, and then two that coincide" {
  traffic = traffic_of([[1, 1, 26, 1, 0, 0, 0, 8], [0, 2, 0, 2, 0, 0, 0, 9]])
  expect find_episodes(traffic, egress_of(80, 5)) == [
    Episode {
      overall: Breakdown { span: Span { start: 1, end: 4 }, bytes: 32, shares: [28, 4] },
      worst: Breakdown { span: Span { start: 2, end: 3 }, bytes: 26, shares: [26, 0] },
      cause: :sole(0),
    },
    Episode {
      overall: Breakdown { span: Span { start: 7, end: 8 }, bytes: 17, shares: [8, 9] },
      worst: Breakdown { span: Span { start: 7, end: 8 }, bytes: 17, shares: [8, 9] },
      cause: :coincidence,
    },
  ]
}

// The harm is a drop that nobody hears of. So this runs a queue, and knows nothing of windows.
test "a real queue drops only inside episodes, and at least the worst window's excess in each" (
  rows: List<(SmallCount, SmallCount)>,
  rate: SmallRate,
  buffer: SmallBuffer,
) {
  var queued_bits = 0, dropped_bits = List<Int>()
  for (a, b) in rows {
    waiting = max(queued_bits + 8 * (Int(a) + b) - rate, 0)
    queued_bits = min(waiting, 8 * buffer)
    dropped_bits.push(waiting - queued_bits)
  }

  egress = egress_of(rate, buffer)
  var explained_bits = 0
  for episode in find_episodes(
    traffic_of([rows.map(row => u32(row.0)), rows.map(row => u32(row.1))]),
    egress,
  ) {
    dropped = dropped_bits[episode.overall.span.start..episode.overall.span.end].sum()
    excess = episode.worst.bytes - egress.allowance(episode.worst.span.slots())
    expect 0 < excess <= dropped.ceil_div(8)
    explained_bits += dropped
  }

  expect explained_bits == dropped_bits.sum()
}
