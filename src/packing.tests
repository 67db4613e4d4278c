import sim

// Packs the runs one after another, checks that they come back, and returns their size.
fn round_trip(runs: [List<u32>]) -> Size {
  var packer = Packer()
  for counts in runs { packer.add(counts) }

  bytes = concat([packer.bytes(), [0xff; packed_slack_bytes]])
  var at: Size = 0
  for counts in runs {
    var unpacked = List.filled(counts.size, u32(7))
    at = unpack(bytes, at, edit unpacked)
    expect unpacked == counts
  }

  expect at == packer.size
  at
}

test "idle, steady and sparse inputs take few bytes" {
  expect round_trip([List.filled(64, u32(0))]) == 1
  expect round_trip([List.filled(64, u32(125_000))]) == 1 + 4
  expect round_trip([List.filled_by(64, k => u32(125_000 + k % 2))]) == 1 + 4 + 8
  expect round_trip([List.filled_by(64, k => u32(if k < 2 { 1500 + 64 * k } else { 0 }))])
    == 1 + 8 + 3
}

test "the widest counts fit, in runs of every size" {
  most = u32.max_value()
  low = each(u32(0), 1)
  run = List.filled_by(each(1..=most_counts), k => if k % 20 == 1 { low } else { most })
  _ = round_trip(List.filled(100, run))
}

fn any_run() -> List<u32> {
  spread = 1 << Sim.below(33)
  base = sim.one_of([0, Sim.below((1 << 32) - spread + 1)])
  idle_percent = sim.one_of([0, 3, 50, 95])
  List.filled_by(
    sim.one_of([most_counts, 1 + Sim.below(most_counts)]),
    _ => u32(if Sim.below(100) < idle_percent { 0 } else { base + Sim.below(spread) }),
  )
}

test "generated counts come back as they were" (runs: u8) {
  _ = round_trip(List.filled_by(1 + runs % 8, _ => any_run()))
}
