test "the allowance is what the port sends, and its buffer" {
  egress = Egress { bits_per_second: 100_000_000_000, buffer_bytes: 500_000, slot_ns: 10_000 }
  expect egress.allowance(1) == 625_000
  expect egress.allowance(100) == 13_000_000
  expect egress.load(62_500, 1) == 0.5
}

test "fractions of a byte add up over a window" {
  // Each slot sends 1.25 bytes.
  egress = Egress { bits_per_second: 10_000_000_000, buffer_bytes: 0, slot_ns: 1 }
  expect [1, 3, 4, 5].map(slots => egress.allowance(slots)) == [1, 3, 5, 6]
}

test "the largest numbers don't overflow" {
  most = Int.max_value()
  egress = Egress { bits_per_second: most, buffer_bytes: most, slot_ns: most }
  expect egress.allowance(1) > most
  expect egress.backlog(most, 1) < 0
}

test "a backlog overflows the buffer just when the bytes are over the allowance" (
  rate: u8,
  buffer_bytes: u8,
  slots: u8,
) {
  egress = Egress { bits_per_second: Int(rate) + 1, buffer_bytes, slot_ns: 1_000_000_000 }
  allowance = Int(egress.allowance(slots))
  expect egress.backlog(allowance, slots) <= egress.max_backlog()
  expect egress.backlog(allowance + 1, slots) > egress.max_backlog()
}
