import ./helpers { SmallBuffer, SmallCount, SmallRate, egress_of, slow_violations, traffic_of }

// On a port that sends 10 bytes a slot, and buffers 5.
fn cause(columns: [List<u32>]) -> Cause {
  cause_of(traffic_of(columns), egress_of(80, 5), Span { start: 0, end: columns[0].size })
}

test "one large sender is the sole cause" { expect cause([[3, 3, 3], [0, 16, 0]]) == :sole(1) }

test "a sender just at the allowance isn't, however large its share" {
  expect cause([[0, 1, 0], [0, 15, 0]]) == :coincidence
}

test "the sole cause needn't have the largest share" {
  expect cause([[10, 10, 10], [0, 16, 0]]) == :sole(1)
}

test "two senders that are each too large are both named" {
  expect cause([[16, 0], [1, 1], [0, 16]]) == :several([0, 2], false)
}

test "a large sender isn't the sole cause if the others overload the port too" {
  expect cause([[50], [8], [8]]) == :several([0], true)
  expect cause([[50], [8], [7]]) == :sole(0)
}

test "what a sender does outside the episode doesn't count" {
  traffic = traffic_of([[16, 0, 0, 9], [0, 0, 0, 9]])
  expect cause_of(traffic, egress_of(80, 5), Span { start: 3, end: 4 }) == :coincidence
}

test "the fewest inputs that are over an allowance" {
  expect fewest_over([5, 0, 9, 5], 13) == [2, 0]
  expect fewest_over([5, 0, 9, 5], 14) == [2, 0, 3]
}

test "no smaller group is over the allowance" (counts: [SmallCount; 5], spare: u8) {
  shares = [1] + counts.map(count => Int(count))
  allowance = spare % shares.sum()
  fewest = fewest_over(shares, allowance)
  expect fewest.sum(i => shares[i]) > allowance
  for group in 0..1 << shares.size {
    members = List.filled_by(shares.size, i => i).filter(i => (group >> i) & 1 == 1)
    if members.size < fewest.size { expect members.sum(i => shares[i]) <= allowance }
  }
}

test "an input is the sole cause just when it overloads the port and the rest don't" (
  first: [SmallCount; 3],
  rest: List<[SmallCount; 3]>,
  rate: SmallRate,
  buffer: SmallBuffer,
) {
  rows = [first] + rest
  columns = List.filled_by(3, i => rows.map(row => u32(row[i])))
  found = cause_of(traffic_of(columns), egress_of(rate, buffer), Span { start: 0, end: rows.size })
  for i, own in columns {
    others = rows.map(row => u32(row[(i + 1) % 3]) + row[(i + 2) % 3])
    is_sole = slow_violations(own, rate, buffer).size > 0
      and slow_violations(others, rate, buffer).is_empty()
    expect (found == :sole(i)) == is_sole
  }
}
