import ./helpers {
  SmallBuffer, SmallCount, SmallRate, egress_of, slow_merge, slow_violations, traffic_of,
}

// On a port that sends 10 bytes a slot, and buffers 5.
fn episodes_of(counts: List<u32>) -> List<(Int, Int)> {
  find(traffic_of([counts]).arrived, egress_of(80, 5)).map(span => (Int(span.start), Int(span.end)))
}

fn worst_of(counts: List<u32>) -> Span {
  worst_window(traffic_of([counts]).arrived, egress_of(80, 5))
}

test "a window at its allowance is fine, and one more byte isn't" {
  expect episodes_of([0, 15, 0]) == []
  expect episodes_of([0, 16, 0]) == [(1, 2)]
  expect episodes_of([]) == []
}

test "a burst that only shows at one odd length is found" {
  expect episodes_of([0, 0, 12, 12, 12, 0, 0]) == [(2, 5)]
}

test "an episode takes in the quiet slots of its longest windows" {
  expect episodes_of([0, 0, 0, 26, 0, 0, 0]) == [(2, 5)]
}

test "bursts at both ends are separate episodes" {
  expect episodes_of([16, 0, 0, 16]) == [(0, 1), (3, 4)]
}

test "a lull that doesn't let the queue drain is inside the episode" {
  expect episodes_of([14, 8, 14]) == [(0, 3)]
}

test "the worst window is the first and shortest of those that tie" {
  expect worst_of([10, 20, 10, 0, 0, 20]) == Span { start: 1, end: 2 }
  expect worst_of([20, 0, 0, 18, 9, 18]) == Span { start: 3, end: 6 }
}

test "matches trying every window" (
  first: SmallCount,
  rest: List<SmallCount>,
  rate: SmallRate,
  buffer: SmallBuffer,
) {
  counts = ([first] + rest).map(count => u32(count))
  arrived = traffic_of([counts]).arrived
  windows = slow_violations(counts, rate, buffer)
  found = find(arrived, egress_of(rate, buffer))
  expect found.map(span => (Int(span.start), Int(span.end))) == slow_merge(windows)
  expect any_window_exceeds(arrived, egress_of(rate, buffer)) == (windows.size > 0)
}
