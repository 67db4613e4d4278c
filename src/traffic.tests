import ./helpers { traffic_of }

test "a window's bytes, and each input's share of them" {
  traffic = traffic_of([[1, 2, 3, 4], [10, 0, 30, 40]])
  expect traffic.arrived == [0, 11, 13, 46, 90]
  expect traffic.bytes(Span { start: 1, end: 3 }) == 35
  expect traffic.shares(Span { start: 1, end: 3 }) == [5, 30]
}

test "totals can be larger than any count" {
  most = u32.max_value()
  traffic = traffic_of([[most, most], [most, most]])
  expect traffic.bytes(Span { start: 0, end: 2 }) == 17_179_869_180
  expect traffic.shares(Span { start: 0, end: 2 }) == [8_589_934_590, 8_589_934_590]
}
