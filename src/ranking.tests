test "equal amounts keep their order, and a 0 is left out" {
  expect largest_first([5, 0, 9, 5]) == [2, 0, 3]
}
