import ./helpers { egress_of }

const layout = Layout { names: ["a", "b"], start_ns: 100, slot_ns: 10 }

fn piece_of(text: Str) -> Piece {
  lines = Lines { bytes: text.bytes, start: 0, end: text.size }
  Piece.with_counts(lines, layout, 10) else panic("the rows are whole")
}

test "a piece is added only if it follows on" {
  var recorder = Recorder(layout, egress_of(80, 5), 1)
  expect recorder.add(piece_of("100,1,2\n110,3,4\n"))
  expect recorder.add(piece_of("\n"))
  expect not recorder.add(piece_of(each("110,5,6\n", "130,5,6\n")))
  expect recorder.check("130,5,6\n") fails :at_line(5, :wrong_time(120, 130))
  expect recorder.add(piece_of("120,5,6\n"))

  recorded = recorder.finish_in_memory()
  span = Span { start: 0, end: 3 }
  expect recorded.traffic(span).value.inputs.map(input => input.counts) == [[1, 3, 5], [2, 4, 6]]
  expect recorded.totals(span).value == [3, 7, 11]
}

test "the fast parser's total is checked too" {
  var recorder = Recorder(layout, egress_of(80, 5), 1), first = piece_of("100,1,2\n110,3,4\n")
  first.runs[0].sketch = Sketch.of([Int.max_value() - 5, 0], 10)
  expect recorder.add(first)
  expect recorder.add(piece_of("120,1,1\n130,1,1\n"))

  too_much = "140,1,0\n150,0,1\n"
  expect not recorder.add(piece_of(too_much))
  expect recorder.check(too_much) fails :at_line(7, :too_many_bytes)
}
