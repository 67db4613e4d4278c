// A file's pieces fit together.
part of file_pieces

spec fn Source.rows_of_pieces(self, contents: [u8], count: Int) -> List<Row> {
  if count <= 0 { return [] }
  @rows_of_pieces(contents, count - 1) + rows_in(@piece(contents, count - 1))
}

// No row is lost, repeated or split where two pieces meet.
pub proof fn pieces_have_every_row(source: Source, contents: [u8], count: Int) {
  require source.size <= contents.size, count >= 0

  spec start = source.cut(contents, 0)
  spec end = source.cut(contents, count * source.piece_bytes)
  claim start <= end and source.rows_of_pieces(contents, count) == rows_in(contents[start..end])
  claim if count * source.piece_bytes >= source.size { end == source.size }

  if count > 0 {
    pieces_have_every_row(source, contents, count - 1)
    middle = source.cut(contents, (count - 1) * source.piece_bytes)
    grammar.rows_join(contents[start..middle], contents[middle..end])
  }
}

// The buffer starts with `filled` bytes from this place in the file.
spec fn is_copy(buffer: [u8], filled: Int, contents: [u8], from: Int) -> Bool {
  0 <= filled <= buffer.size
    and 0 <= from <= contents.size - filled
    and buffer[..filled] == contents[from..from + filled]
}

// The bytes that a piece has before it's cut at line feeds.
spec fn Source.length_of(self, number: Int) -> Int {
  min(@piece_bytes, @size - number * @piece_bytes)
}

// How many of those come before the header's line feed.
spec fn Source.header_in(self, number: Int) -> Int {
  max(min(@header_end - number * @piece_bytes, @length_of(number)), 0)
}

// The buffer has been filled from the piece's place. Its first line feed is just before `start`,
// and the line that runs past its length ends at `end`, or hasn't ended by then.
spec fn Source.has_found(
  self,
  number: Int,
  buffer: [u8],
  filled: Int,
  start: Int,
  end: Int,
) -> Bool {
  start <= @length_of(number) <= end <= filled <= buffer.size
    and 0 <= filled <= @size - number * @piece_bytes
    and grammar.is_line_end(buffer[..filled], @header_in(number), start - 1)
    and grammar.is_line_end(buffer[..filled], @length_of(number), end)
}

proof fn piece_is_found(
  source: Source,
  number: Size,
  buffer: [u8],
  filled: Int,
  start: Int,
  end: Int,
) {
  spec from = number * source.piece_bytes

  require source.has_found(number, buffer, filled, start, end)
  require end < filled or from + filled == source.size

  claim every contents: List<u8> {
    if is_copy(buffer, filled, contents, from) and source.size <= contents.size {
      source.piece(contents, number) == buffer[start..min(end + 1, filled)]
    }
  }
}
