// A file's pieces fit together.
part of file_pieces

spec fn Source.rows_of_pieces(self, contents: [u8], count: Int) -> List<Row> {
  if count <= 0 { return [] }
  @rows_of_pieces(contents, count - 1) + rows_in(@piece(contents, count - 1))
}

// No row is lost, repeated or split where two pieces meet.
pub proof fn pieces_have_every_row(source: Source, contents: [u8], count: Int) {
  require source.size <= contents.size, count >= 0

  spec start = source.cut(contents, 0)
  spec end = source.cut(contents, count * source.piece_bytes)
  claim start <= end and source.rows_of_pieces(contents, count) == rows_in(contents[start..end])
  claim if count * source.piece_bytes >= source.size { end == source.size }

  if count > 0 {
    pieces_have_every_row(source, contents, count - 1)
    middle = source.cut(contents, (count - 1) * source.piece_bytes)
    grammar.rows_join(contents[start..middle], contents[middle..end])
  }
}

proof fn cut_is_at(source: Source, contents: [u8], at: Int) {
  require source.size <= contents.size

  spec from = max(at, source.header_end)
  spec cut = source.cut(contents, at)
  claim cut == source.size or (cut > from and contents[cut - 1] == '\n')
  claim every i in from..cut - 1 { contents[i] != '\n' }
}

// The buffer starts with `filled` bytes from this place in the file.
spec fn is_copy(buffer: [u8], filled: Int, contents: [u8], from: Int) -> Bool {
  0 <= filled <= buffer.size
    and 0 <= from <= contents.size - filled
    and buffer[..filled] == contents[from..from + filled]
}
