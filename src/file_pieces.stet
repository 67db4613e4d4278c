// Cuts a file into pieces of whole lines, which can be read in any order and on any core.
part proofs/file_pieces

import io
import ./grammar { Row, rows_in }
import ./growth { Excerpt }
import ./rows { Lines }

// A piece of a file is read with this many more bytes, which usually finish its last line.
const overrun_bytes = 1024

// `header_end` is the position of the line feed after the header.
pub data Source { file: io.File, size: Size, piece_bytes: Size, header_end: Size }

// Where the piece that would start at `at` really does: after the next line feed, but not before
// the header's.
spec fn Source.cut(self, contents: [u8], at: Int) -> Int {
  claim 0 <= result <= @size

  from = max(at, @header_end)
  if from >= @size or @size > contents.size { return @size }
  min(from + contents[from..@size].find_or_end('\n') + 1, @size)
}

spec fn Source.piece(self, contents: [u8], number: Int) -> [u8] {
  (start, end) =
    (@cut(contents, number * @piece_bytes), @cut(contents, (number + 1) * @piece_bytes))
  grammar.part_of(contents, start, end)
}

// A piece's lines are those that start after one of its line feeds. They replace `lines`, and
// reuse its memory. Returns an excerpt of all that it read.
pub fn Source.read_piece(self, number: Size, edit lines: Lines) -> Excerpt {
  require number * @piece_bytes < @size
  claim never uses files except [files.read]
  claim every contents: List<u8> {
    if succeeds and io.holds(@file.name, contents) and @size <= contents.size {
      lines.text() == @piece(contents, number)
    }
  }

  var buffer = replace(edit lines, Lines.empty()).bytes
  from = number * @piece_bytes
  length = min(@piece_bytes, @size - from)
  var filled = @read_into(edit buffer, from, 0, length + overrun_bytes)

  header = (@header_end - from).clamp(0, length)
  start = header + buffer[header..length].find_or_end('\n') + 1
  if start > length { return Excerpt.of(from, buffer[..filled]) }

  var end = length + buffer[length..filled].find_or_end('\n')
  while end + rows.line_slack_bytes >= filled and from + filled < @size {
    invariant @has_found(number, buffer, filled, start, end)
    invariant every contents: List<u8> {
      if io.holds(@file.name, contents) { is_copy(buffer, filled, contents, from) }
    }

    filled = @read_into(edit buffer, from, filled, 2 * filled - length)
    end += buffer[end..filled].find_or_end('\n')
  }

  proof piece_is_found(self, number, buffer, filled, start, end)
  lines = Lines { bytes: buffer, start, end: min(end + 1, filled) }
  Excerpt.of(from, lines.bytes[..filled])
}

// Fills the buffer, which starts at `from` in the file, between `filled` and `wanted` or the end of
// the file. Returns how far it's filled. It fails if the file has shrunk.
fn Source.read_into(self, edit buffer: List<u8>, from: Size, filled: Size, wanted: Size) -> Size {
  claim if succeeds {
    result == min(wanted, @size - from) and filled <= result <= buffer.size
  }

  claim if succeeds and filled <= (old buffer).size { buffer[..filled] == (old buffer)[..filled] }
  claim every contents: List<u8> {
    if succeeds and io.holds(@file.name, contents) and result > filled {
      from + result <= contents.size
        and buffer[filled..result] == contents[from + filled..from + result]
    }
  }

  end = min(wanted, @size - from)
  buffer.grow_to(end, 0)
  if filled + @file.read_at(from + filled, edit buffer[filled..end]) < end {
    fail @file.error(:changed)
  }

  end
}
