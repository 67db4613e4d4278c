// Reads a capture once through on all cores, to check every row and outline it.
import cores
import io
import ./egress { Egress }
import ./outline
import ./recording { Piece, Recorder, Recording }
import ./rows { Lines }
import ./stream { Head, Stream }
import ./units { BufferSize, Rate }

// Pieces of this size stay in a core's cache between being read and being parsed.
const usual_piece_bytes = 128 * 1024

// A piece of a file is read with this many more bytes, which usually finish its last line.
const overrun_bytes = 1024

// Reads standard input if there's no path.
pub fn read(
  path: Path?,
  rate: Rate,
  buffer: BufferSize,
  piece_bytes: Size = usual_piece_bytes,
) -> Recording {
  opened = if path is some(named) { io.open(named) } else { io.open_stdin() }
  file = take opened else return read_stream(Stream.of_stdin(piece_bytes), rate, buffer)

  // Files such as those in /proc have no size, and can only be read in order.
  stat = file.stat()
  if stat.kind is :file and stat.size > 0 {
    read_file(file, stat.size, rate, buffer, piece_bytes)
  } else {
    read_stream(Stream.of(file.into_reader(), piece_bytes), rate, buffer)
  }
}

fn egress_for(head: Head, rate: Rate, buffer: BufferSize) -> Egress {
  Egress {
    bits_per_second: rate.bits_per_second,
    buffer_bytes: buffer.bytes,
    slot_ns: head.layout.slot_ns,
  }
}

fn read_stream(take source: Stream, rate: Rate, buffer: BufferSize) -> Recording {
  head = source.read_head()
  egress = egress_for(head, rate, buffer)
  drain = outline.drain_of(egress)
  (recorder, _) = cores.fold_stream(
    source,
    Stream.next,
    :in_order,
    Recorder(head.layout, egress, head.lines),
    (take lines) => (Piece.with_counts(lines, head.layout, drain), lines),
    (edit so_far, take (made, lines)) => {
      if made is some(piece) and so_far.add(piece) { return }
      so_far.check(lines.text())
      panic("the plain parser refuses every row that the fast one does")
    },
  )
  recorder.finish_in_memory()
}

// Whatever is added to the file after the first `size` bytes is left out.
fn read_file(
  take file: io.File,
  size: Size,
  rate: Rate,
  buffer: BufferSize,
  piece_bytes: Size,
) -> Recording {
  var opening = Stream.of(file.reader(max_bytes: size), overrun_bytes)
  head = opening.read_head()
  egress = egress_for(head, rate, buffer)
  drain = outline.drain_of(egress)
  recorder = cores.fold(
    List.filled_by((size - head.bytes).ceil_div(piece_bytes), k => head.bytes + k * piece_bytes),
    :in_order,
    Recorder(head.layout, egress, head.lines),
    from => {
      lines = lines_from(file, size, from, piece_bytes)
      (Piece.in_file(lines, from - 1 + lines.start, head.layout, drain), from)
    },
    (edit so_far, take (made, from)) => {
      if made is some(piece) and so_far.add(piece) { return }
      so_far.check(lines_from(file, size, from, piece_bytes).text())
      fail file.error(:changed)
    },
  )
  recorder.finish_in_file(file, size)
}

// The lines that start in a piece of the file. Their bytes begin with the one before the piece,
// which tells whether a line starts right at `from`.
fn lines_from(file: io.File, size: Size, from: Size, piece_bytes: Size) -> Lines {
  (first, length) = (from - 1, min(piece_bytes, size - from))
  var bytes = read_up_to(file, size, first, length + overrun_bytes)
  before_start = bytes[..length].find('\n') else return Lines { bytes, start: 0, end: 0 }

  var end = length + bytes[length..].find_or_end('\n')
  while end + rows.slack_bytes >= bytes.size and first + bytes.size < size {
    bytes.append(read_up_to(file, size, first + bytes.size, bytes.size - length))
    end += bytes[end..].find_or_end('\n')
  }

  Lines { start: before_start + 1, end: min(end + 1, bytes.size), bytes }
}

// Fails as an `io.Reader` does if the file has become shorter than `size`.
fn read_up_to(file: io.File, size: Size, at: Size, count: Size) -> List<u8> {
  file.read_exact(at, min(count, size - at)) else fail file.error(:busy)
}
