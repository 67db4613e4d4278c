// Reads a capture once through on all cores, to check every row and outline it.
import cores
import io
import ./capture { Layout }
import ./egress { Egress }
import ./file_pieces { Source }
import ./growth { Excerpt, Version, Watch }
import ./outline { Drain }
import ./recording { Piece, Recorder, Recording }
import ./rows { Lines }
import ./stream { Head, Stream }
import ./units { BufferSize, Rate }

// Pieces of this size stay in a core's cache between being read and being parsed.
pub const usual_piece_bytes = 128 * 1024

// A core takes this many pieces of a file at a time, and reads them all into one buffer.
const job_pieces = 32

// The header and the first two rows are read this many bytes at a time, until they're whole. It's
// small because those bytes are read again with the first piece.
const head_step_bytes = 1024

// Reads standard input if there's no path.
pub fn read(
  path: Path?,
  rate: Rate,
  buffer: BufferSize,
  piece_bytes: Size = usual_piece_bytes,
) -> Recording {
  opened = if path is some(named) { io.open(named) } else { io.open_stdin() }
  file = take opened else return read_stream(Stream.of_stdin(piece_bytes), rate, buffer)

  stat = file.stat()
  if stat.kind is not :file {
    return read_stream(Stream.of(file.into_reader(), piece_bytes), rate, buffer)
  }

  if stat.size > 0 { return read_file(file, stat, rate, buffer, piece_bytes) }

  // Files such as those in /proc have no size, and can only be read in order. One that gains a size
  // meanwhile was only empty, and is read again as any other.
  file.fail_if_changed(
    () => read_stream(Stream.of(file.reader(), piece_bytes), rate, buffer)
  ) catch e {
    later = file.stat()
    if later.size == 0 { fail e }
    read_file(file, later, rate, buffer, piece_bytes)
  }
}

fn egress_for(head: Head, rate: Rate, buffer: BufferSize) -> Egress {
  Egress {
    bits_per_second: rate.bits_per_second,
    buffer_bytes: buffer.bytes,
    slot_ns: head.layout.slot_ns,
  }
}

fn read_stream(take source: Stream, rate: Rate, buffer: BufferSize) -> Recording {
  head = source.read_head()
  egress = egress_for(head, rate, buffer)
  drain = outline.drain_of(egress)
  (recorder, _) = cores.fold_stream(
    source,
    Stream.next,
    :in_order,
    Recorder(head.layout, egress, head.lines),
    (take lines) => (Piece.with_counts(lines, head.layout, drain), lines),
    (edit so_far, take (made, lines)) => {
      if made is some(piece) and so_far.add(piece) { return }
      so_far.check(lines.text())
      panic("the plain parser refuses every row that the fast one does")
    },
  )
  recorder.finish_in_memory()
}

// Lines that the file hadn't begun when it was `opened` are left out.
fn read_file(
  take file: io.File,
  opened: io.Stat,
  rate: Rate,
  buffer: BufferSize,
  piece_bytes: Size,
) -> Recording {
  with Watch = Version { opened } {
    size = growth.size_to_read(file, opened.size)
    head = read_file_head(file, size)
    source = Source { file, size, piece_bytes, header_end: head.bytes - 1 }
    recorder = record_pieces(source, head, egress_for(head, rate, buffer)) catch capture.Error(e) {
      growth.refuse(source.file, Watch.version(), e)
    }

    // The head had two rows.
    if recorder.slots() < 2 { fail source.file.error(:changed) }
    recorder.finish_in_file(take source.file, Watch.version(), size)
  }
}

fn read_file_head(file: io.File, size: Size) -> Head {
  var opening = Stream.of(file.reader(max_bytes: size), head_step_bytes)
  head = opening.peek_head() catch e {
    // That's what a Reader says of a file that has shrunk.
    if e is io.Error { reason: :busy, .. } { fail file.error(:changed) }
    Watch.note(Excerpt.of(0, opening.buffered()))
    growth.refuse(file, Watch.version(), e)
  }

  Watch.note(Excerpt.of(0, opening.buffered()))
  head
}

// The pieces are parsed on all cores, and recorded in order.
fn record_pieces(source: Source, head: Head, egress: Egress) -> Recorder {
  drain = outline.drain_of(egress)
  pieces = source.size.ceil_div(source.piece_bytes)
  cores.fold(
    List.filled_by(pieces.ceil_div(job_pieces), job => job * job_pieces),
    :in_order,
    Recorder(head.layout, egress, head.lines),
    first => parse_pieces(source, first, min(job_pieces, pieces - first), head.layout, drain),
    (edit recorder, take job) => {
      for parsed in job { record_piece(source, parsed, edit recorder) }
    },
  )
}

// What a core makes of a file's piece. `piece` is none if a row is damaged.
data Parsed { number: Size, excerpt: Excerpt, piece: Piece? }

fn parse_pieces(
  source: Source,
  first: Size,
  count: Size,
  layout: Layout,
  drain: Drain,
) -> List<Parsed> {
  var lines = Lines.empty()
  List.filled_by(count, k => {
    number = first + k
    excerpt = source.read_piece(number, edit lines)
    offset = number * source.piece_bytes + lines.start
    Parsed { number, excerpt, piece: Piece.in_file(lines, offset, layout, drain) }
  })
}

fn record_piece(source: Source, parsed: Parsed, edit recorder: Recorder) {
  Watch.note(parsed.excerpt)
  if parsed.piece is some(piece) and recorder.add(piece) { return }

  // The piece's text wasn't kept, so it's read again for the plain parser to say what's wrong.
  var lines = Lines.empty()
  Watch.note(source.read_piece(parsed.number, edit lines))
  recorder.check(lines.text())

  // The two parsers refuse the same rows, so they were given different ones.
  fail source.file.error(:changed)
}
