// Reads a capture once through on all cores, to check every row and outline it.
import cores
import io
import ./capture
import ./egress { Egress }
import ./file_pieces { Source }
import ./growth { Excerpt, Version }
import ./outline
import ./recording { Piece, Recorder, Recording }
import ./rows { Lines }
import ./stream { Head, Stream }
import ./units { BufferSize, Rate }

// Pieces of this size stay in a core's cache between being read and being parsed.
pub const usual_piece_bytes = 128 * 1024

// A core takes this many pieces of a file at a time, and reads them all into one buffer.
const job_pieces = 32

// The header and the first two rows are read this many bytes at a time, until they're whole. It's
// small because those bytes are read again with the first piece.
const head_step_bytes = 1024

// Reads standard input if there's no path.
pub fn read(
  path: Path?,
  rate: Rate,
  buffer: BufferSize,
  piece_bytes: Size = usual_piece_bytes,
) -> Recording {
  opened = if path is some(named) { io.open(named) } else { io.open_stdin() }
  file = take opened else return read_stream(Stream.of_stdin(piece_bytes), rate, buffer)

  stat = file.stat()
  if stat.kind is not :file {
    return read_stream(Stream.of(file.into_reader(), piece_bytes), rate, buffer)
  }

  if stat.size > 0 { return read_file(file, stat, rate, buffer, piece_bytes) }

  // Files such as those in /proc have no size, and can only be read in order. One that gains a size
  // meanwhile was only empty, and is read again as any other.
  file.fail_if_changed(
    () => read_stream(Stream.of(file.reader(), piece_bytes), rate, buffer)
  ) catch e {
    later = file.stat()
    if later.size == 0 { fail e }
    read_file(file, later, rate, buffer, piece_bytes)
  }
}

fn egress_for(head: Head, rate: Rate, buffer: BufferSize) -> Egress {
  Egress {
    bits_per_second: rate.bits_per_second,
    buffer_bytes: buffer.bytes,
    slot_ns: head.layout.slot_ns,
  }
}

fn read_stream(take source: Stream, rate: Rate, buffer: BufferSize) -> Recording {
  head = source.read_head()
  egress = egress_for(head, rate, buffer)
  drain = outline.drain_of(egress)
  (recorder, _) = cores.fold_stream(
    source,
    Stream.next,
    :in_order,
    Recorder(head.layout, egress, head.lines),
    (take lines) => (Piece.with_counts(lines, head.layout, drain), lines),
    (edit so_far, take (made, lines)) => {
      if made is some(piece) and so_far.add(piece) { return }
      so_far.check(lines.text())
      panic("the plain parser refuses every row that the fast one does")
    },
  )
  recorder.finish_in_memory()
}

// Lines that the file hadn't begun when it was `opened` are left out.
fn read_file(
  take file: io.File,
  opened: io.Stat,
  rate: Rate,
  buffer: BufferSize,
  piece_bytes: Size,
) -> Recording {
  var version = Version { opened }
  size = growth.size_to_read(file, edit version)
  head = read_file_head(file, size, edit version)
  egress = egress_for(head, rate, buffer)
  drain = outline.drain_of(egress)
  source = Source { file, size, piece_bytes, header_end: head.bytes - 1 }
  pieces = size.ceil_div(piece_bytes)
  done = cores.fold(
    List.filled_by(pieces.ceil_div(job_pieces), job => job * job_pieces),
    :in_order,
    Progress { recorder: Recorder(head.layout, egress, head.lines), version },
    first => {
      var lines = Lines.empty()
      List.filled_by(min(job_pieces, pieces - first), k => {
        excerpt = source.read_piece(first + k, edit lines)
        offset = (first + k) * piece_bytes + lines.start
        (first + k, excerpt, Piece.in_file(lines, offset, head.layout, drain))
      })
    },
    (edit so_far, take job) => {
      for (number, excerpt, made) in job {
        so_far.version.excerpts.push(excerpt)
        if made is some(piece) and so_far.recorder.add(piece) { continue }
        var lines = Lines.empty()
        so_far.version.excerpts.push(source.read_piece(number, edit lines))
        so_far.recorder.check(lines.text()) catch error {
          fail Damage { error, version: so_far.version }
        }

        fail source.file.error(:changed)
      }
    },
  ) catch Damage(damage) {
    growth.check_not_rewritten(source.file, damage.version)
    fail damage.error
  }

  // The head had two rows.
  if done.recorder.slots() < 2 { fail source.file.error(:changed) }
  (take done.recorder).finish_in_file(take source.file, take done.version, size)
}

data Progress { recorder: Recorder, version: Version }

// A line seems to be at fault, but only is if all that's been read is from one version of the file.
data Damage { error: capture.Error, version: Version }

fn read_file_head(file: io.File, size: Size, edit version: Version) -> Head {
  var opening = Stream.of(file.reader(max_bytes: size), head_step_bytes)
  head = opening.peek_head() catch e {
    // That's what a Reader says of a file that has shrunk.
    if e is io.Error { reason: :busy, .. } { fail file.error(:changed) }
    version.excerpts.push(Excerpt.of(0, opening.buffered()))
    growth.check_not_rewritten(file, version)
    fail e
  }

  version.excerpts.push(Excerpt.of(0, opening.buffered()))
  head
}
