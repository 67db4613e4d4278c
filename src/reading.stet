// Reads a capture once through on all cores, to check every row and outline it.
part proofs/reading

import cores
import io
import ./capture
import ./egress { Egress }
import ./grammar { Row, rows_in }
import ./growth { Excerpt, Version }
import ./outline
import ./recording { Piece, Recorder, Recording }
import ./rows { Lines }
import ./stream { Head, Stream }
import ./units { BufferSize, Rate }

// Pieces of this size stay in a core's cache between being read and being parsed.
pub const usual_piece_bytes = 128 * 1024

// A core takes this many pieces of a file at a time, and reads them all into one buffer.
const job_pieces = 32

// A piece of a file is read with this many more bytes, which usually finish its last line.
const overrun_bytes = 1024

// Reads standard input if there's no path.
pub fn read(
  path: Path?,
  rate: Rate,
  buffer: BufferSize,
  piece_bytes: Size = usual_piece_bytes,
) -> Recording {
  opened = if path is some(named) { io.open(named) } else { io.open_stdin() }
  file = take opened else return read_stream(Stream.of_stdin(piece_bytes), rate, buffer)

  stat = file.stat()
  if stat.kind is not :file {
    return read_stream(Stream.of(file.into_reader(), piece_bytes), rate, buffer)
  }

  if stat.size > 0 { return read_file(file, stat, rate, buffer, piece_bytes) }

  // Files such as those in /proc have no size, and can only be read in order. One that gains a size
  // meanwhile was only empty, and is read again as any other.
  file.fail_if_changed(
    () => read_stream(Stream.of(file.reader(), piece_bytes), rate, buffer)
  ) catch e {
    later = file.stat()
    if later.size == 0 { fail e }
    read_file(file, later, rate, buffer, piece_bytes)
  }
}

fn egress_for(head: Head, rate: Rate, buffer: BufferSize) -> Egress {
  Egress {
    bits_per_second: rate.bits_per_second,
    buffer_bytes: buffer.bytes,
    slot_ns: head.layout.slot_ns,
  }
}

fn read_stream(take source: Stream, rate: Rate, buffer: BufferSize) -> Recording {
  head = source.read_head()
  egress = egress_for(head, rate, buffer)
  drain = outline.drain_of(egress)
  (recorder, _) = cores.fold_stream(
    source,
    Stream.next,
    :in_order,
    Recorder(head.layout, egress, head.lines),
    (take lines) => (Piece.with_counts(lines, head.layout, drain), lines),
    (edit so_far, take (made, lines)) => {
      if made is some(piece) and so_far.add(piece) { return }
      so_far.check(lines.text())
      panic("the plain parser refuses every row that the fast one does")
    },
  )
  recorder.finish_in_memory()
}

// Lines that the file hadn't begun when it was `opened` are left out.
fn read_file(
  take file: io.File,
  opened: io.Stat,
  rate: Rate,
  buffer: BufferSize,
  piece_bytes: Size,
) -> Recording {
  var version = Version { opened }
  size = growth.size_to_read(file, edit version)
  head = read_file_head(file, size, edit version)
  egress = egress_for(head, rate, buffer)
  drain = outline.drain_of(egress)
  source = Source { file, size, piece_bytes, header_end: head.bytes - 1 }
  pieces = size.ceil_div(piece_bytes)
  done = cores.fold(
    List.filled_by(pieces.ceil_div(job_pieces), job => job * job_pieces),
    :in_order,
    Progress { recorder: Recorder(head.layout, egress, head.lines), version },
    first => {
      var lines = Lines.empty()
      List.filled_by(min(job_pieces, pieces - first), k => {
        excerpt = source.read_piece(first + k, edit lines)
        offset = (first + k) * piece_bytes + lines.start
        (first + k, excerpt, Piece.in_file(lines, offset, head.layout, drain))
      })
    },
    (edit so_far, take job) => {
      for (number, excerpt, made) in job {
        so_far.version.excerpts.push(excerpt)
        if made is some(piece) and so_far.recorder.add(piece) { continue }
        var lines = Lines.empty()
        so_far.version.excerpts.push(source.read_piece(number, edit lines))
        so_far.recorder.check(lines.text()) catch error {
          fail Damage { error, version: so_far.version }
        }

        fail source.file.error(:changed)
      }
    },
  ) catch Damage(damage) {
    growth.check_not_rewritten(source.file, damage.version)
    fail damage.error
  }

  // The head had two rows.
  if done.recorder.slots() < 2 { fail source.file.error(:changed) }
  (take done.recorder).finish_in_file(take source.file, take done.version, size)
}

data Progress { recorder: Recorder, version: Version }

// A line seems to be at fault, but only is if all that's been read is from one version of the file.
data Damage { error: capture.Error, version: Version }

fn read_file_head(file: io.File, size: Size, edit version: Version) -> Head {
  var opening = Stream.of(file.reader(max_bytes: size), overrun_bytes)
  head = opening.peek_head() catch e {
    // That's what a Reader says of a file that has shrunk.
    if e is io.Error { reason: :busy, .. } { fail file.error(:changed) }
    version.excerpts.push(Excerpt.of(0, opening.buffered()))
    growth.check_not_rewritten(file, version)
    fail e
  }

  version.excerpts.push(Excerpt.of(0, opening.buffered()))
  head
}

// `header_end` is the position of the line feed after the header.
type Source { file: io.File, size: Size, piece_bytes: Size, header_end: Size }

// Where the piece that would start at `at` really does: after the next line feed, but not before
// the header's.
spec fn Source.cut(self, contents: [u8], at: Int) -> Int {
  claim 0 <= result <= @size

  from = max(at, @header_end)
  if from >= @size or @size > contents.size { return @size }
  min(from + contents[from..@size].find_or_end('\n') + 1, @size)
}

spec fn Source.piece(self, contents: [u8], number: Int) -> [u8] {
  (start, end) =
    (@cut(contents, number * @piece_bytes), @cut(contents, (number + 1) * @piece_bytes))
  grammar.part_of(contents, start, end)
}

// A piece's lines are those that start after one of its line feeds. They replace `lines`, and
// reuse its memory. Returns an excerpt of all that it read.
fn Source.read_piece(self, number: Size, edit lines: Lines) -> Excerpt {
  require number * @piece_bytes < @size
  claim never uses files except [files.read]
  claim every contents: List<u8> {
    if succeeds and io.holds(@file.name, contents) and @size <= contents.size {
      lines.text() == @piece(contents, number)
    }
  }

  var buffer = replace(edit lines, Lines.empty()).bytes
  from = number * @piece_bytes
  length = min(@piece_bytes, @size - from)
  var filled = @read_into(edit buffer, from, 0, length + overrun_bytes)

  header = (@header_end - from).clamp(0, length)
  start = header + buffer[header..length].find_or_end('\n') + 1
  prove every i in header..start - 1 { buffer[i] != '\n' }
  if start > length {
    prove every contents: List<u8> {
      if io.holds(@file.name, contents) and @size <= contents.size {
        @piece(contents, number).size == 0
      }
    } by {
      prove every i in from + header..from + length {
        contents[i] == buffer[i - from] and contents[i] != '\n'
      }

      cut_is_at(self, contents, from)
      cut_is_at(self, contents, from + @piece_bytes)
    }

    return Excerpt.of(from, buffer[..filled])
  }

  var end = length + buffer[length..filled].find_or_end('\n')
  while end + rows.slack_bytes >= filled and from + filled < @size {
    invariant length <= end <= filled <= buffer.size and from + filled <= @size
    invariant grammar.is_line_end(buffer[..filled], length, end)
      and grammar.is_line_end(buffer[..filled], header, start - 1)
    invariant every contents: List<u8> {
      if io.holds(@file.name, contents) { is_copy(buffer, filled, contents, from) }
    }

    filled = @read_into(edit buffer, from, filled, 2 * filled - length)
    end += buffer[end..filled].find_or_end('\n')
  }

  prove every contents: List<u8> {
    if io.holds(@file.name, contents) and @size <= contents.size {
      @piece(contents, number) == buffer[start..min(end + 1, filled)]
    }
  } by {
    prove every i in from..from + filled { contents[i] == buffer[..filled][i - from] }
    cut_is_at(self, contents, from)
    cut_is_at(self, contents, from + @piece_bytes)
    prove contents[from + start - 1] == '\n' and (end == filled or contents[from + end] == '\n')
    prove @cut(contents, from) == from + start
    prove @cut(contents, from + @piece_bytes) == from + min(end + 1, filled)
  }

  lines = Lines { bytes: buffer, start, end: min(end + 1, filled) }
  Excerpt.of(from, lines.bytes[..filled])
}

// Fills the buffer, which starts at `from` in the file, between `filled` and `wanted` or the end of
// the file. Returns how far it's filled. It fails if the file has shrunk.
fn Source.read_into(self, edit buffer: List<u8>, from: Size, filled: Size, wanted: Size) -> Size {
  claim if succeeds {
    result == min(wanted, @size - from) and filled <= result <= buffer.size
  }

  claim if succeeds and filled <= (old buffer).size { buffer[..filled] == (old buffer)[..filled] }
  claim every contents: List<u8> {
    if succeeds and io.holds(@file.name, contents) and result > filled {
      from + result <= contents.size
        and buffer[filled..result] == contents[from + filled..from + result]
    }
  }

  end = min(wanted, @size - from)
  buffer.grow_to(end, 0)
  if filled + @file.read_at(from + filled, edit buffer[filled..end]) < end {
    fail @file.error(:changed)
  }

  end
}
