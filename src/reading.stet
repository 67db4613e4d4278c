// Reads a capture once through on all cores, to check every row and outline it.
import cores
import io
import ./egress { Egress }
import ./outline
import ./recording { Piece, Recorder, Recording }
import ./stream { Stream }
import ./units { BufferSize, Rate }

// Pieces of this size stay in a core's cache between being read and being parsed.
const usual_piece_bytes = 128 * 1024

// Reads standard input if there's no path.
pub fn read(
  path: Path?,
  rate: Rate,
  buffer: BufferSize,
  piece_bytes: Size = usual_piece_bytes,
) -> Recording {
  var source = if path is some(named) {
    Stream.of(io.reader(named), piece_bytes)
  } else {
    Stream.of_stdin(piece_bytes)
  }

  head = source.read_head()
  layout = head.layout
  egress = Egress {
    bits_per_second: rate.bits_per_second,
    buffer_bytes: buffer.bytes,
    slot_ns: layout.slot_ns,
  }

  drain = outline.drain_of(egress)
  (recorder, _) = cores.fold_stream(
    source,
    Stream.next,
    :in_order,
    Recorder(layout, egress, head.lines),
    (take lines) => (Piece.with_counts(lines, layout, drain), lines),
    (edit so_far, take made) => {
      if made.0 is some(piece) and so_far.add(piece) { return }
      so_far.check(made.1.text())
      panic("the plain parser refuses every row that the fast one does")
    },
  )
  recorder.finish()
}
