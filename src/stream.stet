// Cuts a file or standard input into pieces of whole lines, as it's read in order.
import io
import ./capture { Layout, Loader }
import ./rows { Lines, line_slack_bytes }

// A capture with more inputs than this gets larger pieces.
const inputs_per_piece = 2000

// `buffer[..size]` has been read, and not yet handed out. `received` is all that has been read.
pub type Stream {
  received: ProofOnly<List<u8>> = proof_only([]),
  reader: io.Reader,
  is_stdin: Bool,
  piece_bytes: Size,
  buffer: List<u8> = [],
  size: Size = 0,
  is_ended: Bool = false,
}
  claim @size <= min(@buffer.size, @received.size)
    and @buffer[..@size] == @received[@received.size - @size..]

// How many bytes have been handed out, or were the header.
spec fn Stream.taken(self) -> Int { @received.size - @size }

pub fn Stream.of(take reader: io.Reader, piece_bytes: Size) -> Stream {
  Stream { reader, is_stdin: false, piece_bytes }
}

pub fn Stream.of_stdin(piece_bytes: Size) -> Stream {
  Stream { reader: io.stdin(), is_stdin: true, piece_bytes }
}

// `lines` and `bytes` are those up to the end of the header.
pub data Head { layout: Layout, lines: Size, bytes: Size }

// What has been read, and not yet handed out.
pub fn Stream.buffered(self) -> [u8] { @buffer[..@size] }

// Takes the header. It looks at the first two rows too, but leaves those for `next`.
pub fn Stream.read_head(edit self) -> Head {
  head = @peek_head()
  @buffer.remove_range(0, head.bytes)
  @size -= head.bytes

  // Counts pack badly in runs of only a few rows.
  @piece_bytes *= head.layout.names.size.ceil_div(inputs_per_piece)
  head
}

// Looks at the header and the first two rows, and takes nothing.
pub fn Stream.peek_head(edit self) -> Head {
  var loader = Loader(), at: Size = 0, lines: Size = 0, bytes: Size = 0
  while not loader.has_layout() {
    end = @end_of_line(at)
    if end == at { break }

    had_header = loader.has_header()
    loader.add_lines(@buffer[at..end])
    if not had_header { (lines, bytes) = (loader.lines, end) }
    at = end
  }

  Head { layout: loader.layout(), lines, bytes }
}

// Returns about a piece's worth of whole lines, or none at the end of the input.
pub fn Stream.next(edit self) -> Lines? {
  claim (old @received).is_prefix_of(@received)

  // No byte is lost or repeated, and no line is split.
  claim if succeeds and result is some(lines) {
    lines.text() == @received[(old self).taken()..@taken()]
      and (lines.text().ends_with("\n") or (@is_ended and @size == 0))
  }

  claim if succeeds and result is none { @is_ended and (old self).taken() == @received.size }

  while @size < @piece_bytes and not @is_ended { @read_more() }

  end = if @buffer[..@size].find_last('\n') is some(last) { last + 1 } else { @end_of_line(0) }
  if end == 0 { return none }

  rest = copy @buffer[end..@size]
  @size = rest.size
  Lines { bytes: replace(edit @buffer, rest), start: 0, end }
}

// Reads until the line at `from` is whole, and returns where the next one starts.
fn Stream.end_of_line(edit self, from: Size) -> Size {
  claim @has_read_on(old self)
  claim if succeeds {
    result <= @size
      and ((result > 0 and @buffer[result - 1] == '\n') or (@is_ended and result == @size))
  }

  var searched = from
  loop {
    if @buffer[searched..@size].find('\n') is some(k) { return searched + k + 1 }
    if @is_ended { return @size }
    searched = @size
    @read_more()
  }
}

spec fn Stream.has_read_on(self, earlier: Stream) -> Bool {
  earlier.received.is_prefix_of(@received) and @taken() == earlier.taken()
}

fn Stream.read_more(edit self) {
  claim @has_read_on(old self)

  // A read that's short, or that fails, is never taken for the end of the capture.
  claim if succeeds and @is_ended {
    Stdin.read_into returned :closed or io.Reader.fill(_, 1) returned 0
  }

  if @buffer.size <= @size + line_slack_bytes {
    @buffer.grow_to(@size + @piece_bytes + line_slack_bytes, 0)
  }

  edit room = @buffer[@size..@buffer.size - line_slack_bytes]
  count = if @is_stdin {
    read_stdin(@reader.name, edit room)
  } else {
    copy_from(edit @reader, edit room)
  }

  @received = proof_only(@received + @buffer[@size..@size + count])
  @size += count
  @is_ended = count == 0
}

// A Reader would copy the bytes once more, and a pipe's writer has to wait for that.
fn read_stdin(name: Str, edit room: [u8]) -> Size {
  claim if succeeds and result == 0 { Stdin.read_into returned :closed }

  match Stdin.read_into(edit room) {
    :ok(count) => count
    :closed => 0
    :failed(reason) => fail io.Error { path: name, reason }
    else => fail io.Error { path: name, reason: :canceled }
  }
}

fn copy_from(edit reader: io.Reader, edit room: [u8]) -> Size {
  require room.size > 0
  claim if succeeds and result == 0 { io.Reader.fill(_, 1) returned 0 }

  count = min(reader.fill(1), room.size)
  room[..count].copy_from(reader.buffered()[..count])
  reader.skip(count)
  count
}
