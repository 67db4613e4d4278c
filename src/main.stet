// microburst --rate RATE --buffer SIZE [--window TIME]... [FILE]
import cli
import cores
import io
import parallel
import streams
import system
import ./capture { Capture, Loader, Piece }
import ./egress { Egress }
import ./findings { Episode }
import ./report
import ./share_table { Label }
import ./units { BufferSize, Rate, TimeSpan }
import ./windows { Length }

const piece_bytes = 256 * 1024

// The text of this many episodes is held at a time.
const batch_episodes = 1024

// Finds the brief overloads of a port that averages hide, and shows which inputs contributed.
// Reads CSV with a header such as time_ns,input1,input2, and a row of byte counts for each slot.
data Options {
  file: cli.FileOrDash?,  // the capture, or else standard input
  rate: Rate,             // the port's speed in bits a second, such as 100G
  buffer: BufferSize,     // the bytes that the port can queue, such as 500kB or 2MiB
  // show the peak at this length, in place of 1, 2, 5... slots
  windows: List<TimeSpan>,
}

Options is cli.Cli {
  file as "FILE",
  rate as "-r --rate RATE",
  buffer as "-b --buffer SIZE",
  windows as "-w --window TIME"
}

// The ways that a run can fail. Each one holds the message for the user.
type Failure = bad_input(Text) | write_failed(Text)

type Source { reader: io.Reader, lines: streams.LineReader }

// Returns a piece's worth of whole lines, or none at the end of the input.
fn Source.next(edit self) -> List<u8>? {
  if @lines.next(() => @reader.next()) { @lines.take_line_with_ending() } else { none }
}

fn read_capture(file: cli.FileOrDash?) -> Capture {
  source = Source {
    reader: io.reader_or_stdin(file?.path()),
    lines: streams.LineReader.new_batching(system.no_limit, piece_bytes),
  }

  (loader, _) = cores.fold_stream(
    source,
    Source.next,
    :in_order,
    Loader(),
    (take text) => Piece(text),
    (edit so_far, take piece) => so_far.add_piece(piece),
  )
  loader.finish()
}

fn window_lengths(asked: [TimeSpan], loaded: Capture) -> List<Length> {
  slots = loaded.traffic.slots()
  if asked.is_empty() { return windows.default_lengths(slots) }

  var lengths = List<Length>()
  for window in asked {
    if window.ns % loaded.slot_ns != 0 {
      fail Failure.bad_input(
        "--window {window} isn't a multiple of the slot, which is {TimeSpan { ns: loaded.slot_ns }}"
      )
    }

    length = window.ns / loaded.slot_ns
    if length > slots {
      fail Failure.bad_input("--window {window} is longer than the capture")
    }

    lengths.push_unique(length)
  }

  lengths.sorted()
}

fn print_report(loaded: Capture, egress: Egress, lengths: [Length], episodes: [Episode]) {
  labels = loaded.traffic.inputs.map(input => Label(input.name))
  io.with_stdout(print => {
    print(report.overview(loaded, egress, lengths, episodes.size))
    for first in 0..episodes.size by batch_episodes {
      count = min(batch_episodes, episodes.size - first)
      texts = parallel.filled_by(
        count,
        k => report.episode(loaded, labels, egress, first + k + 1, episodes[first + k]),
      )
      for text in texts { print(text) }
    }
  })
}

fn run(options: Options) {
  loaded = read_capture(options.file) catch e { fail Failure.bad_input("{e}") }
  lengths = window_lengths(options.windows, loaded)
  egress = Egress {
    bits_per_second: options.rate.bits_per_second,
    buffer_bytes: options.buffer.bytes,
    slot_ns: loaded.slot_ns,
  }

  episodes = findings.examine(loaded.traffic, egress)
  print_report(loaded, egress, lengths, episodes) catch e {
    fail Failure.write_failed("the output is incomplete: {e.text()}")
  }
}

// Prints the message on standard error, with any control characters escaped, and returns the code.
fn report_error(exit_code: u8, message: Str) -> u8 {
  io.report(exit_code, "microburst: {system.unquoted_line(message)}")
}

fn main() -> u8 {
  options = cli.read<Options>("microburst") catch e { return cli.report(e) }
  run(options) catch failure {
    return match failure {
      :bad_input(message) => report_error(2, message)
      :write_failed(message) => report_error(3, message)
    }
  }

  0
}
