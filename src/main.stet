// microburst --rate RATE --buffer SIZE [--window TIME]... [--summary [--worst N]] [--top N] [FILE]
import cli
import cores
import io
import system
import ./analysis { Analysis }
import ./reading
import ./recording { Recording }
import ./report { Report }
import ./share_table { Label }
import ./units { BufferSize, Limit, Rate, TimeSpan }
import ./windows { Length }

// A core makes the text of this many episodes at a time, and they're written together.
const batch_episodes = 32

const default_most_episodes = Limit.at_most(10)

// Finds the brief overloads of a port that averages hide, and shows which inputs contributed.
// Reads CSV with a header such as time_ns,input1,input2, and a row of byte counts for each slot.
data Options {
  file: cli.FileOrDash?,  // the capture, or else standard input
  rate: Rate,             // the port's speed in bits a second, such as 100G
  buffer: BufferSize,     // the bytes that the port can queue, such as 500kB or 2MiB
  // show the peak at this length, in place of 1, 2, 5... slots
  windows: List<TimeSpan>,
  // sum up the drops and who caused them, in place of listing each episode
  summary: Bool,
  most_episodes: Limit?,  // list this many of the worst episodes in a summary, in place of 10
  top: Limit?,            // name only this many of the largest inputs in each table
} where summary or most_episodes is none, "--worst needs --summary"

Options is cli.Cli {
  file as "FILE",
  rate as "-r --rate RATE",
  buffer as "-b --buffer SIZE",
  windows as "-w --window TIME",
  summary as "-s --summary",
  most_episodes as "--worst N",
  top as "--top N"
}

// The ways that a run can fail. The text is the message for the user.
type Failure = bad_input(Text) | write_failed(Text) | reader_gone

// A --window that doesn't suit the capture.
type Misfit = not_a_multiple(window: TimeSpan, slot: TimeSpan) | too_long(window: TimeSpan)

Misfit is Shown {
  fn text(self) -> Text {
    match self {
      :not_a_multiple(window, slot) =>
        "--window {window} isn't a multiple of the slot, which is {slot}"
      :too_long(window) => "--window {window} is longer than the capture"
    }
  }
}

fn window_lengths(asked: [TimeSpan], recorded: Recording) -> List<Length> {
  (slots, slot_ns) = (recorded.outline.slots, recorded.layout.slot_ns)
  if asked.is_empty() { return windows.default_lengths(slots) }

  var lengths = List<Length>()
  for window in asked {
    if window.ns % slot_ns != 0 { fail Misfit.not_a_multiple(window, TimeSpan { ns: slot_ns }) }
    length = window.ns / slot_ns
    if length > slots { fail Misfit.too_long(window) }
    lengths.push_unique(length)
  }

  lengths.sorted()
}

fn read_and_analyze(options: Options) -> (Recording, List<Length>, Analysis) {
  recorded = reading.read(options.file?.path(), options.rate, options.buffer)
  lengths = window_lengths(options.windows, recorded) catch misfit { recorded.refuse(misfit) }
  found = analysis.analyze(recorded, lengths, options.summary)
  (recorded, lengths, take found.value)
}

fn print_report(report: Report) {
  io.write_stdout(report.overview())
  if report.found.summary is some(summed) {
    io.write_stdout(report.summary_text(summed))
  } else {
    print_episodes(report)
  }

  if report.warning() is some(line) { io.write_stdout(line) }
}

fn print_episodes(report: Report) {
  labels = report.layout.names.map(name => Label(name))
  episodes = report.found.episodes.size
  cores.fold(
    List.filled_by(episodes.ceil_div(batch_episodes), batch => batch * batch_episodes),
    :in_order,
    (),
    first => {
      var text = List<u8>()
      for k in first..min(first + batch_episodes, episodes) {
        report.write_episode(k, labels, edit text)
      }

      text
    },
    (edit _, take text) => io.write_stdout(text),
  )
}

fn run(options: Options) {
  // Nothing is printed until the whole capture has been accepted and analyzed.
  claim before io.write_stdout(_) { reading.read returned _ and analysis.analyze returned _ }
  claim never uses Stdout except [print_report]
  claim before print_report(printed) {
    any analysis.analyze(recorded, asked, _) returned analyzed {
      analyzed.value == printed.found
        and asked == printed.lengths
        and recorded.egress == printed.egress
        and recorded.layout == printed.layout
    }
  }

  (recorded, lengths, found) = read_and_analyze(options) catch e { fail Failure.bad_input("{e}") }
  report = Report {
    layout: recorded.layout,
    egress: recorded.egress,
    lengths,
    found,
    top: options.top else Limit.all,
    most_episodes: options.most_episodes else default_most_episodes,
  }

  print_report(report) catch e {
    if e.reason is :closed { fail Failure.reader_gone }
    fail Failure.write_failed("the output is incomplete: {e.text()}")
  }
}

// Prints the message on standard error, with any control characters escaped, and returns the code.
fn report_error(exit_code: u8, message: Str) -> u8 {
  io.report(exit_code, "microburst: {system.unquoted_line(message)}")
}

fn main() -> u8 {
  options = cli.read<Options>("microburst") catch e { return cli.report(e) }
  run(options) catch failure {
    return match failure {
      :bad_input(message) => report_error(2, message)
      :write_failed(message) => report_error(3, message)
      :reader_gone => 141  // As after SIGPIPE, when `head` has had enough.
    }
  }

  0
}
