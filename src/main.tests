// These tests run the real main on a simulated machine. So do those in end_to_end/, which has a
// file for each group of rules, and uses the helpers here.
import server/scenarios { CommandResult, run_command, start_command, write_file }
import ./end_to_end/printed { warning_line }

pub const example: [u8] = embed "../examples/three-bursts.csv"
pub const example_report: [u8] = embed "../examples/three-bursts.txt"
pub const example_summary: [u8] = embed "../examples/three-bursts-summary.txt"

pub fn with_tool(scene: fn()) {
  scenarios.run(main, autostart: false, files: [("in", example.utf8_lossy())], scene)
}

pub fn refusal(message: Str) -> CommandResult {
  CommandResult { exit_code: 2, stderr: "microburst: {message}\n" }
}

// The capture comes from a pipe and from a file, and the two have to agree.
pub fn run_both_ways(capture: Str) -> CommandResult {
  write_file("capture", capture)
  piped = run_command("-r 10G -b 1000", input: capture)
  expect run_command("-r 10G -b 1000 capture") == piped
  piped
}

test "the example, from a file or from standard input" with scenarios {
  expected = CommandResult { stdout: example_report.utf8_lossy() }
  with_tool(() => {
    expect run_command("--rate 10G --buffer 1000 in") == expected
    expect run_command("-r 10G -b 1kB", input: example.utf8_lossy()) == expected
    expect run_command("-r 10G -b 1kB -", input: example.utf8_lossy()) == expected
  })
}

test "a mistake gets a message and no report" with scenarios {
  with_tool(() => {
    expect run_command("-r 1G -b 0 x") == refusal("\"x\": no such file or folder")
    expect run_command("-r 1G -b 0 -w 1.5us in")
      == refusal("--window 1.5us isn't a multiple of the slot, which is 1us")
    write_file("port.csv", "time_ns,a\n0,100\n1000,3000\n2000,0\n")
    expect run_command("-r 10G -b 1000 -w 1.5us port.csv")
      == refusal("--window 1.5us isn't a multiple of the slot, which is 1us")
    expect run_command("-r 1G -b 0 -w 14us in")
      == refusal("--window 14us is longer than the capture")
    expect run_command("-r 1G -b 0", input: "time_ns,a\n0,9999\n10,1\n30,1\n")
      == refusal("line 4: expected the slot at 20, but found 30")
    expect run_command("-r 1G -b 0", input: "")
      == refusal("expected a header and at least two rows, whose times give the slot's length")
    expect run_command("-r 1G in") == refusal("--buffer is needed (see --help)")
  })
}

test "the largest times, counts and options" with scenarios {
  most = Int.max_value()
  input = "time_ns,a\n1,4294967295\n{1 << 62},4294967295\n"
  with_tool(() => {
    expect run_command("-r {most} -b {most}", input: input).stdout
      .ends_with("\nEpisodes: 0\n{warning_line}")
    expect run_command("-r 1 -b 0", input: input).stdout.contains("\nSole cause: a\n")
  })
}

test "a reader that goes away ends the tool with 141" with scenarios {
  with_tool(() => {
    process = start_command("-r 10G -b 1000 in")
    process.close_output()
    expect process.wait_for_exit(1m) == 141
  })
}

test "an untidy export, with a byte-order mark, quotes, spaces and wide names" with scenarios {
  counts = [0, 1400, 0, 0, 0]
  rows = List.filled_by(5, t => "{1_799_312_400_000_000_000 + 2000 * t}, 100 ,050,{counts[t]}\r\n")
  input = "\u{feff}time_ns, Köln ,\"b, Inc\",東京\r\n\r\n{rows.join("")}"
  expected = """
    Port: 2.5G bits a second, with a buffer of 512 bytes
    Capture: 5 slots of 2us from 3 inputs
    Average load: 68.8%

    Window  Peak load  Peak bytes  Allowance  Windows over
       2us     248.0%       1,550      1,137             1
       4us     136.0%       1,700      1,762             0
      10us      68.8%       2,150      3,637             0

    Episodes: 1

    Episode 1: 2us from time_ns 1799312400000002000
    Worst window: 2us from time_ns 1799312400000002000, at 248.0% load and 413 bytes over
    Sole cause: 東京
      Input    Bytes   Share  In worst window   Share
      東京     1,400   90.3%            1,400   90.3%
      Köln       100    6.5%              100    6.5%
      b, Inc      50    3.2%               50    3.2%
      (total)  1,550  100.0%            1,550  100.0%

    """
  with_tool(() => {
    write_file("export.csv", input)
    expect run_command("--rate 2.5G --buffer 0.5KiB export.csv")
      == CommandResult { stdout: expected }
  })
}
