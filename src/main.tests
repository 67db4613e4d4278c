// These tests run the real main on a simulated machine.
import sim
import server/scenarios { CommandResult, run_command, start_command, write_file }
import ./captures { capture_of, columns_of, idle_but_for, letters, totals_of }
import ./helpers { SmallBuffer, SmallCount, SmallRate, slow_merge, slow_violations }
import ./end_to_end/model { slow_episode, slow_peaks, slow_summary, without_warning }
import ./end_to_end/printed {
  Worst, names, number_in, read_episode, read_peaks, read_table, warning_line,
}

pub const example: [u8] = embed "../examples/three-bursts.csv"
pub const example_report: [u8] = embed "../examples/three-bursts.txt"
pub const example_summary: [u8] = embed "../examples/three-bursts-summary.txt"

pub fn with_tool(scene: fn()) {
  scenarios.run(main, autostart: false, files: [("in", example.utf8_lossy())], scene)
}

pub fn refusal(message: Str) -> CommandResult {
  CommandResult { exit_code: 2, stderr: "microburst: {message}\n" }
}

test "the example, from a file or from standard input" with scenarios {
  expected = CommandResult { stdout: example_report.utf8_lossy() }
  with_tool(() => {
    expect run_command("--rate 10G --buffer 1000 in") == expected
    expect run_command("-r 10G -b 1kB", input: example.utf8_lossy()) == expected
    expect run_command("-r 10G -b 1kB -", input: example.utf8_lossy()) == expected
  })
}

test "chosen windows are sorted, and a quiet port has no episodes" with scenarios {
  expected = """
    Port: 100G bits a second, with a buffer of 1 byte
    Capture: 13 slots of 1us from 3 inputs
    Average load: 8.6%

    Window  Peak load  Peak bytes  Allowance  Windows over
       1us      37.6%       4,700     12,501             0
       3us      13.3%       5,000     37,501             0

    Episodes: 0

    """
  with_tool(() => {
    expect run_command("-r 100G -b 1 -w 3us -w 1us -w 3000ns in")
      == CommandResult { stdout: expected + warning_line }
  })
}

test "the chosen windows don't limit the episodes" with scenarios {
  with_tool(() => {
    expect run_command("-r 10G -b 1000 -w 13us in").stdout.contains("\nEpisodes: 3\n")
  })
}

test "a large sender among others that are too much together" with scenarios {
  with_tool(() => {
    result = run_command("-r 80 -b 5", input: "time_ns,a,b,c\n0,8,50,8\n1000000000,0,0,0\n")
    expect result.stdout.contains(
      "\nSeveral causes: b is too much alone, and so are the others together\n"
    )
  })
}

// Slot 63 is the last of one block, and 64 is the first of the next.
test "an episode that's one byte over, across the edge of a block" with scenarios {
  input = capture_of(idle_but_for(200, [(63, [1251]), (64, [2250])]), 1000)
  with_tool(() => {
    expect run_command("-r 10G -b 1000", input: input).stdout
      .contains("\nWorst window: 2us from time_ns 63000, at 140.0% load and 1 byte over\n")
  })
}

test "a quiet peak across the edge of a block" with scenarios {
  input = capture_of(idle_but_for(200, [(63, [100]), (64, [100])]), 1000)
  with_tool(() => {
    result = run_command("-r 10G -b 1000 -w 2us", input: input)
    expect result.stdout.lines()[5].words().list() == ["2us", "8.0%", "200", "3,500", "0"]
  })
}

test "a mistake gets a message and no report" with scenarios {
  with_tool(() => {
    expect run_command("-r 1G -b 0 x") == refusal("\"x\": no such file or folder")
    expect run_command("-r 1G -b 0 -w 1.5us in")
      == refusal("--window 1.5us isn't a multiple of the slot, which is 1us")
    expect run_command("-r 1G -b 0 -w 14us in")
      == refusal("--window 14us is longer than the capture")
    expect run_command("-r 1G -b 0", input: "time_ns,a\n0,9999\n10,1\n30,1\n")
      == refusal("line 4: expected the slot at 20, but found 30")
    expect run_command("-r 1G -b 0", input: "")
      == refusal("expected a header and at least two rows, whose times give the slot's length")
    expect run_command("-r 1G in") == refusal("--buffer is needed (see --help)")
  })
}

// The capture comes from a pipe and from a file, and the two have to agree.
pub fn run_both_ways(capture: Str) -> CommandResult {
  write_file("capture", capture)
  piped = run_command("-r 10G -b 1000", input: capture)
  expect run_command("-r 10G -b 1000 capture") == piped
  piped
}

test "the largest times, counts and options" with scenarios {
  most = Int.max_value()
  input = "time_ns,a\n1,4294967295\n{1 << 62},4294967295\n"
  with_tool(() => {
    expect run_command("-r {most} -b {most}", input: input).stdout
      .ends_with("\nEpisodes: 0\n{warning_line}")
    expect run_command("-r 1 -b 0", input: input).stdout.contains("\nSole cause: a\n")
  })
}

test "what's printed matches trying every window" (
  first: [[SmallCount; 3]; 2],
  rest: List<[SmallCount; 3]>,
  third_of_rate: SmallRate,
  buffer: SmallBuffer,
) with scenarios {
  rows = [first[0], first[1]] + rest
  rate = 3 * third_of_rate
  (input, totals) = (capture_of(columns_of(rows)), totals_of(columns_of(rows)))
  expected = slow_merge(slow_violations(totals, rate, buffer))
    .map(((start, end)) => slow_episode(rows[start..end], start, rate, buffer))
  with_tool(() => {
    result = run_command("-r {rate} -b {buffer}", input: input)
    parts = without_warning(result.stdout, totals, rate, buffer).split_text("\nEpisode ")
    expect result.exit_code == 0
    expect read_peaks(parts[0]) == slow_peaks(totals, rate, buffer)
    expect parts[1..].map(text => read_episode(text)) == expected
  })
}

test "a coincidence names the largest senders of the worst window, and not of the episode"
    with scenarios {
  input = capture_of([[0, 0, 12, 0, 0], [0, 0, 13, 0, 0], [9, 9, 0, 9, 9]])
  with_tool(() => {
    printed =
      read_episode(run_command("-r 104 -b 0", input: input).stdout.split_text("\nEpisode ")[1])
    expect printed.bytes["c"] == 36 and printed.together == ["b", "a"]
  })
}

test "a reader that goes away ends the tool with 141" with scenarios {
  with_tool(() => {
    process = start_command("-r 10G -b 1000 in")
    process.close_output()
    expect process.wait_for_exit(1m) == 141
  })
}

test "the example's summary, from a file or from standard input" with scenarios {
  expected = CommandResult { stdout: example_summary.utf8_lossy() }
  with_tool(() => {
    expect run_command("-r 10G -b 1000 --summary in") == expected
    expect run_command("-r 10G -b 1000 -s", input: example.utf8_lossy()) == expected
    expect run_command("-r 10G -b 1000 -s --worst {"9".repeat(30)} in") == expected
  })
}

test "a summary with no episodes shows how close the port came" with scenarios {
  input =
    "time_ns,a,b\n0,2000,0\n1000,0,0\n2000,1000,700\n3000,1000,200\n4000,1000,800\n5000,100,0\n"
  expected = """
    Port: 10G bits a second, with a buffer of 5,000 bytes
    Capture: 6 slots of 1us from 2 inputs
    Average load: 90.7%

    Window  Peak load  Peak bytes  Allowance  Windows over
       1us     160.0%       2,000      6,250             0
       2us     120.0%       3,000      7,500             0
       5us     107.2%       6,700     11,250             0
       6us      90.7%       6,800     12,500             0

    Episodes: 0
    Dropped: 0 bytes of 6,800
    Buffer for no drops: 950 bytes

    """
  with_tool(() => {
    expect run_command("-r 10G -b 5000 -s", input: input) == CommandResult { stdout: expected }
    expect run_command("-r 100G -b 0 --summary", input: input).stdout
      .ends_with(" no drops: 0 bytes\n{warning_line}")
  })
}

test "a sender that bursts over steady traffic ends the episode, but isn't its sole cause"
    with scenarios {
  input = """
    time_ns,small,steady,bursty,idle
    5000,100,400,0,0
    6000,100,400,1250,0
    7000,100,400,1250,0
    8000,100,400,1250,0
    9000,100,400,1250,0
    10000,100,400,0,0
    11000,100,400,0,0
    12000,100,400,0,0

    """
  expected = """
    Port: 10G bits a second, with a buffer of 1,000 bytes
    Capture: 8 slots of 1us from 4 inputs
    Average load: 90.0%

    Window  Peak load  Peak bytes  Allowance  Windows over
       2us     140.0%       3,500      3,500             0

    Episodes: 1
    Dropped: 1,000 bytes of 9,000
    Buffer for no drops: 2,000 bytes

    Input   Saved without it   Share  Episodes ended  Sole cause
    steady             1,000  100.0%               1           0
    bursty             1,000  100.0%               1           0
    small                400   40.0%               0           0

    Worst episodes:
    Episode 1: 6us from time_ns 5000, drops 1,000 bytes, or 0 without bursty (tied with 1 other)

    """
  with_tool(() => {
    expect run_command("-s -r 10G -b 1000 -w 2us", input: input)
      == CommandResult { stdout: expected }
  })
}

test "--worst shortens the list, and the other figures cover every episode" with scenarios {
  columns =
    idle_but_for(17, [(0, [0, 0, 3500]), (6, [4000, 0, 0]), (9, [0, 3000, 0]), (16, [3500, 0, 0])])
  input = capture_of(columns, 1000)
  expected = """
    Port: 10G bits a second, with a buffer of 1,000 bytes
    Capture: 17 slots of 1us from 3 inputs
    Average load: 65.9%

    Window  Peak load  Peak bytes  Allowance  Windows over
       1us     320.0%       4,000      2,250             4
       2us     160.0%       4,000      3,500             2
       5us     112.0%       7,000      7,250             0
      10us      84.0%      10,500     13,500             0
      17us      65.9%      14,000     22,250             0

    Episodes: 3
    Dropped: 5,000 bytes of 14,000
    Buffer for no drops: 2,750 bytes

    Input  Saved without it  Share  Episodes ended  Sole cause
    a                 3,000  60.0%               1           1
    c                 1,250  25.0%               1           1
    b                   750  15.0%               0           0

    Worst episodes:
    Episode 2: 5us from time_ns 5000, drops 2,500 bytes, or 750 without a
    Episode 1: 1us from time_ns 0, drops 1,250 bytes, or 0 without c

    """
  with_tool(() => {
    write_file("twice.csv", input)
    expect run_command("-r 10G -b 1000 -s --worst 2 twice.csv")
      == CommandResult { stdout: expected }
  })
}

test "a summary of a port that sends half a byte more in each slot" with scenarios {
  input = """
    time_ns,x,y,z,quiet
    0,23,0,0,0
    100,13,0,0,0
    200,13,0,0,0
    300,13,0,0,0
    400,0,0,0,1
    500,0,0,0,0
    600,0,0,0,0
    700,5,9,9,0

    """
  expected = """
    Port: 1G bits a second, with a buffer of 10 bytes
    Capture: 8 slots of 100ns from 4 inputs
    Average load: 86.0%

    Window  Peak load  Peak bytes  Allowance  Windows over
     100ns     184.0%          23         22             2
     200ns     144.0%          36         35             1
     500ns     100.8%          63         72             0
     800ns      86.0%          86        110             0

    Episodes: 2
    Dropped: 3 bytes of 86
    Buffer for no drops: 12 bytes

    Input  Saved without it   Share  Episodes ended  Sole cause
    x                     3  100.0%               2           1
    y                     1   33.3%               1           0
    z                     1   33.3%               1           0

    Worst episodes:
    Episode 1: 400ns from time_ns 0, drops 2 bytes, or 0 without x
    Episode 2: 100ns from time_ns 700, drops 1 byte, or 0 without y (tied with 2 others)

    """
  with_tool(() => {
    expect run_command("-r 1G -b 10 -s", input: input) == CommandResult { stdout: expected }
  })
}

test "ten episodes are listed unless --worst says otherwise" with scenarios {
  input = capture_of([List.filled_by(48, t => if t % 4 == 0 { u32(1300) } else { 0 })], 1000)
  lines = List.filled_by(
    12,
    k => "Episode {k + 1}: 1us from time_ns {4000 * k}, drops 50 bytes, or 0 without a\n",
  )
  (option, listed) = each(("", 10), (" --worst 1", 1), (" --worst 11", 11), (" --worst 13", 12))
  with_tool(() => {
    expect run_command("-r 10G -b 0 -s{option}", input: input).stdout
      .ends_with("\nWorst episodes:\n{lines[..listed].join("")}")
  })
}

test "--worst is refused without --summary, or unless it's a whole number above 0" with scenarios {
  with_tool(() => {
    expect run_command("-r 10G -b 1000 --worst 3 in")
      == refusal("--worst needs --summary (see --help)")
    expect run_command("-r 10G -b 1000 -s --worst {each("0", "-1", "1.5", "ten")} in")
      == refusal("--worst must be a whole number above 0 (see --help)")
  })
}

test "a summary of the largest times, counts and options" with scenarios {
  most = Int.max_value()
  input = "time_ns,a\n1,4294967295\n{1 << 62},4294967295\n"
  with_tool(() => {
    expect run_command("-s -r {most} -b {most}", input: input).stdout.ends_with(
      "\nDropped: 0 bytes of 8,589,934,590\nBuffer for no drops: 0 bytes\n{warning_line}"
    )
    expect run_command("-s -r 1 -b 0", input: input).stdout.contains(
      "\nDropped: 7,437,013,086 bytes of 8,589,934,590\nBuffer for no drops: 7,437,013,086 bytes\n"
    )
  })
}

test "a summary matches running one long queue, with and without each input" (
  first: [[SmallCount; 3]; 2],
  rest: List<[SmallCount; 3]>,
  third_of_rate: SmallRate,
  buffer: SmallBuffer,
) with scenarios {
  rows = [first[0], first[1]] + rest
  (rate, worst) = (3 * third_of_rate - Sim.below(3), 1 + Sim.below(5))
  top = 1 + Sim.below(4)
  (input, totals) = (capture_of(columns_of(rows)), totals_of(columns_of(rows)))
  with_tool(() => {
    full = run_command("-r {rate} -b {buffer}", input: input).stdout
    overview = without_warning(full, totals, rate, buffer).split_text("\nEpisode ")[0]
    for (option, listed) in [("", names.size), (" --top {top}", top)] {
      result = run_command("-r {rate} -b {buffer} -s --worst {worst}{option}", input: input)
      output = without_warning(result.stdout, totals, rate, buffer)
      summed = output.strip_prefix(overview) else panic("it begins as the full report does")
      expect result.exit_code == 0
      expect summed.lines().map(line => line.words().list().join(" "))
        == slow_summary(rows, rate, buffer, worst, listed)
    }
  })
}

test "--top shortens a summary's table, and nothing else" with scenarios {
  last_row = "isp                 300   6.4%               0           0\n"
  expect example_summary.contains(last_row)
  with_tool(() => {
    expect run_command("-r 10G -b 1000 -s --top 2 in")
      == CommandResult { stdout: example_summary.utf8_lossy().replace(last_row, "") }
  })
}

test "a worst episode can name an input that --top leaves out" with scenarios {
  input = """
    time_ns,cdn,cloud,isp,university
    0,2650,0,0,0
    1000,0,0,0,0
    2000,0,0,0,0
    3000,0,0,0,0
    4000,0,0,2950,0
    5000,0,0,0,0
    6000,0,0,0,0
    7000,0,0,0,0
    8000,0,0,0,2650
    9000,0,0,0,0
    10000,0,0,0,0
    11000,0,0,0,0
    12000,0,2350,0,0

    """
  expected = """
    Port: 10G bits a second, with a buffer of 1,000 bytes
    Capture: 13 slots of 1us from 4 inputs
    Average load: 65.2%

    Window  Peak load  Peak bytes  Allowance  Windows over
       1us     236.0%       2,950      2,250             4

    Episodes: 4
    Dropped: 1,600 bytes of 10,600
    Buffer for no drops: 1,700 bytes

    Input  Saved without it  Share  Episodes ended  Sole cause
    isp                 700  43.8%               1           1
    cdn                 400  25.0%               1           1

    Worst episodes:
    Episode 2: 1us from time_ns 4000, drops 700 bytes, or 0 without isp
    Episode 1: 1us from time_ns 0, drops 400 bytes, or 0 without cdn
    Episode 3: 1us from time_ns 8000, drops 400 bytes, or 0 without university

    """
  with_tool(() => {
    expect run_command("-r 10G -b 1000 --summary --top 2 --worst 3 -w 1us", input: input)
      == CommandResult { stdout: expected }
  })
}

test "--worst doesn't shorten the table, and --top can be of any size" with scenarios {
  input = """
    time_ns,cdn,cloud,isp,university
    0,1200,0,0,0
    1000,0,0,0,0
    2000,1200,0,0,0
    3000,0,0,0,0
    4000,1200,0,0,0
    5000,0,0,0,0
    6000,100,0,2600,0
    7000,0,0,0,0
    8000,0,0,0,0
    9000,0,0,0,0
    10000,0,2400,0,0

    """
  expected = """
    Port: 10G bits a second, with a buffer of 1,000 bytes
    Capture: 11 slots of 1us from 4 inputs
    Average load: 63.3%

    Window  Peak load  Peak bytes  Allowance  Windows over
       1us     216.0%       2,700      2,250             2

    Episodes: 2
    Dropped: 600 bytes of 8,700
    Buffer for no drops: 1,450 bytes

    Input  Saved without it  Share  Episodes ended  Sole cause
    isp                 450  75.0%               1           1
    cloud               150  25.0%               1           1
    cdn                 100  16.7%               0           0

    Worst episodes:
    Episode 1: 1us from time_ns 6000, drops 450 bytes, or 0 without isp

    """
  with_tool(() => {
    expect run_command(
      "-r 10G -b 1000 -s --worst 1 --top 99999999999999999999 -w 1us",
      input: input,
    ) == CommandResult { stdout: expected }
  })
}

test "--top is refused unless it's a whole number above 0" with scenarios {
  with_tool(() => {
    expect run_command("-r 10G -b 1000{each("", " -s")} --top {each("0", "-1", "2.5", "ten")} in")
      == refusal("--top must be a whole number above 0 (see --help)")
  })
}

test "--top changes no table that has no more senders than that" with scenarios {
  input = """
    time_ns,cdn,cloud,isp,university
    0,0,200,0,2300
    1000,0,0,0,0
    2000,0,0,0,0
    3000,0,0,0,0
    4000,1200,0,1200,0
    5000,0,0,0,0
    6000,0,0,0,0
    7000,0,0,0,0
    8000,0,2400,0,0

    """
  expected = """
    Port: 10G bits a second, with a buffer of 1,000 bytes
    Capture: 9 slots of 1us from 4 inputs
    Average load: 64.9%

    Window  Peak load  Peak bytes  Allowance  Windows over
       1us     200.0%       2,500      2,250             3

    Episodes: 3

    Episode 1: 1us from time_ns 0
    Worst window: 1us from time_ns 0, at 200.0% load and 250 bytes over
    Sole cause: university
      Input       Bytes   Share  In worst window   Share
      university  2,300   92.0%            2,300   92.0%
      cloud         200    8.0%              200    8.0%
      (total)     2,500  100.0%            2,500  100.0%

    Episode 2: 1us from time_ns 4000
    Worst window: 1us from time_ns 4000, at 192.0% load and 150 bytes over
    Coincidence: no input is too much alone, but cdn and isp are together
      Input    Bytes   Share  In worst window   Share
      cdn      1,200   50.0%            1,200   50.0%
      isp      1,200   50.0%            1,200   50.0%
      (total)  2,400  100.0%            2,400  100.0%

    Episode 3: 1us from time_ns 8000
    Worst window: 1us from time_ns 8000, at 192.0% load and 150 bytes over
    Sole cause: cloud
      Input    Bytes   Share  In worst window   Share
      cloud    2,400  100.0%            2,400  100.0%
      (total)  2,400  100.0%            2,400  100.0%

    """
  with_tool(() => {
    expect run_command("-r 10G -b 1000 --top 2 -w 1us", input: input)
      == CommandResult { stdout: expected }
  })
}

test "--top can be the number of inputs, or more" with scenarios {
  with_tool(() => {
    expect run_command("-r 10G -b 1000 --top {each("3", "4", "99999999999999999999")} in")
      == CommandResult { stdout: example_report.utf8_lossy() }
  })
}

test "--top on a port with no episodes" with scenarios {
  expected = """
    Port: 10G bits a second, with a buffer of 3,450 bytes
    Capture: 13 slots of 1us from 3 inputs
    Average load: 86.2%

    Window  Peak load  Peak bytes  Allowance  Windows over
       1us     376.0%       4,700      4,700             0

    Episodes: 0

    """
  with_tool(() => {
    expect run_command("-r 10G -b 3450 --top 1 -w 1us", input: example.utf8_lossy())
      == CommandResult { stdout: expected }
  })
}

test "the senders that --top leaves out share a row, and a cause can still name them"
    with scenarios {
  expected = """
    Episodes: 3

    Episode 1: 3us from time_ns 0
    Worst window: 1us from time_ns 1000, at 256.0% load and 950 bytes over
    Sole cause: cloud
      Input     Bytes   Share  In worst window   Share
      cloud     3,400   85.0%            3,000   93.8%
      (others)    600   15.0%              200    6.3%
      (total)   4,000  100.0%            3,200  100.0%

    Episode 2: 4us from time_ns 5000
    Worst window: 2us from time_ns 6000, at 192.0% load and 1,300 bytes over
    Coincidence: no input is too much alone, but cdn and cloud are together
      Input     Bytes   Share  In worst window   Share
      cloud     2,400   47.1%            2,300   47.9%
      (others)  2,700   52.9%            2,500   52.1%
      (total)   5,100  100.0%            4,800  100.0%

    Episode 3: 2us from time_ns 11000
    Worst window: 1us from time_ns 12000, at 376.0% load and 2,450 bytes over
    Several causes: each of cdn and cloud is too much alone
      Input     Bytes   Share  In worst window   Share
      cloud     2,400   51.1%            2,400   51.1%
      (others)  2,300   48.9%            2,300   48.9%
      (total)   4,700  100.0%            4,700  100.0%

    """
  (overview, _) = example_report.utf8_lossy().cut_text("Episodes: 3")
  with_tool(() => {
    expect run_command("-r 10G -b 1000 --top 1 in") == CommandResult { stdout: overview + expected }
  })
}

test "a tie for the last place goes by the header, and a name that's left out takes no room"
    with scenarios {
  input = "time_ns,idle,b,a-very-long-name,c\n0,0,100,100,3000\n" + "1000,0,0,0,0\n2000,0,0,0,0\n"
  expected = """
    Sole cause: c
      Input     Bytes   Share  In worst window   Share
      c         3,000   93.8%            3,000   93.8%
      b           100    3.1%              100    3.1%
      (others)    100    3.1%              100    3.1%
      (total)   3,200  100.0%            3,200  100.0%

    """
  with_tool(() => {
    expect run_command("-r 10G -b 1000 --top 2", input: input).stdout.ends_with(expected)
  })
}

test "--top keeps the first rows of each table and every line outside them, and the rows add up" (
  first: [[SmallCount; 3]; 2],
  rest: List<[SmallCount; 3]>,
  third_of_rate: SmallRate,
  buffer: SmallBuffer,
) with scenarios {
  input = capture_of(columns_of([first[0], first[1]] + rest))
  (options, top) = ("-r {3 * third_of_rate} -b {buffer}", 1 + Sim.below(4))
  with_tool(() => {
    full = run_command(options, input: input).stdout.split_text("\nEpisode ")
    result = run_command("{options} --top {top}", input: input)
    short = result.stdout.split_text("\nEpisode ")
    expect result.exit_code == 0 and short.size == full.size and short[0] == full[0]
    for k in 1..full.size {
      expect short[k].lines()[..3] == full[k].lines()[..3]

      (senders, total) = read_table(full[k])
      (rows, last) = read_table(short[k])
      named = senders.first_items(top)
      expect rows[..named.size] == named and last == total
      expect rows[named.size..].map(row => row[0]).join(" ")
        == if senders.size > top { "(others)" } else { "" }
      for column in [1, 3] {
        expect rows.sum(row => number_in(row[column])) == number_in(total[column])
      }
    }
  })
}

test "a slot that's long enough to hide a burst gets a warning with its all-clear" with scenarios {
  input = "time_ns,a\n0,5000\n4000,0\n"
  expected = """
    Port: 10G bits a second, with a buffer of 1,000 bytes
    Capture: 2 slots of 4us from 1 input
    Average load: 50.0%

    Window  Peak load  Peak bytes  Allowance  Windows over
       4us     100.0%       5,000      6,000             0
       8us      50.0%       5,000     11,000             0

    Episodes: 0
    Warning: a slot is longer than the buffer takes to drain, so a burst inside one could go unseen

    """
  with_tool(() => {
    expect run_command("-r 10G -b 1000", input: input) == CommandResult { stdout: expected }
  })
}

test "a summary ends with the warning, even for a fraction of a byte" with scenarios {
  input = "time_ns,a,b\n0,1000,500\n1001,100,100\n"
  expected = """
    Port: 10G bits a second, with a buffer of 1,251 bytes
    Capture: 2 slots of 1.001us from 2 inputs
    Average load: 67.9%

     Window  Peak load  Peak bytes  Allowance  Windows over
    1.001us     119.9%       1,500      2,502             0
    2.002us      67.9%       1,700      3,753             0

    Episodes: 0
    Dropped: 0 bytes of 1,700
    Buffer for no drops: 249 bytes
    Warning: a slot is longer than the buffer takes to drain, so a burst inside one could go unseen

    """
  with_tool(() => {
    expect run_command("-r 10G -b 1251 -s", input: input) == CommandResult { stdout: expected }
  })
}

test "a slot that sends just what the buffer holds gets no warning" with scenarios {
  input = "time_ns,a\n0,5000\n4000,0\n"
  expected = """
    Port: 10G bits a second, with a buffer of 5,000 bytes
    Capture: 2 slots of 4us from 1 input
    Average load: 50.0%

    Window  Peak load  Peak bytes  Allowance  Windows over
       4us     100.0%       5,000     10,000             0
       8us      50.0%       5,000     15,000             0

    Episodes: 0

    """
  with_tool(() => {
    expect run_command("-r 10G -b 5000", input: input) == CommandResult { stdout: expected }
  })
}

test "an all-clear has the warning just when a slot outlasts the buffer, at any rate and slot" (
  rate: u32,
  slot: u32,
) with scenarios {
  (bits_per_second, slot_ns) = (1 + Int(rate) * sim.one_of([1, 1000]), 1 + Int(slot))
  nanobits = i128(bits_per_second) * slot_ns
  sent = Int(nanobits / 8_000_000_000)
  options = sim.one_of(["", " -s", " --top 1", " -s --worst 1", " -w {2 * slot_ns}ns"])
  with_tool(() => {
    for buffer in max(sent - 1, 0)..=sent + 1 {
      command = "-r {bits_per_second} -b {buffer}{options}"
      result = run_command(command, input: "time_ns,a\n0,0\n{slot_ns},0\n")
      expect result.exit_code == 0
      expect result.stdout.ends_with("\n{warning_line}")
        == (nanobits > i128(buffer) * 8_000_000_000)
    }
  })
}

test "several causes don't leave out the others, who did most of the harm" with scenarios {
  var columns = idle_but_for(24, [(0, [2300, 0, 0, 0]), (1, [0, 2300, 0, 0])])
  for i in [2, 3] { columns[i][4..].fill(1200) }
  input = capture_of(columns, 1000)
  expected = """
    Port: 10G bits a second, with a buffer of 1,000 bytes
    Capture: 24 slots of 1us from 4 inputs
    Average load: 175.3%

    Window  Peak load  Peak bytes  Allowance  Windows over
       1us     192.0%       2,400      2,250            22
       2us     192.0%       4,800      3,500            20
       5us     192.0%      12,000      7,250            17
      10us     192.0%      24,000     13,500            15
      20us     192.0%      48,000     26,000             5
      24us     175.3%      52,600     31,000             1

    Episodes: 1

    Episode 1: 24us from time_ns 0
    Worst window: 20us from time_ns 4000, at 192.0% load and 22,000 bytes over
    Several causes: each of a and b is too much alone, and so are the others together
      Input     Bytes   Share  In worst window   Share
      c        24,000   45.6%           24,000   50.0%
      d        24,000   45.6%           24,000   50.0%
      a         2,300    4.4%                0    0.0%
      b         2,300    4.4%                0    0.0%
      (total)  52,600  100.0%           48,000  100.0%

    """
  with_tool(() => {
    write_file("port.csv", input)
    expect run_command("-r 10G -b 1000 port.csv") == CommandResult { stdout: expected }
  })
}

test "the others are too much together if they're a byte over in any window of that episode"
    with scenarios {
  columns = idle_but_for(17, [
    (0, [2300, 2300, 0, 0, 0]),
    (1, [0, 0, 0, 1125, 1125]),
    (14, [2300, 2400, 2500, 0, 0]),
    (15, [0, 0, 0, 900, 900]),
    (16, [0, 0, 0, 850, 851]),
  ])
  input = capture_of(columns, 1000)
  expected = """
    Port: 10G bits a second, with a buffer of 1,000 bytes
    Capture: 17 slots of 1us from 5 inputs
    Average load: 82.6%

    Window  Peak load  Peak bytes  Allowance  Windows over
       1us     576.0%       7,200      2,250             2
       2us     360.0%       9,000      3,500             4
       5us     171.2%      10,701      7,250             2
      10us      85.6%      10,701     13,500             0
      17us      82.6%      17,551     22,250             0

    Episodes: 2

    Episode 1: 4us from time_ns 0
    Worst window: 2us from time_ns 0, at 274.0% load and 3,350 bytes over
    Several causes: each of a and b is too much alone
      Input    Bytes   Share  In worst window   Share
      a        2,300   33.6%            2,300   33.6%
      b        2,300   33.6%            2,300   33.6%
      d        1,125   16.4%            1,125   16.4%
      e        1,125   16.4%            1,125   16.4%
      (total)  6,850  100.0%            6,850  100.0%

    Episode 2: 7us from time_ns 10000
    Worst window: 3us from time_ns 14000, at 285.4% load and 5,951 bytes over
    Several causes: each of a, b and c is too much alone, and so are the others together
      Input     Bytes   Share  In worst window   Share
      c         2,500   23.4%            2,500   23.4%
      b         2,400   22.4%            2,400   22.4%
      a         2,300   21.5%            2,300   21.5%
      e         1,751   16.4%            1,751   16.4%
      d         1,750   16.4%            1,750   16.4%
      (total)  10,701  100.0%           10,701  100.0%

    """
  with_tool(() => {
    expect run_command("-r 10G -b 1000", input: input) == CommandResult { stdout: expected }
  })
}

// Inputs a, b and c are often too much alone, and d, e and f more often only together.
test "several causes name the others just when they're too much together, within the episode" (
  size: u8,
  buffer: SmallBuffer,
) with scenarios {
  (slots, rate) = (2 + size % 40, 80 + Sim.below(8))
  columns = List.filled_by(6, i => List.filled_by(slots, _ => {
    u32(
      if i < 3 {
        sim.one_of([0, 0, 0, 0, 0, 0, 0, 1]) * (buffer + 9 + Sim.below(4))
      } else {
        Sim.below(2) * Sim.below(11)
      }
    )
  }))

  (input, totals) = (capture_of(columns), totals_of(columns))
  expected = slow_merge(slow_violations(totals, rate, buffer)).map(((start, end)) => {
    var named = List<Text>(), others = List.filled(end - start, u32(0))
    for i, counts in columns {
      if slow_violations(counts[start..end], rate, buffer).is_empty() {
        for k, edit total in others { total += counts[start + k] }
      } else {
        named.push(letters[i])
      }
    }

    (named, not named.is_empty() and not slow_violations(others, rate, buffer).is_empty())
  })

  with_tool(() => {
    lines = run_command("-r {rate} -b {buffer}", input: input).stdout
      .split_text("\nEpisode ")[1..]
      .map(text => "{text.lines()[2]}")
    expect lines.size == expected.size
    for k, (named, others_too) in expected {
      expect lines[k].ends_with(" is too much alone, and so are the others together") == others_too
      expect lines[k].starts_with("Several causes: ") == (named.size > 1 or others_too)
      if not named.is_empty() {
        expect letters.filter(name => lines[k].replace(",", "").words().has(name)) == named
      }
    }
  })
}
