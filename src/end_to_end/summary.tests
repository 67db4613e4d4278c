// --summary and --worst, with rules 7 to 9 in NOTES.md.
import sim
import server/scenarios { CommandResult, run_command, write_file }
import ../captures { capture_of, columns_of, idle_but_for, totals_of }
import ../helpers { SmallBuffer, SmallCount, SmallRate }
import ../main { example, example_summary, refusal, with_tool }
import ./model { slow_summary, without_warning }
import ./printed { names, warning_line }

test "the example's summary, from a file or from standard input" with scenarios {
  expected = CommandResult { stdout: example_summary.utf8_lossy() }
  with_tool(() => {
    expect run_command("-r 10G -b 1000 --summary in") == expected
    expect run_command("-r 10G -b 1000 -s", input: example.utf8_lossy()) == expected
    expect run_command("-r 10G -b 1000 -s --worst {"9".repeat(30)} in") == expected
  })
}

test "a summary with no episodes shows how close the port came" with scenarios {
  input =
    "time_ns,a,b\n0,2000,0\n1000,0,0\n2000,1000,700\n3000,1000,200\n4000,1000,800\n5000,100,0\n"
  expected = """
    Port: 10G bits a second, with a buffer of 5,000 bytes
    Capture: 6 slots of 1us from 2 inputs
    Average load: 90.7%

    Window  Peak load  Peak bytes  Allowance  Windows over
       1us     160.0%       2,000      6,250             0
       2us     120.0%       3,000      7,500             0
       5us     107.2%       6,700     11,250             0
       6us      90.7%       6,800     12,500             0

    Episodes: 0
    Dropped: 0 bytes of 6,800
    Buffer for no drops: 950 bytes

    """
  with_tool(() => {
    expect run_command("-r 10G -b 5000 -s", input: input) == CommandResult { stdout: expected }
    expect run_command("-r 100G -b 0 --summary", input: input).stdout
      .ends_with(" no drops: 0 bytes\n{warning_line}")
  })
}

test "a sender that bursts over steady traffic ends the episode, but isn't its sole cause"
    with scenarios {
  input = """
    time_ns,small,steady,bursty,idle
    5000,100,400,0,0
    6000,100,400,1250,0
    7000,100,400,1250,0
    8000,100,400,1250,0
    9000,100,400,1250,0
    10000,100,400,0,0
    11000,100,400,0,0
    12000,100,400,0,0

    """
  expected = """
    Port: 10G bits a second, with a buffer of 1,000 bytes
    Capture: 8 slots of 1us from 4 inputs
    Average load: 90.0%

    Window  Peak load  Peak bytes  Allowance  Windows over
       2us     140.0%       3,500      3,500             0

    Episodes: 1
    Dropped: 1,000 bytes of 9,000
    Buffer for no drops: 2,000 bytes

    Input   Saved without it   Share  Episodes ended  Sole cause
    steady             1,000  100.0%               1           0
    bursty             1,000  100.0%               1           0
    small                400   40.0%               0           0

    Worst episodes:
    Episode 1: 6us from time_ns 5000, drops 1,000 bytes, or 0 without bursty (tied with 1 other)

    """
  with_tool(() => {
    expect run_command("-s -r 10G -b 1000 -w 2us", input: input)
      == CommandResult { stdout: expected }
  })
}

test "a summary of a port that sends half a byte more in each slot" with scenarios {
  input = """
    time_ns,x,y,z,quiet
    0,23,0,0,0
    100,13,0,0,0
    200,13,0,0,0
    300,13,0,0,0
    400,0,0,0,1
    500,0,0,0,0
    600,0,0,0,0
    700,5,9,9,0

    """
  expected = """
    Port: 1G bits a second, with a buffer of 10 bytes
    Capture: 8 slots of 100ns from 4 inputs
    Average load: 86.0%

    Window  Peak load  Peak bytes  Allowance  Windows over
     100ns     184.0%          23         22             2
     200ns     144.0%          36         35             1
     500ns     100.8%          63         72             0
     800ns      86.0%          86        110             0

    Episodes: 2
    Dropped: 3 bytes of 86
    Buffer for no drops: 12 bytes

    Input  Saved without it   Share  Episodes ended  Sole cause
    x                     3  100.0%               2           1
    y                     1   33.3%               1           0
    z                     1   33.3%               1           0

    Worst episodes:
    Episode 1: 400ns from time_ns 0, drops 2 bytes, or 0 without x
    Episode 2: 100ns from time_ns 700, drops 1 byte, or 0 without y (tied with 2 others)

    """
  with_tool(() => {
    expect run_command("-r 1G -b 10 -s", input: input) == CommandResult { stdout: expected }
  })
}

test "a summary of the largest times, counts and options" with scenarios {
  most = Int.max_value()
  input = "time_ns,a\n1,4294967295\n{1 << 62},4294967295\n"
  with_tool(() => {
    expect run_command("-s -r {most} -b {most}", input: input).stdout.ends_with(
      "\nDropped: 0 bytes of 8,589,934,590\nBuffer for no drops: 0 bytes\n{warning_line}"
    )
    expect run_command("-s -r 1 -b 0", input: input).stdout.contains(
      "\nDropped: 7,437,013,086 bytes of 8,589,934,590\nBuffer for no drops: 7,437,013,086 bytes\n"
    )
  })
}

test "a summary of the largest counts, on a fast port with a large buffer" with scenarios {
  input = "time_ns,a,b\n0,4294967295,4294967295\n20000000,4294967295,0\n40000000,0,7\n"
  expected = """
    Port: 1.6T bits a second, with a buffer of 2,147,483,648 bytes
    Capture: 3 slots of 20ms from 2 inputs
    Average load: 107.4%

    Window  Peak load      Peak bytes       Allowance  Windows over
      20ms     214.7%   8,589,934,590   6,147,483,648             1
      40ms     161.1%  12,884,901,885  10,147,483,648             1
      60ms     107.4%  12,884,901,892  14,147,483,648             0

    Episodes: 1
    Dropped: 2,737,418,237 bytes of 12,884,901,892
    Buffer for no drops: 4,884,901,885 bytes

    Input  Saved without it   Share  Episodes ended  Sole cause
    a         2,737,418,237  100.0%               1           0
    b         2,737,418,237  100.0%               1           0

    Worst episodes:
    Episode 1: 40ms from time_ns 0, drops 2,737,418,237 bytes, or 0 without a (tied with 1 other)

    """
  with_tool(() => {
    expect run_command("-r 1.6T -b 2GiB -s", input: input) == CommandResult { stdout: expected }
  })
}

test "--worst shortens the list, and the other figures cover every episode" with scenarios {
  columns =
    idle_but_for(17, [(0, [0, 0, 3500]), (6, [4000, 0, 0]), (9, [0, 3000, 0]), (16, [3500, 0, 0])])
  input = capture_of(columns, 1000)
  expected = """
    Port: 10G bits a second, with a buffer of 1,000 bytes
    Capture: 17 slots of 1us from 3 inputs
    Average load: 65.9%

    Window  Peak load  Peak bytes  Allowance  Windows over
       1us     320.0%       4,000      2,250             4
       2us     160.0%       4,000      3,500             2
       5us     112.0%       7,000      7,250             0
      10us      84.0%      10,500     13,500             0
      17us      65.9%      14,000     22,250             0

    Episodes: 3
    Dropped: 5,000 bytes of 14,000
    Buffer for no drops: 2,750 bytes

    Input  Saved without it  Share  Episodes ended  Sole cause
    a                 3,000  60.0%               1           1
    c                 1,250  25.0%               1           1
    b                   750  15.0%               0           0

    Worst episodes:
    Episode 2: 5us from time_ns 5000, drops 2,500 bytes, or 750 without a
    Episode 1: 1us from time_ns 0, drops 1,250 bytes, or 0 without c

    """
  with_tool(() => {
    write_file("twice.csv", input)
    expect run_command("-r 10G -b 1000 -s --worst 2 twice.csv")
      == CommandResult { stdout: expected }
  })
}

test "ten episodes are listed unless --worst says otherwise" with scenarios {
  input = capture_of([List.filled_by(48, t => if t % 4 == 0 { u32(1300) } else { 0 })], 1000)
  lines = List.filled_by(
    12,
    k => "Episode {k + 1}: 1us from time_ns {4000 * k}, drops 50 bytes, or 0 without a\n",
  )
  (option, listed) = each(("", 10), (" --worst 1", 1), (" --worst 11", 11), (" --worst 13", 12))
  with_tool(() => {
    expect run_command("-r 10G -b 0 -s{option}", input: input).stdout
      .ends_with("\nWorst episodes:\n{lines[..listed].join("")}")
  })
}

test "--worst is refused without --summary, or unless it's a whole number above 0" with scenarios {
  with_tool(() => {
    expect run_command("-r 10G -b 1000 --worst 3 in")
      == refusal("--worst needs --summary (see --help)")
    expect run_command("-r 10G -b 1000 -s --worst {each("0", "-1", "1.5", "ten")} in")
      == refusal("--worst must be a whole number above 0 (see --help)")
  })
}

test "a summary matches running one long queue, with and without each input" (
  first: [[SmallCount; 3]; 2],
  rest: List<[SmallCount; 3]>,
  third_of_rate: SmallRate,
  buffer: SmallBuffer,
) with scenarios {
  rows = [first[0], first[1]] + rest
  (rate, worst) = (3 * third_of_rate - Sim.below(3), 1 + Sim.below(5))
  top = 1 + Sim.below(4)
  (input, totals) = (capture_of(columns_of(rows)), totals_of(columns_of(rows)))
  with_tool(() => {
    full = run_command("-r {rate} -b {buffer}", input: input).stdout
    overview = without_warning(full, totals, rate, buffer).split_text("\nEpisode ")[0]
    for (option, listed) in [("", names.size), (" --top {top}", top)] {
      result = run_command("-r {rate} -b {buffer} -s --worst {worst}{option}", input: input)
      output = without_warning(result.stdout, totals, rate, buffer)
      summed = output.strip_prefix(overview) else panic("it begins as the full report does")
      expect result.exit_code == 0
      expect summed.lines().map(line => line.words().list().join(" "))
        == slow_summary(rows, rate, buffer, worst, listed)
    }
  })
}
