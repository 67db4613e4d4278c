// --top, with rules 3 and 10 in NOTES.md.
import sim
import server/scenarios { CommandResult, run_command }
import ../captures { capture_of, columns_of }
import ../helpers { SmallBuffer, SmallCount, SmallRate }
import ../main { example, example_report, example_summary, refusal, with_tool }
import ./printed { number_in, read_table }

test "--top is refused unless it's a whole number above 0" with scenarios {
  with_tool(() => {
    expect run_command("-r 10G -b 1000{each("", " -s")} --top {each("0", "-1", "2.5", "ten")} in")
      == refusal("--top must be a whole number above 0 (see --help)")
  })
}

test "the senders that --top leaves out share a row, and a cause can still name them"
    with scenarios {
  expected = """
    Episodes: 3

    Episode 1: 3us from time_ns 0
    Worst window: 1us from time_ns 1000, at 256.0% load and 950 bytes over
    Sole cause: cloud
      Input     Bytes   Share  In worst window   Share
      cloud     3,400   85.0%            3,000   93.8%
      (others)    600   15.0%              200    6.3%
      (total)   4,000  100.0%            3,200  100.0%

    Episode 2: 4us from time_ns 5000
    Worst window: 2us from time_ns 6000, at 192.0% load and 1,300 bytes over
    Coincidence: no input is too much alone, but cdn and cloud are together
      Input     Bytes   Share  In worst window   Share
      cloud     2,400   47.1%            2,300   47.9%
      (others)  2,700   52.9%            2,500   52.1%
      (total)   5,100  100.0%            4,800  100.0%

    Episode 3: 2us from time_ns 11000
    Worst window: 1us from time_ns 12000, at 376.0% load and 2,450 bytes over
    Several causes: each of cdn and cloud is too much alone
      Input     Bytes   Share  In worst window   Share
      cloud     2,400   51.1%            2,400   51.1%
      (others)  2,300   48.9%            2,300   48.9%
      (total)   4,700  100.0%            4,700  100.0%

    """
  (overview, _) = example_report.utf8_lossy().cut_text("Episodes: 3")
  with_tool(() => {
    expect run_command("-r 10G -b 1000 --top 1 in") == CommandResult { stdout: overview + expected }
  })
}

test "--top can leave the sole cause out of its table" with scenarios {
  input = "time_ns,steady,burst\n0,1200,0\n1000,1200,0\n2000,1200,0\n3000,1200,3000\n"
  expected = """
    Port: 10G bits a second, with a buffer of 1,000 bytes
    Capture: 4 slots of 1us from 2 inputs
    Average load: 156.0%

    Window  Peak load  Peak bytes  Allowance  Windows over
       1us     336.0%       4,200      2,250             1
       2us     216.0%       5,400      3,500             1
       4us     156.0%       7,800      6,000             1

    Episodes: 1

    Episode 1: 4us from time_ns 0
    Worst window: 1us from time_ns 3000, at 336.0% load and 1,950 bytes over
    Sole cause: burst
      Input     Bytes   Share  In worst window   Share
      steady    4,800   61.5%            1,200   28.6%
      (others)  3,000   38.5%            3,000   71.4%
      (total)   7,800  100.0%            4,200  100.0%

    """
  with_tool(() => {
    expect run_command("-r 10G -b 1000 --top 1", input: input) == CommandResult { stdout: expected }
  })
}

test "a tie for the last place goes by the header, and a name that's left out takes no room"
    with scenarios {
  input = "time_ns,idle,b,a-very-long-name,c\n0,0,100,100,3000\n" + "1000,0,0,0,0\n2000,0,0,0,0\n"
  expected = """
    Sole cause: c
      Input     Bytes   Share  In worst window   Share
      c         3,000   93.8%            3,000   93.8%
      b           100    3.1%              100    3.1%
      (others)    100    3.1%              100    3.1%
      (total)   3,200  100.0%            3,200  100.0%

    """
  with_tool(() => {
    expect run_command("-r 10G -b 1000 --top 2", input: input).stdout.ends_with(expected)
  })
}

test "--top changes no table that has no more senders than that" with scenarios {
  input = """
    time_ns,cdn,cloud,isp,university
    0,0,200,0,2300
    1000,0,0,0,0
    2000,0,0,0,0
    3000,0,0,0,0
    4000,1200,0,1200,0
    5000,0,0,0,0
    6000,0,0,0,0
    7000,0,0,0,0
    8000,0,2400,0,0

    """
  expected = """
    Port: 10G bits a second, with a buffer of 1,000 bytes
    Capture: 9 slots of 1us from 4 inputs
    Average load: 64.9%

    Window  Peak load  Peak bytes  Allowance  Windows over
       1us     200.0%       2,500      2,250             3

    Episodes: 3

    Episode 1: 1us from time_ns 0
    Worst window: 1us from time_ns 0, at 200.0% load and 250 bytes over
    Sole cause: university
      Input       Bytes   Share  In worst window   Share
      university  2,300   92.0%            2,300   92.0%
      cloud         200    8.0%              200    8.0%
      (total)     2,500  100.0%            2,500  100.0%

    Episode 2: 1us from time_ns 4000
    Worst window: 1us from time_ns 4000, at 192.0% load and 150 bytes over
    Coincidence: no input is too much alone, but cdn and isp are together
      Input    Bytes   Share  In worst window   Share
      cdn      1,200   50.0%            1,200   50.0%
      isp      1,200   50.0%            1,200   50.0%
      (total)  2,400  100.0%            2,400  100.0%

    Episode 3: 1us from time_ns 8000
    Worst window: 1us from time_ns 8000, at 192.0% load and 150 bytes over
    Sole cause: cloud
      Input    Bytes   Share  In worst window   Share
      cloud    2,400  100.0%            2,400  100.0%
      (total)  2,400  100.0%            2,400  100.0%

    """
  with_tool(() => {
    expect run_command("-r 10G -b 1000 --top 2 -w 1us", input: input)
      == CommandResult { stdout: expected }
  })
}

test "--top can be the number of inputs, or more" with scenarios {
  with_tool(() => {
    expect run_command("-r 10G -b 1000 --top {each("3", "4", "99999999999999999999")} in")
      == CommandResult { stdout: example_report.utf8_lossy() }
  })
}

test "--top on a port with no episodes" with scenarios {
  expected = """
    Port: 10G bits a second, with a buffer of 3,450 bytes
    Capture: 13 slots of 1us from 3 inputs
    Average load: 86.2%

    Window  Peak load  Peak bytes  Allowance  Windows over
       1us     376.0%       4,700      4,700             0

    Episodes: 0

    """
  with_tool(() => {
    expect run_command("-r 10G -b 3450 --top 1 -w 1us", input: example.utf8_lossy())
      == CommandResult { stdout: expected }
  })
}

test "--top keeps the first rows of each table and every line outside them, and the rows add up" (
  first: [[SmallCount; 3]; 2],
  rest: List<[SmallCount; 3]>,
  third_of_rate: SmallRate,
  buffer: SmallBuffer,
) with scenarios {
  input = capture_of(columns_of([first[0], first[1]] + rest))
  (options, top) = ("-r {3 * third_of_rate} -b {buffer}", 1 + Sim.below(4))
  with_tool(() => {
    full = run_command(options, input: input).stdout.split_text("\nEpisode ")
    result = run_command("{options} --top {top}", input: input)
    short = result.stdout.split_text("\nEpisode ")
    expect result.exit_code == 0 and short.size == full.size and short[0] == full[0]
    for k in 1..full.size {
      expect short[k].lines()[..3] == full[k].lines()[..3]

      (senders, total) = read_table(full[k])
      (rows, last) = read_table(short[k])
      named = senders.first_items(top)
      expect rows[..named.size] == named and last == total
      expect rows[named.size..].map(row => row[0]).join(" ")
        == if senders.size > top { "(others)" } else { "" }
      for column in [1, 3] {
        expect rows.sum(row => number_in(row[column])) == number_in(total[column])
      }
    }
  })
}

test "--top shortens a summary's table, and nothing else" with scenarios {
  last_row = "isp                 300   6.4%               0           0\n"
  expect example_summary.contains(last_row)
  with_tool(() => {
    expect run_command("-r 10G -b 1000 -s --top 2 in")
      == CommandResult { stdout: example_summary.utf8_lossy().replace(last_row, "") }
  })
}

test "a worst episode can name an input that --top leaves out" with scenarios {
  input = """
    time_ns,cdn,cloud,isp,university
    0,2650,0,0,0
    1000,0,0,0,0
    2000,0,0,0,0
    3000,0,0,0,0
    4000,0,0,2950,0
    5000,0,0,0,0
    6000,0,0,0,0
    7000,0,0,0,0
    8000,0,0,0,2650
    9000,0,0,0,0
    10000,0,0,0,0
    11000,0,0,0,0
    12000,0,2350,0,0

    """
  expected = """
    Port: 10G bits a second, with a buffer of 1,000 bytes
    Capture: 13 slots of 1us from 4 inputs
    Average load: 65.2%

    Window  Peak load  Peak bytes  Allowance  Windows over
       1us     236.0%       2,950      2,250             4

    Episodes: 4
    Dropped: 1,600 bytes of 10,600
    Buffer for no drops: 1,700 bytes

    Input  Saved without it  Share  Episodes ended  Sole cause
    isp                 700  43.8%               1           1
    cdn                 400  25.0%               1           1

    Worst episodes:
    Episode 2: 1us from time_ns 4000, drops 700 bytes, or 0 without isp
    Episode 1: 1us from time_ns 0, drops 400 bytes, or 0 without cdn
    Episode 3: 1us from time_ns 8000, drops 400 bytes, or 0 without university

    """
  with_tool(() => {
    expect run_command("-r 10G -b 1000 --summary --top 2 --worst 3 -w 1us", input: input)
      == CommandResult { stdout: expected }
  })
}

test "--worst doesn't shorten the table, and --top can be of any size" with scenarios {
  input = """
    time_ns,cdn,cloud,isp,university
    0,1200,0,0,0
    1000,0,0,0,0
    2000,1200,0,0,0
    3000,0,0,0,0
    4000,1200,0,0,0
    5000,0,0,0,0
    6000,100,0,2600,0
    7000,0,0,0,0
    8000,0,0,0,0
    9000,0,0,0,0
    10000,0,2400,0,0

    """
  expected = """
    Port: 10G bits a second, with a buffer of 1,000 bytes
    Capture: 11 slots of 1us from 4 inputs
    Average load: 63.3%

    Window  Peak load  Peak bytes  Allowance  Windows over
       1us     216.0%       2,700      2,250             2

    Episodes: 2
    Dropped: 600 bytes of 8,700
    Buffer for no drops: 1,450 bytes

    Input  Saved without it  Share  Episodes ended  Sole cause
    isp                 450  75.0%               1           1
    cloud               150  25.0%               1           1
    cdn                 100  16.7%               0           0

    Worst episodes:
    Episode 1: 1us from time_ns 6000, drops 450 bytes, or 0 without isp

    """
  with_tool(() => {
    expect run_command(
      "-r 10G -b 1000 -s --worst 1 --top 99999999999999999999 -w 1us",
      input: input,
    ) == CommandResult { stdout: expected }
  })
}
