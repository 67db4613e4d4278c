// Peaks, episodes and shares, which are rules 1, 2, 3 and 5 in NOTES.md.
import server/scenarios { CommandResult, run_command, write_file }
import ../captures { capture_of, columns_of, idle_but_for, totals_of }
import ../helpers { SmallBuffer, SmallCount, SmallRate, slow_merge, slow_violations }
import ../main { with_tool }
import ./model { slow_episode, slow_peaks, without_warning }
import ./printed { read_episode, read_peaks, warning_line }

test "chosen windows are sorted, and a quiet port has no episodes" with scenarios {
  expected = """
    Port: 100G bits a second, with a buffer of 1 byte
    Capture: 13 slots of 1us from 3 inputs
    Average load: 8.6%

    Window  Peak load  Peak bytes  Allowance  Windows over
       1us      37.6%       4,700     12,501             0
       3us      13.3%       5,000     37,501             0

    Episodes: 0

    """
  with_tool(() => {
    expect run_command("-r 100G -b 1 -w 3us -w 1us -w 3000ns in")
      == CommandResult { stdout: expected + warning_line }
  })
}

test "the chosen windows don't limit the episodes" with scenarios {
  with_tool(() => {
    expect run_command("-r 10G -b 1000 -w 13us in").stdout.contains("\nEpisodes: 3\n")
  })
}

test "an episode that shows in no chosen window, with options that are repeated" with scenarios {
  input = capture_of([[0, 0, 1600, 1600, 1600, 0, 0]], 1000)
  expected = """
    Port: 10G bits a second, with a buffer of 1,000 bytes
    Capture: 7 slots of 1us from 1 input
    Average load: 54.9%

    Window  Peak load  Peak bytes  Allowance  Windows over
       1us     128.0%       1,600      2,250             0
       2us     128.0%       3,200      3,500             0
       7us      54.9%       4,800      9,750             0

    Episodes: 1

    Episode 1: 3us from time_ns 2000
    Worst window: 3us from time_ns 2000, at 128.0% load and 50 bytes over
    Sole cause: a
      Input    Bytes   Share  In worst window   Share
      a        4,800  100.0%            4,800  100.0%
      (total)  4,800  100.0%            4,800  100.0%

    """
  with_tool(() => {
    expect run_command("-r 1G -r 10G -b 1kB -w 0.007ms -w 2us -w 1us -w 2000ns -", input: input)
      == CommandResult { stdout: expected }
  })
}

test "a quiet peak across the edge of a block" with scenarios {
  input = capture_of(idle_but_for(200, [(63, [100]), (64, [100])]), 1000)
  with_tool(() => {
    result = run_command("-r 10G -b 1000 -w 2us", input: input)
    expect result.stdout.lines()[5].words().list() == ["2us", "8.0%", "200", "3,500", "0"]
  })
}

// Slot 63 is the last of one block, and 64 is the first of the next.
test "an episode that's one byte over, across the edge of a block" with scenarios {
  input = capture_of(idle_but_for(200, [(63, [1251]), (64, [2250])]), 1000)
  with_tool(() => {
    expect run_command("-r 10G -b 1000", input: input).stdout
      .contains("\nWorst window: 2us from time_ns 63000, at 140.0% load and 1 byte over\n")
  })
}

test "of worst windows that tie, the first to end is shown, and then the shortest" with scenarios {
  columns = idle_but_for(70, [
    (62, [1250, 0]),
    (63, [1251, 0]),
    (64, [2250, 0]),
    (65, [1250, 0]),
    (66, [0, 249]),
    (67, [0, 2251]),
  ])
  input = capture_of(columns, 1000)
  expected = """
    Port: 10G bits a second, with a buffer of 1,000 bytes
    Capture: 70 slots of 1us from 2 inputs
    Average load: 9.7%

    Window  Peak load  Peak bytes  Allowance  Windows over
       1us     180.1%       2,251      2,250             1
       2us     140.0%       3,501      3,500             1
       5us     116.0%       7,251      7,250             1
      10us      68.0%       8,501     13,500             0
      20us      34.0%       8,501     26,000             0
      50us      13.6%       8,501     63,500             0
      70us       9.7%       8,501     88,500             0

    Episodes: 1

    Episode 1: 6us from time_ns 62000
    Worst window: 2us from time_ns 63000, at 140.0% load and 1 byte over
    Several causes: each of a and b is too much alone
      Input    Bytes   Share  In worst window   Share
      a        6,001   70.6%            3,501  100.0%
      b        2,500   29.4%                0    0.0%
      (total)  8,501  100.0%            3,501  100.0%

    """
  with_tool(() => {
    write_file("tie.csv", input)
    expect run_command("-r 10G -b 1000 tie.csv") == CommandResult { stdout: expected }
  })
}

test "what's printed matches trying every window" (
  first: [[SmallCount; 3]; 2],
  rest: List<[SmallCount; 3]>,
  third_of_rate: SmallRate,
  buffer: SmallBuffer,
) with scenarios {
  rows = [first[0], first[1]] + rest
  rate = 3 * third_of_rate
  (input, totals) = (capture_of(columns_of(rows)), totals_of(columns_of(rows)))
  expected = slow_merge(slow_violations(totals, rate, buffer))
    .map(((start, end)) => slow_episode(rows[start..end], start, rate, buffer))
  with_tool(() => {
    result = run_command("-r {rate} -b {buffer}", input: input)
    parts = without_warning(result.stdout, totals, rate, buffer).split_text("\nEpisode ")
    expect result.exit_code == 0
    expect read_peaks(parts[0]) == slow_peaks(totals, rate, buffer)
    expect parts[1..].map(text => read_episode(text)) == expected
  })
}
