// These tests run the real main on a simulated machine.
import server/scenarios { CommandResult, run_command, start_command }
import ./helpers { SmallBuffer, SmallCount, SmallRate, slow_merge, slow_violations }

const example: [u8] = embed "../examples/three-bursts.csv"
const example_report: [u8] = embed "../examples/three-bursts.txt"

fn with_tool(scene: fn()) {
  scenarios.run(main, autostart: false, files: [("in", example.utf8_lossy())], scene)
}

fn refusal(message: Str) -> CommandResult {
  CommandResult { exit_code: 2, stderr: "microburst: {message}\n" }
}

test "the example, from a file or from standard input" with scenarios {
  expected = CommandResult { stdout: example_report.utf8_lossy() }
  with_tool(() => {
    expect run_command("--rate 10G --buffer 1000 in") == expected
    expect run_command("-r 10G -b 1kB", input: example.utf8_lossy()) == expected
    expect run_command("-r 10G -b 1kB -", input: example.utf8_lossy()) == expected
  })
}

test "chosen windows are sorted, and a quiet port has no episodes" with scenarios {
  expected = """
    Port: 100G bits a second, with a buffer of 1 byte
    Capture: 13 slots of 1us from 3 inputs
    Average load: 8.6%

    Window  Peak load  Peak bytes  Allowance  Windows over
       1us      37.6%       4,700     12,501             0
       3us      13.3%       5,000     37,501             0

    Episodes: 0

    """
  with_tool(() => {
    expect run_command("-r 100G -b 1 -w 3us -w 1us -w 3000ns in")
      == CommandResult { stdout: expected }
  })
}

test "the chosen windows don't limit the episodes" with scenarios {
  with_tool(() => {
    expect run_command("-r 10G -b 1000 -w 13us in").stdout.contains("\nEpisodes: 3\n")
  })
}

test "a large sender among others that are too much together" with scenarios {
  with_tool(() => {
    result = run_command("-r 80 -b 5", input: "time_ns,a,b,c\n0,8,50,8\n1000000000,0,0,0\n")
    expect result.stdout.contains(
      "\nSeveral causes: b is too much alone, and so are the others together\n"
    )
  })
}

// 200 slots of 1us, which are idle apart from the last of one block and the first of the next.
fn across_an_edge(before: Int, after: Int) -> Text {
  var counts = List.filled(200, 0)
  (counts[63], counts[64]) = (before, after)
  "time_ns,a\n" + List.filled_by(200, t => "{1000 * t},{counts[t]}\n").join("")
}

test "an episode that's one byte over, across the edge of a block" with scenarios {
  with_tool(() => {
    expect run_command("-r 10G -b 1000", input: across_an_edge(1251, 2250)).stdout
      .contains("\nWorst window: 2us from time_ns 63000, at 140.0% load and 1 byte over\n")
  })
}

test "a quiet peak across the edge of a block" with scenarios {
  with_tool(() => {
    result = run_command("-r 10G -b 1000 -w 2us", input: across_an_edge(100, 100))
    expect result.stdout.lines()[5].words().list() == ["2us", "8.0%", "200", "3,500", "0"]
  })
}

test "a mistake gets a message and no report" with scenarios {
  with_tool(() => {
    expect run_command("-r 1G -b 0 x") == refusal("\"x\": no such file or folder")
    expect run_command("-r 1G -b 0 -w 1.5us in")
      == refusal("--window 1.5us isn't a multiple of the slot, which is 1us")
    expect run_command("-r 1G -b 0 -w 14us in")
      == refusal("--window 14us is longer than the capture")
    expect run_command("-r 1G -b 0", input: "time_ns,a\n0,9999\n10,1\n30,1\n")
      == refusal("line 4: expected the slot at 20, but found 30")
    expect run_command("-r 1G -b 0", input: "")
      == refusal("expected a header and at least two rows, whose times give the slot's length")
    expect run_command("-r 1G in") == refusal("--buffer is needed (see --help)")
  })
}

test "the largest times, counts and options" with scenarios {
  most = Int.max_value()
  input = "time_ns,a\n1,4294967295\n{1 << 62},4294967295\n"
  with_tool(() => {
    expect run_command("-r {most} -b {most}", input: input).stdout.ends_with("\nEpisodes: 0\n")
    expect run_command("-r 1 -b 0", input: input).stdout.contains("\nSole cause: a\n")
  })
}

// What a reader would take from an episode's text: its slots, and each row's bytes.
data Printed { start: Int, end: Int, bytes: Map<Text, Int>, is_sole: List<Bool> }

fn number_in(word: Str) -> Int {
  word.trim_suffix("s").replace(",", "").to_int() else panic("a number")
}

// The slots have to be a second long.
fn read_episode(text: Str) -> Printed {
  lines = text.lines()
  [_, length, _, _, time] = lines[0].words().list() else panic("an episode's first line")
  start = number_in(time) / 1_000_000_000
  rows = lines[4..].map(line => line.words().list())
  Printed {
    start,
    end: start + number_in(length),
    bytes: Map.of(rows, row => ("{row[0]}", number_in(row[1]))),
    is_sole: ["a", "b", "c"].map(name => lines[2] == "Sole cause: {name}"),
  }
}

test "what's printed matches trying every window" (
  first: [[SmallCount; 3]; 2],
  rest: List<[SmallCount; 3]>,
  third_of_rate: SmallRate,
  buffer: SmallBuffer,
) with scenarios {
  rows = [first[0], first[1]] + rest
  rate = 3 * third_of_rate
  var input = "time_ns,a,b,c\n", expected = List<Printed>()
  for t, row in rows {
    input.add("{t * 1_000_000_000},{row[0]},{row[1]},{row[2]}\n")
  }

  totals = rows.map(row => u32(row[0]) + row[1] + row[2])
  for (start, end) in slow_merge(slow_violations(totals, rate, buffer)) {
    var printed = Printed { start, end, bytes: Map(), is_sole: List.filled(3, false) }
    printed.bytes["(total)"] = totals[start..end].sum(count => Int(count))
    for i, name in ["a", "b", "c"] {
      own = rows[start..end].map(row => u32(row[i]))
      others = List.filled_by(own.size, k => totals[start + k] - own[k])
      if own.sum() > 0 { printed.bytes[name] = own.sum(count => Int(count)) }
      printed.is_sole[i] = slow_violations(own, rate, buffer).size > 0
        and slow_violations(others, rate, buffer).is_empty()
    }

    expected.push(printed)
  }

  with_tool(() => {
    result = run_command("-r {rate} -b {buffer}", input: input)
    expect result.exit_code == 0
    expect result.stdout.split_text("\nEpisode ")[1..].map(text => read_episode(text)) == expected
  })
}

test "a reader that goes away ends the tool with 141" with scenarios {
  with_tool(() => {
    process = start_command("-r 10G -b 1000 in")
    process.close_output()
    expect process.wait_for_exit(1m) == 141
  })
}
