// Rule 6 in NOTES.md, on captures that are damaged or cut off, and the names that are refused.
import server/scenarios { CommandResult, run_command }
import ../captures { header_of }
import ../main { refusal, run_both_ways, with_tool }
import ./printed { names, read_table }

fn cut_off_at(line: Int) -> CommandResult {
  refusal("line {line}: the last row has no line ending, so the capture may have been cut off")
}

test "a capture that's cut off inside its last count doesn't get the wrong input blamed"
    with scenarios {
  whole_report = """
    Port: 10G bits a second, with a buffer of 1,000 bytes
    Capture: 2 slots of 1us from 2 inputs
    Average load: 1328.0%

    Window  Peak load  Peak bytes  Allowance  Windows over
       1us    2640.0%      33,000      2,250             1
       2us    1328.0%      33,200      3,500             1

    Episodes: 1

    Episode 1: 2us from time_ns 0
    Worst window: 1us from time_ns 1000, at 2640.0% load and 30,750 bytes over
    Several causes: each of a and b is too much alone
      Input     Bytes   Share  In worst window   Share
      b        30,100   90.7%           30,000   90.9%
      a         3,100    9.3%            3,000    9.1%
      (total)  33,200  100.0%           33,000  100.0%

    """
  with_tool(() => {
    expect run_both_ways("time_ns,a,b\n0,100,100\n1000,3000,30000\n")
      == CommandResult { stdout: whole_report }
    expect run_both_ways("time_ns,a,b\n0,100,100\n1000,3000,30") == cut_off_at(3)
  })
}

test "a last row with no line ending is refused at its own line" with scenarios {
  with_tool(() => {
    expect run_both_ways("time_ns,a\n0,100\n\n1000,200\n2000,100\n3000,50") == cut_off_at(6)
  })
}

test "a CR alone isn't a line ending, and nor are spaces" with scenarios {
  capture = "time_ns,a,b\r\n0,100,100\r\n1000,100,100\r\n2000,100,3000{each("\r", " ", " \t\r")}"
  with_tool(() => { expect run_both_ways(capture) == cut_off_at(4) })
}

test "a blank last line needs no ending" with scenarios {
  capture = "time_ns,a,b\r\n0,100,100\r\n1000,100,100\r\n2000,100,3000\r\n{each("  ", "\r")}"
  expected = """
    Port: 10G bits a second, with a buffer of 1,000 bytes
    Capture: 3 slots of 1us from 2 inputs
    Average load: 93.3%

    Window  Peak load  Peak bytes  Allowance  Windows over
       1us     248.0%       3,100      2,250             1
       2us     132.0%       3,300      3,500             0
       3us      93.3%       3,500      4,750             0

    Episodes: 1

    Episode 1: 1us from time_ns 2000
    Worst window: 1us from time_ns 2000, at 248.0% load and 850 bytes over
    Sole cause: b
      Input    Bytes   Share  In worst window   Share
      b        3,000   96.8%            3,000   96.8%
      a          100    3.2%              100    3.2%
      (total)  3,100  100.0%            3,100  100.0%

    """
  with_tool(() => {
    expect run_both_ways(capture) == CommandResult { stdout: expected }
  })
}

test "a damaged line is reported in place of a later cut" with scenarios {
  with_tool(() => {
    expect run_both_ways("time_ns,a,b\n0,100,100\n1000,100,100\n2000,x,100\n3000,100,10")
      == refusal("line 4: the count for a has to be a whole number from 0 to 4294967295")
  })
}

test "a summary of a damaged capture is refused" with scenarios {
  with_tool(() => {
    expect run_command("-r 10G -b 1000 -s", input: "time_ns,a\n0,100\n1000,3000\n3000,100\n")
      == refusal("line 4: expected the slot at 2000, but found 3000")
  })
}

test "two inputs can't have one name, however it's written" with scenarios {
  with_tool(() => {
    expect run_both_ways("time_ns,cdn,isp, \"cdn\"\n0,1,2,3\n1000,4,5,6\n")
      == refusal("line 1: two inputs are named cdn")
  })
}

test "an input can't pass for a table's own row" with scenarios {
  with_tool(() => {
    expect run_command(
      "-r 10G -b 1000 --top 1",
      input: "time_ns,(others),b,c\n0,3000,500,500\n1000,0,0,0\n",
    ) == refusal("line 1: an input can't be named (others)")
    expect run_command(
      "-r 10G -b 1000 -s",
      input: "\ntime_ns,a, \"(total)\"\n0,3000,500\n1000,0,0\n",
    ) == refusal("line 2: an input can't be named (total)")
  })
}

test "a name that's only like a table's own row is accepted" with scenarios {
  input = "time_ns,others,(Total),c\n0,3000,500,500\n1000,0,0,0\n"
  expected = """
    Port: 10G bits a second, with a buffer of 1,000 bytes
    Capture: 2 slots of 1us from 3 inputs
    Average load: 160.0%

    Window  Peak load  Peak bytes  Allowance  Windows over
       1us     320.0%       4,000      2,250             1
       2us     160.0%       4,000      3,500             1

    Episodes: 1

    Episode 1: 2us from time_ns 0
    Worst window: 1us from time_ns 0, at 320.0% load and 1,750 bytes over
    Sole cause: others
      Input     Bytes   Share  In worst window   Share
      others    3,000   75.0%            3,000   75.0%
      (others)  1,000   25.0%            1,000   25.0%
      (total)   4,000  100.0%            4,000  100.0%

    """
  with_tool(() => {
    expect run_command("-r 10G -b 1000 --top 1", input: input) == CommandResult { stdout: expected }
  })
}

// The names come from a printed table, so this covers any row that a table may gain.
test "each row that a table adds has a name that no input can have, however it's written"
    with scenarios {
  rows = "0,3000,500,500\n1000,0,0,0\n"
  spelling = each("NAME", " NAME\t", "\"NAME\"", " \" NAME \" ")
  with_tool(() => {
    printed = run_command("-r 10G -b 1000 --top 1", input: "time_ns,a,b,c\n{rows}").stdout
    (above, total) = read_table(printed.split_text("\nEpisode ")[1])
    own_names = (above + [total]).map(row => row[0]).filter(name => not names.has(name))
    expect own_names.size >= 2
    for name in own_names {
      for column in 0..names.size {
        var header = copy names
        header[column] = spelling.replace("NAME", name)
        capture = header_of(header) + rows
        expected = refusal("line 1: an input can't be named {name}")
        expect run_both_ways(capture) == expected
        for options in ["-b 1000 -s", "-b 1000 --top 1", "-b 1MB"] {
          expect run_command("-r 10G {options}", input: capture) == expected
        }
      }
    }
  })
}
