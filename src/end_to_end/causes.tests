// Whom an episode blames, which is rules 4 and 13 in NOTES.md.
import sim
import server/scenarios { CommandResult, run_command, write_file }
import ../captures { capture_of, idle_but_for, letters, totals_of }
import ../helpers { SmallBuffer, slow_merge, slow_violations }
import ../main { with_tool }
import ./printed { read_episode }

test "a coincidence names the largest senders of the worst window, and not of the episode"
    with scenarios {
  input = capture_of([[0, 0, 12, 0, 0], [0, 0, 13, 0, 0], [9, 9, 0, 9, 9]])
  with_tool(() => {
    printed =
      read_episode(run_command("-r 104 -b 0", input: input).stdout.split_text("\nEpisode ")[1])
    expect printed.bytes["c"] == 36 and printed.together == ["b", "a"]
  })
}

test "a large sender among others that are too much together" with scenarios {
  with_tool(() => {
    result = run_command("-r 80 -b 5", input: "time_ns,a,b,c\n0,8,50,8\n1000000000,0,0,0\n")
    expect result.stdout.contains(
      "\nSeveral causes: b is too much alone, and so are the others together\n"
    )
  })
}

test "a coincidence amid steady traffic, and then one sender that isn't the sole cause"
    with scenarios {
  columns = idle_but_for(11, [
    (0, [0, 0, 1200]),
    (1, [0, 0, 1200]),
    (2, [1200, 1300, 0]),
    (3, [0, 0, 1200]),
    (4, [0, 0, 1200]),
    (10, [1200, 2300, 1100]),
  ])
  input = capture_of(columns, 1000)
  expected = """
    Port: 10G bits a second, with a buffer of 1,000 bytes
    Capture: 11 slots of 1us from 3 inputs
    Average load: 86.5%

    Window  Peak load  Peak bytes  Allowance  Windows over
       1us     368.0%       4,600      2,250             2

    Episodes: 2

    Episode 1: 5us from time_ns 0
    Worst window: 1us from time_ns 2000, at 200.0% load and 250 bytes over
    Coincidence: no input is too much alone, but b and a are together
      Input    Bytes   Share  In worst window   Share
      c        4,800   65.8%                0    0.0%
      b        1,300   17.8%            1,300   52.0%
      a        1,200   16.4%            1,200   48.0%
      (total)  7,300  100.0%            2,500  100.0%

    Episode 2: 2us from time_ns 9000
    Worst window: 1us from time_ns 10000, at 368.0% load and 2,350 bytes over
    Several causes: b is too much alone, and so are the others together
      Input    Bytes   Share  In worst window   Share
      b        2,300   50.0%            2,300   50.0%
      a        1,200   26.1%            1,200   26.1%
      c        1,100   23.9%            1,100   23.9%
      (total)  4,600  100.0%            4,600  100.0%

    """
  with_tool(() => {
    expect run_command("-r 10G -b 1000 -w 1us", input: input) == CommandResult { stdout: expected }
  })
}

test "several causes don't leave out the others, who did most of the harm" with scenarios {
  var columns = idle_but_for(24, [(0, [2300, 0, 0, 0]), (1, [0, 2300, 0, 0])])
  for i in [2, 3] { columns[i][4..].fill(1200) }
  input = capture_of(columns, 1000)
  expected = """
    Port: 10G bits a second, with a buffer of 1,000 bytes
    Capture: 24 slots of 1us from 4 inputs
    Average load: 175.3%

    Window  Peak load  Peak bytes  Allowance  Windows over
       1us     192.0%       2,400      2,250            22
       2us     192.0%       4,800      3,500            20
       5us     192.0%      12,000      7,250            17
      10us     192.0%      24,000     13,500            15
      20us     192.0%      48,000     26,000             5
      24us     175.3%      52,600     31,000             1

    Episodes: 1

    Episode 1: 24us from time_ns 0
    Worst window: 20us from time_ns 4000, at 192.0% load and 22,000 bytes over
    Several causes: each of a and b is too much alone, and so are the others together
      Input     Bytes   Share  In worst window   Share
      c        24,000   45.6%           24,000   50.0%
      d        24,000   45.6%           24,000   50.0%
      a         2,300    4.4%                0    0.0%
      b         2,300    4.4%                0    0.0%
      (total)  52,600  100.0%           48,000  100.0%

    """
  with_tool(() => {
    write_file("port.csv", input)
    expect run_command("-r 10G -b 1000 port.csv") == CommandResult { stdout: expected }
  })
}

test "the others are too much together if they're a byte over in any window of that episode"
    with scenarios {
  columns = idle_but_for(17, [
    (0, [2300, 2300, 0, 0, 0]),
    (1, [0, 0, 0, 1125, 1125]),
    (14, [2300, 2400, 2500, 0, 0]),
    (15, [0, 0, 0, 900, 900]),
    (16, [0, 0, 0, 850, 851]),
  ])
  input = capture_of(columns, 1000)
  expected = """
    Port: 10G bits a second, with a buffer of 1,000 bytes
    Capture: 17 slots of 1us from 5 inputs
    Average load: 82.6%

    Window  Peak load  Peak bytes  Allowance  Windows over
       1us     576.0%       7,200      2,250             2
       2us     360.0%       9,000      3,500             4
       5us     171.2%      10,701      7,250             2
      10us      85.6%      10,701     13,500             0
      17us      82.6%      17,551     22,250             0

    Episodes: 2

    Episode 1: 4us from time_ns 0
    Worst window: 2us from time_ns 0, at 274.0% load and 3,350 bytes over
    Several causes: each of a and b is too much alone
      Input    Bytes   Share  In worst window   Share
      a        2,300   33.6%            2,300   33.6%
      b        2,300   33.6%            2,300   33.6%
      d        1,125   16.4%            1,125   16.4%
      e        1,125   16.4%            1,125   16.4%
      (total)  6,850  100.0%            6,850  100.0%

    Episode 2: 7us from time_ns 10000
    Worst window: 3us from time_ns 14000, at 285.4% load and 5,951 bytes over
    Several causes: each of a, b and c is too much alone, and so are the others together
      Input     Bytes   Share  In worst window   Share
      c         2,500   23.4%            2,500   23.4%
      b         2,400   22.4%            2,400   22.4%
      a         2,300   21.5%            2,300   21.5%
      e         1,751   16.4%            1,751   16.4%
      d         1,750   16.4%            1,750   16.4%
      (total)  10,701  100.0%           10,701  100.0%

    """
  with_tool(() => {
    expect run_command("-r 10G -b 1000", input: input) == CommandResult { stdout: expected }
  })
}

// Inputs a, b and c are often too much alone, and d, e and f more often only together.
test "several causes name the others just when they're too much together, within the episode" (
  size: u8,
  buffer: SmallBuffer,
) with scenarios {
  (slots, rate) = (2 + size % 40, 80 + Sim.below(8))
  columns = List.filled_by(6, i => List.filled_by(slots, _ => {
    u32(
      if i < 3 {
        sim.one_of([0, 0, 0, 0, 0, 0, 0, 1]) * (buffer + 9 + Sim.below(4))
      } else {
        Sim.below(2) * Sim.below(11)
      }
    )
  }))

  (input, totals) = (capture_of(columns), totals_of(columns))
  expected = slow_merge(slow_violations(totals, rate, buffer)).map(((start, end)) => {
    var named = List<Text>(), others = List.filled(end - start, u32(0))
    for i, counts in columns {
      if slow_violations(counts[start..end], rate, buffer).is_empty() {
        for k, edit total in others { total += counts[start + k] }
      } else {
        named.push(letters[i])
      }
    }

    (named, not named.is_empty() and not slow_violations(others, rate, buffer).is_empty())
  })

  with_tool(() => {
    lines = run_command("-r {rate} -b {buffer}", input: input).stdout
      .split_text("\nEpisode ")[1..]
      .map(text => "{text.lines()[2]}")
    expect lines.size == expected.size
    for k, (named, others_too) in expected {
      expect lines[k].ends_with(" is too much alone, and so are the others together") == others_too
      expect lines[k].starts_with("Several causes: ") == (named.size > 1 or others_too)
      if not named.is_empty() {
        expect letters.filter(name => lines[k].replace(",", "").words().has(name)) == named
      }
    }
  })
}
