// The warning about long slots, which is rule 12 in NOTES.md.
import sim
import server/scenarios { CommandResult, run_command }
import ../main { with_tool }
import ./printed { warning_line }

test "a slot that's long enough to hide a burst gets a warning with its all-clear" with scenarios {
  input = "time_ns,a\n0,5000\n4000,0\n"
  expected = """
    Port: 10G bits a second, with a buffer of 1,000 bytes
    Capture: 2 slots of 4us from 1 input
    Average load: 50.0%

    Window  Peak load  Peak bytes  Allowance  Windows over
       4us     100.0%       5,000      6,000             0
       8us      50.0%       5,000     11,000             0

    Episodes: 0
    Warning: a slot is longer than the buffer takes to drain, so a burst inside one could go unseen

    """
  with_tool(() => {
    expect run_command("-r 10G -b 1000", input: input) == CommandResult { stdout: expected }
  })
}

test "a summary ends with the warning, even for a fraction of a byte" with scenarios {
  input = "time_ns,a,b\n0,1000,500\n1001,100,100\n"
  expected = """
    Port: 10G bits a second, with a buffer of 1,251 bytes
    Capture: 2 slots of 1.001us from 2 inputs
    Average load: 67.9%

     Window  Peak load  Peak bytes  Allowance  Windows over
    1.001us     119.9%       1,500      2,502             0
    2.002us      67.9%       1,700      3,753             0

    Episodes: 0
    Dropped: 0 bytes of 1,700
    Buffer for no drops: 249 bytes
    Warning: a slot is longer than the buffer takes to drain, so a burst inside one could go unseen

    """
  with_tool(() => {
    expect run_command("-r 10G -b 1251 -s", input: input) == CommandResult { stdout: expected }
  })
}

test "a slot that sends just what the buffer holds gets no warning" with scenarios {
  input = "time_ns,a\n0,5000\n4000,0\n"
  expected = """
    Port: 10G bits a second, with a buffer of 5,000 bytes
    Capture: 2 slots of 4us from 1 input
    Average load: 50.0%

    Window  Peak load  Peak bytes  Allowance  Windows over
       4us     100.0%       5,000     10,000             0
       8us      50.0%       5,000     15,000             0

    Episodes: 0

    """
  with_tool(() => {
    expect run_command("-r 10G -b 5000", input: input) == CommandResult { stdout: expected }
  })
}

test "an all-clear has the warning just when a slot outlasts the buffer, at any rate and slot" (
  rate: u32,
  slot: u32,
) with scenarios {
  (bits_per_second, slot_ns) = (1 + Int(rate) * sim.one_of([1, 1000]), 1 + Int(slot))
  nanobits = i128(bits_per_second) * slot_ns
  sent = Int(nanobits / 8_000_000_000)
  options = sim.one_of(["", " -s", " --top 1", " -s --worst 1", " -w {2 * slot_ns}ns"])
  with_tool(() => {
    for buffer in max(sent - 1, 0)..=sent + 1 {
      command = "-r {bits_per_second} -b {buffer}{options}"
      result = run_command(command, input: "time_ns,a\n0,0\n{slot_ns},0\n")
      expect result.exit_code == 0
      expect result.stdout.ends_with("\n{warning_line}")
        == (nanobits > i128(buffer) * 8_000_000_000)
    }
  })
}
