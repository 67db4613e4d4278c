# microburst

Finds the brief overloads of a port that averages hide, and shows which inputs contributed.

    stet build -o tmp/microburst
    tmp/microburst --rate 10G --buffer 1000 examples/three-bursts.csv

That prints [this report](examples/three-bursts.txt), which begins:

    Port: 10G bits a second, with a buffer of 1,000 bytes
    Capture: 13 slots of 1us from 3 inputs
    Average load: 86.2%

    Window  Peak load  Peak bytes  Allowance  Windows over
       1us     376.0%       4,700      2,250             4
       2us     192.0%       4,800      3,500             4
       5us      83.2%       5,200      7,250             0
      10us      80.0%      10,000     13,500             0
      13us      86.2%      14,000     17,250             0

    Episodes: 3

    Episode 1: 3us from time_ns 0
    Worst window: 1us from time_ns 1000, at 256.0% load and 950 bytes over
    Sole cause: cloud
      Input    Bytes   Share  In worst window   Share
      cloud    3,400   85.0%            3,000   93.8%
      cdn        300    7.5%              100    3.1%
      isp        300    7.5%              100    3.1%

## Input

A CSV file, or standard input, with a column for each input that feeds the port:

    time_ns,cdn,cloud,isp
    0,100,200,100
    1000,100,3000,100

Each row has the time at which a slot starts, in nanoseconds, and the bytes that each input sent in
that slot, up to 4,294,967,295. The first two rows give the slot's length. A missing slot or a
damaged row is refused, with its line number.

| Option | Meaning |
|-|-|
| `-r`, `--rate` | The port's speed in bits a second, with k, M, G or T, as in `2.5G` |
| `-b`, `--buffer` | The bytes that it can queue, with kB, MB, GB, KiB, MiB or GiB, as in `512KiB` |
| `-w`, `--window` | A length for the table of peaks, with ns, us, ms or s. Repeat it for more. The default is 1, 2, 5, 10, 20... slots, and the whole capture |

It exits with 0 after a report, with or without episodes, with 2 for a bad option or capture, and
with 3 if the output couldn't be written.

## Reading the report

- A window's **allowance** is what the port can send in that time, plus its buffer. Its **load** is
  its bytes as a share of what the port can send.
- An **episode** is the windows over their allowance that overlap or touch. Windows of every length
  count, and not only those in the table, so an episode takes in some quiet time around a burst.
- Its **worst window** is the one that's furthest over, which is the burst itself. The port had to
  drop at least that excess.
- **Sole cause:** one input exceeds the allowance alone, and the others don't without it.
  **Several causes:** at least one does, but removing any one input wouldn't be enough.
  **Coincidence:** none does, and the report names the fewest that overload the worst window together.

A minute of 10us slots from 32 inputs (905 MB) takes about a second on four cores, and 0.95 GB of
memory. The capture is held in memory, at 4 bytes a count and about 25 a slot.

## What's proved, and what's tested

Proved for any counts, rate and buffer, of the findings that the report is printed from
(src/findings.stet):
- Every window that exceeds its allowance, of any length, lies inside an episode.
- Every slot of an episode is in such a window, and no two episodes overlap.
- Each share is what that input sent, and the shares add up to the episode's bytes exactly.
- An input is the sole cause only if it would exceed the allowance alone, and the others wouldn't
  without it. A coincidence has no input that would exceed it alone.

Only tested:
- Reading the options and the capture. The vector parser is compared with a plain one.
- The table of peaks, whose vector code is compared with a plain sliding total.
- The choice of the worst window, and of the inputs that a coincidence names. A simulated queue
  drops only inside episodes, and at least the worst window's excess in each.
- Printing. The printed episodes, shares and sole causes are compared with trying every window.

The proofs cover runs that finish. Overflow and indexes are checked at run time wherever the
compiler hasn't ruled them out, so a bug there would stop the program.
