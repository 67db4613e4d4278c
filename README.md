# microburst

Finds the brief overloads of a port that averages hide, and shows which inputs contributed.

    stet build -o tmp/microburst
    tmp/microburst --rate 10G --buffer 1000 examples/three-bursts.csv

That prints [this report](examples/three-bursts.txt), which begins:

    Port: 10G bits a second, with a buffer of 1,000 bytes
    Capture: 13 slots of 1us from 3 inputs
    Average load: 86.2%

    Window  Peak load  Peak bytes  Allowance  Windows over
       1us     376.0%       4,700      2,250             4
       2us     192.0%       4,800      3,500             4
       5us      83.2%       5,200      7,250             0
      10us      80.0%      10,000     13,500             0
      13us      86.2%      14,000     17,250             0

    Episodes: 3

    Episode 1: 3us from time_ns 0
    Worst window: 1us from time_ns 1000, at 256.0% load and 950 bytes over
    Sole cause: cloud
      Input    Bytes   Share  In worst window   Share
      cloud    3,400   85.0%            3,000   93.8%
      cdn        300    7.5%              100    3.1%
      isp        300    7.5%              100    3.1%

## Input

A CSV file, or standard input, with a column for each input that feeds the port:

    time_ns,cdn,cloud,isp
    0,100,200,100
    1000,100,3000,100

Each row has the time at which a slot starts, in nanoseconds, and the bytes that each input sent in
that slot, up to 4,294,967,295. The first two rows give the slot's length. A missing slot or a
damaged row is refused, with its line number.

| Option | Meaning |
|-|-|
| `-r`, `--rate` | The port's speed in bits a second, with k, M, G or T, as in `2.5G` |
| `-b`, `--buffer` | The bytes that it can queue, with kB, MB, GB, KiB, MiB or GiB, as in `512KiB` |
| `-w`, `--window` | A length for the table of peaks, with ns, us, ms or s. Repeat it for more. The default is 1, 2, 5, 10, 20... slots, and the whole capture |

It exits with 0 after a report, with or without episodes, with 2 for a bad option or capture, and
with 3 if the output couldn't be written.

## Reading the report

- A window's **allowance** is what the port can send in that time, plus its buffer. Its **load** is
  its bytes as a share of what the port can send.
- An **episode** is the windows over their allowance that overlap or touch. Windows of every length
  count, and not only those in the table, so an episode takes in some quiet time around a burst.
- Its **worst window** is the one that's furthest over, which is the burst itself. The port had to
  drop at least that excess.
- **Sole cause:** one input exceeds the allowance alone, and the others don't without it.
  **Several causes:** at least one does, but removing any one input wouldn't be enough.
  **Coincidence:** none does, and the report names the fewest that overload the worst window together.

## Speed

Five minutes of 10us slots from 48 inputs, with 8,444 episodes, is 5.4 GB of CSV. On four cores with
AVX-512, and the file in the page cache:

| Read from | Time | Memory | |
|-|-|-|-|
| A file, named or after `<` | 0.6 to 0.8 s | 31 MB | Only an outline is kept, and the rows near a burst are read again |
| A pipe | 2.6 to 3.4 s | 1.25 GB | The pipe alone takes 2.4 to 3.2 s. Every count is kept, in about 7 bits |

With AVX2 alone it takes 1.7 times as long. To time it yourself:

    stet build bench/load.stet -o tmp/load && tmp/load 30000000 > tmp/load.csv
    time tmp/microburst -r 100G -b 2MB tmp/load.csv > tmp/report.txt

The first reading checks every row, and outlines each block of 64 slots. That rules out all but a
few *stretches* of the capture, which are then examined slot by slot. Two kinds of capture cost more:
- A stretch is held at 4 bytes a count while one core examines it. If the port is overloaded all the
  time, the capture above is one stretch, and takes 12 s and 6.2 GB, or 7.4 GB from a pipe.
- With no bursts, a peak could be anywhere, so the slots' totals are read again and held. That takes
  1.2 s and 265 MB.

## What's proved, and what's tested

Proved for any counts, rate and buffer, of the findings in each stretch (src/findings.stet):
- Every window in the stretch that exceeds its allowance, of any length, lies inside an episode.
- Every slot of an episode is in such a window, and no two of the stretch's episodes overlap.
- Each share is what that input sent, and the shares add up to the episode's bytes exactly.
- An input is the sole cause only if it would exceed the allowance alone, and the others wouldn't
  without it. A coincidence has no input that would exceed it alone.

Only tested:
- That no window outside a stretch, or across its edge, exceeds its allowance, and that a stretch
  is given the right counts and its episodes the right times. So for a whole capture, the points
  above rest on tests too. Those compare the results with examining all of it at once.
- Reading the options and the capture. The vector parsers are compared with a plain one, and packed
  counts with the originals.
- The table of peaks. Its vector code is compared with a plain sliding total, and the search that
  skips most windows with trying them all.
- The choice of the worst window, and of the inputs that a coincidence names. A simulated queue
  drops only inside episodes, and at least the worst window's excess in each.
- Printing. The printed episodes, shares and sole causes are compared with trying every window, and
  the tables of shares with those that the library formats.

The proofs cover runs that finish. Overflow and indexes are checked at run time wherever the
compiler hasn't ruled them out, so a bug there would stop the program. The exception is the vector
code that's only tested, whose arithmetic is unchecked.
