# microburst

A port can drop packets while its graphs show it half empty, because an average hides a burst that
lasts only microseconds. This command finds those bursts. You give it the port's speed, the size of
its buffer, and a *capture*: the bytes that each input sent to the port in each tiny slot of time.
It tells you when the port was overloaded, and whether one large sender did it or several coincided.

## A first run

From this folder, build the program and run it on the example capture:

    stet build -o tmp/microburst
    tmp/microburst --rate 10G --buffer 1000 examples/three-bursts.csv

That prints [this report](examples/three-bursts.txt), which begins:

    Port: 10G bits a second, with a buffer of 1,000 bytes
    Capture: 13 slots of 1us from 3 inputs
    Average load: 86.2%

    Window  Peak load  Peak bytes  Allowance  Windows over
       1us     376.0%       4,700      2,250             4
       2us     192.0%       4,800      3,500             4
       5us      83.2%       5,200      7,250             0
      10us      80.0%      10,000     13,500             0
      13us      86.2%      14,000     17,250             0

    Episodes: 3

    Episode 1: 3us from time_ns 0
    Worst window: 1us from time_ns 1000, at 256.0% load and 950 bytes over
    Sole cause: cloud
      Input    Bytes   Share  In worst window   Share
      cloud    3,400   85.0%            3,000   93.8%
      cdn        300    7.5%              100    3.1%
      isp        300    7.5%              100    3.1%

The port is only 86.2% full on average, but it's overloaded three times. In the first of those
episodes, `cloud` sent too much by itself. To see how much was dropped and whom to call, add
`--summary`.

## Options

The program needs `--rate` and `--buffer`. It reads the file that you name, or else standard input.

| Option | Meaning |
|-|-|
| `-r`, `--rate` | The port's speed in bits a second, with k, M, G or T, as in `2.5G` |
| `-b`, `--buffer` | The bytes that it can queue, with kB, MB, GB, KiB, MiB or GiB, as in `512KiB` |
| `-w`, `--window` | A length for the table of peaks, with ns, us, ms or s. Repeat it for more. The default is 1, 2, 5, 10, 20... slots, and the whole capture |
| `-s`, `--summary` | Sum up the drops and show whom to call, in place of listing every episode |
| `--worst` | How many episodes a summary lists, as a whole number above 0. The default is 10. It needs `--summary` |
| `--top` | How many inputs each table names, as a whole number above 0. The default is all of them |

It exits with 0 after a report, with or without episodes, with 2 for a bad option or capture, with 3
if the output couldn't be written, and with 141 if its reader went away, as after `| head`.

## Making a capture

A capture is CSV, with a column for each input that feeds the port:

    time_ns,cdn,cloud,isp
    0,100,200,100
    1000,100,3000,100

Each row has the time at which a slot starts, in nanoseconds, and the bytes that each input sent in
that slot, up to 4,294,967,295. The first two rows give the slot's length. Every row needs its line
ending, the last one too. A missing slot or a damaged row is refused, with its line number.

**A row holds one slot's bytes, and not a counter's running value.** If your counters only count up,
turn their values into differences first. The program can't tell if you didn't. It takes the running
values for traffic, and its report is then wrong.

## Reading the report

- A **window** is any run of slots. Its **allowance** is what the port can send in that time, plus
  its buffer. Its **load** is its bytes as a share of what the port can send.
- An **episode** is the windows over their allowance that overlap or touch. Windows of every length
  count, and not only those in the table, so an episode takes in some quiet time around a burst.
- Its **worst window** is the one that's furthest over, which is the burst itself. The port had to
  drop at least that excess. If windows tie, it's the first to end, and then the shortest.
- An input is the **sole cause** if it exceeds the allowance alone, and the others don't without it.
- There are **several causes** if at least one input exceeds it alone, but removing any one wouldn't
  be enough. The line names each that does. It ends with "and so are the others together" if the
  rest, without all of those, exceed the allowance in any window within the episode.
- It's a **coincidence** if no input exceeds it alone. The line then names the fewest inputs that
  overload the worst window together, and they're that window's largest senders.

## Reading a summary

With `--summary`, the report is the same through the `Episodes:` line, and this replaces the rest:

    Dropped: 4,700 bytes of 14,000
    Buffer for no drops: 3,450 bytes

    Input  Saved without it  Share  Episodes ended  Sole cause
    cloud             4,650  98.9%               2           1
    cdn               3,700  78.7%               1           0
    isp                 300   6.4%               0           0

    Worst episodes:
    Episode 3: 2us from time_ns 11000, drops 2,450 bytes, or 50 without cloud
    Episode 2: 4us from time_ns 5000, drops 1,300 bytes, or 0 without cloud (tied with 1 other)
    Episode 1: 3us from time_ns 0, drops 950 bytes, or 0 without cloud

The figures come from running the port's queue, which starts empty. In each slot it gains the slot's
bytes and loses what the port can send, fractions of a byte included, and it never goes below empty.
The fewest whole bytes that let it end the slot within the buffer are dropped on arrival. *Without*
an input means with all of its counts set to 0.

- **Dropped** is the total of those bytes, beside all of the capture's. An episode's drops are those
  in its slots, which can be more than its worst window's excess.
- **Buffer for no drops** is the smallest whole buffer that gives no episode at this rate, and may
  be 0. With no episodes it shows how close the port came, and only a warning can follow.
- **Saved without it** is how far Dropped falls without that input, and **Share** is that as a part
  of Dropped. Savings overlap, so they needn't add up to Dropped. The largest comes first, with ties
  in the header's order, and an input that saves nothing is left out.
- **Episodes ended** counts the episodes in whose slots nothing is dropped without it.
- **Sole cause** counts those where the full report names it so. Ending an episode doesn't make an
  input its sole cause, which also has to exceed the allowance alone. Above, episode 2 would end
  without either cloud or cdn, but neither is too much alone.
- **Worst episodes** are those that drop most, with the earlier first in a tie. Each keeps its
  number and span from the full report. Of the inputs that sent in it, the line names the one
  without which it drops least, and counts any others of them that tie. In a tie, it names the one
  that sent most in the episode, and then the first in the header. `--worst` only changes this list,
  and the other figures cover every episode.

## Listing only the largest inputs

With `--top N`, each table of inputs names the first N that it would have: those that sent most in
an episode, or that save most in a summary. Their figures don't change, and nor does any line
outside the tables, so a cause or a worst episode can name an input that isn't listed.

**`--top` can leave an episode's sole cause out of its table.** A steady sender can send more over
the episode than the one that burst. So go by the `Sole cause:` line, and not by the first row.

If an episode has more than N senders, the rest share an `(others)` row, so that the bytes still add
up to the total. With `--top 1`, the example's first table is:

      Input     Bytes   Share  In worst window   Share
      cloud     3,400   85.0%            3,000   93.8%
      (others)    600   15.0%              200    6.3%
      (total)   4,000  100.0%            3,200  100.0%

A summary's table has no such row, since savings don't add up. `--top` and `--worst` can be given
together, and neither changes the other's list.

## Choosing a slot's length

A burst inside one slot is seen only by that slot's total. At 10G with a buffer of 1,000 bytes,
5,000 bytes in a 1us slot drop 2,750, but the same bytes in a 4us slot give no episode. So if
there's no episode, and the port can send more in one slot than its buffer holds, the report or
summary ends with this line, and still exits with 0:

    Warning: a slot is longer than the buffer takes to drain, so a burst inside one could go unseen

Fractions of a byte count, and equal amounts get no warning. Choose a slot that's no longer than the
buffer takes to drain, which is its bytes times 8, divided by the rate: 800ns for 1,000 bytes at
10G, or 160us for 2MB at 100G. Shorter is better still. **Short slots lessen the risk, but don't end
it,** since a slot's bytes can still arrive all at once.

## What's proved, and what's only tested

The compiler proves these things for any counts, rate and buffer:
- Every window that exceeds its allowance lies inside an episode, and every slot of an episode is in
  such a window. Episodes are in order, and don't overlap or touch.
- Each share is what that input sent, and the shares add up to the episode's bytes exactly.
- An episode's worst window is over its allowance. No window in the episode is further over, and
  ties go as described above.
- An input is the sole cause only if it would exceed the allowance alone, and the others wouldn't
  without it. Several causes are just the inputs that exceed it alone, and the others are too much
  together just when that's said. In a coincidence, no input exceeds it alone.
- The peak at each window length and the number of windows over are exact.
- A summary's drops, savings and counts of episodes are those of one queue that's run through the
  whole capture. Every episode drops something, and their drops add up to Dropped. The buffer for no
  drops is the smallest that gives no episode.
- Given those figures, a coincidence's inputs, a summary's order and the input that it names for an
  episode are picked as described. So are the inputs that `--top` keeps in an episode's table, whose
  bytes and the other senders' add up to the total. There's a warning just when its rule says.
- The counts are the numbers in the rows that were recorded. Those rows are undamaged and have no
  slot missing between them, and no part of a count is used. Cutting a capture into pieces loses no
  line and splits none.
- Nothing is printed until reading and analyzing have succeeded, and the check for a rewrite comes
  after the last read of a file.

These things are only tested, mostly against slow and plain models:
- A valid capture is accepted. The proofs would also hold of a program that refused everything.
- The options, the header, the first time and the slot's length are read correctly, and are the ones
  that the findings use. The right window lengths are chosen.
- A capture is read to its end, a failed read ends the run, and every piece is recorded or stops the
  run. So it's only tested that a damaged or cut capture is refused, and what a refusal says.
- The limits of 2^63 on times and total bytes are enforced.
- A file's rows are found again for the second reading, a growing file is waited for, and a
  rewritten one is refused.
- The text that's printed is right. That includes loads, percentages, the `(others)` row, the count
  in "tied with 2 others", the window that's used for a coincidence and where the warning goes. It
  also includes that `--top` shortens a summary's table, and changes nothing outside the tables.
- A simulated queue drops only inside episodes, and at least the worst window's excess in each.

The proofs cover runs that finish with a report. They take the queue to start empty and a window to
be whole slots, so a burst that's shorter than a slot can cause drops that no report shows. Parts of
a file are read twice, so they assume that nothing already in it changes during the run. They also
assume that Stet's `cores.map` gives the results of a plain loop. Overflow, indexes and each plain
`require` are checked at run time unless the compiler has ruled them out, and a bug there would stop
the program. `stet prove --list-claims` lists the claims.

## Fine print

### Names

An input can't be named `(others)` or `(total)`, which are rows of the report's tables. Names are
compared byte for byte, once quotes and surrounding spaces are gone. So `others` and `(Total)` are
fine, and so are two names that only look alike.

### A capture that's cut off

The last row needs its line ending because a count that was cut short can't be told from a small
one. An ending is LF or CR LF, and a blank last line needs none. A file that's still being written
is waited for, until it has been still for a second. Without the ending, you get:

    microburst: line 3: the last row has no line ending, so the capture may have been cut off

If you know that the row is whole, add the ending, as with `echo >> capture.csv`. Otherwise drop
that row, as with `sed '$d' capture.csv | microburst ...`. A capture that's cut just after a line
ending looks like a shorter one, and gets the report of the rows that it has.

### A file that changes during a run

A file may be appended to during a run. The run stops at the end of the line that the file had
reached at the start. If the file shrinks, or anything that has been read of it is overwritten,
header included, the run is refused:

    microburst: "live.csv": it has changed since it was read

The program checks that at the end of the run, by the file's size and modification time, and if it
has grown, by a 64-bit checksum of each piece that was read. Renaming a new file over a capture is
always safe. The check has these limits:
- A rewrite can be missed if the file has the same size and modification time at the end of the run
  as at the start, or if it's undone before the run ends.
- A rewrite that makes the file longer, and only changes what hasn't been read yet, looks like an
  append. The report is then of the new version, as far as the old one reached.
- A file on standard input counts as a pipe if it has been partly read already, or is open for
  writing too. A pipe is read only once, and gets no such check.

### Speed and memory

Five minutes of 10us slots from 48 inputs, with 8,444 episodes, is 5.4 GB of CSV. On four cores with
AVX-512, and with the file in the page cache, its report takes:

| Read from | Time | Memory |
|-|-|-|
| A file, named or after `<` | 0.6 to 0.8 s | 32 MB |
| A pipe, whose counts all have to be kept | 2.6 to 3.4 s, nearly all of it the pipe's | 1.25 GB |
| A file, if the port is always overloaded | 12 s | 6.2 GB, or 7.4 GB from a pipe |
| A file, if there are no bursts | 1.2 s | 265 MB |

With AVX2 alone it takes 1.7 times as long, and a file that grows during the run takes about 1.5
times as long. A summary of the file takes about 1.3 times as long and 1.1 times the memory, and one
from a pipe costs much the same as its report. A summary takes about 1.6 times as long if most of
the capture is in episodes, and up to twice as long on a noisy port with none. To time it yourself:

    stet build bench/load.stet -o tmp/load && tmp/load 30000000 > tmp/load.csv
    time tmp/microburst -r 100G -b 2MB tmp/load.csv > tmp/report.txt
