# microburst

Finds the brief overloads of a port that averages hide, and shows which inputs contributed.

    stet build -o tmp/microburst
    tmp/microburst --rate 10G --buffer 1000 examples/three-bursts.csv

That prints [this report](examples/three-bursts.txt), which begins:

    Port: 10G bits a second, with a buffer of 1,000 bytes
    Capture: 13 slots of 1us from 3 inputs
    Average load: 86.2%

    Window  Peak load  Peak bytes  Allowance  Windows over
       1us     376.0%       4,700      2,250             4
       2us     192.0%       4,800      3,500             4
       5us      83.2%       5,200      7,250             0
      10us      80.0%      10,000     13,500             0
      13us      86.2%      14,000     17,250             0

    Episodes: 3

    Episode 1: 3us from time_ns 0
    Worst window: 1us from time_ns 1000, at 256.0% load and 950 bytes over
    Sole cause: cloud
      Input    Bytes   Share  In worst window   Share
      cloud    3,400   85.0%            3,000   93.8%
      cdn        300    7.5%              100    3.1%
      isp        300    7.5%              100    3.1%

## Input

A CSV file, or standard input, with a column for each input that feeds the port:

    time_ns,cdn,cloud,isp
    0,100,200,100
    1000,100,3000,100

Each row has the time at which a slot starts, in nanoseconds, and the bytes that each input sent in
that slot, up to 4,294,967,295. The first two rows give the slot's length. A missing slot or a
damaged row is refused, with its line number. So is a header that names an input `(others)` or
`(total)`, which are rows of the report's tables. Names are compared byte for byte, once quotes and
surrounding spaces are gone, so `others` and `(Total)` are fine.

**Every row needs its line ending, the last one too,** since a count that was cut short can't be
told from a small one. An ending is LF or CR LF, and a blank last line needs none. A file that's
still being written is waited for, until it has been still for a second. Without the ending, you
get:

    microburst: line 3: the last row has no line ending, so the capture may have been cut off

If you know that the row is whole, add the ending, as with `echo >> capture.csv`. Otherwise drop
that row, as with `sed '$d' capture.csv | microburst ...`. A capture that's cut just after a line
ending looks like a shorter one, and gets the report of the rows that it has.

**A file may be appended to during a run,** and is read to the end of the line that it had reached
at the start. If it shrinks, or anything that has been read of it is overwritten, header included,
the run is refused:

    microburst: "live.csv": it has changed since it was read

So a report is of what the file held at one moment. But a rewrite can be missed if the file has the
same size and modification time at the end of the run as at the start, or if it's undone before the
run ends. One that makes the file longer, and only changes what hasn't been read yet, looks like an
append: the report is then of the new version, as far as the old one reached. Renaming a new file
over a capture is always safe. A file on standard input is taken as a pipe, with no such check, if
it has been partly read already or is open for writing too.

| Option | Meaning |
|-|-|
| `-r`, `--rate` | The port's speed in bits a second, with k, M, G or T, as in `2.5G` |
| `-b`, `--buffer` | The bytes that it can queue, with kB, MB, GB, KiB, MiB or GiB, as in `512KiB` |
| `-w`, `--window` | A length for the table of peaks, with ns, us, ms or s. Repeat it for more. The default is 1, 2, 5, 10, 20... slots, and the whole capture |
| `-s`, `--summary` | Sum up the drops and show whom to call, in place of listing every episode |
| `--worst` | How many episodes a summary lists, as a whole number above 0. The default is 10. It needs `--summary` |
| `--top` | How many inputs each table names, as a whole number above 0. The default is all of them |

It exits with 0 after a report, with or without episodes, with 2 for a bad option or capture, with 3
if the output couldn't be written, and with 141 if its reader went away, as after `| head`.

## Reading the report

- A window's **allowance** is what the port can send in that time, plus its buffer. Its **load** is
  its bytes as a share of what the port can send.
- An **episode** is the windows over their allowance that overlap or touch. Windows of every length
  count, and not only those in the table, so an episode takes in some quiet time around a burst.
- Its **worst window** is the one that's furthest over, which is the burst itself. The port had to
  drop at least that excess.
- **Sole cause:** one input exceeds the allowance alone, and the others don't without it.
  **Several causes:** at least one does, but removing any one input wouldn't be enough. The line
  names each that does. It ends with "and so are the others together" if the rest, without all of
  those, exceed the allowance in any window within the episode.
  **Coincidence:** none does, and the report names the fewest that overload the worst window together.

## Choosing a slot's length

A burst inside one slot is seen only by that slot's total. At 10G with a buffer of 1,000 bytes,
5,000 bytes in a 1us slot drop 2,750, but the same bytes in a 4us slot give no episode. So if
there's no episode, and the port can send more in one slot than its buffer holds, the report or
summary ends with this line, and still exits with 0:

    Warning: a slot is longer than the buffer takes to drain, so a burst inside one could go unseen

Fractions of a byte count, and equal amounts get no warning. Choose a slot that's no longer than the
buffer takes to drain, which is its bytes times 8, divided by the rate: 800ns for 1,000 bytes at
10G, or 160us for 2MB at 100G. Shorter is better still. **Short slots lessen the risk, but don't end
it,** since a slot's bytes can still arrive all at once.

## Reading a summary

With `--summary`, the report is the same through the `Episodes:` line, and this replaces the rest:

    Dropped: 4,700 bytes of 14,000
    Buffer for no drops: 3,450 bytes

    Input  Saved without it  Share  Episodes ended  Sole cause
    cloud             4,650  98.9%               2           1
    cdn               3,700  78.7%               1           0
    isp                 300   6.4%               0           0

    Worst episodes:
    Episode 3: 2us from time_ns 11000, drops 2,450 bytes, or 50 without cloud
    Episode 2: 4us from time_ns 5000, drops 1,300 bytes, or 0 without cloud (tied with 1 other)
    Episode 1: 3us from time_ns 0, drops 950 bytes, or 0 without cloud

The figures come from running the port's queue, which starts empty. In each slot it gains the slot's
bytes and loses what the port can send, fractions of a byte included, and it never goes below empty.
The fewest whole bytes that let it end the slot within the buffer are dropped on arrival. *Without*
an input means with all of its counts set to 0.

- **Dropped** is the total of those bytes, beside all of the capture's. An episode's drops are those
  in its slots, which can be more than its worst window's excess.
- **Buffer for no drops** is the smallest whole buffer that gives no episode at this rate, and may
  be 0. With no episodes it shows how close the port came, and only a warning can follow.
- **Saved without it** is how far Dropped falls without that input, and **Share** is that as a part
  of Dropped. Savings overlap, so they needn't add up to Dropped. The largest comes first, with ties
  in the header's order, and an input that saves nothing is left out.
- **Episodes ended** counts the episodes in whose slots nothing is dropped without it.
- **Sole cause** counts those where the full report names it so. Ending an episode doesn't make an
  input its sole cause, which also has to exceed the allowance alone. Above, episode 2 would end
  without either cloud or cdn, but neither is too much alone.
- **Worst episodes** are those that drop most, with the earlier first in a tie. Each keeps its
  number and span from the full report. Of the inputs that sent in it, the line names the one
  without which it drops least. In a tie, that's the one that sent most in the episode, and then the
  first in the header. `--worst` only changes this list, and the other figures cover every episode.

## Listing only the largest inputs

With `--top N`, each table of inputs names the first N that it would have: those that sent most in
an episode, or that save most in a summary. Their figures don't change, and nor does any line
outside the tables, so a cause or a worst episode can name an input that isn't listed.

If an episode has more than N senders, the rest share an `(others)` row, so that the bytes still add
up to the total. With `--top 1`, the example's first table is:

      Input     Bytes   Share  In worst window   Share
      cloud     3,400   85.0%            3,000   93.8%
      (others)    600   15.0%              200    6.3%
      (total)   4,000  100.0%            3,200  100.0%

A summary's table has no such row, since savings don't add up. `--top` and `--worst` can be given
together, and neither changes the other's list.

## Speed

Five minutes of 10us slots from 48 inputs, with 8,444 episodes, is 5.4 GB of CSV. On four cores with
AVX-512, and the file in the page cache:

| Read from | Time | Memory | |
|-|-|-|-|
| A file, named or after `<` | 0.6 to 0.8 s | 32 MB | Only an outline is kept, and the rows near a burst are read again |
| A pipe | 2.6 to 3.4 s | 1.25 GB | The pipe alone takes 2.4 to 3.2 s. Every count is kept, in about 7 bits |

With AVX2 alone it takes 1.7 times as long. A file that grows during the run is read once more, to
check that it was only appended to, and takes about 1.5 times as long. To time it yourself:

    stet build bench/load.stet -o tmp/load && tmp/load 30000000 > tmp/load.csv
    time tmp/microburst -r 100G -b 2MB tmp/load.csv > tmp/report.txt

The first reading checks every row, and outlines each block of 64 slots. That rules out all but a
few *stretches* of the capture, which are then examined slot by slot. Two kinds of capture cost more:
- A stretch is held at 4 bytes a count while one core examines it. If the port is overloaded all the
  time, the capture above is one stretch, and takes 12 s and 6.2 GB, or 7.4 GB from a pipe.
- With no bursts, a peak could be anywhere, so the slots' totals are read again and held. That takes
  1.2 s and 265 MB.

A summary of the capture above takes about 1.3 times as long as its full report and 1.1 times the
memory, or much the same of both from a pipe. If most of a capture is in episodes, it's about 1.6
times as long. With no episodes, the rows that might need the largest buffer are read again, and not
held. On a noisy port that can be all of them, which takes up to about twice as long.

## What's proved, and what's tested

The proofs cover runs that finish with a report. A program that refused every capture would meet
them too, so it's only tested that a valid one is accepted. The proofs also take a window to be
whole slots, and the queue to start empty. So a burst that's shorter than a slot can cause drops
that no report shows.

**Proved of the findings,** for the whole capture and any counts, rate and buffer (`analyze` in
src/analysis.stet, whose result is what main prints):
- Every window that exceeds its allowance, of any number of slots, lies inside an episode.
- Every slot of an episode is in such a window. Episodes are in order, and don't overlap or touch.
- Each share is what that input sent in that time, and the shares add up to the bytes exactly.
- An input is the sole cause only if it would exceed the allowance alone, and the others wouldn't
  without it. "Several causes" lists just the inputs that exceed it alone, and has the others as too
  much together just when they are, within the episode. In a coincidence, no input exceeds it alone.
- An episode's worst window lies inside it and is over its allowance. No window there is further
  over, and in a tie it's the first to end, and then the shortest.
- The peak at each length is the most that any window of that length holds, and the number of
  windows over is exact.

**Proved of a summary,** against one queue that's run through the whole capture (src/queue.stet):
- Dropped is what that queue drops. Each episode's drops, with and without each input, are what it
  drops in those slots, and the counts of episodes ended and of sole causes are exact.
- Each saving is how far Dropped falls in a run with that input's counts set to 0.
- Every episode drops something, and the episodes' drops add up to Dropped exactly.
- A run with the buffer for no drops, or more, has no episode, and any smaller buffer gives some.
- Given those figures, the inputs and the worst episodes are picked and ordered as described above,
  and so is the input that's named for an episode. The count in "tied with 2 others" is only tested.

**For a file, all of that assumes that nothing already in it changes during the run,** since parts
of it are read twice. That's checked at the end of each run, within the limit that's given under
Input: by the file's size and modification time, and if it has grown, by a 64-bit checksum of each
piece that was read. A pipe is read only once, and its counts are proved to be kept as they were.

**Proved of reading** (src/grammar.stet says what a row is):
- Every line that's recorded is blank, or is a row with a whole number for its time and a count in
  range for each input. The rows have one slot after another, with none missing.
- No piece of the capture is taken, at either reading, if it has a digit after its last line feed.
  So no part of a count is used.
- The counts that the findings are about are the numbers in those rows. That covers both vector
  parsers, and their unchecked arithmetic.
- Cutting what was read from a pipe, or a file that doesn't change, into pieces loses no line and
  splits none. The step that reads a pipe doesn't take a short or failed read for its end.
- No report is begun until reading and analyzing have both succeeded. The check for a rewrite comes
  after the last read of the file. What that check decides is only tested.

**Proved of a coincidence:** given a window's shares and allowance, the inputs that are picked are
over it together, no smaller group is, and they're the largest senders. It's only tested that the
window used is the episode's worst.

**Proved of the warning:** given the findings and the port, there's one just when its rule says.
That it's printed last, and changes no other line, is only tested.

**Proved of `--top`:** given an episode's shares, the inputs that are picked are the first N of the
whole list, or all if there are fewer. Their bytes and those of the other senders add up to the sum
of the shares. The figures that are printed in the `(others)` row are only tested.

**Only tested:**
- Reading the options, the header, and the first time and slot length from the first two rows.
- That src/reading.stet hands every piece after the header to the recorder, and stops at one that's
  refused. So the refusal of a damaged capture rests on tests there. They compare the whole run with
  a plain parser's, with a damaged line at each place and pieces of every size.
- That a file or a pipe is read all the way to its end, and that a failed read ends the run.
- That the findings are worked out for the rate, buffer and slot length that were read.
- That no valid row is refused, the limits of 2^63, and what a refusal says.
- That a capture that's cut at any byte is refused, or gets the findings of the whole lines before
  the cut, by file and by pipe.
- That a file that's still being written is read to the end of a line, or refused if that doesn't
  come.
- That a file that's written at any point in a run gets what one version would, within the limits
  under Input, or is refused as changed. One that's only appended to isn't refused for that.
- Where a file's rows are found for the second reading. A wrong place would give wrong times, and
  the file would be refused.
- The choice of window lengths, and printing, with its loads and percentages. The printed peaks,
  episodes, worst windows, shares, the inputs that each cause names and what it says of the others
  are compared with trying every window, and the tables of shares with those that the library
  formats.
- What a summary prints, which is compared with running a plain queue with and without each input.
- That with `--top` each printed table names its first N, in a summary too, and that no listed
  input's figures and no line outside the tables change.
- That a simulated queue drops only inside episodes, and at least the worst window's excess in each.

**Checked at run time:** overflow and indexes, wherever the compiler hasn't ruled them out, and each
plain `require`. A bug there would stop the program. The proofs also take it that Stet's `cores.map`
gives the results of a plain loop.
