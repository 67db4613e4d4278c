# Reviews

## 2027-01-07, at ca73291

**No bug found.** The gaps at the end are all known, but each could mislead a user.

### What I tried
- 1,801 generated captures, each by file and by pipe, against a separate model in exact arithmetic.
  It checks every word and figure of a report or summary, with `--top`, `--worst` and `--window`.
  They had up to 30,000 slots or 4,100 inputs, ties, fractions of a byte in a slot, bursts at the
  edges of blocks, buffers just enough and one byte short, and the largest times and counts. 405 had
  a damaged row, and each was refused at the right line.
- Odd names, options and encodings, a capture given twice, the report piped back in, links, folders,
  named and non-blocking pipes, and a writer or reader that stalls for five minutes.
- The example cut at every byte, and a file that's appended to, truncated, removed, renamed over or
  rewritten during a run. One that shrinks is refused, though only with the words "it's busy".
- README.md's 5.4 GB capture, which takes about the time and memory that it says. Also a million
  inputs, 2,000 windows, 70 million blank lines, a line of 1 GB, and 3 million episodes. The last
  takes 5 s and 5 GB for a file of 1.1 GB, even with `--summary`.

### Gaps for the owner to decide, worst first
All are with `-r 10G -b 1000`.

1. **A file that's overwritten by a longer one during a run can get the wrong input blamed,** with
   exit code 0 and no warning. In both files below, `a` is the sole cause, and `b` never sends more
   than 100 bytes in a slot. Six runs of six printed `Sole cause: b`, with 5,000 bytes in the worst
   window, which is true of neither. The right answer is `a`, or a refusal.

       gen() { awk -v h=$1 -v burst=$2 -v n=$3 'BEGIN { print "time_ns," h
         for (t = 0; t < n; t++) printf "%.0f,%s\n", t * 1000, t == 1000 ? burst : "100,100" }'; }
       gen a,b 5000,100 20000000 > live.csv; gen b,a 100,5000 20000010 > new.csv
       tmp/main -r 10G -b 1000 live.csv & sleep 0.015; dd if=new.csv of=live.csv bs=1M conv=notrunc

   A plain `cp` does the same if the run is suspended meanwhile, and so does a rewrite of the same
   size that puts the file's time back. It isn't counted as a bug, since README.md names the gap and
   86b589e records it as settled.
2. **`--top` can leave an episode's sole cause out of its table.** With inputs `steady,burst` and
   four 1us rows of `1200,0`, `1200,0`, `1200,0` and `1200,3000`, `--top 1` lists only `steady`,
   under `Sole cause: burst`. That's what the ticket asks, but someone who goes by the table calls
   the wrong member. On README.md's large capture (at 100G and 2MB), it happens to 4 of 2,610 sole
   causes with `--top 1`, and to none with `--top 3`.
3. **Slots that are too long hide drops, with no warning.** 5,000 bytes in one 1us slot drop 2,750.
   Counted in a 4us slot, the same bytes get `Episodes: 0` and `Buffer for no drops: 0 bytes`.
4. **A capture that's cut just after a line ending gets a report.** `head -9` of the example loses
   its worst episode and exits with 0. Only the `Capture:` line shows it.
5. **An input called `(others)` can't be told from that row.** With inputs `(others),b,c` and rows
   of `3000,500,500` and `0,0,0`, `--top 1` prints two `(others)` rows. The figures are right.

## 2027-01-07, at e8f2b7a

A second review, of what the first didn't try. **No bug found.** There are two more gaps for the
owner, and the five above still stand, since the code is the same.

### What I tried
- Every peak, episode, worst window, kind of cause, share, saving and buffer for no drops of
  README.md's 5.4 GB capture, against a separate model in exact arithmetic. That was at four rates,
  with 0 to 10,978 episodes. The model above stopped at 30,000 slots.
- 12,000 captures, most with a few bytes changed, added or lost, often at the edge of a piece. They
  had padded numbers, stray CRs and lines longer than a piece. Each went by file and by pipe through
  a plain build, one without AVX-512 and a release. All six runs agreed: 7,499 captures were refused
  at the right line, and the rest got the report of the same numbers written plainly.
- Signals, a run that's suspended for two minutes, one core, closed standard streams, a limit on the
  output's size, and files dated from 1901 to 2440. Input came from a terminal, a named pipe whose
  writer is late, a file that's partly read, and a connection that's reset, which is refused. With
  only 8 file descriptors the runtime stops partway with exit code 102, and 12 are enough.
- Ten other shapes of large capture, such as 100 million slots, exactly the line rate, slow ramps,
  10ns slots, 3,000 inputs and 8-digit counts. None took much over 3 s. A total just below 2^63 is
  exact, and one row more is refused. `--top` takes no longer than a run without it.

I didn't try a processor without AVX2.

### More gaps for the owner to decide, worst first
Both are with `-r 10G -b 1000`.

6. **"Several causes: each of…" can name the wrong members to call.** It lists the inputs that are
   too much alone, and doesn't say when the others are also too much together, as it does if there's
   only one. With inputs `a,b,c,d`, take 1us rows of `2300,0,0,0` and `0,2300,0,0`, two of
   `0,0,0,0`, and then twenty of `0,0,1200,1200`. The report has:

       Worst window: 20us from time_ns 4000, at 192.0% load and 22,000 bytes over
       Several causes: each of a and b is too much alone

   But `a` and `b` sent nothing in that window. Without either, 1,050 of the 23,100 dropped bytes
   are saved, and without `c` or `d`, 22,000. The line is true, and it's what README.md describes.
   On README.md's large capture (at 100G and 2MB), 426 episodes have such a line. In 25 of them, as
   in episode 82, the worst window would still be over without all the inputs that it names.
7. **A counter's running values are taken for each slot's bytes, with no warning.** With inputs
   `a,b` and 1us rows of `4000000000,100`, `4000000100,5100` and `4000000200,5200`, `a` really sends
   100 bytes a slot. It's named as too much alone, with a share of 100.0% and exit code 0. README.md
   says what a row holds, and the average load of 320000285.3% gives the mistake away.
