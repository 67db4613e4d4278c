# Reviews

## 2027-01-07, at ca73291

**No bug found.** The gaps at the end are all known, but each could mislead a user.

### What I tried
- 1,801 generated captures, each by file and by pipe, against a separate model in exact arithmetic.
  It checks every word and figure of a report or summary, with `--top`, `--worst` and `--window`.
  They had up to 30,000 slots or 4,100 inputs, ties, fractions of a byte in a slot, bursts at the
  edges of blocks, buffers just enough and one byte short, and the largest times and counts. 405 had
  a damaged row, and each was refused at the right line.
- Odd names, options and encodings, a capture given twice, the report piped back in, links, folders,
  named and non-blocking pipes, and a writer or reader that stalls for five minutes.
- The example cut at every byte, and a file that's appended to, truncated, removed, renamed over or
  rewritten during a run. One that shrinks is refused, though only with the words "it's busy".
- README.md's 5.4 GB capture, which takes about the time and memory that it says. Also a million
  inputs, 2,000 windows, 70 million blank lines, a line of 1 GB, and 3 million episodes. The last
  takes 5 s and 5 GB for a file of 1.1 GB, even with `--summary`.

### Gaps for the owner to decide, worst first
All are with `-r 10G -b 1000`.

1. **A file that's overwritten by a longer one during a run can get the wrong input blamed,** with
   exit code 0 and no warning. In both files below, `a` is the sole cause, and `b` never sends more
   than 100 bytes in a slot. Six runs of six printed `Sole cause: b`, with 5,000 bytes in the worst
   window, which is true of neither. The right answer is `a`, or a refusal.

       gen() { awk -v h=$1 -v burst=$2 -v n=$3 'BEGIN { print "time_ns," h
         for (t = 0; t < n; t++) printf "%.0f,%s\n", t * 1000, t == 1000 ? burst : "100,100" }'; }
       gen a,b 5000,100 20000000 > live.csv; gen b,a 100,5000 20000010 > new.csv
       tmp/main -r 10G -b 1000 live.csv & sleep 0.015; dd if=new.csv of=live.csv bs=1M conv=notrunc

   A plain `cp` does the same if the run is suspended meanwhile, and so does a rewrite of the same
   size that puts the file's time back. It isn't counted as a bug, since README.md names the gap and
   86b589e records it as settled.
2. **`--top` can leave an episode's sole cause out of its table.** With inputs `steady,burst` and
   four 1us rows of `1200,0`, `1200,0`, `1200,0` and `1200,3000`, `--top 1` lists only `steady`,
   under `Sole cause: burst`. That's what the ticket asks, but someone who goes by the table calls
   the wrong member. On README.md's large capture (at 100G and 2MB), it happens to 4 of 2,610 sole
   causes with `--top 1`, and to none with `--top 3`.
3. **Slots that are too long hide drops, with no warning.** 5,000 bytes in one 1us slot drop 2,750.
   Counted in a 4us slot, the same bytes get `Episodes: 0` and `Buffer for no drops: 0 bytes`.
4. **A capture that's cut just after a line ending gets a report.** `head -9` of the example loses
   its worst episode and exits with 0. Only the `Capture:` line shows it.
5. **An input called `(others)` can't be told from that row.** With inputs `(others),b,c` and rows
   of `3000,500,500` and `0,0,0`, `--top 1` prints two `(others)` rows. The figures are right.
