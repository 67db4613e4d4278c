# Notes

## Open questions about the spec
- Should a run stop at the line that a growing file had reached at the start? It still does. But a
  rewrite that makes the file longer, and changes nothing that has been read yet, can't be told from
  an append. Its report is of the new version alone, as far as that point, as if the run had begun
  partway through the copy. Reading on to the file's latest end would take in the rest, and would
  change the report of a file that's only appended to.
- Does rule 13 have to cover a file on standard input that's partly read already, or is open for
  writing too? Stet gives that to the program as a pipe, with no size or time, so it isn't checked.

## Rules that must always hold
1. Every window that exceeds its allowance lies inside a reported episode.
2. There are no false alarms: every slot of an episode is in a window that exceeds its allowance.
3. The inputs' shares add up to the episode's bytes exactly, in the printed table too. So a table
   that `--top` shortens has an `(others)` row, for all the senders that it leaves out.
4. An input is named as the sole cause only if it would exceed the allowance alone.
5. The peak that's shown for a window length is the most that any window of that length holds.
6. A capture with a missing slot or a damaged row is refused, and never gets a report.
7. Wherever a sound capture is cut, it's either refused or gets exactly the report of the whole
   lines before the cut. No report ever uses part of a count.
8. Each saving in a summary is exactly how far Dropped falls in a run with that input's counts set
   to 0.
9. Every episode drops something, and the episodes' drops add up to Dropped exactly.
10. A run with the buffer for no drops has no episode, and any smaller buffer gives some.
11. With `--top N`, the inputs that a table names are the first N that it names without it, or all
    of them if there are fewer.
12. `--top` never changes an episode, its cause, or a listed input's figures.
13. A report never mixes two versions of a file, header included, unless the rewrite keeps both its
    size and its modification time, or is undone before the run ends.
14. A report or a summary ends with the warning about long slots exactly when there's no episode and
    the port can send more in one slot than its buffer holds. It changes no other line.
15. "Several causes" says that the others are too much together exactly when the inputs that it
    doesn't name together exceed the allowance, in some window within that episode.

## Other rules
- The port's queue is taken to be empty when the capture starts, and all of the buffer to be its own.
- Counts are compared as they are. They have to include preambles and gaps between frames if those
  are to count against the rate.
- A window that holds exactly its allowance isn't over it.
- Whether an input is too much alone is judged within the episode, at every window length.
- If worst windows tie, the first to end is shown, and then the shortest.
- Inputs are listed by their bytes in the episode, with ties in the header's order. One that sent
  nothing is left out. Percentages are rounded, so only the bytes add up exactly.
- If several groups of the fewest inputs would do, a coincidence names the worst window's largest
  senders, with ties in the header's order.
- In a summary, the tie for a worst episode's input is among those that sent in it.
- `--worst` and `--top` take a whole number of any size, written with no point, commas or unit.
- A `--window` that isn't a multiple of the slot, or is longer than the capture, is refused.
- An amount that doesn't come to a whole number of bits a second, bytes or nanoseconds is refused.
- Blank lines, spaces around cells and a byte-order mark are accepted. Only the header's cells can
  be quoted. Names have to differ, and can't be empty or have control characters.
- Names are compared byte for byte, so those that look alike are accepted: two spellings of Köln, or
  a name that's only a no-break space.
- A refusal names the first line that's at fault. A last row with no line ending is refused for
  that, whatever else is wrong with it.
- Times and the capture's total bytes have to be below 2^63, or it's refused.
- A file may grow during a run. It's read to the end of the line that it had reached at the start.
  If that line has no ending, the run waits for one. Once the file has been still for a second
  without it, the capture is refused, unless the line is blank.
- A file that has a new modification time, and is no longer than it was, is refused as changed even
  if its bytes are the same.
- If a file has been rewritten, the refusal says that it has changed, and doesn't blame a line or a
  `--window` that was only wrong for a mix of two versions.
