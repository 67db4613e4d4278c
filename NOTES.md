# Notes

## Rules that must always hold
1. Every window that exceeds its allowance lies inside a reported episode.
2. There are no false alarms: every slot of an episode is in a window that exceeds its allowance.
3. The inputs' shares add up to the episode's bytes exactly, in the printed table too. So a table
   that `--top` shortens has an `(others)` row, for all the senders that it leaves out.
4. An input is named as the sole cause only if it would exceed the allowance alone.
5. The peak that's shown for a window length is the most that any window of that length holds.
6. No report uses a damaged row or part of a count. A capture with a missing slot or a damaged row
   is refused. Wherever a sound one is cut, it's either refused or gets exactly the report of the
   whole lines before the cut.
7. Each saving in a summary is exactly how far Dropped falls in a run with that input's counts set
   to 0.
8. Every episode drops something, and the episodes' drops add up to Dropped exactly.
9. A run with the buffer for no drops has no episode, and any smaller buffer gives some.
10. `--top N` only shortens tables. Each names the first N inputs that it names without `--top`, or
    all if there are fewer, and no episode, cause or listed input's figure changes.
11. A report never mixes two versions of a file, header included, unless the rewrite keeps both its
    size and its modification time, or is undone before the run ends.
12. A report or a summary ends with the warning about long slots exactly when there's no episode and
    the port can send more in one slot than its buffer holds. It changes no other line.
13. "Several causes" says that the others are too much together exactly when the inputs that it
    doesn't name together exceed the allowance, in some window within that episode.

## Other rules
- All of the buffer is taken to be the port's own.
- Counts are compared as they are. They have to include preambles and gaps between frames if those
  are to count against the rate.
- A window that holds exactly its allowance isn't over it.
- Whether an input is too much alone is judged within the episode, at every window length.
- Inputs that sent the same are taken in the header's order, in an episode's table and in a
  coincidence. One that sent nothing is left out of the table.
- Percentages are rounded, so they needn't add up.
- `--worst` and `--top` take a number of any size, written with no point, commas or unit.
- A `--window` that isn't a multiple of the slot, or is longer than the capture, is refused.
- An amount that doesn't come to a whole number of bits a second, bytes or nanoseconds is refused.
- Blank lines, spaces around cells and a byte-order mark are accepted. Only the header's cells can
  be quoted. Names have to differ, and can't be empty or have control characters.
- A refusal names the first line that's at fault. A last row with no line ending is refused for
  that, whatever else is wrong with it.
- Times and the capture's total bytes have to be below 2^63, or it's refused.
- A file that has a new modification time, and is no longer than it was, is refused as changed even
  if its bytes are the same.
- If a file has been rewritten, the refusal says that it has changed, and doesn't blame a line or a
  `--window` that was only wrong for a mix of two versions.
