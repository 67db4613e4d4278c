// Reads a report's text back into numbers, as a reader would. A capture's slots have to be a second
// long, and its inputs have to have these `names`.

pub const names: List<Text> = ["a", "b", "c"]

pub const warning_line = "Warning: a slot is longer than the buffer takes to drain, so a burst inside one could go unseen\n"

pub fn number_in(word: Str) -> Int {
  word.trim_suffix(",").trim_suffix("s").replace(",", "").to_int() else panic("a number")
}

fn names_in(sentence: Str) -> List<Text> {
  sentence.words().map(word => "{word.trim_suffix(",")}").filter(word => names.has(word))
}

// Each row of the table of peaks, without its load.
pub fn read_peaks(overview: Str) -> List<List<Int>> {
  lines = overview.lines()
  lines[5..lines.size - 2].map(line => {
    cells = line.words().list()
    [0, 2, 3, 4].map(k => number_in(cells[k]))
  })
}

// The cells of the rows above an episode's total, and those of the total.
pub fn read_table(episode: Str) -> (List<List<Text>>, List<Text>) {
  var rows = episode.lines()[4..].map(line => line.words().map(word => "{word}"))
  total = rows.pop() else panic("a table has a total")
  (rows, total)
}

// What a reader would take from an episode's text: its slots, and each row's bytes.
pub data Printed {
  start: Int,
  end: Int,
  bytes: Map<Text, Int>,
  is_sole: List<Bool>,
  several: List<Text>,
  worst: Worst,
  together: List<Text>,
}

pub data Worst { start: Int, end: Int, bytes_over: Int, bytes: Map<Text, Int> }

pub fn read_episode(text: Str) -> Printed {
  lines = text.lines()
  [_, length, _, _, time] = lines[0].words().list() else panic("an episode's first line")
  [_, _, worst_length, _, _, worst_time, _, _, _, _, over, ..] =
    lines[1].words().list() else panic("its second")
  (start, worst_start) = (number_in(time) / 1_000_000_000, number_in(worst_time) / 1_000_000_000)
  (above, total) = read_table(text)
  rows = above + [total]
  together = lines[2].strip_prefix("Coincidence: no input is too much alone, but ") else ""
  several = lines[2].strip_prefix("Several causes: ") else ""
  Printed {
    start,
    end: start + number_in(length),
    bytes: Map.of(rows, row => (row[0], number_in(row[1]))),
    is_sole: names.map(name => lines[2] == "Sole cause: {name}"),
    several: names_in(several),
    worst: Worst {
      start: worst_start,
      end: worst_start + number_in(worst_length),
      bytes_over: number_in(over),
      bytes: Map.of(rows, row => (row[0], number_in(row[3]))),
    },
    together: names_in(together),
  }
}
