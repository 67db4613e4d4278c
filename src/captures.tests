// Builds the text of a capture for tests, from a column of counts for each input.
import ./helpers { SmallCount }

pub const second_ns = 1_000_000_000

// A capture's inputs have the first few of these names.
pub const letters: List<Text> = ["a", "b", "c", "d", "e", "f"]

pub fn capture_of(columns: [List<u32>], slot_ns: Int = second_ns) -> Text {
  header_of(letters[..columns.size]) + rows_of(columns, slot_ns).join("")
}

pub fn header_of(names: [Text]) -> Text { "time_ns,{names.join(",")}\n" }

// Each row has its line ending, and the first is at time 0.
pub fn rows_of(columns: [List<u32>], slot_ns: Int) -> List<Text> {
  List.filled_by(
    columns[0].size,
    t => "{t * slot_ns},{columns.map(counts => "{counts[t]}").join(",")}\n",
  )
}

// Tests generate rows, so that the columns are all of one length.
pub fn columns_of(rows: [[SmallCount; 3]]) -> List<List<u32>> {
  List.filled_by(3, i => rows.map(row => u32(row[i])))
}

// Columns that are all 0, apart from the slots whose rows are given.
pub fn idle_but_for(slots: Size, busy: [(Int, List<u32>)]) -> List<List<u32>> {
  var columns = List.filled(busy[0].1.size, List.filled(slots, u32(0)))
  for (t, row) in busy {
    for i, count in row { columns[i][t] = count }
  }

  columns
}

// The bytes in each slot.
pub fn totals_of(columns: [List<u32>]) -> List<u32> {
  List.filled_by(columns[0].size, t => u32(columns.sum(counts => counts[t])))
}

expect capture_of(idle_but_for(3, [(1, [5, 7])]), 10) == "time_ns,a,b\n0,0,0\n10,5,7\n20,0,0\n"
