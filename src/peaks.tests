import sim
import ./helpers { any_counts, egress_of, outline_of, traffic_of }

// Checks the peaks against trying every window, and returns the number of pages that were read.
fn pages_read(counts: List<u32>, lengths: [Length]) -> Size {
  egress = egress_of(80, 5)
  (outline, _) = outline_of(counts, egress)
  searches = lengths.map(length => PeakSearch(outline, length, 0))
  pages = pages_to_read(outline, searches)
    .map(span => Page(outline, span, counts[span.start..span.end].map(count => Int(count))))
  expect finish(outline, searches, pages)
    == windows.survey(traffic_of([counts]), egress, lengths).map(tally => tally.peak_bytes)
  pages.size
}

test "only the pages near the peak are read" {
  var counts = List.filled(20 * page_slots, u32(5))
  counts[5 * page_slots + 100..][..200].fill(1000)
  expect pages_read(counts, [1]) == 0
  expect pages_read(counts, [2, 50, 200, 300]) <= 3
}

test "a peak is found wherever it meets the edge of a block, a page or the capture" {
  length = each(2, 63, 64, 65, 66, 511, 512, 513, 514, 1000)
  slots = 3 * page_slots + each(0, 1, 63)
  for start in [0, 1, 63, 64, 511, 512, 513, 1024 - length, 1025 - length, slots - length] {
    var counts = List.filled(slots, u32(1))
    counts[start..start + length].fill(2)
    _ = pages_read(counts, [length, slots - 1, slots])
  }
}

// The floor comes from whole blocks, so it's the ends of a window that a ceiling could miss.
test "a peak is found when all of it is in its first and last slots" {
  length = each(2, 3, 64, 65, 66, 130, 512, 513, 514)
  for start in [0, 1, 62, 63, 64, 510, 511, 512] {
    var counts = List.filled(3 * page_slots, u32(0))
    counts[start] = 100
    counts[start + length - 1] = each(1, 100)
    _ = pages_read(counts, [length])
  }
}

test "matches trying every window" (size: u16) {
  slots = 1 + size % 3000
  _ = pages_read(
    any_counts(slots),
    List.filled_by(3, _ => Length(1 + Sim.below(min(slots, sim.one_of([70, 600, 3000]))))),
  )
}
