import sim
import ./helpers { any_counts, egress_of, outline_of, slow_depth }

// Checks the depth against running a queue, and returns the number of pages that were read.
fn pages_read(counts: [u32], bits_per_slot: Int) -> Size {
  egress = egress_of(bits_per_slot, 1 << 40)
  (outline, _) = outline_of(counts, egress)
  search = DepthSearch(outline, egress)
  swings = search.pages.map(span => {
    page = Page(outline, span, counts[span.start..span.end].map(count => Int(count)))
    Swing.of(page, egress, outline.totals)
  })

  expect search.finish(swings) == slow_depth(counts, bits_per_slot)
  swings.size
}

test "no page is read if no slot has more than the port can send" {
  expect pages_read(List.filled(20 * page_slots, each(u32(0), 5, 10)), 80) == 0
}

test "only the pages near the ends of the deepest burst are read" {
  var counts = List.filled(40 * page_slots, u32(5))
  counts[2 * page_slots + 100..][..20].fill(30)
  counts[5 * page_slots + 300..][..5 * page_slots].fill(20)
  expect pages_read(counts, 80) == 2
}

test "a burst is found wherever it meets the edge of a block, a page or the capture" {
  (length, rate) = (each(2, 63, 64, 65, 511, 512, 513, 1000), each(80, 83))
  slots = 3 * page_slots + each(0, 1, 63)
  for start in [0, 1, 63, 64, 511, 512, 513, 1024 - length, 1025 - length, slots - length] {
    var counts = List.filled(slots, u32(1))
    counts[start..start + length].fill(11)
    _ = pages_read(counts, rate)
  }
}

test "two bursts add up across pages in which the port is just full" {
  var counts = List.filled(6 * page_slots, u32(0))
  (first, last) = (each(1, 511, 512, 600), each(2047, 2048, 2100))
  counts[first..last].fill(10)
  (counts[first], counts[last]) = (15, 17)
  _ = pages_read(counts, each(79, 80, 81))
}

test "matches running a queue" (size: u16) {
  _ = pages_read(any_counts(1 + size % 4000), sim.one_of([1, 57, 80, 83, 101, 130, 800]))
}
