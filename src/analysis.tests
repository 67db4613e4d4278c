// These compare all of the fast path, from the text on, with a plain one that parses a line at a
// time, holds every count and tries every slot.
import io
import sim
import system { FakeDisk, FakeStdin }
import tasks
import ./capture { Loader }
import ./captures { capture_of, totals_of }
import ./drops { Drops }
import ./egress { Egress }
import ./helpers { any_counts, silenced, slow_depth, slow_drops }
import ./reading
import ./traffic { Traffic }
import ./units { BufferSize, Rate }

with Stdin = FakeStdin.new(""), Fs, Disk, FileInfo, FileControl = FakeDisk.new()

const example: [u8] = embed "../examples/three-bursts.csv"

type Outcome = analyzed(Analysis) | refused(Text)

// Here a rate is in bits a second, and a buffer is in bytes.
fn record(
  path: Path?,
  rate: Int,
  buffer: Int,
  piece_bytes: Size = reading.usual_piece_bytes,
) -> Recording {
  reading.read(path, Rate { bits_per_second: rate }, BufferSize { bytes: buffer }, piece_bytes)
}

fn plain_analysis(text: [u8], rate: Int, buffer: Int) -> Analysis {
  var loader = Loader()
  loader.add_lines(text)
  egress = Egress { bits_per_second: rate, buffer_bytes: buffer, slot_ns: loader.layout().slot_ns }

  slots = loader.inputs[0].counts.size
  whole = Traffic(loader.inputs, slots)
  Analysis {
    slots,
    bytes: whole.arrived[slots],
    tallies: windows.survey(whole, egress, windows.default_lengths(slots)),
    episodes: findings.find_episodes(whole, egress),
  }
}

fn fast_analysis(path: Path?, rate: Int, buffer: Int, piece_bytes: Size) -> Analysis {
  recorded = record(path, rate, buffer, piece_bytes)
  analyze(recorded, windows.default_lengths(recorded.outline.slots)).value
}

fn outcome<E: Shown>(work: fn() -> Analysis fails E) -> Outcome {
  :analyzed(work() catch e { return :refused("{e}") })
}

fn expect_plain_outcome(text: [u8], rate: Int, buffer: Int, piece_bytes: Size) {
  expected = outcome(() => plain_analysis(text, rate, buffer))

  Stdin.input = text
  expect outcome(() => fast_analysis(none, rate, buffer, piece_bytes)) == expected

  Fs.files["in"] = text
  expect outcome(() => fast_analysis("in", rate, buffer, piece_bytes)) == expected
}

test "the example, in pieces of every size" {
  expect_plain_outcome(example, 10_000_000_000, 1000, each(1..=example.size + 1))
}

test "the example, cut short anywhere" {
  expect_plain_outcome(example[..each(0..example.size)], 10_000_000_000, 1000, each(7, 4096))
}

test "a missing slot is refused wherever the pieces meet" {
  text = "\ntime_ns,a\n\n100,1\n110,2\n\n120,3\n140,4\n150,5\n"
  expect_plain_outcome(text, 80, 5, each(1..=text.size))
}

// A line that was skipped where two pieces meet would leave no gap in the times to give it away.
test "a damaged line is refused wherever it is, and wherever the pieces meet" {
  var lines: List<Text> = ["time_ns,a", "100,1", "110,2", "120,3", "130,4"]
  lines.insert(each(1..=lines.size), each("x", "7", "140,", "120,3,"))
  text = lines.join("\n") + each("", "\n")
  (rate, buffer) = (80, 5)
  expect outcome(() => plain_analysis(text, rate, buffer)) is :refused(_)
  for piece_bytes in 1..=text.size { expect_plain_outcome(text, rate, buffer, piece_bytes) }
}

test "lines that are longer than a piece" {
  padding = each("0", " ").repeat(5000)
  text = "time_ns,a,b\n0,9,{padding}1\n1,2,3\n{" ".repeat(3000)}\n2,{padding}40,5{each("", "\n")}"
  expect_plain_outcome(text, 80_000_000_000, 5, each(100, 1000, 4096))
}

// Three inputs, on a port that sends about 30 bytes in each slot of a second.
fn any_capture(slots: Size) -> List<u8> {
  with_either_ending(capture_of(List.filled_by(3, _ => any_counts(slots))))
}

fn with_either_ending(text: Str) -> List<u8> {
  text.replace("\n", sim.one_of(["\n", "\r\n"])).into_bytes()
}

// The lines of a sound capture, with their endings and with any spaces and blank lines.
fn any_untidy_lines(slots: Size) -> List<Text> {
  any_capture(slots).utf8_lossy().lines().flat_map(line => {
    ending = sim.one_of(["\n", "\r\n"])
    padded = "{sim.one_of(["", "", " \t"])}{line}{sim.one_of(["", "", " \t"])}{ending}"
    List<Text>() + [padded] + List.filled(Sim.below(2), "{sim.one_of(["", "  "])}{ending}")
  })
}

// The plain parser is only given whole lines here, so it can't share a mistake about the cut one.
test "wherever a capture is cut, it's refused or is taken as the whole lines before the cut" (
  slots: u8,
  piece_bytes: u8,
) {
  (rate, buffer) = (240, 5)
  lines = any_untidy_lines(2 + slots % 4)
  for k, line in lines {
    before = lines[..k].join("")
    of_whole_lines = outcome(() => plain_analysis(before, rate, buffer))
    cut_off = "line {k + 1}: the last row has no line ending, so the capture may have been cut off"
    for kept in 0..line.size {
      Stdin.input = "{before}{line[..kept]}".bytes
      Fs.files["in"] = Stdin.input
      found = outcome(() => fast_analysis(none, rate, buffer, 1 + Int(piece_bytes)))
      expect outcome(() => fast_analysis("in", rate, buffer, 1 + Int(piece_bytes))) == found

      if line[..kept].is_blank() {
        expect found == of_whole_lines
      } else if k == 0 {
        expect found is :refused(_)
      } else {
        expect found == :refused(cut_off)
      }
    }
  }
}

test "generated captures, with and without damage" (size: u16, damage: (u16, u8)?) {
  var text = any_capture(size % 1200)
  if damage is some((at, byte)) {
    text[Int(at) % text.size] = sim.one_of([byte, ',', '\n', ' ', '9'])
  }

  expect_plain_outcome(
    text,
    sim.one_of([170, 240, 243, 800]),
    sim.one_of([0, 15, 300, 100_000]),
    sim.one_of([500, 3000, 100_000]),
  )
}

// A pipe and a file have to give the same summary.
fn summed_up(columns: [List<u32>], rate: Int, buffer: Int) -> (List<Episode>, Summary) {
  Stdin.input = with_either_ending(capture_of(columns))
  Fs.files["in"] = Stdin.input
  paths: List<Path?> = [none, "in"]
  found = paths.map(path => {
    recorded = record(path, rate, buffer)
    analyze(recorded, [1], wants_summary: true).value
  })

  expect found[0] == found[1]
  (found[0].episodes, found[0].summary else panic("it was asked for"))
}

test "a summary of many stretches, or of none, matches one long queue" (size: u16) {
  columns = List.filled_by(3, _ => any_counts(2 + size % 1200))
  (rate, buffer) = (sim.one_of([170, 240, 243, 800]), sim.one_of([0, 15, 300, 100_000]))
  (episodes, summed) = summed_up(columns, rate, buffer)

  all = slow_drops(columns, rate, buffer)
  without = List.filled_by(3, i => slow_drops(silenced(columns, i), rate, buffer))
  expect summed.dropped == all.sum()
  expect summed.drops == episodes.map(episode => {
    (start, end) = (episode.overall.span.start, episode.overall.span.end)
    Drops { bytes: all[start..end].sum(), without: without.map(each => each[start..end].sum()) }
  })

  expect summed.needed_buffer == slow_depth(totals_of(columns), rate)
}

test "the buffer for no drops gives no episode, and a byte less gives some" (size: u16) {
  columns = List.filled_by(3, _ => any_counts(2 + size % 1200))
  rate = sim.one_of([170, 240, 243, 800])
  needed = summed_up(columns, rate, sim.one_of([0, 300, 100_000])).1.needed_buffer
  expect summed_up(columns, rate, needed).0.is_empty()
  if needed > 0 { expect not summed_up(columns, rate, needed - 1).0.is_empty() }
}

test "a saving is how far Dropped falls in a run with that input's counts set to 0" (size: u16) {
  columns = List.filled_by(3, _ => any_counts(2 + size % 1200))
  (rate, buffer) = (sim.one_of([170, 240, 243]), sim.one_of([0, 15, 300]))
  (_, summed) = summed_up(columns, rate, buffer)
  for i, effect in summed.effects {
    expect effect.saved == summed.dropped - summed_up(silenced(columns, i), rate, buffer).1.dropped
    expect effect.saved >= effect.ended >= effect.sole
  }
}

// The peak at one slot is in the outline, so only the summary reads any rows again.
test "a change that's found while looking for the buffer for no drops is refused" {
  Fs.files["in"] = "time_ns,a\n10,1\n11,500\n12,3\n".bytes
  recorded = record("in", 80, 5000)
  Fs.files["in"] = "time_ns,a\n10,1\n11,499\n12,3\n".bytes
  expect analyze(recorded, [1], wants_summary: true) fails io.Error { reason: :changed, .. }
}

test "a file that's changed between the two readings is refused, unless it only grew" {
  text = "time_ns,a\n0,1\n1,500\n2,3\n"
  Fs.files["in"] = text.bytes
  recorded = record("in", 80, 5)
  before = analyze(recorded, [1]).value

  Fs.files["in"] = "{text}3,4\n".bytes
  expect analyze(recorded, [1]).value == before

  (found, replacement) =
    each(("500", "501"), ("500", "5x0"), ("2,3", "3,3"), ("2,3", "   "), ("3\n", ""))
  Fs.files["in"] = text.replace(found, replacement).bytes
  expect analyze(recorded, [1]) fails io.Error { reason: :changed, .. }
}

// With a large buffer there's no stretch, and the rows are only read again to find a peak.
test "a change to the times or the total is refused, whichever reading finds it" {
  text = "time_ns,a\n10,1\n11,500\n12,3\n"
  Fs.files["in"] = text.bytes
  buffer = each(5, 5000)
  recorded = record("in", 80, buffer)
  expect analyze(recorded, [2]).value.tallies[0].peak_bytes == 503

  changed_rows = each(
    "10,1\n11,499\n12,3\n",
    "10,1\n11,501\n12,3\n",
    "11,1\n12,500\n13,3\n",
    "    \n11,501\n12,3\n",
    "10,1\n11,503\n    \n",
  )
  Fs.files["in"] = "time_ns,a\n{changed_rows}".bytes
  expect analyze(recorded, [2]) fails io.Error { reason: :changed, .. }
}

// What comes of reading a file just after a collector has written the first of these parts. It adds
// each of the others after a pause.
fn outcome_while_written(parts: [Text], pause: Duration) -> Outcome {
  (rate, buffer) = (80, 5)
  collector = io.open_to_write("in")
  collector.add(parts[0])
  (found, _) = tasks.all(
    () => outcome(() => fast_analysis("in", rate, buffer, 4096)),
    () => {
      for part in parts[1..] {
        _ = tasks.sleep(pause)
        collector.add(part)
      }
    },
  )

  found
}

test "a row that's half written when the run starts is read whole" {
  parts: List<Text> = ["time_ns,a\n0,1\n1000000000,2\n2000000000,5", "00\n"]
  :analyzed(found) = outcome_while_written(parts, 5ms) else panic("the rows are whole")
  expect found.bytes == 503 and found.episodes.size == 1
}

test "a half-written row is waited for until the file has been still for a second" {
  parts: List<Text> = ["time_ns,a\n0,1\n1000000000,2\n2000000000,5", "00", "\r", "\n"]
  (pause, is_in_time) = each((900ms, true), (1100ms, false))
  sim.set_max_delay(0ms)
  match outcome_while_written(parts, pause) {
    :analyzed(found) => expect is_in_time and found.bytes == 503
    :refused(why) =>
      expect not is_in_time and why.starts_with("line 4: the last row has no line ending")
  }
}

test "a file that's being written is taken as whole lines, wherever its writes end" (
  cuts: [u8; 4],
  pause_ms: u16,
) {
  text = any_capture(6).utf8_lossy()
  ends = cuts.map(cut => 1 + Int(cut) % text.size).sorted() + [text.size]
  parts = List.filled_by(ends.size, k => "{text[(ends.get(k - 1) else 0)..ends[k]]}")

  // Four pauses come to less than a second, even if nothing is written between them.
  found = outcome_while_written(parts, Duration.from_ms(pause_ms % 240))

  (rate, buffer) = (80, 5)
  line_ends = List.filled_by(text.size, at => at + 1).filter(end => text[end - 1] == '\n')
  expect line_ends.any(end => {
    end >= ends[0] and found == outcome(() => plain_analysis(text[..end], rate, buffer))
  })
}

test "a file that's exported again with its columns swapped doesn't get the wrong input blamed" {
  Fs.files["in"] = "time_ns,a,b\n0,1,1\n1,500,1\n2,1,1\n".bytes
  recorded = record("in", 80_000_000_000, 5)

  _ = tasks.sleep(10ms)
  io.open_to_write("in").write_at(0, "time_ns,b,a\n0,1,1\n1,1,500\n2,1,1\n{each("", "3,1,1\n")}")
  expect analyze(recorded, [1]) fails io.Error { reason: :changed, .. }
}

// The peak at one slot is in the outline, so no row is read again but by the check itself.
test "a file that has grown is refused if any byte has changed since its first reading" {
  set_time_limit(120s)
  text = with_either_ending(capture_of(List.filled(3, List.filled(500, u32(1)))))
  Fs.write_file("in", text)
  (rate, buffer) = (80, 5)
  recorded = record("in", rate, buffer, each(100, 3000, 100_000))
  writer = io.open_to_write("in")
  writer.add("\n")
  for at, byte in text {
    writer.write_at(at, [byte ^ 1])
    expect analyze(recorded, [1]) fails io.Error { reason: :changed, .. }
    writer.write_at(at, [byte])
  }

  expect analyze(recorded, [1]).value == analyze(record("in", rate, buffer), [1]).value
}

test "a pipe is read to its end, however little each read gives" {
  (rate, buffer) = (10_000_000_000, 1000)
  for k, part in example.chunks(each(1, 2, 7, 100)) { Stdin.after(1s * k, part) }
  expect fast_analysis(none, rate, buffer, each(16, 4096)) == plain_analysis(example, rate, buffer)
}

// The lines before the fault would make a sound capture, which lacks the later bursts.
test "a pipe that fails after any line is refused, and not taken to have ended" {
  (rate, buffer) = (10_000_000_000, 1000)
  Stdin.stays_open = true
  for line in example.lines()[..each(0..=example.lines().size)] {
    Stdin.after(1s * (1 + Stdin.scheduled.size), concat([line, "\n"]))
  }

  expect tasks.within(1h, () => fast_analysis(none, rate, buffer, 4096)) fails io.Error { .. }
}

test "a pipe's own failure is passed on" {
  Stdin.read_into.answer_next(:failed(:denied))
  expect record(none, 80, 5) fails io.Error { reason: :denied, .. }
}
