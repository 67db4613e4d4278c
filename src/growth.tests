import sim
import system { FakeDisk }

with Fs, Disk, FileInfo, FileControl = FakeDisk.new()

// How much is read of a file that had this size, and the time that it takes to tell.
fn timed_size(size: Size) -> (Size, Duration) {
  sim.set_max_delay(0ms)
  start = Clock.monotonic()
  file = io.open("in")
  found = with Watch = Version { opened: io.Stat { ..file.stat(), size } } {
    size_to_read(file, size)
  }

  (found, Clock.monotonic() - start)
}

test "a line that has its ending by now is read to there, with no wait" {
  line = "7".repeat(each(0, 1, chunk_bytes - 1, chunk_bytes, 3 * chunk_bytes))
  Fs.write_file("in", "{line}\n8")
  expect timed_size(each(1, line.size + 1)) == (line.size + 1, 0s)
}

test "the wait for a line's ending stops once the file has been still for a second" {
  Fs.write_file("in", "7\n88")
  (age, wait) = each((0s, 1s), (600ms, 400ms), (1s, 0s), (24h, 0s))
  _ = tasks.sleep(age)
  expect timed_size(each(3, 4)) == (4, wait)
}

test "a file whose time is in the future is only waited for a second" {
  Fs.time = Int.max_value() / 2
  Fs.files["in"] = "7\n88".bytes
  expect io.open("in").stat().modified.moment() > Clock.now() + 24h
  expect timed_size(4) == (4, 1s)
}

test "a file may be left alone or get longer, and any other write is refused" {
  Fs.write_file("in", "7\n8\n")
  file = io.open("in")
  version = Version { opened: file.stat() }
  _ = tasks.sleep(10ms)
  check_not_rewritten(file, version)

  Fs.write_file("in", "7\n8\n9")
  check_not_rewritten(file, version)

  Fs.write_file("in", each("8\n7\n", "7\n8", ""))
  expect check_not_rewritten(file, version) fails io.Error { reason: :changed, .. }
}

test "a file that gets longer is refused if any byte that was read is different" {
  text = "0123456789".repeat(2 * job_excerpts + 1)
  Fs.write_file("in", text)
  file = io.open("in")
  excerpts = List.filled_by(text.size / 10, k => Excerpt.of(10 * k, text[10 * k..10 * k + 10]))
  version = Version { opened: file.stat(), excerpts }
  file_to_write = io.open_to_write("in")
  file_to_write.add("\n")
  check_not_rewritten(file, version)

  file_to_write.write_at(each(0..text.size), "x")
  expect check_not_rewritten(file, version) fails io.Error { reason: :changed, .. }
}

test "an append that has set the file's time, but not yet its size, isn't taken for a rewrite" {
  Fs.write_file("in", "7\n")
  file = io.open("in")
  version = Version { opened: file.stat() }
  _ = tasks.sleep(10ms)
  Fs.write_file("in", "7\n")
  expect file.stat().modified != version.opened.modified

  _ = tasks.all(
    () => check_not_rewritten(file, version),
    () => {
      _ = tasks.sleep(50ms)
      Fs.write_file("in", "7\n8\n")
    },
  )
}
