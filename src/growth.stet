// Lets a file be read while a collector is adding to it.
import io
import tasks

// A file that hasn't grown for this long is taken to be finished.
const longest_pause = 1s
const poll_interval = 5ms
const chunk_bytes = 4096

// How much to read of a file that had this size: up to the end of the line that it had reached. A
// collector's writes can end anywhere, and half of a count would look like a smaller one. So if the
// line has no ending, this waits for that, or else for the file to be finished.
pub fn size_to_read(file: io.File, size: Size) -> Size {
  require size > 0

  var seen = size - 1, chunk = [u8(0); chunk_bytes], last_grew = Clock.monotonic()
  loop {
    is_finished = Clock.monotonic() - last_grew >= longest_pause or is_old(file.stat())
    count = file.read_at(seen, edit chunk)
    if chunk[..count].find('\n') is some(k) { return seen + k + 1 }

    if count > 0 {
      (seen, last_grew) = (seen + count, Clock.monotonic())
    } else if is_finished {
      return max(seen, size)  // If the file has shrunk, reading it will fail.
    } else if tasks.sleep(poll_interval) is not :woke {
      fail file.error(:canceled)
    }
  }
}

// This only saves the wait. A file's time can be in the future, as on another machine's disk.
fn is_old(stat: io.Stat) -> Bool { Clock.now() - stat.modified.moment() >= longest_pause }
