// Lets a file be read while a collector is adding to it, but not while it's being rewritten.
import io
import tasks

// A file that hasn't grown for this long is taken to be finished.
const longest_pause = 1s
const poll_interval = 5ms
const chunk_bytes = 4096

// How much to read of a file that had this size: up to the end of the line that it had reached. A
// collector's writes can end anywhere, and half of a count would look like a smaller one. So if the
// line has no ending, this waits for that, or else for the file to be finished.
pub fn size_to_read(file: io.File, size: Size) -> Size {
  require size > 0

  var seen = size - 1, chunk = [u8(0); chunk_bytes]
  loop {
    count = file.read_at(seen, edit chunk)
    if chunk[..count].find('\n') is some(k) { return seen + k + 1 }
    seen += count

    // If the file has shrunk, it's the reading that will fail.
    reached = max(seen, size)
    if count == 0 and not grows_past(file, reached) { return reached }
  }
}

// Fails if the file has been written since it was `opened`, unless that made it longer. A report
// that mixed two versions could be true of neither.
pub fn check_not_rewritten(file: io.File, opened: io.Stat) {
  now = file.stat()
  if now.size == opened.size and now.modified == opened.modified { return }

  // An append sets the file's time before its size, so one may be under way.
  if not grows_past(file, opened.size) { fail file.error(:changed) }
}

// Waits until the file is longer than this, or is finished.
fn grows_past(file: io.File, size: Int) -> Bool {
  start = Clock.monotonic()
  loop {
    stat = file.stat()
    if stat.size > size { return true }

    // A file's time can be in the future, as on another machine's disk.
    still_for = max(Clock.now() - stat.modified.moment(), Clock.monotonic() - start)
    if still_for >= longest_pause { return false }
    if tasks.sleep(poll_interval) is not :woke { fail file.error(:canceled) }
  }
}
