// Lets a file be read while a collector is adding to it, but not while it's being rewritten.
import cores
import crc
import io
import tasks

// A file that hasn't grown for this long is taken to be finished.
const longest_pause = 1s
const poll_interval = 5ms
const chunk_bytes = 4096

// A core reads this many excerpts again at a time, all into one buffer.
const job_excerpts = 32

// Enough of some bytes that were read from a file to tell whether they're still there.
pub data Excerpt { at: Size, size: Size, checksum: u64 }

pub fn Excerpt.of(at: Size, bytes: [u8]) -> Excerpt {
  Excerpt { at, size: bytes.size, checksum: crc.crc64(0, bytes) }
}

// The version of a file that a run goes by: what it was like when it was opened, and all that has
// been read of it for the first time.
pub data Version { opened: io.Stat, excerpts: List<Excerpt> = [] }

// Gathers a Version during a file's first reading. It's a port so that any core can add to it, and
// so that it outlasts a failure there.
pub locked port Watch = Version { note, version }

pub fn Version.note(edit self, excerpt: Excerpt) { @excerpts.push(excerpt) }

// The port owns its Version, so this is how callers get a copy.
pub fn Version.version(self) -> Version { self }

// How much to read of a file: up to the end of the line that it had reached at this size. A
// collector's writes can end anywhere, and half of a count would look like a smaller one. So if the
// line has no ending, this waits for that, or else for the file to be finished.
pub fn size_to_read(file: io.File, size: Size) -> Size {
  require size > 0

  var seen = size - 1, chunk = [u8(0); chunk_bytes]
  loop {
    count = file.read_at(seen, edit chunk)
    Watch.note(Excerpt.of(seen, chunk[..count]))
    if chunk[..count].find('\n') is some(k) { return seen + k + 1 }
    seen += count

    // If the file has shrunk, it's the reading that will fail.
    reached = max(seen, size)
    if count == 0 and not grows_past(file, reached) { return reached }
  }
}

// Fails if the file has been written since it was opened, unless it's longer and still holds all
// that was read. A report or a refusal that mixed two versions could be true of neither.
pub fn check_not_rewritten(file: io.File, version: Version) {
  (opened, now) = (version.opened, file.stat())
  if now.size == opened.size and now.modified == opened.modified { return }

  // An append sets the file's time before its size, so one may be under way.
  if not grows_past(file, opened.size) { fail file.error(:changed) }

  _ = cores.map(
    List.filled_by(version.excerpts.size.ceil_div(job_excerpts), job => job * job_excerpts),
    first => {
      var buffer = List<u8>()
      for excerpt in version.excerpts[first..].first_items(job_excerpts) {
        buffer.grow_to(excerpt.size, 0)
        count = file.read_at(excerpt.at, edit buffer[..excerpt.size])
        if Excerpt.of(excerpt.at, buffer[..count]) != excerpt { fail file.error(:changed) }
      }
    },
  )
}

// Fails with a fault that was found in what has been read, unless the file has been rewritten. The
// fault may then come from a mix of two versions, so it says that the file has changed instead.
pub fn refuse<E>(file: io.File, version: Version, take fault: E) -> never fails E | io.Error {
  check_not_rewritten(file, version)
  fail fault
}

// Waits until the file is longer than this, or is finished.
fn grows_past(file: io.File, size: Int) -> Bool {
  start = Clock.monotonic()
  loop {
    stat = file.stat()
    if stat.size > size { return true }

    // A file's time can be in the future, as on another machine's disk.
    still_for = max(Clock.now() - stat.modified.moment(), Clock.monotonic() - start)
    if still_for >= longest_pause { return false }
    if tasks.sleep(poll_interval) is not :woke { fail file.error(:canceled) }
  }
}
