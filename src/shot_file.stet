// The file that a shot is kept in, which other people may change at any time.
import io
import ./shot_lines { ShotLines }

// The screen is frozen during a save, so it can't wait forever for another picker's to finish.
const max_wait = 5s

// Why the file stops a save or a print. The first two mean that someone else has written it since
// it was opened or last saved here.
pub type Problem = appeared | changed | unreadable(io.Error) | unwritable(io.Error)

// What was at the path when it was opened or last saved here. A stream, such as a pipe or a
// terminal, gives its bytes only once, and reading it again could wait forever.
type Seen = nothing | file(Frozen<List<u8>>) | stream(Frozen<List<u8>>)

pub type ShotFile { path: Path, seen: Seen }

pub fn open(path: Path) -> ShotFile {
  open_existing(path) catch io.Error { reason: :missing, .. } { ShotFile { path, seen: :nothing } }
}

pub fn open_existing(path: Path) -> ShotFile {
  if is_stream(path) {
    return ShotFile { path, seen: :stream(Frozen.of(io.read(path))) }
  }

  ShotFile { path, seen: :file(Frozen.of(io.read(path))) }
}

fn is_stream(path: Path) -> Bool { io.stat(path)?.kind is some(:pipe | :socket | :char_device) }

// A file that doesn't exist yet has no names and no level.
pub fn ShotFile.parse(self) -> ShotLines {
  match @seen {
    :nothing => ShotLines {}
    :file(contents) | :stream(contents) => shot_lines.parse(@path.display(), contents.value)
  }
}

// Returns true if the file has been deleted, and false if it's unchanged. Anything else is a
// Problem.
pub fn ShotFile.needs_restoring(self) -> Bool {
  claim never uses files except [files.read]

  // It's unchanged only if it has just been read and has the same bytes, or still doesn't exist.
  claim if succeeds and not result and @seen is not :stream(_) {
    if @seen is :file(seen) {
      any io.read(path, _) returned contents { path == @path and contents == seen.value }
    } else {
      any io.read(path, _) failed error { path == @path and error.reason is :missing }
    }
  }

  // A shot that never had a file doesn't count as deleted.
  claim if succeeds and result { @seen is :file(_) }

  if is_stream(@path) catch error { fail Problem.unreadable(error) } {
    if @seen is :stream(_) { return false }
    fail @seen.conflict()
  }

  contents = io.read(@path) catch error {
    if error.reason is :missing { return @seen is :file(_) }
    fail Problem.unreadable(error)
  }

  if not @seen.had(contents) { fail @seen.conflict() }
  false
}

// Replaces the whole file, or else fails with a Problem. A file that was deleted is simply made
// again. With `overwrites`, it replaces someone else's work too.
pub fn ShotFile.save(edit self, lines: ShotLines, overwrites: Bool) {
  @write(lines.text().into_bytes(), overwrites) catch io.Error(error) {
    fail Problem.unwritable(error)
  }
}

fn ShotFile.write(edit self, take bytes: List<u8>, overwrites: Bool) {
  contents = Frozen.of(bytes)
  next = @seen.updated(@path, contents)
  io.update(@path, wait: max_wait, found => {
    if not overwrites and found is some(theirs) and not @seen.had(theirs) { fail @seen.conflict() }
    copy contents.value
  })

  @seen = next
}

// A file stays a file, and a stream becomes one if it has gone.
fn Seen.updated(self, path: Path, take contents: Frozen<List<u8>>) -> Seen {
  if self is :stream(_) and is_stream(path) { :stream(contents) } else { :file(contents) }
}

fn Seen.had(self, contents: [u8]) -> Bool {
  self is :file(seen) | :stream(seen) and contents == seen.value
}

// Says what has happened if something else is there now.
fn Seen.conflict(self) -> Problem {
  if self is :nothing { :appeared } else { :changed }
}
