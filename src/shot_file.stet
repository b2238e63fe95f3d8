// The file that a shot is kept in, which other people may change at any time.
import io
import ./shot_lines { ShotLines }

// The screen is frozen during a save, so it can't wait forever for another picker's to finish.
const max_wait = 5s

// What has happened to the file since it was last read or saved here.
pub type Conflict = appeared | changed

pub type Status = unchanged | deleted | conflict(Conflict)

pub type ShotFile {
  path: Path,
  // What the file had when it was opened or last saved here, or none if it didn't exist.
  seen: Frozen<List<u8>>?,
  was_stream: Bool = false,
}

pub fn open(path: Path) -> ShotFile {
  open_existing(path) catch io.Error { reason: :missing, .. } { ShotFile { path, seen: none } }
}

pub fn open_existing(path: Path) -> ShotFile {
  was_stream = is_stream(path)
  ShotFile { path, seen: Frozen.of(io.read(path)), was_stream }
}

// A pipe or a terminal gives its text only once, and reading it again could wait forever.
fn is_stream(path: Path) -> Bool { io.stat(path)?.kind is some(:pipe | :socket | :char_device) }

// A file that doesn't exist yet has no names and no level.
pub fn ShotFile.parse(self) -> ShotLines {
  contents = @seen else return ShotLines {}
  shot_lines.parse(@path.display(), contents.value)
}

// Says what has happened to the file since it was opened or last saved here.
pub fn ShotFile.status(self) -> Status {
  claim never uses files except [files.read]

  // It's unchanged only if it has just been read and has the same bytes, or still doesn't exist.
  claim if succeeds and result is :unchanged and not @was_stream {
    if @seen is some(seen) {
      any io.read(path, _) returned contents { path == @path and contents == seen.value }
    } else {
      any io.read(path, _) failed error { path == @path and error.reason is :missing }
    }
  }

  // A shot that never had a file doesn't count as deleted.
  claim if succeeds and result is :deleted { @seen is not none }

  if is_stream(@path) {
    if @was_stream { return :unchanged }
    return :conflict(if @seen is none { :appeared } else { :changed })
  }

  contents = io.read(@path) catch io.Error { reason: :missing, .. } {
    return if @seen is none or @was_stream { :unchanged } else { :deleted }
  }

  if @conflict_with(contents) is some(conflict) { :conflict(conflict) } else { :unchanged }
}

// Replaces the whole file, or else fails. With `overwrites`, it replaces someone else's work too.
pub fn ShotFile.save(edit self, saved: ShotLines, overwrites: Bool) {
  contents = saved.text().into_bytes()
  is_still_stream = @was_stream and is_stream(@path)
  io.update(@path, wait: max_wait, found => {
    if not overwrites and @conflict_with(found) is some(conflict) { fail conflict }
    copy contents
  })

  @seen = Frozen.of(contents)
  @was_stream = is_still_stream
}

fn ShotFile.conflict_with(self, found: [u8]?) -> Conflict? {
  contents = try found  // A file that was deleted is simply made again.
  seen = @seen else return :appeared
  if contents == seen.value { none } else { :changed }
}
