// The file that a shot is kept in, which other people may change at any time.
import io
import ./picks { Picks }

// The screen is frozen during a save, so it can't wait forever for another picker's to finish.
const max_wait = 5s

// What has happened to the file since it was last read or saved here.
pub type Conflict = appeared | changed

// `seen` is what the file had when it was last read or saved here, or none if it didn't exist.
pub type ShotFile { path: Path, seen: Frozen<List<u8>>? }

pub fn open(path: Path) -> ShotFile {
  open_existing(path) catch io.Error { reason: :missing, .. } { ShotFile { path, seen: none } }
}

pub fn open_existing(path: Path) -> ShotFile { ShotFile { path, seen: Frozen.of(io.read(path)) } }

// A file that doesn't exist yet has no names and no level.
pub fn ShotFile.parse(self) -> Picks {
  contents = @seen else return Picks {}
  picks.parse(@path.display(), contents.value)
}

// Replaces the whole file, or else fails. With `overwrites`, it replaces someone else's work too.
pub fn ShotFile.save(edit self, saved: Picks, overwrites: Bool) {
  contents = saved.text().into_bytes()
  io.update(@path, wait: max_wait, found => {
    if not overwrites and @conflict_with(found) is some(conflict) { fail conflict }
    copy contents
  })

  @seen = Frozen.of(contents)
}

fn ShotFile.conflict_with(self, found: [u8]?) -> Conflict? {
  contents = try found  // A file that was deleted is simply made again.
  seen = @seen else return :appeared
  if contents == seen.value { none } else { :changed }
}
