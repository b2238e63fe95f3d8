// The file that a shot is kept in.
import io
import ./picks { Picks }

// `seen` is what the file had when it was last read or saved here, or none if it didn't exist.
pub type ShotFile { path: Path, seen: Frozen<List<u8>>? }

pub fn open(path: Path) -> ShotFile {
  open_existing(path) catch io.Error { reason: :missing, .. } { ShotFile { path, seen: none } }
}

pub fn open_existing(path: Path) -> ShotFile { ShotFile { path, seen: Frozen.of(io.read(path)) } }

// A file that doesn't exist yet has no names and no level.
pub fn ShotFile.parse(self) -> Picks {
  contents = @seen else return Picks {}
  picks.parse(@path.display(), contents.value)
}
