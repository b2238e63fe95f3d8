// Decides when a shot is saved, and knows whether it's unsaved.
import ./notice { Notice }
import ./shot { Shot }
import ./shot_file { ShotFile }

pub type Saver {
  file: ShotFile,
  // The shot as it was last opened or saved.
  pub readonly saved: Frozen<Shot>,
}
  // Only a save changes what counts as saved.
  claim every method { ShotFile.save returned _ or identical(@saved, old @saved) }

pub fn Saver.new(take file: ShotFile, opened: Shot) -> Saver {
  Saver { file, saved: Frozen.of(opened) }
}

pub fn Saver.is_unsaved(self, shot: Shot) -> Bool {
  shot.selection != @saved.selection or shot.lod != @saved.lod
}

pub fn Saver.save(edit self, shot: Shot, overwrites: Bool) -> Notice {
  claim before Saver.write(_, _, is_forced) { is_forced == overwrites }

  @write(shot, overwrites) catch problem { return :not_saved(problem) }
  if overwrites { :overwritten } else { :saved }
}

// Makes sure that the shot's file has this shot, or else returns a warning.
pub fn Saver.prepare_to_print(edit self, shot: Shot) -> Notice {
  // With nothing unsaved, a refusal is never an offer to overwrite.
  claim (old self).is_unsaved(shot) or not result.offers_overwrite()

  if @is_unsaved(shot) { return @save(shot, overwrites: false) }
  @restore(shot) catch problem { :not_printed(problem) }
}

// Saves the shot again if its file has been deleted.
fn Saver.restore(edit self, shot: Shot) -> Notice {
  if not @file.needs_restoring() { return :blank }
  @write(shot, overwrites: false)
  :saved
}

fn Saver.write(edit self, shot: Shot, overwrites: Bool) {
  // It writes this shot, which counts as saved only if that succeeded.
  claim before ShotFile.save(_, written, is_forced) {
    written == shot.to_lines() and is_forced == overwrites
  }

  claim if ShotFile.save returned _ { identical(@saved.value, shot) }

  @file.save(shot.to_lines(), overwrites)
  @saved = Frozen.of(shot)
}
