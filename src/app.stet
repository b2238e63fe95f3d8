// The program's state, and what the animator can do to it. This module knows nothing about the
// screen.
import io
import ./browser { Browser }
import ./catalog { Catalog, Lod }
import ./planned_shot { PlannedShot }
import ./selection { Mark, Selection }
import ./shot { Shot }
import ./shot_file { Conflict, ShotFile }
import ./shot_lines { ShotLines }

pub type FileFailure =
  | conflict(Conflict)  // A save was refused, and she's offered an overwrite.
  | stale(Conflict)     // She has nothing to save, and has to reopen the shot to print it.
  | unwritable(io.Error)
  | unreadable(io.Error)

pub type App {
  pub browser: Browser,
  pub is_typing: Bool = false,
  // A position among the structures that are on show.
  pub cursor: Size = 0,
  // How far the preview of the report is scrolled to the right.
  pub preview_column: Size = 0,
  pub readonly planned: Frozen<PlannedShot>,
  // The selections before this one, oldest first.
  history: List<Frozen<Selection>> = [],
  // This is none if she didn't name one.
  pub readonly file: ShotFile? = none,
  // The shot as it was last opened or saved.
  pub readonly saved: Frozen<Shot>,
  // Why the last key couldn't save or print.
  pub readonly file_failure: FileFailure? = none,
  // Whether the key before that one couldn't save because of a conflict.
  pub readonly may_overwrite: Bool = false,
  // Says what the last key did.
  pub notice: Text = "",
  pub is_confirming_quit: Bool = false,
  pub wants_print: Bool = false,
}
  claim every method { identical(@planned.shot.studio, old @planned.shot.studio) }

  // No key changes the unknown names, or the files that she asked for.
  claim every method {
    @planned.shot.unknown.value == old @planned.shot.unknown.value
  }
  claim every method {
    @planned.shot.use_lines.value == old @planned.shot.use_lines.value
  }

  // Only a save changes what counts as saved.
  claim every method except [save, prepare_to_print] { identical(@saved, old @saved) }

  // Only d changes the level of detail.
  claim every method except [next_lod, change_shot] { @planned.shot.lod == old @planned.shot.lod }

pub fn App.shot(self) -> read Shot { @planned.shot }

// Whether one u would lead back to `earlier`, or else the selection is the same and no step was
// added.
spec fn App.can_return_to(self, earlier: App) -> Bool {
  if @shot().selection == earlier.shot().selection { return @history == earlier.history }
  @history.size == earlier.history.size + 1
    and @history[..earlier.history.size] == earlier.history
    and @history[earlier.history.size].value == earlier.shot().selection
}

pub fn App.new(take studio: Catalog, lines: ShotLines = ShotLines {}) -> App {
  claim identical(result.shot(), Shot.from_lines(studio, lines))
  claim result.history.is_empty() and identical(result.saved.value, result.shot())

  // Whatever the other lines say, no file has a structure that one of them excludes.
  claim every line in lines.mark_lines {
    every file in result.planned.plan.assets.files {
      every id in studio.models[file].structures {
        not (line.is_excluded and studio.structures[id].is_called(line.name))
      }
    }
  }

  browser = Browser.new(studio)
  shot = Shot.from_lines(studio, lines)
  notice = opening_notice(shot.unknown.value.size)
  App { browser, planned: Frozen.of(PlannedShot.new(shot)), saved: Frozen.of(shot), notice }
}

pub fn App.open(take studio: Catalog, take file: ShotFile) -> App {
  opened = file.parse()
  App { ..App.new(studio, opened), file }
}

fn opening_notice(unknown_count: Size) -> Text {
  if unknown_count == 0 { return "" }
  "{unknown_count.with_noun("name is", "names are")} not in the catalog."
}

// Called before each key. A message lasts for one key, and so does its offer to overwrite.
pub fn App.start_key(edit self) {
  @may_overwrite = @file_failure is some(:conflict(_))
  @file_failure = none
  @notice.clear()
}

pub fn App.save(edit self, overwrites: Bool) {
  // Her marks and her steps to undo stay as they are, even if it fails.
  claim identical(@planned, old @planned) and @history == old @history

  // It writes the current shot, which counts as saved only if that succeeded.
  claim before ShotFile.save(_, written, is_forced) {
    written == (old self).shot().to_lines() and is_forced == overwrites
  }

  claim if ShotFile.save returned _ {
    identical(@saved.value, @shot())
  } else {
    identical(@saved, old @saved)
  }

  edit file = @file else {
    @notice = "To save, name a file when you start: picker CATALOG SHOT"
    return
  }

  file.save(@planned.shot.to_lines(), overwrites) catch e {
    @file_failure = match e {
      Conflict(conflict) => :conflict(conflict)
      io.Error(error) => :unwritable(error)
    }

    return
  }

  @saved = Frozen.of(@shot())
  @notice = if overwrites { "Saved the shot, and overwrote its file." } else { "Saved the shot." }
}

// Makes sure that the shot's file has this shot, or else notes why not and returns false.
pub fn App.prepare_to_print(edit self) -> Bool {
  claim identical(@planned, old @planned) and @history == old @history
  claim ShotFile.save returned _ or identical(@saved, old @saved)

  // With nothing unsaved, a refusal is never an offer to overwrite.
  claim result or (old self).is_unsaved() or @file_failure is not some(:conflict(_))

  if @is_unsaved() {
    @save(overwrites: false)
    return not @is_unsaved()
  }

  file = @file else return true
  status = file.status() catch error {
    @file_failure = :unreadable(error)
    return false
  }

  match status {
    :unchanged => return true
    :conflict(conflict) => @file_failure = :stale(conflict)
    :deleted => {
      @save(overwrites: false)

      // Someone else may have just made the file again.
      if @file_failure is some(:conflict(conflict)) { @file_failure = :stale(conflict) }
    }
  }

  @file_failure is none
}

// Marks all the structures that are on show. Including them leaves any exclusions in place.
pub fn App.mark_branch(edit self, mark: Mark) {
  claim @shot().selection.marks.size == (old self).shot().selection.marks.size
  claim every id, was in (old self).shot().selection.marks {
    is_kept = not (old self).browser.shows((old self).shot().studio.value, id)
      or (mark is :included and was is :excluded)
    @shot().mark_of(id) == if is_kept { was } else { mark }
  }

  // Rule 7: nothing that she excluded comes back, unless she clears it.
  claim every id: Size {
    if (old self).shot().mark_of(id) == :excluded and mark is not :unmarked {
      @shot().mark_of(id) == :excluded
    }
  }

  // Rule 8: with one side chosen, the other side's marks stay as they are.
  claim every id, structure in (old self).shot().studio.structures {
    if (old self).browser.side is some(chosen) and structure.side is some(own) and own != chosen {
      @shot().mark_of(id) == (old self).shot().mark_of(id)
    }
  }

  claim @can_return_to(old self)

  listed = @browser.listed(@shot().studio.value)
  var next = @shot().selection
  if mark is :included { next.include_branch(listed) } else { next.set(listed, mark) }

  kept = listed.count(id => next.marks[id] != mark)
  count = (listed.size - kept).with_noun("structure", "structures")
  @notice = "{past_tense(mark)} {count}."
  if kept > 0 {
    @notice.add(" Still excluded: {kept}. Press c then i to include them.")
  }

  @change_selection(next)
}

// Marks one structure, even if it was excluded.
pub fn App.mark_structure(edit self, structure: Size, mark: Mark) {
  claim every id: Size {
    @shot().mark_of(id) == if id == structure { some(mark) } else { (old self).shot().mark_of(id) }
  }

  claim @can_return_to(old self)

  var next = @shot().selection
  next.set([structure], mark)
  @notice = "{past_tense(mark)} {@shot().studio.structures[structure].name}."
  @change_selection(next)
}

// Goes to the next coarser level of detail, or from the coarsest to the finest.
pub fn App.next_lod(edit self) {
  claim @shot().selection == (old self).shot().selection and @history == old @history

  lods = @shot().studio.lods()
  next = lods.first_where(lod => lod > @shot().lod) else lods.first() else return
  @change_shot(@shot().selection, next)
}

pub fn App.undo(edit self) {
  claim if (old @history).last() is some(earlier) {
    @shot().selection == earlier.value and @history == (old @history)[..(old @history).size - 1]
  } else {
    @shot().selection == (old self).shot().selection and @history.is_empty()
  }

  earlier = @history.pop() else {
    @notice = "There's nothing to undo."
    return
  }

  @notice = "Undid the last change to the selection."
  @change_shot(earlier.value, @shot().lod)
}

pub fn App.is_unsaved(self) -> Bool {
  @file is not none and (@shot().selection != @saved.selection or @shot().lod != @saved.lod)
}

// Whether q has to ask first.
pub fn App.has_work_to_lose(self) -> Bool {
  // If not, she has no marks, or the marks and the level are those that she opened or saved.
  claim result
    or if @file is none {
      every mark in @shot().selection.marks { mark is :unmarked }
    } else {
      @shot().selection.marks == @saved.selection.marks and @shot().lod == @saved.lod
    }

  if @file is none { @has_marks() } else { @is_unsaved() }
}

pub fn App.has_marks(self) -> Bool {
  claim result == (@shot().selection.marks.has(:included) or @shot().selection.marks.has(:excluded))

  @shot().selection.marks.any(mark => mark is not :unmarked)
}

fn App.change_selection(edit self, take next: Selection) {
  if next == @shot().selection { return }
  @history.push(Frozen.of(@shot().selection))
  @change_shot(next, @shot().lod)
}

fn App.change_shot(edit self, take selection: Selection, lod: Lod) {
  @planned = Frozen.of(PlannedShot.new(@shot().changed_to(selection, lod)))
}

table past_tense(mark: Mark) -> Str {
  :included => "Included"
  :excluded => "Excluded"
  :unmarked => "Cleared"
}
