// The program's state, and what the animator can do to it. This module knows nothing about the
// screen.
import ./browser { Browser }
import ./catalog { Catalog, Lod }
import ./notice { Notice }
import ./planned_shot { PlannedShot }
import ./saver { Saver }
import ./selection { Mark, Selection }
import ./shot { Shot }
import ./shot_file { ShotFile }
import ./shot_lines { ShotLines }

pub type App {
  pub browser: Browser,
  pub is_typing: Bool = false,
  // A position among the structures that are on show.
  pub cursor: Size = 0,
  // How far the preview of the report is scrolled to the right.
  pub preview_column: Size = 0,
  pub readonly planned: Frozen<PlannedShot>,
  // The selections before this one, oldest first.
  history: List<Frozen<Selection>> = [],
  // This is none if she didn't name a file.
  pub readonly saver: Saver?,
  // What the last key did, and what the one before it did.
  pub readonly notice: Notice,
  earlier_notice: Notice = :blank,
  pub is_confirming_quit: Bool = false,
  pub wants_print: Bool = false,
}
  claim every method { identical(@planned.shot.studio, old @planned.shot.studio) }

  // No key changes the unknown names, or the files that she asked for.
  claim every method {
    @planned.shot.unknown.value == old @planned.shot.unknown.value
  }
  claim every method {
    @planned.shot.use_lines.value == old @planned.shot.use_lines.value
  }

  // Only a save changes what counts as saved.
  claim every method except [save, prepare_to_print] { identical(@saver, old @saver) }

  // Only d changes the level of detail.
  claim every method except [next_lod, change_shot] { @planned.shot.lod == old @planned.shot.lod }

pub fn App.shot(self) -> read Shot { @planned.shot }

// Whether one u would lead back to `earlier`, or else the selection is the same and no step was
// added.
spec fn App.can_return_to(self, earlier: App) -> Bool {
  if @shot().selection == earlier.shot().selection { return @history == earlier.history }
  @history.size == earlier.history.size + 1
    and @history[..earlier.history.size] == earlier.history
    and @history[earlier.history.size].value == earlier.shot().selection
}

pub fn App.new(take studio: Catalog, lines: ShotLines = ShotLines {}) -> App {
  claim identical(result.shot(), Shot.from_lines(studio, lines))
  claim result.history.is_empty()

  // Whatever the other lines say, no file has a structure that one of them excludes.
  claim every line in lines.mark_lines {
    every file in result.planned.plan.assets.files {
      every id in studio.models[file].structures {
        not (line.is_excluded and studio.structures[id].is_called(line.name))
      }
    }
  }

  browser = Browser.new(studio)
  shot = Shot.from_lines(studio, lines)
  unknown_count = shot.unknown.value.size
  notice: Notice = if unknown_count == 0 { :blank } else { :unknown_names(unknown_count) }
  App { browser, planned: Frozen.of(PlannedShot.new(shot)), saver: none, notice }
}

pub fn App.open(take studio: Catalog, take file: ShotFile) -> App {
  claim if succeeds {
    result.saver is some(saver) and identical(saver.saved.value, result.shot())
  }

  opened = App.new(studio, file.parse())
  saver = Saver.new(file, opened.shot())
  App { ..opened, saver }
}

// Called before each key. A notice lasts for one key, and so does its offer to overwrite.
pub fn App.start_key(edit self) { @earlier_notice = replace(edit @notice, :blank) }

pub fn App.save(edit self) {
  // It writes the current shot. Her marks and her steps to undo stay as they are, even if it fails.
  claim before Saver.write(_, shot, _) { identical(shot, (old self).shot()) }
  claim identical(@planned, old @planned) and @history == old @history

  edit saver = @saver else {
    @notice = :no_file
    return
  }

  @notice = saver.save(@planned.shot, overwrites: @earlier_notice.offers_overwrite())
}

// Returns whether the list may be printed.
pub fn App.prepare_to_print(edit self) -> Bool {
  claim before Saver.write(_, shot, _) { identical(shot, (old self).shot()) }
  claim identical(@planned, old @planned) and @history == old @history
  claim ShotFile.save returned _ or identical(@saver?.saved, old @saver?.saved)
  claim result or (old self).is_unsaved() or not @notice.offers_overwrite()

  edit saver = @saver else return true
  @notice = saver.prepare_to_print(@planned.shot)
  not @notice.is_warning()
}

// Marks all the structures that are on show. Including them leaves any exclusions in place.
pub fn App.mark_branch(edit self, mark: Mark) {
  claim @shot().selection.marks.size == (old self).shot().selection.marks.size
  claim every id, was in (old self).shot().selection.marks {
    is_kept = not (old self).browser.shows((old self).shot().studio.value, id)
      or (mark is :included and was is :excluded)
    @shot().mark_of(id) == if is_kept { was } else { mark }
  }

  // Rule 7: nothing that she excluded comes back, unless she clears it.
  claim every id: Size {
    if (old self).shot().mark_of(id) == :excluded and mark is not :unmarked {
      @shot().mark_of(id) == :excluded
    }
  }

  // Rule 8: with one side chosen, the other side's marks stay as they are.
  claim every id, structure in (old self).shot().studio.structures {
    if (old self).browser.side is some(chosen) and structure.side is some(own) and own != chosen {
      @shot().mark_of(id) == (old self).shot().mark_of(id)
    }
  }

  claim @can_return_to(old self)

  listed = @browser.listed(@shot().studio.value)
  var next = @shot().selection
  if mark is :included { next.include_branch(listed) } else { next.set(listed, mark) }

  kept = listed.count(id => next.marks[id] != mark)
  @notice = :marked_branch(mark, listed.size - kept, kept)
  @change_selection(next)
}

// Marks one structure, even if it was excluded.
pub fn App.mark_structure(edit self, structure: Size, mark: Mark) {
  claim every id: Size {
    @shot().mark_of(id) == if id == structure { some(mark) } else { (old self).shot().mark_of(id) }
  }

  claim @can_return_to(old self)

  var next = @shot().selection
  next.set([structure], mark)
  @notice = :marked_structure(mark, @shot().studio.structures[structure].name)
  @change_selection(next)
}

// Goes to the next coarser level of detail, or from the coarsest to the finest.
pub fn App.next_lod(edit self) {
  claim @shot().selection == (old self).shot().selection and @history == old @history

  lods = @shot().studio.lods()
  next = lods.first_where(lod => lod > @shot().lod) else lods.first() else return
  @change_shot(@shot().selection, next)
}

pub fn App.undo(edit self) {
  claim if (old @history).last() is some(earlier) {
    @shot().selection == earlier.value and @history == (old @history)[..(old @history).size - 1]
  } else {
    @shot().selection == (old self).shot().selection and @history.is_empty()
  }

  earlier = @history.pop() else {
    @notice = :nothing_to_undo
    return
  }

  @notice = :undone
  @change_shot(earlier.value, @shot().lod)
}

pub fn App.is_unsaved(self) -> Bool { @saver is some(saver) and saver.is_unsaved(@shot()) }

// Whether q has to ask first.
pub fn App.has_work_to_lose(self) -> Bool {
  // If not, she has no marks, or the marks and the level are those that she opened or saved.
  claim result
    or if @saver is some(saver) {
      @shot().selection.marks == saver.saved.selection.marks and @shot().lod == saver.saved.lod
    } else {
      every mark in @shot().selection.marks { mark is :unmarked }
    }

  if @saver is none { @shot().selection.has_marks() } else { @is_unsaved() }
}

fn App.change_selection(edit self, take next: Selection) {
  if next == @shot().selection { return }
  @history.push(Frozen.of(@shot().selection))
  @change_shot(next, @shot().lod)
}

fn App.change_shot(edit self, take selection: Selection, lod: Lod) {
  @planned = Frozen.of(PlannedShot.new(@shot().changed_to(selection, lod)))
}
