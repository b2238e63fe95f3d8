// The program's state, and what the animator can do to it. This module knows nothing about the
// screen.
import io
import ./assets
import ./browser { Browser }
import ./catalog { Catalog, Lod, Model }
import ./naming
import ./shot_lines { MarkLine, ShotLines }
import ./planner { Plan }
import ./report
import ./selection { Mark, Selection }
import ./shot_file { Conflict, ShotFile }

// A selection and what follows from it. `report` is both the preview and what's printed, so that
// the two can't differ.
pub type Shot {
  pub readonly studio: Frozen<Catalog>,
  pub readonly selection: Selection,
  // The names in the shot's file that the catalog doesn't have.
  pub readonly unknown: Frozen<List<MarkLine>>,
  // The model files that it asks for, each once and in its order, whether or not they can be used.
  pub readonly use_lines: Frozen<List<Text>>,
  pub readonly lod: Lod,
  pub readonly plan: Plan,
  pub readonly report: List<Text>,
}
  // The files and the text are always those of this selection and this level.
  claim @plan == planner.plan(
    @studio.models,
    @selection.marks,
    @lod,
    models_to_use: @studio.find_models(@use_lines.value),
  )
  claim @report
    == report.lines(@studio.value, @selection.marks, @unknown.value, @use_lines.value, @lod, @plan)
  claim @plan.assets.keeps_rules(@studio.models, @selection.marks)
  claim grants(@plan.assets.files, @use_lines.value, @studio.models, @selection.marks)
  claim every line in @unknown.value { naming.is_unknown(line.name, @studio.value) }

// Whether she gets each file that she asked for by name, unless rule 1, 2 or 5 forbids it. Only one
// that she asked for earlier can take its place.
spec fn grants(files: [Size], use_lines: [Text], models: [Model], marks: [Mark]) -> Bool {
  every line, name in use_lines {
    every file, model in models {
      model.file != name
        or files.has(file)
        or assets.has_mark(model, marks, :excluded)
        or not assets.has_mark(model, marks, :included)
        or any other, rival in models {
          files.has(other)
            and use_lines[..line].has(rival.file)
            and assets.share_structure(model, rival)
        }
    }
  }
}

fn Shot.new(
  take studio: Frozen<Catalog>,
  take selection: Selection,
  take unknown: Frozen<List<MarkLine>>,
  take use_lines: Frozen<List<Text>>,
  lod: Lod,
) -> Shot {
  proved require every line in unknown.value { naming.is_unknown(line.name, studio.value) }

  plan = planner.plan(
    studio.models,
    selection.marks,
    lod,
    models_to_use: studio.find_models(use_lines.value),
  )
  lines = report.lines(studio.value, selection.marks, unknown.value, use_lines.value, lod, plan)
  Shot { studio, selection, unknown, use_lines, lod, plan, report: lines }
}

fn Shot.open(take studio: Catalog, opened: ShotLines) -> Shot {
  // A catalog with no models has no levels, and then any will do.
  lod = opened.lod else studio.lods().first() else 0
  selection = naming.to_selection(studio, opened.mark_lines)
  unknown = naming.unknown(studio, opened.mark_lines)
  use_lines = Set.of(opened.use_lines).keys()
  Shot.new(Frozen.of(studio), selection, Frozen.of(unknown), Frozen.of(use_lines), lod)
}

// Returns what a save writes.
pub fn Shot.to_lines(self) -> ShotLines {
  // Rules 9 and 11: these names give the same marks and level again, and no unknown one is dropped.
  claim result.lod == @lod
  claim every id, mark in @selection.marks {
    if id < @studio.structures.size {
      naming.named_mark(@studio.structures[id], result.mark_lines) == mark
    }
  }

  claim result.mark_lines.last_items(@unknown.value.size) == @unknown.value
  claim result.use_lines == @use_lines.value  // Rule 11.

  mark_lines = naming.from_marks(@studio.value, @selection.marks) + @unknown.value
  ShotLines { lod: @lod, use_lines: @use_lines.value, mark_lines }
}

pub fn Shot.missing_count(self) -> Int {
  @plan.assets.missing.size + @unknown.value.count(line => not line.is_excluded)
}

// Returns the list as it's printed.
pub fn Shot.text(self) -> Text { @report.join("\n") + "\n" }

pub type FileFailure =
  | conflict(Conflict)  // A save was refused, and she's offered an overwrite.
  | stale(Conflict)     // She has nothing to save, and has to reopen the shot to print it.
  | unwritable(io.Error)
  | unreadable(io.Error)

pub type App {
  pub browser: Browser,
  pub is_typing: Bool = false,
  // A position among the structures that are on show.
  pub cursor: Size = 0,
  // How far the preview of the report is scrolled to the right.
  pub preview_column: Size = 0,
  pub readonly shot: Frozen<Shot>,
  // The selections before this one, oldest first.
  history: List<Frozen<Selection>> = [],
  // This is none if she didn't name one.
  pub readonly file: ShotFile? = none,
  // The shot as it was last opened or saved.
  pub readonly saved: Frozen<Shot>,
  // Why the last key couldn't save or print.
  pub readonly file_failure: FileFailure? = none,
  // Whether the key before that one couldn't save because of a conflict.
  pub readonly may_overwrite: Bool = false,
  // Says what the last key did.
  pub notice: Text = "",
  pub is_confirming_quit: Bool = false,
  pub wants_print: Bool = false,
}
  claim every method { identical(@shot.studio, old @shot.studio) }

  // No key changes the unknown names, or the files that she asked for.
  claim every method { @shot.unknown.value == old @shot.unknown.value }
  claim every method { @shot.use_lines.value == old @shot.use_lines.value }

  // Only a save changes what counts as saved.
  claim every method except [save, prepare_to_print] { identical(@saved, old @saved) }

  // Only d changes the level of detail.
  claim every method except [next_lod, change_shot] { @shot.lod == old @shot.lod }

// Returns a structure's mark, or none if there's no such structure.
pub spec fn App.mark_of(self, id: Int) -> Mark? { @shot.selection.marks.get(id) }

// Whether one u would lead back to `earlier`, or else the selection is the same and no step was
// added.
spec fn App.can_return_to(self, earlier: App) -> Bool {
  if @shot.selection == earlier.shot.selection { return @history == earlier.history }
  @history.size == earlier.history.size + 1
    and @history[..earlier.history.size] == earlier.history
    and @history[earlier.history.size].value == earlier.shot.selection
}

pub fn App.new(take studio: Catalog, opened: ShotLines = ShotLines {}) -> App {
  claim identical(result.shot.studio.value, studio)
  claim result.shot.selection.marks.size == studio.structures.size
  claim if opened.mark_lines.is_empty() {
    every mark in result.shot.selection.marks { mark is :unmarked }
  }

  claim result.history.is_empty() and identical(result.saved, result.shot)

  // Rule 10: each name marks what it stands for, or else is kept.
  claim every id, structure in studio.structures {
    result.mark_of(id) == naming.named_mark(structure, opened.mark_lines)
  }

  claim every line in opened.mark_lines {
    if naming.is_unknown(line.name, studio) { naming.is_kept(line, result.shot.unknown.value) }
  }

  // Whatever the other lines say, no file has a structure that one of them excludes.
  claim every line in opened.mark_lines {
    every file in result.shot.plan.assets.files {
      every id in studio.models[file].structures {
        not (line.is_excluded and studio.structures[id].is_called(line.name))
      }
    }
  }

  // Rule 11: it keeps each `use` line, once, and adds none.
  claim every file: Text {
    result.shot.use_lines.value.has(file) == opened.use_lines.has(file)
  }

  claim result.shot.use_lines.value.all_distinct(file => file)

  // It starts at the shot's level, or else at the finest that the catalog has.
  claim if opened.lod is some(lod) {
    result.shot.lod == lod
  } else {
    every model in studio.models { result.shot.lod <= model.lod }
      and (studio.models.is_empty() or any model in studio.models { model.lod == result.shot.lod })
  }

  browser = Browser.new(studio)
  shot = Frozen.of(Shot.open(studio, opened))
  App { browser, shot, saved: shot, notice: opening_notice(shot.unknown.value.size) }
}

pub fn App.open(take studio: Catalog, take file: ShotFile) -> App {
  opened = file.parse()
  App { ..App.new(studio, opened), file }
}

fn opening_notice(unknown_count: Size) -> Text {
  if unknown_count == 0 { return "" }
  "{unknown_count.with_noun("name is", "names are")} not in the catalog."
}

// Called before each key. A message lasts for one key, and so does its offer to overwrite.
pub fn App.start_key(edit self) {
  @may_overwrite = @file_failure is some(:conflict(_))
  @file_failure = none
  @notice.clear()
}

pub fn App.save(edit self, overwrites: Bool) {
  // Her marks and her steps to undo stay as they are, even if it fails.
  claim identical(@shot, old @shot) and @history == old @history

  // It writes the current shot, which counts as saved only if that succeeded.
  claim before ShotFile.save(_, written, is_forced) {
    written == (old self).shot.to_lines() and is_forced == overwrites
  }

  claim if ShotFile.save returned _ {
    identical(@saved, @shot)
  } else {
    identical(@saved, old @saved)
  }

  edit file = @file else {
    @notice = "To save, name a file when you start: picker CATALOG SHOT"
    return
  }

  file.save(@shot.to_lines(), overwrites) catch e {
    @file_failure = match e {
      Conflict(conflict) => :conflict(conflict)
      io.Error(error) => :unwritable(error)
    }

    return
  }

  @saved = @shot
  @notice = if overwrites { "Saved the shot, and overwrote its file." } else { "Saved the shot." }
}

// Makes sure that the shot's file has this shot, or else notes why not and returns false.
pub fn App.prepare_to_print(edit self) -> Bool {
  claim identical(@shot, old @shot) and @history == old @history
  claim ShotFile.save returned _ or identical(@saved, old @saved)

  // With nothing unsaved, a refusal is never an offer to overwrite.
  claim result or (old self).is_unsaved() or @file_failure is not some(:conflict(_))

  if @is_unsaved() {
    @save(overwrites: false)
    return not @is_unsaved()
  }

  file = @file else return true
  status = file.status() catch error {
    @file_failure = :unreadable(error)
    return false
  }

  match status {
    :unchanged => return true
    :conflict(conflict) => @file_failure = :stale(conflict)
    :deleted => {
      @save(overwrites: false)

      // Someone else may have just made the file again.
      if @file_failure is some(:conflict(conflict)) { @file_failure = :stale(conflict) }
    }
  }

  @file_failure is none
}

// Marks all the structures that are on show. Including them leaves any exclusions in place.
pub fn App.mark_branch(edit self, mark: Mark) {
  claim @shot.selection.marks.size == (old self).shot.selection.marks.size
  claim every id, was in (old self).shot.selection.marks {
    is_kept = not (old self).browser.shows((old self).shot.studio.value, id)
      or (mark is :included and was is :excluded)
    @mark_of(id) == if is_kept { was } else { mark }
  }

  // Rule 7: nothing that she excluded comes back, unless she clears it.
  claim every id: Size {
    if (old self).mark_of(id) == :excluded and mark is not :unmarked { @mark_of(id) == :excluded }
  }

  // Rule 8: with one side chosen, the other side's marks stay as they are.
  claim every id, structure in (old self).shot.studio.structures {
    if (old self).browser.side is some(chosen) and structure.side is some(own) and own != chosen {
      @mark_of(id) == (old self).mark_of(id)
    }
  }

  claim @can_return_to(old self)

  listed = @browser.listed(@shot.studio.value)
  var next = @shot.selection
  if mark is :included { next.include_branch(listed) } else { next.set(listed, mark) }

  kept = listed.count(id => next.marks[id] != mark)
  count = (listed.size - kept).with_noun("structure", "structures")
  @notice = "{past_tense(mark)} {count}."
  if kept > 0 {
    @notice.add(" Still excluded: {kept}. Press c then i to include them.")
  }

  @change_selection(next)
}

// Marks one structure, even if it was excluded.
pub fn App.mark_structure(edit self, structure: Size, mark: Mark) {
  claim every id: Size {
    @mark_of(id) == if id == structure { some(mark) } else { (old self).mark_of(id) }
  }

  claim @can_return_to(old self)

  var next = @shot.selection
  next.set([structure], mark)
  @notice = "{past_tense(mark)} {@shot.studio.structures[structure].name}."
  @change_selection(next)
}

// Goes to the next coarser level of detail, or from the coarsest to the finest.
pub fn App.next_lod(edit self) {
  claim @shot.selection == old @shot.selection and @history == old @history

  lods = @shot.studio.lods()
  next = lods.first_where(lod => lod > @shot.lod) else lods.first() else return
  @change_shot(@shot.selection, next)
}

pub fn App.undo(edit self) {
  claim if (old @history).last() is some(earlier) {
    @shot.selection == earlier.value and @history == (old @history)[..(old @history).size - 1]
  } else {
    @shot.selection == old @shot.selection and @history.is_empty()
  }

  earlier = @history.pop() else {
    @notice = "There's nothing to undo."
    return
  }

  @notice = "Undid the last change to the selection."
  @change_shot(earlier.value, @shot.lod)
}

pub fn App.is_unsaved(self) -> Bool {
  @file is not none and (@shot.selection != @saved.selection or @shot.lod != @saved.lod)
}

// Whether q has to ask first.
pub fn App.has_work_to_lose(self) -> Bool {
  // If not, she has no marks, or the marks and the level are those that she opened or saved.
  claim result
    or if @file is none {
      every mark in @shot.selection.marks { mark is :unmarked }
    } else {
      @shot.selection.marks == @saved.selection.marks and @shot.lod == @saved.lod
    }

  if @file is none { @has_marks() } else { @is_unsaved() }
}

pub fn App.has_marks(self) -> Bool {
  claim result == (@shot.selection.marks.has(:included) or @shot.selection.marks.has(:excluded))

  @shot.selection.marks.any(mark => mark is not :unmarked)
}

fn App.change_selection(edit self, take next: Selection) {
  if next == @shot.selection { return }
  @history.push(Frozen.of(@shot.selection))
  @change_shot(next, @shot.lod)
}

fn App.change_shot(edit self, take selection: Selection, lod: Lod) {
  @shot = Frozen.of(Shot.new(@shot.studio, selection, @shot.unknown, @shot.use_lines, lod))
}

table past_tense(mark: Mark) -> Str {
  :included => "Included"
  :excluded => "Excluded"
  :unmarked => "Cleared"
}
