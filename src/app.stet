// The program's state. It joins the parts that do the work, and keeps what they say about each key.
import ./browser { Browser }
import ./catalog { Catalog }
import ./editor { Editor }
import ./notice { Notice }
import ./saver { Saver }
import ./selection { Mark }
import ./shot { Shot }
import ./shot_file { ShotFile }
import ./shot_lines { ShotLines }

// What only the view uses. None of it is part of the shot.
pub data Screen {
  is_typing: Bool = false,
  is_confirming_quit: Bool = false,
  // A position among the structures that are on show.
  cursor: Size = 0,
  // How far the preview of the report is scrolled to the right.
  preview_column: Size = 0,
}

pub type App {
  pub screen: Screen = Screen {},
  pub browser: Browser,
  pub readonly editor: Editor,
  // This is none if she didn't name a file.
  pub readonly saver: Saver? = none,
  // What the last key did, and what the one before it did.
  pub readonly notice: Notice,
  earlier_notice: Notice = :blank,
  pub wants_print: Bool = false,
}
  // No key changes the catalog, the unknown names or the `use` lines.
  claim every method {
    now = @editor.planned.shot
    was = old @editor.planned.shot
    identical(now.studio, was.studio)
      and now.unknown.value == was.unknown.value
      and now.use_lines.value == was.use_lines.value
  }

  // Only a save changes what counts as saved.
  claim every method {
    ShotFile.save returned _ or identical(@saver?.saved, old @saver?.saved)
  }

  // Only d changes the level of detail.
  claim every method except [next_lod] { @editor.planned.shot.lod == old @editor.planned.shot.lod }

pub fn App.new(take studio: Catalog, lines: ShotLines = ShotLines {}) -> App {
  claim identical(result.shot(), Shot.from_lines(studio, lines))
  claim result.editor.history.is_empty()

  // Whatever the other lines say, no file has a structure that one of them excludes.
  claim every line in lines.mark_lines {
    every file in result.editor.planned.plan.assets.files {
      every id in studio.models[file].structures {
        not (line.is_excluded and studio.structures[id].is_called(line.name))
      }
    }
  }

  browser = Browser.new(studio)
  shot = Shot.from_lines(studio, lines)
  unknown_count = shot.unknown.value.size
  notice: Notice = if unknown_count == 0 { :blank } else { :unknown_names(unknown_count) }
  App { browser, editor: Editor.new(shot), notice }
}

pub fn App.open(take studio: Catalog, take file: ShotFile) -> App {
  claim if succeeds {
    result.saver is some(saver) and identical(saver.saved.value, result.shot())
  }

  opened = App.new(studio, file.parse())
  saver = Saver.new(file, opened.shot())
  App { ..opened, saver }
}

pub fn App.shot(self) -> read Shot { @editor.shot() }

// Called before each key. A notice lasts for one key, and so does its offer to overwrite.
pub fn App.start_key(edit self) { @earlier_notice = replace(edit @notice, :blank) }

pub fn App.mark_branch(edit self, mark: Mark) { @notice = @editor.mark_branch(@browser, mark) }

pub fn App.mark_structure(edit self, structure: Size, mark: Mark) {
  @notice = @editor.mark_structure(structure, mark)
}

pub fn App.next_lod(edit self) { @editor.next_lod() }

pub fn App.undo(edit self) { @notice = @editor.undo() }

pub fn App.save(edit self) {
  // It writes the current shot. Her marks and her steps to undo stay as they are, even if it fails.
  claim never uses files except [Saver.write]
  claim before Saver.write(_, shot, _) { identical(shot, (old self).shot()) }
  claim identical(@editor, old @editor)

  edit saver = @saver else {
    @notice = :no_file
    return
  }

  @notice = saver.save(@editor.shot(), overwrites: @earlier_notice.offers_overwrite())
}

// Returns whether the list may be printed.
pub fn App.prepare_to_print(edit self) -> Bool {
  claim before Saver.write(_, shot, _) { identical(shot, (old self).shot()) }
  claim identical(@editor, old @editor)
  claim result or (old self).is_unsaved() or not @notice.offers_overwrite()

  edit saver = @saver else return true
  @notice = saver.prepare_to_print(@editor.shot())
  not @notice.is_warning()
}

pub fn App.is_unsaved(self) -> Bool { @saver is some(saver) and saver.is_unsaved(@shot()) }

// Whether q has to ask first.
pub fn App.has_work_to_lose(self) -> Bool {
  // If not, she has no marks, or the marks and the level are those that she opened or saved.
  claim result
    or if @saver is some(saver) {
      @shot().selection.marks == saver.saved.selection.marks and @shot().lod == saver.saved.lod
    } else {
      every mark in @shot().selection.marks { mark is :unmarked }
    }

  if @saver is none { @shot().selection.has_marks() } else { @is_unsaved() }
}
