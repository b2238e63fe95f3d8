// The program's state, and what the animator can do to it. This module knows nothing about the
// screen.
import ./browser { Browser }
import ./catalog { Catalog, Lod }
import ./planner { Plan }
import ./report
import ./selection { Mark, Selection }

// A selection and what follows from it. `report` is both the preview and what's printed, so that
// the two can't differ.
pub type Shot {
  pub readonly selection: Selection,
  pub readonly lod: Lod,
  pub readonly plan: Plan,
  pub readonly report: List<Text>,
}

fn Shot.new(studio: Catalog, take selection: Selection, lod: Lod) -> Shot {
  plan = planner.plan(studio.models, selection.marks, lod)
  Shot { report: report.lines(studio, selection.marks, lod, plan), selection, lod, plan }
}

pub type App {
  pub browser: Browser,
  pub is_typing: Bool = false,
  // A position among the structures that are on show.
  pub cursor: Size = 0,
  // How far the preview of the report is scrolled to the right.
  pub preview_column: Size = 0,
  pub readonly shot: Frozen<Shot>,
  // The selections before this one, oldest first.
  history: List<Frozen<Selection>> = [],
  // Says what the last key did.
  pub notice: Text = "",
  pub is_confirming_quit: Bool = false,
  pub wants_print: Bool = false,
}

pub fn App.new(studio: Catalog) -> App {
  // A catalog with no models has no levels, and then any will do.
  finest = studio.lods().first() else 0
  shot = Shot.new(studio, Selection.new(studio.structures.size), finest)
  App { browser: Browser.new(studio), shot: Frozen.of(shot) }
}

// Marks all the structures that are on show. Including them leaves any exclusions in place.
pub fn App.mark_branch(edit self, studio: Catalog, mark: Mark) {
  listed = @browser.listed(studio)
  var next = @shot.selection
  if mark is :included { next.include_branch(listed) } else { next.set(listed, mark) }

  kept = listed.count(id => next.marks[id] != mark)
  count = (listed.size - kept).with_noun("structure", "structures")
  @notice = "{past_tense(mark)} {count}."
  if kept > 0 {
    @notice.add(" Still excluded: {kept}. Press c to clear them.")
  }

  @change_selection(studio, next)
}

// Marks one structure, even if it was excluded.
pub fn App.mark_structure(edit self, studio: Catalog, structure: Size, mark: Mark) {
  var next = @shot.selection
  next.set([structure], mark)
  @notice = "{past_tense(mark)} {studio.structures[structure].name}."
  @change_selection(studio, next)
}

// Goes to the next coarser level of detail, or from the coarsest to the finest.
pub fn App.next_lod(edit self, studio: Catalog) {
  lods = studio.lods()
  next = lods.first_where(lod => lod > @shot.lod) else lods.first() else return
  @change_shot(studio, @shot.selection, next)
}

pub fn App.undo(edit self, studio: Catalog) {
  earlier = @history.pop() else {
    @notice = "There's nothing to undo."
    return
  }

  @notice = "Undid the last change to the selection."
  @change_shot(studio, earlier.value, @shot.lod)
}

pub fn App.has_marks(self) -> Bool { @shot.selection.marks.any(mark => mark is not :unmarked) }

fn App.change_selection(edit self, studio: Catalog, take next: Selection) {
  if next == @shot.selection { return }
  @history.push(Frozen.of(@shot.selection))
  @change_shot(studio, next, @shot.lod)
}

fn App.change_shot(edit self, studio: Catalog, take selection: Selection, lod: Lod) {
  @shot = Frozen.of(Shot.new(studio, selection, lod))
}

table past_tense(mark: Mark) -> Str {
  :included => "Included"
  :excluded => "Excluded"
  :unmarked => "Cleared"
}
