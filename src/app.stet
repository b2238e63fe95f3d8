// The program's state, and what the animator can do to it. This module knows nothing about the
// screen.
import ./browser { Browser }
import ./catalog { Catalog, Lod }
import ./planner { Plan }
import ./report
import ./selection { Mark, Selection }

// A selection and what follows from it. `report` is both the preview and what's printed, so that
// the two can't differ.
pub type Shot {
  pub readonly studio: Frozen<Catalog>,
  pub readonly selection: Selection,
  pub readonly lod: Lod,
  pub readonly plan: Plan,
  pub readonly report: List<Text>,
}
  // The files and the text are always those of this selection and this level.
  claim @plan == planner.plan(@studio.models, @selection.marks, @lod)
  claim @report == report.lines(@studio.value, @selection.marks, @lod, @plan)
  claim @plan.assets.keeps_rules(@studio.models, @selection.marks)

fn Shot.new(take studio: Frozen<Catalog>, take selection: Selection, lod: Lod) -> Shot {
  plan = planner.plan(studio.models, selection.marks, lod)
  lines = report.lines(studio.value, selection.marks, lod, plan)
  Shot { studio, selection, lod, plan, report: lines }
}

// Returns the list as it's printed.
pub fn Shot.text(self) -> Text { @report.join("\n") + "\n" }

pub type App {
  pub browser: Browser,
  pub is_typing: Bool = false,
  // A position among the structures that are on show.
  pub cursor: Size = 0,
  // How far the preview of the report is scrolled to the right.
  pub preview_column: Size = 0,
  pub readonly shot: Frozen<Shot>,
  // The selections before this one, oldest first.
  history: List<Frozen<Selection>> = [],
  // Says what the last key did.
  pub notice: Text = "",
  pub is_confirming_quit: Bool = false,
  pub wants_print: Bool = false,
}

pub fn App.new(take studio: Catalog) -> App {
  // A catalog with no models has no levels, and then any will do.
  finest = studio.lods().first() else 0
  browser = Browser.new(studio)
  selection = Selection.new(studio.structures.size)
  App { browser, shot: Frozen.of(Shot.new(Frozen.of(studio), selection, finest)) }
}

// Marks all the structures that are on show. Including them leaves any exclusions in place.
pub fn App.mark_branch(edit self, mark: Mark) {
  listed = @browser.listed(@shot.studio.value)
  var next = @shot.selection
  if mark is :included { next.include_branch(listed) } else { next.set(listed, mark) }

  kept = listed.count(id => next.marks[id] != mark)
  count = (listed.size - kept).with_noun("structure", "structures")
  @notice = "{past_tense(mark)} {count}."
  if kept > 0 {
    @notice.add(" Still excluded: {kept}. Press c to clear them.")
  }

  @change_selection(next)
}

// Marks one structure, even if it was excluded.
pub fn App.mark_structure(edit self, structure: Size, mark: Mark) {
  var next = @shot.selection
  next.set([structure], mark)
  @notice = "{past_tense(mark)} {@shot.studio.structures[structure].name}."
  @change_selection(next)
}

// Goes to the next coarser level of detail, or from the coarsest to the finest.
pub fn App.next_lod(edit self) {
  lods = @shot.studio.lods()
  next = lods.first_where(lod => lod > @shot.lod) else lods.first() else return
  @change_shot(@shot.selection, next)
}

pub fn App.undo(edit self) {
  earlier = @history.pop() else {
    @notice = "There's nothing to undo."
    return
  }

  @notice = "Undid the last change to the selection."
  @change_shot(earlier.value, @shot.lod)
}

pub fn App.has_marks(self) -> Bool { @shot.selection.marks.any(mark => mark is not :unmarked) }

fn App.change_selection(edit self, take next: Selection) {
  if next == @shot.selection { return }
  @history.push(Frozen.of(@shot.selection))
  @change_shot(next, @shot.lod)
}

fn App.change_shot(edit self, take selection: Selection, lod: Lod) {
  @shot = Frozen.of(Shot.new(@shot.studio, selection, lod))
}

table past_tense(mark: Mark) -> Str {
  :included => "Included"
  :excluded => "Excluded"
  :unmarked => "Cleared"
}
