// What the picker says about the last key.
import ./selection { Mark }
import ./shot_file { Problem }

pub type Notice =
  | blank
  | unknown_names(Size)
  | marked_branch(Mark, count: Int, still_excluded: Int)
  | marked_structure(Mark, name: Text)
  | undone
  | nothing_to_undo
  | no_file
  | saved
  | overwritten
  | not_saved(Problem)    // She pressed w, or p with the shot unsaved.
  | not_printed(Problem)  // She pressed p with nothing unsaved, so reopening would lose nothing.

pub fn Notice.is_warning(self) -> Bool { self is :not_saved(_) | :not_printed(_) }

pub fn Notice.offers_overwrite(self) -> Bool { self is :not_saved(:appeared | :changed) }

pub fn Notice.message(self) -> Text {
  match self {
    :blank => ""
    :unknown_names(count) => "{count.with_noun("name is", "names are")} not in the catalog."
    :marked_branch(mark, count, still_excluded) => {
      done = "{past_tense(mark)} {count.with_noun("structure", "structures")}."
      if still_excluded == 0 { return done }
      "{done} Still excluded: {still_excluded}. Press c then i to include them."
    }
    :marked_structure(mark, name) => "{past_tense(mark)} {name}."
    :undone => "Undid the last change to the selection."
    :nothing_to_undo => "There's nothing to undo."
    :no_file => "To save, name a file when you start: picker CATALOG SHOT"
    :saved => "Saved the shot."
    :overwritten => "Saved the shot, and overwrote its file."
    :not_saved(problem) | :not_printed(problem) => match problem {
      :appeared => @conflict_message("appeared")
      :changed => @conflict_message("changed")
      :unreadable(error) => "The shot can't be read: {error.reason}."
      :unwritable(error) => "The shot can't be saved: {error.reason}."
    }
  }
}

fn Notice.conflict_message(self, news: Str) -> Text {
  if @offers_overwrite() {
    "The shot can't be saved: its file has {news}. Press w to overwrite it."
  } else {
    "The shot's file has {news}. Quit and reopen it."
  }
}

table past_tense(mark: Mark) -> Str {
  :included => "Included"
  :excluded => "Excluded"
  :unmarked => "Cleared"
}
