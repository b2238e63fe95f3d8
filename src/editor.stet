// Changes a shot's marks and level of detail, and keeps the steps to undo.
import ./browser { Browser }
import ./catalog { Lod }
import ./notice { Notice }
import ./planned_shot { PlannedShot }
import ./selection { Mark, Selection }
import ./shot { Shot }

pub type Editor {
  pub readonly planned: Frozen<PlannedShot>,
  // The selections before this one, oldest first.
  pub readonly history: List<Frozen<Selection>>,
}

// Whether one u would lead back to `earlier`, or else the selection is the same and no step was
// added.
spec fn Editor.can_return_to(self, earlier: Editor) -> Bool {
  if @shot().selection == earlier.shot().selection { return @history == earlier.history }
  @history.size == earlier.history.size + 1
    and @history[..earlier.history.size] == earlier.history
    and @history[earlier.history.size].value == earlier.shot().selection
}

pub fn Editor.new(take shot: Shot) -> Editor {
  Editor { planned: Frozen.of(PlannedShot.new(shot)), history: [] }
}

pub fn Editor.shot(self) -> read Shot { @planned.shot }

// Marks all the structures that are on show. Including them leaves any exclusions in place.
pub fn Editor.mark_branch(edit self, browser: Browser, mark: Mark) -> Notice {
  claim @shot().selection.marks.size == (old self).shot().selection.marks.size
  claim every id, was in (old self).shot().selection.marks {
    is_kept = not browser.shows((old self).shot().studio.value, id)
      or (mark is :included and was is :excluded)
    @shot().mark_of(id) == if is_kept { was } else { mark }
  }

  // Rule 7: nothing that she excluded comes back, unless she clears it.
  claim every id: Size {
    if (old self).shot().mark_of(id) == :excluded and mark is not :unmarked {
      @shot().mark_of(id) == :excluded
    }
  }

  // Rule 8: with one side chosen, the other side's marks stay as they are.
  claim every id, structure in (old self).shot().studio.structures {
    if browser.side is some(chosen) and structure.side is some(own) and own != chosen {
      @shot().mark_of(id) == (old self).shot().mark_of(id)
    }
  }

  claim @can_return_to(old self)

  listed = browser.listed(@shot().studio.value)
  var next = @shot().selection
  if mark is :included { next.include_branch(listed) } else { next.set(listed, mark) }

  kept = listed.count(id => next.marks[id] != mark)
  @change_selection(next)
  :marked_branch(mark, listed.size - kept, kept)
}

// Marks one structure, even if it was excluded.
pub fn Editor.mark_structure(edit self, structure: Size, mark: Mark) -> Notice {
  claim every id: Size {
    @shot().mark_of(id) == if id == structure { some(mark) } else { (old self).shot().mark_of(id) }
  }

  claim @can_return_to(old self)

  var next = @shot().selection
  next.set([structure], mark)
  @change_selection(next)
  :marked_structure(mark, @shot().studio.structures[structure].name)
}

// Goes to the next coarser level of detail, or from the coarsest to the finest.
pub fn Editor.next_lod(edit self) {
  claim @shot().selection == (old self).shot().selection and @history == old @history

  lods = @shot().studio.lods()
  next = lods.first_where(lod => lod > @shot().lod) else lods.first() else return
  @change_shot(@shot().selection, next)
}

pub fn Editor.undo(edit self) -> Notice {
  claim if (old @history).last() is some(earlier) {
    @shot().selection == earlier.value and @history == (old @history)[..(old @history).size - 1]
  } else {
    @shot().selection == (old self).shot().selection and @history.is_empty()
  }

  earlier = @history.pop() else return :nothing_to_undo
  @change_shot(earlier.value, @shot().lod)
  :undone
}

fn Editor.change_selection(edit self, take next: Selection) {
  if next == @shot().selection { return }
  @history.push(Frozen.of(@shot().selection))
  @change_shot(next, @shot().lod)
}

fn Editor.change_shot(edit self, take selection: Selection, lod: Lod) {
  @planned = Frozen.of(PlannedShot.new(@shot().changed_to(selection, lod)))
}
