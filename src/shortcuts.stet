// The keys that work in any panel, the answers to the question about quitting, and the keys that
// several panels share.
import extra/term_ui as ui
import ./app { App }
import ./editor { Editor }
import ./saver { Saver }
import ./selection { Mark }
import ./shot_file { ShotFile }

// The help line lists the keys in this order.
pub fn handle(edit app: App) {
  // Of these keys, only u changes her marks.
  claim app.shot().selection == (old app).shot().selection
    or ui.is_pressed(:char('u')) returned true

  search_keys(edit app)
  side_key(edit app)
  detail_and_undo_keys(edit app)
  save_key(edit app)
  print_key(edit app)
  quit_key(edit app)
}

// While she types, the input in top_line.stet has these keys.
fn search_keys(edit app: App) {
  if app.screen.is_typing { return }
  if ui.is_pressed(:escape) { app.browser.search_for("") }
  if ui.is_pressed(:char('/')) {
    app.browser.search_for("")
    app.screen.is_typing = true
    ui.focus("search")
  }
}

fn side_key(edit app: App) {
  if ui.is_pressed(:char('s'), help: "side") { app.browser.next_side() }
}

fn detail_and_undo_keys(edit app: App) {
  // d and u reach the code that's proved for them.
  claim not ui.is_pressed(:char('d')) returned true or Editor.next_lod called
  claim not ui.is_pressed(:char('u')) returned true or Editor.undo called

  if ui.is_pressed(:char('d'), help: "detail") { app.next_lod() }
  if ui.is_pressed(:char('u'), help: "undo") { app.undo() }
}

fn save_key(edit app: App) {
  claim never uses files except [App.save]
  claim before App.save(_) { ui.is_pressed(:char('w')) returned true }

  help = if app.saver is none { "" } else { "save" }
  if ui.is_pressed(:char('w'), help: help) { app.save() }
}

fn print_key(edit app: App) {
  // p asks for the list, so that it can't just lose the selection, unless the shot's file stops it.
  claim if ui.is_pressed(:char('p')) returned true {
    app.wants_print
      or (app.saver is not none
        and not ShotFile.needs_restoring returned false
        and app.notice.is_warning()
        and ui.quit never called)
  }

  // Rule 15: it does so only once it has found the file unchanged, or has saved it.
  claim if app.wants_print and not old app.wants_print {
    app.saver is none or last ShotFile.needs_restoring returned false or ShotFile.save returned _
  }

  // p saves only an unsaved or deleted shot, never overwrites, and never quits with it unsaved.
  claim never uses files except [Saver.write, ShotFile.needs_restoring]
  claim before Saver.write(saver, shot, overwrites) {
    ui.is_pressed(:char('p')) returned true
      and (saver.is_unsaved(shot) or last ShotFile.needs_restoring returned true)
      and not overwrites
  }

  claim if ui.quit called { not app.is_unsaved() }

  if not ui.is_pressed(:char('p'), help: "print") { return }
  if not app.prepare_to_print() {
    app.screen.is_confirming_quit = false  // The question would keep w from overwriting.
    return
  }

  app.wants_print = true
  ui.quit()
}

fn quit_key(edit app: App) {
  if not ui.is_pressed(:char('q'), help: "quit") { return }
  if app.has_work_to_lose() { app.screen.is_confirming_quit = true } else { ui.quit() }
}

pub fn answer_quit_question(edit app: App) {
  claim identical(app.editor, old app.editor)

  if ui.is_pressed(:char('y'), help: "quit") { ui.quit() }
  print_key(edit app)
  if ui.is_pressed(:escape, help: "go back") or ui.is_pressed(:char('n')) {
    app.screen.is_confirming_quit = false
  }
}

// An Enter that she typed before the screen appeared arrives as Ctrl-J.
pub fn is_enter_pressed() -> Bool {
  ui.is_pressed(:enter) or ui.is_pressed(:char('j'), mods: :ctrl)
}

// Returns the mark whose key was pressed.
pub fn pressed_mark() -> Mark? {
  claim (result == :included) == (ui.is_pressed(:char('i')) returned true)
  claim (result == :excluded) == (ui.is_pressed(:char('x')) returned true)
  claim (result == :unmarked) == (ui.is_pressed(:char('c')) returned true)

  if ui.is_pressed(:char('i'), help: "include") { return :included }
  if ui.is_pressed(:char('x'), help: "exclude") { return :excluded }
  if ui.is_pressed(:char('c'), help: "clear") { return :unmarked }
  none
}
