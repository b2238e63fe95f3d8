// What the screen shows, and what each key does.
import unicode
import extra/term_ui as ui
import extra/tui { Run, Style }
import ./app { App }
import ./browser { Axis }
import ./editor { Editor }
import ./outline { Line, Outline }
import ./planned_shot { PlannedShot }
import ./report
import ./saver { Saver }
import ./selection { Mark }
import ./shot_file { ShotFile }
import ./tree { Tree }

const muted = Style { dim: true }
const warning = Style { color: :yellow, bold: true }
const sideways_step = 20

// This is room for "/ " before a search, and the cursor after it.
const search_margins = 3
const min_search_columns = 20 + search_margins
const settings_gap = 3
const unsaved_flag = "unsaved"
const flag_columns = settings_gap + unsaved_flag.size

// This runs again after every key, so change the state only inside a handler.
pub fn show(edit app: App) {
  claim identical(app.shot().studio, (old app).shot().studio)
  claim app.shot().lod == (old app).shot().lod or ui.is_pressed(:char('d')) returned true
  claim app.shot().selection == (old app).shot().selection
    or any ui.is_pressed(key) returned true { key is :char('i' | 'x' | 'c' | 'u') }

  // A selection is never lost to q alone.
  claim before ui.quit() {
    last App.has_work_to_lose returned false
      or any ui.is_pressed(key) returned true { key is :char('y' | 'p') }
  }

  // Rule 12: only w and p save.
  claim never uses files except [save_key, print_key]

  ui.intercept_keys(_ => {
    app.start_key()
    false
  })

  settings_line(edit app)
  ui.row(height: :fill, () => {
    ui.column(width: :percent(36), () => {
      for axis in Axis.all { tree_panel(edit app, axis) }
    })

    ui.column(width: :fill, () => {
      structure_panel(edit app)
      asset_panel(app.editor.planned.value, edit app.screen.preview_column)
    })
  })

  if ui.is_pressed(:char('s'), help: "side") { app.browser.next_side() }
  detail_and_undo_keys(edit app)
  save_key(edit app)
  print_key(edit app)
  if ui.is_pressed(:char('q'), help: "quit") {
    if app.has_work_to_lose() { app.screen.is_confirming_quit = true } else { ui.quit() }
  }

  notice_line(app)
  if app.screen.is_typing { ui.label("") } else { ui.key_help() }
  if app.screen.is_confirming_quit { quit_dialog(edit app) }
}

fn detail_and_undo_keys(edit app: App) {
  // d and u reach the code that's proved for them.
  claim not ui.is_pressed(:char('d')) returned true or Editor.next_lod called
  claim not ui.is_pressed(:char('u')) returned true or Editor.undo called

  if ui.is_pressed(:char('d'), help: "detail") { app.next_lod() }
  if ui.is_pressed(:char('u'), help: "undo") { app.undo() }
}

fn save_key(edit app: App) {
  claim never uses files except [App.save]
  claim before App.save(_) { ui.is_pressed(:char('w')) returned true }

  help = if app.saver is none { "" } else { "save" }
  if ui.is_pressed(:char('w'), help: help) { app.save() }
}

fn print_key(edit app: App) {
  // p asks for the list, so that it can't just lose the selection, unless the shot's file stops it.
  claim if ui.is_pressed(:char('p')) returned true {
    app.wants_print
      or (app.saver is not none
        and not ShotFile.needs_restoring returned false
        and app.notice.is_warning()
        and ui.quit never called)
  }

  // Rule 15: it does so only once it has found the file unchanged, or has saved it.
  claim if app.wants_print and not old app.wants_print {
    app.saver is none or last ShotFile.needs_restoring returned false or ShotFile.save returned _
  }

  // p saves only an unsaved or deleted shot, never overwrites, and never quits with it unsaved.
  claim never uses files except [Saver.write, ShotFile.needs_restoring]
  claim before Saver.write(saver, shot, overwrites) {
    ui.is_pressed(:char('p')) returned true
      and (saver.is_unsaved(shot) or last ShotFile.needs_restoring returned true)
      and not overwrites
  }

  claim if ui.quit called { not app.is_unsaved() }

  if not ui.is_pressed(:char('p'), help: "print") { return }
  if not app.prepare_to_print() {
    app.screen.is_confirming_quit = false  // The question would keep w from overwriting.
    return
  }

  app.wants_print = true
  ui.quit()
}

fn quit_dialog(edit app: App) {
  ui.dialog("quit", "Quit without printing?", () => {
    ui.text(
      if app.saver is none { "Your selection isn't saved." } else { "Your changes aren't saved." }
    )
    if ui.is_pressed(:char('y'), help: "quit") { ui.quit() }
    print_key(edit app)
    if ui.is_pressed(:escape, help: "go back") or ui.is_pressed(:char('n')) {
      app.screen.is_confirming_quit = false
    }

    ui.key_help()
  })
}

fn settings_line(edit app: App) {
  included = app.shot().selection.count(:included)
  excluded = app.shot().selection.count(:excluded)
  is_unsaved = app.is_unsaved()
  ui.row(padding: (1, 0), () => ui.with_size(height: :fixed(1), (columns, _) => {
    var settings: List<Text> = [
      if app.browser.side is some(side) { "{side.name} side" } else { "both sides" },
      "LOD {app.shot().lod}",
      "{included} included, {excluded} excluded",
    ]

    // The settings give way to a search, or else to the flag, from the right, until it has room.
    // With no search, its label still takes a column.
    has_search = app.screen.is_typing or not app.browser.search_text.is_empty()
    var room = columns - settings.sum(setting => settings_gap + setting.size)
    needed = if has_search { min_search_columns } else { 1 + flag_columns }
    while (has_search or is_unsaved) and room < needed and settings.pop() is some(hidden) {
      room += settings_gap + hidden.size
    }

    // The flag gives way only to what she has typed so far.
    typed_columns = unicode.display_width(app.browser.search_text) + search_margins
    has_flag = is_unsaved and (not has_search or typed_columns + flag_columns <= room)
    if has_flag { room -= flag_columns }

    ui.row(gap: settings_gap, () => {
      if app.screen.is_typing { search_input(edit app) } else { search_label(edit app, room) }
      for setting in settings { ui.label(setting) }
      if has_flag { ui.label(unsaved_flag, style: warning) }
    })
  }))
}

fn search_label(edit app: App, columns: Int) {
  text = app.browser.search_text
  if text.is_empty() {
    ui.label("/ to search", style: muted, width: :fill)
  } else {
    // A hint that's cut short would end in an ellipsis, as if there were more of the search.
    with_hint = "/ {text}  (Esc clears)"
    ui.label(
      if unicode.display_width(with_hint) <= columns { with_hint } else { "/ {text}" },
      width: :fill,
    )
  }

  if ui.is_pressed(:escape) { app.browser.search_for("") }
  if ui.is_pressed(:char('/')) {
    app.browser.search_for("")
    app.screen.is_typing = true
    ui.focus("search")
  }
}

// The input exists only while she types, so that Tab never lands where i and x would be letters.
fn search_input(edit app: App) {
  var typed = copy app.browser.search_text, is_done = false
  ui.row(width: :fill, gap: 1, () => {
    ui.label("/")
    is_done = ui.text_input("search", edit typed, placeholder: "name, synonym or branch")
  })

  is_canceled = ui.is_pressed(:escape)
  if is_canceled { typed.clear() }
  if typed != app.browser.search_text { app.browser.search_for(typed) }
  if is_done or is_enter_pressed() or ui.is_pressed(:down) { ui.focus("structures") }

  // The focus only arrives after the input is first drawn, so wait for it to come and go.
  has_focus = ui.has_focus("search")
  has_lost_focus = ui.has_changed("search focus", "{has_focus}") and not has_focus
  if is_canceled or has_lost_focus { app.screen.is_typing = false }
}

fn notice_line(app: App) {
  if app.screen.is_typing {
    return ui.label("Enter goes to what's found. Esc clears the search.", style: muted)
  }

  // This wraps, so that she isn't offered an overwrite in words that she can't see.
  if app.notice.is_warning() { return ui.text(app.notice.message(), style: warning) }
  if app.notice is not :blank {
    return ui.label(app.notice.message(), style: Style { color: :cyan })
  }

  ui.label("Tab goes to the next panel. → opens a branch, and ← goes back.", style: muted)
}

// An Enter that she typed before the screen appeared arrives as Ctrl-J.
fn is_enter_pressed() -> Bool {
  ui.is_pressed(:enter) or ui.is_pressed(:char('j'), mods: :ctrl)
}

// Returns the mark whose key was pressed.
fn pressed_mark() -> Mark? {
  claim (result == :included) == (ui.is_pressed(:char('i')) returned true)
  claim (result == :excluded) == (ui.is_pressed(:char('x')) returned true)
  claim (result == :unmarked) == (ui.is_pressed(:char('c')) returned true)

  if ui.is_pressed(:char('i'), help: "include") { return :included }
  if ui.is_pressed(:char('x'), help: "exclude") { return :excluded }
  if ui.is_pressed(:char('c'), help: "clear") { return :unmarked }
  none
}

// Shows the mark that these structures share, or that they differ.
fn mark_box(structures: [Size], marks: [Mark]) {
  shared = structures.first().map(id => marks[id])
  (text, style) = match shared {
    none => ("   ", muted)
    _ if structures.any(id => marks[id] != shared) => ("[~]", Style { color: :cyan })
    some(:included) => ("[+]", Style { color: :green, bold: true })
    some(:excluded) => ("[x]", Style { color: :red, bold: true })
    some(:unmarked) => ("[ ]", muted)
  }

  ui.label(text, style: style, width: :fixed(3))
}

fn tree_panel(edit app: App, axis: Axis) {
  // Rule 7: in a tree, no key but c lifts an exclusion.
  claim if not ui.is_pressed(:char('c')) returned true {
    every id: Size {
      if (old app).shot().mark_of(id) == :excluded { app.shot().mark_of(id) == :excluded }
    }
  }

  // A key in a tree marks what's on show, in the one way that `mark_branch` proves.
  claim never uses Editor.mark_structure
  claim pressed_mark called
  claim after pressed_mark returned some(mark) { Editor.mark_branch(_, _, mark) called }

  // It gives no other mark, and uses the side and the search that she was looking at.
  claim before Editor.mark_branch(_, looked_at, mark) {
    last pressed_mark returned some(pressed)
      and mark == pressed
      and looked_at.side == old app.browser.side
      and looked_at.search_text == old app.browser.search_text
  }

  studio = copy app.shot().studio  // This copies only the pointer.
  hierarchy = axis.tree(studio.value)
  listed = app.browser.listed_by_branch(studio.value, axis)
  lines = app.browser.outline(axis).lines(hierarchy)

  ui.panel(axis.title, height: :fill, () => {
    edit outline = app.browser.outline(axis)
    at = lines.find_where(line => line.branch == outline.current) else panic("it's always visible")
    moved_to = ui.list(axis.name, lines.size, at, row => ui.row(gap: 1, () => {
      structures = listed[lines[row].branch]
      title = branch_title(lines[row], outline, hierarchy)
      mark_box(structures, app.editor.shot().selection.marks)
      ui.label(title, style: Style { dim: structures.is_empty() }, width: :fill)
      ui.label("{structures.size}", style: muted)
    }))

    outline.move_to(lines[moved_to])
    if ui.is_pressed(:right) or is_enter_pressed() { outline.descend(hierarchy) }
    if ui.is_pressed(:left) { outline.ascend(hierarchy) }
    if pressed_mark() is some(mark) { app.mark_branch(mark) }
  })
}

fn branch_title(line: Line, outline: Outline, hierarchy: Tree) -> Text {
  branch = hierarchy.branches[line.branch]
  indent = " ".repeat(line.depth)
  if branch.children.is_empty() { return "{indent}  {branch.name}" }
  "{indent}{if outline.is_open(line.branch) { "▾" } else { "▸" }} {branch.name}"
}

fn structure_panel(edit app: App) {
  // A key here marks at most one structure, which is on show, with that key's mark.
  claim never uses Editor.mark_branch
  claim Editor.mark_structure.calls.size <= 1
  claim before Editor.mark_structure(_, id, mark) {
    last pressed_mark returned some(pressed)
      and mark == pressed
      and (old app).browser.shows((old app).shot().studio.value, id)
  }

  listed = app.browser.listed(app.shot().studio.value)
  title = app.browser.describe(app.shot().studio.value)

  // The title alone isn't enough, since two branches may have the same name.
  branches = Axis.all.map(axis => app.browser.outline(axis).current)
  if ui.has_changed("listing", "{branches} {title}") { app.screen.cursor = 0 }

  ui.panel(title, height: :fill, () => {
    if listed.is_empty() { ui.label("No structures here.", style: muted) }
    app.screen.cursor = ui.list("structures", listed.size, app.screen.cursor, row => {
      structure_row(listed[row], app.editor.planned.value)
    })

    if pressed_mark() is some(mark) and listed.get(app.screen.cursor) is some(structure) {
      app.mark_structure(structure, mark)
    }
  })
}

fn structure_row(id: Size, planned: PlannedShot) {
  structure = planned.shot.studio.structures[id]
  ui.row(gap: 1, () => {
    mark_box([id], planned.shot.selection.marks)
    ui.with_size(height: :fixed(1), (columns, _) => {
      // The last column has an ellipsis if the synonyms don't fit.
      name = Run { text: shortened(structure.name, columns - 1) }
      synonyms = Run { text: "  {structure.synonyms.join(", ")}", style: muted }
      ui.styled_text([name, synonyms], wraps: false)
    })

    if planned.plan.assets.missing.has(id) { ui.label("missing", style: warning) }
  })
}

// Cuts a name that's too wide before its last word, which is what tells left from right.
fn shortened(name: Str, columns: Int) -> Text {
  (start, some(last)) = name.cut_last(' ') else return name
  room = columns - unicode.display_width(last) - 1
  if room > 0 { "{unicode.truncate(start, room)} {last}" } else { name }
}

fn asset_panel(planned: PlannedShot, edit column: Size) {
  missing = planned.missing_count()
  title = report.totals(planned.plan) + if missing > 0 { ", {missing} missing" } else { "" }
  if ui.has_changed("totals", title) { column = 0 }

  ui.panel(title, height: :fill, () => {
    ui.scroll_list(
      "assets",
      planned.report.size,
      row => ui.label(planned.report[row], first_column: column),
    )
    if ui.is_pressed(:left) { column = max(column - sideways_step, 0) }
    if ui.is_pressed(:right) {
      next = column + sideways_step
      if planned.report.any(line => unicode.display_width(line) > next) { column = next }
    }
  })
}
