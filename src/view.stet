// Draws the screen. Each panel handles the keys that move or mark in it, and shortcuts.stet has
// those that work in any panel.
import unicode
import extra/term_ui as ui
import extra/tui { Run, Style }
import ./app { App }
import ./browser { Axis }
import ./editor { Editor }
import ./outline { Line, Outline }
import ./planned_shot { PlannedShot }
import ./report
import ./selection { Mark }
import ./shortcuts { is_enter_pressed, pressed_mark }
import ./styles { muted, warning }
import ./top_line
import ./tree { Tree }

const sideways_step = 20

// This runs again after every key, so change the state only inside a handler.
pub fn show(edit app: App) {
  claim identical(app.shot().studio, (old app).shot().studio)
  claim app.shot().lod == (old app).shot().lod or ui.is_pressed(:char('d')) returned true
  claim app.shot().selection == (old app).shot().selection
    or any ui.is_pressed(key) returned true { key is :char('i' | 'x' | 'c' | 'u') }

  // A selection is never lost to q alone.
  claim before ui.quit() {
    last App.has_work_to_lose returned false
      or any ui.is_pressed(key) returned true { key is :char('y' | 'p') }
  }

  // Rule 12: only w and p save.
  claim never uses files except [shortcuts.save_key, shortcuts.print_key]

  ui.intercept_keys(_ => {
    app.start_key()
    false
  })

  top_line.show(edit app)
  ui.row(height: :fill, () => {
    ui.column(width: :percent(36), () => {
      for axis in Axis.all { tree_panel(edit app, axis) }
    })

    ui.column(width: :fill, () => {
      structure_panel(edit app)
      asset_panel(app.editor.planned.value, edit app.screen.preview_column)
    })
  })

  shortcuts.handle(edit app)
  notice_line(app)
  if app.screen.is_typing { ui.label("") } else { ui.key_help() }
  if app.screen.is_confirming_quit { quit_dialog(edit app) }
}

fn quit_dialog(edit app: App) {
  ui.dialog("quit", "Quit without printing?", () => {
    ui.text(
      if app.saver is none { "Your selection isn't saved." } else { "Your changes aren't saved." }
    )
    shortcuts.answer_quit_question(edit app)
    ui.key_help()
  })
}

fn notice_line(app: App) {
  if app.screen.is_typing {
    return ui.label("Enter goes to what's found. Esc clears the search.", style: muted)
  }

  // This wraps, so that she isn't offered an overwrite in words that she can't see.
  if app.notice.is_warning() { return ui.text(app.notice.message(), style: warning) }
  if app.notice is not :blank {
    return ui.label(app.notice.message(), style: Style { color: :cyan })
  }

  ui.label("Tab goes to the next panel. → opens a branch, and ← goes back.", style: muted)
}

// Shows the mark that these structures share, or that they differ.
fn mark_box(structures: [Size], marks: [Mark]) {
  shared = structures.first().map(id => marks[id])
  (text, style) = match shared {
    none => ("   ", muted)
    _ if structures.any(id => marks[id] != shared) => ("[~]", Style { color: :cyan })
    some(:included) => ("[+]", Style { color: :green, bold: true })
    some(:excluded) => ("[x]", Style { color: :red, bold: true })
    some(:unmarked) => ("[ ]", muted)
  }

  ui.label(text, style: style, width: :fixed(3))
}

fn tree_panel(edit app: App, axis: Axis) {
  // Rule 7: in a tree, no key but c lifts an exclusion.
  claim if not ui.is_pressed(:char('c')) returned true {
    every id: Size {
      if (old app).shot().mark_of(id) == :excluded { app.shot().mark_of(id) == :excluded }
    }
  }

  // A key in a tree marks what's on show, in the one way that `mark_branch` proves.
  claim never uses Editor.mark_structure
  claim pressed_mark called
  claim after pressed_mark returned some(mark) { Editor.mark_branch(_, _, mark) called }

  // It gives no other mark, and uses the side and the search that she was looking at.
  claim before Editor.mark_branch(_, looked_at, mark) {
    last pressed_mark returned some(pressed)
      and mark == pressed
      and looked_at.side == old app.browser.side
      and looked_at.search_text == old app.browser.search_text
  }

  studio = copy app.shot().studio  // This copies only the pointer.
  hierarchy = axis.tree(studio.value)
  listed = app.browser.listed_by_branch(studio.value, axis)
  lines = app.browser.outline(axis).lines(hierarchy)

  ui.panel(axis.title, height: :fill, () => {
    edit outline = app.browser.outline(axis)
    at = lines.find_where(line => line.branch == outline.current) else panic("it's always visible")
    moved_to = ui.list(axis.name, lines.size, at, row => ui.row(gap: 1, () => {
      structures = listed[lines[row].branch]
      title = branch_title(lines[row], outline, hierarchy)
      mark_box(structures, app.editor.shot().selection.marks)
      ui.label(title, style: Style { dim: structures.is_empty() }, width: :fill)
      ui.label("{structures.size}", style: muted)
    }))

    outline.move_to(lines[moved_to])
    if ui.is_pressed(:right) or is_enter_pressed() { outline.descend(hierarchy) }
    if ui.is_pressed(:left) { outline.ascend(hierarchy) }
    if pressed_mark() is some(mark) { app.mark_branch(mark) }
  })
}

fn branch_title(line: Line, outline: Outline, hierarchy: Tree) -> Text {
  branch = hierarchy.branches[line.branch]
  indent = " ".repeat(line.depth)
  if branch.children.is_empty() { return "{indent}  {branch.name}" }
  "{indent}{if outline.is_open(line.branch) { "▾" } else { "▸" }} {branch.name}"
}

fn structure_panel(edit app: App) {
  // A key here marks at most one structure, which is on show, with that key's mark.
  claim never uses Editor.mark_branch
  claim Editor.mark_structure.calls.size <= 1
  claim before Editor.mark_structure(_, id, mark) {
    last pressed_mark returned some(pressed)
      and mark == pressed
      and (old app).browser.shows((old app).shot().studio.value, id)
  }

  listed = app.browser.listed(app.shot().studio.value)
  title = app.browser.describe(app.shot().studio.value)

  // The title alone isn't enough, since two branches may have the same name.
  branches = Axis.all.map(axis => app.browser.outline(axis).current)
  if ui.has_changed("listing", "{branches} {title}") { app.screen.cursor = 0 }

  ui.panel(title, height: :fill, () => {
    if listed.is_empty() { ui.label("No structures here.", style: muted) }
    app.screen.cursor = ui.list("structures", listed.size, app.screen.cursor, row => {
      structure_row(listed[row], app.editor.planned.value)
    })

    if pressed_mark() is some(mark) and listed.get(app.screen.cursor) is some(structure) {
      app.mark_structure(structure, mark)
    }
  })
}

fn structure_row(id: Size, planned: PlannedShot) {
  structure = planned.shot.studio.structures[id]
  ui.row(gap: 1, () => {
    mark_box([id], planned.shot.selection.marks)
    ui.with_size(height: :fixed(1), (columns, _) => {
      // The last column has an ellipsis if the synonyms don't fit.
      name = Run { text: shortened(structure.name, columns - 1) }
      synonyms = Run { text: "  {structure.synonyms.join(", ")}", style: muted }
      ui.styled_text([name, synonyms], wraps: false)
    })

    if planned.plan.assets.missing.has(id) { ui.label("missing", style: warning) }
  })
}

// Cuts a name that's too wide before its last word, which is what tells left from right.
fn shortened(name: Str, columns: Int) -> Text {
  (start, some(last)) = name.cut_last(' ') else return name
  room = columns - unicode.display_width(last) - 1
  if room > 0 { "{unicode.truncate(start, room)} {last}" } else { name }
}

fn asset_panel(planned: PlannedShot, edit column: Size) {
  missing = planned.missing_count()
  title = report.totals(planned.plan) + if missing > 0 { ", {missing} missing" } else { "" }
  if ui.has_changed("totals", title) { column = 0 }

  ui.panel(title, height: :fill, () => {
    ui.scroll_list(
      "assets",
      planned.report.size,
      row => ui.label(planned.report[row], first_column: column),
    )
    if ui.is_pressed(:left) { column = max(column - sideways_step, 0) }
    if ui.is_pressed(:right) {
      next = column + sideways_step
      if planned.report.any(line => unicode.display_width(line) > next) { column = next }
    }
  })
}
