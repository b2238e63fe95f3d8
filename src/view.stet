// What the screen shows, and what each key does.
import extra/term_ui as ui
import extra/tui { Run, Style }
import ./app { App }
import ./browser { Axis }
import ./catalog { Catalog }

const muted = Style { dim: true }

// This runs again after every key, so change the state only inside a handler.
pub fn show(edit app: App, studio: Catalog) {
  ui.row(height: :fill, () => {
    ui.column(width: :percent(36), () => {
      for axis in Axis.all { tree_panel(edit app, studio, axis) }
    })

    ui.column(width: :fill, () => structure_panel(edit app, studio))
  })

  if ui.is_pressed(:char('q'), help: "quit") { ui.quit() }
  ui.key_help()
}

fn tree_panel(edit app: App, studio: Catalog, axis: Axis) {
  hierarchy = axis.tree(studio)
  listed = app.browser.listed_by_branch(studio, axis)
  edit outline = app.browser.outline(axis)
  lines = outline.lines(hierarchy)
  at = lines.find_where(line => line.branch == outline.current) else panic("it's always visible")

  ui.panel(axis.title, height: :fill, () => {
    moved_to = ui.list(axis.name, lines.size, at, row => {
      line = lines[row]
      branch = hierarchy.branches[line.branch]
      count = listed[line.branch].size
      arrow = if branch.children.is_empty() {
        " "
      } else if outline.is_open(line.branch) {
        "▾"
      } else {
        "▸"
      }

      ui.row(gap: 1, () => {
        ui.label(
          "{" ".repeat(line.depth)}{arrow} {branch.name}",
          style: Style { dim: count == 0 },
          width: :fill,
        )
        ui.label("{count}", style: muted)
      })
    })

    outline.move_to(lines[moved_to])
    if ui.is_pressed(:right) or ui.is_pressed(:enter) { outline.descend(hierarchy) }
    if ui.is_pressed(:left) { outline.ascend(hierarchy) }
  })
}

fn structure_panel(edit app: App, studio: Catalog) {
  listed = app.browser.listed(studio)
  title = app.browser.describe(studio)
  if ui.has_changed("listing", title) { app.cursor = 0 }

  ui.panel(title, height: :fill, () => {
    if listed.is_empty() { ui.label("No structures here.", style: muted) }
    app.cursor = ui.list("structures", listed.size, app.cursor, row => {
      structure = studio.structures[listed[row]]
      ui.styled_text(
        [
          Run { text: structure.name },
          Run { text: "  {structure.synonyms.join(", ")}", style: muted },
        ],
        wraps: false,
      )
    })
  })
}
