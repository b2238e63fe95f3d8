// Presses the same keys in the program and in its plain twin, on generated catalogs, and compares
// the screen with the twin after each one.
import random
import extra/term_ui as ui
import extra/tui
import ./app { App }
import ./catalog { Catalog }
import ./judge { Request, squeezed }
import ./plain { Drawn, Part, Route }
import ./twin { Key, Place, Twin }
import ./view

// There's room for every line of a generated catalog's panels.
const screen_size = (220, 56)

// The keys that do most are here more than once. An a, an e or an l only does anything in a search.
const keys: List<Key> = "iiixxcdsuu/lae qnyp".char_list().map(letter => Key.char(letter))
  + [:down, :down, :down, :tab, :tab, :tab, :right, :right, :escape, :escape]
  + [:enter, :back_tab, :left, :up, :end, :home, :backspace]

fn bytes_of(key: Key) -> Text {
  match key {
    :char(letter) => "{letter}"
    :tab => "\t"
    :back_tab => "\x1b[Z"
    :up => "\x1b[A"
    :down => "\x1b[B"
    :right => "\x1b[C"
    :left => "\x1b[D"
    :home => "\x1b[H"
    :end => "\x1b[F"
    :enter => "\r"
    :escape => "\x1b"
    :backspace => "\x7f"
  }
}

type Picker { app: App, session: ui.Session }

fn Picker.new(take studio: Catalog) -> Picker {
  Picker { app: App.new(studio), session: ui.Session.new(screen_size) }
}

fn Picker.press(edit self, bytes: Str) -> tui.Frame {
  @session.send_keys(bytes)
  @session.render((edit provider) => with ui.View = edit provider { view.show(edit @app) })
}

test "whatever she presses, on any catalog, the screen and the list are the twin's" (
  drawn: Drawn,
  choices: [u8; 60],
) {
  set_time_limit(120s)
  play(drawn, choices)
}

// A plain `stet test` gives the test above only a few inputs, and those are nearly all zeros.
test "in these evenly drawn sessions, the screen and the list are the twin's" {
  set_time_limit(120s)
  var rng = random.new(u64(each(0..50)))
  play(Drawn.evenly(edit rng), List.filled_by(150, _ => u8(rng.below(keys.size))))
}

fn play(drawn: Drawn, choices: [u8]) {
  (known, studio) = drawn.catalogs()
  var picker = Picker.new(studio), model = Twin.new(known)
  expect_agreement(picker.press(""), picker.app, model)

  for choice in choices {
    key = keys[choice % keys.size]
    var next = copy model
    next.press(key)

    // A key that ends the program is tried on a copy, so that the rest still get their turn.
    if next.ending is some(ending) {
      var ended = copy picker
      _ = ended.press(bytes_of(key))
      expect ended.session.has_quit() and ended.app.wants_print == (ending is :printed)
      expect ended.app.shot.report == picker.app.shot.report
      continue
    }

    model = next
    frame = picker.press(bytes_of(key))
    expect not picker.session.has_quit() and not picker.app.wants_print
    expect_agreement(frame, picker.app, model)
    expect_harmless_advice(picker.app.notice, model)
  }
}

// Doing as a notice says never loses anything that she included.
fn expect_harmless_advice(notice: Str, model: Twin) {
  var advised = copy model
  for letter in judge.advised_keys(notice).chars { advised.press(:char(letter)) }
  for part in model.known.parts {
    if model.mark_of(part) is :included { expect advised.mark_of(part) == :included }
  }
}

fn expect_agreement(frame: tui.Frame, app: App, model: Twin) {
  parts = model.known.parts
  marks = parts.map(part => model.mark_of(part))
  expect app.shot.selection.marks == marks

  request = Request.of(parts.map(part => part.name), marks, model.lod)
  judge.expect_true_list(app.shot.report, model.known.files, request)
  judge.expect_best_list(app.shot.report, model.known.files, request)

  screen = frame.text()
  expect screen.contains("Quit without printing?") == model.is_asking
  if model.is_asking { return }  // The dialog hides part of the screen.

  side = if model.side == "" { "both sides" } else { "{model.side} side" }
  counts = "{request.included.size} included, {request.excluded.size} excluded"
  expect squeezed(screen.lines()[0]).ends_with("{side} LOD {model.lod} {counts}")

  chosen = judge.files_named(app.shot.report, model.known.files)
  missing = request.missing_from(chosen)
  expect panel(screen, 0, 0) == tree_lines(model, :regions)
  expect panel(screen, 1, 0) == tree_lines(model, :systems)
  expect panel(screen, 0, 1) == structure_lines(model, missing)

  shortfall = if missing.is_empty() { "" } else { ", {missing.size} missing" }
  preview = app.shot.report.map(line => squeezed(line[min(app.preview_column, line.size)..]))
  expect panel(screen, 1, 1) == trimmed([judge.totals(chosen) + shortfall] + preview)

  if model.caret is none {
    expect squeezed(ui.highlighted_text(frame)) == current_line(model, missing)
  }
}

// Returns the title and the lines of one of the four panels.
fn panel(screen: Str, row: Int, column: Int) -> List<Text> {
  var lines = List<Text>(), tops = 0
  for line in screen.lines() {
    if line.starts_with("╭") { tops += 1 }
    if tops != row + 1 { continue }
    if line.starts_with("╭") {
      title = line.split_text("╭")[column + 1].replace("─", "").replace("╮", "")
      lines.push(squeezed(title))
    }

    if line.starts_with("│") { lines.push(squeezed(line.split_text("│")[2 * column + 1])) }
  }

  trimmed(lines)
}

fn trimmed(take lines: List<Text>) -> List<Text> {
  while lines.last() == "" { _ = lines.pop() }
  lines
}

// Returns the line that has the cursor, in the panel that has the focus.
fn current_line(model: Twin, missing: [Text]) -> Text {
  match model.focus {
    :regions => branch_line(model, :regions, model.regions.current)
    :systems => branch_line(model, :systems, model.systems.current)
    :structures =>
      model.on_show().get(model.cursor).map(part => part_line(model, part, missing)) else ""
    :preview => ""
  }
}

table Hierarchy | title: Str | root: Str {
  regions       | "Regions"  | "Whole body"
  systems       | "Systems"  | "All systems"
}

fn Hierarchy.place(self, model: Twin) -> read Place {
  if self is :regions { model.regions } else { model.systems }
}

fn Hierarchy.name_of(self, route: Route) -> Text { route.last() else @root }

fn tree_lines(model: Twin, tree: Hierarchy) -> List<Text> {
  title: List<Text> = [tree.title]
  title + tree.place(model).visible([]).map(route => branch_line(model, tree, route))
}

fn branch_line(model: Twin, tree: Hierarchy, route: Route) -> Text {
  place = tree.place(model)
  parts = match tree {
    :regions => model.under(route, model.systems.current)
    :systems => model.under(model.regions.current, route)
  }

  arrow = if place.children(route).is_empty() {
    ""
  } else if place.is_open(route) {
    "▾"
  } else {
    "▸"
  }

  squeezed("{box(model, parts)} {arrow} {tree.name_of(route)} {parts.size}")
}

fn structure_lines(model: Twin, missing: [Text]) -> List<Text> {
  var title = Hierarchy.all.map(tree => tree.name_of(tree.place(model).current)).join(" × ")
  if model.side != "" { title.add(" × {model.side}") }
  if model.search != "" { title.add(" × \"{model.search}\"") }

  var lines: List<Text> = [squeezed(title)]
  for part in model.on_show() { lines.push(part_line(model, part, missing)) }
  if lines.size == 1 { lines.push("No structures here.") }
  lines
}

fn part_line(model: Twin, part: Part, missing: [Text]) -> Text {
  flag = if missing.has(part.name) { "missing" } else { "" }
  squeezed("{box(model, [part])} {part.name} {part.synonym} {flag}")
}

fn box(model: Twin, parts: [Part]) -> Str {
  match Set.of(parts.map(part => model.mark_of(part))).keys() {
    [] => ""
    [:included] => "[+]"
    [:excluded] => "[x]"
    [:unmarked] => "[ ]"
    else => "[~]"
  }
}
