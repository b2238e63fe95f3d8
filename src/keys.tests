// Presses the same keys in the program and in its plain twin, on generated catalogs, and compares
// the screen with the twin after each one.
import io
import random
import system { FakeDisk }
import extra/term_ui as ui
import extra/tui
import ./app { App }
import ./desk { Desk }
import ./judge { Request, squeezed }
import ./keyboard
import ./plain { DrawnCatalog, Part, Route }
import ./selection { Mark }
import ./shot_file
import ./twin { Key, Place, Twin }

with Fs, Disk, FileInfo, FileControl = FakeDisk.new()

// There's room for every line of a generated catalog's panels. A list has at most 41.
const screen_size = (220, 90)

// The keys that do most are here more than once. An a, e, l or - only does anything in a search.
const keys: List<Key> = "iiixxcdsuu/lae- qnypw".char_list().map(letter => Key.char(letter))
  + [:down, :down, :down, :tab, :tab, :tab, :right, :right, :escape, :escape]
  + [:enter, :back_tab, :left, :up, :end, :home, :backspace]

fn bytes_of(key: Key) -> Text {
  match key {
    :char(letter) => "{letter}"
    :tab => "\t"
    :back_tab => keyboard.back_tab
    :up => keyboard.up
    :down => keyboard.down
    :right => keyboard.right
    :left => keyboard.left
    :home => keyboard.home
    :end => keyboard.end
    :enter => "\r"
    :escape => keyboard.escape
    :backspace => keyboard.backspace
  }
}

test "whatever she presses, on any catalog, the screen and the list are the twin's" (
  drawn: DrawnCatalog,
  choices: [u8; 60],
) {
  set_time_limit(120s)
  play(drawn, choices)
}

// A plain `stet test` gives the test above only a few inputs, and those are nearly all zeros.
test "in these evenly drawn sessions, the screen and the list are the twin's" {
  set_time_limit(120s)
  var rng = random.new(u64(each(0..50)))
  play(DrawnCatalog.evenly(edit rng), List.filled_by(150, _ => u8(rng.below(keys.size))))
}

fn play(drawn: DrawnCatalog, choices: [u8]) {
  (known, studio) = drawn.catalogs()
  var desk = Desk.with_app(App.new(studio), screen_size), model = Twin.new(known)
  expect_agreement(desk.frame_after(""), desk.app, model)
  for choice in choices {
    press_in_both(keys[choice % keys.size], edit desk, edit model)
  }
}

test "on any shot, whatever she and others do, the screen and the file are the twin's" (
  drawn: DrawnCatalog,
  earlier: DrawnCatalog,
  lines: [u8; 8],
  choices: [u8; 40],
) {
  set_time_limit(120s)
  play_shot(drawn, earlier, lines, choices)
}

test "on these evenly drawn shots, the screen and the file are the twin's" {
  set_time_limit(120s)
  var rng = random.new(u64(each(0..50)))
  (drawn, earlier) = (DrawnCatalog.evenly(edit rng), DrawnCatalog.evenly(edit rng))
  choices = List.filled_by(80, _ => u8(rng.below(256)))
  play_shot(drawn, earlier, choices[..8], choices[8..])
}

test "p does as the twin does after any four of her keys and others' changes to the file" {
  set_time_limit(120s)
  var rng = random.new(0)
  (known, studio) = DrawnCatalog.evenly(edit rng).catalogs()
  var model = Twin.new(known)
  model.open(each<Text?>(none, ""), none, [], [])
  put_on_disk(model)
  var desk = Desk.with_app(App.open(studio, shot_file.open("a.shot")), screen_size)

  // The file is deleted, emptied, or given another level.
  texts: List<Text?> = [none, "", "lod 9\n"]
  for _ in 0..4 {
    step = each(0..6)
    if step < 3 {
      replace_on_disk(texts[step], edit model)
    } else {
      press_in_both(:char(['i', 'w', 'p'][step - 3]), edit desk, edit model)
    }
  }

  press_in_both(:char('p'), edit desk, edit model)
}

// Opens a shot whose names are drawn from this catalog and an earlier one.
fn play_shot(drawn: DrawnCatalog, earlier: DrawnCatalog, line_choices: [u8], choices: [u8]) {
  (known, studio) = drawn.catalogs()
  var model = Twin.new(known)
  open_drawn_shot(edit model, known.parts + earlier.catalogs().0.parts, line_choices)
  put_on_disk(model)
  var desk = Desk.with_app(App.open(studio, shot_file.open("a.shot")), screen_size)
  expect_agreement(desk.frame_after(""), desk.app, model)

  for choice in choices {
    step = choice % (keys.size + 12)
    if step < 3 {
      replace_on_disk(if step == 0 { none } else { "lod {step}\n" }, edit model)
      continue
    }

    // The spare steps are all w, so that it often comes twice in a row.
    key = keys.get(step - 3) else Key.char('w')
    press_in_both(key, edit desk, edit model)
    if key is :char('w') and desk.app.notice.message().starts_with("Saved") {
      reopened = App.open(studio, shot_file.open("a.shot")).editor.planned
      expect reopened.shot.selection == desk.app.shot().selection and reopened.shot.lod == model.lod
      expect reopened.text() == desk.app.editor.planned.text()
    }
  }
}

fn open_drawn_shot(edit model: Twin, parts: [Part], choices: [u8]) {
  level = choices[0] % 8
  if level == 7 { return model.open(none, none, [], []) }

  lod: Int? = if level == 6 { none } else { level }
  var text = "", lines = List<(Mark, Text)>(), files = List<Text>()
  for choice in choices[1..] {
    whole = parts[choice % parts.size].name
    spellings: List<Text> = [
      whole,
      whole.upper_ascii(),
      whole.replace(" ", "  "),
      whole.cut_last(' ').0,
    ]
    name = spellings[choice / 16 % 4]
    (word, mark) = if choice < 192 {
      ("include", Mark.included)
    } else {
      ("exclude", Mark.excluded)
    }

    text.add("{word} {name}\n")
    lines.push((mark, name))
    if choice % 5 < 2 {
      file = plain.file_name(choice / 5)
      text.add("use {file}\n")
      files.push(file)
    }
  }

  if lod is some(given) { text.add("lod {given}\n") }
  model.open(text, lod, lines, files)
}

// Someone else does this.
fn replace_on_disk(take text: Text?, edit model: Twin) {
  edit saved = model.saved else panic("it was opened")
  saved.on_disk = text
  put_on_disk(model)
}

fn put_on_disk(model: Twin) {
  if model.saved?.on_disk is some(text) { io.save("a.shot", text) } else { io.remove("a.shot") }
}

fn expect_on_disk(model: Twin) {
  expect Fs.files.get("a.shot").map(bytes => bytes.utf8_lossy()) == model.saved?.on_disk
  expect Fs.files.all((name, _) => name == "a.shot")
}

fn press_in_both(key: Key, edit desk: Desk, edit model: Twin) {
  var next = copy model
  next.press(key)

  // A key that ends the program is tried on a copy, so that the rest still get their turn.
  if next.ending is some(ending) {
    var ended = copy desk
    _ = ended.press(bytes_of(key))
    expect ended.session.has_quit() and ended.app.wants_print == (ending is :printed)
    expect ended.app.editor.planned.report == desk.app.editor.planned.report
    expect_on_disk(next)
    expect_no_stale_list(ended.app)
    return put_on_disk(model)
  }

  model = next
  frame = desk.frame_after(bytes_of(key))
  expect not desk.session.has_quit() and not desk.app.wants_print
  expect_agreement(frame, desk.app, model)
  expect_on_disk(model)
  expect_harmless_advice(desk.app.notice.message(), model)
}

// A list that's printed is the one that the shot's file would give now.
fn expect_no_stale_list(app: App) {
  if not app.wants_print or app.saver is none { return }
  expect App.open(app.shot().studio.value, shot_file.open("a.shot")).editor.planned.text()
    == app.editor.planned.text()
}

// Doing as a notice says never loses anything that she included.
fn expect_harmless_advice(notice: Str, model: Twin) {
  var advised = copy model
  for letter in judge.advised_keys(notice).chars { advised.press(:char(letter)) }
  for part in model.known.parts {
    if model.mark_of(part) is :included { expect advised.mark_of(part) == :included }
  }
}

fn expect_agreement(frame: tui.Frame, app: App, model: Twin) {
  parts = model.known.parts
  marks = parts.map(part => model.mark_of(part))
  expect app.shot().selection.marks == marks

  var request = Request.of(parts.map(part => part.name), marks, model.lod)
  request.unknown = model.unknown
  request.use_lines = model.use_lines
  judge.expect_true_list(app.editor.planned.report, model.known.files, request)
  judge.expect_best_list(app.editor.planned.report, model.known.files, request)

  screen = frame.text()
  expect screen.contains("Quit without printing?") == model.is_asking
  if model.is_asking { return }  // The dialog hides part of the screen.

  side = if model.side == "" { "both sides" } else { "{model.side} side" }
  counts = "{request.included.size} included, {request.excluded.size} excluded"
  flag = if model.is_unsaved() { " unsaved" } else { "" }
  expect squeezed(screen.lines()[0]).ends_with("{side} LOD {model.lod} {counts}{flag}")
  expect screen.contains("Press w to overwrite") == model.is_warned
  for news in ["changed", "appeared"] {
    expect screen.contains("The shot's file has {news}. Quit and reopen it.")
      == (model.news == news)
  }

  chosen = judge.files_named(app.editor.planned.report, model.known.files)
  missing = request.missing_from(chosen)
  expect panel(screen, 0, 0) == tree_lines(model, :regions)
  expect panel(screen, 1, 0) == tree_lines(model, :systems)
  expect panel(screen, 0, 1) == structure_lines(model, missing)

  missing_count = missing.size + request.unknown_names(:included).size
  shortfall = if missing_count == 0 { "" } else { ", {missing_count} missing" }
  preview = app.editor.planned.report.map(
    line => squeezed(line[min(app.screen.preview_column, line.size)..])
  )
  expect panel(screen, 1, 1) == trimmed([judge.totals(chosen) + shortfall] + preview)

  if model.caret is none {
    expect squeezed(ui.highlighted_text(frame)) == current_line(model, missing)
  }
}

// Returns the title and the lines of one of the four panels.
fn panel(screen: Str, row: Int, column: Int) -> List<Text> {
  var lines = List<Text>(), tops = 0
  for line in screen.lines() {
    if line.starts_with("╭") { tops += 1 }
    if tops != row + 1 { continue }
    if line.starts_with("╭") {
      title = line.split_text("╭")[column + 1].replace("─", "").replace("╮", "")
      lines.push(squeezed(title))
    }

    if line.starts_with("│") { lines.push(squeezed(line.split_text("│")[2 * column + 1])) }
  }

  trimmed(lines)
}

fn trimmed(take lines: List<Text>) -> List<Text> {
  while lines.last() == "" { _ = lines.pop() }
  lines
}

// Returns the line that has the cursor, in the panel that has the focus.
fn current_line(model: Twin, missing: [Text]) -> Text {
  match model.focus {
    :regions => branch_line(model, :regions, model.regions.current)
    :systems => branch_line(model, :systems, model.systems.current)
    :structures =>
      model.on_show().get(model.cursor).map(part => part_line(model, part, missing)) else ""
    :preview => ""
  }
}

table Hierarchy | title: Str | root: Str {
  regions       | "Regions"  | "Whole body"
  systems       | "Systems"  | "All systems"
}

fn Hierarchy.place(self, model: Twin) -> read Place {
  if self is :regions { model.regions } else { model.systems }
}

fn Hierarchy.name_of(self, route: Route) -> Text { route.last() else @root }

fn tree_lines(model: Twin, tree: Hierarchy) -> List<Text> {
  title: List<Text> = [tree.title]
  title + tree.place(model).visible([]).map(route => branch_line(model, tree, route))
}

fn branch_line(model: Twin, tree: Hierarchy, route: Route) -> Text {
  place = tree.place(model)
  parts = match tree {
    :regions => model.under(route, model.systems.current)
    :systems => model.under(model.regions.current, route)
  }

  arrow = if place.children(route).is_empty() {
    ""
  } else if place.is_open(route) {
    "▾"
  } else {
    "▸"
  }

  squeezed("{box(model, parts)} {arrow} {tree.name_of(route)} {parts.size}")
}

fn structure_lines(model: Twin, missing: [Text]) -> List<Text> {
  var title = Hierarchy.all.map(tree => tree.name_of(tree.place(model).current)).join(" × ")
  if model.side != "" { title.add(" × {model.side}") }
  if model.search != "" { title.add(" × \"{model.search}\"") }

  var lines: List<Text> = [squeezed(title)]
  for part in model.on_show() { lines.push(part_line(model, part, missing)) }
  if lines.size == 1 { lines.push("No structures here.") }
  lines
}

fn part_line(model: Twin, part: Part, missing: [Text]) -> Text {
  flag = if missing.has(part.name) { "missing" } else { "" }
  squeezed("{box(model, [part])} {part.name} {part.synonym} {flag}")
}

fn box(model: Twin, parts: [Part]) -> Str {
  match Set.of(parts.map(part => model.mark_of(part))).keys() {
    [] => ""
    [:included] => "[+]"
    [:excluded] => "[x]"
    [:unmarked] => "[ ]"
    else => "[~]"
  }
}
