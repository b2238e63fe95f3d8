// A slow, plain picker, written from README.md and NOTES.md. It knows structures and branches only
// by name, and leaves choosing the files to the judge.
import ./judge { squeezed }
import ./plain { Part, Plain, Route }
import ./selection { Mark }

pub type Key =
  | char(Char)
  | tab
  | back_tab
  | up
  | down
  | left
  | right
  | home
  | end
  | enter
  | escape
  | backspace

pub type Panel = regions | systems | structures | preview

pub type Ending = printed | abandoned

// Where she is in one tree. `routes` has every branch, in the order that the catalog names them.
pub data Place { routes: List<Route>, current: Route = [], open: Set<Route> = Set() }

// `on_disk` is the file's text now, and the next three are from when she last opened or saved it.
pub data SavedShot { on_disk: Text?, text: Text?, marks: Map<Text, Mark>, lod: Int }

pub data Twin {
  known: Plain,
  regions: Place,
  systems: Place,
  marks: Map<Text, Mark>,
  lod: Int,
  earlier_marks: List<Map<Text, Mark>> = [],
  focus: Panel = :regions,
  cursor: Int = 0,
  side: Text = "",
  search: Text = "",
  // Where the next letter goes, if she's typing.
  caret: Int? = none,
  saved: SavedShot? = none,
  unknown: List<(Mark, Text)> = [],
  use_lines: List<Text> = [],
  // Whether the last key was refused a save.
  is_warned: Bool = false,
  // If the last key told her to reopen the shot, this is "changed" or "appeared".
  news: Text? = none,
  is_asking: Bool = false,
  ending: Ending? = none,
}

pub fn Twin.new(known: Plain) -> Twin {
  Twin {
    known,
    regions: Place.new(known.parts.flat_map(part => part.regions)),
    systems: Place.new(known.parts.flat_map(part => part.systems)),
    marks: Map.of(known.parts, part => (part.name, Mark.unmarked)),
    lod: known.files.map(file => file.lod).min() else 0,
  }
}

// `text` is the file, which has this level and these lines, and asks for these model files.
pub fn Twin.open(edit self, text: Text?, lod: Int?, lines: [(Mark, Text)], files: [Text]) {
  @lod = lod else @lod
  for file in files { @use_lines.push_unique(file) }
  for part in @known.parts {
    @marks[part.name] = strongest(lines.filter(line => stands_for(line.1, part)))
  }

  for at, (_, name) in lines {
    if @known.parts.any(part => stands_for(name, part)) { continue }
    if lines[..at].any(line => is_same(line.1, name)) { continue }
    @unknown.push((strongest(lines.filter(line => is_same(line.1, name))), name))
  }

  @saved = SavedShot { on_disk: text, text, marks: @marks, lod: @lod }
}

fn strongest(lines: [(Mark, Text)]) -> Mark {
  if lines.any(line => line.0 is :excluded) { return :excluded }
  if lines.is_empty() { :unmarked } else { :included }
}

fn stands_for(name: Str, part: Part) -> Bool {
  ["", " (left)", " (right)"].any(side => is_same("{name}{side}", part.name))
}

fn is_same(one: Str, other: Str) -> Bool { squeezed(one).equals_no_case_ascii(squeezed(other)) }

pub fn Twin.is_unsaved(self) -> Bool {
  @saved is some(saved) and (saved.marks != @marks or saved.lod != @lod)
}

fn Twin.save(edit self, overwrites: Bool) {
  saved = @saved else return
  @is_warned = not overwrites and saved.on_disk is not none and saved.on_disk != saved.text
  if @is_warned { return }

  var text = "lod {@lod}\n"
  for file in @use_lines { text.add("use {file}\n") }
  for (mark, name) in @known.parts.map(part => (@mark_of(part), part.name)) + @unknown {
    if mark is :included { text.add("include {name}\n") }
    if mark is :excluded { text.add("exclude {name}\n") }
  }

  @saved = SavedShot { on_disk: text, text, marks: @marks, lod: @lod }
}

fn Twin.print(edit self) {
  if @is_unsaved() {
    @save(overwrites: false)
  } else if @saved is some(saved) and saved.on_disk != saved.text {
    if saved.on_disk is not none {
      @news = if saved.text is none { "appeared" } else { "changed" }
      return
    }

    @save(overwrites: false)
  }

  if @is_warned { @is_asking = false } else { @ending = :printed }
}

pub fn Twin.press(edit self, key: Key) {
  was_warned = replace(edit @is_warned, false)
  @news = none
  before = (@regions.current, @systems.current, @side, @search)
  if @is_asking {
    @answer(key)
  } else if @caret is some(caret) {
    @type_key(key, caret)
  } else {
    @command(key, was_warned)
  }

  if before != (@regions.current, @systems.current, @side, @search) { @cursor = 0 }
}

pub fn Twin.on_show(self) -> List<Part> { @under(@regions.current, @systems.current) }

// Returns what would be on show at these two branches.
pub fn Twin.under(self, region: Route, system: Route) -> List<Part> {
  @known.parts.filter(part => {
    part.regions.any(route => leads_to(region, route))
      and part.systems.any(route => leads_to(system, route))
      and (@side == "" or part.side == "" or part.side == @side)
      and is_found(part, @search)
  })
}

pub fn Twin.mark_of(self, part: Part) -> Mark { @marks.get(part.name) else panic("it's unknown") }

fn Twin.answer(edit self, key: Key) {
  match key {
    :char('y') => @ending = :abandoned
    :char('p') => @print()
    :char('n') | :escape => @is_asking = false
    else => {}
  }
}

fn Twin.type_key(edit self, key: Key, caret: Int) {
  before = @search
  match key {
    :char(letter) => (@search, @caret) = ("{before[..caret]}{letter}{before[caret..]}", caret + 1)
    :backspace if caret > 0 =>
      (@search, @caret) = (before[..caret - 1] + before[caret..], caret - 1)
    :backspace | :up => {}
    :left => @caret = max(caret - 1, 0)
    :right => @caret = min(caret + 1, before.size)
    :home => @caret = 0
    :end => @caret = before.size
    :enter | :down => (@focus, @caret) = (:structures, none)
    :tab => (@focus, @caret) = (:regions, none)
    :back_tab => (@focus, @caret) = (:preview, none)
    :escape => (@search, @caret) = ("", none)
  }

  if @search != before and @search != "" { (@regions.current, @systems.current) = ([], []) }
}

fn Twin.command(edit self, key: Key, was_warned: Bool) {
  match key {
    :tab => @focus = Panel.all[(Int(@focus) + 1) % 4]
    :back_tab => @focus = Panel.all[(Int(@focus) + 3) % 4]
    :char('i') => @mark(:included)
    :char('x') => @mark(:excluded)
    :char('c') => @mark(:unmarked)
    :char('u') => if @earlier_marks.pop() is some(earlier) { @marks = earlier }
    :char('s') => @side = if @side == "" { "left" } else if @side == "left" { "right" } else { "" }
    :char('d') => {
      levels = @known.files.map(file => file.lod)
      @lod = levels.filter(level => level > @lod).min() else levels.min() else @lod
    }
    :char('/') => (@search, @caret) = ("", 0)
    :escape => @search = ""
    :char('w') => @save(overwrites: was_warned)
    :char('p') => @print()
    :char('q') if @is_unsaved() => @is_asking = true
    :char('q') if @saved is not none => @ending = :abandoned
    :char('q') if @marks.all((_, mark) => mark is :unmarked) => @ending = :abandoned
    :char('q') => @is_asking = true
    else => match @focus {
      :regions => @regions.press(key)
      :systems => @systems.press(key)
      :structures => @cursor = moved(@cursor, @on_show().size, key)
      :preview => {}
    }
  }
}

fn Twin.mark(edit self, mark: Mark) {
  before = @marks
  for row, part in @on_show() {
    is_marked = match @focus {
      :regions | :systems => mark is not :included or @mark_of(part) is not :excluded  // Rule 7.
      :structures => row == @cursor
      :preview => false
    }

    if is_marked { @marks[part.name] = mark }
  }

  if @marks != before { @earlier_marks.push(before) }
}

fn Place.new(ends: [Route]) -> Place {
  var routes = List<Route>()
  for route in ends {
    for size in 1..=route.size { routes.push_unique(copy route[..size]) }
  }

  Place { routes }
}

pub fn Place.children(self, parent: Route) -> List<Route> {
  @routes.filter(route => route.size == parent.size + 1 and leads_to(parent, route))
}

pub fn Place.is_open(self, route: Route) -> Bool { route.is_empty() or @open.has(route) }

// Returns this branch and those that can be seen inside it, from top to bottom.
pub fn Place.visible(self, top: Route) -> List<Route> {
  var routes: List<Route> = [top]
  if @is_open(top) {
    for child in @children(top) { routes += @visible(child) }
  }

  routes
}

fn Place.press(edit self, key: Key) {
  match key {
    :right | :enter => if @children(@current).first() is some(child) {
      _ = @open.add(@current)
      @current = child
    }
    :left if @current.is_empty() => {}
    :left => if @is_open(@current) { _ = @open.swap_remove(@current) } else { _ = @current.pop() }
    else => {
      routes = @visible([])
      @current = routes[moved(routes.find(@current) else panic("it's hidden"), routes.size, key)]
    }
  }
}

fn moved(row: Int, count: Int, key: Key) -> Int {
  last = max(count - 1, 0)
  match key {
    :up => max(row - 1, 0)
    :down => min(row + 1, last)
    :home => 0
    :end => last
    else => row
  }
}

fn leads_to(branch: Route, route: Route) -> Bool { route.first_items(branch.size) == branch }

fn is_found(part: Part, search: Str) -> Bool {
  branches = (part.regions + part.systems).flat_map(route => route)
  text = "{part.name} {part.synonym} {branches.join(" ")}"
  known = words(repunctuated(text, " ")) + words(repunctuated(text, ""))
  words(search).all(typed => [" ", ""].any(gap => {
    words(repunctuated(typed, gap)).all(start => known.any(word => word.starts_with(start)))
  }))
}

// Puts `gap` for each hyphen, full stop and apostrophe. Generated names have no digits.
fn repunctuated(text: Str, gap: Str) -> Text {
  text.replace("-", gap).replace(".", gap).replace("'", gap)
}

fn words(text: Str) -> List<Text> {
  spaced = text.lower_ascii().replace("(", " ").replace(")", " ").replace("/", " ")
  spaced.words().map(word => Text(word))
}
