// Judges a printed list by the words of NOTES.md and README.md. It calls none of the program's
// code.
import ./plain { File }
import ./selection { Mark }

// What she asked for, by name. `structures` is the whole catalog's, in order, and `unknown` has
// the names that aren't among them. `use_lines` has the files on her `use` lines, each once.
pub data Request {
  structures: List<Text>,
  included: Set<Text>,
  excluded: Set<Text>,
  lod: Int,
  unknown: List<(Mark, Text)> = [],
  use_lines: List<Text> = [],
}

pub fn Request.of(structures: [Text], marks: [Mark], lod: Int) -> Request {
  var request = Request { structures, included: Set(), excluded: Set(), lod }
  for at, name in structures {
    if marks[at] is :included { _ = request.included.add(name) }
    if marks[at] is :excluded { _ = request.excluded.add(name) }
  }

  request
}

// Checks the rules, and then every line against the files that the list names.
pub fn expect_true_list(printed: [Text], files: [File], request: Request) {
  chosen = files_named(printed, files)
  covered = chosen.flat_map(file => file.contains)
  missing = request.missing_from(chosen)

  expect Set.of(covered).size == covered.size                 // Rule 1.
  expect not covered.any(name => request.excluded.has(name))  // Rule 2.
  for file in files {
    if not file.contains.any(name => missing.has(name)) { continue }
    expect file.contains.any(name => request.excluded.has(name) or covered.has(name))  // Rule 4.
  }

  expect chosen.all(file => file.contains.any(name => request.included.has(name)))  // Rule 5.
  expect request.granted(files).all(file => chosen.has(file))
  expect printed.map(line => squeezed(line)) == request.lines(chosen, files)  // Rules 3, 6 and 13.
}

// Tries every set of files that doubles nothing, has nothing excluded and has those she's granted.
pub fn expect_best_list(printed: [Text], files: [File], request: Request) {
  var lists = List<List<File>>()
  lists.push(request.granted(files))
  for file in files {
    if file.contains.any(name => request.excluded.has(name)) { continue }
    with_room = lists.filter(list => file.contains.all(name => not is_in(name, list)))
    lists += with_room.map(list => list + [file])
  }

  expect request.faults(files_named(printed, files))
    == lists.map(list => request.faults(list)).min()
}

// Returns the files that have a row, in order of name.
pub fn files_named(printed: [Text], files: [File]) -> List<File> {
  files
    .filter(file => printed.any(line => line.starts_with("{file.name} ")))
    .sorted_by(file => file.name[..])
}

pub fn Request.missing_from(self, chosen: [File]) -> List<Text> {
  @structures.filter(name => @included.has(name) and not is_in(name, chosen))
}

pub fn Request.unknown_names(self, mark: Mark) -> List<Text> {
  @unknown.filter(line => line.0 == mark).map(line => squeezed(line.1))
}

pub fn totals(chosen: [File]) -> Text {
  polygons = chosen.sum(file => file.polygons)
  files = if chosen.size == 1 { "1 file" } else { "{chosen.size} files" }
  if polygons == 1 { "{files}, 1 polygon" } else { "{files}, {polygons.with_commas()} polygons" }
}

// Leaves one space between words.
pub fn squeezed(line: Str) -> Text { line.words().list().join(" ") }

// Returns the keys that a notice names, in order.
pub fn advised_keys(notice: Str) -> Text {
  words = notice.words().map(word => Text(word.trim_chars(ascii_set(",."))))
  words.filter(word => word.size == 1 and word[0].is_letter()).join("")
}

fn is_in(name: Str, files: [File]) -> Bool {
  files.any(file => file.contains.any(each => each == name))
}

// Returns the files that she asked for, but for those that rules 1, 2 and 5 keep out.
fn Request.granted(self, files: [File]) -> List<File> {
  var granted = List<File>()
  for name in @use_lines {
    if @objection(name, files, granted) is none {
      granted += files.filter(file => file.name == name)
    }
  }

  granted
}

fn Request.objection(self, name: Str, files: [File], granted: [File]) -> Text? {
  file = files.first_where(each => each.name == name) else return "not in the catalog"
  if file.contains.any(each => @excluded.has(each)) { return "has something excluded" }
  if not file.contains.any(each => @included.has(each)) { return "has nothing included" }
  if file.contains.any(each => is_in(each, granted)) { return "overlaps a file asked for earlier" }
  none
}

fn Request.unused_lines(self, chosen: [File], files: [File]) -> List<Text> {
  @use_lines.filter(name => chosen.all(file => file.name != name)).map(name => {
    "{name}: {@objection(name, files, @granted(files)) else panic("it should have been used")}"
  })
}

// Lower is better.
fn Request.faults(self, chosen: [File]) -> (Int, Int, Int, Int, Int) {
  var extras = 0, distance = 0
  for file in chosen {
    for name in file.contains {
      if @included.has(name) { distance += (file.lod - @lod).abs() } else { extras += 1 }
    }
  }

  (@missing_from(chosen).size, extras, distance, chosen.size, chosen.sum(file => file.polygons))
}

fn Request.lines(self, chosen: [File], files: [File]) -> List<Text> {
  var lines = List<Text>(), extras = List<Text>()
  if not chosen.is_empty() { lines.push("File LOD Polygons Contains") }
  for file in chosen {
    lines.push("{file.name} {file.lod} {file.polygons.with_commas()} {file.contains.join("; ")}")
    for name in file.contains {
      if not @included.has(name) { extras.push("{name}: in {file.name}") }
    }
  }

  lines.push("Total: {totals(chosen)}")
  missing = @missing_from(chosen).map(name => "{name}: {@reason(name, files)}")
  absent = @unknown_names(:included).map(name => "{name}: not in the catalog")
  stand_ins = chosen.filter(file => file.lod != @lod).map(file => file.name)
  lines
    + section("Missing", missing + absent)
    + section("Excluded, but not in the catalog", @unknown_names(:excluded))
    + section("Asked for, but not used", @unused_lines(chosen, files))
    + section("Not selected, but in these files", extras)
    + section("Not at LOD {@lod}", stand_ins)
}

fn Request.reason(self, name: Str, files: [File]) -> Text {
  holders = files.filter(file => is_in(name, [file]))
  if holders.is_empty() { return "no model" }
  if holders.all(file => file.contains.any(each => @excluded.has(each))) {
    return "only in models with something excluded"
  }

  "only usable by doubling something"
}

fn section(title: Str, items: [Text]) -> List<Text> {
  if items.is_empty() { return [] }
  heading: List<Text> = ["", "{title} ({items.size}):"]
  heading + items
}
