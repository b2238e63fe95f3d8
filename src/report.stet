// The asset list as it's printed.
import unicode
import ./assets
import ./catalog { Catalog, Model }
import ./planner { Plan }
import ./selection { Mark }
import ./shot { Shot }

// Why a structure is missing.
table Gap      | explanation: Str {
  no_model     | "no model"
  excluded     | "only in models with something excluded"
  would_double | "only usable by doubling something"
}

// Why a file that she asked for isn't on the list.
table Obstacle | explanation: Str {
  unknown      | "not in the catalog"
  excluded     | "has something excluded"
  not_included | "has nothing included"
  would_double | "overlaps a file asked for earlier"
}

data Unused { file: Text, obstacle: Obstacle }

pub fn lines(shot: Shot, plan: Plan) -> List<Text> {
  studio = shot.studio.value
  marks = shot.selection.marks
  files = plan.assets.files.sorted_by(file => studio.models[file].file[..])
  var out = file_table(studio, files)
  out.push("Total: {totals(plan)}")

  var missing = missing_lines(studio, marks, plan.assets.missing), excluded = List<Text>()
  for line in shot.unknown.value {
    if line.is_excluded {
      excluded.push(line.name)
    } else {
      missing.push("{line.name}: not in the catalog")
    }
  }

  add_section(edit out, "Missing", missing)
  add_section(edit out, "Excluded, but not in the catalog", excluded)
  add_section(edit out, "Asked for, but not used", unused_lines(shot, files))
  add_section(edit out, "Not selected, but in these files", extra_lines(studio, marks, files))
  add_section(
    edit out,
    "Not at LOD {shot.lod}",
    files.filter(file => studio.models[file].lod != shot.lod).map(file => studio.models[file].file),
  )

  if not plan.is_best {
    out.push("")
    out.push("The combined models overlap in too many ways to try them all.")
    out.push("Nothing is doubled, but another list may cover more or be lighter.")
  }

  out
}

pub fn totals(plan: Plan) -> Text {
  polygons = plan.assets.polygons
  noun = if polygons == 1 { "polygon" } else { "polygons" }
  "{plan.assets.files.size.with_noun("file", "files")}, {polygons.with_commas()} {noun}"
}

fn file_table(studio: Catalog, files: [Size]) -> List<Text> {
  if files.is_empty() { return [] }

  var rows = List<List<Text>>()
  rows.push(["File", "LOD", "Polygons", "Contains"])
  for file in files {
    model = studio.models[file]
    contents = model.structures.map(id => studio.structures[id].name).join("; ")
    rows.push([model.file, "{model.lod}", Int(model.polygons).with_commas(), contents])
  }

  unicode.format_table(rows, [:left, :right, :right]).lines().map(line => Text(line))
}

fn add_section(edit out: List<Text>, title: Str, items: [Text]) {
  if items.is_empty() { return }
  out.push("")
  out.push("{title} ({items.size}):")
  for item in items { out.push("  {item}") }
}

fn missing_lines(studio: Catalog, marks: [Mark], missing: [Size]) -> List<Text> {
  gaps = find_gaps(studio.models, marks)
  missing.map(id => "{studio.structures[id].name}: {gaps[id].explanation}")
}

spec fn has_model(id: Int, models: [Model]) -> Bool {
  any model in models { model.structures.has(id) }
}

spec fn has_allowed_model(id: Int, models: [Model], marks: [Mark]) -> Bool {
  any model in models {
    model.structures.has(id) and every other in model.structures { marks.get(other) != :excluded }
  }
}

// Returns, for each structure, the reason to give if it's missing. By rule 4, a model of a missing
// structure that has nothing excluded would double something.
fn find_gaps(models: [Model], marks: [Mark]) -> List<Gap> {
  claim result.size == marks.size
  claim every id in 0..marks.size { (result[id] is :no_model) == not has_model(id, models) }
  claim every id in 0..marks.size {
    (result[id] is :would_double) == has_allowed_model(id, models, marks)
  }

  var gaps = List.filled(marks.size, Gap.no_model)
  for model in models {
    has_excluded = model.structures.any(id => marks[id] is :excluded)
    for id in model.structures {
      if gaps[id] is :would_double { continue }
      gaps[id] = if has_excluded { :excluded } else { :would_double }
    }
  }

  gaps
}

fn unused_lines(shot: Shot, files: [Size]) -> List<Text> {
  find_unused(shot.studio.value, shot.selection.marks, shot.use_lines.value, files)
    .map(each => "{each.file}: {each.obstacle.explanation}")
}

fn find_unused(studio: Catalog, marks: [Mark], use_lines: [Text], files: [Size]) -> List<Unused> {
  // Rule 13: each file that she asked for is either on the list or here, and never both.
  claim every name in use_lines {
    (any each in result { each.file == name })
      != (any file in files { studio.models[file].file == name })
  }

  claim every each in result {
    use_lines.has(each.file) and each.obstacle == find_obstacle(studio, marks, each.file)
  }

  listed = Set.of(files.map(file => studio.models[file].file))
  use_lines
    .filter(file => not listed.has(file))
    .map(file => Unused { file, obstacle: find_obstacle(studio, marks, file) })
}

// Returns the reason to give if she asked for this file and didn't get it. The planner passes
// over a usable one only if it overlaps an earlier one.
fn find_obstacle(studio: Catalog, marks: [Mark], file: Str) -> Obstacle {
  claim (result is :unknown) == every model in studio.models { model.file != file }
  claim every model in studio.models {
    if model.file == file {
      result
        == if assets.has_mark(model, marks, :excluded) {
          :excluded
        } else if assets.has_mark(model, marks, :included) {
          :would_double
        } else {
          :not_included
        }
    }
  }

  at = studio.find_model(file) else return :unknown
  structures = studio.models[at].structures
  if structures.any(id => marks[id] is :excluded) { return :excluded }
  if structures.any(id => marks[id] is :included) { :would_double } else { :not_included }
}

fn extra_lines(studio: Catalog, marks: [Mark], files: [Size]) -> List<Text> {
  files.flat_map(file => {
    model = studio.models[file]
    extras = model.structures.filter(id => marks[id] is not :included)
    extras.map(id => "{studio.structures[id].name}: in {model.file}")
  })
}
