import ./samples

const knee_bones: List<Text> = ["Femur (left)", "Patella (left)", "Tibia (left)", "Fibula (left)"]

// Returns the sample catalog's files for a selection, and then the structures that are missing.
fn picked(included: [Text], excluded: [Text] = [], lod: Lod = 0) -> List<Text> {
  studio = samples.studio()
  marks = studio.structures.map(structure => {
    if included.has(structure.name) { return Mark.included }
    if excluded.has(structure.name) { Mark.excluded } else { Mark.unmarked }
  })

  list = plan(studio.models, marks, lod).assets
  list.files.map(file => studio.models[file].file).sorted()
    + list.missing.map(id => "missing {studio.structures[id].name}")
}

test "one combined model is better than four files" {
  expect picked(knee_bones) == ["knee_bones_l_lod0.glb"]
  expect picked(knee_bones, lod: 2) == ["knee_bones_l_lod2.glb"]
}

test "a combined model isn't used for a part of it that has files of its own" {
  expect picked(knee_bones[..3]) == ["femur_l_lod0.glb", "patella_l_lod0.glb", "tibia_l_lod0.glb"]
}

test "a combined model brings extras if nothing else has the structure, unless one is excluded" {
  vessels: List<Text> = ["Popliteal artery (left)", "Popliteal vein (left)"]
  expect picked(vessels) == ["popliteal_bundle_l_lod0.glb"]
  expect picked(vessels, excluded: ["Tibial nerve (left)"])
    == ["popliteal_artery_l_lod0.glb", "missing Popliteal vein (left)"]
}

test "the nearest level of detail stands in, and the lighter one if two are as near" {
  expect picked(["Patella (left)"], lod: 2) == ["patella_l_lod1.glb"]
  expect picked(["Lung (left)"], lod: 0) == ["lung_l_lod1.glb"]
  expect picked(["Mandible"], lod: 1) == ["mandible_lod2.glb"]
}

test "nothing selected needs no files" { expect picked([]).is_empty() }

// A small catalog's model, with a bit for each of six structures.
type Contents = Int where 1 <= it < 64
type Level = Int where 0 <= it <= 2
data Drawn { contents: Contents, is_single: Bool, lod: Level, polygons: u8 }

fn Drawn.model(self) -> Model {
  var structures = List<Size>()
  for bit in 0..6 {
    if ((@contents >> bit) & 1) == 1 { structures.push(bit) }
  }

  if @is_single { structures.truncate(1) }
  Model { file: "", lod: Lod(@lod), polygons: @polygons, structures }
}

// Judges a list by README.md's words, where lower is better. Returns none if it breaks a rule.
fn faults(files: [Model], marks: [Mark], lod: Int) -> (Int, Int, Int, Int, Int)? {
  var missing = 0, extras = 0, distance = 0
  for id, mark in marks {
    holders = files.filter(file => file.structures.has(id))
    match (mark, holders.size) {
      (:included, 0) => missing += 1
      (_, 0) => {}
      (:included, 1) => distance += (Int(holders[0].lod) - lod).abs()
      (:unmarked, 1) => extras += 1
      else => return none
    }
  }

  (missing, extras, distance, files.size, files.sum(file => Int(file.polygons)))
}

test "no set of files is better than the plan" (drawn: [Drawn; 8], marks: [Mark; 6], lod: Level) {
  models = drawn.map(each => each.model())
  var lists = List<List<Model>>()
  lists.push([])
  for model in models { lists += lists.map(list => list + [model]) }

  planned = plan(models, marks, Lod(lod))
  expect planned.is_best
  expect faults(planned.assets.files.map(file => models[file]), marks, lod)
    == lists.filter_map(list => faults(list, marks, lod)).min()
}

test "a plan that's cut short still covers each structure that has a file of its own" (
  drawn: [Drawn; 8],
  marks: [Mark; 6],
  steps: u8,
) {
  models = drawn.map(each => each.model())
  list = plan(models, marks, 0, steps / 4).assets
  expect faults(list.files.map(file => models[file]), marks, 0) is not none
  expect list.missing.all(id => models.all(model => model.structures != [id]))
}
