import random
import ./samples

const knee_bones: List<Text> = ["Femur (left)", "Patella (left)", "Tibia (left)", "Fibula (left)"]

// Returns the sample catalog's files for a selection, and then the structures that are missing.
fn picked(
  included: [Text],
  excluded: [Text] = [],
  lod: Lod = 0,
  use_lines: [Text] = [],
) -> List<Text> {
  studio = samples.studio()
  marks = studio.structures.map(structure => {
    if included.has(structure.name) { return Mark.included }
    if excluded.has(structure.name) { Mark.excluded } else { Mark.unmarked }
  })

  list = plan(studio.models, marks, lod, models_to_use: studio.find_models(use_lines)).assets
  list.files.map(file => studio.models[file].file).sorted()
    + list.missing.map(id => "missing {studio.structures[id].name}")
}

test "one combined model is better than four files" {
  expect picked(knee_bones) == ["knee_bones_l_lod0.glb"]
  expect picked(knee_bones, lod: 2) == ["knee_bones_l_lod2.glb"]
}

test "a combined model isn't used for a part of it that has files of its own" {
  expect picked(knee_bones[..3]) == ["femur_l_lod0.glb", "patella_l_lod0.glb", "tibia_l_lod0.glb"]
}

test "a combined model brings extras if nothing else has the structure, unless one is excluded" {
  vessels: List<Text> = ["Popliteal artery (left)", "Popliteal vein (left)"]
  expect picked(vessels) == ["popliteal_bundle_l_lod0.glb"]
  expect picked(vessels, excluded: ["Tibial nerve (left)"])
    == ["popliteal_artery_l_lod0.glb", "missing Popliteal vein (left)"]
}

test "the nearest level of detail stands in, and the lighter one if two are as near" {
  expect picked(["Patella (left)"], lod: 2) == ["patella_l_lod1.glb"]
  expect picked(["Lung (left)"], lod: 0) == ["lung_l_lod1.glb"]
  expect picked(["Mandible"], lod: 1) == ["mandible_lod2.glb"]
}

test "nothing selected needs no files" { expect picked([]).is_empty() }

test "the best combined model that fits goes around a file that she asks for" {
  cruciates: List<Text> = [
    "Anterior cruciate ligament (left)",
    "Posterior cruciate ligament (left)",
  ]
  others: List<Text> = [
    "Tibial collateral ligament (left)",
    "Fibular collateral ligament (left)",
    "Patellar ligament (left)",
  ]
  expect picked(cruciates + others) == ["knee_ligaments_l_lod0.glb"]
  expect picked(cruciates + others, use_lines: ["patellar_ligament_l_lod0.glb"]) == [
    "cruciates_l_lod0.glb",
    "fibular_collateral_ligament_l_lod0.glb",
    "patellar_ligament_l_lod0.glb",
    "tibial_collateral_ligament_l_lod0.glb",
  ]
}

test "a file that she asks for stays, even if that leaves something missing" {
  vessels: List<Text> = ["Popliteal artery (left)", "Popliteal vein (left)"]
  expect picked(vessels, use_lines: ["popliteal_artery_l_lod1.glb"])
    == ["popliteal_artery_l_lod1.glb", "missing Popliteal vein (left)"]
}

test "the earlier of two files that overlap stays at any level, and the later keeps nothing out" {
  use_lines: List<Text> = ["femur_l_lod2.glb", "knee_bones_l_lod0.glb", "patella_l_lod1.glb"]
  lod = Lod(each(0..3))
  expect picked(knee_bones[..2], [], lod, use_lines) == ["femur_l_lod2.glb", "patella_l_lod1.glb"]
  expect picked(knee_bones[..2], [], lod, use_lines[1..]) == ["knee_bones_l_lod0.glb"]
}

test "asking for a file with something excluded, or with nothing included, changes nothing" {
  expect picked(["Femur (left)"], ["Tibia (left)"], use_lines: ["knee_bones_l_lod0.glb"])
    == ["femur_l_lod0.glb"]
  expect picked(["Popliteal vein (left)"], use_lines: ["popliteal_artery_l_lod0.glb"])
    == ["popliteal_bundle_l_lod0.glb"]
}

// A small catalog's model, with a bit for each of six structures.
type Contents = Int where 1 <= it < 64
type Level = Int where 0 <= it <= 2
data DrawnModel { contents: Contents, is_single: Bool, lod: Level, polygons: u8 }

fn DrawnModel.model(self) -> Model {
  var structures = List<Size>()
  for bit in 0..6 {
    if ((@contents >> bit) & 1) == 1 { structures.push(bit) }
  }

  if @is_single { structures.truncate(1) }
  Model { file: "", lod: Lod(@lod), polygons: @polygons, structures }
}

// Judges a list by README.md's words, where lower is better. Returns none if it breaks a rule.
fn faults(files: [Model], marks: [Mark], lod: Int) -> (Int, Int, Int, Int, Int)? {
  var missing = 0, extras = 0, distance = 0
  for id, mark in marks {
    holders = files.filter(file => file.structures.has(id))
    match (mark, holders.size) {
      (:included, 0) => missing += 1
      (_, 0) => {}
      (:included, 1) => distance += (Int(holders[0].lod) - lod).abs()
      (:unmarked, 1) => extras += 1
      else => return none
    }
  }

  (missing, extras, distance, files.size, files.sum(file => Int(file.polygons)))
}

test "no set of files is better than the plan" (
  drawn: [DrawnModel; 8],
  marks: [Mark; 6],
  lod: Level,
) {
  models = drawn.map(each => each.model())
  var lists = List<List<Model>>()
  lists.push([])
  for model in models { lists += lists.map(list => list + [model]) }

  planned = plan(models, marks, Lod(lod))
  expect planned.is_best
  expect faults(planned.assets.files.map(file => models[file]), marks, lod)
    == lists.filter_map(list => faults(list, marks, lod)).min()
}

test "a plan that's cut short still covers each structure that has a file of its own" (
  drawn: [DrawnModel; 8],
  marks: [Mark; 6],
  steps: u8,
) {
  models = drawn.map(each => each.model())
  list = plan(models, marks, 0, steps / 4).assets
  expect faults(list.files.map(file => models[file]), marks, 0) is not none
  expect list.missing.all(id => models.all(model => model.structures != [id]))
}

// Returns 30 combined models among 24 structures, and files of their own for the first structures.
fn tangle(seed: Int, single_count: Size) -> List<Model> {
  var rng = random.new(u64(seed))
  var contents = List.filled_by(30, _ => {
    Set.of(List.filled_by(2 + rng.below(3), _ => Size(rng.below(24)))).keys().sorted()
  })

  for id in 0..single_count { contents.push([id]) }
  contents.map(structures => {
    Model { file: "", lod: Lod(rng.below(3)), polygons: u32(rng.below(5000)), structures }
  })
}

// Checks that the plan is no worse than one with no search, and that no model would improve it by
// replacing its structures' own files.
fn expect_fair_plan(models: [Model], steps: Int) {
  marks = [Mark.included; 24]
  chosen = plan(models, marks, 0, steps).assets.files.map(file => models[file])
  var rivals: List<List<Model>> = [plan(models, marks, 0, 0).assets.files.map(file => models[file])]
  for model in models {
    in_the_way = chosen.filter(file => file.structures.any(id => model.structures.has(id)))
    if in_the_way.all(file => file.structures.size == 1) {
      rivals.push(chosen.filter(file => not in_the_way.has(file)) + [model])
    }
  }

  own = faults(chosen, marks, 0) else panic("the plan breaks a rule")
  for other in rivals.filter_map(rival => faults(rival, marks, 0)) { expect own <= other }
}

test "a plan that's cut short misses no easy gain" {
  models = tangle(each(0..60), each(0, 16, 24))
  for steps in 0..3000 by 250 { expect_fair_plan(models, steps) }
}

// About one tangle in 20,000 does this at any number of steps, so this one was found by a search.
test "a combined model is used if a search that's cut short leaves room for it" {
  expect_fair_plan(tangle(5777, 24), 2232)
}
