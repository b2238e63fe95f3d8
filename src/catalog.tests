import ./samples { from_rows }
import ./search { Keywords, Query }
import ./sheet { Mistake }

fn with_structures(rows: Str) -> Catalog { from_rows(rows, "") }

fn with_models(rows: Str) -> Catalog {
  from_rows("Femur,yes,Leg,Bones,\nSacrum,no,Pelvis,Bones,", rows)
}

fn model_mistake(rows: Str) -> Text {
  _ = with_models(rows) catch Mistake(e) { return "{e.file}:{e.line}: {e.message}" }
  "accepted"
}

fn structure_mistake(rows: Str) -> Text {
  _ = with_structures(rows) catch Mistake(e) { return "{e.file}:{e.line}: {e.message}" }
  "accepted"
}

test "a pair is two structures, which are found whatever their case" {
  catalog = with_structures("Femur,yes,Leg,Bones,thigh bone; os femoris\nSacrum,no,Pelvis,Bones,")
  expect catalog.structures.map(each => each.name) == ["Femur (left)", "Femur (right)", "Sacrum"]
  expect catalog.structures.map(each => each.side) == [Side.left, Side.right, none]
  expect catalog.structures[1].synonyms == ["thigh bone", "os femoris"]
  expect catalog.find("FEMUR (right)") == 1 and catalog.find("Femur") is none
}

test "only the ending of its name gives an unpaired structure a side, and a pair has both" {
  (name, side) = each<(Str, Side?)>(
    ("Lingula (left)", :left),
    ("Middle lobe\u{a0}(Ri\u{ad}ght)\u{200b}", :right),
    ("Lobe (left) (right)", :right),
    ("Left ventricle", none),
    ("Lingula(left)", none),
    ("Lingula ( left )", none),
    ("(left)", none),
    ("\u{200b}", none),
  )

  expect with_structures("{name},no,Left (left),Lungs,lobe (left)").structures[0].side == side
  expect with_structures("{name},yes,Thorax,Lungs,").structures.map(each => each.side)
    == [Side.left, Side.right]
}

test "a structure in two regions is under their common parent once" {
  catalog = with_structures("Femur,yes,Leg/Thigh; Leg / Knee,Skeletal/Bones,")
  femur = catalog.structures[0]
  expect femur.regions.map(id => catalog.regions.branches[id].name)
    == ["Whole body", "Leg", "Thigh", "Knee"]
  expect femur.systems.map(id => catalog.systems.branches[id].name)
    == ["All systems", "Skeletal", "Bones"]
}

test "a structure needs a name of its own, a region and a system" {
  expect structure_mistake(",no,Leg,Bones,") == `structures.csv:2: "name" is blank`
  expect structure_mistake("Femur,no,;,Bones,") == `structures.csv:2: "region" is blank`
  expect structure_mistake("Femur,no,Leg,,") == `structures.csv:2: "system" is blank`
  expect structure_mistake("Femur,no,Leg//Knee,Bones,")
    == `structures.csv:2: "Leg//Knee" has a branch with no name`
  expect structure_mistake("Femur,left,Leg,Bones,")
    == `structures.csv:2: "paired" has to be yes or no`
  expect structure_mistake("Femur,yes,Leg,Bones,\nfemur (left),no,Knee,Bones,")
    == `structures.csv:3: "femur (left)" is listed twice`
}

test "a structure can't be listed both as a pair and by itself" {
  (first, second) = each(("yes", "no"), ("no", "yes"), ("yes", "yes"), ("no", "no"))
  expect structure_mistake("Femur,{first},Leg,Bones,\nFEMUR,{second},Knee,Bones,")
    == `structures.csv:3: "FEMUR" is listed twice`
}

test "a structure can't be listed both by itself and with a side that's written in its name" {
  sided = each("Femur (left)", "FEMUR (Right)")
  (first, second) = each(("Femur", sided), (sided, "Femur"))
  expect structure_mistake("{first},no,Leg,Bones,\n{second},no,Knee,Bones,")
    == "structures.csv:3: \"{second}\" is listed twice"
}

test "a no-break space doesn't make a second structure, or a second branch" {
  expect structure_mistake("Hip bone,no,Leg,Bones,\nHip\u{a0}bone,no,Pelvis,Bones,")
    == "structures.csv:3: \"Hip\u{a0}bone\" is listed twice"

  catalog = with_structures("Femur,no,Lower limb,Bones,\nTibia,no,Lower\u{a0}limb,Bones,")
  expect catalog.regions.branches.map(branch => branch.name) == ["Whole body", "Lower limb"]
}

test "spellings that read the same are one name, wherever names are compared" {
  space = each(" ", "  ", "\u{a0}", "\u{2009}", "\u{3000}", " \u{200b} ")
  unseen = each("", "\u{ad}", "\u{200b}", "\u{2060}", "\u{feff}")
  odd = "{unseen}HIP{space}bo{unseen}ne{unseen}"
  (first, second) = each((Text("Hip bone"), odd), (odd, Text("Hip bone")))

  expect structure_mistake("{first},no,Leg,Bones,\n{second},no,Leg,Bones,")
    .ends_with("is listed twice")

  // A space that's there or not can be seen, so "Hipbone" is another name.
  catalog = from_rows(
    "{first},yes,{first},{first},\nHipbone,no,{second},{second},",
    "a.glb,0,1,{second} (right)",
  )

  expect catalog.models[0].structures == [1]
  expect catalog.regions.branches.size == 2 and catalog.systems.branches.size == 2
  expect Query.new(second).matches(Keywords.new(catalog.structures[0], catalog))
}

test "names that differ in an apostrophe are different structures and branches" {
  catalog = with_structures("Gerdy's,no,A's,B,\nGerdy’s,no,A’s,B,\nGerdys,no,As,B,")
  expect catalog.structures.size == 3 and catalog.regions.branches.size == 4
}

test "a structure's name can't have a semicolon, which would make it two names in a model" {
  rows = "Tibial nerve,no,Leg,Nerves,\nDeep branch,no,Arm,Nerves,\n"
    + "Tibial nerve; deep branch,no,Leg,Nerves,"
  expect structure_mistake(rows)
    == `structures.csv:4: "name" can't have a semicolon, since that separates names in models.csv`
}

test "a model has one structure or several, at a level of detail" {
  catalog = with_models("a.glb,2,500,Sacrum; femur (left)\nb.glb,0,4294967295,Sacrum")
  expect catalog.models[0] == Model { file: "a.glb", lod: 2, polygons: 500, structures: [0, 2] }
  expect catalog.models[1].polygons == 4_294_967_295
  expect catalog.lods() == [0, 2]
}

test "a model that gives the name of a structure has just that one, whatever is in the name" {
  middle = Char(u8(each(32..127)))
  name = each("A{middle}B", "A{middle}", "{middle}B")
  cell = "\"{name.replace(`"`, `""`)}\""
  structures = "A,no,Leg,Bones,\nB,no,Leg,Bones,\n{cell},no,Leg,Bones,"
  if structure_mistake(structures) != "accepted" {
    expect middle is ';' or name.trim() is "A" | "B"
    return
  }

  expect from_rows(structures, "a.glb,0,1,{cell}").models[0].structures == [2]
}

test "a model has to say exactly what it contains" {
  expect model_mistake("a.glb,0,5,") == `models.csv:2: "contains" is blank`
  expect model_mistake("a.glb,0,5,Femer") == `models.csv:2: "Femer" isn't a name in structures.csv`
  expect model_mistake("a.glb,0,5,Femur")
    == `models.csv:2: "Femur" needs a side, as in "Femur (left)"`
  expect model_mistake("a.glb,0,5,Sacrum;sacrum") == `models.csv:2: "sacrum" is in this model twice`
  expect model_mistake("a.glb,0,5,Sacrum\na.glb,0,5,Femur (left)")
    == `models.csv:3: "a.glb" is listed twice`
}

test "file names that differ only in case are two files" {
  expect with_models("a.glb,0,5,Sacrum\nA.glb,1,5,Sacrum").models.size == 2
}

test "a model's numbers have to be in range" {
  expect model_mistake("a.glb,{each("high", "-1", "256")},5,Sacrum")
    == `models.csv:2: "lod" has to be a whole number from 0 to 255`
  expect model_mistake("a.glb,0,{each("", "-1", "1.5", "4294967296")},Sacrum")
    == `models.csv:2: "polygons" has to be a whole number from 0 to 4294967295`
}

test "the sample catalog is valid" {
  catalog = samples.studio()
  expect catalog.structures.size == 77 and catalog.lods() == [0, 1, 2]
}
