import ./sheet { Mistake }

fn with_structures(rows: Str) -> Catalog { parse("name,paired,region,system,synonyms\n{rows}") }

fn structure_mistake(rows: Str) -> Text {
  _ = with_structures(rows) catch Mistake(e) { return "{e.file}:{e.line}: {e.message}" }
  "accepted"
}

test "a pair is two structures, which are found whatever their case" {
  catalog = with_structures("Femur,yes,Leg,Bones,thigh bone; os femoris\nSacrum,no,Pelvis,Bones,")
  expect catalog.structures.map(each => each.name) == ["Femur (left)", "Femur (right)", "Sacrum"]
  expect catalog.structures.map(each => each.side) == [Side.left, Side.right, none]
  expect catalog.structures[1].synonyms == ["thigh bone", "os femoris"]
  expect catalog.find("FEMUR (right)") == 1 and catalog.find("Femur") is none
}

test "a structure in two regions is under their common parent once" {
  catalog = with_structures("Femur,yes,Leg/Thigh; Leg / Knee,Skeletal/Bones,")
  femur = catalog.structures[0]
  expect femur.regions.map(id => catalog.regions.branches[id].name)
    == ["Whole body", "Leg", "Thigh", "Knee"]
  expect femur.systems.map(id => catalog.systems.branches[id].name)
    == ["All systems", "Skeletal", "Bones"]
}

test "a structure needs a name of its own, a region and a system" {
  expect structure_mistake(",no,Leg,Bones,") == `structures.csv:2: "name" is blank`
  expect structure_mistake("Femur,no,;,Bones,") == `structures.csv:2: "region" is blank`
  expect structure_mistake("Femur,no,Leg,,") == `structures.csv:2: "system" is blank`
  expect structure_mistake("Femur,no,Leg//Knee,Bones,")
    == `structures.csv:2: "Leg//Knee" has a branch with no name`
  expect structure_mistake("Femur,left,Leg,Bones,")
    == `structures.csv:2: "paired" has to be yes or no`
  expect structure_mistake("Femur,yes,Leg,Bones,\nfemur (left),no,Knee,Bones,")
    == `structures.csv:3: "femur (left)" is listed twice`
}
