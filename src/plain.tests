// Small generated catalogs, held as plain names so that other tests can judge the program without
// relying on its own reading of them.
import random { Rng }
import ./catalog { Catalog }
import ./samples

// The names of a branch and those above it, from the top. The root's path is empty.
pub type Route = List<Text>

// One side of a pair, or a structure that isn't paired. `side` is blank if it's on neither.
pub data Part { name: Text, side: Text, synonym: Text, regions: List<Route>, systems: List<Route> }

// `contains` is in the order of the parts.
pub data File { name: Text, lod: Int, polygons: Int, contains: List<Text> }

pub data Plain { parts: List<Part>, files: List<File> }

// These share beginnings, so that searches overlap, and two branches have one name.
const names: List<Text> = ["Lamina", "Arch", "Sinus", "Disc"]
const synonyms: List<Text> = ["", "axis", "long canal", "ulna", "l'aile", "A.L.E.", "e-line"]
const regions: List<Text> = ["Arm/Joints", "Leg/Joints", "Leg", "Leg/Joints/Knee", "Neck"]
const systems: List<Text> = ["Skeletal/Long", "Skeletal", "Vessels/Arteries", "Nerves"]

// What may follow a row's name, and the side that it gives a structure that isn't paired.
const endings: List<(Text, Text)> = [
  ("", ""),
  (" (left)", "left"),
  (" (right)", "right"),
  (" (LEFT)", "left"),
  (" left", ""),
  ("(right)", ""),
  (" (left) tip", ""),
]

// With seven files and at most eight structures, every set of files can be tried.
pub data DrawnCatalog { rows: [DrawnRow; 4], files: [DrawnFile; 7] }

// Each number chooses from a list. Choosing one place twice is the same as choosing it once.
pub data DrawnRow { is_paired: Bool, ending: u8, synonym: u8, regions: [u8; 2], systems: [u8; 2] }

// A file has from one to four structures.
pub data DrawnFile { first: u8, others: [u8?; 3], lod: u8, polygons: u16 }

// Draws every choice evenly, where a test's own parameters lean toward 0.
pub fn DrawnCatalog.evenly(edit rng: Rng) -> DrawnCatalog {
  var drawn = DrawnCatalog { rows: [even_row(edit rng); 4], files: [even_file(edit rng); 7] }
  for edit row in drawn.rows[1..] { row = even_row(edit rng) }
  for edit file in drawn.files[1..] { file = even_file(edit rng) }
  drawn
}

fn even_row(edit rng: Rng) -> DrawnRow {
  DrawnRow {
    is_paired: rng.below(2) == 0,
    ending: byte(edit rng),
    synonym: byte(edit rng),
    regions: [byte(edit rng), byte(edit rng)],
    systems: [byte(edit rng), byte(edit rng)],
  }
}

fn even_file(edit rng: Rng) -> DrawnFile {
  DrawnFile {
    first: byte(edit rng),
    others: [maybe_byte(edit rng), maybe_byte(edit rng), maybe_byte(edit rng)],
    lod: byte(edit rng),
    polygons: u16(rng.below(5000)),
  }
}

fn maybe_byte(edit rng: Rng) -> u8? {
  if rng.below(2) == 0 { byte(edit rng) } else { none }
}

fn byte(edit rng: Rng) -> u8 { u8(rng.below(256)) }

// Returns the catalog twice: in plain names, and as the program reads it from CSV.
pub fn DrawnCatalog.catalogs(self) -> (Plain, Catalog) {
  var parts = List<Part>(), structure_rows = ""
  for at, row in @rows {
    (ending, own_side) = endings[row.ending % endings.size]
    row_name = names[at] + ending
    synonym = synonyms[row.synonym % synonyms.size]
    in_regions = row.regions.map(choice => regions[choice % regions.size])
    in_systems = row.systems.map(choice => systems[choice % systems.size])
    places = "{in_regions.join("; ")},{in_systems.join("; ")}"
    structure_rows.add("{row_name},{if row.is_paired { "yes" } else { "no" }},{places},{synonym}\n")

    sides: List<Text> = if row.is_paired { ["left", "right"] } else { [own_side] }
    for side in sides {
      name = if row.is_paired { "{row_name} ({side})" } else { row_name }
      parts.push(Part {
        name,
        side,
        synonym,
        regions: routes(in_regions),
        systems: routes(in_systems),
      })
    }
  }

  var files = List<File>(), model_rows = ""
  for at, drawn in @files {
    choices = drawn.others.filter_map(other => other) + [drawn.first]
    chosen = Set.of(choices.map(choice => parts[choice % parts.size].name))
    file = File {
      name: "f{at * 3 % 7}.glb",  // The files aren't in order of name.
      lod: [1, 2, 4, 0][drawn.lod % 4],
      polygons: drawn.polygons,
      contains: parts.map(part => part.name).filter(name => chosen.has(name)),
    }

    model_rows.add("{file.name},{file.lod},{file.polygons},{chosen.keys().join("; ")}\n")
    files.push(file)
  }

  (Plain { parts, files }, samples.from_rows(structure_rows, model_rows))
}

// Returns the name of a file that every generated catalog has, or now and then of one that none
// has.
pub fn file_name(choice: u8) -> Text {
  if choice % 8 == 7 { "F{choice % 3}.glb" } else { "f{choice % 8}.glb" }
}

fn routes(paths: [Text]) -> List<Route> {
  paths.map(path => path.split('/').map(name => Text(name)))
}
