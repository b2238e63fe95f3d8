// The studio's catalog, which places each structure under regions and systems, and says which
// structures are in each model file.
import unicode
import ./sheet { Row }
import ./spelling
import ./tree { Tree }

pub const structures_file = "structures.csv"
pub const models_file = "models.csv"

// `ending` is what a name on that side ends with.
pub table Side | ending: Str {
  left         | " (left)"
  right        | " (right)"
}

// The left and right versions of a pair are two structures, such as "Femur (left)" and
// "Femur (right)". One that isn't paired may have a side too, as "Lingula (left)" does. `regions`
// and `systems` have each branch that it's under, at any depth, once.
pub data Structure {
  name: Text,
  side: Side?,
  synonyms: List<Text>,
  regions: List<Size>,
  systems: List<Size>,
}

// A level of detail. As in most 3D tools, 0 is the finest.
pub type Lod = u8

// A model that has several structures is a combined model.
pub data Model { file: Text, lod: Lod, polygons: u32, structures: List<Size> }

// A structure is known by its position in `structures`, whichever route leads to it.
pub type Catalog {
  pub readonly regions: Tree,
  pub readonly systems: Tree,
  pub readonly structures: List<Structure> = [],
  pub readonly models: List<Model> = [],
  by_name: Map<Text, Size> = Map(),
  by_file: Map<Text, Size> = Map(),
  // The keys that each structure's name would have with a side after it.
  side_keys: Set<Text> = Set(),
}
  // The rules on the list are about positions. These make them true of the names that she reads.
  claim every id, structure in @structures { @by_name.get(spelling.key(structure.name)) == id }
  claim every key, id in @by_name {
    id < @structures.size and spelling.key(@structures[id].name) == key
  }
  claim has_no_side_of_another(@structures)
  claim every structure in @structures { structure.is_on_named_side() }
  claim every structure in @structures {
    every side: Side {
      @side_keys.has(spelling.key(with_side(structure.name, side)))
    }
  }
  claim every at, model in @models { @by_file.get(model.file) == at }
  claim every file, at in @by_file { at < @models.size and @models[at].file == file }
  claim every i in 0..@models.size {
    every j in 0..i { @models[i].file != @models[j].file }
  }
  claim every model in @models { model.has_known_structures(@structures.size) }

// Whether it has at least one structure, and only structures of the catalog, each once.
spec fn Model.has_known_structures(self, structure_count: Int) -> Bool {
  not @structures.is_empty()
    and every id in @structures { id < structure_count }
    and every at in 1..@structures.size { @structures[at - 1] < @structures[at] }
}

// Whether no name is one side of another, as "Femur (left)" is of "Femur". If both were listed, the
// same bone could be in two files.
spec fn has_no_side_of_another(structures: [Structure]) -> Bool {
  every i, whole in structures {
    every j, part in structures {
      every side: Side {
        i == j or spelling.key(part.name) != spelling.key(with_side(whole.name, side))
      }
    }
  }
}

// Whether it's on the side that its name ends in, or else on neither and its name ends in neither.
spec fn Structure.is_on_named_side(self) -> Bool {
  key = spelling.key(@name)
  match @side {
    some(:left) => @name.ends_with(" (left)") or key.ends_with(" (left)")
    some(:right) => @name.ends_with(" (right)") or key.ends_with(" (right)")
    none => not key.ends_with(" (left)") and not key.ends_with(" (right)")
  }
}

// Whether a name in a shot stands for this structure.
pub spec fn Structure.is_called(self, name: Str) -> Bool {
  key = spelling.key(@name)
  key == spelling.key(name)
    or key == spelling.key(with_side(name, :left))
    or key == spelling.key(with_side(name, :right))
}

fn with_side(name: Str, side: Side) -> Text { name + side.ending }

// A name's key, and the keys that it would have with each side after it.
data NameKeys { own: Text, left: Text, right: Text }

fn NameKeys.new(name: Str) -> NameKeys {
  NameKeys {
    own: spelling.key(name),
    left: spelling.key(with_side(name, :left)),
    right: spelling.key(with_side(name, :right)),
  }
}

// Returns the side that the name itself ends in.
fn NameKeys.side(self) -> Side? { Side.all.first_where(side => @own.ends_with(side.ending)) }

pub fn parse(structures_csv: Str, models_csv: Str) -> Catalog {
  var catalog = Catalog { regions: Tree.new("Whole body"), systems: Tree.new("All systems") }
  headings = ["name", "paired", "region", "system", "synonyms"]
  for row in sheet.rows(structures_file, structures_csv, headings) { catalog.add_structures(row) }

  for row in sheet.rows(models_file, models_csv, ["file", "lod", "polygons", "contains"]) {
    catalog.add_model(row)
  }

  catalog
}

pub fn Catalog.find(self, name: Str) -> Size? { @by_name.get(spelling.key(name)) }

// Returns the structures that a name in a shot stands for: the one that has it, or those that have
// it with a side.
pub fn Catalog.find_all(self, name: Str) -> List<Size> {
  claim every id in result { id < @structures.size }
  claim every id, structure in @structures { result.has(id) == structure.is_called(name) }

  @find_by_keys(NameKeys.new(name))
}

fn Catalog.find_by_keys(self, keys: NameKeys) -> List<Size> {
  found = [@by_name.get(keys.own), @by_name.get(keys.left), @by_name.get(keys.right)]
  found.filter_map(id => id)
}

// File names are compared exactly.
pub fn Catalog.find_model(self, file: Str) -> Size? {
  claim if result is some(at) { at < @models.size }
  claim every at, model in @models { (result == at) == (model.file == file) }

  @by_file.get(file)
}

// Returns the models that have these files, in the same order, and leaves out any that it lacks.
pub fn Catalog.find_models(self, files: [Text]) -> List<Size> {
  claim every id in result { id < @models.size and files.has(@models[id].file) }
  claim every line, file in files {
    if @find_model(file) is some(id) {
      any at, found in result {
        found == id and every earlier in result[..at] { files[..line].has(@models[earlier].file) }
      }
    }
  }

  files.filter_map(file => @find_model(file))
}

// Returns the levels of detail that the studio uses, finest first.
pub fn Catalog.lods(self) -> List<Lod> {
  claim if result.first() is some(finest) {
    every model in @models { finest <= model.lod } and any model in @models { model.lod == finest }
  } else {
    @models.is_empty()
  }

  Set.of(@models.map(model => model.lod)).keys().sorted()
}

fn Catalog.add_structures(edit self, row: Row) {
  claim @models == old @models and @structures.size >= old @structures.size

  base_name = row.name("name")
  if base_name.has(';') {
    fail row.mistake("\"name\" can't have a semicolon, since that separates names in {models_file}")
  }

  synonyms = row.items("synonyms")
  regions = place(edit @regions, row, "region")
  systems = place(edit @systems, row, "system")
  for pair_side in pair_sides(row) {
    name = if pair_side is some(known) { with_side(base_name, known) } else { base_name }
    keys = NameKeys.new(name)

    // The catalog may have this structure, a side of it, or the whole that it's a side of.
    if not @find_by_keys(keys).is_empty() or @side_keys.has(keys.own) {
      fail row.mistake("\"{base_name}\" is listed twice")
    }

    side = pair_side else keys.side()
    _ = @side_keys.add(keys.left)
    _ = @side_keys.add(keys.right)
    @by_name[keys.own] = @structures.size
    @structures.push(Structure { name, side, synonyms, regions, systems })
  }
}

fn pair_sides(row: Row) -> List<Side?> {
  is_paired = row.cell("paired").to_bool() else fail row.mistake("\"paired\" has to be yes or no")
  if is_paired { [Side.left, Side.right] } else { [none] }
}

// Adds a cell's paths, such as "Leg/Thigh; Leg/Knee", and returns the branches along them.
fn place(edit hierarchy: Tree, row: Row, heading: Str) -> List<Size> {
  paths = row.items(heading)
  if paths.is_empty() { fail row.mistake("\"{heading}\" is blank") }

  var branches = List<Size>()
  for path in paths {
    names: List<Text> = path.split('/').map(name => Text(unicode.trim(name)))
    if names.has("") { fail row.mistake("\"{path}\" has a branch with no name") }
    for branch in hierarchy.add_path(names) { branches.push_unique(branch) }
  }

  branches
}

fn Catalog.add_model(edit self, row: Row) {
  model = @read_model(row)
  if @by_file.has(model.file) { fail row.mistake("\"{model.file}\" is listed twice") }

  @by_file[model.file] = @models.size
  @models.push(model)
}

fn Catalog.read_model(self, row: Row) -> Model {
  claim if succeeds { result.has_known_structures(@structures.size) }

  file = row.name("file")
  lod = Lod(row.whole_number("lod", Lod.max_value()))
  polygons = u32(row.whole_number("polygons", u32.max_value()))

  var structures = Set<Size>()
  for name in row.items("contains") {
    structure = @find(name) else fail row.mistake(@explain_unknown(name))
    if not structures.add(structure) { fail row.mistake("\"{name}\" is in this model twice") }
  }

  if structures.is_empty() { fail row.mistake("\"contains\" is blank") }
  Model { file, lod, polygons, structures: structures.keys().sorted() }
}

fn Catalog.explain_unknown(self, name: Str) -> Text {
  example = with_side(name, :left)
  if @find(example) is none { return "\"{name}\" isn't a name in {structures_file}" }
  "\"{name}\" needs a side, as in \"{example}\""
}
