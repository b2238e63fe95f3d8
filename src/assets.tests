fn model(polygons: u32, structures: List<Size>) -> Model {
  Model { file: "", lod: 0, polygons, structures }
}

// Structures 0 to 2 have models of their own and two combined ones. Structure 3 has none.
fn models() -> List<Model> {
  [model(1, [0]), model(20, [1]), model(300, [2]), model(4000, [0, 1]), model(50_000, [1, 2])]
}

test "a proposed model is taken, and the others fill in around it" {
  expect assemble(models(), [:included, :included, :included, :included], [3])
    == AssetList { files: [3, 2], missing: [3], polygons: 4300 }
}

test "a proposal that would double a structure is passed over, even one that she didn't include" {
  expect assemble(models(), [:included, :unmarked, :included, :unmarked], [3, 3, 4, 0])
    == AssetList { files: [3, 2], missing: [], polygons: 4300 }
}

test "a proposal with something excluded, or with nothing included, is passed over" {
  expect assemble(models(), [:included, :excluded, :unmarked, :unmarked], [3, 2])
    == AssetList { files: [0], missing: [], polygons: 1 }
}

test "the total can pass the limit for one model" {
  heavy = [model(u32.max_value(), [0]), model(u32.max_value(), [1])]
  expect assemble(heavy, [:included, :included], []).polygons == 8_589_934_590
}
