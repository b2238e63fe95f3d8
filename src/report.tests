import ./judge { Request }
import ./naming
import ./plain { DrawnCatalog }
import ./samples
import ./shot_lines { MarkLine, ShotLines }

// Returns the report on a catalog whose structures are named A, B, C and so on.
fn printed(
  models: Str,
  marks: [Mark],
  unknown: [MarkLine] = [],
  max_steps: Int = 1000,
  use_lines: [Text] = [],
) -> Text {
  structures = "ABCDEF".char_list()[..marks.size].map(name => "{name},no,Leg,Bones,").join("\n")
  studio = samples.from_rows(structures, models)
  plan = planner.plan(studio.models, marks, 0, max_steps, studio.find_models(use_lines))
  mark_lines = naming.from_marks(studio, marks) + unknown
  lines(Shot.from_lines(studio, ShotLines { lod: 0, use_lines, mark_lines }), plan).join("\n")
}

test "the files are in order of name, with a total and all that she should know about them" {
  models = "z.glb,0,1200000,A\nbc.glb,1,345,B;C"
  expect printed(models, [:included, :included, :unmarked, :included]) == """
    File    LOD   Polygons  Contains
    bc.glb    1        345  B; C
    z.glb     0  1,200,000  A
    Total: 2 files, 1,200,345 polygons

    Missing (1):
      D: no model

    Not selected, but in these files (1):
      C: in bc.glb

    Not at LOD 0 (1):
      bc.glb
    """
}

test "a missing structure that has models says why they can't be used" {
  models = "ab.glb,0,1,A;B\nbc.glb,0,2,B;C\ncde.glb,0,3,C;D;E"
  expect printed(models, [:included, :included, :included, :included, :excluded]) == """
    File    LOD  Polygons  Contains
    ab.glb    0         1  A; B
    Total: 1 file, 1 polygon

    Missing (2):
      C: only usable by doubling something
      D: only in models with something excluded
    """
}

test "unknown names come last among the missing, or in the next section if they're excluded" {
  unknown = shot_lines.parse("a.shot", "include Z\nexclude Y\ninclude X\nexclude W").mark_lines
  expect printed("ab.glb,1,5,A;B", [:included, :unmarked, :included], unknown) == """
    File    LOD  Polygons  Contains
    ab.glb    1         5  A; B
    Total: 1 file, 5 polygons

    Missing (3):
      C: no model
      Z: not in the catalog
      X: not in the catalog

    Excluded, but not in the catalog (2):
      Y
      W

    Not selected, but in these files (1):
      B: in ab.glb

    Not at LOD 0 (1):
      ab.glb
    """
}

test "the files that she asks for and doesn't get are listed in her order, each with its reason" {
  models = "ab.glb,0,1,A;B\nbc.glb,0,2,B;C\ncd.glb,0,3,C;D\nb.glb,0,4,B\nd.glb,0,5,D"
  use_lines: List<Text> = ["d.glb", "cd.glb", "b.glb", "AB.glb", "ab.glb", "bc.glb"]
  unknown = [MarkLine { name: "Z", is_excluded: true }]
  expect printed(
    models,
    [:included, :unmarked, :included, :excluded],
    unknown,
    use_lines: use_lines,
  ) == """
    File    LOD  Polygons  Contains
    ab.glb    0         1  A; B
    Total: 1 file, 1 polygon

    Missing (1):
      C: only usable by doubling something

    Excluded, but not in the catalog (1):
      Z

    Asked for, but not used (5):
      d.glb: has something excluded
      cd.glb: has something excluded
      b.glb: has nothing included
      AB.glb: not in the catalog
      bc.glb: overlaps a file asked for earlier

    Not selected, but in these files (1):
      B: in ab.glb
    """
}

test "an empty selection prints only its total" {
  expect printed("a.glb,0,1,A", [:unmarked]) == "Total: 0 files, 0 polygons"
}

test "it says so if the search was cut short" {
  expect printed("ab.glb,0,1,A;B\nbc.glb,0,2,B;C", [Mark.included; 3], max_steps: 0)
    .ends_with("Nothing is doubled, but another list may cover more or be lighter.")
}

test "on any catalog, every line is true and the list is the best one" (
  drawn: DrawnCatalog,
  choices: [u8; 8],
  level: u8,
  file_choices: [u8; 4],
) {
  (known, studio) = drawn.catalogs()
  lod = level % 6

  // Most are included, since that's when files compete.
  weighted: [Mark] = [:included, :included, :unmarked, :included, :excluded]
  marks = choices[..known.parts.size].map(choice => weighted[choice % weighted.size])
  mark_lines = naming.from_marks(studio, marks)
  var request = Request.of(known.parts.map(part => part.name), marks, lod)

  for line_count in 0..=file_choices.size {
    request.use_lines =
      Set.of(file_choices[..line_count].map(choice => plain.file_name(choice))).keys()
    plan =
      planner.plan(studio.models, marks, lod, models_to_use: studio.find_models(request.use_lines))
    written = ShotLines { lod, use_lines: request.use_lines, mark_lines }
    list = lines(Shot.from_lines(studio, written), plan)
    judge.expect_true_list(list, known.files, request)
    judge.expect_best_list(list, known.files, request)
  }
}

test "one usable model makes the reason a doubling, wherever it is among the excluded ones" {
  models = each("bc.glb,0,2,B;C\ncd.glb,0,3,C;D", "cd.glb,0,3,C;D\nbc.glb,0,2,B;C")
  expect printed("ab.glb,0,1,A;B\n{models}", [:included, :included, :included, :excluded])
    .ends_with("C: only usable by doubling something")
}
