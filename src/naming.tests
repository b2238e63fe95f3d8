import ./samples
import ./shot_lines { ShotLines }

const structures = """
  Sacrum,no,Pelvis,Bones,
  Patella,yes,Knee,Bones,kneecap
  Lingula (LEFT),no,Thorax,Lungs,
  Lobe (right),no,Thorax,Lungs,
  Lobe (left),no,Thorax,Lungs,
  """

// Returns the lines for the marked structures, and those for the unknown names.
fn resolved(lines: Str) -> (Text, Text) {
  studio = samples.from_rows(structures, "")
  mark_lines = shot_lines.parse("a.shot", lines.replace(" | ", "\n")).mark_lines
  marks = to_selection(studio, mark_lines).marks
  (on_one_line(from_marks(studio, marks)), on_one_line(unknown(studio, mark_lines)))
}

fn on_one_line(mark_lines: [MarkLine]) -> Text {
  ShotLines { mark_lines }.text().lines().join(" | ")
}

test "names are compared as in the catalog, and come back in its order and spelling" {
  expect resolved("exclude patella   (RIGHT) | include SAC\u{200b}RUM | include sacrum")
    == ("include Sacrum | exclude Patella (right)", "")
}

test "a name without a side stands for every structure that has it with one, paired or not" {
  expect resolved("include Patella").0 == "include Patella (left) | include Patella (right)"
  expect resolved("exclude Lobe | include Lingula")
    == ("include Lingula (LEFT) | exclude Lobe (right) | exclude Lobe (left)", "")
}

test "the exclusion wins, whichever line comes first and whichever has a side" {
  (first, second, marked) = each(
    ("include Sacrum", "exclude Sacrum", "exclude Sacrum"),
    ("include Lobe", "exclude Lobe (left)", "include Lobe (right) | exclude Lobe (left)"),
    ("include Lobe (left)", "exclude Lobe", "exclude Lobe (right) | exclude Lobe (left)"),
  )

  expect resolved(each("{first} | {second}", "{second} | {first}")) == (marked, "")
}

test "a synonym, a near miss and a side that the catalog lacks are unknown" {
  line = "exclude {each("kneecap", "Patela", "Sacrum (left)", "Lingula (right)", "Sacrum; Lobe")}"
  expect resolved(line) == ("", line)
}

test "unknown names are kept once each, as first spelled and in order, and the exclusion wins" {
  expect resolved("include Z  z | exclude b | include a | exclude z Z | include B | include A")
    == ("", "exclude Z  z | exclude b | include a")
}

test "an unknown name with a side is kept beside the same one without" {
  lines = "include Plantaris (left) | exclude Plantaris"
  expect resolved(lines) == ("", lines)
}
