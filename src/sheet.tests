fn only_row(text: Str) -> Row { rows("a.csv", text, ["name"])[0] }

test "a spreadsheet's export is read: a byte-order mark, other columns, blank rows and spaces" {
  found = rows("a.csv", "\u{feff}Notes, Name \r\n,\r\nold, Femur \r\n", ["name"])
  expect found.map(row => (row.line, row.name("name"))) == [(3, "Femur")]
}

test "a missing column and a broken row are reported with their lines" {
  expect rows("a.csv", "title\n", ["name"]) fails Mistake {
    file: "a.csv",
    line: 1,
    message: "there's no column called \"name\"",
  }

  expect rows("a.csv", "", ["name"]) fails Mistake { line: 1, .. }
  expect rows("a.csv", "name\nFemur\nTibia,yes\n", ["name"]) fails Mistake { line: 3, .. }
}

test "a list may have spaces and line breaks around its semicolons" {
  expect only_row("name\n\"Femur ;\nTibia;\"").items("name") == ["Femur", "Tibia"]
}

test "a name can't hold a control character" {
  expect only_row("name\n\"Fe\nmur\"").name("name") fails Mistake { line: 2, .. }
  expect only_row("name\nTibia; \x1b[2JFemur").items("name") fails Mistake { line: 2, .. }
}

test "two other columns may have the same heading" {
  expect only_row("Notes,name,notes\nold,Femur,new").name("name") == "Femur"
}

test "only the columns that are asked for decide what's read" (choices: [u8; 5]) {
  pool: [Str] = ["notes", "name", "Notes", "", " ", " NAME", "names"]
  headings = choices.map(choice => pool[choice % pool.size])
  text = "{headings.join(",")}\n0,1,2,3,4"
  is_wanted = headings.map(heading => heading is "name" | " NAME")
  if is_wanted.count(each => each) == 1 {
    expect only_row(text).whole_number("name", 4) == is_wanted.find(true)
  } else {
    expect only_row(text) fails Mistake { line: 1, .. }
  }
}

test "a row with too few or too many cells is refused, since they may be in the wrong columns" {
  expect only_row("name,notes\n{each("Femur", "Femur,old,new")}") fails Mistake {
    file: "a.csv",
    line: 2,
    message: "a row has a different number of cells than the header",
  }
}

test "a mistake in the headings has their line, even after blank lines" {
  expect only_row("\n\n{each("title", "name,Name")}\n") fails Mistake { line: 3, .. }
}
