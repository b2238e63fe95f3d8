// The search, the settings and the word "unsaved" share the top line, at any width.
import system { FakeDisk }
import ./desk { Desk, first_line, report_after, screen_after }
import ./judge
import ./keyboard { escape }
import ./samples

with Fs, Disk, FileInfo, FileControl = FakeDisk.new()

const long_search = "left medial meniscus"  // This has the 20 characters that always fit.

test "a search can be seen in a narrow pane, and Esc brings back what gave way to it" {
  var desk = Desk.new((each(40, 50), 24))
  before = first_line(desk.press("i"))
  expect first_line(desk.press("/left knee ligament")).contains("left knee ligament")
  expect first_line(desk.press("\r")).contains("left knee ligament")
  expect first_line(desk.press(escape)) == before
}

test "on 40 columns or more, a search is whole after each letter and after Enter" {
  var desk = Desk.new((each(40..=80), 6))
  before = first_line(desk.press(each("", "ssi")))
  _ = desk.press("/")
  for size in 1..=long_search.size {
    expect first_line(desk.press(long_search[size - 1..size]))
      .starts_with(" / {long_search[..size].trim_end()}")
  }

  expect first_line(desk.press("\r")).starts_with(" / {long_search} ")
  expect first_line(desk.press(escape)) == before
}

test "a search is whole however wide the settings are, even if the pane is resized" {
  rows = List.filled_by(1000, at => "Part {at},yes,Leg,Bones,").join("\n")
  var desk = Desk.with_catalog(samples.from_rows(rows, "a.glb,255,1,Part 0 (left)"), (40, 6))
  _ = desk.press("sisx/{long_search}{each("", "\r")}")
  desk.session.resize((10, 6))
  _ = desk.press("")
  for columns in 40..=90 {
    desk.session.resize((columns, 6))
    expect first_line(desk.press("")).starts_with(" / {long_search} ")
  }
}

test "the hint, the counts and then the level give way to a search, only as far as they have to" {
  (columns, shown) = each(
    (40, "/ left medial meniscus both sides"),
    (50, "/ left medial meniscus both sides LOD 0"),
    (80, "/ left medial meniscus both sides LOD 0 77 included, 0 excluded"),
    (90, "/ left medial meniscus (Esc clears) both sides LOD 0 77 included, 0 excluded"),
  )

  var desk = Desk.new((columns, 24))
  expect judge.squeezed(first_line(desk.press("i/{long_search}\r"))) == shown
}

test "a search takes her letters even if the screen has no room to show it" {
  var desk = Desk.new((each(0, 2, 20), each(0, 1, 24)))
  _ = desk.press("/sciatic\ri")
  expect desk.app.editor.planned.report.join("\n") == report_after("/sciatic\ri")
}

test "she can keep typing a search after the pane is resized" {
  var desk = Desk.new()
  _ = desk.press("/left medial men")
  desk.session.resize((40, 24))
  expect first_line(desk.press("iscus")).contains(long_search)
    and not desk.app.shot().selection.has_marks()
}

test "it says that a shot is unsaved while its marks or level aren't those last opened or saved" {
  (keys, is_unsaved) = each(
    ("", false),
    ("i", true),
    ("d", true),
    ("iu", false),
    ("ddd", false),
    ("iw", false),
    ("iwu", true),
    ("iwui", false),
  )

  var desk = Desk.with_shot("include Sacrum")
  expect desk.press(keys).contains("unsaved") == is_unsaved
  expect not screen_after(keys).contains("unsaved")
}

test "on 40 columns or more, only a search that needs the room hides that a shot is unsaved" {
  var desk = Desk.with_shot("", (each(40..=90), 6))
  before = first_line(desk.press("i"))
  expect before.ends_with("   unsaved")

  _ = desk.press("/")
  for size in 1..=long_search.size {
    line = first_line(desk.press(long_search[size - 1..size]))
    expect line.starts_with(" / {long_search[..size].trim_end()}")

    // This is room for the cursor, a gap, the word and another gap.
    expect line.ends_with("   unsaved") or not line[3 + size..].starts_with(" ".repeat(14))
  }

  expect first_line(desk.press("\r")).starts_with(" / {long_search} ")
  expect first_line(desk.press(escape)) == before
}
