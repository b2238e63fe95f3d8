import ./samples

fn rewritten(contents: [u8]) -> Text { parse("knee.shot", contents).text() }

test "the lines come in any order, and the level is written first" {
  expect rewritten("exclude B\nlod 255\ninclude A\ninclude A")
    == "lod 255\nexclude B\ninclude A\ninclude A\n"
}

test "the files that it asks for are written straight after the level" {
  expect rewritten("use b.glb\ninclude A\nuse a.glb\nlod 1")
    == "lod 1\nuse b.glb\nuse a.glb\ninclude A\n"
}

test "a file's name is the rest of the line, without the spaces around it" {
  gap = each(" ", "   ", "\t", "\u{a0}")
  expect parse("knee.shot", "{gap}use{gap}rigs/Knee  v2; #1.glb{gap}\r\n")
    == ShotLines { use_lines: ["rigs/Knee  v2; #1.glb"] }
}

test "a file with no lines has no level and no names" {
  expect parse("knee.shot", each("", "\u{feff}", "\n \r\n\t\n")) == ShotLines {}
}

test "blank lines, extra spaces, CR LF and a byte order mark are fine" {
  (start, end, gap) = (each("", "\u{feff}"), each("\n", "\r\n"), each(" ", "   ", "\t", "\u{a0}"))
  expect rewritten("{start}{gap}lod{gap}0{gap}{end}{end}{gap}include{gap}Hip  bone{gap}{end}")
    == "lod 0\ninclude Hip  bone\n"
}

test "anything else is refused with its file and line" {
  bad = each(
    "inclde Femur",
    "Include Femur",
    "includeFemur",
    "Femur",
    "# a note",
    "include",
    "exclude  ",
    "use",
    "use \t ",
    "Use a.glb",
    "usea.glb",
    "use knee\trig.glb",
    "use \x1b[2J",
    "lod",
    "lod 256",
    "lod -1",
    "lod +1",
    "lod 1.0",
    "lod 1 2",
    "lod 99999999999999999999999",
    "include Hip\tbone",
    "include A\rinclude B",
    "exclude \x1b[2J",
    "include A\x00",
    "include A\u{2028}B",
    "include \u{202e}A",
  )

  end = each("\n", "\r\n")
  expect parse("knee.shot", "include Sacrum{end}{end}{bad}{end}oops") fails Mistake {
    file: "knee.shot",
    line: 3,
    ..,
  }
}

test "a second level is refused, even if it's the same" {
  expect parse("knee.shot", "lod 1\nlod {each(1, 2)}") fails Mistake { line: 2, .. }
}

test "text that isn't UTF-8 is refused" {
  expect parse("knee.shot", concat(["include F", [0xE9], "mur"])) fails Mistake { line: 1, .. }
}

const pieces: List<Text> = [
  "",
  "A",
  " ",
  "\t",
  "\u{a0}",
  "\u{85}",
  "\u{feff}",
  "\u{200b}",
  "\u{301}",
  "lod 1",
  "exclude",
  "#",
]

test "any name that a catalog accepts is read back as it was written" {
  for name in pieces.flat_map(a => pieces.flat_map(b => pieces.map(c => "{a}{b}{c}"))) {
    studio = samples.from_rows("{name},no,Leg,Bones,", "") catch _ { continue }
    lines = ShotLines {
      mark_lines: [MarkLine { name: studio.structures[0].name, is_excluded: true }],
    }

    expect parse("knee.shot", lines.text()) == lines
  }
}

test "any file's name that a catalog accepts is read back as it was written" {
  for name in pieces.flat_map(a => pieces.flat_map(b => pieces.map(c => "{a}{b}{c}"))) {
    studio = samples.from_rows("A,no,Leg,Bones,", "{name},0,1,A") catch _ { continue }
    lines = ShotLines { use_lines: [studio.models[0].file] }
    expect parse("knee.shot", lines.text()) == lines
  }
}
