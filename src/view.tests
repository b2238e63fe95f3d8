// Presses keys and reads the screen, on the sample catalog unless a test has its own.
import system { FakeDisk }
import ./desk { Desk, beside, first_line, report_after, screen_after }
import ./judge { Request }
import ./keyboard {
  back_tab, backspace, click, down, end, escape, home, left, page_down, page_up, right,
}
import ./plain { File }
import ./samples
import ./shot_lines

with Fs, Disk, FileInfo, FileControl = FakeDisk.new()

// These start at the root of the tree that has the focus.
const to_knee = "{down}{down}{down}{right}{down}{down}"
const to_ligaments = "{down}{right}{down}"
const to_nervous = "{down}{down}"

const any_keys: List<Text> =
  "ixcsdu/lqn\t\r".char_list().map(letter => "{letter}") + [down, right, left, home, escape]

test "it starts with the whole catalog" {
  screen = screen_after("")
  expect screen.contains("Whole body × All systems") and screen.contains("Cranium  skull")
  expect beside(screen, "▾ Whole body") == "77" and beside(screen, "▾ All systems") == "77"
}

test "descending by region and then by system is the same as the other way round" {
  screen = screen_after("{to_knee}\t{to_ligaments}\t")
  expect screen == screen_after("\t{to_ligaments}{back_tab}{to_knee}\t\t")
  expect screen.contains("Knee × Ligaments")
    and screen.contains("Anterior cruciate ligament (left)")
  expect not screen.contains("Femur")
}

test "each tree counts what's under the other's branch, and counts it once" {
  // The femur is in the hip, the thigh and the knee.
  screen = screen_after("{to_knee}\t{down}{right}")
  expect beside(screen, "▾ Lower limb") == "12" and beside(screen, "  Knee") == "8"
  expect beside(screen, "▾ Skeletal") == "24" and beside(screen, "Respiratory") == "0"
}

test "Left goes back up" {
  expect screen_after("{to_knee}{left}").contains("Lower limb × All systems")
}

test "a region and a system may have nothing in common" {
  expect screen_after("{down}\t{to_ligaments}").contains("No structures here.")
}

test "including a branch marks what's on show, and lists its files" {
  screen = screen_after("{to_knee}\t{to_ligaments}i")
  expect screen.contains("Included 12 structures.") and screen.contains("12 included, 0 excluded")
  expect screen.contains("[+]     Ligaments") and screen.contains("[~]  ▾ Skeletal")
  expect screen.contains("2 files, 44,800 polygons, 2 missing")
  expect screen.contains("knee_ligaments_l_lod0.glb")
}

test "what's reached by region and again by system is listed once" {
  expect report_after("{to_knee}i{home}\t{to_ligaments}i") == report_after("{to_knee}i")
}

test "an excluded system stays out, whichever comes first" {
  var desk = Desk.new()
  screen = desk.press("\t{to_nervous}x{home}{back_tab}{to_knee}i")
  expect screen.contains(
    "Included 36 structures. Still excluded: 4. Press c then i to include them."
  )

  list = desk.app.editor.planned.report.join("\n")
  expect list == report_after("{to_knee}i{home}\t{to_nervous}x")
  expect not list.contains("nerve") and not list.contains("popliteal_bundle")
  expect list.contains("Popliteal vein (left): only in models with something excluded")
}

test "doing as the notice says about exclusions doesn't lose what she has just included" {
  var desk = Desk.new()
  _ = desk.press("/nervous\tx/knee\ti")
  expect desk.press(judge.advised_keys(desk.app.notice.message()))
    .contains("40 included, 3 excluded")
}

test "clearing a branch, or including one structure, lifts an exclusion" {
  expect screen_after("xci").contains("77 included, 0 excluded")
  expect screen_after("x\t\t{down}i").contains("1 included, 76 excluded")
}

test "excluding one structure breaks up the combined model that has it" {
  list = report_after("{to_knee}\t{to_ligaments}i\tx")
  expect not list.contains("knee_ligaments_l") and not list.contains("cruciates_l")
  expect list.contains("posterior_cruciate_ligament_l") and list.contains("knee_ligaments_r")
}

test "a structure with no model is flagged once it's included" {
  screen = screen_after("{to_knee}\t{to_ligaments}i\t{end}")
  expect beside(screen, "[+] Anterolateral ligament (right)") == "ALL missing"
}

test "a long name keeps its side on an ordinary terminal" {
  rows = "Descending branch of lateral circumflex femoral artery,yes,Knee,Arteries,"
  var desk = Desk.with_catalog(samples.from_rows(rows, ""))
  screen = desk.press("")
  expect screen.contains("(left)") and screen.contains("(right)")
}

test "a row has a name's start and its side at any width, and the whole name if there's room" {
  name = "Vein {each("e", "静").repeat(each(1..50))}"
  rows = "{name},yes,Knee,Veins,{each("", "a synonym")}"
  columns = each(50, 61, 80)
  var desk = Desk.with_catalog(samples.from_rows(rows, ""), (columns, 12))

  // Once they're included, the word "missing" takes some of the room.
  for keys in ["", "i"] {
    screen = desk.press(keys)
    for at, side in ["(left)", "(right)"] {
      row = screen.lines()[2 + at]
      expect row.contains("] Vein ") and row.contains(side)
      expect row.contains("{name} {side}") or name.size > columns * 64 / 100 - 24
    }
  }
}

test "marking where there's nothing changes nothing" {
  expect screen_after("{down}\t{to_ligaments}i\ti").contains("0 included, 0 excluded")
}

test "d goes round the levels of detail" {
  expect screen_after("\t\tid").contains("cranium_lod1.glb")
  expect screen_after("\t\tidd").contains("LOD 2")
  expect report_after("iddd") == report_after("i")
}

test "marking, clearing and undoing keep the level of detail" {
  keys = each("d\t\ti", "\t\tid{down}x", "di", "idxci", "\t\ti{down}idu", "idxu")
  expect screen_after(keys).contains("   LOD 1   ")
  expect report_after(keys).contains("cranium_lod1.glb")
}

test "it starts at the catalog's finest level of detail, and d visits only the catalog's levels" {
  var desk = Desk.with_catalog(
    samples.from_rows("Sacrum,no,Pelvis,Bones,", "far.glb,4,10,Sacrum\nnear.glb,1,90,Sacrum")
  )

  for (keys, lod, file) in [("i", 1, "near.glb"), ("d", 4, "far.glb"), ("d", 1, "near.glb")] {
    screen = desk.press(keys)
    expect screen.contains("   LOD {lod}   ") and screen.contains(file)
    expect not screen.contains("Not at LOD")
  }
}

test "a catalog with no models, or with nothing at all, can be browsed" {
  (structures, title) = each(("Sacrum,no,Pelvis,Bones,", "polygons, 1 missing"), ("", "polygons ─"))
  var desk = Desk.with_catalog(samples.from_rows(structures, ""))
  expect desk.press("id{right}{down}\t\ti").contains("0 files, 0 {title}")
}

test "a new search moves both trees to their roots, and clearing one moves neither" {
  expect screen_after("{to_knee}\t{to_ligaments}/brain")
    .contains(`Whole body × All systems × "brain"`)
  expect screen_after("/left\t{to_knee}\t{to_ligaments}{escape}").contains("Knee × Ligaments ─")
}

test "the cursor goes back to the first structure when others are put on show" {
  (keys, first) = each(
    ("\t\t{to_knee}\t\t", "Femur (left)"),
    ("{back_tab}{to_ligaments}\t", "Anterior cruciate ligament (left)"),
    ("s", "Cranium"),
    ("/vastus\r", "Vastus lateralis (left)"),
  )

  expect screen_after("\t\t{down}{down}{keys}i").contains("Included {first}.")
}

test "the cursor goes back too if the next branch has the same name as the last" {
  rows = "Elbow,no,Arm/Joints,Bones,\nWrist,no,Arm/Joints,Bones,\n"
    + "Knee,no,Leg/Joints,Bones,\nAnkle,no,Leg/Joints,Bones,"
  var desk = Desk.with_catalog(samples.from_rows(rows, ""))
  _ = desk.press("{end}{right}{home}{down}{right}")
  expect desk.press("\t\t{down}i").contains("Included Wrist.")
  expect desk.press("\t\t{end}\t\ti").contains("Included Knee.")
}

test "the cursor stays put when she marks, undoes or changes the level" {
  expect screen_after("\t\t{down}{down}xudi").contains("Included Brain.")
}

test "after a click or a page key, i marks the row that she moved to" {
  (keys, marked) = each(
    (click(40, 5), "Brain"),
    ("\t\t{down}{click(10, 4)}", "3 structures"),
    ("/kneecap{click(40, 4)}", "Patella (right)"),
    ("\t\t{page_down}", "Atrium (right)"),
    ("\t\t{page_down}{page_down}{page_up}", "Atrium (right)"),
    ("{page_down}", "4 structures"),
  )

  expect screen_after("{keys}i").contains("Included {marked}.")
}

test "the wheel moves in the panel that's under the pointer, and i marks that row" {
  (keys, marked) = each(
    ("\t\t{keyboard.wheel_down(40, 5).repeat(3)}{keyboard.wheel_up(40, 5)}", "Brain"),
    (keyboard.wheel_down(10, 5), "3 structures"),
  )

  expect screen_after("{keys}i").contains("Included {marked}.")
}

test "a click doesn't reach the panels behind the question about quitting" {
  expect screen_after("\t\tiq{click(10, 5)}xn") == screen_after("\t\tiqn")
}

test "a search covers the whole catalog, and its letters aren't commands" {
  var desk = Desk.new()
  screen = desk.press("{down}/quad fix{backspace.repeat(3)}left")
  expect screen.contains("Vastus medialis (left)") and screen.contains("0 included, 0 excluded")
  expect beside(screen, "▾ Whole body") == "4" and not desk.session.has_quit()
}

test "Enter or Down goes to what's found, where she marks one structure" {
  expect report_after("/kneecap{each("\r", down)}{down}i")
    .contains("Patella (right)\nTotal: 1 file")
}

test "a tree marks all that's found, and nothing else" {
  expect screen_after("/cruciate{each("\t", "\r{back_tab}")}i").contains("4 included, 0 excluded")
}

test "Esc clears the search, while she's typing or after, and keeps her marks" {
  var desk = Desk.new()
  _ = desk.press("\t\ti/acl{each("", "\r")}{escape}")
  screen = desk.press("{down}i")
  expect beside(screen, "▾ Whole body") == "77" and screen.contains("2 included")
}

test "u undoes changes to the selection one at a time, and skips keys that changed nothing" {
  expect report_after("{to_knee}i{home}xxu") == report_after("{to_knee}i")
  expect screen_after("{to_knee}i{home}xxuu").contains("0 included, 0 excluded")
  expect screen_after("iuu").contains("There's nothing to undo.")
}

test "q asks before it loses a selection" {
  (keys, has_quit, prints) = each(
    ("q", true, false),
    ("iq", false, false),
    ("xq", false, false),
    ("icq", true, false),
    ("iuq", true, false),
    ("iqn", false, false),
    ("iqy", true, false),
    ("iqp", true, true),
  )

  var desk = Desk.new()
  _ = desk.press(keys)
  expect desk.session.has_quit() == has_quit and desk.app.wants_print == prints
}

// This judges the printed words, so it also covers the code between the proofs and the page.
test "whatever she presses, on any screen, the printed list keeps the rules" (
  choices: [u8; 40],
  columns: u8,
  rows: u8,
) {
  var desk = Desk.new((columns / 2, rows / 8))
  _ = desk.press(choices.map(choice => any_keys[choice % any_keys.size]).join(""))

  shot = desk.app.shot()
  names = shot.studio.structures.map(structure => structure.name)
  files = shot.studio.models.map(model => File {
    name: model.file,
    lod: model.lod,
    polygons: model.polygons,
    contains: model.structures.map(id => names[id]),
  })

  request = Request.of(names, shot.selection.marks, shot.lod)
  judge.expect_true_list(desk.app.editor.planned.report, files, request)
}

test "/ starts a new search" {
  expect screen_after("/acl\r/kneecap").contains("Patella (left)")
}

test "the preview scrolls sideways, to show what a file contains" {
  keys = "/acl\ri\t"
  expect not screen_after(keys).contains("5,200  Anterior cruciate")
  expect screen_after("{keys}{right}{right}").contains("5,200  Anterior cruciate")
  expect screen_after("{keys}{right}{left}{left}") == screen_after(keys)
}

test "the preview doesn't scroll past the end of a line that isn't ASCII" {
  name = "Передняя крестообразная связка"
  var desk = Desk.with_catalog(samples.from_rows("{name},no,Leg,Ligaments,", "a.glb,0,1,{name}"))
  expect desk.press("i{back_tab}{right.repeat(9)}").contains("│азная связка")
}

test "the preview scrolls back when the totals change" {
  expect screen_after("/acl\ri\t{right}{right}u").contains("Total: 0 files")
}

test "a notice lasts until the next key" {
  expect screen_after("i").contains("Included 77")
    and not screen_after("is").contains("Included 77")
}

test "it starts with a shot's marks and level, and nothing to undo" {
  var desk = Desk.with_shot("include Patella\nlod 1\nexclude Sacrum")
  expect not desk.press("").contains("not in the catalog")
  screen = desk.press("u")
  expect first_line(screen).contains("LOD 1   2 included, 1 excluded")
  expect screen.contains("There's nothing to undo.")
}

test "opening counts the unknown names, which the top line doesn't, and no key changes them" {
  var desk = Desk.with_shot("include Plantaris\nexclude kneecap\ninclude Sacrum")
  screen = desk.press("")
  expect screen.contains("2 names are not in the catalog.") and screen.contains(", 1 missing")
  expect first_line(screen).contains("1 included, 0 excluded")

  _ = desk.press(each("i", "x", "c", "cu", "d"))
  expect desk.app.editor.planned.text().contains(
    "  Plantaris: not in the catalog\n\nExcluded, but not in the catalog (1):\n  kneecap\n"
  )
}

test "a level that the catalog lacks is kept, and d goes to the next coarser or else the finest" {
  (lod, file, next) =
    each((0, "near.glb", 1), (2, "near.glb", 4), (3, "far.glb", 4), (255, "far.glb", 1))
  studio = samples.from_rows("Sacrum,no,Pelvis,Bones,", "far.glb,4,10,Sacrum\nnear.glb,1,90,Sacrum")
  var desk = Desk.with_app(App.new(studio, shot_lines.parse("a.shot", "lod {lod}")))
  expect desk.press("i").contains("   LOD {lod}   ")
  expect desk.app.editor.planned.text().ends_with("Not at LOD {lod} (1):\n  {file}\n")
  expect desk.press("d").contains("   LOD {next}   ")
}

test "without a shot, w only says how to name one" {
  expect screen_after("iw").contains("picker CATALOG SHOT")
  expect screen_after("iws") == screen_after("is") and not screen_after("is").contains("save")
}

test "the offer to overwrite is whole in a narrow pane, and a click doesn't withdraw it" {
  var desk = Desk.with_shot("", (40, 24))
  Fs.files["knee.shot"] = copy "lod 2".bytes
  screen = desk.press("w{click(10, 4)}")
  expect judge.squeezed(screen).contains("its file has changed. Press w to overwrite it.")
  expect desk.press("w").contains("Saved the shot")
}

test "the advice to reopen a shot is whole in a small pane" {
  var desk = Desk.with_shot("include Popliteal vein (left)", (each(40..=50), 12))
  Fs.files["knee.shot"] = copy "lod 2".bytes
  expect judge.squeezed(desk.press("p"))
    .contains("The shot's file has changed. Quit and reopen it.")
}

test "vowel signs and numerals that she types reach the search" {
  rows = "Ear,no,Head,Senses,कान\nNose,no,Head,Senses,नाक\nFacial nerve,no,Head,Nerves,CN Ⅶ"
  (typed, name) = each(("कान", "Ear"), ("नाक", "Nose"), ("Ⅶ", "Facial nerve"))
  var desk = Desk.with_catalog(samples.from_rows(rows, ""))
  _ = desk.press("/{typed}\ti")
  expect desk.app.editor.planned.text().ends_with("Missing (1):\n  {name}: no model\n")
}
