// Runs the real main on a simulated machine, with the sample catalog and a shot in knee.shot.
import io
import sim
import extra/tui
import server/scenarios { CommandResult, HostProcess, read_file, run_command, write_file }
import ./keyboard { ctrl_c, down }
import ./main as picker
import ./samples

pub fn in_studio(scene: fn()) {
  scenarios.run(picker.main, autostart: false, () => {
    write_file("studio/structures.csv", samples.structures_csv)
    write_file("studio/models.csv", samples.models_csv)
    scene()
  })
}

// Returns a file's text, from its lines with " | " between them.
fn text_of(lines: Str) -> Text { lines.replace(" | ", "\n") + "\n" }

pub fn write_shot(lines: Str) { write_file("knee.shot", text_of(lines)) }

pub fn expect_shot(lines: Str) { expect read_file("knee.shot") == text_of(lines) }

pub fn start(arguments: Str = "studio knee.shot") -> HostProcess {
  process = scenarios.start_command(arguments, has_piped_output: true, has_terminal: true)
  scenarios.wait(1s)
  process
}

// Returns the text on the screen after these keys.
pub fn press(process: HostProcess, keys: Str) -> Text {
  process.type_text(keys)
  scenarios.wait(1s)
  var pane = tui.Pane.new(80, 24, 0)
  _ = pane.push(process.terminal_output().bytes)
  pane.frame(0).text()
}

// Presses keys that should end the program, and returns what it printed.
pub fn finish(process: HostProcess, keys: Str, exit_code: Int = 0) -> Text {
  process.type_text(keys)
  expect process.wait_for_exit(1s) == exit_code
  process.stdout()
}

fn printed() -> Text {
  ended = run_command("studio knee.shot --print")
  expect ended.exit_code == 0 and ended.stderr == ""
  ended.stdout
}

// Runs a command that should be refused, and returns why it was.
fn refusal(arguments: Str) -> Text {
  ended = run_command(arguments)
  expect ended.exit_code == 2 and ended.stdout == ""
  ended.stderr
}

const outdated = "lod 7 | include Plantaris (left) | include kneecap"
  + " | include Anterolateral ligament (left) | include Femur (left) | exclude KNEECAP"

test "a shot that's written by hand prints the same either way, and is left alone" with scenarios {
  in_studio(() => {
    lines = "exclude tibial  NERVE | include Tibial nerve (right) | include Patella"
    write_shot(lines)
    expect printed() == """
      File                LOD  Polygons  Contains
      patella_l_lod0.glb    0     6,400  Patella (left)
      patella_r_lod0.glb    0     6,400  Patella (right)
      Total: 2 files, 12,800 polygons

      """

    expect finish(start(), "p") == printed()
    expect_shot(lines)
  })
}

test "a shot keeps the names and the level that the catalog doesn't have" with scenarios {
  in_studio(() => {
    write_shot(outdated)
    process = start()
    screen = press(process, "")
    expect screen.lines()[0].contains("2 included, 0 excluded") and screen.contains("2 missing")
    expect finish(process, "p") == printed()
    expect printed() == """
      File              LOD  Polygons  Contains
      femur_l_lod2.glb    2     3,012  Femur (left)
      Total: 1 file, 3,012 polygons

      Missing (2):
        Anterolateral ligament (left): no model
        Plantaris (left): not in the catalog

      Excluded, but not in the catalog (1):
        kneecap

      Not at LOD 7 (1):
        femur_l_lod2.glb

      """
  })
}

test "a mistake in a shot is refused with its file and line" with scenarios {
  in_studio(() => {
    (contents, line) = each<(List<u8>, Int)>(
      (concat(["lod 1\n\ninclde Femur\n"]), 3),
      (concat(["lod 1\nlod 1\n"]), 2),
      (concat(["lod 256\n"]), 1),
      (concat(["include\n"]), 1),
      (concat(["include F", [0xE9], "mur\n"]), 1),
    )

    write_file("knee.shot", contents)
    expect refusal("studio knee.shot{each("", " --print")}")
      .starts_with("picker: knee.shot, line {line}: ")
    expect scenarios.read_file_bytes("knee.shot") == contents
  })
}

test "a shot that can't be read is refused, and isn't taken for a new one" with scenarios {
  in_studio(() => {
    write_shot("lod 1")
    scenarios.main_host().edit_disk((edit disk) => disk.denied.push("knee.shot"))
    shot = each("knee.shot", "studio")
    expect refusal("studio {shot}{each("", " --print")}").starts_with("picker: {shot}: ")
  })
}

test "an empty file is a shot with nothing marked" with scenarios {
  in_studio(() => {
    write_file("knee.shot", "")
    expect printed() == "Total: 0 files, 0 polygons\n"
  })
}

test "--print needs a shot that exists, and the screen starts afresh without one" with scenarios {
  in_studio(() => {
    expect refusal("studio --print").contains("--print needs SHOT")
    expect refusal("studio knee.shot --print").starts_with("picker: knee.shot: no such file")
    expect finish(start(), "p") == "Total: 0 files, 0 polygons\n"
    expect read_file("knee.shot") is none
  })
}

const popliteal = "include Popliteal artery (left) | include Popliteal vein (left)"
  + " | exclude Tibial nerve (left)"

test "w writes each marked structure in the catalog's order and spelling" with scenarios {
  in_studio(() => {
    write_shot("exclude tibial  NERVE | include Tibial nerve (right) | include Patella")
    expect press(start(), "w").contains("Saved the shot.")
    expect_shot(
      "lod 0 | include Patella (left) | include Patella (right)"
        + " | exclude Tibial nerve (left) | exclude Tibial nerve (right)"
    )
  })
}

test "w keeps the unknown names, which apply again when the catalog regains them" with scenarios {
  in_studio(() => {
    write_shot(outdated)
    _ = press(start(), "cdw")
    expect_shot("lod 0 | include Plantaris (left) | exclude kneecap")

    write_file("studio/structures.csv", samples.structures_csv + "Plantaris,yes,Leg,Muscular,")
    write_file("studio/models.csv", samples.models_csv + "plantaris_l.glb,0,900,Plantaris (left)")
    expect printed() == """
      File             LOD  Polygons  Contains
      plantaris_l.glb    0       900  Plantaris (left)
      Total: 1 file, 900 polygons

      Excluded, but not in the catalog (1):
        kneecap

      """
  })
}

test "w makes a file that's new or was deleted, and u reaches back past it" with scenarios {
  in_studio(() => {
    process = start()
    _ = press(process, "\t\tiww")
    expect_shot("lod 0 | include Cranium")
    scenarios.remove_file("knee.shot")
    expect press(process, "uw").contains("Saved the shot.")
    expect_shot("lod 0")
  })
}

test "w overwrites someone else's file only as the very next key after the warning" with scenarios {
  in_studio(() => {
    news = each("appeared", "changed")
    if news == "changed" { write_shot("lod 0") }
    process = start()
    theirs = each("", "include Sacrum\n")
    write_file("knee.shot", theirs)

    for between in ["", down, "\t", "z", "s", "u", "/w\r"] {
      expect press(process, "{between}w").contains("its file has {news}. Press w to overwrite it.")
      expect read_file("knee.shot") == theirs
    }

    expect press(process, "w").contains("Saved the shot, and overwrote its file.")
    expect_shot("lod 0")

    // The offer is used up.
    write_shot("lod 2")
    expect press(process, "w").contains("its file has changed")
    expect_shot("lod 2")
  })
}

test "a full disk leaves the file as it was, and isn't an offer to overwrite it" with scenarios {
  in_studio(() => {
    write_shot(popliteal)
    process = start()
    scenarios.set_disk_fault(:full)
    expect press(process, "iw").contains("The shot can't be saved: the disk is full.")
    expect_shot(popliteal)

    scenarios.set_disk_fault(:ok)
    write_shot("lod 2")
    expect press(process, "w").contains("its file has changed")
  })
}

test "p saves a new shot, and --print then prints the same list" with scenarios {
  in_studio(() => {
    list = finish(start(), "/left popliteal\ti/left tibial nerve\txdp")
    expect list.contains("popliteal_artery_l_lod1.glb")
    expect list.contains("Total: 1 file, 2,300 polygons")
    expect list.contains("Popliteal vein (left): only in models with something excluded")
    expect printed() == list
    expect_shot("lod 1 | {popliteal}")
  })
}

test "q quits at once if the marks and the level are as they were opened" with scenarios {
  in_studio(() => {
    write_shot("{popliteal} | lod 1")
    process = start()
    screen = press(process, "u")
    expect screen.lines()[0].contains("LOD 1   2 included, 1 excluded")
    expect screen.contains("There's nothing to undo.")
    expect finish(process, each("q", "iuq", "dddq", "\t\ticq")) == ""
    expect_shot("{popliteal} | lod 1")
  })
}

test "q asks if the shot is unsaved, and neither y nor Ctrl-C saves it" with scenarios {
  in_studio(() => {
    write_shot("lod 1 | {popliteal}")
    process = start()
    expect press(process, each("d", "c")).contains("unsaved")
    expect press(process, "q").contains("Quit without printing?")
    (key, exit_code) = each(("y", 0), (ctrl_c, 130))
    expect finish(process, key, exit_code) == ""
    expect_shot("lod 1 | {popliteal}")
  })
}

test "undoing past a save makes the shot unsaved" with scenarios {
  in_studio(() => {
    write_shot("lod 1 | {popliteal}")
    process = start()
    expect press(process, "/left tibial nerve\tcwuq").contains("Quit without printing?")
    expect finish(process, "y") == ""
    expect printed().lines()[1].starts_with("popliteal_bundle_l_lod0.glb")
    expect printed().lines()[2] == "Total: 1 file, 27,200 polygons"
  })
}

test "p prints nothing if the file has changed, and never overwrites it" with scenarios {
  in_studio(() => {
    write_shot("lod 1 | {popliteal}")
    process = start()
    _ = press(process, "d")
    write_shot("lod 1 | {popliteal} | include Sacrum")
    for keys in ["p", each("{down}w", "p", "qp")] {
      expect press(process, keys).contains("has changed") and process.stdout() == ""
      expect_shot("lod 1 | {popliteal} | include Sacrum")
    }

    expect finish(process, "wq") == ""
    expect_shot("lod 2 | {popliteal}")
  })
}

// Presses keys that should leave the picker open, with this message and nothing printed.
fn expect_refused(process: HostProcess, keys: Str, message: Str) {
  expect press(process, keys).contains(message)
  expect process.exit_code() is none and process.stdout() == ""
}

const changed_message = "The shot's file has changed. Quit and reopen it."
const appeared_message = "The shot's file has appeared. Quit and reopen it."
const vein = "include Popliteal vein (left)"

test "p leaves someone else's change alone if the shot isn't unsaved, and prints nothing"
    with scenarios {
  in_studio(() => {
    write_shot(vein)
    process = start()
    write_shot("{vein} | exclude Tibial nerve")
    for keys in [each("p", "wp"), "p"] { expect_refused(process, keys, changed_message) }
    expect finish(process, "q") == ""
    expect_shot("{vein} | exclude Tibial nerve")

    expect finish(start(), "p") == """
      Total: 0 files, 0 polygons

      Missing (1):
        Popliteal vein (left): only in models with something excluded

      """
    expect_shot("{vein} | exclude Tibial nerve")
  })
}

test "being told to reopen the shot isn't an offer to overwrite it" with scenarios {
  in_studio(() => {
    write_shot(vein)
    process = start()
    write_shot("{vein} | exclude Tibial nerve")
    expect_refused(process, each("pw", "wpw"), "its file has changed. Press w to overwrite it.")
    expect_shot("{vein} | exclude Tibial nerve")
    expect finish(process, "wp").lines()[1].starts_with("popliteal_bundle_l_lod0.glb")
    expect_shot("lod 0 | {vein}")
  })
}

test "p saves a deleted shot again" with scenarios {
  in_studio(() => {
    write_shot("include Femur (left)")
    process = start()
    scenarios.remove_file("knee.shot")
    expect finish(process, "p").lines()[1].starts_with("femur_l_lod0.glb")
    expect_shot("lod 0 | include Femur (left)")
  })
}

test "p prints nothing if a file has appeared for a new shot" with scenarios {
  in_studio(() => {
    process = start()
    theirs = each("", "lod 0\n", "include Sacrum\n")
    write_file("knee.shot", theirs)
    expect_refused(process, "p", appeared_message)
    expect read_file("knee.shot") == theirs
  })
}

test "p says why if it can't read the shot, and prints once it can" with scenarios {
  in_studio(() => {
    write_shot(vein)
    process = start()
    scenarios.main_host().edit_disk((edit disk) => disk.denied.push("knee.shot"))
    expect_refused(process, "p", "The shot can't be read: access is denied.")
    scenarios.main_host().edit_disk((edit disk) => disk.denied.clear())
    expect finish(process, "p") == printed()
    expect_shot(vein)
  })
}

test "p says why if it can't save a deleted shot again, and prints once it can" with scenarios {
  in_studio(() => {
    write_shot(vein)
    process = start()
    scenarios.remove_file("knee.shot")
    scenarios.set_disk_fault(:full)
    expect_refused(process, "p", "The shot can't be saved: the disk is full.")
    scenarios.set_disk_fault(:ok)
    expect finish(process, "p") == printed()
    expect_shot("lod 0 | {vein}")
  })
}

test "if the shot's folder is gone, the picker stays open with her marks" with scenarios {
  in_studio(() => {
    scenarios.main_host().run_function(() => io.make_folders("shots") catch e { panic("{e}") })
    process = start("studio shots/knee.shot")
    _ = press(process, "i")
    scenarios.main_host().run_function(() => io.remove("shots") catch e { panic("{e}") })
    for key in ["w", "p"] {
      screen = press(process, key)
      expect screen.contains("The shot can't be saved: no such file or folder.")
      expect screen.contains("77 included") and screen.contains("unsaved")
    }

    expect finish(process, ctrl_c, 130) == ""
  })
}

const rigged = "use knee rig v2.glb | exclude kneecap | use Femur_l_lod1.glb"
  + " | include Femur (left) | use   knee rig v2.glb"

test "w writes each use line once, after the level, whatever she has pressed" with scenarios {
  in_studio(() => {
    write_shot(rigged)
    process = start()
    asked = "use knee rig v2.glb | use Femur_l_lod1.glb"
    _ = press(process, "w")
    expect_shot("lod 0 | {asked} | include Femur (left) | exclude kneecap")
    _ = press(process, "xucdw")
    expect_shot("lod 1 | {asked} | exclude kneecap")
  })
}

test "a use line with no file, or a tab inside its file, is refused" with scenarios {
  in_studio(() => {
    write_shot("include Femur (left) | {each("use", "use knee\trig.glb")}")
    expect refusal("studio knee.shot{each("", " --print")}")
      .starts_with("picker: knee.shot, line 2: ")
  })
}

test "a file that she asks for is listed whatever her level, and the shot isn't unsaved"
    with scenarios {
  in_studio(() => {
    write_shot("include Femur (left) | use femur_l_lod2.glb")
    expect printed() == """
      File              LOD  Polygons  Contains
      femur_l_lod2.glb    2     3,012  Femur (left)
      Total: 1 file, 3,012 polygons

      Not at LOD 0 (1):
        femur_l_lod2.glb

      """

    process = start()
    expect not press(process, "").contains("unsaved")
    expect finish(process, "q") == ""
  })
}

test "the other files are chosen around it, and only they follow the level" with scenarios {
  in_studio(() => {
    bones = "include Femur (left) | include Patella (left) | include Tibia (left)"
      + " | include Fibula (left)"
    write_shot("lod 1 | {bones}")
    expect printed().lines()[1].starts_with("knee_bones_l_lod1.glb")
    expect printed().lines()[2] == "Total: 1 file, 27,200 polygons"

    write_shot("lod 1 | {bones} | use femur_l_lod0.glb")
    expect printed() == """
      File                LOD  Polygons  Contains
      femur_l_lod0.glb      0    48,200  Femur (left)
      fibula_l_lod1.glb     1     4,450  Fibula (left)
      patella_l_lod1.glb    1     1,600  Patella (left)
      tibia_l_lod1.glb      1     9,900  Tibia (left)
      Total: 4 files, 64,150 polygons

      Not at LOD 1 (1):
        femur_l_lod0.glb

      """

    process = start()
    expect press(process, "d").contains("4 files, 56,725 polygons ─")
    list = finish(process, "p")
    expect list.lines()[1..5].map(row => Text(row.cut(' ').0))
      == ["femur_l_lod0.glb", "fibula_l_lod1.glb", "patella_l_lod1.glb", "tibia_l_lod2.glb"]
    expect_shot("lod 2 | use femur_l_lod0.glb | {bones}")
    expect printed() == list
  })
}

test "a file that she asks for brings its other structures, and marks none" with scenarios {
  in_studio(() => {
    write_shot(
      "use cruciates_l_lod0.glb | use patella_l_lod1.glb"
        + " | include Anterior cruciate ligament (left) | include Patella (left)"
    )

    cruciates = "Anterior cruciate ligament (left); Posterior cruciate ligament (left)"
    expect printed() == """
      File                  LOD  Polygons  Contains
      cruciates_l_lod0.glb    0    10,400  {cruciates}
      patella_l_lod1.glb      1     1,600  Patella (left)
      Total: 2 files, 12,000 polygons

      Not selected, but in these files (1):
        Posterior cruciate ligament (left): in cruciates_l_lod0.glb

      Not at LOD 0 (1):
        patella_l_lod1.glb

      """

    expect press(start(), "").lines()[0].contains("2 included, 0 excluded")
  })
}

test "a file that the catalog lacks isn't missing or unknown, and is used once it's there"
    with scenarios {
  in_studio(() => {
    write_shot(rigged)
    screen = press(start(), "")
    expect screen.contains("1 name is not in the catalog.") and not screen.contains("missing")
    expect printed() == """
      File              LOD  Polygons  Contains
      femur_l_lod0.glb    0    48,200  Femur (left)
      Total: 1 file, 48,200 polygons

      Excluded, but not in the catalog (1):
        kneecap

      Asked for, but not used (2):
        knee rig v2.glb: not in the catalog
        Femur_l_lod1.glb: not in the catalog

      """

    write_file("studio/models.csv", samples.models_csv + "knee rig v2.glb,0,90000,Femur (left)")
    expect printed() == """
      File             LOD  Polygons  Contains
      knee rig v2.glb    0    90,000  Femur (left)
      Total: 1 file, 90,000 polygons

      Excluded, but not in the catalog (1):
        kneecap

      Asked for, but not used (1):
        Femur_l_lod1.glb: not in the catalog

      """
  })
}

test "a file that her marks rule out stays in the shot, and comes back when they allow it"
    with scenarios {
  in_studio(() => {
    write_shot("include Femur (left) | use femur_l_lod2.glb")
    list = printed()
    process = start()
    (key, reason) = each(("x", "has something excluded"), ("c", "has nothing included"))
    _ = press(process, "{key}w")
    expect printed() == """
      Total: 0 files, 0 polygons

      Asked for, but not used (1):
        femur_l_lod2.glb: {reason}

      """

    expect finish(process, "up") == list
  })
}

// This is more file operations than a save makes.
const max_operations = 30

// Presses the keys, and calls `meanwhile` just before each of their file operations in turn.
fn interrupt(process: HostProcess, keys: Str, meanwhile: concurrent fn()) {
  operation = each(1..=max_operations)
  (_, paused) =
    sim.pause_at_file_operation(operation, 1m, () => press(process, keys), _ => meanwhile())
  if operation == 1 { expect paused is not none }
  if operation == max_operations { expect paused is none }
  if paused is none { meanwhile() }
  scenarios.wait(10s)
}

test "a save that's stopped at any point leaves the old shot or the new one" with scenarios {
  in_studio(() => {
    if each(true, false) { write_shot("exclude Cranium") }
    before = read_file("knee.shot")
    process = start()
    stop = each(0..3)
    interrupt(process, "\t\tiw", () => match stop {
      0 => process.signal(:kill)
      1 => process.signal(:term)
      else => scenarios.power_loss()
    })

    after = read_file("knee.shot")
    expect after == before or after == text_of("lod 0 | include Cranium")
  })
}

test "if the disk fails at any point, the shot is whole, and p prints only if it's saved"
    with scenarios {
  in_studio(() => {
    write_shot("exclude Cranium")
    process = start()
    interrupt(process, "\t\tip", () => scenarios.set_disk_fault(:error, optional: true))
    scenarios.set_disk_fault(:ok)
    if process.exit_code() is none {
      screen = press(process, "")
      expect screen.contains("can't be saved") and screen.contains("unsaved")
      expect process.stdout() == ""
      if read_file("knee.shot") == text_of("exclude Cranium") { return }
    }

    expect_shot("lod 0 | include Cranium")
  })
}

test "if two pickers save at once, one succeeds and the other is warned" with scenarios {
  in_studio(() => {
    if each(true, false) { write_shot("lod 0") }
    (first, second) = (start(), start())
    interrupt(first, "dw", () => { _ = press(second, "ddw") })

    is_first_saved = press(first, "").contains("Saved the shot.")
    (winner, loser) = if is_first_saved { (first, second) } else { (second, first) }
    expect press(winner, "").contains("Saved the shot.")
    expect press(loser, "").contains("Press w to overwrite it.")
    expect_shot(if is_first_saved { "lod 1" } else { "lod 2" })
  })
}

test "if another picker saves a deleted shot while p does, p never overwrites that" with scenarios {
  in_studio(() => {
    write_shot("lod 0")
    (first, second) = (start(), start())
    scenarios.remove_file("knee.shot")
    interrupt(first, "p", () => { _ = press(second, "dw") })

    if first.exit_code() == 0 {
      expect press(second, "").contains("Saved the shot.")
    } else {
      expect_refused(first, "", changed_message)
      expect_refused(first, "w", "Press w to overwrite it.")
    }

    expect_shot("lod 1")
  })
}
