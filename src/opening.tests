// Opening a shot in the whole program, even one that's out of date or has a mistake.
import server/scenarios { read_file, write_file }
import ./samples
import ./studio { expect_shot, finish, in_studio, press, printed, refusal, start, write_shot }

const outdated = "lod 7 | include Plantaris (left) | include kneecap"
  + " | include Anterolateral ligament (left) | include Femur (left) | exclude KNEECAP"

test "a shot that's written by hand prints the same either way, and is left alone" with scenarios {
  in_studio(() => {
    lines = "exclude tibial  NERVE | include Tibial nerve (right) | include Patella"
    write_shot(lines)
    expect printed() == """
      File                LOD  Polygons  Contains
      patella_l_lod0.glb    0     6,400  Patella (left)
      patella_r_lod0.glb    0     6,400  Patella (right)
      Total: 2 files, 12,800 polygons

      """

    expect finish(start(), "p") == printed()
    expect_shot(lines)
  })
}

test "a shot keeps the names and the level that the catalog doesn't have" with scenarios {
  in_studio(() => {
    write_shot(outdated)
    process = start()
    screen = press(process, "")
    expect screen.lines()[0].contains("2 included, 0 excluded") and screen.contains("2 missing")
    expect finish(process, "p") == printed()
    expect printed() == """
      File              LOD  Polygons  Contains
      femur_l_lod2.glb    2     3,012  Femur (left)
      Total: 1 file, 3,012 polygons

      Missing (2):
        Anterolateral ligament (left): no model
        Plantaris (left): not in the catalog

      Excluded, but not in the catalog (1):
        kneecap

      Not at LOD 7 (1):
        femur_l_lod2.glb

      """
  })
}

test "w keeps the unknown names, which apply again when the catalog regains them" with scenarios {
  in_studio(() => {
    write_shot(outdated)
    _ = press(start(), "cdw")
    expect_shot("lod 0 | include Plantaris (left) | exclude kneecap")

    write_file("studio/structures.csv", samples.structures_csv + "Plantaris,yes,Leg,Muscular,")
    write_file("studio/models.csv", samples.models_csv + "plantaris_l.glb,0,900,Plantaris (left)")
    expect printed() == """
      File             LOD  Polygons  Contains
      plantaris_l.glb    0       900  Plantaris (left)
      Total: 1 file, 900 polygons

      Excluded, but not in the catalog (1):
        kneecap

      """
  })
}

test "a mistake in a shot is refused with its file and line" with scenarios {
  in_studio(() => {
    (contents, line) = each<(List<u8>, Int)>(
      (concat(["lod 1\n\ninclde Femur\n"]), 3),
      (concat(["lod 1\nlod 1\n"]), 2),
      (concat(["lod 256\n"]), 1),
      (concat(["include\n"]), 1),
      (concat(["include F", [0xE9], "mur\n"]), 1),
    )

    write_file("knee.shot", contents)
    expect refusal("studio knee.shot{each("", " --print")}")
      .starts_with("picker: knee.shot, line {line}: ")
    expect scenarios.read_file_bytes("knee.shot") == contents
  })
}

test "a shot that can't be read is refused, and isn't taken for a new one" with scenarios {
  in_studio(() => {
    write_shot("lod 1")
    scenarios.main_host().edit_disk((edit disk) => disk.denied.push("knee.shot"))
    shot = each("knee.shot", "studio")
    expect refusal("studio {shot}{each("", " --print")}").starts_with("picker: {shot}: ")
  })
}

test "an empty file is a shot with nothing marked" with scenarios {
  in_studio(() => {
    write_file("knee.shot", "")
    expect printed() == "Total: 0 files, 0 polygons\n"
  })
}

test "--print needs a shot that exists, and the screen starts afresh without one" with scenarios {
  in_studio(() => {
    expect refusal("studio --print").contains("--print needs SHOT")
    expect refusal("studio knee.shot --print").starts_with("picker: knee.shot: no such file")
    expect finish(start(), "p") == "Total: 0 files, 0 polygons\n"
    expect read_file("knee.shot") is none
  })
}
