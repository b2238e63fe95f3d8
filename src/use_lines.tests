// Shots that ask for model files, in the whole program.
import server/scenarios { write_file }
import ./samples
import ./studio { expect_shot, finish, in_studio, press, printed, refusal, start, write_shot }

const rigged = "use knee rig v2.glb | exclude kneecap | use Femur_l_lod1.glb"
  + " | include Femur (left) | use   knee rig v2.glb"

test "w writes each use line once, after the level, whatever she has pressed" with scenarios {
  in_studio(() => {
    write_shot(rigged)
    process = start()
    use_lines = "use knee rig v2.glb | use Femur_l_lod1.glb"
    _ = press(process, "w")
    expect_shot("lod 0 | {use_lines} | include Femur (left) | exclude kneecap")
    _ = press(process, "xucdw")
    expect_shot("lod 1 | {use_lines} | exclude kneecap")
  })
}

test "a use line with no file, or a tab inside its file, is refused" with scenarios {
  in_studio(() => {
    write_shot("include Femur (left) | {each("use", "use knee\trig.glb")}")
    expect refusal("studio knee.shot{each("", " --print")}")
      .starts_with("picker: knee.shot, line 2: ")
  })
}

test "a file that she asks for is listed whatever her level, and the shot isn't unsaved"
    with scenarios {
  in_studio(() => {
    write_shot("include Femur (left) | use femur_l_lod2.glb")
    expect printed() == """
      File              LOD  Polygons  Contains
      femur_l_lod2.glb    2     3,012  Femur (left)
      Total: 1 file, 3,012 polygons

      Not at LOD 0 (1):
        femur_l_lod2.glb

      """

    process = start()
    expect not press(process, "").contains("unsaved")
    expect finish(process, "q") == ""
  })
}

test "the other files are chosen around it, and only they follow the level" with scenarios {
  in_studio(() => {
    bones = "include Femur (left) | include Patella (left) | include Tibia (left)"
      + " | include Fibula (left)"
    write_shot("lod 1 | {bones}")
    expect printed().lines()[1].starts_with("knee_bones_l_lod1.glb")
    expect printed().lines()[2] == "Total: 1 file, 27,200 polygons"

    write_shot("lod 1 | {bones} | use femur_l_lod0.glb")
    expect printed() == """
      File                LOD  Polygons  Contains
      femur_l_lod0.glb      0    48,200  Femur (left)
      fibula_l_lod1.glb     1     4,450  Fibula (left)
      patella_l_lod1.glb    1     1,600  Patella (left)
      tibia_l_lod1.glb      1     9,900  Tibia (left)
      Total: 4 files, 64,150 polygons

      Not at LOD 1 (1):
        femur_l_lod0.glb

      """

    process = start()
    expect press(process, "d").contains("4 files, 56,725 polygons ─")
    list = finish(process, "p")
    expect list.lines()[1..5].map(row => Text(row.cut(' ').0))
      == ["femur_l_lod0.glb", "fibula_l_lod1.glb", "patella_l_lod1.glb", "tibia_l_lod2.glb"]
    expect_shot("lod 2 | use femur_l_lod0.glb | {bones}")
    expect printed() == list
  })
}

test "a file that she asks for brings its other structures, and marks none" with scenarios {
  in_studio(() => {
    write_shot(
      "use cruciates_l_lod0.glb | use patella_l_lod1.glb"
        + " | include Anterior cruciate ligament (left) | include Patella (left)"
    )

    cruciates = "Anterior cruciate ligament (left); Posterior cruciate ligament (left)"
    expect printed() == """
      File                  LOD  Polygons  Contains
      cruciates_l_lod0.glb    0    10,400  {cruciates}
      patella_l_lod1.glb      1     1,600  Patella (left)
      Total: 2 files, 12,000 polygons

      Not selected, but in these files (1):
        Posterior cruciate ligament (left): in cruciates_l_lod0.glb

      Not at LOD 0 (1):
        patella_l_lod1.glb

      """

    expect press(start(), "").lines()[0].contains("2 included, 0 excluded")
  })
}

test "a file that the catalog lacks isn't missing or unknown, and is used once it's there"
    with scenarios {
  in_studio(() => {
    write_shot(rigged)
    screen = press(start(), "")
    expect screen.contains("1 name is not in the catalog.") and not screen.contains("missing")
    expect printed() == """
      File              LOD  Polygons  Contains
      femur_l_lod0.glb    0    48,200  Femur (left)
      Total: 1 file, 48,200 polygons

      Excluded, but not in the catalog (1):
        kneecap

      Asked for, but not used (2):
        knee rig v2.glb: not in the catalog
        Femur_l_lod1.glb: not in the catalog

      """

    write_file("studio/models.csv", samples.models_csv + "knee rig v2.glb,0,90000,Femur (left)")
    expect printed() == """
      File             LOD  Polygons  Contains
      knee rig v2.glb    0    90,000  Femur (left)
      Total: 1 file, 90,000 polygons

      Excluded, but not in the catalog (1):
        kneecap

      Asked for, but not used (1):
        Femur_l_lod1.glb: not in the catalog

      """
  })
}

test "a file that her marks rule out stays in the shot, and comes back when they allow it"
    with scenarios {
  in_studio(() => {
    write_shot("include Femur (left) | use femur_l_lod2.glb")
    list = printed()
    process = start()
    (key, reason) = each(("x", "has something excluded"), ("c", "has nothing included"))
    _ = press(process, "{key}w")
    expect printed() == """
      Total: 0 files, 0 polygons

      Asked for, but not used (1):
        femur_l_lod2.glb: {reason}

      """

    expect finish(process, "up") == list
  })
}
