// What p prints, and what it does about the shot's file, in the whole program.
import server/scenarios { read_file, write_file }
import ./keyboard { down }
import ./samples
import ./studio {
  expect_refused, expect_shot, finish, in_studio, popliteal, press, printed, start, write_shot,
}

const changed_message = "The shot's file has changed. Quit and reopen it."
const appeared_message = "The shot's file has appeared. Quit and reopen it."
const vein = "include Popliteal vein (left)"

test "with no shot, p prints a left knee's ligaments and veins without its nerves" with scenarios {
  in_studio(() => {
    keys = "/left knee lig\ti/left knee vein\ti/nervous\txdp"
    ligaments = [
      "Anterior cruciate", "Posterior cruciate", "Tibial collateral", "Fibular collateral",
      "Patellar",
    ].map(name => "{name} ligament (left)")
    expect finish(start("studio"), keys) == """
      File                             LOD  Polygons  Contains
      great_saphenous_vein_l_lod0.glb    0    14,400  Great saphenous vein (left)
      knee_ligaments_l_lod1.glb          1     5,600  {ligaments.join("; ")}
      Total: 2 files, 20,000 polygons

      Missing (2):
        Anterolateral ligament (left): no model
        Popliteal vein (left): only in models with something excluded

      Not at LOD 1 (1):
        great_saphenous_vein_l_lod0.glb

      """
  })
}

test "p saves a new shot, and --print then prints the same list" with scenarios {
  in_studio(() => {
    list = finish(start(), "/left popliteal\ti/left tibial nerve\txdp")
    expect list.contains("popliteal_artery_l_lod1.glb")
    expect list.contains("Total: 1 file, 2,300 polygons")
    expect list.contains("Popliteal vein (left): only in models with something excluded")
    expect printed() == list
    expect_shot("lod 1 | {popliteal}")
  })
}

test "p prints nothing if the file has changed, and never overwrites it" with scenarios {
  in_studio(() => {
    write_shot("lod 1 | {popliteal}")
    process = start()
    _ = press(process, "d")
    write_shot("lod 1 | {popliteal} | include Sacrum")
    for keys in ["p", each("{down}w", "p", "qp")] {
      expect press(process, keys).contains("has changed") and process.stdout() == ""
      expect_shot("lod 1 | {popliteal} | include Sacrum")
    }

    expect finish(process, "wq") == ""
    expect_shot("lod 2 | {popliteal}")
  })
}

test "p leaves someone else's change alone if the shot isn't unsaved, and prints nothing"
    with scenarios {
  in_studio(() => {
    write_shot(vein)
    process = start()
    write_shot("{vein} | exclude Tibial nerve")
    for keys in [each("p", "wp"), "p"] { expect_refused(process, keys, changed_message) }
    expect finish(process, "q") == ""
    expect_shot("{vein} | exclude Tibial nerve")

    expect finish(start(), "p") == """
      Total: 0 files, 0 polygons

      Missing (1):
        Popliteal vein (left): only in models with something excluded

      """
    expect_shot("{vein} | exclude Tibial nerve")
  })
}

test "being told to reopen the shot isn't an offer to overwrite it" with scenarios {
  in_studio(() => {
    write_shot(vein)
    process = start()
    write_shot("{vein} | exclude Tibial nerve")
    expect_refused(process, each("pw", "wpw"), "its file has changed. Press w to overwrite it.")
    expect_shot("{vein} | exclude Tibial nerve")
    expect finish(process, "wp").lines()[1].starts_with("popliteal_bundle_l_lod0.glb")
    expect_shot("lod 0 | {vein}")
  })
}

test "p saves a deleted shot again" with scenarios {
  in_studio(() => {
    write_shot("include Femur (left)")
    process = start()
    scenarios.remove_file("knee.shot")
    expect finish(process, "p").lines()[1].starts_with("femur_l_lod0.glb")
    expect_shot("lod 0 | include Femur (left)")
  })
}

test "p prints nothing if a file has appeared for a new shot" with scenarios {
  in_studio(() => {
    process = start()
    theirs = each("", "lod 0\n", "include Sacrum\n")
    write_file("knee.shot", theirs)
    expect_refused(process, "p", appeared_message)
    expect read_file("knee.shot") == theirs
  })
}

test "p says why if it can't read the shot, and prints once it can" with scenarios {
  in_studio(() => {
    write_shot(vein)
    process = start()
    scenarios.main_host().edit_disk((edit disk) => disk.denied.push("knee.shot"))
    expect_refused(process, "p", "The shot can't be read: access is denied.")
    scenarios.main_host().edit_disk((edit disk) => disk.denied.clear())
    expect finish(process, "p") == printed()
    expect_shot(vein)
  })
}

test "p says why if it can't save a deleted shot again, and prints once it can" with scenarios {
  in_studio(() => {
    write_shot(vein)
    process = start()
    scenarios.remove_file("knee.shot")
    scenarios.set_disk_fault(:full)
    expect_refused(process, "p", "The shot can't be saved: the disk is full.")
    scenarios.set_disk_fault(:ok)
    expect finish(process, "p") == printed()
    expect_shot("lod 0 | {vein}")
  })
}

test "a blank line is a change, and p prints once the first bytes are back" with scenarios {
  in_studio(() => {
    write_shot("include Femur (left)")
    process = start()
    write_shot("include Femur (left)\n")
    expect_refused(process, "p", changed_message)

    write_shot("include Femur (left)")
    expect finish(process, "p").lines()[1].starts_with("femur_l_lod0.glb")
    expect_shot("include Femur (left)")  // A save would have added the level.
  })
}

test "p prints from the catalog as it was at the start" with scenarios {
  in_studio(() => {
    write_shot("include Femur (left)")
    process = start()
    write_file("studio/models.csv", samples.models_csv.replace("femur_l_lod0.glb", "femur_new.glb"))
    for (list, file) in [(finish(process, "p"), "femur_l_lod0.glb"), (printed(), "femur_new.glb")] {
      expect list.lines()[1].starts_with(file)
      expect list.lines()[2] == "Total: 1 file, 48,200 polygons"
    }
  })
}
