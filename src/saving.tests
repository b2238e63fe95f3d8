// Saving a shot with w, and quitting without a save, in the whole program.
import file_details
import io
import server/scenarios { read_file, write_file }
import ./keyboard { ctrl_c, down }
import ./samples
import ./studio { expect_shot, finish, in_studio, popliteal, press, printed, start, write_shot }

test "w writes each marked structure in the catalog's order and spelling" with scenarios {
  in_studio(() => {
    write_shot("exclude tibial  NERVE | include Tibial nerve (right) | include Patella")
    expect press(start(), "w").contains("Saved the shot.")
    expect_shot(
      "lod 0 | include Patella (left) | include Patella (right)"
        + " | exclude Tibial nerve (left) | exclude Tibial nerve (right)"
    )
  })
}

test "w makes a file that's new or was deleted, and u reaches back past it" with scenarios {
  in_studio(() => {
    process = start()
    _ = press(process, "\t\tiww")
    expect_shot("lod 0 | include Cranium")
    scenarios.remove_file("knee.shot")
    expect press(process, "uw").contains("Saved the shot.")
    expect_shot("lod 0")
  })
}

test "w overwrites someone else's file only as the very next key after the warning" with scenarios {
  in_studio(() => {
    news = each("appeared", "changed")
    if news == "changed" { write_shot("lod 0") }
    process = start()
    theirs = each("", "include Sacrum\n")
    write_file("knee.shot", theirs)

    for between in ["", down, "\t", "z", "s", "u", "/w\r"] {
      expect press(process, "{between}w").contains("its file has {news}. Press w to overwrite it.")
      expect read_file("knee.shot") == theirs
    }

    expect press(process, "w").contains("Saved the shot, and overwrote its file.")
    expect_shot("lod 0")

    // The offer is used up.
    write_shot("lod 2")
    expect press(process, "w").contains("its file has changed")
    expect_shot("lod 2")
  })
}

test "a full disk leaves the file as it was, and isn't an offer to overwrite it" with scenarios {
  in_studio(() => {
    write_shot(popliteal)
    process = start()
    scenarios.set_disk_fault(:full)
    expect press(process, "iw").contains("The shot can't be saved: the disk is full.")
    expect_shot(popliteal)

    scenarios.set_disk_fault(:ok)
    write_shot("lod 2")
    expect press(process, "w").contains("its file has changed")
  })
}

test "q quits at once if the marks and the level are as they were opened" with scenarios {
  in_studio(() => {
    write_shot("{popliteal} | lod 1")
    process = start()
    screen = press(process, "u")
    expect screen.lines()[0].contains("LOD 1   2 included, 1 excluded")
    expect screen.contains("There's nothing to undo.")
    expect finish(process, each("q", "iuq", "dddq", "\t\ticq")) == ""
    expect_shot("{popliteal} | lod 1")
  })
}

test "q asks if the shot is unsaved, and neither y nor Ctrl-C saves it" with scenarios {
  in_studio(() => {
    write_shot("lod 1 | {popliteal}")
    process = start()
    expect press(process, each("d", "c")).contains("unsaved")
    expect press(process, "q").contains("Quit without printing?")
    (key, exit_code) = each(("y", 0), (ctrl_c, 130))
    expect finish(process, key, exit_code) == ""
    expect_shot("lod 1 | {popliteal}")
  })
}

test "undoing past a save makes the shot unsaved" with scenarios {
  in_studio(() => {
    write_shot("lod 1 | {popliteal}")
    process = start()
    expect press(process, "/left tibial nerve\tcwuq").contains("Quit without printing?")
    expect finish(process, "y") == ""
    expect printed().lines()[1].starts_with("popliteal_bundle_l_lod0.glb")
    expect printed().lines()[2] == "Total: 1 file, 27,200 polygons"
  })
}

test "if the shot's folder is gone, the picker stays open with her marks" with scenarios {
  in_studio(() => {
    scenarios.main_host().run_function(() => io.make_folders("shots") catch e { panic("{e}") })
    process = start("studio shots/knee.shot")
    _ = press(process, "i")
    scenarios.main_host().run_function(() => io.remove("shots") catch e { panic("{e}") })
    for key in ["w", "p"] {
      screen = press(process, key)
      expect screen.contains("The shot can't be saved: no such file or folder.")
      expect screen.contains("77 included") and screen.contains("unsaved")
    }

    expect finish(process, ctrl_c, 130) == ""
  })
}

test "a save follows a symbolic link, and leaves a hard link with the old text" with scenarios {
  in_studio(() => {
    write_file("a.shot", "include Femur (left)\n")
    scenarios.main_host().run_function(() => {
      file_details.make_symlink("a.shot", "link.shot") catch e { panic("{e}") }
      file_details.make_hard_link("a.shot", "hard.shot") catch e { panic("{e}") }
    })

    list = finish(start("studio link.shot"), "dp")
    expect list.lines()[1].starts_with("femur_l_lod1.glb")
    expect list.lines()[2] == "Total: 1 file, 12,050 polygons"
    expect read_file("a.shot") == "lod 1\ninclude Femur (left)\n"
    expect read_file("hard.shot") == "include Femur (left)\n"
    scenarios.main_host().run_function(() => {
      target = file_details.link_target("link.shot") catch e { panic("{e}") }
      expect target == "a.shot".bytes
    })
  })
}

test "an exclusion without a side is saved only for the sides that exist" with scenarios {
  in_studio(() => {
    with_left = samples.structures_csv + "Plantaris (left),no,Leg,Muscular,\n"
    write_file("studio/structures.csv", with_left)
    write_shot("exclude Plantaris")
    _ = finish(start(), "wq")
    expect_shot("lod 0 | exclude Plantaris (left)")

    write_file("studio/structures.csv", with_left + "Plantaris (right),no,Leg,Muscular,\n")
    expect press(start(), "").lines()[0].contains("0 included, 1 excluded")
  })
}
