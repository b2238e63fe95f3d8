// Saving a shot with w, and quitting without a save, in the whole program.
import io
import server/scenarios { read_file, write_file }
import ./keyboard { ctrl_c, down }
import ./studio { expect_shot, finish, in_studio, popliteal, press, printed, start, write_shot }

test "w writes each marked structure in the catalog's order and spelling" with scenarios {
  in_studio(() => {
    write_shot("exclude tibial  NERVE | include Tibial nerve (right) | include Patella")
    expect press(start(), "w").contains("Saved the shot.")
    expect_shot(
      "lod 0 | include Patella (left) | include Patella (right)"
        + " | exclude Tibial nerve (left) | exclude Tibial nerve (right)"
    )
  })
}

test "w makes a file that's new or was deleted, and u reaches back past it" with scenarios {
  in_studio(() => {
    process = start()
    _ = press(process, "\t\tiww")
    expect_shot("lod 0 | include Cranium")
    scenarios.remove_file("knee.shot")
    expect press(process, "uw").contains("Saved the shot.")
    expect_shot("lod 0")
  })
}

test "w overwrites someone else's file only as the very next key after the warning" with scenarios {
  in_studio(() => {
    news = each("appeared", "changed")
    if news == "changed" { write_shot("lod 0") }
    process = start()
    theirs = each("", "include Sacrum\n")
    write_file("knee.shot", theirs)

    for between in ["", down, "\t", "z", "s", "u", "/w\r"] {
      expect press(process, "{between}w").contains("its file has {news}. Press w to overwrite it.")
      expect read_file("knee.shot") == theirs
    }

    expect press(process, "w").contains("Saved the shot, and overwrote its file.")
    expect_shot("lod 0")

    // The offer is used up.
    write_shot("lod 2")
    expect press(process, "w").contains("its file has changed")
    expect_shot("lod 2")
  })
}

test "a full disk leaves the file as it was, and isn't an offer to overwrite it" with scenarios {
  in_studio(() => {
    write_shot(popliteal)
    process = start()
    scenarios.set_disk_fault(:full)
    expect press(process, "iw").contains("The shot can't be saved: the disk is full.")
    expect_shot(popliteal)

    scenarios.set_disk_fault(:ok)
    write_shot("lod 2")
    expect press(process, "w").contains("its file has changed")
  })
}

test "q quits at once if the marks and the level are as they were opened" with scenarios {
  in_studio(() => {
    write_shot("{popliteal} | lod 1")
    process = start()
    screen = press(process, "u")
    expect screen.lines()[0].contains("LOD 1   2 included, 1 excluded")
    expect screen.contains("There's nothing to undo.")
    expect finish(process, each("q", "iuq", "dddq", "\t\ticq")) == ""
    expect_shot("{popliteal} | lod 1")
  })
}

test "q asks if the shot is unsaved, and neither y nor Ctrl-C saves it" with scenarios {
  in_studio(() => {
    write_shot("lod 1 | {popliteal}")
    process = start()
    expect press(process, each("d", "c")).contains("unsaved")
    expect press(process, "q").contains("Quit without printing?")
    (key, exit_code) = each(("y", 0), (ctrl_c, 130))
    expect finish(process, key, exit_code) == ""
    expect_shot("lod 1 | {popliteal}")
  })
}

test "undoing past a save makes the shot unsaved" with scenarios {
  in_studio(() => {
    write_shot("lod 1 | {popliteal}")
    process = start()
    expect press(process, "/left tibial nerve\tcwuq").contains("Quit without printing?")
    expect finish(process, "y") == ""
    expect printed().lines()[1].starts_with("popliteal_bundle_l_lod0.glb")
    expect printed().lines()[2] == "Total: 1 file, 27,200 polygons"
  })
}

test "if the shot's folder is gone, the picker stays open with her marks" with scenarios {
  in_studio(() => {
    scenarios.main_host().run_function(() => io.make_folders("shots") catch e { panic("{e}") })
    process = start("studio shots/knee.shot")
    _ = press(process, "i")
    scenarios.main_host().run_function(() => io.remove("shots") catch e { panic("{e}") })
    for key in ["w", "p"] {
      screen = press(process, key)
      expect screen.contains("The shot can't be saved: no such file or folder.")
      expect screen.contains("77 included") and screen.contains("unsaved")
    }

    expect finish(process, ctrl_c, 130) == ""
  })
}
