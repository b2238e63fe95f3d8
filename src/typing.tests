// Keys that arrive together, as they do over a slow connection or while a list is being worked out.
// These tests run the real main, since that's where bytes become keys.
import random
import server/scenarios { HostProcess }
import ./keyboard { back_tab, backspace, click, ctrl_c, down, end, escape, left, right, up }
import ./studio { expect_shot, finish, in_studio, press, start, write_shot }

const vein_shot = "include Popliteal vein (left) | exclude Tibial nerve (left)"

test "Esc and then a new search, all at once, leave the shot alone" with scenarios {
  in_studio(() => {
    write_shot(vein_shot)
    process = start()
    _ = press(process, "/nerve\t")
    top_line = press(process, "{escape}/scap").lines()[0]
    expect_shot(vein_shot)
    expect process.exit_code() is none and top_line.starts_with(" / scap ")
    expect top_line.contains("both sides") and top_line.contains("1 included, 1 excluded")
  })
}

test "Esc and the next key are two keys in a search, and at the question about quitting"
    with scenarios {
  in_studio(() => {
    (earlier, burst, file, polygons) = each(
      ("", "/nerve{escape}/left femur\tip", "femur_l_lod0.glb", "48,200"),
      ("/left femur\tiq", "{escape}dp", "femur_l_lod1.glb", "12,050"),
    )

    process = start("studio")
    _ = press(process, earlier)
    list = finish(process, burst)
    expect list.lines()[1].starts_with(file)
    expect list.lines()[2] == "Total: 1 file, {polygons} polygons"
  })
}

const letters = "iixcdsuuw///qqnyplaeCé का"

const other_keys: List<Text> = ["\t", "\t", back_tab, "\r", "\r", backspace]
  + [up, down, keyboard.application_down, right, left, end, keyboard.page_down]
  + [click(10, 4), click(40, 5), keyboard.wheel_down(40, 5), keyboard.paste("cap")]

const keys: List<Text> = letters.char_list().map(letter => "{letter}") + other_keys

// All that she can tell of a run. `shown` is the screen, or what was printed if it has ended.
data Outcome { exit_code: Int?, shown: Text, shot: Text? }

// Starts the picker, and sends it each of these with a pause after it.
fn outcome(bursts: [Text]) -> Outcome {
  write_shot(vein_shot)
  process = start()
  for burst in bursts {
    if process.exit_code() is not none { break }
    process.type_text(burst)
    scenarios.wait(2s)
  }

  stop(process)
}

fn stop(process: HostProcess) -> Outcome {
  exit_code = process.exit_code()
  shown = if exit_code is none { press(process, "") } else { process.stdout() }
  if exit_code is none { _ = finish(process, ctrl_c, 130) }
  Outcome { exit_code, shown, shot: scenarios.read_file("knee.shot") }
}

test "wherever she is, Esc and any key do the same together as apart" with scenarios {
  set_time_limit(120s)
  in_studio(() => {
    place = each("/nerve\t", "/nerve", "iq")
    key = each(Set.of(keys).keys())
    expect outcome([place, "{escape}{key}x"]) == outcome([place, escape, key, "x"])
  })
}

test "her keys do the same one at a time, all at once, or in bursts" with scenarios {
  set_time_limit(120s)
  in_studio(() => {
    var rng = random.new(u64(each(0..100)))
    typed = List.filled_by(24, _ => {
      if rng.below(5) == 0 { Text(escape) } else { keys[rng.below(keys.size)] }
    })

    slowly = outcome(typed)
    for size in [2 + rng.below(4), typed.size] {
      expect outcome(typed.chunks(size).map(burst => burst.join(""))) == slowly
    }
  })
}

// Until the picker has taken over the terminal, that turns each Enter into a line feed.
test "wherever she is, Enter does the same if it's typed before the screen appears" with scenarios {
  in_studio(() => {
    place = each("/left femur", "", "\t", "\t\t", "\t\t\t", "iq")
    expect outcome(["{place}\nip"]) == outcome([place, "\r", "i", "p"])
  })
}
