// Saves that meet a crash, a failing disk or another picker, in the whole program.
import sim
import server/scenarios { HostProcess, read_file }
import ./studio { expect_refused, expect_shot, in_studio, press, start, text_of, write_shot }

// This is more file operations than a save makes.
const max_operations = 30

// Presses the keys, and calls `meanwhile` just before each of their file operations in turn.
fn interrupt(process: HostProcess, keys: Str, meanwhile: concurrent fn()) {
  operation = each(1..=max_operations)
  (_, paused) =
    sim.pause_at_file_operation(operation, 1m, () => press(process, keys), _ => meanwhile())
  if operation == 1 { expect paused is not none }
  if operation == max_operations { expect paused is none }
  if paused is none { meanwhile() }
  scenarios.wait(10s)
}

test "a save that's stopped at any point leaves the old shot or the new one" with scenarios {
  in_studio(() => {
    if each(true, false) { write_shot("exclude Cranium") }
    before = read_file("knee.shot")
    process = start()
    stop = each(0..3)
    interrupt(process, "\t\tiw", () => match stop {
      0 => process.signal(:kill)
      1 => process.signal(:term)
      else => scenarios.power_loss()
    })

    after = read_file("knee.shot")
    expect after == before or after == text_of("lod 0 | include Cranium")
  })
}

test "if the disk fails at any point, the shot is whole, and p prints only if it's saved"
    with scenarios {
  in_studio(() => {
    write_shot("exclude Cranium")
    process = start()
    interrupt(process, "\t\tip", () => scenarios.set_disk_fault(:error, optional: true))
    scenarios.set_disk_fault(:ok)
    if process.exit_code() is none {
      screen = press(process, "")
      expect screen.contains("can't be saved") and screen.contains("unsaved")
      expect process.stdout() == ""
      if read_file("knee.shot") == text_of("exclude Cranium") { return }
    }

    expect_shot("lod 0 | include Cranium")
  })
}

test "if two pickers save at once, one succeeds and the other is warned" with scenarios {
  in_studio(() => {
    if each(true, false) { write_shot("lod 0") }
    (first, second) = (start(), start())
    interrupt(first, "dw", () => { _ = press(second, "ddw") })

    is_first_saved = press(first, "").contains("Saved the shot.")
    (winner, loser) = if is_first_saved { (first, second) } else { (second, first) }
    expect press(winner, "").contains("Saved the shot.")
    expect press(loser, "").contains("Press w to overwrite it.")
    expect_shot(if is_first_saved { "lod 1" } else { "lod 2" })
  })
}

test "if another picker saves a deleted shot while p does, p never overwrites that" with scenarios {
  in_studio(() => {
    write_shot("lod 0")
    (first, second) = (start(), start())
    scenarios.remove_file("knee.shot")
    interrupt(first, "p", () => { _ = press(second, "dw") })

    if first.exit_code() == 0 {
      expect press(second, "").contains("Saved the shot.")
    } else {
      expect_refused(first, "", "The shot's file has changed. Quit and reopen it.")
      expect_refused(first, "w", "Press w to overwrite it.")
    }

    expect_shot("lod 1")
  })
}
