// These tests run the real main on a fake terminal. Time is simulated, so waiting takes no time.
import sockets { FakeSignals }
import system { FakeDisk, FakeEnv, FakeLog, FakeStdin, FakeStdout }
import unix { FakeTerminal }
import ./keyboard { ctrl_c }
import ./samples

fn disk_with_sample() -> FakeDisk {
  var disk = FakeDisk.new()
  disk.files["studio/structures.csv"] = copy samples.structures_csv.bytes
  disk.files["studio/models.csv"] = copy samples.models_csv.bytes
  disk
}

with Env = FakeEnv { vars: Map(), arguments: ["studio"] },
  Fs, Disk = disk_with_sample(),
  Log = FakeLog.new(),
  Signals = FakeSignals.new(),
  Stdin = FakeStdin { input: [], stays_open: true },
  Stdout, Console = FakeStdout.new(),
  Terminal = FakeTerminal.new()

test "q quits, and the terminal is put back" {
  // If the q were lost, the program would rightly keep running.
  run_as_written()
  Stdin.after(2s, "q")
  expect main() == 0 and Terminal.mode is :normal
  expect Stdout.out.contains("Whole body")
}

test "p prints the list once the screen is gone" {
  run_as_written()
  Stdin.after(1s, "\t\tip")
  expect main() == 0 and Terminal.mode is :normal
  expect Stdout.out.ends_with("182,000  Cranium\nTotal: 1 file, 182,000 polygons\n")
}

test "Ctrl-C isn't a success, and prints no list" {
  run_as_written()
  Stdin.after(1s, "\t\ti{ctrl_c}")
  expect main() == 130 and not Stdout.out.ends_with("polygons\n")
}

test "the terminal is put back after SIGTERM" {
  run_as_written()  // If the signal were lost, the program would rightly keep running.
  Signals.after(1s, :term)
  _ = main()
  expect Terminal.mode is :normal and Signals.exit_signal == :term
}

test "it says so if there's no terminal" {
  Terminal.attached = false
  expect main() == 1 and Log.lines.any(line => line.contains("can't use the terminal"))
}

test "a mistake in the catalog is reported with its line" {
  run_as_written()
  Fs.files["studio/models.csv"] = copy "file,lod,polygons,contains\na.glb,0,9,Femer".bytes
  expect main() == 2
  expect Log.lines == [`picker: models.csv, line 2: "Femer" isn't a name in structures.csv`]
}

// Runs main with these bytes in one of the catalog's files, and returns why that's refused.
fn refusal(file: Str, contents: [u8]) -> Text {
  Fs.files["studio/{file}"] = copy contents
  earlier = Log.lines.size
  expect main() == 2 and Stdout.out.is_empty() and Log.lines.size == earlier + 1
  Log.lines[earlier]
}

const advice = "it isn't UTF-8 text, so save the file as UTF-8"

test "a file in an older encoding is reported with the first line that shows it" {
  run_as_written()
  end = each("\n", "\r\n")
  contents = concat([
    "name,paired,region,system,synonyms{end}Sacrum,no,Pelvis,Bones,{end}{end}F",
    [0xE9],
    "mur,yes,Leg,Bones,{end}P",
    [0xE9],
    "rone,yes,Leg,Bones,{end}",
  ])

  expect refusal("structures.csv", contents) == "picker: structures.csv, line 4: {advice}"
}

test "bad text in models.csv is reported with that file's name and line" {
  run_as_written()
  contents = concat(["file,lod,polygons,contains\nf", [0xE9], "mur.glb,0,9,Femur (left)\n"])
  expect refusal("models.csv", contents) == "picker: models.csv, line 2: {advice}"
}

test "a file in UTF-16 is reported on line 1" {
  run_as_written()
  contents = concat([[0xFF, 0xFE], samples.structures_csv.bytes.flat_map(byte => [byte, 0])])
  expect refusal("structures.csv", contents) == "picker: structures.csv, line 1: {advice}"
}

test "any bad text is reported on the line that another mistake in its place would be" {
  run_as_written()
  end = each("\n", "\r\n")
  (file, headings, row) = each(
    ("structures.csv", "name,paired,region,system,synonyms", "Sacrum,no,Pelvis,Bones,"),
    ("models.csv", "file,lod,polygons,contains", "a.glb,0,9,Sacrum"),
  )

  before = each(
    "",
    "\u{feff}{end}{end}",
    "{headings}{end}",
    "{headings},notes{end}{end}{row},é静\u{2028}{end}",
    "{headings},notes{end}{row},\"a{end}b\rc\"{end}{end}",
  )

  // These are a stray byte, a character that's cut short, one that's too long, and a surrogate.
  bad = each<List<u8>>([0x80], [0xE2, 0x80], [0xC0, 0x8A], [0xED, 0xA0, 0x80])
  after = each("", "{end}x{end}")
  other = refusal(file, "{before}x{after}")
  expect refusal(file, concat([before, bad, after])) == "{other.cut_last(':').0}: {advice}"
}

test "bad text in a cell of several lines is reported on its own line, and not its row's first" {
  run_as_written()
  contents = concat(["file,lod,polygons,contains\na.glb,0,9,\"Sacrum;\nF", [0xE9], "mur\"\n"])
  expect refusal("models.csv", contents) == "picker: models.csv, line 3: {advice}"
}

test "a file that's missing from the catalog is named" {
  run_as_written()
  _ = Fs.files.swap_remove("studio/models.csv")
  expect main() == 2 and Log.lines == ["picker: studio/models.csv: no such file or folder"]
}

test "a bad command line exits with 2" {
  Env.arguments = each([], ["studio", "a.shot", "more"], ["--what"])
  expect main() == 2 and Stdout.out.is_empty()
}

test "it exits with 0 even if structures are missing" {
  run_as_written()
  Stdin.after(1s, "/anterolateral left\rip")
  expect main() == 0
  expect Stdout.out.ends_with("Missing (1):\n  Anterolateral ligament (left): no model\n")
}

test "quitting with a selection prints no list" {
  run_as_written()
  Stdin.after(1s, "\t\tiqy")
  expect main() == 0 and not Stdout.out.ends_with("polygons\n")
}

// Takes whatever is drawn on the screen, but has no room for the list.
type FullOutput {}

FullOutput is Stdout {
  fn write_unbuffered(self, bytes: [u8], _more_ms: Int) -> Stdout.write_unbuffered {
    if bytes.ends_with("polygons\n") { :failed(:full) } else { :done }
  }

  forward write, flush
}

test "it exits with 1 if the list can't be printed" {
  run_as_written()
  Stdin.after(1s, "\t\tip")
  with Stdout = FullOutput {} { expect main() == 1 }
  expect Log.lines.any(line => line.contains("can't print the list"))
}
