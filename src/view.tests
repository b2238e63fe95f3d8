// A Session runs the view with no terminal, on the sample catalog.
import ./samples

const down = "\x1b[B"
const right = "\x1b[C"
const left = "\x1b[D"

// These start at the root of the tree that has the focus.
const to_knee = "{down}{down}{down}{right}{down}{down}"
const to_ligaments = "{down}{right}{down}"

type Desk { studio: Catalog, app: App, session: ui.Session }

fn Desk.new(size: (Int, Int) = (80, 24)) -> Desk {
  Desk { studio: samples.studio(), app: App.new(), session: ui.Session.new(size) }
}

// Returns the text on the screen after these keys.
fn Desk.press(edit self, keys: Str) -> Text {
  @session.send_keys(keys)
  @session
    .render((edit provider) => with ui.View = edit provider { show(edit @app, @studio) })
    .text()
}

fn screen_after(keys: Str) -> Text {
  var desk = Desk.new()
  desk.press(keys)
}

// Returns the words after `name` on its line, as far as the edge of its panel.
fn beside(screen: Str, name: Str) -> Text {
  (_, some(rest)) = screen.cut_text(name) else panic("{name} isn't in\n{screen}")
  rest.replace("┃", "│").cut_text("│").0.words().list().join(" ")
}

test "it starts with the whole catalog" {
  screen = screen_after("")
  expect screen.contains("Whole body × All systems") and screen.contains("Cranium  skull")
  expect beside(screen, "▾ Whole body") == "77" and beside(screen, "▾ All systems") == "77"
}

test "descending by region and then by system is the same as the other way round" {
  screen = screen_after("{to_knee}\t{to_ligaments}\t")
  expect screen == screen_after("\t{to_ligaments}\x1b[Z{to_knee}\t\t")
  expect screen.contains("Knee × Ligaments")
    and screen.contains("Anterior cruciate ligament (left)")
  expect not screen.contains("Femur")
}

test "each tree counts what's under the other's branch, and counts it once" {
  // The femur is in the hip, the thigh and the knee.
  screen = screen_after("{to_knee}\t{down}{right}")
  expect beside(screen, "▾ Lower limb") == "12" and beside(screen, "  Knee") == "8"
  expect beside(screen, "▾ Skeletal") == "24" and beside(screen, "Respiratory") == "0"
}

test "Left goes back up" {
  expect screen_after("{to_knee}{left}").contains("Lower limb × All systems")
}

test "a region and a system may have nothing in common" {
  expect screen_after("{down}\t{to_ligaments}").contains("No structures here.")
}
