// Runs the view with no terminal, for tests that press keys and read the screen.
import io
import extra/term_ui as ui
import extra/tui
import ./app { App }
import ./catalog { Catalog }
import ./samples
import ./shot_file
import ./view

const ordinary_size = (80, 24)

pub data Desk { app: App, session: ui.Session }

// Starts on the sample catalog, with no shot.
pub fn Desk.new(size: (Int, Int) = ordinary_size) -> Desk {
  Desk.with_catalog(samples.studio(), size)
}

pub fn Desk.with_catalog(take studio: Catalog, size: (Int, Int) = ordinary_size) -> Desk {
  Desk.with_app(App.new(studio), size)
}

// Writes knee.shot on the test's disk, and opens it with the sample catalog.
pub fn Desk.with_shot(text: Str, size: (Int, Int) = ordinary_size) -> Desk {
  io.save("knee.shot", text)
  Desk.with_app(App.open(samples.studio(), shot_file.open("knee.shot")), size)
}

pub fn Desk.with_app(take app: App, size: (Int, Int) = ordinary_size) -> Desk {
  Desk { app, session: ui.Session.new(size) }
}

// Returns the text on the screen after these keys.
pub fn Desk.press(edit self, keys: Str) -> Text { @frame_after(keys).text() }

pub fn Desk.frame_after(edit self, keys: Str) -> tui.Frame {
  @session.send_keys(keys, uses_alt: false)  // This is how main reads them.
  @session.render((edit provider) => with ui.View = edit provider { view.show(edit @app) })
}

pub fn screen_after(keys: Str) -> Text {
  var desk = Desk.new()
  desk.press(keys)
}

pub fn report_after(keys: Str) -> Text {
  var desk = Desk.new()
  _ = desk.press(keys)
  desk.app.editor.planned.report.join("\n")
}

pub fn first_line(screen: Str) -> Text { screen.cut('\n').0 }

// Returns the words after `name` on its line, as far as the edge of its panel.
pub fn beside(screen: Str, name: Str) -> Text {
  (_, some(rest)) = screen.cut_text(name) else panic("{name} isn't in\n{screen}")
  rest.replace("┃", "│").cut_text("│").0.words().list().join(" ")
}
