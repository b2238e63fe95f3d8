// picker CATALOG [SHOT] [--print]
//
// Browses the anatomical models that the folder CATALOG describes, and prints the asset list for
// those that the animator picks. Her picks are kept in the file SHOT.
import cli
import io
import screen_io { ScreenIo }
import system
import terminal
import extra/term_ui as ui
import ./app { App }
import ./catalog { Catalog }
import ./planned_shot { PlannedShot }
import ./sheet
import ./shot_file
import ./view

// Picks anatomical models for a shot. CATALOG is a folder with structures.csv and models.csv.
// SHOT is the file to open and save your marks in.
data Options {
  folder: cli.File,
  shot: cli.File?,
  print: Bool,  // print the shot's list, with no screen
} where shot is not none or not print, "--print needs SHOT"

Options is cli.Cli { folder as "CATALOG", shot as "SHOT" }

// How long the program has to finish after a signal such as SIGTERM.
const time_to_stop = 5s

fn open_app(options: Options) -> App {
  studio = load(options.folder.path())
  named = options.shot else return App.new(studio)
  path = named.path()
  file = if options.print { shot_file.open_existing(path) } else { shot_file.open(path) }
  App.open(studio, file)
}

fn load(folder: Path) -> Catalog {
  catalog.parse(
    read_sheet(folder, catalog.structures_file),
    read_sheet(folder, catalog.models_file),
  )
}

fn read_sheet(folder: Path, file: Str) -> Text { sheet.decode(file, io.read("{folder}/{file}")) }

// Takes over the terminal, runs the view until it ends, and then puts the terminal back. Standard
// output is kept for the list, so it can go to a file or a pipe.
fn run_on_screen(take app: App) -> (ui.Ending, App) {
  // It passes on how the screen ended, and the state that her keys left.
  claim if succeeds {
    any ui.run<App>(state) returned ending { ending == result.0 and identical(state, result.1) }
  }

  // Otherwise Esc and a key that arrives with it would be read as one key, with Alt.
  screen_options = ui.Options { uses_alt: false }
  (ending, received) = terminal.take_over_output(() => {
    terminal.full_screen(time_to_stop, screen => with ScreenIo = screen.io() {
      ui.run(edit app, screen_options, (edit draft, edit provider) => with ui.View = edit provider {
        view.show(edit draft)
      })
    })
  })

  // If a signal stopped the program, it exits by that signal once main has returned.
  if received is some(signal) { Signals.exit_with_signal(signal) }
  (ending, app)
}

fn print_list(shot: PlannedShot) {
  claim if succeeds { io.printed() == shot.text().bytes }

  io.write_stdout(shot.text())
}

pub fn main() -> u8 {
  // The list is printed once if she asked for it, and it's the one that she ended with.
  claim before print_list(shot) {
    last open_app(options) returned opened
      and if options.print {
        identical(shot, opened.editor.planned.value)
      } else {
        last run_on_screen returned (ending, app)
          and app.wants_print
          and ending is not :interrupted
          and identical(shot, app.editor.planned.value)
      }
  }

  claim after run_on_screen returned (ending, app) {
    if app.wants_print and ending is not :interrupted { print_list called }
  }

  // With --print, it's printed at once, with no screen, and so no file is written.
  claim never uses files except [files.read, run_on_screen]
  claim after open_app(options) returned _ {
    if options.print { print_list called and run_on_screen never called }
  }

  claim print_list.calls.size <= 1
  claim never uses Stdout except [run_on_screen, print_list, cli.read, cli.report]

  options = cli.read<Options>("picker") catch e { return cli.report(e) }
  opened = open_app(options) catch e {
    reason = match e {
      io.Error(unread) => "{unread.unquoted()}"
      sheet.Mistake(found) => "{found.file}, line {found.line}: {found.message}"
    }

    return io.report(2, "picker: {system.unquoted_line(reason)}")
  }

  shot = if options.print {
    opened.editor.planned
  } else {
    (ending, app) = run_on_screen(opened) catch e {
      return io.report(1, "picker: can't use the terminal: {e}")
    }

    if ending is :interrupted { return 130 }  // This is how a shell reports Ctrl-C.
    if not app.wants_print { return 0 }
    app.editor.planned
  }

  print_list(shot.value) catch e { return io.report(1, "picker: can't print the list: {e}") }

  0
}
