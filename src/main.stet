// picker CATALOG
//
// Browses the anatomical models that the folder CATALOG describes, and prints the asset list for
// those that the animator picks.
import cli
import io
import screen_io { ScreenIo }
import system
import terminal
import extra/term_ui as ui
import ./app { App }
import ./catalog { Catalog }
import ./sheet
import ./view

// Picks anatomical models for a shot. CATALOG is a folder with structures.csv and models.csv.
data Options { folder: cli.File }

Options is cli.Cli { folder as "CATALOG" }

// How long the program has to finish after a signal such as SIGTERM.
const time_to_stop = 5s

fn load(folder: Path) -> Catalog {
  catalog.parse(
    io.read_text("{folder}/{catalog.structures_file}"),
    io.read_text("{folder}/{catalog.models_file}"),
  )
}

// Takes over the terminal, runs the view until it ends, and then puts the terminal back. Standard
// output is kept for the list, so it can go to a file or a pipe.
fn run_on_screen(edit app: App) -> ui.Ending {
  (ending, received) = terminal.take_over_output(() => {
    terminal.full_screen(time_to_stop, screen => with ScreenIo = screen.io() {
      ui.run(edit app, (edit draft, edit provider) => with ui.View = edit provider {
        view.show(edit draft)
      })
    })
  })

  // If a signal stopped the program, it exits by that signal once main has returned.
  if received is some(signal) { Signals.exit_with_signal(signal) }
  ending
}

fn main() -> u8 {
  options = cli.read<Options>("picker") catch e { return cli.report(e) }
  studio = load(options.folder.path()) catch e {
    reason = match e {
      io.Error(unread) => "{unread.unquoted()}"
      sheet.Mistake(found) => "{found.file}, line {found.line}: {found.message}"
    }

    return io.report(2, "picker: {system.unquoted_line(reason)}")
  }

  var app = App.new(studio)
  ending = run_on_screen(edit app) catch e {
    return io.report(1, "picker: can't use the terminal: {e}")
  }

  if ending is :interrupted { return 130 }  // This is how a shell reports Ctrl-C.
  if not app.wants_print { return 0 }

  io.write_stdout(app.shot.report.join("\n") + "\n") catch e {
    return io.report(1, "picker: can't print the list: {e}")
  }

  0
}
