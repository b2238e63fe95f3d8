// picker CATALOG
//
// Browses the anatomical models that the folder CATALOG describes.
import cli
import io
import screen_io { ScreenIo }
import system
import terminal
import extra/term_ui as ui
import ./app { App }
import ./catalog { Catalog }
import ./sheet
import ./view

// Picks anatomical models for a shot. CATALOG is a folder with structures.csv and models.csv.
data Options { folder: cli.File }

Options is cli.Cli { folder as "CATALOG" }

// How long the program has to finish after a signal such as SIGTERM.
const time_to_stop = 5s

fn load(folder: Path) -> Catalog {
  catalog.parse(
    io.read_text("{folder}/{catalog.structures_file}"),
    io.read_text("{folder}/{catalog.models_file}"),
  )
}

// Takes over the terminal, runs the view until it ends, and then puts the terminal back.
fn run_on_screen(edit app: App, studio: Catalog) -> ui.Ending {
  (ending, received) = terminal.full_screen(time_to_stop, screen => with ScreenIo = screen.io() {
    ui.run(edit app, (edit draft, edit provider) => with ui.View = edit provider {
      view.show(edit draft, studio)
    })
  })

  // If a signal stopped the program, it exits by that signal once main has returned.
  if received is some(signal) { Signals.exit_with_signal(signal) }
  ending
}

fn main() -> u8 {
  options = cli.read<Options>("picker") catch e { return cli.report(e) }
  studio = load(options.folder.path()) catch e {
    reason = match e {
      io.Error(unread) => "{unread.unquoted()}"
      sheet.Mistake(found) => "{found.file}, line {found.line}: {found.message}"
    }

    return io.report(2, "picker: {system.unquoted_line(reason)}")
  }

  var app = App.new()
  ending = run_on_screen(edit app, studio) catch e {
    return io.report(1, "picker: can't use the terminal: {e}")
  }

  match ending {
    :quit => 0
    :interrupted => 130  // as a shell reports Ctrl-C
  }
}
