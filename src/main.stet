// helpsearch FOLDER
//
// Searches a folder of manuals as the user types.
import cli
import io
import screen_io { ScreenIo }
import system
import terminal
import extra/term_ui as ui
import ./app { App }
import ./folder
import ./view

// Searches the .md, .markdown and .txt files in FOLDER and the folders below it.
data Options { folder: cli.File }

Options is cli.Cli { folder as "FOLDER" }

// How long the program has to finish after a signal such as SIGTERM.
const time_to_stop = 5s

// Takes over the terminal, runs the view until it ends, and then puts the terminal back.
fn run_on_screen(edit app: App) -> ui.Ending {
  // The mouse is left to the terminal, so that a command can be selected and copied from a page.
  options = ui.Options { theme: view.theme, uses_mouse: false }
  (ending, received) = terminal.full_screen(time_to_stop, screen => with ScreenIo = screen.io() {
    // `ui.run` would copy the whole index at every key.
    ui.run_without_undo(options, (edit provider) => with ui.View = edit provider {
      view.show(edit app)
    })
  })

  // If a signal stopped the program, it exits by that signal once main has returned.
  if received is some(signal) { Signals.exit_with_signal(signal) }
  ending
}

fn main() -> u8 {
  options = cli.read<Options>("helpsearch") catch e { return cli.report(e) }
  loaded = folder.load(options.folder.path()) catch e { return io.report(1, "helpsearch: {e}") }
  for problem in loaded.problems { Log.line("helpsearch: {system.unquoted_line(problem)}") }
  if loaded.library.pages.is_empty() {
    return io.report(1, "helpsearch: that folder has no .md, .markdown or .txt files to search")
  }

  var app = App.new(take loaded.library, loaded.problems.size)
  ending = run_on_screen(edit app) catch e {
    return io.report(1, "helpsearch: can't use the terminal: {e}")
  }

  match ending {
    :quit => 0
    :interrupted => 130  // as a shell reports Ctrl-C
  }
}
