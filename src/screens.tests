// Runs the view with no terminal, for the tests that press keys and read the screen.
import extra/term_ui as ui
import extra/tui { Frame, Run }
import ./app { App }
import ./helpers { library_of, loaded }
import ./library { Library }
import ./view

// What a terminal sends for each key that has no character of its own.
pub const up = "\x1b[A"
pub const down = "\x1b[B"
pub const right = "\x1b[C"
pub const left = "\x1b[D"
pub const page_up = "\x1b[5~"
pub const page_down = "\x1b[6~"
pub const home = "\x1b[H"
pub const end = "\x1b[F"
pub const back_tab = "\x1b[Z"
pub const backspace = "\x7f"
pub const escape = "\x1b"
pub const clear_line = "\x15"

pub data Screen { app: App, session: ui.Session }

// The sources are Markdown, and their pages are named 0.md, 1.md and so on.
pub fn Screen.new(sources: [Str], size: (Int, Int) = (50, 12)) -> Screen {
  Screen.of(library_of(sources), size)
}

// Starts on a folder that has just these files, each a path and its text.
pub fn Screen.of_files(files: [(Str, Str)], size: (Int, Int)) -> Screen {
  Screen.of(loaded(files), size)
}

fn Screen.of(take library: Library, size: (Int, Int)) -> Screen {
  var screen = Screen { app: App.new(library), session: ui.Session.new(size, view.theme) }
  _ = screen.frame()
  screen
}

const sample: [(Str, Str)] = embed "../sample/"

pub fn Screen.of_sample(size: (Int, Int) = (100, 40)) -> Screen { Screen.of_files(sample, size) }

// Opens the first page of the list.
pub fn Screen.opened(take self) -> Screen {
  _ = @press("\r")
  self
}

pub fn Screen.frame(edit self) -> Frame {
  @session.render((edit provider) => with ui.View = edit provider { view.show(edit @app) })
}

// Returns the text on the screen after these keys.
pub fn Screen.press(edit self, keys: Str) -> Text {
  @session.send_keys(keys)
  @frame().text()
}

// Returns the pieces of the screen that are drawn in this style.
pub fn Screen.in_style(edit self, style: tui.Style) -> List<Text> {
  @frame().runs().flatten().filter(run => run.style == style).map(run => run.text)
}

// Types `query` afresh, and returns the headings of the sections that it lists.
pub fn Screen.listed(edit self, query: Str) -> List<Text> {
  @app.close_page()
  _ = @press("{clear_line}{query}")
  @app.results.map(found => "{@app.library.heading_of(found.section)}")
}

// Returns the rows of the open page that are in view, without the column to their left.
pub fn Screen.page_rows(edit self) -> List<Text> {
  rows = @frame().text().split('\n').map(row => "{row.trim_prefix(" ")}")
  var shown = copy rows[2..rows.size - 1]
  while shown.last() == "" { shown.pop() }
  shown
}

// Returns the rows of a list's chosen item, without the bar to their left or the scrollbar.
pub fn Screen.chosen_rows(edit self) -> List<List<Run>> {
  @frame()
    .runs()
    .filter(row => row.first() is some(run) and run.text.starts_with("▌"))
    .map(row => row.map(run => Run { ..run, text: without_scrollbar(run.text).trim_prefix("▌") }))
}

fn without_scrollbar(text: Str) -> Str { text.trim_suffix("│").trim_suffix("┃").trim_suffix("█") }

pub fn text_of(runs: [Run]) -> Text { runs.map(run => run.text).join("") }

// Returns the headings in the open page's outline, and closes it again.
pub fn Screen.outline_rows(edit self) -> List<Text> {
  _ = @press("o")
  rows = @page_rows().map(row => "{without_scrollbar(row).trim_prefix("▌").trim()}")
  _ = @press("o")
  rows
}

// Leaves out blanks and the marks that an excerpt adds.
pub fn squeezed(text: Str) -> Text {
  text.char_list()
    .filter(char => not char.is_space() and char is not '…' | '·')
    .map(char => "{char}")
    .join("")
}
