// The screen for an open page's outline.
import extra/term_ui as ui
import extra/tui { Run }
import ./app { App }
import ./library { Library }
import ./list_rows { list_row, title_style }
import ./outline { Outline }
import ./reader { Window }
import ./styles
import ./trails

const indent_width = 2

// The rows above and below the headings.
const frame_rows = 3

// An indent leaves this much of a row, for the selection's bar, the scrollbar and a heading's
// start.
const min_row_width = 6

// `window` is the room that the page has.
pub fn show(edit app: App, columns: Size, rows: Size, window: Window) {
  if edit app.outline is some(shown) { draw(app.library, edit shown, columns, rows) }
  if ui.is_pressed(:enter) { app.go_to_chosen(window) }
  if ui.is_pressed(:escape) or ui.is_pressed(:char('o')) { app.outline = none }
  if ui.is_pressed(:char('q')) { ui.quit() }
}

fn draw(library: Library, edit shown: Outline, columns: Size, rows: Size) {
  // On a very short screen, the frame would leave no room for the chosen heading.
  has_frame = rows > frame_rows
  if has_frame {
    page = library.page_of(shown.headings[0])
    title = Run { text: " Outline", style: styles.accent }
    ui.styled_text([title, Run { text: "  {page.path}", style: styles.muted }], wraps: false)
    ui.separator()
  }

  shown.chosen = ui.list(
    "outline",
    shown.headings.size,
    shown.chosen,
    takes_focus: false,
    place => {
      heading_row(library, shown.headings[place], place == shown.chosen, columns)
    },
  )

  if has_frame {
    ui.label(" ↑↓ choose  Enter go  Esc close  q quit", style: styles.muted)
  }
}

fn heading_row(library: Library, number: Size, is_chosen: Bool, columns: Size) {
  depth = trails.of(library.sections, number).size
  indent = " ".repeat(min(indent_width * depth, max(columns - min_row_width, 0)))
  text = library.heading_of(number)
  heading = if text.is_empty() {
    Run { text: "(untitled)", style: styles.muted }
  } else {
    Run { text: tui.truncate(text, columns), style: title_style(is_chosen) }
  }

  list_row(is_chosen, [Run { text: indent }, heading])
}
