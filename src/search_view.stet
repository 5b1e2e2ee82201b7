// The search screen: the query, and below it the ranked sections.
import extra/term_ui as ui
import extra/tui { Run }
import ./app { App }
import ./excerpt_view
import ./list_rows { list_row, title_style }
import ./reader { Window }
import ./result_title
import ./styles

// The columns beside a result, for the selection's bar and the scrollbar.
const margins = 4

// A result's first row may run right up to the scrollbar's column, which a list always keeps free.
const title_margins = 3

const max_excerpt_width = 110

// `window` is the room that a page would have if one were opened.
pub fn show(edit app: App, window: Window) {
  ui.row(() => {
    ui.label("Search: ", style: styles.accent)
    var typed = copy app.typed
    is_entered = ui.text_input("query", edit typed, placeholder: `words, "a phrase", -excluded`)
    if typed != app.typed { app.search_for(typed) }
    if is_entered { app.open_selected(window) }
  })

  ui.styled_text(status_runs(app), wraps: false)
  ui.separator()
  ui.with_size((columns, _) => {
    if app.is_browsing() { page_list(edit app) } else { result_list(edit app, columns) }
  })

  escape = if app.typed.is_empty() { "quit" } else { "clear" }
  ui.label("↑↓ choose  Enter open  Esc {escape}", style: styles.muted)
  if ui.is_pressed(:tab) { app.accept_suggestion() }
  if ui.is_pressed(:escape) {
    if app.typed.is_empty() { ui.quit() } else { app.search_for("") }
  }
}

fn status_runs(app: App) -> List<Run> {
  // The line ends with the skipped words, whatever else it says.
  claim if not app.query.skipped.is_empty() {
    result.last() is some(last)
      and last.text.ends_with("  (skipped: {app.query.skipped.join(", ")})")
  }

  status = summary(app) + skipped_note(app.query.skipped)
  corrected = app.suggestion else return [Run { text: status, style: styles.muted }]
  [
    Run { text: "Did you mean ", style: styles.notice },
    Run { text: corrected.trim(), style: styles.strong },
    Run { text: "? Press Tab.", style: styles.notice },
    Run { text: "  {status}", style: styles.muted },
  ]
}

fn skipped_note(skipped: [Text]) -> Text {
  if skipped.is_empty() { "" } else { "  (skipped: {skipped.join(", ")})" }
}

fn summary(app: App) -> Text {
  if app.is_browsing() {
    count = app.library.pages.size.with_noun("page", "pages")
    if app.problem_count == 0 { return count }
    "{count}. Quit to see {app.problem_count.with_noun("file", "files")} that couldn't be fully read."
  } else if app.query.wanted.is_empty() {
    "Add a word to look for."
  } else if app.results.is_empty() {
    "No section matches."
  } else {
    app.results.size.with_noun("section", "sections")
  }
}

fn page_list(edit app: App) {
  app.selected = ui.list(
    "pages",
    app.library.pages.size,
    app.selected,
    takes_focus: false,
    place => {
      page = app.library.pages[place]
      is_selected = place == app.selected
      title = Run { text: page.title(), style: title_style(is_selected) }
      list_row(is_selected, [title, Run { text: "  {page.path}", style: styles.muted }])
    },
  )
}

fn result_list(edit app: App, columns: Size) {
  title_width = max(columns - title_margins, 0)
  width = (columns - margins).clamp(1, max_excerpt_width)
  app.selected = ui.list("results", app.results.size, app.selected, takes_focus: false, place => {
    found = app.results[place]
    is_selected = place == app.selected
    style = title_style(is_selected)
    list_row(is_selected, result_title.runs(app.library, app.query, found, style, title_width))
    var rows = excerpt_view.rows(app, place, width)
    for edit row in rows {
      tui.trim_row_end(edit row)
      list_row(is_selected, row)
    }

    ui.label("")
  })
}
