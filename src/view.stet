// Chooses the screen to show.
import extra/term_ui as ui
import ./app { App }
import ./outline_view
import ./page_view
import ./search_view
import ./styles

// The lists mark their own selection, since reverse video would hide the matches in it.
pub const theme = ui.Theme { selection: styles.plain, inactive_selection: styles.plain }

// This runs again after every key, so it changes the state only in response to one.
pub fn show(edit app: App) {
  ui.with_size((columns, rows) => {
    window = page_view.window_for(columns, rows)

    // The page isn't fitted while its outline hides it, so that it stays as it was.
    if app.outline is not none { return outline_view.show(edit app, columns, rows, window) }

    app.fit(window)
    if app.reader is none {
      search_view.show(edit app, window)
    } else {
      page_view.show(edit app, window)
    }
  })
}
