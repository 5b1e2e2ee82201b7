// How a row of any list is drawn: the pages, the results and the outline.
import extra/term_ui as ui
import extra/tui { Run }
import ./styles

// Draws one row, with a bar to its left if it's part of the selected item.
pub fn list_row(is_selected: Bool, take runs: List<Run>) {
  runs.insert(0, Run { text: if is_selected { "▌ " } else { "  " }, style: styles.accent })
  ui.styled_text(runs, wraps: false)
}

pub fn title_style(is_selected: Bool) -> tui.Style {
  if is_selected { styles.accent } else { styles.strong }
}
