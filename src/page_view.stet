// The screen for an open page.
import extra/term_ui as ui
import extra/tui { Frame, Run, Style, StyledRange }
import ./app { App }
import ./pages { BlockKind, Look, Page }
import ./reader { Reader, Window }
import ./styles
import ./words { Span }

// The rows above and below the page, and the blank columns on each side of it.
const frame_rows = 3
const margin = 1

// Longer lines than this are tiring to read.
const max_width = 100

// Returns the room that a screen of this size has for a page.
pub fn window_for(columns: Size, rows: Size) -> Window {
  Window { width: (columns - 2 * margin).clamp(1, max_width), height: max(rows - frame_rows, 1) }
}

pub fn show(edit app: App, window: Window) {
  if app.reader is some(open) { draw(app.library.pages[open.page], open) }
  bottom_line(app)
  handle_keys(edit app, window)
}

fn draw(page: Page, open: Reader) {
  ui.row(gap: 2, () => {
    title = Run { text: " {page.title()}", style: styles.accent }
    path = Run { text: "  {page.path}", style: styles.muted }
    ui.styled_text([title, path], wraps: false, width: :fill)
    ui.label(position(open))
  })

  ui.separator()
  ui.canvas((edit frame) => draw_rows(edit frame, page, open))
}

fn bottom_line(app: App) {
  if app.notice is some(notice) {
    ui.label(" {notice}", style: styles.notice)
  } else if app.focused_target() is some(target) {
    ui.label(" Enter follows {target}", style: styles.muted)
  } else {
    ui.label(
      " n/p match  Tab link  o outline  ↑↓ Space scroll  ← back  Esc search  q quit",
      style: styles.muted,
    )
  }
}

fn handle_keys(edit app: App, window: Window) {
  ui.intercept_keys(_ => {
    app.notice = none
    false
  })

  if is_any_pressed([:enter, :right]) { app.follow_link(window) }
  if is_any_pressed([:backspace, :left]) { app.go_back() }
  if is_any_pressed([:escape, :char('/')]) { app.close_page() }
  if ui.is_pressed(:char('o')) { app.open_outline() }
  if ui.is_pressed(:char('q')) { ui.quit() }

  edit open = app.reader else return
  screenful = max(open.height - 1, 1)
  if is_any_pressed([:char('n')]) { open.hop(:found, :forward) }
  if is_any_pressed([:char('p'), :char('N')]) { open.hop(:found, :backward) }
  if ui.is_pressed(:tab) { open.hop(:link, :forward) }
  if ui.is_pressed(:tab, mods: :shift) { open.hop(:link, :backward) }
  if is_any_pressed([:down, :char('j')]) { open.scroll(1) }
  if is_any_pressed([:up, :char('k')]) { open.scroll(-1) }
  if is_any_pressed([:page_down, :char(' ')]) { open.scroll(screenful) }
  if is_any_pressed([:page_up, :char('b')]) { open.scroll(-screenful) }
  if is_any_pressed([:end, :char('G')]) { open.scroll(open.layout.rows.size) }
  if is_any_pressed([:home, :char('g')]) { open.scroll(-open.layout.rows.size) }
}

fn is_any_pressed(keys: [tui.Key]) -> Bool { keys.any(key => ui.is_pressed(key)) }

fn position(open: Reader) -> Text {
  rows = open.layout.rows.size
  percent = if open.top + open.height >= rows { 100 } else { 100 * (open.top + open.height) / rows }
  if open.focus is some(focus) and focus.stop is :found {
    "match {focus.number + 1} of {open.matches.size} · {percent}%"
  } else if open.matches.is_empty() {
    "{percent}%"
  } else {
    "{open.matches.size.with_noun("match", "matches")} · {percent}%"
  }
}

fn draw_rows(edit frame: Frame, page: Page, open: Reader) {
  for row in 0..open.height {
    pieces = open.layout.rows.get(open.top + row) else break
    for piece in pieces {
      match piece.content {
        :decoration(marks) => frame.put(margin + piece.column, row, marks, styles.muted)
        :words(kind, span) => {
          runs = tui.styled_runs(page.text_at(span), ranges(page, open, kind, span), span.start)
          frame.put_row(margin + piece.column, row, runs)
        }
        :fault_number(span) => {
          // `put_row` would drop the space after it, and leave a gap in a match that runs on.
          runs = tui.styled_runs(page.text_at(span), ranges(page, open, :prose, span), span.start)
          var column = margin + piece.column
          for run in runs {
            frame.put(column, row, run.text, run.style)
            column += run.text.size
          }
        }
      }
    }
  }
}

// Returns the styles for one piece of a row. Later ones win.
fn ranges(page: Page, open: Reader, kind: BlockKind, span: Span) -> List<StyledRange> {
  base = block_style(kind)
  var styled: List<StyledRange> = [styles.over(span, base)]
  for mark in words.overlapping(page.marks, span, each => each.span) {
    styled.push(styles.over(mark.span, with_look(base, mark.look)))
  }

  for link in words.overlapping(open.links, span, each => each) {
    styled.push(styles.over(link, styles.link))
  }

  for found in words.overlapping(open.matches, span, each => each) {
    styled.push(styles.over(found, styles.found))
  }

  if open.focus is some(focus) {
    style = if focus.stop is :found { styles.focused_match } else { styles.focused_link }
    styled.push(styles.over(focus.span, style))
  }

  styled
}

fn block_style(kind: BlockKind) -> Style {
  match kind {
    :heading(level) => if level <= 3 { styles.accent } else { styles.strong }
    :code => styles.code
    :cell(cell) => if cell.is_header { styles.strong } else { styles.plain }
    :prose | :verbatim | :rule => styles.plain
  }
}

fn with_look(base: Style, look: Look) -> Style {
  color = if look.is_code { styles.code.color } else { base.color }
  Style { ..base, color, bold: base.bold or look.is_strong, italic: look.is_emphasized }
}
