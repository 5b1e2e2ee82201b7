import ./helpers { any_page, boiler, contents, pick, pump }
import ./screens { Screen, back_tab, backspace, clear_line, down, escape, left }

test "Esc goes back to the results as they were" {
  var screen = Screen.new([pump, boiler])
  listed = screen.press("filter{down}")
  expect screen.press("\r").contains("1.md") and screen.press(escape) == listed
  expect screen.press(" main").starts_with("Search: filter main\n")
}

test "Enter does nothing without a result, and q quits from a page" {
  var screen = Screen.new([pump])
  expect screen.press("zzz\rq").starts_with("Search: zzzq") and not screen.session.has_quit()
  _ = screen.press("{clear_line}\rq")
  expect screen.session.has_quit()
}

type Action = type_word(u8) | press(u8) | resize(columns: u8, rows: u8)

const typed_words: List<Text> = ["pump", "val", "oil ", "滤", "\"", " -", " ", "pmup", "47"]

const commands: List<Text> = [
  "\r",
  "\r",
  "\t",
  "\t",
  back_tab,
  "n",
  "p",
  " ",
  "b",
  "G",
  down,
  left,
  escape,
  backspace,
]

test "whatever is pressed, an opened result or a hop shows its match" (
  first: List<u8>,
  second: List<u8>,
  actions: List<Action>,
) {
  var screen = Screen.new([any_page(first), "# Pump\n{any_page(second)}", contents])
  for action in actions.first_items(30) {
    was_listing = screen.app.reader is none and not screen.app.results.is_empty()
    key = match action {
      :type_word(choice) => if screen.app.reader is none { pick(typed_words, choice) } else { "n" }
      :press(choice) => pick(commands, choice)
      :resize(columns, rows) => {
        screen.session.resize((columns % 60, rows % 20))
        ""
      }
    }

    _ = screen.press(key)
    if screen.session.has_quit() { return }
    open = screen.app.reader else continue
    frame = screen.frame()
    is_hop = if key == "\r" {
      was_listing
    } else {
      key is "n" | "p" and not open.matches.is_empty()
    }

    if is_hop and frame.columns >= 6 and frame.rows >= 4 {
      focus = open.focus else panic("a match has the focus")
      text = copy screen.app.library.pages[open.page].text_at(focus.span)
      expect screen.in_style(styles.focused_match).any(shown => shown.contains(text.first_chars(1)))
    }
  }
}
