import extra/tui
import ./helpers { any_page, boiler, contents, pick, pump }
import ./screens { Screen, back_tab, backspace, clear_line, down, escape, left, squeezed, text_of }
import ./words

test "an excerpt shows where its blocks meet" {
  var screen = Screen.new(["# Codes\nCode | Fault\n-|-\nE2 | Low flow\n\nCall us."])
  expect screen.press("flow").lines()[4] == "▌ E2 · Low flow · Call us."
}

test "Esc goes back to the results as they were" {
  var screen = Screen.new([pump, boiler])
  listed = screen.press("filter{down}")
  expect screen.press("\r").contains("1.md") and screen.press(escape) == listed
  expect screen.press(" main").starts_with("Search: filter main\n")
}

test "Enter does nothing without a result, and q quits from a page" {
  var screen = Screen.new([pump])
  expect screen.press("zzz\rq").starts_with("Search: zzzq") and not screen.session.has_quit()
  _ = screen.press("{clear_line}\rq")
  expect screen.session.has_quit()
}

type Action = type_word(u8) | press(u8) | resize(columns: u8, rows: u8)

const typed_words: List<Text> = ["pump", "val", "oil ", "滤", "\"", " -", " ", "pmup", "47"]

const commands: List<Text> = [
  "\r",
  "\r",
  "\t",
  "\t",
  back_tab,
  "n",
  "p",
  " ",
  "b",
  "G",
  down,
  left,
  escape,
  backspace,
]

test "whatever is pressed, an opened result or a hop shows its match" (
  first: List<u8>,
  second: List<u8>,
  actions: List<Action>,
) {
  var screen = Screen.new([any_page(first), "# Pump\n{any_page(second)}", contents])
  for action in actions.first_items(30) {
    was_listing = screen.app.reader is none and not screen.app.results.is_empty()
    key = match action {
      :type_word(choice) => if screen.app.reader is none { pick(typed_words, choice) } else { "n" }
      :press(choice) => pick(commands, choice)
      :resize(columns, rows) => {
        screen.session.resize((columns % 60, rows % 20))
        ""
      }
    }

    _ = screen.press(key)
    if screen.session.has_quit() { return }
    open = screen.app.reader else continue
    frame = screen.frame()
    is_hop = if key == "\r" {
      was_listing
    } else {
      key is "n" | "p" and not open.matches.is_empty()
    }

    if is_hop and frame.columns >= 6 and frame.rows >= 4 {
      focus = open.focus else panic("a match has the focus")
      text = copy screen.app.library.pages[open.page].text_at(focus.span)
      expect screen.in_style(styles.focused_match).any(shown => shown.contains(text.first_chars(1)))
    }
  }
}

// Returns the rows of the selected result's excerpt.
fn Screen.excerpt_rows(edit self) -> List<List<tui.Run>> { copy @chosen_rows()[1..] }

// What's typed, and how each of its matches begins once it's squeezed and has no punctuation.
const searches: List<(Text, Text)> = [
  ("pump", "pump"),
  ("val", "val"),
  ("滤芯", "滤芯"),
  (`"pump valve"`, "pumpvalve"),
  ("pump -oil", "pump"),
]

test "each excerpt on the screen is a piece of its section, with a match marked in it" (
  before: List<u8>,
  after: List<u8>,
  search: u8,
  columns: u8,
) {
  (typed, matched) = pick(searches, search)
  source = "{any_page(before)} pump valve 滤芯 {any_page(after)}"
  var screen = Screen.new([source], (8 + columns % 120, 30))
  _ = screen.press(typed)
  library = copy screen.app.library
  for found in screen.app.results.first_items(4).map(found => found.section) {
    runs = screen.excerpt_rows().flatten()
    section = library.pages[0].text_at(library.sections[found].section.span)
    expect squeezed(section).contains(squeezed(text_of(runs)))
    marked = text_of(runs.filter(run => run.style == styles.found))
    expect words.split(marked).map(word => word.key).join("").contains(matched)
    _ = screen.press(down)
  }
}

test "an excerpt's match is on the screen, whatever fills the text around it" {
  filler = each(
    "x",
    "滤",
    "\x08",
    "\x1b",
    "\u{80}",
    "\u{200b}",
    "e\u{301}",
    "☀\u{fe0f}",
    "🇩🇪",
    ". ",
    "\u{a0}",
  )
  var screen = Screen.new(["{filler.repeat(600)} pump {filler.repeat(600)}"], (40, 10))
  _ = screen.press("pump")
  expect screen.in_style(styles.found) == ["pump"] and screen.excerpt_rows().size <= 4
}
