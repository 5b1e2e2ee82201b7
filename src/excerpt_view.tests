import ./helpers { any_page, pick }
import ./screens { Screen, down, squeezed }

test "an excerpt shows where its blocks meet" {
  var screen = Screen.new(["# Codes\nCode | Fault\n-|-\nE2 | Low flow\n\nCall us."])
  expect screen.press("flow").lines()[4] == "▌ E2 · Low flow · Call us."
}

// Returns the rows of the selected result's excerpt.
fn Screen.excerpt_rows(edit self) -> List<List<tui.Run>> { copy @chosen_rows()[1..] }

// What's typed, and how each of its matches begins once it's squeezed and has no punctuation.
const searches: List<(Text, Text)> = [
  ("pump", "pump"),
  ("val", "val"),
  ("滤芯", "滤芯"),
  (`"pump valve"`, "pumpvalve"),
  ("pump -oil", "pump"),
]

test "each excerpt on the screen is a piece of its section, with a match marked in it" (
  before: List<u8>,
  after: List<u8>,
  search: u8,
  columns: u8,
) {
  (typed, matched) = pick(searches, search)
  source = "{any_page(before)} pump valve 滤芯 {any_page(after)}"
  var screen = Screen.new([source], (8 + columns % 120, 30))
  _ = screen.press(typed)
  library = copy screen.app.library
  for found in screen.app.results.first_items(4).map(found => found.section) {
    runs = screen.excerpt_rows().flatten()
    section = library.pages[0].text_at(library.sections[found].section.span)
    expect squeezed(section).contains(squeezed(screens.text_of(runs)))
    marked = screens.text_of(runs.filter(run => run.style == styles.found))
    expect words.split(marked).map(word => word.key).join("").contains(matched)
    _ = screen.press(down)
  }
}

test "an excerpt's match is on the screen, whatever fills the text around it" {
  filler = each(
    "x",
    "滤",
    "\x08",
    "\x1b",
    "\u{80}",
    "\u{200b}",
    "e\u{301}",
    "☀\u{fe0f}",
    "🇩🇪",
    ". ",
    "\u{a0}",
  )
  var screen = Screen.new(["{filler.repeat(600)} pump {filler.repeat(600)}"], (40, 10))
  _ = screen.press("pump")
  expect screen.in_style(styles.found) == ["pump"] and screen.excerpt_rows().size <= 4
}
