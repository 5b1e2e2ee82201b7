import extra/tui
import ./helpers { any_page, boiler, contents, pick, pump }
import ./screens { Screen, back_tab, backspace, clear_line, down, escape, left, squeezed, text_of }
import ./words

test "an excerpt shows where its blocks meet" {
  var screen = Screen.new(["# Codes\nCode | Fault\n-|-\nE2 | Low flow\n\nCall us."])
  expect screen.press("flow").lines()[4] == "▌ E2 · Low flow · Call us."
}

test "Esc goes back to the results as they were" {
  var screen = Screen.new([pump, boiler])
  listed = screen.press("filter{down}")
  expect screen.press("\r").contains("1.md") and screen.press(escape) == listed
  expect screen.press(" main").starts_with("Search: filter main\n")
}

test "Enter does nothing without a result, and q quits from a page" {
  var screen = Screen.new([pump])
  expect screen.press("zzz\rq").starts_with("Search: zzzq") and not screen.session.has_quit()
  _ = screen.press("{clear_line}\rq")
  expect screen.session.has_quit()
}

type Action = type_word(u8) | press(u8) | resize(columns: u8, rows: u8)

const typed_words: List<Text> = ["pump", "val", "oil ", "滤", "\"", " -", " ", "pmup", "47"]

const commands: List<Text> = [
  "\r",
  "\r",
  "\t",
  "\t",
  back_tab,
  "n",
  "p",
  " ",
  "b",
  "G",
  down,
  left,
  escape,
  backspace,
]

test "whatever is pressed, an opened result or a hop shows its match" (
  first: List<u8>,
  second: List<u8>,
  actions: List<Action>,
) {
  var screen = Screen.new([any_page(first), "# Pump\n{any_page(second)}", contents])
  for action in actions.first_items(30) {
    was_listing = screen.app.reader is none and not screen.app.results.is_empty()
    key = match action {
      :type_word(choice) => if screen.app.reader is none { pick(typed_words, choice) } else { "n" }
      :press(choice) => pick(commands, choice)
      :resize(columns, rows) => {
        screen.session.resize((columns % 60, rows % 20))
        ""
      }
    }

    _ = screen.press(key)
    if screen.session.has_quit() { return }
    open = screen.app.reader else continue
    frame = screen.frame()
    is_hop = if key == "\r" {
      was_listing
    } else {
      key is "n" | "p" and not open.matches.is_empty()
    }

    if is_hop and frame.columns >= 6 and frame.rows >= 4 {
      focus = open.focus else panic("a match has the focus")
      text = copy screen.app.library.pages[open.page].text_at(focus.span)
      expect screen.in_style(styles.focused_match).any(shown => shown.contains(text.first_chars(1)))
    }
  }
}

// Returns the rows of the selected result's excerpt.
fn Screen.excerpt_rows(edit self) -> List<List<tui.Run>> { copy @chosen_rows()[1..] }

// What's typed, and how each of its matches begins once it's squeezed and has no punctuation.
const searches: List<(Text, Text)> = [
  ("pump", "pump"),
  ("val", "val"),
  ("滤芯", "滤芯"),
  (`"pump valve"`, "pumpvalve"),
  ("pump -oil", "pump"),
]

test "each excerpt on the screen is a piece of its section, with a match marked in it" (
  before: List<u8>,
  after: List<u8>,
  search: u8,
  columns: u8,
) {
  (typed, matched) = pick(searches, search)
  source = "{any_page(before)} pump valve 滤芯 {any_page(after)}"
  var screen = Screen.new([source], (8 + columns % 120, 30))
  _ = screen.press(typed)
  library = copy screen.app.library
  for found in screen.app.results.first_items(4).map(found => found.section) {
    runs = screen.excerpt_rows().flatten()
    section = library.pages[0].text_at(library.sections[found].section.span)
    expect squeezed(section).contains(squeezed(text_of(runs)))
    marked = text_of(runs.filter(run => run.style == styles.found))
    expect words.split(marked).map(word => word.key).join("").contains(matched)
    _ = screen.press(down)
  }
}

test "an excerpt's match is on the screen, whatever fills the text around it" {
  filler = each(
    "x",
    "滤",
    "\x08",
    "\x1b",
    "\u{80}",
    "\u{200b}",
    "e\u{301}",
    "☀\u{fe0f}",
    "🇩🇪",
    ". ",
    "\u{a0}",
  )
  var screen = Screen.new(["{filler.repeat(600)} pump {filler.repeat(600)}"], (40, 10))
  _ = screen.press("pump")
  expect screen.in_style(styles.found) == ["pump"] and screen.excerpt_rows().size <= 4
}

test "a key's label and a warning between tildes can be seen and found" {
  paragraphs = [
    "# Keys",
    "Press [F1], or see [care].",
    "[F1]: Help",
    "[care]: care.md",
    "~~~ Hot surface ~~~",
    "# Cooling",
    "Let it cool.",
  ]

  var screen = Screen.new([paragraphs.join("\n\n")], (80, 24)).opened()
  expect screen.page_rows().filter(row => not row.is_empty()) == [
    "Keys",
    "════",
    "Press [F1], or see care.",
    "[F1]: Help",
    "~~~ Hot surface ~~~",
    "Cooling",
    "═══════",
    "Let it cool.",
  ]
  expect screen.in_style(styles.link) == ["care"]
  expect screen.listed(each("help", `"hot surface"`)) == ["Keys"]
  expect screen.listed("cool") == ["Cooling"]
}

test "a formula keeps its times signs and its powers" {
  formulas: List<Text> = [
    "Power = [flow]*[head]*[density]",
    "Power is V[1]*I*3.",
    "Length is a[i]**2 + b[i]**2.",
    "Flow = (p1-p2)**(1/2) + (p3-p4)**(1/2)",
    "(1+r)**n / ((1+r)**n - 1)",
    "(a)**-1 + (b)**-1",
    "(a)**.5 + (b)**.5",
    `{a}*b*c`,
    "f()*x*y",
  ]

  var screen = Screen.new([formulas.join("\n\n")], (100, 40)).opened()
  expect screen.page_rows().filter(row => not row.is_empty()) == formulas
}

test "a formula keeps them inside emphasis, which may still touch a word or a bracket" {
  (source, shown, bold) = each(
    ("**Keep below 10**-3 mbar**", "Keep below 10**-3 mbar", "Keep below 10**-3 mbar"),
    ("*Use a*[b] here*", "Use a*[b] here", ""),
    ("**P**ump", "Pump", "P"),
    ("**Torque:**12 Nm", "Torque:12 Nm", "Torque:"),
    ("(**hot**)", "(hot)", "hot"),
    ("**Note**[1]", "Note[1]", "Note"),
  )

  var screen = Screen.new([source], (100, 40)).opened()
  expect screen.page_rows() == [shown] and screen.in_style(styles.strong).join("") == bold
}

const rings = """
  # Pump
  ## Seal
  Fit a new "O"-ring.
  ## Switch
  Turn it to O.
  ## Clamp
  Turn the ring to O.
  """

test "a hyphen right after a closing quote joins, and one after a space excludes" {
  var screen = Screen.new([rings], (100, 40))
  expect screen.listed(each(`"O"-ring`, "“O”-ring", `"O"-"ring"`, `Fit a new "O"-ring.`))
    == ["Seal"]
  expect screen.listed(`"O" -ring`) == ["Switch"]
  expect screen.listed(`turn -"O"-ring`).sorted() == ["Clamp", "Switch"]
}

test "an empty bullet doesn't make the item above it a heading" {
  mark = each("-", "--", "===")
  items = "- Shut the valve\n- Drain the bowl\n{mark}\n- Fit the gasket"
  source = "# Pump\n## Service\n{items}\n### Torque\nUse 12 Nm."
  var screen = Screen.new([source], (100, 40)).opened()
  expect screen.outline_rows() == ["Pump", "Service", "Torque"]
  expect screen.page_rows().has("• Drain the bowl {mark}")
  expect screen.listed("valve gasket") == ["Service"]
  expect screen.listed(each("service torque", "torque -bowl")) == ["Torque"]
}

const relay = """
  # Relay
  This is a normally
  open contact:
  --| |--

  Wire it so:
  --|--

  Bolt | Nm
  --|:-:
  M6 | 10
  """

test "a drawing of bars and dashes is shown, and doesn't split the sentence above it" {
  var screen = Screen.new([relay], (100, 40)).opened()
  expect screen.page_rows()[3..] == [
    "This is a normally open contact: --| |--",
    "",
    "Wire it so: --|--",
    "",
    "Bolt  Nm",
    "────  ──",
    "M6    10",
  ]
  expect screen.in_style(styles.strong) == ["Bolt", "Nm"]
  expect screen.listed(`"normally open"`) == ["Relay"]
  expect screen.listed(`"m6 10"`).is_empty()
}
