import ./helpers { any_page, boiler, contents, long_page, plant, pump }
import ./screens {
  Screen, back_tab, backspace, down, end, escape, home, left, page_down, page_up, right, up,
}

test "Enter opens the formatted page at the match" {
  var screen = Screen.new([pump, boiler])
  expect screen.press("rinse\r").lines()[..11] == [
    " Pump  0.md                    match 1 of 1 · 100%",
    "─".repeat(50),
    " Prime the pump before the first start, and never",
    " let it run dry.",
    "",
    " Filter",
    " ──────",
    "",
    " Shut the main valve, then unscrew the bowl and",
    " rinse the mesh in clean water until it runs",
    " clear. Fit a new seal.",
  ]
  expect screen.in_style(styles.focused_match) == ["rinse"]
}

test "it opens at the best passage, and n and p hop between the matches" {
  var screen = Screen.new([long_page])
  opened = screen.press("stuck gauge\r")
  expect opened.contains("Tap the stuck gauge") and opened.contains("match 2 of 3")
  expect screen.press("n").contains("match 3 of 3")
  expect screen.press("n").contains("Check the gauge")
  expect screen.press("p").contains("Tap the stuck gauge")
}

test "a result opens at its own match, and hops go on to its trail's" {
  var screen = Screen.of_files([("plant.md", plant)], (80, 24))
  expect screen.press("boiler seal{down}\r").contains("match 3 of 6")
  expect screen.in_style(styles.focused_match) == ["Seal"]
  _ = screen.press("p")
  expect screen.in_style(styles.focused_match) == ["Boiler"]
  expect screen.press("/{down}\r").contains("match 4 of 6")
  expect screen.in_style(styles.focused_match) == ["seal"]
}

test "two terms that fit one word make one match" {
  var screen = Screen.new([pump])
  expect screen.press("\"main valve\" valve\r").contains("match 1 of 1")
  expect screen.in_style(styles.focused_match) == ["main valve"]
}

test "n and p visit each match of the page once, and go around" (
  choices: List<u8>,
  is_backward: Bool,
) {
  var screen =
    Screen.new(["{any_page(choices.first_items(40))}\nvalve", "# Other\nvalves"], (30, 6))
  _ = screen.press("\"valve\"\r")
  text = copy screen.app.library.pages[0].text
  expected = words.split(text).filter(word => word.key == "valve").map(word => word.span)
  first = screen.app.reader?.focus?.span
  var visited = List<words.Span>()
  for _ in expected {
    _ = screen.press(if is_backward { "p" } else { "n" })
    visited.push(screen.app.reader?.focus?.span else panic("a match has the focus"))
    expect screen.in_style(styles.focused_match) == ["valve"]
  }

  expect visited.last() == first and visited.sorted_by(span => span.start) == expected
}

test "the match stays on the screen through a resize" {
  var screen = Screen.new([long_page])
  _ = screen.press("glass\r")
  screen.session.resize(each((12, 5), (200, 80)))
  expect screen.in_style(styles.focused_match) == ["glass"]
}

test "an opened match is drawn whole, whatever is before it" {
  filler = each(
    "x ",
    "x",
    "滤",
    "\x08",
    "\u{200b}",
    "\u{202e}",
    "e\u{301}",
    "☀\u{fe0f}",
    "🇩🇪",
    "\u{a0}",
    "\t",
    "\u{2028}",
  )
  opening = each("", "# ", "    ", "> - ", "a|b\n-|-\nc|", "a|b|c\n-|-|-\n")
  var screen = Screen.new(["{opening}x{filler.repeat(300)} pump | end"], each((14, 4), (40, 10)))
  _ = screen.press("pump\r")
  expect screen.in_style(styles.focused_match).join("") == "pump"
}

test "a page from the list opens at its top, and scrolls" {
  var screen = Screen.new([pump, long_page])
  expect screen.press("{down}\r").lines()[2] == " Boiler"
  expect screen.press(down).lines()[2] == " ══════"
  expect screen.press("G").contains("gauge glass") and screen.press("g").contains("Check the gauge")
  expect not screen.press(" ").contains("Check the gauge")
}

test "each key that scrolls up undoes one that scrolls down, and N goes back a match" {
  var screen = Screen.new([long_page])
  top = screen.press("\r")
  (forward, back) = each((down, up), ("j", "k"), (" ", "b"), (page_down, page_up))
  expect screen.press(forward) != top and screen.press(back) == top
  expect screen.press("/stuck gauge\rN").contains("match 1 of 3")
}

// Returns how the top row ends, after the page's title and its file.
fn Screen.place(edit self) -> Text {
  shown = @press("")
  (shown.lines()[0].split_text("  ").last() else panic("a row has text")).trim()
}

test "End, Home and PgDn scroll, and the top row says how far" {
  lines = List.filled_by(100, at => "line {at + 1}")
  var screen = Screen.of_files([("a.txt", lines.join("\n"))], (100, 40))
  for (key, first, place) in [
    ("\r", 1, "37%"),
    (end, 64, "100%"),
    (home, 1, "37%"),
    (page_down, 37, "73%"),
  ] {
    _ = screen.press(key)
    expect screen.page_rows() == lines[first - 1..first + 36] and screen.place() == place
  }
}

test "a page is no wider than 100 columns" {
  var screen = Screen.new(["abcd ".repeat(30)], (200, 40)).opened()
  expect screen.page_rows().map(row => row.words().count()) == [20, 10]
}

test "emphasis is drawn as a style, and a phrase is found across it" {
  var screen = Screen.new(["Intro\n\n**Never** run `purge` with the *main* valve shut."])
  expect screen.press("\"main valve\"\r").contains(" Never run purge with the main valve shut.")
  expect screen.in_style(styles.strong) == ["Never"] and screen.in_style(styles.code) == ["purge"]
}

const gauge =
  "# Boiler\n{"\nAnd so on.\n".repeat(30)}\n## Glass\n[Tap it](0.md).\n{"\nMore.\n".repeat(9)}"

test "Tab and Shift-Tab go through the links" {
  var screen = Screen.new([contents, gauge])
  expect screen.press("\r\t\t").contains("Enter follows 9.md")
  expect screen.in_style(styles.focused_link) == ["lost"]
  _ = screen.press("{back_tab}{back_tab}")
  expect screen.in_style(styles.focused_link) == ["renamed"]
}

test "Enter follows a link to its heading, and Left retraces each step" {
  var screen = Screen.new([contents, gauge])
  results = screen.press("renamed")
  first = screen.press("\r\t\t")
  expect screen.press("\r").lines()[2] == " Glass"
  second = screen.press("\t")
  expect screen.press("\r").starts_with(" Contents")
    and screen.in_style(styles.found) == ["renamed"]
  expect screen.press(left) == second and screen.press(left) == first
  expect screen.press(left) == results
}

test "Right follows a link, Backspace retraces each step, and the top row counts the matches" {
  files = [("a.md", "# Pump\nPrime the pump. See [care](b.md)."), ("b.md", "# Care\nOil the pump.")]
  var screen = Screen.of_files(files, (100, 40))
  results = screen.press("prime pump")
  _ = screen.press("\r")
  expect screen.place() == "match 2 of 3 · 100%"
  first = screen.press("\t")
  expect screen.place() == "3 matches · 100%"
  expect screen.press(right).starts_with(" Care  b.md") and screen.place() == "1 match · 100%"
  expect screen.press(backspace) == first and screen.in_style(styles.focused_link) == ["care"]
  expect screen.press(backspace) == results
}

test "a link that goes nowhere says so until the next key" {
  var screen = Screen.new([contents, gauge])
  expect screen.press("\r\t\t\r").ends_with("No such page: 9.md")
  expect screen.press("\t").ends_with("Enter follows https://a.example")
  expect screen.press("\r").ends_with("Outside these manuals: https://a.example")
  renamed = screen.press("\t\r")
  expect renamed.starts_with(" Boiler") and renamed.ends_with("No such heading: 1.md#old")
}

test "Esc returns to the search, and forgets the links that were followed" {
  var screen = Screen.new([contents, gauge])
  _ = screen.press("\r\t\r")
  expect screen.press(escape).contains("2 pages") and screen.press("\r{left}").contains("2 pages")
}

test "Tab goes from a match to the link beside it" {
  var screen = Screen.new([contents, gauge])
  expect screen.press("web\r\t").ends_with("Enter follows https://a.example")
}

test "a link to a page's last section puts that at the top" {
  var screen = Screen.new(["[Seals](#seals)\n# Seals\nKeep them wet."])
  expect screen.press("\r\t\r").lines()[2] == " Seals" and screen.press(down).lines()[2] == " Seals"
  expect screen.press("g").lines()[2..4] == [" Seals", ""]
}
