import ./helpers { boiler, pump }
import ./screens { Screen, down, escape }

test "it starts with a list of the pages" {
  var screen = Screen.new([pump, boiler])
  expect screen.press("").lines()[1..5]
    == ["2 pages", "─".repeat(50), "▌ Pump  0.md", "  Boiler  1.md"]
}

test "a result has its heading, its page and an excerpt" {
  var screen = Screen.new([pump, boiler])
  expect screen.press("rinse").lines()[3..6] == [
    "▌ Filter  Pump · 0.md",
    "▌ …the bowl and rinse the mesh in clean water",
    "▌ until it runs clear. Fit…",
  ]
}

test "each key narrows the results, and the matches are marked" {
  var screen = Screen.new([pump, boiler])
  expect screen.press("fi").contains("3 sections")
  expect screen.press("l").contains("2 sections")
  expect screen.in_style(styles.found) == ["Filter", "Filter", "filter"]
  expect screen.press("ter -bowl").contains("1 section\n")
}

test "the arrows choose a result, and typing goes back to the best" {
  var screen = Screen.new([pump, boiler])
  expect screen.press("filte{down}").contains("▌ Boiler")
  expect screen.press("r").contains("▌ Filter")
}

test "it says why there are no results" {
  var screen = Screen.new([pump, boiler])
  expect screen.press("-pump").contains("Add a word to look for.")
  expect screen.press(" prime").contains("No section matches.")
}

test "a misspelling draws a suggestion, and Tab takes it" {
  var screen = Screen.new([pump, boiler])
  expect screen.press("main vlave").contains("Did you mean main valve? Press Tab.")
  expect screen.press("\t").starts_with("Search: main valve\n2 sections\n")
  expect screen.press("\t mesh").starts_with("Search: main valve mesh\n1 section\n")
}

test "Esc clears the query, and then quits" {
  var screen = Screen.new([pump, boiler])
  _ = screen.press("pump")
  expect screen.press(escape).contains("2 pages") and not screen.session.has_quit()
  _ = screen.press(escape)
  expect screen.session.has_quit()
}
