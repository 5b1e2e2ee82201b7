import ./helpers { any_page, pick, plant }
import ./screens { Screen, down, escape, left, page_down, page_up, text_of, up }

// Returns the heading that's drawn as chosen after these keys.
fn Screen.chosen_after(edit self, keys: Str) -> Text {
  _ = @press(keys)
  [row] = @chosen_rows() else panic("the choice is on the screen")
  text_of(row).trim()
}

test "the outline has each heading, indented by its trail, and closes without a trace" {
  var screen = Screen.of_files([("plant.md", plant)], (80, 24))
  opened = screen.press("pump grease\r")
  expect opened.contains("o outline")
  expect screen.press("o").lines()[2..13] == [
    "  Plant",
    "    Pump",
    "      Seal",
    "      Motor",
    "▌       Bearings",
    "    Boiler",
    "      Seal",
    "      Flue",
    "    Spares",
    "      Boiler seal kit",
    "",
  ]
  _ = screen.press("{down}n \t/{left}")
  expect screen.press(each(escape, "o")) == opened
}

test "Enter goes to that very heading, and Left comes back" {
  var screen = Screen.of_files([("plant.md", plant)], (80, 24))
  listed = screen.press("pump grease")
  opened = screen.press("\r")
  _ = screen.press("o{down}{down}\r")
  expect screen.page_rows()[..5] == ["Seal", "", "Check for drips.", "", "Flue"]
  expect screen.press(left) == opened and screen.press(left) == listed
}

test "a page with no headings says so, and shows no outline" {
  var screen =
    Screen.of_files([("plant.md", plant), ("spares.txt", each("Spare belt", ""))], (80, 24))
  _ = screen.press("{down}\r")
  rows = screen.page_rows()
  expect screen.press("o").ends_with("This page has no headings.") and screen.page_rows() == rows
  expect screen.press(escape).contains("2 pages")
}

test "q quits from the outline" {
  var screen = Screen.new([plant])
  _ = screen.press("\roq")
  expect screen.session.has_quit()
}

const padding = "\nAnd so on.\n".repeat(20)

test "it starts at the focus if that's in view, and otherwise at the top of the window" {
  var screen = Screen.new(["Intro\n# A\n# B\n[link](#a){padding}# C\noil{padding}# D{padding}"])
  expect screen.chosen_after("oil\ro") == "C"
  expect screen.chosen_after("okkko") == "C"
  expect screen.chosen_after("oGo") == "D"
  expect screen.chosen_after("ogo") == "A"
  expect screen.chosen_after("o\to") == "B"
}

test "a heading's underline is in its section, and a blank row goes with what's below it" {
  var screen = Screen.new(["# A\n# B\n# C{padding}"])
  expect screen.chosen_after("\rjo") == "A"
  expect screen.chosen_after("ojo") == "B"
}

test "a heading with no text has a row, and can be gone to" {
  var screen = Screen.new(["# A\nOne\n### ![](logo.png)\nTwo"])
  expect screen.chosen_after("\ro{down}") == "(untitled)"
  _ = screen.press("\r")
  expect screen.page_rows() == ["", "", "Two"]
}

// The headings are numbered from 0, and go through all six levels.
const numbered = List.filled_by(60, number => "{"#".repeat(1 + number % 6)} {number}\n").join("")

test "the keys choose a heading, and stop at the ends" {
  var screen = Screen.new([numbered])
  expect screen.chosen_after("\ro{up}{page_up}") == "0"
  expect screen.chosen_after(page_down) == "8"
  expect screen.chosen_after("{page_down.repeat(9)}{down}") == "59"
  expect screen.chosen_after(up) == "58"
  expect screen.chosen_after(page_up) == "50"
}

type Step = press(u8) | resize(columns: u8, rows: u8)

test "whatever is pressed or resized, the chosen heading is on the screen" (steps: List<Step>) {
  keys = [up, down, page_up, page_down, page_down, "oo", "\ro"]
  var screen = Screen.new([numbered])
  _ = screen.press("41\ro")
  for step in steps.first_items(20) {
    match step {
      :press(choice) => _ = screen.press(pick(keys, choice))
      :resize(columns, rows) => screen.session.resize((6 + columns % 40, 1 + rows % 20))
    }

    expect screen.chosen_after("").to_int() == screen.app.outline?.chosen
  }
}

test "a resize that's undone while the outline is open leaves the page as it was" {
  var screen = Screen.new([numbered])
  opened = screen.press("41\rjj")
  _ = screen.press("o")
  screen.session.resize((20, 200))
  _ = screen.frame()
  screen.session.resize((50, 12))
  expect screen.press("o") == opened
}

test "in any page, the outline starts on the heading that it last went to" (
  choices: List<u8>,
  steps: u8,
) {
  source = "{any_page(choices.first_items(40))}\n\n### ![](a.png)\n### Last"
  var screen = Screen.new(["# First\n{source}"], (20, 8))
  _ = screen.press("\ro{down.repeat(steps % 5)}")
  chosen = screen.app.outline?.chosen
  _ = screen.press("\ro")
  expect chosen is not none and screen.app.outline?.chosen == chosen
}
