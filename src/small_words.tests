// These tests type questions, and read the screen.
import ./helpers { library_with }
import ./library { Library }
import ./markdown
import ./screens { Screen }
import ./styles

const sample: [(Str, Str)] = embed "../sample/"

fn sample_screen() -> Screen {
  var manuals = Library.new()
  for (path, source) in sample { manuals.add(markdown.parse(path, source)) }
  Screen.of(manuals, (100, 40))
}

const parts = """
  # Boiler
  ## Thermostat
  Set dial 3.
  ## Flue
  Inspect the boiler flue.
  # Pump A
  Seal kit A-12.
  # Pump B
  Seal kit B-12.
  """

fn parts_screen(columns: Int = 100) -> Screen {
  Screen.of(library_with("parts.md", parts), (columns, 40))
}

// Types `query` afresh, and returns the headings that it lists and the line under the search box.
fn Screen.answer(edit self, query: Str) -> (Text, Text) {
  (@listed(query).join(", "), "{@press("").lines()[1]}")
}

test "a question finds what its other words do, and its small words aren't marked or visited" {
  var screen = sample_screen()
  expect screen.answer("how do I replace the filter")
    == ("Replacing the filter", "1 section  (skipped: how, do, I, the)")
  expect screen.in_style(styles.found) == ["filter", "Replace", "filter"]
  expect screen.press("\r").contains("match 2 of 3")
  expect screen.in_style(styles.focused_match) == ["Replace"]
}

test "skipped words are named once each, as first typed and without their punctuation" {
  var screen = sample_screen()
  expect screen.answer("What is the relief valve for?")
    == ("Relief valve", "1 section  (skipped: What, is, the, for)")
  expect screen.press("\r").contains("match 2 of 5")
  expect screen.in_style(styles.focused_match) == ["Relief"]
  expect screen.answer("The seal of the pump")
    == ("Priming, Replacing the filter", "2 sections  (skipped: The, of)")
}

test "a suggestion keeps the skipped words, and they're named after it" {
  var screen = sample_screen()
  start = "Did you mean how do I replace the filter? Press Tab.  No section matches."

  // The line takes 101 columns, which is one more than this screen has.
  expect screen.answer("how do I replace the fitler").1 == "{start}  (skipped: how, do, I, th…"
  screen.session.resize((101, 40))
  expect screen.press("").lines()[1] == "{start}  (skipped: how, do, I, the)"

  screen.session.resize((100, 40))
  var wanted = sample_screen()
  expect screen.press("\t") == wanted.press("how do I replace the filter")
}

test "the last thing typed is skipped only once something follows it" {
  var screen = parts_screen()
  expect screen.answer("boiler the") == ("Thermostat, Flue", "2 sections")
  expect screen.answer("boiler the ") == ("Boiler, Flue", "2 sections  (skipped: the)")
}

test "a capital A and a code are looked for" {
  var screen = parts_screen()
  expect screen.answer(each("pump A seal", "kit a-12")) == ("Pump A", "1 section")
  expect screen.answer("pump a seal") == ("Pump A, Pump B", "2 sections  (skipped: a)")
}

test "a query that wants only small words looks for them" {
  var screen = parts_screen()
  expect screen.answer("the ") == ("Flue", "1 section")
  expect screen.in_style(styles.found) == ["the"]
  expect screen.answer("the -flue") == ("", "No section matches.")
}

test "a word that's skipped can still be excluded" {
  var screen = parts_screen()
  expect screen.answer("the boiler -the") == ("Boiler", "1 section  (skipped: the)")
}

test "a quoted phrase still needs its small words, in their places" {
  var screen = parts_screen()
  expect screen.answer(`do "inspect the boiler"`) == ("Flue", "1 section  (skipped: do)")
  expect screen.answer(`do "boiler the flue"`) == ("", "No section matches.  (skipped: do)")
}

test "a line that's too wide is cut" {
  var screen = parts_screen(26)
  expect screen.answer("where is the dial").1 == "1 section  (skipped: wher…"
}
