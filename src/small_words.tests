import ./query { meaning }
import ./screens { Screen }
import ./styles

// Returns what's asked for, and then the skipped words.
fn reading(text: Str) -> (Text, Text) { (meaning(text), query.parse(text).skipped.join(" ")) }

const small: List<Text> = [
  "a", "an", "are", "do", "does", "for", "how", "I", "is", "my", "of", "the", "to", "what", "when",
  "where", "why",
]

test "each small word is skipped, in any case" {
  for word in small {
    for typed in [word, word.lower_ascii(), word.upper_ascii()] {
      if typed != "A" { expect reading("{typed} oil ") == ("[oil]", typed) }
    }
  }
}

test "a capital A isn't small, and nor is a word that's only like a small one" {
  expect query.parse("oil {each("A", "A?", "and", "then", "thé", "à", "ｔｈｅ")} cap").wanted.size
    == 3
}

test "a small word may have one mark after it, and any kind of space around it" {
  (space, mark) = (each(" ", "\t", "\u{a0}", "\u{3000}"), each("", "?", ",", "."))
  expect reading("oil{space}the{mark}{space}cap ") == ("[oil] [cap]", "the")
}

test "a small word that's joined to anything else is read like any word" {
  expect reading("oil a-12 I/O -the ") == ("[oil] [a 12] [i o] -[the]", "")
  joined =
    each("the??", "the.,", "the!", "the:", "?the", "(the)", "--the", `"the"`, `""the`, `the?""`)
  expect reading("oil {joined} ") == ("[oil] [the]", "")
}

test "a small word is kept while it's the last thing typed" {
  expect reading("boiler the") == ("[boiler*] [the*]", "")
  expect reading("boiler the{each(" ", "?", ",", ".")}") == ("[boiler*]", "the")
  expect reading("the boiler the") == ("[boiler*] [the*]", "the")
}

test "none is skipped if the query wants nothing else" {
  expect reading("what is the") == ("[what*] [is] [the*]", "")
  expect reading("the -flue") == ("[the] -[flue]", "")
  expect reading(`how? - "" ! `) == ("[how]", "")
  expect reading(`the " of "`) == ("[the] [of]", "")
  expect reading(`the "of"`) == ("[of]", "the") and reading("the A") == ("[a*]", "the")
}

test "a quote keeps its small words" {
  expect reading(`how "replace the filter" `) == ("[replace the filter]", "how")
  expect reading(`oil -“top of the tank”`) == ("[oil] -[top of the tank]", "")
  expect reading(`oil "top of the `) == ("[oil] [top of the]", "")
  expect reading(`oil " the "`) == ("[oil] [the]", "")
  expect reading(`1/2" is the size `) == ("[1 2] [size*]", "is the")
}

test "skipped words are named in order, each once, as first typed" {
  expect reading("The seal of, the pump OF my?") == ("[seal*] [pump*]", "The of my")
}

// The tests from here on type questions, and read the screen.
const parts = """
  # Boiler
  ## Thermostat
  Set dial 3.
  ## Flue
  Inspect the boiler flue.
  # Pump A
  Seal kit A-12.
  # Pump B
  Seal kit B-12.
  """

fn parts_screen(columns: Int = 100) -> Screen {
  Screen.of_files([("parts.md", parts)], (columns, 40))
}

// Types `query` afresh, and returns the headings that it lists and the line under the search box.
fn Screen.answer(edit self, query: Str) -> (Text, Text) {
  (@listed(query).join(", "), "{@press("").lines()[1]}")
}

test "a question finds what its other words do, and its small words aren't marked or visited" {
  var screen = Screen.of_sample()
  expect screen.answer("how do I replace the filter")
    == ("Replacing the filter", "1 section  (skipped: how, do, I, the)")
  expect screen.in_style(styles.found) == ["filter", "Replace", "filter"]
  expect screen.press("\r").contains("match 2 of 3")
  expect screen.in_style(styles.focused_match) == ["Replace"]
}

test "skipped words are named once each, as first typed and without their punctuation" {
  var screen = Screen.of_sample()
  expect screen.answer("What is the relief valve for?")
    == ("Relief valve", "1 section  (skipped: What, is, the, for)")
  expect screen.press("\r").contains("match 2 of 5")
  expect screen.in_style(styles.focused_match) == ["Relief"]
  expect screen.answer("The seal of the pump")
    == ("Priming, Replacing the filter", "2 sections  (skipped: The, of)")
}

test "a suggestion keeps the skipped words, and they're named after it" {
  var screen = Screen.of_sample()
  start = "Did you mean how do I replace the filter? Press Tab.  No section matches."

  // The line takes 101 columns, which is one more than this screen has.
  expect screen.answer("how do I replace the fitler").1 == "{start}  (skipped: how, do, I, th…"
  screen.session.resize((101, 40))
  expect screen.press("").lines()[1] == "{start}  (skipped: how, do, I, the)"

  screen.session.resize((100, 40))
  var wanted = Screen.of_sample()
  expect screen.press("\t") == wanted.press("how do I replace the filter")
}

test "the last thing typed is skipped only once something follows it" {
  var screen = parts_screen()
  expect screen.answer("boiler the") == ("Thermostat, Flue", "2 sections")
  expect screen.answer("boiler the ") == ("Boiler, Flue", "2 sections  (skipped: the)")
}

test "a capital A and a code are looked for" {
  var screen = parts_screen()
  expect screen.answer(each("pump A seal", "kit a-12")) == ("Pump A", "1 section")
  expect screen.answer("pump a seal") == ("Pump A, Pump B", "2 sections  (skipped: a)")
}

test "a query that wants only small words looks for them" {
  var screen = parts_screen()
  expect screen.answer("the ") == ("Flue", "1 section")
  expect screen.in_style(styles.found) == ["the"]
  expect screen.answer("the -flue") == ("", "No section matches.")
}

test "a word that's skipped can still be excluded" {
  var screen = parts_screen()
  expect screen.answer("the boiler -the") == ("Boiler", "1 section  (skipped: the)")
}

test "a quoted phrase still needs its small words, in their places" {
  var screen = parts_screen()
  expect screen.answer(`do "inspect the boiler"`) == ("Flue", "1 section  (skipped: do)")
  expect screen.answer(`do "boiler the flue"`) == ("", "No section matches.  (skipped: do)")
}

test "a line that's too wide is cut" {
  var screen = parts_screen(26)
  expect screen.answer("where is the dial").1 == "1 section  (skipped: wher…"
}

// What a generated question has between its spaces. `small` is the word that may be skipped, and
// `is_subject` says whether it wants something that isn't a small word.
table Piece       | typed: Str         | small: Str | is_subject: Bool {
  the             | "the"              | "the"      | false
  loud_the        | "THE,"             | "THE"      | false
  how             | "How?"             | "How"      | false
  i               | "i"                | "i"        | false
  a               | "a."               | "a"        | false
  of              | "of"               | "of"       | false
  capital_a       | "A"                | ""         | true
  pump            | "pump"             | ""         | true
  seal            | "seal?"            | ""         | true
  misspelled      | "fitler"           | ""         | true
  joined          | "the?!"            | ""         | true
  phrase          | `"open the valve"` | ""         | true
  excluded        | "-the"             | ""         | false
  excluded_phrase | `-"is too hot"`    | ""         | false
  mark            | "?"                | ""         | false
  space           | ""                 | ""         | false
}

type Question = List<Piece> where it.size <= 7

// Returns the question with spaces in place of its skipped words, and the words to name. It goes by
// "Small words" in README.md, and shares nothing with the code.
fn plainly_skipped(question: [Piece]) -> (Text, List<Text>) {
  var kept = List<Text>(), named = List<Text>()
  for place, piece in question {
    if piece.small.is_empty()
        or (place == question.size - 1 and piece.typed == piece.small)
        or not question.any(other => other.is_subject) {
      kept.push(piece.typed)
      continue
    }

    kept.push(" ".repeat(piece.typed.size))
    if named.all(word => word.lower_ascii() != piece.small.lower_ascii()) {
      named.push(piece.small)
    }
  }

  (kept.join(" "), named)
}

test "a question is answered as if spaces had been typed for its skipped words" (
  question: Question,
) {
  (spaced, named) = plainly_skipped(question)
  var asked = Screen.of_sample(), plain = Screen.of_sample()
  asked.app.search_for(question.map(piece => piece.typed).join(" "))
  plain.app.search_for(spaced)
  expect asked.app.query.skipped == named and plain.app.query.skipped.is_empty()
  expect asked.app.query.typed == plain.app.query.typed
  expect asked.frame().runs()[2..] == plain.frame().runs()[2..]
  if asked.app.suggestion is none {
    note = if named.is_empty() { "" } else { "  (skipped: {named.join(", ")})" }
    expect asked.press("").lines()[1] == "{plain.press("").lines()[1]}{note}"
  }

  if asked.app.results.is_empty() { return }
  for key in ["\r", "n", "p"] {
    _ = (asked.press(key), plain.press(key))
    expect asked.frame().runs() == plain.frame().runs()
  }
}
