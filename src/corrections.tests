import ./helpers { jumble, library_of }
import ./search

const manual = "# Pressure\nCalibrate the valve. The valve has a value. Part 4471 is in the Café."

fn suggestion(typed: Str) -> Text? { suggest(library_of([manual]), typed, query.parse(typed)) }

test "it mends a character that's missing, added, wrong or swapped" {
  expect suggestion(each("presure", "presssure", "prassure", "perssure", "presur")) == "pressure"
}

test "only the unknown words change" {
  expect suggestion(`The  "valev has" -presure zzzzzz`) == `The  "valve has" -pressure zzzzzz`
}

test "a word that's half typed is compared with the starts of words" {
  expect suggestion("calb") == "calibrate"
  expect suggestion(`"calb"`) is none
}

test "the commoner word wins a tie" { expect suggestion("valxe") == "valve" }

test "a whole word wins over the start of a commoner one" {
  library = library_of(["sealant sealant seal"])
  expect suggest(library, "sexl", query.parse("sexl")) == "seal"
}

test "a correction keeps the manuals' accents" { expect suggestion("caffe") == "Café" }

test "there's none for a known word, a far one, a short one or a number" {
  expect suggestion(each("value", "calib", "turbine", "vxlxe", "iz ", "4472", "")) is none
}

test "a code that has a letter may be corrected to another" {
  expect suggest(library_of(["E101"]), "E102", query.parse("E102")) == "e101"
}

type Letter = a | b | c

fn spelled(letters: [Letter]) -> Text { letters.first_items(6).map(letter => letter.name).join("") }

fn plain_distance(a: Str, b: Str) -> Int {
  if a.is_empty() or b.is_empty() { return a.size + b.size }
  var best = plain_distance(a[1..], b[1..]) + Int(a[0] != b[0])
  best = min(best, min(plain_distance(a[1..], b), plain_distance(a, b[1..])) + 1)
  if a.size > 1 and b.size > 1 and a[0] == b[1] and a[1] == b[0] {
    best = min(best, plain_distance(a[2..], b[2..]) + 1)
  }

  best
}

test "distances agree with their definition" (first: List<Letter>, second: List<Letter>) {
  (typed, word) = (spelled(first), spelled(second))
  var ruler = Ruler.new(typed)
  _ = ruler.measure("cabbac", 2)  // What this leaves in the rows mustn't matter.
  distance = ruler.measure(word, 2)
  expect min(distance.to_whole, 3) == min(plain_distance(typed, word), 3)
  to_start = List.filled_by(word.size + 1, end => plain_distance(typed, word[..end])).min()
  expect min(distance.to_start, 3) == min(to_start else 0, 3)
}

test "a correction is a word of the manuals" (known: List<List<Letter>>, letters: List<Letter>) {
  vocabulary = known.map(word => spelled(word))
  library = library_of([vocabulary.join(" ")])
  typed = spelled(letters)
  if suggest(library, typed, query.parse(typed)) is some(corrected) {
    expect vocabulary.has(corrected) and search.run(library, query.parse(corrected)).size == 1
  }
}

const syllables: List<Text> = [
  "ab",
  "Ba",
  "c",
  "é",
  "E\u{301}",
  "ß",
  "ﬁ",
  "Н",
  "7",
  "\u{ad}",
  "½",
  "滤",
  "ที่",
  "ที้",
  " ",
  " ",
  "-",
  "\"",
  "*",
  "\n\n",
  "\n# ",
]

fn spellings(text: Str) -> List<Text> {
  words.split(text).map(word => "{text[word.span.start..word.span.end]}")
}

// What's typed is a piece of the manuals with a slip in it, since most other words are too far off.
test "a suggestion changes only unknown words, and only into the manuals' own" (
  first: List<u8>,
  copied: List<u8>,
  slips: List<(u8, u8)>,
) {
  library = library_of([jumble(syllables, first), jumble(syllables, copied)])
  var choices = copy copied.first_items(12)
  if choices.is_empty() { return }
  for (at, choice) in slips.first_items(2) { choices[at % choices.size] = choice }
  typed = jumble(syllables, choices).replace("\n", "")
  suggested = suggest(library, typed, query.parse(typed)) else return

  used = library.pages.flat_map(page => spellings(page.text))
  (before, after) = (spellings(typed), spellings(suggested))
  expect before.size == after.size and before != after
  for place, word in after {
    if word == before[place] { continue }
    expect used.any(written => word == written or word == written.lower_ascii())
    expect not used.any(written => words.key_of(written) == words.key_of(before[place]))
  }
}

test "the correction is the nearest word, and there's one if any is near enough" (
  known: List<List<Letter>>,
  letters: List<Letter>,
) {
  vocabulary = known.first_items(6).map(word => spelled(word)).filter(word => not word.is_empty())
  library = library_of([vocabulary.join(" ")])
  word = spelled(letters)
  typed = "\"{word}\""
  allowed = match word.size {
    0..=2 => 0
    3..=5 => 1
    else => 2
  }

  nearest = vocabulary.min_by(
    other => (plain_distance(word, other), -vocabulary.count(each => each == other))
  )
  expected = if nearest is some(other) and 1 <= plain_distance(word, other) <= allowed {
    "\"{other}\""
  } else {
    none
  }

  expect suggest(library, typed, query.parse(typed)) == expected
}

test "one typo is allowed from three characters up, and two from six" {
  library = library_of(["oil pumps filter насос"])
  for (typed, expected) in [
    ("oi ", ""),
    ("oix ", "oil "),
    ("pxmxs ", ""),
    ("fxltxr ", "filter "),
    ("fxxtxr ", ""),
    ("нxсxс ", ""),
  ] {
    expect (suggest(library, typed, query.parse(typed)) else "") == expected
  }
}

test "a skipped word draws no correction, and stays as it was typed" {
  library = library_of(["The hot valve"])
  for (typed, expected) in [
    ("how valve", ""),
    ("HOW,  is valev", "HOW,  is valve"),
    ("how ", "hot "),
  ] {
    expect (suggest(library, typed, query.parse(typed)) else "") == expected
  }
}
