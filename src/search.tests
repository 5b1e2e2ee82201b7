import ./helpers { library_of }

// Returns the headings of the sections that are found.
fn headings(sources: [Str], typed: Str) -> Text {
  library = library_of(sources)
  run(library, query.parse(typed))
    .map(found => {
      indexed = library.sections[found.section]
      "{library.pages[indexed.page].text_at(indexed.section.heading)}"
    })
    .join(", ")
}

const engine = "# A\nmain fuel valve\n# B\nthe main valve\n# C\nvalve main diesel"

test "a section needs every word, in any order" {
  expect headings([engine], "valve fuel") == "A"
  expect headings([engine], "fuel diesel") == ""
}

test "a quoted phrase needs its words adjacent and in order" {
  expect headings([engine], `"main valve"`) == "B"
  expect headings([engine], `"valve main"`) == "C"
}

test "a phrase crosses a wrapped line, but not a paragraph, a heading or a page" {
  expect headings(["# A\nmain\nvalve"], `"main valve"`) == "A"
  expect headings(["# A\nmain\n\nvalve", "# Main\nvalve main", "# Valve"], `"main valve"`) == ""
}

test "an exclusion hides only the sections that have it" {
  expect headings([engine], `valve -diesel -"main valve"`) == "A"
  expect headings([engine], "-diesel") == "" and headings([engine], "") == ""
}

type Word = oil | cap | fan
type Sample { heading: Word, paragraphs: List<List<Word>> }
type Term { first: Word, second: Word?, is_excluded: Bool }

fn spaced(words: [Word]) -> Text { words.map(word => word.name).join(" ") }

fn Term.words(self) -> Text {
  if @second is some(second) { spaced([@first, second]) } else { spaced([@first]) }
}

fn Sample.has(self, term: Term) -> Bool {
  ([[@heading]] + @paragraphs).any(block => spaced(block).contains(term.words()))
}

test "it lists what a plain text search does" (samples: List<Sample>, first: Term, second: Term?) {
  var terms: List<Term> = [Term { ..first, is_excluded: false }]
  if second is some(term) { terms.push(term) }
  source = samples
    .map(sample => {
      "# {sample.heading.name}\n{sample.paragraphs.map(block => spaced(block)).join("\n\n")}\n"
    })
    .join("")

  typed = terms.map(term => "{if term.is_excluded { "-" } else { "" }}\"{term.words()}\"").join(" ")
  results = run(library_of([source]), query.parse(typed))
  for number, sample in samples {
    is_expected = terms.all(term => sample.has(term) != term.is_excluded)
    expect results.count(found => found.section == number) == Int(is_expected)
  }
}
