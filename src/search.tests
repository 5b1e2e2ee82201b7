import ./helpers { library_of, path_of, plant }

// Returns the headings of the sections that are found.
fn headings(sources: [Str], typed: Str) -> Text {
  library = library_of(sources)
  run(library, query.parse(typed)).map(found => library.heading_of(found.section)).join(", ")
}

const engine = "# A\nmain fuel valve\n# B\nthe main valve\n# C\nvalve main diesel"

test "a section needs every word, in any order" {
  expect headings([engine], "valve fuel") == "A"
  expect headings([engine], "fuel diesel") == ""
}

test "a quoted phrase needs its words adjacent and in order" {
  expect headings([engine], `"main valve"`) == "B"
  expect headings([engine], `"valve main"`) == "C"
}

test "a phrase crosses a wrapped line, but not a paragraph, a heading or a page" {
  expect headings(["# A\nmain\nvalve"], `"main valve"`) == "A"
  expect headings(["# A\nmain\n\nvalve", "# Main\nvalve main", "# Valve"], `"main valve"`) == ""
}

test "an exclusion hides only the sections that have it" {
  expect headings([engine], `valve -diesel -"main valve"`) == "A"
  expect headings([engine], "-diesel") == "" and headings([engine], "") == ""
}

test "a match in a heading outranks any number in a body" {
  expect headings(["# Care\npump oil\n# Pump\ncare oil"], "pump") == "Pump, Care"
  expect headings(["# Care\n{"pump ".repeat(500)}\n# Pump\n{"oil ".repeat(900)}"], "pump")
    == "Pump, Care"
}

const pump_uses = "# Starting\nStart the pump.\n# Stopping\nStop the pump."
const filters = "# Filter\nPump check weekly.\n# Pump filter\nCheck weekly.\n{pump_uses}"

test "a common word counts for more in a heading, though it makes the heading longer" {
  typed = each("pump filter", "filter pump", `"pump" "filter"`, "pump filter weekly")
  expect headings([filters], typed) == "Pump filter, Filter"
}

test "so does the start of a word" {
  source = "# Filter\nPumps need checks.\n# Pumps filter\nNeed checks.\n{pump_uses}"
  expect headings([source], each("pump filter", "pump filter checks")) == "Pumps filter, Filter"
}

test "a word that wasn't typed still makes a heading longer" {
  expect headings([filters], "filter") == "Filter, Pump filter"
  expect headings([filters], "pump") == "Pump filter, Filter, Starting, Stopping"
}

test "a heading's word is discounted once, however many matches it's in" {
  source = "# Old main valve seal\n# Main valve seal\n# Old spare main valve seal"
  typed = each(`"main valve" "valve seal"`, `"main valve seal" valve`, `main "main valve seal" se`)
  expect headings([source], typed)
    == "Main valve seal, Old main valve seal, Old spare main valve seal"
}

test "the order of a heading's words doesn't matter" {
  source = "# Pump filter\nCheck weekly.\n# Filter pump\nCheck weekly.\n{pump_uses}"
  expect headings([source], "pump filter") == "Pump filter, Filter pump"
}

test "a match counts for more as a heading than in text that has no heading" {
  common = "# Use\npump\n".repeat(40)
  expect headings(["pumps filter", "# Pumps\nfilter", common], "pump filter") == "Pumps, "
}

test "a heading with the whole query comes before one that repeats a part of it" {
  source = """
    # Pump to pump piping
    Check each seal.
    # Replacing the pump seal
    Check it.
    # Storage
    Keep each seal dry.
    """

  expect headings([source], "pump seal") == "Replacing the pump seal, Pump to pump piping"
}

test "a long heading with the whole query comes before a short one with its rarest word" {
  source = "# Filter\npump\n# Ordering a new filter for the pump\n{pump_uses}"
  expect headings([source], "pump filter") == "Ordering a new filter for the pump, Filter"
}

test "a short heading comes before a long one" {
  expect headings(["# Ordering a new filter\n# Filter"], "filter")
    == "Filter, Ordering a new filter"
}

test "a whole word comes before a longer one" {
  expect headings(["# A\npinion\n# B\npin"], "pin") == "B, A"
}

test "more matches, or a shorter section, come first" {
  expect headings(["# A\noil cap fan\n# B\noil oil fan"], "oil") == "B, A"
  expect headings(["# A\noil cap fan cap fan\n# B\noil"], "oil") == "B, A"
}

test "a rare word counts for more than a common one" {
  expect headings(["# Oil\nseal\n# Seal\noil\n# C\noil\n# D\noil"], "oil seal") == "Seal, Oil"
}

test "sections that tie stay in the manuals' order" {
  expect headings(["# B\noil\n# A\noil", "# C\noil"], "oil") == "B, A, C"
}

const filler = "and so on ".repeat(10)

test "words that are near each other come before words that are far apart" {
  expect headings(["# A\noil {filler} seal\n# B\n{filler} oil seal"], "oil seal") == "B, A"
}

// Returns the two words from where the best result opens.
fn opening(source: Str, typed: Str) -> Text {
  library = library_of([source])
  found = run(library, query.parse(typed))[0]
  library.pages[0].text[found.opening.start..].replace("\n", " ").split_n(' ', 3)[..2].join(" ")
}

test "a result opens where the most of the query comes together" {
  expect opening("oil one oil oil {filler} seal two {filler} seal three oil", "oil seal")
    == "seal three"
}

test "the tighter passage wins, then the one with more matches, and then the earlier" {
  expect opening("oil one two seal {filler} oil seal", "oil seal") == "oil seal"
  expect opening("oil one {filler} oil two oil", "oil") == "oil two"
  expect opening("oil one {filler} oil two", "oil") == "oil one"
}

test "a passage is 18 words long" {
  expect opening("seal one {filler} oil {"x ".repeat(16)}seal", "oil seal") == "oil x"
  expect opening("seal one {filler} oil {"x ".repeat(17)}seal", "oil seal") == "seal one"
}

test "a match inside a longer one doesn't cut it short" {
  library = library_of(["Shut the main inlet valve."])
  spans = matches_in_page(library, query.parse(`"main inlet valve" inlet`), 0)
  expect spans.map(span => library.pages[0].text_at(span)) == ["main inlet valve"]
}

test "a result opens at a whole word rather than a longer one" {
  expect opening("pinion one {filler} pin two", "pin") == "pin two"
}

test "a result opens at its heading only if that has the whole query" {
  source = "# Oil seal\noil one seal {filler} torque two"
  expect opening(source, "seal oil") == "Oil seal"
  expect opening(source, "seal oil torque") == "torque two"
}

type Word = oil | cap | fan
type Sample { heading: Word, paragraphs: List<List<Word>> }
type SampleTerm { first: Word, second: Word?, is_excluded: Bool }

fn spaced(words: [Word]) -> Text { words.map(word => word.name).join(" ") }

fn SampleTerm.words(self) -> Text {
  if @second is some(second) { spaced([@first, second]) } else { spaced([@first]) }
}

fn Sample.has(self, term: SampleTerm) -> Bool {
  ([[@heading]] + @paragraphs).any(block => spaced(block).contains(term.words()))
}

test "it lists what a plain text search does" (
  samples: List<Sample>,
  first: SampleTerm,
  second: SampleTerm?,
) {
  var terms: List<SampleTerm> = [SampleTerm { ..first, is_excluded: false }]
  if second is some(term) { terms.push(term) }
  source = samples
    .map(sample => {
      "# {sample.heading.name}\n{sample.paragraphs.map(block => spaced(block)).join("\n\n")}\n"
    })
    .join("")

  typed = terms.map(term => term.typed()).join("")
  results = run(library_of([source]), query.parse(typed))
  for number, sample in samples {
    is_expected = terms.all(term => sample.has(term) != term.is_excluded)
    expect results.count(found => found.section == number) == Int(is_expected)
  }
}

test "swapping a match into the heading raises a section" (
  heading: List<Word>,
  before: List<Word>,
  after: List<Word>,
  other: Word,
) {
  lower = "# {spaced(heading)} seal\n{spaced(before)} pump {spaced(after)} {other.name}"
  higher = "# {spaced(heading)} pump\n{spaced(before)} seal {spaced(after)} {other.name}"
  for typed in ["pump", "pu", "pump {other.name}", "{other.name} pump"] {
    expect run(library_of([lower, higher]), query.parse(typed))[0].section == 1
  }
}

// What a generated query can ask for, and two texts that match it.
table Ask    | typed: Str     | whole: Str   | longer: Str {
  pump       | "pump"         | "pump"       | "pumps"
  seal       | "seal"         | "seal"       | "sealant"
  oil        | `"oil"`        | "oil"        | "oil"
  valve      | "valve"        | "valve"      | "valves"
  main_valve | `"main valve"` | "main valve" | "main valve"
  error_code | "E-02-b"       | "E-02-b"     | "E-02-b"
}

type Mention { ask: Ask, is_longer: Bool }
type Piece = mention(Mention) | other_word | long_aside | paragraph_break
type Pieces = List<Piece> where it.size <= 8

fn Mention.text(self) -> Str {
  if @is_longer { @ask.longer } else { @ask.whole }
}

fn written(pieces: [Piece], paragraph_break: Str) -> Text {
  pieces
    .map(piece => match piece {
      :mention(mention) => "{mention.text()} "
      :other_word => "check "
      :long_aside => filler
      :paragraph_break => "{paragraph_break}"
    })
    .join("")
}

// A section with nothing in its heading is written as text above a page's first heading.
fn page_of(heading: Str, body: Str) -> Text {
  if heading.is_blank() { "{body}" } else { "# {heading}\n{body}" }
}

// Returns a page of other sections, which make those words far more common than the rest.
fn page_repeating(common: [Ask]) -> Text {
  "# Use\n{Ask.all.filter(ask => common.has(ask)).map(ask => ask.whole).join(" ")}\n".repeat(40)
}

fn typed_for(asks: [Ask]) -> Text { asks.map(ask => ask.typed).join(" ") }

test "moving a match into the heading raises a section" (
  moved: Mention,
  others: List<Ask>,
  common: List<Ask>,
  heading: Pieces,
  before: Pieces,
  after: Pieces,
) {
  top = written(heading, "")
  (start, end) = (written(before, "\n\n"), written(after, "\n\n"))
  missing = others.filter(ask => not "{top}{start}{end}".contains(ask.whole))
  rest = "{end}{missing.map(ask => ask.whole).join(" ")}"
  lower = page_of(top, "{start}{moved.text()} {rest}")
  higher = page_of(each("{top}{moved.text()}", "{moved.text()} {top}"), "{start}{rest}")

  // The lower one is first in the files, so that a tie fails too.
  library = library_of([lower, higher, page_repeating(common)])
  order = run(library, query.parse(typed_for([moved.ask] + others))).map(found => found.section)
  expect order.filter(section => section < 2) == [1, 0]
}

type Drawn { heading: Pieces, body: Pieces }

test "headings with the whole query come before all the others" (
  first: Ask,
  second: Ask,
  third: Ask?,
  common: List<Ask>,
  drawn: List<Drawn>,
  padding: Pieces,
) {
  var asks: List<Ask> = [first, second]
  if third is some(ask) { asks.push(ask) }
  everything = asks.map(ask => ask.whole).join(" ")

  // Every one of these is listed, and the last has the whole query in its heading.
  var pages = drawn.map(section => {
    page_of(written(section.heading, ""), "{written(section.body, "\n\n")}{everything}")
  })

  pages.push(page_of("{written(padding, "")}{everything}", "check"))
  library = library_of([pages.join("\n"), page_repeating(common)])
  lacking = run(library, query.parse(typed_for(asks))).map(found => {
    not asks.all(ask => library.heading_of(found.section).contains(ask.whole))
  })

  expect lacking.is_sorted() and not lacking[0]
}

// Returns the sections that are found, each with its trail.
fn paths(sources: [Str], typed: Str) -> List<Text> {
  library = library_of(sources)
  run(library, query.parse(typed)).map(found => path_of(library, found.section))
}

test "a section is found by the headings that it's under, if it has a match of its own" {
  expect paths([plant], "pump") == ["Plant/Pump"]
  expect paths([plant], each("pump grease", "plant motor bearings", "grease pu"))
    == ["Plant/Pump/Motor/Bearings"]
}

test "a sibling's heading and the bodies above don't count, and a phrase stays in one heading" {
  expect paths([plant], each("motor drips", "day grease", `"pump seal"`, `"plant pump" seal`)) == []
}

test "an exclusion rules out the sections under a heading, but not those under a body" {
  others: List<Text> = ["Plant/Boiler/Seal", "Plant/Spares/Boiler seal kit", "Plant/Boiler/Flue"]
  expect paths([plant], "seal -pump") == others
  expect paths([plant], "seal -water") == ["Plant/Pump/Seal"] + others
  expect paths([plant], "seal -plant") == []
}

type Few = List<Word> where it.size <= 3
type Nested { level: u8, heading: Few, body: Few }

fn Nested.marks(self) -> Size { 1 + @level % 4 }

// The ? keeps a heading that has no words.
fn source_of(page: [Nested]) -> Text {
  page
    .map(each => "{"#".repeat(each.marks())} ? {spaced(each.heading)}\n{spaced(each.body)}\n")
    .join("")
}

fn SampleTerm.typed(self) -> Text { "{if @is_excluded { "-" } else { "" }}\"{@words()}\" " }

fn SampleTerm.is_in(self, words: [Word]) -> Bool { spaced(words).contains(@words()) }

fn SampleTerm.is_in_trail(self, page: [Nested], place: Size) -> Bool {
  above =
    page[..place].find_last_where(each => each.marks() < page[place].marks()) else return false
  @is_in(page[above].heading) or @is_in_trail(page, above)
}

test "it lists what a plain search of each section and its trail does" (
  page: List<Nested>,
  first: SampleTerm,
  others: List<SampleTerm>,
) {
  var terms: List<SampleTerm> = [SampleTerm { ..first, is_excluded: false }]
  terms.extend(others.first_items(each(1, 2)))
  results =
    run(library_of([source_of(page)]), query.parse(terms.map(term => term.typed()).join("")))
  for place, section in page {
    own = terms.filter(term => term.is_in(section.heading) or term.is_in(section.body))
    is_expected = not own.is_empty()
      and terms.all(term => (own.has(term) or term.is_in_trail(page, place)) != term.is_excluded)
    expect results.count(found => found.section == place) == Int(is_expected)
  }
}

test "a heading with the whole query is first, then one whose trail has the rest, then the others" {
  expect paths([plant], "boiler seal")
    == ["Plant/Spares/Boiler seal kit", "Plant/Boiler/Seal", "Plant/Boiler/Flue"]
}

const care = """
  # Boiler
  ## Care
  Seal check weekly.
  ## Care seal
  Check weekly.
  # Spares
  ## Seal
  Boiler seal, boiler seal.
  """

test "a heading whose trail has the rest outranks a higher score" {
  found = paths([care], "boiler seal")
  expect found.size == 3 and found[0] == "Boiler/Care seal"
}

test "under the same trail, a match counts for more in the heading than in the body" {
  expect headings([care], "boiler seal weekly") == "Care seal, Care"
}

test "of two sections that are alike, the one whose trail has more of the query is first" {
  venting = "## Venting\nVent the boiler loop.\n"
  expect paths(["# Pump\n{venting}# Boiler\n{venting}"], "boiler loop")
    == ["Boiler/Venting", "Pump/Venting"]
}

test "a result opens at its own heading if its trail has the rest, and otherwise in its body" {
  source = "# Boiler\n## Seal kit\nboiler seal one {filler} torque two"
  expect opening(source, "boiler seal") == "Seal kit"
  expect opening(source, "boiler kit torque") == "torque two"
}

// Returns the number of a listed section's group, as README.md gives them.
fn plain_group(page: [Nested], place: Size, terms: [SampleTerm]) -> Int {
  rest = terms.filter(term => not term.is_in(page[place].heading))
  if rest.is_empty() { return 1 }
  if rest.size < terms.size and rest.all(term => term.is_in_trail(page, place)) { 2 } else { 3 }
}

test "the three groups are in order, and just the first two open at their headings" (
  page: List<Nested>,
  asked: Few,
) {
  terms = asked.map(first => SampleTerm { first, second: none, is_excluded: false })
  library = library_of([source_of(page)])
  results = run(library, query.parse(spaced(asked)))
  groups = results.map(found => plain_group(page, found.section, terms))
  expect groups.is_sorted()
  for place, found in results {
    section = library.sections[found.section].section
    expect section.span.start <= found.opening.start and found.opening.end <= section.span.end
    expect (found.opening.end <= section.heading.end) == (groups[place] < 3)
  }
}

test "whatever a section says, one more term in its trail raises it" (
  section: Drawn,
  trail: Pieces,
  padding: Pieces,
  extra: Mention,
  others: List<Ask>,
) {
  asks = [extra.ask] + others
  poorer = written(trail.filter(piece => not written([piece], "").contains(extra.ask.whole)), "")
  body = "{written(section.body, "\n\n")}{asks.map(ask => ask.whole).join(" ")}"
  twin = "### ? {written(section.heading, "")}\n{body}"
  library = library_of([
    "# ? {poorer}\n## ? {poorer}\n{twin}",
    "# {written(padding, "")}{extra.text()}\n## ? {poorer}\n{twin}",
  ])

  order = run(library, query.parse(typed_for(asks))).map(found => found.section)
  expect order.filter(number => number is 2 | 5) == [5, 2]
}

test "moving a match into the heading raises a section, whatever its trail has" (
  moved: Mention,
  in_trail: List<Ask>,
  in_body: List<Ask>,
  common: List<Ask>,
  section: Drawn,
) {
  top = "# ? {in_trail.map(ask => ask.whole).join(" ")}\n## ? {written(section.heading, "")}"
  body = "{written(section.body, "\n\n")}{in_body.map(ask => ask.whole).join(" ")}"
  (lower, higher) = ("{top}\n{moved.text()} {body}", "{top}{moved.text()}\n{body}")
  library = library_of([lower, higher, page_repeating(common)])
  typed = typed_for([moved.ask] + in_trail + in_body)
  order = run(library, query.parse(typed)).map(found => found.section)
  expect order.filter(number => number is 1 | 3) == [3, 1]
}
