import ./helpers { any_page, jumble, pick }
import ./screens { Screen }
import ./styles
import ./words

// Returns each section as "heading: the rest", with | between its blocks.
pub fn sections_of(source: Str) -> List<Text> {
  page = parse("a.md", source)
  page.sections.map(section => {
    heading = page.text_at(section.heading)
    rest = page.text[section.heading.end..section.span.end]
    body = if heading.is_empty() { rest } else { rest.trim_prefix("\n") }
    "{heading}: {body.replace("\n", "|")}"
  })
}

pub fn kinds(source: Str) -> List<pages.BlockKind> {
  parse("a.md", source).blocks.map(block => block.kind)
}

// Returns each block's kind and text.
pub fn blocks_of(source: Str) -> List<(pages.BlockKind, Text)> {
  page = parse("a.md", source)
  page.blocks.map(block => (block.kind, "{page.text_at(block.span)}"))
}

// What a list item or a quote puts before its first line, and before its other lines.
pub table Container | first: Str | rest: Str {
  quote             | "> "       | "> "
  bullet            | "- "       | "  "
  step              | "1. "      | "   "
}

pub type Containers = List<Container> where it.size <= 3

pub fn first_marks(containers: [Container]) -> Text { containers.map(each => each.first).join("") }

pub fn later_marks(containers: [Container]) -> Text { containers.map(each => each.rest).join("") }

test "a page is split at headings of every level" {
  expect sections_of("Intro\n# Pump\nOne\ntwo\n\nThree\n### Filter ###\n## C#\nLast")
    == [": Intro", "Pump: One two|Three", "Filter: ", "C#: Last"]
  expect sections_of("").is_empty()
}

test "a heading may be underlined" {
  source = "Pump\n====\nOne\n\nFilter\n---\nTwo\n\n---\n"
  expect sections_of(source) == ["Pump: One", "Filter: Two|"]
  expect kinds(source) == [:heading(1), :prose, :heading(2), :prose, :rule]
}

test "an underline needs two marks" {
  expect sections_of("Motor\n--") == ["Motor: "] and sections_of("Motor\n-") == [": Motor -"]
}

test "a # in code or before a word doesn't start a section" {
  expect sections_of("# Shell\n```sh\n# comment\n\n\trun\n```\n#4 bolts\n\n    # more")
    == ["Shell: # comment||    run|#4 bolts|# more"]
}

test "a fence is closed only by its own kind of mark" {
  expect sections_of("~~~~\n```\n~~~\n~~~~\n# After") == [": ```|~~~", "After: "]
}

test "a mark that's indented as code doesn't start a section or close a fence" {
  expect sections_of("# Purge\nRun as root:\n    # purge --all\nThen bleed it.")
    == ["Purge: Run as root: # purge --all Then bleed it."]
  expect sections_of("```\n    ```\n# comment\n```\n# Pump") == [":     ```|# comment", "Pump: "]
}

test "front matter, a byte-order mark and CR LF leave no trace" {
  expect sections_of("\u{feff}---\r\nslug: x\r\n---\r\n# Pump\r\nOne\r\n") == ["Pump: One"]
  expect sections_of("---\nMind this: it's hot\n\n---\n") == [": |Mind this: it's hot|"]
}

test "a definition isn't shown, and may follow its links" {
  page = parse("a.md", "See [oil].\n\n[Oil]: oil.md \"Oil\"\n[^1]: Daily\n\n[Note]: keep it dry")
  expect page.text == "See oil.\n[^1]: Daily\n[Note]: keep it dry\n"
  expect page.links.map(link => link.target) == ["oil.md"]
}

test "a sample of code doesn't define a link" {
  page = parse("a.md", "See [setup].\n```\n[setup]: sample.md\n```\n[setup]: setup.md")
  expect page.links.map(link => link.target) == ["setup.md"]
}

test "a sentence that only starts like a definition or a link is shown" {
  source = each(
    `[E1]: Press "Reset" twice, then bleed the line`,
    "[E2]: <b>Hot</b> surface",
    `Set [mode](type "auto" and wait) now`,
  )
  expect parse("a.md", source).text == "{source}\n"
}

test "the title is the first heading, or else the path" {
  expect parse("a.md", "Intro\n## Pump\n# Valve").title() == "Pump"
  expect parse("a.md", "Intro").title() == "a.md"
}

fn are_in_order(spans: [words.Span]) -> Bool {
  spans.flat_map(span => [span.start, span.end]).is_sorted()
}

test "blocks and sections cover the text, whatever the source" (choices: List<u8>, tail: Text) {
  page = parse("a.md", any_page(choices) + tail)
  expect page.blocks.map(block => "{page.text_at(block.span)}\n").join("") == page.text
  expect page.sections.map(section => "{page.text_at(section.span)}\n").join("") == page.text
  expect page.text.count("\n") == page.blocks.size
  expect are_in_order(page.links.map(link => link.span))
  expect are_in_order(page.marks.map(mark => mark.span))
}

// These aren't in any fragment's link target, which is rightly hidden.
pub fn marker_words(text: Str) -> List<Text> {
  words.split(text.replace("valve", " valve "))
    .map(word => "{word.key}")
    .filter(key => key is "valve" | "滤" | "芯")
}

test "no word is lost, repeated or moved, whatever markup is around it" (choices: List<u8>) {
  // What follows an opening fence on its line names the code's language, and isn't shown.
  source = any_page(choices).replace("```", "```\n")
  expect marker_words(parse("a.md", source).text) == marker_words(source)
}

test "front matter doesn't run on to a rule further down" {
  expect sections_of("---\ntitle: Pump\n...\n# Pump\nBleed it.\n\n---\nEnd")
    == ["Pump: Bleed it.||End"]
  expect sections_of("---\nWARNING: hot oil\n\n# Pump\nBleed it.\n\n---\nEnd")
    == [": |WARNING: hot oil", "Pump: Bleed it.||End"]
}

test "a top that only looks like front matter is kept" {
  expect sections_of("---\nWarning: hot oil\nWear gloves") == [": |Warning: hot oil Wear gloves"]
}

// Lines of YAML, as site generators' pages have them.
table Setting | lines: Str {
  plain       | "title: Pump care"
  spaced      | "date created: 2020-01-01 10:30"
  list        | "tags:\n- oil\n# or:\n- seals"
  nested      | "menu:\n  main:\n    - oil"
  folded      | "summary: >\n  How to look after it.\n\n  Read it all."
  bracket     | "authors: [\n  Ann,\n]"
  comment     | "# draft: true"
  blank       | ""
}

fn top_with(settings: [Setting]) -> Text {
  "---\nslug: a\n{settings.map(setting => "{setting.lines}\n").join("")}"
}

test "any settings are hidden, and nothing after them is" (
  settings: List<Setting>,
  has_dots: Bool,
  choices: List<u8>,
) {
  body = "\n{any_page(choices)}"
  expect sections_of("{top_with(settings)}{if has_dots { "..." } else { "---" }}\n{body}")
    == sections_of(body)
}

test "a top with any line that isn't a setting is shown" (
  before: List<Setting>,
  after: List<Setting>,
) {
  line =
    each("Shut the valve.", "Note: hot\n- valve", "1. valve", "> valve", "| valve |", "valve 1:2")
  source = "{top_with(before)}{line}\n{after.map(setting => "{setting.lines}\n").join("")}---\n"
  expect marker_words(parse("a.md", source).text) == ["valve"]
}

test "only a target and one title are ever hidden" (extra: List<u8>) {
  target = each("a.md", "<a b.md>")
  title = each("", ` "The pump"`, " 'The pump'", `  "A \"dry\" pump's care"`)
  (lead, close) = each(("[oil]: ", ""), ("[oil](", ")"))
  expect not parse("a.md", "{lead}{target}{title}{close}").text.contains(".md")

  // A word before, between or after them makes the whole of it a sentence.
  pieces = ["x", `"x"`, "'x'", "<x>"]
  more = extra.first_items(3).map(choice => " {pick(pieces, choice)}").join("")
  written = each(
    "{target}{title}{more} valve",
    "{target} valve{more}{title}",
    "{target}{title} valve \"x\"",
    "{target} \"valve",
    "<valve{more.replace(">", "")}",
  )
  expect marker_words(parse("a.md", "{lead}{written}{close}").text) == ["valve"]
}

test "lines that are indented as code leave a page's headings as they were" (choices: List<u8>) {
  marks = ["# root", "===", "---", "```", "- # item", "> # quote", "oil"]
  indented = choices.map(choice => "    {pick(marks, choice)}\n").join("")
  (opening, closing) = each(("", ""), ("Run:\n", ""), ("```\n", "```\n"), ("~~~\n", "~~~\n"))
  page = parse("a.md", "# Pump\n{opening}{indented}{closing}\n# Valve")
  expect page.sections.map(section => page.text_at(section.heading)) == ["Pump", "Valve"]
}

test "a fence may be indented under a sentence" {
  expect sections_of("Run:\n    ```\n    # purge\n    ```\n# Pump") == [": Run:|# purge", "Pump: "]
}

test "a definition counts just where it's hidden, and the first one wins" (choices: List<u8>) {
  page =
    parse("a.md", "[seal]\n\n{any_page(choices)}\n{each("", "    ", "> ", "- ")}[seal]: first.md")
  is_hidden = not page.text.contains("first.md")
  expect page.links.any(link => link.target == "first.md") == is_hidden
  expect parse("a.md", "[seal]\n\n[seal]: a.md\n[seal]: b.md").links[0].target == "a.md"
}

test "a line defines a link just if its target looks like an address" (first: u8, more: List<u8>) {
  word = jumble(["Help", "10", "é", "-", ":", "%", "?"], [first] + more.first_items(3))
  sign = each("", ".", "/", "#")
  target = each("{sign}{word}", "{word}{sign}", "<{word} {sign}{word}>")
  line = "[a.b/#]: {target}{each("", ` "a.md/#"`)}"
  page = parse("a.md", "[a.b/#]\n\n{each("", "> ", "- ")}{line}")
  expect page.text == if sign.is_empty() { "[a.b/#]\n{line}\n" } else { "a.b/#\n" }
  expect page.links.size == Int(not sign.is_empty())
}

test "a key's label and a warning between tildes can be seen and found" {
  paragraphs = [
    "# Keys",
    "Press [F1], or see [care].",
    "[F1]: Help",
    "[care]: care.md",
    "~~~ Hot surface ~~~",
    "# Cooling",
    "Let it cool.",
  ]

  var screen = Screen.new([paragraphs.join("\n\n")], (80, 24)).opened()
  expect screen.page_rows().filter(row => not row.is_empty()) == [
    "Keys",
    "════",
    "Press [F1], or see care.",
    "[F1]: Help",
    "~~~ Hot surface ~~~",
    "Cooling",
    "═══════",
    "Let it cool.",
  ]
  expect screen.in_style(styles.link) == ["care"]
  expect screen.listed(each("help", `"hot surface"`)) == ["Keys"]
  expect screen.listed("cool") == ["Cooling"]
}

test "a line between tildes is prose, wherever it is" (first: u8, more: List<u8>) {
  title = jumble(["Hot", " surface", "~ 90", "滤芯", "!"], [first] + more.first_items(3))
  line = "{each("~~~", "~~~~~ ")}{title}{each("~", " ~~~", " ~~ oil")}"
  expect sections_of("# A\n{each("", "> ", "1. ")}{line}\n# B") == ["A: {line}", "B: "]
  expect sections_of("# A\n{each("", "- ")}Mind\n{line}\nit\n# B") == ["A: Mind {line} it", "B: "]
}

test "runs of tildes with no words between them are prose too" {
  expect sections_of("~~~ ~~~ ~~~\n# B") == [": ~~~ ~~~ ~~~", "B: "]
}

test "tildes still open a fence if no more follow the words" {
  opening = each("~~~", "~~~ sh", "~~~sh title=a", "~~~ ~/.profile")
  expect sections_of("{opening}\n# a\n~~~ b ~~~\n~~~\n# B") == [": # a|~~~ b ~~~", "B: "]
}

test "any target reads back as it was, once its punctuation is escaped" (choices: List<u8>) {
  chars = "ab1é!\"#$%&'()*+,-./:;<=>?@[\\]^_`\{|}~".char_list()
  name = choices.first_items(8).map(choice => pick(chars, choice))
  escaped = name.map(char => if words.role(char) is :letter { "{char}" } else { "\\{char}" })
  target = "{escaped.join("")}\\.md"
  written = each("{target}", "<{target}>", "{target} \"A \\) title\"")
  page = parse("a.md", each("[go]({written}) on", "[go] on\n\n[go]: {written}"))
  expect page.text == "go on\n"
  expect page.links.map(link => link.target) == ["{name.map(char => "{char}").join("")}.md"]
}

test "a backslash in a target stays if no punctuation follows it" {
  expect parse("a.md", each(`[go](a\b\é.md)`, "[go]\n\n[go]: a\\b\\é.md")).links[0].target
    == `a\b\é.md`
  expect parse("a.md", "[go]\n\n[go]: a.md\\").links[0].target == "a.md\\"
}

test "a line with no quote mark carries a quote's paragraph on, unless it has marks of its own" {
  (line, expected): (Str, List<pages.BlockKind>) = each(
    ("it", [:prose]),
    ("    it", [:prose]),
    ("[a]: a.md", [:prose]),
    ("# Pump", [:prose, :heading(1)]),
    ("***", [:prose, :rule]),
    ("    # Pump", [:prose, :code]),
    ("    ***", [:prose, :code]),
    ("    ```", [:prose, :code]),
  )

  expect kinds("> Shut\n{line}") == expected
}

test "an empty bullet doesn't make the item above it a heading" {
  mark = each("-", "--", "===")
  items = "- Shut the valve\n- Drain the bowl\n{mark}\n- Fit the gasket"
  source = "# Pump\n## Service\n{items}\n### Torque\nUse 12 Nm."
  var screen = Screen.new([source], (100, 40)).opened()
  expect screen.outline_rows() == ["Pump", "Service", "Torque"]
  expect screen.page_rows().has("• Drain the bowl {mark}")
  expect screen.listed("valve gasket") == ["Service"]
  expect screen.listed(each("service torque", "torque -bowl")) == ["Torque"]
}

test "a line underlines text just if it has two marks and is in the same item or quote" (
  containers: Containers,
) {
  kept = each(0..=containers.size)
  marks = each("-", "=").repeat(each(1..5))
  source = "{first_marks(containers)}Motor\n{later_marks(containers[..kept])}{marks}"
  if kept == containers.size and marks.size >= 2 {
    expect sections_of(source) == ["Motor: "]
  } else if marks.starts_with("---") {
    expect kinds(source) == [:prose, :rule]
  } else {
    expect sections_of(source) == [": Motor {marks}"]
  }
}

const relay = """
  # Relay
  This is a normally
  open contact:
  --| |--

  Wire it so:
  --|--

  Bolt | Nm
  --|:-:
  M6 | 10
  """

test "a drawing of bars and dashes is shown, and doesn't split the sentence above it" {
  var screen = Screen.new([relay], (100, 40)).opened()
  expect screen.page_rows()[3..] == [
    "This is a normally open contact: --| |--",
    "",
    "Wire it so: --|--",
    "",
    "Bolt  Nm",
    "────  ──",
    "M6    10",
  ]
  expect screen.in_style(styles.strong) == ["Bolt", "Nm"]
  expect screen.listed(`"normally open"`) == ["Relay"]
  expect screen.listed(`"m6 10"`).is_empty()
}

const divider_cells: List<Text> = ["--", ":-:", " --- ", "--:", " ", ":", ""]

test "a line starts a table just if each cell has a dash and there's a bar above, or it's text" (
  first: u8,
  more: List<u8>,
  containers: Containers,
) {
  drawn = ([first] + more.first_items(3)).map(choice => pick(divider_cells, choice))
  divider = each("|{drawn.join("|")}|", "--|{drawn.join("|")}|--")
  above = each("a | b", "a|", "contact:")
  marks = later_marks(containers)
  source = "{first_marks(containers)}An open\n{marks}{above}\n{marks}{divider}"
  if above.has('|') and drawn.all(cell => cell.has('-')) {
    expect kinds(source)[..2] == [:prose, :cell(Cell { column: 0, is_header: true })]
    expect not parse("a.md", source).text.has('-')
  } else {
    expect blocks_of(source) == [(:prose, "An open {above} {divider}")]
  }
}
