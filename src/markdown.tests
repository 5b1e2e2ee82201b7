import ./helpers { any_page, pick }
import ./words

// Returns each section as "heading: the rest", with | between its blocks.
pub fn sections_of(source: Str) -> List<Text> {
  page = parse("a.md", source)
  page.sections.map(section => {
    heading = page.text_at(section.heading)
    rest = page.text[section.heading.end..section.span.end]
    body = if heading.is_empty() { rest } else { rest.trim_prefix("\n") }
    "{heading}: {body.replace("\n", "|")}"
  })
}

pub fn kinds(source: Str) -> List<pages.BlockKind> {
  parse("a.md", source).blocks.map(block => block.kind)
}

// Returns each block's kind and text.
pub fn blocks_of(source: Str) -> List<(pages.BlockKind, Text)> {
  page = parse("a.md", source)
  page.blocks.map(block => (block.kind, "{page.text_at(block.span)}"))
}

// What a list item or a quote puts before its first line, and before its other lines.
pub table Container | first: Str | rest: Str {
  quote             | "> "       | "> "
  bullet            | "- "       | "  "
  step              | "1. "      | "   "
}

pub type Containers = List<Container> where it.size <= 3

pub fn first_marks(containers: [Container]) -> Text { containers.map(each => each.first).join("") }

pub fn later_marks(containers: [Container]) -> Text { containers.map(each => each.rest).join("") }

test "a page is split at headings of every level" {
  expect sections_of("Intro\n# Pump\nOne\ntwo\n\nThree\n### Filter ###\n## C#\nLast")
    == [": Intro", "Pump: One two|Three", "Filter: ", "C#: Last"]
  expect sections_of("").is_empty()
}

test "front matter, a byte-order mark and CR LF leave no trace" {
  expect sections_of("\u{feff}---\r\nslug: x\r\n---\r\n# Pump\r\nOne\r\n") == ["Pump: One"]
  expect sections_of("---\nMind this: it's hot\n\n---\n") == [": |Mind this: it's hot|"]
}

test "a definition isn't shown, and may follow its links" {
  page = parse("a.md", "See [oil].\n\n[Oil]: oil.md \"Oil\"\n[^1]: Daily\n\n[Note]: keep it dry")
  expect page.text == "See oil.\n[^1]: Daily\n[Note]: keep it dry\n"
  expect page.links.map(link => link.target) == ["oil.md"]
}

test "the title is the first heading, or else the path" {
  expect parse("a.md", "Intro\n## Pump\n# Valve").title() == "Pump"
  expect parse("a.md", "Intro").title() == "a.md"
}

fn are_in_order(spans: [words.Span]) -> Bool {
  spans.flat_map(span => [span.start, span.end]).is_sorted()
}

test "blocks and sections cover the text, whatever the source" (choices: List<u8>, tail: Text) {
  page = parse("a.md", any_page(choices) + tail)
  expect page.blocks.map(block => "{page.text_at(block.span)}\n").join("") == page.text
  expect page.sections.map(section => "{page.text_at(section.span)}\n").join("") == page.text
  expect page.text.count("\n") == page.blocks.size
  expect are_in_order(page.links.map(link => link.span))
  expect are_in_order(page.marks.map(mark => mark.span))
}

// These aren't in any fragment's link target, which is rightly hidden.
fn marker_words(text: Str) -> List<Text> {
  words.split(text.replace("valve", " valve "))
    .map(word => "{word.key}")
    .filter(key => key is "valve" | "滤" | "芯")
}

test "no word is lost, repeated or moved, whatever markup is around it" (choices: List<u8>) {
  // What follows an opening fence on its line names the code's language, and isn't shown.
  source = any_page(choices).replace("```", "```\n")
  expect marker_words(parse("a.md", source).text) == marker_words(source)
}

test "front matter doesn't run on to a rule further down" {
  expect sections_of("---\ntitle: Pump\n...\n# Pump\nBleed it.\n\n---\nEnd")
    == ["Pump: Bleed it.||End"]
  expect sections_of("---\nWARNING: hot oil\n\n# Pump\nBleed it.\n\n---\nEnd")
    == [": |WARNING: hot oil", "Pump: Bleed it.||End"]
}

test "a top that only looks like front matter is kept" {
  expect sections_of("---\nWarning: hot oil\nWear gloves") == [": |Warning: hot oil Wear gloves"]
}

// Lines of YAML, as site generators' pages have them.
table Setting | lines: Str {
  plain       | "title: Pump care"
  spaced      | "date created: 2020-01-01 10:30"
  list        | "tags:\n- oil\n# or:\n- seals"
  nested      | "menu:\n  main:\n    - oil"
  folded      | "summary: >\n  How to look after it.\n\n  Read it all."
  bracket     | "authors: [\n  Ann,\n]"
  comment     | "# draft: true"
  blank       | ""
}

fn top_with(settings: [Setting]) -> Text {
  "---\nslug: a\n{settings.map(setting => "{setting.lines}\n").join("")}"
}

test "any settings are hidden, and nothing after them is" (
  settings: List<Setting>,
  has_dots: Bool,
  choices: List<u8>,
) {
  body = "\n{any_page(choices)}"
  expect sections_of("{top_with(settings)}{if has_dots { "..." } else { "---" }}\n{body}")
    == sections_of(body)
}

test "a top with any line that isn't a setting is shown" (
  before: List<Setting>,
  after: List<Setting>,
) {
  line =
    each("Shut the valve.", "Note: hot\n- valve", "1. valve", "> valve", "| valve |", "valve 1:2")
  source = "{top_with(before)}{line}\n{after.map(setting => "{setting.lines}\n").join("")}---\n"
  expect marker_words(parse("a.md", source).text) == ["valve"]
}

test "only a target and one title are ever hidden" (extra: List<u8>) {
  target = each("a.md", "<a b.md>")
  title = each("", ` "The pump"`, " 'The pump'", `  "A \"dry\" pump's care"`)
  (lead, close) = each(("[oil]: ", ""), ("[oil](", ")"))
  expect not parse("a.md", "{lead}{target}{title}{close}").text.contains(".md")

  // A word before, between or after them makes the whole of it a sentence.
  pieces = ["x", `"x"`, "'x'", "<x>"]
  more = extra.first_items(3).map(choice => " {pick(pieces, choice)}").join("")
  written = each(
    "{target}{title}{more} valve",
    "{target} valve{more}{title}",
    "{target}{title} valve \"x\"",
    "{target} \"valve",
    "<valve{more.replace(">", "")}",
  )
  expect marker_words(parse("a.md", "{lead}{written}{close}").text) == ["valve"]
}

test "a definition counts just where it's hidden, and the first one wins" (choices: List<u8>) {
  page =
    parse("a.md", "[seal]\n\n{any_page(choices)}\n{each("", "    ", "> ", "- ")}[seal]: first.md")
  is_hidden = not page.text.contains("first.md")
  expect page.links.any(link => link.target == "first.md") == is_hidden
  expect parse("a.md", "[seal]\n\n[seal]: a.md\n[seal]: b.md").links[0].target == "a.md"
}

test "any target reads back as it was, once its punctuation is escaped" (choices: List<u8>) {
  chars = "ab1é!\"#$%&'()*+,-./:;<=>?@[\\]^_`\{|}~".char_list()
  name = choices.first_items(8).map(choice => pick(chars, choice))
  escaped = name.map(char => if words.role(char) is :letter { "{char}" } else { "\\{char}" })
  target = "{escaped.join("")}\\.md"
  written = each("{target}", "<{target}>", "{target} \"A \\) title\"")
  page = parse("a.md", each("[go]({written}) on", "[go] on\n\n[go]: {written}"))
  expect page.text == "go on\n"
  expect page.links.map(link => link.target) == ["{name.map(char => "{char}").join("")}.md"]
}

test "a backslash in a target stays if no punctuation follows it" {
  expect parse("a.md", each(`[go](a\b\é.md)`, "[go]\n\n[go]: a\\b\\é.md")).links[0].target
    == `a\b\é.md`
  expect parse("a.md", "[go]\n\n[go]: a.md\\").links[0].target == "a.md\\"
}
