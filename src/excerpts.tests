import ./helpers { library_of }
import ./query
import ./search

// Returns the excerpt of each result.
fn excerpts(source: Str, typed: Str, columns: Size) -> List<Text> {
  library = library_of([source])
  search.run(library, query.parse(typed)).map(found => {
    section = library.sections[found.section].section
    "{around(library.pages[0], section.span, found.quoted, columns).text}"
  })
}

test "an excerpt has whole words on both sides of the match" {
  source = "one two three four five six pump seven eight nine ten eleven twelve thirteen"
  expect excerpts(source, "pump", 32) == ["six pump seven eight nine ten"]
}

test "it starts at a sentence if one is near" {
  expect excerpts("Wait until the casing is cold. Now the pump", "pump", 30) == ["Now the pump"]
}

test "it stays inside its section" {
  expect excerpts("# A\nlast pump\n# B\npump first", "pump", 80) == ["last pump", "pump first"]
}

test "in a table, it starts with the match's row" {
  expect excerpts("Code | Fault\n-|-\nE1 | Dry\nE2 | Low flow", "flow", 80) == ["E2\nLow flow"]
}

test "it quotes the heading only if the body has no match" {
  expect excerpts("# Pump\nPrime it.", "pump", 80) == ["Pump\nPrime it."]
  expect excerpts("# Pump\nPrime the pump.", "pump", 80) == ["Prime the pump."]
}

test "a match is never cut, however little room there is" {
  expect excerpts("shut the main inlet valve now", `"main inlet valve"`, each(0, 5, 16))
    == ["main inlet valve"]
}

test "wide characters take two columns" {
  expect excerpts("请先关闭电源再更换滤芯然后重新启动水泵", "滤芯", 12) == ["换滤芯然后重"]
}

test "it's a piece of the section, has the match and fits" (
  before: Text,
  after: Text,
  columns: u8,
) {
  // It's indented as code, so that markup in the generated text can't hide the word.
  source = "    x {before.replace("\n", " ")} zqz {after.replace("\n", " ")}"
  [excerpt] = excerpts(source, `"zqz"`, columns) else panic("one section has it")
  expect excerpt.contains("zqz") and library_of([source]).pages[0].text.contains(excerpt)
  expect excerpt.char_list().sum(char => unicode.char_width(char)) <= max(Int(columns), 3)
}
