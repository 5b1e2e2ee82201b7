import ./helpers { jumble, pick }
import ./markdown { Containers, blocks_of, first_marks, kinds, later_marks, parse, sections_of }
import ./pages { Cell }
import ./screens { Screen }
import ./styles

test "a heading may be underlined" {
  source = "Pump\n====\nOne\n\nFilter\n---\nTwo\n\n---\n"
  expect sections_of(source) == ["Pump: One", "Filter: Two|"]
  expect kinds(source) == [:heading(1), :prose, :heading(2), :prose, :rule]
}

test "an underline needs two marks" {
  expect sections_of("Motor\n--") == ["Motor: "] and sections_of("Motor\n-") == [": Motor -"]
}

test "an empty bullet doesn't make the item above it a heading" {
  mark = each("-", "--", "===")
  items = "- Shut the valve\n- Drain the bowl\n{mark}\n- Fit the gasket"
  source = "# Pump\n## Service\n{items}\n### Torque\nUse 12 Nm."
  var screen = Screen.new([source], (100, 40)).opened()
  expect screen.outline_rows() == ["Pump", "Service", "Torque"]
  expect screen.page_rows().has("• Drain the bowl {mark}")
  expect screen.listed("valve gasket") == ["Service"]
  expect screen.listed(each("service torque", "torque -bowl")) == ["Torque"]
}

test "a line underlines text just if it has two marks and is in the same item or quote" (
  containers: Containers,
) {
  kept = each(0..=containers.size)
  marks = each("-", "=").repeat(each(1..5))
  source = "{first_marks(containers)}Motor\n{later_marks(containers[..kept])}{marks}"
  if kept == containers.size and marks.size >= 2 {
    expect sections_of(source) == ["Motor: "]
  } else if marks.starts_with("---") {
    expect kinds(source) == [:prose, :rule]
  } else {
    expect sections_of(source) == [": Motor {marks}"]
  }
}

test "a line with no quote mark carries a quote's paragraph on, unless it has marks of its own" {
  (line, expected): (Str, List<pages.BlockKind>) = each(
    ("it", [:prose]),
    ("    it", [:prose]),
    ("[a]: a.md", [:prose]),
    ("# Pump", [:prose, :heading(1)]),
    ("***", [:prose, :rule]),
    ("    # Pump", [:prose, :code]),
    ("    ***", [:prose, :code]),
    ("    ```", [:prose, :code]),
  )

  expect kinds("> Shut\n{line}") == expected
}

test "a # in code or before a word doesn't start a section" {
  expect sections_of("# Shell\n```sh\n# comment\n\n\trun\n```\n#4 bolts\n\n    # more")
    == ["Shell: # comment||    run|#4 bolts|# more"]
}

test "a mark that's indented as code doesn't start a section or close a fence" {
  expect sections_of("# Purge\nRun as root:\n    # purge --all\nThen bleed it.")
    == ["Purge: Run as root: # purge --all Then bleed it."]
  expect sections_of("```\n    ```\n# comment\n```\n# Pump") == [":     ```|# comment", "Pump: "]
}

test "lines that are indented as code leave a page's headings as they were" (choices: List<u8>) {
  marks = ["# root", "===", "---", "```", "- # item", "> # quote", "oil"]
  indented = choices.map(choice => "    {pick(marks, choice)}\n").join("")
  (opening, closing) = each(("", ""), ("Run:\n", ""), ("```\n", "```\n"), ("~~~\n", "~~~\n"))
  page = parse("a.md", "# Pump\n{opening}{indented}{closing}\n# Valve")
  expect page.sections.map(section => page.text_at(section.heading)) == ["Pump", "Valve"]
}

test "a fence is closed only by its own kind of mark" {
  expect sections_of("~~~~\n```\n~~~\n~~~~\n# After") == [": ```|~~~", "After: "]
}

test "a fence may be indented under a sentence" {
  expect sections_of("Run:\n    ```\n    # purge\n    ```\n# Pump") == [": Run:|# purge", "Pump: "]
}

test "a key's label and a warning between tildes can be seen and found" {
  paragraphs = [
    "# Keys",
    "Press [F1], or see [care].",
    "[F1]: Help",
    "[care]: care.md",
    "~~~ Hot surface ~~~",
    "# Cooling",
    "Let it cool.",
  ]

  var screen = Screen.new([paragraphs.join("\n\n")], (80, 24)).opened()
  expect screen.page_rows().filter(row => not row.is_empty()) == [
    "Keys",
    "════",
    "Press [F1], or see care.",
    "[F1]: Help",
    "~~~ Hot surface ~~~",
    "Cooling",
    "═══════",
    "Let it cool.",
  ]
  expect screen.in_style(styles.link) == ["care"]
  expect screen.listed(each("help", `"hot surface"`)) == ["Keys"]
  expect screen.listed("cool") == ["Cooling"]
}

test "a line between tildes is prose, wherever it is" (first: u8, more: List<u8>) {
  title = jumble(["Hot", " surface", "~ 90", "滤芯", "!"], [first] + more.first_items(3))
  line = "{each("~~~", "~~~~~ ")}{title}{each("~", " ~~~", " ~~ oil")}"
  expect sections_of("# A\n{each("", "> ", "1. ")}{line}\n# B") == ["A: {line}", "B: "]
  expect sections_of("# A\n{each("", "- ")}Mind\n{line}\nit\n# B") == ["A: Mind {line} it", "B: "]
}

test "runs of tildes with no words between them are prose too" {
  expect sections_of("~~~ ~~~ ~~~\n# B") == [": ~~~ ~~~ ~~~", "B: "]
}

test "tildes still open a fence if no more follow the words" {
  opening = each("~~~", "~~~ sh", "~~~sh title=a", "~~~ ~/.profile")
  expect sections_of("{opening}\n# a\n~~~ b ~~~\n~~~\n# B") == [": # a|~~~ b ~~~", "B: "]
}

test "a sample of code doesn't define a link" {
  page = parse("a.md", "See [setup].\n```\n[setup]: sample.md\n```\n[setup]: setup.md")
  expect page.links.map(link => link.target) == ["setup.md"]
}

test "a sentence that only starts like a definition or a link is shown" {
  source = each(
    `[E1]: Press "Reset" twice, then bleed the line`,
    "[E2]: <b>Hot</b> surface",
    `Set [mode](type "auto" and wait) now`,
  )
  expect parse("a.md", source).text == "{source}\n"
}

test "a line defines a link just if its target looks like an address" (first: u8, more: List<u8>) {
  word = jumble(["Help", "10", "é", "-", ":", "%", "?"], [first] + more.first_items(3))
  sign = each("", ".", "/", "#")
  target = each("{sign}{word}", "{word}{sign}", "<{word} {sign}{word}>")
  line = "[a.b/#]: {target}{each("", ` "a.md/#"`)}"
  page = parse("a.md", "[a.b/#]\n\n{each("", "> ", "- ")}{line}")
  expect page.text == if sign.is_empty() { "[a.b/#]\n{line}\n" } else { "a.b/#\n" }
  expect page.links.size == Int(not sign.is_empty())
}

const relay = """
  # Relay
  This is a normally
  open contact:
  --| |--

  Wire it so:
  --|--

  Bolt | Nm
  --|:-:
  M6 | 10
  """

test "a drawing of bars and dashes is shown, and doesn't split the sentence above it" {
  var screen = Screen.new([relay], (100, 40)).opened()
  expect screen.page_rows()[3..] == [
    "This is a normally open contact: --| |--",
    "",
    "Wire it so: --|--",
    "",
    "Bolt  Nm",
    "────  ──",
    "M6    10",
  ]
  expect screen.in_style(styles.strong) == ["Bolt", "Nm"]
  expect screen.listed(`"normally open"`) == ["Relay"]
  expect screen.listed(`"m6 10"`).is_empty()
}

const divider_cells: List<Text> = ["--", ":-:", " --- ", "--:", " ", ":", ""]

test "a line starts a table just if each cell has a dash and there's a bar above, or it's text" (
  first: u8,
  more: List<u8>,
  containers: Containers,
) {
  drawn = ([first] + more.first_items(3)).map(choice => pick(divider_cells, choice))
  divider = each("|{drawn.join("|")}|", "--|{drawn.join("|")}|--")
  above = each("a | b", "a|", "contact:")
  marks = later_marks(containers)
  source = "{first_marks(containers)}An open\n{marks}{above}\n{marks}{divider}"
  if above.has('|') and drawn.all(cell => cell.has('-')) {
    expect kinds(source)[..2] == [:prose, :cell(Cell { column: 0, is_header: true })]
    expect not parse("a.md", source).text.has('-')
  } else {
    expect blocks_of(source) == [(:prose, "An open {above} {divider}")]
  }
}
