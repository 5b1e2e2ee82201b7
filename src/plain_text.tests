// These tests load a file as the program does, and read it back from the screen.
import unicode
import ./helpers { any_page, pick }
import ./screens { Screen }
import ./styles
import ./words

pub fn screen_with(source: Str, size: (Int, Int) = (80, 40)) -> Screen {
  Screen.of_files([("a.txt", source)], size)
}

// Returns the rows of the page that's opened from the list.
pub fn opened_rows(source: Str, size: (Int, Int) = (80, 40)) -> List<Text> {
  var screen = screen_with(source, size).opened()
  screen.page_rows()
}

const notes = """
  Service notes
  =============

  Copy \\\\server\\logs to /var/*/log/*.

  Fuse    Rating
  F1      2 A
  F2      10 A

  # restart the daemon
  See [care](care.md) and __init__.

  Reset
  ~~~~~
  Shut the main
  valve first.

  Open the main

  drain last.
  """

test "a text file is shown as written, apart from its headings' underlines" {
  var screen = Screen.of_files([(each("notes.txt", "NOTES.TXT"), notes)], (80, 40))
  opened = screen.press("\r")
  expect screen.page_rows() == [
    "Service notes",
    "═════════════",
    "",
    `Copy \\server\logs to /var/*/log/*.`,
    "",
    "Fuse    Rating",
    "F1      2 A",
    "F2      10 A",
    "",
    "# restart the daemon",
    "See [care](care.md) and __init__.",
    "",
    "Reset",
    "",
    "Shut the main",
    "valve first.",
    "",
    "Open the main",
    "",
    "drain last.",
  ]
  expect screen.in_style(styles.accent)[1..] == ["Service notes", "Reset"]
  expect screen.press("\t") == opened
  expect screen.listed("restart") == ["Service notes"]
}

test "a phrase crosses a line's end, but not a blank line or a heading" {
  var screen = screen_with(notes)
  expect screen.listed(`"main valve"`) == ["Reset"]
  expect screen.press("").contains("Shut the main valve first.")
  expect screen.press("\r").contains(" Shut the main\n valve first.\n")
  expect screen.in_style(styles.focused_match) == ["main", "valve"]
  expect screen.listed(each(`"main drain"`, `"reset shut"`)).is_empty()
}

test "there's no front matter or list, and a heading has no words right above it" {
  lines: List<Text> = ["---", "WARNING: hot", "Wear gloves", "---", "1. Shut the valve"]
  expect opened_rows(lines.join("\n")) == lines
  var screen = screen_with(lines.join("\n"))
  expect screen.listed(each("warning gloves", `"1 shut"`)) == [""]
}

test "a match deep in a long paragraph opens on its own line" {
  lines = List.filled_by(500, at => if at == 399 { "check the impeller" } else { "no fault" })
  var screen = screen_with(lines.join("\n"), (80, 24))
  expect screen.press("impeller\r").contains("\n check the impeller\n")
  expect screen.in_style(styles.focused_match) == ["impeller"]
}

test "a line that's too wide wraps, and the next still has its own row" {
  expect opened_rows("  Shut the main valve\n  now", (14, 10))
    == ["  Shut the", "main valve", "  now"]
}

test "an excerpt shows a line's end as one space, however the lines are indented" {
  var screen = screen_with("    Shut the main  \n    valve first.")
  expect screen.press("valve").contains("▌ Shut the main valve first.\n")
}

test "blank lines are kept, and a heading has at least one on each side" {
  expect opened_rows("\n~~~\nPump\n~~~\nSeal\n~~~\n\n\na\n\n\n\nb\n\n")
    == ["~~~", "", "Pump", "", "Seal", "", "", "a", "", "", "", "b"]
  var screen = screen_with("main\n\u{3000}\nvalve")
  expect screen.listed(`"main valve"`).is_empty()
}

// Lines that Markdown would change. None of them can underline another.
const worded_lines: List<Text> = [
  "oil",
  "  oil    2 l",
  `\\a\*b`,
  "*a* __b__ `c`",
  "# oil",
  "- oil",
  "1. oil",
  "> oil",
  "a | b",
  "[a](a.md)",
  "[a]: a.md",
  "a: &amp;",
  "~~~ a",
  "滤芯",
  "{" ".repeat(60)}page 2",
]

const wordless_lines: List<Text> = ["```", "***", "--", "=-=", "- - -", "-|-", "___", "..."]

table Underline | written: Str | drawn: Str {
  equals        | "==="        | "═"
  dashes        | "  --------" | "─"
  tildes        | "~~~~ "      | ""
}

// A `false_heading` is underlined, but has words right above it. A `rule` has none.
type Part =
  | worded(u8)
  | wordless(u8)
  | blank
  | heading(u8, Underline)
  | false_heading(Underline)
  | rule(Underline)

test "any lines are shown as written, and just the underlined ones are headings" (
  parts: List<Part>,
  has_cr: Bool,
) {
  var written: List<Text> = ["top"], expected: List<Text> = ["top"], headings: List<Text> = [""]
  for part in parts.first_items(25) {
    lines: List<Text> = match part {
      :worded(choice) => [pick(worded_lines, choice)]
      :wordless(choice) => [pick(wordless_lines, choice)]
      :blank => ["...", ""]
      :false_heading(underline) => ["oil", "seal", underline.written]
      :rule(underline) => ["...", underline.written]
      :heading(choice, underline) => {
        title = pick(worded_lines, choice)
        written += ["...", title, underline.written]
        headings.push(title.trim())
        expected += ["...", "", title.trim()]
        if underline is not :tildes {
          expected.push(underline.drawn.repeat(unicode.display_width(title.trim())))
        }

        expected.push("")
        continue
      }
    }

    written += lines
    expected += lines.map(line => "{line.trim_end()}")
  }

  var screen =
    screen_with((written + ["end"]).join(if has_cr { "\r\n" } else { "\n" }), (80, 140)).opened()
  expect screen.page_rows() == expected + ["end"]

  page = screen.app.library.pages[0]
  expect page.sections.map(section => "{page.text_at(section.heading)}") == headings
  expect page.links.is_empty() and page.marks.is_empty()
}

// Leaves out blank space, and the marks that may be a heading's underline.
fn ink(text: Str) -> List<Char> {
  text.char_list().filter(char => not char.is_space() and char is not '=' | '-' | '═' | '─')
}

test "at any width, every character is on the page in order, and every word is found" (
  choices: List<u8>,
  indent: u8,
  columns: u8,
) {
  source = "{" ".repeat(indent % 70)}{any_page(choices.first_items(30))}"

  // With a row for every byte, the whole page is in view.
  var screen = screen_with(source, (4 + columns % 50, source.size + 4)).opened()
  expect ink(screen.page_rows().join("")) == ink(source)
  for key in Set.of(words.split(source).map(word => word.key)) {
    screen.app.search_for("\"{key}\"")
    expect not screen.app.results.is_empty()
  }
}

test "each match of a paragraph opens, and is hopped to, on its own line" (
  gaps: List<u8>,
  columns: u8,
  rows: u8,
) {
  stretches = ([u8(0)] + gaps.first_items(4)).map(gap => "  no fault here\n".repeat(gap % 60))
  source = stretches.map(stretch => "{stretch}valve\n").join("")
  var screen = screen_with(source, (8 + columns % 30, 4 + rows % 10))
  for key in ["valve\r"] + stretches.map(_ => "p") {
    _ = screen.press(key)
    expect screen.in_style(styles.focused_match) == ["valve"] and screen.page_rows().has("valve")
  }
}

test "a phrase that's spread over nearly a screenful of lines opens whole" {
  filler = "no fault\n".repeat(50)
  var screen = screen_with("{filler}main\n{"|\n".repeat(17)}valve\n{filler}", (80, 24))
  _ = screen.press("\"main valve\"\r")
  expect screen.page_rows().has("main") and screen.page_rows().has("valve")
}
