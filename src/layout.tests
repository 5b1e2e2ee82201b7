import ./helpers { any_page }
import ./markdown

fn drawn(page: Page, layout: Layout) -> List<Text> {
  var frame = tui.Frame.new((layout.width, layout.rows.size))
  for row, pieces in layout.rows {
    for piece in pieces {
      text = match piece.content {
        :words(_, span) | :fault_number(span) => page.text_at(span).trim_end()
        :decoration(marks) => marks[..]
      }

      frame.put(piece.column, row, text, tui.Style {})
    }
  }

  frame.text().split('\n').map(line => "{line}")
}

// Returns the rows of a Markdown page that's laid out to this width.
pub fn rows_of(source: Str, width: Width) -> List<Text> {
  page = markdown.parse("a.md", source)
  drawn(page, Layout(page, width))
}

test "prose wraps at spaces, and the main headings are underlined" {
  expect rows_of("# Pump\nPrime it before\nthe first start.\n\n***\n### Oil", 12)
    == ["Pump", "════", "", "Prime it", "before the", "first start.", "", "────────────", "", "Oil"]
}

test "code keeps its lines and indents, and shows where one wraps" {
  expect rows_of("```\nif dry:\n\n  stop --all pumps\n```", 14)
    == ["▏ if dry:", "▏", "▏   stop --all", "↪ pumps"]
}

test "list items hang from their markers, and nest" {
  expect rows_of(
    "Steps:\n1. Shut the main\nvalve\n   - hot\n   * cold\n2) Drain\n\n   Wait.\n\nDone",
    16,
  )
    == [
      "Steps:", "1. Shut the main", "   valve", "   • hot", "   • cold", "2) Drain", "", "   Wait.",
      "", "Done",
    ]
}

test "an item hangs from its fault number, as it does from any marker" {
  expect rows_of("101. Too hot to touch\n\n     Wait.", 14)
    == ["101. Too hot", "     to touch", "", "     Wait."]
  expect rows_of("101. - 102. oil", 30) == ["101. • 102. oil"]
  expect rows_of("101. ## Hot", 30) == ["101. Hot", "     ───"]
  expect rows_of("101. a | b\n     -|-\n     c | d", 30) == ["101. a  b", "     ─  ─", "     c  d"]
}

test "deep nesting still leaves room for the text" {
  expect rows_of("> > > > > oil", 9) == ["│ │ oil"]
  expect rows_of("    滤芯", 2) == ["滤", "芯"]
}

const faults =
  "Faults:\n| Code | Meaning |\n|:--|--|\n| E1 | The pump ran dry |\n| E2 | `a\\|b` |\nEnd"

test "a table's columns line up" {
  expect rows_of(faults, 40).join("/")
    == "Faults://Code  Meaning/────  ────────────────/E1    The pump ran dry/E2    a|b/End"
}

test "a table's widest cells wrap, and on a tiny screen they're stacked" {
  expect rows_of(faults, 14)[4..7] == ["E1    The pump", "      ran dry", "E2    a|b"]
  expect rows_of(faults, 9)[2..8] == ["Code", "Meaning", "", "E1", "The pump", "ran dry"]
}

test "a row may have more or fewer cells than the header" {
  expect rows_of("a | b\n-|-\n| c\nd | | e", 20) == ["a  b", "─  ─  ─", "c", "d     e"]
}

test "a word that's wider than the page is split" {
  expect rows_of("abcdefgh", 3) == ["abc", "def", "gh"]
}

test "each word is drawn on the row that it's said to be on" (choices: List<u8>, columns: u8) {
  page = markdown.parse("a.md", any_page(choices))
  layout = Layout(page, 2 + columns % 60)
  rows = drawn(page, layout)
  for word in words.split(page.text) {
    on_its_rows = rows[layout.row_of(word.span.start)..layout.row_of(word.span.end - 1) + 1]
    expect page.text_at(word.span).char_list().all(char => on_its_rows.join("").contains("{char}"))
  }
}
