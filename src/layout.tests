import ./helpers { any_page, pick }
import ./markdown

fn drawn(page: Page, layout: Layout) -> List<Text> {
  var frame = tui.Frame.new((layout.width, layout.rows.size))
  for row, pieces in layout.rows {
    for piece in pieces {
      text = match piece.content {
        :words(_, span) | :marker(span) => page.text_at(span).trim_end()
        :decoration(marks) => marks[..]
      }

      frame.put(piece.column, row, text, tui.Style {})
    }
  }

  frame.text().split('\n').map(line => "{line}")
}

fn rows_of(source: Str, width: Width) -> List<Text> {
  page = markdown.parse("a.md", source)
  drawn(page, Layout(page, width))
}

test "prose wraps at spaces, and the main headings are underlined" {
  expect rows_of("# Pump\nPrime it before\nthe first start.\n\n***\n### Oil", 12)
    == ["Pump", "════", "", "Prime it", "before the", "first start.", "", "────────────", "", "Oil"]
}

test "code keeps its lines and indents, and shows where one wraps" {
  expect rows_of("```\nif dry:\n\n  stop --all pumps\n```", 14)
    == ["▏ if dry:", "▏", "▏   stop --all", "↪ pumps"]
}

test "list items hang from their markers, and nest" {
  expect rows_of(
    "Steps:\n1. Shut the main\nvalve\n   - hot\n   * cold\n2) Drain\n\n   Wait.\n\nDone",
    16,
  )
    == [
      "Steps:", "1. Shut the main", "   valve", "   • hot", "   • cold", "2) Drain", "", "   Wait.",
      "", "Done",
    ]
}

test "steps that are all written as 1 are counted" {
  expect rows_of("1. a\n\n1. b\n1. c\n7. d", 9) == ["1. a", "", "2. b", "3. c", "7. d"]
}

test "counting a repeated step doesn't give the next one the same number" {
  expect rows_of("1. a\n2. b\n2. c\n3. d", 9) == ["1. a", "2. b", "3. c", "4. d"]
}

test "a step isn't counted up from a code" {
  expect rows_of("007. No signal\n7. Shut\n7. Drain", 100)
    == ["007. No signal", "7. Shut", "8. Drain"]
}

test "an item hangs from its code, as it does from any marker" {
  expect rows_of("101. Too hot to touch\n\n     Wait.", 14)
    == ["101. Too hot", "     to touch", "", "     Wait."]
  expect rows_of("101. - 102. oil", 30) == ["101. • 102. oil"]
  expect rows_of("101. ## Hot", 30) == ["101. Hot", "     ───"]
  expect rows_of("101. a | b\n     -|-\n     c | d", 30) == ["101. a  b", "     ─  ─", "     c  d"]
}

test "a number or a dash in a sentence doesn't start a list" {
  expect rows_of("Torque to\n45. Then\n-5 is fine", 40) == ["Torque to 45. Then -5 is fine"]
  expect rows_of("* * *", 3) == ["───"]
}

test "quotes and code may be inside an item, and end with it" {
  expect rows_of("- > Hot oil\n  > burns\n  ```\n  # cool\n- Next", 12)
    == ["• │ Hot oil", "  │ burns", "", "  ▏ # cool", "• Next"]
}

test "deep nesting still leaves room for the text" {
  expect rows_of("> > > > > oil", 9) == ["│ │ oil"]
  expect rows_of("    滤芯", 2) == ["滤", "芯"]
}

const faults =
  "Faults:\n| Code | Meaning |\n|:--|--|\n| E1 | The pump ran dry |\n| E2 | `a\\|b` |\nEnd"

test "a table's columns line up" {
  expect rows_of(faults, 40).join("/")
    == "Faults://Code  Meaning/────  ────────────────/E1    The pump ran dry/E2    a|b/End"
}

test "a table's widest cells wrap, and on a tiny screen they're stacked" {
  expect rows_of(faults, 14)[4..7] == ["E1    The pump", "      ran dry", "E2    a|b"]
  expect rows_of(faults, 9)[2..8] == ["Code", "Meaning", "", "E1", "The pump", "ran dry"]
}

test "a row may have more or fewer cells than the header" {
  expect rows_of("a | b\n-|-\n| c\nd | | e", 20) == ["a  b", "─  ─  ─", "c", "d     e"]
}

test "a word that's wider than the page is split" {
  expect rows_of("abcdefgh", 3) == ["abc", "def", "gh"]
}

test "each word is drawn on the row that it's said to be on" (choices: List<u8>, columns: u8) {
  page = markdown.parse("a.md", any_page(choices))
  layout = Layout(page, 2 + columns % 60)
  rows = drawn(page, layout)
  for word in words.split(page.text) {
    on_its_rows = rows[layout.row_of(word.span.start)..layout.row_of(word.span.end - 1) + 1]
    expect page.text_at(word.span).char_list().all(char => on_its_rows.join("").contains("{char}"))
  }
}

test "steps whose numbers never fall are shown rising, and as written if they rise" (
  rises: List<u8>,
) {
  var written: List<Int> = [each(1, 90)]
  for rise in rises { written.push(written[written.size - 1] + rise % 3) }
  rows = rows_of(written.map(number => "{number}. a").join("\n"), 40)
  shown = rows.filter_map(row => row.cut('.').0.to_int())
  expect shown.size == written.size

  // From 100 on they're codes.
  steps = written.count(number => number < 100)
  expect shown[..steps].is_sorted() and Set.of(shown[..steps]).size == steps
  expect shown[steps..] == written[steps..]
  if Set.of(written).size == written.size { expect shown == written }
}

test "a code is shown as written, whatever numbers come before it" (choices: List<u8>) {
  numbers = ["1", "2", "99", "001", "002", "099", "100", "0100"]
  written = choices.map(choice => "{pick(numbers, choice)}. a")
  rows = rows_of(written.join("\n"), 40)
  for at, item in written {
    if item.size >= "001. a".size { expect rows[at] == item }
  }
}

test "the items after a code are numbered as they'd be in a list of their own" (
  before: List<u8>,
  after: List<u8>,
) {
  numbers = ["1", "2", "7", "99", "001", "007"]
  earlier = before.first_items(4).map(choice => "{pick(numbers, choice)}. a\n")
  more = after.first_items(4).map(choice => "\n{pick(numbers, choice)}. a")
  later = "{each("1", "7", "99")}. a{more.join("")}"
  rows = rows_of("{earlier.join("")}{each("001", "007", "099", "100")}. a\n{later}", 40)
  expect rows[earlier.size + 1..] == rows_of(later, 40)
}
