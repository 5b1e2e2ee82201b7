import ./markdown

// A page of 40 rows, each of which has its number.
const numbered = markdown.parse("a.md", List.filled_by(40, row => "    row {row}").join("\n"))

fn reader_with(rows: [Int]) -> Reader {
  Reader(0, numbered, rows.map(row => numbered.blocks[row].span), Window { width: 20, height: 8 })
}

fn Reader.focused_text(self) -> Str {
  if @focus is some(at) { numbered.text_at(at.span) } else { "" }
}

test "it opens with the heading at the top if the match is near it" {
  var reader = reader_with([3, 12, 30])
  reader.open_at(numbered.blocks[10].span, numbered.blocks[12].span)
  expect reader.top == 10 and reader.focused_text() == "row 12"
  reader.open_at(numbered.blocks[23].span, numbered.blocks[30].span)
  expect reader.top == 28 and reader.focused_text() == "row 30"
}

test "hopping visits each match in turn, and goes around" {
  var reader = reader_with([3, 5, 39]), visited = List<Text>()
  for direction in [Direction.forward, :forward, :forward, :forward, :backward, :backward] {
    reader.hop(:found, direction)
    visited.push("{reader.focused_text()} from {reader.top}")
  }

  expect visited.join(", ")
    == "row 3 from 0, row 5 from 0, row 39 from 32, row 3 from 1, row 39 from 32, row 5 from 3"
}

test "after scrolling away, a hop starts from the screen" {
  var reader = reader_with([3, 10, 22, 25, 35])
  reader.hop(:found, :forward)
  reader.scroll(20)
  direction = each(Direction.all)
  reader.hop(:found, direction)
  expect reader.focused_text() == if direction is :forward { "row 22" } else { "row 25" }
}

test "a hop from beyond the last match, or before the first, goes around" {
  var reader = reader_with([10, 12])
  reader.hop(:found, :backward)
  expect reader.focused_text() == "row 12"
  reader.scroll(20)
  reader.hop(:found, :forward)
  expect reader.focused_text() == "row 10"
}

test "scrolling stops at the ends, and there may be nothing to hop to" {
  var reader = reader_with([])
  reader.scroll(99)
  reader.hop(:found, :forward)
  expect reader.top == 32 and reader.focus is none
  reader.scroll(-99)
  expect reader.top == 0
}

test "a resize keeps the place, and keeps the focus in view" {
  var reader = reader_with([16])
  reader.scroll(10)
  reader.fit(numbered, Window { width: 6, height: 8 })
  expect reader.top == 20  // Each line now takes two rows.
  reader.fit(numbered, Window { width: 20, height: 8 })
  reader.hop(:found, :forward)
  expect reader.top == 10
  reader.fit(numbered, Window { width: 20, height: 2 })
  expect reader.top == 16
}
