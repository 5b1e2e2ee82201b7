import ./helpers { library_of }
import ./query

type Piece = pump | pumps | main_valve | check
type Pieces = List<Piece> where it.size <= 4

fn written(pieces: [Piece]) -> Text { pieces.map(piece => piece.name.replace("_", " ")).join(" ") }

fn word_count(pieces: [Piece]) -> Size { written(pieces).words().count() }

// The claim about a moved match would say nothing if real pages never counted as one.
test "a match that's moved in a page is a move that the claim covers" (
  heading_start: Pieces,
  heading_end: Pieces,
  start: Pieces,
  moved: Piece,
  end: Pieces,
) {
  if moved is :check { return }

  // The ? keeps a heading that has no words.
  library = library_of([
    "# ? {written(heading_start + heading_end)}\n{written(start + [moved] + end)}\n\nLast",
    "# ? {written(heading_start + [moved] + heading_end)}\n{written(start + end)}\n\nLast",
  ])

  phrases = query.parse(`pump "main valve" valve`).wanted
  move = Move {
    from: word_count(start),
    size: word_count([moved]),
    to: word_count(heading_start),
    takes_gap: start.is_empty() and end.is_empty(),
  }

  claim move.turns(library.index, library.sections[0], library.sections[1])
  claim move.is_of_match(library.index, phrases, library.sections[0])
}

test "a move that breaks up another match isn't covered" {
  library = library_of(["# Care\nmain valve", "# Care main\nvalve"])
  move = Move { from: 0, size: 1, to: 1, takes_gap: false }
  claim move.turns(library.index, library.sections[0], library.sections[1])
  claim not move.is_of_match(
    library.index,
    query.parse(`main "main valve"`).wanted,
    library.sections[0],
  )
}

test "a section that's written twice is alike, whatever it's under" (
  heading: Pieces,
  body: Pieces,
) {
  twin = "## ? {written(heading)}\n{written(body)}\n"
  library = library_of(["# Pump\n{twin}# Old boiler\n{twin}"])
  claim are_alike(library, 1, 3) and not are_alike(library, 0, 2)
}
