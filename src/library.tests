import ./helpers { library_of }

// Returns the word at each of these positions as its page spells it, with | for a gap.
fn written(library: Library, first: Size, end: Size) -> Text {
  List
    .filled_by(end - first, offset => library.written_at(first + offset))
    .map(word => if word.is_empty() { "|" } else { word })
    .join(" ")
}

test "each block's words are followed by a gap, and are in their heading or their body" {
  library =
    library_of(["Intro\n# Café *pump*\nOne\ntwo\n\n---\n- Three", "", "# ?\na|b\n-|-\n# End"])
  listed = library.sections.map(indexed => {
    heading = written(library, indexed.first, indexed.body)
    "{indexed.page} [{heading}] {written(library, indexed.body, indexed.end)}"
  })

  expect listed
    == ["0 [] Intro |", "0 [Café pump |] One two | Three |", "2 [] a | b |", "2 [End |] "]
}
