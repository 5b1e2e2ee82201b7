import ./helpers { library_of, path_of }

fn paths(sources: [Str]) -> List<Text> {
  library = library_of(sources)
  List.filled_by(library.sections.size, number => path_of(library, number))
}

test "a trail has the headings that a section is under, and levels may be skipped" {
  expect paths(["## A\n# B\n#### C\n### D\n#### E\n#### F\n## G\n# H"])
    == ["A", "B", "B/C", "B/D", "B/D/E", "B/D/F", "B/G", "H"]
}

test "a trail has neither another page's headings nor the text above the first one" {
  expect paths(["# A", "## B", "Intro\n### C"]) == ["A", "B", "", "C"]
}

test "a heading with no text ends the one before it" {
  expect paths(["# A\n## B\n## ![](logo.png)\n### C"]) == ["A", "A/B", "A/", "A//C"]
}

test "a trail is the nearest earlier heading with a smaller level, then that one's, and so on" (
  pages: List<List<u8>>,
) {
  levels = pages.map(page => page.map(choice => 1 + choice % 6))
  sources = levels.map(page => page.map(level => "{"#".repeat(level)} x\n").join(""))
  library = library_of(sources.map(source => source[..]))
  var first = 0
  for page in levels {
    for place in 0..page.size {
      var expected = List<Size>(), at = place
      while page[..at].find_last_where(level => level < page[at]) is some(above) {
        expected.insert(0, first + above)
        at = above
      }

      expect of(library.sections, first + place) == expected
    }

    first += page.size
  }
}
