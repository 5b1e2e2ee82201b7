import ./helpers { any_page, loaded }
import ./plain_text { opened_rows, screen_with }
import ./screens { Screen }

test "a text file's tabs, control characters and byte-order mark are treated as in Markdown" {
  source = "\u{feff}F1\t2 A\r\n\tF2\x1b\rx\n\x0c\nend"
  expect opened_rows(source) == ["F1  2 A", "    F2? x", "", "end"]
}

test "a file whose lines end in CR alone keeps its headings and its paragraphs" {
  source = "# Pump\r## Seal\rShut the main\r\rvalve first.\r"
  var screen = Screen.of_files([("old.md", source)], (100, 40)).opened()
  expect screen.outline_rows() == ["Pump", "Seal"]
  expect screen.listed("main valve") == ["Seal"] and screen.listed(`"main valve"`).is_empty()
}

test "a CR by itself ends a text file's line, unless the file has an LF" {
  var screen = screen_with("Pump\r====\rShut it.\r", (100, 40))
  expect screen.listed("shut") == ["Pump"]
  expect opened_rows("Pump\r====\rShut it.\n") == ["Pump ==== Shut it."]
}

test "any manual is the same page, whether its lines end in LF, CR LF or CR" (choices: List<u8>) {
  source = "{each("", "\u{feff}")}{any_page(choices).replace("\r", "")}"
  extension = each("md", "txt")
  library = loaded([
    ("lf.{extension}", source),
    ("cr-lf.{extension}", source.replace("\n", "\r\n")),
    ("cr.{extension}", source.replace("\n", "\r")),
  ])

  expect library.pages.size == 3
  for page in library.pages {
    expect (page.text, page.blocks) == (library.pages[0].text, library.pages[0].blocks)
  }
}
