// These tests load a file as the program does, and read it back from the screen.
import system { FakeDisk }
import ./folder
import ./screens { Screen }
import ./styles

with Fs, Disk, FileInfo, FileControl = FakeDisk.new()

fn screen_with(source: Str, size: (Int, Int) = (80, 40), name: Str = "a.txt") -> Screen {
  Fs.write_file("help/{name}", source)
  Screen.of(folder.load("help").library, size)
}

// Returns the rows of the page that's opened from the list.
fn rows_of(source: Str, size: (Int, Int) = (80, 40)) -> List<Text> {
  var screen = screen_with(source, size)
  _ = screen.press("\r")
  screen.page_rows()
}

const notes = """
  Service notes
  =============

  Copy \\\\server\\logs to /var/*/log/*.

  Fuse    Rating
  F1      2 A
  F2      10 A

  # restart the daemon
  See [care](care.md) and __init__.

  Reset
  ~~~~~
  Shut the main
  valve first.

  Open the main

  drain last.
  """

test "a text file is shown as written, apart from its headings' underlines" {
  var screen = screen_with(notes, name: each("notes.txt", "NOTES.TXT"))
  opened = screen.press("\r")
  expect screen.page_rows() == [
    "Service notes",
    "═════════════",
    "",
    `Copy \\server\logs to /var/*/log/*.`,
    "",
    "Fuse    Rating",
    "F1      2 A",
    "F2      10 A",
    "",
    "# restart the daemon",
    "See [care](care.md) and __init__.",
    "",
    "Reset",
    "",
    "Shut the main",
    "valve first.",
    "",
    "Open the main",
    "",
    "drain last.",
  ]
  expect screen.in_style(styles.accent)[1..] == ["Service notes", "Reset"]
  expect screen.press("\t") == opened
  expect screen.listed("restart") == ["Service notes"]
}

test "a phrase crosses a line's end, but not a blank line or a heading" {
  var screen = screen_with(notes)
  expect screen.listed(`"main valve"`) == ["Reset"]
  expect screen.press("").contains("Shut the main valve first.")
  expect screen.press("\r").contains(" Shut the main\n valve first.\n")
  expect screen.in_style(styles.focused_match) == ["main", "valve"]
  expect screen.listed(each(`"main drain"`, `"reset shut"`)).is_empty()
}

test "there's no front matter or list, and a heading has no words right above it" {
  lines: List<Text> = ["---", "WARNING: hot", "Wear gloves", "---", "1. Shut the valve"]
  expect rows_of(lines.join("\n")) == lines
  var screen = screen_with(lines.join("\n"))
  expect screen.listed(each("warning gloves", `"1 shut"`)) == [""]
}

test "a match deep in a long paragraph opens on its own line" {
  lines = List.filled_by(500, at => if at == 399 { "check the impeller" } else { "no fault" })
  var screen = screen_with(lines.join("\n"), (80, 24))
  expect screen.press("impeller\r").contains("\n check the impeller\n")
  expect screen.in_style(styles.focused_match) == ["impeller"]
}
