import file_details
import system { FakeDisk }

with Fs, Disk, FileInfo, FileControl = FakeDisk.new()

fn paths(loaded: Loaded) -> List<Text> { loaded.library.pages.map(page => page.path) }

test "it reads the manuals at every depth, and nothing else" {
  for name in ["b.md", "a/deep/c.TXT", "d.markdown", "logo.png", ".git/e.md", "a/.draft.md"] {
    Fs.write_file("help/{name}", "# Pump")
  }

  loaded = load("help")
  expect paths(loaded) == ["a/deep/c.TXT", "b.md", "d.markdown"] and loaded.problems.is_empty()
}

test "what can't be read is reported, and the rest is still there" {
  for name in ["a.md", "b.md", "locked/c.md"] { Fs.write_file("help/{name}", "# Pump") }
  Fs.denied = ["help/a.md", "help/locked"]
  loaded = load("help")
  expect paths(loaded) == ["b.md"] and loaded.problems.size == 2
  expect loaded.problems[0].contains("a.md") and loaded.problems[1].contains("locked")
}

test "a damaged manual is kept, a binary one isn't, and both are reported" {
  Fs.write_file("help/old.md", concat(["Keep below 40", [u8(0xb0)], "C"]))
  Fs.write_file("help/wide.txt", "P\x00u\x00")
  loaded = load("help")
  expect paths(loaded) == ["old.md"] and loaded.problems.size == 2
  expect loaded.library.pages[0].text == "Keep below 40\u{fffd}C\n"
}

test "a symbolic link is reported and isn't followed" {
  Fs.write_file("secret.md", "# Secret")
  Fs.write_file("help/a.md", "# Pump")
  file_details.make_symlink("../secret.md", "help/b.md")
  loaded = load("help")
  expect paths(loaded) == ["a.md"]
  expect loaded.problems == [`skipped "help/b.md": it's a symbolic link, which isn't followed`]
}

test "nor is a link to a folder, however deep it is" {
  Fs.write_file("private/secret.md", "# Secret")
  Fs.write_file("help/pump/a.md", "# Pump")
  file_details.make_symlink("../../private", "help/pump/more")
  loaded = load("help")
  expect paths(loaded) == ["pump/a.md"] and loaded.problems.size == 1
}

test "a missing folder is a failure" { expect load("help") fails io.Error { reason: :missing, .. } }
