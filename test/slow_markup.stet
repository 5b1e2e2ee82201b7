// Checks that the built program is quick to load markup that's meant to be slow to read.
import io
import ./terminal_driver { Driver }

const marks: List<Text> = ["\\", "`", "``", "*", "_", "[", "]", "](", ")", "<", "&", " ", "a"]

// Loads a page with a paragraph for each pattern. That takes some hundredths of a second if each is
// read once, and several seconds if one is read again from every mark in it.
fn check_load(patterns: [Text], repeats: Size) {
  paragraphs = patterns.map(pattern => "x {pattern.repeat(repeats)}")
  io.save("help/marks.md", "# Marks\n{paragraphs.join("\n\n")}", durable: false)

  start = Clock.monotonic()
  var driver = Driver.start()
  driver.check("", "1 page")
  if Clock.monotonic() - start >= 1s { panic("it took a second to load one of {patterns}") }
  driver.finish("\x1b")
}

fn main() {
  io.make_folders("help")

  // This is every run of three marks, apart from those that only start at another of the three.
  for place, first in marks {
    for second in marks[place..] {
      check_load(marks[place..].map(third => "{first}{second}{third}"), 20_000)
    }
  }

  check_load(["\\``"], 50_000)

  // HTML that never closes, or that closes again and again.
  for line in ["\n<!--", "\n<pre>", "\n> <!--\n- <PRE a>", "\n<!--\n-->"] {
    check_load([line], 100_000)
  }
}
