import ./helpers { jumble }
import ./screens { Screen }

// Returns the text, with each marked piece as <text:looks>.
pub fn marked(source: Str) -> Text {
  rich = parse(source, Map())
  var out = "", done = 0
  for mark in rich.marks {
    flags = [(mark.look.is_strong, "S"), (mark.look.is_emphasized, "E"), (mark.look.is_code, "C")]
    looks = flags.filter(flag => flag.0).map(flag => "{flag.1}").join("")
    out.add(
      "{rich.text[done..mark.span.start]}<{rich.text[mark.span.start..mark.span.end]}:{looks}>"
    )
    done = mark.span.end
  }

  out + rich.text[done..]
}

test "nothing inside code is markup" {
  expect marked("`*a* \\` and `` b`c ``") == "<*a* \\:C> and <b`c:C>"
  expect marked("``a`") == "``a`"
  expect marked("\\``a` ``b ```c``` `d") == "`<a:C> ``b <c:C> `d"
}

test "escapes and entities stand for their characters" {
  expect marked("\\*a\\* &lt;5&deg; &amp;lt;") == "*a* <5° &lt;"
}

test "an entity is searched as it's shown, and one that isn't known is shown as written" {
  var screen = Screen.new(["Set &quot;A&quot; &gt; 5&nbsp;bar &copy;"], (100, 40)).opened()
  expect screen.page_rows() == ["Set \"A\" > 5\u{a0}bar &copy;"]
  expect screen.listed(`"5 bar"`).size == 1 and screen.listed("nbsp").is_empty()
}

test "a forced line break is a space, and keeps its backslash" {
  var screen = Screen.new(["Shut it\\\nnow"], (100, 40)).opened()
  expect screen.page_rows() == [`Shut it\ now`] and screen.listed(`"it now"`).size == 1
}

// Returns the text, and then each link as "label -> target".
fn linked(source: Str) -> List<Text> {
  rich = parse(source, Map.of_pairs([("oil", "oil.md")]))
  [rich.text]
    + rich.links.map(link => "{rich.text[link.span.start..link.span.end]} -> {link.target}")
}

test "a link shows its label and keeps its target" {
  expect linked(`See [the *pump*](a_b_.md#top "Pump") or [it](<my file.md>).`)
    == ["See the pump or it.", "the pump -> a_b_.md#top", "it -> my file.md"]
  expect linked("[v](valve_(old).md) <https://a.example>")
    == ["v https://a.example", "v -> valve_(old).md", "https://a.example -> https://a.example"]
}

test "a link may name a definition" {
  expect linked("[this][OIL], [Oil][], [oil]")
    == ["this, Oil, oil", "this -> oil.md", "Oil -> oil.md", "oil -> oil.md"]
}

test "other brackets are shown as written" {
  source =
    each("press [OK] (twice)", "[OK](or not)", "a[1][2]", "[open](never", "] [", "<file> and a < b")
  expect linked(source) == [source]
}

test "a picture leaves its description, and links don't nest" {
  expect linked("A ![wiring plan](w.png) [![icon](i.png)](a.md)")
    == ["A wiring plan icon", "icon -> a.md"]
  expect linked("[a [b](b.md)](a.md)") == ["[a b](a.md)", "b -> b.md"]
}

const alphabet: List<Text> = ["*", "_", "`", " ", "\\", "a", "é"]

test "no letter is lost or added, however the marks fall" (choices: List<u8>) {
  source = jumble(alphabet, choices)
  expect parse(source, Map()).text.count("a") == source.count("a")
  expect marked(source).count("é") == source.count("é")
}
