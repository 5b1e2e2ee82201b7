// Returns the text, with each marked piece as <text:looks>.
fn marked(source: Str) -> Text {
  rich = parse(source, Map())
  var out = "", done = 0
  for mark in rich.marks {
    flags = [(mark.look.is_strong, "S"), (mark.look.is_emphasized, "E"), (mark.look.is_code, "C")]
    looks = flags.filter(flag => flag.0).map(flag => "{flag.1}").join("")
    out.add(
      "{rich.text[done..mark.span.start]}<{rich.text[mark.span.start..mark.span.end]}:{looks}>"
    )
    done = mark.span.end
  }

  out + rich.text[done..]
}

test "stars and underscores emphasize, and may nest" {
  expect marked("*a* _b_ **c** __d__ ***e***") == "<a:E> <b:E> <c:S> <d:S> <e:SE>"
  expect marked("**Never *ever* `rm`**.") == "<Never :S><ever:SE>< :S><rm:SC>."
  expect marked("请**不要**打开") == "请<不要:S>打开"
}

test "marks that aren't emphasis are shown as written" {
  source = each("2*3*4", "2**8 or 2**16", "a * b * c", "max_flow_rate", "**open", "C:\\dir", "R&D")
  expect marked(source) == source
}

test "a times sign stays, whatever is around it" {
  expect marked("**Use a 2*3 mm shim**") == "<Use a 2*3 mm shim:S>"
  source = each("Delete *.log and cut 20*30 mm", "(a+b)*4 or (c+d)*5", "длина*ширина*высота")
  expect marked(source) == source
}

test "nothing inside code is markup" {
  expect marked("`*a* \\` and `` b`c ``") == "<*a* \\:C> and <b`c:C>"
  expect marked("``a`") == "``a`"
}

test "escapes and entities stand for their characters" {
  expect marked("\\*a\\* &lt;5&deg; &amp;lt;") == "*a* <5° &lt;"
}

// Returns the text, and then each link as "label -> target".
fn linked(source: Str) -> List<Text> {
  rich = parse(source, Map.of_pairs([("oil", "oil.md")]))
  [rich.text]
    + rich.links.map(link => "{rich.text[link.span.start..link.span.end]} -> {link.target}")
}

test "a link shows its label and keeps its target" {
  expect linked(`See [the *pump*](a_b_.md#top "Pump") or [it](<my file.md>).`)
    == ["See the pump or it.", "the pump -> a_b_.md#top", "it -> my file.md"]
  expect linked("[v](valve_(old).md) <https://a.example>")
    == ["v https://a.example", "v -> valve_(old).md", "https://a.example -> https://a.example"]
}

test "a link may name a definition" {
  expect linked("[this][OIL], [Oil][], [oil]")
    == ["this, Oil, oil", "this -> oil.md", "Oil -> oil.md", "oil -> oil.md"]
}

test "other brackets are shown as written" {
  source =
    each("press [OK] (twice)", "[OK](or not)", "a[1][2]", "[open](never", "] [", "<file> and a < b")
  expect linked(source) == [source]
}

test "a picture leaves its description, and links don't nest" {
  expect linked("A ![wiring plan](w.png) [![icon](i.png)](a.md)")
    == ["A wiring plan icon", "icon -> a.md"]
  expect linked("[a [b](b.md)](a.md)") == ["[a b](a.md)", "b -> b.md"]
}

const alphabet = "*_` \\aé".char_list()

test "no letter is lost or added, however the marks fall" (choices: List<u8>) {
  source = choices.map(choice => "{alphabet[choice % alphabet.size]}").join("")
  expect parse(source, Map()).text.count("a") == source.count("a")
  expect marked(source).count("é") == source.count("é")
}
