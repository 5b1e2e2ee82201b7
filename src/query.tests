import ./helpers { jumble }
import ./screens { Screen }

fn written(phrase: Phrase) -> Text {
  phrase.map(pattern => "{pattern.key}{if pattern.is_prefix { "*" } else { "" }}").join(" ")
}

// Returns each phrase in brackets, with * after a prefix and - before an exclusion.
pub fn meaning(text: Str) -> Text {
  query = parse(text)
  wanted = query.wanted.map(phrase => "[{written(phrase)}]")
  (wanted + query.excluded.map(phrase => "-[{written(phrase)}]")).join(" ")
}

test "a long word is a prefix, and a short one is while it's being typed" {
  expect meaning("Oil filter ca") == "[oil] [filter*] [ca*]"
  expect meaning("oil filter cap ") == "[oil] [filter*] [cap]"
}

test "a word's length is in characters" { expect meaning("газ кран ") == "[газ] [кран*]" }

test "quoted words are exact" {
  expect meaning(`"main valve" “Filter”`) == "[main valve] [filter]"
  expect meaning(`„main valve“ oil `) == "[main valve] [oil]"
  expect meaning(`oil"main valve"cap `) == "[oil] [main valve] [cap]"
}

test "a phrase works before its quote is closed" {
  expect meaning(`"main va`) == "[main va*]"
  expect meaning(`"main valve `) == "[main valve]"
}

test "an inch mark doesn't start a phrase" {
  expect meaning(`1/2" valve -gas`) == "[1 2] [valve*] -[gas]"
}

test "a minus excludes a whole word or a phrase" {
  expect meaning(`pump -"cold start" -diesel`) == "[pump*] -[cold start] -[diesel]"
}

test "other dashes don't exclude" {
  expect meaning(`P-200 --force "-40" - oil`) == "[p 200] [force*] [40] [oil*]"
}

test "a minus after a quote joins what follows as far as a space, small words and all" {
  expect meaning(`"main valve"-`) == "[main valve]" and meaning(`"O"- ring`) == "[o] [ring*]"
  expect meaning(`oil " the "- `) == "[oil] [the]" and meaning(`"O"-the oil `) == "[o the] [oil]"
  expect meaning(each(`"O"--ring `, `"O"-(ring) `)) == "[o ring*]"
  expect meaning(`"O"--"ring" --"force"`) == "[o ring] [force]"
}

const rings = """
  # Pump
  ## Seal
  Fit a new "O"-ring.
  ## Switch
  Turn it to O.
  ## Clamp
  Turn the ring to O.
  """

test "a hyphen right after a closing quote joins, and one after a space excludes" {
  var screen = Screen.new([rings], (100, 40))
  expect screen.listed(each(`"O"-ring`, "“O”-ring", `"O"-"ring"`, `Fit a new "O"-ring.`))
    == ["Seal"]
  expect screen.listed(`"O" -ring`) == ["Switch"]
  expect screen.listed(`turn -"O"-ring`).sorted() == ["Clamp", "Switch"]
}

test "a joined word finds longer ones unless it's quoted or excluded" {
  var screen = Screen.new(["# Seals\nKeep spare O-rings."], (100, 40))
  expect screen.listed(each(`"O"-ring`, `spare -"O"-ring`)) == ["Seals"]
  expect screen.listed(`"O"-"ring"`).is_empty() and screen.app.suggestion == `"O"-"rings"`
}

test "marks alone and repeats add nothing" {
  expect meaning(`- "" ?! -"`) == "" and meaning("oil oil ") == "[oil]"
}

test "each word knows where it was typed" (text: Text) {
  for typed in parse(text).typed {
    expect words.split(text[typed.span.start..typed.span.end])[0].key == typed.pattern.key
  }
}

type Sample = oil | filter | cafe
type Form = bare | straight_quotes | curly_quotes
type Entry { first: Sample, more: List<Sample>, form: Form, is_excluded: Bool }

fn Entry.words(self) -> List<Text> { ([@first] + @more.first_items(3)).map(word => "{word.name}") }

fn Entry.typed(self) -> Text {
  minus = if @is_excluded { "-" } else { "" }
  typed = match @form {
    :bare => "{minus}{@words().join("/")}"
    :straight_quotes => "{minus}\"{@words().join(" ")}\""
    :curly_quotes => "{minus}“ {@words().join(", -")}”"
  }

  typed.replace("cafe", "CAFÉ")
}

fn Entry.meaning(self) -> Text {
  keys = @words().join(" ")
  is_prefix = @form is :bare and not @is_excluded and not keys.ends_with("oil")
  "{if @is_excluded { "-" } else { "" }}[{keys}{if is_prefix { "*" } else { "" }}]"
}

test "any run of terms means what each does, and a quote is one exact phrase" (
  entries: List<Entry>,
) {
  var expected = List<Text>()
  for entry in entries.sorted_by(entry => entry.is_excluded) {
    expected.push_unique(entry.meaning())
  }

  expect meaning(entries.map(entry => "{entry.typed()} ").join("")) == expected.join(" ")
}

const query_pieces: List<Text> = [
  "-",
  "-",
  "\"",
  "\"",
  "“",
  "”",
  "oil",
  "2",
  "é",
  ".",
  " ",
  "\u{3000}",
]

test "no minus excludes but one at the start or after a space" (choices: List<u8>) {
  var rest = jumble(query_pieces, choices)
  for space in [" ", "\u{3000}"] { rest = rest.replace("{space}-", "{space}.-") }
  expect parse(".{rest}").excluded.is_empty()
  expect parse("-cap .{rest}").excluded.map(phrase => written(phrase)) == ["cap"]
}

test "words that are joined by hyphens are one phrase, whichever of them are in quotes" (
  first: Sample,
  more: List<(Sample, Form)>,
  entries: List<Entry>,
) {
  minus = each("", "-")
  var quoted = "{minus}\"{first.name}\"", bare = "{minus}{first.name}", is_exact = true
  for (word, form) in more.first_items(4) {
    // A quote that follows a bare word starts a term of its own.
    if not is_exact and form is not :bare { break }
    quoted.add(match form {
      :bare => "-{word.name}"
      :straight_quotes => "-\"{word.name}\""
      :curly_quotes => "-“{word.name}”"
    })

    bare.add("-{word.name}")
    is_exact = form is not :bare
  }

  same = if is_exact { "{minus}\"{bare}\"" } else { bare }
  rest = entries.map(entry => " {entry.typed()}").join("")
  expect meaning("{quoted}{rest}") == meaning("{same}{rest}")
}

test "a size in inches changes nothing about the terms after it" (entries: List<Entry>) {
  size = each("2", "1/2", "0.75", "1½", "⅜", "-3/4")
  mark = each("\"", "”")
  rest = entries.map(entry => "{entry.typed()} ").join("")
  expect meaning("{size}{mark} {rest}") == meaning("{size} {rest}")
}

test "a phrase may end with a number, or open after one with a mark that only opens" {
  expect meaning("P200“滤芯”") == "[p200*] [滤 芯]"
  expect meaning(`"step 2" oil -"P 200" `) == "[step 2] [oil] -[p 200]"
}
