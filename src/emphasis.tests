import ./helpers { jumble, pick }
import ./inline { marked, parse }
import ./screens { Screen }
import ./styles

test "stars and underscores emphasize, and may nest" {
  expect marked("*a* _b_ **c** __d__ ***e***") == "<a:E> <b:E> <c:S> <d:S> <e:SE>"
  expect marked("**Never *ever* `rm`**.") == "<Never :S><ever:SE>< :S><rm:SC>."
  expect marked("请**不要**打开") == "请<不要:S>打开"
}

test "marks that aren't emphasis are shown as written" {
  source = each("2*3*4", "2**8 or 2**16", "a * b * c", "max_flow_rate", "**open", "C:\\dir", "R&D")
  expect marked(source) == source
}

test "emphasis may end inside a word, or touch what isn't one" {
  for (source, expected) in [
    ("*un*likely **P**ump", "<un:E>likely <P:S>ump"),
    ("**ls**(1) **Limit:**10 bar", "<ls:S>(1) <Limit::S>10 bar"),
    ("(*10 bar*) \"*10 bar*\"", "(<10 bar:E>) \"<10 bar:E>\""),
    ("(1)**Hot** ⚠\u{fe0f}**Hot**", "(1)**Hot** ⚠\u{fe0f}<Hot:S>"),
    ("**메인 밸브**를", "<메인 밸브:S>를"),
    ("请*不要，千万*打开**型号**200", "请<不要，千万:E>打开<型号:S>200"),
  ] {
    expect marked(source) == expected
  }
}

test "one star doesn't end a phrase's emphasis before a bracket" {
  source = each("*see this*[1]", "*see this*(1)")
  expect marked(source) == source
}

test "a times sign stays, whatever is around it" {
  expect marked("**Use a 2*3 mm shim**") == "<Use a 2:S><*:S><3 mm shim:S>"
  expect marked("**2*-1**") == "<2:S><*:S><-1:S>"
  source = each("Delete *.log and cut 20*30 mm", "(a+b)*4 or (c+d)*5", "длина*ширина*высота")
  expect marked(source) == source
}

test "a formula keeps its times signs and its powers" {
  formulas: List<Text> = [
    "Power = [flow]*[head]*[density]",
    "Power is V[1]*I*3.",
    "Length is a[i]**2 + b[i]**2.",
    "Flow = (p1-p2)**(1/2) + (p3-p4)**(1/2)",
    "(1+r)**n / ((1+r)**n - 1)",
    "(a)**-1 + (b)**-1",
    "(a)**.5 + (b)**.5",
    `{a}*b*c`,
    "f()*x*y",
  ]

  var screen = Screen.new([formulas.join("\n\n")], (100, 40)).opened()
  expect screen.page_rows().filter(row => not row.is_empty()) == formulas
}

test "a formula keeps them inside emphasis, which may still touch a word or a bracket" {
  (source, shown, bold) = each(
    ("**Keep below 10**-3 mbar**", "Keep below 10**-3 mbar", "Keep below 10**-3 mbar"),
    ("*Use a*[b] here*", "Use a*[b] here", ""),
    ("**P**ump", "Pump", "P"),
    ("**Torque:**12 Nm", "Torque:12 Nm", "Torque:"),
    ("(**hot**)", "(hot)", "hot"),
    ("**Note**[1]", "Note[1]", "Note"),
  )

  var screen = Screen.new([source], (100, 40)).opened()
  expect screen.page_rows() == [shown] and screen.in_style(styles.strong).join("") == bold
}

table Factor | written: Str {
  digit      | "2"
  number     | "30"
  negative   | "-1"
  fraction   | ".5"
  both       | "-.5"
  letter     | "a"
  cyrillic   | "ширина"
  accented   | "e\u{301}"
  sum        | "(a+b)"
  square     | "[flow]"
  curly      | `{a}`
  indexed    | "V[1]"
  call       | "f()"
  degrees    | "5°"
  inches     | "4\""
}

table Power | written: Str {
  absent    | ""
  squared   | "**2"
  negative  | "**-3"
  minus     | "**−3"
  positive  | "**+3"
  fraction  | "**.5"
  both      | "**-.5"
}

table Emphasis | marks: Str {
  plain        | ""
  star         | "*"
  two_stars    | "**"
  three_stars  | "***"
  underscore   | "_"
}

type Formula { first: Factor, factors: List<Factor>, power: Power, emphasis: Emphasis }

fn Formula.shown(self) -> Text {
  product = ([@first] + @factors.first_items(3)).map(factor => factor.written).join("*")
  "size {product}{@power.written}"
}

test "any formulas read as they're written, in emphasis or beside it" (formulas: List<Formula>) {
  source = formulas.map(each => "{each.emphasis.marks}{each.shown()}{each.emphasis.marks}")
  expect parse(source.join(", "), Map()).text == formulas.map(each => each.shown()).join(", ")
}

const operand_ends: List<Text> = ["a", "é", "2", ")", "]", "}", " )", "中]", "+}"]
const after_stars: List<Text> = ["", " ", "n", "3", "-", ".", "(", "[", `{`, "中", ", "]

test "stars that each follow a word, a number or a bracket emphasize nothing" (
  runs: List<(u8, u8, u8)>,
) {
  var source = ""
  for (before, count, after) in runs {
    source.add(pick(operand_ends, before))
    source.add("*".repeat(1 + count % 3))
    source.add(pick(after_stars, after))
  }

  expect marked(source) == source
}

test "square and curly brackets do to stars just what round ones do" (choices: List<u8>) {
  pieces: List<Text> = ["*", "**", "(", ")", "a", "2", "-", " ", "°", "中"]

  // `](` would make a link.
  round = jumble(pieces, choices).replace(")(", ") (")
  (opening, closing) = each(("[", "]"), (`{`, "}"))
  expect parse(round.replace("(", opening).replace(")", closing), Map()).text
    == parse(round, Map()).text.replace("(", opening).replace(")", closing)
}
