import ./helpers { pick }
import ./layout { rows_of }
import ./screens { Screen, squeezed }
import ./styles

test "a number or a dash in a sentence doesn't start a list" {
  expect rows_of("Torque to\n45. Then\n-5 is fine", 40) == ["Torque to 45. Then -5 is fine"]
  expect rows_of("* * *", 3) == ["───"]
}

test "only the number 1 starts a list right under a sentence, however it's written" {
  number = each("1", "01", "001")
  expect rows_of("Faults:\n{number}. Dry", 40) == ["Faults:", "{number}. Dry"]
  expect rows_of("Faults:\n002. Dry", 40) == ["Faults: 002. Dry"]
}

test "quotes and code may be inside an item, and end with it" {
  expect rows_of("- > Hot oil\n  > burns\n  ```\n  # cool\n- Next", 12)
    == ["• │ Hot oil", "  │ burns", "", "  ▏ # cool", "• Next"]
}

test "steps that are all written as 1 are counted" {
  expect rows_of("1. a\n\n1. b\n1. c\n7. d", 9) == ["1. a", "", "2. b", "3. c", "7. d"]
}

test "counting a repeated step doesn't give the next one the same number" {
  expect rows_of("1. a\n2. b\n2. c\n3. d", 9) == ["1. a", "2. b", "3. c", "4. d"]
}

test "steps whose numbers never fall are shown rising, and as written if they rise" (
  rises: List<u8>,
) {
  var written: List<Int> = [each(1, 90)]
  for rise in rises { written.push(written[written.size - 1] + rise % 3) }
  rows = rows_of(written.map(number => "{number}. a").join("\n"), 40)
  shown = rows.filter_map(row => row.cut('.').0.to_int())
  expect shown.size == written.size

  // From 100 on they're fault numbers.
  steps = written.count(number => number < 100)
  expect shown[..steps].is_sorted() and Set.of(shown[..steps]).size == steps
  expect shown[steps..] == written[steps..]
  if Set.of(written).size == written.size { expect shown == written }
}

test "a step that's counted up to 100 isn't searched, and ten digits start no item" {
  source = "99. Shut\n99. Drain\n\nEnd\n\n123456789. Pump\n\n1234567890. Seal\n1234567890. Kit"
  var screen = Screen.new([source], (100, 40)).opened()
  expect screen.page_rows().filter(row => not row.is_empty())
    == ["99. Shut", "100. Drain", "End", "123456789. Pump", "1234567890. Seal 1234567890. Kit"]
  expect screen.listed(each("99", "100")).is_empty()
}

const faults = """
  # Codes
  007. No signal
  101. Overheat
  102. Low flow
  102. Low pressure
  # Steps
  1. Shut
  1. Drain
  """

test "a list's fault numbers are shown as written, and can be found" {
  var screen = Screen.new([faults], (80, 24)).opened()
  expect screen.page_rows().filter(row => row.contains(". ")) == [
    "007. No signal", "101. Overheat", "102. Low flow", "102. Low pressure", "1. Shut", "2. Drain",
  ]
  expect screen.listed(`"101 overheat"`) == ["Codes"]
  _ = screen.press("\r")
  expect screen.in_style(styles.focused_match) == ["101. Overheat"]
  expect screen.listed(each("103", `"1 shut"`)).is_empty()
}

test "a step isn't counted up from a fault number" {
  expect rows_of("007. No signal\n7. Shut\n7. Drain", 100)
    == ["007. No signal", "7. Shut", "8. Drain"]
}

test "a fault number is shown as written, whatever numbers come before it" (choices: List<u8>) {
  numbers = ["1", "2", "99", "001", "002", "099", "100", "0100"]
  written = choices.map(choice => "{pick(numbers, choice)}. a")
  rows = rows_of(written.join("\n"), 40)
  for at, item in written {
    if item.size >= "001. a".size { expect rows[at] == item }
  }
}

test "the items after a fault number are numbered as they'd be in a list of their own" (
  before: List<u8>,
  after: List<u8>,
) {
  numbers = ["1", "2", "7", "99", "001", "007"]
  earlier = before.first_items(4).map(choice => "{pick(numbers, choice)}. a\n")
  more = after.first_items(4).map(choice => "\n{pick(numbers, choice)}. a")
  later = "{each("1", "7", "99")}. a{more.join("")}"
  rows = rows_of("{earlier.join("")}{each("001", "007", "099", "100")}. a\n{later}", 40)
  expect rows[earlier.size + 1..] == rows_of(later, 40)
}

// What a list item may start with. Each `>` at a line's start stands for the item's indent.
table Opening | lines: Str {
  prose       | "*Hot* [oil](a.md) that wraps"
  heading     | "## Hot"
  underlined  | "Hot\n>==="
  indented    | "    Hot"
  fenced      | "```\n>Hot\n>```"
  cells       | "Hot | oil\n>-|-\n>a | b"
  bullet      | "- Hot"
  step        | "1. Hot"
  quoted      | "> Hot"
  defined     | "[a]: a.md\n>Hot"
}

test "a fault number is its item's first word and opens in view, whatever the item holds" (
  opening: Opening,
  number: u16,
  columns: u8,
) {
  digits = number.zero_pad(3)
  (outer, indent) = each(("", ""), ("- ", "  "), ("> > 12. ", "> >     "))
  marker = "{digits}{each(".", ")")} "
  item = opening.lines.replace("\n>", "\n{indent}{" ".repeat(marker.size)}")
  var screen = Screen.new(["{"Intro\n\n".repeat(20)}{outer}{marker}{item}"], (5 + columns % 60, 20))
  expect screen.listed("\"{digits} hot\"").size == 1
  _ = screen.press("\r")
  expect squeezed(screen.in_style(styles.focused_match).join("")) == squeezed("{marker}Hot")
  expect squeezed(screen.page_rows().join("")).count(marker.trim()) == 1
}

test "a fault number is shown and found, though its item has no words" {
  item = each("[a]: a.md", "```\n     ```", "---", "![](a.png)")
  var screen = Screen.new(["101. {item}{each("", "\n102. Hot", "\n# End")}"], each((9, 9), (40, 9)))
  _ = screen.press("101\r")
  expect screen.in_style(styles.focused_match) == ["101"]
}
