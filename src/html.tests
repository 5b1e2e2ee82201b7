import ./helpers { any_page }
import ./markdown { Containers, blocks_of, first_marks, later_marks, sections_of }
import ./pages
import ./screens { Screen }
import ./source_lines

fn reset_page(opening: Str, closing: Str) -> Screen {
  html = "{opening}\n# ctl stop\n# ctl clear\n{closing}"
  source = "# Pump\n## Reset\n\n{html}\n\nWait for the green lamp.\n## Bearings\nGrease monthly."
  Screen.new([source], (100, 40)).opened()
}

test "a # line inside <pre> or a comment is shown as written, and isn't a heading" {
  (opening, closing) = each(("<pre>", "</pre>"), ("<!--", "-->"), (`<PRE class="x">`, "</PRE>"))
  var screen = reset_page(opening, closing)
  expect screen.outline_rows() == ["Pump", "Reset", "Bearings"]
  expect screen.page_rows().filter(row => row.starts_with("▏"))
    == ["▏ {opening}", "▏ # ctl stop", "▏ # ctl clear", "▏ {closing}"]
  expect screen.listed(each("reset lamp", `"ctl stop"`)) == ["Reset"]
  expect screen.listed(`"stop ctl"`).is_empty()
  expect screen.listed("pump bearings") == ["Bearings"]
}

test "another tag, or a <pre> that never closes, doesn't keep a # line from being a heading" {
  (opening, closing) = each(("<pressure>", "</pre>"), ("<pre>", ""))
  var screen = reset_page(opening, closing)
  expect screen.outline_rows() == ["Pump", "Reset", "ctl stop", "ctl clear", "Bearings"]
}

table Html   | opening: Str         | closing: Str {
  comment    | "<!--"               | "-->"
  worded     | "<!--Old </pre> *a*" | "*b*--> # c"
  pre        | "<pre>"              | "</pre>"
  attributes | `<PRE class="x">-->` | "  # a</code></Pre >b"
  wrapped    | "<pre"               | "</pre>"
}

fn as_code(lines: [Text]) -> List<(pages.BlockKind, Text)> {
  lines.map(line => (pages.BlockKind.code, line))
}

test "closed HTML is code as written, whatever it holds, and what's around it is unchanged" (
  html: Html,
  containers: Containers,
  inside: List<u8>,
  after: List<u8>,
) {
  before = each("", "Mind it\n", "a|b\n-|-\n", "* Mind it\n", "<pre>\n</pre>\n")
  later = source_lines.split("# stop\n{any_page(inside)}\n{html.closing}")
  marked = later.map(line => "{later_marks(containers)}{line}\n").join("")
  rest = "# Next\n{any_page(after)}"
  expect blocks_of("{before}{first_marks(containers)}{html.opening}\n{marked}{rest}")
    == blocks_of(before) + as_code(["{html.opening}"] + later) + blocks_of(rest)
}

test "HTML runs to its closing line, even if its lines leave the item or quote that it's in" (
  html: Html,
  containers: Containers,
  inside: List<u8>,
) {
  later = source_lines.split("# stop\n{any_page(inside)}\n{html.closing}")
  source = "{first_marks(containers)}{html.opening}\n{later.join("\n")}\n# Next"
  expect blocks_of(source) == as_code(["{html.opening}"] + later) + [(:heading(1), "Next")]
}

test "other HTML is read as any text is" (inside: List<u8>) {
  (opening, closing) = each(
    ("<!--", "</pre>"),
    ("<pre>", "--> </pressure> </pre"),
    ("<!-- a -->", "-->"),
    ("<pre>a</PRE>", "</pre>"),
    ("<pressure>", "</pre>"),
    ("See <pre>", "</pre>"),
    ("    <!--", "-->"),
    ("```\n<pre>\n```", "</pre>"),
  )

  source = "{opening}\n# stop\n{any_page(inside).replace("<", "")}\n{closing}"
  expect blocks_of(source.replace("<", "‹"))
    == blocks_of(source).map(((kind, text)) => (kind, text.replace("<", "‹")))
}

test "HTML may be indented, and under a sentence even as far as code" {
  expect sections_of("  <!--\n# a\n-->") == [":   <!--|# a|-->"]
  expect sections_of("<div>\n    <pre>\n# a\n    </pre>") == [": <div>|    <pre>|# a|    </pre>"]
}

test "a line inside HTML defines no link" {
  expect markdown.parse("a.md", "[a]\n\n<!--\n\n[a]: a.md\n-->").links.is_empty()
}
