// Finds the HTML whose lines mustn't be read as Markdown: a comment or a <pre> that starts a line,
// and that a later line closes.

type Kind = comment | pre

// Reads down one page. It remembers what no later line closes, or each line that opens another of
// that kind would read the rest of the page again.
pub type Finder { unclosed: List<Kind> = [] }

pub fn Finder.new() -> Finder { Finder {} }

// If `line` opens such HTML, returns how many of the `later` lines it takes to close it.
pub fn Finder.lines_to_close(edit self, line: Str, later: [Text]) -> Size? {
  kind = try opened_by(line.trim_start())
  if @unclosed.has(kind) or kind.is_closed_by(line) { return none }
  last = later.find_where(each => kind.is_closed_by(each))
  if last is none { @unclosed.push(kind) }
  1 + try last
}

fn opened_by(content: Str) -> Kind? {
  if content.starts_with("<!--") { return :comment }
  is_pre =
    content.first_bytes(4).equals_no_case_ascii("<pre") and content.get(4) is none | some(' ' | '>')
  if is_pre { :pre } else { none }
}

fn Kind.is_closed_by(self, line: Str) -> Bool {
  match self {
    :comment => line.contains("-->")
    :pre => line.lower_ascii().split_text("</pre")[1..].any(rest => rest.trim().starts_with(">"))
  }
}
