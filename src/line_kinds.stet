// Decides what a line of Markdown is, once the marks of its items and quotes have been taken off.
import ./inline

const code_indent = 4
const min_underline = 2
const address_marks = ascii_set("./#")
const banner_edge = ascii_set("~ ")

// The line that opens a block of code: its spaces, and then its run of backticks or tildes.
pub data Fence { indent: Str, marks: Str }

// `prose` starts a paragraph, and `more_prose` carries one on. An `underline` makes a heading of
// the paragraph above it, and a `table_divider` makes a table's header of that paragraph's last
// line.
pub type LineKind =
  | blank
  | indented_code(Str)
  | fence(Fence)
  | heading(level: Int, title: Str)
  | rule
  | definition(label: Text, target: Text)
  | table_row(Str)
  | prose(Str)
  | more_prose(Str)
  | underline(level: Int)
  | table_divider

// What a line is right under. A paragraph's later lines may leave out the indent or the quote mark
// that it has, and such a line is under a `left_paragraph`.
pub type Above = paragraph(last_line: Str) | left_paragraph(last_line: Str) | table | other

pub fn of(line: Str, above: Above) -> LineKind {
  from line

  match above {
    :paragraph(last_line) => in_paragraph(line, last_line)
    :left_paragraph(last_line) => if by_marks(line) is none {
      carried_on(line, last_line)
    } else {
      outside_paragraph(line, is_in_table: false)
    }
    :table => outside_paragraph(line, is_in_table: true)
    :other => outside_paragraph(line, is_in_table: false)
  }
}

// Returns whether the line belongs with the paragraph above it.
pub fn LineKind.joins_paragraph(self) -> Bool {
  self is :more_prose(_) | :underline(_) | :table_divider
}

pub fn is_indented_as_code(line: Str) -> Bool { line.skip(0, " ") >= code_indent }

fn outside_paragraph(line: Str, is_in_table: Bool) -> LineKind {
  if is_indented_as_code(line) { return :indented_code(line[code_indent..]) }
  if by_marks(line) is some(kind) { return kind }

  content = line.trim_start()
  if is_in_table and content.has('|') { return :table_row(content) }
  if definition(content) is some((label, target)) { return :definition(label, target) }
  :prose(content)
}

// An indent doesn't make code here, but it does keep a line from making a heading.
fn in_paragraph(line: Str, last_line: Str) -> LineKind {
  from line

  is_indented = is_indented_as_code(line)
  if not is_indented and underline_level(line.trim_start()) is some(level) {
    return :underline(level)
  }

  match by_marks(line) {
    some(:heading(_, _)) if is_indented => carried_on(line, last_line)
    some(kind) => kind
    none => carried_on(line, last_line)
  }
}

fn carried_on(line: Str, last_line: Str) -> LineKind {
  from line

  content = line.trim_start()
  if is_table_divider(content) and last_line.has('|') {
    :table_divider
  } else {
    :more_prose(content)
  }
}

// Returns the kinds that a line shows by itself, and that can end a paragraph.
fn by_marks(line: Str) -> LineKind? {
  content = line.trim_start()
  if content.is_empty() { return :blank }
  if opening_fence(content) is some(marks) {
    return :fence(Fence { indent: line[..line.size - content.size], marks })
  }

  if marked_heading(content) is some((level, title)) { return :heading(level, title) }
  if is_rule(content) { :rule } else { none }
}

// A fence that's itself indented as code holds only the lines that are too.
pub fn Fence.can_hold(self, line: Str) -> Bool {
  not is_indented_as_code(@indent) or line.is_empty() or is_indented_as_code(line)
}

// Marks that are indented as code, and further than the fence is, are only a sample of a fence.
pub fn Fence.is_closed_by(self, line: Str) -> Bool {
  if not line.ends_with(@marks) { return false }
  indent = line.skip(0, " ")
  is_run_of(line[indent..], @marks[0]) and (indent <= @indent.size or not is_indented_as_code(line))
}

// Takes as much of the fence's own indent off a line inside it as that line has.
pub fn Fence.unindented(self, line: Str) -> Str {
  from line

  line.strip_prefix(@indent) else line.trim_start()
}

fn is_run_of(content: Str, mark: u8) -> Bool { content.bytes.all(byte => byte == mark) }

fn opening_fence(content: Str) -> Str? {
  tildes = content.skip(0, "~")
  if tildes >= 3 and not is_banner(content[tildes..]) { return content[..tildes] }
  ticks = content.skip(0, "`")
  if ticks >= 3 and not content[ticks..].has('`') { content[..ticks] } else { none }
}

// Returns whether more tildes follow the words after a line's first tildes, as in `~~~ Hot ~~~`.
fn is_banner(rest: Str) -> Bool {
  rest.ends_with("~") or rest.trim_start_chars(banner_edge).has('~')
}

// Reads a line such as `## Title`, which may end with more # marks.
fn marked_heading(content: Str) -> (Int, Str)? {
  level = content.skip(0, "#")
  if level is not 1..=6 or content.get(level) != ' ' { return none }
  title = content[level..].trim()
  unclosed = title.trim_end_chars("#")
  (level, if unclosed.ends_with(" ") { unclosed.trim_end() } else { title })
}

fn underline_level(content: Str) -> Int? {
  if content.size < min_underline { return none }
  if is_run_of(content, '=') { 1 } else if is_run_of(content, '-') { 2 } else { none }
}

// Returns whether `text` is a line such as `---` or `* * *`.
pub fn is_rule(text: Str) -> Bool {
  mark = text.get(0) else return false
  mark is '-' | '*' | '_'
    and text.bytes.all(byte => byte == mark or byte == ' ')
    and text.bytes.count(byte => byte == mark) >= 3
}

// Reads a line such as `[label]: target`. A footnote is prose, and so is a line with a sentence or
// a plain word after the colon, such as `[F1]: Help`.
fn definition(content: Str) -> (Text, Text)? {
  (label, rest) = (try content.strip_prefix("[")).cut_text("]:")
  target = try inline.destination(try rest)
  if label.starts_with("^") or label.has(']') or target.find_in(address_marks) is none {
    return none
  }

  (inline.label_key(label), target)
}

// Returns whether this is the line under a table's header, such as `|---|:-:|`.
fn is_table_divider(content: Str) -> Bool {
  content.has('|')
    and content.bytes.all(byte => byte is '|' | '-' | ':' | ' ')
    and cells(content).all(cell => cell.has('-'))
}

// Splits a table's row at each bar that has no backslash before it.
pub fn cells(row: Str) -> List<Text> {
  var found = List<Text>()
  for part in row.trim_prefix("|").split('|') {
    if edit found.last() is some(last) and last.ends_with("\\") {
      _ = last.pop()
      last.add("|{part}")
    } else {
      found.push(part)
    }
  }

  if found.size > 1 and found.last() == "" { found.pop() }
  found
}
