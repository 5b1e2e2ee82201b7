// Reads Markdown's blocks, a line at a time. Anything that it doesn't know is kept as prose, so no
// file is refused and its words can always be found.
import ./html
import ./inline
import ./nesting { Nesting, is_rule }
import ./pages { Cell, Page, RichText }
import ./source_lines

const code_indent = 4
const min_underline = 2
const address_marks = ascii_set("./#")
const banner_edge = ascii_set("~ ")

// The line that opened a block of code: its run of backticks or tildes, and its indent.
type Fence { marks: Text, indent: Size }

type Parser {
  page: Page,
  references: inline.References,
  // The lines of the paragraph that's being read.
  paragraph: List<Text> = [],
  is_in_table: Bool = false,
  fence: Fence? = none,
  html: html.Finder = html.Finder.new(),
  nesting: Nesting = Nesting.new(),
  // Whether the next block gets a blank row above it.
  is_spaced: Bool = false,
}

pub fn parse(path: Str, source: Str) -> Page {
  lines = source_lines.split(source)
  body = lines[front_matter_size(lines)..]

  // A link may come before its definition, so a page that has any is read again.
  var parser = read_all(path, body, Map())
  if not parser.references.is_empty() { parser = read_all(path, body, take parser.references) }
  take parser.page
}

fn read_all(path: Str, lines: [Text], take references: inline.References) -> Parser {
  var parser = Parser { page: Page(path), references }, at = 0
  while at < lines.size {
    at += 1 + parser.read_line(lines[at], later: lines[at + 1..])
  }

  parser.end_containers(kept: 0)
  parser
}

// Returns how many lines at the top are settings for a site generator. A page may also start with a
// rule, so each line has to look like YAML.
fn front_matter_size(lines: [Text]) -> Size {
  if lines.size < 3 or lines[0] != "---" { return 0 }
  if not is_setting(lines[1]) or lines[1].cut(':').0.has(' ') { return 0 }

  var can_list = false
  for number, line in lines[1..] {
    if line is "---" | "..." { return number + 2 }
    if line.starts_with("- ") or line == "-" {
      if not can_list { return 0 }
    } else if line.get(0) is not (none | some(' ' | '#' | ']' | '}')) {
      if not is_setting(line) { return 0 }
      can_list = line.ends_with(":")
    }
  }

  0
}

fn is_setting(line: Str) -> Bool { line.contains(": ") or line.ends_with(":") }

// Returns how many of the `later` lines were read along with this one, as HTML that it opens.
fn Parser.read_line(edit self, text: Str, later: [Text]) -> Size {
  var line = @nesting.strip(text)
  if @fence is some(fence) and @nesting.continues(line) and fence.can_hold(line.content) {
    @read_code(line.content, fence)
    return 0
  }

  @fence = none

  is_in_paragraph = not @paragraph.is_empty()
  @nesting.read_marks(edit line, is_in_paragraph)

  is_under_text = is_in_paragraph and not line.opens_container()
  is_code = not is_under_text and line.content.skip(0, " ") >= code_indent
  html_size = if is_code { none } else { @html.lines_to_close(line.content, later) }

  // The later lines of a paragraph may leave out their indent or their quote mark.
  is_carried_on = is_under_text and html_size is none and is_prose(line.content.trim())
  is_inside = @nesting.continues(line)
  if not is_inside and not is_carried_on {
    @end_containers(line.kept)
    @nesting.enter(line)
    @is_in_table = false
  }

  if html_size is some(size) {
    @read_html(line.content, later[..size])
    return size
  }

  @read_content(line.content, is_inside)
  0
}

fn is_prose(content: Str) -> Bool {
  not content.is_empty()
    and opening_fence(content) is none
    and marked_heading(content) is none
    and not is_rule(content)
}

// A fence that's itself indented as code holds only the lines that are too.
fn Fence.can_hold(self, line: Str) -> Bool {
  @indent < code_indent or line.is_empty() or line.skip(0, " ") >= code_indent
}

fn Parser.read_code(edit self, line: Str, fence: Fence) {
  content = line.trim_start()
  indent = line.size - content.size
  can_close = indent < code_indent or indent <= fence.indent
  if can_close and content.starts_with(fence.marks) and is_run_of(content, fence.marks[0]) {
    (@fence, @is_spaced) = (none, true)
  } else {
    @add(:code, line[min(indent, fence.indent)..])
  }
}

// HTML runs to its closing line even if it leaves the item or the quote that it began in. Then
// nothing is taken off its lines, since an indent or a > may be part of what they say.
fn Parser.read_html(edit self, first: Str, later: [Text]) {
  is_inside = later.all(text => @nesting.continues(@nesting.strip(text)))
  @leave_space()
  @add(:code, first)
  for text in later {
    @add(:code, if is_inside { @nesting.strip(text).content } else { text[..] })
  }

  (@is_in_table, @is_spaced) = (false, true)
}

// A line `is_inside` if it has the marks and indents of the items and quotes that were open.
fn Parser.read_content(edit self, line: Str, is_inside: Bool) {
  content = line.trim_start()
  indent = line.size - content.size
  is_indented = indent >= code_indent
  was_in_table = replace(edit @is_in_table, false)
  if content.is_empty() {
    @leave_space()
  } else if is_indented and @paragraph.is_empty() {
    @add(:code, line[code_indent..])
  } else if opening_fence(content) is some(marks) {
    @leave_space()
    @fence = Fence { marks, indent }
  } else if not is_indented and marked_heading(content) is some((level, title)) {
    @end_paragraph()
    @add_heading(level, title)
  } else if not is_indented
      and is_inside
      and not @paragraph.is_empty()
      and underline_level(content) is some(level) {
    @add_heading(level, @take_paragraph())
  } else if is_table_divider(content)
      and @paragraph.last() is some(above)
      and above.has('|')
      and @paragraph.pop() is some(header) {
    @leave_space()
    @add_cells(header, is_header: true)
  } else if was_in_table and content.has('|') {
    @add_cells(content, is_header: false)
  } else if is_rule(content) {
    @leave_space()
    @add(:rule, "")
    @is_spaced = true
  } else if @paragraph.is_empty() and definition(content) is some((label, target)) {
    // If a label is defined twice, the first one counts.
    if not @references.has(label) { @references[label] = target }
  } else {
    @paragraph.push(content)
  }
}

fn Parser.add(edit self, kind: pages.BlockKind, content: Str) {
  rich = if kind is :code { RichText { text: content } } else { inline.parse(content, @references) }
  @page.add_block(kind, rich, @nesting.next_margin(), blank_rows: Int(@is_spaced))
  @is_spaced = false
}

fn Parser.add_heading(edit self, level: Int, title: Str) {
  @is_spaced = true
  @add(:heading(level), title)
  @is_spaced = true
}

fn Parser.add_cells(edit self, row: Str, is_header: Bool) {
  for column, text in cells(row) { @add(:cell(Cell { column, is_header }), text.trim()) }
  @is_in_table = true
}

fn Parser.take_paragraph(edit self) -> Text { @paragraph.take().join(" ") }

fn Parser.end_paragraph(edit self) {
  if not @paragraph.is_empty() { @add(:prose, @take_paragraph()) }
}

// An item's code is shown even if all of the item was hidden, as a link's definition is.
fn Parser.end_containers(edit self, kept: Size) {
  @end_paragraph()
  if @nesting.has_undrawn_code(kept) { @add(:prose, "") }
}

fn Parser.leave_space(edit self) {
  @end_paragraph()
  @is_spaced = true
}

fn is_run_of(content: Str, mark: u8) -> Bool { content.bytes.all(byte => byte == mark) }

fn opening_fence(content: Str) -> Str? {
  tildes = content.skip(0, "~")
  if tildes >= 3 and not is_banner(content[tildes..]) { return content[..tildes] }
  ticks = content.skip(0, "`")
  if ticks >= 3 and not content[ticks..].has('`') { content[..ticks] } else { none }
}

// Returns whether more tildes follow the words after a line's first tildes, as in `~~~ Hot ~~~`.
fn is_banner(rest: Str) -> Bool {
  rest.ends_with("~") or rest.trim_start_chars(banner_edge).has('~')
}

// Reads a line such as `## Title`, which may end with more # marks.
fn marked_heading(content: Str) -> (Int, Str)? {
  level = content.skip(0, "#")
  if level is not 1..=6 or content.get(level) != ' ' { return none }
  title = content[level..].trim()
  unclosed = title.trim_end_chars("#")
  (level, if unclosed.ends_with(" ") { unclosed.trim_end() } else { title })
}

// Reads a line such as `[label]: target`. A footnote is prose, and so is a line with a sentence or
// a plain word after the colon, such as `[F1]: Help`.
fn definition(content: Str) -> (Text, Text)? {
  (label, rest) = (try content.strip_prefix("[")).cut_text("]:")
  target = try inline.destination(try rest)
  if label.starts_with("^") or label.has(']') or target.find_in(address_marks) is none {
    return none
  }

  (inline.label_key(label), target)
}

// Returns whether this is the line under a table's header, such as `|---|:-:|`.
fn is_table_divider(content: Str) -> Bool {
  content.has('|')
    and content.bytes.all(byte => byte is '|' | '-' | ':' | ' ')
    and cells(content).all(cell => cell.has('-'))
}

// Splits a table's row at each bar that has no backslash before it.
fn cells(row: Str) -> List<Text> {
  var found = List<Text>()
  for part in row.trim_prefix("|").split('|') {
    if edit found.last() is some(last) and last.ends_with("\\") {
      _ = last.pop()
      last.add("|{part}")
    } else {
      found.push(part)
    }
  }

  if found.size > 1 and found.last() == "" { found.pop() }
  found
}

fn underline_level(content: Str) -> Int? {
  if content.size < min_underline { return none }
  if is_run_of(content, '=') { 1 } else if is_run_of(content, '-') { 2 } else { none }
}
