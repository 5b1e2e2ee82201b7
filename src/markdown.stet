// Reads Markdown's blocks, a line at a time. Anything that it doesn't know is kept as prose, so no
// file is refused and its words can always be found.
import ./html
import ./inline
import ./line_kinds { Above, Fence, LineKind }
import ./nesting { Line, Nesting }
import ./pages { Cell, Page, RichText }
import ./source_lines

type Parser {
  page: Page,
  references: inline.References,
  // The lines that haven't been read yet.
  rest: [Text],
  // The lines of the paragraph that's being read.
  paragraph: List<Text> = [],
  is_in_table: Bool = false,
  html: html.Finder = html.Finder.new(),
  nesting: Nesting = Nesting.new(),
  // Whether the next block gets a blank row above it.
  is_spaced: Bool = false,
}

pub fn parse(path: Str, source: Str) -> Page {
  lines = source_lines.split(source)
  body = lines[front_matter_size(lines)..]

  // A link may come before its definition, so a page that has any is read again.
  var parser = read_all(path, body, Map())
  if not parser.references.is_empty() { parser = read_all(path, body, take parser.references) }
  take parser.page
}

fn read_all(path: Str, lines: [Text], take references: inline.References) -> Parser {
  var parser = Parser { page: Page(path), references, rest: lines }
  while not parser.rest.is_empty() { parser.read_line() }
  parser.end_containers(kept: 0)
  parser
}

// Returns how many lines at the top are settings for a site generator. A page may also start with a
// rule, so each line has to look like YAML.
fn front_matter_size(lines: [Text]) -> Size {
  if lines.size < 3 or lines[0] != "---" { return 0 }
  if not is_setting(lines[1]) or lines[1].cut(':').0.has(' ') { return 0 }

  var can_list = false
  for number, line in lines[1..] {
    if line is "---" | "..." { return number + 2 }
    if line.starts_with("- ") or line == "-" {
      if not can_list { return 0 }
    } else if line.get(0) is not (none | some(' ' | '#' | ']' | '}')) {
      if not is_setting(line) { return 0 }
      can_list = line.ends_with(":")
    }
  }

  0
}

fn is_setting(line: Str) -> Bool { line.contains(": ") or line.ends_with(":") }

// Reads the next line, along with the rest of any fence or HTML that it opens.
fn Parser.read_line(edit self) {
  var line = @nesting.strip(@take_lines(1)[0])
  @nesting.read_marks(edit line, is_in_paragraph: not @paragraph.is_empty())
  kind = line_kinds.of(line.content, @above(line))
  @is_in_table = false

  if kind is not :indented_code(_) and @html.lines_to_close(line.content, @rest) is some(count) {
    @enter(line)
    return @read_html(line.content, later: @take_lines(count))
  }

  if not kind.joins_paragraph() { @enter(line) }
  @read_content(kind)
}

fn Parser.take_lines(edit self, count: Size) -> [Text] {
  taken = @rest[..count]
  @rest = @rest[count..]
  taken
}

fn Parser.above(self, line: Line) -> Above {
  if line.opens_container() { return :other }
  is_inside = @nesting.continues(line)
  if @paragraph.last() is some(last) {
    return if is_inside { :paragraph(last) } else { :left_paragraph(last) }
  }

  if @is_in_table and is_inside { :table } else { :other }
}

// Ends the items and quotes that a line has left, and begins those that it opens.
fn Parser.enter(edit self, line: Line) {
  if @nesting.continues(line) { return }
  @end_containers(line.kept)
  @nesting.enter(line)
}

fn Parser.read_content(edit self, kind: LineKind) {
  match kind {
    :blank => @leave_space()
    :indented_code(code) => @add(:code, code)
    :fence(fence) => @read_fenced(fence)
    :heading(level, title) => @add_heading(level, title)
    :underline(level) => @add_heading(level, @take_paragraph())
    :rule => @add_rule()
    :table_divider => @start_table()
    :table_row(row) => @add_cells(row, is_header: false)
    :prose(text) | :more_prose(text) => @paragraph.push(text)
    // If a label is defined twice, the first one counts.
    :definition(label, target) => if not @references.has(label) { @references[label] = target }
  }
}

// Reads through the closing fence, or up to the first line that can't be inside this one.
fn Parser.read_fenced(edit self, fence: Fence) {
  @leave_space()
  while not @rest.is_empty() {
    line = @nesting.strip(@rest[0])
    if not @nesting.continues(line) or not fence.can_hold(line.content) { return }
    @rest = @rest[1..]
    if fence.is_closed_by(line.content) { return @leave_space() }
    @add(:code, fence.unindented(line.content))
  }
}

// HTML runs to its closing line even if it leaves the item or the quote that it began in. Then
// nothing is taken off its lines, since an indent or a > may be part of what they say.
fn Parser.read_html(edit self, first: Str, later: [Text]) {
  is_inside = later.all(text => @nesting.continues(@nesting.strip(text)))
  @leave_space()
  @add(:code, first)
  for text in later {
    @add(:code, if is_inside { @nesting.strip(text).content } else { text[..] })
  }

  @leave_space()
}

fn Parser.add(edit self, kind: pages.BlockKind, content: Str) {
  rich = if kind is :code { RichText { text: content } } else { inline.parse(content, @references) }
  @page.add_block(kind, rich, @nesting.next_margin(), blank_rows: Int(@is_spaced))
  @is_spaced = false
}

fn Parser.add_heading(edit self, level: Int, title: Str) {
  @leave_space()
  @add(:heading(level), title)
  @leave_space()
}

fn Parser.add_rule(edit self) {
  @leave_space()
  @add(:rule, "")
  @leave_space()
}

fn Parser.start_table(edit self) {
  header = @paragraph.pop() else panic("a divider is under a paragraph")
  @leave_space()
  @add_cells(header, is_header: true)
}

fn Parser.add_cells(edit self, row: Str, is_header: Bool) {
  for column, text in line_kinds.cells(row) { @add(:cell(Cell { column, is_header }), text.trim()) }
  @is_in_table = true
}

fn Parser.take_paragraph(edit self) -> Text { @paragraph.take().join(" ") }

fn Parser.end_paragraph(edit self) {
  if not @paragraph.is_empty() { @add(:prose, @take_paragraph()) }
}

// An item's fault number is shown even if all of the item was hidden, as a link's definition is.
fn Parser.end_containers(edit self, kept: Size) {
  @end_paragraph()
  if @nesting.has_undrawn_fault_number(kept) { @add(:prose, "") }
}

fn Parser.leave_space(edit self) {
  @end_paragraph()
  @is_spaced = true
}
