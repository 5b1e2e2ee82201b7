// A manual page once its markup has been read.
import ./words { Span }

// A table is a run of cells, row by row, and begins with its header.
pub data Cell { column: Size, is_header: Bool }

// A `verbatim` block is a text file's paragraph, which keeps the lines that it was written on.
pub type BlockKind = heading(level: Int) | prose | verbatim | code | rule | cell(Cell)

// The bullets, numbers and quote bars to the left of a block's first row, and of its other rows.
// `first` is blank where the `fault_numbers` go.
pub data Margin { first: Text = "", rest: Text = "", fault_numbers: List<FaultNumber> = [] }

// A list's marker such as "101. ". It's drawn in the margin, but it's also the start of its block's
// text, so that it can be found.
pub data FaultNumber { column: Size, marker: Text }

fn Margin.fault_number_text(self) -> Text { @fault_numbers.map(number => number.marker).join("") }

// A heading, a paragraph, a table's cell or one line of code. `blank_rows` go above it.
pub data Block { kind: BlockKind, span: Span, margin: Margin, blank_rows: Size }

// Returns where a block's text is, apart from the fault numbers in its margin.
pub fn Block.content(self) -> Span {
  Span { start: @span.start + @margin.fault_number_text().size, end: @span.end }
}

// One line of a verbatim block. The spaces of its indent aren't in the text.
pub data Line { span: Span, indent: Size }

pub data Look { is_strong: Bool = false, is_emphasized: Bool = false, is_code: Bool = false }
pub data Marked { span: Span, look: Look }

// `target` is as the page wrote it, such as ../pump.md#priming.
pub data Link { span: Span, target: Text }

// One block's content. Its spans count from the start of `text`, and are in order and apart.
pub data RichText {
  text: Text,
  marks: List<Marked> = [],
  links: List<Link> = [],
  lines: List<Line> = [],
}

// A heading and all that follows it, up to the next heading of any level. The text above a page's
// first heading is a section whose `heading` is empty, and which has no `level`.
pub data Section { heading: Span, span: Span, level: Int? }

// `text` is what a reader sees, with no markup, and with a line break after each block and nowhere
// else. Every Span in a page is a part of it, so one offset names a place for both the search and
// the screen.
pub type Page {
  pub readonly path: Text,
  pub readonly text: Text = "",
  pub readonly blocks: List<Block> = [],
  pub readonly sections: List<Section> = [],
  pub readonly marks: List<Marked> = [],
  pub readonly links: List<Link> = [],
  pub readonly lines: List<Line> = [],
}
  // No text is outside a block, or outside a section where no search would find it.
  claim are_lines_of(@text, @blocks.map(block => block.span))
  claim are_lines_of(@text, @sections.map(section => section.span))

  // A section starts with its heading, which shares no block with its body.
  claim every section in @sections {
    section.heading.start == section.span.start
      and section.heading.end <= section.span.end < @text.size
      and (section.heading.start == section.heading.end or @text[section.heading.end] == '\n')
  }

// Whether `text` is just what's at `spans`, in order, with a line break after each.
spec fn are_lines_of(text: Str, spans: [Span]) -> Bool {
  text.size == (if spans.last() is some(last) { last.end + 1 } else { 0 })
    and every place, span in spans {
      span.start == (if place == 0 { 0 } else { spans[place - 1].end + 1 })
        and span.end < text.size
        and text[span.end] == '\n'
    }
}

pub fn Page.new(path: Str) -> Page { Page { path } }

pub fn Page.text_at(self, span: Span) -> Str { @text[span.start..span.end] }

pub fn Page.starts_block(self, at: Size) -> Bool { at == 0 or @text[at - 1] == '\n' }

pub fn Page.ends_block(self, at: Size) -> Bool { @text[at] == '\n' }

// Returns where the block that holds `at` starts, or for a cell, where its table's row does.
pub fn Page.line_start(self, at: Size) -> Size {
  number = @blocks.partition_point(block => block.span.end < at)
  first = if @blocks[number].kind is :cell(cell) { number - cell.column } else { number }
  @blocks[first].span.start
}

// Returns the first heading, or the file's path if there's none.
pub fn Page.title(self) -> Str {
  first = @sections.first_where(section => section.heading.start < section.heading.end)
  if first is some(section) { @text_at(section.heading) } else { @path }
}

pub fn Page.add_block(
  edit self,
  kind: BlockKind,
  content: RichText,
  take margin: Margin,
  blank_rows: Size,
) {
  claim @text.bytes
    == old @text.bytes + (old margin).fault_number_text().bytes + content.text.bytes + ['\n']

  // A heading starts a section, and nothing else does but the page's top.
  claim @sections.size == old @sections.size + Int(kind is :heading(_) or old @text.is_empty())
  claim if kind is :heading(level) {
    @sections.last() is some(last)
      and last.heading == Span { start: old @text.size, end: @text.size - 1 }
      and last.level == level
  }

  numbers = margin.fault_number_text()
  offset = @text.size + numbers.size
  span = Span { start: @text.size, end: offset + content.text.size }
  @text.add("{numbers}{content.text}\n")
  @blocks.push(Block { kind, span, margin, blank_rows })
  for mark in content.marks {
    @marks.push(Marked { ..mark, span: mark.span.moved(offset) })
  }

  for link in content.links { @links.push(Link { ..link, span: link.span.moved(offset) }) }
  for line in content.lines { @lines.push(Line { ..line, span: line.span.moved(offset) }) }

  if kind is :heading(level) {
    @sections.push(Section { heading: span, span, level })
  } else if edit @sections.last() is some(section) {
    section.span = Span { start: section.span.start, end: span.end }
  } else {
    @sections.push(Section { heading: Span { start: 0, end: 0 }, span, level: none })
  }
}
