// Breaks a page into rows of a given width. Rows refer to the page's text by offset, so a match
// can be found on the screen whatever the width is.
import extra/tui
import ./pages { Block, BlockKind, Cell, Margin, Page }
import ./words { Span }

pub type Width = Size where it >= 1

const column_gap = 2

// A table is stacked, one cell under another, rather than squeezed into columns narrower than this.
const min_column_width = 6

// A `decoration` is drawn but isn't part of the page's text, and so can't be searched for. A
// `fault_number` is, though it's drawn in the margin.
pub type Content = words(BlockKind, Span) | fault_number(Span) | decoration(Text)
pub data Piece { column: Size, content: Content }

// The row that shows the text from `offset` on.
type Place { offset: Size, row: Size }

// `places` is in order of offset.
pub type Layout {
  pub readonly width: Width,
  pub readonly rows: List<List<Piece>> = [],
  places: List<Place> = [],
}

pub fn Layout.new(page: Page, width: Width) -> Layout {
  var layout = Layout { width }
  var next = 0
  while page.blocks.get(next) is some(block) {
    if not layout.rows.is_empty() { layout.rows.grow_by(block.blank_rows, []) }
    if block.kind is :cell(_) {
      cells = table_at(page.blocks[next..])
      layout.add_table(page, cells)
      next += cells.size
    } else {
      layout.add_block(page, block)
      next += 1
    }
  }

  layout
}

// Returns the row that shows the byte at `offset`. A page with no text has only row 0.
pub fn Layout.row_of(self, offset: Size) -> Size {
  after = @places.partition_point(place => place.offset <= offset)
  if after == 0 { 0 } else { @places[after - 1].row }
}

// Returns where the text that's on or below `row` begins.
pub fn Layout.offset_of(self, row: Size) -> Size? {
  @places.first_where(place => place.row >= row)?.offset
}

// Returns an offset in the text that `row` belongs with. That's the text below a blank row, and the
// text above one that's only decoration, such as a heading's underline.
pub fn Layout.owner_of(self, row: Size) -> Size {
  is_blank = @rows.get(row) is some(pieces) and pieces.is_empty()
  if is_blank and @offset_of(row) is some(below) { return below }
  @places.last_where(place => place.row <= row)?.offset else 0
}

fn Layout.add_block(edit self, page: Page, block: Block) {
  // A long line of code wraps, since a match past the edge couldn't be seen.
  margin = if block.kind is :code {
    Margin { first: "{block.margin.first}▏ ", rest: "{block.margin.rest}↪ " }
  } else {
    block.margin
  }

  left = @margin_width(margin)
  room = @width - left
  first = @add_fault_numbers(page, block, left)
  if block.kind is :verbatim {
    for line in words.overlapping(page.lines, block.span, each => each.span) {
      @flow(page, block.kind, line.span, @rows.size, left, room, line.indent)
    }
  } else {
    @flow(page, block.kind, block.content(), first, left, room)
  }

  match block.kind {
    :heading(level) if level <= 2 => {
      length = min(tui.display_width(page.text_at(block.content())), room)
      @decorate(@rows.size, left, (if level == 1 { "═" } else { "─" }).repeat(length))
    }
    :rule => @decorate(first, left, "─".repeat(room))
    :heading(_) | :prose | :verbatim | :code | :cell(_) => {}
  }

  @add_margin(margin, first, left)
}

// Draws a block's fault numbers in a margin of this many columns, and returns the row on which its
// content starts. If they don't fit they go on the rows above, since a match mustn't be cut off.
fn Layout.add_fault_numbers(edit self, page: Page, block: Block, columns: Size) -> Size {
  row = @rows.size
  if block.margin.fault_numbers.any(number => number.column + number.marker.size > columns) {
    numbers = Span { start: block.span.start, end: block.content().start }
    @flow(page, :prose, numbers, row, 0, @width)
    return @rows.size
  }

  var offset = block.span.start
  for number in block.margin.fault_numbers {
    span = Span { start: offset, end: offset + number.marker.size }
    @places.push(Place { offset, row })
    @put(row, Piece { column: number.column, content: :fault_number(span) })
    offset = span.end
  }

  row
}

// Returns the cells of the table that `blocks` starts with.
fn table_at(blocks: [Block]) -> [Block] {
  others = blocks[1..].find_where(block => block.blank_rows > 0 or block.kind is not :cell(_))
  if others is some(count) { blocks[..count + 1] } else { blocks }
}

fn cell_of(block: Block) -> Cell {
  :cell(cell) = block.kind else panic("a table has only cells")
  cell
}

fn Layout.add_table(edit self, page: Page, cells: [Block]) {
  margin = cells[0].margin
  left = @margin_width(margin)
  widths = column_widths(page, cells, @width - left) else return @stack_cells(page, cells)

  first = @add_fault_numbers(page, cells[0], left)
  var row = first, column = left
  for number, block in cells {
    cell = cell_of(block)
    if number > 0 and cell.column == 0 {
      if cell_of(cells[number - 1]).is_header {
        @decorate(
          @rows.size,
          left,
          widths.map(width => "─".repeat(width)).join(" ".repeat(column_gap)),
        )
      }

      (row, column) = (@rows.size, left)
    }

    @flow(page, block.kind, block.content(), row, column, widths[cell.column])
    column += widths[cell.column] + column_gap
  }

  @add_margin(margin, first, left)
}

fn Layout.stack_cells(edit self, page: Page, cells: [Block]) {
  for number, block in cells {
    if number > 0 and cell_of(block).column == 0 { @rows.push([]) }
    @add_block(page, block)
  }
}

// Narrows the widest columns until the table fits. Returns none if it can't.
fn column_widths(page: Page, cells: [Block], room: Size) -> List<Size>? {
  var wanted = List<Size>()
  for block in cells {
    column = cell_of(block).column
    wanted.grow_to(column + 1, 1)
    wanted[column] = max(wanted[column], tui.display_width(page.text_at(block.content())))
  }

  gaps = column_gap * (wanted.size - 1)
  for limit in reverse min_column_width..=room {
    if wanted.sum(width => min(Int(width), limit)) + gaps <= room {
      return wanted.map(width => min(width, limit))
    }
  }

  none
}

// On a narrow screen, the margin gives way to the text, which keeps more than half.
fn Layout.margin_width(self, margin: Margin) -> Size {
  min(margin.first.char_count(), (@width - 1) / 2)
}

// Draws a margin beside every row from `first_row` on. It's drawn first, or it would cover a fault
// number.
fn Layout.add_margin(edit self, margin: Margin, first_row: Size, columns: Size) {
  if columns == 0 { return }
  for row in first_row..@rows.size {
    marks = (if row == first_row { margin.first } else { margin.rest }).first_chars(columns)
    @rows[row].insert(0, Piece { column: 0, content: :decoration(marks) })
  }
}

// Wraps the text at `whole`, with `indent` spaces before it, into a box whose top left is at
// `first_row` and `column`.
fn Layout.flow(
  edit self,
  page: Page,
  kind: BlockKind,
  whole: Span,
  first_row: Size,
  column: Size,
  width: Width,
  indent: Size = 0,
) {
  wrapped = tui.wrap([tui.Run { text: "{" ".repeat(indent)}{page.text_at(whole)}" }], width)
  var offset = whole.start, indent_left = indent
  for number, runs in wrapped {
    size = runs.sum(run => run.text.size)
    spaces = min(indent_left, size)
    span = Span { start: offset, end: offset + size - spaces }
    @places.push(Place { offset, row: first_row + number })
    @put(first_row + number, Piece { column: column + spaces, content: :words(kind, span) })
    (offset, indent_left) = (span.end, indent_left - spaces)
  }

  // The outline can lead to a heading that has no text.
  if wrapped.is_empty() and kind is :heading(_) { @places.push(Place { offset, row: first_row }) }
  @rows.grow_to(first_row + 1, [])
}

fn Layout.decorate(edit self, row: Size, column: Size, text: Str) {
  @put(row, Piece { column, content: :decoration(text) })
}

fn Layout.put(edit self, row: Size, take piece: Piece) {
  @rows.grow_to(row + 1, [])
  @rows[row].push(piece)
}
