// Breaks a page into rows of a given width. Rows refer to the page's text by offset, so a match
// can be found on the screen whatever the width is.
import extra/tui
import ./pages { Block, BlockKind, Margin, Page }
import ./words { Span }

pub type Width = Size where it >= 1

// A `decoration` is drawn but isn't part of the page's text, and so can't be searched for.
pub type Content = words(BlockKind, Span) | decoration(Text)
pub data Piece { column: Size, content: Content }

// The row that shows the text from `offset` on.
type Place { offset: Size, row: Size }

// `places` is in order of offset.
pub type Layout {
  pub readonly width: Width,
  pub readonly rows: List<List<Piece>> = [],
  places: List<Place> = [],
}

pub fn Layout.new(page: Page, width: Width) -> Layout {
  var layout = Layout { width }
  for block in page.blocks {
    if block.is_spaced and not layout.rows.is_empty() { layout.rows.push([]) }
    layout.add_block(page, block)
  }

  layout
}

// Returns the row that shows the byte at `offset`. A page with no text has only row 0.
pub fn Layout.row_of(self, offset: Size) -> Size {
  after = @places.partition_point(place => place.offset <= offset)
  if after == 0 { 0 } else { @places[after - 1].row }
}

// Returns where the text that's on or below `row` begins.
pub fn Layout.offset_of(self, row: Size) -> Size? {
  @places.first_where(place => place.row >= row)?.offset
}

fn Layout.add_block(edit self, page: Page, block: Block) {
  first = @rows.size

  // A long line of code wraps, since a match past the edge couldn't be seen.
  margin = if block.kind is :code {
    Margin { first: "{block.margin.first}▏ ", rest: "{block.margin.rest}↪ " }
  } else {
    block.margin
  }

  // On a narrow screen, the margin gives way to the text.
  left = min(margin.first.char_count(), @width / 2)
  room = @width - left
  @flow(page, block, first, left, room)
  match block.kind {
    :heading(level) if level <= 2 => {
      length = min(tui.display_width(page.text_at(block.span)), room)
      @decorate(@rows.size, left, (if level == 1 { "═" } else { "─" }).repeat(length))
    }
    :rule => @decorate(first, left, "─".repeat(room))
    :heading(_) | :prose | :code => {}
  }

  @add_margin(margin, first, left)
}

// Draws a margin beside every row from `first_row` on.
fn Layout.add_margin(edit self, margin: Margin, first_row: Size, columns: Size) {
  if columns == 0 { return }
  for row in first_row..@rows.size {
    @decorate(
      row,
      0,
      (if row == first_row { margin.first } else { margin.rest }).first_chars(columns),
    )
  }
}

// Wraps a block's text into a box whose top left is at `first_row` and `column`.
fn Layout.flow(edit self, page: Page, block: Block, first_row: Size, column: Size, width: Width) {
  wrapped = tui.wrap([tui.Run { text: page.text_at(block.span) }], width)
  var offset = block.span.start
  for number, runs in wrapped {
    span = Span { start: offset, end: offset + runs.sum(run => run.text.size) }
    @places.push(Place { offset, row: first_row + number })
    @put(first_row + number, Piece { column, content: :words(block.kind, span) })
    offset = span.end
  }

  @rows.grow_to(first_row + 1, [])
}

fn Layout.decorate(edit self, row: Size, column: Size, text: Str) {
  @put(row, Piece { column, content: :decoration(text) })
}

fn Layout.put(edit self, row: Size, take piece: Piece) {
  @rows.grow_to(row + 1, [])
  @rows[row].push(piece)
}
