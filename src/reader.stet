// An open page: how far it's scrolled, and which match or link has the focus.
import ./layout { Layout, Width }
import ./pages { Page }
import ./words { Span }

pub type Height = Size where it >= 1
pub data Window { width: Width, height: Height }

pub type Direction = forward | backward

// What the focus can rest on.
pub type Stop = found | link

// `number` is a place in the reader's `matches` or `links`.
pub data Focus { stop: Stop, number: Size, span: Span }

// `page` is a place in `Library.pages`, the spans are in order, and `top` is the first row shown.
pub type Reader {
  pub readonly page: Size,
  pub readonly matches: List<Span>,
  pub readonly links: List<Span>,
  pub readonly layout: Layout,
  pub readonly height: Height,
  pub readonly top: Size = 0,
  pub readonly focus: Focus? = none,
}

pub fn Reader.new(number: Size, page: Page, take matches: List<Span>, window: Window) -> Reader {
  claim result.page == number and result.matches == old matches

  links = page.links.map(link => link.span)
  Reader { page: number, matches, links, layout: Layout(page, window.width), height: window.height }
}

pub fn Reader.shows(self, offset: Size) -> Bool { @top <= @layout.row_of(offset) < @top + @height }

// Whether `span` starts in view, and ends there too unless it's taller than the window.
pub spec fn Reader.shows_span(self, span: Span) -> Bool {
  last = max(span.end - 1, span.start)
  @shows(span.start)
    and (@shows(last) or not 0 <= @layout.row_of(last) - @layout.row_of(span.start) < @height)
}

// Scrolls by this many rows, and stops at either end of the page.
pub fn Reader.scroll(edit self, rows: Int) { @top = (@top + rows).clamp(0, max(@last_top(), @top)) }

// Puts `offset` on the top row, even near the page's end, so that it's clear where a link has led.
pub fn Reader.jump_to(edit self, offset: Size) { @top = @layout.row_of(offset) }

fn Reader.scroll_to(edit self, offset: Size) { @top = min(@layout.row_of(offset), @last_top()) }

fn Reader.last_top(self) -> Size { max(@layout.rows.size - @height, 0) }

// Focuses on the match that covers `opening`, and shows it with its section's heading if both fit.
pub fn Reader.open_at(edit self, section: Span, opening: Span) {
  proved require any span in @matches { span.covers(opening) }
  claim @page == old @page
  claim @focus is some(focus) and focus.span.covers(opening) and @shows_span(focus.span)

  number = @matches.find_where(span => covers(span, opening))
    else panic("a result's match is one of its page's")
  @scroll_to(section.start)

  // A match that's barely on the screen would leave the rest of its passage below the edge.
  is_cramped = @layout.row_of(opening.start) >= @top + @height - @height / 4
  if is_cramped { @top = @top_for(opening) }
  @focus_on(Focus { stop: :found, number, span: @matches[number] })
}

fn covers(outer: Span, inner: Span) -> Bool {
  outer.start <= inner.start and inner.end <= outer.end
}

fn Reader.stops(self, stop: Stop) -> [Span] {
  if stop is :found { @matches } else { @links }
}

// Returns the focus, unless the user has scrolled away from it.
pub fn Reader.visible_focus(self) -> Focus? {
  if @focus is some(focus) and @shows(focus.span.start) { focus } else { none }
}

// Returns where the user is in the page: at the focus if it's in view, or else at the window's top.
pub fn Reader.reading_offset(self) -> Size {
  if @visible_focus() is some(focus) { focus.span.start } else { @layout.owner_of(@top) }
}

// Moves the focus to the next or previous stop of this kind, and goes around at the ends. If the
// focus isn't visible, it starts from what's on the screen.
pub fn Reader.hop(edit self, stop: Stop, direction: Direction) {
  claim if not @stops(stop).is_empty() {
    @focus is some(focus) and @stops(stop).has(focus.span) and @shows_span(focus.span)
  }

  stops = @stops(stop)
  if stops.is_empty() { return }
  next = match (@visible_focus(), direction) {
    (some(focus), :forward) if focus.stop == stop => focus.number + 1
    (some(focus), :backward) if focus.stop == stop => focus.number - 1
    (some(focus), :forward) => stops.find_where(span => span.end > focus.span.start) else 0
    (some(focus), :backward) => stops.find_last_where(span => span.start < focus.span.end) else -1
    (none, :forward) => stops.find_where(span => @layout.row_of(span.start) >= @top) else 0
    (none, :backward) =>
      stops.find_last_where(span => @layout.row_of(span.start) < @top + @height) else -1
  }

  number = next.floor_mod(stops.size)
  @focus_on(Focus { stop, number, span: stops[number] })
}

fn Reader.focus_on(edit self, focus: Focus) {
  claim @focus == focus and @shows_span(focus.span)

  @focus = focus
  is_whole = @shows(focus.span.start) and @shows(last_byte(focus.span))
  if not is_whole { @top = @top_for(focus.span) }
}

fn last_byte(span: Span) -> Size { max(span.end - 1, span.start) }

// Returns the `top` that puts `span` a quarter of the way down, with some of what leads up to it,
// or higher if that's what it takes to show all of it.
fn Reader.top_for(self, span: Span) -> Size {
  claim result <= @layout.row_of(span.start) < result + @height

  row = @layout.row_of(span.start)
  last_row = @layout.row_of(last_byte(span))
  bottom = if row < last_row < row + @height { last_row } else { row }
  max(min(row - @height / 4, @last_top()), max(bottom - @height + 1, 0))
}

// Keeps the same text in view when the window changes.
pub fn Reader.fit(edit self, page: Page, window: Window) {
  claim @height == window.height and @layout.width == window.width
  claim if (old self).visible_focus() is some(focus) { @visible_focus() == focus }

  if window.width == @layout.width and window.height == @height { return }
  offset = @layout.offset_of(@top) else page.text.size
  visible = @visible_focus()
  (@layout, @height) = (Layout(page, window.width), window.height)
  @scroll_to(offset)
  if visible is some(focus) { @focus_on(focus) }
}
