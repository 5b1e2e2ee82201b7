// The program's state, and what the user can do to it. This module knows nothing about the screen.
import ./corrections
import ./library { Library }
import ./links
import ./outline { Outline }
import ./query { Query }
import ./reader { Reader, Window }
import ./search { Found }

// While nothing has been typed, the list has the pages in place of results. `selected` is a place
// in whichever list that is. `reader` is the open page, which hides the list, and `history` has the
// pages whose links led to it. `outline` is that page's, and hides it. `notice` says what went
// wrong at the last key.
pub type App {
  pub readonly library: Library,
  pub readonly problem_count: Size,
  pub readonly typed: Text = "",
  pub readonly query: Query = Query {},
  pub readonly results: List<Found> = [],
  pub readonly suggestion: Text? = none,
  pub selected: Size = 0,
  pub reader: Reader? = none,
  pub readonly history: List<Reader> = [],
  pub outline: Outline? = none,
  pub notice: Text? = none,
}
  claim every found in @results { found.points_at_matches(@library, @query.wanted) }
  claim if @suggestion is some(suggested) {
    corrections.is_corrected(@library, @typed, @query, suggested)
  }

pub fn App.new(take library: Library, problem_count: Size = 0) -> App {
  App { library, problem_count }
}

pub fn App.is_browsing(self) -> Bool { @query.typed.is_empty() }

pub fn App.search_for(edit self, take typed: Text) {
  claim @typed == old typed
    and @query == query.parse(@typed)
    and @results == search.run(@library, @query)

  @query = query.parse(typed)
  @results = search.run(@library, @query)
  @suggestion = corrections.suggest(@library, typed, @query)
  (@typed, @selected) = (typed, 0)
}

pub fn App.accept_suggestion(edit self) {
  if @suggestion is some(corrected) { @search_for(corrected) }
}

pub fn App.open_selected(edit self, window: Window) {
  claim if not @is_browsing() and @results.get(@selected) is some(found) {
    @reader is some(open)
      and open.page == @library.sections[found.section].page
      and open.visible_focus() is some(focus)
      and focus.span.covers(found.opening)
      and open.shows_span(focus.span)
  }

  if @is_browsing() {
    if @selected < @library.pages.size { @reader = @reader_for(@selected, window) }
  } else if @results.get(@selected) is some(found) {
    indexed = @library.sections[found.section]
    var opened = @reader_for(indexed.page, window)
    opened.open_at(indexed.section.span, found.opening)
    @reader = opened
  }
}

fn App.reader_for(self, page: Size, window: Window) -> Reader {
  claim result.page == page and result.matches == search.matches_in_page(@library, @query, page)
  claim every number, section in @library.sections {
    if section.page == page {
      search.covers_matches(@library, number, @query.wanted, result.matches)
    }
  }

  Reader(page, @library.pages[page], search.matches_in_page(@library, @query, page), window)
}

// Returns the target of the link that has the focus, if that's on the screen.
pub fn App.focused_target(self) -> Str? {
  open = try @reader
  focus = try open.visible_focus()
  if focus.stop is :link { @library.pages[open.page].links[focus.number].target } else { none }
}

pub fn App.follow_link(edit self, window: Window) {
  (some(target), some(from)) = (@focused_target(), @reader?.page) else return
  destination = links.resolve(@library.pages, from, target) catch dead_end {
    @notice = match dead_end {
      :outside => "Outside these manuals: {target}"
      :missing => "No such page: {target}"
    }

    return
  }

  if not destination.is_exact { @notice = "No such heading: {target}" }
  @visit(destination.page, destination.offset, window)
}

pub fn App.open_outline(edit self) {
  open = @reader else return
  @outline = outline.of(@library, open)
  if @outline is none { @notice = "This page has no headings." }
}

// Closes the outline, and goes to its chosen heading as a link would.
pub fn App.go_to_chosen(edit self, window: Window) {
  closed = @outline.take() else return
  indexed = @library.sections[closed.headings[closed.chosen]]
  @visit(indexed.page, indexed.section.heading.start, window)
}

// Opens a page with `offset` on its top row, and keeps the one that was open for `go_back`.
fn App.visit(edit self, page: Size, offset: Size, window: Window) {
  var opened = @reader_for(page, window)
  opened.jump_to(offset)
  if replace(edit @reader, opened) is some(left) { @history.push(left) }
}

// Goes back along the last link, or to the search if there was none.
pub fn App.go_back(edit self) { @reader = @history.pop() }

pub fn App.close_page(edit self) { (@reader, @history) = (none, []) }

pub fn App.fit(edit self, window: Window) {
  if edit @reader is some(open) { open.fit(@library.pages[open.page], window) }
}
