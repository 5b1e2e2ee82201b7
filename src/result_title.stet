// A result's first row, which has its heading, its trail and its file.
import extra/tui { Run, Style }
import ./excerpts
import ./library { Library }
import ./query { Query }
import ./search { Found }
import ./styles
import ./trails

const trail_separator = " › "

// Returns the heading in this style, or else its page's title, then any trail, and then the file.
pub fn runs(
  library: Library,
  query: Query,
  found: Found,
  style: Style,
  columns: Size,
) -> List<Run> {
  page = library.page_of(found.section)
  text = library.heading_of(found.section)
  span = library.sections[found.section].section.heading
  var heading = styles.with_matches(text, span, style, found.matches_at(span))
  if text.is_empty() { heading.push(Run { text: page.title(), style }) }

  trail = trails.of(library.sections, found.section)
    .filter_map(above => trail_heading(library, query, above, columns))
  if trail.is_empty() { return heading + [muted("  {page.path}")] }

  with_trail(heading + [muted("  ")], trail, muted(" · {page.path}"), columns)
}

// Returns a heading with its matches marked, or none if it has no text. It may be huge, so what
// couldn't be seen in a row of `columns` is cut off first.
fn trail_heading(library: Library, query: Query, number: Size, columns: Size) -> List<Run>? {
  whole = library.heading_of(number)
  if whole.is_empty() { return none }
  text = tui.truncate(whole, columns)
  matches = search.matches_in_heading(library, query, number, text.size)
  styles.with_matches(text, library.sections[number].section.heading, styles.muted, matches)
}

// Puts the trail between `before` and `after`. The fewest outermost headings that make the row fit
// give way to an ellipsis, but never the nearest.
fn with_trail(before: [Run], trail: [List<Run>], after: Run, columns: Size) -> List<Run> {
  var dropped = 0
  loop {
    var kept = copy trail[dropped..]
    if dropped > 0 { kept.insert(0, [muted(excerpts.ellipsis)]) }
    row = before + kept.join([muted(trail_separator)]) + [after]
    dropped += 1
    if dropped == trail.size or tui.row_width(row) <= columns { return row }
  }
}

fn muted(text: Str) -> Run { Run { text, style: styles.muted } }
