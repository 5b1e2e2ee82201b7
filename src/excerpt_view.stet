// Styles and wraps a result's excerpt for the screen.
import extra/tui { Run }
import ./app { App }
import ./excerpts { Excerpt }
import ./library { Library }
import ./pages { Page }
import ./query { Query }
import ./search { Found }
import ./styles
import ./words { Span }

// An excerpt is meant to take two rows, and wrapping wastes a little of each.
const rows_per_excerpt = 2
const wrapping_slack = 12

spec fn text_of(runs: [Run]) -> [u8] { runs.flat_map(run => run.text.bytes) }

// Whether `runs` read as one continuous piece of the result's section, around its quoted match.
spec fn are_piece_of(runs: [Run], library: Library, found: Found) -> Bool {
  library.sections.get(found.section) is some(indexed) and any piece: Span {
    indexed.section.span.covers(piece)
      and piece.covers(found.quoted)
      and text_of(runs) == excerpts.shown(library.text_of(indexed).bytes, piece)
  }
}

// Whether the result's quoted match is one of the query's, and `runs` have it as it's written.
spec fn have_match(runs: [Run], library: Library, query: Query, found: Found) -> Bool {
  search.is_match_in(library, found.section, query.wanted, found.quoted)
    and library.sections.get(found.section) is some(indexed)
    and library.text_of(indexed).bytes.slice(found.quoted.start, found.quoted.end) is some(written)
    and text_of(runs).contains(written)
}

// Returns the excerpt of the result at `place`, wrapped to `width`.
pub fn rows(app: App, place: Size, width: Size) -> List<List<Run>> {
  claim are_piece_of(result.flatten(), app.library, app.results[place])
  claim have_match(result.flatten(), app.library, app.query, app.results[place])

  found = app.results[place]
  page = app.library.page_of(found.section)
  section = app.library.sections[found.section].section
  columns = rows_per_excerpt * max(width - wrapping_slack, 0)
  excerpt = excerpts.around(page, section.span, found.quoted, columns)
  runs = excerpt_runs(page, excerpt, found)
  wrapped = tui.wrap(runs, width)

  // The terminal library says that it keeps the text, here and in styling, but doesn't prove it.
  if joined(wrapped.flatten()) != joined(runs) { panic("wrapping keeps the text") }
  proof search.is_in_one_block(app.library, found.section, app.query.wanted, found.quoted)
  proof excerpts.shown_has(page.text.bytes, excerpt.span, found.quoted)
  wrapped
}

fn excerpt_runs(page: Page, excerpt: Excerpt, found: Found) -> List<Run> {
  proved require excerpt.span.end < page.text.size
    and excerpt.text.bytes == page.text.bytes[excerpt.span.start..excerpt.span.end]
  claim text_of(result) == excerpts.shown(page.text.bytes, excerpt.span)

  marked =
    styles.with_matches(excerpt.text, excerpt.span, styles.plain, found.matches_at(excerpt.span))
  if joined(marked) != excerpt.text { panic("styling keeps the text") }

  ellipsis = Run { text: excerpts.ellipsis, style: styles.muted }
  var runs = List<Run>()
  if not page.starts_block(excerpt.span.start) { runs.push(ellipsis) }
  spec lead = text_of(runs)
  for done, run in marked {
    invariant text_of(runs) == lead + excerpts.with_breaks(text_of(marked[..done]))

    proof excerpts.replace_marks_breaks(run.text.bytes)
    runs.push(Run { ..run, text: run.text.replace("\n", excerpts.block_break) })
  }

  if not page.ends_block(excerpt.span.end) { runs.push(ellipsis) }
  runs
}

fn joined(runs: [Run]) -> Text {
  claim result.bytes == text_of(runs)

  var text = ""
  for run in runs { text.add(run.text) }
  text
}
