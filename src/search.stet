// Finds the sections that answer a query, and puts the best first.
part proofs/search

import ./counts
import ./index { Phrase }
import ./library { Library, found_is_written, spans_are_in_order, written_is_found }
import ./lookups {
  Lookup, are_all_between, are_from, has_match_at, is_between, look_up, matches_between, phrases_of,
}
import ./moves
import ./ordering { group_of, terms_in_trail, trail_covers, trail_has_more }
import ./passages { Match }
import ./query { Query }
import ./scoring
import ./slots
import ./words { Span }

// What it takes to find every wanted phrase in a listed section. Results come in this order,
// whatever their scores.
pub type Group = heading | heading_and_trail | body

// - `section`: a place in `Library.sections`.
// - `trail_terms`: how many of the wanted phrases its trail has, which settles a tie in the score.
// - `matches`: where its own are in the page, in order.
// - `opening`: the match to open the page at.
// - `quoted`: the match to build the excerpt around. A result shows its heading anyway, so this is
//   in the body if any is.
pub data Found {
  section: Size,
  group: Group,
  score: Int,
  trail_terms: Size,
  matches: List<Span>,
  opening: Span,
  quoted: Span,
}

// Returns its matches that share some text with `span`.
pub fn Found.matches_at(self, span: Span) -> [Span] {
  words.overlapping(@matches, span, each => each)
}

// A section needs a match of its own to show, so a query that only excludes has no answers.
spec fn answers(library: Library, number: Int, query: Query) -> Bool {
  opaque
  library.sections.get(number) is some(section)
    and (any phrase in query.wanted { library.has_match(section, phrase) })
    and (every phrase in query.wanted {
      library.has_match(section, phrase) or library.trail_has_match(number, phrase)
    })
    and (every phrase in query.excluded {
      not library.has_match(section, phrase) and not library.trail_has_match(number, phrase)
    })
}

// Whether `span` is inside this section, and matches one of the phrases.
pub spec fn is_match_in(library: Library, section: Int, phrases: [Phrase], span: Span) -> Bool {
  library.sections.get(section) is some(indexed)
    and indexed.section.span.covers(span)
    and any phrase in phrases { slots.is_match(library.text_of(indexed), phrase, span) }
}

// Whether a result is opened at a real match, and its excerpt is built around one that's marked.
pub spec fn Found.points_at_matches(self, library: Library, phrases: [Phrase]) -> Bool {
  opaque
  is_match_in(library, @section, phrases, @opening)
    and is_match_in(library, @section, phrases, @quoted)
    and is_inside_any(@matches, @quoted)
}

pub spec fn is_inside_any(spans: [Span], span: Span) -> Bool {
  any outer in spans { outer.covers(span) }
}

pub fn run(library: Library, query: Query) -> List<Found> {
  claim every number in 0..library.sections.size {
    result.any(found => found.section == number) == answers(library, number, query)
  }

  claim result.all_distinct(found => found.section)
  claim every found in result { found.points_at_matches(library, query.wanted) }
  claim every found in result {
    counts.is_score_of(library, found.section, query.wanted, found.score)
  }

  claim ordering.whole_headings_are_first(library, query.wanted, result)
  claim ordering.bodies_are_last(library, query.wanted, result)
  claim ordering.moved_matches_are_higher(library, query.wanted, result)
  claim ordering.fuller_trails_are_higher(library, query.wanted, result)
  claim ordering.groups_go_by_score(library, query.wanted, result)

  var results = unranked(library, query)
  proof keys_follow_the_rules(library, query.wanted, results)
  results.sort_by(found => (Int(found.group), -found.score, -found.trail_terms, found.section))
  results
}

// Returns the sections that answer the query, in the order of the files.
fn unranked(library: Library, query: Query) -> List<Found> {
  claim every number in 0..library.sections.size {
    result.any(found => found.section == number) == answers(library, number, query)
  }

  claim result.all_distinct(found => found.section)
  claim every found in result { found.is_right(library, query.wanted) }

  wanted = query.wanted.map(phrase => look_up(library, phrase))
  excluded = query.excluded.map(phrase => look_up(library, phrase))
  var results = List<Found>()
  for number in 0..library.sections.size {
    invariant every found in results {
      found.section < number and found.is_right(library, query.wanted)
    }

    // The sections so far are listed just if they answer the query.
    invariant every earlier in 0..number {
      results.any(found => found.section == earlier) == answers(library, earlier, query)
    }

    proof lookups_give_the_answer(library, number, query, wanted, excluded)
    if is_listed(number, wanted, excluded) { results.push(assess(library, number, wanted)) }
  }

  results
}

spec fn Found.is_right(self, library: Library, phrases: [Phrase]) -> Bool {
  opaque
  @group == group_of(library, @section, phrases)
    and @trail_terms == terms_in_trail(library, @section, phrases)
    and @points_at_matches(library, phrases)
    and counts.is_score_of(library, @section, phrases, @score)
}

// Returns where the wanted phrases are in one page, in order, whichever sections they're in.
pub fn matches_in_page(library: Library, query: Query, page: Size) -> List<Span> {
  claim every number, section in library.sections {
    if section.page == page { covers_matches(library, number, query.wanted, result) }
  }

  claim every span in result {
    any number, section in library.sections {
      section.page == page and starts_with_match(library, number, query.wanted, span)
    }
  }

  wanted = query.wanted.map(phrase => look_up(library, phrase))
  prove phrases_of(wanted) == query.wanted
  var spans = List<Span>()
  for done, section in library.sections {
    if section.page == page { spans.append(matches_in_section(library, done, wanted)) }
  }

  spans
}

// Returns the matches that start in the first `size` bytes of a section's heading, which may
// overlap. It looks no further, since this is asked for each row on the screen.
pub fn matches_in_heading(library: Library, query: Query, number: Size, size: Size) -> List<Span> {
  indexed = library.sections[number]
  var spans = List<Span>()
  for position in indexed.first..indexed.body {
    if library.span_of(position, 1).start - indexed.section.heading.start >= size { break }
    for phrase in query.wanted {
      if library.index.is_at(phrase, position) {
        spans.push(library.span_of(position, phrase.size))
      }
    }
  }

  spans
}

// Whether each match in the section is inside one of `spans`.
pub spec fn covers_matches(
  library: Library,
  section: Int,
  phrases: [Phrase],
  spans: [Span],
) -> Bool {
  every span: Span {
    if is_match_in(library, section, phrases, span) { is_inside_any(spans, span) }
  }
}

spec fn starts_with_match(library: Library, section: Int, phrases: [Phrase], span: Span) -> Bool {
  any first: Span {
    first.start == span.start and is_match_in(library, section, phrases, first)
  }
}

fn matches_in_section(library: Library, number: Size, wanted: [Lookup]) -> List<Span> {
  proved require are_from(library, wanted)
  claim covers_matches(library, number, phrases_of(wanted), result)
  claim every span in result { starts_with_match(library, number, phrases_of(wanted), span) }

  section = library.sections[number]
  matches = matches_between(library, wanted, section.first, section.end)
  proof are_real(library, number, wanted, matches)
  proof none_is_missed(library, number, wanted, matches)
  merged(matches)
}

fn is_listed(section: Size, wanted: [Lookup], excluded: [Lookup]) -> Bool {
  wanted.any(lookup => lookup.is_in[section])
    and wanted.all(lookup => lookup.is_in[section] or lookup.is_in_trail[section])
    and not excluded.any(lookup => lookup.is_in[section] or lookup.is_in_trail[section])
}

fn group_for(section: Size, wanted: [Lookup]) -> Group {
  if wanted.all(lookup => lookup.is_in_heading[section]) { return :heading }
  is_answered = wanted.any(lookup => lookup.is_in_heading[section])
    and wanted.all(lookup => lookup.is_in_heading[section] or lookup.is_in_trail[section])
  if is_answered { :heading_and_trail } else { :body }
}

// Joins matches that overlap, as when two terms fit the same word, so that each is visited once.
fn merged(matches: [Match]) -> List<Span> {
  proved require every place in 1..matches.size {
    matches[place - 1].span.start <= matches[place].span.start
  }

  claim every found in matches { is_inside_any(result, found.span) }
  claim every span in result {
    any found in matches { found.span.start == span.start }
  }

  claim every place in 1..result.size { result[place - 1].end <= result[place].start }

  var spans = List<Span>()
  for done, found in matches {
    invariant if spans.last() is some(last) {
      done > 0 and last.start <= matches[done - 1].span.start
    }

    if edit spans.last() is some(last) and found.span.start < last.end {
      last = Span { start: last.start, end: max(last.end, found.span.end) }
    } else {
      spans.push(found.span)
    }
  }

  spans
}

fn assess(library: Library, number: Size, wanted: [Lookup]) -> Found {
  proved require are_from(library, wanted)
  claim result.section == number and result.is_right(library, phrases_of(wanted))

  section = library.sections[number]
  heading = matches_between(library, wanted, section.first, section.body)
  body = matches_between(library, wanted, section.body, section.end)
  reading = scoring.weigh(library, number, wanted, heading, body)
  group = group_for(number, wanted)
  prove every term, lookup in wanted { phrases_of(wanted)[term] == lookup.phrase }
  prove group == group_of(library, number, phrases_of(wanted))
  proof trail_terms_are_counted(library, number, wanted)
  proof are_real(library, number, wanted, heading + body)

  // A listed section has a match of its own, so if its body has none, its heading does.
  quoted = if reading.passage.is_empty() { heading[0].span } else { reading.passage[0].span }
  Found {
    section: number,
    group,
    score: reading.score,
    trail_terms: wanted.count(lookup => lookup.is_in_trail[number]),
    matches: merged(heading + body),
    opening: if group is :body { quoted } else { heading[0].span },
    quoted,
  }
}
