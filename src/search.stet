// Finds the sections that answer a query, and puts the best first.
import ./index { Index, Phrase }
import ./library { IndexedSection, Library, index_agrees_with_text }
import ./passages { Match }
import ./query { Query }
import ./ranking { Shape, Tally }
import ./words { Span }

// - `section`: a place in `Library.sections`.
// - `is_all_in_heading`: whether its heading has every wanted phrase, which outranks any score.
// - `matches`: where they are in the page, in order.
// - `opening`: the match to open the page at.
// - `quoted`: the match to build the excerpt around. A result shows its heading anyway, so this is
//   in the body if any is.
pub data Found {
  section: Size,
  is_all_in_heading: Bool,
  score: Int,
  matches: List<Span>,
  opening: Span,
  quoted: Span,
}

// A query that only excludes has no answers, since there would be no match to show.
spec fn answers(library: Library, section: IndexedSection, query: Query) -> Bool {
  not query.wanted.is_empty()
    and (every phrase in query.wanted { library.has_match(section, phrase) })
    and (every phrase in query.excluded { not library.has_match(section, phrase) })
}

spec fn heading_has_all(library: Library, section: Size, query: Query) -> Bool {
  library.sections.get(section) is some(indexed)
    and every phrase in query.wanted { library.heading_has_match(indexed, phrase) }
}

pub fn run(library: Library, query: Query) -> List<Found> {
  claim every number, section in library.sections {
    result.any(found => found.section == number) == answers(library, section, query)
  }

  // A heading with the whole query is never below one that lacks some of it.
  claim every place, found in result {
    every above in result[..place] {
      if heading_has_all(library, found.section, query) {
        heading_has_all(library, above.section, query)
      }
    }
  }

  // Otherwise the higher score comes first, and then the earlier section.
  claim every place in 1..result.size {
    (above, below) = (result[place - 1], result[place])
    if heading_has_all(library, above.section, query)
        == heading_has_all(library, below.section, query) {
      above.score > below.score or (above.score == below.score and above.section <= below.section)
    }
  }

  wanted = query.wanted.map(phrase => look_up(library, phrase))
  excluded = query.excluded.map(phrase => look_up(library, phrase))
  var results = List<Found>()
  for number in 0..library.sections.size {
    invariant every found in results {
      found.section < number
        and found.is_all_in_heading == heading_has_all(library, found.section, query)
    }

    if is_listed(number, wanted, excluded) { results.push(assess(library, number, wanted)) }
  }

  results.sort_by(found => (not found.is_all_in_heading, -found.score, found.section))
  results
}

// Returns where the wanted phrases are in one page, in order, whichever sections they're in.
pub fn matches_in_page(library: Library, query: Query, page: Size) -> List<Span> {
  wanted = query.wanted.map(phrase => look_up(library, phrase))
  var spans = List<Span>()
  for section in library.sections {
    if section.page != page { continue }
    spans.append(merged(matches_between(library, wanted, section.first, section.end)))
  }

  spans
}

fn is_listed(section: Size, wanted: [Lookup], excluded: [Lookup]) -> Bool {
  not wanted.is_empty()
    and wanted.all(lookup => lookup.is_in[section])
    and not excluded.any(lookup => lookup.is_in[section])
}

// The positions at which a phrase starts, and whether it's in each section and in its heading.
type Lookup {
  phrase: Phrase,
  starts: List<Size>,
  is_in: List<Bool>,
  is_in_heading: List<Bool>,
  rarity: Size,
}

fn look_up(library: Library, phrase: Phrase) -> Lookup {
  claim result.is_in.size == library.sections.size
  claim result.is_in_heading.size == library.sections.size
  claim every number, section in library.sections {
    result.is_in[number] == library.has_match(section, phrase)
      and result.is_in_heading[number] == library.heading_has_match(section, phrase)
  }

  prove every number, section in library.sections {
    library.has_match(section, phrase)
        == (any start in section.first..section.end { library.index.has_phrase_at(phrase, start) })
      and library.heading_has_match(section, phrase)
        == (any start in section.first..section.body { library.index.has_phrase_at(phrase, start) })
  } by {
    index_agrees_with_text(library, number, phrase)
  }

  starts = library.index.find(phrase)
  is_in = library.sections.map(section => has_start_in(starts, section.first, section.end))
  is_in_heading = library.sections.map(section => has_start_in(starts, section.first, section.body))
  rarity = ranking.rarity(is_in.count(has => has), is_in.size)
  Lookup { phrase, starts, is_in, is_in_heading, rarity }
}

fn has_start_in(starts: [Size], first: Size, end: Size) -> Bool {
  claim if starts.is_sorted() { result == starts.any(start => first <= start < end) }

  next = starts.partition_point(start => start < first)
  next < starts.size and starts[next] < end
}

fn Lookup.starts_between(self, first: Size, end: Size) -> [Size] {
  from = @starts.partition_point(start => start < first)
  @starts[from..@starts.partition_point(start => start < end)]
}

fn Lookup.weight_at(self, index: Index, start: Size) -> Size {
  last = @phrase.size - 1
  is_whole = index.word_at(start + last) == @phrase[last].key
  if is_whole { ranking.whole_weight } else { ranking.partial_weight }
}

// Returns the matches that start at the positions `first..end`, in order.
fn matches_between(library: Library, wanted: [Lookup], first: Size, end: Size) -> List<Match> {
  var matches = List<Match>()
  for term, lookup in wanted {
    for position in lookup.starts_between(first, end) {
      weight = lookup.weight_at(library.index, position)
      span = library.span_of(position, lookup.phrase.size)
      matches.push(Match { term, position, weight, span })
    }
  }

  matches.sort_by_int(found => found.position)
  matches
}

// Joins matches that overlap, as when two terms fit the same word, so that each is visited once.
fn merged(matches: [Match]) -> List<Span> {
  var spans = List<Span>()
  for found in matches {
    if edit spans.last() is some(last) and found.span.start < last.end {
      last = Span { start: last.start, end: max(last.end, found.span.end) }
    } else {
      spans.push(found.span)
    }
  }

  spans
}

// Counts a word once, however many of the matches it's in. They have to be in order.
fn words_covered(matches: [Match], wanted: [Lookup]) -> Size {
  var count = 0, covered_to = 0
  for found in matches {
    end = found.position + wanted[found.term].phrase.size
    if end <= covered_to { continue }
    count += end - max(found.position, covered_to)
    covered_to = end
  }

  count
}

fn weight_of(matches: [Match], term: Size) -> Size {
  matches.sum(found => if found.term == term { Int(found.weight) } else { 0 })
}

fn assess(library: Library, number: Size, wanted: [Lookup]) -> Found {
  claim result.section == number
  claim result.is_all_in_heading == wanted.all(lookup => lookup.is_in_heading[number])

  section = library.sections[number]
  heading = matches_between(library, wanted, section.first, section.body)
  body = matches_between(library, wanted, section.body, section.end)
  terms = List.filled_by(wanted.size, term => passages.Term {
    rarity: wanted[term].rarity,
    is_in_heading: wanted[term].is_in_heading[number],
  })

  is_all_in_heading = terms.all(term => term.is_in_heading)
  passage = passages.best(body, terms)
  tallies = List.filled_by(wanted.size, term => Tally {
    rarity: terms[term].rarity,
    heading: weight_of(heading, term),
    body: weight_of(body, term),
    is_near: terms[term].is_in_heading or weight_of(passage, term) > 0,
  })

  // A listed section has every term, so what its heading lacks is in its body.
  Found {
    section: number,
    is_all_in_heading,
    score: ranking.score(tallies, shape_of(library, section, wanted, heading)),
    matches: merged(heading + body),
    opening: if is_all_in_heading { heading[0].span } else { passage[0].span },
    quoted: if passage.is_empty() { heading[0].span } else { passage[0].span },
  }
}

// `heading` has the matches in the section's heading, in order.
fn shape_of(
  library: Library,
  section: IndexedSection,
  wanted: [Lookup],
  heading: [Match],
) -> Shape {
  Shape {
    query_words: wanted.sum(lookup => lookup.phrase.size),
    unmatched_words: section.heading_words() - words_covered(heading, wanted),
    length_percent: 100 * section.length() * library.sections.size / library.index.size(),
  }
}
