// Counts a section's matches, for the ranking to score.
part proofs/scoring

import ./counts
import ./index { Index, Phrase }
import ./library { IndexedSection, Library, has_span, index_agrees_with_text }
import ./lookups { Lookup, are_all_between, are_from, exact_weight_of, has_match_at, phrases_of }
import ./passages { Match, TermFacts }
import ./ranking { Shape, Tally }

// `passage` has the matches of the body's best passage.
pub data Reading { score: Int, passage: [Match] }

// Whether `heading` and `body` have all the matches in those parts of this section.
pub spec fn are_matches_of(
  library: Library,
  number: Int,
  wanted: [Lookup],
  heading: [Match],
  body: [Match],
) -> Bool {
  library.sections.get(number) is some(section)
    and are_from(library, wanted)
    and are_all_between(library, wanted, heading, section.first, section.body)
    and are_all_between(library, wanted, body, section.body, section.end)
}

pub fn weigh(
  library: Library,
  number: Size,
  wanted: [Lookup],
  heading: [Match],
  body: [Match],
) -> Reading {
  from body
  proved require are_matches_of(library, number, wanted, heading, body)
  claim counts.is_score_of(library, number, phrases_of(wanted), result.score)
  claim result.passage.is_empty() == body.is_empty()
    and every found in result.passage { body.has(found) }

  facts = List.filled_by(wanted.size, term => TermFacts {
    rarity: wanted[term].rarity,
    is_in_heading: wanted[term].is_in_heading[number],
  })

  passage = passages.best(body, facts)
  tallies = tallies_of(facts, heading, body, passage)
  proof tallies_are_right(library, number, wanted, heading, body, facts, passage, tallies)
  shape = shape_of(library, number, wanted, heading)
  Reading { score: ranking.score(tallies, shape), passage }
}

fn tallies_of(
  facts: [TermFacts],
  heading: [Match],
  body: [Match],
  passage: [Match],
) -> List<Tally> {
  claim are_tallied(result, facts, heading, body, passage)

  List.filled_by(facts.size, term => Tally {
    rarity: facts[term].rarity,
    heading: weight_of(heading, term),
    body: weight_of(body, term),
    is_near: facts[term].is_in_heading or passage.any(found => found.term == term),
  })
}

fn weight_of(matches: [Match], term: Size) -> Size {
  claim result == exact_weight_of(matches, term)

  matches.sum(found => if found.term == term { Int(found.weight) } else { 0 })
}

fn shape_of(library: Library, number: Size, wanted: [Lookup], heading: [Match]) -> Shape {
  proved require library.sections.get(number) is some(section)
    and are_all_between(library, wanted, heading, section.first, section.body)
  claim counts.is_shape_of(library, library.sections[number], phrases_of(wanted), result)

  section = library.sections[number]
  proof unmatched_are_the_rest(library, number, wanted, heading)
  Shape {
    query_words: wanted.sum(lookup => lookup.phrase.size),
    unmatched_words: unmatched_words(section, wanted, heading),
    length_percent: 100 * section.length() * library.sections.size / library.index.size(),
  }
}

// Discounts a word of the heading once, however many of its `matches` it's in.
fn unmatched_words(section: IndexedSection, wanted: [Lookup], matches: [Match]) -> Size {
  spec first = section.first
  spec last = section.first + section.heading_words()
  proved require passages.are_in_order(matches)
    and every found in matches { first <= found.position and end_of(found, wanted) <= last }
  claim result == last - first - words_in_matches(matches, wanted, first, last)

  var count = 0, counted_to = 0
  for done, found in matches {
    // It has counted the words of the earlier matches, the last of which is before `counted_to`.
    invariant count == words_in_matches(matches[..done], wanted, first, last)
    invariant every earlier in matches[..done] { end_of(earlier, wanted) <= counted_to }

    end = found.position + wanted[found.term].phrase.size
    proof one_more_match_adds(matches[..done], found, wanted, counted_to, first, last)
    if end <= counted_to { continue }
    count += end - max(found.position, counted_to)
    counted_to = end
  }

  section.heading_words() - count
}
