// The lemmas that tie the counts to the section's matches.
part of scoring

spec fn end_of(found: Match, wanted: [Lookup]) -> Int {
  found.position + if wanted.get(found.term) is some(lookup) { lookup.phrase.size } else { 0 }
}

spec fn is_in_a_match(matches: [Match], wanted: [Lookup], position: Int) -> Bool {
  any found in matches { found.position <= position < end_of(found, wanted) }
}

spec fn words_in_matches(matches: [Match], wanted: [Lookup], first: Int, last: Int) -> Int {
  range_list(first, last).count(position => is_in_a_match(matches, wanted, position))
}

// A match that starts no earlier than the others adds just its words from `counted_to` on.
proof fn one_more_match_adds(
  matches: [Match],
  found: Match,
  wanted: [Lookup],
  counted_to: Int,
  first: Int,
  last: Int,
) {
  decreases last - first
  require first <= found.position
  require every earlier in matches {
    earlier.position <= found.position and end_of(earlier, wanted) <= counted_to
  }

  require counted_to == 0 or any earlier in matches { end_of(earlier, wanted) == counted_to }

  added = min(end_of(found, wanted), last) - max(found.position, counted_to)
  claim words_in_matches(matches + [found], wanted, first, last)
    == words_in_matches(matches, wanted, first, last) + max(added, 0)

  if first < last {
    one_more_match_adds(matches, found, wanted, counted_to, first, last - 1)
  }
}

proof fn unmatched_are_the_rest(library: Library, number: Int, wanted: [Lookup], heading: [Match]) {
  require 0 <= number < library.sections.size
  require are_all_between(
    library,
    wanted,
    heading,
    library.sections[number].first,
    library.sections[number].body,
  )

  section = library.sections[number]
  last = section.first + section.heading_words()
  claim every found in heading { end_of(found, wanted) <= last } by {
    has_span(library, number, wanted[found.term].phrase, found.position)
  }

  claim counts.unmatched_between(library.index, phrases_of(wanted), section.first, last)
    == section.heading_words() - words_in_matches(heading, wanted, section.first, last)

  phrases = phrases_of(wanted)

  // The code and the claims agree on which of the heading's words are matched.
  prove every position in section.first..last {
    is_in_a_match(heading, wanted, position)
      == counts.is_matched(library.index, phrases, section.first, position)
  }

  counts_add_up(library.index, phrases, heading, wanted, section.first, last)
}

proof fn counts_add_up(
  index: Index,
  phrases: [Phrase],
  matches: [Match],
  wanted: [Lookup],
  first: Int,
  last: Int,
) {
  decreases last - first
  require first <= last
  require every position in first..last {
    is_in_a_match(matches, wanted, position) == counts.is_matched(index, phrases, first, position)
  }

  claim counts.unmatched_between(index, phrases, first, last)
      + words_in_matches(matches, wanted, first, last)
    == last - first

  if first < last {
    counts_add_up(index, phrases, matches, wanted, first, last - 1)
  }
}

spec fn are_tallied(
  tallies: [Tally],
  facts: [TermFacts],
  heading: [Match],
  body: [Match],
  passage: [Match],
) -> Bool {
  tallies.size == facts.size and every term, tally in tallies {
    tally.rarity == facts[term].rarity
      and tally.heading == exact_weight_of(heading, term)
      and tally.body == exact_weight_of(body, term)
      and tally.is_near == (facts[term].is_in_heading or passages.has_term(passage, term))
  }
}

spec fn are_facts_of(facts: [TermFacts], wanted: [Lookup], number: Int) -> Bool {
  facts.size == wanted.size and every term, lookup in wanted {
    facts[term].rarity == lookup.rarity
      and lookup.is_in_heading.get(number) == facts[term].is_in_heading
  }
}

// A phrase is near just if it's in the heading or in that passage's matches.
proof fn near_is_in_passage(
  library: Library,
  number: Int,
  wanted: [Lookup],
  heading: [Match],
  body: [Match],
  facts: [TermFacts],
  position: Int,
  term: Int,
) {
  require are_matches_of(library, number, wanted, heading, body),
    are_facts_of(facts, wanted, number)
  require 0 <= term < wanted.size

  claim counts.is_near(library.index, library.sections[number], wanted[term].phrase, position)
    == (facts[term].is_in_heading or passages.has_term(passages.passage_at(body, position), term))

  index_agrees_with_text(library, number, wanted[term].phrase)
  section = library.sections[number]
  prove every start in section.body..section.end {
    if library.index.has_phrase_at(wanted[term].phrase, start) { has_match_at(body, term, start) }
  }
}

proof fn tallies_are_right(
  library: Library,
  number: Int,
  wanted: [Lookup],
  heading: [Match],
  body: [Match],
  facts: [TermFacts],
  passage: [Match],
  tallies: [Tally],
) {
  require are_matches_of(library, number, wanted, heading, body),
    are_facts_of(facts, wanted, number)
  require are_tallied(tallies, facts, heading, body, passage)
  require every found in passage { passages.passage_at(body, passage[0].position).has(found) }
  require every position: Int {
    passages.answered(passages.passage_at(body, position), facts)
      <= passages.answered(passage, facts)
  }

  claim counts.are_tallies_of(library, library.sections[number], phrases_of(wanted), tallies)

  (section, phrases) = (library.sections[number], phrases_of(wanted))
  prove every term, lookup in wanted { phrases[term] == lookup.phrase }
  best = if passage.is_empty() { Int(section.body) } else { Int(passage[0].position) }
  prove section.body <= best <= section.end
  prove every term, tally in tallies {
    if tally.is_near { counts.is_near(library.index, section, phrases[term], best) }
  } by {
    near_is_in_passage(library, number, wanted, heading, body, facts, best, term)
  }

  prove every position in section.body..section.end + 1 {
    counts.nearness_at(library.index, section, phrases, tallies, position)
      <= tallies.sum(ranking.nearness)
  } by {
    other = passages.passage_at(body, position)
    prove every term in 0..tallies.size {
      counts.nearness_of(library.index, section, phrases, tallies, position, term)
          - passages.answered_of(other, facts, term)
        == ranking.nearness(tallies[term]) - passages.answered_of(passage, facts, term)
    } by {
      near_is_in_passage(library, number, wanted, heading, body, facts, position, term)
    }

    nearness_follows_answers(
      library.index, section, phrases, tallies, position, facts, other, passage, tallies.size,
    )
  }
}

// What the heading has is the same for every passage, so they differ only in what they add to it.
proof fn nearness_follows_answers(
  index: Index,
  section: IndexedSection,
  phrases: [Phrase],
  tallies: [Tally],
  position: Int,
  facts: [TermFacts],
  other: [Match],
  passage: [Match],
  count: Int,
) {
  decreases count
  require 0 <= count <= tallies.size
  require every term in 0..count {
    counts.nearness_of(index, section, phrases, tallies, position, term)
        - passages.answered_of(other, facts, term)
      == ranking.nearness(tallies[term]) - passages.answered_of(passage, facts, term)
  }

  done = range_list(0, count)
  claim done.sum(term => counts.nearness_of(index, section, phrases, tallies, position, term))
      - done.sum(term => passages.answered_of(other, facts, term))
    == tallies[..count].sum(ranking.nearness)
      - done.sum(term => passages.answered_of(passage, facts, term))

  if count > 0 {
    nearness_follows_answers(
      index,
      section,
      phrases,
      tallies,
      position,
      facts,
      other,
      passage,
      count - 1,
    )
  }
}
