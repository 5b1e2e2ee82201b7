// The lemmas behind the claims on what's listed, its order and its matches.
part of search

// What the index has in a section are matches in its text, and in the same order.
proof fn are_real(library: Library, number: Int, wanted: [Lookup], matches: [Match]) {
  require 0 <= number < library.sections.size, passages.are_in_order(matches)
  require every found in matches {
    is_between(library, wanted, found, library.sections[number].first, library.sections[number].end)
  }

  claim every found in matches { is_match_in(library, number, phrases_of(wanted), found.span) } by {
    found_is_written(library, number, wanted[found.term].phrase, found.position, found.span)
  }

  claim every place in 1..matches.size {
    matches[place - 1].span.start <= matches[place].span.start
  } by {
    spans_are_in_order(library, number, matches[place - 1].position, matches[place].position)
  }
}

// Each match in a section's text is among those that the index has there.
proof fn none_is_missed(library: Library, number: Int, wanted: [Lookup], matches: [Match]) {
  require 0 <= number < library.sections.size
  require are_all_between(
    library,
    wanted,
    matches,
    library.sections[number].first,
    library.sections[number].end,
  )

  claim every span: Span {
    if is_match_in(library, number, phrases_of(wanted), span) {
      any found in matches { found.span == span }
    }
  }

  indexed = library.sections[number]
  prove every span: Span {
    every term, lookup in wanted {
      if indexed.section.span.covers(span)
          and slots.is_match(library.text_of(indexed), lookup.phrase, span) {
        any found in matches { found.span == span }
      }
    }
  } by {
    written_is_found(library, number, lookup.phrase, span)
    prove every position in indexed.first..indexed.end {
      if library.index.has_phrase_at(lookup.phrase, position) {
        has_match_at(matches, term, position)
      }
    }
  }
}

pub proof fn is_in_one_block(library: Library, section: Int, phrases: [Phrase], span: Span) {
  require is_match_in(library, section, phrases, span)

  text = library.text_of(library.sections[section])
  claim span.end < text.size and every at in span.start..span.end { text[at] != '\n' }
}

proof fn trail_terms_are_counted(library: Library, number: Size, wanted: [Lookup]) {
  require number < library.sections.size, are_from(library, wanted)
  claim wanted.count(lookup => lookup.is_in_trail[number])
    == terms_in_trail(library, number, phrases_of(wanted))

  if wanted.size > 0 {
    trail_terms_are_counted(library, number, wanted[..wanted.size - 1])
  }
}

proof fn lookups_give_the_answer(
  library: Library,
  number: Size,
  query: Query,
  wanted: [Lookup],
  excluded: [Lookup],
) {
  require number < library.sections.size, are_from(library, wanted), are_from(library, excluded)
  require phrases_of(wanted) == query.wanted, phrases_of(excluded) == query.excluded
  claim if is_listed(number, wanted, excluded) returns listed {
    listed == answers(library, number, query)
  }

  prove every term, lookup in wanted { query.wanted[term] == lookup.phrase }
  prove every term, lookup in excluded { query.excluded[term] == lookup.phrase }
  prove every term, phrase in query.wanted { wanted[term].phrase == phrase }
  prove every term, phrase in query.excluded { excluded[term].phrase == phrase }
}

// What `run` sorts by puts the bodies last, a moved match higher, and a fuller trail higher too.
proof fn keys_follow_the_rules(library: Library, phrases: [Phrase], results: [Found]) {
  require every found in results { found.is_right(library, phrases) }

  claim every found in results {
    (found.group is :body) == not ordering.headings_have_all(library, found.section, phrases)
  }

  claim every higher in results {
    every lower in results {
      if moves.has_moved_match(library, phrases, higher.section, lower.section)
          and trail_covers(library, phrases, higher.section, lower.section) {
        higher.score > lower.score and Int(higher.group) <= Int(lower.group)
      }
    }
  } by {
    moves.move_raises_score(
      library, phrases, higher.section, lower.section, higher.score, lower.score,
    )
    group_is_no_later(library, phrases, higher.section, lower.section)
  }

  claim every higher in results {
    every lower in results {
      if moves.are_alike(library, higher.section, lower.section)
          and trail_has_more(library, phrases, higher.section, lower.section) {
        higher.score >= lower.score
          and higher.trail_terms > lower.trail_terms
          and Int(higher.group) <= Int(lower.group)
      }
    }
  } by {
    moves.alike_scores_no_less(
      library, phrases, higher.section, lower.section, higher.score, lower.score,
    )

    // Neither the score nor the group is against it.
    group_is_no_later(library, phrases, higher.section, lower.section)

    // If they both tie, the trail decides.
    fuller_trail_counts_more(library, phrases, higher.section, lower.section)
  }
}

// A heading and a trail that have all that another's do can't be in a later group.
proof fn group_is_no_later(library: Library, phrases: [Phrase], higher: Size, lower: Size) {
  require higher < library.sections.size, lower < library.sections.size
  require trail_covers(library, phrases, higher, lower)
  require every phrase in phrases {
    if library.heading_has_match(library.sections[lower], phrase) {
      library.heading_has_match(library.sections[higher], phrase)
    }
  }

  claim Int(group_of(library, higher, phrases)) <= Int(group_of(library, lower, phrases))
}

proof fn fuller_trail_counts_more(library: Library, phrases: [Phrase], higher: Size, lower: Size) {
  require trail_covers(library, phrases, higher, lower)

  lead = terms_in_trail(library, higher, phrases) - terms_in_trail(library, lower, phrases)
  claim lead >= 0 and (lead > 0 or trail_covers(library, phrases, lower, higher))

  if phrases.size > 0 {
    fuller_trail_counts_more(library, phrases[..phrases.size - 1], higher, lower)
  }
}
