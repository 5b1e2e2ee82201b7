// The lemmas behind the claims on a result's matches.
part of search

// What the index has in a section are matches in its text, and in the same order.
proof fn are_real(library: Library, number: Int, wanted: [Lookup], matches: [Match]) {
  require 0 <= number < library.sections.size, passages.are_in_order(matches)
  require every found in matches {
    is_between(library, wanted, found, library.sections[number].first, library.sections[number].end)
  }

  claim every found in matches { is_match_in(library, number, phrases_of(wanted), found.span) } by {
    found_is_written(library, number, wanted[found.term].phrase, found.position, found.span)
  }

  claim every place in 1..matches.size {
    matches[place - 1].span.start <= matches[place].span.start
  } by {
    spans_are_in_order(library, number, matches[place - 1].position, matches[place].position)
  }
}

// Each match in a section's text is among those that the index has there.
proof fn none_is_missed(library: Library, number: Int, wanted: [Lookup], matches: [Match]) {
  require 0 <= number < library.sections.size
  require are_all_between(
    library,
    wanted,
    matches,
    library.sections[number].first,
    library.sections[number].end,
  )

  claim every span: Span {
    if is_match_in(library, number, phrases_of(wanted), span) {
      any found in matches { found.span == span }
    }
  }

  indexed = library.sections[number]
  prove every span: Span {
    every term, lookup in wanted {
      if indexed.section.span.covers(span)
          and slots.is_match(library.text_of(indexed), lookup.phrase, span) {
        any found in matches { found.span == span }
      }
    }
  } by {
    written_is_found(library, number, lookup.phrase, span)
    prove every position in indexed.first..indexed.end {
      if library.index.has_phrase_at(lookup.phrase, position) {
        has_match_at(matches, term, position)
      }
    }
  }
}

pub proof fn is_in_one_block(library: Library, section: Int, phrases: [Phrase], span: Span) {
  require is_match_in(library, section, phrases, span)

  text = library.text_of(library.sections[section])
  claim span.end < text.size and every at in span.start..span.end { text[at] != '\n' }
}
