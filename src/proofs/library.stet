// The lemmas that tie the index's positions to the pages' text.
part of library

// Whatever the index finds in a section is a match in that section's text.
pub proof fn found_is_written(
  library: Library,
  number: Int,
  phrase: Phrase,
  position: Int,
  span: Span,
) {
  require 0 <= number < library.sections.size
  require library.sections[number].first <= position < library.sections[number].end
  require library.index.has_phrase_at(phrase, position),
    library.is_span_of(position, phrase.size, span)

  indexed = library.sections[number]
  claim slots.is_match(library.text_of(indexed), phrase, span) and indexed.section.span.covers(span)
  claim indexed.section.heading.covers(span) == (position < indexed.body)

  text = library.text_of(indexed)
  Section { heading, span: whole, .. } = indexed.section
  if position < indexed.body {
    found_in_part(
      library, text, indexed.first, indexed.body, heading.start, heading.end, phrase, position,
      span,
    )
  } else {
    found_in_part(
      library, text, indexed.body, indexed.end, heading.end, whole.end, phrase, position, span,
    )
  }
}

// The index finds every match in a section's text.
pub proof fn written_is_found(library: Library, number: Int, phrase: Phrase, span: Span) {
  require 0 <= number < library.sections.size
  require library.sections[number].section.span.covers(span)
  require slots.is_match(library.text_of(library.sections[number]), phrase, span)

  indexed = library.sections[number]
  claim any position in indexed.first..indexed.end {
    library.index.has_phrase_at(phrase, position)
      and library.is_span_of(position, phrase.size, span)
  }

  text = library.text_of(indexed)
  Section { heading, span: whole, .. } = indexed.section
  if span.start < heading.end {
    written_in_part(
      library, text, indexed.first, indexed.body, heading.start, heading.end, phrase, span,
    )
  } else {
    written_in_part(library, text, indexed.body, indexed.end, heading.end, whole.end, phrase, span)
  }
}

// So a section or its heading has a phrase just when the index says that it does.
pub proof fn index_agrees_with_text(library: Library, number: Int, phrase: Phrase) {
  require 0 <= number < library.sections.size

  indexed = library.sections[number]
  claim library.has_match(indexed, phrase)
    == any start in indexed.first..indexed.end { library.index.has_phrase_at(phrase, start) }
  claim library.heading_has_match(indexed, phrase)
    == any start in indexed.first..indexed.body { library.index.has_phrase_at(phrase, start) }

  text = library.text_of(indexed)
  prove every start in indexed.first..indexed.end {
    if library.index.has_phrase_at(phrase, start) {
      library.has_match(indexed, phrase)
        and (start >= indexed.body or library.heading_has_match(indexed, phrase))
    }
  } by {
    has_span(library, number, phrase, start)
    span = Span {
      start: library.spans[start].start,
      end: library.spans[start + phrase.size - 1].end,
    }

    found_is_written(library, number, phrase, start, span)
  }

  prove every span: Span {
    if indexed.section.span.covers(span) and slots.is_match(text, phrase, span) {
      any start in indexed.first..indexed.end {
        library.index.has_phrase_at(phrase, start)
          and (start < indexed.body or not indexed.section.heading.covers(span))
      }
    }
  } by {
    written_is_found(library, number, phrase, span)
    prove every start in indexed.first..indexed.end {
      if library.index.has_phrase_at(phrase, start)
          and library.is_span_of(start, phrase.size, span) {
        indexed.section.heading.covers(span) == (start < indexed.body)
      }
    } by {
      found_is_written(library, number, phrase, start, span)
    }
  }
}

// Whether the positions `first..end` hold `text[from..to]`, which is a heading or a body.
spec fn Library.has_part(self, text: Str, first: Int, end: Int, from: Int, to: Int) -> Bool {
  slots.is_whole_blocks(text, from, to)
    and has_slots(@index, @spans, first, end, slots_in(text, from, to))
}

proof fn is_in_step(library: Library, number: Int) {
  require 0 <= number < library.sections.size

  indexed = library.sections[number]
  text = library.text_of(indexed)
  (heading, span) = (indexed.section.heading, indexed.section.span)
  claim heading.start == span.start and heading.end <= span.end
  claim library.has_part(text, indexed.first, indexed.body, heading.start, heading.end)
  claim library.has_part(text, indexed.body, indexed.end, heading.end, span.end)
}

proof fn found_in_part(
  library: Library,
  text: Str,
  first: Int,
  end: Int,
  from: Int,
  to: Int,
  phrase: Phrase,
  position: Int,
  span: Span,
) {
  require library.has_part(text, first, end, from, to), first <= position < end
  require library.index.has_phrase_at(phrase, position),
    library.is_span_of(position, phrase.size, span)

  claim slots.is_match(text, phrase, span) and from <= span.start < span.end <= to

  // The last slot is a gap, so the match can't run on into the next heading or body.
  slots.slots_are_placed(text, from, to)
  slots.run_is_match(text, from, to, position - first, phrase, span)
}

proof fn written_in_part(
  library: Library,
  text: Str,
  first: Int,
  end: Int,
  from: Int,
  to: Int,
  phrase: Phrase,
  span: Span,
) {
  require library.has_part(text, first, end, from, to)
  require slots.is_match(text, phrase, span), from <= span.start, span.end <= to

  claim any position in first..end {
    library.index.has_phrase_at(phrase, position)
      and library.is_span_of(position, phrase.size, span)
  }

  slots.match_is_run(text, from, to, phrase, span)
}

// A match is followed by a word or a gap of the same heading or body, and its words are in order.
pub proof fn has_span(library: Library, number: Int, phrase: Phrase, position: Int) {
  require 0 <= number < library.sections.size
  require library.sections[number].first <= position < library.sections[number].end
  require library.index.has_phrase_at(phrase, position)

  indexed = library.sections[number]
  claim position + phrase.size < if position < indexed.body { indexed.body } else { indexed.end }
  claim library.spans[position].start <= library.spans[position + phrase.size - 1].end

  text = library.text_of(indexed)
  Section { heading, span, .. } = indexed.section
  is_in_step(library, number)
  slots.slots_are_placed(text, heading.start, heading.end)
  slots.slots_are_placed(text, heading.end, span.end)
}

pub proof fn spans_are_in_order(library: Library, number: Int, earlier: Int, later: Int) {
  require 0 <= number < library.sections.size
  require library.sections[number].first <= earlier <= later < library.sections[number].end

  claim library.spans[earlier].start <= library.spans[later].start

  indexed = library.sections[number]
  text = library.text_of(indexed)
  Section { heading, span, .. } = indexed.section

  // Each part is in order, and the heading ends where the body starts.
  slots.slots_are_placed(text, heading.start, heading.end)
  slots.slots_are_placed(text, heading.end, span.end)
}

// Whatever isn't a gap is a word that the page spells at that position's span.
proof fn word_is_written(library: Library, number: Int, position: Int) {
  require 0 <= number < library.sections.size
  require library.sections[number].first <= position < library.sections[number].end
  require not library.index.word_at(position).is_empty()

  indexed = library.sections[number]
  (text, span) = (library.text_of(indexed), library.spans[position])
  claim slots.is_word(text, span)
  claim words.spells(text, span.start, span.end, library.index.word_at(position).bytes)

  Section { heading, span: whole, .. } = indexed.section
  if position < indexed.body {
    slots.slots_are_placed(text, heading.start, heading.end)
    slots.slot_is_word(text, heading.start, heading.end, position - indexed.first, span)
  } else {
    slots.slot_is_word(text, heading.end, whole.end, position - indexed.body, span)
  }
}
